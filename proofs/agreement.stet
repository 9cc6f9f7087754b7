// Why only the answer to a request settles it, or changes what's agreed (rule 1).

part of amend

spec fn Stage.keeps_agreement(self) -> Bool {
  promises.is_agreed(
    promises.as_agreed(@start.confirmed, @start.agreed),
    promises.as_agreed(@now.confirmed, @now.agreed),
    @start.unanswered,
    @reports,
  )
}

// Nothing changes what's agreed but the acceptance of an unanswered request. Unless that was
// premature, the order becomes just what the request asked for.
proof fn acceptance_is_exact(stage: Stage, report: Report) {
  require stage.is_ready_for(report)

  spec now = stage.now
  spec next = stage.after(report).now
  claim promises.as_agreed(next.confirmed, next.agreed)
      == promises.as_agreed(now.confirmed, now.agreed)
    or (not stage.premature.has(report.number)
      and now.unanswered.any(request => report.news == :accepted(request.id)))
  claim every request in now.unanswered {
    if report.news == :accepted(request.id) and not stage.premature.has(report.number) {
      match request.change {
        :resize(total) => next.confirmed == Confirmed { version: request.id, quantity: total }
          and next.agreed == total
        :cancel => next.confirmed
            == Confirmed { ..now.confirmed, version: request.id, is_canceled: true }
          and next.agreed == now.agreed
      }
    }
  }
}

proof fn agreement_lasts(stage: Stage, report: Report) {
  require stage.is_ready_for(report), stage.sends_nothing(), stage.keeps_agreement()

  claim stage.after(report).keeps_agreement()

  // README.md relies on this lemma too, so keep it even if this proof stops needing it.
  acceptance_is_exact(stage, report)
}

// After a resize is accepted, no other is unanswered.
spec fn Stage.tells_of_acceptances(self) -> Bool {
  was = promises.as_agreed(@start.confirmed, @start.agreed)
  promises.tells_of_acceptances(was, promises.as_agreed(@now.confirmed, @now.agreed), @now.events)
    and (@now.confirmed.is_canceled or not was.is_canceled)
    and (@now.unanswered.all(request => request.change is :cancel)
      or @now.events.all(event => promises.accepted_total(event) is none))
}

proof fn acceptances_last(stage: Stage, report: Report) {
  require stage.is_ready_for(report), stage.tells_of_acceptances()

  claim stage.after(report).tells_of_acceptances()
}

// A request is settled only if one of the call's reports answered it, and wasn't premature.
spec fn Stage.waits_for_answers(self) -> Bool {
  every id: RequestId {
    is_unsettled(id, @now) or not is_unsettled(id, @start) or any at, news in @sequence {
      at >= @sequence.size - @reports.size
        and promises.answers(news, id)
        and not @premature.has(at + 1)
    }
  }
}

spec fn is_unsettled(id: RequestId, books: Books) -> Bool {
  promises.is_unsettled(id, books.confirmed, books.unanswered, books.was_accepted.size)
}

proof fn waiting_lasts(stage: Stage, report: Report) {
  require stage.is_ready_for(report), stage.waits_for_answers()

  claim stage.after(report).waits_for_answers()
}
