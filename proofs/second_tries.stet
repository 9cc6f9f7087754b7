// Why a cancellation that's behind a resize gets a second try (rule 8), but no third (rule 9).

part of amend

spec fn Stage.insists(self) -> Bool {
  if promises.is_canceling_behind_resize(@start.unanswered, @start.unsent)
      and not promises.refuses_in_order(@start.unanswered, @reports) {
    not promises.tells_of_refused_cancellation(@now.events)
      and (@is_past_first_try() or @is_on_first_try())
  }
}

// The order has ended, or the cancellation is due a second try.
spec fn Stage.is_past_first_try(self) -> Bool {
  if promises.has_ended(@now.confirmed) {
    return @now.unanswered.is_empty() and @now.unsent is none
  }

  @now.unsent == :cancel and @now.unanswered.all(request => request.change is :resize(_))
}

// It's still unanswered, and a refusal would lead to a second try unless the resize has been
// refused.
spec fn Stage.is_on_first_try(self) -> Bool {
  [resize, cancellation] = @start.unanswered else return false
  resize.change is :resize(_)
    and cancellation.change is :cancel
    and cancellation.based_on < resize.id < cancellation.id
    and @now.unsent is none
    and not promises.has_ended(@now.confirmed)
    and (@now.unanswered == @start.unanswered
      or (@now.unanswered == [cancellation]
        and (cancellation.based_on < @now.confirmed.version
          or @reports.any(news => promises.refuses(news, resize.id)))))
}

proof fn insistence_lasts(stage: Stage, report: Report) {
  require stage.insists()

  claim stage.after(report).insists()
}

spec fn Stage.adds_no_tries(self) -> Bool { tries_left(@now) <= tries_left(@start) }

proof fn tries_last(stage: Stage, report: Report) {
  require stage.is_ready_for(report), stage.adds_no_tries()

  claim stage.after(report).adds_no_tries()
}
