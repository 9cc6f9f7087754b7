// Why the rulebook doesn't give up a cancellation that's behind a resize. This is kept out of the
// loop in `receive`, whose proof has no room for another invariant.

part of amend

// The order has ended, or the cancellation is due a second try, or it's still unanswered.
spec fn still_insists(asked: [Request], reports: [News], now: Books) -> Bool {
  promises.refuses_in_order(asked, reports)
    or (not promises.tells_of_refused_cancellation(now.events)
      and (is_past_first_try(now) or is_first_try(asked, reports, now)))
}

spec fn is_past_first_try(now: Books) -> Bool {
  if promises.has_ended(now.confirmed) { return now.unanswered.is_empty() and now.unsent is none }

  now.unsent == :cancel and now.unanswered.all(request => request.change is :resize(_))
}

// A refusal would lead to a second try, unless the resize has been refused.
spec fn is_first_try(asked: [Request], reports: [News], now: Books) -> Bool {
  [resize, cancellation] = asked else return false
  resize.change is :resize(_)
    and cancellation.change is :cancel
    and cancellation.based_on < resize.id < cancellation.id
    and now.unsent is none
    and not promises.has_ended(now.confirmed)
    and (now.unanswered == asked
      or (now.unanswered == [cancellation]
        and (cancellation.based_on < now.confirmed.version
          or reports.any(news => promises.refuses(news, resize.id)))))
}

proof fn insistence_lasts(
  start: Amendments,
  sequence: [News],
  counted: Int,
  premature: Set<ReportNumber>,
) {
  require 0 <= counted <= sequence.size <= Int.max_value()

  claim if promises.is_canceling_behind_resize(start.unanswered, start.unsent) {
    still_insists(
      start.unanswered,
      sequence[counted..],
      start.books([]).after_reports(sequence, counted, premature),
    )
  }

  number = sequence.size
  if number > counted {
    earlier = sequence[..number - 1]
    insistence_lasts(start, earlier, counted, premature)
    insists_after_report(
      start.unanswered,
      earlier[counted..],
      start.books([]).after_reports(earlier, counted, premature),
      Report { number, news: sequence[number - 1] },
      earlier,
      premature.has(number),
    )
  }
}

proof fn insists_after_report(
  asked: [Request],
  reports: [News],
  now: Books,
  report: Report,
  earlier: [News],
  is_premature: Bool,
) {
  claim if still_insists(asked, reports, now) {
    still_insists(asked, reports + [report.news], now.after_report(report, earlier, is_premature))
  }
}
