// Why the rulebook keeps the promises about cuts and stops.

part of amend

// An order that has ended has nothing left to accept.
spec fn is_orderly(now: Books) -> Bool {
  not promises.has_ended(now.confirmed) or now.unanswered.is_empty()
}

spec fn cuts_and_stops_stand(
  before: Confirmed,
  asked: [Request],
  reports: [News],
  now: Books,
) -> Bool {
  is_orderly(now)
    and now.unanswered.all(request => asked.has(request))
    and promises.is_agreed_or_cut(before, now.confirmed, asked, reports)
    and promises.tells_of_cuts_and_stops(before, now.confirmed, now.events)
}

proof fn cuts_and_stops_last(
  start: Amendments,
  sequence: [News],
  counted: Int,
  premature: Set<ReportNumber>,
) {
  require 0 <= counted <= sequence.size <= Int.max_value()
  require promises.is_on_record(start.confirmed, start.agreed, sequence[..counted])

  spec now = start.books([]).after_reports(sequence, counted, premature)
  claim promises.is_on_record(now.confirmed, now.agreed, sequence)
  claim cuts_and_stops_stand(start.confirmed, start.unanswered, sequence[counted..], now)
  claim if promises.only_cuts_or_stops(sequence[counted..]) {
    now.confirmed.quantity <= start.confirmed.quantity
      and overrun_in(now.events) == 0
      and work_in(sequence) == work_in(sequence[..counted])
  }

  number = sequence.size
  if number > counted {
    earlier = sequence[..number - 1]
    report = Report { number, news: sequence[number - 1] }
    so_far = start.books([]).after_reports(earlier, counted, premature)
    cuts_and_stops_last(start, earlier, counted, premature)
    stays_on_record(so_far, report, earlier, premature.has(number))
    cuts_and_stops_after_report(
      start.confirmed,
      start.unanswered,
      earlier[counted..],
      so_far,
      report,
      earlier,
      premature.has(number),
    )
    only_lowers(so_far, report, earlier, premature.has(number))
  }
}

proof fn stays_on_record(now: Books, report: Report, earlier: [News], is_premature: Bool) {
  require is_orderly(now) and promises.is_on_record(now.confirmed, now.agreed, earlier)

  spec next = now.after_report(report, earlier, is_premature)
  claim promises.is_on_record(next.confirmed, next.agreed, earlier + [report.news])
}

proof fn cuts_and_stops_after_report(
  before: Confirmed,
  asked: [Request],
  reports: [News],
  now: Books,
  report: Report,
  earlier: [News],
  is_premature: Bool,
) {
  require cuts_and_stops_stand(before, asked, reports, now)

  spec next = now.after_report(report, earlier, is_premature)
  claim cuts_and_stops_stand(before, asked, reports + [report.news], next)
}

proof fn only_lowers(now: Books, report: Report, earlier: [News], is_premature: Bool) {
  spec next = now.after_report(report, earlier, is_premature)
  claim if report.news is :cut(_, _) | :stopped(_) {
    next.confirmed.quantity <= now.confirmed.quantity
      and overrun_in(next.events) == overrun_in(now.events)
      and work_in(earlier + [report.news]) == work_in(earlier)
  }
}
