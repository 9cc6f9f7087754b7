// Why the rulebook announces just the work that's beyond the allowance.

part of amend

proof fn overruns_add_up(
  start: Amendments,
  sequence: [News],
  counted: Int,
  premature: Set<ReportNumber>,
) {
  require 0 <= counted <= sequence.size <= Int.max_value()

  spec now = start.books([]).after_reports(sequence, counted, premature)
  spec before = work_in(sequence[..counted])
  claim now.allowance == start.allowance
  claim if sequence[counted..].all(news => news is :progress(_)) {
    now.confirmed == start.confirmed and work_in(sequence) >= before
  }

  claim if promises.is_one_run(sequence[counted..]) {
    overrun_in(now.events)
      == promises.rise_beyond(start.confirmed, start.allowance, before, work_in(sequence))
  }

  number = sequence.size
  if number > counted {
    earlier = sequence[..number - 1]
    overruns_add_up(start, earlier, counted, premature)
    overrun_after_report(
      start.books([]).after_reports(earlier, counted, premature),
      Report { number, news: sequence[number - 1] },
      earlier,
      premature.has(number),
    )
  }
}

proof fn overrun_after_report(now: Books, report: Report, earlier: [News], is_premature: Bool) {
  require report.number == earlier.size + 1

  spec next = now.after_report(report, earlier, is_premature)
  spec done = work_in(earlier + [report.news])
  claim next.allowance == now.allowance
  claim if report.news is :progress(_) {
    next.confirmed == now.confirmed and done >= work_in(earlier)
  }

  claim overrun_in(next.events) - overrun_in(now.events)
    == promises.rise_beyond(now.confirmed, now.allowance, work_in(earlier), done)
}
