// Why the rulebook sends a cancellation twice at most.

part of amend

// How many more cancellations could be sent without the caller asking for another.
spec fn tries_left(now: Books) -> Int {
  if now.unsent == :cancel {
    return if now.is_second_try { 1 } else { 2 }
  }

  is_crossing = now.unanswered.size == 2
    or now.unanswered.any(request => request.based_on < now.confirmed.version)
  if is_crossing { 1 } else { 0 }
}

proof fn reports_add_no_tries(
  start: Amendments,
  sequence: [News],
  counted: Int,
  premature: Set<ReportNumber>,
) {
  require 0 <= counted <= sequence.size <= Int.max_value()

  spec now = start.books([]).after_reports(sequence, counted, premature)
  claim tries_left(now) <= tries_left(start.books([]))
  claim now.unanswered == start.unanswered or now.unanswered.size < start.unanswered.size

  if sequence.size > counted {
    reports_add_no_tries(start, sequence[..sequence.size - 1], counted, premature)
  }
}
