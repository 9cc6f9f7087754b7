// Why work isn't erased (rule 4), and passes the maximum only by the overruns that are announced
// (rules 2 and 12).

part of amend

spec fn Stage.keeps_work(self) -> Bool {
  (@done() >= @done_at_start or promises.has_correction(@reports))
    and if promises.only_cuts_or_stops(@reports) { @done() == @done_at_start }
}

proof fn work_lasts(stage: Stage, report: Report) {
  require stage.keeps_work()

  claim stage.after(report).keeps_work()
}

// Each report announces just the work that it takes beyond the order and its overs.
proof fn overrun_is_exact(stage: Stage, report: Report) {
  require report.number == stage.sequence.size + 1

  spec now = stage.now
  spec next = stage.after(report)
  claim overrun_in(next.now.events) - overrun_in(now.events)
    == promises.rise_beyond(now.confirmed, now.allowance, stage.done(), next.done())

  cases report.news
  if report.news is not :progress(_) | :correction(_, _) {
    prove next.done() == stage.done()
    prove overrun_in(next.now.events) == overrun_in(now.events)
  }
}

spec fn Stage.tells_of_overruns(self) -> Bool {
  rise = promises.rise_beyond(@start.confirmed, @start.allowance, @done_at_start, @done())
  @now.allowance == @start.allowance
    and (if promises.is_one_run(@reports) { overrun_in(@now.events) == rise })
    and if @reports.all(news => news is :progress(_)) {
      @now.confirmed == @start.confirmed and @done() >= @done_at_start
    }
}

proof fn overruns_add_up(stage: Stage, report: Report) {
  require stage.is_ready_for(report), stage.keeps_work(), stage.tells_of_overruns()

  claim stage.after(report).tells_of_overruns()

  // README.md relies on this lemma too, so keep it even if this proof stops needing it.
  overrun_is_exact(stage, report)
}

// The maximum that `figures` would give.
spec fn maximum_of(books: Books, done: Quantity) -> Int {
  if promises.has_ended(books.confirmed) { return done }
  sent = total_of(books.unanswered.first()?.change)
  largest = max(books.confirmed.quantity, max(sent, total_of(books.unsent)))
  max(min(largest + books.allowance, Int.max_value()), done)
}

spec fn total_of(change: Change?) -> Int {
  if change is some(:resize(total)) { total } else { 0 }
}

spec fn Stage.keeps_maximum(self) -> Bool {
  maximum_of(@now, @done()) <= maximum_of(@start, @done_at_start) + overrun_in(@now.events)
}

proof fn maximum_lasts(stage: Stage, report: Report) {
  require stage.is_ready_for(report), stage.keeps_maximum()

  claim stage.after(report).keeps_maximum()

  overrun_is_exact(stage, report)
}
