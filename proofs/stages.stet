// How the claims on `receive` are proved. There's one way, in two halves. `apply_ready` and `apply`
// are proved to follow core/rulebook.stet, and know of no promise. Then the rulebook is proved to
// keep each promise, here and in the files beside this one.
//
// A promise about `ask` needs only its claim, since `ask` has no loop. For one about `receive`:
// 1. Write it in claims.stet, and claim it of `receive` and of `receive_keeps_promises` below.
// 2. Say what it means at each Stage of a call, along with why no later report can make that false.
// 3. Write a lemma that this lasts through one more report, and add both to `stages_keep_promises`.

part of amend

// A call of `receive`, between two of the reports that it takes.
spec data Stage {
  // How things stood when the call began.
  start: Books,
  done_at_start: Quantity,
  // The reports that have had their turn, and those of them that had it in this call.
  sequence: List<News>,
  reports: List<News>,
  premature: Set<ReportNumber>,
  now: Books,
}

// Where the rulebook gets to from `start`, if the first few reports were counted before the call.
spec fn stage_of(
  start: Books,
  sequence: [News],
  counted: Int,
  premature: Set<ReportNumber>,
) -> Stage {
  require 0 <= counted <= sequence.size

  Stage {
    start,
    done_at_start: work_in(sequence[..counted]),
    sequence,
    reports: sequence[counted..],
    premature,
    now: start.after_reports(sequence, counted, premature),
  }
}

spec fn Stage.after(self, report: Report) -> Stage {
  Stage {
    ..self,
    sequence: @sequence + [report.news],
    reports: @reports + [report.news],
    now: @now.after_report(report, @sequence, @premature.has(report.number)),
  }
}

spec fn Stage.done(self) -> Quantity { work_in(@sequence) }

// What each lemma about one more report may take for granted.
spec fn Stage.is_ready_for(self, report: Report) -> Bool {
  report.number == @sequence.size + 1 and is_sound(@now)
}

// These are the claims on Amendments, which Books doesn't have.
spec fn is_sound(books: Books) -> Bool {
  books.confirmed.quantity <= books.agreed
    and amendments.are_in_order(books.unanswered)
    and amendments.has_clean_end(books.confirmed, books.unanswered)
    and amendments.are_newer(books.unanswered, books.confirmed, books.was_accepted)
    and amendments.are_based_on(books.unanswered, books.confirmed)
    and if books.is_second_try {
      books.unsent == :cancel
        and amendments.are_earlier_resizes(books.unanswered, books.was_accepted)
    }
}

// Reports make no requests, and announce none.
spec fn Stage.sends_nothing(self) -> Bool {
  @now.was_accepted.size == @start.was_accepted.size
    and @now.unanswered.all(request => @start.unanswered.has(request))
    and promises.sends_nothing(@now.events)
}

proof fn soundness_lasts(stage: Stage, report: Report) {
  require stage.is_ready_for(report), stage.sends_nothing()

  spec next = stage.after(report)
  claim is_sound(next.now)
  claim next.sends_nothing()
}

proof fn stages_keep_promises(
  start: Books,
  sequence: [News],
  counted: Int,
  premature: Set<ReportNumber>,
) {
  require 0 <= counted <= sequence.size <= Int.max_value()
  require is_sound(start), start.events.is_empty()
  require stage_of(start, sequence[..counted], counted, premature).is_on_record()

  spec stage = stage_of(start, sequence, counted, premature)
  claim is_sound(stage.now) and stage.sends_nothing()
  claim stage.is_on_record()
  claim stage.keeps_agreement()
  claim stage.tells_of_acceptances()
  claim stage.waits_for_answers()
  claim stage.keeps_cuts_and_stops()
  claim stage.keeps_work()
  claim stage.keeps_maximum()
  claim stage.tells_of_overruns()
  claim stage.keeps_changes()
  claim stage.loses_no_change()
  claim stage.is_right_about_lateness()
  claim stage.insists()
  claim stage.adds_no_tries()

  if sequence.size > counted {
    earlier = sequence[..sequence.size - 1]
    so_far = stage_of(start, earlier, counted, premature)
    report = Report { number: sequence.size, news: sequence[sequence.size - 1] }
    stages_keep_promises(start, earlier, counted, premature)
    prove stage == so_far.after(report)
    soundness_lasts(so_far, report)
    record_lasts(so_far, report)
    agreement_lasts(so_far, report)
    acceptances_last(so_far, report)
    waiting_lasts(so_far, report)
    cuts_and_stops_last(so_far, report)
    work_lasts(so_far, report)
    maximum_lasts(so_far, report)
    overruns_add_up(so_far, report)
    changes_last(so_far, report)
    accounts_last(so_far, report)
    lateness_lasts(so_far, report)
    insistence_lasts(so_far, report)
    tries_last(so_far, report)
  }
}

// What a call does after its last report announces no overrun, loses no change and adds no try.
proof fn rest_keeps_counts(now: Books, next: ReportNumber, done: Quantity, has_gap: Bool) {
  require is_sound(now)

  spec rest = now.asking_for(next, has_gap).at_rest(done, has_gap)
  claim rest.confirmed == now.confirmed
    and rest.agreed == now.agreed
    and rest.allowance == now.allowance
  claim overrun_in(rest.events) == overrun_in(now.events)
  claim every change: Change { accounts_for(change, rest) == accounts_for(change, now) }
  claim promises.cancellations_in(rest.events) + tries_left(rest)
    <= promises.cancellations_in(now.events) + tries_left(now)
}

// The last stage, and what the rulebook does after it, give the caller each promise.
proof fn receive_keeps_promises(before: Order, after: Order, report: Report, events: [Event]) {
  require before.inbox.heard(report.number) is none
  require after.inbox.taken.starts_with(before.inbox.taken)
  require receive_keeps_reports(before, after, report),
    receive_marks_premature(before, after, report)
  require receive_follows_rulebook(before, after, events)

  claim receive_agrees_by_acceptance(before, after, events)
  claim receive_cuts_as_reported(before, after, events)
  claim receive_settles_by_answer(before, after, report)
  claim receive_keeps_maximum(before, after, events)
  claim receive_keeps_work(before, after)
  claim receive_sends_newest(before, after, events)
  claim receive_loses_no_change(before, after, events)
  claim receive_ends_rightly(before, after, events)
  claim receive_keeps_cancellation(before, after, events)
  claim receive_insists(before, after, events)
  claim receive_counts_tries(before, after, events)
  claim receive_respects_stop(after, events)
  claim receive_tells_of_overrun(before, after, events)

  start = before.books([])
  counted = before.inbox.taken.size
  stages_keep_promises(start, after.inbox.taken, counted, after.inbox.premature)
  last = start.after_reports(after.inbox.taken, counted, after.inbox.premature)
  rest_keeps_counts(last, after.next_report(), after.figures().done, after.inbox.held.size > 0)
}
