// Why the promises last from one report to the next. Each of these is a promise, along with the
// reason that no later report in the same call can make it false.

part of amend

// What's been agreed so far, and one more report that's agreed, are agreed together.
proof fn agreement_lasts(
  before: Confirmed,
  so_far: Confirmed,
  now: Confirmed,
  asked: [Request],
  reports: [News],
  news: News,
) {
  require promises.is_agreed(before, so_far, asked, reports)
  require promises.is_agreed(so_far, now, asked, [news])

  claim promises.is_agreed(before, now, asked, reports + [news])
}

// After a resize is accepted, no other is unanswered.
spec fn acceptances_stand(before: Confirmed, now: Amendments, events: [Event]) -> Bool {
  promises.tells_of_acceptances(before, promises.as_agreed(now.confirmed, now.agreed), events)
    and (now.confirmed.is_canceled or not before.is_canceled)
    and (now.unanswered.all(request => request.change is :cancel)
      or events.all(event => promises.accepted_total(event) is none))
}

// A cancellation has gone back to being unsent.
spec fn has_requeued_cancellation(before: Amendments, now: Amendments) -> Bool {
  before.is_canceling() and before.unsent is none and now.is_second_try
}

// A stop has ended any unsent change.
spec fn is_dropped(now: Amendments) -> Bool { now.confirmed.is_stopped and now.unsent is none }

// No change has been added, and a cancellation that named an old version hasn't been given up.
spec fn changes_stand(before: Amendments, now: Amendments) -> Bool {
  now.unanswered.all(request => before.unanswered.has(request))
    and (now.unsent == before.unsent or has_requeued_cancellation(before, now) or is_dropped(now))
    and (before.unsent is not none
      or not names_old_version(before)
      or promises.has_ended(now.confirmed)
      or now.unsent == :cancel
      or names_old_version(now))
}

spec fn names_old_version(now: Amendments) -> Bool {
  now.unanswered.any(request => request.based_on < now.confirmed.version)
}

// After a cancellation is too late, no unanswered resize could leave more to do.
spec fn lateness_stands(now: Amendments, done: Int, events: [Event]) -> Bool {
  promises.is_right_about_lateness(now.confirmed, done, events)
    and (not events.has(:ended(:cancel, :too_late)) or every request in now.unanswered {
      if request.change is :resize(total) { total <= done }
    })
}

spec fn stays_unsettled(id: RequestId, before: Amendments, now: Amendments) -> Bool {
  promises.is_unsettled(id, now.confirmed, now.unanswered, now.requests_made())
    or not promises.is_unsettled(id, before.confirmed, before.unanswered, before.requests_made())
}

// What a call does after its last report announces no overrun.
proof fn rest_adds_no_overrun(now: Books, next: ReportNumber, done: Quantity, has_gap: Bool) {
  claim overrun_in(now.asking_for(next, has_gap).at_rest(done, has_gap).events)
    == overrun_in(now.events)
}
