// Why the promises last from one report to the next. Each of these is a promise, along with the
// reason that no later report in the same call can make it false.

part of amend

// After a resize is accepted, no other is unanswered.
spec fn acceptances_stand(before: Confirmed, now: Amendments, events: [Event]) -> Bool {
  promises.tells_of_acceptances(before, now.confirmed, events)
    and (now.confirmed.is_canceled or not before.is_canceled)
    and (now.unanswered.all(request => request.change is :cancel)
      or events.all(event => promises.accepted_total(event) is none))
}

// After a second try at a cancellation, only its own acceptance can move the version.
spec fn versions_stand(now: Amendments, events: [Event]) -> Bool {
  every event in events {
    if event is :send(request) {
      request.change is :cancel
        and if now.confirmed.is_canceled {
          request.id == now.confirmed.version
        } else {
          request.based_on == now.confirmed.version
            and now.unanswered.all(other => other == request)
        }
    }
  }
}

// After a cancellation is too late, no unanswered resize could leave more to do.
spec fn lateness_stands(now: Amendments, done: Int, events: [Event]) -> Bool {
  promises.is_right_about_lateness(now.confirmed, done, events)
    and (not events.has(:ended(:cancel, :too_late)) or every request in now.unanswered {
      if request.change is :resize(total) { total <= done }
    })
}
