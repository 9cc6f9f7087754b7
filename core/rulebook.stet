// What each call has to do, for the claims on `ask` and `receive`. None of this is ever built. Keep
// it from calling the code that it judges, or one slip would change both.

import ./amendments { Confirmed }
import ./events { Event, Outcome }
import ./messages { Change, Quantity, Request }

// Where an order's changes stand, and what the current call has told its caller so far.
pub spec data Books {
  confirmed: Confirmed,
  unanswered: List<Request>,
  unsent: Change?,
  was_accepted: List<Bool>,
  events: List<Event>,
}

// A change takes the place of any that hasn't been sent.
pub spec fn Books.after_asking(self, change: Change) -> Books {
  books = if @unsent is some(older) { @telling(:ended(older, :replaced)) } else { self }
  Books { ..books, unsent: change }
}

// Each call finishes by ending the unsent change, sending it, or leaving it to wait.
pub spec fn Books.at_rest(self, done: Quantity, has_gap: Bool) -> Books {
  change = @unsent else return self
  rest = Books { ..self, unsent: none }
  if @confirmed.is_canceled {
    rest.telling(:ended(change, if change is :cancel { :unneeded } else { :too_late }))
  } else if @has_overtaken(change, done) and not has_gap {
    rest.telling(:ended(change, :too_late))
  } else if @unanswered.any(request => change is :resize(_) or request.change is :cancel) {
    self
  } else if change == :resize(@confirmed.quantity) {
    rest.telling(:ended(change, :unneeded))
  } else {
    rest.sending(change)
  }
}

// Whether the work has passed a new total, or has left nothing to cancel.
spec fn Books.has_overtaken(self, change: Change, done: Quantity) -> Bool {
  match change {
    :resize(total) => total < done
    :cancel => @confirmed.quantity <= done
      and not @unanswered.any(request => request.change is :resize(total) and total > done)
  }
}

// A request gets the next id, and builds on the version that's confirmed.
spec fn Books.sending(self, change: Change) -> Books {
  // Only a proof's list could be too long for this `min`.
  id = min(@was_accepted.size + 1, Int.max_value())
  request = Request { id, based_on: @confirmed.version, change }
  Books {
    ..@telling(:send(request)),
    unanswered: @unanswered + [request],
    was_accepted: @was_accepted + [false],
  }
}

spec fn Books.telling(self, event: Event) -> Books { Books { ..self, events: @events + [event] } }
