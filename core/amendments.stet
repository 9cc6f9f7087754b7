// Takes each change from being asked for, through being sent, to the performer's answer.

import ./events { Event, Flaw }
import ./messages { Change, Quantity, Request, RequestId, Version }

// The order as the performer last confirmed it.
pub data Confirmed { version: Version, quantity: Quantity }

pub type Amendments {
  pub readonly confirmed: Confirmed,
  // Oldest first.
  pub readonly unanswered: List<Request> = [],
  // The latest change, while it waits for an earlier one to be answered.
  pub readonly unsent: Change? = none,
  // An entry for each request that's been sent, to check a repeated answer against.
  was_accepted: List<Bool> = [],
}

pub fn Amendments.new(quantity: Quantity) -> Amendments {
  Amendments { confirmed: Confirmed { version: 0, quantity } }
}

// The total that the confirmed order comes to.
pub fn Amendments.expected(self, done: Quantity) -> Quantity { max(@confirmed.quantity, done) }

// The largest total that the order could come to. Any request may be accepted or refused, and the
// performer may finish a version before it reads the next request. The unsent change counts too,
// since it goes out without the caller doing anything more.
pub fn Amendments.maximum(self, done: Quantity) -> Quantity {
  var most = @expected(done)
  for request in @unanswered {
    if request.change is :resize(quantity) { most = max(most, quantity) }
  }

  if @unsent is some(:resize(quantity)) { max(most, quantity) } else { most }
}

pub fn Amendments.queue(edit self, change: Change, edit events: List<Event>) {
  if @unsent is some(older) { events.push(:ended(older, :replaced)) }
  @unsent = change
}

// Sends the unsent change, ends it, or leaves it to wait.
pub fn Amendments.advance(edit self, edit events: List<Event>) {
  change = @unsent else return

  // Until the last request is answered, nobody knows which version the next should build on.
  if not @unanswered.is_empty() { return }

  @unsent = none
  if change == :resize(@confirmed.quantity) {
    events.push(:ended(change, :unneeded))
  } else {
    @send(change, edit events)
  }
}

pub fn Amendments.accept(edit self, id: RequestId, edit events: List<Event>) fails Flaw {
  request = @close(id, is_accepted: true) else return
  @confirmed.version = id
  match request.change {
    :resize(quantity) => @confirmed.quantity = quantity
  }

  events.push(:ended(request.change, :accepted))
}

pub fn Amendments.refuse(edit self, id: RequestId, reason: Str, edit events: List<Event>)
    fails Flaw {
  request = @close(id, is_accepted: false) else return
  events.push(:ended(request.change, :refused(reason)))
}

fn Amendments.send(edit self, change: Change, edit events: List<Event>) {
  @was_accepted.push(false)
  request = Request { id: @was_accepted.size, based_on: @confirmed.version, change }
  @unanswered.push(request)
  events.push(:send(request))
}

// Records an answer, and returns its request. It returns none for an answer that's already known,
// which a performer may give again if a request reaches it twice.
fn Amendments.close(edit self, id: RequestId, is_accepted: Bool) -> Request? fails Flaw {
  if id > @was_accepted.size { fail :no_such_request }
  if @unanswered.find_where(request => request.id == id) is some(at) {
    @was_accepted[id - 1] = is_accepted
    return @unanswered.remove(at)
  }

  if @was_accepted[id - 1] != is_accepted { fail :contradicts_answer }
  none
}
