// Takes each change from being asked for, through being sent, to the performer's answer.

part saving/amendments

import bytes { Bytes }
import json { Json }
import ./events { Event, Flaw, Outcome }
import ./messages { Change, News, Quantity, Request, RequestId, Version }
import ./rulebook { Books }

// The order as the performer last confirmed, cut or stopped it.
pub data Confirmed {
  version: Version,
  quantity: Quantity,
  // The customer ended it.
  is_canceled: Bool = false,
  // The performer ended it.
  is_stopped: Bool = false,
}

pub type Amendments {
  pub readonly confirmed: Confirmed,
  // Oldest first.
  pub readonly unanswered: List<Request>,
  // The latest change, while it waits for an earlier one to be answered.
  pub readonly unsent: Change?,
  // The unsent change is a cancellation that has been refused once.
  pub readonly is_second_try: Bool = false,
  // An entry for each request that's been sent, to check a repeated answer against.
  was_accepted: List<Bool>,
  // The agreed total: the quantity that was placed, or the last resize that was accepted.
  pub readonly agreed: Quantity,
  // How many overs the performer may make, beyond whatever quantity is confirmed.
  pub readonly allowance: Quantity = 0,
}
  claim @confirmed.quantity <= @agreed
  claim are_in_order(@unanswered)
  claim has_clean_end(@confirmed, @unanswered)
  claim are_newer(@unanswered, @confirmed, @was_accepted)
  claim is_last_accepted(@confirmed, @was_accepted)
  claim are_based_on(@unanswered, @confirmed)
  claim if @is_second_try {
    @unsent == :cancel and are_earlier_resizes(@unanswered, @was_accepted)
  }

pub Amendments is Equal

pub fn Amendments.new(quantity: Quantity, allowance: Quantity) -> Amendments {
  confirmed = Confirmed { version: 0, quantity }
  Amendments {
    confirmed,
    unanswered: [],
    unsent: none,
    was_accepted: [],
    agreed: quantity,
    allowance,
  }
}

fn Amendments.has_ended(self) -> Bool { @confirmed.is_canceled or @confirmed.is_stopped }

// The total that the confirmed order comes to, if the performer makes no more overs.
pub fn Amendments.total_without_overs(self, done: Quantity) -> Quantity {
  if @has_ended() { done } else { max(@confirmed.quantity, done) }
}

// The total that it comes to if the performer makes them all. Any more is an overrun.
pub fn Amendments.total_with_overs(self, done: Quantity) -> Quantity {
  if @has_ended() { done } else { max(@with_overs(@confirmed.quantity), done) }
}

// The work done can't pass the largest Int, so a larger sum would allow no more than that does.
fn Amendments.with_overs(self, quantity: Quantity) -> Quantity {
  quantity.saturating_add(@allowance)
}

// How much of the agreed total the performer won't do.
pub fn Amendments.shortfall(self, done: Quantity) -> Quantity {
  if @confirmed.is_canceled { 0 } else { max(@agreed - @total_without_overs(done), 0) }
}

// The largest total that the order could come to, with its overs. The unsent change counts too,
// since it goes out without the caller doing anything more.
pub fn Amendments.maximum(self, done: Quantity) -> Quantity {
  if @has_ended() { return done }
  var largest = @largest_as_sent()
  if @unsent is some(:resize(total)) { largest = max(largest, total) }
  max(@with_overs(largest), done)
}

// The largest quantity that the performer could work to. Any request may be accepted or refused,
// and it may finish a version before it reads the next request. So an unanswered shrink or
// cancellation lowers nothing.
fn Amendments.largest_as_sent(self) -> Quantity {
  claim result >= @confirmed.quantity
  claim every request in @unanswered {
    if request.change is :resize(total) { result >= total }
  }

  claim result == @confirmed.quantity
    or @unanswered.any(request => request.change == :resize(result))

  var largest = @confirmed.quantity
  for request in @unanswered {
    if request.change is :resize(total) { largest = max(largest, total) }
  }

  largest
}

pub fn Amendments.requests_made(self) -> Size { @was_accepted.size }

pub fn Amendments.is_canceling(self) -> Bool {
  @unanswered.any(request => request.change is :cancel)
}

// Makes a change the unsent one. But a resize that's already too late would do nothing in a
// cancellation's place, so it only ends.
pub fn Amendments.queue(
  edit self,
  change: Change,
  done: Quantity,
  has_gap: Bool,
  edit events: List<Event>,
) {
  if @unsent == :cancel and change is :resize(_) and @is_too_late_to_send(change, done, has_gap) {
    events.push(:ended(change, :too_late))
    return
  }

  if @unsent is some(older) { events.push(:ended(older, :replaced)) }
  @unsent = change
  @is_second_try = false
}

// Sends the unsent change, ends it, or leaves it to wait.
pub fn Amendments.advance(edit self, done: Quantity, has_gap: Bool, edit events: List<Event>) {
  claim @books(events) == (old self).books(old events).at_rest(done, has_gap)
  claim @is_at_rest(done, has_gap)

  change = @unsent else return
  if @outcome_without_sending(change, done, has_gap) is some(outcome) {
    @clear_unsent()
    events.push(:ended(change, outcome))
  } else if @can_send(change) {
    @clear_unsent()
    @send(change, edit events)
  }
}

fn Amendments.clear_unsent(edit self) {
  @unsent = none
  @is_second_try = false
}

// Whether `advance` has nothing to do.
pub fn Amendments.is_at_rest(self, done: Quantity, has_gap: Bool) -> Bool {
  change = @unsent else return true
  @outcome_without_sending(change, done, has_gap) is none and not @can_send(change)
}

fn Amendments.outcome_without_sending(
  self,
  change: Change,
  done: Quantity,
  has_gap: Bool,
) -> Outcome? {
  if @confirmed.is_stopped { return :too_late }
  if @confirmed.is_canceled {
    return if change is :cancel { :unneeded } else { :too_late }
  }

  if @is_too_late_to_send(change, done, has_gap) { return :too_late }
  if @unanswered.is_empty() and change == :resize(@confirmed.quantity) { return :unneeded }
  none
}

// Whether an unsent change could no longer make a difference. A cancellation still could while any
// overs are left, and also after an overrun, since that performer may not stop by itself.
fn Amendments.is_too_late_to_send(self, change: Change, done: Quantity, has_gap: Bool) -> Bool {
  // A missing report may be a correction, so while there's a gap the performer has to judge.
  if has_gap { return false }

  match change {
    :resize(total) => total < done
    :cancel =>
      @largest_as_sent() == @confirmed.quantity and done == @with_overs(@confirmed.quantity)
  }
}

// Whether the work done explains a refusal, whatever reason the performer gave.
fn Amendments.is_refused_as_too_late(self, change: Change, done: Quantity) -> Bool {
  match change {
    :resize(total) => total < done
    :cancel => @largest_as_sent() <= done
  }
}

fn Amendments.can_send(self, change: Change) -> Bool {
  match change {
    // Until the last request is answered, nobody knows which version this should build on.
    :resize(_) => @unanswered.is_empty()
    // A performer that's still considering the resize would only refuse this again.
    :cancel if @is_second_try => @unanswered.is_empty()
    // Work goes on while a cancellation waits, so it doesn't wait for a resize to be answered.
    :cancel => not @is_canceling()
  }
}

pub fn Amendments.accept(edit self, id: RequestId, done: Quantity, edit events: List<Event>)
    fails Flaw {
  request = @close(id, is_accepted: true) else return
  @was_accepted[id - 1] = true
  @confirmed.version = id
  match request.change {
    :resize(total) => {
      @confirmed.quantity = total
      @agreed = total
      outcome: Outcome = if done > total { :overshot(done - total) } else { :accepted }
      events.push(:ended(request.change, outcome))
    }
    :cancel => {
      @confirmed.is_canceled = true
      events.push(:ended(:cancel, :accepted))
      if @unanswered.pop() is some(overtaken) { events.push(:ended(overtaken.change, :too_late)) }
    }
  }
}

pub fn Amendments.refuse(
  edit self,
  id: RequestId,
  reason: Str,
  done: Quantity,
  edit events: List<Event>,
) fails Flaw {
  request = @close(id, is_accepted: false) else return

  // The performer may only be busy with a resize, or have accepted one and moved to a new version.
  crossed_resize = not @unanswered.is_empty() or request.based_on != @confirmed.version
  if request.change is :cancel and crossed_resize and @unsent is none {
    // `advance` judges the second try as it does any unsent change.
    @unsent = :cancel
    @is_second_try = true
  } else if @is_refused_as_too_late(request.change, done) {
    events.push(:ended(request.change, :too_late))
  } else {
    events.push(:ended(request.change, :refused(reason)))
  }
}

pub fn Amendments.cut(edit self, total: Quantity, reason: Str, edit events: List<Event>)
    fails Flaw {
  if @has_ended() or total == @confirmed.quantity { return }
  if total > @confirmed.quantity { fail :raises_order }
  events.push(:cut(@confirmed.quantity, total, reason))
  @confirmed.quantity = total
}

pub fn Amendments.stop(edit self, reason: Str, done: Quantity, edit events: List<Event>) {
  claim @books(events) == (old self).books(old events).after_stop(reason, done)

  if @has_ended() { return }

  overtaken = replace(edit @unanswered, [])
  @confirmed.is_stopped = true
  events.push(:stopped(@shortfall(done), reason))
  for request in overtaken { events.push(:ended(request.change, :too_late)) }
  if @unsent is some(change) { events.push(:ended(change, :too_late)) }
  @clear_unsent()
}

fn Amendments.send(edit self, change: Change, edit events: List<Event>) {
  proved require @can_send(change) and not @has_ended() and not @is_second_try

  @was_accepted.push(false)
  request = Request { id: @was_accepted.size, based_on: @confirmed.version, change }
  @unanswered.push(request)
  events.push(:send(request))
}

// Removes and returns the request that's being answered. It returns none for an answer that's
// already known, which a performer may give again if a request reaches it twice.
fn Amendments.close(edit self, id: RequestId, is_accepted: Bool) -> Request? fails Flaw {
  if id > @was_accepted.size { fail :no_such_request }
  if @unanswered.find_where(request => request.id == id) is some(at) {
    return @unanswered.remove(at)
  }

  if @was_accepted[id - 1] != is_accepted { fail :contradicts_answer }
  none
}

// The claims are written in these terms.

// There can be a resize, a cancellation, or a resize and then a cancellation.
pub spec fn are_in_order(unanswered: [Request]) -> Bool {
  unanswered.size < 2
    or (unanswered.size == 2
      and unanswered[0].change is :resize(_)
      and unanswered[1].change is :cancel
      and unanswered[0].id < unanswered[1].id)
}

// An order ends in just one way, and that leaves no request unanswered.
pub spec fn has_clean_end(confirmed: Confirmed, unanswered: [Request]) -> Bool {
  if confirmed.is_stopped { return unanswered.is_empty() and not confirmed.is_canceled }
  unanswered.is_empty() or not confirmed.is_canceled
}

// Each has been sent, and is newer than the confirmed version.
pub spec fn are_newer(unanswered: [Request], confirmed: Confirmed, was_accepted: [Bool]) -> Bool {
  every request in unanswered { confirmed.version < request.id <= was_accepted.size }
}

// The confirmed version is the last request that was accepted, and only a request can cancel.
spec fn is_last_accepted(confirmed: Confirmed, was_accepted: [Bool]) -> Bool {
  version = confirmed.version
  version <= was_accepted.size
    and (if version == 0 { not confirmed.is_canceled } else { was_accepted[version - 1] })
    and every at in version..was_accepted.size { not was_accepted[at] }
}

// The version can't move while a resize is on its way. So only a cancellation that crossed a
// resize's acceptance can name an older one.
pub spec fn are_based_on(unanswered: [Request], confirmed: Confirmed) -> Bool {
  every request in unanswered {
    request.based_on == confirmed.version
      or (request.based_on < confirmed.version
        and request.change is :cancel
        and unanswered.size == 1)
  }
}

// A second try follows a refused request that was made after any that's still unanswered.
pub spec fn are_earlier_resizes(unanswered: [Request], was_accepted: [Bool]) -> Bool {
  every request in unanswered {
    request.change is :resize(_) and request.id < was_accepted.size
  }
}

pub spec fn Amendments.books(self, events: [Event]) -> Books {
  Books {
    confirmed: @confirmed,
    unanswered: @unanswered,
    unsent: @unsent,
    is_second_try: @is_second_try,
    was_accepted: @was_accepted,
    agreed: @agreed,
    allowance: @allowance,
    events,
  }
}
