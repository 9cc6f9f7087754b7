// What each call has to do, for the claims on `ask` and `receive`. None of this is ever built. Keep
// it from calling the code that it judges, or one slip would change both.

import ./amendments { Confirmed }
import ./events { Event, Outcome }
import ./messages { Change, News, Quantity, Report, ReportNumber, Request, RequestId }
import ./tally { amounts_in, work_in }

// Where an order's changes stand, and what the current call has told its caller so far.
pub spec data Books {
  confirmed: Confirmed,
  unanswered: List<Request>,
  unsent: Change?,
  is_second_try: Bool,
  was_accepted: List<Bool>,
  agreed: Quantity,
  allowance: Quantity,
  events: List<Event>,
}

// A change takes the place of any that hasn't been sent. But if that's a cancellation, a resize
// that's too late already ends, and changes nothing else.
pub spec fn Books.after_asking(self, change: Change, done: Quantity, has_gap: Bool) -> Books {
  if change is :resize(total) and total < done and not has_gap and @unsent == :cancel {
    return @telling(:ended(change, :too_late))
  }

  books = if @unsent is some(older) { @telling(:ended(older, :replaced)) } else { self }
  Books { ..books, unsent: change, is_second_try: false }
}

// Goes through the performer's reports in order, apart from the first few that were counted before.
pub spec fn Books.after_reports(
  self,
  sequence: [News],
  counted: Int,
  premature: Set<ReportNumber>,
) -> Books {
  number = ReportNumber.of(sequence.size) else return self
  if number <= counted { return self }
  earlier = sequence[..number - 1]
  @after_reports(earlier, counted, premature)
    .after_report(Report { number, news: sequence[number - 1] }, earlier, premature.has(number))
}

pub spec fn Books.after_report(self, report: Report, earlier: [News], is_premature: Bool) -> Books {
  opaque

  match report.news {
    :progress(amount) => @after_work(report, earlier, report.number, amount)
    :correction(of, amount) => @after_work(report, earlier, of, amount)
    :accepted(_) | :refused(_, _) if is_premature => @telling(:unusable(report, :no_such_request))
    :accepted(id) => match @unanswered.first_where(request => request.id == id) {
      some(request) => @closing(request).after_acceptance(request, work_in(earlier))
      none => @after_stray_answer(report, id, is_accepted: true)
    }
    :refused(id, reason) => match @unanswered.first_where(request => request.id == id) {
      some(request) => @closing(request).after_refusal(request, reason, work_in(earlier))
      none => @after_stray_answer(report, id, is_accepted: false)
    }
    :cut(total, reason) => @after_cut(report, total, reason)
    :stopped(reason) => @after_stop(reason, work_in(earlier))
  }
}

// An overrun is the rise in the work done beyond the confirmed quantity and the allowance. Once the
// order has ended, it's any rise.
spec fn Books.after_work(
  self,
  report: Report,
  earlier: [News],
  of: Int,
  amount: Quantity,
) -> Books {
  sequence = earlier + [report.news]
  before = work_in(earlier)
  room = if @has_ended() { 0 } else { max(@confirmed.quantity + @allowance - before, 0) }
  excess = work_in(sequence) - before - room
  match amounts_in(sequence).get(of - 1) {
    some(some(counted)) if counted != amount => @telling(:unusable(report, :too_large))
    some(some(_)) => if excess > 0 { @telling(:overrun(excess)) } else { self }
    else => @telling(:unusable(report, :no_such_progress))
  }
}

// This is the only rule that changes the version or the agreed total.
spec fn Books.after_acceptance(self, request: Request, done: Quantity) -> Books {
  books = @noting_acceptance(request.id)
  match request.change {
    :resize(total) => {
      confirmed = Confirmed { ..@confirmed, version: request.id, quantity: total }
      outcome: Outcome = if done > total { :overshot(done - total) } else { :accepted }
      Books { ..books, confirmed, agreed: total }.telling(:ended(request.change, outcome))
    }
    :cancel => Books {
      ..books,
      confirmed: Confirmed { ..@confirmed, version: request.id, is_canceled: true },
      unanswered: [],
      events: @events
        + [:ended(:cancel, :accepted)]
        + @unanswered.map(other => Event.ended(other.change, :too_late)),
    }
  }
}

// A cancellation gets a second try if it named an old version or a resize is unanswered, unless a
// newer change is waiting.
spec fn Books.after_refusal(self, request: Request, reason: Text, done: Quantity) -> Books {
  if request.change is :cancel
      and (request.based_on < @confirmed.version or @is_resizing())
      and @unsent is none {
    Books { ..self, unsent: :cancel, is_second_try: true }
  } else if @is_refused_as_too_late(request.change, done) {
    @telling(:ended(request.change, :too_late))
  } else {
    @telling(:ended(request.change, :refused(reason)))
  }
}

// A cut can only lower an order that's still open, and leaves the changes that are under way alone.
spec fn Books.after_cut(self, report: Report, total: Quantity, reason: Text) -> Books {
  if @has_ended() {
    self
  } else if total < @confirmed.quantity {
    Books { ..self, confirmed: Confirmed { ..@confirmed, quantity: total } }.telling(
      :cut(@confirmed.quantity, total, reason)
    )
  } else if total > @confirmed.quantity {
    @telling(:unusable(report, :raises_order))
  } else {
    self
  }
}

// A stop ends an order that's still open, and then each change that's under way, oldest first.
pub spec fn Books.after_stop(self, reason: Text, done: Quantity) -> Books {
  if @has_ended() { return self }
  books = Books {
    ..self,
    confirmed: Confirmed { ..@confirmed, is_stopped: true },
    unanswered: [],
    unsent: none,
    is_second_try: false,
    events: @events
      + [:stopped(max(@agreed - done, 0), reason)]
      + @unanswered.map(request => Event.ended(request.change, :too_late)),
  }

  if @unsent is some(change) { books.telling(:ended(change, :too_late)) } else { books }
}

// An answer to anything but an unanswered request changes nothing.
spec fn Books.after_stray_answer(self, report: Report, id: RequestId, is_accepted: Bool) -> Books {
  match @was_accepted.get(id - 1) {
    none => @telling(:unusable(report, :no_such_request))
    some(known) if known != is_accepted => @telling(:unusable(report, :contradicts_answer))
    some(_) => self
  }
}

// While later reports are waiting, the caller is told which one they're waiting for.
pub spec fn Books.asking_for(self, next: ReportNumber, has_gap: Bool) -> Books {
  if has_gap { @telling(:missing(next)) } else { self }
}

// Each call finishes by ending the unsent change, sending it, or leaving it to wait.
pub spec fn Books.at_rest(self, done: Quantity, has_gap: Bool) -> Books {
  change = @unsent else return self
  rest = Books { ..self, unsent: none, is_second_try: false }
  if @confirmed.is_stopped {
    rest.telling(:ended(change, :too_late))
  } else if @confirmed.is_canceled {
    rest.telling(:ended(change, if change is :cancel { :unneeded } else { :too_late }))
  } else if @is_too_late_to_send(change, done) and not has_gap {
    rest.telling(:ended(change, :too_late))
  } else if @unanswered.any(request => change is :resize(_) or request.change is :cancel) {
    self
  } else if @is_second_try and @is_resizing() {
    self
  } else if change == :resize(@confirmed.quantity) {
    rest.telling(:ended(change, :unneeded))
  } else {
    rest.sending(change)
  }
}

spec fn Books.has_ended(self) -> Bool { @confirmed.is_canceled or @confirmed.is_stopped }

spec fn Books.is_resizing(self) -> Bool { @unanswered.any(request => request.change is :resize(_)) }

// An unsent cancellation is too late only if no increase is unanswered, and the work done is just
// the quantity plus the allowance. That sum stops at the largest quantity.
spec fn Books.is_too_late_to_send(self, change: Change, done: Quantity) -> Bool {
  quantity = @confirmed.quantity
  match change {
    :resize(total) => total < done
    :cancel => done == min(quantity + @allowance, Int.max_value())
      and not @unanswered.any(request => request.change is :resize(total) and total > quantity)
  }
}

// Whether the work has passed a new total, or has left nothing but overs to cancel.
spec fn Books.is_refused_as_too_late(self, change: Change, done: Quantity) -> Bool {
  match change {
    :resize(total) => total < done
    :cancel => @confirmed.quantity <= done
      and not @unanswered.any(request => request.change is :resize(total) and total > done)
  }
}

// A request gets the next id, and builds on the version that's confirmed.
spec fn Books.sending(self, change: Change) -> Books {
  // Only a proof's list could be too long for this `min`.
  id = min(@was_accepted.size + 1, Int.max_value())
  request = Request { id, based_on: @confirmed.version, change }
  Books {
    ..@telling(:send(request)),
    unanswered: @unanswered + [request],
    was_accepted: @was_accepted + [false],
  }
}

spec fn Books.closing(self, request: Request) -> Books {
  Books { ..self, unanswered: @unanswered.filter(other => other.id != request.id) }
}

spec fn Books.noting_acceptance(self, id: RequestId) -> Books {
  if id > @was_accepted.size { return self }
  Books { ..self, was_accepted: @was_accepted.with_item_at(id - 1, true) }
}

spec fn Books.telling(self, event: Event) -> Books { Books { ..self, events: @events + [event] } }
