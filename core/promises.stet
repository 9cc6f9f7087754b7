// What a caller must be able to trust after `receive`. These don't use the rulebook, so that they
// don't share its mistakes. None of this is ever built.

import ./amendments { Confirmed }
import ./events { Event }
import ./messages { Change, News, Quantity, Request }

pub spec fn has_ended(order: Confirmed) -> Bool { order.is_canceled or order.is_stopped }

// The order as the customer and the performer agreed it, without any cut or stop.
pub spec fn as_agreed(now: Confirmed, agreed: Quantity) -> Confirmed {
  Confirmed { ..now, quantity: agreed, is_stopped: false }
}

// Each difference from what was agreed before was asked for, and accepted by one of the reports.
pub spec fn is_agreed(
  before: Confirmed,
  now: Confirmed,
  asked: [Request],
  reports: [News],
) -> Bool {
  if now == before { return true }
  is_quantity_agreed = now.quantity == before.quantity or any request in asked {
    request.change == :resize(now.quantity) and reports.has(:accepted(request.id))
  }

  is_quantity_agreed
    and (not now.is_canceled or asked.any(request => request.change is :cancel))
    and not before.is_canceled
    and now.version > before.version
    and reports.has(:accepted(now.version))
}

// The order is stopped just if a stop came before any cancellation, and is below the agreed total
// only by a cut to its quantity.
pub spec fn is_on_record(now: Confirmed, agreed: Quantity, reports: [News]) -> Bool {
  now.is_stopped == (reports.any(news => news is :stopped(_)) and not now.is_canceled)
    and (agreed == now.quantity or has_cut_to(now.quantity, reports))
}

pub spec fn has_cut_to(quantity: Int, reports: [News]) -> Bool {
  reports.any(news => news is :cut(total, _) and total == quantity)
}

// A new quantity is one that was asked for and accepted, or else a cut to less than that or less
// than the old one. Nothing changes an order that has ended.
pub spec fn is_agreed_or_cut(
  before: Confirmed,
  now: Confirmed,
  asked: [Request],
  reports: [News],
) -> Bool {
  if has_ended(before) { return now == before }
  is_cut = has_cut_to(now.quantity, reports)
  now.quantity == before.quantity
    or (is_cut and now.quantity < before.quantity)
    or any request in asked {
      request.change is :resize(total)
        and reports.has(:accepted(request.id))
        and (now.quantity == total or (is_cut and now.quantity < total))
    }
}

// The caller hears of a new quantity, and hears of a stop just when the order stops.
pub spec fn tells_of_cuts_and_stops(before: Confirmed, now: Confirmed, events: [Event]) -> Bool {
  events.any(event => event is :stopped(_, _)) == (now.is_stopped and not before.is_stopped)
    and (now.quantity == before.quantity
      or events.any(event => gives_quantity(event, now.quantity)))
}

spec fn gives_quantity(event: Event, quantity: Int) -> Bool {
  event is :cut(_, total, _) | :ended(:resize(total), :accepted | :overshot(_))
    and total == quantity
}

pub spec fn only_cuts_or_stops(reports: [News]) -> Bool {
  reports.all(news => news is :cut(_, _) | :stopped(_))
}

// The caller hears of every change to what's agreed, and of no acceptance that didn't change it.
pub spec fn tells_of_acceptances(before: Confirmed, now: Confirmed, events: [Event]) -> Bool {
  events.has(:ended(:cancel, :accepted)) == (now.is_canceled and not before.is_canceled)
    and (now.quantity == before.quantity or events.any(event => accepted_total(event) is not none))
    and every event in events {
      if accepted_total(event) is some(total) { total == now.quantity }
    }
}

pub spec fn accepted_total(event: Event) -> Int? {
  if event is :ended(:resize(total), :accepted | :overshot(_)) { total } else { none }
}

// Each change that's called too late could no longer make a difference to the confirmed order.
pub spec fn is_right_about_lateness(now: Confirmed, done: Int, events: [Event]) -> Bool {
  has_ended(now) or every event in events {
    match event {
      :ended(:resize(total), :too_late) => total < done
      :ended(:cancel, :too_late) => now.quantity <= done
      else => true
    }
  }
}

// The work has passed a resize's total. For a cancellation, it has used up the order and its overs
// without passing them, and no increase is on its way.
pub spec fn is_too_late_to_send(
  change: Change,
  quantity: Int,
  allowance: Int,
  unanswered: [Request],
  done: Int,
) -> Bool {
  if change is :resize(total) { return total < done }
  done == min(quantity + allowance, Int.max_value())
    and not unanswered.any(request => request.change is :resize(total) and total > quantity)
}

// How much of a rise in the work done lies beyond the order and its overs.
pub spec fn rise_beyond(order: Confirmed, allowance: Int, before: Int, after: Int) -> Int {
  limit = if has_ended(order) { 0 } else { order.quantity + allowance }
  max(after - max(before, limit), 0)
}

// Between these reports, the order can't change and no work can be taken back.
pub spec fn is_one_run(reports: [News]) -> Bool {
  reports.size <= 1 or reports.all(news => news is :progress(_))
}

// A resize is unanswered, and the newest change is the only cancellation that's under way.
pub spec fn is_canceling_behind_resize(unanswered: [Request], unsent: Change?) -> Bool {
  match unanswered {
    [_, second] => second.change is :cancel and unsent is none
    [only] => only.change is :resize(_) and unsent == :cancel
    else => false
  }
}

// The reports refuse the first of two requests, and after that the second.
pub spec fn refuses_in_order(asked: [Request], reports: [News]) -> Bool {
  asked is [first, second] and any at in 0..reports.size {
    refuses(reports[at], second.id) and reports[..at].any(news => refuses(news, first.id))
  }
}

pub spec fn refuses(news: News, id: Int) -> Bool { news is :refused(refused, _) and refused == id }

pub spec fn tells_of_refused_cancellation(events: [Event]) -> Bool {
  events.any(event => event is :ended(:cancel, :refused(_)))
}

// The request hasn't taken effect, and hasn't ended unless the order has.
pub spec fn is_unsettled(
  id: Int,
  now: Confirmed,
  unanswered: [Request],
  requests_made: Int,
) -> Bool {
  now.version != id
    and (id > requests_made or unanswered.any(request => request.id == id) or has_ended(now))
}

pub spec fn answers(news: News, id: Int) -> Bool {
  news is :accepted(answered) | :refused(answered, _) and answered == id
}

pub spec fn has_correction(reports: [News]) -> Bool {
  reports.any(news => news is :correction(_, _))
}

pub spec fn sends_nothing(events: [Event]) -> Bool { events.all(event => event is not :send(_)) }

pub spec fn cancellations_in(events: [Event]) -> Int {
  events.count(event => event is :send(request) and request.change is :cancel)
}
