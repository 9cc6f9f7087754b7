// What a caller must be able to trust after `receive`. These don't use the rulebook, so that they
// don't share its mistakes. None of this is ever built.

import ./amendments { Confirmed }
import ./events { Event }
import ./messages { Change, News, Quantity, Request }

// Each difference from what was confirmed before was asked for, and accepted by one of the reports.
pub spec fn is_agreed(
  before: Confirmed,
  now: Confirmed,
  asked: [Request],
  reports: [News],
) -> Bool {
  if now == before { return true }
  is_quantity_agreed = now.quantity == before.quantity or any request in asked {
    request.change == :resize(now.quantity) and reports.has(:accepted(request.id))
  }

  is_quantity_agreed
    and (not now.is_canceled or asked.any(request => request.change is :cancel))
    and not before.is_canceled
    and now.version > before.version
    and reports.has(:accepted(now.version))
}

// The order is stopped just if a stop came before any cancellation, and is below the agreed total
// only by a cut to its quantity. That total is kept apart from the first cut on.
pub spec fn is_on_record(now: Confirmed, agreed: Quantity?, reports: [News]) -> Bool {
  now.is_stopped == (reports.any(news => news is :stopped(_)) and not now.is_canceled)
    and (agreed is not none) == reports.any(news => news is :cut(_, _))
    and (agreed is none or agreed == now.quantity or has_cut_to(now.quantity, reports))
}

pub spec fn has_cut_to(quantity: Int, reports: [News]) -> Bool {
  reports.any(news => news is :cut(total, _) and total == quantity)
}

// The caller hears of every change to the order, and of no acceptance that didn't change it.
pub spec fn tells_of_acceptances(before: Confirmed, now: Confirmed, events: [Event]) -> Bool {
  events.has(:ended(:cancel, :accepted)) == (now.is_canceled and not before.is_canceled)
    and (now.quantity == before.quantity or events.any(event => accepted_total(event) is not none))
    and every event in events {
      if accepted_total(event) is some(total) { total == now.quantity }
    }
}

pub spec fn accepted_total(event: Event) -> Int? {
  if event is :ended(:resize(total), :accepted | :overshot(_)) { total } else { none }
}

// Each change that's called too late could no longer make a difference to the confirmed order.
pub spec fn is_right_about_lateness(now: Confirmed, done: Int, events: [Event]) -> Bool {
  now.is_canceled or every event in events {
    match event {
      :ended(:resize(total), :too_late) => total < done
      :ended(:cancel, :too_late) => now.quantity <= done
      else => true
    }
  }
}

// A resize is unanswered, and the newest change is the only cancellation that's under way.
pub spec fn is_canceling_behind_resize(unanswered: [Request], unsent: Change?) -> Bool {
  match unanswered {
    [_, second] => second.change is :cancel and unsent is none
    [only] => only.change is :resize(_) and unsent == :cancel
    else => false
  }
}

// The reports refuse the first of two requests, and after that the second.
pub spec fn refuses_in_order(asked: [Request], reports: [News]) -> Bool {
  asked is [first, second] and any at in 0..reports.size {
    refuses(reports[at], second.id) and reports[..at].any(news => refuses(news, first.id))
  }
}

pub spec fn refuses(news: News, id: Int) -> Bool { news is :refused(refused, _) and refused == id }

pub spec fn tells_of_refused_cancellation(events: [Event]) -> Bool {
  events.any(event => event is :ended(:cancel, :refused(_)))
}

// The request hasn't taken effect, and hasn't ended unless another has canceled the order.
pub spec fn is_unsettled(
  id: Int,
  now: Confirmed,
  unanswered: [Request],
  requests_made: Int,
) -> Bool {
  now.version != id
    and (id > requests_made or unanswered.any(request => request.id == id) or now.is_canceled)
}

pub spec fn answers(news: News, id: Int) -> Bool {
  news is :accepted(answered) | :refused(answered, _) and answered == id
}

pub spec fn has_correction(reports: [News]) -> Bool {
  reports.any(news => news is :correction(_, _))
}

pub spec fn cancellations_in(events: [Event]) -> Int {
  events.count(event => event is :send(request) and request.change is :cancel)
}
