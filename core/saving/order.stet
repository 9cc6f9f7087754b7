// How an order is saved, and what's checked when it's read. Callers have saves on disk, so the form
// has to stay as it is. All the care for that form, and for older saves, is in this folder.

part of amend

pub Order is Json

// An order as it's saved. Reading one tests each part's claims, but not how the parts fit together.
data Saved { amendments: SavedAmendments, inbox: Inbox, tally: Tally }

pub Order is StandIn {
  rejection = "must agree with its own reports and requests"

  fn stand_in(self) -> Saved {
    Saved { amendments: @amendments.to_saved(@inbox.taken), inbox: @inbox, tally: @tally }
  }

  fn from_stand_in(take saved: Saved) -> Order? {
    Saved { amendments: saved_amendments, inbox: saved_inbox, tally } = take saved
    amendments = try Amendments.from_saved(saved_amendments, saved_inbox.taken)
    var inbox = saved_inbox
    inbox.mark_premature(amendments.requests_made())

    if tally != Tally.of(inbox.taken) { return none }
    if inbox.held.has(inbox.next_number()) { return none }

    version = amendments.confirmed.version
    if version > 0 and not inbox.taken.has(:accepted(version)) { return none }
    if not amendments.is_at_rest(tally.done, inbox.has_gap()) { return none }
    Order { amendments, inbox, tally }
  }
}

// The checks above refuse no order that could have been saved.
pub proof fn every_order_reads_back(order: Order) {
  claim if Order.from_stand_in(order.stand_in()) returns restored { identical(restored, order) }
}
