// What the customer and the performer say to each other.

import bytes { Bytes }
import json { Json }

// A whole number of the order's smallest unit, such as copies, grams or rows.
pub type Quantity = Int where it >= 0

// The performer numbers an order's reports 1, 2, 3 and so on, in the order that things happened.
pub type ReportNumber = Int where it >= 1

// The package numbers an order's requests 1, 2, 3 and so on.
pub type RequestId = Int where it >= 1

// The id of the last request that was accepted, or 0 for the order as it was placed.
pub type Version = Int where it >= 0

// A resize gives the order's new total, which includes the work that's already done. A
// cancellation stops whatever is left, for good.
pub type Change = resize(total: Quantity) | cancel

pub Change is Json

pub Change is Shown {
  fn text(self) -> Text {
    match self {
      :resize(total) => "resize to {total}"
      :cancel => "cancel"
    }
  }
}

pub data Request is Json { id: RequestId, based_on: Version, change: Change }

pub type News =
  // The work done since the last progress report. It isn't a running total.
  | progress(amount: Quantity)
  // What an earlier progress report should have said. An amount of 0 takes that report back.
  | correction(of: ReportNumber, amount: Quantity)
  | accepted(request: RequestId)
  | refused(request: RequestId, reason: Text)
  // The performer has lowered the order by itself. The total includes the work that's done.
  | cut(total: Quantity, reason: Text)
  // The performer has ended the order by itself, for good.
  | stopped(reason: Text)

// A type that's Shown can be stored only in the formats that it names.
pub News is Json, Bytes

pub News is Shown {
  fn text(self) -> Text {
    match self {
      :progress(amount) => "progress of {amount}"
      :correction(of, amount) => "report {of} corrected to {amount}"
      :accepted(id) => "request {id} accepted"
      :refused(id, reason) => "request {id} refused ({reason})"
      :cut(total, reason) => "cut to {total} ({reason})"
      :stopped(reason) => "stopped ({reason})"
    }
  }
}

// The request that this accepts or refuses.
pub fn News.answered(self) -> RequestId? {
  match self {
    :accepted(id) | :refused(id, _) => id
    :progress(_) | :correction(_, _) | :cut(_, _) | :stopped(_) => none
  }
}

pub data Report is Json, Bytes { number: ReportNumber, news: News }

pub Report is Shown {
  fn text(self) -> Text { "report {@number}: {@news}" }
}
