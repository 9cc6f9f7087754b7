// What the package tells its caller.

import json { Json }
import ./messages { Change, Quantity, Report, ReportNumber, Request }

pub type Event =
  // Pass this to the performer. It counts as sent from now on.
  | send(Request)
  // Each change that's asked for ends just once.
  | ended(Change, Outcome)
  // The work done rose by this much beyond the confirmed order and its overs. It's still counted.
  | overrun(Quantity)
  // Later reports are waiting for this one, so ask the performer to send it again.
  | missing(ReportNumber)
  // This report made no sense. It's passed over, so that it can't hold up those after it.
  | unusable(Report, Flaw)
  // The performer lowered the confirmed quantity by itself.
  | cut(from: Quantity, to: Quantity, reason: Text)
  // The performer ended the order by itself, this far short of the agreed total.
  | stopped(shortfall: Quantity, reason: Text)

// A caller saves the events that it has yet to handle, so renaming a case here or in what an event
// holds would break its saves.
pub Event is Json

pub Event is Shown {
  fn text(self) -> Text {
    match self {
      :send(request) => "send request {request.id} on version {request.based_on}: {request.change}"
      :ended(change, outcome) => "{change}: {outcome}"
      :overrun(excess) => "overran by {excess}"
      :missing(number) => "report {number} is missing"
      :unusable(report, flaw) => "can't use report {report.number}: {flaw}"
      :cut(from, to, reason) => "cut from {from} to {to} ({reason})"
      :stopped(shortfall, reason) => "stopped, {shortfall} short ({reason})"
    }
  }
}

pub type Outcome =
  | accepted
  // It was accepted, but this much more than the new total had been done by then.
  | overshot(Quantity)
  | refused(reason: Text)
  // The work had passed the new total, nothing was left to cancel, a cancellation was refused after
  // the quantity was done, or the order had been canceled or stopped.
  | too_late
  // A newer change took its place before it was sent, or before its second try.
  | replaced
  // It wasn't sent, because the order was already that way.
  | unneeded

pub Outcome is Json

pub Outcome is Shown {
  fn text(self) -> Text {
    match self {
      :accepted => "accepted"
      :overshot(excess) => "accepted, but {excess} too many were already done"
      :refused(reason) => "refused ({reason})"
      :too_late => "too late"
      :replaced => "replaced before it was sent"
      :unneeded => "not needed"
    }
  }
}

// Why a report couldn't be used.
pub type Flaw =
  // It corrects something other than an earlier progress report.
  | no_such_progress
  // It answers a request that hadn't been sent when it arrived.
  | no_such_request
  // It accepts a request that had ended some other way, or refuses one that had been accepted.
  | contradicts_answer
  // The work done would no longer fit in an Int.
  | too_large
  // It cuts the order to more than the confirmed quantity.
  | raises_order

pub Flaw is Json

pub Flaw is Shown {
  fn text(self) -> Text {
    match self {
      :no_such_progress => "it corrects no earlier progress report"
      :no_such_request => "it answers a request that was never sent"
      :contradicts_answer => "it contradicts how that request ended"
      :too_large => "its amount is too large to add"
      :raises_order => "it would raise the order"
    }
  }
}
