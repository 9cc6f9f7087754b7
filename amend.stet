// Tracks an order that someone else is carrying out, while changes to it race against its progress.

pub module

import ./core/inbox { Inbox }
import ./core/messages
import ./core/tally { Tally }

pub type Quantity = messages.Quantity
pub type ReportNumber = messages.ReportNumber
pub type News = messages.News
pub type Report = messages.Report
pub type Flaw = messages.Flaw
pub type Conflict = inbox.Conflict

// What a call has to tell its caller.
pub type Event =
  // The work done rose by this much more than remained of the confirmed order. It's still counted.
  | overrun(Quantity)
  // Later reports are waiting for this one, so ask the performer to send it again.
  | missing(ReportNumber)
  // This report made no sense. It's passed over, so that it can't hold up those after it.
  | unusable(Report, Flaw)

pub data Figures { done: Quantity, remaining: Quantity }

pub type Order { quantity: Quantity, inbox: Inbox, tally: Tally }

// Starts to track an order that the performer has agreed to.
pub fn Order.new(quantity: Quantity) -> Order {
  Order { quantity, inbox: Inbox.new(), tally: Tally.new() }
}

pub fn Order.figures(self) -> Figures { Figures { done: @tally.done, remaining: @remaining() } }

// The first report that hasn't arrived. The figures cover all the reports before it.
pub fn Order.next_report(self) -> ReportNumber { @inbox.next_number() }

// Takes in a report. A repeat does nothing, and one that's early waits for those before it.
pub fn Order.receive(edit self, report: Report) -> List<Event> fails Conflict {
  var events = List<Event>()
  if not @inbox.add(report) { return events }

  while @inbox.take_next() is some(next) {
    @apply(next, edit events) catch flaw { events.push(:unusable(next, flaw)) }
  }

  if not @inbox.held.is_empty() { events.push(:missing(@next_report())) }
  events
}

fn Order.apply(edit self, report: Report, edit events: List<Event>) fails Flaw {
  allowed = @tally.done + @remaining()
  match report.news {
    :progress(amount) => @tally.count(report.number, amount)
    :correction(number, amount) => @tally.correct(number, amount)
  }

  if @tally.done > allowed { events.push(:overrun(@tally.done - allowed)) }
}

fn Order.remaining(self) -> Quantity { max(@quantity - @tally.done, 0) }
