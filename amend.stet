// Tracks an order that someone else is carrying out, while changes to it race against its progress.

pub module

import ./core/inbox { Inbox }
import ./core/messages

pub type Quantity = messages.Quantity
pub type ReportNumber = messages.ReportNumber
pub type News = messages.News
pub type Report = messages.Report
pub type Conflict = inbox.Conflict

// `missing` names the report that later ones are waiting for.
pub type Event = missing(ReportNumber)

pub data Figures { done: Quantity, remaining: Quantity }

pub type Order { quantity: Quantity, inbox: Inbox, done: Quantity }

// Starts to track an order that the performer has agreed to.
pub fn Order.new(quantity: Quantity) -> Order { Order { quantity, inbox: Inbox.new(), done: 0 } }

pub fn Order.figures(self) -> Figures {
  Figures { done: @done, remaining: max(@quantity - @done, 0) }
}

// The first report that hasn't arrived. The figures cover all the reports before it.
pub fn Order.next_report(self) -> ReportNumber { @inbox.next_number() }

// Takes in a report. A repeat does nothing, and one that's early waits for those before it.
pub fn Order.receive(edit self, report: Report) -> List<Event> fails Conflict {
  var events = List<Event>()
  if not @inbox.add(report) { return events }

  while @inbox.take_next() is some(next) {
    match next.news {
      :progress(amount) => @done += amount
    }
  }

  if not @inbox.held.is_empty() { events.push(:missing(@next_report())) }
  events
}
