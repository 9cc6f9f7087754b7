// A test of one case tells a Story, and one with generated inputs runs a list of Steps.

import amend { Change, Event, News, Order, Quantity, Report, ReportNumber }
import json

// An order whose events are given as words. It can be saved and read back after each call.
pub data Story { order: Order, is_restarted: Bool, received: List<Report> = [] }

// Each test that starts here runs twice, once with a save after each step.
pub fn placed(quantity: Quantity, allowance: Quantity = 0) -> Story {
  Story { order: Order.new(quantity, allowance), is_restarted: each(false, true) }
}

// The same, for an order that was saved as this text.
pub fn resumed(text: Str) -> Story {
  Story { order: json.decode<Order>(text), is_restarted: each(false, true) }
}

pub fn Story.ask(edit self, change: Change) -> List<Text> {
  events = @order.ask(change)
  @tell(events)
}

pub fn Story.receive(edit self, number: ReportNumber, news: News) -> List<Text> {
  report = Report { number, news }
  events = @order.receive(report)
  @received.push(report)
  @tell(events)
}

fn Story.tell(edit self, events: [Event]) -> List<Text> {
  if @is_restarted { @order = json.decode<Order>(json.encode(@order)) }

  // The words give only the number of a report that's unusable.
  for event in events {
    if event is :unusable(report, _) { expect @received.has(report) }
  }

  events.map(event => "{event}")
}

// The numbers are small, so that totals, ids and report numbers often meet.
type Few<most> = Int where 1 <= it <= most

// A change, or a report from a performer that may say anything.
pub type Step<most> =
  | resize(Few<most>)
  | cancel
  | progress(Few<most>)
  | correct(Few<most>, Few<most>)
  | accept(Few<most>)
  | refuse(Few<most>)
  | cut(Few<most>)
  | stop

// A report gets the next number, or the one after that if it's early.
pub fn run<most>(edit order: Order, step: Step<most>, is_early: Bool = false) -> List<Event> {
  news: News = match step {
    :resize(total) => return order.ask(:resize(total))
    :cancel => return order.ask(:cancel)
    :progress(amount) => :progress(amount)
    :correct(of, amount) => :correction(of, amount)
    :accept(id) => :accepted(id)
    :refuse(id) => :refused(id, "no")
    :cut(total) => :cut(total, "no paper")
    :stop => :stopped("no ink")
  }

  number = order.next_report() + if is_early { 1 } else { 0 }
  order.receive(Report { number, news })
}
