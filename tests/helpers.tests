import amend {
  Change, Event, News, Order, Quantity, Report, ReportNumber, Request, RequestId, Version,
}
import json

// Gives the order its next report.
pub fn hear(edit order: Order, news: News) -> List<Event> {
  order.receive(Report { number: order.next_report(), news })
}

pub fn sent(id: RequestId, based_on: Version, change: Change) -> Event {
  :send(Request { id, based_on, change })
}

// An order whose events are given as words. It can be saved and read back after each call.
pub data Story { order: Order, is_restarted: Bool }

// Each test that starts here runs twice, once with a save after each step.
pub fn placed(quantity: Quantity, allowance: Quantity = 0) -> Story {
  Story { order: Order.new(quantity, allowance), is_restarted: each(false, true) }
}

pub fn Story.ask(edit self, change: Change) -> List<Text> {
  events = @order.ask(change)
  @tell(events)
}

pub fn Story.receive(edit self, number: ReportNumber, news: News) -> List<Text> {
  events = @order.receive(Report { number, news })
  @tell(events)
}

fn Story.tell(edit self, events: [Event]) -> List<Text> {
  if @is_restarted { @order = json.decode<Order>(json.encode(@order)) }
  events.map(event => "{event}")
}
