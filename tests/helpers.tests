import amend { Change, Event, News, Order, Report, Request, RequestId, Version }

// Gives the order its next report.
pub fn hear(edit order: Order, news: News) -> List<Event> {
  order.receive(Report { number: order.next_report(), news })
}

pub fn sent(id: RequestId, based_on: Version, change: Change) -> Event {
  :send(Request { id, based_on, change })
}
