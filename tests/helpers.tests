import amend { Event, News, Order, Report }

// Gives the order its next report.
pub fn hear(edit order: Order, news: News) -> List<Event> {
  order.receive(Report { number: order.next_report(), news })
}
