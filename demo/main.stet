// A print run of 1,000 flyers, which the customer shrinks and then cancels while the press runs.

import amend { Change, Event, News, Order, Report }

// A real program would save the order and the events here, and then pass each request to the
// performer.
fn handle(order: Order, events: [Event]) {
  for event in events { Console.print("  {event}") }

  figures = order.figures()
  Console.print(
    "  done {figures.done}, remaining {figures.remaining}, at most {figures.maximum} in all"
  )
}

fn ask(edit order: Order, change: Change) {
  Console.print("Customer: {change}")
  events = order.ask(change)
  handle(order, events)
}

fn receive(edit order: Order, number: Int, news: News) {
  Console.print("Printer's report {number}: {news}")
  events = order.receive(Report { number, news })
  handle(order, events)
}

fn main() {
  var order = Order.new(1000)
  receive(edit order, 1, :progress(300))
  ask(edit order, :resize(800))
  ask(edit order, :resize(1200))
  ask(edit order, :resize(500))
  receive(edit order, 2, :accepted(1))
  receive(edit order, 4, :refused(2, "already printed"))
  receive(edit order, 3, :progress(250))
  receive(edit order, 3, :progress(250))
  ask(edit order, :cancel)
  receive(edit order, 5, :progress(50))
  receive(edit order, 6, :accepted(3))
  receive(edit order, 7, :correction(3, 240))
}
