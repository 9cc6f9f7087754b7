// Runs a million reports through one order, with the first arriving last, and then a long series of
// amendments and of cuts. It would take hours if a call's cost grew with the order's history.

import amend { Order, Report }
import json

const reports = 1_000_000
const amendments = 200_000
const cuts = 200_000

fn main() {
  var order = Order.new(reports)
  for number in reverse 1..=reports {
    _ = order.receive(Report { number, news: :progress(1) })
    if (order.held_up_by() == 1) != (number > 1) { panic("the gap is wrong after {number}") }
  }

  for id in 1..=amendments {
    _ = order.ask(:resize(reports + id))
    _ = order.receive(Report { number: order.next_report(), news: :correction(id, 0) })
    _ = order.receive(Report { number: order.next_report(), news: :accepted(id) })
  }

  figures = json.decode<Order>(json.encode(order)).figures()
  if figures.done != reports - amendments or figures.maximum != reports + amendments {
    panic("got {figures.done} done, of at most {figures.maximum}")
  }

  for cut in 1..=cuts {
    _ = order.receive(Report { number: order.next_report(), news: :cut(figures.maximum - cut, "") })
  }

  if order.figures().shortfall != cuts {
    panic("the cuts left it {order.figures().shortfall} short")
  }

  _ = order.receive(Report { number: order.next_report(), news: :stopped("") })
  shortfall = json.decode<Order>(json.encode(order)).figures().shortfall
  if shortfall != figures.remaining { panic("the stop left it {shortfall} short") }
}
