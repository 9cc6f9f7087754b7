import amend { Conflict, Order, Report }
import ./helpers { hear }

test "progress adds up" {
  var order = Order.new(100)
  expect hear(edit order, :progress(30)) == []
  expect hear(edit order, :progress(30)) == []
  expect order.figures().done == 60 and order.figures().remaining == 40
}

test "a repeated report counts once, whether it was counted or is still waiting" {
  var order = Order.new(100)
  report = Report { number: each(1, 2), news: :progress(30) }
  _ = order.receive(report)
  before = copy order
  expect order.receive(report) == []
  expect order == before
}

test "an early report waits for those before it" {
  var order = Order.new(100)
  expect order.receive(Report { number: 4, news: :progress(8) }) == [:missing(1)]
  expect order.receive(Report { number: 2, news: :progress(2) }) == [:missing(1)]
  expect order.figures().done == 0
  expect order.receive(Report { number: 1, news: :progress(1) }) == [:missing(3)]
  expect order.figures().done == 3
  expect order.receive(Report { number: 3, news: :progress(4) }) == []
  expect order.figures().done == 15 and order.next_report() == 5
}

test "a different report with a used number is refused, and changes nothing" {
  var order = Order.new(100)
  number = each(1, 2, Int.max_value())
  _ = order.receive(Report { number, news: :progress(30) })
  before = copy order
  expect order.receive(Report { number, news: :progress(31) }) fails Conflict { number }
  expect order == before
}
