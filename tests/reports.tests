import amend { Conflict, News, Order, Report }
import json
import ./helpers { hear, placed }

test "progress adds up" {
  var order = Order.new(100)
  expect hear(edit order, :progress(30)) == []
  expect hear(edit order, :progress(30)) == []
  expect order.figures().done == 60 and order.figures().remaining == 40
}

test "a repeated report counts once, whether it was counted or is still waiting" {
  var order = Order.new(100)
  report = Report { number: each(1, 2), news: :progress(30) }
  _ = order.receive(report)
  before = copy order
  expect order.receive(report) == []
  expect order == before
}

test "an early report waits for those before it" {
  var order = Order.new(100)
  expect order.receive(Report { number: 4, news: :progress(8) }) == [:missing(1)]
  expect order.receive(Report { number: 2, news: :progress(2) }) == [:missing(1)]
  expect order.figures().done == 0
  expect order.receive(Report { number: 1, news: :progress(1) }) == [:missing(3)]
  expect order.figures().done == 3
  expect order.receive(Report { number: 3, news: :progress(4) }) == []
  expect order.figures().done == 15 and order.next_report() == 5
}

test "an order says which report is holding it up, even when no event does" {
  var story = placed(1000)
  expect story.order.held_up_by() is none
  expect story.receive(2, :stopped("press broke")) == ["report 1 is missing"]
  expect story.order.held_up_by() == 1
  expect story.receive(2, :stopped("press broke")) == []
  expect story.order.held_up_by() == 1

  expect story.receive(4, :correction(1, 90)) == ["report 1 is missing"]
  expect story.receive(1, :progress(100))
    == ["stopped, 900 short (press broke)", "report 3 is missing"]
  expect story.order.held_up_by() == 3

  expect story.receive(3, :correction(1, 95)) == []
  expect story.order.figures().done == 90 and story.order.held_up_by() is none
}

test "a different report with a used number is refused, and changes nothing" {
  var order = Order.new(100)
  number = each(1, 2, Int.max_value())
  _ = order.receive(Report { number, news: :progress(30) })
  before = copy order
  expect order.receive(Report { number, news: :progress(31) }) fails Conflict { number }
  expect order == before
}

test "a correction replaces a report's amount, and the latest one stands" {
  var order = Order.new(100)
  _ = hear(edit order, :progress(30))
  _ = hear(edit order, :progress(5))
  expect hear(edit order, :correction(1, 20)) == []
  expect order.figures().done == 25
  expect hear(edit order, :correction(1, 0)) == []
  expect order.figures().done == 5

  expect order.receive(Report { number: 1, news: :progress(30) }) == []
  expect order.receive(Report { number: 3, news: :correction(1, 20) }) == []
  expect order.figures().done == 5
}

test "a correction can arrive before the report that it corrects" {
  var order = Order.new(100)
  _ = order.receive(Report { number: 2, news: :correction(1, 20) })
  expect order.receive(Report { number: 1, news: :progress(30) }) == []
  expect order.figures().done == 20
}

test "a correction reopens a finished order" {
  var order = Order.new(100)
  _ = hear(edit order, :progress(100))
  _ = hear(edit order, :correction(1, 90))
  expect order.figures().remaining == 10
}

test "a correction of anything but earlier progress is passed over" {
  var order = Order.new(100)
  _ = hear(edit order, :progress(30))
  _ = hear(edit order, :correction(1, 20))
  report = Report { number: 3, news: :correction(each(2, 3, 4), 7) }
  expect order.receive(report) == [:unusable(report, :no_such_progress)]
  expect hear(edit order, :progress(1)) == []
  expect order.figures().done == 21
}

test "work beyond the order is counted, and announced once" {
  var order = Order.new(100)
  expect hear(edit order, :progress(103)) == [:overrun(3)]
  expect hear(edit order, :progress(0)) == []
  expect hear(edit order, :correction(1, 105)) == [:overrun(2)]
  expect order.figures().done == 105 and order.figures().remaining == 0
}

test "an amount that's too large to add can still be corrected" {
  var order = Order.new(100)
  _ = hear(edit order, :progress(1))
  report = Report { number: 2, news: :progress(Int.max_value()) }
  expect order.receive(report) == [:unusable(report, :too_large)]
  expect order.figures().done == 1
  expect hear(edit order, :correction(2, 9)) == []
  expect order.figures().done == 10
}

test "a correction that's too large to add leaves the amount as it was" {
  var order = Order.new(100)
  _ = hear(edit order, :progress(1))
  _ = hear(edit order, :progress(2))
  report = Report { number: 3, news: :correction(2, Int.max_value()) }
  expect order.receive(report) == [:unusable(report, :too_large)]
  expect order.figures().done == 3
  expect hear(edit order, :correction(2, Int.max_value() - 1)) == [:overrun(Int.max_value() - 100)]
  expect order.figures().done == Int.max_value()
}

test "an answer that arrived before its request was made settles nothing" {
  var order = Order.new(100)
  report = Report { number: 2, news: each(News.accepted(1), News.refused(1, "no")) }
  change: amend.Change = each(:resize(500), :cancel)
  _ = order.receive(report)
  _ = order.ask(change)
  expect hear(edit order, :progress(10)) == [:unusable(report, :no_such_request)]
  expect order.confirmed().version == 0 and order.unanswered().size == 1
  expect order.receive(report) == []
  expect hear(edit order, :accepted(1)) == [:ended(change, :accepted)]
}

test "a stray report is acted on once the numbers reach it, and the real one is then a conflict" {
  var story = placed(1000)
  expect story.receive(3, :stopped("wrong job")) == ["report 1 is missing"]
  expect story.receive(1, :progress(100)) == ["report 2 is missing"]
  expect story.receive(2, :progress(200)) == ["stopped, 700 short (wrong job)"]
  expect story.receive(3, :progress(50)) fails Conflict { number: 3 }
  expect story.order.figures().done == 300
}

test "a report that can't be read holds up the order until another is passed in for it" {
  var story = placed(1000)
  _ = story.receive(1, :progress(100))
  expect json.decode<Report>(`{"number":2,"news":{"progress":-5}}`) fails json.Error { .. }
  _ = story.receive(3, :stopped("press broke"))
  expect story.order.held_up_by() == 2
  expect story.receive(2, :progress(0)) == ["stopped, 900 short (press broke)"]
  expect story.order.held_up_by() is none
}
