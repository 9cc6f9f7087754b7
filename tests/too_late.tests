import amend { Figures, Order, Report }
import ./helpers { hear, sent }

test "a shrink is too late once the work has passed it, but not when it has just reached it" {
  var order = Order.new(100)
  _ = hear(edit order, :progress(60))
  expect order.ask(:resize(59)) == [:ended(:resize(59), :too_late)]
  expect order.figures().maximum == 100
  expect order.ask(:resize(60)) == [sent(1, based_on: 0, :resize(60))]
}

test "a waiting shrink ends as soon as the work passes it" {
  var order = Order.new(100)
  _ = order.ask(:resize(90))
  _ = order.ask(:resize(50))
  expect hear(edit order, :progress(60)) == [:ended(:resize(50), :too_late)]
}

test "a resize that's too late still replaces an unsent resize" {
  var order = Order.new(100)
  _ = hear(edit order, :progress(60))
  _ = order.ask(:resize(90))
  _ = order.ask(:resize(500))
  expect order.ask(:resize(50)) == [:ended(:resize(500), :replaced), :ended(:resize(50), :too_late)]
  expect order.figures().maximum == 100
}

test "a request that the work overtook is recognized, whatever reason the performer gives" {
  var order = Order.new(100)
  change: amend.Change = each(:resize(50), :cancel)
  _ = order.ask(change)
  expect hear(edit order, :progress(100)) == []
  expect hear(edit order, :refused(1, "error 17")) == [:ended(change, :too_late)]
}

test "a shrink that's accepted after the work has passed it erases nothing" {
  var order = Order.new(100)
  _ = order.ask(:resize(50))
  _ = hear(edit order, :progress(60))
  expect hear(edit order, :accepted(1)) == [:ended(:resize(50), :overshot(10))]
  expect order.figures() == Figures { done: 60, remaining: 0, possible: 0, maximum: 60 }
}

test "a finished order has nothing to cancel, unless an increase is on its way" {
  var order = Order.new(100)
  _ = hear(edit order, :progress(100))
  expect order.ask(:cancel) == [:ended(:cancel, :too_late)]
  expect order.ask(:resize(120)) == [sent(1, based_on: 0, :resize(120))]
  expect order.ask(:cancel) == [sent(2, based_on: 0, :cancel)]
}

test "while a report is missing, the performer judges what's too late" {
  var order = Order.new(100)
  _ = hear(edit order, :progress(100))
  _ = order.receive(Report { number: 3, news: :correction(1, 10) })
  expect order.ask(:cancel) == [sent(1, based_on: 0, :cancel)]
}

test "a waiting change is judged after all the reports that are ready" {
  var order = Order.new(100)
  _ = order.ask(:resize(90))
  _ = order.ask(:resize(50))
  _ = order.receive(Report { number: 2, news: :accepted(1) })
  _ = order.receive(Report { number: 3, news: :correction(1, 6) })
  expect hear(edit order, :progress(60)).last() == sent(2, based_on: 1, :resize(50))
}
