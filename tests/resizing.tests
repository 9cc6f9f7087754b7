import amend { Confirmed, Figures, Order, Report, Request }
import ./helpers { hear, sent }

test "a shrink takes effect only when it's accepted" {
  var order = Order.new(100)
  expect order.ask(:resize(60)) == [sent(1, based_on: 0, :resize(60))]
  _ = hear(edit order, :progress(30))
  expect order.figures() == Figures { done: 30, remaining: 70, possible: 70, maximum: 100 }
  expect order.unanswered() == [Request { id: 1, based_on: 0, change: :resize(60) }]

  expect hear(edit order, :accepted(1)) == [:ended(:resize(60), :accepted)]
  expect order.figures() == Figures { done: 30, remaining: 30, possible: 30, maximum: 60 }
  expect order.confirmed() == Confirmed { version: 1, quantity: 60 }
  expect order.unanswered().is_empty()
}

test "an increase is in the maximum until it's refused" {
  var order = Order.new(100)
  _ = order.ask(:resize(150))
  expect order.figures() == Figures { done: 0, remaining: 100, possible: 150, maximum: 150 }
  expect hear(edit order, :refused(1, "no paper")) == [:ended(:resize(150), :refused("no paper"))]
  expect order.figures() == Figures { done: 0, remaining: 100, possible: 100, maximum: 100 }
}

test "each request builds on the last one that was accepted" {
  var order = Order.new(100)
  _ = order.ask(:resize(90))
  _ = order.ask(:resize(80))
  expect hear(edit order, :accepted(1)).last() == sent(2, based_on: 1, :resize(80))
  _ = order.ask(:resize(70))
  expect hear(edit order, :refused(2, "no")).last() == sent(3, based_on: 1, :resize(70))
}

test "only the latest unsent change is sent" {
  var order = Order.new(100)
  _ = order.ask(:resize(90))
  expect order.ask(:resize(500)) == []
  expect order.figures().maximum == 500
  expect order.ask(:resize(70)) == [:ended(:resize(500), :replaced)]
  expect order.figures().maximum == 100 and order.unsent() == :resize(70)
  expect hear(edit order, :accepted(1))
    == [:ended(:resize(90), :accepted), sent(2, based_on: 1, :resize(70))]
}

test "going back to the confirmed quantity takes a request only if the order has moved" {
  var order = Order.new(100)
  expect order.ask(:resize(100)) == [:ended(:resize(100), :unneeded)]
  _ = order.ask(:resize(90))
  expect order.ask(:resize(100)) == []

  var refused = copy order
  expect hear(edit refused, :refused(1, "no")).last() == :ended(:resize(100), :unneeded)
  expect hear(edit order, :accepted(1)).last() == sent(2, based_on: 1, :resize(100))
}

test "an acceptance waits for the progress that came before it" {
  var order = Order.new(100)
  _ = order.ask(:resize(60))
  expect order.receive(Report { number: 2, news: :accepted(1) }) == [:missing(1)]
  expect order.figures().maximum == 100
  expect hear(edit order, :progress(50)) == [:ended(:resize(60), :accepted)]
  expect order.figures() == Figures { done: 50, remaining: 10, possible: 10, maximum: 60 }
}

test "an answer that's given again doesn't bring back an old version" {
  var order = Order.new(100)
  _ = order.ask(:resize(90))
  _ = order.ask(:resize(80))
  _ = hear(edit order, :accepted(1))
  _ = hear(edit order, :accepted(2))
  expect hear(edit order, :accepted(1)) == []
  expect order.confirmed() == Confirmed { version: 2, quantity: 80 }
}

test "an answer that fits no request changes nothing" {
  var order = Order.new(100)
  _ = order.ask(:resize(90))
  _ = order.ask(:resize(80))
  _ = hear(edit order, :accepted(1))
  _ = hear(edit order, :refused(2, "no"))
  expect hear(edit order, :refused(1, "no")) is [:unusable(_, :contradicts_answer)]
  expect hear(edit order, :accepted(2)) is [:unusable(_, :contradicts_answer)]
  expect hear(edit order, :accepted(3)) is [:unusable(_, :no_such_request)]
  expect order.confirmed() == Confirmed { version: 1, quantity: 90 }
}
