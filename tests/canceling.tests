import amend { Confirmed, Figures, Order, Report }
import ./helpers { hear, sent }

test "a cancellation keeps the work that was done while it was on its way" {
  var order = Order.new(100)
  _ = hear(edit order, :progress(30))
  expect order.ask(:cancel) == [sent(1, based_on: 0, :cancel)]
  _ = hear(edit order, :progress(10))
  expect order.figures() == Figures { done: 40, remaining: 60, possible: 60, maximum: 100 }
  expect hear(edit order, :accepted(1)) == [:ended(:cancel, :accepted)]
  expect order.figures() == Figures { done: 40, remaining: 0, possible: 0, maximum: 40 }
}

test "a canceled order takes reports, but never reopens" {
  var order = Order.new(100)
  _ = hear(edit order, :progress(30))
  _ = order.ask(:cancel)
  _ = hear(edit order, :accepted(1))
  expect order.ask(:cancel) == [:ended(:cancel, :unneeded)]
  expect order.ask(:resize(200)) == [:ended(:resize(200), :too_late)]
  expect hear(edit order, :correction(1, 20)) == []
  expect order.figures() == Figures { done: 20, remaining: 0, possible: 0, maximum: 20 }
  expect hear(edit order, :progress(5)) == [:overrun(5)]
  expect order.figures() == Figures { done: 25, remaining: 0, possible: 0, maximum: 25 }
}

test "a cancellation doesn't wait for an unanswered resize" {
  var order = Order.new(100)
  _ = order.ask(:resize(150))
  expect order.ask(:cancel) == [sent(2, based_on: 0, :cancel)]
  expect order.figures().maximum == 150
  expect hear(edit order, :accepted(2))
    == [:ended(:cancel, :accepted), :ended(:resize(150), :too_late)]
  expect hear(edit order, :refused(1, "canceled")) == []
  expect hear(edit order, :accepted(1)) is [:unusable(_, :contradicts_answer)]
  expect order.confirmed() == Confirmed { version: 2, quantity: 100, is_canceled: true }
}

test "a cancellation that named an old version is sent again, once" {
  var order = Order.new(100)
  _ = order.ask(:resize(150))
  _ = order.ask(:cancel)
  _ = hear(edit order, :accepted(1))
  expect hear(edit order, :refused(2, "old version")) == [sent(3, based_on: 1, :cancel)]
  expect hear(edit order, :refused(3, "on the press"))
    == [:ended(:cancel, :refused("on the press"))]
}

test "a cancellation isn't sent again in front of a newer change" {
  var order = Order.new(100)
  newer: amend.Change = each(:resize(120), :cancel)
  _ = order.ask(:resize(150))
  _ = order.ask(:cancel)
  _ = order.ask(newer)
  _ = hear(edit order, :accepted(1))
  expect hear(edit order, :refused(2, "old version"))
    == [:ended(:cancel, :refused("old version")), sent(3, based_on: 1, newer)]
}

test "a waiting change takes the place of a second try, even if it's then too late" {
  var order = Order.new(100)
  _ = order.ask(:resize(150))
  _ = order.ask(:cancel)
  _ = order.ask(:resize(50))
  _ = hear(edit order, :accepted(1))
  _ = order.receive(Report { number: 3, news: :refused(2, "old version") })
  expect hear(edit order, :progress(60))
    == [:ended(:cancel, :refused("old version")), :ended(:resize(50), :too_late)]
}

test "a second try at a cancellation is judged after all the reports that are ready" {
  var order = Order.new(100)
  _ = order.ask(:resize(80))
  _ = order.ask(:cancel)
  _ = hear(edit order, :accepted(1))
  _ = hear(edit order, :progress(80))
  refusal = Report { number: 3, news: :refused(2, "old version") }

  var finished = copy order
  expect finished.receive(refusal) == [:ended(:cancel, :too_late)]

  var corrected = copy order
  _ = corrected.receive(Report { number: 4, news: :correction(2, 8) })
  expect corrected.receive(refusal) == [sent(3, based_on: 1, :cancel)]

  // The report that's missing may be that correction.
  _ = order.receive(Report { number: 5, news: :progress(1) })
  expect order.receive(refusal) == [:missing(4), sent(3, based_on: 1, :cancel)]
}

test "a performer may accept a cancellation that named an old version" {
  var order = Order.new(100)
  _ = order.ask(:resize(150))
  _ = order.ask(:cancel)
  _ = hear(edit order, :accepted(1))
  expect hear(edit order, :accepted(2)) == [:ended(:cancel, :accepted)]
  expect order.confirmed() == Confirmed { version: 2, quantity: 150, is_canceled: true }
}

test "a resize behind a cancellation goes out only if that's refused" {
  var order = Order.new(100)
  _ = order.ask(:cancel)
  expect order.ask(:resize(50)) == []

  var refused = copy order
  expect hear(edit refused, :refused(1, "no")).last() == sent(2, based_on: 0, :resize(50))
  expect hear(edit order, :accepted(1)).last() == :ended(:resize(50), :too_late)
}
