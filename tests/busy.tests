// A performer that takes one request at a time refuses a cancellation while it considers a resize.

import amend { Event, Order, Quantity, Report }
import json
import ./helpers { hear, sent }

// An order of 100, whose cancellation (request 2) was refused behind a resize (request 1).
fn refused_behind(total: Quantity) -> Order {
  var order = Order.new(100)
  _ = order.ask(:resize(total))
  _ = order.ask(:cancel)
  expect hear(edit order, :refused(2, "busy")) == []
  order
}

fn restart(edit order: Order) { order = json.decode<Order>(json.encode(order)) }

test "a cancellation that's refused behind a resize is sent again once that's accepted" {
  is_restarted = each(false, true)
  var order = Order.new(100)
  expect order.ask(:resize(500)) == [sent(1, based_on: 0, :resize(500))]
  if is_restarted { restart(edit order) }
  expect order.ask(:cancel) == [sent(2, based_on: 0, :cancel)]
  if is_restarted { restart(edit order) }

  expect hear(edit order, :refused(2, "busy")) == []
  if is_restarted { restart(edit order) }
  expect order.unsent() == :cancel
  expect order.unanswered().map(request => request.id) == [1]
  expect order.figures().maximum == 500

  expect hear(edit order, :accepted(1))
    == [:ended(:resize(500), :accepted), sent(3, based_on: 1, :cancel)]
  if is_restarted { restart(edit order) }
  expect hear(edit order, :accepted(3)) == [:ended(:cancel, :accepted)]
  if is_restarted { restart(edit order) }
  expect order.figures().maximum == 0
}

test "it's sent again if the resize is refused too, and a refusal of that is final" {
  var order = refused_behind(500)
  expect hear(edit order, :refused(1, "no paper"))
    == [:ended(:resize(500), :refused("no paper")), sent(3, based_on: 0, :cancel)]
  expect hear(edit order, :refused(3, "on the press"))
    == [:ended(:cancel, :refused("on the press"))]
  expect order.figures().maximum == 100
}

test "other reports don't end the wait, even one that repeats the refusal" {
  var order = refused_behind(500)
  expect hear(edit order, each(:progress(100), :refused(2, "busy"))) == []
  expect order.unsent() == :cancel
}

test "a resize replaces a waiting cancellation" {
  var order = refused_behind(500)
  expect order.ask(:resize(120)) == [:ended(:cancel, :replaced)]
  expect hear(edit order, :accepted(1))
    == [:ended(:resize(500), :accepted), sent(3, based_on: 1, :resize(120))]
}

test "another cancellation replaces it and goes out at once, with two tries of its own" {
  var order = refused_behind(500)
  expect order.ask(:cancel) == [:ended(:cancel, :replaced), sent(3, based_on: 0, :cancel)]
  expect hear(edit order, :refused(3, "busy")) == []
  expect hear(edit order, :accepted(1)).last() == sent(4, based_on: 1, :cancel)
}

test "a waiting cancellation ends as soon as nothing is left to cancel" {
  var order = refused_behind(50)
  expect hear(edit order, :progress(100)) == [:ended(:cancel, :too_late)]
  expect hear(edit order, :refused(1, "finished")) == [:ended(:resize(50), :too_late)]
}

test "a cancellation that looks too late when it's refused waits only if a report is missing" {
  var order = Order.new(100)
  _ = order.ask(:resize(50))
  _ = order.ask(:cancel)
  _ = hear(edit order, :progress(100))

  var finished = copy order
  expect hear(edit finished, :refused(2, "busy")) == [:ended(:cancel, :too_late)]

  _ = order.receive(Report { number: 4, news: :refused(1, "no") })
  expect hear(edit order, :refused(2, "busy")) == [:missing(3)]
  expect hear(edit order, :correction(1, 10))
    == [:ended(:resize(50), :refused("no")), sent(3, based_on: 0, :cancel)]
}

test "a cancellation doesn't wait if a newer change already does" {
  var order = Order.new(100)
  _ = order.ask(:resize(500))
  _ = order.ask(:cancel)

  var resized = copy order
  _ = resized.ask(:resize(120))
  expect hear(edit resized, :refused(2, "busy")) == [:ended(:cancel, :refused("busy"))]
  expect resized.unsent() == :resize(120)

  _ = order.ask(:cancel)
  expect hear(edit order, :refused(2, "busy"))
    == [:ended(:cancel, :refused("busy")), sent(3, based_on: 0, :cancel)]
}

test "the reports' numbers say whether the resize was still unanswered, however they arrive" {
  var order = Order.new(100)
  _ = order.ask(:resize(500))
  _ = order.ask(:cancel)
  resize_ended = Event.ended(:resize(500), :refused("no paper"))

  var busy = copy order
  _ = busy.receive(Report { number: 2, news: :refused(1, "no paper") })
  expect hear(edit busy, :refused(2, "busy")) == [resize_ended, sent(3, based_on: 0, :cancel)]

  _ = order.receive(Report { number: 2, news: :refused(2, "on the press") })
  expect hear(edit order, :refused(1, "no paper"))
    == [resize_ended, :ended(:cancel, :refused("on the press"))]
}
