// The performer ends an order by itself.

import amend { Confirmed, Figures, News }
import ./helpers { placed }

fn stop() -> News { :stopped("press broke") }

test "a stop ends the order and every change, for good" {
  var story = placed(1000)
  _ = story.receive(1, :progress(600))
  expect story.ask(:resize(1200)) == ["send request 1 on version 0: resize to 1200"]
  expect story.ask(:cancel) == ["send request 2 on version 0: cancel"]
  expect story.ask(:resize(700)) == []

  expect story.receive(2, stop()) == [
    "stopped, 400 short (press broke)",
    "resize to 1200: too late",
    "cancel: too late",
    "resize to 700: too late",
  ]

  expect story.order.figures()
    == Figures { done: 600, remaining: 0, possible: 0, maximum: 600, shortfall: 400 }
  expect story.order.unanswered().is_empty() and story.order.unsent() is none
  stopped = Confirmed { version: 0, quantity: 1000, is_canceled: false, is_stopped: true }
  expect story.order.confirmed() == stopped

  expect story.receive(3, :refused(1, "stopped")) == []
  expect story.receive(4, :accepted(2))
    == ["can't use report 4: it contradicts how that request ended"]
  expect story.receive(5, :correction(1, 550)) == []
  expect story.order.figures()
    == Figures { done: 550, remaining: 0, possible: 0, maximum: 550, shortfall: 450 }

  expect story.ask(:resize(800)) == ["resize to 800: too late"]
  expect story.ask(:cancel) == ["cancel: too late"]
  expect story.ask(:resize(1000)) == ["resize to 1000: too late"]
  expect story.order.confirmed() == stopped
}

test "a stop ends a cancellation that's waiting for its second try" {
  var story = placed(100)
  _ = story.ask(:resize(500))
  _ = story.ask(:cancel)
  expect story.receive(1, :refused(2, "busy")) == []
  expect story.receive(2, stop())
    == ["stopped, 100 short (press broke)", "resize to 500: too late", "cancel: too late"]
  expect story.order.figures().maximum == 0
}

test "a stop waits its turn, and ends even a finished order" {
  var story = placed(1000)
  expect story.receive(2, :stopped("finished")) == ["report 1 is missing"]
  expect not story.order.confirmed().is_stopped and story.order.figures().maximum == 1000
  expect story.receive(1, :progress(1000)) == ["stopped, 0 short (finished)"]
  expect story.ask(:resize(1100)) == ["resize to 1100: too late"]
  expect story.receive(3, :progress(5)) == ["overran by 5"]
  expect story.order.figures().shortfall == 0
}

test "a canceled order isn't stopped as well" {
  var story = placed(1000)
  _ = story.receive(1, :progress(300))
  _ = story.receive(2, :cut(250, "out of paper"))
  _ = story.receive(3, :correction(1, 100))
  _ = story.ask(:cancel)
  _ = story.receive(4, :accepted(1))
  expect story.receive(5, stop()) == []
  expect story.order.confirmed() == Confirmed { version: 1, quantity: 250, is_canceled: true }
  expect story.order.figures().shortfall == 0 and story.order.next_report() == 6
}

test "after a stop, a cut or another stop only uses up its number" {
  var story = placed(1000)
  _ = story.receive(1, stop())
  expect story.receive(1, stop()) == []
  expect story.receive(2, each(stop(), :cut(10, "no ink"), :cut(2000, "no ink"))) == []
  expect story.order.confirmed() == Confirmed { version: 0, quantity: 1000, is_stopped: true }
  expect story.order.figures().shortfall == 1000 and story.order.next_report() == 3
}

test "a stop's shortfall includes an earlier cut's, and any more work is an overrun" {
  var story = placed(1000)
  _ = story.receive(1, :progress(200))
  _ = story.receive(2, :cut(600, "out of paper"))
  expect story.receive(3, stop()) == ["stopped, 800 short (press broke)"]
  expect story.receive(4, :correction(1, 150)) == []
  expect story.receive(5, :correction(1, 160)) == ["overran by 10"]
  expect story.receive(6, :correction(3, 0))
    == ["can't use report 6: it corrects no earlier progress report"]
  expect story.order.confirmed().quantity == 600 and story.order.figures().shortfall == 840
}

test "a stop among other reports ends the changes before the next is taken, and sends none" {
  var story = placed(100)
  _ = story.ask(:resize(90))
  _ = story.ask(:resize(80))
  _ = story.receive(2, stop())
  _ = story.receive(3, :progress(5))
  _ = story.receive(5, :correction(3, 0))
  expect story.receive(1, :accepted(1)) == [
    "resize to 90: accepted",
    "stopped, 90 short (press broke)",
    "resize to 80: too late",
    "overran by 5",
    "report 4 is missing",
  ]

  // No missing report could reopen it.
  expect story.ask(:cancel) == ["cancel: too late"]
}
