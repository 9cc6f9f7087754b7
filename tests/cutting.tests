// The performer lowers an order by itself.

import amend { Confirmed, Figures, News }
import ./helpers { placed }

fn cut(total: Int) -> News { :cut(total, "out of paper") }

test "a cut lowers the order once, and the shortfall follows the work" {
  var story = placed(1000)
  expect story.receive(1, :progress(200)) == []
  expect story.receive(2, cut(600)) == ["cut from 1000 to 600 (out of paper)"]
  expect story.order.confirmed() == Confirmed { version: 0, quantity: 600 }
  expect story.order.figures()
    == Figures { done: 200, remaining: 400, possible: 400, maximum: 600, shortfall: 400 }
  expect story.receive(2, cut(600)) == []

  expect story.receive(3, :progress(450)) == ["overran by 50"]
  after = Figures { done: 650, remaining: 0, possible: 0, maximum: 650, shortfall: 350 }
  expect story.order.figures() == after

  expect story.receive(4, cut(700)) == ["can't use report 4: it would raise the order"]
  expect story.receive(5, cut(600)) == []
  expect story.order.figures() == after and story.order.confirmed().quantity == 600
}

test "a resize that's accepted after a cut sets the quantity, even above the cut" {
  var story = placed(1000)
  expect story.ask(:resize(900)) == ["send request 1 on version 0: resize to 900"]
  expect story.receive(1, cut(600)) == ["cut from 1000 to 600 (out of paper)"]
  expect story.order.unanswered().map(request => request.id) == [1]
  expect story.order.figures()
    == Figures { done: 0, remaining: 600, possible: 900, maximum: 900, shortfall: 400 }

  expect story.receive(2, :accepted(1)) == ["resize to 900: accepted"]
  expect story.order.confirmed() == Confirmed { version: 1, quantity: 900 }
  expect story.order.figures()
    == Figures { done: 0, remaining: 900, possible: 900, maximum: 900, shortfall: 0 }
}

test "unsent and later changes are judged against the lowered quantity" {
  var story = placed(1000)
  _ = story.ask(:resize(900))
  expect story.ask(:resize(600)) == []
  expect story.receive(1, cut(600)) == ["cut from 1000 to 600 (out of paper)"]
  expect story.receive(2, :refused(1, "no"))
    == ["resize to 900: refused (no)", "resize to 600: not needed"]
  expect story.order.figures().maximum == 600 and story.order.figures().shortfall == 400

  expect story.ask(:resize(800)) == ["send request 2 on version 0: resize to 800"]
  expect story.order.figures().maximum == 800
}

test "a cut below the work done leaves it counted, and a cancellation clears the shortfall" {
  var story = placed(1000)
  _ = story.receive(1, :progress(300))
  expect story.receive(2, cut(250)) == ["cut from 1000 to 250 (out of paper)"]
  expect story.order.figures()
    == Figures { done: 300, remaining: 0, possible: 0, maximum: 300, shortfall: 700 }

  expect story.receive(3, :correction(1, 100)) == []
  expect story.order.figures().remaining == 150 and story.order.figures().shortfall == 750

  expect story.ask(:cancel) == ["send request 1 on version 0: cancel"]
  expect story.receive(4, :accepted(1)) == ["cancel: accepted"]
  expect story.order.figures().shortfall == 0

  expect story.receive(5, each(cut(0), cut(2000))) == []
  expect story.order.confirmed() == Confirmed { version: 1, quantity: 250, is_canceled: true }
  expect story.order.figures().shortfall == 0
}

test "the shortfall is counted from the last resize that was accepted, over several cuts" {
  var story = placed(1000)
  _ = story.receive(1, cut(900))
  _ = story.ask(:resize(1200))
  _ = story.receive(2, :accepted(1))
  expect story.receive(3, cut(1100)) == ["cut from 1200 to 1100 (out of paper)"]
  expect story.receive(4, cut(0)) == ["cut from 1100 to 0 (out of paper)"]
  expect story.order.figures().shortfall == 1200

  expect story.ask(:cancel) == ["cancel: too late"]
  expect story.order.figures().shortfall == 1200
}

test "a cut waits its turn, and can't be corrected" {
  var story = placed(1000)
  _ = story.ask(:resize(1200))
  expect story.receive(2, cut(1100)) == ["report 1 is missing"]
  expect story.order.figures().maximum == 1200 and story.order.figures().shortfall == 0
  expect story.receive(1, :accepted(1))
    == ["resize to 1200: accepted", "cut from 1200 to 1100 (out of paper)"]

  expect story.receive(3, :correction(2, 1150))
    == ["can't use report 3: it corrects no earlier progress report"]
  expect story.order.confirmed() == Confirmed { version: 1, quantity: 1100 }
}

test "a cut that leaves nothing to do ends a cancellation that's waiting for its second try" {
  var story = placed(100)
  _ = story.ask(:resize(50))
  _ = story.ask(:cancel)
  _ = story.receive(1, :refused(2, "busy"))
  expect story.receive(2, :progress(60)) == []
  expect story.receive(3, cut(60)) == ["cut from 100 to 60 (out of paper)", "cancel: too late"]
}

test "a resize can be not needed while a cut is waiting its turn" {
  var story = placed(1000)
  _ = story.receive(2, cut(600))
  expect story.ask(:resize(1000)) == ["resize to 1000: not needed"]
  expect story.receive(1, :progress(100)) == ["cut from 1000 to 600 (out of paper)"]
  expect story.ask(:resize(1000)) == ["send request 1 on version 0: resize to 1000"]
  expect story.order.figures().maximum == 1000 and story.order.figures().shortfall == 400
}

test "a cut can cap an increase only after that's accepted" {
  var story = placed(1000)
  _ = story.ask(:resize(5000))
  expect story.receive(1, cut(2000)) == ["can't use report 1: it would raise the order"]
  _ = story.receive(2, :accepted(1))
  expect story.order.figures().remaining == 5000 and story.order.figures().shortfall == 0
  expect story.receive(3, cut(2000)) == ["cut from 5000 to 2000 (out of paper)"]
  expect story.order.figures().shortfall == 3000
}
