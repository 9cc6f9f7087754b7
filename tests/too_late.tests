import amend { Figures }
import ./helpers { placed }

test "a shrink is too late once the work has passed it, but not when it has just reached it" {
  var story = placed(100)
  _ = story.receive(1, :progress(60))
  expect story.ask(:resize(59)) == ["resize to 59: too late"]
  expect story.order.figures().maximum == 100
  expect story.ask(:resize(60)) == ["send request 1 on version 0: resize to 60"]
}

test "a waiting shrink ends as soon as the work passes it" {
  var story = placed(100)
  _ = story.ask(:resize(90))
  _ = story.ask(:resize(50))
  expect story.receive(1, :progress(60)) == ["resize to 50: too late"]
}

test "a resize that's too late still replaces an unsent resize" {
  var story = placed(100)
  _ = story.receive(1, :progress(60))
  _ = story.ask(:resize(90))
  _ = story.ask(:resize(500))
  expect story.ask(:resize(50))
    == ["resize to 500: replaced before it was sent", "resize to 50: too late"]
  expect story.order.figures().maximum == 100
}

test "a request that the work overtook is recognized, whatever reason the performer gives" {
  var story = placed(100)
  change: amend.Change = each(:resize(50), :cancel)
  _ = story.ask(change)
  expect story.receive(1, :progress(100)) == []
  expect story.receive(2, :refused(1, "error 17")) == ["{change}: too late"]
}

test "a shrink that's accepted after the work has passed it erases nothing" {
  var story = placed(100)
  _ = story.ask(:resize(50))
  _ = story.receive(1, :progress(60))
  expect story.receive(2, :accepted(1))
    == ["resize to 50: accepted, but 10 too many were already done"]
  expect story.order.figures() == Figures { done: 60, remaining: 0, possible: 0, maximum: 60 }
}

test "a finished order has nothing to cancel, unless an increase is on its way" {
  var story = placed(100)
  _ = story.receive(1, :progress(100))
  expect story.ask(:cancel) == ["cancel: too late"]
  expect story.ask(:resize(120)) == ["send request 1 on version 0: resize to 120"]
  expect story.ask(:cancel) == ["send request 2 on version 0: cancel"]
}

test "while a report is missing, the performer judges what's too late" {
  var story = placed(100)
  _ = story.receive(1, :progress(100))
  _ = story.receive(3, :correction(1, 10))
  expect story.ask(:cancel) == ["send request 1 on version 0: cancel"]
}

test "a waiting change is judged after all the reports that are ready" {
  var story = placed(100)
  _ = story.ask(:resize(90))
  _ = story.ask(:resize(50))
  _ = story.receive(2, :accepted(1))
  _ = story.receive(3, :correction(1, 6))
  expect story.receive(1, :progress(60)).last() == "send request 2 on version 1: resize to 50"
}
