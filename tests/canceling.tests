import amend { Confirmed, Figures, News }
import ./helpers { placed }

test "a cancellation keeps the work that was done while it was on its way" {
  var story = placed(100)
  _ = story.receive(1, :progress(30))
  expect story.ask(:cancel) == ["send request 1 on version 0: cancel"]
  _ = story.receive(2, :progress(10))
  expect story.order.figures() == Figures { done: 40, remaining: 60, possible: 60, maximum: 100 }
  expect story.receive(3, :accepted(1)) == ["cancel: accepted"]
  expect story.order.figures() == Figures { done: 40, remaining: 0, possible: 0, maximum: 40 }
}

test "a canceled order takes reports, but never reopens" {
  var story = placed(100)
  _ = story.receive(1, :progress(30))
  _ = story.ask(:cancel)
  _ = story.receive(2, :accepted(1))
  expect story.ask(:cancel) == ["cancel: not needed"]
  expect story.ask(:resize(200)) == ["resize to 200: too late"]
  expect story.receive(3, :correction(1, 20)) == []
  expect story.order.figures() == Figures { done: 20, remaining: 0, possible: 0, maximum: 20 }
  expect story.receive(4, :progress(5)) == ["overran by 5"]
  expect story.order.figures() == Figures { done: 25, remaining: 0, possible: 0, maximum: 25 }
}

test "a cancellation doesn't wait for an unanswered resize" {
  var story = placed(100)
  _ = story.ask(:resize(150))
  expect story.ask(:cancel) == ["send request 2 on version 0: cancel"]
  expect story.order.figures().maximum == 150
  expect story.receive(1, :accepted(2)) == ["cancel: accepted", "resize to 150: too late"]
  expect story.receive(2, :refused(1, "canceled")) == []
  expect story.receive(3, :accepted(1))
    == ["can't use report 3: it contradicts how that request ended"]
  expect story.order.confirmed() == Confirmed { version: 2, quantity: 100, is_canceled: true }
}

test "a cancellation that named an old version is sent again, once" {
  var story = placed(100)
  _ = story.ask(:resize(150))
  _ = story.ask(:cancel)
  _ = story.receive(1, :accepted(1))
  expect story.receive(2, :refused(2, "old version")) == ["send request 3 on version 1: cancel"]
  expect story.receive(3, :refused(3, "on the press")) == ["cancel: refused (on the press)"]
}

test "a cancellation isn't sent again in front of a newer change" {
  var story = placed(100)
  newer: amend.Change = each(:resize(120), :cancel)
  _ = story.ask(:resize(150))
  _ = story.ask(:cancel)
  _ = story.ask(newer)
  _ = story.receive(1, :accepted(1))
  expect story.receive(2, :refused(2, "old version"))
    == ["cancel: refused (old version)", "send request 3 on version 1: {newer}"]
}

test "a waiting change takes the place of a second try, even if it's then too late" {
  var story = placed(100)
  _ = story.ask(:resize(150))
  _ = story.ask(:cancel)
  _ = story.ask(:resize(50))
  _ = story.receive(1, :accepted(1))
  _ = story.receive(3, :refused(2, "old version"))
  expect story.receive(2, :progress(60))
    == ["cancel: refused (old version)", "resize to 50: too late"]
}

test "a second try at a cancellation is judged after all the reports that are ready" {
  var story = placed(100)
  _ = story.ask(:resize(80))
  _ = story.ask(:cancel)
  _ = story.receive(1, :accepted(1))
  _ = story.receive(2, :progress(80))
  refusal: News = :refused(2, "old version")

  var finished = copy story
  expect finished.receive(3, refusal) == ["cancel: too late"]

  var corrected = copy story
  _ = corrected.receive(4, :correction(2, 8))
  expect corrected.receive(3, refusal) == ["send request 3 on version 1: cancel"]

  // The report that's missing may be that correction.
  _ = story.receive(5, :progress(1))
  expect story.receive(3, refusal) == ["report 4 is missing", "send request 3 on version 1: cancel"]
}

test "a performer may accept a cancellation that named an old version" {
  var story = placed(100)
  _ = story.ask(:resize(150))
  _ = story.ask(:cancel)
  _ = story.receive(1, :accepted(1))
  expect story.receive(2, :accepted(2)) == ["cancel: accepted"]
  expect story.order.confirmed() == Confirmed { version: 2, quantity: 150, is_canceled: true }
}

test "a resize behind a cancellation goes out only if that's refused" {
  var story = placed(100)
  _ = story.ask(:cancel)
  expect story.ask(:resize(50)) == []

  var refused = copy story
  expect refused.receive(1, :refused(1, "no")).last() == "send request 2 on version 0: resize to 50"
  expect story.receive(1, :accepted(1)).last() == "resize to 50: too late"
}
