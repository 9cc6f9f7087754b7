// The customer shrinks or increases an order.

import amend { Confirmed, Figures, Request }
import ./helpers { placed }

test "a shrink takes effect only when it's accepted" {
  var story = placed(100)
  expect story.ask(:resize(60)) == ["send request 1 on version 0: resize to 60"]
  _ = story.receive(1, :progress(30))
  expect story.order.figures() == Figures { done: 30, remaining: 70, possible: 70, maximum: 100 }
  expect story.order.unanswered() == [Request { id: 1, based_on: 0, change: :resize(60) }]

  expect story.receive(2, :accepted(1)) == ["resize to 60: accepted"]
  expect story.order.figures() == Figures { done: 30, remaining: 30, possible: 30, maximum: 60 }
  expect story.order.confirmed() == Confirmed { version: 1, quantity: 60 }
  expect story.order.unanswered().is_empty()
}

test "an increase is in the maximum until it's refused" {
  var story = placed(100)
  _ = story.ask(:resize(150))
  expect story.order.figures() == Figures { done: 0, remaining: 100, possible: 150, maximum: 150 }
  expect story.receive(1, :refused(1, "no paper")) == ["resize to 150: refused (no paper)"]
  expect story.order.figures() == Figures { done: 0, remaining: 100, possible: 100, maximum: 100 }
}

test "each request builds on the last one that was accepted" {
  var story = placed(100)
  _ = story.ask(:resize(90))
  _ = story.ask(:resize(80))
  expect story.receive(1, :accepted(1)).last() == "send request 2 on version 1: resize to 80"
  _ = story.ask(:resize(70))
  expect story.receive(2, :refused(2, "no")).last() == "send request 3 on version 1: resize to 70"
}

test "only the latest unsent change is sent" {
  var story = placed(100)
  _ = story.ask(:resize(90))
  expect story.ask(:resize(500)) == []
  expect story.order.figures().maximum == 500
  expect story.ask(:resize(70)) == ["resize to 500: replaced before it was sent"]
  expect story.order.figures().maximum == 100 and story.order.unsent() == :resize(70)
  expect story.receive(1, :accepted(1))
    == ["resize to 90: accepted", "send request 2 on version 1: resize to 70"]
}

test "going back to the confirmed quantity takes a request only if the order has moved" {
  var story = placed(100)
  expect story.ask(:resize(100)) == ["resize to 100: not needed"]
  _ = story.ask(:resize(90))
  expect story.ask(:resize(100)) == []

  var refused = copy story
  expect refused.receive(1, :refused(1, "no")).last() == "resize to 100: not needed"
  expect story.receive(1, :accepted(1)).last() == "send request 2 on version 1: resize to 100"
}

test "an acceptance waits for the progress that came before it" {
  var story = placed(100)
  _ = story.ask(:resize(60))
  expect story.receive(2, :accepted(1)) == ["report 1 is missing"]
  expect story.order.figures().maximum == 100
  expect story.receive(1, :progress(50)) == ["resize to 60: accepted"]
  expect story.order.figures() == Figures { done: 50, remaining: 10, possible: 10, maximum: 60 }
}

test "an answer that's given again doesn't bring back an old version" {
  var story = placed(100)
  _ = story.ask(:resize(90))
  _ = story.ask(:resize(80))
  _ = story.receive(1, :accepted(1))
  _ = story.receive(2, :accepted(2))
  expect story.receive(3, :accepted(1)) == []
  expect story.order.confirmed() == Confirmed { version: 2, quantity: 80 }
}

test "an answer that fits no request changes nothing" {
  var story = placed(100)
  _ = story.ask(:resize(90))
  _ = story.ask(:resize(80))
  _ = story.receive(1, :accepted(1))
  _ = story.receive(2, :refused(2, "no"))
  expect story.receive(3, :refused(1, "no"))
    == ["can't use report 3: it contradicts how that request ended"]
  expect story.receive(4, :accepted(2))
    == ["can't use report 4: it contradicts how that request ended"]
  expect story.receive(5, :accepted(3))
    == ["can't use report 5: it answers a request that was never sent"]
  expect story.order.confirmed() == Confirmed { version: 1, quantity: 90 }
}

// When a resize is too late.

test "a shrink is too late once the work has passed it, but not when it has just reached it" {
  var story = placed(100)
  _ = story.receive(1, :progress(60))
  expect story.ask(:resize(59)) == ["resize to 59: too late"]
  expect story.order.figures().maximum == 100
  expect story.ask(:resize(60)) == ["send request 1 on version 0: resize to 60"]
}

test "a waiting shrink ends as soon as the work passes it" {
  var story = placed(100)
  _ = story.ask(:resize(90))
  _ = story.ask(:resize(50))
  expect story.receive(1, :progress(60)) == ["resize to 50: too late"]
}

test "a resize that's too late still replaces an unsent resize" {
  (unanswered, maximum) = each((90, 100), (200, 200))
  is_progress_first = each(false, true)
  var story = placed(100)
  if is_progress_first { _ = story.receive(1, :progress(60)) }
  _ = story.ask(:resize(unanswered))
  _ = story.ask(:resize(500))
  if not is_progress_first { _ = story.receive(1, :progress(60)) }
  expect story.ask(:resize(50))
    == ["resize to 500: replaced before it was sent", "resize to 50: too late"]
  expect story.order.figures().maximum == maximum
}

test "a request that the work overtook is recognized, whatever reason the performer gives" {
  var story = placed(100)
  change: amend.Change = each(:resize(50), :cancel)
  _ = story.ask(change)
  expect story.receive(1, :progress(100)) == []
  expect story.receive(2, :refused(1, "error 17")) == ["{change}: too late"]
}

test "a shrink that's accepted after the work has passed it erases nothing" {
  var story = placed(100)
  _ = story.ask(:resize(50))
  _ = story.receive(1, :progress(60))
  expect story.receive(2, :accepted(1))
    == ["resize to 50: accepted, but 10 too many were already done"]
  expect story.order.figures() == Figures { done: 60, remaining: 0, possible: 0, maximum: 60 }
}

test "a waiting shrink is judged after all the reports that are ready" {
  var story = placed(100)
  _ = story.ask(:resize(90))
  _ = story.ask(:resize(50))
  _ = story.receive(2, :accepted(1))
  _ = story.receive(3, :correction(1, 6))
  expect story.receive(1, :progress(60)).last() == "send request 2 on version 1: resize to 50"
}
