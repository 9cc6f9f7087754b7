// A resize that's too late when it's asked for doesn't call off a cancellation.

import ./helpers { Story, placed }

// An order of 100 with 60 done, whose cancellation waits for its second try behind a resize to 500.
fn waiting_for_second_try() -> Story {
  var story = placed(100)
  _ = story.ask(:resize(500))
  _ = story.ask(:cancel)
  _ = story.receive(1, :refused(2, "busy"))
  _ = story.receive(2, :progress(60))
  story
}

test "a late shrink leaves a cancellation its second try, and gives it no third" {
  var story = waiting_for_second_try()
  expect story.ask(:resize(50)) == ["resize to 50: too late"]
  expect story.order.unsent() == :cancel
  expect story.receive(3, :accepted(1))
    == ["resize to 500: accepted", "send request 3 on version 1: cancel"]
  expect story.receive(4, :refused(3, "on the press")) == ["cancel: refused (on the press)"]
}

test "it also leaves a cancellation that's waiting behind another" {
  var story = placed(100)
  _ = story.ask(:cancel)
  _ = story.ask(:cancel)
  _ = story.receive(1, :progress(60))
  expect story.ask(:resize(50)) == ["resize to 50: too late"]
  expect story.receive(2, :refused(1, "busy"))
    == ["cancel: refused (busy)", "send request 2 on version 0: cancel"]
}

test "a shrink to just the work done replaces the cancellation, even if it's too late afterward" {
  var story = waiting_for_second_try()
  expect story.ask(:resize(60)) == ["cancel: replaced before it was sent"]
  expect story.order.unsent() == :resize(60)
  expect story.receive(3, :progress(1)) == ["resize to 60: too late"]
  expect story.receive(4, :accepted(1)) == ["resize to 500: accepted"]
}

test "while a report is missing, a shrink isn't yet too late, and so replaces the cancellation" {
  var story = waiting_for_second_try()
  _ = story.receive(4, :progress(1))
  expect story.ask(:resize(50)) == ["cancel: replaced before it was sent"]
  expect story.order.unsent() == :resize(50)
}

test "a late shrink still replaces an unsent resize" {
  var story = placed(1000)
  _ = story.ask(:resize(2000))
  _ = story.ask(:resize(5000))
  _ = story.receive(1, :progress(600))
  expect story.ask(:resize(500))
    == ["resize to 5000: replaced before it was sent", "resize to 500: too late"]
  expect story.order.figures().maximum == 2000
}
