// A performer that takes one request at a time refuses a cancellation while it considers a resize.

import amend { Quantity }
import ./helpers { Story, placed }

// An order of 100, whose cancellation (request 2) was refused behind a resize (request 1).
fn refused_behind(total: Quantity) -> Story {
  var story = placed(100)
  _ = story.ask(:resize(total))
  _ = story.ask(:cancel)
  expect story.receive(1, :refused(2, "busy")) == []
  story
}

test "a cancellation that's refused behind a resize is sent again once that's accepted" {
  var story = placed(100)
  expect story.ask(:resize(500)) == ["send request 1 on version 0: resize to 500"]
  expect story.ask(:cancel) == ["send request 2 on version 0: cancel"]

  expect story.receive(1, :refused(2, "busy")) == []
  expect story.order.unsent() == :cancel
  expect story.order.unanswered().map(request => request.id) == [1]
  expect story.order.figures().maximum == 500

  expect story.receive(2, :accepted(1))
    == ["resize to 500: accepted", "send request 3 on version 1: cancel"]
  expect story.receive(3, :accepted(3)) == ["cancel: accepted"]
  expect story.order.figures().maximum == 0
}

test "it's sent again if the resize is refused too, and a refusal of that is final" {
  var story = refused_behind(500)
  expect story.receive(2, :refused(1, "no paper"))
    == ["resize to 500: refused (no paper)", "send request 3 on version 0: cancel"]
  expect story.receive(3, :refused(3, "on the press")) == ["cancel: refused (on the press)"]
  expect story.order.figures().maximum == 100
}

test "other reports don't end the wait, even one that repeats the refusal" {
  var story = refused_behind(500)
  expect story.receive(2, each(:progress(100), :refused(2, "busy"))) == []
  expect story.order.unsent() == :cancel
}

test "a resize replaces a waiting cancellation" {
  var story = refused_behind(500)
  expect story.ask(:resize(120)) == ["cancel: replaced before it was sent"]
  expect story.receive(2, :accepted(1))
    == ["resize to 500: accepted", "send request 3 on version 1: resize to 120"]
}

test "another cancellation replaces it and goes out at once, with two tries of its own" {
  var story = refused_behind(500)
  expect story.ask(:cancel)
    == ["cancel: replaced before it was sent", "send request 3 on version 0: cancel"]
  expect story.receive(2, :refused(3, "busy")) == []
  expect story.receive(3, :accepted(1)).last() == "send request 4 on version 1: cancel"
}

test "a waiting cancellation ends as soon as nothing is left to cancel" {
  var story = refused_behind(50)
  expect story.receive(2, :progress(100)) == ["cancel: too late"]
  expect story.receive(3, :refused(1, "finished")) == ["resize to 50: too late"]
}

test "a cancellation that looks too late when it's refused waits only if a report is missing" {
  var story = placed(100)
  _ = story.ask(:resize(50))
  _ = story.ask(:cancel)
  _ = story.receive(1, :progress(100))

  var finished = copy story
  expect finished.receive(2, :refused(2, "busy")) == ["cancel: too late"]

  _ = story.receive(4, :refused(1, "no"))
  expect story.receive(2, :refused(2, "busy")) == ["report 3 is missing"]
  expect story.receive(3, :correction(1, 10))
    == ["resize to 50: refused (no)", "send request 3 on version 0: cancel"]
}

test "a cancellation doesn't wait if a newer change already does" {
  var story = placed(100)
  _ = story.ask(:resize(500))
  _ = story.ask(:cancel)

  var resized = copy story
  _ = resized.ask(:resize(120))
  expect resized.receive(1, :refused(2, "busy")) == ["cancel: refused (busy)"]
  expect resized.order.unsent() == :resize(120)

  _ = story.ask(:cancel)
  expect story.receive(1, :refused(2, "busy"))
    == ["cancel: refused (busy)", "send request 3 on version 0: cancel"]
}

test "the reports' numbers say whether the resize was still unanswered, however they arrive" {
  var story = placed(100)
  _ = story.ask(:resize(500))
  _ = story.ask(:cancel)
  resize_ended = "resize to 500: refused (no paper)"

  var busy = copy story
  _ = busy.receive(2, :refused(1, "no paper"))
  expect busy.receive(1, :refused(2, "busy"))
    == [resize_ended, "send request 3 on version 0: cancel"]

  _ = story.receive(2, :refused(2, "on the press"))
  expect story.receive(1, :refused(1, "no paper"))
    == [resize_ended, "cancel: refused (on the press)"]
}
