// A cancellation goes out while more work is allowed, and when the work is beyond what's allowed.

import ./helpers { placed }

test "a performer that has overrun can be told to stop" {
  var story = placed(1000)
  expect story.receive(1, :progress(1500)) == ["overran by 500"]
  expect story.ask(:resize(1000)) == ["resize to 1000: too late"]
  expect story.ask(:cancel) == ["send request 1 on version 0: cancel"]
  expect story.receive(2, :accepted(1)) == ["cancel: accepted"]
  expect story.order.confirmed().is_canceled and story.order.figures().maximum == 1500
}

test "overs can be called off, though a refusal after the quantity is done is too late" {
  var story = placed(1000, allowance: 200)
  _ = story.receive(1, :progress(1000))
  expect story.ask(:cancel) == ["send request 1 on version 0: cancel"]
  expect story.order.figures().maximum == 1200
  expect story.receive(2, :refused(1, "finished")) == ["cancel: too late"]

  expect story.ask(:cancel) == ["send request 2 on version 0: cancel"]
  expect story.receive(3, :progress(30)) == []
  expect story.receive(4, :accepted(2)) == ["cancel: accepted"]
  expect story.order.figures().maximum == 1030
}

test "a cancellation is too late when the work done is just the quantity and its allowance" {
  largest = Int.max_value()
  (quantity, allowance, done) =
    each((1000, 0, 1000), (largest, largest, largest), (1000, 200, 1200))

  var story = placed(quantity, allowance)
  _ = story.receive(1, :progress(done))
  expect story.ask(:cancel) == ["cancel: too late"]
  expect story.order.unanswered().is_empty()
}

test "it isn't too late behind an increase, even one to just the work done" {
  var story = placed(1000, allowance: 200)
  _ = story.receive(1, :progress(1200))
  expect story.ask(:cancel) == ["cancel: too late"]
  expect story.ask(:resize(1200)) == ["send request 1 on version 0: resize to 1200"]
  expect story.ask(:cancel) == ["send request 2 on version 0: cancel"]
  expect story.order.figures().maximum == 1400
}

test "an overrun doesn't end a cancellation that's waiting for its second try" {
  var story = placed(100)
  _ = story.ask(:resize(50))
  _ = story.ask(:cancel)
  _ = story.receive(1, :refused(2, "busy"))
  expect story.receive(2, :progress(130)) == ["overran by 30"]
  expect story.order.unsent() == :cancel
  expect story.receive(3, :refused(1, "no"))
    == ["resize to 50: too late", "send request 3 on version 0: cancel"]
}

test "work that a cut has left above the quantity can be stopped" {
  var story = placed(1000)
  _ = story.receive(1, :progress(600))
  _ = story.receive(2, :cut(500, "out of paper"))
  expect story.ask(:cancel) == ["send request 1 on version 0: cancel"]
}

test "so can work that a shrink has left above it" {
  var story = placed(1000)
  _ = story.ask(:resize(500))
  _ = story.receive(1, :progress(600))
  _ = story.receive(2, :accepted(1))
  expect story.ask(:cancel) == ["send request 2 on version 1: cancel"]
}

test "an overrun can go on after a refused cancellation is called too late" {
  var story = placed(1000)
  _ = story.receive(1, :progress(1500))
  _ = story.ask(:cancel)
  expect story.receive(2, :refused(1, "on the press")) == ["cancel: too late"]
  expect story.receive(3, :progress(100)) == ["overran by 100"]
  expect story.ask(:cancel) == ["send request 2 on version 0: cancel"]
}

test "a correction can reopen the order in the very call that calls a cancellation too late" {
  var story = placed(1000)
  _ = story.ask(:cancel)
  _ = story.receive(2, :refused(1, "finished"))
  _ = story.receive(3, :correction(1, 900))
  expect story.receive(1, :progress(1000)) == ["cancel: too late"]
  expect story.order.figures().remaining == 100
}
