// The customer cancels an order.

import amend { Confirmed, Figures, News, Quantity }
import ./helpers { Story, placed }

test "a cancellation keeps the work that was done while it was on its way" {
  var story = placed(100)
  _ = story.receive(1, :progress(30))
  expect story.ask(:cancel) == ["send request 1 on version 0: cancel"]
  _ = story.receive(2, :progress(10))
  expect story.order.figures() == Figures { done: 40, remaining: 60, possible: 60, maximum: 100 }
  expect story.receive(3, :accepted(1)) == ["cancel: accepted"]
  expect story.order.figures() == Figures { done: 40, remaining: 0, possible: 0, maximum: 40 }
}

test "a canceled order takes reports, but never reopens" {
  var story = placed(100)
  _ = story.receive(1, :progress(30))
  _ = story.ask(:cancel)
  _ = story.receive(2, :accepted(1))
  expect story.ask(:cancel) == ["cancel: not needed"]
  expect story.ask(:resize(200)) == ["resize to 200: too late"]
  expect story.receive(3, :correction(1, 20)) == []
  expect story.order.figures() == Figures { done: 20, remaining: 0, possible: 0, maximum: 20 }
  expect story.receive(4, :progress(5)) == ["overran by 5"]
  expect story.order.figures() == Figures { done: 25, remaining: 0, possible: 0, maximum: 25 }
}

test "a cancellation doesn't wait for an unanswered resize" {
  var story = placed(100)
  _ = story.ask(:resize(150))
  expect story.ask(:cancel) == ["send request 2 on version 0: cancel"]
  expect story.order.figures().maximum == 150
  expect story.receive(1, :accepted(2)) == ["cancel: accepted", "resize to 150: too late"]
  expect story.receive(2, :refused(1, "canceled")) == []
  expect story.receive(3, :accepted(1))
    == ["can't use report 3: it contradicts how that request ended"]
  expect story.order.confirmed() == Confirmed { version: 2, quantity: 100, is_canceled: true }
}

test "a performer may accept a cancellation that named an old version" {
  var story = placed(100)
  _ = story.ask(:resize(150))
  _ = story.ask(:cancel)
  _ = story.receive(1, :accepted(1))
  expect story.receive(2, :accepted(2)) == ["cancel: accepted"]
  expect story.order.confirmed() == Confirmed { version: 2, quantity: 150, is_canceled: true }
}

test "a resize behind a cancellation goes out only if that's refused" {
  var story = placed(100)
  _ = story.ask(:cancel)
  expect story.ask(:resize(50)) == []

  var refused = copy story
  expect refused.receive(1, :refused(1, "no")).last() == "send request 2 on version 0: resize to 50"
  expect story.receive(1, :accepted(1)).last() == "resize to 50: too late"
}

// When a cancellation is too late. It goes out while more work is allowed, and when the work is
// beyond what's allowed.

test "a finished order has nothing to cancel, unless an increase is on its way" {
  var story = placed(100)
  _ = story.receive(1, :progress(100))
  expect story.ask(:cancel) == ["cancel: too late"]
  expect story.ask(:resize(120)) == ["send request 1 on version 0: resize to 120"]
  expect story.ask(:cancel) == ["send request 2 on version 0: cancel"]
}

test "a cancellation is too late when the work done is just the quantity and its allowance" {
  largest = Int.max_value()
  (quantity, allowance, done) =
    each((1000, 0, 1000), (largest, largest, largest), (1000, 200, 1200))

  var story = placed(quantity, allowance)
  _ = story.receive(1, :progress(done))
  expect story.ask(:cancel) == ["cancel: too late"]
  expect story.order.unanswered().is_empty()
}

test "a cancellation isn't too late behind an increase, even one to just the work done" {
  var story = placed(1000, allowance: 200)
  _ = story.receive(1, :progress(1200))
  expect story.ask(:cancel) == ["cancel: too late"]
  expect story.ask(:resize(1200)) == ["send request 1 on version 0: resize to 1200"]
  expect story.ask(:cancel) == ["send request 2 on version 0: cancel"]
  expect story.order.figures().maximum == 1400
}

test "while a report is missing, the performer judges whether a cancellation is too late" {
  var story = placed(100)
  _ = story.receive(1, :progress(100))
  _ = story.receive(3, :correction(1, 10))
  expect story.ask(:cancel) == ["send request 1 on version 0: cancel"]
}

test "overs can be called off, though a refusal after the quantity is done is too late" {
  var story = placed(1000, allowance: 200)
  _ = story.receive(1, :progress(1000))
  expect story.ask(:cancel) == ["send request 1 on version 0: cancel"]
  expect story.order.figures().maximum == 1200
  expect story.receive(2, :refused(1, "finished")) == ["cancel: too late"]

  expect story.ask(:cancel) == ["send request 2 on version 0: cancel"]
  expect story.receive(3, :progress(30)) == []
  expect story.receive(4, :accepted(2)) == ["cancel: accepted"]
  expect story.order.figures().maximum == 1030
}

test "a performer that has overrun can be told to stop" {
  var story = placed(1000)
  expect story.receive(1, :progress(1500)) == ["overran by 500"]
  expect story.ask(:resize(1000)) == ["resize to 1000: too late"]
  expect story.ask(:cancel) == ["send request 1 on version 0: cancel"]
  expect story.receive(2, :accepted(1)) == ["cancel: accepted"]
  expect story.order.confirmed().is_canceled and story.order.figures().maximum == 1500
}

test "work that a cut has left above the quantity can be stopped" {
  var story = placed(1000)
  _ = story.receive(1, :progress(600))
  _ = story.receive(2, :cut(500, "out of paper"))
  expect story.ask(:cancel) == ["send request 1 on version 0: cancel"]
}

test "work that a shrink has left above the quantity can be stopped" {
  var story = placed(1000)
  _ = story.ask(:resize(500))
  _ = story.receive(1, :progress(600))
  _ = story.receive(2, :accepted(1))
  expect story.ask(:cancel) == ["send request 2 on version 1: cancel"]
}

test "an overrun can go on after a refused cancellation is called too late" {
  var story = placed(1000)
  _ = story.receive(1, :progress(1500))
  _ = story.ask(:cancel)
  expect story.receive(2, :refused(1, "on the press")) == ["cancel: too late"]
  expect story.receive(3, :progress(100)) == ["overran by 100"]
  expect story.ask(:cancel) == ["send request 2 on version 0: cancel"]
}

test "a correction can reopen the order in the very call that calls a cancellation too late" {
  var story = placed(1000)
  _ = story.ask(:cancel)
  _ = story.receive(2, :refused(1, "finished"))
  _ = story.receive(3, :correction(1, 900))
  expect story.receive(1, :progress(1000)) == ["cancel: too late"]
  expect story.order.figures().remaining == 100
}

// The second try. A performer may refuse a cancellation because it has moved to a new version, or
// because it's still considering a resize.

test "a cancellation that named an old version is sent again, once" {
  var story = placed(100)
  _ = story.ask(:resize(150))
  _ = story.ask(:cancel)
  _ = story.receive(1, :accepted(1))
  expect story.receive(2, :refused(2, "old version")) == ["send request 3 on version 1: cancel"]
  expect story.receive(3, :refused(3, "on the press")) == ["cancel: refused (on the press)"]
}

test "a cancellation isn't sent again in front of a newer change" {
  var story = placed(100)
  newer: amend.Change = each(:resize(120), :cancel)
  _ = story.ask(:resize(150))
  _ = story.ask(:cancel)
  _ = story.ask(newer)
  _ = story.receive(1, :accepted(1))
  expect story.receive(2, :refused(2, "old version"))
    == ["cancel: refused (old version)", "send request 3 on version 1: {newer}"]
}

test "a waiting change takes the place of a second try, even if it's then too late" {
  var story = placed(100)
  _ = story.ask(:resize(150))
  _ = story.ask(:cancel)
  _ = story.ask(:resize(50))
  _ = story.receive(1, :accepted(1))
  _ = story.receive(3, :refused(2, "old version"))
  expect story.receive(2, :progress(60))
    == ["cancel: refused (old version)", "resize to 50: too late"]
}

test "a second try at a cancellation is judged after all the reports that are ready" {
  var story = placed(100)
  _ = story.ask(:resize(80))
  _ = story.ask(:cancel)
  _ = story.receive(1, :accepted(1))
  _ = story.receive(2, :progress(80))
  refusal: News = :refused(2, "old version")

  var finished = copy story
  expect finished.receive(3, refusal) == ["cancel: too late"]

  var corrected = copy story
  _ = corrected.receive(4, :correction(2, 8))
  expect corrected.receive(3, refusal) == ["send request 3 on version 1: cancel"]

  // The report that's missing may be that correction.
  _ = story.receive(5, :progress(1))
  expect story.receive(3, refusal) == ["report 4 is missing", "send request 3 on version 1: cancel"]
}

// An order of 100, whose cancellation (request 2) was refused behind a resize (request 1).
fn refused_behind(total: Quantity) -> Story {
  var story = placed(100)
  _ = story.ask(:resize(total))
  _ = story.ask(:cancel)
  expect story.receive(1, :refused(2, "busy")) == []
  story
}

test "a cancellation that's refused behind a resize is sent again once that's accepted" {
  var story = placed(100)
  expect story.ask(:resize(500)) == ["send request 1 on version 0: resize to 500"]
  expect story.ask(:cancel) == ["send request 2 on version 0: cancel"]

  expect story.receive(1, :refused(2, "busy")) == []
  expect story.order.unsent() == :cancel
  expect story.order.unanswered().map(request => request.id) == [1]
  expect story.order.figures().maximum == 500

  expect story.receive(2, :accepted(1))
    == ["resize to 500: accepted", "send request 3 on version 1: cancel"]
  expect story.receive(3, :accepted(3)) == ["cancel: accepted"]
  expect story.order.figures().maximum == 0
}

test "a cancellation is sent again if the resize is refused too, and a refusal of that is final" {
  var story = refused_behind(500)
  expect story.receive(2, :refused(1, "no paper"))
    == ["resize to 500: refused (no paper)", "send request 3 on version 0: cancel"]
  expect story.receive(3, :refused(3, "on the press")) == ["cancel: refused (on the press)"]
  expect story.order.figures().maximum == 100
}

test "other reports don't end the wait for a second try, even one that repeats the refusal" {
  var story = refused_behind(500)
  expect story.receive(2, each(:progress(100), :refused(2, "busy"))) == []
  expect story.order.unsent() == :cancel
}

test "an overrun doesn't end a cancellation that's waiting for its second try" {
  var story = placed(100)
  _ = story.ask(:resize(50))
  _ = story.ask(:cancel)
  _ = story.receive(1, :refused(2, "busy"))
  expect story.receive(2, :progress(130)) == ["overran by 30"]
  expect story.order.unsent() == :cancel
  expect story.receive(3, :refused(1, "no"))
    == ["resize to 50: too late", "send request 3 on version 0: cancel"]
}

test "a waiting cancellation ends as soon as nothing is left to cancel" {
  var story = refused_behind(50)
  expect story.receive(2, :progress(100)) == ["cancel: too late"]
  expect story.receive(3, :refused(1, "finished")) == ["resize to 50: too late"]
}

test "a cancellation that looks too late when it's refused waits only if a report is missing" {
  var story = placed(100)
  _ = story.ask(:resize(50))
  _ = story.ask(:cancel)
  _ = story.receive(1, :progress(100))

  var finished = copy story
  expect finished.receive(2, :refused(2, "busy")) == ["cancel: too late"]

  _ = story.receive(4, :refused(1, "no"))
  expect story.receive(2, :refused(2, "busy")) == ["report 3 is missing"]
  expect story.receive(3, :correction(1, 10))
    == ["resize to 50: refused (no)", "send request 3 on version 0: cancel"]
}

test "a refused cancellation doesn't wait for a second try if a newer change is waiting" {
  var story = placed(100)
  _ = story.ask(:resize(500))
  _ = story.ask(:cancel)

  var resized = copy story
  _ = resized.ask(:resize(120))
  expect resized.receive(1, :refused(2, "busy")) == ["cancel: refused (busy)"]
  expect resized.order.unsent() == :resize(120)

  _ = story.ask(:cancel)
  expect story.receive(1, :refused(2, "busy"))
    == ["cancel: refused (busy)", "send request 3 on version 0: cancel"]
}

test "the reports' numbers say whether a cancellation was refused behind a resize" {
  var story = placed(100)
  _ = story.ask(:resize(500))
  _ = story.ask(:cancel)
  resize_ended = "resize to 500: refused (no paper)"

  var busy = copy story
  _ = busy.receive(2, :refused(1, "no paper"))
  expect busy.receive(1, :refused(2, "busy"))
    == [resize_ended, "send request 3 on version 0: cancel"]

  _ = story.receive(2, :refused(2, "on the press"))
  expect story.receive(1, :refused(1, "no paper"))
    == [resize_ended, "cancel: refused (on the press)"]
}

// What replaces an unsent cancellation. A resize that's too late when it's asked for doesn't.

test "a resize replaces a waiting cancellation" {
  var story = refused_behind(500)
  expect story.ask(:resize(120)) == ["cancel: replaced before it was sent"]
  expect story.receive(2, :accepted(1))
    == ["resize to 500: accepted", "send request 3 on version 1: resize to 120"]
}

test "a new cancellation replaces a waiting one and goes out at once, with two tries of its own" {
  var story = refused_behind(500)
  expect story.ask(:cancel)
    == ["cancel: replaced before it was sent", "send request 3 on version 0: cancel"]
  expect story.receive(2, :refused(3, "busy")) == []
  expect story.receive(3, :accepted(1)).last() == "send request 4 on version 1: cancel"
}

// An order of 100 with 60 done, whose cancellation waits for its second try behind a resize to 500.
fn waiting_for_second_try() -> Story {
  var story = placed(100)
  _ = story.ask(:resize(500))
  _ = story.ask(:cancel)
  _ = story.receive(1, :refused(2, "busy"))
  _ = story.receive(2, :progress(60))
  story
}

test "a late shrink leaves a cancellation its second try, and gives it no third" {
  var story = waiting_for_second_try()
  expect story.ask(:resize(50)) == ["resize to 50: too late"]
  expect story.order.unsent() == :cancel
  expect story.receive(3, :accepted(1))
    == ["resize to 500: accepted", "send request 3 on version 1: cancel"]
  expect story.receive(4, :refused(3, "on the press")) == ["cancel: refused (on the press)"]
}

test "a late shrink leaves a cancellation that's waiting behind another" {
  var story = placed(100)
  _ = story.ask(:cancel)
  _ = story.ask(:cancel)
  _ = story.receive(1, :progress(60))
  expect story.ask(:resize(50)) == ["resize to 50: too late"]
  expect story.receive(2, :refused(1, "busy"))
    == ["cancel: refused (busy)", "send request 2 on version 0: cancel"]
}

test "a shrink to just the work done replaces a cancellation, even if it's too late afterward" {
  var story = waiting_for_second_try()
  expect story.ask(:resize(60)) == ["cancel: replaced before it was sent"]
  expect story.order.unsent() == :resize(60)
  expect story.receive(3, :progress(1)) == ["resize to 60: too late"]
  expect story.receive(4, :accepted(1)) == ["resize to 500: accepted"]
}

test "while a report is missing, a shrink isn't yet too late, and so replaces a cancellation" {
  var story = waiting_for_second_try()
  _ = story.receive(4, :progress(1))
  expect story.ask(:resize(50)) == ["cancel: replaced before it was sent"]
  expect story.order.unsent() == :resize(50)
}
