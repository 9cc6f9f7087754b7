// The performer's reports are counted, in whatever order they arrive.

import amend { Conflict, News, Report }
import json
import ./helpers { placed }

test "progress adds up" {
  var story = placed(100)
  expect story.receive(1, :progress(30)) == []
  expect story.receive(2, :progress(30)) == []
  expect story.order.figures().done == 60 and story.order.figures().remaining == 40
}

test "a repeated report counts once, whether it was counted or is still waiting" {
  var story = placed(100)
  number = each(1, 2)
  _ = story.receive(number, :progress(30))
  before = copy story.order
  expect story.receive(number, :progress(30)) == []
  expect story.order == before
}

test "an early report waits for those before it" {
  var story = placed(100)
  expect story.receive(4, :progress(8)) == ["report 1 is missing"]
  expect story.receive(2, :progress(2)) == ["report 1 is missing"]
  expect story.order.figures().done == 0
  expect story.receive(1, :progress(1)) == ["report 3 is missing"]
  expect story.order.figures().done == 3
  expect story.receive(3, :progress(4)) == []
  expect story.order.figures().done == 15 and story.order.next_report() == 5
}

test "an order says which report is holding it up, even when no event does" {
  var story = placed(1000)
  expect story.order.held_up_by() is none
  expect story.receive(2, :stopped("press broke")) == ["report 1 is missing"]
  expect story.order.held_up_by() == 1
  expect story.receive(2, :stopped("press broke")) == []
  expect story.order.held_up_by() == 1

  expect story.receive(4, :correction(1, 90)) == ["report 1 is missing"]
  expect story.receive(1, :progress(100))
    == ["stopped, 900 short (press broke)", "report 3 is missing"]
  expect story.order.held_up_by() == 3

  expect story.receive(3, :correction(1, 95)) == []
  expect story.order.figures().done == 90 and story.order.held_up_by() is none
}

test "a different report with a used number is refused, and changes nothing" {
  var story = placed(100)
  number = each(1, 2, Int.max_value())
  _ = story.receive(number, :progress(30))
  before = copy story.order
  expect story.receive(number, :progress(31)) fails Conflict { number }
  expect story.order == before
}

test "a correction replaces a report's amount, and the latest one stands" {
  var story = placed(100)
  _ = story.receive(1, :progress(30))
  _ = story.receive(2, :progress(5))
  expect story.receive(3, :correction(1, 20)) == []
  expect story.order.figures().done == 25
  expect story.receive(4, :correction(1, 0)) == []
  expect story.order.figures().done == 5

  expect story.receive(1, :progress(30)) == []
  expect story.receive(3, :correction(1, 20)) == []
  expect story.order.figures().done == 5
}

test "a correction can arrive before the report that it corrects" {
  var story = placed(100)
  _ = story.receive(2, :correction(1, 20))
  expect story.receive(1, :progress(30)) == []
  expect story.order.figures().done == 20
}

test "a correction reopens a finished order" {
  var story = placed(100)
  _ = story.receive(1, :progress(100))
  _ = story.receive(2, :correction(1, 90))
  expect story.order.figures().remaining == 10
}

test "a correction of anything but earlier progress is passed over" {
  var story = placed(100)
  _ = story.receive(1, :progress(30))
  _ = story.receive(2, :correction(1, 20))
  news: News = :correction(each(2, 3, 4), 7)
  expect story.receive(3, news) == ["can't use report 3: it corrects no earlier progress report"]
  expect story.receive(4, :progress(1)) == []
  expect story.order.figures().done == 21
}

test "work beyond the order is counted, and announced once" {
  var story = placed(100)
  expect story.receive(1, :progress(103)) == ["overran by 3"]
  expect story.receive(2, :progress(0)) == []
  expect story.receive(3, :correction(1, 105)) == ["overran by 2"]
  expect story.order.figures().done == 105 and story.order.figures().remaining == 0
}

test "an amount that's too large to add can still be corrected" {
  var story = placed(100)
  _ = story.receive(1, :progress(1))
  news: News = :progress(Int.max_value())
  expect story.receive(2, news) == ["can't use report 2: its amount is too large to add"]
  expect story.order.figures().done == 1
  expect story.receive(3, :correction(2, 9)) == []
  expect story.order.figures().done == 10
}

test "a correction that's too large to add leaves the amount as it was" {
  var story = placed(100)
  _ = story.receive(1, :progress(1))
  _ = story.receive(2, :progress(2))
  news: News = :correction(2, Int.max_value())
  expect story.receive(3, news) == ["can't use report 3: its amount is too large to add"]
  expect story.order.figures().done == 3
  expect story.receive(4, :correction(2, Int.max_value() - 1))
    == ["overran by {Int.max_value() - 100}"]
  expect story.order.figures().done == Int.max_value()
}

test "an answer that arrived before its request was made settles nothing" {
  var story = placed(100)
  news: News = each(News.accepted(1), News.refused(1, "no"))
  change: amend.Change = each(:resize(500), :cancel)
  _ = story.receive(2, news)
  _ = story.ask(change)
  expect story.receive(1, :progress(10))
    == ["can't use report 2: it answers a request that was never sent"]
  expect story.order.confirmed().version == 0 and story.order.unanswered().size == 1
  expect story.receive(2, news) == []
  expect story.receive(3, :accepted(1)) == ["{change}: accepted"]
}

test "a stray report is acted on once the numbers reach it, and the real one is then a conflict" {
  var story = placed(1000)
  expect story.receive(3, :stopped("wrong job")) == ["report 1 is missing"]
  expect story.receive(1, :progress(100)) == ["report 2 is missing"]
  expect story.receive(2, :progress(200)) == ["stopped, 700 short (wrong job)"]
  expect story.receive(3, :progress(50)) fails Conflict { number: 3 }
  expect story.order.figures().done == 300
}

test "a report that can't be read holds up the order until another is passed in for it" {
  var story = placed(1000)
  _ = story.receive(1, :progress(100))
  expect json.decode<Report>(`{"number":2,"news":{"progress":-5}}`) fails json.Error { .. }
  _ = story.receive(3, :stopped("press broke"))
  expect story.order.held_up_by() == 2
  expect story.receive(2, :progress(0)) == ["stopped, 900 short (press broke)"]
  expect story.order.held_up_by() is none
}
