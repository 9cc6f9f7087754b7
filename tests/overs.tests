// The performer may make a few more than the order is for.

import amend { Event, Figures, Order, Quantity, Request }
import ./helpers { Step, placed, run }

test "overs count as done, and only the rise beyond the allowance is an overrun" {
  var story = placed(1000, allowance: 20)
  expect story.receive(1, :progress(990)) == []
  expect story.order.figures() == Figures { done: 990, remaining: 10, possible: 30, maximum: 1020 }

  expect story.receive(2, :progress(30)) == []
  expect story.order.figures()
    == Figures { done: 1020, remaining: 0, possible: 0, maximum: 1020, shortfall: 0 }

  expect story.receive(3, :progress(5)) == ["overran by 5"]
  expect story.receive(4, :progress(3)) == ["overran by 3"]
  expect story.order.figures().maximum == 1028
}

test "a correction can pass the allowance, and can take the overs back" {
  var story = placed(1000, allowance: 20)
  expect story.receive(1, :progress(1015)) == []
  expect story.receive(2, :correction(1, 1030)) == ["overran by 10"]
  expect story.receive(3, :correction(1, 995)) == []
  expect story.order.figures() == Figures { done: 995, remaining: 5, possible: 25, maximum: 1020 }
}

test "an overrun isn't taken back by a correction, so the same work can be announced twice" {
  var story = placed(1000, allowance: 20)
  expect story.receive(1, :progress(1030)) == ["overran by 10"]
  expect story.receive(2, :correction(1, 0)) == []
  expect story.order.figures().maximum == 1020
  expect story.receive(3, :progress(1030)) == ["overran by 10"]
  expect story.order.figures().maximum == 1030
}

test "an increase that the overs have passed is accepted with too many" {
  var story = placed(1000, allowance: 20)
  _ = story.ask(:resize(1010))
  expect story.receive(1, :progress(1015)) == []
  expect story.receive(2, :accepted(1))
    == ["resize to 1010: accepted, but 5 too many were already done"]
  expect story.order.figures().maximum == 1030
}

test "the allowance is counted from an accepted shrink, which still says how many too many" {
  var story = placed(1000, allowance: 20)
  _ = story.ask(:resize(500))
  expect story.receive(1, :progress(510)) == []
  expect story.order.figures().maximum == 1020

  expect story.receive(2, :accepted(1))
    == ["resize to 500: accepted, but 10 too many were already done"]
  expect story.order.figures().maximum == 520
  expect story.receive(3, :progress(15)) == ["overran by 5"]
  expect story.order.allowance() == 20
}

test "the allowance is counted from a cut, and ends with a stop" {
  var story = placed(1000, allowance: 20)
  _ = story.receive(1, :cut(600, "out of paper"))
  expect story.receive(2, :progress(615)) == []
  expect story.order.figures()
    == Figures { done: 615, remaining: 0, possible: 5, maximum: 620, shortfall: 385 }

  expect story.receive(3, :stopped("finished")) == ["stopped, 385 short (finished)"]
  expect story.order.figures().maximum == 615
  expect story.receive(4, :progress(2)) == ["overran by 2"]
}

test "a canceled order has no room for overs" {
  var story = placed(1000, allowance: 20)
  _ = story.receive(1, :progress(400))
  _ = story.ask(:cancel)
  expect story.receive(2, :accepted(1)) == ["cancel: accepted"]
  expect story.order.figures().maximum == 400
  expect story.receive(3, :progress(5)) == ["overran by 5"]
  expect story.order.allowance() == 20
}

test "a resize is judged without the allowance" {
  var story = placed(1000, allowance: 20)
  expect story.receive(1, :progress(1005)) == []
  expect story.ask(:resize(1002)) == ["resize to 1002: too late"]
  expect story.order.figures().maximum == 1020
  expect story.ask(:resize(1010)) == ["send request 1 on version 0: resize to 1010"]
}

test "a cancellation gets its second try for the overs, and a refusal of that is too late" {
  var story = placed(1000, allowance: 20)
  _ = story.ask(:resize(1005))
  _ = story.ask(:cancel)
  expect story.receive(1, :accepted(1)) == ["resize to 1005: accepted"]
  expect story.receive(2, :progress(1005)) == []
  expect story.receive(3, :refused(2, "old version")) == ["send request 3 on version 1: cancel"]
  expect story.receive(4, :refused(3, "on the press")) == ["cancel: too late"]
  expect story.order.figures().possible == 20
}

test "an increase adds its overs to the maximum at once, but allows them only once it's accepted" {
  var story = placed(1000, allowance: 20)
  _ = story.ask(:resize(1100))
  expect story.order.figures().maximum == 1120
  expect story.ask(:resize(1200)) == []
  expect story.order.figures().maximum == 1220

  expect story.receive(1, :progress(1021)) == ["overran by 1"]
  _ = story.receive(2, :accepted(1))
  expect story.receive(3, :progress(100)) == ["overran by 1"]
}

test "reports that arrive together are each judged by the order as it stood at their turn" {
  var story = placed(1000, allowance: 20)
  _ = story.receive(4, :progress(2))
  _ = story.receive(3, :stopped("finished"))
  _ = story.receive(2, :progress(15))
  expect story.receive(1, :progress(1000)) == ["stopped, 0 short (finished)", "overran by 2"]
}

test "an order for nothing still has its allowance" {
  var story = placed(0, allowance: 20)
  expect story.receive(1, :progress(21)) == ["overran by 1"]
}

test "any allowance goes with any quantity, however large" {
  largest = Int.max_value()
  (quantity, allowance) = each((largest, largest), (largest, 1), (1, largest), (largest - 1, 1))
  var story = placed(quantity, allowance)
  expect story.order.allowance() == allowance and story.order.figures().maximum == largest
  expect story.receive(1, :progress(largest)) == []
  expect story.order.figures()
    == Figures { done: largest, remaining: 0, possible: 0, maximum: largest }
}

fn without_overruns(events: [Event]) -> List<Event> {
  events.filter(event => event is not :overrun(_))
}

// This order has just used up its overs, and so ended a cancellation that the other kept or sent.
fn gave_up_alone(order: Order, events: [Event], others: [Event]) -> Bool {
  if events.last() != :ended(:cancel, :too_late) { return false }
  earlier = events[..events.size - 1]
  order.figures().done - order.allowance() == order.confirmed().quantity
    and others.starts_with(earlier)
    and others[earlier.size..] is [] | [:send(Request { change: :cancel, .. })]
}

// Little can happen after a stop, so `can_stop` keeps it out of half the runs.
test "an allowance changes only the overruns, the maximum and when it's too late to cancel" (
  allowance: Quantity,
  steps: List<Step<5>>,
  can_stop: Bool,
) {
  var plain = Order.new(4), order = Order.new(4, allowance)
  for step in steps {
    if step is :stop and not can_stop { continue }
    var next = copy order, next_plain = copy plain
    events = without_overruns(run(edit next, step))
    plain_events = without_overruns(run(edit next_plain, step))
    if events == plain_events {
      order = next
      plain = next_plain
    } else {
      // Neither order keeps this step, so that they can be compared on the rest.
      expect gave_up_alone(next, events, plain_events)
        or gave_up_alone(next_plain, plain_events, events)
    }

    expect order.confirmed() == plain.confirmed() and order.unsent() == plain.unsent()

    figures = plain.figures()
    expect Figures { ..order.figures(), possible: figures.possible, maximum: figures.maximum }
      == figures
  }
}
