// An order is saved as JSON and read back.

import amend { Confirmed, Conflict, Figures, Order, Report }
import json
import ./helpers { Step, placed, resumed, run }

// Callers have orders on disk in this form, so a later version has to go on reading it.
const saved = `{"amendments":{"confirmed":{"version":0,"quantity":100,"is_canceled":false},`
  + `"unanswered":[{"id":1,"based_on":0,"change":{"resize":90}}],"unsent":{"resize":80},`
  + `"was_accepted":[false]},`
  + `"inbox":{"taken":[{"progress":30}],"held":[[3,{"accepted":1}]]},`
  + `"tally":{"amounts":[[1,30]],"done":30}}`

test "a saved order carries on where it left off" {
  var story = resumed(saved)
  expect json.encode(story.order) == saved
  expect story.receive(1, :progress(30)) == []
  expect story.receive(2, :correction(1, 25))
    == ["resize to 90: accepted", "send request 2 on version 1: resize to 80"]
  expect story.order.figures().done == 25
}

test "a premature answer is still passed over after a restart" {
  var story = placed(100)
  _ = story.receive(2, :accepted(1))

  // An earlier version would have saved this order without the mark.
  text = json.encode(story.order)
  expect text.contains(`"held":[[2,{"accepted":1}]],"premature":[2]}`)
  story.order = json.decode<Order>(each(text, text.replace(`,"premature":[2]`, "")))

  _ = story.ask(:cancel)
  expect story.receive(1, :progress(10))
    == ["can't use report 2: it answers a request that was never sent"]
}

test "a saved order that doesn't add up is refused" {
  (good, bad) = each(
    (`"done":30`, `"done":31`),
    (`"amounts":[[1,30]],"done":30`, ""),
    (`[[1,30]]`, `[[2,30]]`),
    (`[[1,30]]`, `[[1,9223372036854775807],[2,9223372036854775807]]`),
    (`"held":[[3`, `"held":[[1`),
    (`{"accepted":1}]]`, `{"accepted":1}]],"premature":[2]`),
    (`"id":1`, `"id":2`),
    (`"based_on":0`, `"based_on":7`),
  )

  expect json.decode<Order>(saved.replace(good, bad)) fails json.Error { .. }
}

test "a saved order whose tally adds up, but not to its reports, is refused" {
  (good, bad) = each(
    (`[[1,30]],"done":30`, `[],"done":0`),
    (`[[1,30]],"done":30`, `[[1,0]],"done":0`),
    (`[[1,30]],"done":30`, `[[1,31]],"done":31`),
    (`[{"progress":30}]`, `[{"refused":[9,"no"]}]`),
    (`[{"progress":30}],"held":[[3`, `[{"progress":30},{"correction":[1,20]}],"held":[[4`),
    (`[{"progress":30}],"held":[[3`, `[{"progress":30},{"progress":0}],"held":[[4`),
  )

  expect json.decode<Order>(saved.replace(good, bad)) fails json.Error { .. }
}

// Such an order would take the report for a repeat when it came again, and never count it.
test "a saved order whose next report is waiting is refused" {
  stuck = saved.replace(`[[3,{"accepted":1}]]`, `[[2,{"progress":5}]]`)
  expect json.decode<Order>(stuck) fails json.Error { .. }
}

test "a saved order that's holding back a change for no reason is refused" {
  (good, bad) = each(
    (`[{"id":1,"based_on":0,"change":{"resize":90}}]`, "[]"),
    (`{"resize":80}`, `"cancel"`),
    (`{"resize":80}`, `{"resize":29}`),
  )

  without_gap = saved.replace(`[[3,{"accepted":1}]]`, "[]")
  expect json.decode<Order>(without_gap).unsent() == :resize(80)
  expect json.decode<Order>(without_gap.replace(good, bad)) fails json.Error { .. }
}

test "a saved order says that a cancellation is waiting for its second try, and can't pretend to" {
  var story = placed(100)
  _ = story.ask(:resize(500))
  _ = story.ask(:cancel)
  _ = story.receive(1, :refused(2, "busy"))
  text = json.encode(story.order)
  expect text.contains(`"unsent":"cancel","is_second_try":true,"was_accepted":[false,false]}`)

  (good, bad) = each(
    (`"unsent":"cancel",`, ""),
    (`"is_second_try":true,`, ""),
    (`"unsent":"cancel"`, `"unsent":{"resize":80}`),
    (`[false,false]`, `[false]`),
    (`[{"id":1,"based_on":0,"change":{"resize":500}}]`, "[]"),
  )

  expect json.decode<Order>(text.replace(good, bad)) fails json.Error { .. }
}

test "a cancellation that an earlier version ended behind a resize stays ended" {
  var story = resumed(
    `{"amendments":{"confirmed":{"version":0,"quantity":100,"is_canceled":false},`
      + `"unanswered":[{"id":1,"based_on":0,"change":{"resize":500}}],`
      + `"was_accepted":[false,false]},`
      + `"inbox":{"taken":[{"refused":[2,"busy"]}],"held":[]},"tally":{"amounts":[],"done":0}}`
  )

  expect story.receive(2, :accepted(1)) == ["resize to 500: accepted"]
}

test "a saved order is refused if its unsent cancellation is too late, but not after an overrun" {
  waiting = `{"amendments":{"confirmed":{"version":0,"quantity":100,"is_canceled":false},`
    + `"unanswered":[{"id":1,"based_on":0,"change":"cancel"}],"unsent":"cancel",`
    + `"was_accepted":[false],"allowance":20},`
    + `"inbox":{"taken":[{"progress":DONE}],"held":[]},"tally":{"amounts":[[1,DONE]],"done":DONE}}`

  expect json.decode<Order>(waiting.replace("DONE", each("99", "100", "121"))).unsent() == :cancel
  expect json.decode<Order>(waiting.replace("DONE", "120")) fails json.Error { .. }
}

test "a saved order with a version that the performer never accepted is refused" {
  var story = placed(100)
  _ = story.ask(:resize(90))
  _ = story.receive(1, :accepted(1))
  _ = story.ask(:cancel)
  text = json.encode(story.order)
  expect json.decode<Order>(text) == story.order

  (good, bad) = each(
    (`{"accepted":1}`, `{"refused":[1,"no"]}`),
    (`[true,false]`, `[false,false]`),
    (`[true,false]`, `[true,true]`),
    (`"based_on":1`, `"based_on":2`),
  )

  expect json.decode<Order>(text.replace(good, bad)) fails json.Error { .. }
}

test "a saved order that's canceled without a request is refused" {
  canceled = json.encode(Order.new(100)).replace(`"is_canceled":false`, `"is_canceled":true`)
  expect json.decode<Order>(canceled) fails json.Error { .. }
}

test "a saved order that doesn't say whether it's canceled is refused" {
  var story = placed(100)
  _ = story.receive(1, :progress(30))
  _ = story.ask(:cancel)
  _ = story.receive(2, :accepted(1))
  text = json.encode(story.order)
  restored = json.decode<Order>(text)
  expect restored.confirmed().is_canceled
  expect restored.figures() == Figures { done: 30, remaining: 0, possible: 0, maximum: 30 }

  expect json.decode<Order>(text.replace(`,"is_canceled":true`, "")) fails json.Error { .. }
  expect json.decode<Order>(saved.replace(`,"is_canceled":false`, "")) fails json.Error { .. }
}

const older = `{"amendments":{"confirmed":{"version":1,"quantity":900,"is_canceled":false},`
  + `"unanswered":[],"was_accepted":[true]},`
  + `"inbox":{"taken":[{"progress":200},{"accepted":1}],"held":[]},`
  + `"tally":{"amounts":[[1,200]],"done":200}}`

test "an order that was saved before there were allowances has none" {
  var story = resumed(older)
  expect story.order.allowance() == 0
  expect story.receive(3, :progress(705)) == ["overran by 5"]
}

test "an order that was saved before there were cuts reads with no shortfall, and can be cut" {
  var story = resumed(older)
  expect json.encode(story.order) == older
  expect story.order.confirmed() == Confirmed { version: 1, quantity: 900 }
  expect story.order.figures()
    == Figures { done: 200, remaining: 700, possible: 700, maximum: 900, shortfall: 0 }

  report = json.decode<Report>(`{"number":3,"news":{"cut":[600,"out of paper"]}}`)
  expect story.receive(report.number, report.news) == ["cut from 900 to 600 (out of paper)"]
  expect story.order.figures().shortfall == 300
}

// Later versions have to go on reading this form too.
const cut_and_stopped = `{"amendments":`
  + `{"confirmed":{"version":0,"quantity":60,"is_canceled":false,"is_stopped":true},`
  + `"unanswered":[],"was_accepted":[],"agreed":100},`
  + `"inbox":{"taken":[{"progress":30},{"cut":[60,"no paper"]},{"stopped":"no ink"}],"held":[]},`
  + `"tally":{"amounts":[[1,30]],"done":30}}`

test "a saved order keeps its cut, its stop and its shortfall" {
  var story = placed(100)
  _ = story.receive(1, :progress(30))
  _ = story.receive(2, :cut(60, "no paper"))
  _ = story.receive(3, :stopped("no ink"))

  expect json.encode(story.order) == cut_and_stopped
  restored = json.decode<Order>(cut_and_stopped)
  expect restored == story.order and restored.figures().shortfall == 70
}

test "a saved order that disagrees with its reports about a cut or a stop is refused" {
  (good, bad) = each(
    (`,"is_stopped":true`, ""),
    (`,"agreed":100`, ""),
    (`"is_stopped":true`, `"is_stopped":false`),
    (`"agreed":100`, `"agreed":null`),
    (`"agreed":100`, `"agreed":59`),
    (`"quantity":60`, `"quantity":70`),
    (`,{"cut":[60,"no paper"]}`, ""),
    (`,{"stopped":"no ink"}`, ""),
    (`"was_accepted":[]`, `"unsent":"cancel","was_accepted":[]`),
    (`[],"was_accepted":[]`, `[{"id":1,"based_on":0,"change":"cancel"}],"was_accepted":[false]`),
  )

  expect json.decode<Order>(cut_and_stopped.replace(good, bad)) fails json.Error { .. }
}

test "a save has the agreed total after any cut, even one that changed nothing" {
  var story = placed(1000)
  expect story.receive(1, :cut(1000, "x")) == []
  _ = story.ask(:resize(1200))
  _ = story.receive(2, :accepted(1))
  text = json.encode(story.order)
  expect text
    == `{"amendments":{"confirmed":{"version":1,"quantity":1200,"is_canceled":false},`
      + `"unanswered":[],"was_accepted":[true],"agreed":1200},`
      + `"inbox":{"taken":[{"cut":[1000,"x"]},{"accepted":1}],"held":[]},`
      + `"tally":{"amounts":[],"done":0}}`
  expect json.decode<Order>(text.replace(`,"agreed":1200`, "")) fails json.Error { .. }
}

test "a save with no cut is refused if it has an agreed total" {
  text = older.replace(`"was_accepted":[true]`, `"was_accepted":[true],"agreed":900`)
  expect json.decode<Order>(text) fails json.Error { .. }
}

// Later versions have to go on reading this form too.
const with_allowance = `{"amendments":`
  + `{"confirmed":{"version":0,"quantity":1000,"is_canceled":false},`
  + `"unanswered":[],"was_accepted":[],"allowance":20},`
  + `"inbox":{"taken":[],"held":[]},"tally":{"amounts":[],"done":0}}`

test "a saved order keeps its allowance, and leaves out one of 0" {
  expect json.encode(Order.new(1000, allowance: 20)) == with_allowance
  expect json.decode<Order>(with_allowance).allowance() == 20

  without = with_allowance.replace(`,"allowance":20`, "")
  expect json.encode(each(Order.new(1000), Order.new(1000, allowance: 0))) == without
  expect json.decode<Order>(without).allowance() == 0
}

test "a saved order whose allowance isn't a quantity is refused" {
  bad = each("-1", "2.5", "null", "9223372036854775808")
  text = with_allowance.replace(`"allowance":20`, `"allowance":` + bad)
  expect json.decode<Order>(text) fails json.Error { .. }
}

// Little can happen after a stop, so `can_stop` keeps it out of half the runs.
test "an order reads back as it was saved, whatever the performer has said" (
  steps: List<(Step<3>, Bool)>,
  can_stop: Bool,
) {
  var order = Order.new(2, allowance: each(0, 1))
  for (step, is_early) in steps {
    if step is :stop and not can_stop { continue }
    _ = run(edit order, step, is_early) catch Conflict(_) {}
    expect json.decode<Order>(json.encode(order)) == order
  }
}

test "a saved order that has lost a field is refused" (
  steps: List<(Step<3>, Bool)>,
  can_stop: Bool,
) {
  var order = Order.new(2, allowance: each(0, 1))
  for (step, is_early) in steps {
    if can_stop or step is not :stop {
      _ = run(edit order, step, is_early) catch Conflict(_) {}
    }
  }

  text = json.encode(order)
  for at in 0..text.size {
    if not text[at..].starts_with(`":`) { continue }

    // Undamaged saves leave these three out, so no reader could miss them.
    (_, name) = text[..at].cut_last('"')
    if name == "unsent" or name == "premature" or name == "allowance" { continue }

    // A reader skips a field whose name it doesn't know.
    expect json.decode<Order>("{text[..at]}_lost{text[at..]}") fails json.Error { .. }
  }
}
