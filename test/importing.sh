#!/bin/sh
# Adds the package to another project, as a user would. Code in the package's own folder may print
# and compare types that an importer can't, so no test here could stand in for this one.
set -eu

package=$PWD
project=$(mktemp -d)
trap 'rm -rf "$project"' EXIT
cd "$project"

cp "$package/package.stet" .
stet add "$package" local/amend

# Runs a program, and compares what it prints with this function's input.
prints() {
  stet run "$1" > printed < /dev/null
  diff -u - printed
}

# Each of README.md's examples goes in a file that's named for its section, and says in comments
# what the lines of its `main` print.
awk '/^#/ { section = tolower($2) } /^```$/ { file = "" } file { print > file }
  /^```stet$/ { file = "example_" section ".stet" }' "$package/README.md"
for example in example_*.stet; do
  sed -n 's|.*)  // ||p' "$example" > promised
  test -s promised
  prints "$example" < promised
done

# What else README.md says that a caller can do: print, compare, check a quantity and use JSON.
cat > calls.stet <<'END'
import json { Json }
import local/amend { Confirmed, Conflict, Figures, Flaw, Order, Outcome, Quantity, Report, Request }

data Status is Json { confirmed: Confirmed }

fn check(name: Str, is_right: Bool) {
  if not is_right { Console.print("wrong: {name}") }
}

fn main() {
  var order = Order.new(Quantity.of(100) else panic("100 is a quantity"))
  _ = order.ask(:resize(90))
  _ = order.ask(:resize(80))
  _ = order.receive(json.decode<Report>(`{"number":1,"news":{"progress":30}}`))
  _ = order.receive(Report { number: 1, news: :progress(31) }) catch Conflict(conflict) {
    Console.print("{conflict}")
  }

  check("Quantity.of", Quantity.of(-1) is none)
  check("confirmed", order.confirmed() == Confirmed { version: 0, quantity: 100 })
  figures = Figures { done: 30, remaining: 70, possible: 70, maximum: 100 }
  check("figures", order.figures() == figures)
  check("unsent", order.unsent() == :resize(80))
  check("next_report", order.next_report() == 2)
  check("held_up_by", order.held_up_by() is none)
  check("allowance", order.allowance() == 0)

  check("an order in JSON", json.decode<Order>(json.encode(order)) == order)
  with_overs = json.encode(Order.new(100, allowance: 5))
  check("an allowance in JSON", json.decode<Order>(with_overs).allowance() == 5)
  request = json.encode(order.unanswered()[0])
  check("a request in JSON", json.decode<Request>(request).change == :resize(90))
  status = `{"confirmed":{"version":0,"quantity":100,"is_canceled":false}}`
  check("Confirmed in JSON", json.encode(Status { confirmed: order.confirmed() }) == status)

  Console.print("{Outcome.overshot(5)}; {Flaw.no_such_request}")
}
END

prints calls.stet <<'END'
report 1 differs from an earlier report with that number
accepted, but 5 too many were already done; it answers a request that was never sent
END

# Every kind of report and event prints as words, and a report is still stored as its parts.
cat > words.stet <<'END'
import bytes { Bytes }
import json { Json }
import local/amend { Event, News, Report, Request }

data Stored is Json, Bytes { news: News, report: Report }

fn main() {
  all_news: List<News> = [:progress(30), :correction(1, 20), :accepted(2), :refused(2, "busy")]
  for news in all_news + [:cut(60, "no paper"), :stopped("no ink")] {
    stored = Stored { news, report: Report { number: 4, news } }
    Console.print("{news}; {stored.report}")
    Console.print(json.encode(stored))
    if bytes.try_decode<Stored>(bytes.encode(stored)) != stored { panic("it didn't read back") }
  }

  events: List<Event> = [
    :send(Request { id: 3, based_on: 1, change: :cancel }),
    :ended(:resize(500), :accepted),
    :ended(:resize(50), :too_late),
    :overrun(5),
    :missing(2),
    :unusable(Report { number: 4, news: :correction(9, 1) }, :no_such_progress),
    :cut(100, 60, "no paper"),
    :stopped(30, "no ink"),
    :unusable(Report { number: 4, news: :cut(70, "no paper") }, :raises_order),
  ]

  for event in events { Console.print("{event}") }
}
END

prints words.stet <<'END'
progress of 30; report 4: progress of 30
{"news":{"progress":30},"report":{"number":4,"news":{"progress":30}}}
report 1 corrected to 20; report 4: report 1 corrected to 20
{"news":{"correction":[1,20]},"report":{"number":4,"news":{"correction":[1,20]}}}
request 2 accepted; report 4: request 2 accepted
{"news":{"accepted":2},"report":{"number":4,"news":{"accepted":2}}}
request 2 refused (busy); report 4: request 2 refused (busy)
{"news":{"refused":[2,"busy"]},"report":{"number":4,"news":{"refused":[2,"busy"]}}}
cut to 60 (no paper); report 4: cut to 60 (no paper)
{"news":{"cut":[60,"no paper"]},"report":{"number":4,"news":{"cut":[60,"no paper"]}}}
stopped (no ink); report 4: stopped (no ink)
{"news":{"stopped":"no ink"},"report":{"number":4,"news":{"stopped":"no ink"}}}
send request 3 on version 1: cancel
resize to 500: accepted
resize to 50: too late
overran by 5
report 2 is missing
can't use report 4: it corrects no earlier progress report
cut from 100 to 60 (no paper)
stopped, 30 short (no ink)
can't use report 4: it would raise the order
END

# What was stored before there were cuts and stops still reads, and an old order can be cut.
cat > upgrading.stet <<'END'
import bytes { Bytes }
import codec
import json
import local/amend { Confirmed, Order, Report }

data Stored is Bytes { c: Confirmed, r: Report }

const old_bytes = "8219b05eca82766b81f701c24fb1014161832a8caac4e6e8010501"
const old_order = `{"amendments":{"confirmed":{"version":1,"quantity":900,"is_canceled":false},`
  + `"unanswered":[],"was_accepted":[true]},`
  + `"inbox":{"taken":[{"progress":200},{"accepted":1}],"held":[]},`
  + `"tally":{"amounts":[[1,200]],"done":200}}`

fn main() {
  stored = bytes.try_decode<Stored>(codec.from_hex(old_bytes) else panic("it's hex"))
    else panic("it didn't read")
  Console.print("{stored.c == Confirmed { version: 1, quantity: 5, is_canceled: true }}")
  Console.print("{stored.r}")

  var order = json.decode<Order>(old_order)
  report = json.decode<Report>(`{"number":3,"news":{"cut":[600,"out of paper"]}}`)
  Console.print("{report}")
  for event in order.receive(report) { Console.print("{event}") }
  Console.print("{order.figures().shortfall} short")
}
END

prints upgrading.stet <<'END'
true
report 1: request 1 refused (a)
report 3: cut to 600 (out of paper)
cut from 900 to 600 (out of paper)
300 short
END

# A call's events can be saved along with the order.
cat > events.tests <<'END'
import json { Json }
import local/amend { Event, Order, Report }

data Saved is Json { order: Order, events: List<Event> }

test "a refused cancellation is saved in one record with its order" {
  var order = Order.new(1000)
  _ = order.ask(:cancel)
  events = order.receive(Report { number: 1, news: :refused(1, "busy") })
  saved = json.decode<Saved>(json.encode(Saved { order, events }))
  expect saved.order == order
  expect saved.events.map(event => "{event}") == ["cancel: refused (busy)"]
}

test "any event reads back the same, alone or beside an order" (events: List<Event>) {
  for event in events { expect json.decode<Event>(json.encode(event)) == event }

  saved = Saved { order: Order.new(1000), events }
  expect json.decode<Saved>(json.encode(saved)) == saved
}
END

# README.md's example of a restart is crashed just as it's written.
cat > example_restarts.tests <<'END'
import local/amend { News }
import sim
import system { FakeDisk, FakeStdout }

with Console = FakeStdout.new(), Fs, Disk, FileInfo, FileControl = FakeDisk.new()

// The performer sends all of its reports again after each restart, the last one first.
fn hear_all() {
  var job = Job.open()
  for at, news in reverse [News.refused(1, "busy"), :progress(1200), :stopped("no ink")] {
    events = job.order.receive(Report { number: at + 1, news })
    job.save_and_handle(events)
  }
}

test "a crash or a failed save may repeat an event, but loses none" {
  var job = Job.open()
  asked = job.order.ask(:cancel)
  job.save_and_handle(asked)

  simulate(() => sim.with_crashes(() => { hear_all() catch io.Error(_) {} }))
  Disk.restart(Sim.below(9))
  hear_all()

  var told = List<Text>()
  for line in Console.out.utf8_lossy().lines() { told.push_unique(line) }
  expect told == [
    "send request 1 on version 0: cancel",
    "report 1 is missing",
    "cancel: refused (busy)",
    "overran by 200",
    "stopped, 0 short (no ink)",
  ]
}
END

stet test --thorough events.tests example_restarts.tests
