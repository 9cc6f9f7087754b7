#!/bin/sh
# Saves events along with an order, from another project, as a user would.
set -eu

package=$PWD
project=$(mktemp -d)
trap 'rm -rf "$project"' EXIT
cd "$project"

cp "$package/package.stet" .
stet add "$package" local/amend

cat > events.tests <<'END'
import json { Json }
import local/amend { Event, Order, Report }

data Saved is Json { order: Order, events: List<Event> }

test "a refused cancellation is saved in one record with its order" {
  var order = Order.new(1000)
  _ = order.ask(:cancel)
  events = order.receive(Report { number: 1, news: :refused(1, "busy") })
  saved = json.decode<Saved>(json.encode(Saved { order, events }))
  expect saved.order == order
  expect saved.events.map(event => "{event}") == ["cancel: refused (busy)"]
}

test "any event reads back the same, alone or beside an order" (events: List<Event>) {
  for event in events { expect json.decode<Event>(json.encode(event)) == event }

  saved = Saved { order: Order.new(1000), events }
  expect json.decode<Saved>(json.encode(saved)) == saved
}
END

# README.md's example of a restart is tried just as it's written.
awk '/^## / { is_restarts = ($2 == "Restarts") } /^```$/ { is_code = 0 } is_code { print }
  is_restarts && /^```stet$/ { is_code = 1 }' "$package/README.md" > job.stet

cat > job.tests <<'END'
import local/amend { News }
import sim
import system { FakeDisk, FakeStdout }

with Console = FakeStdout.new(), Fs, Disk, FileInfo, FileControl = FakeDisk.new()

// The performer sends all of its reports again after each restart, the last one first.
fn hear_all() {
  var job = Job.open()
  for at, news in reverse [News.refused(1, "busy"), :progress(1200), :stopped("no ink")] {
    events = job.order.receive(Report { number: at + 1, news })
    job.save_and_handle(events)
  }
}

test "a crash or a failed save may repeat an event, but loses none" {
  var job = Job.open()
  asked = job.order.ask(:cancel)
  job.save_and_handle(asked)

  simulate(() => sim.with_crashes(() => { hear_all() catch io.Error(_) {} }))
  Disk.restart(Sim.below(9))
  hear_all()

  var told = List<Text>()
  for line in Console.out.utf8_lossy().lines() { told.push_unique(line) }
  expect told == [
    "send request 1 on version 0: cancel",
    "report 1 is missing",
    "cancel: refused (busy)",
    "overran by 200",
    "stopped, 0 short (no ink)",
  ]
}
END

stet test --thorough events.tests job.tests
