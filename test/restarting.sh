#!/bin/sh
# Saves events along with an order, from another project, as a user would.
set -eu

package=$PWD
project=$(mktemp -d)
trap 'rm -rf "$project"' EXIT
cd "$project"

cp "$package/package.stet" .
stet add "$package" local/amend

cat > events.tests <<'END'
import json { Json }
import local/amend { Event, Order, Report }

data Saved is Json { order: Order, events: List<Event> }

test "a refused cancellation is saved in one record with its order" {
  var order = Order.new(1000)
  _ = order.ask(:cancel)
  events = order.receive(Report { number: 1, news: :refused(1, "busy") })
  saved = json.decode<Saved>(json.encode(Saved { order, events }))
  expect saved.order == order
  expect saved.events.map(event => "{event}") == ["cancel: refused (busy)"]
}

test "any event reads back the same, alone or beside an order" (events: List<Event>) {
  for event in events { expect json.decode<Event>(json.encode(event)) == event }

  saved = Saved { order: Order.new(1000), events }
  expect json.decode<Saved>(json.encode(saved)) == saved
}
END

stet test events.tests
