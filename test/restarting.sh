#!/bin/sh
# Saves events along with an order, from another project, as a user would.
set -eu

package=$PWD
project=$(mktemp -d)
trap 'rm -rf "$project"' EXIT
cd "$project"

cp "$package/package.stet" .
stet add "$package" local/amend

cat > events.tests <<'END'
import json { Json }
import local/amend { Event, Order, Report }

data Saved is Json { order: Order, events: List<Event> }

test "a refused cancellation is saved in one record with its order" {
  var order = Order.new(1000)
  _ = order.ask(:cancel)
  events = order.receive(Report { number: 1, news: :refused(1, "busy") })
  saved = json.decode<Saved>(json.encode(Saved { order, events }))
  expect saved.order == order
  expect saved.events.map(event => "{event}") == ["cancel: refused (busy)"]
}
END

stet test events.tests
