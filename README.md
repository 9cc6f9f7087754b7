# amend

This Stet package helps you change an order that someone else, the *performer*, is already carrying
out. A print run, a delivery or a batch job keeps going while your request to shrink or cancel it is
on its way. You give an `Order` your changes and the performer's numbered reports. It tells you what
to send, how each change ended, what's confirmed, and the most that could still happen. It does no
input or output.

## Example
Add the package with `stet add PATH/TO/THIS/FOLDER local/amend`, and run this. The comments show
what it prints. For a longer story, run `stet run demo/main.stet` in this folder.

```stet
import local/amend { Event, Order, Report }

fn handle(events: [Event]) {
  for event in events {
    match event {
      // Save first, as "Restarts" shows, and then pass the request to the performer.
      :send(request) => Console.print("send {request.change}")
      :ended(change, outcome) => Console.print("{change}: {outcome}")
      :missing(number) => Console.print("ask again for report {number}")
      :overrun(excess) => Console.print("{excess} more than was agreed")
      :unusable(report, flaw) => Console.print("report {report.number}: {flaw}")
      :cut(_, total, reason) => Console.print("cut to {total}: {reason}")
      :stopped(shortfall, reason) => Console.print("stopped {shortfall} short: {reason}")
    }
  }
}

fn main() {
  var order = Order.new(1000)
  handle(order.ask(:resize(500)))  // send resize to 500
  handle(order.receive(Report { number: 1, news: :progress(600) }))
  handle(order.receive(Report { number: 2, news: :refused(1, "no") }))  // resize to 500: too late

  // The order is still for 1000, so stop it.
  handle(order.ask(:cancel))  // send cancel
  Console.print("at most {order.figures().maximum}")  // at most 1000
  handle(order.receive(Report { number: 3, news: :accepted(2) }))  // cancel: accepted
  Console.print("at most {order.figures().maximum}")  // at most 600
}
```

## Calls
| Call | What it does |
|-|-|
| `Order.new(quantity, allowance)` | Starts to track an order that the performer has agreed to. The allowance for overs is 0 if you leave it out. |
| `ask(change)` | Asks for `:resize(total)` or `:cancel`, and returns events. The total includes the work that's done. |
| `receive(report)` | Takes in a report, and returns events. It fails with `Conflict`, and changes nothing, if a different report had the same number. |
| `figures()` | Gives what's `done`, what's `remaining` of the confirmed order, what's still `possible` however your sent and unsent changes turn out, the `maximum` (`done + possible`), and the `shortfall` from a cut or a stop. |
| `confirmed()` | Gives the last accepted `version`, the `quantity`, and whether you canceled the order (`is_canceled`) or the performer stopped it (`is_stopped`). Until one of those, it's *open*. |
| `allowance()` | Gives the allowance that the order was placed with. |
| `unanswered()` | Gives the requests that the performer has yet to answer. |
| `unsent()` | Gives the change that's waiting for an earlier one to be answered. |
| `next_report()` | Gives the first report that hasn't arrived. The figures cover just those before it. |
| `held_up_by()` | Gives that same report if a later one is waiting for it, and otherwise none. |

Quantities are whole numbers from 0 up. **Making a quantity, a report number or a request id that's
out of range panics,** so check one from outside, as with `Quantity.of(n)`, or read it as JSON.
`Order`, `Event`, `Request` and `Report` work with `json.encode` and `json.decode`. Events and
reports print as plain words, such as `report 4: progress of 30`, and so do their parts.

## Changes
A change waits while an earlier one is unanswered, except that a cancellation doesn't wait for a
resize. If such a cancellation is refused while the resize is unanswered, or after it was accepted,
it gets a second try once the resize is answered. **The second try can still be refused,** and
that's final.

Only the newest change is kept waiting, so a new one calls off an unsent cancellation or a second
try. The exception is a resize that's too late when you ask for it, which replaces only an unsent
resize. **One that becomes too late afterward has still called the cancellation off.**

| Outcome | Meaning |
|-|-|
| `:accepted` | The performer confirmed it. |
| `:overshot(excess)` | The performer confirmed a resize, but the work had passed the new total by this much. That can happen to an increase too, and to work within the allowance. |
| `:refused(reason)` | The performer turned it down. |
| `:too_late` | The work overtook it, or the order ended, as described below. |
| `:replaced` | A newer change took its place before it was sent, or before its second try. |
| `:unneeded` | The order was already that way. |

### When a change is too late
- A resize is too late if the work has passed its total before it's sent, or by the time it's
  refused. **A late shrink doesn't stop the order,** or an increase that's on its way, so cancel if
  you want that.
- An unsent cancellation is too late if the work done is exactly the confirmed quantity plus the
  allowance, and no increase is unanswered. So you can call off overs, and stop work that's beyond
  the order.
- A refused cancellation that isn't due a second try is too late, whatever the reason given, if the
  work had reached the confirmed quantity and the total of any unanswered resize. So **work may go
  on after a cancellation is too late.**
- While a report is known to be missing, the work makes no unsent change too late, since that report
  may be a correction.
- Once the order is canceled or stopped, every change that's under way or asked for later is too
  late, except that canceling a canceled order isn't needed.

## Restarts
Save after each `ask` or `receive`, even one that returns no events, since a change that has to wait
is kept only in the order. **Save the call's events in the same write,** and take them out only once
they're handled, since the order never gives them again. Then a crash may repeat an event, but never
loses one.

```stet
import io
import json { Json }
import local/amend { Event, Order, Report }

data Job is Json { order: Order, unhandled: List<Event> }

// Carries on with the saved job, or starts one if there's none.
fn Job.open() -> Job {
  text = io.read("job.json") catch io.Error { reason: :missing, .. } {
    return Job { order: Order.new(1000), unhandled: [] }
  }

  var job = json.decode<Job>(text)
  job.save_and_handle([])
  job
}

fn Job.save_and_handle(edit self, events: [Event]) {
  @unhandled.extend(events)
  io.save("job.json", json.encode(self))
  if @unhandled.is_empty() { return }

  // After a crash, this may run again for the same events.
  for event in @unhandled { Console.print("{event}") }
  @unhandled.clear()
  io.save("job.json", json.encode(self))
}

fn main() {
  var job = Job.open()
  asked = job.order.ask(:cancel)
  job.save_and_handle(asked)  // send request 1 on version 0: cancel
  heard = job.order.receive(Report { number: 1, news: :refused(1, "busy") })
  job.save_and_handle(heard)  // cancel: refused (busy)
}
```

A crash before the save undoes the whole call, so ask for that change again, or have the performer
send its reports again from `next_report()` on.

**After a timeout or a restart, check `held_up_by()`,** and ask the performer again for any report
that it names. A stop may be waiting behind that one, the figures won't show it, and a repeated
report brings no new `:missing`. Send the `unanswered()` requests again too, which does no harm.

## What the performer has to do
- It numbers the order's reports from 1, in the order that things happened, and sends one again if
  asked. They may arrive in any order, and any number of times.
- It reports `:progress(amount)` for new work, not a running total. `:correction(number, amount)`
  replaces the amount of an earlier progress report. No other report can be corrected.
- It answers each request with `:accepted(id)` or `:refused(id, reason)`, and answers a repeated one
  the same way. It may refuse one whose `based_on` isn't the id of the last request that it accepted
  (0 at first).
- To lower the order, it reports `:cut(total, reason)`, which in JSON is
  `{"cut":[600,"out of paper"]}`. The total includes the work that's done.
- To end the order, it reports its last progress and then `:stopped(reason)`, which is
  `{"stopped":"press broke"}`. From then on, it refuses every request that it hasn't answered.
- It stays within the confirmed order and its allowance, and does no work after a cancellation or a
  stop. Any rise beyond that, even by a correction, is counted, and you get an `:overrun` event.

## Overs
A press can't stop on an exact copy, so you may have agreed to a few extra, called overs. Give that
allowance when you place the order. Requests don't mention it, so agree on it with the performer
beforehand.

```stet
import local/amend { Order, Report }

fn main() {
  var order = Order.new(1000, allowance: 20)
  Console.print("at most {order.figures().maximum}")  // at most 1020

  within_allowance = order.receive(Report { number: 1, news: :progress(1012) })
  Console.print("{within_allowance.size} events")  // 0 events

  beyond = order.receive(Report { number: 2, news: :progress(13) })
  Console.print("{beyond[0]}")  // overran by 5
}
```

The allowance can be any quantity, and goes on top of whatever quantity is confirmed, while the
order is open. Overs count as `done`, but they're never owed, so they add nothing to `remaining` or
the `shortfall`. **The `maximum` and what's `possible` include them,** up to the largest Int, so go
by `remaining` to see whether the order is finished.

## Cuts and stops
The performer can lower an open order with a *cut*, or end it for good with a *stop*. Neither
changes the version. After a cut, your requests go on waiting, and a resize that's accepted sets the
quantity, even above the cut. Unsent and later changes are judged against the lowered quantity, so
what you meant as a shrink may go out as an increase.

The *agreed total* is the quantity that you placed, or your last resize that was accepted. The
`shortfall` is how much of that is neither done nor remaining, and is 0 once your cancellation is
accepted. **When you order the rest elsewhere, go by the `maximum`,** and not by the shortfall. If
an order of 1000 is cut to 600 while your resize to 900 is unanswered, the shortfall is 400, but as
many as 900 may still come.

## Limits
**Changes**
- Only the quantity can be amended.
- A resize can be `:unneeded` while a cut is waiting behind a missing report. Ask again after the
  cut.
- A cut to more than the confirmed quantity is unusable, so it can't cap an increase that's on its
  way. The performer has to accept the increase first, and then cut.
- A cancellation that's replaced before its second try prints as `replaced before it was sent`,
  although its first try was sent.

**Reports**
- A correction can take the work past the maximum, and can reopen a finished order, though never a
  canceled or stopped one. A change that ended as too late isn't asked for again, even if the
  correction comes in the same call, so ask again yourself.
- A correction never takes back an `:overrun`, so adding those up can count the same work twice.
- A stray report number leaves a gap, and each new report brings a `:missing` until that's filled.
  The stray report can't be withdrawn. It's acted on when its turn comes, even if it's a stop, and
  the real one fails with `Conflict`.
- A report that can't be read, such as one with a negative amount, holds up those after it. To pass
  over it, give the order `:progress(0)` under its number.
- A performer's reason is printed as it came, so one with a line break can look like a second event.

**Saves**
- An order keeps every report. A call takes no longer for that, but saving and reading do. Saving
  after each of 20,000 reports takes about 6 seconds in all, and after each of 100,000, 3 minutes.
- An `Order` can't go in a `Bytes` record or a row of Stet's store, so keep its JSON text there.
- **Never go back to an older save,** as a restored backup or a second writer would. Request ids are
  then used again, so an answer to an old request can show a running order as canceled.
- A save is refused, and not mended, if it disagrees with its own reports and requests, or has lost
  a field that it needs. But it has no checksum, so **an edit that still adds up isn't noticed.**
  That includes a different quantity, agreed total or allowance, `is_canceled` set to false, and the
  loss of an unanswered request, an unsent change, the allowance, or the `premature` field, which
  marks the answers that arrived before their requests.
- If your project's saved/ folder records a type that holds an `Order`, `stet check` may ask you to
  confirm by `stet accept` that a new version of this package reads old saves in the same way. This
  one does.

## What's proved
These hold for every order, including one that was read from JSON, and for any reports, even from a
performer that breaks the rules above. claims.stet and proved.stet have the claims.

**The order**
- The confirmed order changes only by a cut, a stop or an acceptance, and you're told each time.
- When an unanswered request is accepted, the order becomes just what it asked for. Nothing else
  changes the version or the agreed total, and nothing changes the allowance.
- An answer that arrived before its request was made doesn't count.
- A cut or a stop never raises the order or its maximum.
- A stop ends an open order once the reports before it have arrived. From then on, nothing is sent
  and nothing remains.

**The figures**
- `done` is the sum of the progress reports up to the first that's missing, each at its last
  corrected amount, however often and in whatever order they arrived. An amount that would take the
  sum past the largest Int is passed over. Only a correction lowers it.
- The work done never passes a maximum that you were given by more than the overruns that you're
  told of afterward. That holds until you ask for a total that, with the allowance, is above that
  maximum.
- An overrun is exactly the rise in the work done beyond what the performer has to stay within.
- Unless your cancellation was accepted, `done`, `remaining` and `shortfall` add up to the agreed
  total, or to `done` if that's more.
- `held_up_by()` names a report just if a later one is waiting for it.

**Your changes**
- Each request gets the next id, and builds on the version that's confirmed when it's made.
- Every change is either still under way, or you've been told just once how it ended.
- Changes wait, are replaced, get a second try and end as too late as "Changes" says.
- Once you cancel, at most two cancellations are sent before you cancel again.

**The calls**
- `ask` and `receive` return just the events that the exact rules in core/rulebook.stet call for.
  They always finish, and no call panics.
- The checks on a saved order refuse none that this version could have saved.
- Every event reads back from its JSON text as the same event.

The proofs can't show that a save is undamaged, that the performer's reports are true, or that you
pass on the requests and save the order. A mistaken answer that arrives after its request was made
looks just like a real one.

## What's only tested
- Some outcome really reaches the maximum.
- The figures match a simulated performer's own, over links that lose, repeat and reorder messages,
  and every change ends once the links recover.
- An allowance changes only the overruns, the maximum, what's possible and when an unsent
  cancellation is too late.
- The JSON text of an order or a message reads back as it was written, and it and an event's keep
  their form. Older saves still read, and damaged ones are refused as "Limits" says.
- Another project can add the package, the examples above print what they say, and the one under
  "Restarts" loses no event in simulated crashes and disk failures.
- Events and reports print as the right words.
- One order goes through 1.6 million reports, and is saved and read twice, in about a second.
