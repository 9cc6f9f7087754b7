# amend

A Stet package for changing an order that someone else is already carrying out. A print run, a
delivery or a batch job keeps going while your request to shrink or cancel it is on its way. You give
an `Order` your changes and the performer's numbered reports. It tells you what to send, how each
change ended, what's confirmed, and the most that could still happen. It does no input or output.

Add it with `stet add PATH/TO/THIS/FOLDER local/amend`. To see a longer story, run
`stet run demo/main.stet` here.

```stet
import local/amend { Event, Order, Report }

fn handle(events: [Event]) {
  for event in events {
    match event {
      // Save first, as "Restarts" shows, and then pass the request to the performer.
      :send(request) => Console.print("send {request.change}")
      :ended(change, outcome) => Console.print("{change}: {outcome}")
      :missing(number) => Console.print("ask again for report {number}")
      :overrun(excess) => Console.print("{excess} more than was agreed")
      :unusable(report, flaw) => Console.print("report {report.number}: {flaw}")
      :cut(_, total, reason) => Console.print("cut to {total}: {reason}")
      :stopped(shortfall, reason) => Console.print("stopped {shortfall} short: {reason}")
    }
  }
}

fn main() {
  var order = Order.new(1000)
  handle(order.ask(:resize(500)))  // send resize to 500
  handle(order.receive(Report { number: 1, news: :progress(600) }))
  handle(order.receive(Report { number: 2, news: :refused(1, "no") }))  // resize to 500: too late

  // The order is still for 1000, so stop it.
  handle(order.ask(:cancel))  // send cancel
  Console.print("at most {order.figures().maximum}")  // at most 1000
  handle(order.receive(Report { number: 3, news: :accepted(2) }))  // cancel: accepted
  Console.print("at most {order.figures().maximum}")  // at most 600
}
```

## Calls
| Call | What it does |
|-|-|
| `Order.new(quantity, allowance)` | Starts to track an order that the performer has agreed to. The allowance for overs is 0 if you leave it out. |
| `ask(change)` | Asks for `:resize(total)` or `:cancel`, and returns events. The total includes the work that's done. |
| `receive(report)` | Takes in a report, and returns events. It fails with `Conflict`, and changes nothing, if a different report had the same number. |
| `figures()` | `done`, what's `remaining` of the confirmed order, what's still `possible` however your changes turn out, overs included, the `maximum`, which is `done + possible`, and the `shortfall` that a cut or a stop has left. |
| `confirmed()` | The version that the performer last accepted, the quantity after any cut, and whether you canceled the order (`is_canceled`) or the performer stopped it (`is_stopped`). It's never both. |
| `allowance()` | The allowance that the order was placed with. |
| `unanswered()` | The requests to send again after a timeout or a restart. |
| `unsent()` | The change that's waiting for an earlier one to be answered. |
| `next_report()` | The first report that hasn't arrived. The figures cover all those before it. |
| `held_up_by()` | That same report if a later one has arrived and is waiting for it, and otherwise none. |

Quantities are whole numbers from 0 up. Check one from outside with `Quantity.of(n)`, or read it as
JSON. `Order`, `Event`, `Request` and `Report` all work with `json.encode` and `json.decode`. Events,
reports, news, changes, outcomes and flaws print as plain words, such as `report 4: progress of 30`.
An order keeps its reports, so it grows with them, but a call takes no longer for that. Reading a
saved order recounts them, and fails if the work done doesn't match.

One resize is sent at a time. Later changes wait, and only the newest is kept. A cancellation doesn't
wait for a resize. If it's refused while that resize is unanswered, or after that was accepted, it
gets a second try, whatever the reason given. Until the resize is answered it's the `unsent()`
change, and can be replaced or become too late. A refusal of the second try is final. A resize that's
already too late when you ask for it never replaces a cancellation.

On an open order, an unsent cancellation is too late only if there's nothing to stop: the work done
is exactly the confirmed quantity plus the allowance, no increase is unanswered, and no report is
known to be missing. So you can call off overs, and tell a performer that has overrun to stop. That
includes work that a cut or a shrink has left above the quantity.

Each change ends in one of these ways:

| Outcome | Meaning |
|-|-|
| `:accepted` | The performer confirmed it. |
| `:overshot(excess)` | The performer confirmed a shrink, but had already done this much more. |
| `:refused(reason)` | The performer turned it down. |
| `:too_late` | The work had passed the new total, nothing was left to cancel, a cancellation was refused after the quantity was done, or the order was canceled or stopped. **A late shrink doesn't stop the order**, so cancel if you want that. |
| `:replaced` | A newer change took its place before it was sent, or before its second try. |
| `:unneeded` | The order was already that way. |

## Restarts
Save after each `ask` or `receive`, even one that returns no events, since a change that has to wait
is kept only in the order. **Save the call's events in the same write,** and take them out only once
they're handled, since the order never gives them again. Then a crash may repeat an event, but never
loses one.

```stet
import io
import json { Json }
import local/amend { Event, Order, Report }

data Job is Json { order: Order, unhandled: List<Event> }

// Carries on with the saved job, or starts one if there's none.
fn Job.open() -> Job {
  text = io.read("job.json") catch io.Error { reason: :missing, .. } {
    return Job { order: Order.new(1000), unhandled: [] }
  }

  var job = json.decode<Job>(text)
  job.save_and_handle([])
  job
}

fn Job.save_and_handle(edit self, events: [Event]) {
  @unhandled.extend(events)
  io.save("job.json", json.encode(self))
  if @unhandled.is_empty() { return }

  // After a crash, this may run again for the same events.
  for event in @unhandled { Console.print("{event}") }
  @unhandled.clear()
  io.save("job.json", json.encode(self))
}

fn main() {
  var job = Job.open()
  asked = job.order.ask(:cancel)
  job.save_and_handle(asked)  // send request 1 on version 0: cancel
  heard = job.order.receive(Report { number: 1, news: :refused(1, "busy") })
  job.save_and_handle(heard)  // cancel: refused (busy)
}
```

A repeated `:send` does no harm, since the performer answers a repeated request the same way. A crash
before the save undoes the whole call, so ask for that change again, or have the performer send its
reports again from `next_report()` on.

**After a timeout or a restart, check `held_up_by()`,** and ask the performer again for any report
that it names. A stop may be waiting behind that one, the figures won't show it, and a repeated
report brings no new `:missing`. Send the `unanswered()` requests again too.

## Overs
A press can't stop on an exact copy, so you may have agreed to a few extra, called overs. Give that
allowance when you place the order. It can be any quantity, and it never changes.

```stet
import local/amend { Order, Report }

fn main() {
  var order = Order.new(1000, allowance: 20)
  Console.print("at most {order.figures().maximum}")  // at most 1020

  within_allowance = order.receive(Report { number: 1, news: :progress(1012) })
  Console.print("{within_allowance.size} events")  // 0 events

  beyond = order.receive(Report { number: 2, news: :progress(13) })
  Console.print("{beyond[0]}")  // overran by 5
}
```

- While the order is open, only a rise in the work done beyond the confirmed quantity plus the
  allowance is an `:overrun`. After an accepted resize or a cut, that's counted from the new
  quantity. Once the order is canceled or stopped, any rise is an overrun.
- **The `maximum` and what's `possible` include the overs** while the order is open, up to the
  largest Int. To see whether the order is finished, go by `remaining`.
- Overs count as `done`, but they're never owed, so the allowance adds nothing to `remaining` or the
  `shortfall`.
- A cancellation is sent while overs may still come. But if the performer refuses it after the
  quantity is done, it ends as too late, whatever the reason given.
- A resize is judged without the allowance, and `:overshot` is counted from the new total.
- Requests don't mention the allowance, so agree on it with the performer beforehand.

## Cuts and stops
The performer can lower or end an order by itself. Neither changes the version, and once the order
is canceled or stopped, neither does anything.

- A **cut** lowers the confirmed quantity, with the event `:cut(from, to, reason)`. Work that's done
  stays counted. Your requests go on waiting, and a resize that's accepted afterward sets the
  quantity, even above the cut. Unsent and later changes are judged against the lowered quantity, so
  what you meant as a shrink may go out as an increase.
- A **stop** ends the order for good, with the event `:stopped(shortfall, reason)`. Every change
  that's under way then ends as too late, oldest first, and so does any that you ask for later.

The agreed total is the quantity that you placed, or your last resize that was accepted. The
`shortfall` is that total less what's done and what remains, and never less than 0. It follows later
progress and corrections, and is 0 once your cancellation is accepted.

**When you order the rest elsewhere, go by the `maximum`,** and not by the shortfall, since a resize
of yours may still be accepted. If an order of 1000 is cut to 600 while your resize to 900 is
unanswered, the shortfall is 400, but as many as 900 may still come.

## Limits
- Only the quantity can be amended.
- A newer change calls off an unsent cancellation, or a cancellation's second try, unless it's a
  resize that's too late when you ask for it. **One that only becomes too late afterward still calls
  it off,** and while a report is missing, no resize is too late yet. So if your resize ends as too
  late and you'd rather stop the order, cancel again.
- A resize that's too late leaves the order running, and doesn't stop an increase that's on its way.
- The maximum takes the reports so far as right, so a correction can pass it.
- A correction can reopen a finished order, though never a canceled or stopped one. A change that
  ended as too late isn't asked for again, even if the correction comes in the same call, so ask
  again yourself.
- A saved order that disagrees with its reports is refused, not mended. It carries no checksum.
- A report may be early by any amount, so a stray number leaves a gap. Until that's filled, each new
  report brings a `:missing`, and the performer is left to judge what's too late.

## What the performer has to do
- Number the order's reports from 1, in the order that things happened, and send one again if asked.
  They may arrive in any order, and any number of times.
- Report `:progress(amount)` for new work, not a running total. `:correction(number, amount)` replaces
  the amount of the progress report with that number.
- Answer each request with `:accepted(id)` or `:refused(id, reason)`, and answer a repeated one the
  same way. It may refuse one whose `based_on` isn't the id of the last request that it accepted (0
  at first).
- To lower the order by itself, report `:cut(total, reason)`, which in JSON is
  `{"cut":[600,"out of paper"]}`. The total includes the work that's done. One above the confirmed
  quantity is unusable.
- To end the order by itself, report `:stopped(reason)`, which is `{"stopped":"press broke"}`.
  Report the last progress first. From then on, refuse every request that it hasn't answered,
  including any that arrive later. Neither a cut nor a stop can be corrected.
- Stay within the confirmed order and its allowance, and treat a cancellation or a stop as final.
  Anything more, even by a correction, is counted and raises the maximum, and you get an `:overrun`
  event.

## What's proved
These hold for every order, including one that was read from JSON, and for any reports, even from a
performer that breaks the rules above.

**The order**
- The confirmed order changes only by a cut, a stop or an acceptance, and you're told each time.
- When an unanswered request is accepted, the order becomes just what it asked for. Nothing else
  changes the version or the agreed total.
- An answer that arrived before its request was made doesn't count. The request waits for its own.
- A cut or a stop never raises the order or its maximum, and never changes the work done.
- A stop ends any order that's still open, once the reports before it have arrived. From then on,
  nothing is sent, nothing remains, and each change that you ask for is too late.

**The figures**
- `done` is the sum of the progress reports up to the first that's missing, each at its last
  corrected amount, in whatever order they arrived. An amount that would take the sum past the
  largest Int is passed over.
- A repeated report changes nothing.
- `held_up_by()` is the first missing report if any later one has arrived, and otherwise none.
- Only a correction lowers `done`. Asking for a change never does, and nor does an answer.
- The work done never passes a maximum that you were given by more than the overruns that you're told
  of afterward. That holds until you ask for a total that, with the allowance, is above that maximum.
- On an open order, an overrun is exactly the rise in the work done beyond the confirmed quantity
  plus the allowance. On a canceled or stopped one, it's any rise. No call changes the allowance.
- Unless your cancellation was accepted, `done`, `remaining` and `shortfall` add up to the agreed
  total, or to `done` if that's more. Once it's accepted, the shortfall is 0.

**Your changes**
- Each request gets the next id, and builds on the version that's confirmed when it's made.
- Only the newest change that's under way is sent. It waits only behind an unanswered request.
- A resize that's too late when you ask for it never calls off a cancellation. It changes nothing,
  except that it replaces an unsent resize.
- Every change is either still under way, or you've been told just once how it ended, with the
  outcome in the table above.
- On an open order, a resize is called too late only if the work had passed its total.
- On an open order, an unsent cancellation never ends as too late while more work is allowed, or
  while the work is beyond what's allowed. A refusal ends a cancellation as too late only if the
  quantity was done. So **work may go on after a cancellation is too late**: the performer may have
  refused to stop its overs or an overrun, and a correction can reopen the order, even in the same
  call.
- An unsent resize that the work has passed, or an unsent cancellation with nothing to stop, is too
  late as soon as no report is known to be missing.
- A request that's refused after the work overtook it ends as too late, unless it's due a second
  try.
- A cancellation gets a second try if it's refused while an earlier resize is unanswered, or after
  that resize was accepted. The try goes out once the resize is answered. It's called off only if a
  newer change is waiting at the refusal or replaces it afterward, the performer stops, or the
  cancellation becomes too late. **The second try can still be refused,** and that's final.
- Once you cancel, at most two cancellations are sent before you cancel again.

**The calls**
- `ask` and `receive` return just the events that the exact rules in core/rulebook.stet call for,
  including `:missing` and `:unusable`.
- They always finish, and no call panics. But making a `Quantity`, a report number or a request id
  from a number that's out of range does panic, so check one from outside first.
- The checks on a saved order refuse none that this version could have saved. That its JSON text
  reads back, and that older saves do, is only tested.
- Every event reads back from its JSON text as the same event.

**Where the proofs stop.** They can't show that the performer's reports are true, or that you pass on
the requests and save the order and its events. A mistaken answer that arrives after its request was
made looks just like a real one. Nor can they show that a save is undamaged. The rules hold for the
order as it was read, and reading can't notice an edit that still adds up, such as:

- a different quantity, agreed total or allowance, or a lost allowance, which reads as 0
- `is_canceled` set to false
- an unsent change or an unanswered request that's been taken out
- a lost `premature` field, which can let an answer count although it arrived before its request

## What's checked at run time
- A `Quantity`, a report number or a request id from outside has to be in range.
- A saved order is refused unless `done` and each amount match a recount of its reports, its next
  report isn't among those that are waiting, a report accepted its confirmed version, its requests fit
  together, and any unsent change has a reason to wait. It has to be stopped just if its reports
  have a stop and it isn't canceled, and to record its agreed total just if they have a cut. A
  quantity below that total has to be one that a report cut it to.

## What's only tested
- That some outcome really reaches the maximum, against a search of all the outcomes.
- That the figures match a simulated performer's own, over links that lose, repeat and reorder
  messages, with and without cuts, stops and overs, and that every change ends once the links
  recover.
- That an order with an allowance has the same events and figures as one without, apart from its
  overruns, its maximum, what's possible and when an unsent cancellation is too late.
- That the JSON text of an order or a message reads back as it was written, and that it and an
  event's keep their form.
- That another project can save events beside an order, and that the example under "Restarts" loses
  none in simulated crashes and disk failures (test/importing.sh).
- That a saved order that has lost a field is refused. The exceptions are `unsent`, `premature` and
  `allowance`, which undamaged saves can lack too.
- That a save from before there were cuts, stops or allowances still reads, with a shortfall and an
  allowance of 0, and that an order with no allowance is saved as it was then.
- That another project can add the package, and that the examples above print what they say
  (test/importing.sh). That also checks the words for each kind of event and report, and samples
  those for outcomes and flaws.
- Speed: test/long_order.stet takes one order through 1.6 million reports, and saves and reads it
  twice, in about a second.
