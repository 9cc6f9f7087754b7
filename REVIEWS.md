# Reviews

## 2027-01-07, after the allowance for overs (36a4b77)
**No bug was found.**

### What was tried
All of it went through a caller in another project, which added the package and could be released.

- A million random steps, against a separate model of the rules in README.md and NOTES.md. They mixed
  every kind of change and report with allowances, repeats, gaps, conflicts, premature answers, odd
  text, amounts near the largest Int, and restarts. Every event and figure matched.
- About 780,000 saves, made by five earlier versions. All read, with the same work done and maximum.
- A save cut short at each byte, and reports in malformed JSON, were refused. 180,000 saves with
  random edits caused no panic, either in reading or in the calls that followed.
- Orders of 100,000 and 400,000 reports: in order, reversed, interleaved, repeated, widely numbered,
  all corrections, and all refusals. The time grew in step with the size, and stayed under a second.

### For the owner to decide
Each of these was seen, and follows the written rules, but could hurt a user. The worst is first.

1. **A shrink that's too late can call off a cancellation, and the order grows.** On an order of 100,
   ask for 500 and cancel. Report 1 refuses the cancellation as "busy", and report 2 is progress of
   60. Ask for 50: the cancellation is replaced, and the 50 is too late. Report 3 accepts the 500, so
   440 remain and nothing is sent. Had the progress and the 50 come before the refusal, the
   cancellation would have been sent again. Should a change that's too late replace it?
2. **A stray report is acted on once the numbers reach it, and the real one is lost.** On an order of
   1000, a stop numbered 3 arrives by mistake, and then reports 1 and 2. The order stops for good,
   and the real report 3 fails with `Conflict`. README.md warns only of the gap. Should there be a
   way to withdraw a report that's waiting?
3. **Overs can't be called off.** On an order of 1000 with an allowance of 200, once 1000 are done a
   cancellation is too late and isn't sent, and 200 more can come with no event. The same goes for an
   order that was resized to 0. The ticket asks for this, but it may be costly with a large allowance.
4. **Some damaged saves read without warning.** Having no checksum is settled, but this is its cost:
   - With `is_canceled` set to false, a canceled order of 100 has 100 remaining.
   - With its unanswered resize to 5000 taken out, an order of 1000 shows a maximum of 1000.
   - Without `unsent`, a waiting shrink to 50 is never sent, and never ends.
   - Without `premature`, an acceptance that arrived before a cancellation was sent cancels the order.
   - An order of 1000 that was cut to 600 reads with its quantity put back to 1000, although the cut
     is still among its reports.
   - Without `allowance`, overs are overruns again. This one takes no damage, since the previous
     version drops the field if it reads and saves the order.
5. **A change can be "not needed" while a cut is waiting its turn.** On an order of 1000, report 2
   cuts to 600 and arrives first. Ask for 1000: it's not needed. Report 1 arrives, and the order is
   for 600. Should a known gap hold off "not needed", as it does "too late"?
6. **An overrun is never taken back.** On an order of 1000 with an allowance of 20, progress of 1030
   is corrected to 0 and then reported again. That's `overran by 10` twice, with no event between, so
   a caller that adds them up gets 20 for a run that's 10 over.
7. **Saving after each call, as README.md says to, gets slower as the order grows,** since a save
   holds every report. Encoding took 6 s in all for 20,000 reports, and 3 minutes for 100,000, whose
   last save was 2.5 MB. The calls themselves took under a second.
8. **A performer's reason is printed as it came.** A stop whose reason has a line break followed by
   `cancel: accepted` prints as two lines, and the second looks like an event of its own.

## 2027-01-07, a second look at the same code (8aec3e6)
**No bug was found.**

### What was tried
The review above checked the code against the written rules. This one looked at the performer's side,
and at the program around the package. It all went through a caller in another project.

- Every interleaving of up to three changes and four reports on an order of 2, with an allowance of 0
  and of 1 (2 million states), and 7 million states with more changes or more reports. The performer
  ignored `based_on`, refused at will, repeated its answers, corrected, cut and stopped. It could never
  pass the maximum, was never blamed for an overrun or a flaw, and no change was lost or stuck.
- JavaScript and WebAssembly builds, on 120,000 random steps with amounts around 2^53 and 2^63. Every
  event, figure and save was the same as in the native build, byte for byte.
- JSON as another program might write it: `30.0`, exponents, reordered, repeated and extra fields, two
  kinds of news in one report, nulls, half a surrogate pair, and a report quoted inside a reason. Each
  was read rightly or refused with a reason.
- Speed with the order inside a Map, a record or a shared type, with 200,000 conflicts or premature
  answers, with a reason of 40 MB, and in a development build. The time grew in step with the size.
- Restarts at awkward moments, an out-of-date save, and storing each public type.

### For the owner to decide
Each of these was seen. None breaks a written rule where the caller and the performer do their part,
but each could hurt a user. The worst is first, and the numbers go on from the list above.

9. **An out-of-date save can show an order as canceled while it's still running.** On an order of
   1000, ask for 5000 (request 1), and then go back to the save from before that, as a restored backup
   or a second writer would. Cancel, which is request 1 again. The performer's `:accepted(1)`, which is
   about the 5000, gives `cancel: accepted` and a maximum of 0. Taking in its first answer before you
   cancel doesn't help: that's unusable, id 1 is still used again, and the performer has to answer a
   repeated id the same way. Should README.md warn of this, or an answer name the change that it's for?
10. **A crash just after a save loses that call's events.** On an order of 1000, cancel, and receive
    report 1, which refuses that. Save, and restart before handling the events. Report 1 now brings
    none, and no call says how the cancellation ended, though NOTES.md's rule 7 says that you're told.
    Only requests can be had again. A caller can't save the events with the order except as text or
    in a type of its own, since a `Json` or `Bytes` record with an `Event` in it doesn't compile.
11. **A performer that's overrunning can't be told to stop.** On an order of 1000, report 1 is progress
    of 1500. A cancellation, a resize to 1000 and a resize to 0 are all too late, and nothing is sent.
    Report 2 is another 1500. This is like 3, but needs no allowance and has no bound. Should a
    cancellation go out anyway after an overrun?
12. **A gap can go quiet, and hide a stop.** On an order of 1000, report 2 is a stop and arrives first,
    which brings one `:missing(1)`. If asking again fails, or the program restarts, nothing says so
    again: a repeat of report 2 brings no event, 1000 remain, and no call tells this order from one
    with no gap. A busy order has the opposite trouble: 10,000 reports behind a gap bring 10,000
    `:missing(1)`, and README.md's example asks again for each.
13. **A report that can't be read holds up the order.** `{"number":2,"news":{"progress":-5}}` is
    refused as JSON, so it never becomes `:unusable`, and sending it again doesn't help. A stop
    numbered 3 waits behind it. Passing in `:progress(0)` as report 2 frees the order, but README.md
    doesn't say so.
14. **A cut can't cap an increase that's on its way.** On an order of 1000, ask for 5000. Report 1
    cuts to 2000, and report 2 accepts the 5000. The cut is unusable, 5000 remain and the shortfall is
    0. NOTES.md says so, but the performer's list in README.md doesn't say to cut after accepting.
15. **An `Order` can't go in a row of Stet's store, or in a `Bytes` record.** Neither compiles, though
    README.md promises only JSON. A server has to keep the text, and decode and recount the whole
    order for each report, which adds to 7.
16. **Two outcomes can mislead.**
    - On an order of 100, ask for 500 and cancel. Report 1 refuses the cancellation as "busy". Ask
      for 200: the event reads `cancel: replaced before it was sent`, though it was sent and refused.
    - On an order of 1000 with an allowance of 20, ask for 1010. Report 1 is progress of 1015, and
      report 2 accepts. That's `:overshot(5)`, "5 too many", for an increase and for work within the
      allowance. README.md's table gives that outcome only for a shrink.
