# Reviews

## 2027-01-07, after the allowance for overs (36a4b77)
**No bug was found.**

### What was tried
All of it went through a caller in another project, which added the package and could be released.

- A million random steps, against a separate model of the rules in README.md and NOTES.md. They mixed
  every kind of change and report with allowances, repeats, gaps, conflicts, premature answers, odd
  text, amounts near the largest Int, and restarts. Every event and figure matched.
- About 780,000 saves, made by five earlier versions. All read, with the same work done and maximum.
- A save cut short at each byte, and reports in malformed JSON, were refused. 180,000 saves with
  random edits caused no panic, either in reading or in the calls that followed.
- Orders of 100,000 and 400,000 reports: in order, reversed, interleaved, repeated, widely numbered,
  all corrections, and all refusals. The time grew in step with the size, and stayed under a second.

### For the owner to decide
Each of these was seen, and follows the written rules, but could hurt a user. The worst is first.

1. **A shrink that's too late can call off a cancellation, and the order grows.** On an order of 100,
   ask for 500 and cancel. Report 1 refuses the cancellation as "busy", and report 2 is progress of
   60. Ask for 50: the cancellation is replaced, and the 50 is too late. Report 3 accepts the 500, so
   440 remain and nothing is sent. Had the progress and the 50 come before the refusal, the
   cancellation would have been sent again. Should a change that's too late replace it?
2. **A stray report is acted on once the numbers reach it, and the real one is lost.** On an order of
   1000, a stop numbered 3 arrives by mistake, and then reports 1 and 2. The order stops for good,
   and the real report 3 fails with `Conflict`. README.md warns only of the gap. Should there be a
   way to withdraw a report that's waiting?
3. **Overs can't be called off.** On an order of 1000 with an allowance of 200, once 1000 are done a
   cancellation is too late and isn't sent, and 200 more can come with no event. The same goes for an
   order that was resized to 0. The ticket asks for this, but it may be costly with a large allowance.
4. **Some damaged saves read without warning.** Having no checksum is settled, but this is its cost:
   - With `is_canceled` set to false, a canceled order of 100 has 100 remaining.
   - With its unanswered resize to 5000 taken out, an order of 1000 shows a maximum of 1000.
   - Without `unsent`, a waiting shrink to 50 is never sent, and never ends.
   - Without `premature`, an acceptance that arrived before a cancellation was sent cancels the order.
   - An order of 1000 that was cut to 600 reads with its quantity put back to 1000, although the cut
     is still among its reports.
   - Without `allowance`, overs are overruns again. This one takes no damage, since the previous
     version drops the field if it reads and saves the order.
5. **A change can be "not needed" while a cut is waiting its turn.** On an order of 1000, report 2
   cuts to 600 and arrives first. Ask for 1000: it's not needed. Report 1 arrives, and the order is
   for 600. Should a known gap hold off "not needed", as it does "too late"?
6. **An overrun is never taken back.** On an order of 1000 with an allowance of 20, progress of 1030
   is corrected to 0 and then reported again. That's `overran by 10` twice, with no event between, so
   a caller that adds them up gets 20 for a run that's 10 over.
7. **Saving after each call, as README.md says to, gets slower as the order grows,** since a save
   holds every report. Encoding took 6 s in all for 20,000 reports, and 3 minutes for 100,000, whose
   last save was 2.5 MB. The calls themselves took under a second.
8. **A performer's reason is printed as it came.** A stop whose reason has a line break followed by
   `cancel: accepted` prints as two lines, and the second looks like an event of its own.
