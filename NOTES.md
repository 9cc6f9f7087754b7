# Notes

## Open questions
- Is it all right that an importer may have to run `stet accept` once? That's only one whose saved/
  folder records a type that holds an `Order`, as `is_saved = true` does. Stet can't compare two
  versions of the order's reader, so giving the agreed total one shape fails that importer's
  `stet check` until it confirms `Order:same`, the same of its own type, and
  `Amendments=SavedAmendments`. Its source and its saves need no change.

## Rules that must always hold
1. My order changes only when the performer confirms my change, cuts the order or stops it. A cut or
   a stop never raises my order or its maximum.
2. However my unanswered requests turn out, no more gets done than the maximum I was shown, unless I
   ask for more or I'm told that the performer overran.
3. Each progress report counts once, however often and in whatever order it arrives.
4. A cancellation, a shrink, a cut or a stop never erases work that was done.
5. Every request that I send builds on the last version that the performer accepted.
6. A change that I've replaced before it was sent is never sent.
7. I'm told, once, how each of my changes ended, including when it came too late.
8. My cancellation isn't given up too soon:
   - If it's my newest change, a refusal that comes while my resize is unanswered never ends it as
     refused.
   - While it's unsent and the order is open, it never ends as too late if more work is allowed, or
     if the work is beyond what's allowed.
   - A resize that's too late when I ask for it never calls it off.
9. One cancellation of mine leads to two requests at most.
10. Unless my cancellation was accepted, the work done, what remains and the shortfall add up to the
    agreed total, or to the work done if that's more.
11. Once the performer has stopped, nothing is sent and nothing remains.
12. On an open order, work within the allowance is never called an overrun, and any rise beyond it
    always is.
13. I can always tell whether a report is waiting behind a missing one.

## Other rules
- A finished order can still be increased.
- If a newer change is waiting when a cancellation's refusal has its turn, the cancellation ends
  there, even if that change then turns out to be too late. A newer change that has already ended
  by then doesn't stop the second try.
- Whether a resize was unanswered when a cancellation was refused goes by the reports' numbers, and
  not by when they arrived. If the resize is refused first, the cancellation's refusal is final.
- An unusable report uses up its number and has no other effect. That covers an answer to a request
  that hadn't been made when it arrived, an answer that contradicts an earlier one, and a correction
  of anything but an earlier progress report.
- Progress that would take the work done past the largest Int is reported as unusable, and counts as
  0 until it's corrected. A correction that would do so is unusable too, and the old amount stands.
- While a stop waits for a missing report, my changes are still sent.
- The changes that a stop ends come straight after its event, oldest first, before the events of any
  later report. An unsent one is too late even if an earlier report in the same call had cleared its
  way.
- Once the order is canceled or stopped, a cut or a stop only uses up its number.
