# Notes

## Open questions
- **Should a shrink that's too late stop the order?** If you ask for 50 of 100 when 60 are done, the
  package says so and leaves the order at 100. It doesn't guess that you'd rather cancel, since a
  cancellation can't be undone. If an increase to 500 was on its way, the order can still go to 500.
- **Should a newer change call off a cancellation's second try?** Say you ask for 150, cancel, and
  then ask for 120, and the cancellation is refused for naming the old version. Here the 120 is sent,
  since a cancellation can't be undone. The alternative is to cancel again, and drop the 120.
- **Should the maximum allow for corrections?** A performer could correct a report by any amount, so
  no figure could. The maximum takes the reports so far as right. Work beyond the confirmed order is
  still counted, and is announced as an overrun.
- **Does a correction reopen a finished order?** Here it does: if 100 of 100 is corrected to 90, then
  10 remain, even if a cancellation was too late in between. It never reopens a canceled order.
  One call can even say that a refused change was too late, and take in the correction that means it
  no longer would be. Either way you have to ask again. The alternative is to ask again for you.
- **Can an amendment change more than the quantity?** SPEC.md speaks only of quantities, so a change
  is a new total or a cancellation.
- **Should a saved order that disagrees with its own reports be mended?** Here it's refused, since
  nothing says which part is the damaged one.
- **Should a saved order carry a checksum?** Here it doesn't. One that has lost its `unsent` field
  can still read, as an order with no change waiting.
- **Should there be a limit on how early a report can be?** Here there's none. One stray report
  numbered 9,999,999 leaves a gap for the rest of the order's life, so each later report brings a
  `:missing`, and the performer is left to judge what's too late.

## Rules that must always hold
1. My order changes only when the performer confirms the change.
2. However my unanswered requests turn out, no more gets done than the maximum I was shown, unless I
   ask for more or I'm told that the performer overran.
3. Each progress report counts once, however often and in whatever order it arrives.
4. Canceling or shrinking never erases work that was done.
5. Every request that I send builds on the last version that the performer accepted.
6. A change that I've replaced before it was sent is never sent.
7. I'm told, once, how each of my changes ended, including when it came too late.
8. If my newest change is a cancellation, a refusal that comes while my resize is unanswered never
   ends it as refused.
9. One cancellation of mine leads to two requests at most.

## Other rules
- A report that's early changes no figure until those before it have arrived.
- While a report is known to be missing, a change that looks too late for the work done is kept or
  sent anyway, since the missing report may be a correction.
- A shrink to exactly the work done isn't too late, and a finished order can still be increased.
- A change that's too late still replaces an unsent one.
- The maximum includes an increase that hasn't been sent yet.
- A refusal that ends a request is reported as too late, whatever reason it gives, if the work had
  overtaken the request by then.
- If a newer change is waiting when a cancellation's refusal has its turn, the cancellation ends
  there, even if that change then turns out to be too late. A newer change that has already ended
  by then doesn't stop the second try.
- Whether a resize was unanswered when a cancellation was refused goes by the reports' numbers, and
  not by when they arrived. If the resize is refused first, the cancellation's refusal is final.
- An accepted cancellation ends an unanswered resize as too late.
- A resize or a second cancellation that's asked for during a cancellation waits for its answer,
  unless the work overtakes it first.
- A report that makes no sense uses up its number and has no other effect. That covers an answer to
  no request, an answer that contradicts an earlier one, and a correction of anything but an earlier
  progress report.
- An answer that arrives before its request is made is an answer to no request, even if a request has
  been given that id by the time the answer has its turn.
- Progress that would take the work done past the largest Int is reported as unusable, and counts as
  0 until it's corrected. A correction that would do so is unusable too, and the old amount stands.
