# Notes

## Open questions
None.

## Rules that must always hold
1. My order changes only when the performer confirms my change, cuts the order or stops it. A cut or
   a stop never raises my order or its maximum.
2. However my unanswered requests turn out, no more gets done than the maximum I was shown, unless I
   ask for more or I'm told that the performer overran.
3. Each progress report counts once, however often and in whatever order it arrives.
4. A cancellation, a shrink, a cut or a stop never erases work that was done.
5. Every request that I send builds on the last version that the performer accepted.
6. A change that I've replaced before it was sent is never sent.
7. I'm told, once, how each of my changes ended, including when it came too late.
8. My cancellation isn't given up too soon:
   - If it's my newest change, a refusal that comes while my resize is unanswered never ends it as
     refused.
   - While it's unsent and the order is open, it never ends as too late if more work is allowed, or
     if the work is beyond what's allowed.
   - A resize that's too late when I ask for it never calls it off.
9. One cancellation of mine leads to two requests at most.
10. Unless my cancellation was accepted, the work done, what remains and the shortfall add up to the
    agreed total, or to the work done if that's more.
11. Once the performer has stopped, nothing is sent and nothing remains.
12. On an open order, work within the allowance is never called an overrun, and any rise beyond it
    always is.
13. I can always tell whether a report is waiting behind a missing one.

## Other rules
- A report that's early changes no figure until those before it have arrived.
- While a report is known to be missing, a change that looks too late for the work done is kept or
  sent anyway, since the missing report may be a correction.
- A shrink to exactly the work done isn't too late, and a finished order can still be increased.
- A change that's too late still replaces an unsent resize.
- The maximum includes an increase that hasn't been sent yet.
- While the order is open, the maximum and what's possible include the allowance, on top of each
  quantity that the order could end up with. Overs bring no event, so rule 2 would fail otherwise.
  For that rule, a resize asks for its total plus the allowance.
- A refusal that ends a request is reported as too late, whatever reason it gives, if the work had
  overtaken the request by then. For a cancellation, that means that the work had reached the
  confirmed quantity and the total of any unanswered resize, without the allowance.
- If a newer change is waiting when a cancellation's refusal has its turn, the cancellation ends
  there, even if that change then turns out to be too late. A newer change that has already ended
  by then doesn't stop the second try.
- Whether a resize was unanswered when a cancellation was refused goes by the reports' numbers, and
  not by when they arrived. If the resize is refused first, the cancellation's refusal is final.
- An accepted cancellation ends an unanswered resize as too late.
- A resize or a second cancellation that's asked for during a cancellation waits for its answer,
  unless it becomes too late or the performer stops first.
- A report that makes no sense uses up its number and has no other effect. That covers an answer to
  no request, an answer that contradicts an earlier one, and a correction of anything but an earlier
  progress report.
- An answer that arrives before its request is made is an answer to no request, even if a request has
  been given that id by the time the answer has its turn.
- Progress that would take the work done past the largest Int is reported as unusable, and counts as
  0 until it's corrected. A correction that would do so is unusable too, and the old amount stands.
- A stop counts from its turn. While it waits for a missing report, my changes are still sent.
- The changes that a stop ends come straight after its event, before the events of any later report.
  An unsent one is too late even if an earlier report in the same call had cleared its way.
- A cut is compared with the confirmed quantity alone. One above that is unusable, even if it's
  within the agreed total, the work done or an unanswered increase.
- A change that isn't accepted leaves the shortfall as it is. That includes a resize to just what
  the order was cut to, which isn't needed, and a cancellation that a cut has made too late.
