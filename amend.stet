// Tracks an order that someone else is carrying out, while changes to it race against its progress.
// claims.stet spells out the calls' claims, under the rules of NOTES.md that they hold.

pub module

must not panic

part claims, core/saving/order
part proofs/stages
part proofs/agreement
part proofs/changes
part proofs/cuts_and_stops
part proofs/second_tries
part proofs/work

import json { Json }
import ./core/amendments { Amendments, SavedAmendments }
import ./core/events as told
import ./core/inbox { Inbox }
import ./core/messages
import ./core/promises
import ./core/rulebook { Books }
import ./core/tally { Tally, work_in }

pub type Quantity = messages.Quantity
pub type ReportNumber = messages.ReportNumber
pub type RequestId = messages.RequestId
pub type Version = messages.Version
pub type Change = messages.Change
pub type Request = messages.Request
pub type News = messages.News
pub type Report = messages.Report
pub type Event = told.Event
pub type Outcome = told.Outcome
pub type Flaw = told.Flaw
pub type Confirmed = amendments.Confirmed
pub type Conflict = inbox.Conflict

pub data Figures {
  // The work that's been reported, after corrections.
  done: Quantity,
  // What's left of the order as it's confirmed.
  remaining: Quantity,
  // The most that could still be done, overs included, however the changes under way turn out.
  possible: Quantity,
  // The most that could be done in all, which is `done + possible`.
  maximum: Quantity,
  // How much of the agreed total is neither done nor remaining. It's 0 once the order is canceled.
  shortfall: Quantity = 0,
}

pub type Order { amendments: Amendments, inbox: Inbox, tally: Tally }
  // The work done is just what the reports add up to.
  claim @tally.matches(@inbox.taken)

  // A report waits only while an earlier one is missing.
  claim not @inbox.held.has(@inbox.next_number())

  // No report is lying in wait for a request that has yet to be made.
  claim @inbox.has_marked(@amendments.requests_made())

  // The performer has accepted the version that's confirmed.
  claim @amendments.confirmed.version == 0
    or @inbox.taken.has(:accepted(@amendments.confirmed.version))

  // The order is cut or stopped only as the reports say.
  claim promises.is_on_record(@amendments.confirmed, @amendments.agreed, @inbox.taken)

  // A change waits only behind an unanswered request, and only until it's known to be too late.
  claim if @amendments.unsent is some(change) {
    not @amendments.unanswered.is_empty()
      and (change is :resize(_) or @amendments.is_canceling() or @amendments.is_second_try)
      and (@inbox.has_gap()
        or not promises.is_too_late_to_send(
          change, @amendments.confirmed.quantity, @amendments.allowance, @amendments.unanswered,
          @tally.done,
        ))
  }

pub Order is Equal

// Starts to track an order that the performer has agreed to, with an allowance for overs.
pub fn Order.new(quantity: Quantity, allowance: Quantity = 0) -> Order {
  claim result.confirmed() == Confirmed { version: 0, quantity }
  claim result.agreed_total() == quantity and result.allowance() == allowance
  claim result.unanswered().is_empty() and result.unsent() is none
  claim every number: ReportNumber { result.inbox.heard(number) is none }

  Order { amendments: Amendments.new(quantity, allowance), inbox: Inbox.new(), tally: Tally.new() }
}

pub fn Order.figures(self) -> Figures {
  claim result.done == work_in(@inbox.taken)
  claim maximum_covers_all(self, result) and maximum_is_tight(self, result)
  claim figures_add_up(self, result)
  claim stop_leaves_nothing(self, result)

  done = @tally.done
  maximum = @amendments.maximum(done)
  Figures {
    done,
    remaining: @amendments.total_without_overs(done) - done,
    possible: maximum - done,
    maximum,
    shortfall: @amendments.shortfall(done),
  }
}

pub fn Order.confirmed(self) -> Confirmed { @amendments.confirmed }

// How many units the performer may make beyond the confirmed quantity, while the order is open.
pub fn Order.allowance(self) -> Quantity { @amendments.allowance }

// The requests to send again after a timeout or a restart, oldest first.
pub fn Order.unanswered(self) -> [Request] { @amendments.unanswered }

// The change that's waiting for an earlier one to be answered.
pub fn Order.unsent(self) -> Change? { @amendments.unsent }

// The first report that hasn't arrived. The figures cover all the reports before it.
pub fn Order.next_report(self) -> ReportNumber {
  claim @inbox.heard(result) is none
  claim every number in 1..result { @inbox.heard(number) is not none }

  @inbox.next_number()
}

// The missing report that later ones are waiting for, to ask for again after a timeout or a
// restart.
pub fn Order.held_up_by(self) -> ReportNumber? {
  claim tells_of_gap(self, result)

  if @inbox.has_gap() { @inbox.next_number() } else { none }
}

// Asks for a change, in place of any that hasn't been sent yet. But a resize that's already too
// late leaves an unsent cancellation as it is.
pub fn Order.ask(edit self, change: Change) -> List<Event> {
  claim terminates
  claim ask_follows_rulebook(old self, self, change, result)
  claim ask_confirms_nothing(old self, self)
  claim ask_keeps_maximum(old self, self, change)
  claim ask_keeps_work(old self, self)
  claim ask_sends_newest(old self, self, change, result)
  claim ask_sends_at_once(old self, self, change, result)
  claim ask_loses_no_change(old self, self, change, result)
  claim ask_ends_rightly(self, change, result)
  claim ask_ends_late_shrink(old self, change, result)
  claim ask_keeps_cancellation(old self, self, change, result)
  claim ask_counts_tries(old self, self, change, result)
  claim ask_respects_stop(self, change, result)

  var events = List<Event>()
  @amendments.queue(change, @tally.done, @inbox.has_gap(), edit events)
  @amendments.advance(@tally.done, @inbox.has_gap(), edit events)
  events
}

// Takes in a report. A repeat does nothing, and one that's early waits for those before it.
pub fn Order.receive(edit self, report: Report) -> List<Event> fails Conflict {
  claim terminates

  // Only the first copy of a report has any effect.
  spec known = (old @inbox).heard(report.number)
  claim fails == (known is some(news) and news != report.news)
  claim if known is not none { identical(self, old self) and (fails or result.is_empty()) }
  claim if succeeds and known is none { receive_follows_rulebook(old self, self, result) }

  claim if succeeds { receive_agrees_by_acceptance(old self, self, result) }
  claim if succeeds { receive_cuts_as_reported(old self, self, result) }
  claim if succeeds { receive_marks_premature(old self, self, report) }
  claim if succeeds { receive_settles_by_answer(old self, self, report) }
  claim if succeeds { receive_keeps_maximum(old self, self, result) }
  claim if succeeds { receive_keeps_reports(old self, self, report) }
  claim if succeeds { receive_keeps_work(old self, self) }
  claim if succeeds { receive_sends_newest(old self, self, result) }
  claim if succeeds { receive_loses_no_change(old self, self, result) }
  claim if succeeds { receive_ends_rightly(old self, self, result) }
  claim if succeeds { receive_keeps_cancellation(old self, self, result) }
  claim if succeeds { receive_insists(old self, self, result) }
  claim if succeeds { receive_counts_tries(old self, self, result) }
  claim if succeeds { receive_respects_stop(self, result) }
  claim if succeeds { receive_tells_of_overrun(old self, self, result) }

  if not @inbox.add(report, @amendments.requests_made()) { return [] }
  var events = apply_ready(edit @amendments, edit @inbox, edit @tally)
  if @inbox.has_gap() { events.push(:missing(@inbox.next_number())) }
  @amendments.advance(@tally.done, @inbox.has_gap(), edit events)

  // The first step restores the order's own claims, which the second needs.
  proof stages_keep_promises(
    (old self).books([]),
    @inbox.taken,
    old @inbox.taken.size,
    @inbox.premature,
  )
  proof receive_keeps_promises(old self, self, report, events)
  events
}

// Takes each report whose turn has come. This and `apply` take the order's parts, since the order's
// own claims don't hold between two reports.
fn apply_ready(edit amendments: Amendments, edit inbox: Inbox, edit tally: Tally) -> List<Event> {
  proved require tally.matches(inbox.taken)

  claim terminates

  // Reports only move from waiting to taken.
  claim inbox.taken.starts_with(old inbox.taken) and not inbox.held.has(inbox.next_number())
  claim identical(inbox.premature, old inbox.premature)
  claim every number: ReportNumber { inbox.heard(number) == (old inbox).heard(number) }
  claim every number, news in inbox.held { (old inbox).held.get(number) == news }

  spec start = (old amendments).books([])
  spec counted = old inbox.taken.size
  claim amendments.books(result) == start.after_reports(inbox.taken, counted, inbox.premature)
  claim tally.matches(inbox.taken)

  var events = List<Event>()
  while inbox.take_next() is some(next) {
    decreases inbox.held.size
    invariant counted <= inbox.taken.size
    invariant amendments.books(events) == start.after_reports(inbox.taken, counted, inbox.premature)
    invariant tally.matches(inbox.taken)

    spec earlier = inbox.taken[..next.number - 1]
    is_premature = inbox.premature.has(next.number)

    // This step saves a long search, which each importer would have to repeat.
    prove start.after_reports(inbox.taken, counted, inbox.premature)
      == amendments.books(events).after_report(next, earlier, is_premature)
    apply(next, is_premature, proof_only(earlier), edit amendments, edit tally, edit events)
  }

  events
}

// Takes one report. Without `inline`, a call of `receive` takes about a tenth more instructions.
inline fn apply(
  report: Report,
  is_premature: Bool,
  earlier: ProofOnly<List<News>>,
  edit amendments: Amendments,
  edit tally: Tally,
  edit events: List<Event>,
) {
  proved require report.number == earlier.size + 1
  proved require tally.matches(earlier)

  claim tally.matches(earlier + [report.news])
  claim amendments.books(events)
    == (old amendments).books(old events).after_report(report, earlier, is_premature)

  limit = amendments.total_with_overs(tally.done)
  match report.news {
    :progress(amount) => tally.count(report.number, amount)
    :correction(number, amount) => tally.correct(number, amount)
    :accepted(_) | :refused(_, _) if is_premature => fail Flaw.no_such_request
    :accepted(id) => amendments.accept(id, tally.done, edit events)
    :refused(id, reason) => amendments.refuse(id, reason, tally.done, edit events)
    :cut(total, reason) => amendments.cut(total, reason, edit events)
    :stopped(reason) => amendments.stop(reason, tally.done, edit events)
  } catch flaw {
    events.push(:unusable(report, flaw))
  }

  if tally.done > limit { events.push(:overrun(tally.done - limit)) }
}
