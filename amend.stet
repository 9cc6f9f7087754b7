// Tracks an order that someone else is carrying out, while changes to it race against its progress.

pub module

must not panic

part core/saving/order
part proofs/between_reports, proofs/cuts_and_stops, proofs/insisting, proofs/overs, proofs/two_tries

import json { Json }
import ./core/amendments { Amendments, SavedAmendments }
import ./core/events as told
import ./core/inbox { Inbox }
import ./core/messages
import ./core/promises
import ./core/rulebook { Books }
import ./core/tally { Tally, work_in }

pub type Quantity = messages.Quantity
pub type ReportNumber = messages.ReportNumber
pub type RequestId = messages.RequestId
pub type Version = messages.Version
pub type Change = messages.Change
pub type Request = messages.Request
pub type News = messages.News
pub type Report = messages.Report
pub type Event = told.Event
pub type Outcome = told.Outcome
pub type Flaw = told.Flaw
pub type Confirmed = amendments.Confirmed
pub type Conflict = inbox.Conflict

pub data Figures {
  // The work that's been reported, after corrections.
  done: Quantity,
  // What's left of the order as it's confirmed.
  remaining: Quantity,
  // The most that could still be done, overs included, however the changes under way turn out.
  possible: Quantity,
  // The most that could be done in all, which is `done + possible`.
  maximum: Quantity,
  // How much of the agreed total is neither done nor remaining. It's 0 once the order is canceled.
  shortfall: Quantity = 0,
}

pub type Order { amendments: Amendments, inbox: Inbox, tally: Tally }
  // The work done is just what the reports add up to.
  claim @tally.matches(@inbox.taken)

  // A report waits only while an earlier one is missing.
  claim not @inbox.held.has(@inbox.next_number())

  // No report is lying in wait for a request that has yet to be made.
  claim @inbox.has_marked(@amendments.requests_made())

  // The performer has accepted the version that's confirmed.
  claim @amendments.confirmed.version == 0
    or @inbox.taken.has(:accepted(@amendments.confirmed.version))

  // The order is cut or stopped only as the reports say.
  claim promises.is_on_record(@amendments.confirmed, @amendments.agreed, @inbox.taken)

  // A change waits only behind an unanswered request, and only until it's known to be too late.
  claim if @amendments.unsent is some(change) {
    not @amendments.unanswered.is_empty()
      and (change is :resize(_) or @amendments.is_canceling() or @amendments.is_second_try)
      and (@inbox.has_gap()
        or not promises.is_too_late_to_send(
          change, @amendments.confirmed.quantity, @amendments.allowance, @amendments.unanswered,
          @tally.done,
        ))
  }

pub Order is Equal

// It makes no difference to the count in what order the reports arrived, or how often.
pub proof fn arrival_is_ignored(a: Order, b: Order) {
  require every number: ReportNumber { a.inbox.heard(number) == b.inbox.heard(number) }

  claim a.next_report() == b.next_report() and a.figures().done == b.figures().done
}

// Starts to track an order that the performer has agreed to, with an allowance for overs.
pub fn Order.new(quantity: Quantity, allowance: Quantity = 0) -> Order {
  claim result.confirmed() == Confirmed { version: 0, quantity }
  claim result.agreed_total() == quantity and result.allowance() == allowance
  claim result.unanswered().is_empty() and result.unsent() is none
  claim every number: ReportNumber { result.inbox.heard(number) is none }

  Order { amendments: Amendments.new(quantity, allowance), inbox: Inbox.new(), tally: Tally.new() }
}

pub fn Order.figures(self) -> Figures {
  claim result.done == work_in(@inbox.taken)
  claim result.done + result.possible == result.maximum and result.remaining <= result.possible
  claim result.remaining
    == if @has_ended() { 0 } else { max(@confirmed().quantity - result.done, 0) }

  // All of the agreed total is accounted for, until the customer gives up the rest.
  claim if @confirmed().is_canceled {
    result.shortfall == 0
  } else {
    result.done + result.remaining + result.shortfall == max(@agreed_total(), result.done)
  }

  claim if @confirmed().is_stopped {
    result.possible == 0 and @unanswered().is_empty() and @unsent() is none
  }

  // The maximum covers the order and every total that's been asked for, each with its overs.
  claim if not @has_ended() { @with_overs(@confirmed().quantity) <= result.maximum }
  claim every request in @unanswered() {
    if request.change is :resize(total) { @with_overs(total) <= result.maximum }
  }

  claim if @unsent() is some(:resize(total)) { @with_overs(total) <= result.maximum }

  // It's no higher than it has to be.
  claim result.possible == 0
    or (not @has_ended() and @with_overs(@confirmed().quantity) == result.maximum)
    or (@unsent() is some(:resize(total)) and @with_overs(total) == result.maximum)
    or any request in @unanswered() {
      request.change is :resize(total) and @with_overs(total) == result.maximum
    }

  done = @tally.done
  maximum = @amendments.maximum(done)
  Figures {
    done,
    remaining: @amendments.total_without_overs(done) - done,
    possible: maximum - done,
    maximum,
    shortfall: @amendments.shortfall(done),
  }
}

pub fn Order.confirmed(self) -> Confirmed { @amendments.confirmed }

// How many units the performer may make beyond the confirmed quantity, while the order is open.
pub fn Order.allowance(self) -> Quantity { @amendments.allowance }

// The requests to send again after a timeout or a restart, oldest first.
pub fn Order.unanswered(self) -> [Request] { @amendments.unanswered }

// The change that's waiting for an earlier one to be answered.
pub fn Order.unsent(self) -> Change? { @amendments.unsent }

// The first report that hasn't arrived. The figures cover all the reports before it.
pub fn Order.next_report(self) -> ReportNumber {
  claim @inbox.heard(result) is none
  claim every number in 1..result { @inbox.heard(number) is not none }

  @inbox.next_number()
}

// The missing report that later ones are waiting for, to ask for again after a timeout or a
// restart.
pub fn Order.held_up_by(self) -> ReportNumber? {
  claim result is none or result == @next_report()

  // It's none just if no report has arrived beyond the first that's missing.
  claim (result is none)
    == every number: ReportNumber { number < @next_report() or @inbox.heard(number) is none }

  if @inbox.has_gap() { @inbox.next_number() } else { none }
}

// Asks for a change, in place of any that hasn't been sent yet. But a resize that's already too
// late leaves an unsent cancellation as it is.
pub fn Order.ask(edit self, change: Change) -> List<Event> {
  claim terminates

  // It sends just the requests, and gives just the outcomes, that core/rulebook.stet calls for.
  spec done = (old self).figures().done
  spec has_gap = (old @inbox).held.size > 0
  claim @books(result)
    == (old self).books([]).after_asking(change, done, has_gap).at_rest(done, has_gap)

  // Asking changes nothing that's confirmed or done.
  claim @confirmed() == (old self).confirmed() and @agreed_total() == (old self).agreed_total()
  claim identical(@tally, old @tally) and identical(@inbox, old @inbox)
  claim @allowance() == (old self).allowance()

  claim @figures().maximum <= (old self).figures().maximum
    or (change is :resize(total) and @with_overs(total) == @figures().maximum)

  claim every id: RequestId {
    if (old self).is_unsettled(id) { @is_unsettled(id) }
  }

  // Only the newest change is sent or kept to send, unless it's too late to replace a cancellation.
  claim @unsent() is none
    or @unsent() == change
    or (@unsent() == :cancel
      and (old self).unsent() == :cancel
      and result == [:ended(change, :too_late)])
  claim every event in result {
    if event is :send(request) {
      request.change == change and request.based_on == @confirmed().version
    }
  }

  claim if @confirmed().is_stopped { result == [:ended(change, :too_late)] }

  // With nothing in its way, a change that would make a difference goes out at once.
  spec before = (old self).figures()
  spec makes_sense = match change {
    :resize(total) => total >= before.done and total != (old self).confirmed().quantity
    :cancel => not (old self).has_nothing_to_stop()
  }

  claim if makes_sense and (old self).unanswered().is_empty() and not @has_ended() {
    result.last() is some(:send(_))
  }

  // Nobody is told to give up on a change that could still make a difference.
  claim if result.has(:ended(change, :too_late)) {
    match change {
      :resize(total) => total < @figures().done or @has_ended()
      :cancel => @has_nothing_to_stop()
    }
  }

  claim if result.has(:ended(change, :unneeded)) {
    @unanswered().is_empty() and match change {
      :resize(total) => @confirmed().quantity == total
      :cancel => @confirmed().is_canceled
    }
  }

  // A shrink that the work has passed ends at once, unless a missing report could correct that.
  claim if change is :resize(total) and total < before.done and @inbox.held.is_empty() {
    result.last() == :ended(change, :too_late)
  }

  // A resize that's too late takes away nothing but an unsent resize, so no cancellation is lost.
  claim if change is :resize(_)
      and result.has(:ended(change, :too_late))
      and (old self).unsent() is not some(:resize(_)) {
    result == [:ended(change, :too_late)] and identical(self, old self)
  }

  // The change is either under way or has ended, and no other is lost or ends twice.
  claim every other: Change {
    @amendments.accounts_for(other, result)
      == (old @amendments).accounts_for(other, []) + if other == change { 1 } else { 0 }
  }

  // A cancellation starts with two tries, and a resize adds none.
  claim promises.cancellations_in(result) + @tries_left()
    <= if change is :cancel { 2 } else { (old self).tries_left() }

  var events = List<Event>()
  @amendments.queue(change, @tally.done, @inbox.has_gap(), edit events)
  @amendments.advance(@tally.done, @inbox.has_gap(), edit events)
  events
}

// Takes in a report. A repeat does nothing, and one that's early waits for those before it.
pub fn Order.receive(edit self, report: Report) -> List<Event> fails Conflict {
  claim terminates

  // Each report is kept under its own number, and only the first copy has any effect.
  spec known = (old @inbox).heard(report.number)
  claim fails == (known is some(news) and news != report.news)
  claim if known is not none { identical(self, old self) and (fails or result.is_empty()) }
  claim if succeeds { @inbox.heard(report.number) == report.news }
  claim every other: ReportNumber {
    other == report.number or @inbox.heard(other) == (old @inbox).heard(other)
  }

  // An answer is premature only if its request hadn't been made when it first arrived.
  claim every number: ReportNumber {
    @inbox.premature.has(number)
      == if number == report.number and known is none {
        report.news is :accepted(id) | :refused(id, _) and id > (old self).requests_made()
      } else {
        (old @inbox).premature.has(number)
      }
  }

  // It takes the reports that are ready one at a time, as core/rulebook.stet says. That settles
  // just what's confirmed, what's sent, how each change ends and how large each overrun is.
  spec start = (old self).books([])
  spec counted = old @inbox.taken.size
  claim if succeeds and known is none {
    has_gap = @inbox.held.size > 0
    @books(result)
      == start.after_reports(@inbox.taken, counted, @inbox.premature)
        .asking_for(@next_report(), has_gap)
        .at_rest(@figures().done, has_gap)
  }

  // Only a correction can lower the work done.
  claim @tally.done >= old @tally.done or promises.has_correction(@inbox.taken[counted..])

  claim if succeeds {
    @figures().maximum <= (old self).figures().maximum + overrun_in(result)
  }

  // Work within the allowance is never called an overrun, and any rise beyond it always is.
  claim @allowance() == (old self).allowance()
  claim if succeeds and promises.is_one_run(@inbox.taken[counted..]) {
    overrun_in(result)
      == promises.rise_beyond(start.confirmed, @allowance(), old @tally.done, @figures().done)
  }

  // What's agreed changes only by an acceptance, and the caller is told the truth about it.
  spec before = promises.as_agreed(start.confirmed, start.agreed)
  claim promises.is_agreed(
    before,
    promises.as_agreed(@confirmed(), @amendments.agreed),
    start.unanswered,
    @inbox.taken[counted..],
  )
  claim if succeeds {
    promises.tells_of_acceptances(
      before,
      promises.as_agreed(@confirmed(), @amendments.agreed),
      result,
    )
  }

  // Only a cut or a stop changes anything else that's confirmed, and the caller hears of that too.
  claim promises.is_agreed_or_cut(
    start.confirmed,
    @confirmed(),
    start.unanswered,
    @inbox.taken[counted..],
  )
  claim if succeeds {
    promises.tells_of_cuts_and_stops(start.confirmed, @confirmed(), result)
  }

  // Neither raises the order or its maximum, or erases work.
  claim if promises.only_cuts_or_stops(@inbox.taken[counted..]) {
    @confirmed().quantity <= start.confirmed.quantity
      and @figures().maximum <= (old self).figures().maximum
      and @figures().done == (old self).figures().done
  }

  claim if succeeds and @confirmed().is_stopped { promises.sends_nothing(result) }

  // A request is settled only by an answer to it, which is this report or one that was waiting.
  claim every id: RequestId {
    if not promises.answers(report.news, id) and not (old self).is_holding_answer(id) {
      not @is_holding_answer(id) and (@is_unsettled(id) or not (old self).is_unsettled(id))
    }
  }

  // A change that's called too late really is, unless a correction has since taken work back.
  claim if succeeds and not promises.has_correction(@inbox.taken[counted..]) {
    promises.is_right_about_lateness(@confirmed(), @tally.done, result)
  }

  // An unsent cancellation is kept or sent for as long as there's anything to stop.
  claim if succeeds and start.unsent == :cancel {
    @unsent() == :cancel or promises.cancellations_in(result) == 1 or @has_nothing_to_stop()
  }

  // One that named an old version isn't given up either, unless a newer change is there to take its
  // place.
  claim if succeeds
      and start.unsent is none
      and start.unanswered.any(request => request.based_on < before.version) {
    @amendments.is_canceling() or @has_nothing_to_stop()
  }

  // Nor is one that's behind a resize, unless the performer refuses the resize first and then it.
  spec is_insisting = promises.is_canceling_behind_resize(start.unanswered, start.unsent)
  claim if succeeds
      and is_insisting
      and not promises.refuses_in_order(start.unanswered, @inbox.taken[counted..]) {
    not promises.tells_of_refused_cancellation(result)
      and (@amendments.is_canceling() or @unsent() == :cancel or @has_nothing_to_stop())
  }

  // A report sets off only the newest change that's under way, on the version that's confirmed.
  claim @unsent() is none or @unsent() == start.unsent or (is_insisting and @unsent() == :cancel)
  claim if succeeds {
    every event in result {
      if event is :send(request) {
        request.based_on == @confirmed().version and match start.unsent {
          some(newest) => request.change == newest
          none => request.change is :cancel and (old @amendments).is_canceling()
        }
      }
    }
  }

  // Each cancellation that's sent uses up a try, and no report adds one.
  claim @tries_left() + (if succeeds { promises.cancellations_in(result) } else { 0 })
    <= (old self).tries_left()

  // No change is lost or ends twice.
  claim if succeeds {
    every change: Change {
      @amendments.accounts_for(change, result) == (old @amendments).accounts_for(change, [])
    }
  }

  if not @inbox.add(report, @amendments.requests_made()) { return [] }
  var events = apply_ready(edit @amendments, edit @inbox, edit @tally)

  proof insistence_lasts(old @amendments, @inbox.taken, counted, @inbox.premature)
  proof reports_add_no_tries(old @amendments, @inbox.taken, counted, @inbox.premature)
  proof cuts_and_stops_last(old @amendments, @inbox.taken, counted, @inbox.premature)
  proof overruns_add_up(old @amendments, @inbox.taken, counted, @inbox.premature)

  // This saves a long search for the proof of the maximum.
  proof rest_adds_no_overrun(
    @amendments.books(events),
    @inbox.next_number(),
    @tally.done,
    @inbox.has_gap(),
  )
  if @inbox.has_gap() { events.push(:missing(@inbox.next_number())) }
  @amendments.advance(@tally.done, @inbox.has_gap(), edit events)
  events
}

// Takes each report whose turn has come. This and `apply` take the order's parts, since the order's
// own claims don't hold between two reports.
fn apply_ready(edit amendments: Amendments, edit inbox: Inbox, edit tally: Tally) -> List<Event> {
  proved require tally.matches(inbox.taken)

  claim terminates

  // Reports only move from waiting to taken.
  claim inbox.taken.starts_with(old inbox.taken) and not inbox.held.has(inbox.next_number())
  claim identical(inbox.premature, old inbox.premature)
  claim every number: ReportNumber { inbox.heard(number) == (old inbox).heard(number) }
  claim if (old inbox).has_marked(amendments.requests_made()) {
    inbox.has_marked(amendments.requests_made())
  }

  spec start = old amendments
  spec counted = old inbox.taken.size
  claim amendments.requests_made() == start.requests_made()
  claim amendments.books(result)
    == start.books([]).after_reports(inbox.taken, counted, inbox.premature)
  claim tally.matches(inbox.taken)
  claim tally.done >= old tally.done or promises.has_correction(inbox.taken[counted..])
  claim amendments.maximum(tally.done) <= start.maximum(old tally.done) + overrun_in(result)

  spec before = promises.as_agreed(start.confirmed, start.agreed)
  claim promises.is_agreed(
    before,
    promises.as_agreed(amendments.confirmed, amendments.agreed),
    start.unanswered,
    inbox.taken[counted..],
  )
  claim acceptances_stand(before, amendments, result)
  claim promises.has_correction(inbox.taken[counted..])
    or lateness_stands(amendments, tally.done, result)
  claim every id: RequestId {
    if not (old inbox).holds_answer(id) {
      not inbox.holds_answer(id) and stays_unsettled(id, start, amendments)
    }
  }

  claim changes_stand(start, amendments) and promises.sends_nothing(result)
  claim every change: Change {
    amendments.accounts_for(change, result) == start.accounts_for(change, [])
  }

  var events = List<Event>()
  while inbox.take_next() is some(next) {
    decreases inbox.held.size
    invariant counted <= inbox.taken.size
    invariant amendments.requests_made() == start.requests_made()
    invariant amendments.books(events)
      == start.books([]).after_reports(inbox.taken, counted, inbox.premature)
    invariant tally.matches(inbox.taken)
    invariant tally.done >= old tally.done or promises.has_correction(inbox.taken[counted..])
    invariant amendments.maximum(tally.done) <= start.maximum(old tally.done) + overrun_in(events)

    invariant promises.is_agreed(
      before,
      promises.as_agreed(amendments.confirmed, amendments.agreed),
      start.unanswered,
      inbox.taken[counted..],
    )
    invariant acceptances_stand(before, amendments, events)
    invariant promises.has_correction(inbox.taken[counted..])
      or lateness_stands(amendments, tally.done, events)
    invariant every id: RequestId {
      if not (old inbox).holds_answer(id) {
        not inbox.holds_answer(id) and stays_unsettled(id, start, amendments)
      }
    }

    invariant changes_stand(start, amendments) and promises.sends_nothing(events)
    invariant every change: Change {
      amendments.accounts_for(change, events) == start.accounts_for(change, [])
    }

    spec earlier = inbox.taken[..next.number - 1]
    is_premature = inbox.premature.has(next.number)

    // These steps save long searches, which each importer would have to repeat.
    spec so_far = promises.as_agreed(amendments.confirmed, amendments.agreed)
    prove start.books([]).after_reports(inbox.taken, counted, inbox.premature)
      == amendments.books(events).after_report(next, earlier, is_premature)
    apply(next, is_premature, proof_only(earlier), edit amendments, edit tally, edit events)
    prove inbox.taken[counted..] == earlier[counted..] + [next.news]
    proof agreement_lasts(
      before,
      so_far,
      promises.as_agreed(amendments.confirmed, amendments.agreed),
      start.unanswered,
      earlier[counted..],
      next.news,
    )
  }

  events
}

fn apply(
  report: Report,
  is_premature: Bool,
  earlier: ProofOnly<List<News>>,
  edit amendments: Amendments,
  edit tally: Tally,
  edit events: List<Event>,
) {
  proved require report.number == earlier.size + 1
  proved require tally.matches(earlier)

  claim tally.matches(earlier + [report.news])
  claim amendments.books(events)
    == (old amendments).books(old events).after_report(report, earlier, is_premature)

  // Nothing changes what's agreed but the acceptance of an unanswered request, which always
  // does unless it was premature.
  spec before = old amendments
  claim promises.as_agreed(amendments.confirmed, amendments.agreed)
      == promises.as_agreed(before.confirmed, before.agreed)
    or before.unanswered.any(request => report.news == :accepted(request.id))
  claim every request in before.unanswered {
    if report.news == :accepted(request.id) and not is_premature {
      amendments.confirmed == match request.change {
        :resize(total) => Confirmed { version: request.id, quantity: total }
        :cancel => Confirmed { ..before.confirmed, version: request.id, is_canceled: true }
      }
    }
  }

  claim every request in before.unanswered {
    if report.news == :accepted(request.id) and not is_premature {
      amendments.agreed == if request.change is :resize(total) { total } else { before.agreed }
    }
  }

  claim every id: RequestId {
    if is_premature or not promises.answers(report.news, id) {
      stays_unsettled(id, before, amendments)
    }
  }

  claim every first: Confirmed {
    if acceptances_stand(first, before, old events) { acceptances_stand(first, amendments, events) }
  }

  claim if report.news is not :correction(_, _)
      and lateness_stands(before, old tally.done, old events) {
    lateness_stands(amendments, tally.done, events)
  }

  claim amendments.unsent == before.unsent
    or has_requeued_cancellation(before, amendments)
    or is_dropped(amendments)
  claim every first: Amendments {
    if changes_stand(first, before) { changes_stand(first, amendments) }
  }

  claim amendments.requests_made() == before.requests_made()

  claim every request in amendments.unanswered { before.unanswered.has(request) }
  claim every change: Change {
    amendments.accounts_for(change, events) == before.accounts_for(change, old events)
  }

  claim events.starts_with(old events)
  claim every event in events[(old events.size)..] { event is not :send(_) }

  // An overrun is just the work beyond the order and its overs, and nothing else raises the
  // maximum.
  claim overrun_in(events) - overrun_in(old events)
    == promises.rise_beyond(before.confirmed, before.allowance, old tally.done, tally.done)
  claim amendments.maximum(tally.done) - before.maximum(old tally.done)
    <= overrun_in(events) - overrun_in(old events)

  limit = amendments.total_with_overs(tally.done)
  match report.news {
    :progress(amount) => tally.count(report.number, amount)
    :correction(number, amount) => tally.correct(number, amount)
    :accepted(_) | :refused(_, _) if is_premature => fail Flaw.no_such_request
    :accepted(id) => amendments.accept(id, tally.done, edit events)
    :refused(id, reason) => amendments.refuse(id, reason, tally.done, edit events)
    :cut(total, reason) => amendments.cut(total, reason, edit events)
    :stopped(reason) => amendments.stop(reason, tally.done, edit events)
  } catch flaw {
    events.push(:unusable(report, flaw))
  }

  if tally.done > limit { events.push(:overrun(tally.done - limit)) }
}

// The claims are written in these terms.

// This reads the order as a caller does, so that the claims cover those calls too.
spec fn Order.books(self, events: [Event]) -> Books {
  Books {
    ..@amendments.books(events),
    confirmed: @confirmed(),
    unanswered: @unanswered(),
    unsent: @unsent(),
    allowance: @allowance(),
  }
}

// The quantity that was placed, or the last resize that was accepted.
pub spec fn Order.agreed_total(self) -> Int { @amendments.agreed }

pub spec fn Order.has_ended(self) -> Bool { promises.has_ended(@confirmed()) }

// The most work that a quantity allows. The work done never passes the largest Int.
pub spec fn Order.with_overs(self, quantity: Int) -> Int {
  min(quantity + @allowance(), Int.max_value())
}

// The order has ended, or else all the reports show that no more work is allowed, and that the
// performer hasn't gone beyond what is.
pub spec fn Order.has_nothing_to_stop(self) -> Bool {
  @has_ended()
    or (@inbox.held.is_empty()
      and @figures().possible == 0
      and @figures().done <= @with_overs(@confirmed().quantity))
}

pub spec fn Order.requests_made(self) -> Int { @books([]).was_accepted.size }

pub spec fn Order.is_unsettled(self, id: RequestId) -> Bool {
  promises.is_unsettled(id, @confirmed(), @unanswered(), @requests_made())
}

pub spec fn Order.is_holding_answer(self, id: RequestId) -> Bool { @inbox.holds_answer(id) }

pub spec fn Order.tries_left(self) -> Int { tries_left(@books([])) }

pub spec fn overrun_in(events: [Event]) -> Int {
  events.sum(event => if event is :overrun(excess) { excess } else { 0 })
}
