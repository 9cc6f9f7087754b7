// What the claims on amend.stet's calls say, under the rules of NOTES.md that they hold. Rules
// about several calls are in proved.stet, and proofs/stages.stet says how to add a promise. None of
// this is ever built.

part of amend

// Each call sends just the requests, and gives just the outcomes, that core/rulebook.stet calls
// for. The rest of this file is about the harm that a mistake in the rulebook could do.

spec fn ask_follows_rulebook(before: Order, after: Order, change: Change, events: [Event]) -> Bool {
  done = before.figures().done
  has_gap = before.inbox.held.size > 0
  after.books(events) == before.books([]).after_asking(change, done, has_gap).at_rest(done, has_gap)
}

spec fn receive_follows_rulebook(before: Order, after: Order, events: [Event]) -> Bool {
  has_gap = after.inbox.held.size > 0
  after.books(events)
    == before.books([])
      .after_reports(after.inbox.taken, before.inbox.taken.size, after.inbox.premature)
      .asking_for(after.next_report(), has_gap)
      .at_rest(after.figures().done, has_gap)
}

// Rule 1: the order changes only by an acceptance, a cut or a stop.

spec fn ask_confirms_nothing(before: Order, after: Order) -> Bool {
  after.confirmed() == before.confirmed()
    and after.agreed_total() == before.agreed_total()
    and after.allowance() == before.allowance()
    and every id: RequestId {
      if before.is_unsettled(id) { after.is_unsettled(id) }
    }
}

// What's agreed changes only by an acceptance, and the caller is told the truth about it.
spec fn receive_agrees_by_acceptance(before: Order, after: Order, events: [Event]) -> Bool {
  was = promises.as_agreed(before.confirmed(), before.agreed_total())
  now = promises.as_agreed(after.confirmed(), after.agreed_total())
  promises.is_agreed(was, now, before.unanswered(), taken_between(before, after))
    and promises.tells_of_acceptances(was, now, events)
}

// Only a cut or a stop changes anything else that's confirmed, and the caller hears of that too.
// Neither raises the order or its maximum.
spec fn receive_cuts_as_reported(before: Order, after: Order, events: [Event]) -> Bool {
  reports = taken_between(before, after)
  promises.is_agreed_or_cut(before.confirmed(), after.confirmed(), before.unanswered(), reports)
    and promises.tells_of_cuts_and_stops(before.confirmed(), after.confirmed(), events)
    and if promises.only_cuts_or_stops(reports) {
      after.confirmed().quantity <= before.confirmed().quantity
        and after.figures().maximum <= before.figures().maximum
    }
}

// An answer is premature only if its request hadn't been made when it first arrived.
spec fn receive_marks_premature(before: Order, after: Order, report: Report) -> Bool {
  every number: ReportNumber {
    after.inbox.premature.has(number)
      == if number == report.number and before.inbox.heard(number) is none {
        report.news is :accepted(id) | :refused(id, _) and id > before.requests_made()
      } else {
        before.inbox.premature.has(number)
      }
  }
}

// A request is settled only by an answer to it, which is this report or one that was waiting.
spec fn receive_settles_by_answer(before: Order, after: Order, report: Report) -> Bool {
  every id: RequestId {
    if not promises.answers(report.news, id) and not before.is_holding_answer(id) {
      not after.is_holding_answer(id) and (after.is_unsettled(id) or not before.is_unsettled(id))
    }
  }
}

// Rule 2: the work stays within the maximum.

// The maximum covers the order and every total that's been asked for, each with its overs.
spec fn maximum_covers_all(order: Order, figures: Figures) -> Bool {
  (order.has_ended() or order.with_overs(order.confirmed().quantity) <= figures.maximum)
    and (if order.unsent() is some(:resize(total)) { order.with_overs(total) <= figures.maximum })
    and every request in order.unanswered() {
      if request.change is :resize(total) { order.with_overs(total) <= figures.maximum }
    }
}

// It's no higher than it has to be.
spec fn maximum_is_tight(order: Order, figures: Figures) -> Bool {
  figures.possible == 0
    or (not order.has_ended() and order.with_overs(order.confirmed().quantity) == figures.maximum)
    or (order.unsent() is some(:resize(total)) and order.with_overs(total) == figures.maximum)
    or any request in order.unanswered() {
      request.change is :resize(total) and order.with_overs(total) == figures.maximum
    }
}

spec fn ask_keeps_maximum(before: Order, after: Order, change: Change) -> Bool {
  after.figures().maximum <= before.figures().maximum
    or (change is :resize(total) and after.with_overs(total) == after.figures().maximum)
}

spec fn receive_keeps_maximum(before: Order, after: Order, events: [Event]) -> Bool {
  after.figures().maximum <= before.figures().maximum + overrun_in(events)
}

// Rule 3: each report counts once. Order's first claim ties the work done to the reports.

// Each report is kept under its own number.
spec fn receive_keeps_reports(before: Order, after: Order, report: Report) -> Bool {
  after.inbox.heard(report.number) == report.news and every other: ReportNumber {
    other == report.number or after.inbox.heard(other) == before.inbox.heard(other)
  }
}

// It makes no difference to the count in what order the reports arrived, or how often.
pub proof fn arrival_is_ignored(a: Order, b: Order) {
  require every number: ReportNumber { a.inbox.heard(number) == b.inbox.heard(number) }

  claim a.next_report() == b.next_report() and a.figures().done == b.figures().done
}

// Rule 4: work isn't erased.

spec fn ask_keeps_work(before: Order, after: Order) -> Bool {
  identical(after.tally, before.tally) and identical(after.inbox, before.inbox)
}

// Only a correction can lower the work done, and a cut or a stop doesn't change it at all.
spec fn receive_keeps_work(before: Order, after: Order) -> Bool {
  reports = taken_between(before, after)
  (after.tally.done >= before.tally.done or promises.has_correction(reports))
    and if promises.only_cuts_or_stops(reports) { after.figures().done == before.figures().done }
}

// Rules 5 and 6: only the newest change is sent, and it builds on the version that's confirmed.

// Only the new change is sent or kept to send, unless it's too late to replace a cancellation.
spec fn ask_sends_newest(before: Order, after: Order, change: Change, events: [Event]) -> Bool {
  has_kept_cancellation = after.unsent() == :cancel
    and before.unsent() == :cancel
    and events == [:ended(change, :too_late)]
  (after.unsent() is none or after.unsent() == change or has_kept_cancellation)
    and every event in events {
      if event is :send(request) {
        request.change == change and request.based_on == after.confirmed().version
      }
    }
}

// With nothing in its way, a change that would make a difference goes out at once.
spec fn ask_sends_at_once(before: Order, after: Order, change: Change, events: [Event]) -> Bool {
  makes_sense = match change {
    :resize(total) => total >= before.figures().done and total != before.confirmed().quantity
    :cancel => not before.has_nothing_to_stop()
  }

  if makes_sense and before.unanswered().is_empty() and not after.has_ended() {
    events.last() is some(:send(_))
  }
}

spec fn receive_sends_newest(before: Order, after: Order, events: [Event]) -> Bool {
  is_insisting = promises.is_canceling_behind_resize(before.unanswered(), before.unsent())
  (after.unsent() is none
      or after.unsent() == before.unsent()
      or (is_insisting and after.unsent() == :cancel))
    and every event in events {
      if event is :send(request) {
        request.based_on == after.confirmed().version and match before.unsent() {
          some(newest) => request.change == newest
          none => request.change is :cancel and before.amendments.is_canceling()
        }
      }
    }
}

// Rule 7: the caller is told, once, how each change ended.

// How many times a change is unsent, unanswered, or ended by one of the events.
spec fn accounts_for(change: Change, books: Books) -> Int {
  (if books.unsent == change { 1 } else { 0 })
    + books.unanswered.count(request => request.change == change)
    + books.events.count(event => event is :ended(ended, _) and ended == change)
}

// The change is either under way or has ended, and no other is lost or ends twice.
spec fn ask_loses_no_change(before: Order, after: Order, change: Change, events: [Event]) -> Bool {
  every other: Change {
    accounts_for(other, after.books(events))
      == accounts_for(other, before.books([])) + if other == change { 1 } else { 0 }
  }
}

spec fn receive_loses_no_change(before: Order, after: Order, events: [Event]) -> Bool {
  every change: Change {
    accounts_for(change, after.books(events)) == accounts_for(change, before.books([]))
  }
}

// Nobody is told to give up on a change that could still make a difference.
spec fn ask_ends_rightly(after: Order, change: Change, events: [Event]) -> Bool {
  (is_late, is_so_already) = match change {
    :resize(total) =>
      (total < after.figures().done or after.has_ended(), after.confirmed().quantity == total)
    :cancel => (after.has_nothing_to_stop(), after.confirmed().is_canceled)
  }

  (if events.has(:ended(change, :too_late)) { is_late })
    and if events.has(:ended(change, :unneeded)) { is_so_already and after.unanswered().is_empty() }
}

// A shrink that the work has passed ends at once, unless a missing report could correct that.
spec fn ask_ends_late_shrink(before: Order, change: Change, events: [Event]) -> Bool {
  if change is :resize(total) and total < before.figures().done and before.inbox.held.is_empty() {
    events.last() == :ended(change, :too_late)
  }
}

// A change that's called too late really is, unless a correction has since taken work back.
spec fn receive_ends_rightly(before: Order, after: Order, events: [Event]) -> Bool {
  promises.has_correction(taken_between(before, after))
    or promises.is_right_about_lateness(after.confirmed(), after.tally.done, events)
}

// Rule 8: a cancellation isn't given up too soon. `ask_ends_rightly` covers one that's just been
// asked for.

// A resize that's too late takes away nothing but an unsent resize.
spec fn ask_keeps_cancellation(
  before: Order,
  after: Order,
  change: Change,
  events: [Event],
) -> Bool {
  if change is :resize(_)
      and events.has(:ended(change, :too_late))
      and before.unsent() is not some(:resize(_)) {
    events == [:ended(change, :too_late)] and identical(after, before)
  }
}

// An unsent cancellation is kept or sent for as long as there's anything to stop. One that named an
// old version isn't given up either, unless a newer change is there to take its place.
spec fn receive_keeps_cancellation(before: Order, after: Order, events: [Event]) -> Bool {
  match before.unsent() {
    some(:cancel) => after.unsent() == :cancel
      or promises.cancellations_in(events) == 1
      or after.has_nothing_to_stop()
    some(:resize(_)) => true
    none => if names_old_version(before.books([])) {
      after.amendments.is_canceling() or after.has_nothing_to_stop()
    }
  }
}

// Nor is one that's behind a resize, unless the performer refuses the resize first and then it.
spec fn receive_insists(before: Order, after: Order, events: [Event]) -> Bool {
  if promises.is_canceling_behind_resize(before.unanswered(), before.unsent())
      and not promises.refuses_in_order(before.unanswered(), taken_between(before, after)) {
    not promises.tells_of_refused_cancellation(events)
      and (after.amendments.is_canceling()
        or after.unsent() == :cancel
        or after.has_nothing_to_stop())
  }
}

// Rule 9: a cancellation is sent twice at most.

// How many more cancellations could be sent without the caller asking for another.
spec fn tries_left(books: Books) -> Int {
  if books.unsent == :cancel {
    return if books.is_second_try { 1 } else { 2 }
  }

  if books.unanswered.size == 2 or names_old_version(books) { 1 } else { 0 }
}

// A cancellation starts with two tries, and a resize adds none.
spec fn ask_counts_tries(before: Order, after: Order, change: Change, events: [Event]) -> Bool {
  promises.cancellations_in(events) + after.tries_left()
    <= if change is :cancel { 2 } else { before.tries_left() }
}

// Each cancellation that's sent uses up a try, and no report adds one.
spec fn receive_counts_tries(before: Order, after: Order, events: [Event]) -> Bool {
  promises.cancellations_in(events) + after.tries_left() <= before.tries_left()
}

// Rule 10: all of the agreed total is accounted for, until the customer gives up the rest.

spec fn figures_add_up(order: Order, figures: Figures) -> Bool {
  Figures { done, remaining, possible, maximum, shortfall } = figures
  done + possible == maximum
    and remaining <= possible
    and remaining == (if order.has_ended() { 0 } else { max(order.confirmed().quantity - done, 0) })
    and if order.confirmed().is_canceled {
      shortfall == 0
    } else {
      done + remaining + shortfall == max(order.agreed_total(), done)
    }
}

// Rule 11: after a stop, nothing is sent and nothing remains.

spec fn stop_leaves_nothing(order: Order, figures: Figures) -> Bool {
  if order.confirmed().is_stopped {
    figures.possible == 0 and order.unanswered().is_empty() and order.unsent() is none
  }
}

spec fn ask_respects_stop(after: Order, change: Change, events: [Event]) -> Bool {
  if after.confirmed().is_stopped { events == [:ended(change, :too_late)] }
}

spec fn receive_respects_stop(after: Order, events: [Event]) -> Bool {
  if after.confirmed().is_stopped { promises.sends_nothing(events) }
}

// Rule 12: work within the allowance is never called an overrun, and any rise beyond it always is.

spec fn receive_tells_of_overrun(before: Order, after: Order, events: [Event]) -> Bool {
  rise = promises.rise_beyond(
    before.confirmed(),
    after.allowance(),
    before.tally.done,
    after.figures().done,
  )
  after.allowance() == before.allowance()
    and if promises.is_one_run(taken_between(before, after)) { overrun_in(events) == rise }
}

// Rule 13: a report is known to be waiting just if one has arrived beyond the first that's missing.

spec fn tells_of_gap(order: Order, held_up_by: ReportNumber?) -> Bool {
  next = order.next_report()
  has_none_waiting = every number: ReportNumber {
    number < next or order.inbox.heard(number) is none
  }

  held_up_by == if has_none_waiting { none } else { next }
}

// The claims are written in these terms, and an importer's own claims may use those that are `pub`.

// The reports that had their turn in a call.
spec fn taken_between(before: Order, after: Order) -> [News] {
  after.inbox.taken[min(before.inbox.taken.size, after.inbox.taken.size)..]
}

spec fn names_old_version(books: Books) -> Bool {
  books.unanswered.any(request => request.based_on < books.confirmed.version)
}

// This reads the order as a caller does, so that the claims cover those calls too.
spec fn Order.books(self, events: [Event]) -> Books {
  Books {
    ..@amendments.books(events),
    confirmed: @confirmed(),
    unanswered: @unanswered(),
    unsent: @unsent(),
    allowance: @allowance(),
  }
}

// The quantity that was placed, or the last resize that was accepted.
pub spec fn Order.agreed_total(self) -> Quantity { @amendments.agreed }

pub spec fn Order.has_ended(self) -> Bool { promises.has_ended(@confirmed()) }

// The most work that a quantity allows. The work done never passes the largest Int.
pub spec fn Order.with_overs(self, quantity: Int) -> Int {
  min(quantity + @allowance(), Int.max_value())
}

// The order has ended, or else all the reports show that no more work is allowed, and that the
// performer hasn't gone beyond what is.
pub spec fn Order.has_nothing_to_stop(self) -> Bool {
  @has_ended()
    or (@inbox.held.is_empty()
      and @figures().possible == 0
      and @figures().done <= @with_overs(@confirmed().quantity))
}

pub spec fn Order.requests_made(self) -> Int { @books([]).was_accepted.size }

pub spec fn Order.is_unsettled(self, id: RequestId) -> Bool {
  promises.is_unsettled(id, @confirmed(), @unanswered(), @requests_made())
}

pub spec fn Order.is_holding_answer(self, id: RequestId) -> Bool { @inbox.holds_answer(id) }

pub spec fn Order.tries_left(self) -> Int { tries_left(@books([])) }

pub spec fn overrun_in(events: [Event]) -> Int {
  events.sum(event => if event is :overrun(excess) { excess } else { 0 })
}
