// Tracks an order that someone else is carrying out, while changes to it race against its progress.

pub module

must not panic

import ./core/amendments { Amendments }
import ./core/events as told
import ./core/inbox { Inbox }
import ./core/messages
import ./core/tally { Tally }

pub type Quantity = messages.Quantity
pub type ReportNumber = messages.ReportNumber
pub type RequestId = messages.RequestId
pub type Version = messages.Version
pub type Change = messages.Change
pub type Request = messages.Request
pub type News = messages.News
pub type Report = messages.Report
pub type Event = told.Event
pub type Outcome = told.Outcome
pub type Flaw = told.Flaw
pub type Confirmed = amendments.Confirmed
pub type Conflict = inbox.Conflict

pub data Figures {
  // The work that's been reported, after corrections.
  done: Quantity,
  // What's left of the order as it's confirmed.
  remaining: Quantity,
  // The most that could still be done, however the changes that are under way turn out.
  possible: Quantity,
  // The most that could be done in all, which is `done + possible`.
  maximum: Quantity,
}

pub type Order { amendments: Amendments, inbox: Inbox, tally: Tally }
  claim every number, _ in @tally.amounts { number <= @inbox.taken.size }

// Starts to track an order that the performer has agreed to.
pub fn Order.new(quantity: Quantity) -> Order {
  claim result.is_counted_right()
  claim every number: ReportNumber { result.inbox.heard(number) is none }

  Order { amendments: Amendments.new(quantity), inbox: Inbox.new(), tally: Tally.new() }
}

pub fn Order.figures(self) -> Figures {
  claim result.done == @tally.done
  claim result.done + result.possible == result.maximum and result.remaining <= result.possible
  claim result.remaining
    == if @confirmed().is_canceled { 0 } else { max(@confirmed().quantity - result.done, 0) }

  // The maximum covers every total that's been asked for, and is no higher than it has to be.
  claim every request in @unanswered() {
    if request.change is :resize(total) { total <= result.maximum }
  }

  claim if @unsent() is some(:resize(total)) { total <= result.maximum }
  claim result.possible == result.remaining
    or @unsent() == :resize(result.maximum)
    or any request in @unanswered() { request.change == :resize(result.maximum) }

  done = @tally.done
  maximum = @amendments.maximum(done)
  Figures { done, remaining: @amendments.expected(done) - done, possible: maximum - done, maximum }
}

pub fn Order.confirmed(self) -> Confirmed { @amendments.confirmed }

// The requests to send again after a timeout or a restart, oldest first.
pub fn Order.unanswered(self) -> [Request] { @amendments.unanswered }

// The change that's waiting for an earlier one to be answered.
pub fn Order.unsent(self) -> Change? { @amendments.unsent }

// The first report that hasn't arrived. The figures cover all the reports before it.
pub fn Order.next_report(self) -> ReportNumber { @inbox.next_number() }

// Asks for a change, in place of any that hasn't been sent yet.
pub fn Order.ask(edit self, change: Change) -> List<Event> {
  // Asking changes nothing that's confirmed or done.
  claim @confirmed() == (old self).confirmed()
  claim identical(@tally, old @tally) and identical(@inbox, old @inbox)

  claim @figures().maximum <= (old self).figures().maximum or change == :resize(@figures().maximum)

  var events = List<Event>()
  @amendments.queue(change, edit events)
  @amendments.advance(@tally.done, @inbox.has_gap(), edit events)
  events
}

// Takes in a report. A repeat does nothing, and one that's early waits for those before it.
pub fn Order.receive(edit self, report: Report) -> List<Event> fails Conflict {
  // Each report is kept under its own number, and only the first copy has any effect.
  spec known = (old @inbox).heard(report.number)
  claim fails == (known is some(news) and news != report.news)
  claim if known is not none { identical(self, old self) and (fails or result.is_empty()) }
  claim if succeeds { @inbox.heard(report.number) == report.news }
  claim every other: ReportNumber {
    other == report.number or @inbox.heard(other) == (old @inbox).heard(other)
  }

  // Every report up to the first that's missing has been counted.
  claim if known is none { @inbox.heard(@next_report()) is none }
  claim if (old self).is_counted_right() { @is_counted_right() }

  // Only a correction can lower the work done.
  claim @tally.done >= old @tally.done
    or @inbox.taken[(old @inbox.taken.size)..].any(news => news is :correction(_, _))

  claim if succeeds {
    @figures().maximum <= (old self).figures().maximum + overrun_in(result)
  }

  var events = List<Event>()
  if not @inbox.add(report) { return events }

  while @inbox.take_next() is some(next) {
    decreases @inbox.held.size
    invariant if (old self).is_counted_right() { @is_counted_right() }
    invariant @figures().maximum <= (old self).figures().maximum + overrun_in(events)

    @apply(next, edit events) catch flaw { events.push(:unusable(next, flaw)) }
  }

  if @inbox.has_gap() { events.push(:missing(@next_report())) }
  @amendments.advance(@tally.done, @inbox.has_gap(), edit events)
  events
}

fn Order.apply(edit self, report: Report, edit events: List<Event>) fails Flaw {
  proved require report.number == @inbox.taken.size and report.news == @inbox.taken.last()
  proved require not @tally.amounts.has(report.number)

  claim identical(@inbox, old @inbox)
  claim if (old @tally).matches(@inbox.taken[..report.number - 1]) { @is_counted_right() }

  // An overrun is just the work beyond what was confirmed, and nothing else raises the maximum.
  spec before = (old self).figures()
  claim overrun_in(events)
    == overrun_in(old events) + max(@figures().done - before.done - before.remaining, 0)
  claim @figures().maximum - before.maximum <= overrun_in(events) - overrun_in(old events)

  allowed = @amendments.expected(@tally.done)
  match report.news {
    :progress(amount) => @tally.count(report.number, amount)
    :correction(number, amount) => @tally.correct(number, amount)
    :accepted(id) => @amendments.accept(id, @tally.done, edit events)
    :refused(id, reason) => @amendments.refuse(id, reason, @tally.done, edit events)
  }

  if @tally.done > allowed { events.push(:overrun(@tally.done - allowed)) }
}

// The claims are written in these terms.

pub spec fn overrun_in(events: [Event]) -> Int {
  events.sum(event => if event is :overrun(excess) { excess } else { 0 })
}

pub spec fn Order.is_counted_right(self) -> Bool { @tally.matches(@inbox.taken) }
