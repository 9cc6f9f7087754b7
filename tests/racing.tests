// Races an Order against a performer, over links that lose, repeat and reorder messages. The
// performer keeps its own records, and shares no code with the package.

import amend { Change, Confirmed, Event, News, Order, Report, Request }
import json

// The numbers are small, so that the work often meets or passes a new total.
type Small = Int where 0 <= it <= 6

type Step =
  | resize(Small)
  | cancel
  | work(Small)
  | recount(pick: Small, amount: Small)
  | cut(by: Small)
  | stop
  | read_request(pick: Small, is_willing: Bool)
  | read_any_report(pick: Small)
  | read_next_report
  | restart

// What a performer may do by itself. Each test tries all three, as little can happen after a stop.
type Trouble = nothing | cuts | cuts_and_stops

type Performer {
  trouble: Trouble,
  quantity: Int,
  allowance: Int,
  // How much it has cut since it last agreed to a quantity.
  cut_by: Int = 0,
  version: Int = 0,
  is_canceled: Bool = false,
  is_stopped: Bool = false,
  batches: List<Batch> = [],
  answers: Map<Int, News> = Map(),
  reports: List<Report> = [],
  // How things stood after each report.
  snapshots: List<Snapshot> = [],
}

data Batch { report: Int, amount: Int }
data Snapshot { confirmed: Confirmed, done: Int, left: Int, short: Int }

fn Performer.done(self) -> Int { @batches.sum(batch => batch.amount) }

fn Performer.is_open(self) -> Bool { not @is_canceled and not @is_stopped }

fn Performer.left(self) -> Int {
  if @is_open() { max(@quantity - @done(), 0) } else { 0 }
}

// What's left, and any overs that it may still make.
fn Performer.room(self) -> Int {
  if @is_open() { max(@quantity + @allowance - @done(), 0) } else { 0 }
}

fn Performer.short(self) -> Int {
  if @is_canceled { 0 } else { max(@quantity + @cut_by - @done() - @left(), 0) }
}

fn Performer.report(edit self, news: News) {
  @reports.push(Report { number: @reports.size + 1, news })
  confirmed = Confirmed {
    version: @version,
    quantity: @quantity,
    is_canceled: @is_canceled,
    is_stopped: @is_stopped,
  }

  @snapshots.push(Snapshot { confirmed, done: @done(), left: @left(), short: @short() })
}

fn Performer.work(edit self, wanted: Int) {
  amount = min(wanted, @room())
  @batches.push(Batch { report: @reports.size + 1, amount })
  @report(:progress(amount))
}

fn Performer.recount(edit self, pick: Int, wanted: Int) {
  at = from_end(@batches.size, pick) else return
  amount = min(wanted, @batches[at].amount + @room())
  @batches[at].amount = amount
  @report(:correction(@batches[at].report, amount))
}

fn Performer.cut(edit self, wanted: Int) {
  if @trouble is :nothing { return }
  total = max(@quantity - wanted, 0)
  if @is_open() {
    @cut_by += @quantity - total
    @quantity = total
  }

  @report(:cut(total, "no paper"))
}

fn Performer.stop(edit self) {
  if @trouble is not :cuts_and_stops { return }
  if @is_open() { @is_stopped = true }
  @report(:stopped("no ink"))
}

fn Performer.read(edit self, request: Request, is_willing: Bool) {
  if not @answers.has(request.id) {
    if is_willing and @is_open() and request.based_on == @version {
      @version = request.id
      match request.change {
        :resize(total) => {
          @quantity = total
          @cut_by = 0
        }
        :cancel => @is_canceled = true
      }

      @answers[request.id] = :accepted(request.id)
    } else {
      @answers[request.id] = :refused(request.id, "no")
    }
  }

  @report(@answers[request.id])
}

// Whether it has yet to answer an earlier request.
fn Performer.is_busy(self, request: Request) -> Bool {
  @answers.count((id, _) => id < request.id) < request.id - 1
}

fn from_end(size: Int, pick: Int) -> Int? {
  if size == 0 { none } else { size - 1 - pick % size }
}

type Race {
  order: Order,
  performer: Performer,
  requests: List<Request> = [],
  // The highest number on any report that has reached the order.
  highest_heard: Int = 0,
  // The changes that have been asked for and haven't ended, and the latest that was asked for.
  open: List<Change> = [],
  latest: Change? = none,
  // The last request was a cancellation that went out while a resize was unanswered.
  may_try_again: Bool = false,
  // The lowest maximum that's been shown since the customer last asked for more.
  promised: Int,
  // The order as the events have described it.
  told_quantity: Int,
  is_told_of_stop: Bool = false,
}

// Each race is run with an allowance and without one.
fn Race.new(quantity: Int, trouble: Trouble) -> Race {
  allowance = each(0, 2)
  var performer = Performer { trouble, quantity, allowance }
  performer.work(0)
  var race = Race {
    order: Order.new(quantity, allowance),
    performer,
    promised: quantity + allowance,
    told_quantity: quantity,
  }

  race.run(:read_next_report)
  race
}

fn Race.run(edit self, step: Step) {
  match step {
    :resize(total) => {
      @promised = max(@promised, total + @performer.allowance)
      @ask(:resize(total))
    }
    :cancel => @ask(:cancel)
    :work(amount) => @performer.work(amount)
    :recount(pick, amount) => @performer.recount(pick, amount)
    :cut(amount) => @performer.cut(amount)
    :stop => @performer.stop()
    :read_request(pick, is_willing) => if from_end(@requests.size, pick) is some(at) {
      @performer.read(@requests[at], is_willing)
    }
    :read_any_report(pick) => if from_end(@performer.reports.size, pick) is some(at) {
      @receive(@performer.reports[at])
    }
    :read_next_report => if @performer.reports.get(@order.next_report() - 1) is some(report) {
      @receive(report)
    }
    :restart => {
      restored = json.decode<Order>(json.encode(@order))
      expect restored == @order
      @order = restored
    }
  }

  @check_figures()
}

fn Race.ask(edit self, change: Change) {
  // Such a resize is never under way, so the cancellation is still the latest change.
  if @order.unsent() == :cancel and change is :resize(total) and @is_known_to_have_passed(total) {
    expect @order.ask(change) == [:ended(change, :too_late)]
    return
  }

  @open.push(change)
  @latest = change
  @handle(@order.ask(change))
}

fn Race.receive(edit self, report: Report) {
  @highest_heard = max(@highest_heard, report.number)
  @handle(@order.receive(report))
}

fn Race.handle(edit self, events: [Event]) {
  for event in events {
    match event {
      :send(request) => {
        expect not @order.confirmed().is_stopped
        expect request.id == @requests.size + 1
        expect request.based_on == @order.confirmed().version
        expect @open.last() == request.change
        expect request.change == @latest or (request.change is :cancel and @may_try_again)
        @may_try_again = @order.unanswered().size == 2
        @requests.push(request)
      }
      :ended(change, outcome) => {
        _ = @open.remove(@open.find(change) else panic("{change} ended twice"))
        if @is_told_of_stop { expect outcome == :too_late }
        if change is :resize(total) and outcome is :accepted | :overshot(_) {
          @told_quantity = total
        }
      }
      :cut(from, to, _) => {
        expect from == @told_quantity and to < from
        @told_quantity = to
      }
      :stopped(shortfall, _) => {
        expect not @is_told_of_stop
        expect shortfall
          == @performer.snapshots.first_where(then => then.confirmed.is_stopped)?.short
        @is_told_of_stop = true
      }
      :missing(number) => expect number == @order.next_report()
      :overrun(_) | :unusable(_, _) => panic("an honest performer caused {event}")
    }
  }
}

fn Race.check_figures(edit self) {
  figures = @order.figures()
  snapshot = @performer.snapshots[@order.next_report() - 2]
  expect Snapshot {
    confirmed: @order.confirmed(),
    done: figures.done,
    left: figures.remaining,
    short: figures.shortfall,
  } == snapshot

  next = @order.next_report()
  expect @order.held_up_by() == if @highest_heard > next { next } else { none }

  expect figures.done + figures.possible == figures.maximum
  expect @told_quantity == snapshot.confirmed.quantity
  expect @is_told_of_stop == snapshot.confirmed.is_stopped
  if @is_told_of_stop { expect @open.is_empty() }

  expect figures.maximum <= @promised
  @promised = figures.maximum
  expect @performer.done() + @performer.room() <= @promised
}

// The reports show more work than this total, and none is known to be missing.
fn Race.is_known_to_have_passed(self, total: Int) -> Bool {
  total < @order.figures().done and @highest_heard < @order.next_report()
}

// Mends the links, and lets everything through.
fn Race.settle(edit self, is_willing: Bool) {
  loop {
    while @order.next_report() <= @performer.reports.size { @run(:read_next_report) }
    request = @order.unanswered().first() else return
    @performer.read(request, is_willing)
  }
}

// Tries every way that the performer could go on, and returns the most work that any gets done.
fn most_by_search(order: Order) -> Int {
  figures = order.figures()
  var options = List<News>(), most = figures.done
  if figures.remaining > 0 { options.push(:progress(figures.remaining)) }

  confirmed = order.confirmed()
  room = confirmed.quantity + order.allowance() - figures.done
  if room > figures.remaining and not confirmed.is_canceled and not confirmed.is_stopped {
    options.push(:progress(room))
  }

  for request in order.unanswered() {
    options.push(:accepted(request.id))
    options.push(:refused(request.id, "no"))
  }

  for news in options {
    var next = copy order
    _ = next.receive(Report { number: next.next_report(), news })
    most = max(most, most_by_search(next))
  }

  most
}

test "the figures match the performer's, and every change ends once" (
  quantity: Small,
  steps: List<Step>,
  is_willing: Bool,
) {
  var race = Race.new(quantity, each(Trouble.all))
  for step in steps { race.run(step) }
  race.settle(is_willing)
  expect race.open.is_empty() and race.order.unsent() is none
  expect race.order.figures().done == race.performer.done()
  expect race.order.figures().possible == race.performer.room()
}

test "some outcome reaches the maximum, and none passes it" (quantity: Small, steps: List<Step>) {
  var race = Race.new(quantity, each(Trouble.all))
  for step in steps {
    // The search makes up its own reports, so none of the performer's may be left waiting.
    race.run(if step is :read_any_report(_) { :read_next_report } else { step })
    expect race.order.figures().maximum == most_by_search(race.order)
  }
}

test "a willing performer ends up with the last change, unless it was too late" (
  steps: List<Step>,
  total: Small,
  is_cancel: Bool,
) {
  var race = Race.new(6, each(Trouble.all))
  for step in steps {
    // Here nothing is refused without cause, and no work is taken back after it has been judged.
    match step {
      :read_request(pick, _) => race.run(:read_request(pick, is_willing: true))
      :recount(_, _) => {}
      else => race.run(step)
    }
  }

  race.run(if is_cancel { :cancel } else { :resize(total) })
  race.settle(is_willing: true)
  performer = race.performer
  if is_cancel {
    expect performer.room() == 0
  } else {
    // A cut that's still on its way can lower an order that looked right already.
    was_cut = performer.quantity < total <= performer.quantity + performer.cut_by
    expect performer.quantity == total
      or performer.done() > total
      or not performer.is_open()
      or was_cut
  }
}

test "a cancellation stops a performer that takes one request at a time" (
  before: List<Step>,
  total: Small,
  after: List<Step>,
) {
  // No work is taken back here, since that can reopen an order that was too late to cancel.
  var race = Race.new(6, each(Trouble.all))
  for step in before {
    if step is not :cancel | :recount(_, _) { race.run(step) }
  }

  race.run(:resize(total))
  race.run(:cancel)
  for step in after {
    match step {
      :read_request(pick, _) => if from_end(race.requests.size, pick) is some(at) {
        race.run(:read_request(pick, is_willing: not race.performer.is_busy(race.requests[at])))
      }
      // Any other resize would be the customer's change of mind.
      :resize(smaller) => if race.is_known_to_have_passed(smaller) { race.run(step) }
      :recount(_, _) => {}
      else => race.run(step)
    }
  }

  race.settle(is_willing: true)
  expect race.performer.room() == 0
}
