// Adds up the work that's been reported.

import json { Json }
import ./events { Flaw }
import ./messages { News, Quantity, ReportNumber }

pub type Tally {
  // What each progress report counts for, after any corrections.
  pub readonly amounts: Map<ReportNumber, Quantity>,
  pub readonly done: Quantity,
}
  claim @done == @amounts.values().sum()

pub Tally is Json

pub Tally is Equal

pub fn Tally.new() -> Tally { Tally { amounts: Map(), done: 0 } }

// Counts a whole sequence of reports afresh.
pub fn Tally.of(sequence: [News]) -> Tally {
  claim result.matches(sequence)

  var tally = Tally.new()
  for at, news in sequence {
    invariant tally.matches(sequence[..at])

    // A report with a flaw was announced when it arrived.
    match news {
      :progress(amount) => tally.count(at + 1, amount) catch _ {}
      :correction(number, amount) => tally.correct(number, amount) catch _ {}
      :accepted(_) | :refused(_, _) | :cut(_, _) | :stopped(_) => {}
    }
  }

  tally
}

// A report that's too large to add stays on record as 0, so that the performer can correct it.
pub fn Tally.count(edit self, number: ReportNumber, amount: Quantity) fails Flaw {
  require not @amounts.has(number)

  claim every earlier: [News] {
    if (old self).matches(earlier) and number == earlier.size + 1 {
      @matches(earlier + [:progress(amount)])
    }
  }

  @amounts[number] = 0
  @correct(number, amount)
}

pub fn Tally.correct(edit self, number: ReportNumber, amount: Quantity) fails Flaw {
  claim every earlier: [News] {
    if (old self).matches(earlier) { @matches(earlier + [:correction(number, amount)]) }
  }

  before = @amounts.get(number) else fail :no_such_progress
  @done = (@done - before).checked_add(amount) else fail :too_large
  @amounts[number] = amount
}

// What the tally ought to be, worked out from the performer's whole sequence of reports.

// What each report counts for. That's the last amount that the performer gave for a progress
// report, and none for any other kind.
pub spec fn amounts_in(sequence: [News]) -> [Quantity?] {
  claim result.size == sequence.size
  claim total(result) <= Int.max_value()

  last = sequence.last() else return []
  earlier = amounts_in(sequence[..sequence.size - 1])
  match last {
    :progress(amount) => with_amount(earlier + [0], sequence.size, amount)
    :correction(of, amount) => with_amount(earlier, of, amount) + [none]
    :accepted(_) | :refused(_, _) | :cut(_, _) | :stopped(_) => earlier + [none]
  }
}

// An amount is passed over if it isn't for a progress report, or if the total wouldn't fit.
spec fn with_amount(amounts: [Quantity?], number: Int, amount: Quantity) -> [Quantity?] {
  if amounts.get(number - 1) is not some(some(_)) { return amounts }
  changed = amounts.with_item_at(number - 1, amount)
  if total(changed) <= Int.max_value() { changed } else { amounts }
}

spec fn total(amounts: [Quantity?]) -> Int { amounts.sum(amount => amount else 0) }

pub spec fn work_in(sequence: [News]) -> Quantity { total(amounts_in(sequence)) }

pub spec fn Tally.matches(self, sequence: [News]) -> Bool {
  @done == work_in(sequence) and every number: ReportNumber {
    @amounts.get(number)
      == if number <= sequence.size { amounts_in(sequence)[number - 1] } else { none }
  }
}
