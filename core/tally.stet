// Adds up the work that's been reported.

import json { Json }
import ./events { Flaw }
import ./messages { News, Quantity, ReportNumber }

pub type Tally {
  // What each progress report counts for, after any corrections.
  pub readonly amounts: Map<ReportNumber, Quantity>,
  pub readonly done: Quantity,
}
  claim @done == @amounts.values().sum()

pub Tally is Json

pub Tally is Equal

pub fn Tally.new() -> Tally { Tally { amounts: Map(), done: 0 } }

// A report that's too large to add stays on record as 0, so that the performer can correct it.
pub fn Tally.count(edit self, number: ReportNumber, amount: Quantity) fails Flaw {
  require not @amounts.has(number)

  @amounts[number] = 0
  @correct(number, amount)
}

pub fn Tally.correct(edit self, number: ReportNumber, amount: Quantity) fails Flaw {
  before = @amounts.get(number) else fail :no_such_progress
  @done = (@done - before).checked_add(amount) else fail :too_large
  @amounts[number] = amount
}

// What the tally ought to be, worked out from the performer's whole sequence of reports.

// What a progress report counts for, which is the last amount that the performer gave for it.
pub spec fn last_amount(sequence: [News], number: Int) -> Int? {
  claim if number > sequence.size { result is none }

  last = sequence.last() else return none
  before = last_amount(sequence[..sequence.size - 1], number)
  match last {
    :progress(amount) if number == sequence.size => amount
    :correction(of, amount) if of == number and before is not none => amount
    else => before
  }
}

pub spec fn work_in(sequence: [News]) -> Int {
  last = sequence.last() else return 0
  earlier = sequence[..sequence.size - 1]
  work_in(earlier) + match last {
    :progress(amount) => amount
    :correction(of, amount) => amount - (last_amount(earlier, of) else amount)
    :accepted(_) | :refused(_, _) => 0
  }
}

// Whether the work done fits in an Int after each of the reports.
pub spec fn always_fits(sequence: [News]) -> Bool {
  sequence.size == 0
    or (always_fits(sequence[..sequence.size - 1]) and work_in(sequence) <= Int.max_value())
}

pub spec fn Tally.matches(self, sequence: [News]) -> Bool {
  if always_fits(sequence) {
    @done == work_in(sequence)
      and every number: ReportNumber { @amounts.get(number) == last_amount(sequence, number) }
  }
}
