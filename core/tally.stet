// Adds up the work that's been reported.

import ./events { Flaw }
import ./messages { Quantity, ReportNumber }

pub type Tally {
  // What each progress report counts for, after any corrections.
  pub readonly amounts: Map<ReportNumber, Quantity> = Map(),
  pub readonly done: Quantity = 0,
}

pub fn Tally.new() -> Tally { Tally {} }

// A report that's too large to add stays on record as 0, so that the performer can correct it.
pub fn Tally.count(edit self, number: ReportNumber, amount: Quantity) fails Flaw {
  require not @amounts.has(number)

  @amounts[number] = 0
  @correct(number, amount)
}

pub fn Tally.correct(edit self, number: ReportNumber, amount: Quantity) fails Flaw {
  before = @amounts.get(number) else fail :no_such_progress
  @done = (@done - before).checked_add(amount) else fail :too_large
  @amounts[number] = amount
}
