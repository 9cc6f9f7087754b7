// What the customer and the performer say to each other.

// A whole number of the order's smallest unit, such as copies, grams or rows.
pub type Quantity = Int where it >= 0

// The performer numbers an order's reports 1, 2, 3 and so on, in the order that things happened.
pub type ReportNumber = Int where it >= 1

pub type News =
  // The work done since the last progress report. It isn't a running total.
  | progress(amount: Quantity)
  // What an earlier progress report should have said. An amount of 0 takes that report back.
  | correction(of: ReportNumber, amount: Quantity)

pub data Report { number: ReportNumber, news: News }

// Why a report couldn't be used.
pub type Flaw =
  // It corrects something other than an earlier progress report.
  | no_such_progress
  // The work done would no longer fit in an Int.
  | too_large
