// What the customer and the performer say to each other.

// A whole number of the order's smallest unit, such as copies, grams or rows.
pub type Quantity = Int where it >= 0

// The performer numbers an order's reports 1, 2, 3 and so on, in the order that things happened.
pub type ReportNumber = Int where it >= 1

// `progress` holds the work done since the last such report, and not a running total.
pub type News = progress(amount: Quantity)

pub data Report { number: ReportNumber, news: News }
