// Turns reports that arrive late, twice or out of order into the sequence that the performer wrote.

part saving/inbox

import json { Json }
import ./messages { News, Report, ReportNumber }
import ./promises { answers }

pub type Inbox {
  // Reports 1, 2, 3 and so on. They're kept so that a repeat can be told from a conflict.
  pub readonly taken: List<News>,
  // Reports that have arrived and haven't had their turn.
  pub readonly held: Map<ReportNumber, News>,
  // Answers that arrived before their request was made. They can't be about a request that's given
  // that id while they wait.
  pub readonly premature: Set<ReportNumber> = Set(),
}
  claim every number, _ in @held { number > @taken.size }
  claim every number in @premature { number <= @taken.size or @held.has(number) }

pub Inbox is Equal

// Two different reports had the same number.
pub data Conflict { number: ReportNumber }

pub Conflict is Shown {
  fn text(self) -> Text {
    "report {@number} differs from an earlier report with that number"
  }
}

pub fn Inbox.new() -> Inbox { Inbox { taken: [], held: Map() } }

pub fn Inbox.next_number(self) -> ReportNumber { @taken.size + 1 }

pub fn Inbox.has_gap(self) -> Bool { not @held.is_empty() }

// Holds a report until its turn. Returns false if it has arrived before.
pub fn Inbox.add(edit self, report: Report, requests_made: Size) -> Bool fails Conflict {
  if (@taken.get(report.number - 1) else @held.get(report.number)) is some(known) {
    if known != report.news { fail Conflict { number: report.number } }
    return false
  }

  @held[report.number] = report.news
  if is_premature(report.news, requests_made) { @premature.add(report.number) }
  true
}

fn is_premature(news: News, requests_made: Size) -> Bool {
  news.answered() is some(id) and id > requests_made
}

// Returns the next report in the sequence, if it has arrived.
pub fn Inbox.take_next(edit self) -> Report? {
  number = @next_number()
  news = try @held.swap_remove(number)
  @taken.push(news)
  Report { number, news }
}

pub spec fn Inbox.has_marked(self, requests_made: Int) -> Bool {
  every number, news in @held {
    @premature.has(number) or (news.answered() else 0) <= requests_made
  }
}

// A report that's waiting for its turn could settle this request.
pub spec fn Inbox.holds_answer(self, id: Int) -> Bool {
  any number, news in @held { answers(news, id) and not @premature.has(number) }
}

// What the report with this number said, if it has arrived.
pub spec fn Inbox.heard(self, number: ReportNumber) -> News? {
  if number <= @taken.size { @taken[number - 1] } else { @held.get(number) }
}
