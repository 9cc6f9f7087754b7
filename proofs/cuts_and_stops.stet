// Why the order is cut or stopped only as the reports say, and never raised by that (rule 1).

part of amend

// This is what Order claims of the confirmed order and the reports.
spec fn Stage.is_on_record(self) -> Bool {
  promises.is_on_record(@now.confirmed, @now.agreed, @sequence)
    and (@now.confirmed.version == 0 or @sequence.has(:accepted(@now.confirmed.version)))
}

proof fn record_lasts(stage: Stage, report: Report) {
  require stage.is_ready_for(report), stage.is_on_record()

  claim stage.after(report).is_on_record()
}

spec fn Stage.keeps_cuts_and_stops(self) -> Bool {
  promises.is_agreed_or_cut(@start.confirmed, @now.confirmed, @start.unanswered, @reports)
    and promises.tells_of_cuts_and_stops(@start.confirmed, @now.confirmed, @now.events)
    and if promises.only_cuts_or_stops(@reports) {
      @now.confirmed.quantity <= @start.confirmed.quantity and overrun_in(@now.events) == 0
    }
}

proof fn cuts_and_stops_last(stage: Stage, report: Report) {
  require stage.is_ready_for(report), stage.sends_nothing(), stage.keeps_cuts_and_stops()

  claim stage.after(report).keeps_cuts_and_stops()
}
