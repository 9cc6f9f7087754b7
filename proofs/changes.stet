// Why no report adds a change or loses one, or wrongly calls one too late (rules 6 and 7).

part of amend

// The unsent change is as it was, or a cancellation has come back for its second try, or a stop has
// ended it. And a cancellation that named an old version hasn't been given up.
spec fn Stage.keeps_changes(self) -> Bool {
  has_come_back = @start.unanswered.any(request => request.change is :cancel)
    and @start.unsent is none
    and @now.is_second_try
  (@now.unsent == @start.unsent
      or has_come_back
      or (@now.confirmed.is_stopped and @now.unsent is none))
    and if @start.unsent is none and names_old_version(@start) {
      promises.has_ended(@now.confirmed) or @now.unsent == :cancel or names_old_version(@now)
    }
}

proof fn changes_last(stage: Stage, report: Report) {
  require stage.is_ready_for(report), stage.sends_nothing(), stage.keeps_changes()

  claim stage.after(report).keeps_changes()
}

spec fn Stage.loses_no_change(self) -> Bool {
  every change: Change { accounts_for(change, @now) == accounts_for(change, @start) }
}

proof fn accounts_last(stage: Stage, report: Report) {
  require stage.is_ready_for(report), stage.loses_no_change()

  claim stage.after(report).loses_no_change()
}

// After a cancellation is too late, no unanswered resize could leave more to do.
spec fn Stage.is_right_about_lateness(self) -> Bool {
  if promises.has_correction(@reports) { return true }
  promises.is_right_about_lateness(@now.confirmed, @done(), @now.events)
    and (not @now.events.has(:ended(:cancel, :too_late)) or every request in @now.unanswered {
      if request.change is :resize(total) { total <= @done() }
    })
}

proof fn lateness_lasts(stage: Stage, report: Report) {
  require stage.is_ready_for(report), stage.is_right_about_lateness()

  claim stage.after(report).is_right_about_lateness()
}
