// Rules about several calls. This file is only here for its proofs, and can't be imported.

import ./amend { Change, Event, Order, Report, overrun_in }

pub type Input = ask(Change) | receive(Report)

// Whatever happens next, the work stays within the maximum that was stated at the start, plus the
// overruns that are announced, as long as the customer doesn't ask for more than that maximum.
pub fn stays_within_maximum(edit order: Order, inputs: [Input]) -> List<Event> {
  spec stated = (old order).figures().maximum
  proved require every input in inputs {
    if input is :ask(:resize(total)) { total <= stated }
  }

  claim order.figures().done <= stated + overrun_in(result)

  var events = List<Event>()
  for input in inputs {
    invariant order.figures().maximum <= stated + overrun_in(events)

    match input {
      :ask(change) => events.append(order.ask(change))
      :receive(report) => events.append(order.receive(report) catch _ { continue })
    }
  }

  events
}
