// Rules about several calls. This file is only here for its proofs, and can't be imported.

import ./amend { Change, Event, Order, Report, RequestId, overrun_in }
import ./core/promises { answers, cancellations_in }

pub type Input = ask(Change) | receive(Report)

// Whatever happens next, the work stays within the maximum that was stated at the start, plus the
// overruns that are announced, as long as the customer doesn't ask for more than that maximum.
pub fn stays_within_maximum(edit order: Order, inputs: [Input]) -> List<Event> {
  spec stated = (old order).figures().maximum
  proved require every input in inputs {
    if input is :ask(:resize(total)) { total <= stated }
  }

  claim order.figures().done <= stated + overrun_in(result)

  var events = List<Event>()
  for input in inputs {
    invariant order.figures().maximum <= stated + overrun_in(events)

    match input {
      :ask(change) => events.append(order.ask(change))
      :receive(report) => events.append(order.receive(report) catch _ { continue })
    }
  }

  events
}

// Nothing that arrived before a request was made can settle it. Until an answer to it arrives, it
// doesn't take effect, and it stays unanswered unless another request cancels the order.
pub fn waits_for_its_answer(edit order: Order, id: RequestId, inputs: [Input]) {
  proved require id > order.requests_made()
  proved require every input in inputs {
    if input is :receive(report) { not answers(report.news, id) }
  }

  claim order.is_unsettled(id)

  for input in inputs {
    invariant order.is_unsettled(id) and not order.is_holding_answer(id)

    match input {
      :ask(change) => _ = order.ask(change)
      :receive(report) => _ = order.receive(report) catch _ { continue }
    }
  }
}

// A cancellation leads to two requests at most, whatever follows, until the customer cancels again.
pub fn tries_twice_at_most(edit order: Order, inputs: [Input]) -> List<Event> {
  proved require not inputs.has(:ask(:cancel))

  claim cancellations_in(result) <= 2

  var events = order.ask(:cancel)
  for input in inputs {
    invariant cancellations_in(events) + order.tries_left() <= 2

    match input {
      :ask(change) => events.append(order.ask(change))
      :receive(report) => events.append(order.receive(report) catch _ { continue })
    }
  }

  events
}
