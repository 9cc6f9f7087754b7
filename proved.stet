// Rules about several calls. This file is only here for its proofs, and can't be imported.

import json
import ./amend { Change, Event, Order, Report, RequestId, overrun_in }
import ./core/promises { answers, cancellations_in, sends_nothing }

pub type Input = ask(Change) | receive(Report)

// Whatever happens next, the work stays within the maximum that was stated at the start, plus the
// overruns that are announced, as long as the customer asks for no total that would pass that
// maximum with its overs.
pub fn stays_within_maximum(edit order: Order, inputs: [Input]) -> List<Event> {
  spec stated = (old order).figures().maximum
  proved require every input in inputs {
    if input is :ask(:resize(total)) { order.with_overs(total) <= stated }
  }

  claim order.figures().done <= stated + overrun_in(result)

  var events = List<Event>()
  for input in inputs {
    invariant order.figures().maximum <= stated + overrun_in(events)

    match input {
      :ask(change) => events.append(order.ask(change))
      :receive(report) => events.append(order.receive(report) catch _ { continue })
    }
  }

  events
}

// Nothing that arrived before a request was made can settle it. Until an answer to it arrives, it
// doesn't take effect, and it stays unanswered unless the order is canceled or stopped.
pub fn waits_for_its_answer(edit order: Order, id: RequestId, inputs: [Input]) {
  proved require id > order.requests_made()
  proved require every input in inputs {
    if input is :receive(report) { not answers(report.news, id) }
  }

  claim order.is_unsettled(id)

  for input in inputs {
    invariant order.is_unsettled(id) and not order.is_holding_answer(id)

    match input {
      :ask(change) => _ = order.ask(change)
      :receive(report) => _ = order.receive(report) catch _ { continue }
    }
  }
}

// A cancellation leads to two requests at most, whatever follows, until the customer cancels again.
pub fn tries_twice_at_most(edit order: Order, inputs: [Input]) -> List<Event> {
  proved require not inputs.has(:ask(:cancel))

  claim cancellations_in(result) <= 2

  var events = order.ask(:cancel)
  for input in inputs {
    invariant cancellations_in(events) + order.tries_left() <= 2

    match input {
      :ask(change) => events.append(order.ask(change))
      :receive(report) => events.append(order.receive(report) catch _ { continue })
    }
  }

  events
}

// Once the performer has stopped, nothing is sent and nothing remains, whatever follows.
pub fn stays_stopped(edit order: Order, inputs: [Input]) -> List<Event> {
  proved require order.confirmed().is_stopped

  claim order.confirmed() == (old order).confirmed()
  claim sends_nothing(result) and order.unanswered().is_empty()
  claim order.figures().remaining == 0 and order.figures().possible == 0

  var events = List<Event>()
  for input in inputs {
    // The order is still stopped, so the next call can't send anything either.
    invariant order.confirmed() == (old order).confirmed() and sends_nothing(events)

    match input {
      :ask(change) => events.append(order.ask(change))
      :receive(report) => events.append(order.receive(report) catch _ { continue })
    }
  }

  events
}

// No event has to be lost in a restart, since each can be saved and read back.
pub proof fn every_event_reads_back(event: Event) {
  claim json.try_decode<Event>(json.encode(event)) == event
}
