// Requests, reports and events as JSON.

import amend { Event, Flaw, Outcome, Report, Request }
import json

test "messages travel as JSON, and their numbers are checked" {
  expect json.encode(Request { id: 2, based_on: 1, change: :cancel })
    == `{"id":2,"based_on":1,"change":"cancel"}`
  expect json.decode<Report>(`{"number":4,"news":{"correction":[1,20]}}`)
    == Report { number: 4, news: :correction(1, 20) }
  expect json.decode<Report>(`{"number":4,"news":{"stopped":"press broke"}}`).news
    == :stopped("press broke")
  expect json.decode<Report>(`{"number":1,"news":{"cut":[-1,"no"]}}`) fails json.Error { .. }
  expect json.decode<Report>(`{"number":0,"news":{"progress":5}}`) fails json.Error { .. }
  expect json.decode<Report>(`{"number":1,"news":{"progress":-5}}`) fails json.Error { .. }
}

// Callers save events too, so a later version has to go on reading these forms.
test "each kind of event keeps its form in JSON" {
  (event, text): (Event, Str) = each(
    (
      :send(Request { id: 3, based_on: 1, change: :cancel }),
      `{"send":{"id":3,"based_on":1,"change":"cancel"}}`,
    ),
    (:ended(:resize(50), :too_late), `{"ended":[{"resize":50},"too_late"]}`),
    (:overrun(Int.max_value()), `{"overrun":9223372036854775807}`),
    (:missing(2), `{"missing":2}`),
    (:cut(100, 60, "no paper"), `{"cut":[100,60,"no paper"]}`),
    (:stopped(30, "no\nink"), `{"stopped":[30,"no\nink"]}`),
  )

  expect json.encode(event) == text and json.decode<Event>(text) == event
}

test "each outcome keeps its form in JSON" {
  (outcome, part): (Outcome, Str) = each(
    (:accepted, `"accepted"`),
    (:overshot(5), `{"overshot":5}`),
    (:refused("busy"), `{"refused":"busy"}`),
    (:too_late, `"too_late"`),
    (:replaced, `"replaced"`),
    (:unneeded, `"unneeded"`),
  )

  event = Event.ended(:cancel, outcome)
  text = `{"ended":["cancel",` + part + "]}"
  expect json.encode(event) == text and json.decode<Event>(text) == event
}

test "each flaw keeps its form in JSON" {
  (flaw, part): (Flaw, Str) = each(
    (:no_such_progress, `"no_such_progress"`),
    (:no_such_request, `"no_such_request"`),
    (:contradicts_answer, `"contradicts_answer"`),
    (:too_large, `"too_large"`),
    (:raises_order, `"raises_order"`),
  )

  event = Event.unusable(Report { number: 4, news: :accepted(9) }, flaw)
  text = `{"unusable":[{"number":4,"news":{"accepted":9}},` + part + "]}"
  expect json.encode(event) == text and json.decode<Event>(text) == event
}
