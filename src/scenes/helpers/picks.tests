// What an analyst does. The first few send one request each, and the rest are made of those.
import json
import server/scenarios { Reply, TestClient }
import ./plans { Entered }
import ./replies { status_in }

pub fn try_claim(analyst: TestClient, event: Entered) -> Reply {
  analyst.post("{event.path}/claim", "")
}

// Returns the station's code.
pub fn claim_next(analyst: TestClient, event: Entered) -> Text {
  try_claim(analyst, event).text_at("station")
}

// For a time that has to be written in a certain way. Otherwise use `pick`.
pub fn send_arrival(analyst: TestClient, event: Entered, code: Str, time: Str) -> Reply {
  analyst.post("{event.path}/stations/{code}/arrival", json.object().put("arrival", time).finish())
}

// Sends the station's true arrival, or one that's late by `error`.
pub fn pick(analyst: TestClient, event: Entered, code: Str, error: Duration = 0s) -> Reply {
  arrival = event.arrivals.get(code) else panic("the plan has no arrival for this station")
  send_arrival(analyst, event, code, "{arrival + error}")
}

pub fn report_unreadable(analyst: TestClient, event: Entered, code: Str) -> Reply {
  analyst.post("{event.path}/stations/{code}/unreadable", "")
}

// Expects to be offered this station, and reports it unreadable.
pub fn give_up_on(analyst: TestClient, event: Entered, code: Str) -> Reply {
  expect claim_next(analyst, event) == code
  report_unreadable(analyst, event, code)
}

// Expects to be offered these stations in turn, and picks them.
pub fn work_through(analyst: TestClient, event: Entered, codes: [Str]) {
  for code in codes {
    expect claim_next(analyst, event) == code and pick(analyst, event, code).status() == 200
  }
}

// Picks this many stations, whichever are offered.
pub fn read_any(analyst: TestClient, event: Entered, count: Size) {
  for _ in 0..count {
    expect pick(analyst, event, claim_next(analyst, event)).status() == 200
  }
}

// Reads all eight stations of the ring, and is three seconds late at N.
pub fn misread_north(analyst: TestClient, event: Entered) {
  for _ in 0..8 {
    code = claim_next(analyst, event)
    expect pick(analyst, event, code, if code == "N" { 3s } else { 0s }).status() == 200
  }
}

// Reads the four rightly, which leaves nothing to do.
pub fn read_the_four(analyst: TestClient, event: Entered) {
  work_through(analyst, event, ["N", "S", "W", "E"])
  expect try_claim(analyst, event).status() == 204
}

// Leaves the four short, with N waiting for a second look.
pub fn lose_north(analyst: TestClient, event: Entered) {
  expect give_up_on(analyst, event, "N").status() == 200
  work_through(analyst, event, ["W", "E", "S"])
  expect status_in(analyst.get(event.path), "N") == "needs_second_look"
}
