// These tests run the real server on a simulated network, disk and clock.
import json
import tasks
import server/access_test { Customer }
import server/request_search
import server/scenarios {
  Reply, TestClient, anonymous, as_user, kill, move_clock, power_loss, start,
}
import ./earth { Latitude, Longitude, Position }
import ./samples
import ./scenes/helpers/layer_json { bad_layers, good_layers, mantle }
import ./scenes/helpers/people { hire, log_in, member_json, reset, try_log_in, with_server }
import ./scenes/helpers/plans { in_a_line, station_at }
import ./station { Code, Station }

fn stations_json(stations: [Station]) -> Text {
  objects = stations.map(station => {
    json.object()
      .put("code", station.code)
      .put("latitude", station.position.latitude)
      .put("longitude", station.position.longitude)
      .finish()
  })

  objects.join(",")
}

// The sample event, with its first `station_count` stations.
fn event_json(station_count: Size = samples.stations.size) -> Text {
  `{"rough_latitude":46,"rough_longitude":-75,"wave_speed_km_s":6,"grid_steps":20,"stations":[`
    + stations_json(samples.stations.first_items(station_count))
    + "]}"
}

// Returns the event's path.
fn enter_event(station_count: Size = samples.stations.size) -> Text {
  "/events/" + log_in("chief").post("/events", event_json(station_count)).text_at("id")
}

// Returns the station's code.
fn claim_next(analyst: TestClient, event: Str) -> Text {
  analyst.post("{event}/claim", "").text_at("station")
}

// Sends the station's true arrival, or one that's late by `error`.
fn pick(analyst: TestClient, event: Str, code: Str, error: Duration = 0s) -> Reply {
  station = samples.stations.first_where(it => it.code == code) else panic("no such station")
  arrival = samples.arrival_at(station.position) + error
  analyst.post(
    "{event}/stations/{code}/arrival",
    json.object().put("arrival", "{arrival}").finish(),
  )
}

test "an event is saved once for each idempotency key, and survives a crash" with scenarios {
  with_server(() => {
    chief = log_in("chief").with_header("idempotency-key", "k")
    for _ in 0..2 { expect chief.post("/events", event_json()).status() == 201 }

    kill()
    start([])
    expect chief.get("/events").int_at("events.size") == 1
  })
}

// Sends an event that has these stations, and the example's rough position and speed.
fn post_stations(stations: [Station]) -> Reply {
  settings = `{"rough_latitude":46,"rough_longitude":-75,"wave_speed_km_s":6,`
  log_in("chief").post("/events", settings + `"stations":[` + stations_json(stations) + "]}")
}

// Returns the event's path.
fn enter_stations(stations: [Station]) -> Text {
  "/events/" + post_stations(stations).text_at("id")
}

// Sends the arrival from the example in README.md. X is a fifth station, at 45.3, -74, and X2 is
// another code for it.
fn give(analyst: TestClient, event: Str, code: Str) -> Reply {
  seconds = match code {
    "N" => "08.33"
    "E" => "11.84"
    "S" => "10.64"
    "W" => "11.61"
    "X" | "X2" => "17.10"
    else => panic("no such station")
  }

  arrival = json.object().put("arrival", "2026-03-01T08:00:{seconds}Z").finish()
  analyst.post("{event}/stations/{code}/arrival", arrival)
}

// Expects to be offered these stations in turn, and gives their arrivals.
fn work_through(analyst: TestClient, event: Str, codes: [Str]) {
  for code in codes {
    expect claim_next(analyst, event) == code and give(analyst, event, code).status() == 200
  }
}

// Expects to be offered this station, and reports it unreadable.
fn give_up_on(analyst: TestClient, event: Str, code: Str) -> Reply {
  expect claim_next(analyst, event) == code
  analyst.post("{event}/stations/{code}/unreadable", "")
}

fn status_of(analyst: TestClient, event: Str, code: Str) -> Text {
  stations = json.parse(analyst.get(event).body).at("stations").items()
  station =
    stations.first_where(it => it.at("code").as_text() == code) else panic("no such station")
  station.at("status").text()
}

fn place_in(reply: Reply) -> List<Text> {
  ["latitude", "longitude", "station_count"][..].map(name => reply.json_at("location.{name}"))
}

fn statuses_in(reply: Reply) -> List<Text> {
  List.filled_by(reply.int_at("stations.size"), at => reply.text_at("stations.{at}.status"))
}

const late_x = station_at("X", 45.3, -74.0)
const late_y = station_at("Y", 46.7, -75.9)

fn add(by: TestClient, event: Str, station: Station) -> Reply {
  by.post("{event}/stations", stations_json([station]))
}

// The example in README.md, with its stations in its order. Returns the event's path.
fn enter_example() -> Text {
  enter_stations([3, 1, 2, 4][..].map(at => samples.stations[at]))
}

fn read_example(analyst: TestClient, event: Str) {
  work_through(analyst, event, ["N", "S", "W", "E"])
  expect analyst.post("{event}/claim", "").status() == 204
}

fn codes_in(reply: Reply) -> List<Text> {
  List.filled_by(reply.int_at("stations.size"), at => reply.text_at("stations.{at}.code"))
}

// Leaves the example short, with N waiting for a second look.
fn lose_north(analyst: TestClient, event: Str) {
  expect give_up_on(analyst, event, "N").status() == 200
  work_through(analyst, event, ["W", "E", "S"])
  expect status_of(analyst, event, "N") == "needs_second_look"
}

fn reopen(by: TestClient, event: Str, code: Str) -> Reply {
  by.post("{event}/stations/{code}/reopen", "")
}

// Who has answered for the station in position `at`, oldest first.
fn analysts_in(reply: Reply, at: Int) -> List<Text> {
  looks = "stations.{at}.looks"
  List.filled_by(reply.int_at("{looks}.size"), i => reply.text_at("{looks}.{i}.analyst"))
}

test "a mistyped station is reopened, reported unreadable and added under another code"
    with scenarios {
  with_server(() => {
    (ann, bo, cy, sam) = (hire("ann"), hire("bo"), hire("cy"), hire("sam", :seismologist))
    event = enter_example()
    read_example(ann, event)
    expect add(sam, event, station_at("X", 45.3, 74.0)).status() == 201
    work_through(ann, event, ["X"])
    work_through(bo, event, ["X", "E", "N", "S"])
    spoiled = ann.get(event)
    expect place_in(spoiled) == ["46.89171", "-73.68422", "5"]

    reopened = reopen(sam, event, "X")
    expect reopened.status() == 200 and reopened.json_at("location") == spoiled.json_at("location")
    expect statuses_in(reopened)[4] == "needs_second_look" and reopened.int_at("looks_wanted") == 1
    for analyst in [ann, bo] { expect analyst.post("{event}/claim", "").status() == 204 }

    expect cy.post("{event}/claim", "").json_at("is_second_look") == "true"
    expect place_in(give_up_on(cy, event, "X")) == ["45.96399", "-74.90944", "4"]
    mended = ann.get(event)
    expect statuses_in(mended)[4] == "unreadable" and analysts_in(mended, 4) == ["ann", "bo", "cy"]
    expect mended.int_at("looks_wanted") == 0

    expect add(sam, event, Station("X2", late_x.position)).status() == 201
    work_through(ann, event, ["X2"])
    expect place_in(ann.get(event)) == ["45.96399", "-74.90944", "5"]
  })
}

test "a bad second look is reopened and put right, and the station can be reopened again"
    with scenarios {
  with_server(() => {
    (ann, bo, cy, sam) = (hire("ann"), hire("bo"), hire("cy"), hire("sam", :seismologist))
    event = enter_example()
    lose_north(ann, event)
    expect claim_next(bo, event) == "N"
    an_hour_late = `{"arrival":"2026-03-01T09:00:08.33Z"}`
    expect bo.post("{event}/stations/N/arrival", an_hour_late).status() == 200
    work_through(bo, event, ["W"])
    expect place_in(ann.get(event)) == ["45.10438", "-73.89165", "4"]

    reopened = reopen(sam, event, "N")
    expect reopened.status() == 200
    power_loss()
    start([])
    expect ann.get(event).body == reopened.body

    work_through(cy, event, ["N"])
    mended = ann.get(event)
    expect place_in(mended) == ["45.96399", "-74.90944", "4"]
    expect statuses_in(mended) == ["read", "read", "read", "read"]
    expect analysts_in(mended, 0) == ["ann", "bo", "cy"] and mended.json_at("revisions") == "[]"

    expect reopen(sam, event, "N").status() == 200
    for analyst in [ann, bo, cy] { expect analyst.post("{event}/claim", "").status() == 204 }
    expect give_up_on(sam, event, "N").json_at("location") == "null"
    withdrawn = ann.get(event)
    expect statuses_in(withdrawn)[0] == "unreadable" and withdrawn.int_at("looks_wanted") == 0
    expect analysts_in(withdrawn, 0) == ["ann", "bo", "cy", "sam"]
  })
}

test "a reopened station waits however well it fits, through a revision and an addition"
    with scenarios {
  with_server(() => {
    (ann, bo, sam, event) = (hire("ann"), hire("bo"), hire("sam", :seismologist), enter_example())
    expect claim_next(ann, event) == "N"
    a_second_late = `{"arrival":"2026-03-01T08:00:09.33Z"}`
    expect ann.post("{event}/stations/N/arrival", a_second_late).status() == 200
    work_through(ann, event, ["S", "W", "E"])
    expect place_in(ann.get(event)) == ["45.93699", "-74.88362", "4"]
    expect statuses_in(ann.get(event)) == ["read", "read", "read", "read"]

    expect reopen(sam, event, "N").status() == 200
    lenient = sam.patch(event, `{"tolerance_s":5}`)
    expect statuses_in(lenient)[0] == "needs_second_look"
    expect lenient.json_at("stations.0.residual_s") == "0.103"
    expect ann.get("/events").int_at("events.0.looks_wanted") == 1
    expect ann.post("{event}/claim", "").status() == 204

    if each(false, true) {
      expect statuses_in(add(sam, event, late_y))[0] == "needs_second_look"
    }

    work_through(bo, event, ["N"])
    expect place_in(ann.get(event)) == ["45.96399", "-74.90944", "4"]
  })
}

// Returns the event's path.
fn enter_five() -> Text {
  enter_stations([3, 1, 2, 4][..].map(at => samples.stations[at]) + [late_x])
}

test "an unreadable can be reopened though its event isn't short" with scenarios {
  with_server(() => {
    (ann, bo, sam, event) = (hire("ann"), hire("bo"), hire("sam", :seismologist), enter_five())
    expect give_up_on(ann, event, "N").status() == 200
    work_through(ann, event, ["W", "E", "S", "X"])
    expect status_of(ann, event, "N") == "unreadable"
    expect ann.get(event).json_at("location.gap_deg") == "172.7"

    expect reopen(sam, event, "N").status() == 200
    work_through(bo, event, ["N"])
    expect place_in(ann.get(event)) == ["45.96399", "-74.90944", "5"]
    expect ann.get(event).json_at("location.gap_deg") == "94.6"
  })
}

fn read_five(analyst: TestClient, event: Str) {
  for _ in 0..5 {
    expect give(analyst, event, claim_next(analyst, event)).status() == 200
  }
}

test "reopened stations are offered by their gaps, and wait on if they're given back"
    with scenarios {
  with_server(() => {
    (ann, bo, cy, sam) = (hire("ann"), hire("bo"), hire("cy"), hire("sam", :seismologist))
    event = enter_five()
    read_five(ann, event)
    for code in ["E", "W"] { expect reopen(sam, event, code).status() == 200 }
    offer = bo.post("{event}/claim", "")
    expect offer.text_at("station") == "W" and claim_next(cy, event) == "E"

    move_clock(10m)
    before = ann.get(event)
    again = reopen(sam, event, "W")
    expect again.status() == 200 and again.body == before.body
    expect statuses_in(again)[3] == "claimed" and bo.get("/claim").body == offer.body

    expect bo.delete("/claim").status() == 204 and status_of(bo, event, "W") == "needs_second_look"
    work_through(bo, event, ["W"])
    expect status_of(bo, event, "W") == "read" and bo.post("{event}/claim", "").status() == 204
  })
}

test "a second look that's under way ends the wait of a reopening, even if it's late"
    with scenarios {
  with_server(() => {
    (ann, bo, cy, event) = (hire("ann"), hire("bo"), hire("cy"), enter_example())
    lose_north(ann, event)
    offer = bo.post("{event}/claim", "")
    (delay, status) = each((10m, "claimed"), (1h, "needs_second_look"))
    move_clock(delay)
    expect statuses_in(reopen(log_in("chief"), event, "N"))[0] == status
    expect bo.get("/claim").body == offer.body

    expect give(bo, event, "N").int_at("looks_wanted") == 0
    expect cy.post("{event}/claim", "").status() == 204
  })
}

test "a refused reopening says why, and changes nothing" with scenarios {
  with_server(() => {
    (ann, bo, sam, event) = (hire("ann"), hire("bo"), hire("sam", :seismologist), enter_example())
    work_through(ann, event, ["N"])
    expect claim_next(bo, event) == "S"
    before = ann.get(event)
    for code in ["E", "S"] {
      refusal = reopen(sam, event, code)
      expect refusal.status() == 409 and refusal.text_at("error") == "no_look"
      expect refusal.text_at("message") == "this station has no look yet, so it can't be reopened"
    }

    for (path, code) in [(event[..], "Q"), (event[..], "n"), ("/events/unknown", "N")] {
      expect reopen(sam, path, code).status() == 404 and reopen(ann, path, code).status() == 403
    }

    for code in ["N", "E"] { expect reopen(ann, event, code).status() == 403 }
    expect reopen(anonymous(), event, "N").status() == 401
    expect ann.get(event).body == before.body
  })
}

fn reopen_or_give(people: [TestClient], turn: Int, event: Str) -> Reply {
  match turn {
    0 => reopen(people[turn], event, "N")
    1 => reopen(people[turn], event, "E")
    else => give(people[turn], event, "N")
  }
}

test "whatever fails, reopenings that race an answer lose nothing" with scenarios {
  with_server(() => {
    (ann, bo, sam, event) = (hire("ann"), hire("bo"), hire("sam", :seismologist), enter_example())
    expect sam.patch(event, `{"grid_steps":20}`).status() == 200
    lose_north(ann, event)
    expect claim_next(bo, event) == "N"
    people = [sam, log_in("chief"), bo].map(it => it.with_header("idempotency-key", "k"))
    replies = simulate(() => tasks.map_index(3, turn => reopen_or_give(people, turn, event)))

    kept = ann.get(event)
    if replies[1].end is :status(200) { expect statuses_in(kept)[1] == "needs_second_look" }
    if replies[2].end is :status(200) { expect analysts_in(kept, 0) == ["ann", "bo"] }

    retries = List.filled_by(3, turn => reopen_or_give(people, turn, event))
    expect retries.all(reply => reply.status() == 200)

    // N still waits only if Bo's answer came before its reopening.
    north = if analysts_in(retries[0], 0).has("bo") { "needs_second_look" } else { "read" }
    shown = ann.get(event)
    expect statuses_in(shown) == [north, "needs_second_look", "read", "read"]
    expect analysts_in(shown, 0) == ["ann", "bo"]
    expect place_in(shown) == ["45.96399", "-74.90944", "4"]
  })
}

type Slip = no_slip | within_tolerance | early | very_late | gives_up

// Answers for whichever station the analyst is offered, if there is one.
fn slip_up(analyst: TestClient, event: Str, slip: Slip) {
  offer = analyst.post("{event}/claim", "")
  if offer.status() == 204 { return }
  code = offer.text_at("station")
  reply = match slip {
    :no_slip => pick(analyst, event, code)
    :within_tolerance => pick(analyst, event, code, 900ms)
    :early => pick(analyst, event, code, -5s)
    :very_late => pick(analyst, event, code, 50m)
    :gives_up => analyst.post("{event}/stations/{code}/unreadable", "")
  }

  expect reply.status() == 200
}

// SW is entered at a wrong position, and Ann and Bo answer as badly as they like. Whatever that
// leaves, one careful analyst has to be able to get the location that five good readings give.
test "no mistake in a position or an answer spoils an event for good" (
  mistyped: Position,
  slips: [(Slip, Slip); 6],
) with scenarios {
  with_server(() => {
    (ann, bo, cy, chief) = (hire("ann"), hire("bo"), hire("cy"), log_in("chief"))
    (event, flawless) = (enter_event(5), enter_event(5))
    for _ in 0..5 { slip_up(cy, flawless, :no_slip) }

    // This is refused if it happens to be at another station's site.
    _ = add(chief, event, Station("SW", mistyped))
    for (hers, his) in slips {
      slip_up(ann, event, hers)
      slip_up(bo, event, his)
    }

    codes = codes_in(ann.get(event))
    for code in codes { expect reopen(chief, event, code).status() == 200 }
    for _ in codes {
      slip_up(cy, event, if claim_next(cy, event) == "SW" { :gives_up } else { :no_slip })
    }

    mended = ann.get(event)
    expect mended.json_at("location") == ann.get(flawless).json_at("location")
    expect mended.int_at("looks_wanted") == 0
  })
}

// Sends a write twice under a key of its own, and says what the repeat got.
fn repeated(by: TestClient, method: Str, path: Str, body: Str = "") -> Text {
  keyed = by.with_header("idempotency-key", "{method}{path}")
  (first, second) = (keyed.call(method, path, body), keyed.call(method, path, body))
  expect first.status() is 200..=204
  if (second.status(), second.body) == (first.status(), first.body) { return "its first reply" }
  if second.status() == 200 { "a new reply" } else { "{second.status()} {second.text_at("error")}" }
}

test "each route's repeat gets what README.md says" with scenarios {
  with_server(() => {
    (ann, chief, event) = (hire("ann"), log_in("chief"), enter_example())
    for (by, method, path, body) in [
      (chief, "POST", "/events", event_json()),
      (chief, "PATCH", event, `{"depth_km":5}`),
      (chief, "POST", "{event}/stations", stations_json([late_x])),
      (chief, "PUT", "/members/ann/access", `{"enabled":true}`),
      (chief, "POST", "{event}/claim", ""),
      (chief, "DELETE", "/claim", ""),
      (ann, "POST", "{event}/claim", ""),
      (ann, "POST", "{event}/stations/N/unreadable", ""),
      (chief, "POST", "{event}/stations/N/reopen", ""),
    ] {
      expect repeated(by, method, path, body) == "its first reply"
    }

    arrival = "{event}/stations/{claim_next(ann, event)}/arrival"
    expect repeated(ann, "POST", arrival, `{"arrival":"2026-03-01T08:00:09Z"}`) == "its first reply"

    new_password = `{"password":"bo password"}`
    expect repeated(chief, "POST", "/members", member_json("bo", :analyst)) == "409 already_done"
    expect repeated(chief, "PUT", "/members/bo/password", new_password) == "409 already_done"

    // Another account under the same key looks like a repeat, and isn't added.
    same_key = chief.with_header("idempotency-key", "POST/members")
    expect same_key.post("/members", member_json("cy", :analyst)).text_at("error") == "already_done"
    expect try_log_in("cy", "cy password").status() == 401

    login = `{"name":"bo","password":"bo password"}`
    expect repeated(anonymous(), "POST", "/login", login) == "a new reply"

    change = `{"old_password":"ann password","password":"only ann knows"}`
    expect repeated(ann, "POST", "/password", change) == "401 bad_key"
    expect try_log_in("ann", "only ann knows").status() == 200
    expect repeated(chief, "POST", "/logout") == "401 bad_key"
  })
}

test "a key outlasts its session, but not a day, and a refusal doesn't use it up" with scenarios {
  with_server(() => {
    (ann, bo, event) = (hire("ann"), hire("bo"), enter_example())
    chief = log_in("chief").with_header("idempotency-key", "k")
    expect reopen(chief, event, "N").status() == 409
    work_through(ann, event, ["N"])
    first = reopen(chief, event, "N")
    expect first.status() == 200 and reopen(chief, event, "S").text_at("error") == "key_reused"

    // The repeat doesn't reopen what has since been answered.
    work_through(bo, event, ["N"])
    expect chief.post("/logout", "").status() == 204 and reopen(chief, event, "N").status() == 401
    move_clock(23h)
    again = log_in("chief").with_header("idempotency-key", "k")
    expect reopen(again, event, "N").body == first.body and status_of(ann, event, "N") == "read"

    move_clock(1h)
    expect statuses_in(reopen(again, event, "N"))[0] == "needs_second_look"
    expect status_of(ann, event, "N") == "needs_second_look"
  })
}

// The whole network shares its events, so a "customer" here is just some people on a shift.
fn set_up_shift(name: Str) -> Customer {
  (seismologist, analyst) = (hire(name, :seismologist), hire("{name}-analyst"))
  same_password = "{name}-spare password"
  _ = hire("{name}-spare").post(
    "/password",
    json.object().put("old_password", same_password).put("password", same_password).finish(),
  )
  _ = seismologist.put("/members/{name}-analyst/access", `{"enabled":true}`)
  _ = reset(seismologist, "{name}-spare")
  _ = log_in("chief").post("/members", member_json("{name}-admin", :admin))
  named = event_json(5).replace(
    `"stations"`,
    `"name":"`
      + name
      + `","depth_km":10,"tolerance_s":0.5,"grid_spacing_km":1,"layers":`
      + mantle
      + `,"stations"`,
  )
  event = "/events/" + seismologist.post("/events", named).text_at("id")
  for _ in 0..3 { _ = pick(analyst, event, claim_next(analyst, event)) }
  _ = analyst.post("{event}/stations/{claim_next(analyst, event)}/unreadable", "")
  _ = claim_next(analyst, event)
  _ = seismologist.patch(event, `{"depth_km":12,"layers":` + good_layers(2) + "}")
  _ = add(seismologist, event, late_x)
  _ = reopen(seismologist, event, "N")
  Customer {
    people: [log_in("{name}-admin"), seismologist, analyst],
    refused: [
      (analyst, "POST /events"),
      (analyst, "PATCH /events/:id"),
      (analyst, "POST /events/:id/stations"),
      (analyst, "POST /events/:id/stations/:code/reopen"),
      (analyst, "/members/*"),
    ],
  }
}

test "each route refuses those who may not use it" with scenarios {
  set_time_limit(5m)
  access_test.run(with_server, set_up_shift, [:shared("/*")])
}

// This sends thousands of generated requests, and fails if one breaks a rule in state.stet, causes
// a panic or gets a 500.
test "no sequence of requests breaks a rule" (seed: request_search.Seed) with scenarios {
  request_search.run(with_server, seed, set_up_shift)
}
