// These tests run the real server on a simulated network, disk and clock.
import json
import tasks
import server/access_test { Customer }
import server/request_search
import server/scenarios {
  Reply, TestClient, anonymous, as_user, kill, move_clock, power_loss, start,
}
import ./samples
import ./scenes/helpers/layer_json { bad_layers, good_layers, mantle }
import ./scenes/helpers/people { hire, log_in, member_json, reset, try_log_in, with_server }
import ./scenes/helpers/plans { in_a_line, station_at }
import ./station { Code, Station }

fn stations_json(stations: [Station]) -> Text {
  objects = stations.map(station => {
    json.object()
      .put("code", station.code)
      .put("latitude", station.position.latitude)
      .put("longitude", station.position.longitude)
      .finish()
  })

  objects.join(",")
}

// The sample event, with its first `station_count` stations.
fn event_json(station_count: Size = samples.stations.size) -> Text {
  `{"rough_latitude":46,"rough_longitude":-75,"wave_speed_km_s":6,"grid_steps":20,"stations":[`
    + stations_json(samples.stations.first_items(station_count))
    + "]}"
}

// Returns the station's code.
fn claim_next(analyst: TestClient, event: Str) -> Text {
  analyst.post("{event}/claim", "").text_at("station")
}

// Sends the station's true arrival, or one that's late by `error`.
fn pick(analyst: TestClient, event: Str, code: Str, error: Duration = 0s) -> Reply {
  station = samples.stations.first_where(it => it.code == code) else panic("no such station")
  arrival = samples.arrival_at(station.position) + error
  analyst.post(
    "{event}/stations/{code}/arrival",
    json.object().put("arrival", "{arrival}").finish(),
  )
}

test "an event is saved once for each idempotency key, and survives a crash" with scenarios {
  with_server(() => {
    chief = log_in("chief").with_header("idempotency-key", "k")
    for _ in 0..2 { expect chief.post("/events", event_json()).status() == 201 }

    kill()
    start([])
    expect chief.get("/events").int_at("events.size") == 1
  })
}

// Sends an event that has these stations, and the example's rough position and speed.
fn post_stations(stations: [Station]) -> Reply {
  settings = `{"rough_latitude":46,"rough_longitude":-75,"wave_speed_km_s":6,`
  log_in("chief").post("/events", settings + `"stations":[` + stations_json(stations) + "]}")
}

// Returns the event's path.
fn enter_stations(stations: [Station]) -> Text {
  "/events/" + post_stations(stations).text_at("id")
}

// Sends the arrival from the example in README.md. X is a fifth station, at 45.3, -74, and X2 is
// another code for it.
fn give(analyst: TestClient, event: Str, code: Str) -> Reply {
  seconds = match code {
    "N" => "08.33"
    "E" => "11.84"
    "S" => "10.64"
    "W" => "11.61"
    "X" | "X2" => "17.10"
    else => panic("no such station")
  }

  arrival = json.object().put("arrival", "2026-03-01T08:00:{seconds}Z").finish()
  analyst.post("{event}/stations/{code}/arrival", arrival)
}

// Expects to be offered these stations in turn, and gives their arrivals.
fn work_through(analyst: TestClient, event: Str, codes: [Str]) {
  for code in codes {
    expect claim_next(analyst, event) == code and give(analyst, event, code).status() == 200
  }
}

fn status_of(analyst: TestClient, event: Str, code: Str) -> Text {
  stations = json.parse(analyst.get(event).body).at("stations").items()
  station =
    stations.first_where(it => it.at("code").as_text() == code) else panic("no such station")
  station.at("status").text()
}

fn statuses_in(reply: Reply) -> List<Text> {
  List.filled_by(reply.int_at("stations.size"), at => reply.text_at("stations.{at}.status"))
}

const late_x = station_at("X", 45.3, -74.0)
const late_y = station_at("Y", 46.7, -75.9)

fn add(by: TestClient, event: Str, station: Station) -> Reply {
  by.post("{event}/stations", stations_json([station]))
}

// The example in README.md, with its stations in its order. Returns the event's path.
fn enter_example() -> Text {
  enter_stations([3, 1, 2, 4][..].map(at => samples.stations[at]))
}

fn reopen(by: TestClient, event: Str, code: Str) -> Reply {
  by.post("{event}/stations/{code}/reopen", "")
}

// Sends a write twice under a key of its own, and says what the repeat got.
fn repeated(by: TestClient, method: Str, path: Str, body: Str = "") -> Text {
  keyed = by.with_header("idempotency-key", "{method}{path}")
  (first, second) = (keyed.call(method, path, body), keyed.call(method, path, body))
  expect first.status() is 200..=204
  if (second.status(), second.body) == (first.status(), first.body) { return "its first reply" }
  if second.status() == 200 { "a new reply" } else { "{second.status()} {second.text_at("error")}" }
}

test "each route's repeat gets what README.md says" with scenarios {
  with_server(() => {
    (ann, chief, event) = (hire("ann"), log_in("chief"), enter_example())
    for (by, method, path, body) in [
      (chief, "POST", "/events", event_json()),
      (chief, "PATCH", event, `{"depth_km":5}`),
      (chief, "POST", "{event}/stations", stations_json([late_x])),
      (chief, "PUT", "/members/ann/access", `{"enabled":true}`),
      (chief, "POST", "{event}/claim", ""),
      (chief, "DELETE", "/claim", ""),
      (ann, "POST", "{event}/claim", ""),
      (ann, "POST", "{event}/stations/N/unreadable", ""),
      (chief, "POST", "{event}/stations/N/reopen", ""),
    ] {
      expect repeated(by, method, path, body) == "its first reply"
    }

    arrival = "{event}/stations/{claim_next(ann, event)}/arrival"
    expect repeated(ann, "POST", arrival, `{"arrival":"2026-03-01T08:00:09Z"}`) == "its first reply"

    new_password = `{"password":"bo password"}`
    expect repeated(chief, "POST", "/members", member_json("bo", :analyst)) == "409 already_done"
    expect repeated(chief, "PUT", "/members/bo/password", new_password) == "409 already_done"

    // Another account under the same key looks like a repeat, and isn't added.
    same_key = chief.with_header("idempotency-key", "POST/members")
    expect same_key.post("/members", member_json("cy", :analyst)).text_at("error") == "already_done"
    expect try_log_in("cy", "cy password").status() == 401

    login = `{"name":"bo","password":"bo password"}`
    expect repeated(anonymous(), "POST", "/login", login) == "a new reply"

    change = `{"old_password":"ann password","password":"only ann knows"}`
    expect repeated(ann, "POST", "/password", change) == "401 bad_key"
    expect try_log_in("ann", "only ann knows").status() == 200
    expect repeated(chief, "POST", "/logout") == "401 bad_key"
  })
}

test "a key outlasts its session, but not a day, and a refusal doesn't use it up" with scenarios {
  with_server(() => {
    (ann, bo, event) = (hire("ann"), hire("bo"), enter_example())
    chief = log_in("chief").with_header("idempotency-key", "k")
    expect reopen(chief, event, "N").status() == 409
    work_through(ann, event, ["N"])
    first = reopen(chief, event, "N")
    expect first.status() == 200 and reopen(chief, event, "S").text_at("error") == "key_reused"

    // The repeat doesn't reopen what has since been answered.
    work_through(bo, event, ["N"])
    expect chief.post("/logout", "").status() == 204 and reopen(chief, event, "N").status() == 401
    move_clock(23h)
    again = log_in("chief").with_header("idempotency-key", "k")
    expect reopen(again, event, "N").body == first.body and status_of(ann, event, "N") == "read"

    move_clock(1h)
    expect statuses_in(reopen(again, event, "N"))[0] == "needs_second_look"
    expect status_of(ann, event, "N") == "needs_second_look"
  })
}

// The whole network shares its events, so a "customer" here is just some people on a shift.
fn set_up_shift(name: Str) -> Customer {
  (seismologist, analyst) = (hire(name, :seismologist), hire("{name}-analyst"))
  same_password = "{name}-spare password"
  _ = hire("{name}-spare").post(
    "/password",
    json.object().put("old_password", same_password).put("password", same_password).finish(),
  )
  _ = seismologist.put("/members/{name}-analyst/access", `{"enabled":true}`)
  _ = reset(seismologist, "{name}-spare")
  _ = log_in("chief").post("/members", member_json("{name}-admin", :admin))
  named = event_json(5).replace(
    `"stations"`,
    `"name":"`
      + name
      + `","depth_km":10,"tolerance_s":0.5,"grid_spacing_km":1,"layers":`
      + mantle
      + `,"stations"`,
  )
  event = "/events/" + seismologist.post("/events", named).text_at("id")
  for _ in 0..3 { _ = pick(analyst, event, claim_next(analyst, event)) }
  _ = analyst.post("{event}/stations/{claim_next(analyst, event)}/unreadable", "")
  _ = claim_next(analyst, event)
  _ = seismologist.patch(event, `{"depth_km":12,"layers":` + good_layers(2) + "}")
  _ = add(seismologist, event, late_x)
  _ = reopen(seismologist, event, "N")
  Customer {
    people: [log_in("{name}-admin"), seismologist, analyst],
    refused: [
      (analyst, "POST /events"),
      (analyst, "PATCH /events/:id"),
      (analyst, "POST /events/:id/stations"),
      (analyst, "POST /events/:id/stations/:code/reopen"),
      (analyst, "/members/*"),
    ],
  }
}

test "each route refuses those who may not use it" with scenarios {
  set_time_limit(5m)
  access_test.run(with_server, set_up_shift, [:shared("/*")])
}

// This sends thousands of generated requests, and fails if one breaks a rule in state.stet, causes
// a panic or gets a 500.
test "no sequence of requests breaks a rule" (seed: request_search.Seed) with scenarios {
  request_search.run(with_server, seed, set_up_shift)
}
