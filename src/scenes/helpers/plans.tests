// The events that scenes enter. Start from one of the plans below, vary it with `setting` and
// `with_stations`, and pass it to `enter`, or to `post_event` if it may be refused.
import json
import server/scenarios { Reply, TestClient }
import /src/earth { Latitude, Longitude, Position }
import /src/samples
import /src/station { Code, Station }
import ./people { log_in }

// An event that hasn't been entered yet.
pub data Plan {
  stations: List<Station>,
  arrivals: Map<Text, Moment>,  // the true ones, by code, for stations that may be added later too
  settings: Map<Text, Text> =  // Each value is JSON. These three are the least that has to be sent.
    Map.of_pairs([("rough_latitude", "46"), ("rough_longitude", "-75"), ("wave_speed_km_s", "6")]),
}

pub fn Plan.setting(take self, name: Str, value: Str) -> Plan {
  @settings[name] = value
  self
}

pub fn Plan.with_stations(self, stations: [Station]) -> Plan { Plan { ..self, stations } }

// The body of `POST /events`.
pub fn Plan.json(self) -> Text {
  members = @settings.map((name, value) => "\"{name}\":{value},").join("")
  "\{{members}\"stations\":[{@stations.map(station_json).join(",")}]}"
}

pub fn station_json(station: Station) -> Text {
  json.object()
    .put("code", station.code)
    .put("latitude", station.position.latitude)
    .put("longitude", station.position.longitude)
    .finish()
}

pub fn station_at(code: Code, latitude: Latitude, longitude: Longitude) -> Station {
  Station(code, Position { latitude, longitude })
}

// Takes milliseconds after 2026-03-01T08:00:00Z.
fn arrivals_after_eight(delays: [(Str, Int)]) -> Map<Text, Moment> {
  eight = Moment.from_seconds(1_772_352_000)
  Map.of(delays, ((code, ms)) => (Text(code), eight + Duration.from_ms(ms)))
}

// Stations that the four don't have, for adding late.
pub const station_x = station_at("X", 45.3, -74.0)
pub const station_y = station_at("Y", 46.7, -75.9)

// The example in README.md. One analyst is offered N, S, W and E, in that order. N2 and X2 are
// other codes for N and X.
pub fn the_four() -> Plan {
  Plan {
    stations: [
      station_at("N", 46.4, -75.0),
      station_at("E", 46.0, -74.0),
      station_at("S", 45.4, -75.0),
      station_at("W", 46.0, -75.8),
    ],
    arrivals: arrivals_after_eight([
      ("N", 8_330),
      ("E", 11_840),
      ("S", 10_640),
      ("W", 11_610),
      ("X", 17_100),
      ("N2", 8_330),
      ("X2", 17_100),
    ]),
  }
}

pub fn the_five() -> Plan { the_four().with_stations(the_four().stations + [station_x]) }

// The first few of the stations in src/samples.tests, which are NE, E, S, N, W, SW, SE and NW. Its
// grid is small, so it's quick to locate.
pub fn the_ring(station_count: Size = 8) -> Plan {
  plan = Plan {
    stations: samples.stations.first_items(station_count),
    arrivals: Map.of(samples.stations, it => (Text(it.code), samples.arrival_at(it.position))),
  }

  plan.setting("grid_steps", "20")
}

// Stations out to 300 km. Their arrivals came through `mantle`, which the plan doesn't set.
pub fn the_seven() -> Plan {
  rows: List<(Code, Latitude, Longitude, Int)> = [
    ("O", 46.0, -75.0, 2_070),
    ("A", 46.4, -75.3, 9_340),
    ("B", 46.0, -74.0, 11_470),
    ("C", 45.3, -75.6, 14_810),
    ("D", 48.5, -73.5, 43_300),
    ("E", 45.0, -71.5, 41_490),
    ("F", 43.8, -74.5, 36_150),
  ]

  plan = Plan {
    stations: rows.map(((code, latitude, longitude, _)) => station_at(code, latitude, longitude)),
    arrivals: arrivals_after_eight(rows.map(row => (row.0[..], row.3))),
  }

  plan.setting("wave_speed_km_s", "6.2")
}

// Any number of stations, a kilometre apart. They have no arrivals.
pub fn in_a_line(count: Size) -> Plan {
  stations = List.filled_by(count, at => station_at("S{at}", 44.0 + F64(at) / 100.0, -76.5))
  Plan { stations, arrivals: Map() }
}

// An event that the server has.
pub data Entered { path: Text, arrivals: Map<Text, Moment> = Map() }

pub const unknown_event = Entered { path: "/events/unknown" }

pub fn post_event(by: TestClient, plan: Plan) -> Reply { by.post("/events", plan.json()) }

// The admin enters it, unless someone else is named.
pub fn enter(plan: Plan, by: TestClient? = none) -> Entered {
  created = post_event(by else log_in("chief"), plan)
  Entered { path: "/events/" + created.text_at("id"), arrivals: plan.arrivals }
}

pub fn add_station(by: TestClient, event: Entered, station: Station) -> Reply {
  by.post("{event.path}/stations", station_json(station))
}

pub fn reopen(by: TestClient, event: Entered, code: Str) -> Reply {
  by.post("{event.path}/stations/{code}/reopen", "")
}
