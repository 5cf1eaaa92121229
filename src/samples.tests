// An event for the tests to share, and ways to work on it without a server.
import ./earth { Azimuth, Position }
import ./event { Event }
import ./locator { Setup }
import ./station { Answer, Look, Station }

pub const setup = Setup {
  rough_position: Position { latitude: 46.0, longitude: -75.0 },
  depth_km: 10.0,
  wave_speed_km_s: 6.0,
  grid_spacing_km: 1.0,
  grid_steps: 20,
}

// Each is named for its direction from the rough position. N is the nearest, and W is nearer than
// E.
pub const stations: List<Station> = [
  Station("NE", Position { latitude: 46.5, longitude: -74.3 }),
  Station("E", Position { latitude: 46.0, longitude: -74.0 }),
  Station("S", Position { latitude: 45.4, longitude: -75.0 }),
  Station("N", Position { latitude: 46.4, longitude: -75.0 }),
  Station("W", Position { latitude: 46.0, longitude: -75.8 }),
  Station("SW", Position { latitude: 45.5, longitude: -75.6 }),
  Station("SE", Position { latitude: 45.6, longitude: -74.4 }),
  Station("NW", Position { latitude: 46.6, longitude: -75.7 }),
]

pub fn new_event() -> Event {
  Event("Sample", setup, 1, stations) catch _ { panic("the sample's stations are valid") }
}

// The real quake is about 7 km east and 4 km south of the rough position, at 2027-03-01T08:00:00Z.
pub const quake = Position { latitude: 45.964, longitude: -74.909 }
pub const origin_time = Moment.from_seconds(1_803_888_000)

// When the wave reaches a station, by the law of cosines and not by the locator's vectors.
pub fn arrival_at(station: Position, epicentre: Position = quake) -> Moment {
  (outer, inner) = (6371.0, 6371.0 - setup.depth_km)
  angle = epicentre.km_to(station) / outer
  km = (outer * outer + inner * inner - 2.0 * outer * inner * angle.cos()).sqrt()
  ms = (km / setup.wave_speed_km_s * 1000.0).round().to_int() else panic("it's finite")
  origin_time + Duration.from_ms(ms)
}

pub fn index_of(event: Event, code: Str) -> Int {
  event.find_station(code) else panic("no such station")
}

pub fn station_of(event: Event, code: Str) -> Station { event.stations[index_of(event, code)] }

pub fn answer(edit event: Event, code: Str, given: Answer, analyst: Str = "ann") {
  look = Look { analyst, answer: given, answered_at: origin_time + 1h }
  event.record(index_of(event, code), look)
}

// Gives the station's true arrival, or one that's late by `error`.
pub fn pick(edit event: Event, code: Str, error: Duration = 0s, analyst: Str = "ann") {
  answer(edit event, code, :arrival(arrival_at(station_of(event, code).position) + error), analyst)
}

// The place that's this far off in this direction. It doesn't use `km_to` or `azimuth_to`, so a
// test can check those by it.
pub fn moved(from: Position, heading: Azimuth, km: F64) -> Position {
  angle = (F64(heading) / 10.0).to_radians()
  from.compass().point(km * angle.sin(), km * angle.cos(), 0.0).position()
}
