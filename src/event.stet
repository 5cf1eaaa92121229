// An earthquake: its stations, where their readings put it, and which to ask for next.
import server/store
import ./coverage { Bearing }
import ./earth { Azimuth, Position }
import ./locator { Location, Reading, Setup, min_stations }
import ./station { Code, Look, Station }

pub const max_stations = 200

pub type Name = Text where it.size <= 200

pub type Event {
  pub readonly name: Name,
  pub readonly setup: Setup,
  pub readonly stations: List<Station>,
  pub readonly location: Location? = none,
}
  claim @stations.size <= max_stations
  // No station is listed twice.
  claim has_distinct_codes(@stations)
  // There's a location exactly when four or more stations contribute a reading.
  claim (@location is not none) == (@stations.count(station => station.reading() is not none) >= 4)

pub Event is store.Row

fn has_distinct_codes(stations: [Station]) -> Bool {
  every i in 0..stations.size {
    every j in 0..i { stations[i].code != stations[j].code }
  }
}

pub type BadStations = too_few | too_many | listed_twice

pub fn Event.new(name: Name, setup: Setup, stations: [Station]) -> Event {
  if stations.size < min_stations { fail BadStations.too_few }
  if stations.size > max_stations { fail BadStations.too_many }
  if not has_distinct_codes(stations) { fail BadStations.listed_twice }
  Event { name, setup, stations, location: locator.locate(setup, readings_of(stations)) }
}

fn readings_of(stations: [Station]) -> List<Reading> {
  claim result.size == stations.count(station => station.reading() is not none)

  stations.filter_map(station => station.reading())
}

pub fn Event.find_station(self, code: Str) -> Int? {
  @stations.find_where(station => station.code == code)
}

// Adds a look at the station in position `at`, and locates the event afresh.
pub fn Event.record(edit self, at: Int, look: Look) {
  require 0 <= at < @stations.size and @stations[at].accepts_look()
  claim @stations[at].looks == (old @stations)[at].looks + [look]
  claim if @location is some(location) {
    locator.is_best_point(@setup, readings_of(@stations), location.point)
  }

  @stations[at].add_look(look)
  @location = locator.locate(@setup, readings_of(@stations))
}

// Where directions are measured from: the location, or until there is one, the rough position.
pub fn Event.centre(self) -> Position {
  if @location is some(location) { @setup.epicentre(location.point) } else { @setup.rough_position }
}

pub fn Event.bearing(self, station: Station) -> Bearing {
  centre = @centre()
  metres = (centre.km_to(station.position) * 1000.0).round().to_int() else panic("it's finite")
  Bearing { azimuth: centre.azimuth_to(station.position), distance_m: metres }
}

// In what follows, `claimed` has the codes of the stations that analysts are working on. Those
// cover their directions already, or analysts who claim together would all be sent the same way.
fn Event.covered(self, claimed: [Code]) -> List<Azimuth> {
  @stations
    .filter(station => claimed.has(station.code) or station.reading() is not none)
    .map(station => @bearing(station).azimuth)
}

fn Event.is_available(self, station: Station, claimed: [Code]) -> Bool {
  station.accepts_look() and not claimed.has(station.code)
}

pub fn Event.next_station(self, claimed: [Code]) -> Station? {
  claim (result is not none) == @stations.any(station => @is_available(station, claimed))
  claim if result is some(chosen) { @stations.has(chosen) and @is_available(chosen, claimed) }
  claim if result is some(chosen) {
    every other in @stations {
      if @is_available(other, claimed) { @gap_at(other, claimed) <= @gap_at(chosen, claimed) }
    }
  }

  available = @stations.filter(station => @is_available(station, claimed))
  chosen = try coverage.choose(@covered(claimed), available.map(station => @bearing(station)))
  available[chosen]
}

// The width of the uncovered arc that a station is in.
spec fn Event.gap_at(self, station: Station, claimed: [Code]) -> Int {
  coverage.gap_around(@covered(claimed), @bearing(station).azimuth).width()
}
