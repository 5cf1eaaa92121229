// An earthquake as it's stored, and each way in which it can change.
import server/store
import ./earth { Position }
import ./location_report { LocationReport }
import ./locator { Location, Reading, Setup, min_stations }
import ./revision { Changes, Revision }
import ./settings { Name, Settings, Tolerance }
import ./sites { share_site }
import ./station { Code, Look, Station }

pub const max_stations = 200

pub type Event {
  pub readonly name: Name,
  pub readonly setup: Setup,
  pub readonly tolerance: Tolerance,  // the largest residual that counts as fitting
  pub readonly stations: List<Station>,
  pub readonly location: Location? = none,
  pub readonly revisions: List<Revision> = [],  // oldest first
}
  claim @stations.size <= max_stations
  // No station is listed twice.
  // allow(slow-guard): there are at most 200 stations
  claim every i in 0..@stations.size {
    every j in i + 1..@stations.size { @stations[i].code != @stations[j].code }
  }
  // There's a location exactly when four or more stations contribute a reading.
  claim (@location is not none) == (@stations.count(station => station.reading() is not none) >= 4)

pub Event is store.Row

// The location is what a search of the readings would give now. `State.rules` has this proved of
// every stored event. As a claim on the type, it would cost a search whenever a row is read.
pub spec fn Event.is_up_to_date(self) -> Bool {
  locator.locate(@setup, @readings()) returns _
    and identical(@location, locator.locate(@setup, @readings()))
}

pub proof fn up_to_date_is_best(event: Event) {
  require event.is_up_to_date()
  claim if event.location is some(location) {
    locator.is_best_location(event.setup, event.readings(), location)
  }
}

// An event has the same location and residuals whether it was entered with its settings and
// stations, or got them later.
pub proof fn only_setup_and_readings_matter(one: Event, other: Event, station: Station) {
  require one.is_up_to_date() and other.is_up_to_date()
  require identical(one.setup, other.setup) and identical(one.readings(), other.readings())
  claim one.location == other.location
  claim one.residual_ms(station) == other.residual_ms(station)
}

fn has_distinct_codes(stations: [Station]) -> Bool {
  every i in 0..stations.size {
    every j in 0..i { stations[i].code != stations[j].code }
  }
}

pub type BadStations = too_few | too_many | listed_twice | shared_site(Code, Code)

// Separate sites can't be a claim on the type, since events that were stored before that rule may
// break it, and they still have to open.
pub fn Event.new(name: Name, setup: Setup, tolerance: Tolerance, stations: [Station]) -> Event {
  claim succeeds
    == (4 <= stations.size <= 200
      and has_distinct_codes(stations)
      and sites.are_separate(stations, first: 0))
  claim if succeeds { result.is_up_to_date() }

  if stations.size < min_stations { fail BadStations.too_few }
  if stations.size > max_stations { fail BadStations.too_many }
  if not has_distinct_codes(stations) { fail BadStations.listed_twice }
  if sites.find_shared(stations, first: 0) is some((one, other)) {
    fail BadStations.shared_site(one, other)
  }

  Event { name, setup, tolerance, stations, location: locator.locate(setup, readings_of(stations)) }
}

fn readings_of(stations: [Station]) -> List<Reading> {
  claim result.size == stations.count(station => station.reading() is not none)
  claim every reading in result {
    stations.any(station => identical(station.reading(), some(reading)))
  }

  // Each station's reading has a place of its own, so none is left out and none is counted twice.
  claim every at, station in stations {
    if station.reading() is some(reading) {
      place = stations[..at].count(earlier => earlier.reading() is not none)
      identical(result.get(place), some(reading))
    }
  }

  stations.filter_map(station => station.reading())
}

pub fn Event.readings(self) -> List<Reading> { readings_of(@stations) }

pub fn Event.settings(self) -> Settings {
  claim identical((result.name, result.setup, result.tolerance), (@name, @setup, @tolerance))

  Settings { name: @name, setup: @setup, tolerance: @tolerance }
}

pub fn Event.reported_location(self) -> LocationReport? {
  claim (result is not none) == (@stations.count(it => it.reading() is not none) >= 4)
  claim if result is some(reported) {
    reported.station_count == @stations.count(it => it.reading() is not none)
  }

  LocationReport(@setup, try @location, @readings())
}

// How much later the station's reading is than the location predicts.
pub fn Event.residual_ms(self, station: Station) -> Int? {
  @setup.residual_ms(try @location, try station.reading())
}

pub fn Event.find_station(self, code: Str) -> Int? {
  @stations.find_where(station => station.code == code)
}

pub type BadAddition = full | code_taken | site_taken(Code)

pub spec fn Event.has_room_for(self, code: Code, position: Position) -> Bool {
  @stations.size < 200 and every station in @stations {
    station.code != code and not share_site(station.position, position)
  }
}

// The station has no reading yet, so the location stands, and there's nothing to search.
pub fn Event.add_station(edit self, code: Code, position: Position) {
  claim succeeds == (old self).has_room_for(code, position)
  claim if fails { identical(self, old self) }
  claim if succeeds {
    identical(@stations, old @stations + [Station(code, position)])
  }

  claim identical(@readings(), (old self).readings())
  claim if (old self).is_up_to_date() { @is_up_to_date() }

  // No site comes to count twice toward a location.
  claim if sites.are_separate(old @stations, first: 0) { sites.are_separate(@stations, first: 0) }

  if @stations.size >= max_stations { fail BadAddition.full }
  if @find_station(code) is not none { fail BadAddition.code_taken }
  if sites.find_at(@stations, position) is some(earlier) { fail BadAddition.site_taken(earlier) }
  @stations.push(Station(code, position))
}

// Adds a look at the station in position `at`, and locates the event afresh.
pub fn Event.record(edit self, at: Int, look: Look) {
  require 0 <= at < @stations.size and @stations[at].accepts_look(look.analyst)
  claim @stations[at].looks == (old @stations)[at].looks + [look]
  claim if @location is some(location) { locator.is_best_location(@setup, @readings(), location) }
  claim @is_up_to_date()

  @stations[at].add_look(look)
  @location = locator.locate(@setup, readings_of(@stations))
}

// The station in position `at` keeps its reading, so the location stands.
pub fn Event.reopen(edit self, at: Int) {
  require 0 <= at < @stations.size
  claim identical(@readings(), (old self).readings())
  claim if (old self).is_up_to_date() { @is_up_to_date() }

  @stations[at].reopen()
}

pub type BadLayers {}

// Changes the settings, notes what they were, and locates the event afresh.
pub fn Event.revise(edit self, changes: Changes, by: Str, at: Moment) {
  claim fails == (changes.applied_to((old self).settings()) is none)
  claim if fails { identical(self, old self) }
  claim if succeeds {
    changes.applied_to((old self).settings()) == some(@settings())
  }

  claim identical(@stations, old @stations)
  claim if (old self).is_up_to_date() { @is_up_to_date() }

  revised = changes.applied_to(@settings()) else fail BadLayers {}
  was = revision.replaced(@settings(), revised)
  if was == Changes {} { return }
  @revisions.push(Revision { by, at, was, location: @reported_location() })
  (@name, @setup, @tolerance) = (revised.name, revised.setup, revised.tolerance)
  @location = locator.locate(@setup, @readings())
}
