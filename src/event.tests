import ./report
import ./samples { arrival_at, new_event, origin_time }
import ./station { Answer }

// An event that may have been stored before the 10-metre rule, so its stations can share a site.
// None of them may have a look.
pub fn older_event(stations: [Station], setup: Setup = samples.setup) -> Event {
  Event { name: "Sample", setup, tolerance: 1, stations }
}

fn Event.position_of(self, code: Str) -> Int { @find_station(code) else panic("no such station") }

fn Event.answer(edit self, code: Str, answer: Answer, analyst: Str = "ann") {
  @record(@position_of(code), Look { analyst, answer, answered_at: origin_time + 1h })
}

// Gives the station's true arrival, or one that's late by `error`.
fn Event.pick(edit self, code: Str, error: Duration = 0s, analyst: Str = "ann") {
  @answer(code, :arrival(arrival_at(@stations[@position_of(code)].position) + error), analyst)
}

fn Event.next_code(self, claimed: [Code] = [], analyst: Str = "ann") -> Text {
  @next_station(analyst, claimed)?.code else "nothing"
}

test "the fourth reading gives a location, and an unreadable station doesn't count" {
  var event = new_event()
  for code in ["N", "S", "W"] { event.pick(code) }
  event.answer("NE", :unreadable)
  expect event.location is none

  event.pick("E")
  expect event.centre().km_to(samples.quake) < 1.0
}

test "each reading moves the location to the best fit so far" {
  var event = new_event()
  event.pick("N", 2s)
  for code in ["S", "W", "E"] { event.pick(code) }
  expect event.centre().km_to(samples.quake) > 2.0

  for code in ["NE", "NW", "SE", "SW"] { event.pick(code) }
  expect event.centre().km_to(samples.quake) < 1.0
}

test "the nearest station comes first, and then the gaps are filled, widest first" {
  var event = new_event(), order = List<Text>()
  while event.next_station("ann", []) is some(station) {
    order.push(station.code)
    event.pick(station.code)
  }

  expect order[..4] == ["N", "S", "W", "E"]
  expect order.sorted() == samples.stations.map(station => Text(station.code)).sorted()
}

// The rough position is often just that of the station that the wave reached first.
test "a station at the rough position doesn't keep analysts from an uncovered direction" {
  others = samples.stations.filter(station => station.code is not ("SE" | "SW"))
  event = Event("", samples.setup, 1, others + [Station("HERE", samples.setup.rough_position)])

  // S is alone in the uncovered southern half. NE and NW are in gaps of half that width.
  expect event.next_code(["HERE", "N", "W", "E"]) == "S"
}

test "a claimed station isn't offered, and covers its direction" {
  expect new_event().next_code(["N"]) == "S"
  expect new_event().next_code(["N", "S", "W"]) == "E"
}

test "an unreadable station that can be spared isn't offered again, and covers no direction" {
  var event = new_event()
  event.pick("N")
  event.answer("S", :unreadable)
  expect event.next_code() == "SW" and event.next_code(analyst: "bo") == "SW"
}

test "directions are measured from the location once there is one" {
  var event = new_event()
  north = event.stations[event.position_of("N")]
  expect event.bearing(north).azimuth == 0

  for code in ["N", "S", "W", "E"] { event.pick(code) }
  expect event.bearing(north).azimuth is some(azimuth) and 3500 < azimuth < 3540
}

table Reach | km: F64 {
  nowhere   | 0.0
  next_door | 0.002
  near      | 30.0
  far       | 150.0
}

// Where a station is put, as seen from the quake. So its direction is known without `azimuth_to`.
data Site { heading: Azimuth, reach: Reach }

fn Site.direction(self) -> Azimuth? {
  if @reach is :nowhere { none } else { @heading }
}

fn Site.position(self, quake: Position) -> Position {
  angle = (F64(@heading) / 10.0).to_radians()
  quake.compass().point(@reach.km * angle.sin(), @reach.km * angle.cos(), 0.0).position()
}

// The width of the gap that a site is in, between the sites that have been read.
fn Site.gap_among(self, done: [Site]) -> Int {
  direction = @direction() else return 0
  coverage.gap_around(done.filter_map(site => site.direction()), direction).width()
}

// The quake is at the rough position and is read exactly, so the centre never moves.
test "anywhere on Earth, offers and the reported gap follow where the stations really are" (
  quake: Position,
  spots: [Site; 7],
) {
  setup = Setup { ..samples.setup, rough_position: quake, grid_steps: 1 }
  truth = Location { point: locator.GridPoint { east: 0, north: 0 }, origin_time }
  stations = List.filled_by(spots.size, at => Station("S{at}", spots[at].position(quake)))
  var event = older_event(stations, setup), done = List<Site>()
  for _ in spots {
    at = event.position_of(event.next_code())
    for other, station in event.stations {
      if station.looks.is_empty() {
        expect spots[other].gap_among(done) <= spots[at].gap_among(done)
      }
    }

    too_early = Reading { position: stations[at].position, arrival: origin_time }
    arrival = origin_time - Duration.from_ms(setup.residual_ms(truth, too_early))
    event.answer(stations[at].code, :arrival(arrival))
    done.push(spots[at])
    if report.report_location(event) is some(reported) {
      expect event.location == truth
      expect reported.gap_deg.units
        == coverage.azimuthal_gap(done.filter_map(site => site.direction()))
    }
  }
}

fn Event.doubted(self) -> List<Text> {
  @stations.filter(station => @needs_second_look(station)).map(station => Text(station.code))
}

// Ann has read every station, and her reading of N is out by `error`.
fn with_bad_north(error: Duration = 3s) -> Event {
  var event = new_event()
  for station in samples.stations {
    event.pick(station.code, if station.code == "N" { error } else { 0s })
  }

  event
}

test "an ill-fitting reading, early or late, is offered to others and not to its own analyst" {
  event = with_bad_north(each(3s, -3s, -24h))
  expect event.doubted() == ["N"]
  expect event.next_code(analyst: "ann") == "nothing" and event.next_code(analyst: "bo") == "N"
}

test "a residual of exactly the tolerance still fits" {
  exact = with_bad_north()
  residual = exact.residual_ms(exact.stations[exact.position_of("N")]) else panic("it's located")
  expect Event { ..exact, tolerance: Seconds.units(residual) }.doubted() == []
  expect Event { ..exact, tolerance: Seconds.units(residual - 1) }.doubted() == ["N"]
}

test "a second look replaces the first, and no third is asked for even if it fits no better" {
  var event = with_bad_north()
  error = each(0s, 3s)
  event.pick("N", error, "bo")
  expect event.readings().size == 8
  expect event.fits_badly(event.stations[event.position_of("N")]) == (error == 3s)
  expect event.next_code(analyst: "cy") == "nothing"
}

test "the readings are each station's latest arrival, once, even if two are alike" {
  twin = Station("N2", samples.stations[3].position)
  var event = older_event(samples.stations + [twin])
  for (code, seconds) in [("N2", 7), ("S", 9), ("E", 8), ("N", 7)] {
    event.answer(code, :arrival(origin_time + 1s * seconds))
  }

  event.answer("W", :unreadable)
  event.answer("S", :arrival(origin_time + 6s), "bo")
  expect event.readings() == [("E", 8), ("S", 6), ("N", 7), ("N2", 7)].map(((code, seconds)) => {
    position = event.stations[event.position_of(code)].position
    Reading { position, arrival: origin_time + 1s * seconds }
  })
}

test "a second look that finds the station unreadable can take the location away" {
  var event = new_event()
  for code in ["S", "W", "E"] { event.pick(code) }
  event.pick("N", 1m)
  expect event.doubted().has("N")

  event.answer("N", :unreadable, "bo")
  expect event.location is none and event.doubted() == []
}

test "an earlier unreadable gets its second look once the loss of a reading leaves the event short" {
  var event = Event("", samples.setup, 1, samples.stations[..5])
  event.answer("NE", :unreadable)
  for code in ["S", "W", "E"] { event.pick(code) }
  event.pick("N", 1m)
  expect not event.doubted().has("NE")

  event.answer("N", :unreadable, "bo")
  expect event.doubted() == ["NE"]
  expect event.next_code(analyst: "ann") == "nothing" and event.next_code(analyst: "bo") == "NE"
}

test "a good reading that's blamed for a bad one is cleared by later readings" {
  var event = new_event()
  for code in ["S", "W", "E"] { event.pick(code) }
  event.pick("N", 5s)
  expect event.doubted().any(code => code != "N")

  for code in ["NE", "NW", "SE", "SW"] { event.pick(code) }
  expect event.doubted() == ["N"]
}

test "a second look waits its turn behind a station in a wider gap" {
  var event = new_event()
  for code in ["NW", "NE", "E", "SE", "W"] { event.pick(code) }
  event.pick("N", 1m)
  expect event.doubted() == ["N"]

  // N is in a gap of 78 degrees. The one to the south has 138, and 87 once S is claimed.
  expect event.next_code([], "bo") == "S"
  expect event.next_code(["S"], "bo") == "SW"
  expect event.next_code(["S", "SW"], "bo") == "N"
}

test "an event with a late station is the one that entering it would have given" {
  (late, read_before) = (samples.stations[7], each(0..8))
  var added = Event("Sample", samples.setup, 1, samples.stations[..7]), entered = new_event()
  for at, station in samples.stations {
    if at == read_before {
      added.add_station(late.code, late.position)
      expect added == entered
    }

    error = if station.code == "N" { 3s } else { 0s }
    added.pick(station.code, error)
    entered.pick(station.code, error)
  }

  expect added == entered
}

test "a late station needs a code and a site of its own, even in an older event that has twins" {
  east = samples.stations[1].position
  before = older_event(samples.stations + [Station("E2", east)])
  var event = copy before
  expect event.add_station("N", samples.quake) fails :code_taken
  expect event.add_station("E3", east) fails :site_taken("E")
  expect event == before

  event.add_station("X", samples.quake)
  expect event.stations == before.stations + [Station("X", samples.quake)]
}
