import ./earth { Position }
import ./event { older_event }
import ./locator { GridPoint, Location, Reading, Setup }
import ./samples { answer, index_of, new_event, origin_time, pick, station_of }

pub fn next_code(event: Event, claimed: [Code] = [], analyst: Str = "ann") -> Text {
  next_station(event, analyst, claimed)?.code else "nothing"
}

test "the nearest station comes first, and then the gaps are filled, widest first" {
  var event = new_event(), order = List<Text>()
  while next_station(event, "ann", []) is some(station) {
    order.push(station.code)
    pick(edit event, station.code)
  }

  expect order[..4] == ["N", "S", "W", "E"]
  expect order.sorted() == samples.stations.map(station => Text(station.code)).sorted()
}

// The rough position is often just that of the station that the wave reached first.
test "a station at the rough position doesn't keep analysts from an uncovered direction" {
  others = samples.stations.filter(station => station.code is not ("SE" | "SW"))
  event = Event("", samples.setup, 1, others + [Station("HERE", samples.setup.rough_position)])

  // S is alone in the uncovered southern half. NE and NW are in gaps of half that width.
  expect next_code(event, ["HERE", "N", "W", "E"]) == "S"
}

test "a claimed station isn't offered, and covers its direction" {
  expect next_code(new_event(), ["N"]) == "S"
  expect next_code(new_event(), ["N", "S", "W"]) == "E"
}

test "an unreadable station that can be spared isn't offered again, and covers no direction" {
  var event = new_event()
  pick(edit event, "N")
  answer(edit event, "S", :unreadable)
  expect next_code(event) == "SW" and next_code(event, analyst: "bo") == "SW"
}

test "directions are measured from the location once there is one" {
  var event = new_event()
  north = station_of(event, "N")
  expect bearing(event, north).azimuth == 0

  for code in ["N", "S", "W", "E"] { pick(edit event, code) }
  expect bearing(event, north).azimuth is some(azimuth) and 3500 < azimuth < 3540
}

table Reach | km: F64 {
  nowhere   | 0.0
  next_door | 0.002
  near      | 30.0
  far       | 150.0
}

// Where a station is put, as seen from the quake. So its direction is known without `azimuth_to`.
data Spot { heading: Azimuth, reach: Reach }

fn Spot.direction(self) -> Azimuth? {
  if @reach is :nowhere { none } else { @heading }
}

fn Spot.position(self, quake: Position) -> Position { samples.moved(quake, @heading, @reach.km) }

// The width of the gap that a spot is in, between the spots that have been read.
fn Spot.gap_among(self, done: [Spot]) -> Int {
  direction = @direction() else return 0
  coverage.gap_around(done.filter_map(spot => spot.direction()), direction).width()
}

// The quake is at the rough position and is read exactly, so the centre never moves.
test "anywhere on Earth, offers and the reported gap follow where the stations really are" (
  quake: Position,
  spots: [Spot; 7],
) {
  setup = Setup { ..samples.setup, rough_position: quake, grid_steps: 1 }
  truth = Location { point: GridPoint { east: 0, north: 0 }, origin_time }
  stations = List.filled_by(spots.size, at => Station("S{at}", spots[at].position(quake)))
  var event = older_event(stations, setup), done = List<Spot>()
  for _ in spots {
    at = index_of(event, next_code(event))
    for other, station in event.stations {
      if station.looks.is_empty() {
        expect spots[other].gap_among(done) <= spots[at].gap_among(done)
      }
    }

    too_early = Reading { position: stations[at].position, arrival: origin_time }
    arrival = origin_time - Duration.from_ms(setup.residual_ms(truth, too_early))
    answer(edit event, stations[at].code, :arrival(arrival))
    done.push(spots[at])
    if event.reported_location() is some(reported) {
      expect event.location == truth
      expect reported.gap_deg.units
        == coverage.azimuthal_gap(done.filter_map(spot => spot.direction()))
    }
  }
}
