import ./directions
import ./samples { answer, new_event, origin_time, pick, station_of }

// An event that may have been stored before the 10-metre rule, so its stations can share a site.
// None of them may have a look.
pub fn older_event(stations: [Station], setup: Setup = samples.setup) -> Event {
  Event { name: "Sample", setup, tolerance: 1, stations }
}

test "the fourth reading gives a location, and an unreadable station doesn't count" {
  var event = new_event()
  for code in ["N", "S", "W"] { pick(edit event, code) }
  answer(edit event, "NE", :unreadable)
  expect event.location is none

  pick(edit event, "E")
  expect directions.centre(event).km_to(samples.quake) < 1.0
}

test "each reading moves the location to the best fit so far" {
  var event = new_event()
  pick(edit event, "N", 2s)
  for code in ["S", "W", "E"] { pick(edit event, code) }
  expect directions.centre(event).km_to(samples.quake) > 2.0

  for code in ["NE", "NW", "SE", "SW"] { pick(edit event, code) }
  expect directions.centre(event).km_to(samples.quake) < 1.0
}

test "the readings are each station's latest arrival, once, even if two are alike" {
  twin = Station("N2", samples.stations[3].position)
  var event = older_event(samples.stations + [twin])
  for (code, seconds) in [("N2", 7), ("S", 9), ("E", 8), ("N", 7)] {
    answer(edit event, code, :arrival(origin_time + 1s * seconds))
  }

  answer(edit event, "W", :unreadable)
  answer(edit event, "S", :arrival(origin_time + 6s), "bo")
  expect event.readings() == [("E", 8), ("S", 6), ("N", 7), ("N2", 7)].map(((code, seconds)) => {
    position = station_of(event, code).position
    Reading { position, arrival: origin_time + 1s * seconds }
  })
}

test "an event with a late station is the one that entering it would have given" {
  (late, read_before) = (samples.stations[7], each(0..8))
  var added = Event("Sample", samples.setup, 1, samples.stations[..7]), entered = new_event()
  for at, station in samples.stations {
    if at == read_before {
      added.add_station(late.code, late.position)
      expect added == entered
    }

    error = if station.code == "N" { 3s } else { 0s }
    pick(edit added, station.code, error)
    pick(edit entered, station.code, error)
  }

  expect added == entered
}

test "a late station needs a code and a site of its own, even in an older event that has twins" {
  east = samples.stations[1].position
  before = older_event(samples.stations + [Station("E2", east)])
  var event = copy before
  expect event.add_station("N", samples.quake) fails :code_taken
  expect event.add_station("E3", east) fails :site_taken("E")
  expect event == before

  event.add_station("X", samples.quake)
  expect event.stations == before.stations + [Station("X", samples.quake)]
}
