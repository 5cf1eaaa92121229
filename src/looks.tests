import ./offers { next_code }
import ./revision { Changes }
import ./samples { answer, new_event, pick, station_of }
import ./settings { Seconds, Tolerance }

fn doubted(event: Event) -> List<Text> {
  event.stations.filter(it => needs_another_look(event, it)).map(it => Text(it.code))
}

// Ann has read every station, and her reading of N is out by `error`.
fn with_bad_north(error: Duration = 3s) -> Event {
  var event = new_event()
  for station in samples.stations {
    pick(edit event, station.code, if station.code == "N" { error } else { 0s })
  }

  event
}

test "an ill-fitting reading, early or late, is offered to others and not to its own analyst" {
  event = with_bad_north(each(3s, -3s, -24h))
  expect doubted(event) == ["N"]
  expect next_code(event, analyst: "ann") == "nothing" and next_code(event, analyst: "bo") == "N"
}

fn with_tolerance(take event: Event, tolerance_s: Tolerance) -> Event {
  event.revise(Changes { tolerance_s }, "sam", samples.origin_time)
  event
}

test "a residual of exactly the tolerance still fits" {
  exact = with_bad_north()
  residual = exact.residual_ms(station_of(exact, "N")) else panic("it's located")
  expect doubted(with_tolerance(exact, Seconds.units(residual))) == []
  expect doubted(with_tolerance(exact, Seconds.units(residual - 1))) == ["N"]
}

test "a second look replaces the first, and no third is asked for even if it fits no better" {
  var event = with_bad_north()
  error = each(0s, 3s)
  pick(edit event, "N", error, "bo")
  expect event.readings().size == 8
  expect fits_badly(event, station_of(event, "N")) == (error == 3s)
  expect next_code(event, analyst: "cy") == "nothing"
}

test "a second look that finds the station unreadable can take the location away" {
  var event = new_event()
  for code in ["S", "W", "E"] { pick(edit event, code) }
  pick(edit event, "N", 1m)
  expect doubted(event).has("N")

  answer(edit event, "N", :unreadable, "bo")
  expect event.location is none and doubted(event) == []
}

test "an earlier unreadable gets its second look once the loss of a reading leaves the event short" {
  var event = Event("", samples.setup, 1, samples.stations[..5])
  answer(edit event, "NE", :unreadable)
  for code in ["S", "W", "E"] { pick(edit event, code) }
  pick(edit event, "N", 1m)
  expect not doubted(event).has("NE")

  answer(edit event, "N", :unreadable, "bo")
  expect doubted(event) == ["NE"]
  expect next_code(event, analyst: "ann") == "nothing" and next_code(event, analyst: "bo") == "NE"
}

test "a good reading that's blamed for a bad one is cleared by later readings" {
  var event = new_event()
  for code in ["S", "W", "E"] { pick(edit event, code) }
  pick(edit event, "N", 5s)
  expect doubted(event).any(code => code != "N")

  for code in ["NE", "NW", "SE", "SW"] { pick(edit event, code) }
  expect doubted(event) == ["N"]
}

test "a second look waits its turn behind a station in a wider gap" {
  var event = new_event()
  for code in ["NW", "NE", "E", "SE", "W"] { pick(edit event, code) }
  pick(edit event, "N", 1m)
  expect doubted(event) == ["N"]

  // N is in a gap of 78 degrees. The one to the south has 138, and 87 once S is claimed.
  expect next_code(event, [], "bo") == "S"
  expect next_code(event, ["S"], "bo") == "SW"
  expect next_code(event, ["S", "SW"], "bo") == "N"
}
