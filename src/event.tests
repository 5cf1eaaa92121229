import ./samples { arrival_at, new_event, origin_time }
import ./station { Answer }

fn Event.position_of(self, code: Str) -> Int { @find_station(code) else panic("no such station") }

fn Event.answer(edit self, code: Str, answer: Answer, analyst: Str = "ann") {
  @record(@position_of(code), Look { analyst, answer, answered_at: origin_time + 1h })
}

// Gives the station's true arrival, or one that's late by `error`.
fn Event.pick(edit self, code: Str, error: Duration = 0s, analyst: Str = "ann") {
  @answer(code, :arrival(arrival_at(@stations[@position_of(code)].position) + error), analyst)
}

fn Event.next_code(self, claimed: [Code] = []) -> Text {
  @next_station(claimed)?.code else "nothing"
}

test "the fourth reading gives a location, and an unreadable station doesn't count" {
  var event = new_event()
  for code in ["N", "S", "W"] { event.pick(code) }
  event.answer("NE", :unreadable)
  expect event.location is none

  event.pick("E")
  expect event.centre().km_to(samples.quake) < 1.0
}

test "each reading moves the location to the best fit so far" {
  var event = new_event()
  event.pick("N", 2s)
  for code in ["S", "W", "E"] { event.pick(code) }
  expect event.centre().km_to(samples.quake) > 2.0

  for code in ["NE", "NW", "SE", "SW"] { event.pick(code) }
  expect event.centre().km_to(samples.quake) < 1.0
}

test "the nearest station comes first, and then the gaps are filled, widest first" {
  var event = new_event(), order = List<Text>()
  while event.next_station([]) is some(station) {
    order.push(station.code)
    event.pick(station.code)
  }

  expect order[..4] == ["N", "S", "W", "E"]
  expect order.sorted() == samples.stations.map(station => Text(station.code)).sorted()
}

test "a claimed station isn't offered, and covers its direction" {
  expect new_event().next_code(["N"]) == "S"
  expect new_event().next_code(["N", "S", "W"]) == "E"
}

test "an unreadable station isn't offered again, and leaves its direction uncovered" {
  var event = new_event()
  event.pick("N")
  event.answer("S", :unreadable)
  expect event.next_code() == "SW"
}

test "directions are measured from the location once there is one" {
  var event = new_event()
  north = event.stations[event.position_of("N")]
  expect event.bearing(north).azimuth == 0

  for code in ["N", "S", "W", "E"] { event.pick(code) }
  expect 3500 < event.bearing(north).azimuth < 3540
}
