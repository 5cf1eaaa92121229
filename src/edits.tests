import ./earth { Azimuth }
import ./samples { moved }

type Slot = Int where 0 <= it < 6
type Centimetres = Int where 0 <= it < 2000

// A and B are put a known distance apart, so it doesn't come from `km_to`. The others are far off.
test "anywhere on Earth and in the list, two stations are refused just if they're within 10 metres" (
  place: Position,
  heading: Azimuth,
  apart: Centimetres,
  slots: (Slot, Slot),
) {
  metres = (F64(apart) + 0.5) / 100.0  // never exactly 10, where rounding would decide
  var stations = List.filled_by(5, at => ("S{at}", moved(place, heading, F64(at + 1))))
  stations.insert(slots.0, ("A", place))
  stations.insert(slots.1, ("B", moved(place, heading, metres / 1000.0)))
  sent = NewEvent {
    rough_latitude: 46.0,
    rough_longitude: -75.0,
    wave_speed_km_s: 6.0,
    stations: stations.map(((code, Position { latitude, longitude })) => NewStation {
      code,
      latitude,
      longitude,
    }),
  }

  if metres < 10.0 {
    expect sent.to_event() fails error.Error { status: 400, .. }
  } else {
    entered = sent.to_event()
    claim sites.are_separate(entered.stations, first: 0)
  }
}

test "anywhere on Earth, a late station is refused just if it's within 10 metres of another" (
  place: Position,
  heading: Azimuth,
  apart: Centimetres,
  slot: Slot,
) {
  metres = (F64(apart) + 0.5) / 100.0
  var stations = List.filled_by(5, at => Station("S{at}", moved(place, heading, F64(at + 1))))
  stations.insert(slot, Station("A", place))
  var state = State {}
  state.events.put("e", Event("", samples.setup, 1, stations))

  late = moved(place, heading, metres / 1000.0)
  if metres < 10.0 {
    expect add_station(edit state, "e", "B", late) fails error.Error { status: 400, .. }
  } else {
    add_station(edit state, "e", "B", late)
    expect state.events.get("e")?.stations == stations + [Station("B", late)]
  }
}
