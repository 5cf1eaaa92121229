import ./event { Event }
import ./locator { GridPoint }
import ./samples { answer, arrival_at, origin_time }
import ./station { Station }

// Every station has read a quake at a grid point exactly, but for N, which is late by `error`.
fn event_at(point: GridPoint, error: Duration) -> Event {
  var event = samples.new_event()
  for station in samples.stations {
    exact = arrival_at(station.position, samples.setup.epicentre(point))
    answer(
      edit event,
      station.code,
      :arrival(if station.code == "N" { exact + error } else { exact }),
    )
  }

  event
}

test "the misfit is the mean absolute residual, and the RMS is given beside it" {
  event = event_at(GridPoint { east: 0, north: 10 }, each(4s, -4s))
  expect event.reported_location() == LocationReport {
    latitude: 46.08993,  // A degree is 111.195 km.
    longitude: -75,
    depth_km: 10.0,
    origin_time,
    misfit_s: 0.5,  // 4 / 8
    rms_s: 1.414,   // the root of 16 / 8
    station_count: 8,
    gap_deg: 55.7,  // from W, at 261.1 degrees, to NW, at 316.8
    is_on_grid_edge: false,
  }
}

test "a station at the location doesn't narrow the gap" {
  here = samples.setup.rough_position
  northern = samples.stations.filter(station => station.position.latitude > here.latitude)
  stations = northern + [Station("HERE", here)]
  var event = Event("", samples.setup, 1, stations)
  for station in stations {
    answer(edit event, station.code, :arrival(arrival_at(station.position, here)))
  }

  // There's no reading from NE, at 43.8 degrees, round by the south to NW, at 321.4.
  expect event.location?.point == GridPoint { east: 0, north: 0 }
  expect event.reported_location()?.gap_deg == 277.6
}

test "a location on the grid's edge says so" {
  (east, north) = each((-20, 3), (20, 3), (3, -20), (3, 20))
  expect event_at(GridPoint { east, north }, 0s).reported_location()?.is_on_grid_edge == true
  expect event_at(GridPoint { east: 19, north: -19 }, 0s).reported_location()?.is_on_grid_edge
    == false
}
