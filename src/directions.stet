// Where an event's stations are, as seen from the event.
import ./coverage { Bearing }
import ./crust { Wave }
import ./earth { Position }
import ./event { Event }
import ./locator { GridPoint }
import ./station { Station }

// Where directions are measured from: the location, or until there is one, the rough position.
pub fn centre(event: Event) -> Position {
  if event.location is some(location) {
    event.setup.epicentre(location.point)
  } else {
    event.setup.rough_position
  }
}

// The first wave to reach the station from under that centre.
pub fn wave_to(event: Event, station: Station) -> Wave {
  event.setup.wave_from(
    event.location?.point else GridPoint { east: 0, north: 0 },
    station.position,
  )
}

pub fn bearing(event: Event, station: Station) -> Bearing {
  claim result.azimuth == match event.location {
    some(location) => event.setup.epicentre(location.point).azimuth_to(station.position)
    none => event.setup.rough_position.azimuth_to(station.position)
  }

  from = centre(event)
  metres = (from.km_to(station.position) * 1000.0).round().to_int() else panic("it's finite")
  Bearing { azimuth: from.azimuth_to(station.position), distance_m: metres }
}
