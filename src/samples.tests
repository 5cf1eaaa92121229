// Events for the tests to share.
import ./earth { Position }
import ./event { Event }
import ./locator { Setup }
import ./station { Station }

pub const setup = Setup {
  rough_position: Position { latitude: 46.0, longitude: -75.0 },
  depth_km: 10.0,
  wave_speed_km_s: 6.0,
}

// Each is named for its direction from the rough position. N is the nearest, and W is nearer than
// E.
pub const stations: List<Station> = [
  Station { code: "NE", position: Position { latitude: 46.5, longitude: -74.3 } },
  Station { code: "E", position: Position { latitude: 46.0, longitude: -74.0 } },
  Station { code: "S", position: Position { latitude: 45.4, longitude: -75.0 } },
  Station { code: "N", position: Position { latitude: 46.4, longitude: -75.0 } },
  Station { code: "W", position: Position { latitude: 46.0, longitude: -75.8 } },
  Station { code: "SW", position: Position { latitude: 45.5, longitude: -75.6 } },
  Station { code: "SE", position: Position { latitude: 45.6, longitude: -74.4 } },
  Station { code: "NW", position: Position { latitude: 46.6, longitude: -75.7 } },
]

pub fn new_event() -> Event {
  Event("Sample", setup, stations) catch _ { panic("the sample's stations are valid") }
}
