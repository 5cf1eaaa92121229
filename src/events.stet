// The routes for entering events.
import error
import json { Json }
import server/http { Created, Request, Response, Staff }
import server/verbs { Verbs }
import ./earth { Latitude, Longitude, Position }
import ./event { BadStations, Event, Name, Tolerance, max_stations }
import ./locator { Depth, GridSpacing, GridSteps, Setup, WaveSpeed, min_stations }
import ./state { database }
import ./station { Code, Station }

pub fn add_routes(edit router: http.Router<Text>) { router.write("POST /events", create) }

data NewStation { code: Code, latitude: Latitude, longitude: Longitude }

data NewEvent is Json {
  name: Name = "",
  latitude: Latitude,
  longitude: Longitude,
  depth_km: Depth = 10.0,
  wave_speed_km_s: WaveSpeed,
  grid_spacing_km: GridSpacing = 1.0,
  grid_steps: GridSteps = 100,
  tolerance_s: Tolerance = 1,
  stations: List<NewStation>,
}

fn NewEvent.to_event(self) -> Event {
  setup = Setup {
    rough_position: Position { latitude: @latitude, longitude: @longitude },
    depth_km: @depth_km,
    wave_speed_km_s: @wave_speed_km_s,
    grid_spacing_km: @grid_spacing_km,
    grid_steps: @grid_steps,
  }

  stations = @stations.map((NewStation { code, latitude, longitude }) => {
    Station(code, Position { latitude, longitude })
  })

  Event(@name, setup, @tolerance_s, stations) catch problem {
    fail error.with_field(explain(problem), "stations")
  }
}

fn explain(problem: BadStations) -> error.Error {
  match problem {
    :too_few => error.bad_request("an event needs at least {min_stations} stations")
    :too_many => error.bad_request("an event may have at most {max_stations} stations")
    :listed_twice => error.bad_request("two stations have the same code")
  }
}

data Entered is Json { id: Text }

fn create(caller: Staff<Text>, request: Request, new: NewEvent) -> Response {
  entered = new.to_event()
  database.write(request, caller, (state, tx) => {
    id = tx.new_id()
    state.events.insert(id, entered)
    Created(Entered { id }).respond()
  })
}
