// A seismologist's changes to the state: entering and revising events, and adding and reopening
// stations. An analyst's are in queue. A refusal fails with the error that the client gets.
import error
import json { Json }
import ./crust { Depth, Layers, WaveSpeed }
import ./earth { Latitude, Longitude, Position }
import ./event { BadAddition, BadLayers, BadStations, Event, max_stations }
import ./locator { GridSpacing, GridSteps, Setup, min_stations }
import ./revision { Changes }
import ./settings { Name, Tolerance }
import ./sites { site_metres }
import ./state { State }
import ./station { Code, NoLook, Station }

pub data NewStation is Json { code: Code, latitude: Latitude, longitude: Longitude }

pub fn NewStation.position(self) -> Position {
  Position { latitude: @latitude, longitude: @longitude }
}

pub data NewEvent is Json {
  name: Name = "",
  rough_latitude: Latitude,
  rough_longitude: Longitude,
  depth_km: Depth = 10.0,
  wave_speed_km_s: WaveSpeed,
  layers: Layers = [],
  grid_spacing_km: GridSpacing = 1.0,
  grid_steps: GridSteps = 100,
  tolerance_s: Tolerance = 1,
  stations: List<NewStation>,
}

fn NewEvent.to_event(self) -> Event {
  claim if succeeds {
    every station in result.stations { station.looks.is_empty() }
  }

  rough_position = Position { latitude: @rough_latitude, longitude: @rough_longitude }
  setup = Setup.checked(
    rough_position, @depth_km, @wave_speed_km_s, @grid_spacing_km, @grid_steps, @layers,
  ) else fail bad_layers()
  stations = @stations.map(new => Station(new.code, new.position()))
  Event(@name, setup, @tolerance_s, stations) catch problem {
    fail error.with_field(explain(problem), "stations")
  }
}

pub fn enter(edit state: State, id: Str, new: NewEvent) { state.events.insert(id, new.to_event()) }

pub fn revise(edit state: State, id: Str, changes: Changes, by: Str, now: Moment) {
  // Any stored event can be revised, so long as its layers end up in order.
  claim succeeds
    == ((old state).events.row(id) is some(before)
      and changes.applied_to(before.settings()) is not none)

  // No claim, answer or other event is touched.
  claim differs_only_in_event(old state, state, id)
  claim if (old state).events.row(id) is some(before) {
    state.events.row(id) is some(after) and identical(after.stations, before.stations)
  }

  var found = error.found(state.events.get(id))
  found.revise(changes, by, now) catch BadLayers(_) { fail bad_layers() }
  state.events.put(id, found)
}

pub fn add_station(edit state: State, id: Str, code: Code, position: Position) {
  // Any stored event takes a station that it has room for, whatever its readings and claims.
  claim succeeds
    == ((old state).events.row(id) is some(before) and before.has_room_for(code, position))

  claim differs_only_in_event(old state, state, id)
  claim if fails { identical(state.events, (old state).events) }

  // The station comes last, as it was given and with no looks.
  claim if succeeds and (old state).events.row(id) is some(before) {
    state.events.row(id) is some(after)
      and differs_only_in_stations(before, after)
      and after.stations.size == before.stations.size + 1
      and identical(after.stations[..before.stations.size], before.stations[..])
      and after.stations.last() is some(added)
      and (added.code, added.position, added.looks.size) == (code, position, 0)
  }

  var found = error.found(state.events.get(id))
  found.add_station(code, position) catch BadAddition(problem) {
    fail match problem {
      :full => explain(:too_many)
      :code_taken => error.with_field(
        error.bad_request("the event already has a station with this code"),
        "code",
      )
      :site_taken(earlier) => explain(:shared_site(earlier, code))
    }
  }

  state.events.put(id, found)
}

pub fn reopen(edit state: State, id: Str, code: Str) {
  // Any station that has a look can be reopened, whatever its looks, its fit and its claim.
  claim succeeds
    == ((old state).events.row(id) is some(before)
      and before.stations.any(station => station.code == code and station.looks.size > 0))

  claim differs_only_in_event(old state, state, id)
  claim if fails { identical(state.events, (old state).events) }

  // That station is reopened, and no other.
  claim if succeeds and (old state).events.row(id) is some(before) {
    state.events.row(id) is some(after)
      and differs_only_in_stations(before, after)
      and after.stations.size == before.stations.size
      and every at, was in before.stations {
        now = after.stations[at]
        (now.code, now.position, now.looks) == (was.code, was.position, was.looks)
          and now.is_reopened == (was.is_reopened or was.code == code)
      }
  }

  var found = error.found(state.events.get(id))
  at = error.found(found.find_station(code))
  found.reopen(at) catch NoLook(_) {
    fail error.conflict("this station has no look yet, so it can't be reopened", code: "no_look")
  }

  state.events.put(id, found)
}

// Every claim and every other event is as it was.
spec fn differs_only_in_event(before: State, after: State, id: Str) -> Bool {
  identical(after.claims, before.claims) and after.events.differs_only_at(before.events, id)
}

spec fn differs_only_in_stations(before: Event, after: Event) -> Bool {
  // A new field won't compile until it's listed here.
  Event { name, setup, tolerance, location, revisions, stations: _ } = before

  (after.name, after.setup, after.tolerance) == (name, setup, tolerance)
    and after.location == location
    and after.revisions == revisions
}

fn bad_layers() -> error.Error {
  reason = error.bad_request("each layer must be deeper and faster than what's overhead")
  error.with_field(reason, "layers")
}

fn explain(problem: BadStations) -> error.Error {
  match problem {
    :too_few => error.bad_request("an event needs at least {min_stations} stations")
    :too_many => error.bad_request("an event may have at most {max_stations} stations")
    :listed_twice => error.bad_request("two stations have the same code")
    // A Code is short and has no odd characters, so it's safe in a reply and in the log.
    :shared_site(one, other) => error.bad_request(
      error.any_text("the stations {one} and {other} are less than {site_metres} metres apart")
    )
  }
}
