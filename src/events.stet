// The routes for entering, revising and reading events, and for adding and reopening stations.
import error
import json { Json }
import server/http { Created, Request, Response, SignedIn, Staff }
import server/verbs { Verbs }
import ./crust { Depth, Layers, WaveSpeed }
import ./earth { Latitude, Longitude, Position }
import ./event { BadAddition, BadLayers, BadStations, Event, max_stations }
import ./locator { GridSpacing, GridSteps, Setup, min_stations }
import ./queue
import ./report { EventReport, EventSummary }
import ./revision { Changes }
import ./settings { Name, Tolerance }
import ./sites { site_metres }
import ./state { State, database }
import ./station { Code, NoLook, Station }

pub fn add_routes(edit router: http.Router<Text>) {
  router.write("POST /events", create)
  router.read("GET /events", list)
  router.read("GET /events/:id", show)
  router.write("POST /events/:id/stations", add_station)
  router.write("POST /events/:id/stations/:code/reopen", reopen)

  // A revision searches the grid, as an answer does.
  router.with(http.Options { cpu: 1s }, group => group.write("PATCH /events/:id", revise))
}

data NewStation is Json { code: Code, latitude: Latitude, longitude: Longitude }

data NewEvent is Json {
  name: Name = "",
  rough_latitude: Latitude,
  rough_longitude: Longitude,
  depth_km: Depth = 10.0,
  wave_speed_km_s: WaveSpeed,
  layers: Layers = [],
  grid_spacing_km: GridSpacing = 1.0,
  grid_steps: GridSteps = 100,
  tolerance_s: Tolerance = 1,
  stations: List<NewStation>,
}

fn NewEvent.to_event(self) -> Event {
  claim if succeeds {
    every station in result.stations { station.looks.is_empty() }
  }

  if not crust.are_in_order(@wave_speed_km_s, @layers) { fail bad_layers() }
  setup = Setup {
    rough_position: Position { latitude: @rough_latitude, longitude: @rough_longitude },
    depth_km: @depth_km,
    wave_speed_km_s: @wave_speed_km_s,
    grid_spacing_km: @grid_spacing_km,
    grid_steps: @grid_steps,
    layers: @layers,
  }

  stations = @stations.map((NewStation { code, latitude, longitude }) => {
    Station(code, Position { latitude, longitude })
  })

  Event(@name, setup, @tolerance_s, stations) catch problem {
    fail error.with_field(explain(problem), "stations")
  }
}

fn bad_layers() -> error.Error {
  reason = error.bad_request("each layer must be deeper and faster than what's overhead")
  error.with_field(reason, "layers")
}

fn explain(problem: BadStations) -> error.Error {
  match problem {
    :too_few => error.bad_request("an event needs at least {min_stations} stations")
    :too_many => error.bad_request("an event may have at most {max_stations} stations")
    :listed_twice => error.bad_request("two stations have the same code")
    // A Code is short and has no odd characters, so it's safe in a reply and in the log.
    :shared_site(one, other) => error.bad_request(
      error.any_text("the stations {one} and {other} are less than {site_metres} metres apart")
    )
  }
}

fn create(caller: Staff<Text>, request: Request, new: NewEvent) -> Response {
  database.write(request, caller, (state, tx) => {
    (id, entered) = (tx.new_id(), new.to_event())
    state.events.insert(id, entered)
    Created(report.report_event(id, entered, [], tx.members)).respond()
  })
}

fn revise(caller: Staff<Text>, request: Request, id: Str, changes: Changes) -> Response {
  database.write(request, caller, (state, tx) => {
    save_revision(edit state, id, changes, tx.user_id, tx.now)
    revised = error.found(state.events.get(id))
    claimed = queue.claimed_stations(state, id, tx.now)
    http.json_of(200, report.report_event(id, revised, claimed, tx.members))
  })
}

pub fn save_revision(edit state: State, id: Str, changes: Changes, by: Str, now: Moment) {
  // Any stored event can be revised, so long as its layers end up in order.
  claim succeeds
    == ((old state).events.row(id) is some(before)
      and changes.applied_to(before.settings()) is not none)

  // No claim, answer or other event is touched.
  claim identical(state.claims, (old state).claims)
  claim state.events.differs_only_at((old state).events, id)
  claim if (old state).events.row(id) is some(before) {
    state.events.row(id) is some(after) and identical(after.stations, before.stations)
  }

  var found = error.found(state.events.get(id))
  found.revise(changes, by, now) catch BadLayers(_) { fail bad_layers() }
  state.events.put(id, found)
}

fn add_station(caller: Staff<Text>, request: Request, id: Str, new: NewStation) -> Response {
  database.write(request, caller, (state, tx) => {
    position = Position { latitude: new.latitude, longitude: new.longitude }
    save_station(edit state, id, new.code, position)
    extended = error.found(state.events.get(id))
    claimed = queue.claimed_stations(state, id, tx.now)
    Created(report.report_event(id, extended, claimed, tx.members)).respond()
  })
}

pub fn save_station(edit state: State, id: Str, code: Code, position: Position) {
  // Any stored event takes a station that it has room for, whatever its readings and claims.
  claim succeeds
    == ((old state).events.row(id) is some(before) and before.has_room_for(code, position))

  // No claim or other event is touched, and a refusal changes nothing.
  claim identical(state.claims, (old state).claims)
  claim state.events.differs_only_at((old state).events, id)
  claim if fails { identical(state.events, (old state).events) }

  // The station comes last, as it was given and with no looks. The rest of the event is as it was.
  claim if succeeds and (old state).events.row(id) is some(before) {
    state.events.row(id) is some(after)
      and after.stations.size == before.stations.size + 1
      and identical(after.stations[..before.stations.size], before.stations[..])
      and after.stations.last() is some(added)
      and (added.code, added.position, added.looks.size) == (code, position, 0)
      and (after.name, after.setup, after.tolerance)
        == (before.name, before.setup, before.tolerance)
      and after.location == before.location
      and after.revisions == before.revisions
  }

  var found = error.found(state.events.get(id))
  found.add_station(code, position) catch BadAddition(problem) {
    fail match problem {
      :full => explain(:too_many)
      :code_taken => error.with_field(
        error.bad_request("the event already has a station with this code"),
        "code",
      )
      :site_taken(earlier) => explain(:shared_site(earlier, code))
    }
  }

  state.events.put(id, found)
}

fn reopen(caller: Staff<Text>, request: Request, id: Str, code: Str) -> Response {
  database.write(request, caller, (state, tx) => {
    save_reopening(edit state, id, code)
    reopened = error.found(state.events.get(id))
    claimed = queue.claimed_stations(state, id, tx.now)
    http.json_of(200, report.report_event(id, reopened, claimed, tx.members))
  })
}

pub fn save_reopening(edit state: State, id: Str, code: Str) {
  // Any station that has a look can be reopened, whatever its looks, its fit and its claim.
  claim succeeds
    == ((old state).events.row(id) is some(before)
      and before.stations.any(station => station.code == code and station.looks.size > 0))

  // No claim or other event is touched, and a refusal changes nothing.
  claim identical(state.claims, (old state).claims)
  claim state.events.differs_only_at((old state).events, id)
  claim if fails { identical(state.events, (old state).events) }

  // That station is reopened, and no other. The rest of the event is as it was.
  claim if succeeds and (old state).events.row(id) is some(before) {
    state.events.row(id) is some(after)
      and (after.name, after.setup, after.tolerance)
        == (before.name, before.setup, before.tolerance)
      and after.location == before.location
      and after.revisions == before.revisions
      and after.stations.size == before.stations.size
      and every at, was in before.stations {
        now = after.stations[at]
        (now.code, now.position, now.looks) == (was.code, was.position, was.looks)
          and now.is_reopened == (was.is_reopened or was.code == code)
      }
  }

  var found = error.found(state.events.get(id))
  at = error.found(found.find_station(code))
  found.reopen(at) catch NoLook(_) {
    fail error.conflict("this station has no look yet, so it can't be reopened", code: "no_look")
  }

  state.events.put(id, found)
}

fn show(_: SignedIn<Text>, id: Str) -> EventReport {
  state = database.state()
  found = error.found(state.events.get(id))

  // The members are read after the event, so they include everyone who has answered.
  report.report_event(id, found, queue.claimed_stations(state, id, Clock.now()), database.members())
}

type PageSize = Int where 1 <= it <= 200
data Wanted is http.Query { from: Text = "", limit: PageSize = 50 }

data EventPage { events: List<EventSummary>, next: Text? }
EventPage is Json { writes_null = true }

// Newest first.
fn list(_: SignedIn<Text>, request: Request, wanted: Wanted) -> EventPage {
  database.read(request, state => {
    newest_first = state.events.all().reversed()
    page = newest_first.page(wanted.from, wanted.limit, (id, found) => report.summarize(id, found))
    EventPage { events: page.items, next: page.next }
  })
}
