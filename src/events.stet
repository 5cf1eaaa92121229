// The routes for entering, revising and reading events, and for adding and reopening stations.
import error
import json { Json }
import server/http { Created, Request, Response, SignedIn, Staff }
import server/members { Members }
import server/verbs { Verbs }
import ./edits { NewEvent, NewStation }
import ./report { EventReport, EventSummary }
import ./revision { Changes }
import ./state { State, database }

pub fn add_routes(edit router: http.Router<Text>) {
  router.write("POST /events", create)
  router.read("GET /events", list)
  router.read("GET /events/:id", show)
  router.write("POST /events/:id/stations", add_station)
  router.write("POST /events/:id/stations/:code/reopen", reopen)

  // A revision searches the grid, as an answer does.
  router.with(http.Options { cpu: 1s }, group => group.write("PATCH /events/:id", revise))
}

fn create(caller: Staff<Text>, request: Request, new: NewEvent) -> Response {
  database.write(request, caller, (state, tx) => {
    id = tx.new_id()
    edits.enter(edit state, id, new)
    Created(report_on(state, id, tx.now, tx.members)).respond()
  })
}

fn revise(caller: Staff<Text>, request: Request, id: Str, changes: Changes) -> Response {
  database.write(request, caller, (state, tx) => {
    edits.revise(edit state, id, changes, tx.user_id, tx.now)
    http.json_of(200, report_on(state, id, tx.now, tx.members))
  })
}

fn add_station(caller: Staff<Text>, request: Request, id: Str, new: NewStation) -> Response {
  database.write(request, caller, (state, tx) => {
    edits.add_station(edit state, id, new.code, new.position())
    Created(report_on(state, id, tx.now, tx.members)).respond()
  })
}

fn reopen(caller: Staff<Text>, request: Request, id: Str, code: Str) -> Response {
  database.write(request, caller, (state, tx) => {
    edits.reopen(edit state, id, code)
    http.json_of(200, report_on(state, id, tx.now, tx.members))
  })
}

fn show(_: SignedIn<Text>, id: Str) -> EventReport {
  // The members are read after the state, so they include everyone who has answered.
  state = database.state()
  report_on(state, id, Clock.now(), database.members())
}

fn report_on(state: State, id: Str, now: Moment, people: Members) -> EventReport {
  found = error.found(state.events.get(id))
  report.report_event(id, found, state.claimed_stations(id, now), people)
}

type PageSize = Int where 1 <= it <= 200
data Wanted is http.Query { from: Text = "", limit: PageSize = 50 }

data EventPage { events: List<EventSummary>, next: Text? }
EventPage is Json { writes_null = true }

// Newest first.
fn list(_: SignedIn<Text>, request: Request, wanted: Wanted) -> EventPage {
  database.read(request, state => {
    newest_first = state.events.all().reversed()
    page = newest_first.page(wanted.from, wanted.limit, (id, found) => report.summarize(id, found))
    EventPage { events: page.items, next: page.next }
  })
}
