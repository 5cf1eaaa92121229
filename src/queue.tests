// Analysts claim, answer and wander off in any order, on two events at once, which are revised and
// have stations added and reopened under them. After each step, the queue is compared with a plain
// model that knows who holds what and who has answered what.
import ./crust { Layer }
import ./directions
import ./earth { Position }
import ./edits
import ./event { Event, older_event }
import ./locator { Reading, Setup }
import ./report
import ./revision { Changes }
import ./samples
import ./settings { Seconds }
import ./station { Answer, Station }

type Analyst = ann | bo | cy
type EventId = e1 | e10  // One begins with the other, which a search by prefix would confuse.
type Skill = exact | late | early | gives_up

type Step =
  | take_one(Analyst, EventId)
  | finish(Analyst, EventId, Skill)
  | intrude(Analyst, EventId, At)
  | give_back(Analyst)
  | revise(EventId, Preset)
  | idle

// What a revision sets. The samples' quake has no layers, so with them good readings may fit badly.
data Preset { is_layered: Bool = false, is_lenient: Bool = false }

fn Preset.setup(self) -> Setup {
  if not @is_layered { return samples.setup }
  Setup { ..samples.setup, layers: [Layer { top_km: 10.0, speed_km_s: 8.0 }], grid_steps: 8 }
}

fn Preset.tolerance_ms(self) -> Int {
  if @is_lenient { 5000 } else { 1000 }
}

// Through the layer, the source is on its top. The head wave leaves it at the critical angle.
fn Preset.travel(self, epicentre: Position, station: Position) -> Duration {
  if not @is_layered {
    return samples.arrival_at(station, epicentre) - samples.origin_time
  }

  km = epicentre.km_to(station)
  rising_km = min(km, 10.0 * (6.0 / 8.0).asin().tan())
  seconds = (km - rising_km) / 8.0 + rising_km.hypot(10.0) / 6.0
  Duration.from_ms((seconds * 1000.0).round().to_int() else panic("it's finite"))
}

// Stations are known by their position in the event, and both events use the same codes.
type At = Int where 0 <= it < 12

fn code_of(at: At) -> Text { "S{at}" }

type Network = ring | one_sided | in_lines | four | five

fn Network.positions(self) -> List<Position> {
  degrees: List<(F64, F64)> = match self {
    :ring => return samples.stations.map(station => station.position)
    // These are soon short of stations.
    :four => [(46.4, -75.0), (46.0, -74.0), (45.4, -75.0), (46.0, -75.8)]
    :five => [(46.4, -75.0), (46.0, -74.0), (45.4, -75.0), (46.0, -75.8), (45.3, -74.0)]
    // All are to the north, so the widest gap is most of the circle.
    :one_sided => [
      (46.9, -75.1),
      (46.5, -74.6),
      (46.7, -75.9),
      (47.1, -74.8),
      (46.4, -75.3),
      (46.8, -74.1),
      (46.6, -75.0),
      (47.0, -75.6),
    ]
    // Three are due north of the rough position, and two due south. Two pairs share a position, as
    // they may in an old event.
    :in_lines => [
      (46.8, -75.0),
      (46.4, -75.0),
      (45.3, -75.0),
      (46.1, -74.2),
      (46.4, -75.0),
      (45.5, -75.0),
      (46.1, -74.2),
      (45.9, -75.9),
    ]
  }

  degrees.map(((latitude, longitude)) => Position { latitude, longitude })
}

// Where a late station is. No two are near, and each is at or far from any station of a network.
table Site   | latitude: F64 | longitude: F64 {
  south_east | 45.3          | -74.0  // The five have this one.
  north_west | 46.7          | -75.9  // The one-sided network has this one.
  north      | 46.4          | -75.0  // All the others have this one.
  far_north  | 47.3          | -75.0
  south_west | 45.1          | -76.2
}

// These come at drawn turns, and aren't steps, or a small network would never stay short for long.
type Turn = Int where 0 <= it < 100
data Addition { turn: Turn, id: EventId, site: Site }
data Reopening { turn: Turn, id: EventId, at: At }

data Hold { analyst: Analyst, id: EventId, at: At, since: Moment }
data Given { analyst: Analyst, at: At, answer: Answer }

// What's been said about one event, and where the queue last put it.
data Sheet {
  positions: List<Position>,
  event: Event,
  answers: List<Given> = [],
  reopened: List<At> = [],  // since their latest answers
  preset: Preset = Preset {},
  revision_count: Int = 0,
}

fn Sheet.new(network: Network) -> Sheet {
  positions = network.positions()
  stations = List.filled_by(positions.size, at => Station(code_of(at), positions[at]))
  Sheet { positions, event: older_event(stations) }
}

fn Sheet.everywhere(self) -> List<At> { List.filled_by(@positions.size, at => At(at)) }

fn Sheet.arrival(self, at: At) -> Moment? {
  if (try @answers.last_where(it => it.at == at)).answer is :arrival(time) { time } else { none }
}

fn Sheet.readings(self) -> List<Reading> {
  @everywhere().filter_map(at => Reading { position: @positions[at], arrival: try @arrival(at) })
}

// The residual comes from the model's own travel times.
fn Sheet.is_doubted(self, at: At) -> Bool {
  (location, arrival) = (@event.location else return false, @arrival(at) else return false)
  travel = @preset.travel(directions.centre(@event), @positions[at])
  @looks(at) == 1 and (arrival - location.origin_time - travel).ms().abs() > @preset.tolerance_ms()
}

fn Sheet.looks(self, at: At) -> Int { @answers.count(it => it.at == at) }

fn Sheet.is_short(self) -> Bool {
  @readings().size + @everywhere().count(at => @looks(at) == 0) < 4
}

fn Sheet.wants_look(self, at: At) -> Bool {
  @looks(at) == 0
    or @reopened.has(at)
    or @is_doubted(at)
    or (@is_short() and @looks(at) == 1 and @arrival(at) is none)
}

// By the textbook formula, and not by the vectors in earth.
fn Sheet.tenths_toward(self, at: At) -> Int {
  (from, to) = (directions.centre(@event), @positions[at])
  (a, b) = (from.latitude.to_radians(), to.latitude.to_radians())
  across = (to.longitude - from.longitude).to_radians()
  angle = (across.sin() * b.cos()).atan2(a.cos() * b.sin() - a.sin() * b.cos() * across.cos())
  (angle.to_degrees() * 10.0).round().to_int() else panic("it's finite")
}

type Model { sheets: List<Sheet>, now: Moment = samples.origin_time + 1h, holds: List<Hold> = [] }

fn Model.live_holds(self) -> List<Hold> { @holds.filter(it => @now - it.since < 30m) }

fn Model.is_held(self, id: EventId, at: At) -> Bool {
  @live_holds().any(it => it.id == id and it.at == at)
}

// The station that NOTES.md says should be offered.
fn Model.due(self, id: EventId, analyst: Analyst) -> At? {
  sheet = @sheets[Int(id)]
  covering = sheet.everywhere().filter(at => {
    @is_held(id, at) or (sheet.arrival(at) is not none and not sheet.wants_look(at))
  })

  available = sheet.everywhere().filter(at => {
    sheet.wants_look(at)
      and not @is_held(id, at)
      and not sheet.answers.any(it => it.at == at and it.analyst == analyst)
  })

  available.min_by(at => {
    turns = covering.map(it => (sheet.tenths_toward(it) - sheet.tenths_toward(at)).floor_mod(3600))
    (right, left) = (turns.min() else 1800, 3600 - (turns.max() else 1800))
    gap = if right == 0 { 0 } else { left + right }
    (-gap, -min(left, right), directions.centre(sheet.event).km_to(sheet.positions[at]), at)
  })
}

fn Hold.to_claim(self, model: Model) -> Claim {
  Claim {
    event_id: @id.name,
    station: code_of(@at),
    is_second_look: model.sheets[Int(@id)].answers.any(it => it.at == @at),
    expires_at: @since + 30m,
  }
}

fn take_one(edit state: State, edit model: Model, analyst: Analyst, id: EventId) {
  if model.live_holds().first_where(it => it.analyst == analyst) is some(held) {
    if held.id == id {
      expect claim_next(edit state, id.name, analyst.name, model.now) == held.to_claim(model)
    } else {
      expect claim_next(edit state, id.name, analyst.name, model.now) fails error.Error {
        status: 409,
        ..,
      }
    }

    return
  }

  due = model.due(id, analyst).map(at => Hold { analyst, id, at, since: model.now })
  expect claim_next(edit state, id.name, analyst.name, model.now)
    == due.map(it => it.to_claim(model))

  hold = due else return
  model.holds.retain(it => it.analyst != analyst and (it.id, it.at) != (id, hold.at))
  model.holds.push(hold)
}

fn finish(edit state: State, edit model: Model, analyst: Analyst, skill: Skill) {
  Hold { id, at, .. } = model.holds.first_where(it => it.analyst == analyst) else return
  exact = samples.arrival_at(model.sheets[Int(id)].positions[at])
  given: Answer = match skill {
    :exact => :arrival(exact)
    :late => :arrival(exact + 7s)
    :early => :arrival(exact - 3s)
    :gives_up => :unreadable
  }

  look = Look { analyst: analyst.name, answer: given, answered_at: model.now }
  answer(edit state, id.name, code_of(at), look)
  model.holds.retain(it => it.analyst != analyst)

  edit sheet = model.sheets[Int(id)]
  sheet.answers.push(Given { analyst, at, answer: given })
  sheet.reopened.retain(it => it != at)
  sheet.event = state.events.get(id.name) else panic("the event is there")
  expect sheet.event.location == locator.locate(sheet.preset.setup(), sheet.readings())
}

fn revise(edit state: State, edit model: Model, id: EventId, preset: Preset) {
  edit sheet = model.sheets[Int(id)]
  (setup, earlier) = (preset.setup(), copy sheet.event)
  tolerance_s = Seconds.units(preset.tolerance_ms())
  changes = Changes { layers: setup.layers, grid_steps: setup.grid_steps, tolerance_s }
  edits.revise(edit state, id.name, changes, "sam", model.now)
  sheet.event = state.events.get(id.name) else panic("the event is there")

  if preset != sheet.preset { sheet.revision_count += 1 }
  sheet.preset = preset
  expect sheet.event.stations == earlier.stations
  expect sheet.event.revisions.first_items(earlier.revisions.size) == earlier.revisions
  expect sheet.event.location == locator.locate(setup, sheet.readings())
}

fn add_station(edit state: State, edit model: Model, id: EventId, site: Site) {
  edit sheet = model.sheets[Int(id)]
  (code, earlier) = (code_of(sheet.positions.size), copy sheet.event)
  position = Position { latitude: site.latitude, longitude: site.longitude }
  if sheet.positions.has(position) {
    expect edits.add_station(edit state, id.name, code, position) fails error.Error {
      status: 400,
      ..,
    }

    return
  }

  edits.add_station(edit state, id.name, code, position)
  sheet.positions.push(position)
  sheet.event = state.events.get(id.name) else panic("the event is there")
  expect sheet.event.stations == earlier.stations + [Station(code, position)]
  expect sheet.event.revisions == earlier.revisions
  expect sheet.event.location == locator.locate(sheet.preset.setup(), sheet.readings())
}

fn reopen(edit state: State, edit model: Model, id: EventId, at: At) {
  edit sheet = model.sheets[Int(id)]
  if sheet.looks(at) == 0 {
    code = code_of(at)
    if at < sheet.positions.size {
      expect edits.reopen(edit state, id.name, code) fails error.Error { status: 409, .. }
    } else {
      expect edits.reopen(edit state, id.name, code) fails error.Error { status: 404, .. }
    }

    return
  }

  earlier = copy sheet.event
  edits.reopen(edit state, id.name, code_of(at))
  sheet.event = state.events.get(id.name) else panic("the event is there")
  if sheet.reopened.has(at) { expect sheet.event == earlier }
  sheet.reopened.push_unique(at)
  expect sheet.event.stations.map(it => it.looks) == earlier.stations.map(it => it.looks)
  expect sheet.event.revisions == earlier.revisions and sheet.event.location == earlier.location
}

fn take_step(edit state: State, edit model: Model, step: Step) {
  match step {
    :take_one(analyst, id) => take_one(edit state, edit model, analyst, id)
    :finish(analyst, id, skill) => {
      // Claiming first takes most runs far enough to reach second looks.
      if not model.holds.any(it => it.analyst == analyst) {
        take_one(edit state, edit model, analyst, id)
      }

      finish(edit state, edit model, analyst, skill)
    }
    :intrude(analyst, id, at) => {
      if model.holds.any(it => (it.analyst, it.id, it.at) == (analyst, id, at)) { return }
      look = Look { analyst: analyst.name, answer: :unreadable, answered_at: model.now }
      if at < model.sheets[Int(id)].positions.size {
        expect answer(edit state, id.name, code_of(at), look) fails error.Error { status: 409, .. }
      } else {
        expect answer(edit state, id.name, code_of(at), look) fails error.Error { status: 404, .. }
      }
    }
    :give_back(analyst) => if model.holds.any(it => it.analyst == analyst) {
      release(edit state, analyst.name)
      model.holds.retain(it => it.analyst != analyst)
    }
    :revise(id, preset) => revise(edit state, edit model, id, preset)
    :idle => model.now += 15m
  }
}

fn expect_agreement(state: State, model: Model) {
  for id in EventId.all {
    sheet = model.sheets[Int(id)]
    expect state.events.get(id.name) == sheet.event
    expect sheet.event.revisions.size == sheet.revision_count
    expect sheet.event.stations.map(station => station.reading()?.arrival)
      == sheet.everywhere().map(at => sheet.arrival(at))

    (summary, count) = (report.summarize(id.name, sheet.event), sheet.readings().size)
    expect summary.location?.station_count == if count >= 4 { count } else { none }
    expect summary.looks_wanted == sheet.everywhere().count(at => sheet.wants_look(at))
    expect state.claimed_stations(id.name, model.now).map(code => Text(code)).sorted()
      == sheet.everywhere().filter(at => model.is_held(id, at)).map(at => code_of(at)).sorted()
  }

  for analyst in Analyst.all {
    expect state.claims.get(analyst.name)
      == model.holds.first_where(it => it.analyst == analyst).map(it => it.to_claim(model))
  }
}

fn compare_with_model(
  networks: [Network],
  steps: [Step],
  additions: [Addition],
  reopenings: [Reopening],
) {
  var state = State {}, model = Model { sheets: networks.map(network => Sheet(network)) }
  for id in EventId.all { state.events.insert(id.name, model.sheets[Int(id)].event) }
  for turn, step in steps {
    for addition in additions.filter(it => it.turn == turn) {
      add_station(edit state, edit model, addition.id, addition.site)
      expect_agreement(state, model)
    }

    for reopening in reopenings.filter(it => it.turn == turn) {
      reopen(edit state, edit model, reopening.id, reopening.at)
      expect_agreement(state, model)
    }

    take_step(edit state, edit model, step)
    expect_agreement(state, model)
  }
}

test "the queue agrees with a plain model" (networks: [Network; 2], steps: [Step; 100]) {
  compare_with_model(networks, steps, [], [])
}

test "the queue agrees with that model while stations are added" (
  networks: [Network; 2],
  steps: [Step; 100],
  additions: [Addition; 4],
) {
  compare_with_model(networks, steps, additions, [])
}

test "the queue agrees with that model while stations are reopened" (
  networks: [Network; 2],
  steps: [Step; 100],
  additions: [Addition; 2],
  reopenings: [Reopening; 60],
) {
  compare_with_model(networks, steps, additions, reopenings)
}
