// Analysts claim, answer and wander off in any order. After each step, the queue is compared with a
// plain model that knows who holds what and who has answered what.
import ./earth { Position }
import ./event { Event }
import ./report
import ./samples
import ./station { Answer }

type Analyst = ann | bo | cy
type Skill = exact | late | early | gives_up
type Step = take_one(Analyst) | finish(Analyst, Skill) | give_back(Analyst) | idle

// Stations are known by their position in the sample.
data Hold { analyst: Analyst, at: Int, since: Moment }
data Given { analyst: Analyst, at: Int, answer: Answer }

type Model {
  now: Moment = samples.origin_time + 1h,
  holds: List<Hold> = [],
  answers: List<Given> = [],
}

fn Model.is_held(self, at: Int) -> Bool { @holds.any(it => it.at == at and @now - it.since < 30m) }

fn Model.arrival(self, at: Int) -> Moment? {
  if (try @answers.last_where(it => it.at == at)).answer is :arrival(time) { time } else { none }
}

// The residual comes from the samples' own travel times. The sample's tolerance is a second.
fn Model.is_doubted(self, event: Event, at: Int) -> Bool {
  (location, arrival) = (event.location else return false, @arrival(at) else return false)
  travel = samples.arrival_at(samples.stations[at].position, event.centre()) - samples.origin_time
  @answers.count(it => it.at == at) == 1
    and (arrival - location.origin_time - travel).ms().abs() > 1000
}

fn Model.may_have(self, event: Event, analyst: Analyst, at: Int) -> Bool {
  earlier = @answers.filter(it => it.at == at)
  not @is_held(at)
    and (earlier.is_empty() or (@is_doubted(event, at) and earlier[0].analyst != analyst))
}

fn degrees_toward(from: Position, to: Position) -> F64 {
  (a, b) = (from.latitude.to_radians(), to.latitude.to_radians())
  across = (to.longitude - from.longitude).to_radians()
  (across.sin() * b.cos()).atan2(a.cos() * b.sin() - a.sin() * b.cos() * across.cos()).to_degrees()
}

// The angle between the covered directions on either side of a station.
fn Model.gap_at(self, event: Event, at: Int) -> F64 {
  own = degrees_toward(event.centre(), samples.stations[at].position)
  var turns = List<F64>()
  for other, station in samples.stations {
    if @is_held(other) or (@arrival(other) is not none and not @is_doubted(event, other)) {
      turns.push((degrees_toward(event.centre(), station.position) - own + 720.0) % 360.0)
    }
  }

  360.0 - ((turns.max() else 0.0) - (turns.min() else 0.0))
}

fn stored(state: State) -> Event { state.events.get("e") else panic("the event is there") }

fn take_one(edit state: State, edit model: Model, analyst: Analyst) {
  event = copy stored(state)
  offer = claim_next(edit state, "e", analyst.name, model.now)
  if model.holds.first_where(it => it.analyst == analyst and model.now - it.since < 30m)
      is some(held) {
    expect offer?.station == samples.stations[held.at].code
    return
  }

  available = List.filled_by(8, at => at).filter(at => model.may_have(event, analyst, at))
  expect (offer is none) == available.is_empty()
  chosen = event.find_station(offer?.station else return) else panic("it's one of the event's")
  expect available.has(chosen)

  // The queue rounds each end of a gap to a tenth of a degree, and the model doesn't.
  for other in available {
    expect model.gap_at(event, other) <= model.gap_at(event, chosen) + 0.2
  }

  model.holds.retain(it => it.analyst != analyst and it.at != chosen)
  model.holds.push(Hold { analyst, at: chosen, since: model.now })
}

fn finish(edit state: State, edit model: Model, analyst: Analyst, skill: Skill) {
  at = model.holds.first_where(it => it.analyst == analyst)?.at else return
  exact = samples.arrival_at(samples.stations[at].position)
  given: Answer = match skill {
    :exact => :arrival(exact)
    :late => :arrival(exact + 7s)
    :early => :arrival(exact - 3s)
    :gives_up => :unreadable
  }

  look = Look { analyst: analyst.name, answer: given, answered_at: model.now }
  answer(edit state, "e", samples.stations[at].code, look)
  model.answers.push(Given { analyst, at, answer: given })
  model.holds.retain(it => it.analyst != analyst)
}

fn take_step(edit state: State, edit model: Model, step: Step) {
  match step {
    :take_one(analyst) => take_one(edit state, edit model, analyst)
    :finish(analyst, skill) => {
      // Claiming first takes most runs far enough to reach second looks.
      if not model.holds.any(it => it.analyst == analyst) {
        take_one(edit state, edit model, analyst)
      }

      finish(edit state, edit model, analyst, skill)
    }
    :give_back(analyst) => if model.holds.any(it => it.analyst == analyst) {
      release(edit state, analyst.name)
      model.holds.retain(it => it.analyst != analyst)
    }
    :idle => model.now += 15m
  }
}

test "the queue agrees with a plain model" (steps: [Step; 40]) {
  var state = State {}, model = Model {}
  state.events.insert("e", samples.new_event())
  for step in steps {
    take_step(edit state, edit model, step)

    event = stored(state)
    arrivals = List.filled_by(8, at => model.arrival(at))
    expect event.stations.map(station => station.reading()?.arrival) == arrivals
    count = arrivals.count(arrival => arrival is not none)
    expect report.report_location(event)?.station_count == if count >= 4 { count } else { none }
    for analyst in Analyst.all {
      expect state.claims.get(analyst.name)?.station
        == model.holds
          .first_where(it => it.analyst == analyst)
          .map(it => samples.stations[it.at].code)
    }
  }
}
