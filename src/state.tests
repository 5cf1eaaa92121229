// These tests break each rule in `State.rules` on purpose. The routes never do, so nothing else
// would notice if a rule were weakened or removed.
import ./crust { Depth }
import ./edits
import ./event { older_event }
import ./locator { Setup }
import ./samples
import ./station { Answer, Look }

fn is_allowed(before: State, user_id: Str, role: Role, make_edit: fn(edit State)) -> Bool {
  var after = copy before, tx = saved_state.fake_tx(user_id, Moment.epoch(), role.rank)
  make_edit(edit after)
  saved_state.run_rules(before, after, edit tx)
  tx.broken_rule is none
}

test "only a seismologist enters an event" {
  role = each(Role.all)
  allowed = is_allowed(State {}, "ann", role, state => state.events.put("e", samples.new_event()))
  expect allowed == (role != :analyst)
}

test "a new event's stations are at different sites, and an older event's needn't be" {
  var twinned = older_event(samples.stations + [Station("N2", samples.stations[3].position)])
  expect not is_allowed(State {}, "ann", :admin, state => state.events.put("e", twinned))

  var before = ann_holding()
  before.events.put("e", twinned)
  twinned.record(3, Look { analyst: "ann", answer: :unreadable, answered_at: Moment.epoch() })
  expect is_allowed(before, "ann", :analyst, state => state.events.put("e", twinned))
  expect is_allowed(before, "sam", :seismologist, state => {
    edits.revise(edit state, "e", Changes { depth_km: 5.0 }, "sam", Moment.epoch()) catch _ {
      panic("the revision is valid")
    }
  })
}

// The tests' clock stands at the epoch.
fn claim_on(station: Code, time_left: Duration = 1m) -> Claim {
  Claim { event_id: "e", station, is_second_look: false, expires_at: Moment.epoch() + time_left }
}

// The sample event, in which Ann holds N.
fn ann_holding(time_left: Duration = 1m) -> State {
  var state = State {}
  state.events.put("e", samples.new_event())
  state.claims.put("ann", claim_on("N", time_left))
  state
}

test "only its analyst changes a claim, until it expires" {
  expect is_allowed(ann_holding(), "ann", :analyst, state => state.claims.remove("ann"))
  expect not is_allowed(ann_holding(), "bo", :admin, state => state.claims.remove("ann"))
  expect is_allowed(ann_holding(0s), "bo", :analyst, state => state.claims.remove("ann"))
  expect not is_allowed(ann_holding(), "bo", :admin, state => state.claims.put("cy", claim_on("S")))
}

test "a station can't have two holders" {
  expect ann_holding().claims.has_conflict("bo", claim_on("N"))
  expect not ann_holding().claims.has_conflict("bo", Claim { ..claim_on("N"), event_id: "other" })
}

// Replaces the event with a fresh one that has just this answer.
fn put_answer(edit state: State, code: Str, analyst: Str, answer: Answer = :unreadable) {
  var event = samples.new_event()
  at = event.find_station(code) else panic("no such station")
  event.record(at, Look { analyst, answer, answered_at: Moment.epoch() })
  state.events.put("e", event)
}

test "only a station's holder answers for it, in their own name" {
  expect is_allowed(ann_holding(), "ann", :analyst, state => put_answer(edit state, "N", "ann"))
  expect not is_allowed(ann_holding(), "ann", :analyst, state => put_answer(edit state, "S", "ann"))
  expect not is_allowed(ann_holding(), "ann", :analyst, state => put_answer(edit state, "N", "bo"))
  expect not is_allowed(ann_holding(), "bo", :admin, state => put_answer(edit state, "N", "bo"))
}

test "an event and its answers are never removed or rewritten" {
  var before = ann_holding()
  put_answer(edit before, "N", "ann")
  expect not is_allowed(before, "ann", :admin, state => state.events.remove("e"))
  expect not is_allowed(before, "ann", :admin, state => state.events.put("e", samples.new_event()))
  expect not is_allowed(before, "ann", :admin, state => {
    put_answer(edit state, "N", "ann", :arrival(samples.origin_time))
  })
}

test "an event can't be edited without a revision, nor a station be moved, replaced or removed" {
  var before = State {}
  before.events.put("e", samples.new_event())
  (setup, stations) = (samples.setup, samples.stations)
  (first, others) = (stations[0], stations[1..])
  unchanged = Event("Sample", setup, 1, stations)
  expect is_allowed(before, "ann", :admin, state => state.events.put("e", unchanged))

  edited = each(
    Event("Renamed", setup, 1, stations),
    Event("Sample", setup, 2, stations),
    Event("Sample", Setup { ..setup, wave_speed_km_s: 5.0 }, 1, stations),
    Event("Sample", setup, 1, others),
    Event("Sample", setup, 1, stations[..7]),
    older_event(stations + [Station("X", first.position)]),
    Event("Sample", setup, 1, [Station("X", samples.quake)] + stations),
    Event("Sample", setup, 1, others + [first]),
    Event("Sample", setup, 1, [Station("X", first.position)] + others),
    Event("Sample", setup, 1, [Station(first.code, samples.quake)] + others),
  )
  expect not is_allowed(before, "ann", :admin, state => state.events.put("e", edited))
}

// The sample event, which Sam has revised to each of these depths in turn.
fn revised_to(depths: [Depth], by: Str = "sam", at: Moment = Moment.epoch()) -> Event {
  var event = samples.new_event()
  for depth_km in depths { event.revise(Changes { depth_km }, by, at) }
  event
}

fn may_replace(earlier: Event, later: Event, role: Role = :admin) -> Bool {
  var before = State {}
  before.events.put("e", earlier)
  is_allowed(before, "sam", role, state => state.events.put("e", later))
}

test "only a seismologist revises an event, in their own name and at the time" {
  role = each(Role.all)
  expect may_replace(revised_to([]), revised_to([5.0]), role) == (role != :analyst)
  expect not may_replace(revised_to([]), revised_to([5.0], by: "bo"), role)
  expect not may_replace(revised_to([]), revised_to([5.0], at: Moment.epoch() + 1s), role)
}

test "a revision is never removed, rewritten or made up" {
  expect may_replace(revised_to([5.0]), revised_to([5.0, 6.0]))
  expect not may_replace(revised_to([5.0, 10.0]), revised_to([]))
  expect not may_replace(revised_to([5.0]), revised_to([4.0, 6.0]))
  expect not may_replace(revised_to([4.0, 5.0]), revised_to([3.0, 5.0, 6.0]))
  expect not may_replace(revised_to([]), revised_to([5.0, 10.0]))
  expect not is_allowed(State {}, "sam", :admin, state => state.events.put("e", revised_to([5.0])))
}

// The sample event, with these stations after its own.
fn followed_by(stations: [Station]) -> Event { older_event(samples.stations + stations) }

const late = Station("X", samples.quake)

test "only a seismologist adds a station" {
  role = each(Role.all)
  expect may_replace(followed_by([]), followed_by([late]), role) == (role != :analyst)
}

test "an added station is at a site of its own, even if an older event's others aren't" {
  twin = Station("N2", samples.stations[3].position)
  expect not may_replace(followed_by([]), followed_by([twin]))
  expect not may_replace(followed_by([]), followed_by([late, Station("Y", late.position)]))
  expect may_replace(followed_by([twin]), followed_by([twin, late]))
  expect not may_replace(followed_by([twin]), followed_by([twin, Station("N3", twin.position)]))
}

test "a station isn't added with an answer, or at the cost of an answer or a revision" {
  look = Look { analyst: "sam", answer: :unreadable, answered_at: Moment.epoch() }
  var answered = followed_by([late])
  answered.record(8, look)
  expect not may_replace(followed_by([]), answered)

  var earlier = followed_by([])
  earlier.record(0, look)
  expect not may_replace(earlier, followed_by([late]))
  expect not may_replace(revised_to([5.0, 10.0]), followed_by([late]))
}

test "nobody claims a station that they've already read" {
  var before = State {}
  put_answer(edit before, "N", "ann", :arrival(samples.origin_time))
  expect is_allowed(before, "bo", :analyst, state => state.claims.put("bo", claim_on("N")))
  expect not is_allowed(before, "ann", :analyst, state => state.claims.put("ann", claim_on("N")))
}

fn reopened(take event: Event, at: Int) -> Event {
  event.reopen(at)
  event
}

fn given_up_by(analyst: Str, take event: Event, at: Int) -> Event {
  event.record(at, Look { analyst, answer: :unreadable, answered_at: Moment.epoch() })
  event
}

test "only a seismologist reopens a station, even if another one is waiting" {
  role = each(Role.all)
  answered = given_up_by("bo", given_up_by("bo", samples.new_event(), 0), 3)
  for earlier in [answered, reopened(answered, 0)] {
    expect may_replace(earlier, reopened(earlier, 3), role) == (role != :analyst)
  }
}

test "a reopened station waits until it's answered, and no longer" {
  answered = given_up_by("bo", samples.new_event(), 3)
  waiting = reopened(answered, 3)
  expect not may_replace(waiting, answered)

  var before = ann_holding()
  before.events.put("e", waiting)
  done = given_up_by("ann", waiting, 3)
  expect is_allowed(before, "ann", :analyst, state => state.events.put("e", done))
  expect not is_allowed(before, "ann", :admin, state => state.events.put("e", reopened(done, 3)))

  // An answer for another station doesn't end the wait.
  before.claims.put("ann", claim_on("NE"))
  for (event, is_waiting) in [(waiting, true), (answered, false)] {
    later = given_up_by("ann", event, 0)
    expect is_allowed(before, "ann", :analyst, state => state.events.put("e", later)) == is_waiting
  }
}
