// These tests break each rule in `State.rules` on purpose. The routes never do, so nothing else
// would notice if a rule were weakened or removed. Their clock stands at the epoch.
import ./crust { Depth }
import ./edits
import ./event { older_event }
import ./locator { Setup }
import ./samples { index_of, new_event, station_of }
import ./station { Answer }

fn is_allowed(before: State, user_id: Str, role: Role, make_edit: fn(edit State)) -> Bool {
  var after = copy before, tx = saved_state.fake_tx(user_id, Moment.epoch(), role.rank)
  make_edit(edit after)
  saved_state.run_rules(before, after, edit tx)
  tx.broken_rule is none
}

fn claim_on(station: Code, time_left: Duration = 1m) -> Claim {
  Claim { event_id: "e", station, is_second_look: false, expires_at: Moment.epoch() + time_left }
}

// Its one event has the id "e".
fn state_with(event: Event, anns_claim: Claim? = none) -> State {
  var state = State {}
  state.events.put("e", event)
  if anns_claim is some(held) { state.claims.put("ann", held) }
  state
}

fn may_enter(event: Event, role: Role = :admin) -> Bool {
  is_allowed(State {}, "sam", role, state => state.events.put("e", event))
}

// Whether Sam may make this change.
fn may_replace(earlier: Event, later: Event, role: Role = :admin) -> Bool {
  is_allowed(state_with(earlier), "sam", role, state => state.events.put("e", later))
}

// Whether Ann may, while she holds a station.
fn holder_may_replace(held: Code, earlier: Event, later: Event, role: Role = :analyst) -> Bool {
  is_allowed(
    state_with(earlier, claim_on(held)),
    "ann",
    role,
    state => state.events.put("e", later),
  )
}

fn answered(take event: Event, code: Str, analyst: Str, answer: Answer = :unreadable) -> Event {
  samples.answer(edit event, code, answer, analyst)
  event
}

fn reopened(take event: Event, code: Str) -> Event {
  event.reopen(index_of(event, code))
  event
}

// The sample event, which Sam has revised to each of these depths in turn.
fn revised_to(depths: [Depth], by: Str = "sam", at: Moment = Moment.epoch()) -> Event {
  var event = new_event()
  for depth_km in depths { event.revise(Changes { depth_km }, by, at) }
  event
}

// The sample event, with these stations after its own.
fn followed_by(stations: [Station]) -> Event { older_event(samples.stations + stations) }

const late = Station("X", samples.quake)
const twin = Station("N2", station_of(new_event(), "N").position)

test "a new event's stations are at different sites, and an older event's needn't be" {
  twinned = followed_by([twin])
  expect not may_enter(twinned)
  expect holder_may_replace("N", twinned, answered(twinned, "N", "ann"))
  expect is_allowed(state_with(twinned, claim_on("N")), "sam", :seismologist, state => {
    edits.revise(edit state, "e", Changes { depth_km: 5.0 }, "sam", Moment.epoch())
  })
}

test "an added station is at a site of its own, even if an older event's others aren't" {
  expect not may_replace(followed_by([]), followed_by([twin]))
  expect not may_replace(followed_by([]), followed_by([late, Station("Y", late.position)]))
  expect may_replace(followed_by([twin]), followed_by([twin, late]))
  expect not may_replace(followed_by([twin]), followed_by([twin, Station("N3", twin.position)]))
}

test "an event and its answers are never removed or rewritten" {
  earlier = answered(new_event(), "N", "ann")
  before = state_with(earlier, claim_on("N"))
  expect not is_allowed(before, "ann", :admin, state => state.events.remove("e"))
  expect not holder_may_replace("N", earlier, new_event(), :admin)

  rewritten = answered(new_event(), "N", "ann", :arrival(samples.origin_time))
  expect not holder_may_replace("N", earlier, rewritten, :admin)
}

test "an event can't be edited without a revision, nor a station be moved, replaced or removed" {
  (setup, stations) = (samples.setup, samples.stations)
  (first, others) = (stations[0], stations[1..])
  expect may_replace(new_event(), Event("Sample", setup, 1, stations))

  edited = each(
    Event("Renamed", setup, 1, stations),
    Event("Sample", setup, 2, stations),
    Event("Sample", Setup { ..setup, wave_speed_km_s: 5.0 }, 1, stations),
    Event("Sample", setup, 1, others),
    Event("Sample", setup, 1, stations[..7]),
    followed_by([Station("X", first.position)]),
    Event("Sample", setup, 1, [late] + stations),
    Event("Sample", setup, 1, others + [first]),
    Event("Sample", setup, 1, [Station("X", first.position)] + others),
    Event("Sample", setup, 1, [Station(first.code, samples.quake)] + others),
  )
  expect not may_replace(new_event(), edited)
}

test "a station isn't added with an answer, or at the cost of an answer or a revision" {
  expect not may_replace(followed_by([]), answered(followed_by([late]), "X", "sam"))
  expect not may_replace(answered(followed_by([]), "NE", "sam"), followed_by([late]))
  expect not may_replace(revised_to([5.0, 10.0]), followed_by([late]))
}

test "only a station's holder answers for it, in their own name" {
  expect holder_may_replace("N", new_event(), answered(new_event(), "N", "ann"))
  expect not holder_may_replace("N", new_event(), answered(new_event(), "S", "ann"))

  in_bos_name = answered(new_event(), "N", "bo")
  expect not holder_may_replace("N", new_event(), in_bos_name)
  before = state_with(new_event(), claim_on("N"))
  expect not is_allowed(before, "bo", :admin, state => state.events.put("e", in_bos_name))
}

test "a reopened station waits until it's answered, and no longer" {
  given_up = answered(new_event(), "N", "bo")
  waiting = reopened(given_up, "N")
  expect not may_replace(waiting, given_up)

  done = answered(waiting, "N", "ann")
  expect holder_may_replace("N", waiting, done)
  expect not holder_may_replace("N", waiting, reopened(done, "N"), :admin)

  // An answer for another station doesn't end the wait.
  expect holder_may_replace("NE", waiting, answered(waiting, "NE", "ann"))
  expect not holder_may_replace("NE", waiting, answered(given_up, "NE", "ann"))
}

test "only its analyst changes a claim, until it expires" {
  live = state_with(new_event(), claim_on("N"))
  expired = state_with(new_event(), claim_on("N", 0s))
  expect is_allowed(live, "ann", :analyst, state => state.claims.remove("ann"))
  expect not is_allowed(live, "bo", :admin, state => state.claims.remove("ann"))
  expect is_allowed(expired, "bo", :analyst, state => state.claims.remove("ann"))
  expect not is_allowed(live, "bo", :admin, state => state.claims.put("cy", claim_on("S")))
}

test "a station can't have two holders" {
  state = state_with(new_event(), claim_on("N"))
  expect state.claims.has_conflict("bo", claim_on("N"))
  expect not state.claims.has_conflict("bo", Claim { ..claim_on("N"), event_id: "other" })
}

test "nobody claims a station that they've already read" {
  before = state_with(answered(new_event(), "N", "ann", :arrival(samples.origin_time)))
  expect is_allowed(before, "bo", :analyst, state => state.claims.put("bo", claim_on("N")))
  expect not is_allowed(before, "ann", :analyst, state => state.claims.put("ann", claim_on("N")))
}

test "only a seismologist enters an event" {
  role = each(Role.all)
  expect may_enter(new_event(), role) == (role != :analyst)
}

test "only a seismologist adds a station" {
  role = each(Role.all)
  expect may_replace(followed_by([]), followed_by([late]), role) == (role != :analyst)
}

test "only a seismologist reopens a station, even if another one is waiting" {
  role = each(Role.all)
  given_up = answered(answered(new_event(), "NE", "bo"), "N", "bo")
  for earlier in [given_up, reopened(given_up, "NE")] {
    expect may_replace(earlier, reopened(earlier, "N"), role) == (role != :analyst)
  }
}

test "only a seismologist revises an event, in their own name and at the time" {
  role = each(Role.all)
  expect may_replace(revised_to([]), revised_to([5.0]), role) == (role != :analyst)
  expect not may_replace(revised_to([]), revised_to([5.0], by: "bo"), role)
  expect not may_replace(revised_to([]), revised_to([5.0], at: Moment.epoch() + 1s), role)
}

test "a revision is never removed, rewritten or made up" {
  expect may_replace(revised_to([5.0]), revised_to([5.0, 6.0]))
  expect not may_replace(revised_to([5.0, 10.0]), revised_to([]))
  expect not may_replace(revised_to([5.0]), revised_to([4.0, 6.0]))
  expect not may_replace(revised_to([4.0, 5.0]), revised_to([3.0, 5.0, 6.0]))
  expect not may_replace(revised_to([]), revised_to([5.0, 10.0]))
  expect not may_enter(revised_to([5.0]))
}
