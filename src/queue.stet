// Claiming stations, answering for them and giving them back. `analyst` is always a member's id.
import error
import ./state { Claim, State }
import ./station { Code, Look }

const claim_lifetime = 30m

// The stations of an event that somebody is working on.
pub fn claimed_stations(state: State, event_id: Str, now: Moment) -> List<Code> {
  state.claims
    .all_by(it => it.station)
    .under(event_id)
    .values()
    .filter(held => held.is_live(now))
    .map(held => held.station)
}

// Returns none if no station is available. Asking again gives the claim that the analyst has.
pub fn claim_next(edit state: State, event_id: Str, analyst: Str, now: Moment) -> Claim? {
  event = error.found(state.events.get(event_id))
  if state.claims.get(analyst) is some(held) and held.is_live(now) {
    if held.event_id == event_id { return held }
    fail error.conflict("you hold a station of another event", code: "already_holding")
  }

  station = try event.next_station(analyst, claimed_stations(state, event_id, now))

  // The station is available, so any claim that's still on it has expired.
  if state.claims.find(it => it.station, (event_id, station.code)) is some((late_analyst, _)) {
    state.claims.remove(late_analyst)
  }

  is_second_look = not station.looks.is_empty()
  held = Claim { event_id, station: station.code, is_second_look, expires_at: now + claim_lifetime }
  state.claims.put(analyst, held)
  held
}

// Records a look, and ends the claim that it answers.
pub fn answer(edit state: State, event_id: Str, code: Str, look: Look) {
  var event = error.found(state.events.get(event_id))
  at = error.found(event.find_station(code))
  if not state.holds(look.analyst, event_id, code) {
    fail error.conflict("you don't hold this station", code: "not_holding")
  }

  if look.answer is :arrival(arrival) and arrival > look.answered_at {
    fail error.with_field(error.bad_request("an arrival can't be in the future"), "arrival")
  }

  event.record(at, look)
  state.events.put(event_id, event)
  state.claims.remove(look.analyst)
}

pub fn release(edit state: State, analyst: Str) {
  if not state.claims.has(analyst) { fail error.not_found() }
  state.claims.remove(analyst)
}
