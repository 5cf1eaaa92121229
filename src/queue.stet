// Claiming stations, answering for them and giving them back. `analyst` is always a member's id.
import error
import ./offers
import ./state { Claim, State }
import ./station { Look }

const claim_lifetime = 30m

spec fn live_claim(state: State, analyst: Str, now: Moment) -> Claim? {
  held = try state.claims.row(analyst)
  if now < held.expires_at { held } else { none }
}

// Returns none if no station is available. Asking again gives the claim that the analyst has.
pub fn claim_next(edit state: State, event_id: Str, analyst: Str, now: Moment) -> Claim? {
  claim fails
    == ((old state).events.row(event_id) is none
      or (live_claim(old state, analyst, now) is some(held) and held.event_id != event_id))

  // The reply is the claim that's stored.
  claim if succeeds and result is some(given) {
    given.event_id == event_id and state.claims.row(analyst) == some(given)
  }

  // An analyst who's free gets the station that `next_station` chooses, if it chooses one.
  claim if succeeds and (old state).events.row(event_id) is some(event) {
    match live_claim(old state, analyst, now) {
      some(held) => result == some(held)
      none => result?.station
        == offers.next_station(event, analyst, (old state).claimed_stations(event_id, now))?.code
    }
  }

  // Nobody who's at work loses their station, or finds a colleague on it.
  claim every other: Text {
    if other != analyst and live_claim(old state, other, now) is some(theirs) {
      state.claims.row(other) == some(theirs)
        and if succeeds and result is some(given) and live_claim(old state, analyst, now) is none {
          (given.event_id, given.station) != (theirs.event_id, theirs.station)
        }
    }
  }

  event = error.found(state.events.get(event_id))
  if state.claims.get(analyst) is some(held) and held.is_live(now) {
    if held.event_id == event_id { return held }
    fail error.conflict("you hold a station of another event", code: "already_holding")
  }

  station = try offers.next_station(event, analyst, state.claimed_stations(event_id, now))

  // The station is available, so any claim that's still on it has expired.
  if state.claims.find(it => it.station, (event_id, station.code)) is some((late_analyst, _)) {
    state.claims.remove(late_analyst)
  }

  prove every other: Text { not state.holds(other, event_id, station.code) }
  is_second_look = not station.looks.is_empty()
  held = Claim { event_id, station: station.code, is_second_look, expires_at: now + claim_lifetime }
  state.claims.put(analyst, held)
  held
}

// Records a look, and ends the claim that it answers.
pub fn answer(edit state: State, event_id: Str, code: Str, look: Look) {
  // A holder's answer is refused only if it's in the future. An expired claim is enough.
  claim succeeds
    == ((old state).events.row(event_id) is some(before)
      and before.stations.any(station => station.code == code)
      and (old state).holds(look.analyst, event_id, code)
      and not (look.answer is :arrival(time) and time > look.answered_at))

  // It's stored as it was given, at that station and no other.
  claim if succeeds and (old state).events.row(event_id) is some(before) {
    state.events.differs_only_at((old state).events, event_id)
      and state.events.row(event_id) is some(after)
      and after.stations.size == before.stations.size
      and every at, station in before.stations {
        after.stations[at].looks
          == if station.code == code { station.looks + [look] } else { station.looks }
      }
  }

  // It ends any reopening of that station alone, and revises nothing. `State.rules` needs this.
  claim if succeeds and (old state).events.row(event_id) is some(before) {
    state.events.row(event_id) is some(after)
      and (after.name, after.setup, after.tolerance)
        == (before.name, before.setup, before.tolerance)
      and after.revisions == before.revisions
      and after.stations.size == before.stations.size
      and every at, station in after.stations {
        station.is_reopened == (before.stations[at].is_reopened and station.code != code)
      }
  }

  claim if succeeds {
    state.claims.row(look.analyst) is none
      and state.claims.differs_only_at((old state).claims, look.analyst)
  }

  var event = error.found(state.events.get(event_id))
  at = error.found(event.find_station(code))
  if not state.holds(look.analyst, event_id, code) {
    fail error.conflict("you don't hold this station", code: "not_holding")
  }

  if look.answer is :arrival(arrival) and arrival > look.answered_at {
    fail error.with_field(error.bad_request("an arrival can't be in the future"), "arrival")
  }

  // `State.has_sound_claims` shows that the `require` holds, but this function isn't given that.
  // allow(slow-guard): it loops over one station's looks, which is little beside the grid search
  event.record(at, look)
  state.events.put(event_id, event)
  state.claims.remove(look.analyst)
}

pub fn release(edit state: State, analyst: Str) {
  if not state.claims.has(analyst) { fail error.not_found() }
  state.claims.remove(analyst)
}
