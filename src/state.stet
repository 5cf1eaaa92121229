// The stored data, and the rules that every change to it has to follow.
import server/saved_state { Tx }
import server/store
import ./event { Event }
import ./offers
import ./revision { Changes, Revision }
import ./role { Role }
import ./sites
import ./station { Code, Station }

// An analyst's hold on a station. Once it has expired, another analyst may take the station over.
// Until one does, a late answer is still welcome. `is_second_look` is true of any later look too.
pub data Claim { event_id: Text, station: Code, is_second_look: Bool, expires_at: Moment }

pub fn Claim.is_live(self, now: Moment) -> Bool { now < @expires_at }

pub data ClaimIndexes { station: store.Index<(Text, Text)> }

pub ClaimIndexes is store.Indexes<Text, Claim> {
  fn add_keys(edit self, _analyst: Text, held: Claim) {
    @station.add_unique((held.event_id, held.station))
  }
}

pub type State {
  pub events: store.Table<Text, Event> = store.Table(),
  // By analyst, so nobody can hold two stations. The index gives no station two holders.
  pub claims: store.Table<Text, Claim, store.InMemory, ClaimIndexes> = store.Table(),
}

pub State is store.Tables

pub fn State.holds(self, analyst: Str, event_id: Str, code: Str) -> Bool {
  @claims.get(analyst) is some(held) and held.event_id == event_id and held.station == code
}

// The stations of an event that somebody is working on.
pub fn State.claimed_stations(self, event_id: Str, now: Moment) -> List<Code> {
  claim every analyst: Text {
    if @claims.row(analyst) is some(held) and is_live_on(held, event_id, now) {
      result.has(held.station)
    }
  }

  claim every code in result {
    any _, held in @claims.contents() { is_live_on(held, event_id, now) and held.station == code }
  }

  on_event = @claims.all_by(it => it.station).under(event_id).values()
  prove every held in on_event { held.event_id == event_id }
  prove every held in on_event {
    any _, row in @claims.contents() { identical(row, held) }
  }

  on_event.filter(held => held.is_live(now)).map(held => held.station)
}

spec fn is_live_on(held: Claim, event_id: Str, now: Moment) -> Bool {
  held.event_id == event_id and now < held.expires_at
}

pub const database = saved_state.Database<State>.new()

pub State is saved_state.Stored {
  keeps_members = true

  // The first ten are checked on every write, and proved of every route too. Their order means
  // nothing to the server, but it has mattered to the prover, so run `stet prove` if you change it.
  fn rules(before: State, after: State, edit tx: Tx) {
    State { events: _, claims: _ } = after  // A new table won't compile until it's listed here.

    // Stations and their answers.
    new_stations_have_their_own_sites(before, after, edit tx)
    history_is_never_rewritten(before, after, edit tx)
    only_the_holder_answers(before, after, edit tx)
    a_reopened_station_waits_for_its_answer(before, after, edit tx)

    // Claims.
    only_its_analyst_changes_a_claim(before, after, edit tx)
    nobody_claims_what_they_have_read(before, after, edit tx)

    // What takes a seismologist.
    only_a_seismologist_enters_an_event(before, after, edit tx)
    only_a_seismologist_adds_a_station(before, after, edit tx)
    only_a_seismologist_reopens_a_station(before, after, edit tx)
    only_a_seismologist_revises_and_it_is_noted(before, after, edit tx)

    // These would be too slow to check at each write, so they're only proved.
    if not tx.skips_proof {
      proved require if before.are_events_up_to_date() { after.are_events_up_to_date() }
      proved require if before.has_sound_claims() { after.has_sound_claims() }
      proved require new_claims_were_chosen(before, after, tx.now)
    }
  }
}

// Each rule below ends with the same two lines, which the prover needs in that shape. `keeps_rule`
// is the check, and `proved require` never runs, so it can't make that call itself. If they were in
// a shared helper, a failed proof wouldn't say which rule it's about.

// This leaves out the stations that an event already had, which may be older than the rule.
fn new_stations_have_their_own_sites(before: State, after: State, edit tx: Tx) {
  holds = after.events.all_changes(before.events, (_, was, now) => {
    later = now else return true
    sites.find_shared(later.stations, first: was?.stations.size else 0) is none
  })

  kept = tx.keeps_rule("a new station is at a site of its own", holds)
  proved require kept
}

fn history_is_never_rewritten(before: State, after: State, edit tx: Tx) {
  holds = after.events.all_changes(before.events, (_, was, now) => {
    earlier = was else return true
    now is some(later) and keeps_history(earlier, later)
  })

  kept = tx.keeps_rule("an event and its answers are never removed or rewritten", holds)
  proved require kept
}

// Stations stay as they are and where they are in the list, but for added looks. Added and
// reopened stations, the settings and revisions have their own rules.
fn keeps_history(earlier: Event, later: Event) -> Bool {
  // A new field won't compile until it's listed here.
  Event { stations, name: _, setup: _, tolerance: _, location: _, revisions: _ } = earlier

  later.stations.size >= stations.size
    and every at, station in stations { keeps_looks(station, later.stations[at]) }
}

fn keeps_looks(earlier: Station, later: Station) -> Bool {
  later.code == earlier.code
    and later.position == earlier.position
    and later.looks.first_items(earlier.looks.size) == earlier.looks
}

fn only_the_holder_answers(before: State, after: State, edit tx: Tx) {
  holds = after.events.all_changes(before.events, (id, was, now) => {
    later = now else return true
    every at, station in later.stations {
      known = was?.stations.get(at)?.looks.size else 0
      every i in known..station.looks.size {
        station.looks[i].analyst == tx.user_id and before.holds(tx.user_id, id, station.code)
      }
    }
  })

  kept = tx.keeps_rule("only a station's holder answers for it, in their own name", holds)
  proved require kept
}

fn a_reopened_station_waits_for_its_answer(before: State, after: State, edit tx: Tx) {
  holds = after.events.all_changes(before.events, (_, was, now) => {
    (earlier, later) = (was else return true, now else return true)
    every at, station in earlier.stations {
      not station.is_reopened
        or (later.stations.get(at) is some(next)
          and next.is_reopened == (next.looks.size == station.looks.size))
    }
  })

  kept = tx.keeps_rule("a reopened station waits until it's answered, and no longer", holds)
  proved require kept
}

fn only_its_analyst_changes_a_claim(before: State, after: State, edit tx: Tx) {
  holds = after.claims.all_changes(before.claims, (analyst, was, now) => {
    analyst == tx.user_id or (now is none and was is some(held) and held.expires_at <= tx.now)
  })

  kept = tx.keeps_rule("only its analyst changes a claim, until it expires", holds)
  proved require kept
}

fn nobody_claims_what_they_have_read(before: State, after: State, edit tx: Tx) {
  holds = after.claims.all_changes(before.claims, (analyst, _, now) => {
    held = now else return true
    after.events.get(held.event_id) is some(event) and event.stations.all(station => {
      station.code != held.station or station.looks.all(look => look.analyst != analyst)
    })
  })

  kept = tx.keeps_rule("nobody claims a station that they've already read", holds)
  proved require kept
}

fn is_seismologist(tx: Tx) -> Bool { tx.role >= Role.seismologist.rank }

fn only_a_seismologist_enters_an_event(before: State, after: State, edit tx: Tx) {
  holds =
    after.events.all_changes(before.events, (_, was, _) => was is not none or is_seismologist(tx))

  kept = tx.keeps_rule("only a seismologist enters an event", holds)
  proved require kept
}

fn only_a_seismologist_adds_a_station(before: State, after: State, edit tx: Tx) {
  holds = after.events.all_changes(before.events, (_, was, now) => {
    (earlier, later) = (was else return true, now else return true)
    later.stations.size <= earlier.stations.size or is_seismologist(tx)
  })

  kept = tx.keeps_rule("only a seismologist adds a station", holds)
  proved require kept
}

fn only_a_seismologist_reopens_a_station(before: State, after: State, edit tx: Tx) {
  holds = after.events.all_changes(before.events, (_, was, now) => {
    later = now else return true
    is_seismologist(tx) or every at, station in later.stations {
      not station.is_reopened or was?.stations.get(at)?.is_reopened == true
    }
  })

  kept = tx.keeps_rule("only a seismologist reopens a station", holds)
  proved require kept
}

fn only_a_seismologist_revises_and_it_is_noted(before: State, after: State, edit tx: Tx) {
  holds = after.events.all_changes(before.events, (_, was, now) => {
    later = now else return true
    earlier = was else return later.revisions.is_empty()
    replaced = revision.replaced(earlier.settings(), later.settings())
    if replaced == Changes {} { return later.revisions == earlier.revisions }
    location = earlier.reported_location()
    noted = Revision { by: tx.user_id, at: tx.now, was: replaced, location }
    is_seismologist(tx) and later.revisions == earlier.revisions + [noted]
  })

  kept = tx.keeps_rule("only a seismologist revises an event, and each revision is kept", holds)
  proved require kept
}

spec fn State.are_events_up_to_date(self) -> Bool {
  every id: Text {
    if @events.row(id) is some(event) { event.is_up_to_date() }
  }
}

// Each claim, expired or not, is for a station that nobody else holds and that will take its
// holder's look. So an answer can't fail the `require` in `Event.record`.
pub spec fn State.has_sound_claims(self) -> Bool {
  every analyst: Text {
    if @claims.row(analyst) is some(held) {
      @events.row(held.event_id) is some(event)
        and event.stations.any(
          station => station.code == held.station and station.accepts_look(analyst)
        )
        and every other: Text {
          other == analyst or not @holds(other, held.event_id, held.station)
        }
    }
  }
}

// Whoever comes to hold a station holds the one that `next_station` chooses for them.
spec fn new_claims_were_chosen(before: State, after: State, now: Moment) -> Bool {
  every analyst: Text {
    if after.claims.row(analyst) is some(held)
        and not before.holds(analyst, held.event_id, held.station) {
      before.events.row(held.event_id) is some(event)
        and before.claimed_stations(held.event_id, now) returns _
        and is_chosen(event, analyst, before.claimed_stations(held.event_id, now), held.station)
    }
  }
}

spec fn is_chosen(event: Event, analyst: Str, claimed: [Code], code: Str) -> Bool {
  claimed.size <= Size.max_items()
    and offers.next_station(event, analyst, claimed) returns _
    and offers.next_station(event, analyst, claimed)?.code == code
}

pub proof fn new_state_is_valid() {
  claim State {}.are_events_up_to_date()
  claim State {}.has_sound_claims()
}
