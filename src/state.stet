// The stored data, and the rules that every change to it has to follow.
import server/saved_state { Tx }
import server/store
import ./event { Event }
import ./role { Role }
import ./station { Code }

// An analyst's hold on a station. Once it has expired, another analyst may take the station over.
// Until one does, a late answer is still welcome.
pub data Claim { event_id: Text, station: Code, expires_at: Moment }

pub fn Claim.is_live(self, now: Moment) -> Bool { now < @expires_at }

pub data ClaimIndexes { station: store.Index<(Text, Text)> }

pub ClaimIndexes is store.Indexes<Text, Claim> {
  fn add_keys(edit self, _analyst: Text, held: Claim) {
    @station.add_unique((held.event_id, held.station))
  }
}

pub type State {
  pub events: store.Table<Text, Event> = store.Table(),
  // By analyst, so nobody can hold two stations. The index gives no station two holders.
  pub claims: store.Table<Text, Claim, store.InMemory, ClaimIndexes> = store.Table(),
}

pub State is store.Tables

pub const database = saved_state.Database<State>.new()

pub State is saved_state.Stored {
  keeps_members = true

  fn rules(before: State, after: State, edit tx: Tx) {
    State { events, claims } = after  // A new table won't compile until it's listed here.

    entered_by_seismologist = events.all_changes(before.events, (_, was, _) => {
      was is not none or tx.role >= Role.seismologist.rank
    })

    tx.guard_rule("only a seismologist enters an event", entered_by_seismologist)

    claims_respected = claims.all_changes(before.claims, (analyst, was, now) => {
      analyst == tx.user_id or (now is none and was is some(held) and held.expires_at <= tx.now)
    })

    tx.guard_rule("only its analyst changes a claim, until it expires", claims_respected)
  }
}
