// The stored data, and the rules that every change to it has to follow.
import server/saved_state { Tx }
import server/store
import ./event { Event }
import ./role { Role }

pub type State { pub events: store.Table<Text, Event> = store.Table() }
pub State is store.Tables

pub const database = saved_state.Database<State>.new()

pub State is saved_state.Stored {
  keeps_members = true

  fn rules(before: State, after: State, edit tx: Tx) {
    State { events } = after  // A new table won't compile until it's listed here.

    entered_by_seismologist = events.all_changes(before.events, (_, was, _) => {
      was is not none or tx.role >= Role.seismologist.rank
    })

    tx.guard_rule("only a seismologist enters an event", entered_by_seismologist)
  }
}
