// The stored data, and the rules that every change to it has to pass.
import server/saved_state { Tx }
import server/store
import ./seafarer { Seafarer, Seafarers }
import ./ship { Ship }

// The role of a crewing officer's account. A seafarer's is 0.
pub const officer_role = 1

pub data ShipIndexes { seafarer: store.Index<Text> }

pub ShipIndexes is store.Indexes<Text, Ship> {
  // The key is unique, so no change can put someone on two ships.
  fn add_keys(edit self, _id: Text, ship: Ship) {
    for id in ship.people() { @seafarer.add_unique(id) }
  }
}

pub type State {
  pub seafarers: Seafarers = store.Table(),
  pub ships: store.Table<Text, Ship, store.InMemory, ShipIndexes> = store.Table(),
}

pub State is store.Tables

pub const database = saved_state.Database<State>.new()

pub State is saved_state.Stored {
  keeps_members = true

  fn rules(before: State, after: State, edit tx: Tx) {
    // A new table won't compile until it's listed here.
    State { seafarers, ships } = after

    is_officer = tx.role >= officer_role

    papers_by_officer = is_officer
      or seafarers.all_changes(before.seafarers, (_, was, now) => has_same_papers(was, now))
    tx.guard_rule("only a crewing officer changes a seafarer's papers", papers_by_officer)

    own_readiness = seafarers.all_changes(before.seafarers, (id, was, now) => {
      is_officer or id == tx.user_id or was?.readiness == now?.readiness
    })

    tx.guard_rule("only a seafarer or a crewing officer gives their readiness", own_readiness)

    by_captain = ships.all_changes(before.ships, (_, was, _) => {
      is_officer or (was is some(ship) and ship.captain() == tx.user_id)
    })

    tx.guard_rule("only its captain or a crewing officer changes a ship", by_captain)
  }
}

fn has_same_papers(was: Seafarer?, now: Seafarer?) -> Bool {
  was is some(earlier)
    and now is some(later)
    and Seafarer { ..earlier, readiness: later.readiness } == later
}
