// The stored data, and the rules that every change to it has to pass.
import server/saved_state { Tx }
import server/store
import ./seafarer { Seafarer }

// The role of a crewing officer's account. A seafarer's is 0.
pub const officer_role = 1

pub type State {
  pub seafarers: store.Table<Text, Seafarer> = store.Table(),  // by the id of their account
}

pub State is store.Tables

pub const database = saved_state.Database<State>.new()

pub State is saved_state.Stored {
  keeps_members = true

  fn rules(before: State, after: State, edit tx: Tx) {
    // A new table won't compile until it's listed here.
    State { seafarers } = after

    by_officer = seafarers.all_changes(before.seafarers, (_, _, _) => tx.role >= officer_role)
    tx.guard_rule("only a crewing officer changes a seafarer's papers", by_officer)
  }
}
