// Who may do what. A route that's only for crewing officers takes a `Staff` caller instead.
import error
import server/http { SignedIn }
import server/saved_state { Tx }
import ./seafarer { Seafarer }
import ./ship { Ship }
import ./state { officer_role, State }

// A record is for its own seafarer and for crewing officers. To others, it doesn't exist.
pub fn seafarer(state: State, caller: SignedIn<Text>, id: Str) -> Seafarer {
  claim if succeeds { caller.id == id or caller.role >= officer_role }

  seafarer_for(state, caller.id, caller.role, id)
}

// The same inside a change, for the user that `State.rules` will see.
pub fn seafarer_to_change(state: State, tx: Tx, id: Str) -> Seafarer {
  claim if succeeds { tx.user_id == id or tx.role >= officer_role }

  seafarer_for(state, tx.user_id, tx.role, id)
}

fn seafarer_for(state: State, user_id: Str, role: Int, id: Str) -> Seafarer {
  if user_id != id and role < officer_role { fail error.not_found() }
  error.found(state.seafarers.get(id))
}

// A ship is for its own captain and for crewing officers. To others, it doesn't exist.
pub fn ship(state: State, caller: SignedIn<Text>, id: Str) -> Ship {
  claim if succeeds { caller.id == result.captain() or caller.role >= officer_role }

  ship_for(state, caller.id, caller.role, id)
}

// The same inside a change, for the user that `State.rules` will see.
pub fn ship_to_change(state: State, tx: Tx, id: Str) -> Ship {
  claim if succeeds { tx.user_id == result.captain() or tx.role >= officer_role }

  ship_for(state, tx.user_id, tx.role, id)
}

fn ship_for(state: State, user_id: Str, role: Int, id: Str) -> Ship {
  found = error.found(state.ships.get(id))
  if user_id != found.captain() and role < officer_role { fail error.not_found() }
  found
}

// **A refusal gives nothing away.** Someone who may not see a record or a ship gets the same answer
// as for one that doesn't exist. Nothing calls these two, which are only here to be proved.
pub fn hides_record(edit state: State, caller: SignedIn<Text>, id: Str) -> ProofOnly<Bool>
    fails nothing {
  claim result

  if caller.id == id or caller.role >= officer_role { return proof_only(true) }
  present = refusal(() => seafarer(state, caller, id))
  state.seafarers.remove(id)
  absent = refusal(() => seafarer(state, caller, id))
  proof_only(present is not none and identical(present, absent))
}

pub fn hides_ship(edit state: State, caller: SignedIn<Text>, id: Str) -> ProofOnly<Bool>
    fails nothing {
  claim result

  is_captain = state.ships.get(id) is some(found) and found.captain() == caller.id
  if is_captain or caller.role >= officer_role { return proof_only(true) }
  present = refusal(() => ship(state, caller, id))
  state.ships.remove(id)
  absent = refusal(() => ship(state, caller, id))
  proof_only(present is not none and identical(present, absent))
}

fn refusal<T>(look_up: fn() -> T fails error.Error) -> error.Error? {
  _ = look_up() catch failure { return failure }
  none
}
