// Who may do what. A route that's only for crewing officers takes a `Staff` caller instead.
import error
import server/http { SignedIn }
import ./seafarer { Seafarer }
import ./ship { Ship }
import ./state { officer_role, State }

// A record is for its own seafarer and for crewing officers. To others, it doesn't exist.
pub fn seafarer(state: State, caller: SignedIn<Text>, id: Str) -> Seafarer {
  claim if succeeds { caller.id == id or caller.role >= officer_role }

  if caller.id != id and caller.role < officer_role { fail error.not_found() }
  error.found(state.seafarers.get(id))
}

// A ship is for its own captain and for crewing officers. To others, it doesn't exist.
pub fn ship(state: State, caller: SignedIn<Text>, id: Str) -> Ship {
  claim if succeeds { caller.id == result.captain() or caller.role >= officer_role }

  found = error.found(state.ships.get(id))
  if caller.id != found.captain() and caller.role < officer_role { fail error.not_found() }
  found
}
