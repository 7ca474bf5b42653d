// The path that a route takes to change a ship.
import time
import server/http { Request, Response, SignedIn, Staff }
import server/saved_state { Tx }
import ./access
import ./refusal { Refusal }
import ./roster { Roster }
import ./ship { Ship }
import ./ship_view
import ./state { database, State }

// Checks that the caller may see the ship, changes it and responds with it, in one transaction.
pub fn change_ship(
  caller: SignedIn<Text>,
  request: Request,
  id: Str,
  change: pure fn(edit Ship, Roster, Moment) fails Refusal,
) -> Response {
  database.write(request, caller, (state, tx) => {
    ship = apply(edit state, tx, id, change)
    http.json_of(200, ship_view.of_ship(state, id, ship))
  })
}

// The same for a route that's only for crewing officers. It's how the proofs of `State.rules` know.
pub fn change_ship_as_officer(
  officer: Staff<Text>,
  request: Request,
  id: Str,
  change: pure fn(edit Ship, Roster, Moment) fails Refusal,
) -> Response {
  database.write(request, officer, (state, tx) => {
    ship = apply(edit state, tx, id, change)
    http.json_of(200, ship_view.of_ship(state, id, ship))
  })
}

// The same, inside a change that has a response of its own.
pub fn apply(
  edit state: State,
  tx: Tx,
  id: Str,
  change: pure fn(edit Ship, Roster, Moment) fails Refusal,
) -> Ship {
  was = access.ship_to_change(state, tx, id)
  var ship = copy was
  change(edit ship, state.roster(), tx.now) catch refusal { fail refusal.error() }
  if state.ships.has_conflict(id, ship) { fail Refusal.already_assigned.error() }
  state.ships.put(id, ship)

  is_aboard = Set.of(ship.people_aboard())
  for person in was.people_aboard() {
    if is_aboard.has(person) { continue }
    send_home(edit state, person, tx.now, is_sign_off: was.has_holder(person))
  }

  ship
}

// Only a sign-off starts a rest.
pub fn send_home(edit state: State, id: Str, now: Moment, is_sign_off: Bool) {
  is_enrolled = state.seafarers.update(id, seafarer => {
    seafarer.go_home(time.date(now))
    if is_sign_off { seafarer.signed_off_on = time.date(now) }
  })

  if not is_enrolled { panic("a ship's people are all enrolled") }
}
