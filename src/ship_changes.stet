// The path that a route takes to change a ship.
import time
import server/http { Request, Response, SignedIn }
import ./access
import ./refusal { Refusal }
import ./seafarer { Seafarers }
import ./ship { Ship }
import ./ship_view
import ./state { database }

// Checks that the caller may see the ship, changes it and responds with it, in one transaction.
pub fn change_ship(
  caller: SignedIn<Text>,
  request: Request,
  id: Str,
  change: pure fn(edit Ship, Seafarers, Moment) fails Refusal,
) -> Response {
  database.write(request, caller, (state, tx) => {
    var ship = access.ship(state, caller, id)
    var gone_home = ship.people_aboard()
    change(edit ship, state.seafarers, tx.now) catch refusal { fail refusal.error() }
    if state.ships.has_conflict(id, ship) { fail Refusal.already_assigned.error() }
    state.ships.put(id, ship)

    still_aboard = Set.of(ship.people_aboard())
    gone_home.retain(person => not still_aboard.has(person))
    for person in gone_home {
      _ = state.seafarers.update(person, seafarer => seafarer.go_home(time.date(tx.now)))
    }

    http.json_of(200, ship_view.of_ship(state, id, ship))
  })
}
