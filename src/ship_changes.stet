// The path that a route takes to change a ship.
import time
import server/http { Request, Response, SignedIn, Staff }
import server/saved_state { Tx }
import ./access
import ./next_tours
import ./permissions
import ./refusal { Refusal }
import ./roster { Roster }
import ./seafarer { Seafarer }
import ./ship { recheck_keeps_bookings, Ship }
import ./ship_view
import ./state { database, State }

// Checks that the caller may see the ship, changes it and responds with it, in one transaction.
pub fn change_ship(
  caller: SignedIn<Text>,
  request: Request,
  id: Str,
  change: pure fn(edit Ship, Roster, Moment) fails Refusal,
) -> Response {
  database.write(request, caller, (state, tx) => {
    ship = apply(edit state, tx, id, [], change)
    http.json_of(200, ship_view.of_ship(state, id, ship, tx.now))
  })
}

// The same for a route that's only for crewing officers. It's how the proofs of `State.rules` know.
pub fn change_ship_as_officer(
  officer: Staff<Text>,
  request: Request,
  id: Str,
  newcomers: [Text] = [],
  change: pure fn(edit Ship, Roster, Moment) fails Refusal,
) -> Response {
  database.write(request, officer, (state, tx) => {
    ship = apply(edit state, tx, id, newcomers, change)
    http.json_of(200, ship_view.of_ship(state, id, ship, tx.now))
  })
}

// The same, inside a change that has a response of its own. `newcomers` is whoever it may book.
pub fn apply(
  edit state: State,
  tx: Tx,
  id: Str,
  newcomers: [Text],
  change: pure fn(edit Ship, Roster, Moment) fails Refusal,
) -> Ship {
  was = access.ship_to_change(state, tx, id)
  var ship = copy was
  roster = state.roster(id, was.people() + newcomers)
  change(edit ship, roster, tx.now) catch refusal { fail refusal.error() }
  put_ship(edit state, id, was, ship, tx.now)
}

// Saves a ship that has changed, with all that follows from that, and returns it as it ends up.
fn put_ship(edit state: State, id: Str, was: Ship, ship: Ship, now: Moment) -> Ship {
  claim keeps_all_papers(old state, state)
  claim state.ships.row(id) is some(saved) and identical(saved, result)
  claim result.is_only_rechecked(ship)
  claim if permissions.keeps_bookings(was, ship) { permissions.keeps_bookings(was, result) }
  claim every other: Text {
    other == id
      or if (old state.ships).row(other) is some(earlier) {
        state.ships.row(other) is some(later)
          and later.is_only_rechecked(earlier)
          and permissions.keeps_bookings(earlier, later)
          and permissions.only_reliefs_differ(earlier, later)
      } else {
        state.ships.row(other) is none
      }
  }

  state.ships.put(id, ship)
  send_leavers_home(edit state, was, ship, now)

  // A chain of next tours can come back to this ship, so it's read again.
  next_tours.follow(edit state, was, now)
  settled = state.ships.get(id) else panic("the ship was just saved")
  proof recheck_keeps_bookings(was, ship, settled)
  settled
}

spec fn keeps_all_papers(before: State, after: State) -> Bool {
  every id: Text {
    if before.seafarers.row(id) is some(earlier) {
      after.seafarers.row(id) is some(later) and permissions.keeps_papers(earlier, later)
    } else {
      after.seafarers.row(id) is none
    }
  }
}

// Saves a seafarer's new record, and breaks the reliefs that no longer work. Their own ship comes
// before any next tour.
pub fn put_record(edit state: State, id: Str, seafarer: Seafarer, now: Moment) {
  state.seafarers.put(id, seafarer)
  if (state.ship_aboard(id) else state.ship_to_join(id)) is some(ship_id) {
    was = state.ships.get(ship_id) else panic("the index only has ships that exist")
    var rechecked = copy was
    rechecked.recheck(state.roster(ship_id, was.people()), now)
    state.ships.put(ship_id, rechecked)
    next_tours.follow(edit state, was, now, new_record: id)
  }
}

fn send_leavers_home(edit state: State, was: Ship, ship: Ship, now: Moment) {
  claim identical(state.ships, old state.ships)
  claim keeps_all_papers(old state, state)

  is_aboard = Set.of(ship.people_aboard())
  for person in was.people_aboard() {
    if is_aboard.has(person) { continue }
    send_home(edit state, person, now, is_sign_off: was.post_held_by(person) is not none)
  }
}

// Only a sign-off starts a rest. Someone who has a next tour still needs their readiness for it.
pub fn send_home(edit state: State, id: Str, now: Moment, is_sign_off: Bool) {
  has_next_tour = state.ship_to_join(id) is not none
  is_enrolled = state.seafarers.update(id, seafarer => {
    if not has_next_tour { seafarer.go_home(time.date(now)) }
    if is_sign_off { seafarer.signed_off_on = time.date(now) }
  })

  if not is_enrolled { panic("a ship's people are all enrolled") }
}
