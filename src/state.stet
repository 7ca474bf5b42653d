// The stored data, and the rules that every change to it has to pass.
import time
import server/saved_state { Tx }
import server/store
import ./permissions
import ./roster { Person, Roster, Whereabouts }
import ./seafarer { Seafarer, Seafarers }
import ./ship { Ship }

// The role of a crewing officer's account. A seafarer's is 0.
pub const officer_role = 1

pub data ShipIndexes {
  aboard: store.Index<Text>,
  joining: store.Index<Text>,   // Those who are booked to join.
  released: store.Index<Text>,  // The replacements in broken reliefs.
}

pub ShipIndexes is store.Indexes<Text, Ship> {
  // These two keys are unique, so no change can put someone aboard two ships, or book them for two.
  fn add_keys(edit self, _id: Text, ship: Ship) {
    claim every id: Text {
      @aboard.has(id) == ((old @aboard).has(id) or ship.people_aboard().has(id))
        and @joining.has(id) == ((old @joining).has(id) or ship.people_joining().has(id))
    }

    add_all_unique(edit @aboard, ship.people_aboard())
    add_all_unique(edit @joining, ship.people_joining())
    for post in ship.posts {
      if post.broken is some(broken) { @released.add(broken.replacement) }
    }
  }
}

fn add_all_unique(edit index: store.Index<Text>, ids: [Text]) {
  claim every id: Text { index.has(id) == ((old index).has(id) or ids.has(id)) }

  for id in ids { index.add_unique(id) }
}

pub type State {
  pub seafarers: Seafarers = store.Table(),
  pub ships: store.Table<Text, Ship, store.InMemory, ShipIndexes> = store.Table(),
}

pub State is store.Tables

// The id of the ship that a seafarer is aboard.
pub fn State.ship_aboard(self, id: Str) -> Text? {
  @ships.all_with_key(it => it.aboard, id).keys().first()
}

// The id of the ship that a seafarer is booked to join.
pub fn State.ship_to_join(self, id: Str) -> Text? {
  @ships.all_with_key(it => it.joining, id).keys().first()
}

// Where a seafarer is, as the ship with that id sees it.
pub fn State.whereabouts(self, id: Str, ship_id: Str) -> Whereabouts {
  for row in @ships.all_with_key(it => it.joining, id) {
    if row.key() == ship_id { continue }
    starts = row.read(ship => ship.posts[try ship.post_to_join(id)].relief?.starts)
    return :booked_elsewhere(starts else panic("the index only has those who are booked"))
  }

  for row in @ships.all_with_key(it => it.aboard, id) {
    return if row.key() == ship_id { :aboard } else { row.read(ship => ship.way_home(id)) }
  }

  :ashore
}

// The roster for judging what these people do on the ship with that id.
pub fn State.roster(self, ship_id: Str, people: [Text]) -> Roster {
  claim identical(result.seafarers, @seafarers)

  whereabouts = Map.of(people, id => (copy id, @whereabouts(id, ship_id)))
  Roster { seafarers: copy @seafarers, whereabouts }
}

// The ship's own people, and everyone who has given their readiness and may be booked for it.
pub fn State.people_for(self, ship_id: Str, ship: Ship, now: Moment) -> List<Person> {
  own = Set.of(ship.people())
  var found = List<Person>()
  for row in @seafarers.all() {
    id = row.key()
    if not own.has(id) and row.read(seafarer => seafarer.readiness is none) { continue }
    whereabouts = @whereabouts(id, ship_id)
    if not own.has(id) and not whereabouts.is_bookable() { continue }

    // This only matters for a holder on another ship. If they're one of this ship's people too,
    // they can only be booked to join it. That's their next tour, so going home keeps their
    // readiness.
    has_next_tour = own.has(id)
    seafarer = whereabouts.as_candidate(row.value(), has_next_tour, now)
    found.push(Person { id, seafarer, whereabouts })
  }

  found
}

pub const database = saved_state.Database<State>.new()

pub State is saved_state.Stored {
  keeps_members = true

  fn rules(before: State, after: State, edit tx: Tx) {
    // A new table won't compile until it's listed here.
    State { seafarers: _, ships: _ } = after

    is_officer = tx.role >= officer_role

    kept_papers = tx.keeps_rule(
      "only a crewing officer changes a seafarer's papers",
      is_officer or changes_no_papers(before, after),
    )
    proved require kept_papers

    tx.guard_rule(
      "only a seafarer or a crewing officer gives their readiness",
      is_officer or gives_only_own_readiness(before, after, tx.user_id, tx.now),
    )

    tx.guard_rule(
      "only a sign-off changes the day of someone's last one",
      has_true_sign_offs(before, after, tx.now),
    )

    kept_particulars = tx.keeps_rule(
      "only a crewing officer enters a ship, removes it or changes its beds",
      is_officer or changes_no_particulars(before, after),
    )
    proved require kept_particulars

    kept_contracts = tx.keeps_rule(
      "only a crewing officer changes a contract or calls off a handover",
      is_officer or changes_no_contract(before, after, tx.now),
    )
    proved require kept_contracts

    kept_bookings = tx.keeps_rule(
      "only a crewing officer books, moves or cancels a relief",
      is_officer or changes_no_booking(before, after),
    )
    proved require kept_bookings

    kept_voyage = tx.keeps_rule(
      "only a crewing officer or the captain revises a voyage or records its events",
      is_officer or changes_only_own_voyage(before, after, tx.user_id),
    )
    proved require kept_voyage

    tx.guard_rule(
      "a change only reaches another ship through a next tour",
      is_officer or reaches_only_next_tours(before, after, tx.user_id),
    )

    tx.guard_rule("every booked relief is workable", leaves_reliefs_workable(before, after))
  }
}

fn changes_no_papers(before: State, after: State) -> Bool {
  after.seafarers.all_changes(before.seafarers, (_, old_row, new_row) => {
    old_row is some(earlier) and new_row is some(later) and permissions.keeps_papers(earlier, later)
  })
}

// A captain may also clear the readiness that a sign-off uses up.
fn gives_only_own_readiness(before: State, after: State, user_id: Str, now: Moment) -> Bool {
  after.seafarers.all_changes(before.seafarers, (id, old_row, new_row) => {
    is_used_up = old_row?.readiness is some(ready)
      and ready.from <= time.date(now)
      and new_row?.readiness is none
      and before.ship_to_join(id) is none
      and ship_left(before, after, id) is some(ship)
      and ship.captain() == user_id
    id == user_id or old_row?.readiness == new_row?.readiness or is_used_up
  })
}

fn has_true_sign_offs(before: State, after: State, now: Moment) -> Bool {
  after.seafarers.all_changes(before.seafarers, (id, old_row, new_row) => {
    old_row?.signed_off_on == new_row?.signed_off_on
      or (new_row?.signed_off_on == time.date(now) and ship_left(before, after, id) is not none)
  })
}

fn changes_no_particulars(before: State, after: State) -> Bool {
  all_ship_edits(
    before,
    after,
    (_, earlier, later) => permissions.keeps_particulars(earlier, later),
  )
}

fn changes_no_contract(before: State, after: State, now: Moment) -> Bool {
  all_ship_edits(before, after, (_, earlier, later) => {
    permissions.keeps_contracts(earlier, later, after.seafarers, now)
  })
}

fn changes_no_booking(before: State, after: State) -> Bool {
  all_ship_edits(before, after, (_, earlier, later) => permissions.keeps_bookings(earlier, later))
}

fn changes_only_own_voyage(before: State, after: State, user_id: Str) -> Bool {
  all_ship_edits(before, after, (_, earlier, later) => {
    permissions.may_change(user_id, earlier, later)
  })
}

fn reaches_only_next_tours(before: State, after: State, user_id: Str) -> Bool {
  all_ship_edits(before, after, (ship_id, earlier, later) => {
    permissions.may_recheck(user_id, earlier, later, id => {
      before.whereabouts(id, ship_id) != after.whereabouts(id, ship_id)
    })
  })
}

// A relief depends on its ship, two records and any ship that its replacement is still aboard, so
// this looks from each side.
fn leaves_reliefs_workable(before: State, after: State) -> Bool {
  after.ships.all_changes(before.ships, (ship_id, _, new_row) => {
    ship = new_row else return true
    after.can_make_reliefs(ship_id) and ship.people_aboard().all(id => after.can_make_relief_by(id))
  })
    and after.seafarers.all_changes(before.seafarers, (id, _, _) => {
      after.can_make_relief_by(id)
        and if after.ship_aboard(id) is some(ship_id) {
          after.can_make_reliefs(ship_id)
        } else {
          true
        }
    })
}

// Whether each ship that changed was there before and still is, and changed in a way that's
// allowed.
fn all_ship_edits(before: State, after: State, is_allowed: fn(Str, Ship, Ship) -> Bool) -> Bool {
  after.ships.all_changes(before.ships, (id, old_row, new_row) => {
    old_row is some(earlier) and new_row is some(later) and is_allowed(id, earlier, later)
  })
}

// Whether every relief that's booked on that ship is workable.
fn State.can_make_reliefs(self, ship_id: Str) -> Bool {
  @ships.read(ship_id, ship => ship.has_unworkable_relief(@roster(ship_id, ship.people()))) != true
}

// Whether the relief that this seafarer is booked to join for, if there is one, is workable.
fn State.can_make_relief_by(self, id: Str) -> Bool {
  ship_id = @ship_to_join(id) else return true
  is_workable = @ships.read(ship_id, ship => {
    ship.post_to_join(id) is some(at)
      and ship.posts[at].relief is some(relief)
      and ship.works_at_own_times(at, relief, @roster(ship_id, [id]))
  })

  is_workable == true
}

// The ship that this seafarer has just signed off, as it was before.
fn ship_left(before: State, after: State, id: Str) -> Ship? {
  ship_id = try before.ship_aboard(id)
  (earlier, later) = (try before.ships.get(ship_id), try after.ships.get(ship_id))
  if earlier.post_held_by(id) is not none and later.post_held_by(id) is none {
    earlier
  } else {
    none
  }
}
