// The stored data, and the rules that every change to it has to pass.
import time
import server/saved_state { Tx }
import server/store
import ./permissions
import ./roster { Person, Roster, Whereabouts }
import ./seafarer { Seafarer, Seafarers }
import ./ship { Ship }

// The role of a crewing officer's account. A seafarer's is 0.
pub const officer_role = 1

pub data ShipIndexes {
  aboard: store.Index<Text>,
  joining: store.Index<Text>,   // Those who are booked to join.
  released: store.Index<Text>,  // The replacements in broken reliefs.
}

pub ShipIndexes is store.Indexes<Text, Ship> {
  // These two keys are unique, so no change can put someone aboard two ships, or book them for two.
  fn add_keys(edit self, _id: Text, ship: Ship) {
    claim every id: Text {
      @aboard.has(id) == ((old @aboard).has(id) or ship.people_aboard().has(id))
        and @joining.has(id) == ((old @joining).has(id) or ship.people_joining().has(id))
    }

    add_all_unique(edit @aboard, ship.people_aboard())
    add_all_unique(edit @joining, ship.people_joining())
    for post in ship.posts {
      if post.broken is some(broken) { @released.add(broken.replacement) }
    }
  }
}

fn add_all_unique(edit index: store.Index<Text>, ids: [Text]) {
  claim every id: Text { index.has(id) == ((old index).has(id) or ids.has(id)) }

  for id in ids { index.add_unique(id) }
}

pub type State {
  pub seafarers: Seafarers = store.Table(),
  pub ships: store.Table<Text, Ship, store.InMemory, ShipIndexes> = store.Table(),
}

pub State is store.Tables

// The id of the ship that a seafarer is aboard.
pub fn State.ship_aboard(self, id: Str) -> Text? {
  @ships.all_with_key(it => it.aboard, id).keys().first()
}

// The id of the ship that a seafarer is booked to join.
pub fn State.ship_to_join(self, id: Str) -> Text? {
  @ships.all_with_key(it => it.joining, id).keys().first()
}

// Where a seafarer is, as the ship with that id sees it.
pub fn State.whereabouts(self, id: Str, ship_id: Str) -> Whereabouts {
  for row in @ships.all_with_key(it => it.joining, id) {
    if row.key() == ship_id { continue }
    starts = row.read(ship => ship.posts[try ship.post_to_join(id)].relief?.starts)
    return :booked_elsewhere(starts else panic("the index only has those who are booked"))
  }

  for row in @ships.all_with_key(it => it.aboard, id) {
    return if row.key() == ship_id { :aboard } else { row.read(ship => ship.way_home(id)) }
  }

  :ashore
}

// The roster for judging what these people do on the ship with that id.
pub fn State.roster(self, ship_id: Str, people: [Text]) -> Roster {
  claim identical(result.seafarers, @seafarers)

  whereabouts = Map.of(people, id => (copy id, @whereabouts(id, ship_id)))
  Roster { seafarers: copy @seafarers, whereabouts }
}

// The ship's own people, and everyone who has given their readiness and may be booked for it.
pub fn State.people_for(self, ship_id: Str, ship: Ship, now: Moment) -> List<Person> {
  own = Set.of(ship.people())
  var found = List<Person>()
  for row in @seafarers.all() {
    id = row.key()
    if not own.has(id) and row.read(seafarer => seafarer.readiness is none) { continue }
    whereabouts = @whereabouts(id, ship_id)
    if not own.has(id) and not whereabouts.is_bookable() { continue }
    seafarer = whereabouts.as_candidate(row.value(), has_next_tour: own.has(id), now)
    found.push(Person { id, seafarer, whereabouts })
  }

  found
}

pub const database = saved_state.Database<State>.new()

pub State is saved_state.Stored {
  keeps_members = true

  fn rules(before: State, after: State, edit tx: Tx) {
    // A new table won't compile until it's listed here.
    State { seafarers, ships } = after

    is_officer = tx.role >= officer_role

    papers_by_officer = is_officer or seafarers.all_changes(before.seafarers, (_, was, now) => {
      was is some(earlier) and now is some(later) and permissions.keeps_papers(earlier, later)
    })

    kept_papers_by_officer =
      tx.keeps_rule("only a crewing officer changes a seafarer's papers", papers_by_officer)
    proved require kept_papers_by_officer

    own_readiness = is_officer or seafarers.all_changes(before.seafarers, (id, was, now) => {
      is_used_up = was?.readiness is some(ready)
        and ready.from <= time.date(tx.now)
        and now?.readiness is none
        and before.ship_to_join(id) is none
        and ship_left(before, after, id) is some(ship)
        and ship.captain() == tx.user_id
      id == tx.user_id or was?.readiness == now?.readiness or is_used_up
    })

    tx.guard_rule("only a seafarer or a crewing officer gives their readiness", own_readiness)

    true_sign_offs = seafarers.all_changes(before.seafarers, (id, was, now) => {
      was?.signed_off_on == now?.signed_off_on
        or (now?.signed_off_on == time.date(tx.now) and ship_left(before, after, id) is not none)
    })

    tx.guard_rule("only a sign-off changes the day of someone's last one", true_sign_offs)

    particulars = is_officer
      or all_ship_edits(before, after, (was, now) => permissions.keeps_particulars(was, now))
    kept_particulars = tx.keeps_rule(
      "only a crewing officer enters a ship, removes it or changes its beds",
      particulars,
    )
    proved require kept_particulars

    contracts = is_officer or all_ship_edits(before, after, (was, now) => {
      permissions.keeps_contracts(was, now, seafarers, tx.now)
    })

    kept_contracts =
      tx.keeps_rule("only a crewing officer changes a contract or calls off a handover", contracts)
    proved require kept_contracts

    bookings = is_officer
      or all_ship_edits(before, after, (was, now) => permissions.keeps_bookings(was, now))
    kept_bookings =
      tx.keeps_rule("only a crewing officer books, moves or cancels a relief", bookings)
    proved require kept_bookings

    voyage = is_officer
      or all_ship_edits(before, after, (was, now) => permissions.may_change(tx.user_id, was, now))
    kept_voyage = tx.keeps_rule(
      "only a crewing officer or the captain revises a voyage or records its events",
      voyage,
    )
    proved require kept_voyage

    next_tours_only = is_officer or ships.all_changes(before.ships, (ship_id, was, now) => {
      was is some(earlier)
        and now is some(later)
        and permissions.may_recheck(tx.user_id, earlier, later, id => {
          before.whereabouts(id, ship_id) != after.whereabouts(id, ship_id)
        })
    })

    tx.guard_rule("a change only reaches another ship through a next tour", next_tours_only)

    // A relief depends on its ship, two records and any ship that its replacement is still aboard,
    // so this looks from each side.
    still_workable = ships.all_changes(before.ships, (ship_id, _, now) => {
      ship = now else return true
      after.can_make_reliefs(ship_id)
        and ship.people_aboard().all(id => after.can_make_relief_by(id))
    })
      and seafarers.all_changes(before.seafarers, (id, _, _) => {
        after.can_make_relief_by(id)
          and if after.ship_aboard(id) is some(ship_id) {
            after.can_make_reliefs(ship_id)
          } else {
            true
          }
      })

    tx.guard_rule("every booked relief is workable", still_workable)
  }
}

// Whether each ship that changed was there before and still is, and changed in a way that's
// allowed.
fn all_ship_edits(before: State, after: State, is_allowed: fn(Ship, Ship) -> Bool) -> Bool {
  after.ships.all_changes(before.ships, (_, was, now) => {
    was is some(earlier) and now is some(later) and is_allowed(earlier, later)
  })
}

// Whether every relief that's booked on that ship is workable.
fn State.can_make_reliefs(self, ship_id: Str) -> Bool {
  @ships.read(ship_id, ship => ship.has_unworkable_relief(@roster(ship_id, ship.people()))) != true
}

// Whether the relief that this seafarer is booked to join for, if there is one, is workable.
fn State.can_make_relief_by(self, id: Str) -> Bool {
  ship_id = @ship_to_join(id) else return true
  is_workable = @ships.read(ship_id, ship => {
    ship.post_to_join(id) is some(at)
      and ship.posts[at].relief is some(relief)
      and ship.works_at_own_times(at, relief, @roster(ship_id, [id]))
  })

  is_workable == true
}

// The ship that this seafarer has just signed off, as it was before.
fn ship_left(before: State, after: State, id: Str) -> Ship? {
  ship_id = try before.ship_aboard(id)
  (was, now) = (try before.ships.get(ship_id), try after.ships.get(ship_id))
  if was.post_held_by(id) is not none and now.post_held_by(id) is none { was } else { none }
}
