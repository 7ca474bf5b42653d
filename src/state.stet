// The stored data, and the rules that every change to it has to pass.
import time
import server/saved_state { Tx }
import server/store
import ./permissions
import ./roster { Roster }
import ./seafarer { Seafarer, Seafarers }
import ./ship { Ship }

// The role of a crewing officer's account. A seafarer's is 0.
pub const officer_role = 1

pub data ShipIndexes {
  seafarer: store.Index<Text>,  // Those who are aboard, or booked to join.
  released: store.Index<Text>,  // The replacements in broken reliefs.
}

pub ShipIndexes is store.Indexes<Text, Ship> {
  // The key is unique, so no change can put someone on two ships.
  fn add_keys(edit self, _id: Text, ship: Ship) {
    claim every id: Text {
      @seafarer.has(id) == ((old @seafarer).has(id) or ship.people().has(id))
    }

    spec var done = 0
    for id in ship.people() {
      invariant every other: Text {
        @seafarer.has(other) == ((old @seafarer).has(other) or ship.people()[..done].has(other))
      }

      @seafarer.add_unique(id)
      spec done += 1
    }

    for post in ship.posts {
      if post.broken is some(broken) { @released.add(broken.replacement) }
    }
  }
}

pub type State {
  pub seafarers: Seafarers = store.Table(),
  pub ships: store.Table<Text, Ship, store.InMemory, ShipIndexes> = store.Table(),
}

pub State is store.Tables

// The ship that a seafarer is aboard or booked to join, with its id.
pub fn State.ship_of(self, seafarer: Str) -> (Text, Ship)? {
  @ships.find(it => it.seafarer, seafarer)
}

pub fn State.roster(self) -> Roster { Roster { seafarers: copy @seafarers } }

// The ship's own people, and everyone who has given their readiness and is on no ship.
pub fn State.people_for(self, ship: Ship) -> List<(Text, Seafarer)> {
  own = Set.of(ship.people())
  var found = List<(Text, Seafarer)>()
  for row in @seafarers.all() {
    id = row.key()
    is_free = row.read(seafarer => seafarer.readiness is not none)
      and @ships.count_by(it => it.seafarer, id) == 0
    if is_free or own.has(id) { found.push((id, row.value())) }
  }

  found
}

pub const database = saved_state.Database<State>.new()

pub State is saved_state.Stored {
  keeps_members = true

  fn rules(before: State, after: State, edit tx: Tx) {
    // A new table won't compile until it's listed here.
    State { seafarers, ships } = after

    is_officer = tx.role >= officer_role

    papers_by_officer = is_officer or seafarers.all_changes(before.seafarers, (_, was, now) => {
      was is some(earlier) and now is some(later) and permissions.keeps_papers(earlier, later)
    })

    kept_papers_by_officer =
      tx.keeps_rule("only a crewing officer changes a seafarer's papers", papers_by_officer)
    proved require kept_papers_by_officer

    own_readiness = is_officer or seafarers.all_changes(before.seafarers, (id, was, now) => {
      is_used_up = was?.readiness is some(ready)
        and ready.from <= time.date(tx.now)
        and now?.readiness is none
        and sends_home(before, after, tx.user_id, id)
      id == tx.user_id or was?.readiness == now?.readiness or is_used_up
    })

    tx.guard_rule("only a seafarer or a crewing officer gives their readiness", own_readiness)

    true_sign_offs = seafarers.all_changes(before.seafarers, (id, was, now) => {
      was?.signed_off_on == now?.signed_off_on
        or (now?.signed_off_on == time.date(tx.now) and signs_off(before, after, id))
    })

    tx.guard_rule("only a sign-off changes the day of someone's last one", true_sign_offs)

    particulars = is_officer
      or all_ship_edits(before, after, (was, now) => permissions.keeps_particulars(was, now))
    kept_particulars = tx.keeps_rule(
      "only a crewing officer enters a ship, removes it or changes its beds",
      particulars,
    )
    proved require kept_particulars

    contracts = is_officer or all_ship_edits(before, after, (was, now) => {
      permissions.keeps_contracts(was, now, seafarers, tx.now)
    })

    kept_contracts =
      tx.keeps_rule("only a crewing officer changes a contract or calls off a handover", contracts)
    proved require kept_contracts

    bookings = is_officer
      or all_ship_edits(before, after, (was, now) => permissions.keeps_bookings(was, now))
    kept_bookings =
      tx.keeps_rule("only a crewing officer books, moves or cancels a relief", bookings)
    proved require kept_bookings

    voyage = is_officer
      or all_ship_edits(before, after, (was, now) => permissions.may_change(tx.user_id, was, now))
    kept_voyage = tx.keeps_rule(
      "only a crewing officer or the captain revises a voyage or records its events",
      voyage,
    )
    proved require kept_voyage

    // A relief depends on three rows, so this looks from both sides.
    still_workable = ships.all_changes(before.ships, (_, _, now) => {
      not (now is some(ship) and ship.has_unworkable_relief(after.roster()))
    })
      and seafarers.all_changes(before.seafarers, (id, _, _) => {
        ships
          .all_with_key(it => it.seafarer, id)
          .values()
          .all(ship => not ship.has_unworkable_relief(after.roster()))
      })

    tx.guard_rule("every booked relief is workable", still_workable)
  }
}

// Whether each ship that changed was there before and still is, and changed in a way that's
// allowed.
fn all_ship_edits(before: State, after: State, is_allowed: fn(Ship, Ship) -> Bool) -> Bool {
  after.ships.all_changes(before.ships, (_, was, now) => {
    was is some(earlier) and now is some(later) and is_allowed(earlier, later)
  })
}

// Whether that seafarer has just left their post, on a ship that's still in service.
fn signs_off(before: State, after: State, id: Str) -> Bool {
  before.ship_of(id) is some((ship_id, was))
    and was.has_holder(id)
    and after.ships.get(ship_id) is some(ship)
    and not ship.has_holder(id)
}

// Whether that user was the captain of the ship that this seafarer has just left.
fn sends_home(before: State, after: State, user_id: Str, id: Str) -> Bool {
  before.ship_of(id) is some((_, ship))
    and ship.captain() == user_id
    and ship.has_holder(id)
    and after.ship_of(id) is none
}
