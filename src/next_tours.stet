// Carries a change to one ship on to the next tours that count on it.
import time { Date }
import ./ship { Ship }
import ./state { State }
import ./roster { Roster }

// A holder, with the day that they were to go home before the change.
data Leaver { id: Text, leaves_on: Date }

fn leaver(ship: Ship, at: Size) -> Leaver? {
  Leaver { id: ship.posts[at].holder.seafarer, leaves_on: try ship.holder_leaves_on(at) }
}

// Judges the next tour of each holder whose way home has changed, then that of whoever they were to
// relieve, and so on. `was` is the ship before its own change, which `state` has already.
// `new_record` is someone whose record has changed, so that their next tour is judged in any case.
pub fn follow(edit state: State, was: Ship, now: Moment, new_record: Str? = none) {
  // **Nothing is dropped, and nothing else is touched,** on any ship.
  claim identical(state.seafarers, old state.seafarers)
  claim every id: Text {
    if (old state.ships).row(id) is some(earlier) {
      state.ships.row(id) is some(later) and later.is_only_rechecked(earlier)
    } else {
      state.ships.row(id) is none
    }
  }

  for id, ship in judge_again(state, was, now, new_record) { state.ships.put(id, ship) }
}

// Returns the ships that the change reaches, by their ids. Saving one at every link of a long chain
// would take more time than a change is given.
fn judge_again(state: State, was: Ship, now: Moment, new_record: Str?) -> Map<Text, Ship> {
  claim are_only_rechecked(result, state)

  var waiting = was.by_urgency().filter_map(at => leaver(was, at))
  var reached = Map<Text, Ship>(), roster = Roster { seafarers: copy state.seafarers }

  // Everyone goes home before whoever they relieve. So in this order, each tour is judged once,
  // after all that it depends on, even if a chain comes back to the same ship.
  while waiting.find_min_by(each => each.leaves_on) is some(first) {
    invariant are_only_rechecked(reached, state)

    Leaver { id, leaves_on } = waiting.swap_remove(first)
    ship_id = state.ship_to_join(id) else continue
    if not roster.whereabouts.has(id) { roster.whereabouts[id] = state.whereabouts(id, ship_id) }
    if roster.locate(id) == :leaving(leaves_on) and new_record != id { continue }

    edit ship = reached.get_or_insert_by(ship_id, () => {
      state.ships.get(ship_id) else panic("the index only has ships that exist")
    })

    at = ship.post_to_join(id) else panic("the index only has those who are booked")
    relieved = leaver(ship, at) else panic("the post has a relief")
    ship.recheck_post(at, roster, now)
    roster.whereabouts[relieved.id] = ship.way_home(relieved.id)
    if not waiting.any(each => each.id == relieved.id) { waiting.push(relieved) }
  }

  reached
}

spec fn are_only_rechecked(ships: Map<Text, Ship>, state: State) -> Bool {
  every id, ship in ships {
    state.ships.row(id) is some(was) and ship.is_only_rechecked(was)
  }
}
