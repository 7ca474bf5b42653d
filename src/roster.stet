// What a ship's reliefs are judged by, apart from the ship itself: people's records, and what they
// have arranged with other ships.
import time { Date }
import ./seafarer { Seafarer, Seafarers }

// Where someone is, as one ship sees it. Being booked to join that very ship makes no difference.
pub type Whereabouts =
  | ashore
  | leaving(Date)             // They hold a post on another ship, and are booked to go home then.
  | aboard                    // Anyone else who's aboard a ship.
  | booked_elsewhere(Moment)  // They're booked to join another, and their handover starts then.

// `whereabouts` has to cover the ship's own people, and anyone who's to be booked for it.
pub data Roster { seafarers: Seafarers, whereabouts: Map<Text, Whereabouts> = Map() }

pub fn Roster.locate(self, id: Str) -> Whereabouts { @whereabouts.get(id) else :ashore }

// The record of someone who's aboard a ship or booked for one. Records are never removed.
pub fn Roster.record(self, id: Str) -> Seafarer {
  claim @seafarers.row(id) is some(saved) and identical(saved, result)

  @seafarers.get(id) else panic("a ship's people are all enrolled")
}

pub fn Whereabouts.is_bookable(self) -> Bool { self is :ashore | :leaving(_) }

// The record that a booked relief is judged by. For a next tour, the rest counts from the day that
// they're booked to go home, even if that has passed.
pub fn Whereabouts.as_booked(self, take seafarer: Seafarer) -> Seafarer {
  if self is :leaving(day) { seafarer.signed_off_on = day }
  seafarer
}

// The record that a new booking is judged by, which is as it will be once they've gone home.
// `has_next_tour` says whether they're booked for the ship that's asking.
pub fn Whereabouts.as_candidate(
  self,
  take seafarer: Seafarer,
  has_next_tour: Bool,
  now: Moment,
) -> Seafarer {
  match self {
    :ashore => {}
    :leaving(day) => {
      if not has_next_tour { seafarer.go_home(day) }
      seafarer.signed_off_on = max(day, time.date(now))
    }
    // They're refused for where they are, and not for their rest.
    :aboard | :booked_elsewhere(_) => seafarer.signed_off_on = none
  }

  seafarer
}

// Someone whom a search looks at, with their record as a new booking would see it.
pub data Person { id: Text, seafarer: Seafarer, whereabouts: Whereabouts }
