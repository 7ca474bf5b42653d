// What someone who isn't a crewing officer may do to the stored rows. `State.rules` asks this on
// every save, whatever the route. It only compares rows, and calls none of the code that changes
// them.
import time
import ./post { Post, Relief }
import ./seafarer { Seafarer, Seafarers }
import ./ship { Ship }
import ./voyage { Call }

pub fn keeps_papers(before: Seafarer, after: Seafarer) -> Bool {
  Seafarer { ..before, readiness: after.readiness, signed_off_on: after.signed_off_on } == after
}

// The ship's name, beds, posts and pairs are as they were, and so is each handover's length.
pub fn keeps_particulars(before: Ship, after: Ship) -> Bool {
  (before.name == after.name and before.beds == after.beds)
    and (before.captain_post == after.captain_post and before.pairs == after.pairs)
    and all_posts(before, after, (earlier, later) => {
      earlier.code == later.code
        and earlier.certificates == later.certificates
        and earlier.handover_hours == later.handover_hours
    })
}

// Each contract is as it was, or has begun with a sign-on, or has ended with a sign-off.
pub fn keeps_contracts(before: Ship, after: Ship, seafarers: Seafarers, saved_at: Moment) -> Bool {
  all_posts(before, after, (earlier, later) => {
    if is_sign_off(earlier, later) { return true }
    if later.holder != earlier.holder { return false }
    if later.successor == earlier.successor { return true }
    earlier.successor is none
      and later.successor is some(joined)
      and earlier.relief?.replacement == joined.contract.seafarer
      and seafarers.get(joined.contract.seafarer) is some(joiner)
      and joined.since == saved_at
      and joined.contract.ends.day_number() == time.date(saved_at).day_number() + joiner.tour_days
  })
}

// No relief is booked, moved or canceled, and no report of a broken one is dismissed. Each stays
// with its replacement and its calls, whether it still stands or has broken, until it's made.
pub fn keeps_bookings(before: Ship, after: Ship) -> Bool {
  all_posts(before, after, (earlier, later) => {
    booked = earlier.relief else return later.relief is none and later.broken == earlier.broken
    (joins, leaves) = (booked.joins.map(at => before.calls[at]), before.calls[booked.leaves])
    if later.relief is some(relief) {
      // Once the replacement is aboard, there's no call for them to join at.
      joins_as_booked = relief.joins is none
        or (relief.joins is some(at) and joins is some(call) and after.calls[at].is_same_as(call))
      relief.replacement == booked.replacement
        and joins_as_booked
        and after.calls[relief.leaves].is_same_as(leaves)
    } else {
      is_reported = later.broken is some(broken)
        and broken.replacement == booked.replacement
        and is_as_booked(broken.joins, joins, after)
        and is_as_booked(broken.leaves, leaves, after)
      is_reported or is_sign_off(earlier, later)
    }
  })
}

// A broken relief shows the call as it was booked. It has the revised times if it outlasted a
// revision, and was then broken by a chain of next tours that came back to the ship.
fn is_as_booked(shown: Call?, booked: Call?, ship: Ship) -> Bool {
  shown == booked
    or (shown is some(call)
      and booked is some(original)
      and call.is_same_as(original)
      and ship.calls.has(call))
}

// The captain says where the ship is and who's aboard.
pub fn may_change(user_id: Str, before: Ship, after: Ship) -> Bool {
  before.captain() == user_id or only_reliefs_differ(before, after)
}

// A seafarer's new dates of readiness can break a relief, so the ship's own people may do that
// much. Others may only do it to a next tour whose replacement's way home has changed.
pub fn may_recheck(
  user_id: Str,
  before: Ship,
  after: Ship,
  has_new_way_home: fn(Str) -> Bool,
) -> Bool {
  before.people().has(user_id) or all_posts(before, after, (earlier, later) => {
    earlier == later or (earlier.relief is some(relief) and has_new_way_home(relief.replacement))
  })
}

pub fn only_reliefs_differ(before: Ship, after: Ship) -> Bool {
  (before.calls == after.calls
      and before.is_in_port == after.is_in_port
      and before.last_call == after.last_call)
    and all_posts(before, after, (earlier, later) => {
      Post { ..earlier, relief: later.relief, broken: later.broken } == later
    })
}

fn is_sign_off(earlier: Post, later: Post) -> Bool {
  earlier.successor?.contract == later.holder and later.successor is none
}

fn all_posts(before: Ship, after: Ship, is_allowed: fn(Post, Post) -> Bool) -> Bool {
  before.posts.size == after.posts.size
    and every at in 0..before.posts.size { is_allowed(before.posts[at], after.posts[at]) }
}
