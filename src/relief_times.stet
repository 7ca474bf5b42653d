// When a relief's handover can start, when its holder goes home, and when its new contract ends.
import time { Date }
import ./post { Post, Relief }
import ./relief_rules { first_chance }
import ./seafarer { Seafarer }
import ./voyage { Call }

// The replacement's last day aboard, as a day number, since it may be past the calendar's end.
pub fn last_day_of_contract(post: Post, starts: Moment, replacement: Seafarer) -> Int {
  if post.successor is some(successor) { return successor.contract.ends.day_number() }
  time.date(starts).day_number() + replacement.tour_days
}

// The day on which the holder is free to go: the ship is in port, and the handover is over.
pub fn leaving_date(post: Post, starts: Moment, leaving: Call) -> Date {
  time.date(max(leaving.arrives, starts + post.handover()))
}

// The relief in which the handover starts as soon as it can, from `earliest` on. It may not be
// workable.
pub fn soonest(
  post: Post,
  calls: [Call],
  replacement_id: Str,
  replacement: Seafarer,
  joins: Size?,
  leaves: Size,
  earliest: Moment,
) -> Relief {
  require if joins is some(at) { at < calls.size } else { true }
  claim result.replacement == replacement_id and result.joins == joins and result.leaves == leaves
  claim if joins is some(at) {
    result.starts == first_chance(calls[at], replacement, earliest)
  }

  claim if joins is none and post.successor is some(successor) { result.starts == successor.since }

  starts = match joins {
    some(at) => soonest_start(calls[at], replacement, earliest)
    none => post.successor?.since else earliest
  }

  Relief { replacement: replacement_id, joins, leaves, starts }
}

pub fn soonest_start(joining: Call, replacement: Seafarer, earliest: Moment) -> Moment {
  replacement.available_from(max(joining.arrives, earliest))
}
