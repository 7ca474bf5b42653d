// When one relief is workable, taken alone. What it shares with the ship's other reliefs, such as
// beds, is in ship_rules.stet. These are only used in claims, and are written apart from the code.
import time
import ./post { Post, Relief }
import ./seafarer { Seafarer }
import ./voyage { Call }

// The relief fits the voyage, the handover and the holder's contract. `is_in_port` says whether the
// ship is at the first call, which then isn't over, even if it was due to be.
pub spec fn is_timely(relief: Relief, post: Post, calls: [Call], is_in_port: Bool) -> Bool {
  if relief.leaves >= calls.size { return false }
  leaving = calls[relief.leaves]
  handed_over = relief.starts + post.handover()
  is_aboard_in_time(relief, post, calls, is_in_port)
    and leaving.allows_crew_change
    and handed_over <= leaving.departs
    and day_of(leaving.arrives) <= post.holder.ends.day_number()
    and day_of(handed_over) <= post.holder.ends.day_number()
}

spec fn is_aboard_in_time(relief: Relief, post: Post, calls: [Call], is_in_port: Bool) -> Bool {
  if post.successor is some(successor) {
    return relief.joins is none
      and relief.replacement == successor.contract.seafarer
      and relief.starts == successor.since
  }

  relief.joins is some(at)
    and at <= relief.leaves < calls.size
    and calls[at].allows_crew_change
    and calls[at].arrives <= relief.starts
    and (relief.starts <= calls[at].departs or (is_in_port and at == 0))
}

// The relief is timely, and suits both people.
pub spec fn is_workable(
  relief: Relief,
  post: Post,
  calls: [Call],
  is_in_port: Bool,
  holder: Seafarer,
  replacement: Seafarer,
) -> Bool {
  if not is_timely(relief, post, calls, is_in_port) { return false }
  first_day = day_of(relief.starts)
  last_day = if post.successor is some(successor) {
    Int(successor.contract.ends.day_number())
  } else {
    first_day + replacement.tour_days
  }

  can_join = if relief.joins is some(at) {
    replacement.ports.has(calls[at].port)
      and replacement.readiness is some(ready)
      and ready.from.day_number() <= min(first_day, day_of(calls[at].departs))
      and has_rested(replacement, min(first_day, day_of(calls[at].departs)))
      and (if ready.until is some(until) { first_day <= until.day_number() } else { true })
  } else {
    true
  }

  can_join
    and holder.ports.has(calls[relief.leaves].port)
    and day_of(calls[relief.leaves].arrives) <= last_day
    and day_of(relief.starts + post.handover()) <= last_day
    and every kind in post.certificates {
      replacement.certificates.get(kind) is some(expires) and last_day <= expires.day_number()
    }
}

// The ship is in the call at that position, or isn't due to have left it yet.
pub spec fn can_still_leave_at(at: Int, calls: [Call], is_in_port: Bool, now: Moment) -> Bool {
  calls.get(at) is some(call) and (now <= call.departs or (is_in_port and at == 0))
}

// Whether enough whole days lie between their last sign-off and the day with that number.
pub spec fn has_rested(seafarer: Seafarer, day: Int) -> Bool {
  last = seafarer.signed_off_on else return true
  day - last.day_number() - 1 >= seafarer.rest_days
}

// When the ship is due in, the replacement is ready and rested, and it isn't in the past.
pub spec fn first_chance(joining: Call, replacement: Seafarer, now: Moment) -> Moment {
  ready = replacement.readiness?.from.start_of_day() else now
  rested = match replacement.signed_off_on {
    some(last) => last.start_of_day() + 24h * (1 + replacement.rest_days)
    none => now
  }

  max(max(joining.arrives, now), max(ready, rested))
}

spec fn day_of(moment: Moment) -> Int { time.date(moment).day_number() }
