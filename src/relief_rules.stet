// When one relief is workable, taken alone. What it shares with the ship's other reliefs, such as
// beds, is in ship.stet.
import time { Date }
import ./post { Post, Relief }
import ./refusal { Refusal }
import ./seafarer { Seafarer }
import ./voyage { Call }

// The relief fits the voyage, the handover and the holder's contract. `is_in_port` says whether the
// ship is at the first call, which then isn't over, even if it was due to be.
pub spec fn is_timely(relief: Relief, post: Post, calls: [Call], is_in_port: Bool) -> Bool {
  if relief.leaves >= calls.size { return false }
  leaving = calls[relief.leaves]
  handed_over = relief.starts + post.handover()
  is_aboard_in_time(relief, post, calls, is_in_port)
    and leaving.allows_crew_change
    and handed_over <= leaving.departs
    and day_of(leaving.arrives) <= post.holder.ends.day_number()
    and day_of(handed_over) <= post.holder.ends.day_number()
}

spec fn is_aboard_in_time(relief: Relief, post: Post, calls: [Call], is_in_port: Bool) -> Bool {
  if post.successor is some(successor) {
    return relief.joins is none
      and relief.replacement == successor.contract.seafarer
      and relief.starts == successor.since
  }

  relief.joins is some(at)
    and at <= relief.leaves < calls.size
    and calls[at].allows_crew_change
    and calls[at].arrives <= relief.starts
    and (relief.starts <= calls[at].departs or (is_in_port and at == 0))
}

// The relief is timely, and suits both people.
pub spec fn is_workable(
  relief: Relief,
  post: Post,
  calls: [Call],
  is_in_port: Bool,
  holder: Seafarer,
  replacement: Seafarer,
) -> Bool {
  if not is_timely(relief, post, calls, is_in_port) { return false }
  first_day = day_of(relief.starts)
  last_day = if post.successor is some(successor) {
    Int(successor.contract.ends.day_number())
  } else {
    first_day + replacement.tour_days
  }

  can_join = if relief.joins is some(at) {
    replacement.ports.has(calls[at].port)
      and replacement.readiness is some(ready)
      and ready.from.day_number() <= min(first_day, day_of(calls[at].departs))
      and has_rested(replacement, min(first_day, day_of(calls[at].departs)))
      and (if ready.until is some(until) { first_day <= until.day_number() } else { true })
  } else {
    true
  }

  can_join
    and holder.ports.has(calls[relief.leaves].port)
    and day_of(calls[relief.leaves].arrives) <= last_day
    and day_of(relief.starts + post.handover()) <= last_day
    and every kind in post.certificates {
      replacement.certificates.get(kind) is some(expires) and last_day <= expires.day_number()
    }
}

// The ship is in the call at that position, or isn't due to have left it yet.
pub spec fn can_still_leave_at(at: Int, calls: [Call], is_in_port: Bool, now: Moment) -> Bool {
  calls.get(at) is some(call) and (now <= call.departs or (is_in_port and at == 0))
}

// Whether enough whole days lie between their last sign-off and the day with that number.
pub spec fn has_rested(seafarer: Seafarer, day: Int) -> Bool {
  last = seafarer.signed_off_on else return true
  day - last.day_number() - 1 >= seafarer.rest_days
}

// When the ship is due in, the replacement is ready and rested, and it isn't in the past.
pub spec fn first_chance(joining: Call, replacement: Seafarer, now: Moment) -> Moment {
  ready = replacement.readiness?.from.start_of_day() else now
  rested = match replacement.signed_off_on {
    some(last) => last.start_of_day() + 24h * (1 + replacement.rest_days)
    none => now
  }

  max(max(joining.arrives, now), max(ready, rested))
}

spec fn day_of(moment: Moment) -> Int { time.date(moment).day_number() }

// Returns the first reason why the relief can't be made, or none if it can. Without `asked_at`,
// it's judged by its own times, even if they've passed.
pub fn obstacle(
  relief: Relief,
  post: Post,
  calls: [Call],
  is_in_port: Bool,
  holder: Seafarer,
  replacement: Seafarer,
  asked_at: Moment? = none,
) -> Refusal? {
  claim (result is none)
    == (is_workable(relief, post, calls, is_in_port, holder, replacement)
      and if asked_at is some(now) { can_still_leave_at(relief.leaves, calls, is_in_port, now) })

  leaving = calls.get(relief.leaves) else return :no_such_call
  if post.successor is some(successor) {
    is_theirs =
      relief.replacement == successor.contract.seafarer and relief.starts == successor.since
    if relief.joins is not none or not is_theirs { return :handover_under_way }
  } else {
    joins = relief.joins else return :replacement_not_aboard
    if joins > relief.leaves { return :leaves_before_joining }
    is_here = is_in_port and joins == 0
    if joining_obstacle(calls[joins], is_here, relief.starts, replacement) is some(reason) {
      return reason
    }
  }

  last_day = last_day_of_contract(post, relief.starts, replacement)
  if not replacement.is_certified(post.certificates, last_day) { return :not_certified }
  if leaving_obstacle(leaving, holder) is some(reason) { return reason }
  if asked_at is some(now) and leaving.is_over(now, is_here: is_in_port and relief.leaves == 0) {
    return :call_is_over
  }

  timing_obstacle(post, relief.starts, leaving, last_day)
}

// `last_day` is that of the replacement's contract.
pub fn timing_obstacle(post: Post, starts: Moment, leaving: Call, last_day: Int) -> Refusal? {
  if starts + post.handover() > leaving.departs { return :handover_too_short }
  leaving_day = leaving_date(post, starts, leaving).day_number()
  if leaving_day > post.holder.ends.day_number() { return :past_contract_limit }
  if leaving_day > last_day { return :replacement_past_contract_limit }
  none
}

// `is_here` says whether the ship is at that call now. Nobody counts on it to stay past its time,
// so the replacement has to be ready and rested by then too.
pub fn joining_obstacle(
  call: Call,
  is_here: Bool,
  starts: Moment,
  replacement: Seafarer,
) -> Refusal? {
  if not call.allows_crew_change { return :no_crew_change }
  if not replacement.ports.has(call.port) { return :replacement_not_permitted }
  needed_on = time.date(min(starts, call.departs))
  if not replacement.is_ready_on(needed_on) { return :not_ready }
  if not replacement.is_rested_on(needed_on) { return :not_rested }
  if starts < call.arrives or call.is_over(starts, is_here) { return :call_is_over }
  if not replacement.is_ready_on(time.date(starts)) { return :not_ready }
  none
}

pub fn leaving_obstacle(call: Call, holder: Seafarer) -> Refusal? {
  if not call.allows_crew_change { return :no_crew_change }
  if not holder.ports.has(call.port) { return :holder_not_permitted }
  none
}

// The replacement's last day aboard, as a day number, since it may be past the calendar's end.
pub fn last_day_of_contract(post: Post, starts: Moment, replacement: Seafarer) -> Int {
  if post.successor is some(successor) { return successor.contract.ends.day_number() }
  time.date(starts).day_number() + replacement.tour_days
}

// The day on which the holder is free to go: the ship is in port, and the handover is over.
pub fn leaving_date(post: Post, starts: Moment, leaving: Call) -> Date {
  time.date(max(leaving.arrives, starts + post.handover()))
}

// The relief in which the handover starts as soon as it can. It may not be workable.
pub fn soonest(
  post: Post,
  calls: [Call],
  replacement_id: Str,
  replacement: Seafarer,
  joins: Size?,
  leaves: Size,
  now: Moment,
) -> Relief {
  require if joins is some(at) { at < calls.size } else { true }
  claim result.replacement == replacement_id and result.joins == joins and result.leaves == leaves
  claim if joins is some(at) { result.starts == first_chance(calls[at], replacement, now) }
  claim if joins is none and post.successor is some(successor) { result.starts == successor.since }

  starts = match joins {
    some(at) => soonest_start(calls[at], replacement, now)
    none => post.successor?.since else now
  }

  Relief { replacement: replacement_id, joins, leaves, starts }
}

pub fn soonest_start(joining: Call, replacement: Seafarer, now: Moment) -> Moment {
  replacement.available_from(max(joining.arrives, now))
}
