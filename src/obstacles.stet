// Why one relief, taken alone, can't be made. What it shares with the ship's other reliefs, such as
// beds, is in ship/booking.stet.
import time
import ./post { Post, Relief }
import ./refusal { Refusal }
import ./relief_rules { can_still_leave_at, is_workable }
import ./relief_times { last_day_of_contract, leaving_date }
import ./seafarer { Seafarer }
import ./voyage { Call, Voyage }

// The two questions that can be asked about a relief.
pub type Judged =
  | by_own_times      // Would it work at its own times, even if they've passed?
  | by_clock(Moment)  // Would it, and is the call to leave at not over yet at this moment?

// Returns the first reason why the relief can't be made, or none if it can.
pub fn obstacle(
  relief: Relief,
  post: Post,
  voyage: Voyage,
  holder: Seafarer,
  replacement: Seafarer,
  judged: Judged,
) -> Refusal? {
  claim (result is none)
    == (is_workable(relief, post, voyage.calls, voyage.is_in_port, holder, replacement)
      and if judged is :by_clock(now) {
        can_still_leave_at(relief.leaves, voyage.calls, voyage.is_in_port, now)
      })

  leaving = voyage.calls.get(relief.leaves) else return :no_such_call
  if post.successor is some(successor) {
    is_theirs =
      relief.replacement == successor.contract.seafarer and relief.starts == successor.since
    if relief.joins is not none or not is_theirs { return :handover_under_way }
  } else {
    joins = relief.joins else return :replacement_not_aboard
    if joins > relief.leaves { return :leaves_before_joining }
    if joining_obstacle(voyage, joins, relief.starts, replacement) is some(reason) { return reason }
  }

  last_day = last_day_of_contract(post, relief.starts, replacement)
  if not replacement.is_certified(post.certificates, last_day) { return :not_certified }
  if leaving_obstacle(leaving, holder) is some(reason) { return reason }
  if judged is :by_clock(now) and voyage.is_over(relief.leaves, now) { return :call_is_over }

  timing_obstacle(post, relief.starts, leaving, last_day)
}

// `last_day` is that of the replacement's contract.
pub fn timing_obstacle(post: Post, starts: Moment, leaving: Call, last_day: Int) -> Refusal? {
  if starts + post.handover() > leaving.departs { return :handover_too_short }
  leaving_day = leaving_date(post, starts, leaving).day_number()
  if leaving_day > post.holder.ends.day_number() { return :past_contract_limit }
  if leaving_day > last_day { return :replacement_past_contract_limit }
  none
}

// Nobody counts on the ship to stay past its time, even if it's in that call now. So the
// replacement has to be ready and rested by then too.
pub fn joining_obstacle(
  voyage: Voyage,
  joins: Size,
  starts: Moment,
  replacement: Seafarer,
) -> Refusal? {
  require joins < voyage.calls.size

  call = voyage.calls[joins]
  if not call.allows_crew_change { return :no_crew_change }
  if not replacement.ports.has(call.port) { return :replacement_not_permitted }
  needed_on = time.date(min(starts, call.departs))
  if not replacement.is_ready_on(needed_on) { return :not_ready }
  if not replacement.is_rested_on(needed_on) { return :not_rested }
  if starts < call.arrives or voyage.is_over(joins, starts) { return :call_is_over }
  if not replacement.is_ready_on(time.date(starts)) { return :not_ready }
  none
}

pub fn leaving_obstacle(call: Call, holder: Seafarer) -> Refusal? {
  if not call.allows_crew_change { return :no_crew_change }
  if not holder.ports.has(call.port) { return :holder_not_permitted }
  none
}
