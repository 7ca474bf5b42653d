// What a relief has to do with other ships. These are only used in claims, and are written apart
// from the code.
import time
import ./post { Post, Relief }
import ./roster { Roster }
import ./seafarer { Seafarer }
import ./voyage { Call }

// The replacement is here already, or is ashore, or has a relief of their own booked.
pub spec fn can_come(relief: Relief, roster: Roster) -> Bool {
  relief.joins is none or roster.locate(relief.replacement) is :ashore | :leaving(_)
}

// Someone who's still aboard another ship rests from the day that they're booked to leave it.
pub spec fn booked_record(id: Str, roster: Roster) -> Seafarer? {
  record = try roster.seafarers.row(id)
  :leaving(day) = roster.locate(id) else return record
  Seafarer { ..record, signed_off_on: day }
}

// In a new booking, they rest from today if that's later. Their readiness only counts if it begins
// after the day that they leave, or if they're booked for one of these posts already.
pub spec fn candidate_record(id: Str, posts: [Post], roster: Roster, now: Moment) -> Seafarer? {
  record = try roster.seafarers.row(id)
  if roster.locate(id) is :ashore { return record }
  :leaving(day) = roster.locate(id) else return Seafarer { ..record, signed_off_on: none }
  counts = (record.readiness is some(ready) and day < ready.from)
    or any post in posts { post.relief?.replacement == id }
  Seafarer {
    ..record,
    readiness: if counts { record.readiness } else { none },
    signed_off_on: max(day, time.date(now)),
  }
}

// If the holder has a next tour, the relief leaves them their whole rest before its handover.
pub spec fn spares_next_tour(relief: Relief, post: Post, calls: [Call], roster: Roster) -> Bool {
  :booked_elsewhere(next_starts) = roster.locate(post.holder.seafarer) else return true
  holder = roster.seafarers.row(post.holder.seafarer) else return false
  leaving = calls.get(relief.leaves) else return false
  leaves_on = time.date(max(leaving.arrives, relief.starts + post.handover()))
  time.date(next_starts).day_number() - leaves_on.day_number() - 1 >= holder.rest_days
}
