// What the crewing office knows about a seafarer.
import json { Json }
import time { Date }
import server/store
import ./names { Code, Name }

pub type TourDays = Int where 1 <= it <= 3650
pub type RestDays = Int where 0 <= it <= 365

// The last day on which each kind of certificate is valid.
pub type Certificates = Map<Code, Date> where it.size <= 100, "may have at most 100 certificates"

pub type Ports = Set<Code> where it.size <= 1000, "may have at most 1,000 ports"

// The days on which someone can join a ship, including both ends.
pub data Readiness is Json { from: Date, until: Date? = none }
  where not (until is some(last) and last < from), "can't end before it begins"

pub data Seafarer {
  name: Name,
  tour_days: TourDays,  // A contract ends this many days after the day of joining.
  certificates: Certificates,
  // Where they may join or leave a ship. It's shared, since a search copies thousands of records.
  ports: Frozen<Ports>,
  readiness: Readiness? = none,
  rest_days: RestDays = 0,      // This many whole days lie between a sign-off and a sign-on.
  signed_off_on: Date? = none,  // The day of their last sign-off.
}

// By the id of their account.
pub type Seafarers = store.Table<Text, Seafarer>

pub fn Seafarer.is_ready_on(self, day: Date) -> Bool {
  ready = @readiness else return false
  ready.from <= day and not (ready.until is some(last) and last < day)
}

pub fn Seafarer.is_rested_on(self, day: Date) -> Bool {
  last = @signed_off_on else return true
  @has_rest_between(last, day)
}

pub fn Seafarer.has_rest_between(self, sign_off: Date, sign_on: Date) -> Bool {
  sign_on.day_number() > sign_off.day_number() + @rest_days
}

// The first moment, from `earliest` on, at which their readiness has begun and their rest is over.
pub fn Seafarer.available_from(self, earliest: Moment) -> Moment {
  ready = max(earliest, @readiness?.from.start_of_day() else earliest)
  last = @signed_off_on else return ready
  max(ready, last.start_of_day() + 24h * (@rest_days + 1))
}

// `last_day` is a day number.
pub fn Seafarer.is_certified(self, kinds: [Code], last_day: Int) -> Bool {
  kinds.all(kind => @certificates.get(kind) is some(expires) and expires.day_number() >= last_day)
}

// Readiness that began before now is used up, or they could be booked straight onto another ship.
pub fn Seafarer.go_home(edit self, today: Date) {
  // They aren't ready on that day or any before it.
  claim every day: Date {
    if day <= today { not @is_ready_on(day) }
  }

  // Dates that they've given for a later tour are kept, and so are their papers.
  claim if (old @readiness) is some(ready) and today < ready.from { @readiness == ready }
  claim identical(self, old self) or identical(self, Seafarer { ..old self, readiness: none })

  if @readiness is some(ready) and ready.from <= today { @readiness = none }
}

// The last day number on which they hold all of these, or none if they lack one.
pub fn Seafarer.certified_until(self, kinds: [Code]) -> Int? {
  claim (result is none) == kinds.any(kind => not @certificates.has(kind))
  claim every day: Date {
    if result is some(last) {
      (day.day_number() <= last) == @is_certified(kinds, day.day_number())
    }
  }

  var last_day = Int.max_value()
  for kind in kinds {
    expires = try @certificates.get(kind)
    last_day = min(last_day, expires.day_number())
  }

  last_day
}
