// Plain values for the tests. Days are in March 2027, and run on past its end.
import time { Date }
import server/saved_state { Tx }
import server/store
import ./names { Code }
import ./post { Contract, Post, Relief }
import ./roster { Person, Roster }
import ./seafarer { Ports, Readiness, Seafarer, Seafarers }
import ./ship { Pair, Ship }
import ./state { officer_role, State }
import ./voyage { Call }

pub fn march(day: Int) -> Date {
  Date { year: 2027, month: 3, day: 1 }.plus_days(day - 1) else panic("that's a date")
}

pub fn moment(day: Int, hour: Int) -> Moment { march(day).start_of_day() + 1h * hour }

// A call from 08:00 to 20:00, whose id is its port.
pub fn call(port: Str, day: Int) -> Call {
  Call { id: port, port, arrives: moment(day, 8), departs: moment(day, 20) }
}

pub fn sample_calls() -> List<Call> {
  [call("rotterdam", 2), call("suez", 10), call("colombo", 20), call("singapore", 27)]
}

pub fn ports(codes: [Code]) -> Frozen<Ports> { Frozen.of(Set.of(codes)) }

// Someone who's ready, certified and permitted for all of the sample calls.
pub fn able_seafarer() -> Seafarer {
  Seafarer {
    name: "Able",
    tour_days: 90,
    certificates: Map.of_pairs([("deck", march(1000))]),
    ports: ports(["rotterdam", "suez", "colombo", "singapore"]),
    readiness: Readiness { from: march(1) },
  }
}

// A post whose holder's id is its code.
pub fn sample_post(code: Str, handover_hours: Int, last_day: Int) -> Post {
  holder = Contract { seafarer: code, ends: march(last_day) }
  Post { code, certificates: ["deck"], handover_hours, holder }
}

pub data World { ship: Ship, roster: Roster, now: Moment }

// A ship on the sample voyage, and some able seafarers ashore.
pub fn World.new(
  posts: List<Post>,
  ashore: [Str],
  spare_beds: Int = 1,
  pairs: List<Pair> = [],
) -> World {
  var seafarers: Seafarers = store.Table()
  for post in posts { seafarers.put(post.holder.seafarer, able_seafarer()) }
  for id in ashore { seafarers.put(id, able_seafarer()) }
  var ship = Ship("Tern", posts.size + spare_beds, posts, 0, pairs)
  now = moment(1, 9)
  roster = Roster { seafarers }
  ship.revise(sample_calls(), roster, now)
  World { ship, roster, now }
}

// Puts an able seafarer ashore, who's ready from that day.
pub fn World.make_ready(edit self, id: Str, from: Int) {
  @roster.seafarers.put(id, Seafarer {
    ..able_seafarer(),
    readiness: Readiness { from: march(from) },
  })
}

pub fn World.people(self) -> List<Person> {
  @roster.seafarers.all().to_list().map(((id, record)) => {
    whereabouts = @roster.locate(id)
    seafarer = whereabouts.as_candidate(record, @ship.people_joining().has(id), @now)
    Person { id, seafarer, whereabouts }
  })
}

pub fn World.later(self, wait: Duration) -> World {
  World { ship: @ship, roster: copy @roster, now: @now + wait }
}

// Every relief that `Ship.book` accepts for the post, found by trying them all.
pub fn World.bookable(self, ship: Ship, at: Size) -> List<Relief> {
  var found = List<Relief>(), trial = copy ship
  for id in @roster.seafarers.all().keys() {
    for leaves in 0..ship.calls.size {
      for choice in 0..=leaves + 1 {
        joins: Size? = if choice <= leaves { choice } else { none }
        trial.book(at, id, joins, leaves, @roster, @now) catch _ { continue }
        found.push(trial.posts[at].relief else panic("it was booked"))
        trial = copy ship
      }
    }
  }

  found
}

// A relief as "replacement joins leaves".
pub fn World.described(self, relief: Relief) -> Text {
  joins = relief.joins.map(at => @ship.calls[at].id) else "aboard"
  "{relief.replacement} {joins} {@ship.calls[relief.leaves].id}"
}

// "office" is a crewing officer, and any other user is a seafarer.
pub fn tx_for(user_id: Str, now: Moment) -> Tx {
  saved_state.fake_tx(user_id, now, if user_id == "office" { officer_role } else { 0 })
}

// Whether `State.rules` lets that user save this change.
pub fn passes_rules(user_id: Str, before: State, after: State, now: Moment) -> Bool {
  var tx = tx_for(user_id, now)
  saved_state.run_rules(before, after, edit tx)
  tx.broken_rule is none
}
