// Sails small random fleets, whose people rotate, through the path that the routes take. Each step
// is compared with the rules on rest and next tours in README.md and NOTES.md.
import error
import random { Rng }
import time { Date }
import server/saved_state
import ../planner
import ../post { Post, Relief }
import ../refusal { Refusal }
import ../report
import ../roster { Roster }
import ../samples { able_seafarer, march, moment, passes_rules, sample_post, tx_for }
import ../seafarer { Readiness, Seafarer }
import ../ship { Ship }
import ../ship_changes
import ../ship_view
import ../state { State }
import ../voyage { Call }

const ship_ids: List<Text> = ["tern", "skua", "gull"]

// The first six hold the posts at the start.
const people: List<Text> = ["max", "mia", "sam", "sid", "gus", "gil", "ann", "bo"]

// `settled` is the last ship to be changed, as it was before any next tour was judged.
data Fleet { state: State, now: Moment, settled: (Text, Ship)? = none, new_record: Text? = none }

fn Fleet.ship(self, id: Str) -> Ship { @state.ships.get(id) else panic("there's such a ship") }

fn Fleet.record(self, id: Str) -> Seafarer {
  @state.seafarers.get(id) else panic("all are enrolled")
}

// Five calls, about three days apart, each of which lasts for up to two days.
fn random_calls(edit rng: Rng) -> List<Call> {
  List.filled_by(5, number => {
    arrives = moment(2 + 3 * number, rng.below(12))
    Call { id: "c{number}", port: "suez", arrives, departs: arrives + 1h * (6 + rng.below(48)) }
  })
}

fn random_fleet(edit rng: Rng) -> Fleet {
  var fleet = Fleet { state: State {}, now: moment(1, 9) }
  for id in people {
    fleet.state.seafarers.put(id, Seafarer { ..able_seafarer(), rest_days: rng.below(4) })
  }

  for number, id in ship_ids {
    posts = people[2 * number..2 * number + 2].map(holder => sample_post(holder, 4, 20))
    var ship = Ship(id, 3 + rng.below(2), posts, 0, [])
    ship.revise(random_calls(edit rng), fleet.state.roster(id, []), fleet.now)
    fleet.state.ships.put(id, ship)
  }

  fleet
}

// Makes an edit as that user. If it isn't refused, it has to pass every rule on a save.
fn Fleet.save(edit self, user: Str, make_edit: fn(edit State, saved_state.Tx) fails error.Error) {
  before = copy @state
  make_edit(edit @state, tx_for(user, @now))
  expect passes_rules(user, before, @state, @now)
}

// Changes a ship, unless the ship itself refuses. No later tour may stand in the way.
fn Fleet.change(
  edit self,
  user: Str,
  id: Str,
  change: pure fn(edit Ship, Roster, Moment) fails Refusal,
) {
  var alone = @ship(id)
  change(edit alone, @state.roster(id, people), @now) catch _ { return }
  @settled = (id, alone)
  @save(user, (state, tx) => _ = ship_changes.apply(edit state, tx, id, people, change))
}

fn Fleet.change_record(edit self, user: Str, id: Str, record: Seafarer) {
  @new_record = id
  if (@state.ship_aboard(id) else @state.ship_to_join(id)) is some(ship_id) {
    var alone = @ship(ship_id), roster = @state.roster(ship_id, people)
    roster.seafarers.put(id, record)
    alone.recheck(roster, @now)
    @settled = (ship_id, alone)
  }

  @save(user, (state, tx) => ship_changes.put_record(edit state, id, record, tx.now))
}

// What a crewing officer could ask to book.
data Choice { replacement: Text, joins: Size?, leaves: Size }

// Every relief at one call that the ship would accept for the post, found by trying them all.
fn Fleet.bookable(self, id: Str, at: Size) -> List<Choice> {
  (ship, roster) = (@ship(id), @state.roster(id, people))
  var found = List<Choice>(), trial = copy ship
  for leaves in 0..ship.calls.size {
    joins: Size? = if ship.posts[at].successor is none { leaves } else { none }
    for replacement in people {
      trial.book(at, replacement, joins, leaves, roster, @now) catch _ { continue }
      found.push(Choice { replacement, joins, leaves })
      trial = copy ship
    }
  }

  found
}

// Makes one change, which may be refused. It's a booking or new readiness if `builds` is true.
fn Fleet.take_step(edit self, edit rng: Rng, builds: Bool) {
  (id, at) = (ship_ids[rng.below(3)], Size(rng.below(2)))
  (was, person) = (@ship(id), people[rng.below(people.size)])
  match rng.below(if builds { 3 } else { 13 }) {
    0..=2 => {
      // Whoever has just been given a way home says when they can come back.
      for each in people {
        day = @leaves_on(each) else continue
        if @state.ship_to_join(each) is not none or not @record(each).is_ready_on(day) { continue }
        readiness = Readiness { from: time.date(day.start_of_day() + 24h) }
        return @change_record(each, each, Seafarer { ..@record(each), readiness })
      }

      asked = rng.choice(@bookable(id, at).first_items(3)) else return
      @change("office", id, (ship, roster, now) => {
        ship.book(at, asked.replacement, asked.joins, asked.leaves, roster, now)
      })
    }
    3 | 4 => {
      delay = 1h * (rng.below(96) - 24)
      calls =
        was.calls.map(it => Call { ..it, arrives: it.arrives + delay, departs: it.departs + delay })
      @change(was.captain(), id, (ship, roster, now) => ship.revise(calls, roster, now))
    }
    5 => @change_record("office", person, Seafarer { ..@record(person), rest_days: rng.below(6) })
    6 => {
      readiness = Readiness { from: time.date(@now + 24h * rng.below(6)) }
      @change_record(person, person, Seafarer { ..@record(person), readiness })
    }
    7 => @change("office", id, (ship, roster, _) => {
      if ship.posts[at].successor is none {
        ship.cancel(at, roster)
      } else {
        ship.call_off(at, roster)
      }
    })
    8 => {
      hours = 1 + rng.below(30)
      @change("office", id, (ship, roster, now) => ship.set_handover(at, hours, roster, now))
    }
    else => @sail_on(edit rng)
  }
}

// Records the next event of the ship whose call ends first, which may be early or late.
fn Fleet.sail_on(edit self, edit rng: Rng) {
  id = ship_ids.min_by(id => @ship(id).calls.first()?.departs else moment(999, 0)) else return
  was = @ship(id)
  call = was.calls.first() else return
  @now = max(@now, call.arrives) + 1h * rng.below(12)
  @change(was.captain(), id, (ship, roster, now) => {
    if not ship.is_in_port { return ship.arrive(call.id) }
    due = ship.posts.find_where(post => {
      post.relief?.leaves == 0 and (post.successor is not none or now < call.departs)
    })

    at = due else return ship.depart(call.id, roster, now)
    if ship.posts[at].successor is none {
      ship.sign_on(at, roster, now)
    } else {
      ship.sign_off(at, roster, now)
    }
  })
}

// Calls `look` with the fleet before and after each step.
fn sail(seed: u64, look: fn(Fleet, Fleet)) {
  var rng = random.new(seed)
  var fleet = random_fleet(edit rng)
  for step in 0..90 {
    (fleet.settled, fleet.new_record) = (none, none)
    before = copy fleet
    fleet.take_step(edit rng, builds: step < 20)
    look(before, fleet)
  }
}

fn Fleet.posts(self) -> List<Post> { ship_ids.flat_map(id => @ship(id).posts) }

fn Fleet.times_aboard(self, id: Str) -> Int {
  @posts().count(post => post.holder.seafarer == id or post.successor?.contract.seafarer == id)
}

// The `holder_leaves_on` that the API shows for them.
fn Fleet.leaves_on(self, id: Str) -> Date? {
  for ship in @state.ships.all().values() {
    post = ship.posts.first_where(post => post.holder.seafarer == id) else continue
    return ship_view.of_post(@state, ship, post, @now).relief?.holder_leaves_on
  }

  none
}

fn days_between(first: Date, last: Moment) -> Int {
  time.date(last).day_number() - first.day_number() - 1
}

test "nobody is on two ships, or is counted on before their rest is over" (seed: u64) {
  var signed_off = Map<Text, Date>()
  sail(seed, (before, after) => {
    for id in people {
      rest_days = after.record(id).rest_days
      (was_aboard, is_aboard) = (before.times_aboard(id), after.times_aboard(id))
      if is_aboard == 0 and before.posts().any(post => post.holder.seafarer == id) {
        signed_off[id] = time.date(after.now)
      }

      if is_aboard > was_aboard and signed_off.get(id) is some(day) {
        expect days_between(day, after.now) >= rest_days
      }

      booked = after.posts()
        .filter_map(post => post.relief)
        .filter(relief => relief.replacement == id and relief.joins is not none)
      expect is_aboard <= 1 and booked.size <= 1
      relief = booked.first() else continue
      home_on = if is_aboard == 0 {
        signed_off.get(id) else continue
      } else {
        after.leaves_on(id) else panic("{id} is booked, and has no way home")
      }

      expect days_between(home_on, relief.starts) >= rest_days
    }
  })
}

test "a next tour is judged again just if its way home changes, as after new readiness" (
  seed: u64,
) {
  sail(seed, (before, after) => {
    for id in ship_ids {
      was = if after.settled is some((changed, ship)) and changed == id {
        ship
      } else {
        before.ship(id)
      }

      var rechecked = copy was
      rechecked.recheck(after.state.roster(id, people), after.now)
      for at, post in was.posts {
        is_judged = post.successor is none
          and post.relief?.replacement is some(joiner)
          and (before.leaves_on(joiner) != after.leaves_on(joiner) or after.new_record == joiner)
        expect after.ship(id).posts[at] == if is_judged { rechecked.posts[at] } else { post }
      }
    }
  })
}

test "reports and plans agree with what a fleet would really book" (seed: u64) {
  var rng = random.new(seed)
  sail(seed, (_, after) => {
    var fleet = copy after
    fleet.now += 1h * rng.below(72)
    (id, at) = (ship_ids[rng.below(3)], Size(rng.below(2)))
    (ship, roster) = (fleet.ship(id), fleet.state.roster(id, people))
    offered = report.of_post(fleet.state, id, ship, at, fleet.now).alternatives.map(view => {
      joins = if view.joins is some(call) { some(ship.call_position(call.id)) } else { none }
      Choice { replacement: view.replacement.id, joins, leaves: ship.call_position(view.leaves.id) }
    })

    for each in offered { expect fleet.refusal(id, at, each) is none }
    if fleet.bookable(id, at).last() is some(last) {
      expect offered.any(each => each.leaves >= last.leaves)
    }

    post = ship.posts[at]
    if post.relief is some(Relief { replacement, joins, leaves, .. })
        and time.date(fleet.now) <= post.holder.ends {
      overdue = report.of_ship(fleet.state, id, ship, report.Due {}, fleet.now).overdue
      expect overdue.first_where(each => each.post == post.code)?.reason
        == fleet.refusal(id, at, Choice { replacement, joins, leaves })?.name
    }

    var planned = copy ship
    planner.plan(ship, fleet.state.people_for(id, ship, fleet.now), march(999), fleet.now)
      .book(edit planned, roster, fleet.now)
  })
}

fn Fleet.refusal(self, id: Str, at: Size, asked: Choice) -> Refusal? {
  var trial = @ship(id)
  roster = @state.roster(id, people)
  trial.book(at, asked.replacement, asked.joins, asked.leaves, roster, @now) catch refusal {
    return refusal
  }

  none
}

test "the random fleets reach chains that move, break and come back, and tours that are made" {
  var seen = Map<Text, Int>()
  for seed in 0..100 {
    sail(u64(seed), (before, after) => {
      (changed, settled) = after.settled else return
      if after.ship(changed) != settled { seen.increment("came back") }
      for id in ship_ids {
        for at, post in after.ship(id).posts {
          was = before.ship(id).posts[at]
          if id != changed and post != was { seen.increment(post.broken?.reason.name else "moved") }
          if was.successor is none and post.successor is some(joined) {
            if after.record(joined.contract.seafarer).signed_off_on is not none {
              seen.increment("made")
            }
          }
        }
      }
    })
  }

  for event in ["moved", "not_rested", "not_relieved", "came back", "made"] {
    expect (seen.get(event) else 0) >= 10
  }
}
