import ./post { Contract, Successor }
import ./relief_times
import ./samples { able_seafarer, march, moment, ports, sample_calls, sample_post }
import ./seafarer { Readiness }

// A relief at Suez, from 08:00 to 20:00 on the 10th, which each test spoils in one way.
data Case {
  post: Post = sample_post("mate", 12, 25),
  calls: List<Call> = sample_calls(),
  is_in_port: Bool = false,
  holder: Seafarer = able_seafarer(),
  replacement: Seafarer = able_seafarer(),
  joins: Size? = 1,
  leaves: Size = 1,
  now: Moment = moment(1, 9),
}

fn verdict(change: fn(edit Case)) -> Refusal? {
  var case = Case {}
  change(edit case)
  Case { post, calls, is_in_port, holder, replacement, joins, leaves, now } = case
  relief = relief_times.soonest(post, calls, "ann", replacement, joins, leaves, now)
  obstacle(relief, post, Voyage { calls, is_in_port }, holder, replacement, :by_own_times)
}

test "a handover that doesn't fit the stay in port lasts until the next port" {
  expect verdict(_ => {}) is none
  expect verdict(case => case.post.handover_hours = 13) == :handover_too_short
  expect verdict(case => {
    case.post.handover_hours = 13
    case.leaves = 2
  }) is none

  expect verdict(case => case.leaves = 0) == :leaves_before_joining
}

test "time that has passed can't be used for a handover" {
  expect verdict(case => case.now = moment(10, 9)) == :handover_too_short
  expect verdict(case => {
    case.now = moment(10, 9)
    case.leaves = 2
  }) is none

  expect verdict(case => {
    case.now = moment(10, 21)
    case.leaves = 2
  }) == :call_is_over
}

test "the call that the ship is in isn't over, for someone who's ready both by its end and now" {
  (joins, from, until, expected) = each(
    (0, 1, 11, none),
    (0, 1, 10, some(Refusal.not_ready)),
    (0, 3, 99, some(Refusal.not_ready)),
    (0, 12, 99, some(Refusal.not_ready)),
    (1, 1, 99, some(Refusal.call_is_over)),
  )

  expect expected == verdict(case => {
    case.is_in_port = true
    case.now = moment(11, 9)
    case.replacement.readiness = Readiness { from: march(from), until: march(until) }
    case.joins = joins
    case.leaves = 2
  })
}

test "the holder leaves by the last day of their contract" {
  expect verdict(case => case.post.holder.ends = march(10)) is none
  expect verdict(case => case.post.holder.ends = march(9)) == :past_contract_limit
  expect verdict(case => {
    case.post = sample_post("mate", 16, 10)  // The ship arrives in time, but the handover is late.
    case.calls[1].departs = moment(12, 0)
  }) == :past_contract_limit
}

test "both people need a port that they may use" {
  expect verdict(case => case.calls[1].allows_crew_change = false) == :no_crew_change
  expect verdict(case => case.holder.ports = ports([])) == :holder_not_permitted
  expect verdict(case => case.replacement.ports = ports([])) == :replacement_not_permitted
  expect verdict(case => {
    case.holder.ports = ports(["colombo"])
    case.replacement.ports = ports(["suez"])
    case.leaves = 2
  }) is none
}

test "the replacement has to be ready on the day that they join" {
  for (from, until, expected) in [(10, 10, true), (11, 30, false), (1, 9, false)] {
    readiness = Readiness { from: march(from), until: march(until) }
    found = verdict(case => case.replacement.readiness = readiness)
    expect if expected { found is none } else { found == :not_ready }
  }

  expect verdict(case => case.replacement.readiness = none) == :not_ready
  expect verdict(case => {
    case.calls[1].departs = moment(11, 12)
    case.replacement.readiness = Readiness { from: march(11) }
  }) is none
}

test "the replacement's rest has to be over by the day that the ship is due to sail" {
  (signed_off_on, rest_days, ready_from, expected) = each(
    (4, 5, 1, none),
    (4, 6, 1, some(Refusal.not_rested)),
    (9, 0, 1, none),
    (10, 0, 1, some(Refusal.not_rested)),
    (4, 6, 11, some(Refusal.not_ready)),
  )

  expect expected == verdict(case => {
    case.replacement.signed_off_on = march(signed_off_on)
    case.replacement.rest_days = rest_days
    case.replacement.readiness = Readiness { from: march(ready_from) }
  })
}

test "the replacement's certificates have to last for their whole contract" {
  expect verdict(case => case.replacement.certificates = Map.of_pairs([("deck", march(100))]))
    is none
  expect verdict(case => case.replacement.certificates = Map.of_pairs([("deck", march(99))]))
    == :not_certified
  expect verdict(case => case.post.certificates.push("tanker")) == :not_certified
}

test "the replacement's own contract can't end before they take over" {
  expect verdict(case => {
    case.replacement.tour_days = 10
    case.leaves = 2
  }) is none

  expect verdict(case => {
    case.replacement.tour_days = 9
    case.leaves = 2
  }) == :replacement_past_contract_limit
}

test "once a replacement is aboard, only the holder's leaving is left to book" {
  aboard = Successor {
    contract: Contract { seafarer: "ann", ends: march(90) },
    since: moment(1, 0),
  }

  expect verdict(case => case.joins = none) == :replacement_not_aboard
  expect verdict(case => case.post.successor = aboard) == :handover_under_way
  expect verdict(case => {
    case.post.successor = aboard
    case.joins = none
  }) is none
}
