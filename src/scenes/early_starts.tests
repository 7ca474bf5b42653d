// A relief starts as soon as it can, unless an earlier start would break it.
import server/scenarios
import ../samples { call, moment }
import ../voyage { Call }
import ./helpers/people { Sailor, sailor, set_papers }
import ./helpers/service { set_clock, verdict, with_server }
import ./helpers/setups {
  april, colombo_in_april, may, port_call, Rotation, rotation, ship_of_one, suez, tern_and_ann,
}
import ./helpers/ships { enter_ship, post_entry, ShipEntry, TestShip }

with scenarios

fn suez_until(day: Int) -> Call { port_call("suez", "suez", moment(5, 8), moment(day, 20)) }

// Ann has a tour of 10 days, and is ready from the 8th, the last day of a long stay in Suez. She's
// booked to join there, for Max to leave on the 17th.
fn ready_just_in_time() -> (TestShip, Sailor) {
  (tern, ann) = tern_and_ann("2027-03-25", [suez_until(8), call("rotterdam", 17)])
  set_papers(tern.office, ann, tour_days: 10)
  ann.give_readiness("2027-03-08")
  expect verdict(tern.book("master", ann, "suez", "rotterdam")) == "ok"
  expect tern.outlook() == "03-08T00:00"
  (tern, ann)
}

test "becoming ready sooner only moves a relief's start up if it would work then" {
  with_server(() => {
    (tern, ann) = ready_just_in_time()
    ann.give_readiness("2027-03-01")
    expect tern.outlook() == "03-08T00:00" and tern.overdue() == "[]"

    // A new booking starts as soon as it can, and nothing else.
    reason = "replacement_past_contract_limit"
    expect verdict(tern.book("master", ann, "suez", "rotterdam")) == reason

    ann.give_readiness("2027-03-07")
    expect tern.outlook() == "03-07T00:00"
    _ = tern.set_voyage([suez_until(8), call("rotterdam", 18)])
    expect tern.outlook() == reason
  })
}

test "a relief that keeps its start and then loses its bed breaks for the bed" {
  with_server(() => {
    (tern, ann) = ready_just_in_time()
    ann.give_readiness("2027-03-01")
    expect tern.office.put("{tern.path}/beds", `{"beds":1}`).status() == 200
    expect tern.outlook() == "no_bed"
  })
}

test "a relief doesn't keep a start that's no longer within its call, even with the ship in port" {
  with_server(() => {
    (tern, ann) = ready_just_in_time()
    ann.give_readiness("2027-03-01")
    if each(true, false) { expect tern.record("calls/suez/arrival") == "ok" }
    (departs, outlook) =
      each((moment(8, 0), "03-08T00:00"), (moment(8, 0) - 1m, "replacement_past_contract_limit"))

    _ = tern.set_voyage([Call { ..suez_until(8), departs }, call("rotterdam", 17)])
    expect tern.outlook() == outlook
  })
}

const long_stay_in_colombo: List<Call> = [
  Call { ..colombo_in_april, departs: moment(april + 15, 20) },
  call("singapore", april + 23),
]

// Max was due home on the 10th, and is still aboard on the 13th. So his next tour on Skua, which
// has a cook too, is booked from 13 April, and it only just lasts until Sam leaves for Gull.
fn tight_chain() -> Rotation {
  (tern, ann) = tern_and_ann("2027-03-25", [Call { ..suez, departs: moment(14, 20) }])
  (office, max) = (tern.office, tern.master)
  (sam, cook) = (sailor(office, "sam"), sailor(office, "cy"))
  posts = [post_entry("master", sam, "2027-04-30"), post_entry("cook", cook, "2027-09-01")]
  skua = enter_ship(office, ShipEntry { name: "Skua", posts }, long_stay_in_colombo)
  gull = ship_of_one(office, "Gull", "gus", "2027-05-31", [call("hamburg", may + 15)])
  set_papers(office, max, rest_days: 30)
  set_papers(office, max, tour_days: 10)
  max.give_readiness("2027-03-11")
  sam.give_readiness("2027-04-29")
  expect tern.relieve(ann, "suez") == "ok"
  tern.sign_on_at_suez()

  set_clock(13, 9)
  expect verdict(skua.book("master", max, "colombo", "singapore")) == "ok"
  expect gull.relieve(sam, "hamburg") == "ok" and skua.outlook() == "04-13T00:00"
  Rotation { office, tern, skua, gull, ann }
}

test "a next tour that would fail with an earlier start keeps its own, and so does the chain" {
  with_server(() => {
    Rotation { office, tern, skua, gull, .. } = tight_chain()
    booked = [skua, gull].map(each => office.get(each.path).json_at("posts"))
    match each("the cook's dates", "beds", "voyage") {
      "the cook's dates" => skua.holder("cook").give_readiness("2027-12-01")
      "beds" => expect office.put("{skua.path}/beds", `{"beds":4}`).status() == 200
      else => _ = skua.set_voyage(long_stay_in_colombo)
    }

    expect skua.outlook() == "04-13T00:00" and skua.overdue() == "[]"
    expect [skua, gull].map(each => office.get(each.path).json_at("posts")) == booked
    set_papers(office, tern.master, tour_days: 120)
    expect skua.outlook() == "04-10T08:00"
  })
}

test "going home sooner doesn't break a next tour that would fail with an earlier start" {
  with_server(() => {
    Rotation { office, tern, skua, .. } = rotation()
    _ = skua.set_voyage([colombo_in_april, call("singapore", april + 22)])
    set_papers(office, tern.master, tour_days: 10)
    tern.master.give_readiness("2027-03-13")
    expect tern.revise([call("suez", 12)]).status() == 200
    expect verdict(skua.book("master", tern.master, "colombo", "singapore")) == "ok"

    tern.master.give_readiness("2027-03-01")
    expect tern.revise([suez]).status() == 200
    expect skua.outlook() == "04-12T00:00" and skua.overdue() == "[]"
  })
}
