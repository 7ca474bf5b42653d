// Rest after a sign-off, and booking someone who's still aboard for their next tour.
import tasks
import server/scenarios { kill, start }
import ../samples { call, moment }
import ../voyage { Call }
import ./helpers/people { enrolled, replacement, sailor, set_papers }
import ./helpers/service { log_in, only, relief_at, set_clock, set_clock_to, verdict, with_server }
import ./helpers/setups {
  april, as_chained, chain, may, Rotation, rotation, ship_of_one, suez, usual_ship,
}
import ./helpers/ships { crew_of_three, enter_ship, post_entry, send_ship, ShipEntry, TestShip }

with scenarios

fn TestShip.sail_to_colombo(self) {
  for step in ["antwerp/arrival", "antwerp/departure", "colombo/arrival"] {
    expect @record("calls/{step}") == "ok"
  }
}

// The officer logs in again, since every session may have run out by then.
fn TestShip.sign_on_at(self, at: Moment) -> Text {
  set_clock_to(at)
  verdict(log_in("office").post("{@path}/posts/master/sign-on", ""))
}

test "after a sign-off, nobody is booked or signs on until their rest is over" {
  with_server(() => {
    Rotation { office, tern, skua, .. } = rotation()
    max = tern.master
    max.give_readiness("2027-03-01")
    tern.sign_on_at_suez()
    set_clock(10, 13)
    expect tern.record("posts/master/sign-off") == "ok"
    expect office.get("/seafarers/{max.id}").json_at("readiness") == "null"
    expect skua.relieve(max, "antwerp") == "not_ready"

    max.give_readiness("2027-03-11")
    expect skua.relieve(max, "antwerp") == "not_rested"
    set_papers(office, max, rest_days: 25)
    expect skua.relieve(max, "antwerp") == "ok"
    set_papers(office, max, rest_days: 30)
    expect skua.outlook() == "not_rested"
    expect skua.relieve(max, "colombo") == "ok" and skua.outlook() == "04-10T08:00"
    set_papers(office, max, rest_days: 31)
    expect skua.outlook() == "04-11T00:00"

    (from, refusal) = each(("2027-03-11", "not_rested"), ("2027-04-11", "not_ready"))
    max.give_readiness(from)
    skua.sail_to_colombo()
    expect skua.sign_on_at(moment(april + 11, 0) - 1m) == refusal
    expect skua.sign_on_at(moment(april + 11, 0)) == "ok"
  })
}

test "a ship can be entered with a holder who's still resting" {
  with_server(() => {
    Rotation { office, tern, .. } = rotation()
    tern.sign_on_at_suez()
    set_clock(10, 13)
    expect tern.record("posts/master/sign-off") == "ok"
    crew = ["bo", "cy"].map(name => enrolled(office, name))
    expect send_ship(office, crew_of_three(tern.master, crew[0], crew[1])).status() == 201
  })
}

test "a holder whose own relief is booked can be booked for one next tour, after their rest" {
  with_server(() => {
    Rotation { office, tern, skua, gull, ann } = rotation()
    max = tern.master
    expect skua.relieve(max, "antwerp") == "not_rested"
    max.give_readiness("2027-03-10")
    expect skua.relieve(max, "colombo") == "not_ready"
    max.give_readiness("2027-03-11")
    expect office.delete("{tern.path}/posts/master/relief").status() == 200
    expect skua.relieve(max, "colombo") == "already_assigned"
    expect tern.relieve(ann, "suez") == "ok"

    expect skua.relieve(max, "colombo") == "ok" and skua.outlook() == "04-10T08:00"
    own = max.client.get("/seafarers/{max.id}/posts")
    expect [0, 1].map(at => own.text_at("posts.{at}.ship_name")).join(" ") == "Tern Skua"
    expect gull.relieve(max, "hamburg") == "already_assigned"

    // Nor can someone who's booked be entered on a new ship.
    crew = ["bo", "cy"].map(name => enrolled(office, name))
    expect verdict(send_ship(office, crew_of_three(ann, crew[0], crew[1]))) == "already_assigned"
  })
}

test "alternatives, extensions and plans consider a next tour" {
  with_server(() => {
    Rotation { office, skua, .. } = rotation()
    expect skua.offers() == ["max singapore singapore", "max colombo colombo"]
    expect skua.set_limit(skua.master, "2027-04-09").status() == 200
    expect relief_at(office.get("{skua.path}/report"), "unbooked.0.if_extended")
      == "max colombo colombo"
    expect skua.set_limit(skua.master, "2027-04-30").status() == 200
    expect relief_at(office.post("{skua.path}/plan?due_by=2027-04-30", ""), "booked.0.relief")
      == "max singapore singapore"
  })
}

test "a plan that races the loss of its replacement's own relief is refused as outdated" {
  with_server(() => {
    Rotation { office, tern, skua, ann, .. } = rotation()

    // Otherwise the plan could book Ann, once her relief is canceled.
    set_papers(office, ann, ports: ["suez"])
    outcome = simulate(
      only: [],
      () => tasks.all(
        () => office.post("{skua.path}/plan?due_by=2027-04-30", ""),
        () => verdict(office.delete("{tern.path}/posts/master/relief")),
      ),
    )

    is_booked = office.get(skua.path).json_at("posts.0.relief") != "null"
    expect outcome.1 == if is_booked { "has_next_tour" } else { "ok" }
    expect verdict(outcome.0) == "ok" or (verdict(outcome.0) == "plan_outdated" and not is_booked)
  })
}

test "a revision moves a next tour or breaks the chain, and only reports on its own ship" {
  with_server(() => {
    ships = chain()
    tern = ships.tern
    expect tern.revise([call("suez", 12), call("rotterdam", 20)]).status() == 200
    expect ships.outlook() == "03-12T08:00 04-12T00:00 05-15T08:00"

    for day in [13, 10] {
      expect tern.revise([call("suez", day), call("rotterdam", 20)]).json_at("broken") == "[]"
      expect ships.outlook() == "03-{day}T08:00 not_rested not_relieved"
      listed = ships.office.get("/ships")
      expect [0, 1, 2].map(at => listed.json_at("ships.{at}.broken")).join(" ")
        == `[] ["master"] ["master"]`
    }

    for other in [ships.skua, ships.gull] {
      expect tern.master.client.get(other.path).status() == 404
    }
  })
}

test "a replacement who withdraws breaks every next tour that counted on them" {
  with_server(() => {
    ships = chain()
    expect ships.ann.client.delete("/seafarers/{ships.ann.id}/readiness").status() == 200
    expect ships.outlook() == "not_ready not_relieved not_relieved"
  })
}

test "an officer can't undo a rotation by accident, but can from its far end" {
  with_server(() => {
    ships = chain()
    Rotation { office, tern, skua, gull, ann } = ships
    expect verdict(office.delete("{tern.path}/posts/master/relief")) == "has_next_tour"
    expect tern.relieve(ann, "rotterdam") == "has_next_tour"
    expect skua.relieve(tern.master, "singapore") == "has_next_tour"
    expect ships.outlook() == as_chained
    expect tern.offers() == ["ann suez suez"]

    expect office.delete("{gull.path}/posts/master/relief").status() == 200
    expect skua.relieve(tern.master, "singapore") == "ok" and tern.relieve(ann, "rotterdam") == "ok"
  })
}

test "a late sign-off moves a next tour, and keeps the readiness for it" {
  with_server(() => {
    ships = chain()
    Rotation { office, tern, skua, .. } = ships
    tern.sign_on_at_suez()
    set_clock(11, 9)
    expect tern.record("posts/master/sign-off") == "ok"
    kill()
    start([])
    max = office.get("/seafarers/{tern.master.id}")
    expect max.text_at("signed_off_on") == "2027-03-11"
    expect max.text_at("readiness.from") == "2027-03-11"
    expect skua.outlook() == "04-11T00:00"

    skua.sail_to_colombo()
    expect skua.sign_on_at(moment(april + 11, 0) - 1m) == "not_rested"
    expect skua.sign_on_at(moment(april + 11, 0)) == "ok"
    expect relief_at(log_in("office").get(ships.gull.path), "posts.0.relief")
      == "sam hamburg hamburg"
  })
}

test "a next tour is overdue while its replacement is kept aboard, and breaks when they sign off" {
  with_server(() => {
    ships = chain()
    Rotation { office, tern, skua, gull, .. } = ships
    tern.sign_on_at_suez()
    set_clock(12, 23)
    expect skua.overdue() == "[]"
    set_clock(13, 0)
    expect skua.overdue() == only("master", "not_rested") and tern.overdue() == "[]"
    expect office.put("{skua.path}/beds", `{"beds":3}`).status() == 200
    expect ships.outlook() == as_chained

    if each(true, false) {
      expect tern.record("posts/master/sign-off") == "ok"
      expect skua.outlook() == "not_rested" and gull.outlook() == "not_relieved"
      expect office.get("/seafarers/{tern.master.id}").text_at("readiness.from") == "2027-03-11"
    } else {
      skua.sail_to_colombo()
      expect skua.record("posts/master/sign-on") == "not_relieved"  // He isn't rested either.
      expect skua.sign_on_at(moment(april + 10, 8)) == "not_relieved"
    }
  })
}

test "a longer rest moves a next tour, or breaks the chain" {
  with_server(() => {
    ships = chain()
    set_papers(ships.office, ships.tern.master, rest_days: 32)
    expect ships.outlook() == "03-10T08:00 04-12T00:00 05-15T08:00"
    set_papers(ships.office, ships.tern.master, rest_days: 33)
    expect ships.outlook() == "03-10T08:00 not_rested not_relieved"
  })
}

test "a late sign-on moves a next tour, a call-off breaks it, and neither is refused" {
  with_server(() => {
    ships = chain()
    tern = ships.tern
    _ = tern.set_voyage([Call { ..suez, departs: moment(14, 20) }])
    (day, later) = each((12, "04-12T00:00 05-15T08:00"), (13, "not_rested not_relieved"))
    set_clock(day, 8)
    expect tern.overdue() == only("master", "has_next_tour")
    for step in ["calls/suez/arrival", "posts/master/sign-on"] { expect tern.record(step) == "ok" }
    expect "{ships.skua.outlook()} {ships.gull.outlook()}" == later

    expect ships.office.post("{tern.path}/posts/master/call-off", "").status() == 200
    expect ships.skua.outlook() == if day == 12 { "not_relieved" } else { "not_rested" }
    expect ships.gull.outlook() == "not_relieved"
  })
}

test "a chain can come back to the ship that was revised, whose report then shows the break" {
  with_server(() => {
    tern = usual_ship()
    skua = ship_of_one(tern.office, "Skua", "sam", "2027-04-30", [call("hamburg", 12)])
    tern.holder("mate").give_readiness("2027-03-11")
    skua.master.give_readiness("2027-03-13")
    expect tern.book("mate", replacement(tern.office, "ann"), "suez", "suez").status() == 200
    expect skua.relieve(tern.holder("mate"), "hamburg") == "ok"
    expect tern.book("cook", skua.master, "colombo", "colombo").status() == 200

    report = tern.revise([call("suez", 12), call("colombo", 21)])
    expect report.status() == 200 and skua.outlook() == "not_rested"
    expect report.int_at("broken.size") == 1 and report.text_at("broken.0.post") == "cook"
    expect report.text_at("broken.0.broken.reason") == "not_relieved"
  })
}

test "the ship that changed is settled first, so a relief can lose its bed to one that then breaks" {
  with_server(() => {
    office = log_in("office")
    (max, mia, cy) = (sailor(office, "max"), sailor(office, "mia"), sailor(office, "cy"))
    posts = [
      post_entry("master", max, "2027-03-25"),
      post_entry("mate", mia, "2027-03-26"),
      post_entry("cook", cy, "2027-03-27"),
    ]
    calls = [call("suez", 5), call("rotterdam", 20), call("hamburg", 24), call("cork", 26)]
    tern = enter_ship(office, ShipEntry { posts }, calls)
    gull = ship_of_one(office, "Gull", "bo", "2027-03-25", [call("doha", 10)])
    (ann, bo, eve) = (replacement(office, "ann"), gull.master, replacement(office, "eve"))
    max.give_readiness("2027-03-06")
    bo.give_readiness("2027-03-11")
    expect tern.relieve(ann, "suez") == "ok" and gull.relieve(max, "doha") == "ok"
    expect verdict(tern.book("mate", bo, "rotterdam", "hamburg")) == "ok"
    expect verdict(tern.book("cook", eve, "cork", "cork")) == "ok"

    expect tern.revise([calls[1], call("cork", 22), calls[2]]).status() == 200
    expect [0, 1, 2].map(at => tern.post_field("{at}.broken.reason")).join(" ")
      == "call_dropped not_relieved no_bed"
    expect gull.outlook() == "not_relieved"
    expect verdict(tern.book("cook", eve, "cork", "cork")) == "ok"
  })
}

test "two holders can't be booked to relieve each other" {
  with_server(() => {
    Rotation { tern, skua, .. } = rotation()
    expect skua.relieve(tern.master, "colombo") == "ok"
    expect tern.set_limit(tern.master, "2027-06-30").status() == 200
    _ = tern.set_voyage([suez, call("hamburg", may + 15)])
    expect tern.relieve(skua.master, "hamburg") == "has_next_tour"
  })
}

test "a next tour that races a change to the first relief never outlasts what it counts on" {
  with_server(() => {
    Rotation { office, tern, skua, gull, .. } = rotation()
    way = each("cancel", "revision", "another ship")
    outcome = simulate(
      only: [],
      () => tasks.all(
        () => skua.relieve(tern.master, "colombo"),
        () => match way {
          "cancel" => verdict(office.delete("{tern.path}/posts/master/relief"))
          "revision" => verdict(tern.revise([call("suez", 13)]))
          else => gull.relieve(tern.master, "hamburg")
        },
      ),
    )

    expect match (way, outcome.0[..]) {
      ("cancel", "ok") => outcome.1 == "has_next_tour"
      ("revision", "ok") => outcome.1 == "ok" and skua.outlook() == "not_rested"
      ("revision", refusal) => refusal == "not_ready" and outcome.1 == "ok"
      (_, "ok") => outcome.1 == "already_assigned"
      (_, refusal) => refusal == "already_assigned" and outcome.1 == "ok"
    }
  })
}

test "whatever fails, a revision breaks the whole chain or changes nothing" {
  set_time_limit(120s)
  with_server(() => {
    ships = chain()
    reply = simulate(() => ships.tern.revise([call("suez", 13)]))
    expect ships.outlook() == "03-13T08:00 not_rested not_relieved"
      or (ships.outlook() == as_chained and reply.end is not :status(200))
  })
}
