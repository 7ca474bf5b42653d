// What becomes of a relief whose start has passed, and of a call that's over.
import server/scenarios
import ../samples { call, moment }
import ../voyage { Call }
import ./helpers/service { only, relief_at, set_clock, verdict, with_server }
import ./helpers/setups {
  after_suez, booked_for_suez, bound_for_suez, hamburg, late_rotterdam, missed_at_suez, port_call,
  sister_ship, suez, tern_and_ann,
}

with scenarios

test "a late ship keeps its relief through other changes, until the captain revises the voyage" {
  with_server(() => {
    (tern, ann) = booked_for_suez()
    (office, mia, other) = (tern.office, tern.holder("mate"), sister_ship(tern.office))
    set_clock(10, 17)
    reply = match each("readiness", "contract", "beds", "handover", "papers") {
      "readiness" => mia.send_readiness(mia.client, "2028-01-01")
      "contract" => tern.set_limit(tern.master, "2027-03-13")
      "beds" => office.put("{tern.path}/beds", `{"beds":4}`)
      "handover" => tern.set_handover("master", 6)
      else => office.patch("/seafarers/{ann.id}", `{"name":"Ann Lee"}`)
    }

    expect reply.status() == 200
    expect office.get(tern.path).json_at("posts.0.broken") == "null"
    expect tern.post_field("0.relief.handover_starts") == "2027-03-10T08:00:00.000Z"
    expect other.book("cook", ann, "colombo", "colombo").text_at("error") == "already_assigned"

    _ = tern.set_voyage([call("suez", 11), late_rotterdam, hamburg])
    expect tern.post_field("0.relief.handover_starts") == "2027-03-11T08:00:00.000Z"
  })
}

test "a departure that's recorded late keeps a relief at the next call" {
  with_server(() => {
    (tern, ann, _) = bound_for_suez()
    expect tern.set_limit(tern.master, "2027-03-25").status() == 200
    expect tern.book("master", ann, "rotterdam", "rotterdam").status() == 200
    expect tern.record("calls/suez/arrival") == "ok"
    set_clock(21, 8)
    expect tern.record("calls/suez/departure") == "ok"
    expect tern.office.get(tern.path).json_at("posts.0.broken") == "null"
    expect tern.overdue() == only("master", "call_is_over")

    later = port_call("rotterdam", "rotterdam", moment(23, 6), moment(23, 22))
    expect tern.set_voyage([later, hamburg]).json_at("overdue") == "[]"
    expect tern.post_field("0.relief.handover_starts") == "2027-03-23T06:00:00.000Z"
  })
}

test "an extension doesn't free the bed of a late relief, so it's no better than the report said" {
  with_server(() => {
    (tern, ann, bo) = bound_for_suez()
    expect tern.book("mate", bo, "suez", "rotterdam").status() == 200
    set_clock(11, 9)
    expect tern.overdue() == only("mate", "call_is_over")
    report = "{tern.path}/report"
    expect tern.office.get(report).text_at("unbooked.0.if_extended.holder_leaves_on")
      == "2027-03-27"

    extended = tern.set_limit(tern.master, "2027-03-20")
    expect tern.office.get(report).int_at("unbooked.0.alternatives.size") == 0
    expect relief_at(extended, "posts.1.relief") == "bo suez rotterdam"
    expect tern.book("master", ann, "rotterdam", "rotterdam").text_at("error") == "no_bed"
  })
}

test "a late relief goes by the clock in a revision, and when it no longer works as booked" {
  with_server(() => {
    (tern, ann) = booked_for_suez()
    set_clock(10, 17)
    (reply, reason) = match each("voyage", "readiness", "beds", "departure") {
      "voyage" => (tern.set_voyage([suez, late_rotterdam, hamburg]), "handover_too_short")
      "readiness" => (tern.office.delete("/seafarers/{ann.id}/readiness"), "not_ready")
      "beds" => (tern.office.put("{tern.path}/beds", `{"beds":2}`), "handover_too_short")
      else => {
        expect tern.record("calls/suez/arrival") == "ok"
        expect tern.record("posts/master/sign-on") == "handover_too_short"
        (tern.office.post("{tern.path}/calls/suez/departure", ""), "missed")
      }
    }

    expect reply.status() == 200
    expect tern.post_field("0.broken.reason") == reason
  })
}

test "a late relief that no longer works as booked is kept if it can start later" {
  with_server(() => {
    (tern, ann) = booked_for_suez()
    _ = tern.set_voyage([Call { ..suez, departs: moment(12, 20) }, late_rotterdam, hamburg])
    set_clock(10, 17)
    ann.give_readiness("2027-03-11", by: tern.office)
    expect tern.post_field("0.relief.handover_starts") == "2027-03-11T00:00:00.000Z"
  })
}

test "a holder isn't offered, planned or booked to leave at a call that's over" {
  with_server(() => {
    (tern, ann) = missed_at_suez("2027-03-25")
    set_clock(23, 9)
    report = tern.office.get("{tern.path}/report")
    expect report.int_at("broken.0.alternatives.size") == 1
    expect report.text_at("broken.0.alternatives.0.leaves.id") == "hamburg"
    expect tern.office.post("{tern.path}/plan", "").text_at("booked.0.relief.holder_leaves_on")
      == "2027-03-24"
    expect verdict(tern.book("master", ann, none, "rotterdam")) == "call_is_over"

    expect tern.record("calls/rotterdam/arrival") == "ok"
    expect verdict(tern.book("master", ann, none, "rotterdam")) == "ok"
  })
}

test "an extension passes by a call that's over, unless the ship is in it" {
  with_server(() => {
    (tern, _) = missed_at_suez(each("2027-03-21", "2027-03-19"))
    set_clock(23, 9)
    report = tern.office.get("{tern.path}/report")
    expect report.int_at("broken.0.alternatives.size") == 0
    expect report.text_at("broken.0.if_extended.leaves.id") == "hamburg"

    expect tern.set_limit(tern.master, "2027-03-19").status() == 200
    expect tern.record("calls/rotterdam/arrival") == "ok"
    expect tern.office.get("{tern.path}/report").text_at("broken.0.if_extended.holder_leaves_on")
      == "2027-03-20"
  })
}

test "a call that's over is closed to the holder while the ship is still in an earlier one" {
  with_server(() => {
    (tern, ann) = tern_and_ann("2027-03-25", [suez] + after_suez)
    expect tern.record("calls/suez/arrival") == "ok"
    set_clock(23, 9)
    expect verdict(tern.book("master", ann, "suez", "rotterdam")) == "call_is_over"
    expect verdict(tern.book("master", ann, "suez", "hamburg")) == "ok"
  })
}
