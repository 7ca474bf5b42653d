// The two officers of a protected pair never leave in one visit to a port.
import server/scenarios { kill, move_clock, start }
import ../samples { moment }
import ../voyage { Call }
import ./helpers/people { replacement, Sailor, sailor }
import ./helpers/service { log_in, relief_at, set_clock, with_server }
import ./helpers/setups { hamburg, port_call, suez }
import ./helpers/ships { enter_ship, post_entry, ShipEntry, TestShip, voyage_json }

with scenarios

const rtm_1 = port_call("rtm-1", "rotterdam", moment(20, 6), moment(20, 12))
const rtm_2 = port_call("rtm-2", "rotterdam", moment(20, 13), moment(20, 22))
const rtm_2_later = port_call("rtm-2", "rotterdam", moment(22, 13), moment(22, 22))

// A ship that works two terminals in Rotterdam, with Ann and Bo, who are ready to join.
fn two_terminals() -> (TestShip, Sailor, Sailor) {
  office = log_in("office")
  (master, mate) = (sailor(office, "max"), sailor(office, "mia"))
  posts = [post_entry("master", master, "2027-03-24"), post_entry("mate", mate, "2027-03-25")]
  entry = ShipEntry { posts, protected_pairs: [("master", "mate")] }
  tern = enter_ship(office, entry, [suez, rtm_1, rtm_2, hamburg])
  (tern, replacement(office, "ann"), replacement(office, "bo"))
}

test "a plan doesn't send a protected pair home from two terminals of one port" {
  with_server(() => {
    (tern, _, _) = two_terminals()
    planned = tern.office.post("{tern.path}/plan", "")
    expect relief_at(planned, "booked.0.relief") == "ann rtm-2 rtm-2"
    expect relief_at(planned, "booked.1.relief") == "bo suez suez"
  })
}

test "a protected pair can't be booked to leave in one visit, and isn't offered it" {
  with_server(() => {
    (tern, ann, bo) = two_terminals()
    expect tern.book("master", ann, "rtm-2", "rtm-2").status() == 200
    for joins in ["rtm-1", "suez"] {
      refused = tern.book("mate", bo, joins, "rtm-1")
      expect refused.status() == 409 and refused.text_at("error") == "protected_pair"
    }

    offered = tern.office.get("{tern.path}/posts/mate/alternatives")
    expect offered.int_at("alternatives.size") == 1
    expect relief_at(offered, "alternatives.0") == "bo suez suez"
  })
}

test "a gap of 24 hours ends a visit" {
  with_server(() => {
    (tern, ann, bo) = two_terminals()
    back = port_call("rtm-2", "rotterdam", moment(21, 12), moment(21, 22))
    _ = tern.set_voyage([suez, rtm_1, Call { ..back, arrives: back.arrives - 1m }, hamburg])
    expect tern.book("master", ann, "rtm-2", "rtm-2").status() == 200
    expect tern.book("mate", bo, "rtm-1", "rtm-1").text_at("error") == "protected_pair"
    _ = tern.set_voyage([suez, rtm_1, back, hamburg])
    expect tern.book("mate", bo, "rtm-1", "rtm-1").status() == 200
  })
}

// The second terminal is two days after the first, with a call that allows no crew change between.
fn waiting_at(port: Str) -> List<Call> {
  waiting = Call {
    ..port_call("wait", port, moment(21, 6), moment(22, 6)),
    allows_crew_change: false,
  }

  [suez, rtm_1, waiting, rtm_2_later, hamburg]
}

test "a visit runs through a call with no crew change, and ends at another port" {
  with_server(() => {
    (tern, ann, bo) = two_terminals()
    _ = tern.set_voyage(waiting_at("rotterdam"))
    expect tern.book("master", ann, "rtm-2", "rtm-2").status() == 200
    expect tern.book("mate", bo, "rtm-1", "rtm-1").text_at("error") == "protected_pair"
    _ = tern.set_voyage(waiting_at("antwerp"))
    expect tern.book("mate", bo, "rtm-1", "rtm-1").status() == 200
  })
}

test "a revision that brings a pair into one visit breaks the less urgent relief" {
  with_server(() => {
    (tern, ann, bo) = two_terminals()
    _ = tern.set_voyage(waiting_at("antwerp"))
    expect tern.book("master", ann, "rtm-2", "rtm-2").status() == 200
    expect tern.book("mate", bo, "rtm-1", "rtm-1").status() == 200
    report = tern.set_voyage([suez, rtm_1, rtm_2, hamburg])
    expect tern.post_field("0.relief.leaves.id") == "rtm-2"
    expect report.int_at("broken.size") == 1 and report.text_at("broken.0.post") == "mate"
    expect report.text_at("broken.0.broken.reason") == "protected_pair"
    expect report.int_at("broken.0.alternatives.size") == 1
    expect relief_at(report, "broken.0.alternatives.0") == "bo suez suez"
  })
}

test "an officer who has signed off counts for the whole visit, even at a call that's added later" {
  with_server(() => {
    (tern, ann, bo) = two_terminals()
    _ = tern.set_voyage([rtm_1, hamburg])
    expect tern.book("master", ann, "rtm-1", "rtm-1").status() == 200
    set_clock(20, 6)
    expect tern.record("calls/rtm-1/arrival") == "ok"
      and tern.record("posts/master/sign-on") == "ok"
    move_clock(4h)
    expect tern.record("posts/master/sign-off") == "ok"
    expect tern.office.post("{tern.path}/calls/rtm-1/departure", "").status() == 200
    kill()
    start([])

    _ = tern.set_voyage([rtm_2, hamburg])
    expect tern.book("mate", bo, "rtm-2", "rtm-2").text_at("error") == "protected_pair"
    _ = tern.set_voyage([rtm_2_later, hamburg])
    expect tern.book("mate", bo, "rtm-2", "rtm-2").status() == 200
    expect tern.set_voyage([rtm_2, hamburg]).text_at("broken.0.broken.reason") == "protected_pair"
  })
}

test "a revision can't put a call that's over back before the last one that the ship left" {
  with_server(() => {
    (tern, ann, bo) = two_terminals()
    expect tern.book("master", ann, "rtm-1", "rtm-1").status() == 200
    set_clock(20, 6)
    for step in ["calls/suez/arrival", "calls/suez/departure", "calls/rtm-1/arrival"] {
      expect tern.record(step) == "ok"
    }

    expect tern.record("posts/master/sign-on") == "ok"
    move_clock(4h)
    expect tern.record("posts/master/sign-off") == "ok"
    expect tern.office.post("{tern.path}/calls/rtm-1/departure", "").status() == 200

    whole = voyage_json([suez, rtm_1, rtm_2, hamburg])
    resent = tern.office.put("{tern.path}/voyage", whole)
    expect tern.book("mate", bo, "rtm-2", "rtm-2").status() == 409
    expect resent.text_at("error") == "call_is_over"

    // The last call may come back, as when its departure was recorded by mistake.
    _ = tern.set_voyage([rtm_1, rtm_2, hamburg])
    expect tern.book("mate", bo, "rtm-2", "rtm-2").text_at("error") == "protected_pair"
  })
}
