// Reliefs that are still booked and haven't been made in time, and people past their limits.
import sim
import server/scenarios { move_clock }
import ../samples { moment }
import ./helpers/people { set_papers }
import ./helpers/service { only, set_clock, set_clock_to, verdict, with_server }
import ./helpers/setups {
  after_suez, booked_for_suez, bound_for_suez, hamburg, missed_at_suez, on_a_short_tour, suez,
}

with scenarios

test "a relief that isn't made in time is reported as overdue, and stays booked" {
  with_server(() => {
    (tern, _) = booked_for_suez()
    booked = tern.office.get(tern.path).json_at("posts.0")
    for (at, overdue) in [
      (moment(10, 15) + 59m, "[]"),
      (moment(10, 16) + 1m, only("master", "handover_too_short")),
      (moment(10, 21), only("master", "call_is_over")),
      (moment(13, 0), only("master", "past_contract_limit")),
    ] {
      set_clock_to(at)
      for query in ["", "?due_by=2027-03-01"] {
        report = tern.master.client.get("{tern.path}/report{query}")
        expect report.json_at("overdue") == overdue
        expect report.json_at("broken") == "[]"
        expect not report.json_at("unbooked").contains(`"master"`)
      }

      expect tern.office.post("{tern.path}/plan", "").status() == 200
      expect tern.office.get(tern.path).json_at("posts.0") == booked
    }
  })
}

test "a handover in the port that the ship is in is overdue once the holder is past their limit" {
  with_server(() => {
    (tern, _) = booked_for_suez()
    set_clock(10, 8)
    for step in ["calls/suez/arrival", "posts/master/sign-on"] { expect tern.record(step) == "ok" }
    set_clock_to(moment(12, 23) + 59m)
    expect tern.overdue() == "[]"

    set_clock(13, 0)
    expect tern.overdue() == only("master", "past_contract_limit")
    expect tern.set_voyage([suez, hamburg]).json_at("overdue")
      == only("master", "past_contract_limit")
    expect tern.set_limit(tern.master, "2027-03-14").status() == 200
    expect tern.overdue() == "[]"
  })
}

test "overdue posts come most urgent first" {
  with_server(() => {
    (tern, ann, bo) = bound_for_suez()
    expect tern.set_limit(tern.master, "2027-03-27").status() == 200
    expect tern.book("master", ann, "hamburg", "hamburg").status() == 200
    expect tern.book("mate", bo, "suez", "rotterdam").status() == 200
    set_clock(27, 23)
    report = tern.office.get("{tern.path}/report")
    expect [0, 1].map(at => report.text_at("overdue.{at}.post")).join(" ") == "mate master"
  })
}

test "a handover whose last call is over is overdue, and only a revision breaks it" {
  sim.set_max_delay(0ms)
  with_server(() => {
    (tern, ann) = missed_at_suez("2027-03-25")
    expect verdict(tern.book("master", ann, none, "rotterdam")) == "ok"
    set_clock_to(moment(20, 20) - 1ms)  // A scene's clock can only be set to the millisecond.
    expect tern.overdue() == "[]"
    move_clock(1m)
    expect tern.overdue() == only("master", "call_is_over")
    expect tern.office.put("{tern.path}/beds", `{"beds":3}`).text_at("posts.0.relief.leaves.id")
      == "rotterdam"

    if each(true, false) {
      expect tern.record("calls/rotterdam/arrival") == "ok" and tern.overdue() == "[]"
      expect tern.set_voyage(after_suez).json_at("broken") == "[]"
      expect tern.record("posts/master/sign-off") == "ok"
    } else {
      expect tern.set_voyage(after_suez).text_at("broken.0.broken.reason") == "call_is_over"
    }
  })
}

test "a replacement takes over on the last day of her contract, even if the ship is late" {
  with_server(() => {
    (tern, _) = on_a_short_tour()
    set_clock_to(moment(23, 0) - 1m)
    expect tern.record("calls/rotterdam/arrival") == "ok" and tern.overdue() == "[]"
    expect tern.record("posts/master/sign-off") == "ok"
  })
}

test "a replacement past her contract limit is overdue, and can't take over until it's extended" {
  with_server(() => {
    (tern, ann) = on_a_short_tour()
    reason = "replacement_past_contract_limit"
    set_clock(23, 0)
    expect tern.overdue() == only("master", reason)
    expect tern.record("posts/master/sign-off") == "not_in_port"
    expect tern.record("calls/rotterdam/arrival") == "ok"
    expect tern.overdue() == only("master", reason)
    expect tern.record("posts/master/sign-off") == reason
    expect tern.post_field("0.holder.seafarer.name") == "max"

    if each(true, false) {
      expect verdict(tern.office.post("{tern.path}/posts/master/call-off", "")) == "ok"
    } else {
      set_papers(tern.office, ann, certified_until: "2030-01-01")
      expect tern.set_limit(ann, "2027-06-30").status() == 200 and tern.overdue() == "[]"
      expect tern.record("posts/master/sign-off") == "ok"
    }
  })
}

test "if both are past their contract limits, the holder's is the reason that's reported" {
  with_server(() => {
    (tern, _) = on_a_short_tour()
    expect tern.set_limit(tern.master, "2027-03-22").status() == 200
    set_clock(23, 0)
    expect tern.overdue() == only("master", "past_contract_limit")
  })
}
