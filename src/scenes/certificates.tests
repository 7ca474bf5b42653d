// People aboard whose certificates end too soon.
import server/scenarios
import ../samples { call, moment }
import ./helpers/people { set_papers }
import ./helpers/service { set_clock, set_clock_to, with_server }
import ./helpers/setups {
  booked_for_suez, hamburg, late_rotterdam, on_a_short_tour, suez, tern_and_ann, usual_ship,
}
import ./helpers/ships { TestShip }

with scenarios

test "a holder whose certificate ends before their contract is pointed out" {
  with_server(() => {
    tern = usual_ship()
    expect tern.office.get(tern.path).json_at("posts.2.holder.is_certified") == "true"
    set_papers(tern.office, tern.holder("cook"), certified_until: "2027-08-31")
    expect tern.office.get(tern.path).json_at("posts.2.holder.is_certified") == "false"
  })
}

test "the report lists a holder who isn't certified, which doesn't make their post due" {
  with_server(() => {
    (tern, _) = booked_for_suez()
    path = "{tern.path}/report"
    expect tern.set_limit(tern.holder("mate"), "2027-06-25").status() == 200
    set_papers(tern.office, tern.holder("mate"), certified_until: "2027-06-24")
    for report in [
      tern.office.get(path),
      tern.master.client.get("{path}?due_by=2027-03-01"),
      tern.set_voyage([suez, late_rotterdam, hamburg]),
    ] {
      expect report.json_at("uncertified") == `["mate"]` and report.json_at("unbooked") == "[]"
    }

    expect tern.office.post("{tern.path}/plan", "").json_at("booked") == "[]"
    set_papers(tern.office, tern.holder("mate"), certified_until: "2027-06-25")
    expect tern.office.get(path).json_at("uncertified") == "[]"
  })
}

test "uncertified posts come in the order that they were entered, booked or not" {
  with_server(() => {
    (tern, _) = booked_for_suez()
    expect tern.set_limit(tern.master, "2027-03-27").status() == 200
    for each in [tern.holder("mate"), tern.master] {
      set_papers(tern.office, each, certified_until: "2027-03-01")
    }

    expect tern.office.get("{tern.path}/report").json_at("uncertified") == `["master","mate"]`
  })
}

// The master's `is_certified`, in each reply that shows it.
fn TestShip.shown_as_certified(self) -> List<Text> {
  [
    @office.get(@path).json_at("posts.0.holder.is_certified"),
    @office.put("{@path}/beds", `{"beds":2}`).json_at("posts.0.holder.is_certified"),
    @office.get("/seafarers/{@master.id}/posts").json_at("posts.0.post.holder.is_certified"),
    @office.get("{@path}/report?due_by=2027-03-22").json_at("unbooked.0.holder.is_certified"),
    @office.get("{@path}/posts/master/alternatives").json_at("holder.is_certified"),
  ]
}

test "a holder who has overstayed isn't certified from the day after their certificate ends" {
  with_server(() => {
    (tern, _) = tern_and_ann("2027-03-22", [])
    for (at, until, is_certified) in [
      (moment(23, 0) - 1m, "2027-03-22", true),
      (moment(23, 0), "2027-03-22", false),
      (moment(23, 1), "2030-01-01", true),
    ] {
      set_papers(tern.office, tern.master, certified_until: until)
      set_clock_to(at)
      for query in ["", "?due_by=2027-03-01"] {
        expect tern.office.get("{tern.path}/report{query}").json_at("uncertified")
          == if is_certified { "[]" } else { `["master"]` }
      }

      expect tern.shown_as_certified().all(shown => shown == "{is_certified}")
    }
  })
}

test "a replacement who's aboard isn't certified once her certificate has ended" {
  with_server(() => {
    (tern, _) = on_a_short_tour()
    for (day, shown) in [(22, "true"), (23, "false")] {
      set_clock(day, 0)
      expect tern.office.get(tern.path).json_at("posts.0.successor.is_certified") == shown
      expect tern.office.get("{tern.path}/report").json_at("uncertified") == "[]"
    }
  })
}

test "an extension past the holder's certificate is proposed and accepted, and then reported" {
  with_server(() => {
    (tern, ann) = tern_and_ann("2027-03-05", [suez, call("rotterdam", 20)])
    set_papers(tern.office, tern.master, certified_until: "2027-03-05")
    report = tern.office.get("{tern.path}/report")
    expect report.json_at("unbooked.0.alternatives") == "[]"
      and report.json_at("uncertified") == "[]"
    expect report.text_at("unbooked.0.if_extended.holder_leaves_on") == "2027-03-10"

    expect tern.set_limit(tern.master, "2027-03-10").status() == 200
    expect tern.relieve(ann, "suez") == "ok"
    expect tern.office.get("{tern.path}/report").body
      == `{"broken":[],"unbooked":[],"overdue":[],"uncertified":["master"]}`
  })
}
