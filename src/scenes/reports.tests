// The broken and unbooked posts in a report, with their alternatives and extensions.
import server/scenarios { kill, start }
import ../samples { call, moment }
import ../voyage { Call }
import ./helpers/people { enrolled, replacement, set_papers }
import ./helpers/service { log_in, relief_at, set_clock, with_server }
import ./helpers/setups { colombo, rotterdam, singapore, suez, tern_and_ann, usual_ship }
import ./helpers/ships { crew_of_three, enter_ship, post_entry, ShipEntry }

with scenarios

test "a revision reports the broken relief, with the last alternatives that can be booked" {
  with_server(() => {
    tern = usual_ship()
    ann = replacement(tern.office, "ann")
    expect tern.book("master", ann, "suez", "colombo").status() == 200
    report = tern.revise([rotterdam, suez, call("colombo", 26), call("singapore", 28)])
    expect report.int_at("broken.size") == 1
    expect report.text_at("broken.0.broken.reason") == "past_contract_limit"
    expect report.int_at("broken.0.alternatives.size") == 1
    expect report.json_at("broken.0.if_extended") == "null"
    expect report.text_at("broken.0.alternatives.0.joins.id") == "rotterdam"
    expect report.text_at("broken.0.alternatives.0.leaves.id") == "suez"
    expect report.int_at("unbooked.size") == 1 and report.text_at("unbooked.0.post") == "mate"

    kill()
    start([])
    expect tern.office.get("{tern.path}/report").body == report.body
    expect tern.book("master", ann, "rotterdam", "suez").status() == 200
    expect tern.office.get("{tern.path}/report").int_at("broken.size") == 0
  })
}

test "a revision reports every relief that it breaks, most urgent first" {
  with_server(() => {
    tern = usual_ship()
    for (post, joins, leaves) in [
      ("cook", "rotterdam", "rotterdam"),
      ("master", "suez", "colombo"),
      ("mate", "singapore", "singapore"),
    ] {
      expect tern.book(post, replacement(tern.office, "new-{post}"), joins, leaves).status() == 200
    }

    report = tern.revise([])
    expect report.int_at("broken.size") == 3
    expect [0, 1, 2].map(at => report.text_at("broken.{at}.post")).join(" ") == "master mate cook"
  })
}

test "a contract is due if it ends by the voyage's last day, or by today if that's later" {
  with_server(() => {
    tern = usual_ship()
    expect tern.set_voyage([Call { ..suez, departs: moment(24, 23) }]).int_at("unbooked.size") == 0
    expect tern.set_voyage([Call { ..suez, departs: moment(25, 0) }]).int_at("unbooked.size") == 1
    set_clock(28, 0)
    expect log_in("office").get("{tern.path}/report").int_at("unbooked.size") == 2
  })
}

test "a report goes by `due_by`, refuses one that isn't a day, and ignores a misspelled one" {
  with_server(() => {
    (tern, _) = tern_and_ann("2027-03-15", [suez, call("rotterdam", 20)])
    (office, path) = (tern.office, "{tern.path}/report")
    expect office.get("{path}?due_by=2027-03-01").body
      == `{"broken":[],"unbooked":[],"overdue":[],"uncertified":[]}`
    misspelled = office.get("{path}?dueby=2027-03-01")
    expect misspelled.int_at("unbooked.size") == 1
      and misspelled.text_at("unbooked.0.post") == "master"
    expect office.get("{path}?due_by=soon").status() == 400
  })
}

test "nobody who's aboard another ship, or booked for one, is offered or planned" {
  with_server(() => {
    tern = usual_ship()
    people = ["ann", "bo", "cy", "di"].map(name => replacement(tern.office, name))
    other = enter_ship(tern.office, crew_of_three(people[0], people[1], people[2]), [suez])
    expect other.book("cook", people[3], "suez", "suez").status() == 200
    expect tern.office.get("{tern.path}/posts/master/alternatives").int_at("alternatives.size") == 0
    expect tern.office.post("{tern.path}/plan", "").json_at("unbooked") == `["master"]`

    // A relief that breaks sets its replacement free.
    _ = other.set_voyage([])
    expect relief_at(tern.office.post("{tern.path}/plan", ""), "booked.0.relief")
      == "di suez colombo"
  })
}

test "with no alternative, the report shows the extension that would get the holder home" {
  with_server(() => {
    tern = usual_ship()
    ann = replacement(tern.office, "ann")
    report = tern.revise([colombo, singapore])
    expect report.int_at("unbooked.0.alternatives.size") == 0
    expect report.text_at("unbooked.0.if_extended.holder_leaves_on") == "2027-03-27"
    expect tern.set_limit(tern.master, "2027-03-27").status() == 200
    expect tern.book("master", ann, "colombo", "singapore").status() == 200
    expect tern.office.get("{tern.path}/posts/master/alternatives").int_at("alternatives.size") == 1
    expect tern.office.get("{tern.path}/posts/cook/alternatives").int_at("alternatives.size") == 0
  })
}

test "the extension that's shown is the shortest, even if the replacement has to join earlier" {
  with_server(() => {
    (hours, relief) = each((72, "ann suez colombo"), (4, "ann colombo colombo"))
    office = log_in("office")
    master = enrolled(office, "max")
    set_papers(office, master, ports: ["colombo"])
    _ = replacement(office, "ann")
    tern =
      enter_ship(office, ShipEntry { posts: [post_entry("master", master, "2027-03-18", hours)] })
    report = tern.set_voyage([suez, Call { ..colombo, departs: moment(24, 20) }])
    expect report.int_at("unbooked.0.alternatives.size") == 0
    expect report.text_at("unbooked.0.if_extended.holder_leaves_on") == "2027-03-20"
    expect relief_at(report, "unbooked.0.if_extended") == relief
  })
}
