// Opening the data that an earlier release saved.
import server/scenarios { checkpoint }
import ../main
import ./helpers/service { log_in, login_status, relief_at, restart }

with scenarios

// The data folder of a release that kept pairs apart by the call. Its ship is like that of
// `two_terminals`, with the master's relief booked at rtm-2 and the mate's at rtm-1.
const saved_by_call: [(Str, [u8])] = embed "../../test/saved_by_call/"

test "old data opens, and a pair that it has booked in one visit has one relief broken" {
  // A scene can't check the real password hash that's saved there, so it adds an officer.
  settings = ["OFFICER_NAME=clerk", "OFFICER_PASSWORD=clerk password"]
  scenarios.run(main.main, settings: settings, files: saved_by_call, () => {
    office = log_in("clerk")
    ship = office.get("/ships/{office.get("/ships").text_at("ships.0.id")}")
    expect relief_at(ship, "posts.0.relief") == "ann rtm-2 rtm-2"
    expect ship.json_at("posts.1.relief") == "null"
    expect relief_at(ship, "posts.1.broken") == "bo rtm-1 rtm-1"
    expect ship.text_at("posts.1.broken.reason") == "protected_pair"
    expect office.get("/seafarers").int_at("seafarers.0.rest_days") == 0
    expect office.get("/seafarers").json_at("seafarers.0.signed_off_on") == "null"
  })
}

test "an officer whom an old release added can be removed, and can't be added again" {
  settings = ["OFFICER_NAME=clerk", "OFFICER_PASSWORD=clerk password"]
  scenarios.run(main.main, settings: settings, files: saved_by_call, () => {
    since = checkpoint()
    restart(added: "clerk", removed: "office")
    expect since.was_logged("REMOVE_OFFICER: removed")
    restart(added: "office", removed: "")
    expect login_status("office") == 401
  })
}
