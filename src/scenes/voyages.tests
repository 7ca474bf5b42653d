// Which revisions, arrivals and departures are accepted.
import json
import server/scenarios
import ../samples { call, moment }
import ../voyage { Call }
import ./helpers/service { with_server }
import ./helpers/setups { colombo, rotterdam, suez, usual_ship }
import ./helpers/ships { voyage_json }

with scenarios

test "the captain revises the voyage, whose calls have to be in order" {
  with_server(() => {
    tern = usual_ship()
    (captain, path) = (tern.master.client, "{tern.path}/voyage")
    expect tern.holder("mate").client.put(path, voyage_json([suez])).status() == 404
    expect tern.revise([suez, rotterdam]).status() == 400
    expect tern.revise([suez, call("suez", 11)]).status() == 400
    expect tern.revise([Call { ..suez, departs: moment(20, 9) }, colombo]).status() == 400
    expect captain.put(path, voyage_json([suez]).replace("T20", "T08")).status() == 400
    expect tern.revise([suez, colombo]).status() == 200
    expect captain.get(tern.path).text_at("calls.0.port") == "suez"
  })
}

test "a call allows a crew change unless it says otherwise, and its times need no milliseconds" {
  with_server(() => {
    tern = usual_ship()
    body = """
      \{"calls": [\{"id": "suez", "port": "suez",
        "arrives": "2027-03-10T08:00:00Z", "departs": "2027-03-10T20:00:00Z"}]}
      """
    expect tern.master.client.put("{tern.path}/voyage", body).status() == 200
    expect tern.office.get(tern.path).json_at("calls") == json.encode([suez])
  })
}

test "the ship arrives at each call in turn, and can't be revised out of the port that it's in" {
  with_server(() => {
    tern = usual_ship()
    (captain, ship) = (tern.master.client, tern.path)
    expect captain.post("{ship}/calls/suez/arrival", "").text_at("error") == "not_next_call"
    expect captain.post("{ship}/calls/rotterdam/departure", "").text_at("error") == "not_in_port"
    expect captain.post("{ship}/calls/rotterdam/arrival", "").json_at("is_in_port") == "true"
    expect tern.revise([suez]).text_at("error") == "still_in_port"
    expect captain.post("{ship}/calls/rotterdam/departure", "").text_at("calls.0.id") == "suez"
  })
}

test "a ship that left a call ahead of its times can be given calls before those times" {
  with_server(() => {
    tern = usual_ship()
    _ = tern.set_voyage([colombo])
    for step in ["arrival", "departure"] { expect tern.record("calls/colombo/{step}") == "ok" }
    expect tern.revise([suez]).status() == 200
  })
}
