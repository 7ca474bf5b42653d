// Starts the real server on a simulated network, disk and clock, and reads its replies.
import json
import server/scenarios { anonymous, as_user, checkpoint, move_clock, Reply, start, TestClient }
import ../../main
import ../../samples { moment }

pub fn with_server(scene: fn()) {
  settings = ["OFFICER_NAME=office", "OFFICER_PASSWORD=office password"]
  scenarios.run(main.main, settings: settings, scene)
}

// Restarts the server with settings that add one officer and remove another.
pub fn restart(added: Str, removed: Str) {
  start(["OFFICER_NAME={added}", "OFFICER_PASSWORD={added} password", "REMOVE_OFFICER={removed}"])
}

pub fn log_in(name: Str) -> TestClient {
  as_user(name)
    .with_login(anonymous().post("/login", "name={name}&password={name}+password", :form))
}

pub fn login_status(name: Str) -> Int {
  anonymous().post("/login", "name={name}&password={name}+password", :form).status()
}

pub fn set_clock_to(at: Moment) { move_clock(at - Moment.from_ms(checkpoint().at)) }

pub fn set_clock(day: Int, hour: Int) { set_clock_to(moment(day, hour)) }

// Returns "ok", or why the request was refused.
pub fn verdict(reply: Reply) -> Text {
  if reply.status() == 200 { "ok" } else { reply.text_at("error") }
}

// A relief in a reply, as "replacement joins leaves".
pub fn relief_at(reply: Reply, path: Str) -> Text {
  ["replacement.name", "joins.id", "leaves.id"]
    .map(field => reply.text_at("{path}.{field}"))
    .join(" ")
}

// A report's `overdue` list that has just that post.
pub fn only(post: Str, reason: Str) -> Text {
  "[{json.object().put("post", post).put("reason", reason).finish()}]"
}
