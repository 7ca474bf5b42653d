// These tests run the real server on a simulated network, disk and clock.
import json
import server/scenarios { Reply, TestClient, anonymous, as_user, kill, start }

with scenarios

fn with_server(scene: fn()) {
  settings = ["OFFICER_NAME=office", "OFFICER_PASSWORD=office password"]
  scenarios.run(main, settings: settings, scene)
}

fn log_in(name: Str) -> TestClient {
  as_user(name)
    .with_login(anonymous().post("/login", "name={name}&password={name}+password", :form))
}

// Everyone holds the same certificate, and may use the same ports.
const papers = """
  "tour_days": 90,
  "certificates": \{"deck": "2030-01-01"},
  "ports": ["rotterdam", "suez", "colombo", "singapore"]
  """

fn enroll(office: TestClient, name: Str) -> Reply {
  office.post("/seafarers", "\{\"login\": \"{name}\", \"name\": \"{name}\", {papers}}")
}

fn join(name: Str, invitation: Str) -> Reply {
  body = json.object().put("invitation", invitation).put("password", "{name} password").finish()
  anonymous().post("/join", body)
}

test "an enrolled seafarer chooses a password, once, even after a crash" {
  with_server(() => {
    invitation = enroll(log_in("office"), "ann").text_at("invitation")
    kill()
    start([])
    expect join("ann", invitation).status() == 204
    expect join("ann", invitation).status() == 403
    expect enroll(log_in("ann"), "bo").status() == 403
  })
}

test "a login can't be enrolled twice, and trying doesn't spoil the invitation" {
  with_server(() => {
    office = log_in("office")
    invitation = enroll(office, "ann").text_at("invitation")
    expect enroll(office, "ann").status() == 409
    expect enroll(office, "office").status() == 409
    expect join("ann", invitation).status() == 204
  })
}
