// These tests run the real server on a simulated network, disk and clock.
import json
import server/scenarios { Reply, TestClient, anonymous, as_user, kill, start }

with scenarios

fn with_server(scene: fn()) {
  settings = ["OFFICER_NAME=office", "OFFICER_PASSWORD=office password"]
  scenarios.run(main, settings: settings, scene)
}

fn log_in(name: Str) -> TestClient {
  as_user(name)
    .with_login(anonymous().post("/login", "name={name}&password={name}+password", :form))
}

// Everyone holds the same certificate, and may use the same ports.
const papers = """
  "tour_days": 90,
  "certificates": \{"deck": "2030-01-01"},
  "ports": ["rotterdam", "suez", "colombo", "singapore"]
  """

fn enroll(office: TestClient, name: Str) -> Reply {
  office.post("/seafarers", "\{\"login\": \"{name}\", \"name\": \"{name}\", {papers}}")
}

fn join(name: Str, invitation: Str) -> Reply {
  body = json.object().put("invitation", invitation).put("password", "{name} password").finish()
  anonymous().post("/join", body)
}

test "an enrolled seafarer chooses a password, once, even after a crash" {
  with_server(() => {
    invitation = enroll(log_in("office"), "ann").text_at("invitation")
    kill()
    start([])
    expect join("ann", invitation).status() == 204
    expect join("ann", invitation).status() == 403
    expect enroll(log_in("ann"), "bo").status() == 403
  })
}

test "a login can't be enrolled twice, and trying doesn't spoil the invitation" {
  with_server(() => {
    office = log_in("office")
    invitation = enroll(office, "ann").text_at("invitation")
    expect enroll(office, "ann").status() == 409
    expect enroll(office, "office").status() == 409
    expect join("ann", invitation).status() == 204
  })
}

data Sailor { id: Text, client: TestClient }

fn sailor(office: TestClient, name: Str) -> Sailor {
  enrolled = enroll(office, name)
  expect join(name, enrolled.text_at("invitation")).status() == 204
  Sailor { id: enrolled.text_at("id"), client: log_in(name) }
}

test "a new invitation replaces a forgotten password" {
  with_server(() => {
    office = log_in("office")
    ann = sailor(office, "ann")
    invitation = office.post("/seafarers/{ann.id}/invitation", "").text_at("invitation")
    expect ann.client.get("/seafarers/{ann.id}").status() == 401
    expect join("ann", invitation).status() == 204
    expect log_in("ann").get("/seafarers/{ann.id}").status() == 200
  })
}

test "a seafarer gives their own readiness, and nobody else's" {
  with_server(() => {
    office = log_in("office")
    (ann, bo) = (sailor(office, "ann"), sailor(office, "bo"))
    path = "/seafarers/{ann.id}/readiness"
    expect ann.client.put(path, `{"from":"2027-03-05"}`).status() == 200
    expect ann.client.put(path, `{"from":"2027-03-05","until":"2027-03-04"}`).status() == 400
    expect bo.client.put(path, `{"from":"2027-04-01"}`).status() == 404
    expect bo.client.get("/seafarers/{ann.id}").status() == 404
    expect office.get("/seafarers").text_at("seafarers.0.readiness.from") == "2027-03-05"
    expect ann.client.delete(path).json_at("readiness") == "null"
  })
}

test "only a crewing officer changes papers, and those that aren't sent stay" {
  with_server(() => {
    office = log_in("office")
    ann = sailor(office, "ann")
    path = "/seafarers/{ann.id}"
    expect ann.client.patch(path, `{"tour_days":30}`).status() == 403
    expect office.patch(path, `{"ports":["Suez"]}`).status() == 400
    expect office.patch(path, `{"certificates":{"Deck":"2030-01-01"}}`).status() == 400
    expect office.patch(path, `{"ports":["suez"]}`).status() == 200
    expect ann.client.get(path).json_at("ports") == `["suez"]`
    expect ann.client.get(path).int_at("tour_days") == 90
  })
}
