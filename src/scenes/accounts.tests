// Invitations, passwords and logging in.
import server/scenarios { kill, start }
import ./helpers/people { enroll, join, sailor }
import ./helpers/service { log_in, with_server }

with scenarios

test "an enrolled seafarer chooses a password, once, even after a crash" {
  with_server(() => {
    invitation = enroll(log_in("office"), "ann").text_at("invitation")
    kill()
    start([])
    expect join("ann", invitation).status() == 204
    expect join("ann", invitation).status() == 403
    expect enroll(log_in("ann"), "bo").status() == 403
  })
}

test "a login can't be enrolled twice, and trying doesn't spoil the invitation" {
  with_server(() => {
    office = log_in("office")
    invitation = enroll(office, "ann").text_at("invitation")
    expect enroll(office, "ann").status() == 409
    expect enroll(office, "office").status() == 409
    expect join("ann", invitation).status() == 204
  })
}

test "a new invitation replaces a forgotten password" {
  with_server(() => {
    office = log_in("office")
    ann = sailor(office, "ann")
    invitation = office.post("/seafarers/{ann.id}/invitation", "").text_at("invitation")
    expect ann.client.get("/seafarers/{ann.id}").status() == 401
    expect join("ann", invitation).status() == 204
    expect log_in("ann").get("/seafarers/{ann.id}").status() == 200
  })
}

test "logging out ends just that session, even after a restart" {
  with_server(() => {
    (first, second) = (log_in("office"), log_in("office"))
    expect second.post("/logout", "").status() == 204
    expect second.get("/ships").status() == 401 and first.get("/ships").status() == 200
    kill()
    start([])
    expect second.get("/ships").status() == 401 and first.get("/ships").status() == 200
  })
}
