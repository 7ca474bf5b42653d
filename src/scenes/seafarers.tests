// Seafarers' papers and readiness, and who may change them.
import server/scenarios
import ./helpers/people { papers, sailor }
import ./helpers/service { log_in, with_server }

with scenarios

test "a seafarer gives their own readiness, and nobody else's" {
  with_server(() => {
    office = log_in("office")
    (ann, bo) = (sailor(office, "ann"), sailor(office, "bo"))
    ann.give_readiness("2027-03-05")
    expect ann.send_readiness(ann.client, "2027-03-05", until: "2027-03-04").status() == 400
    expect ann.send_readiness(bo.client, "2027-04-01").status() == 404
    expect bo.client.get("/seafarers/{ann.id}").status() == 404
    expect office.get("/seafarers").text_at("seafarers.0.readiness.from") == "2027-03-05"
    expect ann.client.delete("/seafarers/{ann.id}/readiness").json_at("readiness") == "null"
  })
}

test "only a crewing officer changes papers, and those that aren't sent stay" {
  with_server(() => {
    office = log_in("office")
    ann = sailor(office, "ann")
    path = "/seafarers/{ann.id}"
    expect ann.client.patch(path, `{"tour_days":30}`).status() == 403
    expect office.patch(path, `{"ports":["Suez"]}`).status() == 400
    expect office.patch(path, `{"certificates":{"Deck":"2030-01-01"}}`).status() == 400
    expect office.patch(path, `{"ports":["suez"]}`).status() == 200
    expect ann.client.get(path).json_at("ports") == `["suez"]`
    expect ann.client.get(path).int_at("tour_days") == 90
    changed = office.patch(path, `{"name":"Ann Lee","tour_days":30}`)
    expect changed.text_at("name") == "Ann Lee" and changed.int_at("tour_days") == 30
    expect changed.json_at("ports") == `["suez"]`
  })
}

test "a crewing officer gives a seafarer from 0 to 365 days of rest, and none by default" {
  with_server(() => {
    office = log_in("office")
    ann = sailor(office, "ann")
    path = "/seafarers/{ann.id}"
    expect ann.client.get(path).int_at("rest_days") == 0
    expect ann.client.get(path).json_at("signed_off_on") == "null"
    expect ann.client.patch(path, `{"rest_days":30}`).status() == 403
    for days in ["-1", "366", "null"] {
      expect office.patch(path, "\{\"rest_days\": {days}}").status() == 400
    }

    expect office.patch(path, `{"rest_days":365}`).int_at("rest_days") == 365
    expect office.patch(path, `{"tour_days":30}`).int_at("rest_days") == 365

    bo = "\{\"login\": \"bo\", \"name\": \"bo\", \"rest_days\": 45, {papers}}"
    expect office.post("/seafarers", bo.replace("45", "366")).status() == 400
    id = office.post("/seafarers", bo).text_at("id")
    expect office.get("/seafarers/{id}").int_at("rest_days") == 45
  })
}
