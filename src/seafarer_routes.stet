// The routes for seafarers' records.
import error
import json { Json }
import server/auth
import server/http { Created, Reply, Request, Response, Staff }
import server/members
import server/password_reset
import server/verbs { Verbs }
import ./names { Name }
import ./seafarer { Certificates, Ports, Seafarer, TourDays }
import ./state { database }

pub fn add_routes(edit router: http.Router<Text>) { router.write("POST /seafarers", enroll) }

data NewSeafarer is Json {
  login: Text,
  name: Name,
  tour_days: TourDays,
  certificates: Certificates,
  ports: Ports,
}

data Enrolled is Json { id: Text }

// The reply's invitation lets the seafarer choose a password. They can be booked without one.
fn enroll(officer: Staff<Text>, request: Request, new: NewSeafarer) -> Response {
  NewSeafarer { login, name, tour_days, certificates, ports } = new
  invitation = auth.new_token()
  response = database.write(request, officer, (state, tx) => {
    permission = members.as_staff(officer)
    account = password_reset.invite_by_hand(edit tx, login, invitation, permission, database)

    // The library lets someone who hasn't joined yet be invited again, under the same id.
    if state.seafarers.has(account.id) { fail error.conflict(code: "taken") }
    state.seafarers.insert(account.id, Seafarer { name, tour_days, certificates, ports })
    Created(Enrolled { id: account.id }).respond()
  })

  response.with_token("invitation", invitation)
}
