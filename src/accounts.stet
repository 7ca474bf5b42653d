// Logging in and out. Nobody signs up by themselves: a crewing officer invites each seafarer.
import json { Json }
import server/account
import server/http { Anyone, NoLimit, Request, Response, SignedIn }
import server/members
import server/password_reset
import server/verbs { Verbs }
import ./state { database }

pub fn add_routes(edit router: http.Router<Text>) {
  router.write("POST /logout", log_out)

  // These hash a password, so they get a longer time limit. The library limits their rate itself.
  router.with(members.slow, group => {
    group.write("POST /join", join)
    group.write("POST /login", log_in)
  })
}

data Joining is Json { invitation: Text, password: account.Password }

fn join(_: Anyone<NoLimit>, request: Request, joining: Joining) -> Response {
  password_reset.finish(
    request,
    joining.invitation,
    joining.password,
    database,
    (_, _) => http.empty(204),
  )
}

fn log_in(_: Anyone<NoLimit>, request: Request) -> Response {
  members.log_in_by_name(request, database)
}

fn log_out(caller: SignedIn<Text>, request: Request) -> Response {
  members.log_out(request, caller, database)
}
