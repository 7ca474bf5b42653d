// The routes for seafarers' records.
import error
import json { Json }
import time { Date }
import server/auth
import server/http { Created, Reply, Request, Response, SignedIn, Staff }
import server/members
import server/password_reset
import server/verbs { Verbs }
import ./access
import ./names { Name }
import ./paging { PageWanted }
import ./seafarer { Certificates, Ports, Readiness, RestDays, Seafarer, TourDays }
import ./ship_changes
import ./ship_view { PostView }
import ./state { database, State }

pub fn add_routes(edit router: http.Router<Text>) {
  router.write("POST /seafarers", enroll)
  router.read("GET /seafarers", list)
  router.read("GET /seafarers/:id", show)
  router.read("GET /seafarers/:id/posts", list_posts)
  router.write("PATCH /seafarers/:id", change_papers)
  router.write("PUT /seafarers/:id/readiness", give_readiness)
  router.write("DELETE /seafarers/:id/readiness", withdraw_readiness)
  router.write("POST /seafarers/:id/invitation", invite_again)
}

data NewSeafarer is Json {
  login: Text,
  name: Name,
  tour_days: TourDays,
  rest_days: RestDays = 0,
  certificates: Certificates,
  ports: Ports,
}

data Enrolled is Json { id: Text }

// The reply's invitation lets the seafarer choose a password. They can be booked without one.
fn enroll(officer: Staff<Text>, request: Request, new: NewSeafarer) -> Response {
  NewSeafarer { login, name, tour_days, rest_days, certificates, ports } = new
  invitation = auth.new_token()
  response = database.write(request, officer, (state, tx) => {
    permission = members.as_staff(officer)
    account = password_reset.invite_by_hand(edit tx, login, invitation, permission, database)

    // The library lets someone who hasn't joined yet be invited again, under the same id.
    if state.seafarers.has(account.id) { fail error.conflict(code: "taken") }
    state.seafarers.insert(account.id, Seafarer {
      name,
      tour_days,
      rest_days,
      certificates,
      ports: Frozen.of(ports),
    })

    Created(Enrolled { id: account.id }).respond()
  })

  response.with_token("invitation", invitation)
}

// For an invitation that has run out, or a forgotten password, which stops working.
fn invite_again(officer: Staff<Text>, request: Request, id: Str) -> Response {
  invitation = auth.new_token()
  response = database.write(request, officer, (state, tx) => {
    if not state.seafarers.has(id) { fail error.not_found() }
    account = tx.members.get(id) else panic("every seafarer has an account")
    permission = members.as_staff(officer)
    members.set_password(edit tx, id, members.no_password(), permission, database)
    _ = password_reset.invite_by_hand(edit tx, account.name, invitation, permission, database)
    Created(Enrolled { id }).respond()
  })

  response.with_token("invitation", invitation)
}

data SeafarerView {
  id: Text,
  name: Text,
  tour_days: Int,
  rest_days: Int,
  certificates: Certificates,
  ports: Ports,
  readiness: Readiness?,
  signed_off_on: Date?,
}

SeafarerView is Json { writes_null = true }

fn view(id: Str, seafarer: Seafarer) -> SeafarerView {
  Seafarer { name, tour_days, rest_days, certificates, ports, readiness, signed_off_on } = seafarer
  SeafarerView { id, name, tour_days, rest_days, certificates, ports, readiness, signed_off_on }
}

data SeafarerPage { seafarers: List<SeafarerView>, next: Text? }
SeafarerPage is Json { writes_null = true }

fn list(_: Staff<Text>, request: Request, wanted: PageWanted) -> SeafarerPage {
  database.read(request, state => {
    page = state.seafarers.all().page(wanted.from, wanted.limit, (id, each) => view(id, each))
    SeafarerPage { seafarers: page.items, next: page.next }
  })
}

fn show(caller: SignedIn<Text>, request: Request, id: Str) -> SeafarerView {
  database.read(request, state => view(id, access.seafarer(state, caller, id)))
}

data OwnPost is Json { ship_id: Text, ship_name: Text, post: PostView }
data OwnPosts is Json { posts: List<OwnPost> }

// The post that they hold, the one that they're booked for, and any whose relief by them has
// broken.
fn list_posts(caller: SignedIn<Text>, request: Request, id: Str) -> OwnPosts {
  now = Clock.now()
  database.read(request, state => {
    _ = access.seafarer(state, caller, id)
    var ships = state.ships.all_with_key(it => it.released, id).to_map()
    if state.ships.find(it => it.aboard, id) is some((ship_id, ship)) { ships[ship_id] = ship }
    if state.ships.find(it => it.joining, id) is some((ship_id, ship)) { ships[ship_id] = ship }

    var posts = List<OwnPost>()
    for ship_id, ship in ships {
      for post in ship.posts {
        if not post.concerns(id) { continue }
        posts.push(OwnPost {
          ship_id,
          ship_name: ship.name,
          post: ship_view.of_post(state, ship, post, now),
        })
      }
    }

    OwnPosts { posts }
  })
}

// A field that's left out stays as it is, and one that's sent is replaced as a whole.
data PaperChanges {
  name: Name? = none,
  tour_days: TourDays? = none,
  rest_days: RestDays? = none,
  certificates: Certificates? = none,
  ports: Ports? = none,
}

PaperChanges is Json { null_is_none = false }

fn change_papers(
  officer: Staff<Text>,
  request: Request,
  id: Str,
  changes: PaperChanges,
) -> Response {
  database.write(request, officer, (state, tx) => {
    was = error.found(state.seafarers.get(id))
    changed = Seafarer {
      ..was,
      name: changes.name else was.name,
      tour_days: changes.tour_days else was.tour_days,
      rest_days: changes.rest_days else was.rest_days,
      certificates: changes.certificates else was.certificates,
      ports: changes.ports.map(ports => Frozen.of(ports)) else was.ports,
    }

    save(edit state, id, changed, tx.now)
  })
}

fn give_readiness(
  caller: SignedIn<Text>,
  request: Request,
  id: Str,
  readiness: Readiness,
) -> Response {
  set_readiness(caller, request, id, readiness)
}

fn withdraw_readiness(caller: SignedIn<Text>, request: Request, id: Str) -> Response {
  set_readiness(caller, request, id, none)
}

fn set_readiness(
  caller: SignedIn<Text>,
  request: Request,
  id: Str,
  readiness: Readiness?,
) -> Response {
  database.write(request, caller, (state, tx) => {
    changed = Seafarer { ..access.seafarer_to_change(state, tx, id), readiness }
    save(edit state, id, changed, tx.now)
  })
}

fn save(edit state: State, id: Str, seafarer: Seafarer, now: Moment) -> Response {
  ship_changes.put_record(edit state, id, seafarer, now)
  http.json_of(200, view(id, seafarer))
}
