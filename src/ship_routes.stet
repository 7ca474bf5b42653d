// The routes that enter ships, show them and change their limits.
import error
import json { Json }
import time { Date }
import server/http { Created, Reply, Request, Response, SignedIn, Staff }
import server/verbs { Verbs }
import ./access
import ./names { Code, Name }
import ./paging { PageWanted }
import ./post { Contract, HandoverHours, Post }
import ./refusal { Refusal }
import ./ship { Beds, max_posts, Pair, Ship }
import ./ship_changes { change_ship_as_officer }
import ./ship_view { ShipView }
import ./state { database, State }

pub fn add_routes(edit router: http.Router<Text>) {
  router.write("POST /ships", create)
  router.read("GET /ships", list)
  router.read("GET /ships/:id", show)
  router.write("DELETE /ships/:id", remove)
  router.write("PUT /ships/:id/beds", set_beds)
  router.write("PUT /ships/:id/posts/:post/handover", set_handover)
  router.write("PUT /ships/:id/contracts/:seafarer", set_contract_limit)
}

data NewPost is Json {
  post: Code,
  certificates: List<Code>,
  handover_hours: HandoverHours,
  holder: Text,
  contract_ends: Date,
} where certificates.size <= 100, "may need at most 100 certificates"

type NewPosts = List<NewPost> where 1 <= it.size <= max_posts, "must have 1 to 100 posts"
type NewPairs = List<(Code, Code)> where it.size <= 100, "may have at most 100 pairs"

data NewShip is Json {
  name: Name,
  beds: Beds,
  posts: NewPosts,
  captain_post: Code,
  protected_pairs: NewPairs,
}

fn NewShip.position(self, field: Str, code: Str) -> Size {
  error.check_field(
    field,
    @posts.find_where(each => each.post == code),
    "must name the ship's posts",
  )
}

fn NewShip.to_ship(self, state: State) -> Ship {
  var posts = List<Post>(), pairs = List<Pair>()
  for at, NewPost { post, certificates, handover_hours, holder, contract_ends } in @posts {
    error.check(@position("posts", post) == at, "Two posts have the same code.")
    error.check(state.seafarers.has(holder), "A post's holder isn't an enrolled seafarer.")
    contract = Contract { seafarer: holder, ends: contract_ends }
    posts.push(Post { code: post, certificates, handover_hours, holder: contract })
  }

  for (first, second) in @protected_pairs {
    error.check(first != second, "A protected pair is two different posts.")
    pairs.push(Pair {
      first: @position("protected_pairs", first),
      second: @position("protected_pairs", second),
    })
  }

  captain_post = @position("captain_post", @captain_post)
  Ship(@name, @beds, posts, captain_post, pairs) catch refusal { fail refusal.error() }
}

// A ship is entered with its present crew, so that no post is ever empty.
fn create(officer: Staff<Text>, request: Request, new: NewShip) -> Response {
  database.write(request, officer, (state, tx) => {
    (id, ship) = (tx.new_id(), new.to_ship(state))
    is_taken = ship.people().any(person => state.whereabouts(person, id) is not :ashore)
    if is_taken { fail Refusal.already_assigned.error() }
    state.ships.insert(id, ship)
    Created(ship_view.of_ship(state, id, ship, tx.now)).respond()
  })
}

// `broken` has the codes of the posts whose relief is broken.
data ListedShip is Json { id: Text, name: Text, broken: List<Code> }

fn listed(id: Str, ship: Ship) -> ListedShip {
  broken = ship.posts.filter_map(post => post.broken.map(_ => post.code))
  ListedShip { id, name: ship.name, broken }
}

data ShipPage { ships: List<ListedShip>, next: Text? }
ShipPage is Json { writes_null = true }

fn list(_: Staff<Text>, request: Request, wanted: PageWanted) -> ShipPage {
  database.read(request, state => {
    page = state.ships.all().page(wanted.from, wanted.limit, (id, ship) => listed(id, ship))
    ShipPage { ships: page.items, next: page.next }
  })
}

fn show(caller: SignedIn<Text>, request: Request, id: Str) -> ShipView {
  now = Clock.now()
  database.read(request, state => ship_view.of_ship(state, id, access.ship(state, caller, id), now))
}

// For a ship that's out of service, or was entered wrongly. Its crew are then free to join another.
fn remove(officer: Staff<Text>, request: Request, id: Str) -> Response {
  database.write(request, officer, (state, tx) => {
    ship = error.found(state.ships.get(id))
    if ship.posts.any(post => post.incoming() is not none) { fail Refusal.has_reliefs.error() }
    state.ships.remove(id)
    for person in ship.people_aboard() {
      ship_changes.send_home(edit state, person, tx.now, is_sign_off: false)
    }

    http.empty(204)
  })
}

data NewBeds is Json { beds: Beds }

fn set_beds(officer: Staff<Text>, request: Request, id: Str, new: NewBeds) -> Response {
  change_ship_as_officer(officer, request, id, (ship, roster, now) => {
    ship.set_beds(new.beds, roster, now)
  })
}

data NewHandover is Json { handover_hours: HandoverHours }

fn set_handover(
  officer: Staff<Text>,
  request: Request,
  id: Str,
  post: Str,
  new: NewHandover,
) -> Response {
  change_ship_as_officer(officer, request, id, (ship, roster, now) => {
    ship.set_handover(ship.post_position(post), new.handover_hours, roster, now)
  })
}

data NewLimit is Json { contract_ends: Date }

fn set_contract_limit(
  officer: Staff<Text>,
  request: Request,
  id: Str,
  seafarer: Str,
  new: NewLimit,
) -> Response {
  change_ship_as_officer(officer, request, id, (ship, roster, now) => {
    ship.set_contract_limit(seafarer, new.contract_ends, roster, now)
  })
}
