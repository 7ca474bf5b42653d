// Opens a ship that an earlier release saved.
part of ship

// A ship as it was saved when a pair only had to leave at different calls.
type ShipV1 {
  name: Name,
  beds: Beds,
  posts: List<Post>,
  captain_post: Size,
  pairs: List<Pair>,
  calls: Calls = [],
  is_in_port: Bool = false,
}
  claim @captain_post < @posts.size
  claim if @is_in_port { @calls.size > 0 }
  // allow(slow-guard): there are at most `max_posts` of them.
  claim are_all_different_people(@posts)
  // allow(slow-guard): there are at most 100 posts and 100 calls.
  claim has_enough_beds(@posts, @calls.size, @beds)
  claim are_pairs_apart_here(@posts, @pairs)
  claim are_all_timely(@posts, @calls, is_in_port: false)

pub ShipV1 is store.Row

// Gives each relief its room again, most urgent first, as a revision does. A handover that breaks
// keeps its bed, so more than the pair's relief may break.
fn ShipV1.by_visit(self) -> Ship {
  claim never panics
  claim differ_only_in_reliefs(@posts, result.posts) and loses_no_relief(@posts, result.posts)

  ShipV1 { name, beds, posts, captain_post, pairs, calls, is_in_port } = self
  var ship = Ship { name, beds, posts, captain_post, pairs: [], calls, is_in_port }
  released = ship.release_reliefs(:protected_pair)
  ship.pairs = pairs
  for at in released {
    invariant identical(ship.calls, calls) and differ_only_in_reliefs(posts, ship.posts)
    invariant loses_no_relief(posts, ship.posts)

    relief = posts[at].relief else continue
    ship.reserve(at, relief) catch reason {
      ship.posts[at].broken = posts[at].released(calls, reason).broken
    }
  }

  ship
}
