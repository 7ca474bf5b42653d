// A slow model of visits and sign-offs, which shares no code with the ship's own.
import ../../ship { Ship }
import ../../voyage { Call }

// All that has happened to a ship, of which the ship itself only keeps a little. A call's number is
// its position in `left` followed by the ship's calls.
pub data Logbook {
  left: List<Call> = [],
  sign_offs: List<(Size, Int)> = [],  // Each is a post's position and a call's number.
}

pub fn Logbook.record(edit self, before: Ship, after: Ship) {
  if before.is_in_port and not after.is_in_port { @left.push(before.calls[0]) }
  for at, post in after.posts {
    if post.holder.seafarer != before.posts[at].holder.seafarer {
      @sign_offs.push((at, @left.size))
    }
  }
}

// Numbers the visits, and returns the one that each call is in.
pub fn Logbook.visits(self, ship: Ship) -> List<Int> {
  calls = @left + ship.calls
  var visits = List<Int>(), visit = 0
  for number, call in calls {
    if number > 0 {
      earlier = calls[number - 1]
      if call.port != earlier.port or call.arrives - earlier.departs >= 24h { visit += 1 }
    }

    visits.push(visit)
  }

  visits
}

// The visits in which that post's holders have gone home, or are booked to.
pub fn Logbook.leavings(self, ship: Ship, at: Size) -> Set<Int> {
  visits = @visits(ship)
  var found = Set.of(@sign_offs.filter(each => each.0 == at).map(each => visits[each.1]))
  if ship.posts[at].relief is some(relief) { _ = found.add(visits[@left.size + relief.leaves]) }
  found
}

// Whether a partner of that post has gone home in the visit that the ship's call is in.
pub fn Logbook.has_partner_gone(self, ship: Ship, at: Size, call: Size) -> Bool {
  visits = @visits(ship)
  @sign_offs.any(((post, number)) => {
    ship.partners(at).has(post) and visits[number] == visits[@left.size + call]
  })
}
