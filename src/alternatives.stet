// Finds the ways in which one post could be relieved, beside the reliefs that are booked already.
// These are only proposals. `Ship.book` decides.
import time { Date }
import ./obstacles
import ./post { Post, Relief }
import ./relief_times
import ./roster { Person, Whereabouts }
import ./seafarer { Seafarer }
import ./ship { Ship }
import ./voyage { visit_of }

// `can_join_at` has an item for each call. It's the same for every post, so it's only worked out
// once.
pub data Candidate {
  id: Text,
  seafarer: read Seafarer,
  whereabouts: Whereabouts,
  can_join_at: List<Bool>,
  available: Moment,
}

// `candidate` is a position in `Search.pool`.
pub data Option { candidate: Size, joins: Size?, leaves: Size }

pub type Search {
  pub readonly ship: read Ship,
  pub readonly pool: List<Candidate>,
  pub readonly visits: List<Size>,  // The one that each call is in.
  now: Moment,
}

// `people` has the ship's own people, and everyone who's free to join it.
pub fn Search.new(ship: Ship, people: [Person], now: Moment) -> Search {
  voyage = ship.voyage()
  var pool = people.map((Person { id, seafarer, whereabouts }) => {
    can_join_at = List.filled_by(ship.calls.size, joins => {
      starts = relief_times.soonest_start(ship.calls[joins], seafarer, now)
      obstacles.joining_obstacle(voyage, joins, starts, seafarer) is none
    })

    available = seafarer.available_from(now)
    Candidate { id, seafarer, whereabouts, can_join_at, available }
  })

  // Whoever has been ready longest comes first.
  pool.sort_by(candidate => candidate.seafarer.readiness?.from else last_date)
  visits = List.filled_by(ship.calls.size, call => visit_of(ship.calls, call))
  Search { ship, pool, visits, now }
}

const last_date = Date { year: 9999, month: 12, day: 31 }

// How many options to look for.
data Breadth {
  joining_calls: Int,
  candidates: Int,      // for each joining call
  leaving_visits: Int,  // for each of those candidates
  ignores_beds: Bool = false,
}

// The last three calls at which a replacement can join, latest first, with up to three people for
// each. The holder leaves as soon as they can after that. If the replacement is aboard already,
// it's the last three calls at which the holder can leave.
pub fn Search.last_workable(self, at: Size, qualified: [Qualified]) -> List<Relief> {
  post = @post_ending_by(at, @ship.posts[at].holder.ends)
  options = if post.successor is not none {
    @ways_to_leave(at, post).last_items(3).reversed()
  } else {
    @ways_to_join(at, post, @booked_first(at, qualified), Breadth {
      joining_calls: 3,
      candidates: 3,
      leaving_visits: 1,
    })
  }

  options.map(option => @relief(at, option))
}

// The relief that would send the holder home on the earliest day, if their contract were extended
// for it. Among equals, it leaves at the earliest call, and then joins at the latest.
pub fn Search.soonest_if_extended(self, at: Size, qualified: [Qualified]) -> Relief? {
  var post = @post_ending_by(at, last_date)
  breadth = Breadth { joining_calls: @ship.calls.size, candidates: 1, leaving_visits: 1 }
  options = if post.successor is not none {
    @ways_to_leave(at, post)
  } else {
    @ways_to_join(at, post, @promptest_first(qualified), breadth)
  }

  soonest = try options.min_by(option => {
    (@leaving_date(at, option), option.leaves, -(option.joins else 0))
  })

  joins = soonest.joins else return @relief(at, soonest)

  // Someone who has been ready longer may start later, and still hand over by the same day.
  post.holder.ends = @leaving_date(at, soonest)
  @relief(at, @ways_to_join_at(post, qualified, joins, [soonest.leaves], breadth)[0])
}

// The post as if its holder's limit were that day, or the last that leaves them rested for their
// next tour, if that's sooner.
fn Search.post_ending_by(self, at: Size, limit: Date) -> Post {
  var post = copy @ship.posts[at]
  post.holder.ends = limit
  holder = @pool[@position(post.holder.seafarer)]
  if holder.whereabouts is :booked_elsewhere(next_starts) {
    post.holder.ends = min(limit, time.date(next_starts - 24h * (holder.seafarer.rest_days + 1)))
  }

  post
}

fn Search.leaving_date(self, at: Size, option: Option) -> Date {
  relief_times.leaving_date(@ship.posts[at], @relief(at, option).starts, @ship.calls[option.leaves])
}

// The options for one of several posts that are planned together, best first. There are enough
// that the others can't take them all: each of them takes one person, and each partner one visit.
// Beds are left to the caller, since its plan may free some.
pub fn Search.options_among(self, at: Size, posts: [Size]) -> List<Option> {
  // Only a holder whose relief is booked can have a next tour. So this one has no rest to be home
  // in time for, and the post needs no `post_ending_by`.
  require @ship.posts[at].relief is none

  post = @ship.posts[at]
  if post.successor is not none { return @ways_to_leave(at, post) }
  breadth = Breadth {
    joining_calls: @ship.calls.size,
    candidates: posts.size + 1,
    leaving_visits: @ship.partners(at).count(partner => posts.has(partner)) + 1,
    ignores_beds: true,
  }

  qualified = @qualified(at)
  preferred = @ways_to_join(at, post, @booked_first(at, qualified), breadth)
  promptest = @promptest_first(qualified)
  if promptest == qualified { return preferred }

  // Those who are preferred may still be resting when the ship comes in, and so keep a bed for more
  // calls than someone else would. It's the promptest that are sure to have a plan if there is one,
  // as `ways_to_join_at` explains.
  Set.of(preferred + @ways_to_join(at, post, promptest, breadth)).keys().sorted_by(option => {
    Option { candidate, joins, leaves } = option
    (-(joins else 0), not @was_booked(at, candidate), candidate, leaves)
  })
}

pub fn Search.relief(self, at: Size, option: Option) -> Relief {
  Candidate { id, seafarer, .. } = @pool[option.candidate]
  relief_times.soonest(
    @ship.posts[at],
    @ship.calls,
    id,
    seafarer,
    option.joins,
    option.leaves,
    @now,
  )
}

fn Search.position(self, id: Str) -> Size {
  @pool.find_where(candidate => candidate.id == id) else panic("the pool has the ship's people")
}

// Every call at which the holder can leave a handover that's under way, soonest first.
fn Search.ways_to_leave(self, at: Size, post: Post) -> List<Option> {
  successor = post.successor else return []
  candidate = @position(successor.contract.seafarer)
  holder = @pool[@position(post.holder.seafarer)].seafarer
  replacement = @pool[candidate].seafarer
  var full_at = 0
  while full_at < @ship.calls.size and @ship.has_bed_for(at, full_at) { full_at += 1 }

  @leaving_calls(at, post)
    .filter(leaves => leaves < full_at)
    .map(leaves => Option { candidate, joins: none, leaves })
    .filter(option => {
      relief = @relief(at, option)
      obstacles.obstacle(relief, post, @ship.voyage(), holder, replacement, :by_own_times) is none
    })
}

// The calls that aren't over, and suit the holder and any protected pair, whoever the replacement
// is.
fn Search.leaving_calls(self, at: Size, post: Post) -> List<Size> {
  holder = @pool[@position(post.holder.seafarer)].seafarer
  var found = List<Size>()
  for leaves, call in @ship.calls {
    if @ship.voyage().is_over(leaves, @now) { continue }
    is_suitable = obstacles.leaving_obstacle(call, holder) is none
    if is_suitable and not @ship.partner_leaves_in_visit(at, leaves) { found.push(leaves) }
  }

  found
}

// `certified_until` is the day number on which the first of the post's certificates ends.
pub data Qualified { candidate: Size, certified_until: Int }

// Who could come for that post. It reads everyone's certificates, so a post's searches share it.
pub fn Search.qualified(self, at: Size) -> List<Qualified> {
  post = @ship.posts[at]
  taken = Set.of(@ship.people().filter(id => post.incoming() != id))
  var found = List<Qualified>()
  for candidate, Candidate { id, seafarer, can_join_at, .. } in @pool {
    if taken.has(id) or not can_join_at.has(true) { continue }
    certified_until = seafarer.certified_until(post.certificates) else continue
    found.push(Qualified { candidate, certified_until })
  }

  found
}

// Whoever was booked for the post has made their arrangements, so they're offered first.
fn Search.booked_first(self, at: Size, qualified: [Qualified]) -> List<Qualified> {
  qualified.sorted_by(each => not @was_booked(at, each.candidate))
}

fn Search.was_booked(self, at: Size, candidate: Size) -> Bool {
  post = @ship.posts[at]
  id = @pool[candidate].id
  post.relief?.replacement == id or post.broken?.replacement == id
}

// At every call, nobody could start a handover sooner than those who come before them.
fn Search.promptest_first(self, qualified: [Qualified]) -> List<Qualified> {
  qualified.sorted_by(each => @pool[each.candidate].available)
}

// Latest joining call first, and then the shortest overlap.
fn Search.ways_to_join(
  self,
  at: Size,
  post: Post,
  qualified: [Qualified],
  breadth: Breadth,
) -> List<Option> {
  (calls, suitable) = (@ship.calls, @leaving_calls(at, post))
  var options = List<Option>(), calls_found = 0

  // The first call, from `joins` on, at which there's no bed for a replacement.
  var full_at = calls.size
  for joins in reverse 0..calls.size {
    if calls_found == breadth.joining_calls { break }
    if not @ship.has_bed_for(at, joins) and not breadth.ignores_beds { full_at = joins }

    // Leave out what wouldn't work even for the promptest replacement, before trying thousands.
    promptest = max(calls[joins].arrives, @now)
    exits = suitable.filter(leaves => {
      joins <= leaves < full_at
        and obstacles.timing_obstacle(post, promptest, calls[leaves], Int.max_value()) is none
    })

    found = @ways_to_join_at(post, qualified, joins, exits, breadth)
    if not found.is_empty() { calls_found += 1 }
    options.append(found)
  }

  options
}

// The options of the first few candidates for one joining call, at the calls in `exits`.
//
// With one leaving visit, as for alternatives, those are simply the first for whom an exit works.
// A plan needs more, since a partner may take the only visit that a short tour lasts until. So
// someone is only passed over once `breadth.candidates` others, who came before them, can each stay
// as long as they could.
//
// That loses no plan if `qualified` has the promptest first. The other posts take one person each,
// so one of those others is still free. They start no later and stay long enough, so they can let
// the holder go in the same visit or an earlier free one, and need no bed that the plan didn't use.
fn Search.ways_to_join_at(
  self,
  post: Post,
  qualified: [Qualified],
  joins: Size,
  exits: [Size],
  breadth: Breadth,
) -> List<Option> {
  last_visit = @visits[exits.last() else return []]

  // For each visit, how many of those who were kept can wait for it. The counts never rise from one
  // visit to the next, so once the last has enough, they all have.
  var can_wait = List.filled(last_visit + 1, 0), options = List<Option>()

  // Someone whose contract ends by this day number is skipped without trying the exits. At first
  // that's anyone who'd be gone before the first of them.
  var too_soon: Int = time.date(@ship.calls[exits[0]].arrives).day_number() - 1
  for each in qualified {
    if can_wait[last_visit] == breadth.candidates { break }
    Candidate { seafarer, can_join_at, .. } = @pool[each.candidate]
    if not can_join_at[joins] { continue }
    starts = relief_times.soonest_start(@ship.calls[joins], seafarer, @now)
    last_day = relief_times.last_day_of_contract(post, starts, seafarer)
    if last_day <= too_soon or last_day > each.certified_until { continue }

    workable = @workable_exits(post, starts, last_day, exits, breadth.leaving_visits)
    latest = workable.last() else continue

    // The last visit that they can wait for. If they have more visits than the partners can take,
    // one of those is always free. Leaving there only frees the bed sooner, so they count for all.
    reach = if workable.size == breadth.leaving_visits { last_visit } else { @visits[latest] }
    if can_wait[reach] >= breadth.candidates {
      // They aren't needed. Nor is anyone after them whose contract ends no later, who starts no
      // sooner either, and so has no exit that they lack.
      too_soon = last_day
      continue
    }

    for visit in @visits[joins]..=reach { can_wait[visit] += 1 }
    for leaves in workable {
      options.push(Option { candidate: each.candidate, joins, leaves })
    }
  }

  options
}

// The first few of `exits` at which the holder could leave, given when the handover starts and the
// replacement's contract ends. Each is in another visit, since a later call of the same one would
// only take a bed for longer.
fn Search.workable_exits(
  self,
  post: Post,
  starts: Moment,
  last_day: Int,
  exits: [Size],
  wanted: Int,
) -> List<Size> {
  var found = List<Size>()
  for leaves in exits {
    if found.last() is some(earlier) and @visits[earlier] == @visits[leaves] { continue }
    match obstacles.timing_obstacle(post, starts, @ship.calls[leaves], last_day) {
      none => found.push(leaves)
      some(:handover_too_short) => {}
      some(_) => break  // A contract has ended, so every later call is too late as well.
    }

    if found.size == wanted { break }
  }

  found
}
