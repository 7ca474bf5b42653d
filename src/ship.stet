// A ship and its posts. Only this module can change one, and each change has to keep the claims
// below the type.
import server/store
import ./names { Name }
import ./post { Post }
import ./refusal { Refusal }
import ./voyage { Calls }

pub const max_posts = 100

pub type Beds = Int where 1 <= it <= 100_000

// The positions of two posts whose holders mustn't leave together.
pub data Pair { first: Size, second: Size }

pub type Ship {
  pub readonly name: Name,
  pub readonly beds: Beds,
  pub readonly posts: List<Post>,
  pub readonly captain_post: Size,
  pub readonly pairs: List<Pair>,
  pub readonly calls: Calls = [],
  pub readonly is_in_port: Bool = false,  // It's at the first of `calls`.
}
  claim @captain_post < @posts.size
  claim if @is_in_port { @calls.size > 0 }
  claim every pair in @pairs { is_pair_of(@posts.size, pair) }
  // **One post each.** Nobody is in two of the ship's posts.
  // allow(slow-guard): there are at most `max_posts` of them.
  claim are_all_different_people(@posts)
  // **Enough beds.** The people aboard never outnumber the beds.
  claim @posts.size <= @beds

pub Ship is store.Row

spec fn is_pair_of(post_count: Int, pair: Pair) -> Bool {
  pair.first < post_count and pair.second < post_count and pair.first != pair.second
}

spec fn are_all_different_people(posts: [Post]) -> Bool {
  every i in 0..posts.size {
    every j in 0..posts.size {
      if i != j { posts[i].holder.seafarer != posts[j].holder.seafarer }
    }
  }
}

pub fn Ship.new(
  name: Name,
  beds: Beds,
  posts: List<Post>,
  captain_post: Size,
  pairs: List<Pair>,
) -> Ship {
  require captain_post < posts.size <= max_posts
  require pairs.all(pair => max(pair.first, pair.second) < posts.size and pair.first != pair.second)

  if posts.size > beds { fail Refusal.no_bed }
  for post in posts {
    if posts.count(other => other.holder.seafarer == post.holder.seafarer) > 1 {
      fail Refusal.already_assigned
    }
  }

  Ship { name, beds, posts, captain_post, pairs }
}

// The captain is whoever is responsible for the captain's post now.
pub fn Ship.captain(self) -> Str { @posts[@captain_post].holder.seafarer }

// Everyone who's aboard or booked to join.
pub fn Ship.people(self) -> List<Text> { @posts.map(post => post.holder.seafarer) }

// Replaces all of the calls that the ship has yet to leave.
pub fn Ship.revise(edit self, calls: Calls) {
  if @is_in_port and not (calls.first() is some(first) and first.is_same_as(@calls[0])) {
    fail Refusal.still_in_port
  }

  @calls = calls
}

// The ship is where its captain says that it is, and not where the clock would put it.
pub fn Ship.arrive(edit self, call_id: Str) {
  if not (@calls.first() is some(next) and next.id == call_id) { fail Refusal.not_next_call }
  @is_in_port = true
}

pub fn Ship.depart(edit self, call_id: Str) {
  if not @is_in_port or @calls[0].id != call_id { fail Refusal.not_in_port }
  @is_in_port = false
  @calls = copy @calls[1..]
}
