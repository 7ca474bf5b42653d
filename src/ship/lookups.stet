// Questions about a ship's people, beds and visits, and which posts are the most urgent.
part of ship

// The captain is whoever is responsible for the captain's post now.
pub fn Ship.captain(self) -> Str { @posts[@captain_post].holder.seafarer }

pub fn Ship.voyage(self) -> Voyage { Voyage { calls: @calls, is_in_port: @is_in_port } }

pub fn Ship.post_held_by(self, id: Str) -> Size? {
  @posts.find_where(post => post.holder.seafarer == id)
}

// Everyone who's aboard or booked to join.
pub fn Ship.people(self) -> List<Text> {
  claim every id: Text {
    result.has(id) == any post in @posts { post.holder.seafarer == id or newcomer(post) == id }
  }

  @posts.map(post => post.holder.seafarer) + @posts.filter_map(post => post.incoming())
}

pub fn Ship.post_position(self, code: Str) -> Size {
  @posts.find_where(post => post.code == code) else fail Refusal.no_such_post
}

pub fn Ship.call_position(self, id: Str) -> Size {
  @calls.find_where(call => call.id == id) else fail Refusal.no_such_call
}

pub fn Ship.people_aboard(self) -> List<Text> {
  claim every id: Text {
    result.has(id) == any post in @posts {
      post.holder.seafarer == id or post.successor?.contract.seafarer == id
    }
  }

  @posts.map(post => post.holder.seafarer)
    + @posts.filter_map(post => post.successor?.contract.seafarer)
}

// Those who are booked, and haven't signed on yet.
pub fn Ship.people_joining(self) -> List<Text> {
  claim every id: Text {
    result.has(id) == any post in @posts { post.successor is none and newcomer(post) == id }
  }

  @posts.filter_map(post => if post.successor is none { post.relief?.replacement } else { none })
}

pub fn Ship.post_to_join(self, id: Str) -> Size? {
  @posts.find_where(post => post.successor is none and post.relief?.replacement == id)
}

// The day that the post's holder is booked to go home.
pub fn Ship.holder_leaves_on(self, at: Size) -> Date? {
  relief = try @posts[at].relief
  relief_times.leaving_date(@posts[at], relief.starts, @calls[relief.leaves])
}

// Where someone who's aboard is, as the ship of their next tour would see it.
pub fn Ship.way_home(self, id: Str) -> Whereabouts {
  at = @post_held_by(id) else return :aboard
  :leaving(@holder_leaves_on(at) else return :aboard)
}

pub fn Ship.free_beds(self, call: Int) -> Int {
  claim if call >= 0 {
    result == @beds - @posts.size - @posts.count(post => is_doubled(post, call))
  }

  @beds - @posts.size - @posts.count(post => post.needs_spare_bed(call))
}

// The positions of the posts that form a protected pair with this one.
pub fn Ship.partners(self, at: Size) -> List<Size> {
  @pairs.filter_map(pair => {
    if pair.first == at { pair.second } else if pair.second == at { pair.first } else { none }
  })
}

// Whether the first of the calls is in the same visit as the last that the ship left.
fn Ship.continues_visit(self) -> Bool {
  @last_call is some(left) and @calls.first() is some(next) and next.continues(left)
}

// Whether a holder of that post has gone home in the visit that this call is in, or is booked to.
fn Ship.loses_holder_in_visit(self, at: Size, call: Size) -> Bool {
  require at < @posts.size and call < @calls.size
  claim result == leaves_in_visit(@posts[at], call, @calls, @last_call)

  (post, visit) = (@posts[at], visit_of(@calls, call))
  (post.relief is some(relief) and visit_of(@calls, relief.leaves) == visit)
    or (visit == 0 and post.was_relieved_this_visit(@continues_visit()))
}

pub fn Ship.partner_leaves_in_visit(self, at: Size, call: Size) -> Bool {
  require call < @calls.size

  @partners(at).any(partner => @loses_holder_in_visit(partner, call))
}

// Whether a replacement for that post would have a bed at that call, counting one that it holds.
pub fn Ship.has_bed_for(self, at: Size, call: Size) -> Bool {
  @posts[at].needs_spare_bed(call) or @free_beds(call) >= 1
}

// The posts' positions, in the order in which they get a bed or a replacement that several want:
// handovers that are under way, and then the contracts that end first.
pub fn Ship.by_urgency(self) -> List<Size> {
  claim every at in 0..@posts.size { result.has(at) }
  claim every at in result { at < @posts.size }
  claim every i in 0..result.size {
    every j in i + 1..result.size { is_more_urgent(@posts, result[i], result[j]) }
  }

  positions = List.filled_by(@posts.size, at => Size(at))
  positions.sorted_by(at => (@posts[at].successor is none, @posts[at].holder.ends))
}

// The last day that the voyage tells us anything about, or today if that's later.
pub fn Ship.horizon(self, now: Moment) -> Date {
  time.date(max(now, @calls.last()?.departs else now))
}

// The posts that have no relief booked and need one, most urgent first.
pub fn Ship.wanting_relief(self, due_by: Date) -> List<Size> {
  // **Nobody is overlooked.** Reports and plans start from this list.
  claim every at in 0..@posts.size {
    post = @posts[at]
    result.has(at)
      == (post.relief is none
        and (post.broken is not none or post.successor is not none or post.holder.ends <= due_by))
  }

  claim every i in 1..result.size { is_more_urgent(@posts, result[i - 1], result[i]) }

  @by_urgency().filter(at => {
    post = @posts[at]
    is_due = post.holder.ends <= due_by or post.broken is not none or post.successor is not none
    is_due and post.relief is none
  })
}
