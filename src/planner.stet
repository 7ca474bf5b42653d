// Pairs the departures that are due with replacements. It leaves alone what's booked already.
//
// Posts are added in order of urgency, each at its latest call. If one has no room, those that were
// added before it are moved to other calls or other people, as few of them as possible. None of
// them is ever left out to make room.
import time { Date }
import ./alternatives { Option, Search }
import ./post { Relief }
import ./refusal { Refusal }
import ./roster { Person, Roster }
import ./ship { Ship }

// `at` is the position of a post.
pub data Pairing { at: Size, relief: Relief }

pub data Plan {
  made_for: Ship,
  pairings: List<Pairing> = [],
  unbooked: List<Size> = [],   // Posts for which there's no room beside the more urgent ones.
  undecided: List<Size> = [],  // Posts for which the search ran out of steps.
}

// How many options may be tried while making room for one post. In general that takes exponential
// time.
pub const usual_steps = 200_000

// Fails if the ship has changed since, or a relief no longer suits its people.
pub fn Plan.book(self, edit ship: Ship, roster: Roster, now: Moment) {
  // A relief that's booked already is never moved.
  claim ship.posts.size == (old ship).posts.size and every at in 0..ship.posts.size {
    if (old ship).posts[at].relief is some(booked) { ship.posts[at].relief == booked }
  }

  // Even a change that leaves every relief workable may have put other calls in their positions.
  if ship != @made_for { fail Refusal.plan_outdated }
  for Pairing { at, relief } in @pairings {
    if ship.posts[at].relief is not none { panic("a plan has one relief for a post that had none") }
    ship.book(at, relief.replacement, relief.joins, relief.leaves, roster, now)
  }
}

pub fn plan(
  ship: Ship,
  people: [Person],
  due_by: Date,
  now: Moment,
  steps: Int = usual_steps,
) -> Plan {
  (search, posts) = (Search(ship, people, now), ship.wanting_relief(due_by))

  // The beds of the handovers that are under way are shared out again. Those posts come first.
  freed_beds = posts.count(at => ship.posts[at].successor is not none)
  var options = List.filled(ship.posts.size, List<Option>())
  for at in posts { options[at] = search.options_among(at, posts) }

  var result = Plan { made_for: ship }
  var board = Board {
    options,
    visits: search.visits,
    partners: List.filled_by(ship.posts.size, at => ship.partners(at)),
    free_beds: List.filled_by(ship.calls.size, call => ship.free_beds(call) + freed_beds),
    chosen: List.filled(ship.posts.size, none),
    is_pinned: List.filled(ship.posts.size, false),
  }

  for at in posts {
    match board.add(at, steps) {
      :placed => continue
      :no_room => result.unbooked.push(at)
      :out_of_steps => result.undecided.push(at)
    }

    // With no call to leave at, the holder keeps their bed for the whole voyage.
    if ship.posts[at].successor is not none {
      for edit free in board.free_beds { free -= 1 }
    }
  }

  for at in posts {
    option = board.chosen[at] else continue
    result.pairings.push(Pairing { at, relief: search.relief(at, option) })
  }

  result
}

// The choices so far, which never clash. Each list but `visits` and `free_beds` has an item for
// each post.
type Board {
  options: read List<List<Option>>,
  partners: List<List<Size>>,
  visits: List<Size>,    // of each call
  free_beds: List<Int>,  // at each call
  chosen: List<Option?>,
  is_pinned: List<Bool>,  // It was placed earlier in this attempt, so it isn't moved again.
  steps_left: Int = 0,
  wants_more_moves: Bool = false,
}

type Outcome = placed | no_room | out_of_steps

fn Board.add(edit self, at: Size, steps: Int) -> Outcome {
  // A post that fits without moving any other is always found.
  @steps_left = @options[at].size + steps
  var moves = 0
  loop {
    @wants_more_moves = false
    if @place([at], moves) { return :placed }
    if @steps_left < 0 { return :out_of_steps }
    if not @wants_more_moves { return :no_room }
    moves += 1
  }
}

// Places all of the waiting posts, by moving at most that many others, or else changes nothing.
// allow(may-not-terminate): each call pins a post or uses up a move, and a ship has few posts.
fn Board.place(edit self, waiting: [Size], moves: Int) -> Bool {
  at = waiting.last() else return true
  for index in 0..@options[at].size {
    if @steps_left < 0 { break }
    if @try_option(at, @options[at][index], waiting[..waiting.size - 1], moves) { return true }
  }

  false
}

fn Board.try_option(edit self, at: Size, option: Option, waiting: [Size], moves: Int) -> Bool {
  @steps_left -= 1
  if @steps_left < 0 { return false }
  rivals = @rivals(at, option) else {
    @choose(at, option)
    @is_pinned[at] = true
    is_placed = @place(waiting, moves)
    @is_pinned[at] = false
    if not is_placed { _ = @withdraw(at) }
    return is_placed
  }

  for rival in rivals {
    if @is_pinned[rival] { continue }
    if moves == 0 {
      @wants_more_moves = true
      break
    }

    theirs = @withdraw(rival)
    if @try_option(at, option, waiting + [rival], moves - 1) { return true }
    @choose(rival, theirs)
  }

  false
}

// Returns posts of which one has to move before this option fits, or none if it fits now.
fn Board.rivals(self, at: Size, option: Option) -> List<Size>? {
  if @chosen.find_where(each => each?.candidate == option.candidate) is some(rival) {
    return [rival]
  }

  for partner in @partners[at] {
    theirs = @chosen[partner] else continue
    if @visits[theirs.leaves] == @visits[option.leaves] { return [partner] }
  }

  for call in (option.joins else 0)..=option.leaves {
    if @free_beds[call] == 0 { return @posts_with_a_bed_at(call) }
  }

  none
}

fn Board.posts_with_a_bed_at(self, call: Size) -> List<Size> {
  var found = List<Size>()
  for at, each in @chosen {
    if each is some(option) and (option.joins else 0) <= call <= option.leaves { found.push(at) }
  }

  found
}

fn Board.choose(edit self, at: Size, option: Option) {
  @chosen[at] = option
  @add_beds(option, -1)
}

fn Board.withdraw(edit self, at: Size) -> Option {
  option = @chosen[at].take() else panic("only a post that's placed is withdrawn")
  @add_beds(option, 1)
  option
}

fn Board.add_beds(edit self, option: Option, count: Int) {
  for call in (option.joins else 0)..=option.leaves { @free_beds[call] += count }
}
