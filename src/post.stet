// A post that has to be filled at all times, and who fills it.
import time { Date }
import ./names { Code }
import ./refusal { Refusal }
import ./voyage { Call }

pub type HandoverHours = Int where 1 <= it <= 8760

// `ends` is the contract limit: the last day, in UTC, that the seafarer may spend aboard.
pub data Contract { seafarer: Text, ends: Date }

// A replacement who has come aboard, and isn't responsible yet.
pub data Successor { contract: Contract, since: Moment }

// `joins` and `leaves` are positions in the ship's calls.
pub data Relief {
  replacement: Text,
  joins: Size?,  // It's none once the replacement is aboard.
  leaves: Size,
  starts: Moment,  // When the handover begins.
}

// The overlap takes in the whole of the calls at which it begins and ends.
pub fn Relief.overlaps_at(self, call: Int) -> Bool { (@joins else 0) <= call <= @leaves }

// A relief that was booked and can no longer be made, with its calls as they were then.
pub data BrokenRelief { replacement: Text, joins: Call?, leaves: Call, reason: Refusal }

pub data Post {
  code: Code,
  certificates: List<Code>,  // A replacement needs all of these.
  handover_hours: HandoverHours,
  holder: Contract,  // The one person who's responsible.
  successor: Successor? = none,
  relief: Relief? = none,
  broken: BrokenRelief? = none,     // It stays until the relief is booked again or canceled.
  was_relieved_here: Bool = false,  // A holder went home from the call that the ship is still at.

  // A holder went home at the last call that the ship left, or earlier in the same visit.
  was_relieved_last_visit: Bool = false,
}

pub fn Post.handover(self) -> Duration {
  claim result.seconds() == @handover_hours * 3600

  1h * @handover_hours
}

// Whoever is aboard to take the post over, or is booked to.
pub fn Post.incoming(self) -> Text? {
  if @successor is some(successor) { successor.contract.seafarer } else { @relief?.replacement }
}

pub fn Post.concerns(self, id: Str) -> Bool {
  @holder.seafarer == id or @incoming() == id or @broken?.replacement == id
}

// Whether the post takes a second bed at the call in that position.
pub fn Post.needs_spare_bed(self, call: Int) -> Bool {
  if @relief is some(relief) { relief.overlaps_at(call) } else { @successor is not none }
}

// Whether a holder has gone home in the visit that the ship's first call is in. `continues_visit`
// says whether that's still the visit of the last call that it left.
pub fn Post.was_relieved_this_visit(self, continues_visit: Bool) -> Bool {
  @was_relieved_here or (continues_visit and @was_relieved_last_visit)
}

// Turns the post's relief, if it has one, into a report that it's broken.
pub fn Post.released(self, calls: [Call], reason: Refusal) -> Post {
  relief = @relief else return self
  joins = relief.joins.map(at => calls[at])
  broken = BrokenRelief {
    replacement: relief.replacement,
    joins,
    leaves: calls[relief.leaves],
    reason,
  }

  Post { ..self, relief: none, broken }
}
