// A post that has to be filled at all times, and who fills it.
import time { Date }
import ./names { Code }

pub type HandoverHours = Int where 1 <= it <= 8760

// `ends` is the contract limit: the last day, in UTC, that the seafarer may spend aboard.
pub data Contract { seafarer: Text, ends: Date }

// A replacement who has come aboard, and isn't responsible yet.
pub data Successor { contract: Contract, since: Moment }

// `joins` and `leaves` are positions in the ship's calls.
pub data Relief {
  replacement: Text,
  joins: Size?,  // It's none once the replacement is aboard.
  leaves: Size,
  starts: Moment,  // When the handover begins.
}

// The overlap takes in the whole of the calls at which it begins and ends.
pub fn Relief.overlaps_at(self, call: Int) -> Bool { (@joins else 0) <= call <= @leaves }

pub data Post {
  code: Code,
  certificates: List<Code>,  // A replacement needs all of these.
  handover_hours: HandoverHours,
  holder: Contract,  // The one person who's responsible.
  successor: Successor? = none,
  relief: Relief? = none,
}

pub fn Post.handover(self) -> Duration { 1h * @handover_hours }

// Whoever is aboard to take the post over, or is booked to.
pub fn Post.incoming(self) -> Text? {
  if @successor is some(successor) { successor.contract.seafarer } else { @relief?.replacement }
}

// Whether the post takes a second bed at the call in that position.
pub fn Post.needs_spare_bed(self, call: Int) -> Bool {
  if @relief is some(relief) { relief.overlaps_at(call) } else { @successor is not none }
}

pub fn Post.loses_holder_at(self, call: Int) -> Bool { @relief?.leaves == call }
