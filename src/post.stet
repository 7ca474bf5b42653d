// A post that has to be filled at all times, and who fills it.
import time { Date }
import ./names { Code }

pub type HandoverHours = Int where 1 <= it <= 8760

// `ends` is the contract limit: the last day, in UTC, that the seafarer may spend aboard.
pub data Contract { seafarer: Text, ends: Date }

// A replacement who has come aboard, and isn't responsible yet.
pub data Successor { contract: Contract, since: Moment }

// `joins` and `leaves` are positions in the ship's calls.
pub data Relief {
  replacement: Text,
  joins: Size?,  // It's none once the replacement is aboard.
  leaves: Size,
  starts: Moment,  // When the handover begins.
}

pub data Post {
  code: Code,
  certificates: List<Code>,  // A replacement needs all of these.
  handover_hours: HandoverHours,
  holder: Contract,  // The one person who's responsible.
  successor: Successor? = none,
}

pub fn Post.handover(self) -> Duration { 1h * @handover_hours }
