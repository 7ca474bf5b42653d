// A post that has to be filled at all times, and who fills it.
import time { Date }
import ./names { Code }

pub type HandoverHours = Int where 1 <= it <= 8760

// `ends` is the contract limit: the last day, in UTC, that the seafarer may spend aboard.
pub data Contract { seafarer: Text, ends: Date }

pub data Post {
  code: Code,
  certificates: List<Code>,  // A replacement needs all of these.
  handover_hours: HandoverHours,
  holder: Contract,  // The one person who's responsible.
}
