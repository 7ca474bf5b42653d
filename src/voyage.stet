// A ship's port calls.
import json { Json }
import ./names { Code }

// The captain chooses the id, and keeps it through revisions. It's how a relief follows its call.
pub data Call is Json {
  id: Code,
  port: Code,
  arrives: Moment,
  departs: Moment,
  allows_crew_change: Bool = true,
} where arrives < departs, "must arrive before it departs"

// Another port under the same id is another call, since nobody has arranged to travel there.
pub fn Call.is_same_as(self, other: Call) -> Bool { @id == other.id and @port == other.port }

// The calls that a ship has yet to leave.
pub type Calls = List<Call>
  where is_voyage(it), "must be at most 100 calls, in order, that don't overlap or share an id"

fn is_voyage(calls: [Call]) -> Bool {
  calls.size <= 100
    and Set.of(calls.map(call => call.id)).size == calls.size
    and every i in 1..calls.size { calls[i - 1].departs < calls[i].arrives }
}
