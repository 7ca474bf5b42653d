// A ship's port calls.
import json { Json }
import ./names { Code }
import ./ship_rules { is_one_visit }

// The captain chooses the id, and keeps it through revisions. It's how a relief follows its call.
pub data Call is Json {
  id: Code,
  port: Code,
  arrives: Moment,
  departs: Moment,
  allows_crew_change: Bool = true,
} where arrives < departs, "must arrive before it departs"

// Another port under the same id is another call, since nobody has arranged to travel there.
pub fn Call.is_same_as(self, other: Call) -> Bool { @id == other.id and @port == other.port }

// Whether this call is in the same visit to a port as the one just before it.
pub fn Call.continues(self, earlier: Call) -> Bool {
  @port == earlier.port and @arrives - earlier.departs < 24h
}

// The visit that the call at that position is in, as the position of its first call.
pub fn visit_of(calls: [Call], call: Size) -> Size {
  require call < calls.size
  claim result <= call and is_one_visit(calls, result, call)
  claim result == 0 or not is_one_visit(calls, result - 1, result)

  var first = call
  while first > 0 and calls[first].continues(calls[first - 1]) { first -= 1 }
  first
}

// The calls that a ship has yet to leave, and whether it's in the first of them.
pub data Voyage { calls: [Call], is_in_port: Bool }

// Whether it's too late at that moment for the call at that position. The one that the ship is in
// isn't over, even if it was due to be.
pub fn Voyage.is_over(self, call: Size, at: Moment) -> Bool {
  require call < @calls.size

  is_here = @is_in_port and call == 0
  at > @calls[call].departs and not is_here
}

// The calls that a ship has yet to leave.
pub type Calls = List<Call>
  where is_voyage(it), "must be at most 100 calls, in order, that don't overlap or share an id"

fn is_voyage(calls: [Call]) -> Bool {
  calls.size <= 100
    and Set.of(calls.map(call => call.id)).size == calls.size
    and every i in 1..calls.size { calls[i - 1].departs < calls[i].arrives }
}
