// Every reason for which a change to a ship is refused, or a relief breaks. A case's name is its
// code in the API.
import error

pub table Refusal                 | message: Literal {
  already_assigned                | "That seafarer is already aboard a ship, or booked to join one."
  no_bed                          | "There would be more people aboard than beds."
  not_next_call                   | "That isn't the first call of the voyage."
  not_in_port                     | "The ship isn't in that port."
  still_in_port                   | "The ship is in port, so that call has to stay first in the voyage."
  no_such_call                    | "The voyage has no such call."
  leaves_before_joining           | "The holder can't leave before the replacement joins."
  call_is_over                    | "The ship is due to have left that port already."
  no_crew_change                  | "The crew can't be changed at that call."
  holder_not_permitted            | "The holder may not leave at that port."
  replacement_not_permitted       | "The replacement may not use that port."
  not_ready                       | "The replacement isn't ready on that day."
  not_certified                   | "The replacement's certificates don't cover the post for their whole contract."
  handover_too_short              | "The handover wouldn't be over before the ship sails."
  past_contract_limit             | "The holder would be aboard past their contract limit."
  replacement_past_contract_limit | "The replacement's contract would end before they took over."
  handover_under_way              | "A replacement is already aboard for that post."
  replacement_not_aboard          | "The replacement isn't aboard."
  protected_pair                  | "The other officer of a protected pair leaves in that visit to the port."
  no_such_post                    | "The ship has no such post."
  no_such_seafarer                | "There's no such seafarer."
  not_aboard                      | "That seafarer isn't aboard this ship."
  not_booked_here                 | "That isn't booked for the port that the ship is in."
  handover_not_over               | "The handover hasn't lasted long enough yet."
  has_reliefs                     | "The ship has reliefs that are booked, or handovers under way."
  plan_outdated                   | "The ship or its people changed while the plan was being made. Ask again."
  call_dropped                    | "A call that the relief needed is no longer in the voyage."
  missed                          | "The ship sailed before the relief was made."
  not_rested                      | "The replacement's rest ashore wouldn't be over."
  not_relieved                    | "The replacement is aboard another ship, and hasn't been relieved there."
  has_next_tour                   | "The holder has a next tour, and wouldn't be home and rested for it."
}

pub fn Refusal.error(self) -> error.Error {
  if self is :no_such_post { return error.not_found() }
  error.conflict("{@message}", code: "{self}")
}
