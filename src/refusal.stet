// Every reason for which a change to a ship is refused. A case's name is its code in the API.
import error

pub table Refusal  | message: Literal {
  already_assigned | "That seafarer is already aboard a ship, or booked to join one."
  no_bed           | "There would be more people aboard than beds."
  not_next_call    | "That isn't the first call of the voyage."
  not_in_port      | "The ship isn't in that port."
  still_in_port    | "The ship is in port, so that call has to stay first in the voyage."
}

pub fn Refusal.error(self) -> error.Error { error.conflict("{@message}", code: "{self}") }
