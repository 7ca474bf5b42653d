// What a ship's reliefs are judged by, apart from the ship itself.
import ./seafarer { Seafarers }

pub data Roster { seafarers: Seafarers }
