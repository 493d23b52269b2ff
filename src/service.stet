// What the village offers on one day.
import json { Json }
import ./clock { ClockTime }
import ./roads { Place }

pub type Count = Int where 0 <= it <= 50

// The room that a van has, or that a party needs. Someone in a wheelchair doesn't take a seat.
pub data Room is Json { seats: Count = 0, wheelchairs: Count = 0 }
  where seats + wheelchairs > 0, "must have a seat or a wheelchair"

// The van leaves its depot no earlier than `starts`, and is back by `ends`.
pub data Service is Json { starts: ClockTime, ends: ClockTime, depot: Place, van: Room }
  where starts.minute < ends.minute, "must start before it ends"
