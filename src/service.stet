// What the village offers on one day.
import json { Json }
import ./clock { ClockTime }
import ./roads { Place }

pub type Count = Int where 0 <= it <= 50

// The room that a van has, or that a party needs. Someone in a wheelchair doesn't take a seat.
pub data Room is Json { seats: Count = 0, wheelchairs: Count = 0 }
  where seats + wheelchairs > 0, "must have a seat or a wheelchair"

pub type TrainName = Text
  where not it.is_blank() and it.char_count() <= 60, "must have 1 to 60 characters"

// One train's call at a station.
pub data Train is Json { name: TrainName, station: Place, arrives: ClockTime, departs: ClockTime }
  where arrives.minute <= departs.minute, "can't depart before it arrives"

// The van leaves its depot no earlier than `starts`, and is back by `ends`.
pub data Service is Json {
  starts: ClockTime,
  ends: ClockTime,
  depot: Place,
  van: Room,
  trains: List<Train> = [],
} where starts.minute < ends.minute, "must start before it ends"
