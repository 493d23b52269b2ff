// A small village for the tests.
//
//     river --6-- hall --5-- clinic --7-- station
//                  |           |
//                 10           8
//                  |           |
//                 hill --4-- bridge
import random
import ./clock { ClockTime, Minute }
import ./day { Day }
import ./planner
import ./ride { Promise, Ride }
import ./roads { Road, RoadMap }
import ./service { Room, Service, Train }

pub fn village_map() -> RoadMap {
  RoadMap.of([
    Road { from: "river", to: "hall", minutes: 6 },
    Road { from: "hall", to: "clinic", minutes: 5 },
    Road { from: "clinic", to: "station", minutes: 7 },
    Road { from: "hall", to: "hill", minutes: 10 },
    Road { from: "hill", to: "bridge", minutes: 4 },
    Road { from: "bridge", to: "clinic", minutes: 8 },
  ])
}

pub fn time_at(text: Str) -> ClockTime { ClockTime.read(text) else panic("that's a time") }

pub fn at(text: Str) -> Minute { time_at(text).minute }

pub const day_before = -600

pub const walker = Room { seats: 1 }
pub const wheelchair = Room { wheelchairs: 1 }

pub fn morning_train() -> Train {
  Train { name: "local", station: "station", arrives: time_at("09:58"), departs: time_at("10:00") }
}

pub fn second_train() -> Train {
  Train { name: "rapid", station: "station", arrives: time_at("10:48"), departs: time_at("10:50") }
}

pub fn usual_service() -> Service {
  van = Room { seats: 3, wheelchairs: 1 }
  Service {
    starts: time_at("08:00"),
    ends: time_at("18:00"),
    depot: "hall",
    van,
    trains: [morning_train(), second_train()],
  }
}

// A ride with a window of 15 minutes, which may take 40.
pub fn sample_ride(
  name: Str,
  from: Str,
  to: Str,
  pickup_from: Minute,
  party: Room = walker,
) -> Ride {
  promise = Promise {
    pickup_from,
    pickup_until: pickup_from + 15,
    arrive_by: pickup_from + 50,
    longest_ride: 40,
  }

  Ride { booking: name, passenger: name, from, to, party, promise }
}

// The usual day, with these rides added in turn.
pub fn day_with(rides: [Ride]) -> Day {
  var day = Day(usual_service())
  for ride in rides {
    day = planner.add(day, village_map(), day_before, ride) else panic("it fits")
  }

  day
}

// The village, with each road up to 3 minutes quicker or slower.
pub fn random_map(edit rng: random.Rng) -> RoadMap {
  RoadMap.of(village_map().roads
    .map(road => Road { ..road, minutes: road.minutes + rng.below(7) - 3 }))
}

// A morning's service, from about 08:00 until between 10:00 and 12:30.
pub fn random_service(edit rng: random.Rng) -> Service {
  Service {
    starts: ClockTime { minute: 460 + rng.below(40) },
    ends: ClockTime { minute: 600 + rng.below(150) },
    depot: village_map().places()[rng.below(6)],
    van: Room { seats: 1 + rng.below(4), wheelchairs: rng.below(3) },
    trains: [morning_train(), second_train()],
  }
}
