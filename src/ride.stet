// One party's ride: what they were promised, and when the van is planned to carry them.
import server/store
import ./clock { Minute }
import ./roads { Place }
import ./service { Room }

// How long a party takes to get on or off.
pub fn stop_minutes(party: Room) -> Minute {
  if party.wheelchairs > 0 { 5 } else { 2 }
}

// This is fixed when the ride is booked. A ride lasts from when the party starts to get on until
// they're off the van, which is also when they've arrived.
pub data Promise {
  pickup_from: Minute,
  pickup_until: Minute,
  arrive_by: Minute,
  longest_ride: Size,
}

pub data Ride {
  booking: Text,
  passenger: Text,
  from: Place,
  to: Place,
  party: Room,
  promise: Promise,
}

// The van leaves its previous stop at `sets_off`, and the party starts to get on or off at `at`.
pub data Visit { sets_off: Minute, at: Minute }

// A ride with its planned times. Later bookings may move those, but only within the promise.
pub type Trip { pub readonly ride: Ride, pub readonly pickup: Visit, pub readonly dropoff: Visit }
  claim @pickup.at < @dropoff.at
  // The pickup is in the promised window.
  claim @ride.promise.pickup_from <= @pickup.at <= @ride.promise.pickup_until
  // The party is off the van by the promised time.
  claim @dropoff.at + stop_minutes(@ride.party) <= @ride.promise.arrive_by
  // The ride is no longer than its limit.
  claim @dropoff.at + stop_minutes(@ride.party) - @pickup.at <= @ride.promise.longest_ride

pub Trip is store.Row
Trip is Equal

// Returns none if these times would break the ride's promise.
pub fn Trip.of(ride: Ride, pickup: Visit, dropoff: Visit) -> Trip? {
  claim if result is some(trip) {
    trip.ride == ride and trip.pickup == pickup and trip.dropoff == dropoff
  }

  promise = ride.promise
  arrival = dropoff.at + stop_minutes(ride.party)
  if dropoff.at <= pickup.at { return none }
  if pickup.at < promise.pickup_from or pickup.at > promise.pickup_until { return none }
  if arrival > promise.arrive_by or arrival > pickup.at + promise.longest_ride { return none }
  Trip { ride, pickup, dropoff }
}

pub fn Trip.arrival(self) -> Minute { @dropoff.at + stop_minutes(@ride.party) }

pub fn Trip.latest_dropoff(self) -> Minute {
  promise = @ride.promise
  min(promise.arrive_by, @pickup.at + promise.longest_ride) - stop_minutes(@ride.party)
}

// A party has its room from when it starts to get on until it's off.
pub fn Trip.is_aboard(self, minute: Int) -> Bool { @pickup.at <= minute < @arrival() }
