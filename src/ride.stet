// One party's ride: what they were promised, and when the van is planned to carry them.
import server/store
import ./clock { Minute }
import ./roads { Place }
import ./service { Room, Train }

// How long a party takes to get on or off.
pub fn stop_minutes(party: Room) -> Minute {
  if party.wheelchairs > 0 { 5 } else { 2 }
}

// How long a party needs between the van and a train.
pub fn transfer_minutes(party: Room) -> Minute {
  if party.wheelchairs > 0 { 10 } else { 5 }
}

// A ride takes the party to a train, or meets them off one.
pub type Connection = catches(Train) | meets(Train)

pub fn Connection.train(self) -> read Train {
  match self {
    :catches(train) | :meets(train) => train
  }
}

// This is fixed when the ride is booked. A ride lasts from when the party starts to get on until
// they're off the van, which is also when they've arrived.
pub data Promise {
  pickup_from: Minute,
  pickup_until: Minute,
  arrive_by: Minute,
  longest_ride: Size,
}

// A booking has an outbound ride. An errand also has a return, which is at first a fallback, and
// may be swapped for an earlier or a later one.
pub type Leg = outbound | fallback | earlier_return | later_return

pub data Ride {
  booking: Text,
  passenger: Text,
  from: Place,
  to: Place,
  party: Room,
  promise: Promise,
  connection: Connection? = none,
  leg: Leg = :outbound,
}

// A promise leaves time for the party that booked to change trains. If they've since come to need a
// wheelchair, the train may set tighter limits than the promise does.
pub fn Ride.earliest_pickup(self) -> Int {
  some(:meets(train)) = @connection else return @promise.pickup_from
  max(@promise.pickup_from, train.arrives.minute + transfer_minutes(@party))
}

pub fn Ride.latest_arrival(self) -> Int {
  some(:catches(train)) = @connection else return @promise.arrive_by
  min(@promise.arrive_by, train.departs.minute - transfer_minutes(@party))
}

// The van leaves its previous stop at `sets_off`, and the party starts to get on or off at `at`.
pub data Visit { sets_off: Minute, at: Minute }

// A ride with its planned times. Later bookings may move those, but only within the promise.
pub type Trip { pub readonly ride: Ride, pub readonly pickup: Visit, pub readonly dropoff: Visit }
  claim @pickup.at < @dropoff.at
  // The pickup is in the promised window.
  claim @ride.promise.pickup_from <= @pickup.at <= @ride.promise.pickup_until
  // The party is off the van by the promised time.
  claim @dropoff.at + stop_minutes(@ride.party) <= @ride.promise.arrive_by
  // The ride is no longer than its limit.
  claim @dropoff.at + stop_minutes(@ride.party) - @pickup.at <= @ride.promise.longest_ride
  // The party is at the right station, with time to walk to or from their train.
  claim if @ride.connection is some(:catches(train)) {
    @ride.to == train.station
      and @dropoff.at + stop_minutes(@ride.party) + transfer_minutes(@ride.party)
        <= train.departs.minute
  }
  claim if @ride.connection is some(:meets(train)) {
    @ride.from == train.station
      and train.arrives.minute + transfer_minutes(@ride.party) <= @pickup.at
  }

pub Trip is store.Row
Trip is Equal

// Returns none if these times would break the ride's promise or its connection.
pub fn Trip.of(ride: Ride, pickup: Visit, dropoff: Visit) -> Trip? {
  claim if result is some(trip) {
    trip.ride == ride and trip.pickup == pickup and trip.dropoff == dropoff
  }

  promise = ride.promise
  arrival = dropoff.at + stop_minutes(ride.party)
  if dropoff.at <= pickup.at { return none }
  if pickup.at < promise.pickup_from or pickup.at > promise.pickup_until { return none }
  if arrival > promise.arrive_by or arrival > pickup.at + promise.longest_ride { return none }

  transfer = transfer_minutes(ride.party)
  connects = match ride.connection {
    some(:catches(train)) => ride.to == train.station and arrival + transfer <= train.departs.minute
    some(:meets(train)) =>
      ride.from == train.station and pickup.at - transfer >= train.arrives.minute
    none => true
  }

  if connects { Trip { ride, pickup, dropoff } } else { none }
}

pub fn Trip.arrival(self) -> Minute { @dropoff.at + stop_minutes(@ride.party) }

pub fn Trip.latest_dropoff(self) -> Minute {
  min(@ride.latest_arrival(), @pickup.at + @ride.promise.longest_ride) - stop_minutes(@ride.party)
}

// A party has its room from when it starts to get on until it's off.
pub fn Trip.is_aboard(self, minute: Int) -> Bool { @pickup.at <= minute < @arrival() }
