// What a passenger is told of their bookings.
part of booking_routes

data Bookings is Json { bookings: List<BookingView> }

data ReadyReply is Json { found_earlier: Bool, found_later: Bool, booking: BookingView }

// `moved` is the day with their new return, if they got one.
fn ready_reply(date: Date, day: Day, moved: Day?, id: Str) -> ReadyReply {
  found = moved?.return_of(id)?.ride.leg
  ReadyReply {
    found_earlier: found == :earlier_return,
    found_later: found == :later_return,
    booking: booking_view(date, moved else day, id),
  }
}

data BookingView {
  id: Text,
  date: Date,
  passenger: Text,
  party: Room,
  ride: RideView,
  back: RideView?,
}

BookingView is Json { back as "return" }

fn booking_view(date: Date, day: Day, id: Str) -> BookingView {
  // It shows the booking that was named, with the return that it has now.
  claim result.id == id
  claim day.outbound_of(id) is some(out) and result.ride.tells_of(out)
  claim if day.return_of(id) is some(back) { result.back is some(view) and view.tells_of(back) }

  trip = day.outbound_of(id) else panic("the booking is on this day")
  BookingView.of(date, trip, day.return_of(id))
}

// This isn't given the day, so it can't show anything of the other passengers.
fn BookingView.of(date: Date, out: Trip, back: Trip?) -> BookingView {
  proved require if back is some(trip) { trip.ride.booking == out.ride.booking }
  claim (result.id, result.date) == (out.ride.booking, date)
  claim (result.passenger, result.party) == (out.ride.passenger, out.ride.party)
  claim result.ride.tells_of(out)
  claim if back is some(trip) {
    result.back is some(view) and view.tells_of(trip)
  } else {
    result.back is none
  }

  BookingView {
    id: out.ride.booking,
    date,
    passenger: out.ride.passenger,
    party: out.ride.party,
    ride: ride_view(out),
    back: back.map(ride_view),
  }
}

// The expected times may move, and the others are promised.
data RideView is Json {
  kind: Leg,
  from: Text,
  to: Text,
  pickup_from: ClockTime,
  pickup_until: ClockTime,
  arrive_by: ClockTime,
  longest_ride_minutes: Int,
  train: Train?,
  expected_pickup: ClockTime,
  expected_arrival: ClockTime,
}

// Whether what the passenger is told is the promise that the plan is held to.
spec fn RideView.tells_of(self, trip: Trip) -> Bool {
  promise = trip.ride.promise
  (@kind, @from, @to) == (trip.ride.leg, trip.ride.from, trip.ride.to)
    and (@pickup_from.minute, @pickup_until.minute) == (promise.pickup_from, promise.pickup_until)
    and (@arrive_by.minute, @longest_ride_minutes) == (promise.arrive_by, promise.longest_ride)
    and @expected_pickup.minute == trip.pickup.at
    and @expected_arrival.minute == trip.arrival()
}

fn ride_view(trip: Trip) -> RideView {
  promise = trip.ride.promise
  RideView {
    kind: trip.ride.leg,
    from: trip.ride.from,
    to: trip.ride.to,
    pickup_from: ClockTime { minute: promise.pickup_from },
    pickup_until: ClockTime { minute: promise.pickup_until },
    arrive_by: ClockTime { minute: promise.arrive_by },
    longest_ride_minutes: promise.longest_ride,
    train: trip.ride.connection.map(connection => copy connection.train()),
    expected_pickup: ClockTime { minute: trip.pickup.at },
    expected_arrival: ClockTime { minute: trip.arrival() },
  }
}
