// Turns what a passenger asks for into a promise that the van can keep.
part errand

import ./clock { Minute, minutes_per_day }
import ./day { Day, driver_notice, is_fixed }
import ./planner
import ./ride { Connection, Leg, Promise, Ride, Trip, stop_minutes, transfer_minutes }
import ./roads { Place, RoadMap }
import ./service { Room, Train }

// These are all in minutes.
const window_length = 15  // of a promised pickup window
const window_step = 5  // between the windows that are tried
const usual_detour = 20  // how much longer than a direct ride one may be, unless the passenger says
const max_shift = 60  // how far from the ideal time a pickup may be

const max_bookings_per_passenger = 8  // on one day

pub type Refusal =
  | ride_limit_too_short
  | too_late
  | already_booked
  | too_many_bookings
  | no_room
  | done_before_arrival
  | no_fallback
  | no_return
  | not_there_yet

// Both places have to be on the map.
pub data Wish {
  booking: Text,
  passenger: Text,
  from: Place,
  to: Place,
  party: Room,
  longest_ride: Size?,
}

fn Wish.shortest_ride(self, map: RoadMap) -> Size {
  drive = map.drive(@from, @to) else panic("a wish's places are on the map")
  drive + 2 * stop_minutes(@party)
}

// The claims spell out their minutes, so that they don't change along with the constants.
spec fn Wish.direct_minutes(self, map: RoadMap) -> Int {
  (map.drive(@from, @to) else 0) + if @party.wheelchairs > 0 { 10 } else { 4 }
}

// Whether this is the ride that was asked for, apart from its time.
spec fn Wish.is_met_by(self, ride: Ride, map: RoadMap) -> Bool {
  ride.booking == @booking
    and ride.passenger == @passenger
    and ride.party == @party
    and ride.from == @from
    and ride.to == @to
    and ride.promise.longest_ride == (@longest_ride else (@direct_minutes(map) + 20))
    and ride.promise.pickup_until <= ride.promise.pickup_from + 15
}

// Whether `new` has the same rides as `day`, with the same promises, and then one more.
spec fn adds_a_ride(day: Day, new: Day) -> Bool {
  new.runs_as(day)
    and new.trips.size == day.trips.size + 1
    and every i in 0..day.trips.size { new.trips[i].ride == day.trips[i].ride }
}

// Whether every other booking has just the rides and promises that it had. `State.rules` needs this
// of each change.
pub spec fn alters_only(booking: Str, day: Day, new: Day) -> Bool {
  new.runs_as(day)
    and (every ride in day.rides() { ride.booking == booking or new.rides().has(ride) })
    and (every ride in new.rides() { ride.booking == booking or day.rides().has(ride) })
}

pub type Timing = arrive_by(Minute) | by_train(Connection)

// The promise itself leaves time for the train, and its window is within an hour of the ideal time.
spec fn Timing.is_met_by(self, ride: Ride, direct_minutes: Int) -> Bool {
  Promise { pickup_from, pickup_until, arrive_by, .. } = ride.promise
  walk = if ride.party.wheelchairs > 0 { 10 } else { 5 }
  match self {
    :arrive_by(deadline) => arrive_by <= deadline
      and pickup_from >= deadline - direct_minutes - 60
      and pickup_until <= deadline - direct_minutes
    :by_train(:catches(train)) => ride.connection == :catches(train)
      and arrive_by + walk <= train.departs.minute
      and pickup_from + direct_minutes + walk >= train.departs.minute - 60
      and pickup_until + direct_minutes + walk <= train.departs.minute
    :by_train(:meets(train)) => ride.connection == :meets(train)
      and pickup_from >= train.arrives.minute + walk
      and pickup_until <= train.arrives.minute + walk + 60
  }
}

// Whether the passenger's other bookings are each over before this ride, or begin after it. Until
// a ride's drop-off, it may take as long as its promise allows.
spec fn is_clear_of(ride: Ride, day: Day, now: Int) -> Bool {
  every trip in day.trips {
    if trip.ride.passenger == ride.passenger and trip.ride.booking != ride.booking {
      (trip.dropoff.at <= now and trip.arrival() <= ride.promise.pickup_from)
        or trip.ride.promise.arrive_by <= ride.promise.pickup_from
        or ride.promise.arrive_by <= trip.ride.promise.pickup_from
    }
  }
}

// Whether this asks for a train that the passenger already has a ride off, or already has one for,
// which hasn't reached its drop-off.
spec fn Timing.is_repeat_for(self, passenger: Str, day: Day, now: Int) -> Bool {
  self is :by_train(connection) and any trip in day.trips {
    trip.ride.passenger == passenger
      and trip.ride.connection == connection
      and now < trip.dropoff.at
  }
}

// Books one ride. `now` is a minute of that day. A train has to be one of the day's, and its
// station the right end of the ride.
pub fn book(day: Day, map: RoadMap, now: Int, wish: Wish, timing: Timing) -> Day {
  claim if succeeds {
    adds_a_ride(day, result)
      and wish.is_met_by(result.trips[day.trips.size].ride, map)
      and timing.is_met_by(result.trips[day.trips.size].ride, wish.direct_minutes(map))
      and result.trips[day.trips.size].ride.leg is :outbound
      and result.trips[day.trips.size].ride.promise.pickup_from >= now + 5
      and is_clear_of(result.trips[day.trips.size].ride, day, now)
  }

  claim if timing.is_repeat_for(wish.passenger, day, now) { fails :already_booked }

  book_within(day, map, now, wish, timing.search(day, wish.party, wish.shortest_ride(map)))
}

fn book_within(day: Day, map: RoadMap, now: Int, wish: Wish, take search: Search) -> Day {
  if search.connection is some(connection) and wish.has_ride_by(connection, day, now) {
    fail Refusal.already_booked
  }

  bookings =
    day.trips.count(trip => trip.ride.passenger == wish.passenger and trip.ride.leg is :outbound)
  if bookings >= max_bookings_per_passenger { fail Refusal.too_many_bookings }

  shortest = wish.shortest_ride(map)
  if wish.longest_ride is some(limit) and limit < shortest { fail Refusal.ride_limit_too_short }
  if search.closes < now + driver_notice { fail Refusal.too_late }
  search.opens = max(search.opens, now + driver_notice)

  others = wish.other_promises(day, now)
  when_free = search.free_around(search.ideal, others, shortest) else fail Refusal.already_booked
  find_ride(day, map, now, wish, when_free) else fail Refusal.no_room
}

// Gives each of a booking's rides a new party, and keeps every promise as it is.
pub fn change_party(day: Day, map: RoadMap, now: Int, booking: Str, party: Room) -> Day {
  require day.outbound_of(booking) is not none
  claim if succeeds { result.has_party_for(booking, party, day) }
  claim if succeeds { alters_only(booking, day, result) }
  claim day.outbound_of(booking) is some(out)
    and (fails :too_late) == (out.pickup.sets_off < now + 5)

  // Until then, sending the party that it has changes nothing, not even an expected time.
  claim if day.rides().all(ride => ride.booking != booking or ride.party == party) {
    fails :too_late or (succeeds and result == day)
  }

  outbound = day.outbound_of(booking) else panic("the booking is on this day")
  if is_fixed(outbound.pickup, now) { fail Refusal.too_late }
  if day.trips.all(trip => trip.ride.booking != booking or trip.ride.party == party) { return day }
  planner.change_party(day, map, now, booking, party) else fail Refusal.no_room
}

// What a passenger can cancel.
pub type Part = whole_booking | only_return

fn Part.covers(self, booking: Str, ride: Ride) -> Bool {
  ride.booking == booking and (self is :whole_booking or ride.leg is not :outbound)
}

// It's too late once the van has set off for any of those rides, so a late attempt to cancel an
// errand never leaves its outbound ride without the return.
pub fn cancel(day: Day, map: RoadMap, now: Int, booking: Str, which: Part) -> Day {
  claim if succeeds {
    result.rides() == day.rides().filter(ride => not which.covers(booking, ride))
  }

  claim if succeeds { alters_only(booking, day, result) }

  // Nothing is left of a cancelled booking, and giving up a return leaves just the outbound ride.
  claim if succeeds {
    every ride in day.rides() {
      if ride.booking == booking {
        result.rides().has(ride) == (which is :only_return and ride.leg is :outbound)
      }
    }
  }

  if day.trips.any(trip => which.covers(booking, trip.ride) and is_fixed(trip.pickup, now)) {
    fail Refusal.too_late
  }

  fewer = without(day, booking, which)
  planner.replan(fewer, day.service, map, now) else panic("leaving out stops delays nobody")
}

// The other trips keep their times, so this has to go through the planner before it's saved.
fn without(day: Day, booking: Str, which: Part) -> Day {
  claim result.runs_as(day)
  claim result.rides() == day.rides().filter(ride => not which.covers(booking, ride))

  kept = day.trips.filter(trip => not which.covers(booking, trip.ride))
  proof rides_of_filtered(day.trips, ride => not which.covers(booking, ride))
  day.with_trips(kept) else panic("fewer rides need no more room")
}

proof fn rides_of_filtered(trips: [Trip], keep: fn(Ride) -> Bool) {
  claim trips.filter(trip => keep(trip.ride)).map(trip => trip.ride)
    == trips.map(trip => trip.ride).filter(keep)

  if trips.size > 0 { rides_of_filtered(trips[..trips.size - 1], keep) }
}

// The pickup may be from `opens` to `closes`, and the nearer to `ideal` the better.
//
// The arrival that's promised is the earlier of `promised_by` and `promised_within` minutes after
// the window's end. Every plan has to keep that promise. The plan that's made now also has to have
// them off the van by `expected_by`, which isn't promised or saved.
data Search {
  opens: Int,
  closes: Int,
  ideal: Int,
  promised_by: Int,
  // This is the ride's own limit if it's none. An errand off a train may set a shorter one.
  promised_within: Size? = none,
  // An earlier return sets this, so that it gets them home sooner than the one that they hold.
  expected_by: Int = minutes_per_day,
  connection: Connection? = none,
  leg: Leg = :outbound,
}

fn Timing.search(self, day: Day, party: Room, shortest: Size) -> Search {
  match self {
    :arrive_by(deadline) => arriving_by(deadline, shortest)
    :by_train(:catches(train)) => {
      search = arriving_by(train.departs.minute - transfer_minutes(party), shortest)
      Search { ..search, connection: :catches(train) }
    }
    :by_train(:meets(train)) => {
      ideal = train.arrives.minute + transfer_minutes(party)
      deadline = day.service.ends.minute
      closes = min(ideal + max_shift, deadline - shortest)
      Search { opens: ideal, closes, ideal, promised_by: deadline, connection: :meets(train) }
    }
  }
}

fn arriving_by(deadline: Int, shortest: Size) -> Search {
  ideal = deadline - shortest
  Search { opens: max(ideal - max_shift, 0), closes: ideal, ideal, promised_by: deadline }
}

// The promises of the passenger's other bookings. A ride that has reached its drop-off is left out,
// since it's over before the driver could have notice of another.
fn Wish.other_promises(self, day: Day, now: Int) -> List<Promise> {
  claim every trip in day.trips {
    if trip.ride.passenger == @passenger and trip.ride.booking != @booking {
      trip.dropoff.at <= now or result.has(trip.ride.promise)
    }
  }

  day.trips
    .filter(trip => trip.ride.passenger == @passenger and trip.ride.booking != @booking)
    .filter(trip => now < trip.dropoff.at)
    .map(trip => trip.ride.promise)
}

// A train only brings a passenger once, or takes them once. So another request for it is a repeat,
// even if the ride that they have is at quite another time.
fn Wish.has_ride_by(self, connection: Connection, day: Day, now: Int) -> Bool {
  day.trips.any(trip => {
    trip.ride.passenger == @passenger
      and trip.ride.connection == connection
      and now < trip.dropoff.at
  })
}

// Narrows the search to the time between the passenger's other rides that has `minute` in it.
// Returns none if they're on the van then, as when they've booked online and then telephone too.
fn Search.free_around(self, minute: Int, others: [Promise], shortest: Size) -> Search? {
  claim if result is some(narrowed) { narrowed.is_within(self) }
  claim if result is some(narrowed) and @closes + shortest <= @promised_by {
    narrowed.closes + shortest <= narrowed.promised_by
  }

  claim if result is some(narrowed) {
    every other in others {
      other.arrive_by <= narrowed.opens or narrowed.promised_by <= other.pickup_from
    }
  }

  var search = copy self
  for promise in others {
    if promise.arrive_by <= minute {
      search.opens = max(search.opens, promise.arrive_by)
    } else if promise.pickup_from >= minute + shortest {
      search.promised_by = min(search.promised_by, promise.pickup_from)
      search.closes = min(search.closes, promise.pickup_from - shortest)
    } else {
      return none
    }
  }

  search
}

spec fn Search.is_within(self, wider: Search) -> Bool {
  wider.opens <= @opens
    and @closes <= wider.closes
    and @promised_by <= wider.promised_by
    and @connection == wider.connection
    and @leg == wider.leg
    and @promised_within == wider.promised_within
    and @expected_by == wider.expected_by
}

spec fn Search.allows(self, ride: Ride) -> Bool {
  promise = ride.promise
  ride.connection == @connection
    and ride.leg == @leg
    and @opens <= promise.pickup_from
    and promise.pickup_until <= @closes
    and promise.arrive_by <= @promised_by
}

// Whether the ride is promised the latest arrival that its window and this search allow.
spec fn Search.sets_arrival_of(self, promise: Promise) -> Bool {
  promise.arrive_by
    == min(promise.pickup_until + (@promised_within else promise.longest_ride), @promised_by)
}

// The starts of the windows to try, best first. Together they cover the whole search.
fn Search.window_starts(self) -> List<Int> {
  claim every start in result { @opens <= start <= @closes }

  if @opens > @closes { return [] }

  // If a window limits the arrival, a ride may only fit the one that opens at its pickup.
  step = if @promised_within is none { window_step } else { 1 }
  var starts = List<Int>(), start = max(@closes - window_length, @opens)
  while start > @opens {
    starts.push(start)
    start -= step
  }

  starts.push(@opens)
  starts.sorted_by(it => (it - @ideal).abs())
}

fn find_ride(day: Day, map: RoadMap, now: Int, wish: Wish, search: Search) -> Day? {
  claim if result is some(new) {
    adds_a_ride(day, new)
      and wish.is_met_by(new.trips[day.trips.size].ride, map)
      and search.allows(new.trips[day.trips.size].ride)
      and search.sets_arrival_of(new.trips[day.trips.size].ride.promise)
      and new.trips[day.trips.size].arrival() <= search.expected_by
  }

  for start in search.window_starts() {
    trial = planner.add(day, map, now, wish.ride_from(start, search, map), search.expected_by)
      else continue

    // Don't have the passenger wait outside before the van could be there. Starting the window at
    // the planned time also leaves the most slack for later bookings.
    planned = trial.trips[day.trips.size].pickup.at
    new = planner.add(day, map, now, wish.ride_from(planned, search, map), search.expected_by)
    return new else panic("the trial's times suit this window too")
  }

  none
}

fn Wish.ride_from(self, pickup_from: Minute, search: Search, map: RoadMap) -> Ride {
  longest_ride = @longest_ride else (@shortest_ride(map) + usual_detour)
  pickup_until = min(pickup_from + window_length, search.closes)
  arrive_by = min(pickup_until + (search.promised_within else longest_ride), search.promised_by)
  promise = Promise { pickup_from, pickup_until, arrive_by, longest_ride }
  Ride {
    booking: @booking,
    passenger: @passenger,
    from: @from,
    to: @to,
    party: @party,
    promise,
    connection: search.connection,
    leg: search.leg,
  }
}
