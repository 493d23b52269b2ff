// Errands of unknown length. Each has a return from the moment that it's booked.
part of booking

// A fallback leaves at least this many minutes for the errand, unless the passenger names a time.
const shortest_errand = 30

// When a passenger can start for home: at a time of day, or once they're off a train. A train has
// to be one of the day's, at the place where the return begins.
pub type Ready = at(Minute) | off(Train)

// This can be past midnight, after a late train.
fn Ready.minute(self, party: Room) -> Size {
  match self {
    :at(minute) => minute
    :off(train) => train.arrives.minute + transfer_minutes(party)
  }
}

fn Ready.connection(self) -> Connection? {
  if self is :off(train) { some(:meets(train)) } else { none }
}

// The time that the passenger gave, or 0 if they gave none.
spec fn time_given(ready: Ready?, party: Room) -> Int {
  match ready {
    some(:at(minute)) => minute
    some(:off(train)) => train.arrives.minute + if party.wheelchairs > 0 { 10 } else { 5 }
    none => 0
  }
}

// Whether the ride is off the train that the passenger named, and by no train if they named none.
spec fn shows_train_given(ride: Ride, ready: Ready?) -> Bool {
  if ready is some(:off(train)) {
    ride.connection == :meets(train)
  } else {
    ride.connection is none
  }
}

// Whether `back` takes the same party to where they started, with the same limit if they set one.
spec fn Wish.is_brought_home_by(self, back: Ride, map: RoadMap) -> Bool {
  Wish { ..self, from: @to, to: @from }.is_met_by(back, map) and back.leg is :fallback
}

// Books a ride, and holds a fallback return with it: the first that fits once they're sure to be
// done, or if they can't say, the last of the day.
pub fn book_errand(
  day: Day,
  map: RoadMap,
  now: Int,
  wish: Wish,
  timing: Timing,
  done_by: Ready?,
) -> Day {
  claim if succeeds {
    count = day.trips.size
    result.trips.size == count + 2
      and (every i in 0..count { result.trips[i].ride == day.trips[i].ride })
      and wish.is_met_by(result.trips[count].ride, map)
      and timing.is_met_by(result.trips[count].ride, wish.direct_minutes(map))
      and result.trips[count].ride.leg is :outbound
      and wish.is_brought_home_by(result.trips[count + 1].ride, map)
      and result.trips[count + 1].ride.promise.pickup_from
        >= result.trips[count].ride.promise.arrive_by + if done_by is none { 30 } else { 0 }
      and result.trips[count + 1].ride.promise.pickup_from >= time_given(done_by, wish.party)
      and shows_train_given(result.trips[count + 1].ride, done_by)
  }

  // Nobody is expected back on their train to town, or before it has left.
  claim if succeeds and (timing, done_by) is (:by_train(:catches(out)), some(:off(home))) {
    home != out and home.arrives.minute >= out.departs.minute
  }

  claim if succeeds {
    is_clear_of(result.trips[day.trips.size].ride, day, now)
      and is_clear_of(result.trips[day.trips.size + 1].ride, day, now)
  }

  claim if timing.is_repeat_for(wish.passenger, day, now) { fails :already_booked }

  // Off a train, they arrive as soon as the usual limit would have them, and by `done_by`.
  claim if succeeds and timing is :by_train(:meets(_)) {
    Promise { pickup_until, arrive_by, .. } = result.trips[day.trips.size].ride.promise
    direct = wish.direct_minutes(map)
    pickup_until + direct <= arrive_by <= pickup_until + direct + 20
      and (done_by is none or arrive_by <= time_given(done_by, wish.party))
  }

  // They're only told that `done_by` is too soon if no ride could get them there by then.
  claim if fails :done_before_arrival and timing is :by_train(:meets(train)) {
    walk = if wish.party.wheelchairs > 0 { 10 } else { 5 }
    done_by is not none
      and time_given(done_by, wish.party) < train.arrives.minute + walk + wish.direct_minutes(map)
  }

  done_at = done_by.map(it => it.minute(wish.party))
  with_outbound = book_within(day, map, now, wish, wish.outbound_search(day, map, timing, done_at))
  arrives = with_outbound.trips[day.trips.size].ride.promise.arrive_by
  if done_by is some(ready) and ready.is_too_soon(wish.party, timing, arrives) {
    fail Refusal.done_before_arrival
  }

  back = Wish { ..wish, from: wish.to, to: wish.from }
  opens = done_at else (arrives + shortest_errand)
  var search = back.fallback_search(day, map, opens, done_by?.connection())
  if done_at is none { search.ideal = search.closes }
  others = wish.other_promises(day, now)
  find_return(with_outbound, map, now, back, search, others) else fail Refusal.no_fallback
}

// A ride off a train has no deadline of its own, so its arrival could leave no time to go back. An
// errand's is held to the usual limit, and to `done_at`. Any other is looked for as if one way.
fn Wish.outbound_search(self, day: Day, map: RoadMap, timing: Timing, done_at: Size?) -> Search {
  shortest = @shortest_ride(map)
  var search = timing.search(day, @party, shortest)
  if timing is not :by_train(:meets(_)) { return search }

  usual = shortest + usual_detour
  if @longest_ride is some(limit) and limit > usual { search.promised_within = usual }

  // A time that no ride could make is left out, so that the ride's own refusals come first.
  if done_at is some(minute) and search.opens + shortest <= minute {
    search.promised_by = min(search.promised_by, minute)
    search.closes = min(search.closes, minute - shortest)
  }

  search
}

// Whether they may not have arrived by then. Nor can they come home on the train that they catch,
// or on one that's in before that has left.
fn Ready.is_too_soon(self, party: Room, outbound: Timing, arrives: Minute) -> Bool {
  if @minute(party) < arrives { return true }
  (:by_train(:catches(out)), :off(home)) = (outbound, self) else return false
  home == out or home.arrives.minute < out.departs.minute
}

// Looks for the first return from `opens` on that leaves the van time to get back to its depot.
fn Wish.fallback_search(
  self,
  day: Day,
  map: RoadMap,
  opens: Int,
  connection: Connection?,
) -> Search {
  to_depot = map.drive(@to, day.service.depot) else panic("both are on the map")
  deadline = day.service.ends.minute - to_depot
  closes = deadline - @shortest_ride(map)
  Search { leg: :fallback, opens, closes, ideal: opens, promised_by: deadline, connection }
}

// A return may go before, between or after the passenger's other bookings, so this tries each
// stretch in which they're free, nearest to the ideal time first.
fn find_return(
  day: Day,
  map: RoadMap,
  now: Int,
  wish: Wish,
  search: Search,
  others: [Promise],
) -> Day? {
  claim if result is some(new) {
    adds_a_ride(day, new)
      and wish.is_met_by(new.trips[day.trips.size].ride, map)
      and search.allows(new.trips[day.trips.size].ride)
      and new.trips[day.trips.size].arrival() <= search.expected_by
      and every other in others {
        promise = new.trips[day.trips.size].ride.promise
        other.arrive_by <= promise.pickup_from or promise.arrive_by <= other.pickup_from
      }
  }

  var starts: List<Int> = [search.opens]
  for promise in others {
    if promise.arrive_by > search.opens { starts.push(promise.arrive_by) }
  }

  for start in starts.sorted_by(it => (it - search.ideal).abs()) {
    when_free = search.free_around(start, others, wish.shortest_ride(map)) else continue
    if find_ride(day, map, now, wish, when_free) is some(new) { return new }
  }

  none
}

// Whether `back` can stand in for the return `held`.
spec fn replaces(back: Ride, held: Ride) -> Bool {
  Ride { promise, connection, leg, .. } = back
  has_moved = match leg {
    :earlier_return => promise.pickup_until < held.promise.pickup_from
      and promise.arrive_by <= held.promise.arrive_by
    :later_return => promise.pickup_from > held.promise.pickup_from
    :outbound | :fallback => false
  }

  has_moved
    and back == Ride { ..held, promise, connection, leg }
    and promise.pickup_until <= promise.pickup_from + 15
    and promise.longest_ride == held.promise.longest_ride
}

// Whether `new` has the same rides as `day`, but for a return that stands in for this booking's.
pub spec fn swaps_return(booking: Str, day: Day, new: Day) -> Bool {
  others = day.rides().filter(ride => not Part.only_return.covers(booking, ride))
  day.return_of(booking) is some(held)
    and new.rides().last() is some(back)
    and new.rides() == others + [back]
    and replaces(back, held.ride)
}

// Whether the passenger gave a time that's still ahead, and after their return's window opens.
spec fn says_late_for(held: Ride, ready: Ready?, now: Int) -> Bool {
  time_given(ready, held.party) > max(now, held.promise.pickup_from)
}

// Whether a new return gives the driver notice, opens no sooner than the passenger is ready, and
// shows the train that they named.
spec fn suits_report(back: Ride, ready: Ready?, now: Int) -> Bool {
  back.promise.pickup_from >= now + 5
    and back.promise.pickup_from >= time_given(ready, back.party)
    and shows_train_given(back, ready)
}

// Whether an earlier return is expected to get them home sooner. If theirs has moved before, even
// the new window's last minute has to gain more than 15.
spec fn gains_enough(back: Trip, held: Trip) -> Bool {
  back.arrival() < held.arrival()
    and (held.ride.leg is :fallback
      or held.ride.promise.pickup_from - back.ride.promise.pickup_until > 15)
}

// The passenger is ready to go home, or says when they will be. Returns the day with another return
// in place of the one that they hold, or none if they keep it. The search may use the room and the
// time of their own return, but nothing is released unless it succeeds.
pub fn report_ready(day: Day, map: RoadMap, now: Int, booking: Str, ready: Ready? = none) -> Day? {
  // Only this booking's return changes.
  claim if succeeds and result is some(new) {
    swaps_return(booking, day, new) and alters_only(booking, day, new)
  }

  // Nobody loses a ride home by it, whether it's this passenger or another. This is said apart from
  // `swaps_return`, which picks the rides to keep with the same helper as the code does.
  claim if succeeds and result is some(new) {
    every trip in day.trips {
      new.rides().any(
        ride => ride.booking == trip.ride.booking
          and (ride.leg is :outbound) == (trip.ride.leg is :outbound)
      )
    }
  }

  // The new return is the one that they're shown from then on. It only goes later if they're late.
  claim if succeeds and result is some(new) {
    day.return_of(booking) is some(held)
      and new.return_of(booking) is some(back)
      and new.rides().last() == back.ride
      and suits_report(back.ride, ready, now)
      and is_clear_of(back.ride, day, now)
      and (back.ride.leg is :later_return) == says_late_for(held.ride, ready, now)
      and (back.ride.leg is :later_return or gains_enough(back, held))
  }

  // If they keep their return, no later plan can have it come before they're ready.
  claim if succeeds and result is none {
    day.return_of(booking) is some(held)
      and time_given(ready, held.ride.party)
        <= if held.pickup.sets_off < now + 5 {
          held.pickup.at
        } else {
          max(held.ride.promise.pickup_from, now)
        }
  }

  // Only someone who is running late is told that there's no room.
  claim if fails :no_room {
    day.return_of(booking) is some(held) and says_late_for(held.ride, ready, now)
  }

  held = day.return_of(booking) else fail Refusal.no_return
  outbound = day.outbound_of(booking) else panic("a return has its outbound ride")
  if now < outbound.dropoff.at { fail Refusal.not_there_yet }
  if now > held.pickup.at { fail Refusal.too_late }

  Ride { passenger, from, to, party, promise, leg, .. } = held.ride
  ready_at = max(ready?.minute(party) else now, now)
  if is_fixed(held.pickup, now) {
    if held.pickup.at < ready_at { fail Refusal.too_late }
    return none
  }

  wish = Wish { booking, passenger, from, to, party, longest_ride: promise.longest_ride }
  (rest, others) = (without(day, booking, :only_return), wish.other_promises(day, now))
  (opens, connection) = (max(ready_at, now + driver_notice), ready?.connection())

  is_running_late = ready_at > now and ready_at > promise.pickup_from
  if is_running_late {
    later = Search { ..wish.fallback_search(day, map, opens, connection), leg: :later_return }
    return find_return(rest, map, now, wish, later, others) else fail Refusal.no_room
  }

  // A return that has moved only comes forward if a better one has come free since.
  least_gain = if leg is :fallback { 1 } else { window_length + 1 }
  earlier = Search {
    leg: :earlier_return,
    opens,
    closes: promise.pickup_from - least_gain,
    ideal: ready_at,
    promised_by: promise.arrive_by,
    expected_by: held.arrival() - 1,
    connection,
  }

  find_return(rest, map, now, wish, earlier, others)
}
