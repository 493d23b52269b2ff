// What `State.rules` asks so that passengers keep what they were promised.
part of state

// Whether each errand still has its return, unless it's cancelled or the caller has given that up.
fn leaves_returns(before: State, after: State, caller: Str) -> Bool {
  after.days.all_changes(before.days, (_, was, day) => {
    rides = rides_of(day)
    rides_of(was).all(held => {
      held.leg is :outbound
        or not is_one_way(rides, held.booking)
        or after.returns_given_up.get(held.booking) == caller
    })
  })
}

// Whether the booking has its outbound ride, and no return.
fn is_one_way(rides: [Ride], booking: Str) -> Bool {
  rides.any(ride => ride.booking == booking and ride.leg is :outbound)
    and not rides.any(ride => ride.booking == booking and ride.leg is not :outbound)
}

fn alters_one_booking(before: State, after: State) -> Bool {
  days = after.days
  days.all_changes(before.days, (date, was, day) => {
    has_same_rides(was, day)
      or (differs_in_one_booking(rides_of(was), rides_of(day))
        and days.all_changes(before.days, (other, a, b) => other == date or has_same_rides(a, b)))
  })
}

fn differs_in_one_booking(before: [Ride], after: [Ride]) -> Bool {
  altered = missing_from(after, before) + missing_from(before, after)
  altered.all(ride => ride.booking == altered[0].booking)
}

// A booking has at most two rides, so one that's in both lists is usually found at once.
fn missing_from(others: [Ride], rides: [Ride]) -> List<Ride> {
  claim result == rides.filter(ride => not others.has(ride))

  var missing = List<Ride>()
  for index, ride in rides {
    nearby = (index - 2).clamp(0, others.size)
    if not others[nearby..].has(ride) and not others.has(ride) { missing.push(ride) }
  }

  missing
}

// Whether a day's rides only change if the roads and its service don't.
fn alters_rides_alone(before: State, after: State, has_same_map: Bool) -> Bool {
  after.days.all_changes(before.days, (_, was, day) => {
    has_same_rides(was, day) or (has_same_map and was?.service == day?.service)
  })
}

fn promises_stand(before: State, after: State) -> Bool {
  after.days.all_changes(before.days, (_, was, day) => {
    has_same_rides(was, day) or keeps_promises(rides_of(was), rides_of(day))
  })
}

// Whether each ride is as it was but for its party, or is a new booking's, or is a return that
// stands in for another.
fn keeps_promises(before: [Ride], after: [Ride]) -> Bool {
  // The rule's proof uses these: it holds if rides are only removed, or if only parties change.
  claim if every ride in after { before.has(ride) } { result }
  claim if before.size == after.size
      and every i, ride in after { ride == Ride { ..before[i], party: ride.party } } {
    result
  }

  missing_from(before, after).all(ride => {
    before.all(other => other.booking != ride.booking)
      or before.any(held => is_moved_return(ride, held) or has_new_party(ride, held))
  })
}

fn is_moved_return(ride: Ride, held: Ride) -> Bool {
  has_moved = match ride.leg {
    :earlier_return => ride.promise.pickup_until < held.promise.pickup_from
      and ride.promise.arrive_by <= held.promise.arrive_by
    :later_return => ride.promise.pickup_from > held.promise.pickup_from
    :outbound | :fallback => false
  }

  has_moved
    and held.leg is not :outbound
    and (ride.booking, ride.passenger, ride.party) == (held.booking, held.passenger, held.party)
    and (ride.from, ride.to) == (held.from, held.to)
    and ride.promise.longest_ride == held.promise.longest_ride
}

fn has_new_party(ride: Ride, held: Ride) -> Bool {
  ride.party != held.party and ride == Ride { ..held, party: ride.party }
}

fn parties_stay_whole(before: State, after: State) -> Bool {
  after.days.all_changes(before.days, (_, was, day) => {
    has_same_rides(was, day) or keeps_parties_whole(rides_of(was), rides_of(day))
  })
}

// Whether a party that's new to a booking is on all of its rides.
fn keeps_parties_whole(before: [Ride], after: [Ride]) -> Bool {
  missing_from(before, after).all(ride => {
    before.any(held => held.booking == ride.booking and held.party == ride.party)
      or after.all(other => other.booking != ride.booking or other.party == ride.party)
  })
}

// Older data may keep someone on board already, and its stops keep their order.
fn lets_everyone_off(before: State, after: State) -> Bool {
  after.days.all_changes(before.days, (_, was, day) => {
    kept = kept_on_board(day)
    kept.is_empty() or Set.of(kept_on_board(was)).has_all(Set.of(kept))
  })
}

// The rides whose party is still on board at their destination when someone gets on there, or when
// the van leaves. Each is known by its booking and its promise, which a change of party keeps.
// The planner avoids these with `Route.kept_on_board`. This checks that, so they share no code.
fn kept_on_board(stored: Day?) -> List<(Text, Promise)> {
  day = stored else return []
  stops = day.stops()
  var kept = List<(Text, Promise)>(), on_board = List<Size>()
  for index, stop in stops {
    if stop.action is :pickup {
      on_board.push(stop.trip)
    } else {
      on_board.retain(it => it != stop.trip)
    }

    if stop.action is :dropoff and stops.get(index + 1)?.place == stop.place { continue }
    for trip in on_board {
      ride = day.trips[trip].ride
      if ride.to == stop.place { kept.push((ride.booking, ride.promise)) }
    }
  }

  kept
}
