// Errands of unknown length. Each has a return from the moment that it's booked.
part of booking

// A fallback leaves at least this many minutes for the errand, unless the passenger names a time.
const shortest_errand = 30

// Whether `back` takes the party of `out` to where they started, once they've arrived.
spec fn is_way_home(out: Ride, back: Ride) -> Bool {
  back.booking == out.booking
    and back.passenger == out.passenger
    and back.party == out.party
    and back.from == out.to
    and back.to == out.from
    and back.leg is not :outbound
}

// Books a ride, and holds a fallback return with it: the first that fits once they're sure to be
// done, or if they can't say, the last of the day.
pub fn book_errand(
  day: Day,
  map: RoadMap,
  now: Int,
  wish: Wish,
  timing: Timing,
  done_by: Minute?,
) -> Day {
  claim if succeeds {
    count = day.trips.size
    result.trips.size == count + 2
      and (every i in 0..count { result.trips[i].ride == day.trips[i].ride })
      and wish.is_met_by(result.trips[count].ride)
      and timing.is_met_by(result.trips[count].ride)
      and is_way_home(result.trips[count].ride, result.trips[count + 1].ride)
      and result.trips[count + 1].ride.promise.pickup_from
        >= max(result.trips[count].ride.promise.arrive_by, done_by else 0)
  }

  with_outbound = book(day, map, now, wish, timing)
  arrives = with_outbound.trips[day.trips.size].ride.promise.arrive_by
  if done_by is some(done) and done < arrives { fail Refusal.done_before_arrival }

  back = Wish { ..wish, from: wish.to, to: wish.from }
  shortest = back.shortest_ride(map)
  to_depot = map.drive(back.to, day.service.depot) else panic("both are on the map")
  deadline = day.service.ends.minute - to_depot
  closes = deadline - shortest
  opens = done_by else (arrives + shortest_errand)
  search = Search { leg: :fallback, opens, closes, ideal: done_by else closes, deadline }
  when_free = search.between_other_rides(day, back, shortest) else fail Refusal.already_booked
  find_ride(with_outbound, map, now, back, when_free) else fail Refusal.no_fallback
}
