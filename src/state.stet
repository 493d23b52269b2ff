// The stored data, and the rules that every change to it has to follow.
import error
import time { Date }
import server/saved_state { Tx }
import server/store
import ./access { Role }
import ./clock
import ./day { Action, Day, is_fixed }
import ./planner
import ./ride { Promise, Ride, Visit }
import ./roads { RoadMap }
import ./service { Service }

pub data DayIndexes { booking: store.Index<Text>, passenger: store.Index<Text> }

pub DayIndexes is store.Indexes<Date, Day> {
  fn add_keys(edit self, _date: Date, day: Day) {
    for trip in day.trips {
      if trip.ride.leg is not :outbound { continue }
      @booking.add_unique(trip.ride.booking)
      @passenger.add(trip.ride.passenger)
    }
  }
}

pub type State {
  // This has one row. It's a table so that it's only written when it changes.
  maps: store.Table<Text, Frozen<RoadMap>> = store.Table(),
  pub days: store.Table<Date, Day, store.InMemory, DayIndexes> = store.Table(),
  // By booking, who said that an errand needs no return after all.
  pub returns_given_up: store.Table<Text, Text> = store.Table(),
}

pub State is store.Tables

pub const database = saved_state.Database<State>.new()

const map_key = "village"

pub fn State.map(self) -> Frozen<RoadMap> { @maps.get(map_key) else Frozen.of(RoadMap.empty()) }

// Each day that isn't over is timed again for the new roads.
pub fn State.set_map(edit self, map: Frozen<RoadMap>, now: Moment) {
  claim if succeeds {
    every date: Date { has_same_rides((old @days).row(date), @days.row(date)) }
  }

  @maps.put(map_key, map)
  for (date, day) in @days.all().from(clock.today(now)).to_list() {
    if not day.is_over(clock.minute_on(date, now)) { @replan(date, day, day.service, now) }
  }
}

pub fn State.replan(edit self, date: Date, day: Day, service: Service, now: Moment) {
  new = planner.replan(day, service, @map(), clock.minute_on(date, now)) else fail error.conflict(
    "the van couldn't keep to what's planned for {date.year}/{date.month}/{date.day}",
    code: "promise_at_stake",
  )

  @days.put(date, new)
}

pub fn State.check_places(self, places: [Text]) {
  map = @map()
  error.check(
    places.all(place => map.has(place)),
    "a place isn't on the map",
    code: "unknown_place",
  )
}

pub State is saved_state.Stored {
  keeps_members = true

  // This runs after every change, whichever route made it. If a rule is broken, nothing is saved.
  fn rules(before: State, after: State, edit tx: Tx) {
    State { maps, days, returns_given_up } = after
    is_clerk = tx.role >= Role.clerk.rank

    only_lower_roles = tx.members.new_roles().all(new => new.role < tx.role)
    tx.guard_rule("nobody gives a role as high as their own", only_lower_roles)

    makes_no_admin = tx.members.new_roles().all(new => new.role < Role.admin.rank)
    tx.guard_rule("an admin is only added at startup", makes_no_admin)

    has_same_map = maps.all_changes(before.maps, (_, _, _) => false)
    tx.guard_rule("only a clerk changes the roads", is_clerk or has_same_map)

    has_same_service = days.all_changes(before.days, (_, was, day) => was?.service == day?.service)
    tx.guard_rule("only a clerk opens, changes or closes a day", is_clerk or has_same_service)

    map = after.map()
    changes_are_drivable = days.all_changes(before.days, (date, _, day) => {
      day.map(it => it.is_drivable(map, clock.minute_on(date, tx.now))) else true
    })

    map_suits_days = has_same_map
      or days.all().from(clock.today(tx.now)).to_list().all(((date, day)) => {
        now = clock.minute_on(date, tx.now)
        day.is_over(now) or day.is_drivable(map, now)
      })

    tx.guard_rule("the van can drive each stop list", changes_are_drivable and map_suits_days)

    only_own_rides = is_clerk or days.all_changes(before.days, (_, was, day) => {
      others_rides(was, tx.user_id) == others_rides(day, tx.user_id)
    })

    tx.guard_rule("only its passenger or a clerk changes a ride", only_own_rides)

    has_notice = days.all_changes(before.days, (date, was, day) => {
      now = clock.minute_on(date, tx.now)
      fixed_stops(was, now) == fixed_stops(day, now)
    })

    tx.guard_rule("the driver has notice of every change", has_notice)

    van_stays_put = days.all_changes(before.days, (date, was, day) => {
      keeps_starting_place(was, day, clock.minute_on(date, tx.now))
    })

    tx.guard_rule("a van that's on duty only moves by driving", van_stays_put)

    today = clock.today(tx.now)
    has_depot_notice = keeps_drive_to_depot(
      last_drive(before.days.get(today), before.map()),
      last_drive(days.get(today), map),
      clock.minute_on(today, tx.now),
    )

    tx.guard_rule(
      "the driver has notice of the drive to the depot",
      has_depot_notice,
      message: "it's too late to change the van's drive back to its depot",
    )

    keeps_returns = days.all_changes(before.days, (_, was, day) => {
      rides = rides_of(day)
      rides_of(was).all(held => {
        held.leg is :outbound
          or not is_one_way(rides, held.booking)
          or returns_given_up.get(held.booking) == tx.user_id
      })
    })

    kept_returns = tx.keeps_rule("nobody is left without their return", keeps_returns)
    proved require kept_returns

    // A clerk books for other people, so these four rules make no exception for one.
    one_booking = days.all_changes(before.days, (date, was, day) => {
      has_same_rides(was, day)
        or (differs_in_one_booking(rides_of(was), rides_of(day))
          and days.all_changes(before.days, (other, a, b) => other == date or has_same_rides(a, b)))
    })

    kept_one_booking =
      tx.keeps_rule("a change alters the rides of at most one booking", one_booking)
    proved require kept_one_booking

    only_retimes = days.all_changes(before.days, (_, was, day) => {
      has_same_rides(was, day) or (has_same_map and was?.service == day?.service)
    })

    kept_rides = tx.keeps_rule("a change to the roads or to a day alters no ride", only_retimes)
    proved require kept_rides

    promises_stand = days.all_changes(before.days, (_, was, day) => {
      has_same_rides(was, day) or keeps_promises(rides_of(was), rides_of(day))
    })

    kept_promises = tx.keeps_rule("a promise only changes by a swap of its return", promises_stand)
    proved require kept_promises

    parties_stay_whole = days.all_changes(before.days, (_, was, day) => {
      has_same_rides(was, day) or keeps_parties_whole(rides_of(was), rides_of(day))
    })

    kept_parties =
      tx.keeps_rule("a change of party applies to all of a booking", parties_stay_whole)
    proved require kept_parties

    // Older data may have such stops already, and they keep their order.
    lets_everyone_off = days.all_changes(before.days, (_, was, day) => {
      kept = kept_on_board(day)
      kept.is_empty() or Set.of(kept_on_board(was)).has_all(Set.of(kept))
    })

    tx.guard_rule("nobody is kept on board at their own stop", lets_everyone_off)
  }
}

fn rides_of(stored: Day?) -> List<Ride> {
  day = stored else return []
  day.rides()
}

fn has_same_rides(before: Day?, after: Day?) -> Bool { rides_of(before) == rides_of(after) }

fn others_rides(stored: Day?, passenger: Str) -> List<Ride> {
  rides_of(stored).filter(ride => ride.passenger != passenger)
}

// A booking has at most two rides, so one that's in both lists is usually found at once.
fn missing_from(others: [Ride], rides: [Ride]) -> List<Ride> {
  claim result == rides.filter(ride => not others.has(ride))

  var missing = List<Ride>()
  for index, ride in rides {
    nearby = (index - 2).clamp(0, others.size)
    if not others[nearby..].has(ride) and not others.has(ride) { missing.push(ride) }
  }

  missing
}

fn differs_in_one_booking(before: [Ride], after: [Ride]) -> Bool {
  altered = missing_from(after, before) + missing_from(before, after)
  altered.all(ride => ride.booking == altered[0].booking)
}

// Whether each ride is as it was but for its party, or is a new booking's, or is a return that
// stands in for another.
fn keeps_promises(before: [Ride], after: [Ride]) -> Bool {
  missing_from(before, after).all(ride => {
    before.all(other => other.booking != ride.booking)
      or before.any(held => is_moved_return(ride, held) or has_new_party(ride, held))
  })
}

fn has_new_party(ride: Ride, held: Ride) -> Bool {
  ride.party != held.party and ride == Ride { ..held, party: ride.party }
}

// Whether a party that's new to a booking is on all of its rides.
fn keeps_parties_whole(before: [Ride], after: [Ride]) -> Bool {
  missing_from(before, after).all(ride => {
    before.any(held => held.booking == ride.booking and held.party == ride.party)
      or after.all(other => other.booking != ride.booking or other.party == ride.party)
  })
}

fn is_moved_return(ride: Ride, held: Ride) -> Bool {
  has_moved = match ride.leg {
    :earlier_return => ride.promise.pickup_until < held.promise.pickup_from
      and ride.promise.arrive_by <= held.promise.arrive_by
    :later_return => ride.promise.pickup_from > held.promise.pickup_from
    :outbound | :fallback => false
  }

  has_moved
    and held.leg is not :outbound
    and (ride.booking, ride.passenger, ride.party) == (held.booking, held.passenger, held.party)
    and (ride.from, ride.to) == (held.from, held.to)
    and ride.promise.longest_ride == held.promise.longest_ride
}

// Whether the booking has its outbound ride, and no return.
fn is_one_way(rides: [Ride], booking: Str) -> Bool {
  rides.any(ride => ride.booking == booking and ride.leg is :outbound)
    and not rides.any(ride => ride.booking == booking and ride.leg is not :outbound)
}

// The rides whose party is still on board at their destination when someone gets on there, or when
// the van leaves. Each is known by its booking and its promise, which a change of party keeps.
fn kept_on_board(stored: Day?) -> List<(Text, Promise)> {
  day = stored else return []
  stops = day.stops()
  var kept = List<(Text, Promise)>(), on_board = List<Size>()
  for index, stop in stops {
    if stop.action is :pickup {
      on_board.push(stop.trip)
    } else {
      on_board.retain(it => it != stop.trip)
    }

    if stop.action is :dropoff and stops.get(index + 1)?.place == stop.place { continue }
    for trip in on_board {
      ride = day.trips[trip].ride
      if ride.to == stop.place { kept.push((ride.booking, ride.promise)) }
    }
  }

  kept
}

// Where the van's next drive would begin, which is where `Day.is_drivable` measures it from.
fn starting_place(day: Day, now: Int) -> Text {
  day.stops().last_where(stop => stop.visit.sets_off <= now)?.place else day.service.depot
}

fn keeps_starting_place(before: Day?, after: Day?, now: Int) -> Bool {
  (some(was), some(day)) = (before, after) else return true
  now < was.service.starts.minute or starting_place(was, now) == starting_place(day, now)
}

data LastDrive { visit: Visit, depot: Text }

fn last_drive(stored: Day?, map: RoadMap) -> LastDrive? {
  day = try stored
  LastDrive { visit: try day.drive_to_depot(map), depot: day.service.depot }
}

// The drive is worked out from the map and the hours, so a change to either can move it.
fn keeps_drive_to_depot(before: LastDrive?, after: LastDrive?, now: Int) -> Bool {
  (some(was), some(drive)) = (before, after) else return true
  was == drive
    or now >= was.visit.at
    or not (is_fixed(was.visit, now) or is_fixed(drive.visit, now))
}

fn fixed_stops(stored: Day?, now: Int) -> List<(Ride, Action, Visit)> {
  day = stored else return []
  fixed = day.stops().filter(stop => is_fixed(stop.visit, now))
  fixed.map(stop => (day.trips[stop.trip].ride, stop.action, stop.visit))
}
