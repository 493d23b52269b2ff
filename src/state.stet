// The stored data, and the rules that every change to it has to follow.
part rules/access, rules/driving, rules/promises

import error
import time { Date }
import server/saved_state { Tx }
import server/store
import ./access { Role }
import ./clock
import ./day { Action, Day, is_fixed }
import ./planner
import ./ride { Promise, Ride, Visit }
import ./roads { RoadMap }
import ./service { Service }

pub data DayIndexes { booking: store.Index<Text>, passenger: store.Index<Text> }

pub DayIndexes is store.Indexes<Date, Day> {
  fn add_keys(edit self, _date: Date, day: Day) {
    for trip in day.trips {
      if trip.ride.leg is not :outbound { continue }
      @booking.add_unique(trip.ride.booking)
      @passenger.add(trip.ride.passenger)
    }
  }
}

pub type State {
  // This has one row. It's a table so that it's only written when it changes.
  maps: store.Table<Text, Frozen<RoadMap>> = store.Table(),
  pub days: store.Table<Date, Day, store.InMemory, DayIndexes> = store.Table(),
  // By booking, who said that an errand needs no return after all.
  pub returns_given_up: store.Table<Text, Text> = store.Table(),
}

pub State is store.Tables

pub const database = saved_state.Database<State>.new()

const map_key = "village"

pub fn State.map(self) -> Frozen<RoadMap> { @maps.get(map_key) else Frozen.of(RoadMap.empty()) }

// Each day that isn't over is timed again for the new roads.
pub fn State.set_map(edit self, map: Frozen<RoadMap>, now: Moment) {
  claim if succeeds {
    every date: Date { has_same_rides((old @days).row(date), @days.row(date)) }
  }

  @maps.put(map_key, map)
  for (date, day) in @days.all().from(clock.today(now)).to_list() {
    if not day.is_over(clock.minute_on(date, now)) { @replan(date, day, day.service, now) }
  }
}

pub fn State.replan(edit self, date: Date, day: Day, service: Service, now: Moment) {
  new = planner.replan(day, service, @map(), clock.minute_on(date, now)) else fail error.conflict(
    "the van couldn't keep to what's planned for {date.year}/{date.month}/{date.day}",
    code: "promise_at_stake",
  )

  @days.put(date, new)
}

pub fn State.check_places(self, places: [Text]) {
  map = @map()
  error.check(
    places.all(place => map.has(place)),
    "a place isn't on the map",
    code: "unknown_place",
  )
}

pub State is saved_state.Stored {
  keeps_members = true

  // This runs after every change, whichever route made it. If a rule is broken, nothing is saved,
  // and the first such rule decides the answer. Each group's functions are in a file in rules/.
  //
  // A rule with `keeps_rule` is proved of every route as well as checked. Those are about which
  // rides there are and what they were promised, which the claims in booking.stet describe. One
  // with `guard_rule` is only checked, since it needs facts that aren't claimed, about the caller
  // or about the planner's order and times.
  fn rules(before: State, after: State, edit tx: Tx) {
    // `all_changes` asks whether every changed row passes a test. No row passes this one, so the
    // answer is true just when none has changed.
    has_same_map = after.maps.all_changes(before.maps, (_, _, _) => false)

    // Access
    is_clerk = tx.role >= Role.clerk.rank
    tx.guard_rule("nobody gives a role as high as their own", gives_only_roles_below(tx.role, tx))
    tx.guard_rule("an admin is only added at startup", gives_only_roles_below(Role.admin.rank, tx))
    tx.guard_rule("only a clerk changes the roads", is_clerk or has_same_map)
    tx.guard_rule(
      "only a clerk opens, changes or closes a day",
      is_clerk or keeps_every_service(before, after),
    )
    tx.guard_rule(
      "only its passenger or a clerk changes a ride",
      is_clerk or alters_only_rides_of(tx.user_id, before, after),
    )

    // Driving
    tx.guard_rule(
      "the van can drive each stop list",
      changed_days_are_drivable(before, after, tx.now)
        and (has_same_map or map_suits_days(after, tx.now)),
    )
    tx.guard_rule("the driver has notice of every change", keeps_fixed_stops(before, after, tx.now))
    tx.guard_rule(
      "a van that's on duty only moves by driving",
      van_stays_put(before, after, tx.now),
    )
    tx.guard_rule(
      "the driver has notice of the drive to the depot",
      gives_depot_notice(before, after, tx.now),
      // An honest request can break this one, so it gets a 409 and not a 500.
      message: "it's too late to change the van's drive back to its depot",
    )

    // Promises. A clerk books for other people, so these make no exception for one.
    kept_returns = tx.keeps_rule(
      "nobody is left without their return",
      leaves_returns(before, after, tx.user_id),
    )
    proved require kept_returns

    kept_one_booking = tx.keeps_rule(
      "a change alters the rides of at most one booking",
      alters_one_booking(before, after),
    )
    proved require kept_one_booking

    kept_rides = tx.keeps_rule(
      "a change to the roads or to a day alters no ride",
      alters_rides_alone(before, after, has_same_map),
    )
    proved require kept_rides

    kept_promises =
      tx.keeps_rule("a promise only changes by a swap of its return", promises_stand(before, after))
    proved require kept_promises

    kept_parties = tx.keeps_rule(
      "a change of party applies to all of a booking",
      parties_stay_whole(before, after),
    )
    proved require kept_parties

    tx.guard_rule("nobody is kept on board at their own stop", lets_everyone_off(before, after))
  }
}

fn rides_of(stored: Day?) -> List<Ride> {
  day = stored else return []
  day.rides()
}

fn has_same_rides(before: Day?, after: Day?) -> Bool { rides_of(before) == rides_of(after) }
