// The stored data, and the rules that every change to it has to follow.
import error
import time { Date }
import server/saved_state { Tx }
import server/store
import ./access { Role }
import ./clock
import ./day { Day }
import ./planner
import ./roads { RoadMap }
import ./service { Service }

pub type State {
  // This has one row. It's a table so that it's only written when it changes.
  maps: store.Table<Text, Frozen<RoadMap>> = store.Table(),
  pub days: store.Table<Date, Day> = store.Table(),
}

pub State is store.Tables

pub const database = saved_state.Database<State>.new()

const map_key = "village"

pub fn State.map(self) -> Frozen<RoadMap> { @maps.get(map_key) else Frozen.of(RoadMap.empty()) }

// Today and each later day are timed again for the new roads.
pub fn State.set_map(edit self, map: Frozen<RoadMap>, now: Moment) {
  @maps.put(map_key, map)
  for (date, day) in @days.all().from(clock.today(now)).to_list() {
    @replan(date, day, day.service, now)
  }
}

pub fn State.replan(edit self, date: Date, day: Day, service: Service, now: Moment) {
  new = planner.replan(day, service, @map(), clock.minute_on(date, now)) else fail error.conflict(
    "the van couldn't keep to what's planned for {date.year}/{date.month}/{date.day}",
    code: "promise_at_stake",
  )

  @days.put(date, new)
}

pub fn State.check_places(self, places: [Text]) {
  map = @map()
  error.check(
    places.all(place => map.has(place)),
    "a place isn't on the map",
    code: "unknown_place",
  )
}

pub State is saved_state.Stored {
  keeps_members = true

  // This runs after every change, whichever route made it. If a rule is broken, nothing is saved.
  fn rules(before: State, after: State, edit tx: Tx) {
    State { maps, days } = after
    is_clerk = tx.role >= Role.clerk.rank

    has_same_map = maps.all_changes(before.maps, (_, _, _) => false)
    tx.guard_rule("only a clerk changes the roads", is_clerk or has_same_map)

    has_same_service = days.all_changes(before.days, (_, was, day) => was?.service == day?.service)
    tx.guard_rule("only a clerk opens, changes or closes a day", is_clerk or has_same_service)

    map = after.map()
    changes_are_drivable = days.all_changes(before.days, (date, _, day) => {
      day.map(it => it.is_drivable(map, clock.minute_on(date, tx.now))) else true
    })

    map_suits_days = has_same_map
      or days.all()
        .from(clock.today(tx.now))
        .to_list()
        .all(((date, day)) => { day.is_drivable(map, clock.minute_on(date, tx.now)) })

    tx.guard_rule("the van can drive each stop list", changes_are_drivable and map_suits_days)
  }
}
