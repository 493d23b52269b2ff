// What `State.rules` asks so that the driver can follow the stop list.
part of state

fn changed_days_are_drivable(before: State, after: State, now: Moment) -> Bool {
  map = after.map()
  after.days.all_changes(before.days, (date, _, day) => {
    day.map(it => it.is_drivable(map, clock.minute_on(date, now))) else true
  })
}

fn map_suits_days(state: State, now: Moment) -> Bool {
  map = state.map()
  state.days.all().from(clock.today(now)).to_list().all(((date, day)) => {
    minute = clock.minute_on(date, now)
    day.is_over(minute) or day.is_drivable(map, minute)
  })
}

fn keeps_fixed_stops(before: State, after: State, now: Moment) -> Bool {
  after.days.all_changes(before.days, (date, was, day) => {
    minute = clock.minute_on(date, now)
    fixed_stops(was, minute) == fixed_stops(day, minute)
  })
}

fn fixed_stops(stored: Day?, now: Int) -> List<(Ride, Action, Visit)> {
  day = stored else return []
  fixed = day.stops().filter(stop => is_fixed(stop.visit, now))
  fixed.map(stop => (day.trips[stop.trip].ride, stop.action, stop.visit))
}

fn van_stays_put(before: State, after: State, now: Moment) -> Bool {
  after.days.all_changes(before.days, (date, was, day) => {
    keeps_starting_place(was, day, clock.minute_on(date, now))
  })
}

fn keeps_starting_place(before: Day?, after: Day?, now: Int) -> Bool {
  (some(was), some(day)) = (before, after) else return true
  now < was.service.starts.minute or starting_place(was, now) == starting_place(day, now)
}

// Where the van's next drive would begin, which is where `Day.is_drivable` measures it from.
fn starting_place(day: Day, now: Int) -> Text {
  day.stops().last_where(stop => stop.visit.sets_off <= now)?.place else day.service.depot
}

fn gives_depot_notice(before: State, after: State, now: Moment) -> Bool {
  today = clock.today(now)
  keeps_drive_to_depot(
    last_drive(before.days.get(today), before.map()),
    last_drive(after.days.get(today), after.map()),
    clock.minute_on(today, now),
  )
}

data LastDrive { visit: Visit, depot: Text }

fn last_drive(stored: Day?, map: RoadMap) -> LastDrive? {
  day = try stored
  LastDrive { visit: try day.drive_to_depot(map), depot: day.service.depot }
}

// The drive is worked out from the map and the hours, so a change to either can move it.
fn keeps_drive_to_depot(before: LastDrive?, after: LastDrive?, now: Int) -> Bool {
  (some(was), some(drive)) = (before, after) else return true
  was == drive
    or now >= was.visit.at
    or not (is_fixed(was.visit, now) or is_fixed(drive.visit, now))
}
