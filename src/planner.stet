// Fits a ride into a day's route. It keeps the other stops in their order, and moves their times
// within what was promised. Its answer only counts once `Trip.of` and `Day` have accepted it.
import ./clock { minutes_per_day }
import ./day { Action, Day, Load, driver_notice, is_fixed }
import ./ride { Ride, Trip, Visit, stop_minutes }
import ./roads { RoadMap }
import ./service { Room, Service }

// A wait between stops is long if someone is on board for more than this many minutes of it.
const longest_short_wait = 20

// Adds the ride where there are the fewest long waits, and then the least driving, or returns none
// if it fits nowhere. It doesn't fit where it would keep anyone on board at their own stop. `now`
// is a minute of that day, and the ride's places have to be on the map.
//
// This plan also has the party off the van by `expected_by`. Later ones only keep to the promise.
pub fn add(
  day: Day,
  map: RoadMap,
  now: Int,
  ride: Ride,
  expected_by: Int = minutes_per_day,
) -> Day? {
  claim if result is some(new) { new.runs_as(day) and new.rides() == day.rides() + [ride] }
  claim if result is some(new) { new.trips[day.trips.size].arrival() <= expected_by }

  if day.is_over(now) { return none }
  route = Route.of(day, map, now) else panic("a day's places are on the map")
  (pickup, dropoff) = tasks_for(ride, day.trips.size, map) else panic("the places are on the map")
  latest = min(dropoff.latest, expected_by - dropoff.duration)
  tasks = try route.best_insertion(map, pickup, Task { ..dropoff, latest })
  visits = route.schedule(map, tasks) else panic("the insertion was timed")
  new = checked_plan(day, day.rides() + [ride], all_visits(day, tasks, visits))
  if new.trips[day.trips.size].arrival() > expected_by { panic("the drop-off was timed for that") }
  new
}

// Times the same stops again, for a new map or a new service. Returns none if some promise can't be
// kept that way.
pub fn replan(day: Day, service: Service, map: RoadMap, now: Int) -> Day? {
  claim if result is some(new) { new.service == service and new.rides() == day.rides() }
  claim if result is some(new) { new.changes_van_at(now, day) }

  changed = try day.with_service(service, now)
  route = try Route.of(changed, map, now)
  visits = try route.schedule(map, route.tasks)
  new = checked_plan(changed, day.rides(), all_visits(day, route.tasks, visits))

  // The fixed stops weren't timed, but the van may still have to drive to them, and get back.
  if new.is_drivable(map, now) { new } else { none }
}

// Times the same stops again, with another party on this booking's rides. None of its stops may be
// fixed. Returns none if some promise can't be kept that way, or the van would be overfull.
pub fn change_party(day: Day, map: RoadMap, now: Int, booking: Str, party: Room) -> Day? {
  claim if result is some(new) { new.has_party_for(booking, party, day) }

  rides =
    day.rides().map(ride => if ride.booking == booking { Ride { ..ride, party } } else { ride })
  route = Route.of(day, map, now) else panic("a day's places are on the map")
  tasks = route.tasks.map(task => {
    ride = rides[task.trip]
    if ride.booking != booking { return task }
    (pickup, dropoff) = tasks_for(ride, task.trip, map) else panic("the places are on the map")
    if task.action is :pickup { pickup } else { dropoff }
  })

  visits = try route.schedule(map, tasks)
  day.with_trips(checked_trips(rides, all_visits(day, tasks, visits)))
}

// A stop that can still be moved. It has to begin from `earliest` to `latest`, and a drop-off at
// most `max_gap` after its pickup. `change` is what it adds to the van's load.
data Task {
  trip: Size,
  action: Action,
  place: Size,
  destination: Size,
  duration: Int,
  earliest: Int,
  latest: Int,
  max_gap: Int,
  change: Load,
}

fn tasks_for(ride: Ride, trip: Size, map: RoadMap) -> (Task, Task)? {
  Ride { party, promise, .. } = ride
  duration = stop_minutes(party)
  pickup = Task {
    trip,
    action: :pickup,
    place: try map.number(ride.from),
    destination: try map.number(ride.to),
    duration,
    earliest: ride.earliest_pickup(),
    latest: promise.pickup_until,
    max_gap: promise.longest_ride - duration,
    change: Load { seats: party.seats, wheelchairs: party.wheelchairs },
  }

  dropoff = Task {
    ..pickup,
    action: :dropoff,
    place: pickup.destination,
    latest: min(ride.latest_arrival() - duration, pickup.latest + pickup.max_gap),
    change: Load { seats: -party.seats, wheelchairs: -party.wheelchairs },
  }

  (pickup, dropoff)
}

// The part of a day that can still change. The van waits at `origin` from `waits_from`, and can
// leave at `free_at`, with `load`.
data Route {
  service: Service,
  depot: Size,
  origin: Size,
  waits_from: Int,
  free_at: Int,
  load: Load,
  trip_count: Size,
  tasks: List<Task>,
}

// Returns none if the van has to drive to or from a place that isn't on the map.
fn Route.of(day: Day, map: RoadMap, now: Int) -> Route? {
  service = day.service
  var origin = copy service.depot, waits_from = 0, tasks = List<Task>()
  for stop in day.stops() {
    if is_fixed(stop.visit, now) {
      (origin, waits_from) = (stop.place, stop.done)
      continue
    }

    trip = day.trips[stop.trip]
    (pickup, dropoff) = try tasks_for(trip.ride, stop.trip, map)
    tasks.push(
      if stop.action is :pickup {
        pickup
      } else if is_fixed(trip.pickup, now) {
        Task { ..dropoff, latest: min(dropoff.latest, trip.pickup.at + dropoff.max_gap) }
      } else {
        dropoff
      }
    )
  }

  // Those who are on board have a drop-off left, and no pickup.
  load = Load {
    seats: -tasks.sum(task => task.change.seats),
    wheelchairs: -tasks.sum(task => task.change.wheelchairs),
  }

  Route {
    service,
    depot: try map.number(service.depot),
    origin: try map.number(origin),
    waits_from,
    free_at: max(waits_from, max(service.starts.minute, now + driver_notice)),
    load,
    trip_count: day.trips.size,
    tasks,
  }
}

// Gives each task its earliest possible time, or returns none if no times suit this order. The van
// waits where it is until it has to set off.
//
// If a ride comes out too long, the only cure is to pick that party up later, so that they don't
// sit through the van's waits. That may delay other stops, so it's repeated until nothing moves.
fn Route.schedule(self, map: RoadMap, tasks: [Task]) -> List<Visit>? {
  var pickups = List<Int?>.filled(@trip_count + 1, none), visits = List<Visit>()
  loop {
    var place = @origin, free_at = @free_at, is_settled = true
    visits.clear()
    for task in tasks {
      drive = map.minutes_between(place, task.place)
      var at = max(free_at + drive, task.earliest)
      if task.action is :pickup {
        at = max(at, pickups[task.trip] else at)
        pickups[task.trip] = at
      } else if pickups[task.trip] is some(picked_up) and at - picked_up > task.max_gap {
        pickups[task.trip] = at - task.max_gap
        is_settled = false
      }

      if at > task.latest { return none }
      visits.push(Visit { sets_off: at - drive, at })
      (place, free_at) = (task.place, at + task.duration)
    }

    is_back_late = free_at + map.minutes_between(place, @depot) > @service.ends.minute
    if is_back_late and not tasks.is_empty() { return none }
    if is_settled { return visits }
  }
}

// How often the van leaves someone's destination with them on board, and how often a party gets on
// there just before they get off. Only stops that an older release saved can have either. Each save
// checks the same rule with code of its own, which is `kept_on_board` in rules/promises.stet.
data KeptOnBoard { driven_away: Int = 0, kept_waiting: Int = 0 }

// This goes backward, so that it knows who has yet to get off.
fn Route.kept_on_board(self, map: RoadMap, tasks: [Task]) -> KeptOnBoard {
  var kept = KeptOnBoard {}, bound_for = List.filled(map.place_count(), 0)
  var next = @depot, about_to_get_off = 0
  for task in reverse tasks {
    if task.place != next {
      kept.driven_away += bound_for[task.place]
      (next, about_to_get_off) = (task.place, 0)
    }

    if task.action is :pickup {
      kept.kept_waiting += about_to_get_off
      bound_for[task.destination] -= 1
    } else {
      about_to_get_off += 1
      bound_for[task.destination] += 1
    }
  }

  if @origin != next { kept.driven_away += bound_for[@origin] }
  kept
}

fn Route.long_waits(self, tasks: [Task], visits: [Visit]) -> Int {
  var count = 0, waits_from = @waits_from, on_board = @load.seats + @load.wheelchairs
  for index, task in tasks {
    if on_board > 0 and visits[index].sets_off - waits_from > longest_short_wait { count += 1 }
    waits_from = visits[index].at + task.duration
    on_board += task.change.seats + task.change.wheelchairs
  }

  count
}

// The van is at `place`, and can leave at `free_at`.
data Position { place: Size, free_at: Int }

// Where the van is once it has done this task as soon as it can, or none if that's too late.
fn Position.after(self, map: RoadMap, task: Task) -> Position? {
  at = max(@free_at + map.minutes_between(@place, task.place), task.earliest)
  if at > task.latest { return none }
  Position { place: task.place, free_at: at + task.duration }
}

// Gap `i` is the drive just before task `i`, or to the depot. The van can't begin it sooner than
// `start`, and has to be at `to` by `closes`, however the stops around it are timed.
data Gap { start: Position, to: Size, closes: Int, load: Load }

// Returns none if the route can't be driven as it is.
fn Route.gaps(self, map: RoadMap) -> List<Gap>? {
  visits = try @schedule(map, @tasks)
  var gaps = List<Gap>(), start = Position { place: @origin, free_at: @free_at }, load = @load
  for index, task in @tasks {
    gaps.push(Gap { start, to: task.place, closes: task.latest, load })
    start = Position { place: task.place, free_at: visits[index].at + task.duration }
    load.seats += task.change.seats
    load.wheelchairs += task.change.wheelchairs
  }

  gaps.push(Gap { start, to: @depot, closes: @service.ends.minute, load })
  for index, task in reverse @tasks {
    next = gaps[index + 1]
    in_time = next.closes - map.minutes_between(task.place, next.to) - task.duration
    gaps[index].closes = min(task.latest, in_time)
  }

  gaps
}

fn Gap.can_end_from(self, map: RoadMap, van: Position) -> Bool {
  van.free_at + map.minutes_between(van.place, @to) <= @closes
}

// The extra driving to call at this place.
fn Gap.detour(self, map: RoadMap, from: Size, place: Size) -> Int {
  map.minutes_between(from, place)
    + map.minutes_between(place, @to)
    - map.minutes_between(from, @to)
}

// Costs are compared by their long waits, and then by their extra driving.
data Cost { long_waits: Int, extra_driving: Int }

Cost is Ordered

data Way { tasks: List<Task>, cost: Cost }

// Returns the route's tasks with these two among them. Timing a whole route is slow, so the gaps'
// bounds first rule out what can't work.
fn Route.best_insertion(self, map: RoadMap, pickup: Task, dropoff: Task) -> List<Task>? {
  gaps = try @gaps(map)

  // An older release's stops may keep someone on board already, and they keep their order. To ask
  // for zero would refuse every ride on such a day, so a way just can't change these counts.
  already_kept = @kept_on_board(map, @tasks)
  var best: Way? = none
  for first, pickup_gap in gaps {
    var van = pickup_gap.start.after(map, pickup) else break
    pickup_detour = pickup_gap.detour(map, pickup_gap.start.place, pickup.place)
    for last in first..gaps.size {
      gap = gaps[last]
      if last > first { van = van.after(map, @tasks[last - 1]) else break }
      if not gap.can_end_from(map, van) or not @has_room(gap.load, pickup.change) { break }
      dropped_off = van.after(map, dropoff) else break
      if not gap.can_end_from(map, dropped_off) { continue }

      // Counting long waits means timing the route, so skip a way that couldn't win even with none.
      extra_driving = pickup_detour + gap.detour(map, van.place, dropoff.place)
      if best is some(way) and way.cost <= Cost { long_waits: 0, extra_driving } { continue }

      var tasks = copy @tasks
      tasks.insert(last, dropoff)
      tasks.insert(first, pickup)
      if @kept_on_board(map, tasks) != already_kept { continue }
      visits = @schedule(map, tasks) else continue
      cost = Cost { long_waits: @long_waits(tasks, visits), extra_driving }
      if best is some(way) and way.cost <= cost { continue }
      best = Way { tasks, cost }
    }
  }

  best?.tasks
}

fn Route.has_room(self, load: Load, party: Load) -> Bool {
  load.seats + party.seats <= @service.van.seats
    and load.wheelchairs + party.wheelchairs <= @service.van.wheelchairs
}

// Each trip's pickup and drop-off: the new times of the tasks, and the old ones of the fixed stops.
fn all_visits(day: Day, tasks: [Task], visits: [Visit]) -> Map<(Size, Action), Visit> {
  var all = Map<(Size, Action), Visit>()
  for stop in day.stops() { all[(stop.trip, stop.action)] = stop.visit }
  for index, task in tasks { all[(task.trip, task.action)] = visits[index] }
  all
}

fn checked_plan(day: Day, rides: [Ride], visits: Map<(Size, Action), Visit>) -> Day {
  claim result.runs_as(day) and result.rides() == rides

  day.with_trips(checked_trips(rides, visits)) else panic("the planner counts the room")
}

fn checked_trips(rides: [Ride], visits: Map<(Size, Action), Visit>) -> List<Trip> {
  claim result.map(trip => trip.ride) == rides

  var trips = List<Trip>()
  for index, ride in rides {
    trip = Trip.of(ride, visits[(index, :pickup)], visits[(index, :dropoff)])
    trips.push(trip else panic("the planner keeps each promise"))
  }

  trips
}
