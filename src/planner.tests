import random
import ./samples {
  at, day_before, day_with, morning_train, random_map, random_service, sample_ride, time_at,
  usual_service, village_map, wheelchair,
}
import ./clock { ClockTime }
import ./roads { Road, RoadMinutes }
import ./route_model { Plan, cost_of }
import ./service { Room }

fn fits(day: Day, ride: Ride, now: Int = day_before) -> Bool {
  add(day, village_map(), now, ride) is not none
}

fn listing(day: Day) -> Text {
  day.stops()
    .map(stop => {
      sign = if stop.action is :pickup { "+" } else { "-" }
      "{ClockTime { minute: stop.visit.at }} {sign}{day.trips[stop.trip].ride.passenger}"
    })
    .join(", ")
}

test "a passenger on the way is picked up on the way" {
  ann = sample_ride("ann", "hill", "station", at("09:00"))
  bo = sample_ride("bo", "bridge", "clinic", at("09:00"))
  expect listing(day_with([ann])) == "09:00 +ann, 09:21 -ann"
  expect listing(day_with([ann, bo])) == "09:00 +ann, 09:06 +bo, 09:16 -bo, 09:25 -ann"
}

test "a pickup moves later in its window to keep the ride short enough" {
  var ann = sample_ride("ann", "hill", "clinic", at("09:00"))
  ann.promise.longest_ride = 20
  bo = sample_ride("bo", "bridge", "clinic", at("09:15"))
  expect listing(day_with([bo, ann])) == "09:07 +ann, 09:15 +bo, 09:25 -ann, 09:27 -bo"
}

test "a ride that would break another's promise is refused" {
  var ann = sample_ride("ann", "hill", "station", at("09:00"))
  ann.promise.arrive_by = at("09:27")
  expect fits(day_with([ann]), sample_ride("bo", "bridge", "clinic", at("09:00")))
  expect not fits(day_with([ann]), sample_ride("bo", "river", "hall", at("09:00")))
}

test "a pickup waits until the party is off their train, even if their window opens sooner" {
  var ann = sample_ride("ann", "station", "clinic", at("10:03"), wheelchair)
  ann.connection = :meets(morning_train())
  expect listing(day_with([ann])) == "10:08 +ann, 10:20 -ann"
  ann.promise.pickup_until = at("10:07")
  expect not fits(day_with([]), ann)
}

test "a drop-off leaves time for its train, even if a later arrival was promised" {
  var ann = sample_ride("ann", "clinic", "station", at("09:33"), wheelchair)
  ann.connection = :catches(morning_train())
  expect day_with([ann]).trips[0].latest_dropoff() == at("09:45")
  ann.promise.pickup_from += 1
  expect not fits(day_with([]), ann)
}

test "room is counted between each pair of stops" {
  family = sample_ride("family", "hill", "clinic", at("09:00"), Room { seats: 3 })
  day = day_with([family, sample_ride("chair", "hill", "clinic", at("09:00"), wheelchair)])
  expect not fits(day, sample_ride("bo", "bridge", "station", at("09:00")))
  expect not fits(day, sample_ride("bo", "bridge", "station", at("09:00"), wheelchair))
  expect fits(day, sample_ride("bo", "clinic", "station", at("09:15"), Room { seats: 3 }))
  expect not fits(day_with([]), sample_ride("bo", "hall", "clinic", at("09:00"), Room { seats: 4 }))
}

test "the van can't turn back once it has set off" {
  day = day_with([sample_ride("ann", "hill", "clinic", at("09:00"))])  // It sets off at 08:50.
  bo = sample_ride("bo", "hall", "clinic", at("08:45"))
  expect fits(day, bo, now: at("08:45")) and not fits(day, bo, now: at("08:46"))
}

fn map_with(minutes_to_hill: RoadMinutes) -> RoadMap {
  RoadMap.of([Road { from: "hall", to: "hill", minutes: minutes_to_hill }])
}

test "a day is timed again for new roads, unless that would break a promise" {
  day = day_with([sample_ride("ann", "hall", "hill", at("09:00"))])
  expect replan(day, day.service, map_with(36), day_before).map(listing) == "09:00 +ann, 09:38 -ann"
  expect replan(day, day.service, map_with(37), day_before) is none
  expect replan(day, day.service, RoadMap.empty(), day_before) is none

  // A fixed stop can't be put off, and once the van has set off, its times stay as they are.
  expect replan(day, day.service, map_with(10), at("09:01")) == day
  expect replan(day, day.service, map_with(11), at("09:01")) is none
  expect replan(day, day.service, map_with(37), at("09:02")) == day
}

test "a day's service may change, unless that would break a promise" {
  day = day_with([sample_ride("ann", "hall", "hill", at("09:00"), Room { seats: 2 })])
  (usual, map) = (day.service, village_map())
  later = replan(day, Service { ..usual, starts: time_at("09:15") }, map, day_before)
  expect later.map(listing) == "09:15 +ann, 09:27 -ann"
  expect replan(day, Service { ..usual, starts: time_at("09:16") }, map, day_before) is none
  expect replan(day, Service { ..usual, van: Room { seats: 1 } }, map, day_before) is none
  for now in [day_before, Int(at("09:20"))] {
    expect replan(day, Service { ..usual, ends: time_at("09:24") }, map, now) is not none
    expect replan(day, Service { ..usual, ends: time_at("09:23") }, map, now) is none
  }
}

test "a ride is added just when the model finds a place for it, and at as little cost" {
  map = village_map()
  places = map.places()
  var added = 0, refused = 0
  for seed in 0..150 {
    var rng = random.new(seed), day = Day(usual_service())
    begins = if seed % 2 == 0 { 470 } else { 960 }
    var now = begins - rng.below(60)
    for number in 0..12 {
      now += rng.below(12)
      party = if rng.below(4) == 0 { wheelchair } else { Room { seats: 1 + rng.below(2) } }
      (from, to) = (places[rng.below(6)], places[rng.below(6)])
      var ride = sample_ride("{number}", from, to, begins + rng.below(110), party)
      ride.promise.longest_ride = 10 + rng.below(35)

      (plan, result) = (Plan.of(day, map, now), add(day, map, now, ride))
      expect result.map(new => cost_of(new, map)) == plan.least_cost(ride)
      if result is some(new) {
        expect new.is_drivable(map, now)
        expect day.stops().all(stop => not is_fixed(stop.visit, now) or new.stops().has(stop))
        (day, added) = (new, added + 1)
      } else {
        refused += 1
      }
    }
  }

  expect added > 400 and refused > 400
}

// A day as an older release might have saved it, with its stops in any order that keeps the
// promises.
fn day_in_any_order(edit rng: random.Rng) -> Day {
  var day = Day(usual_service())
  for number in 0..30 {
    (ride, map) = (busy_ride("saved {number}", edit rng), village_map())
    route = Route.of(day, map, day_before) else panic("its places are on the map")
    (pickup, dropoff) = tasks_for(ride, day.trips.size, map) else panic("they're on the map")
    var tasks = copy route.tasks
    last = rng.below(tasks.size + 1)
    tasks.insert(last, dropoff)
    tasks.insert(rng.below(last + 1), pickup)
    visits = route.schedule(map, tasks) else continue
    trips = checked_trips(day.rides() + [ride], all_visits(day, tasks, visits))
    day = day.with_trips(trips) else continue
  }

  day
}

// A ride among three places, with a limit that lets it be taken a long way round.
fn busy_ride(name: Str, edit rng: random.Rng) -> Ride {
  (places, from) = (["hall", "clinic", "station"], rng.below(3))
  var ride =
    sample_ride(name, places[from], places[(from + 1 + rng.below(2)) % 3], 540 + rng.below(120))
  (ride.promise.longest_ride, ride.promise.arrive_by) = (120, ride.promise.pickup_until + 120)
  ride
}

test "stops that were saved in a bad order keep it, and a new ride fits where it keeps no more on board" {
  map = village_map()
  var added = 0, refused = 0
  for seed in 0..150 {
    var rng = random.new(seed)
    day = day_in_any_order(edit rng)
    if route_model.kept_on_board(Plan.of(day, map, day_before).calls) == (0, 0) { continue }
    for _ in 0..4 {
      (ride, now) = (busy_ride("new", edit rng), 500 + rng.below(120))
      (plan, result) = (Plan.of(day, map, now), add(day, map, now, ride))
      expect result.map(new => cost_of(new, map)) == plan.least_cost(ride)
      if result is some(new) {
        expect Plan.of(new, map, now).calls.filter(call => call.ride != ride) == plan.calls
        added += 1
      } else {
        refused += 1
      }
    }
  }

  expect added > 100 and refused > 100
}

test "a ride goes where there are the fewest long waits, and then the least driving" {
  map = village_map()
  for seed in 0..400 {
    var rng = random.new(seed), day = Day(usual_service()), now = 500
    for number in 0..6 {
      now += rng.below(25)
      ride = busy_ride("{number}", edit rng)
      result = add(day, map, now, ride)
      expect result.map(new => cost_of(new, map)) == Plan.of(day, map, now).least_cost(ride)
      day = result else continue
    }
  }
}

test "a wait is long once it's over 20 minutes" {
  var ann = sample_ride("ann", "station", "hall", at("09:00"))
  ann.promise.longest_ride = 50
  for (bos_window, stops) in [
    ("09:29", "09:00 +ann, 09:29 +bo, 09:36 -bo, 09:38 -ann"),
    ("09:30", "09:00 +ann, 09:14 -ann, 09:30 +bo, 09:37 -bo"),
  ] {
    expect listing(day_with([ann, sample_ride("bo", "clinic", "hall", at(bos_window))])) == stops
  }
}

test "new roads and a new service are refused just when the model finds no times for the stops" {
  places = village_map().places()
  var accepted = 0, refused = 0
  for seed in 0..400 {
    var rng = random.new(seed), day = Day(usual_service())
    for number in 0..6 {
      (from, to) = (places[rng.below(6)], places[rng.below(6)])
      ride = sample_ride("{number}", from, to, 480 + rng.below(90))
      day = add(day, village_map(), day_before, ride) else continue
    }

    (map, service, now) = (random_map(edit rng), random_service(edit rng), 440 + rng.below(160))
    plan = Plan { ..Plan.of(day, map, now), service }
    result = replan(day, service, map, now)
    expect (result is not none) == plan.allows(plan.calls)
    if result is some(new) {
      expect new.is_drivable(map, now)
      expect day.stops().all(stop => not is_fixed(stop.visit, now) or new.stops().has(stop))
      accepted += 1
    } else {
      refused += 1
    }
  }

  expect accepted > 100 and refused > 100
}
