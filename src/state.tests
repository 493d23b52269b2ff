// These tests break each rule in `State.rules` on purpose, since the routes never do.
import random
import server/members
import ./ride { Promise, Trip }
import ./roads { Road }
import ./samples {
  at, day_before, day_with, sample_ride, time_at, usual_service, village_map, wheelchair,
}

const date = Date { year: 2027, month: 3, day: 2 }

fn anns_ride() -> Ride { sample_ride("ann", "hall", "clinic", at("09:00")) }

fn state_with(day: Day) -> State {
  var state = State {}
  state.maps.put(map_key, Frozen.of(village_map()))
  state.days.put(date, day)
  state
}

fn moment_at(minute: Int) -> Moment { date.start_of_day() - 9h + 1m * minute }

// Returns the rule that this change breaks, if it's made at the minute `now` of the saved day.
fn broken_on(
  saved: Day,
  now: Int,
  change: fn(edit State, edit Tx),
  user: Str = "cy",
  rank: Int = Role.clerk.rank,
) -> Text? {
  before = state_with(saved)
  var after = copy before, tx = saved_state.fake_tx(user, moment_at(now), rank)
  change(edit after, edit tx)
  saved_state.run_rules(before, after, edit tx)
  tx.broken_rule.map(e => "{e.text()}")
}

// The same, at that time of day when these rides are booked.
fn broken_by(
  user: Str,
  role: Role,
  make_edit: fn(edit State),
  time: Str = "07:00",
  rides: List<Ride> = [anns_ride()],
) -> Text? {
  broken_on(day_with(rides), at(time), (state, _) => make_edit(edit state), user, role.rank)
}

fn use_road(edit state: State, minutes: Int) {
  state.maps.put(map_key, Frozen.of(RoadMap.of([Road { from: "hall", to: "clinic", minutes }])))
}

// Ann's ride, with a pickup at `minute`, and this long for the drive.
fn retimed(minute: Int, drive: Int = 5) -> Day {
  pickup = Visit { sets_off: minute, at: minute }
  dropoff = Visit { sets_off: minute + 2, at: minute + 2 + drive }
  trip = Trip.of(anns_ride(), pickup, dropoff) else panic("that keeps the promise")
  Day(usual_service()).with_trips([trip]) else panic("that fits")
}

test "only a clerk changes the roads or a day's service" {
  expect broken_by("cy", :clerk, state => use_road(edit state, 4)) is none
  expect broken_by("di", :driver, state => use_road(edit state, 4))
    == "only a clerk changes the roads"

  next = Date { ..date, day: 3 }
  expect broken_by("cy", :clerk, state => state.days.put(next, day_with([]))) is none
  expect broken_by("di", :driver, state => state.days.put(next, day_with([])))
    == "only a clerk opens, changes or closes a day"
}

test "nobody gives a role as high as their own, or makes an admin" {
  for (own, given, rule) in [
    (2, 1, none),
    (2, 2, some("nobody gives a role as high as their own")),
    (4, 2, none),
    (4, 3, some("an admin is only added at startup")),
  ] {
    broken = broken_on(day_with([]), 0, rank: own, change: (_, tx) => {
      member = members.add_account(edit tx, "new", members.no_password(), database)
      members.set_role(edit tx, member.id, given, members.allowed_by_app(), database)
    })

    expect broken == rule
  }
}

test "the van can drive each stop list" {
  rule = "the van can drive each stop list"
  expect broken_by("cy", :clerk, state => use_road(edit state, 6)) == rule
  expect broken_by("cy", :clerk, state => state.days.put(date, retimed(540, drive: 4))) == rule
}

test "a ride is added, changed or removed only by its passenger or a clerk" {
  rule = "only its passenger or a clerk changes a ride"
  expect broken_by("bo", :resident, state => state.days.put(date, day_with([
    anns_ride(),
    bos_ride(),
  ]))) is none
  expect broken_by("ann", :resident, state => state.days.put(date, day_with([
    anns_ride(),
    bos_ride(),
  ]))) == rule
  expect broken_by("bo", :driver, state => state.days.put(date, day_with([]))) == rule
  expect broken_by("cy", :clerk, state => state.days.put(date, day_with([]))) is none

  var later = anns_ride()
  later.promise.pickup_until += 1
  expect broken_by("bo", :resident, state => state.days.put(date, day_with([later]))) == rule
}

fn bos_ride() -> Ride { sample_ride("bo", "hall", "clinic", at("11:00")) }

fn anns_fallback() -> Ride {
  Ride { ..sample_ride("ann", "clinic", "hall", at("15:00")), leg: :fallback }
}

// Returns the rule that a clerk breaks by replacing the day's rides.
fn broken_by_clerk(before: List<Ride>, after: [Ride]) -> Text? {
  broken_by("cy", :clerk, state => state.days.put(date, day_with(after)), rides: before)
}

test "a clerk's booking or cancellation leaves everyone else's rides alone" {
  rule = "a change alters the rides of at most one booking"
  (ann, bo) = (anns_ride(), bos_ride())
  expect broken_by_clerk([ann], [ann, bo]) is none and broken_by_clerk([ann, bo], [bo]) is none
  expect broken_by_clerk([bo], [bo, ann, anns_fallback()]) is none
  expect broken_by_clerk([ann], [bo]) == rule
  expect broken_by_clerk([ann, bo], []) == rule

  var later = anns_ride()
  later.promise.pickup_until += 1
  expect broken_by_clerk([ann], [later, bo]) == rule

  // Nor may it take another of the same passenger's rides, or one on another day.
  expect broken_by_clerk([ann], [Ride { ..bo, passenger: "ann" }]) == rule
  next = Date { ..date, day: 3 }
  expect broken_by("cy", :clerk, state => {
    state.days.put(next, day_with([bo]))
    state.days.put(date, day_with([]))
  }) == rule
}

test "a change to the roads or to a day alters no ride" {
  rule = "a change to the roads or to a day alters no ride"
  expect broken_by("cy", :clerk, state => state.days.remove(date)) == rule

  later_start = Day(Service { ..usual_service(), starts: time_at("10:00") })
  expect broken_by("cy", :clerk, state => state.days.put(date, later_start)) == rule
  expect broken_by("cy", :clerk, state => {
    use_road(edit state, 60)
    state.days.put(date, day_with([]))
  }) == rule
}

test "a promise only changes by a swap of its return" {
  rule = "a promise only changes by a swap of its return"
  (ann, held) = (anns_ride(), anns_fallback())
  var later = anns_ride()
  later.promise.pickup_until += 1
  expect broken_by_clerk([ann], [later]) == rule

  sooner = Ride { ..sample_ride("ann", "clinic", "hall", at("14:44")), leg: :earlier_return }
  expect broken_by_clerk([ann, held], [ann, sooner]) is none
  for worse in [
    Ride { ..sooner, promise: Promise { ..sooner.promise, pickup_until: at("15:00") } },
    Ride { ..sooner, promise: Promise { ..sooner.promise, arrive_by: at("15:51") } },
    Ride { ..sooner, promise: Promise { ..sooner.promise, longest_ride: 41 } },
    Ride { ..sooner, to: "river" },
    Ride { ..sooner, party: wheelchair },
    Ride { ..sooner, passenger: "bo" },
    Ride { ..sooner, leg: :fallback },
    Ride { ..sooner, leg: :later_return },
  ] {
    expect broken_by_clerk([ann, held], [ann, worse]) == rule
  }

  put_off = Ride { ..sample_ride("ann", "clinic", "hall", at("15:01")), leg: :later_return }
  expect broken_by_clerk([ann, held], [ann, put_off]) is none
  expect broken_by("bo", :driver, rides: [ann, held], make_edit: state => {
    state.days.put(date, day_with([ann, put_off]))
  }) == "only its passenger or a clerk changes a ride"

  for worse in [
    Ride { ..put_off, promise: Promise { ..put_off.promise, pickup_from: at("15:00") } },
    Ride { ..put_off, promise: Promise { ..put_off.promise, longest_ride: 41 } },
    Ride { ..put_off, to: "river" },
    Ride { ..put_off, party: wheelchair },
    Ride { ..put_off, leg: :fallback },
    Ride { ..put_off, leg: :earlier_return },
  ] {
    expect broken_by_clerk([ann, held], [ann, worse]) == rule
  }
}

fn in_wheelchair(ride: Ride) -> Ride { Ride { ..ride, party: wheelchair } }

test "a change of party applies to all of one booking, and alters nothing else" {
  (ann, back, bo) = (anns_ride(), anns_fallback(), bos_ride())
  (new_ann, new_back) = (in_wheelchair(ann), in_wheelchair(back))
  expect broken_by_clerk([ann, back, bo], [new_ann, new_back, bo]) is none

  rule = "a change of party applies to all of a booking"
  expect broken_by_clerk([ann, back], [new_ann, back]) == rule
  expect broken_by_clerk([ann, back], [ann, new_back]) == rule
  expect broken_by_clerk([ann, back], [new_ann]) == "nobody is left without their return"
  expect broken_by_clerk([ann, bo], [new_ann, in_wheelchair(bo)])
    == "a change alters the rides of at most one booking"

  looser = Ride { ..new_ann, promise: Promise { ..ann.promise, longest_ride: 46 } }
  expect broken_by_clerk([ann], [looser]) == "a promise only changes by a swap of its return"
  expect broken_by("bo", :driver, state => state.days.put(date, day_with([new_ann])))
    == "only its passenger or a clerk changes a ride"
  expect broken_by("ann", :resident, state => state.days.put(date, day_with([new_ann])), "08:56")
    == "the driver has notice of every change"
}

test "the driver has notice of every change" {
  rule = "the driver has notice of every change"
  expect broken_by("cy", :clerk, state => state.days.put(date, retimed(550)), "08:55") is none
  expect broken_by("cy", :clerk, state => state.days.put(date, retimed(550)), "08:56") == rule
  expect broken_by("cy", :clerk, state => state.days.remove(date), "08:56") == rule

  sudden = day_with([anns_ride(), sample_ride("bo", "hall", "clinic", at("08:00"))])
  expect broken_by("cy", :clerk, state => state.days.put(date, sudden), "07:55") is none
  expect broken_by("cy", :clerk, state => state.days.put(date, sudden), "07:56") == rule
}

// Ann's ride ends at the clinic, which is this far from the depot.
fn use_depot(edit state: State, depot: Str, minutes: Int) {
  roads = village_map().roads + [Road { from: "clinic", to: depot, minutes }]
  state.maps.put(map_key, Frozen.of(RoadMap.of(roads)))
  day = Day(Service { ..usual_service(), depot }).with_trips(day_with([anns_ride()]).trips)
  state.days.put(date, day else panic("it's the same van"))
}

test "the driver has notice of when the van goes back to its depot, and where that is" {
  rule = "it's too late to change the van's drive back to its depot"
  for (depot, minutes) in [("hall", 4), ("garage", 5)] {
    expect broken_by("cy", :clerk, state => use_depot(edit state, depot, minutes), "17:50") is none
    expect broken_by("cy", :clerk, state => use_depot(edit state, depot, minutes), "17:51") == rule
  }

  expect broken_by("cy", :clerk, state => use_depot(edit state, "hall", 5), "17:51") is none
}

test "a van that's on duty only moves by driving" {
  rule = "a van that's on duty only moves by driving"
  moved = Day(Service { ..usual_service(), depot: "river", starts: time_at("13:00") })
  for (time, is_on_duty) in [("07:59", false), ("08:00", true), ("12:00", true), ("19:00", true)] {
    expect broken_by("cy", :clerk, state => state.days.put(date, moved), time, rides: [])
      == if is_on_duty { some(rule) } else { none }
  }

  // Once the van has set off for Ann, the rest of the day is planned from there.
  expect broken_by("cy", :clerk, state => use_depot(edit state, "garage", 5), "09:00") is none
}

test "at any minute, a new depot is saved just if the van isn't waiting at the old one" {
  (places, map) = (village_map().places(), village_map())
  (first_stop, depot) = (each(0..6), each(0..5))
  day = day_with([
    sample_ride("ann", places[first_stop], places[(first_stop + 1) % 6], at("08:30")),
  ])
  service = Service { ..day.service, depot: places.filter(it => it != "hall")[depot] }
  for now in at("07:50")..at("08:50") {
    new = planner.replan(day, service, map, now) else continue
    broken = broken_on(day, now, (state, _) => state.days.put(date, new))
    is_waiting = at("08:00") <= now < day.trips[0].pickup.sets_off
    expect (broken is not none) == is_waiting
    expect day.is_waiting_at_depot(now) == is_waiting
  }
}

test "nobody is left without their return, unless they give it up" {
  rides: List<Ride> = [anns_ride(), anns_fallback()]
  expect broken_by(
    "cy",
    :clerk,
    state => state.days.put(date, day_with([anns_ride()])),
    rides: rides,
  ) == "nobody is left without their return"
  expect broken_by("ann", :resident, state => state.days.put(date, day_with([])), rides: rides)
    is none

  rule = broken_by("ann", :resident, rides: rides, make_edit: state => {
    state.days.put(date, day_with([anns_ride()]))
    state.returns_given_up.put("ann", "ann")
  })

  expect rule is none
}

// A day with these stops, 12 minutes apart from 09:00. A ride's first is its pickup.
fn day_in_order(stops: [Ride]) -> Day {
  var trips = List<Trip>()
  for first, ride in stops {
    last = stops.find_last_where(it => it == ride) else panic("it's among them")
    if last == first { continue }
    [pickup, dropoff] = [first, last].map(i => Visit { sets_off: 530 + 12 * i, at: 540 + 12 * i })
      else panic("there are two")
    trips.push(Trip.of(ride, pickup, dropoff) else panic("any morning stop keeps its promise"))
  }

  Day(usual_service()).with_trips(trips) else panic("they fit")
}

fn morning_ride(name: Str, from: Str, to: Str) -> Ride {
  promise = Promise { pickup_from: 540, pickup_until: 700, arrive_by: 720, longest_ride: 180 }
  Ride { ..sample_ride(name, from, to, 540), promise }
}

fn broken_by_order(before: [Ride], after: [Ride]) -> Text? {
  new = day_in_order(after)
  broken_on(day_in_order(before), at("07:00"), (state, _) => state.days.put(date, new))
}

test "nobody is kept on board at their own stop, unless that was already saved" {
  rule = "nobody is kept on board at their own stop"
  (ann, bo) = (morning_ride("ann", "hall", "clinic"), morning_ride("bo", "clinic", "hall"))
  expect broken_by_order([ann, ann], [ann, ann, bo, bo]) is none
  expect broken_by_order([ann, ann], [ann, bo, ann, bo]) == rule
  expect broken_by_order([ann, ann], [ann, bo, bo, ann]) == rule

  // She may wait while others get off, but the van can't then leave with her.
  (cy, di) = (morning_ride("cy", "hall", "clinic"), morning_ride("di", "hall", "station"))
  expect broken_by_order([ann, ann, di, di], [ann, cy, di, cy, ann, di]) is none
  expect broken_by_order([ann, ann, di, di], [ann, cy, di, cy, di, ann]) == rule

  saved = [ann, bo, bo, ann]
  expect broken_by_order(saved, [ann, bo, bo, ann, cy, cy]) is none
  expect broken_by_order(saved, [ann, cy, bo, bo, ann, cy]) == rule
}

// A chain of roads through some of the village's places.
fn any_map(edit rng: random.Rng) -> RoadMap {
  var places = village_map().places()
  rng.shuffle(edit places)
  RoadMap.of(List.filled_by(rng.below(6), i => {
    Road { from: places[i], to: places[i + 1], minutes: 1 + rng.below(120) }
  }))
}

test "a day that's over has no say in the roads, and stays as it was" (seed: Int) {
  var rng = random.new(seed), day = Day(usual_service())
  places = village_map().places()
  for number in 0..rng.below(6) {
    ride = sample_ride("{number}", places[rng.below(6)], places[rng.below(6)], 900 + rng.below(180))
    day = planner.add(day, village_map(), day_before, ride) else continue
  }

  (map, now) = (any_map(edit rng), at("18:00") + rng.below(400))
  broken = broken_on(day, now, (state, tx) => {
    state.set_map(Frozen.of(map), tx.now)
    expect state.map().roads == map.roads and state.days.get(date) == day
  })

  expect broken is none

  for place in map.places() {
    expect planner.add(day, map, now, sample_ride("late", place, place, 1380)) is none
  }
}
