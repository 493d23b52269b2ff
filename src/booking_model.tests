// What each request should get, written from README.md and NOTES.md. Each `checked_` function makes
// the real call, and expects a refusal just when the model has that reason for one, and otherwise
// the best window that there is.
import random
import ./booking { Part, Ready, Refusal, Timing, Wish }
import ./day { Day }
import ./ride { Leg, Promise, Ride }
import ./roads { RoadMap }
import ./planner
import ./route_model { Plan, cost_of }
import ./samples {
  morning_train, random_map, random_service, second_train, usual_service, wheelchair,
}
import ./service { Room, Service, Train }

// The party may be picked up from `opens` to `closes`, and has to be off the van by `deadline`. The
// plan has to have them off by `expected_by` too, though that isn't promised.
data Need {
  wish: Wish,
  opens: Int,
  closes: Int,
  deadline: Int,
  is_later_better: Bool,
  expected_by: Int = 1439,
}

fn direct_minutes(plan: Plan, wish: Wish) -> Int {
  plan.drive(wish.from, wish.to) + if wish.party.wheelchairs > 0 { 10 } else { 4 }
}

// The rides of the passenger's other bookings. A ride only keeps them from another until the van
// gets to its drop-off.
fn other_rides(plan: Plan, wish: Wish) -> List<Ride> {
  plan.calls
    .filter(call => not call.is_pickup and call.ride.passenger == wish.passenger)
    .filter(call => not (call.fixed is some(visit) and visit.at <= plan.now))
    .filter(call => call.ride.booking != wish.booking)
    .map(call => call.ride)
}

fn other_promises(plan: Plan, wish: Wish) -> List<Promise> {
  other_rides(plan, wish).map(ride => ride.promise)
}

// Whether the van could do it, at a time when the passenger has no other ride.
fn Need.fits(self, plan: Plan) -> Bool {
  others = other_promises(plan, @wish)
  free_from: List<Int> = [@opens] + others.map(other => max(other.arrive_by, @opens))
  Set.of(free_from).keys().any(opens => {
    next = others.filter(other => other.arrive_by > opens).map(other => other.pickup_from).min()
    deadline = min(min(@deadline, @expected_by), next else 1439)
    if opens > min(@closes, deadline) { return false }

    Wish { booking, passenger, from, to, party, longest_ride } = @wish
    promise = Promise {
      pickup_from: opens,
      pickup_until: min(@closes, deadline),
      arrive_by: deadline,
      longest_ride: longest_ride else (direct_minutes(plan, @wish) + 20),
    }

    plan.has_place_for(Ride { booking, passenger, from, to, party, promise })
  })
}

// `new` is the plan with the ride that was booked for this need.
fn Need.judge(self, plan: Plan, new: Day) {
  trip = new.trips[new.trips.size - 1]
  promise = trip.ride.promise
  expect trip.arrival() <= @expected_by
  in_time = Promise { ..promise, arrive_by: min(promise.arrive_by, @expected_by) }
  expect plan.least_cost(Ride { ..trip.ride, promise: in_time }) == cost_of(new, plan.map)

  expect @opens <= promise.pickup_from and promise.pickup_until <= @closes
  expect promise.arrive_by <= @deadline
  for other in other_promises(plan, @wish) {
    expect other.arrive_by <= promise.pickup_from or promise.arrive_by <= other.pickup_from
  }

  // The van could be there when the window opens.
  expect Need { ..self, opens: promise.pickup_from, closes: promise.pickup_from }.fits(plan)

  // It couldn't come after the window, or else more than a window's length before it.
  better = if @is_later_better {
    Need { ..self, opens: promise.pickup_until + 1 }
  } else {
    Need { ..self, closes: promise.pickup_from - 16 }
  }

  expect not better.fits(plan)
}

data Errand { done_at: Size? }

pub fn ready_time(ready: Ready, party: Room) -> Size {
  match ready {
    :at(minute) => minute
    :off(train) => train.arrives.minute + if party.wheelchairs > 0 { 10 } else { 5 }
  }
}

// A return shows the train that was named, or else none.
fn judge_train(new: Day, ready: Ready?) {
  shown = new.trips[new.trips.size - 1].ride.connection
  if ready is some(:off(train)) { expect shown == :meets(train) } else { expect shown is none }
}

// Fails with the reason why the ride shouldn't be booked.
fn outbound_need(plan: Plan, wish: Wish, timing: Timing, errand: Errand? = none) -> Need {
  for other in other_rides(plan, wish) {
    match (timing, other.connection) {
      (:by_train(:meets(asked)), some(:meets(held)))
        | (:by_train(:catches(asked)), some(:catches(held))) => if asked.name == held.name {
          fail Refusal.already_booked
        }
      else => {}
    }
  }

  bookings = plan.calls.count(call => {
    call.is_pickup and call.ride.passenger == wish.passenger and call.ride.leg is :outbound
  })

  if bookings >= 8 { fail Refusal.too_many_bookings }
  direct = direct_minutes(plan, wish)
  if wish.longest_ride is some(limit) and limit < direct { fail Refusal.ride_limit_too_short }

  walk = if wish.party.wheelchairs > 0 { 10 } else { 5 }
  (ideal, deadline, is_later_better) = match timing {
    :arrive_by(minute) => (minute - direct, Int(minute), true)
    :by_train(:catches(train)) =>
      (train.departs.minute - walk - direct, train.departs.minute - walk, true)
    :by_train(:meets(train)) => (train.arrives.minute + walk, Int(plan.service.ends.minute), false)
  }

  opens = if is_later_better { max(ideal - 60, 0) } else { ideal }
  var need = Need {
    wish,
    opens,
    closes: min(ideal + 60, deadline - direct),
    deadline,
    is_later_better,
  }

  // An errand off a train arrives within the usual limit of its window's end. That's at most 15
  // minutes after the pickup, and an hour after the ideal time.
  var is_done_too_soon = false
  if errand is some(Errand { done_at }) and timing is :by_train(:meets(_)) {
    usual = direct + 20
    need.wish.longest_ride = min(wish.longest_ride else usual, 15 + usual)
    need.deadline = min(need.deadline, ideal + 60 + usual)
    is_done_too_soon = done_at is some(done) and done < ideal + direct
    if done_at is some(done) and not is_done_too_soon { need.deadline = min(need.deadline, done) }
    need.closes = min(need.closes, need.deadline - direct)
  }

  if need.closes < plan.now + 5 { fail Refusal.too_late }

  // It stays on the same side of each of the passenger's other rides as its ideal time is.
  for other in other_promises(plan, wish) {
    if other.pickup_from < ideal + direct and ideal < other.arrive_by {
      fail Refusal.already_booked
    }

    if other.pickup_from < ideal { need.opens = max(need.opens, other.arrive_by) }
    if other.pickup_from > ideal { need.deadline = min(need.deadline, other.pickup_from) }
  }

  if not need.fits(plan) { fail Refusal.no_room }
  if is_done_too_soon { fail Refusal.done_before_arrival }
  need
}

fn last_promise(day: Day) -> Promise { day.trips[day.trips.size - 1].ride.promise }

pub fn checked_book(day: Day, map: RoadMap, now: Int, wish: Wish, timing: Timing) -> Day {
  plan = Plan.of(day, map, now)
  need = outbound_need(plan, wish, timing) catch reason {
    expect booking.book(day, map, now, wish, timing) fails e and e == reason
    fail reason
  }

  expect booking.book(day, map, now, wish, timing) succeeds
  new = booking.book(day, map, now, wish, timing)
  need.judge(plan, new)
  new
}

// Unless it's off a train, an errand's outbound ride is the one that it would get one way.
fn checked_outbound(
  day: Day,
  map: RoadMap,
  now: Int,
  wish: Wish,
  timing: Timing,
  done_at: Size?,
) -> Day {
  if timing is not :by_train(:meets(_)) { return checked_book(day, map, now, wish, timing) }
  plan = Plan.of(day, map, now)
  need = outbound_need(plan, wish, timing, Errand { done_at })
  expect booking.outbound_alone(day, map, now, wish, timing, done_at) succeeds
  new = booking.outbound_alone(day, map, now, wish, timing, done_at)
  need.judge(plan, new)
  new
}

// The outbound ride is placed first, and the fallback has to fit around it.
fn fallback_need(with_outbound: Day, plan: Plan, wish: Wish, done_at: Size?) -> Need {
  arrives = last_promise(with_outbound).arrive_by
  if done_at is some(done) and done < arrives { fail Refusal.done_before_arrival }
  need = Need {
    wish: Wish { ..wish, from: wish.to, to: wish.from },
    opens: done_at else (arrives + 30),
    closes: 1439,
    deadline: 1439,
    is_later_better: done_at is none,
  }

  if not need.fits(plan) { fail Refusal.no_fallback }
  need
}

pub fn checked_errand(
  day: Day,
  map: RoadMap,
  now: Int,
  wish: Wish,
  timing: Timing,
  done_by: Ready?,
) -> Day {
  done_at = done_by.map(it => ready_time(it, wish.party))
  (with_outbound, need) = {
    alone = checked_outbound(day, map, now, wish, timing, done_at)
    if timing is :by_train(:catches(caught)) and done_by is some(:off(last)) {
      if caught.name == last.name { fail Refusal.done_before_arrival }
      if caught.departs.minute > last.arrives.minute { fail Refusal.done_before_arrival }
    }

    (alone, fallback_need(alone, Plan.of(alone, map, now), wish, done_at))
  } catch reason {
    expect booking.book_errand(day, map, now, wish, timing, done_by) fails e and e == reason
    fail reason
  }

  expect booking.book_errand(day, map, now, wish, timing, done_by) succeeds
  new = booking.book_errand(day, map, now, wish, timing, done_by)
  expect new.trips[day.trips.size].ride.promise == last_promise(with_outbound)
  need.judge(Plan.of(with_outbound, map, now), new)
  judge_train(new, done_by)
  new
}

// Returns the kind of return to look for, or none if the van has already set off for theirs. `plan`
// is the day without that return.
fn return_need(day: Day, plan: Plan, id: Str, ready: Ready?) -> (Leg, Need)? {
  now = plan.now
  trips = day.trips.filter(trip => trip.ride.booking == id)
  held = trips.first_where(trip => trip.ride.leg is not :outbound) else fail Refusal.no_return
  if trips.any(trip => trip != held and now < trip.dropoff.at) { fail Refusal.not_there_yet }
  if now > held.pickup.at { fail Refusal.too_late }

  Ride { passenger, from, to, party, promise, leg, .. } = held.ride
  time = ready.map(it => ready_time(it, party)) else 0
  is_ahead = time > now
  if held.pickup.sets_off < now + 5 {
    if is_ahead and held.pickup.at < time { fail Refusal.too_late }
    return none
  }

  wish = Wish { booking: id, passenger, from, to, party, longest_ride: promise.longest_ride }
  if is_ahead and promise.pickup_from < time {
    later = Need { wish, opens: time, closes: 1439, deadline: 1439, is_later_better: false }
    if not later.fits(plan) { fail Refusal.no_room }
    return (:later_return, later)
  }

  earlier = Need {
    wish,
    opens: max(now + 5, time),
    closes: promise.pickup_from - if leg is :fallback { 1 } else { 16 },
    deadline: promise.arrive_by,
    is_later_better: false,
    expected_by: held.arrival() - 1,
  }

  (:earlier_return, earlier)
}

pub fn checked_ready(day: Day, map: RoadMap, now: Int, id: Str, ready: Ready?) -> Day? {
  // The new return may use the room and the time of the one that it replaces.
  var plan = Plan.of(day, map, now)
  plan.calls.retain(call => call.ride.booking != id or call.ride.leg is :outbound)

  wanted = return_need(day, plan, id, ready) catch reason {
    expect booking.report_ready(day, map, now, id, ready) fails e and e == reason
    fail reason
  }

  expect booking.report_ready(day, map, now, id, ready) succeeds
  result = booking.report_ready(day, map, now, id, ready)
  expect (result is not none) == (wanted is some((_, need)) and need.fits(plan))
  if (wanted, result) is (some((leg, need)), some(new)) {
    expect new.return_of(id)?.ride.leg == leg
    need.judge(plan, new)
    judge_train(new, ready)

    // An earlier return is promised its whole ride limit, as far as its passenger is free for that.
    promise = last_promise(new)
    next = other_promises(plan, need.wish)
      .map(it => it.pickup_from)
      .filter(it => it > promise.pickup_from)
      .min()
    if leg is :earlier_return {
      expect promise.arrive_by
        == min(promise.pickup_until + promise.longest_ride, min(need.deadline, next else 1439))
    }
  }

  result
}

// Half of the reports name no time. The others' times may have come, or be near or far ahead.
pub fn random_ready(day: Day, now: Int, id: Str, edit rng: random.Rng) -> Ready? {
  is_at_station = day.outbound_of(id)?.ride.to == "station"
  match rng.below(6) {
    0 if is_at_station => some(:off(day.service.trains[rng.below(2)]))
    0 | 1 => some(:at(now - 5 + rng.below(30)))
    2 => some(:at(now + rng.below(180)))
    else => none
  }
}

pub fn checked_cancel(day: Day, map: RoadMap, now: Int, id: Str, which: Part) -> Day {
  has_set_off = day.trips.any(trip => {
    is_named =
      trip.ride.booking == id and (which is :whole_booking or trip.ride.leg is not :outbound)
    is_named and trip.pickup.sets_off < now + 5
  })

  if has_set_off {
    expect booking.cancel(day, map, now, id, which) fails :too_late
  } else {
    expect booking.cancel(day, map, now, id, which) succeeds
  }

  booking.cancel(day, map, now, id, which)
}

// The day has to have that booking.
pub fn checked_party(day: Day, map: RoadMap, now: Int, id: Str, party: Room) -> Day {
  var plan = Plan.of(day, map, now)
  has_set_off = plan.calls.any(call => call.ride.booking == id and call.fixed is not none)
  is_same = plan.calls.all(call => call.ride.booking != id or call.ride.party == party)
  for edit call in plan.calls {
    if call.ride.booking == id { call.ride.party = party }
  }

  if has_set_off {
    expect booking.change_party(day, map, now, id, party) fails :too_late
  } else if plan.allows(plan.calls) {
    expect booking.change_party(day, map, now, id, party) succeeds
  } else {
    expect booking.change_party(day, map, now, id, party) fails :no_room
  }

  // It has the same stops in the same order, with the same promises, and the fixed ones' times.
  new = booking.change_party(day, map, now, id, party)
  expect Plan.of(new, map, now).calls == plan.calls
  if is_same { expect new == day }
  new
}

pub fn random_party(edit rng: random.Rng) -> Room {
  wheelchairs = [0, 0, 0, 1, 1, 2][rng.below(6)]
  Room { seats: rng.below(3) + if wheelchairs == 0 { 1 } else { 0 }, wheelchairs }
}

// Whether everyone who is on the van at that minute, or getting on or off, fits in it.
fn has_room_at(day: Day, minute: Int, van: Room) -> Bool {
  var seats = 0, chairs = 0
  for trip in day.trips {
    party = trip.ride.party
    is_off = minute >= trip.dropoff.at + if party.wheelchairs > 0 { 5 } else { 2 }
    if minute < trip.pickup.at or is_off { continue }
    (seats, chairs) = (seats + party.seats, chairs + party.wheelchairs)
  }

  seats <= van.seats and chairs <= van.wheelchairs
}

fn checked_change_of_van(day: Day, map: RoadMap, now: Int, van: Room) -> Day? {
  result = planner.replan(day, Service { ..day.service, van }, map, now)
  rest_of_day = List.filled_by(1440 - now, i => now + i)
  expect (result is not none) == rest_of_day.all(minute => has_room_at(day, minute, van))
  if result is some(new) {
    expect new.service.van == van
    expect day.stops().all(stop => stop.visit.sets_off >= now + 5 or new.stops().has(stop))
  }

  result
}

// The `count` minutes from `first` on.
pub data Span { first: Int, count: Int }

fn Span.draw(self, edit rng: random.Rng) -> Int { @first + rng.below(@count) }

// What random requests are drawn from. One in `errand_odds` of the rides to the station names a
// train home. Of the other requests, one in as many is an open errand, and one has a `done_by`.
pub data Mix {
  passengers: Int,
  ride_limits: Span,
  arrivals: Span,
  done_times: Span,
  trains_home: List<Train>,
  errand_odds: Int,
}

// Three passengers are few enough that their own rides get in each other's way.
fn morning_mix(now: Int) -> Mix {
  Mix {
    passengers: 3,
    ride_limits: Span { first: 5, count: 40 },
    arrivals: Span { first: now, count: 120 },
    done_times: Span { first: now, count: 240 },
    trains_home: [morning_train(), second_train()],
    errand_odds: 3,
  }
}

pub fn random_request(
  day: Day,
  map: RoadMap,
  mix: Mix,
  now: Int,
  id: Str,
  edit rng: random.Rng,
) -> Day {
  places = map.places()
  var wish = Wish {
    booking: id,
    passenger: "{rng.below(mix.passengers)}",
    from: places[rng.below(6)],
    to: places[rng.below(6)],
    party: if rng.below(5) == 0 { wheelchair } else { Room { seats: 1 + rng.below(2) } },
    longest_ride: if rng.below(3) == 0 { some(mix.ride_limits.draw(edit rng)) } else { none },
  }

  var timing = Timing.arrive_by(mix.arrivals.draw(edit rng))
  match rng.below(8) {
    0 => (wish.to, timing) = ("station", :by_train(:catches(morning_train())))
    1 => (wish.from, timing) = ("station", :by_train(:meets(morning_train())))
    else => {}
  }

  if wish.to == "station" and rng.below(mix.errand_odds) == 0 {
    home = mix.trains_home[rng.below(mix.trains_home.size)]
    return checked_errand(day, map, now, wish, timing, :off(home))
  }

  match rng.below(mix.errand_odds) {
    0 => checked_errand(day, map, now, wish, timing, none)
    1 => checked_errand(day, map, now, wish, timing, :at(mix.done_times.draw(edit rng)))
    else => checked_book(day, map, now, wish, timing)
  }
}

// The usual day, after this many random requests at the minute `now`. Some are refused.
fn busy_morning(map: RoadMap, now: Int, requests: Size, edit rng: random.Rng) -> Day {
  var day = Day(usual_service())
  for number in 0..requests {
    day = random_request(day, map, morning_mix(now), now, "{number}", edit rng) catch _ { continue }
  }

  day
}

// Plays a morning while the roads and the van change, and returns how each step ended.
fn play_morning(seed: Int) -> List<Text> {
  var rng = random.new(seed), outcomes = List<Text>()
  var map = random_map(edit rng), day = Day(random_service(edit rng)), now = 420
  while now < day.service.ends.minute {
    // As each minute passes, everyone has room in the van that's running.
    for _ in 0..rng.below(5) {
      expect has_room_at(day, now, day.service.van)
      now += 1
    }

    id: Text = rng.choice(day.rides())?.booking else "nobody's"
    outcome: Text = {
      match rng.below(15) {
        0..=5 => {
          day = random_request(day, map, morning_mix(now), now, "{outcomes.size}", edit rng)
          "booked"
        }
        6 => {
          day = checked_cancel(day, map, now, id, Part.all[rng.below(2)])
          "cancelled"
        }
        7 => {
          roads = random_map(edit rng)
          (day, map) = (planner.replan(day, day.service, roads, now) else continue, roads)
          "new roads"
        }
        8 => if checked_change_of_van(day, map, now, random_service(edit rng).van) is some(new) {
          day = new
          "new van"
        } else {
          "van refused"
        }
        9 | 10 => {
          if day.outbound_of(id) is none { continue }
          day = checked_party(day, map, now, id, random_party(edit rng))
          "new party"
        }
        else => {
          ready = random_ready(day, now, id, edit rng)
          if checked_ready(day, map, now, id, ready) is some(new) {
            was_moved = day.return_of(id)?.ride.leg != :fallback
            is_later = new.return_of(id)?.ride.leg == :later_return
            day = new
            if is_later { "moved later" } else if was_moved { "moved again" } else { "moved" }
          } else {
            "left waiting"
          }
        }
      }
    } catch refusal {
      "{refusal}"
    }

    plan = Plan.of(day, map, now)
    expect day.is_drivable(map, now) and plan.allows(plan.calls)
    outcomes.push(outcome)
  }

  outcomes
}

test "a request is refused, or a ready passenger left waiting, only when no ride fits" (seed: Int) {
  _ = play_morning(seed)
}

test "the random mornings reach every kind of answer" {
  var counts = Map<Text, Int>()
  for seed in 0..300 {
    for outcome in play_morning(seed) { counts.increment(outcome) }
  }

  // A morning is too short for one passenger's ninth booking, which has a test of its own.
  refusals = Refusal.all.filter(it => it != :too_many_bookings).map(it => "{it}")
  answers: List<Text> = ["booked", "cancelled", "new roads", "moved", "moved again", "left waiting"]
  for answer in answers + ["moved later", "new van", "van refused", "new party"] + refusals {
    expect counts.has(answer)
  }
}

test "an errand off a train is only refused when no ride fits, whatever its limit and done_by" {
  set_time_limit(120s)
  var counts = Map<Text, Int>()
  for seed in 0..300 {
    var rng = random.new(seed)
    map = random_map(edit rng)
    day = busy_morning(map, 570, rng.below(20), edit rng)
    for _ in 0..8 {
      wish = Wish {
        booking: "off the train",
        passenger: "{rng.below(9)}",
        from: "station",
        to: map.places()[rng.below(6)],
        party: if rng.below(5) == 0 { wheelchair } else { Room { seats: 1 } },
        longest_ride: if rng.below(4) == 0 { none } else { some(10 + rng.below(150)) },
      }

      done_by: Ready? = if rng.below(4) == 0 { none } else { some(:at(600 + rng.below(150))) }
      timing = Timing.by_train(:meets(morning_train()))
      outcome: Text = {
        _ = checked_errand(day, map, 570 + rng.below(50), wish, timing, done_by)
        "booked"
      } catch refusal {
        "{refusal}"
      }

      counts.increment(outcome)
    }
  }

  for answer in ["booked", "no_room", "too_late", "already_booked", "done_before_arrival"] {
    expect counts.has(answer)
  }
}

test "on a busy morning, a report just ahead of a return only moves it to get them home sooner" {
  set_time_limit(120s)
  var moved = 0, kept = 0
  for seed in 0..300 {
    var rng = random.new(seed)
    map = random_map(edit rng)
    day = busy_morning(map, 520, 12, edit rng)
    for held in day.rides().filter(ride => ride.leg is :fallback) {
      ready = held.promise.pickup_from - 1 - rng.below(20)
      result = checked_ready(day, map, ready - rng.below(40), held.booking, :at(ready)) catch _ {
        continue
      }

      if result is none { kept += 1 } else { moved += 1 }
    }
  }

  expect moved > 100 and kept > 100
}

test "on a busy morning, a change of party is only refused when the new party doesn't fit" {
  set_time_limit(120s)
  var counts = Map<Text, Int>()
  for seed in 0..200 {
    var rng = random.new(seed)
    map = random_map(edit rng)
    var day = busy_morning(map, 520, 12, edit rng), now = 500
    for _ in 0..20 {
      now += rng.below(6)
      ride = rng.choice(day.rides()) else break
      outcome: Text = {
        day = checked_party(day, map, now, ride.booking, random_party(edit rng))
        "changed"
      } catch refusal {
        "{refusal}"
      }

      expect day.is_drivable(map, now)
      counts.increment(if ride.connection is none { outcome } else { "{outcome} by train" })
    }
  }

  for answer in ["changed", "no_room", "too_late"] {
    expect counts[answer] > 50 and counts["{answer} by train"] > 10
  }
}
