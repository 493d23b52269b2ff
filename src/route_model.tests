// A slow model of where a ride fits, written from NOTES.md. It shares no code with the planner.
//
// It tries every way to put a ride among the stops that can still change, and decides each with a
// general method: limits on the differences of times can all be met unless they form a cycle that
// adds up to less than zero.
import ./day { Day }
import ./ride { Ride, Visit }
import ./roads { RoadMap }
import ./service { Room, Service }

// `fixed` has the stop's times if it's too late to change them.
pub data Call { ride: Ride, is_pickup: Bool, fixed: Visit? = none }

fn Call.place(self) -> Str {
  if @is_pickup { @ride.from } else { @ride.to }
}

pub data Plan { service: Service, map: RoadMap, now: Int, calls: List<Call> }

pub fn Plan.of(day: Day, map: RoadMap, now: Int) -> Plan {
  calls = day.stops().map(stop => Call {
    ride: day.trips[stop.trip].ride,
    is_pickup: stop.action is :pickup,
    fixed: if stop.visit.sets_off < now + 5 { some(stop.visit) } else { none },
  })

  Plan { service: day.service, map, now, calls }
}

pub fn Plan.drive(self, from: Str, to: Str) -> Int {
  @map.drive(from, to) else panic("it's on the map")
}

fn Call.duration(self) -> Int {
  if @ride.party.wheelchairs > 0 { 5 } else { 2 }
}

pub fn Plan.allows(self, order: [Call]) -> Bool { @earliest_times(order) is not none }

// Returns none if there are no times for the stops in this order. Time 0 is midnight, and time
// i + 1 is that of stop i.
fn Plan.earliest_times(self, order: [Call]) -> List<Int>? {
  Service { starts, ends, depot, van, .. } = @service
  var at_most = List<(Int, Int, Int)>(), place: Text = depot, busy = 0, seats = 0, chairs = 0
  for index, call in order {
    (stop, ride, promise) = (index + 1, call.ride, call.ride.promise)
    duration = call.duration()
    drive = @drive(place, call.place())
    if call.fixed is some(visit) {
      // Its times can't move, so they have to suit any drive that the van has yet to begin.
      can_drive = starts.minute <= visit.sets_off <= visit.at - drive
      if visit.sets_off > @now and not can_drive { return none }
      at_most.extend([(stop, 0, visit.at), (0, stop, -visit.at)])
    } else {
      at_most.push((index, stop, -busy - drive))
      at_most.push((0, stop, -max(starts.minute, @now + 5) - drive))
    }

    if call.is_pickup {
      at_most.extend([(stop, 0, promise.pickup_until), (0, stop, -promise.pickup_from)])
    } else {
      pickup = order.find_where(other => other.ride == ride) else panic("it was picked up")
      at_most.push((stop, 0, promise.arrive_by - duration))
      at_most.push((stop, pickup + 1, promise.longest_ride - duration))
    }

    walk = if ride.party.wheelchairs > 0 { 10 } else { 5 }
    match ride.connection {
      some(:meets(train)) if call.is_pickup => at_most.push((0, stop, -train.arrives.minute - walk))
      some(:catches(train)) if not call.is_pickup =>
        at_most.push((stop, 0, train.departs.minute - walk - duration))
      else => {}
    }

    // The party needs its room all through the stop. One that's over may have had another van.
    Room { seats: its_seats, wheelchairs: its_chairs } = ride.party
    if call.is_pickup { (seats, chairs) = (seats + its_seats, chairs + its_chairs) }
    is_over = call.fixed is some(visit) and visit.at + duration <= @now
    if not is_over and (seats > van.seats or chairs > van.wheelchairs) { return none }
    if not call.is_pickup { (seats, chairs) = (seats - its_seats, chairs - its_chairs) }
    (place, busy) = (call.place(), duration)
  }

  at_most.push((order.size, 0, ends.minute - busy - @drive(place, depot)))
  var times = List.filled(order.size + 1, 0)
  for _ in 0..times.size {
    for (a, b, limit) in at_most { times[b] = max(times[b], times[a] - limit) }
  }

  if at_most.all(((a, b, limit)) => times[a] - times[b] <= limit) { times } else { none }
}

// How often the van leaves someone's destination with them still on board, and how often others get
// on there while they're waiting to get off.
pub fn kept_on_board(order: [Call]) -> (Int, Int) {
  var driven_away = 0, kept_waiting = 0
  for off, dropoff in order {
    if dropoff.is_pickup { continue }
    on = order.find_where(other => other.ride == dropoff.ride) else panic("it was picked up")
    for stop in on..off {
      if order[stop].place() != dropoff.place() { continue }
      if order[stop + 1].place() != dropoff.place() { driven_away += 1 }
      gets_off_now = order[stop..off].all(call => call.place() == dropoff.place())
      if order[stop].is_pickup and gets_off_now { kept_waiting += 1 }
    }
  }

  (driven_away, kept_waiting)
}

// Whether a ride may be added like this. Those who were already kept on board don't count.
fn Plan.allows_new(self, order: [Call]) -> Bool {
  kept_on_board(order) == kept_on_board(@calls) and @allows(order)
}

fn Plan.with_ride(self, ride: Ride, first: Size, last: Size) -> List<Call> {
  var order = copy @calls
  order.insert(last, Call { ride, is_pickup: false })
  order.insert(first, Call { ride, is_pickup: true })
  order
}

// The minutes of driving from the depot, round these stops and back.
fn Plan.driving(self, order: [Call]) -> Int {
  tour: List<Text> = [@service.depot] + order.map(call => copy call.place()) + [@service.depot]
  List.filled_by(tour.size - 1, i => @drive(tour[i], tour[i + 1])).sum()
}

// How often someone is on board for over 20 minutes between one stop and setting off for the next.
fn Plan.long_waits(self, order: [Call]) -> Int {
  times = @earliest_times(order) else panic("that order is allowed")
  var waits = 0
  for next in 1..order.size {
    (stop, call) = (order[next - 1], order[next])
    sets_off = call.fixed?.sets_off else (times[next + 1] - @drive(stop.place(), call.place()))
    is_empty = 2 * order[..next].count(it => it.is_pickup) == next
    if not is_empty and sets_off - (times[next] + stop.duration()) > 20 { waits += 1 }
  }

  waits
}

// The long waits and then the driving, so that the less is the better.
fn Plan.cost(self, order: [Call]) -> (Int, Int) { (@long_waits(order), @driving(order)) }

// The cost of a day's stops, at the times that they really have.
pub fn cost_of(day: Day, map: RoadMap) -> (Int, Int) {
  all_fixed = Plan.of(day, map, 1440)
  all_fixed.cost(all_fixed.calls)
}

// Returns none if the ride fits nowhere.
pub fn Plan.least_cost(self, ride: Ride) -> (Int, Int)? {
  var totals = List<(Int, Int)>()
  for first in @calls.count(call => call.fixed is not none)..=@calls.size {
    for last in first..=@calls.size {
      order = @with_ride(ride, first, last)
      if @allows_new(order) { totals.push(@cost(order)) }
    }
  }

  totals.min()
}

pub fn Plan.has_place_for(self, ride: Ride) -> Bool {
  for first in @calls.count(call => call.fixed is not none)..=@calls.size {
    for last in first..=@calls.size {
      if @allows_new(@with_ride(ride, first, last)) { return true }
    }
  }

  false
}
