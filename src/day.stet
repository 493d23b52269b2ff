// The plan for one day. Nothing here looks for a plan: it only decides whether one is acceptable.
import server/store
import ./clock { Minute }
import ./ride { Ride, Trip, Visit, stop_minutes }
import ./roads { RoadMap }
import ./service { Room, Service, Train }

// A van that was in use until another took over, at the start of the minute `until`.
pub data EarlierVan { van: Room, until: Int }

// The service has the van that's in use now. The earlier ones are in the order that they ran.
pub type Day {
  pub readonly service: Service,
  pub readonly trips: List<Trip>,
  pub readonly earlier_vans: List<EarlierVan> = [],
}
  // Room only runs short at a pickup or a change of van, so these two cover the whole day (see
  // `is_never_overfull`).
  // allow(slow-guard): a stop takes two minutes, so a day has at most 360 trips.
  claim every trip in @trips {
    fit_in(@trips, trip.pickup.at, van_in_use(@earlier_vans, @service.van, trip.pickup.at))
  }
  // allow(slow-guard): as above, and there's at most one earlier van for each minute.
  claim every earlier in @earlier_vans {
    fit_in(@trips, earlier.until, van_in_use(@earlier_vans, @service.van, earlier.until))
  }
  // A train that someone has booked by stays in the timetable, with the same times.
  // allow(slow-guard): as above, and a request's size limits the timetable.
  claim every trip in @trips {
    if trip.ride.connection is some(connection) { @service.trains.has(connection.train()) }
  }

pub Day is store.Row
Day is Equal

spec fn needs_room(trip: Trip, minute: Int) -> Bool {
  trip.pickup.at <= minute < trip.dropoff.at + stop_minutes(trip.ride.party)
}

spec fn seats_taken(trips: [Trip], minute: Int) -> Int {
  trips.sum(trip => if needs_room(trip, minute) { trip.ride.party.seats } else { 0 })
}

spec fn wheelchairs_taken(trips: [Trip], minute: Int) -> Int {
  trips.sum(trip => if needs_room(trip, minute) { trip.ride.party.wheelchairs } else { 0 })
}

spec fn fit_in(trips: [Trip], minute: Int, van: Room) -> Bool {
  seats_taken(trips, minute) <= van.seats and wheelchairs_taken(trips, minute) <= van.wheelchairs
}

fn van_in_use(earlier_vans: [EarlierVan], latest: Room, minute: Int) -> Room {
  earlier_vans.first_where(earlier => minute < earlier.until)?.van else latest
}

pub fn Day.van_at(self, minute: Int) -> Room { van_in_use(@earlier_vans, @service.van, minute) }

// At every minute of the day, everyone on board has a seat or a wheelchair space in the van that's
// running then.
pub proof fn is_never_overfull(day: Day, minute: Size) {
  claim fit_in(day.trips, minute, day.van_at(minute))

  if minute > 0 { is_never_overfull(day, minute - 1) }
}

pub fn Day.new(service: Service) -> Day { Day { service, trips: [] } }

// Returns none if a van would be overfull, or a ride's train isn't in the timetable.
fn Day.of(service: Service, take trips: List<Trip>, take earlier_vans: List<EarlierVan>) -> Day? {
  claim if result is some(day) {
    day.service == service and day.trips == trips and day.earlier_vans == earlier_vans
  }

  has_room = trips.all(trip => has_room_at(trips, earlier_vans, service.van, trip.pickup.at))
    and earlier_vans.all(earlier => has_room_at(trips, earlier_vans, service.van, earlier.until))

  has_trains = trips.all(trip => {
    trip.ride.connection.map(connection => service.trains.has(connection.train())) else true
  })

  if has_room and has_trains { Day { service, trips, earlier_vans } } else { none }
}

fn has_room_at(trips: [Trip], earlier_vans: [EarlierVan], latest: Room, minute: Int) -> Bool {
  (load, van) = (load_at(trips, minute), van_in_use(earlier_vans, latest, minute))
  load.seats <= van.seats and load.wheelchairs <= van.wheelchairs
}

// The same service and vans with other trips, or none if they don't suit those.
pub fn Day.with_trips(self, take trips: List<Trip>) -> Day? {
  claim if result is some(day) { day.trips == trips and day.runs_as(self) }

  Day.of(@service, trips, @earlier_vans)
}

pub spec fn Day.runs_as(self, other: Day) -> Bool {
  @service == other.service and @earlier_vans == other.earlier_vans
}

// Whether each of this booking's rides has that party, and all else about every ride is as it was.
pub spec fn Day.has_party_for(self, booking: Str, party: Room, was: Day) -> Bool {
  @runs_as(was) and @trips.size == was.trips.size and every i, trip in was.trips {
    @trips[i].ride
      == if trip.ride.booking == booking { Ride { ..trip.ride, party } } else { trip.ride }
  }
}

// Whether the minutes before `now` keep the vans that they had, and the rest have the service's.
pub spec fn Day.changes_van_at(self, now: Int, was: Day) -> Bool {
  if @service.van == was.service.van { return @earlier_vans == was.earlier_vans }
  every minute: Size {
    @van_at(minute) == if minute < now { was.van_at(minute) } else { @service.van }
  }
}

// The same trips under another service, or none if they don't suit it. A new van takes over at the
// minute `now`.
pub fn Day.with_service(self, service: Service, now: Int) -> Day? {
  claim if result is some(day) { day.service == service and day.trips == @trips }
  claim if result is some(day) { day.changes_van_at(now, self) }

  // What was carried before `now` never stands in the way.
  claim if result is none and service.trains == @service.trains {
    any minute: Size { minute >= now and not fit_in(@trips, minute, service.van) }
  }

  if service.van == @service.van { return Day.of(service, @trips, @earlier_vans) }

  // A van that took over at this minute never ran. One can be later if the clock has been set back.
  var earlier_vans = @earlier_vans.map(it => EarlierVan { ..it, until: min(it.until, now) })
  if now > 0 and @earlier_vans.all(it => it.until < now) {
    earlier_vans.push(EarlierVan { van: @service.van, until: now })
  }

  Day.of(service, @trips, earlier_vans)
}

pub data Load { seats: Int, wheelchairs: Int }

fn load_at(trips: [Trip], minute: Int) -> Load {
  claim result.seats == seats_taken(trips, minute)
  claim result.wheelchairs == wheelchairs_taken(trips, minute)

  Load {
    seats: trips.sum(trip => if trip.is_aboard(minute) { trip.ride.party.seats } else { 0 }),
    wheelchairs: trips.sum(trip => if trip.is_aboard(minute) {
      trip.ride.party.wheelchairs
    } else {
      0
    }),
  }
}

pub fn Day.rides(self) -> List<Ride> { @trips.map(trip => trip.ride) }

pub fn Day.outbound_of(self, booking: Str) -> Trip? {
  @trips.first_where(trip => trip.ride.booking == booking and trip.ride.leg is :outbound)
}

pub fn Day.return_of(self, booking: Str) -> Trip? {
  @trips.first_where(trip => trip.ride.booking == booking and trip.ride.leg is not :outbound)
}

pub fn Day.has_ride_by(self, train: Train) -> Bool {
  @trips.any(trip => trip.ride.connection is some(connection) and connection.train() == train)
}

pub type Action = pickup | dropoff

// `trip` is a position in the day's trips, and the party is on or off by `done`.
pub data Stop { trip: Size, action: Action, place: Text, visit: Visit, done: Int }

spec fn Stop.belongs_to(self, trip: Trip) -> Bool {
  (place, visit) = match @action {
    :pickup => (trip.ride.from, trip.pickup)
    :dropoff => (trip.ride.to, trip.dropoff)
  }

  @place == place and @visit == visit and @done == visit.at + stop_minutes(trip.ride.party)
}

// The driver's stop list, in order.
pub fn Day.stops(self) -> List<Stop> {
  // It has each trip's pickup and drop-off, and nothing else.
  claim result.size == 2 * @trips.size
  claim every stop in result {
    stop.trip < @trips.size and stop.belongs_to(@trips[stop.trip])
  }

  claim every trip in 0..@trips.size {
    result.any(stop => stop.trip == trip and stop.action is :pickup)
      and result.any(stop => stop.trip == trip and stop.action is :dropoff)
  }

  claim every i in 1..result.size { result[i - 1].visit.at <= result[i].visit.at }

  var stops = List<Stop>()
  for index, trip in @trips {
    ride = trip.ride
    on_board = trip.pickup.at + stop_minutes(ride.party)
    stops.push(Stop {
      trip: index,
      action: :pickup,
      place: ride.from,
      visit: trip.pickup,
      done: on_board,
    })

    stops.push(Stop {
      trip: index,
      action: :dropoff,
      place: ride.to,
      visit: trip.dropoff,
      done: trip.arrival(),
    })
  }

  stops.sort_by(stop => stop.visit.at)
  stops
}

// Whether the day's hours have ended. Its plan is then just a record, and needn't suit the map.
pub fn Day.is_over(self, now: Int) -> Bool { now >= @service.ends.minute }

// The van waits at its last stop for as long as it can, in case of a late booking. Returns none if
// it has no stops, or if the day is over and no longer suits the map.
pub fn Day.drive_to_depot(self, map: RoadMap) -> Visit? {
  last = try @trips.max_by(trip => trip.dropoff.at)
  ends = @service.ends.minute
  Visit { sets_off: try Minute.of(ends - (try map.drive(last.ride.to, @service.depot))), at: ends }
}

// The driver gets this many minutes' notice of a change to the stop list.
pub const driver_notice = 5

// Whether it's too late to change this visit, at the minute `now` of its day.
pub fn is_fixed(visit: Visit, now: Int) -> Bool { visit.sets_off < now + driver_notice }

// Whether the van's hours have started, and it has yet to set off for its first stop.
pub fn Day.is_waiting_at_depot(self, now: Int) -> Bool {
  now >= @service.starts.minute and @trips.all(trip => now < trip.pickup.sets_off)
}

// Whether one van can make the stops in turn, and be back at its depot in time. The drives that it
// has set off on aren't measured, since the map may have changed after they began.
pub fn Day.is_drivable(self, map: RoadMap, now: Int) -> Bool {
  var place = copy @service.depot, free_at = 0
  for stop in @stops() {
    if stop.visit.sets_off < free_at { return false }
    if stop.visit.sets_off > now {
      drive = map.drive(place, stop.place) else return false
      if stop.visit.sets_off < @service.starts.minute { return false }
      if stop.visit.sets_off + drive > stop.visit.at { return false }
    }

    (place, free_at) = (stop.place, stop.done)
  }

  map.drive(place, @service.depot) is some(drive) and free_at + drive <= @service.ends.minute
}
