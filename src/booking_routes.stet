// The routes for a passenger's bookings. A clerk uses the same ones for those who telephone.
import error
import json { Json }
import time { Date }
import server/http { Created, Reply, Request, Response, SignedIn }
import server/saved_state { Tx }
import server/verbs { Verbs }
import ./access
import ./booking { Part, Ready, Refusal, Timing, Wish }
import ./clock { ClockTime, Minute }
import ./day { Day }
import ./refusals { refused }
import ./ride { Leg, Ride, Trip }
import ./roads { Place, RoadMap }
import ./service { Room, Service, Train }
import ./state { State, database }

pub fn add_routes(edit router: http.Router<Text>) {
  router.write("POST /bookings", create)
  router.read("GET /bookings", list)
  router.read("GET /bookings/:id", show)
  router.write("PUT /bookings/:id/party", change_party)
  router.write("POST /bookings/:id/ready", report_ready)
  router.write("DELETE /bookings/:id", cancel)
  router.write("DELETE /bookings/:id/return", cancel_return)
}

data NewBooking is Json {
  passenger: Text?,
  date: Date,
  from: Place,
  to: Place,
  party: Room = Room { seats: 1 },
  longest_ride_minutes: Minute?,
  arrive_by: ClockTime?,
  train: Text?,
  open_return: OpenReturn?,
}

// If they can say, `done_by` is when the passenger is sure to have finished, or `train` is the last
// that they might come back on.
data OpenReturn { done_by: ClockTime?, train: Text? }

fn train_named(service: Service, name: Str) -> Train {
  service.trains.first_where(it => it.name == name)
    else fail error.bad_request("no train of that day has that name", code: "unknown_train")
}

// Reads when a passenger will be ready for a return that begins at `place`.
fn read_ready(at: ClockTime?, train_name: Text?, service: Service, place: Str) -> Ready? {
  claim if succeeds {
    match result {
      some(:at(minute)) => at?.minute == minute and train_name is none
      some(:off(train)) => at is none
        and train_name == train.name
        and service.trains.has(train)
        and train.station == place
      none => at is none and train_name is none
    }
  }

  match (at, train_name) {
    (none, none) => none
    (some(time), none) => some(:at(time.minute))
    (none, some(name)) => {
      train = train_named(service, name)
      if train.station == place { return some(:off(train)) }
      fail error.bad_request(
        "the return has to begin at the train's station",
        code: "wrong_station",
      )
    }
    else => fail error.bad_request("give a time or a train, but not both", code: "bad_timing")
  }
}

fn NewBooking.timing(self, service: Service) -> Timing {
  match (@arrive_by, @train) {
    (some(deadline), none) => :arrive_by(deadline.minute)
    (none, some(name)) => {
      train = train_named(service, name)
      if @to == train.station { return :by_train(:catches(train)) }
      if @from == train.station { return :by_train(:meets(train)) }
      fail error.bad_request(
        "the ride has to be to or from the train's station",
        code: "wrong_station",
      )
    }
    else => fail error.bad_request("give either arrive_by or train", code: "bad_timing")
  }
}

// Whether the ride is off the train of that name, or by no train if there's no name.
spec fn is_off_train(ride: Ride, train_name: Text?) -> Bool {
  name = train_name else return ride.connection is none
  ride.connection is some(:meets(train)) and train.name == name
}

// Whether the ride is for this request's party, with their own limit if they set one.
spec fn NewBooking.is_carried_by(self, ride: Ride, id: Str, passenger: Str) -> Bool {
  ride.booking == id
    and ride.passenger == passenger
    and ride.party == @party
    and (if @longest_ride_minutes is some(limit) {
      ride.promise.longest_ride == limit
    } else {
      true
    })
}

fn NewBooking.add_to(self, day: Day, map: RoadMap, now: Int, id: Str, passenger: Str) -> Day {
  claim if succeeds {
    booking.alters_only(id, day, result) and every ride in day.rides() { ride.booking != id }
  }

  claim if succeeds {
    result.trips.size == day.trips.size + if @open_return is none { 1 } else { 2 }
  }

  // The outbound ride is the one that was asked for.
  claim if succeeds {
    out = result.trips[day.trips.size].ride
    @is_carried_by(out, id, passenger)
      and (out.from, out.to) == (@from, @to)
      and (if @arrive_by is some(deadline) {
        out.promise.arrive_by <= deadline.minute
      } else {
        true
      })
      and (if @train is some(name) {
        out.connection is some(it) and it.train().name == name
      } else {
        true
      })
  }

  // So is the fallback.
  claim if succeeds and @open_return is some(open) {
    back = result.trips[day.trips.size + 1].ride
    @is_carried_by(back, id, passenger)
      and (back.from, back.to) == (@to, @from)
      and back.leg is :fallback
      and back.promise.pickup_from >= (open.done_by?.minute else 0)
      and is_off_train(back, open.train)
  }

  if day.trips.any(trip => trip.ride.booking == id) { panic("a new id isn't in use") }
  timing = @timing(day.service)
  wish = Wish {
    booking: id,
    passenger,
    from: @from,
    to: @to,
    party: @party,
    longest_ride: @longest_ride_minutes,
  }

  {
    if @open_return is some(open) {
      done_by = read_ready(open.done_by, open.train, day.service, @to)
      booking.book_errand(day, map, now, wish, timing, done_by)
    } else {
      booking.book(day, map, now, wish, timing)
    }
  } catch Refusal(e) {
    has_train_home = @open_return?.train is not none
    fail refused(e, if has_train_home { :booking_with_train_home } else { :new_booking })
  }
}

fn create(caller: SignedIn<Text>, request: Request, new: NewBooking) -> Response {
  database.write(request, caller, (state, tx) => {
    passenger = access.writer_for(tx).passenger(new.passenger)
    error.check(
      tx.members.get(passenger) is not none,
      "nobody has that id",
      code: "unknown_passenger",
    )
    error.check(new.from != new.to, "a ride has to go somewhere else", code: "same_place")
    state.check_places([new.from, new.to])
    day = state.days.get(new.date)
      else fail error.conflict("the van doesn't run that day", code: "no_service")

    id = tx.new_id()
    booked = new.add_to(day, state.map(), clock.minute_on(new.date, tx.now), id, passenger)
    state.days.put(new.date, booked)
    Created(booking_view(new.date, booked, id)).respond()
  })
}

// When the passenger will be ready. With neither field, they're ready now.
data Report is Json { at: ClockTime?, train: Text? }

data ReadyReply is Json { found_earlier: Bool, found_later: Bool, booking: BookingView }

// Whether, on every day, all other bookings have just the rides and promises that they had.
spec fn spares_others(id: Str, before: State, after: State) -> Bool {
  every date: Date {
    if before.days.row(date) is some(was) {
      after.days.row(date) is some(day) and booking.alters_only(id, was, day)
    }
  }
}

// One change books the new return and releases the old one, so no crash can come between them.
fn report_ready(
  caller: SignedIn<Text>,
  request: Request,
  id: Str,
  body: http.Body,
  sent: http.Later<Report>,
) -> Response {
  report = if body.bytes.is_empty() { Report { at: none, train: none } } else { sent.read() }
  database.write(request, caller, (state, tx) => {
    http.json_of(200, move_return(edit state, tx, id, report))
  })
}

fn move_return(edit state: State, tx: Tx, id: Str, report: Report) -> ReadyReply {
  claim spares_others(id, old state, state)
  claim if succeeds {
    state.days.differs_only_at(old state.days, result.booking.date)
  }

  claim if succeeds {
    (old state.days).row(result.booking.date) is some(was)
      and state.days.row(result.booking.date) is some(day)
      and (day == was or booking.swaps_return(id, was, day))
  }

  // The reply never has the van come before the time that was sent.
  claim if succeeds and report.at is some(time) {
    result.booking.back is some(back) and back.expected_pickup.minute >= time.minute
  }

  // If it says that an earlier return was found, it shows them home sooner than they were to be.
  claim if succeeds and result.found_earlier {
    (old state.days).row(result.booking.date) is some(was)
      and was.return_of(id) is some(held)
      and result.booking.back is some(back)
      and back.expected_arrival.minute < held.arrival()
  }

  // Just saying "ready now" never puts a return off.
  claim if succeeds and result.found_later { report.at is not none or report.train is not none }

  (date, day) = access.writer_for(tx).day_of_booking(state, id)
  now = clock.minute_on(date, tx.now)
  out = day.outbound_of(id) else panic("the booking is on this day")
  ready = read_ready(report.at, report.train, day.service, out.ride.to)
  moved = booking.report_ready(day, state.map(), now, id, ready) catch e {
    fail refused(e, :report)
  }

  if moved is some(new) { state.days.put(date, new) }
  found = moved?.return_of(id)?.ride.leg
  ReadyReply {
    found_earlier: found == :earlier_return,
    found_later: found == :later_return,
    booking: booking_view(date, moved else day, id),
  }
}

fn change_party(caller: SignedIn<Text>, request: Request, id: Str, party: Room) -> Response {
  database.write(request, caller, (state, tx) => {
    http.json_of(200, set_party(edit state, tx, id, party))
  })
}

fn set_party(edit state: State, tx: Tx, id: Str, party: Room) -> BookingView {
  claim spares_others(id, old state, state)
  claim if fails { identical(state, old state) }
  claim if succeeds { state.days.differs_only_at(old state.days, result.date) }
  claim if succeeds {
    (old state.days).row(result.date) is some(was)
      and state.days.row(result.date) is some(day)
      and day.has_party_for(id, party, was)
  }

  claim if succeeds { result.id == id and result.party == party }

  (date, day) = access.writer_for(tx).day_of_booking(state, id)
  now = clock.minute_on(date, tx.now)
  changed = booking.change_party(day, state.map(), now, id, party) catch e {
    fail refused(e, :new_party)
  }

  state.days.put(date, changed)
  booking_view(date, changed, id)
}

fn cancel(caller: SignedIn<Text>, request: Request, id: Str) -> Response {
  database.write(request, caller, (state, tx) => {
    remove_rides(edit state, tx, id, :whole_booking)
    state.returns_given_up.remove(id)
    http.empty(204)
  })
}

// This is for someone who has found another way home.
fn cancel_return(caller: SignedIn<Text>, request: Request, id: Str) -> Response {
  database.write(request, caller, (state, tx) => {
    remove_rides(edit state, tx, id, :only_return)
    state.returns_given_up.put(id, tx.user_id)
    http.empty(204)
  })
}

fn remove_rides(edit state: State, tx: Tx, id: Str, which: Part) {
  claim spares_others(id, old state, state)

  (date, day) = access.writer_for(tx).day_of_booking(state, id)
  if which is :only_return { _ = error.found(day.return_of(id)) }
  now = clock.minute_on(date, tx.now)
  fewer = booking.cancel(day, state.map(), now, id, which) catch e {
    fail refused(e, :cancellation)
  }

  state.days.put(date, fewer)
}

data Whose is http.Query { passenger: Text? }

data Bookings is Json { bookings: List<BookingView> }

fn list(caller: SignedIn<Text>, request: Request, whose: Whose) -> Bookings {
  passenger = access.viewer_for(caller).passenger(whose.passenger)
  today = clock.today(Clock.now())
  database.read(request, state => Bookings { bookings: bookings_of(state, passenger, today) })
}

// Lists the bookings for today and later, in order.
fn bookings_of(state: State, passenger: Str, today: Date) -> List<BookingView> {
  claim every view in result { view.passenger == passenger }

  var bookings = List<BookingView>()
  for row in state.days.all_with_key(it => it.passenger, passenger).from(today) {
    day = row.value()
    trips =
      day.trips.filter(trip => trip.ride.passenger == passenger and trip.ride.leg is :outbound)
    for trip in trips.sorted_by(it => it.pickup.at) {
      bookings.push(BookingView.of(row.key(), trip, day.return_of(trip.ride.booking)))
    }
  }

  bookings
}

fn show(caller: SignedIn<Text>, request: Request, id: Str) -> BookingView {
  viewer = access.viewer_for(caller)
  database.read(request, state => {
    (date, day) = viewer.day_of_booking(state, id)
    booking_view(date, day, id)
  })
}

data BookingView {
  id: Text,
  date: Date,
  passenger: Text,
  party: Room,
  ride: RideView,
  back: RideView?,
}

BookingView is Json { back as "return" }

fn booking_view(date: Date, day: Day, id: Str) -> BookingView {
  // It shows the booking that was named, with the return that it has now.
  claim result.id == id
  claim day.outbound_of(id) is some(out) and result.ride.tells_of(out)
  claim if day.return_of(id) is some(back) { result.back is some(view) and view.tells_of(back) }

  trip = day.outbound_of(id) else panic("the booking is on this day")
  BookingView.of(date, trip, day.return_of(id))
}

// This isn't given the day, so it can't show anything of the other passengers.
fn BookingView.of(date: Date, out: Trip, back: Trip?) -> BookingView {
  proved require if back is some(trip) { trip.ride.booking == out.ride.booking }
  claim (result.id, result.date) == (out.ride.booking, date)
  claim (result.passenger, result.party) == (out.ride.passenger, out.ride.party)
  claim result.ride.tells_of(out)
  claim if back is some(trip) {
    result.back is some(view) and view.tells_of(trip)
  } else {
    result.back is none
  }

  BookingView {
    id: out.ride.booking,
    date,
    passenger: out.ride.passenger,
    party: out.ride.party,
    ride: ride_view(out),
    back: back.map(ride_view),
  }
}

// The expected times may move, and the others are promised.
data RideView is Json {
  kind: Leg,
  from: Text,
  to: Text,
  pickup_from: ClockTime,
  pickup_until: ClockTime,
  arrive_by: ClockTime,
  longest_ride_minutes: Int,
  train: Train?,
  expected_pickup: ClockTime,
  expected_arrival: ClockTime,
}

// Whether what the passenger is told is the promise that the plan is held to.
spec fn RideView.tells_of(self, trip: Trip) -> Bool {
  promise = trip.ride.promise
  (@kind, @from, @to) == (trip.ride.leg, trip.ride.from, trip.ride.to)
    and (@pickup_from.minute, @pickup_until.minute) == (promise.pickup_from, promise.pickup_until)
    and (@arrive_by.minute, @longest_ride_minutes) == (promise.arrive_by, promise.longest_ride)
    and @expected_pickup.minute == trip.pickup.at
    and @expected_arrival.minute == trip.arrival()
}

fn ride_view(trip: Trip) -> RideView {
  promise = trip.ride.promise
  RideView {
    kind: trip.ride.leg,
    from: trip.ride.from,
    to: trip.ride.to,
    pickup_from: ClockTime { minute: promise.pickup_from },
    pickup_until: ClockTime { minute: promise.pickup_until },
    arrive_by: ClockTime { minute: promise.arrive_by },
    longest_ride_minutes: promise.longest_ride,
    train: trip.ride.connection.map(connection => copy connection.train()),
    expected_pickup: ClockTime { minute: trip.pickup.at },
    expected_arrival: ClockTime { minute: trip.arrival() },
  }
}
