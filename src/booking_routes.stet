// The routes for a passenger's bookings. A clerk uses the same ones for those who telephone.
//
// This file looks bookings up and changes them. Its parts read the requests and build the replies,
// and refusals.stet has the words for what the van can't do.
part booking_requests, booking_replies

import error
import json { Json }
import time { Date }
import server/http { Created, Reply, Request, Response, SignedIn }
import server/saved_state { Tx }
import server/verbs { Verbs }
import ./access
import ./booking { Part, Ready, Refusal, Timing, Wish }
import ./clock { ClockTime, Minute }
import ./day { Day }
import ./refusals { refused }
import ./ride { Leg, Ride, Trip }
import ./roads { Place, RoadMap }
import ./service { Room, Service, Train }
import ./state { State, database }

pub fn add_routes(edit router: http.Router<Text>) {
  router.write("POST /bookings", create)
  router.read("GET /bookings", list)
  router.read("GET /bookings/:id", show)
  router.write("PUT /bookings/:id/party", change_party)
  router.write("POST /bookings/:id/ready", report_ready)
  router.write("DELETE /bookings/:id", cancel)
  router.write("DELETE /bookings/:id/return", cancel_return)
}

fn create(caller: SignedIn<Text>, request: Request, new: NewBooking) -> Response {
  database.write(request, caller, (state, tx) => {
    passenger = access.writer_for(tx).passenger(new.passenger)
    new.check_names(passenger, state, tx)
    day = state.days.get(new.date)
      else fail error.conflict("the van doesn't run that day", code: "no_service")

    id = tx.new_id()
    booked = new.add_to(day, state.map(), clock.minute_on(new.date, tx.now), id, passenger)
    state.days.put(new.date, booked)
    Created(booking_view(new.date, booked, id)).respond()
  })
}

fn NewBooking.add_to(self, day: Day, map: RoadMap, now: Int, id: Str, passenger: Str) -> Day {
  claim if succeeds {
    booking.alters_only(id, day, result) and every ride in day.rides() { ride.booking != id }
  }

  claim if succeeds {
    result.trips.size == day.trips.size + if @open_return is none { 1 } else { 2 }
  }

  // The outbound ride is the one that was asked for.
  claim if succeeds {
    out = result.trips[day.trips.size].ride
    @is_carried_by(out, id, passenger)
      and (out.from, out.to) == (@from, @to)
      and (if @arrive_by is some(deadline) {
        out.promise.arrive_by <= deadline.minute
      } else {
        true
      })
      and (if @train is some(name) {
        out.connection is some(it) and it.train().name == name
      } else {
        true
      })
  }

  // So is the fallback.
  claim if succeeds and @open_return is some(open) {
    back = result.trips[day.trips.size + 1].ride
    @is_carried_by(back, id, passenger)
      and (back.from, back.to) == (@to, @from)
      and back.leg is :fallback
      and back.promise.pickup_from >= (open.done_by?.minute else 0)
      and is_off_train(back, open.train)
  }

  if day.trips.any(trip => trip.ride.booking == id) { panic("a new id isn't in use") }
  (timing, wish) = (@timing(day.service), @wish(id, passenger))
  {
    if @open_return is some(open) {
      done_by = read_ready(open.done_by, open.train, day.service, @to)
      booking.book_errand(day, map, now, wish, timing, done_by)
    } else {
      booking.book(day, map, now, wish, timing)
    }
  } catch Refusal(e) {
    has_train_home = @open_return?.train is not none
    fail refused(e, if has_train_home { :booking_with_train_home } else { :new_booking })
  }
}

// Whether the ride is for this request's party, with their own limit if they set one.
spec fn NewBooking.is_carried_by(self, ride: Ride, id: Str, passenger: Str) -> Bool {
  ride.booking == id
    and ride.passenger == passenger
    and ride.party == @party
    and (if @longest_ride_minutes is some(limit) {
      ride.promise.longest_ride == limit
    } else {
      true
    })
}

// Whether the ride is off the train of that name, or by no train if there's no name.
spec fn is_off_train(ride: Ride, train_name: Text?) -> Bool {
  name = train_name else return ride.connection is none
  ride.connection is some(:meets(train)) and train.name == name
}

fn list(caller: SignedIn<Text>, request: Request, whose: Whose) -> Bookings {
  passenger = access.viewer_for(caller).passenger(whose.passenger)
  today = clock.today(Clock.now())
  database.read(request, state => Bookings { bookings: bookings_of(state, passenger, today) })
}

// Lists the bookings for today and later, in order.
fn bookings_of(state: State, passenger: Str, today: Date) -> List<BookingView> {
  claim every view in result { view.passenger == passenger }

  var bookings = List<BookingView>()
  for row in state.days.all_with_key(it => it.passenger, passenger).from(today) {
    day = row.value()
    trips =
      day.trips.filter(trip => trip.ride.passenger == passenger and trip.ride.leg is :outbound)
    for trip in trips.sorted_by(it => it.pickup.at) {
      bookings.push(BookingView.of(row.key(), trip, day.return_of(trip.ride.booking)))
    }
  }

  bookings
}

fn show(caller: SignedIn<Text>, request: Request, id: Str) -> BookingView {
  viewer = access.viewer_for(caller)
  database.read(request, state => {
    (date, day) = viewer.day_of_booking(state, id)
    booking_view(date, day, id)
  })
}

fn change_party(caller: SignedIn<Text>, request: Request, id: Str, party: Room) -> Response {
  database.write(request, caller, (state, tx) => {
    http.json_of(200, set_party(edit state, tx, id, party))
  })
}

fn set_party(edit state: State, tx: Tx, id: Str, party: Room) -> BookingView {
  claim spares_others(id, old state, state)
  claim if fails { identical(state, old state) }
  claim if succeeds { state.days.differs_only_at(old state.days, result.date) }
  claim if succeeds {
    (old state.days).row(result.date) is some(was)
      and state.days.row(result.date) is some(day)
      and day.has_party_for(id, party, was)
  }

  claim if succeeds { result.id == id and result.party == party }

  (date, day) = access.writer_for(tx).day_of_booking(state, id)
  now = clock.minute_on(date, tx.now)
  changed = booking.change_party(day, state.map(), now, id, party) catch e {
    fail refused(e, :new_party)
  }

  state.days.put(date, changed)
  booking_view(date, changed, id)
}

// One change books the new return and releases the old one, so no crash can come between them.
fn report_ready(
  caller: SignedIn<Text>,
  request: Request,
  id: Str,
  body: http.Body,
  sent: http.Later<Report>,
) -> Response {
  report = read_report(body, sent)
  database.write(request, caller, (state, tx) => {
    http.json_of(200, move_return(edit state, tx, id, report))
  })
}

fn move_return(edit state: State, tx: Tx, id: Str, report: Report) -> ReadyReply {
  claim spares_others(id, old state, state)
  claim if succeeds {
    state.days.differs_only_at(old state.days, result.booking.date)
  }

  claim if succeeds {
    (old state.days).row(result.booking.date) is some(was)
      and state.days.row(result.booking.date) is some(day)
      and (day == was or booking.swaps_return(id, was, day))
  }

  // The reply never has the van come before the time that was sent.
  claim if succeeds and report.at is some(time) {
    result.booking.back is some(back) and back.expected_pickup.minute >= time.minute
  }

  // If it says that an earlier return was found, it shows them home sooner than they were to be.
  claim if succeeds and result.found_earlier {
    (old state.days).row(result.booking.date) is some(was)
      and was.return_of(id) is some(held)
      and result.booking.back is some(back)
      and back.expected_arrival.minute < held.arrival()
  }

  // Just saying "ready now" never puts a return off.
  claim if succeeds and result.found_later { report.at is not none or report.train is not none }

  (date, day) = access.writer_for(tx).day_of_booking(state, id)
  now = clock.minute_on(date, tx.now)
  out = day.outbound_of(id) else panic("the booking is on this day")
  ready = read_ready(report.at, report.train, day.service, out.ride.to)
  moved = booking.report_ready(day, state.map(), now, id, ready) catch e {
    fail refused(e, :report)
  }

  if moved is some(new) { state.days.put(date, new) }
  ready_reply(date, day, moved, id)
}

fn cancel(caller: SignedIn<Text>, request: Request, id: Str) -> Response {
  database.write(request, caller, (state, tx) => {
    remove_rides(edit state, tx, id, :whole_booking)
    state.returns_given_up.remove(id)
    http.empty(204)
  })
}

// This is for someone who has found another way home.
fn cancel_return(caller: SignedIn<Text>, request: Request, id: Str) -> Response {
  database.write(request, caller, (state, tx) => {
    remove_rides(edit state, tx, id, :only_return)
    state.returns_given_up.put(id, tx.user_id)
    http.empty(204)
  })
}

fn remove_rides(edit state: State, tx: Tx, id: Str, which: Part) {
  claim spares_others(id, old state, state)

  (date, day) = access.writer_for(tx).day_of_booking(state, id)
  if which is :only_return { _ = error.found(day.return_of(id)) }
  now = clock.minute_on(date, tx.now)
  fewer = booking.cancel(day, state.map(), now, id, which) catch e {
    fail refused(e, :cancellation)
  }

  state.days.put(date, fewer)
}

// Whether, on every day, all other bookings have just the rides and promises that they had.
spec fn spares_others(id: Str, before: State, after: State) -> Bool {
  every date: Date {
    if before.days.row(date) is some(was) {
      after.days.row(date) is some(day) and booking.alters_only(id, was, day)
    }
  }
}
