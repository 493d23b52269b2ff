// The driver's stop list. It's worked out from the day's plan, so it's never out of date.
import error
import json { Json }
import time { Date }
import server/http { Request }
import server/members { Members }
import server/verbs { Verbs }
import ./access { Driver }
import ./clock { ClockTime }
import ./day { Action, Day, Load, Stop, is_fixed }
import ./ride { Leg, Ride, Trip }
import ./service { Room }
import ./state { database }

pub fn add_routes(edit router: http.Router<Text>) { router.read("GET /days/:date/stops", list) }

data StopList is Json { date: Date, stops: List<StopView>, to_depot: DriveView? }

// `latest` is the end of a pickup's window, or the last minute at which a drop-off keeps the
// party's promise and their train. `on_board` is as the van leaves.
data StopView {
  set_off: ClockTime,
  at: ClockTime,
  latest: ClockTime,
  place: Text,
  action: Action,
  booking: Text,
  kind: Leg,
  name: Text?,  // none if the account has since been closed
  party: Room,
  train: Text?,  // the one that a pickup is off, or that a drop-off is for
  on_board: Load,
  is_fixed: Bool,
}

data DriveView { set_off: ClockTime, at: ClockTime, place: Text }

fn list(_: Driver, request: Request, date: Date) -> StopList {
  (people, now) = (database.members(), clock.minute_on(date, Clock.now()))
  database.read(request, state => {
    day = error.found(state.days.get(date))
    to_depot = day.drive_to_depot(state.map()).map(visit => DriveView {
      set_off: ClockTime { minute: visit.sets_off },
      at: ClockTime { minute: visit.at },
      place: day.service.depot,
    })

    StopList { date, stops: stop_views(day, people, now), to_depot }
  })
}

// Whether the party is off in time, within their limit and with time to catch their train, if they
// start to get off then.
spec fn may_drop_off(trip: Trip, minute: Int) -> Bool {
  off = minute + if trip.ride.party.wheelchairs > 0 { 5 } else { 2 }
  walk = if trip.ride.party.wheelchairs > 0 { 10 } else { 5 }
  misses_train = trip.ride.connection is some(:catches(train)) and off + walk > train.departs.minute
  off <= trip.ride.promise.arrive_by
    and off - trip.pickup.at <= trip.ride.promise.longest_ride
    and not misses_train
}

spec fn StopView.shows(self, stop: Stop, trip: Trip, now: Int) -> Bool {
  has_deadline = match stop.action {
    :pickup => @latest.minute == trip.ride.promise.pickup_until
    :dropoff => may_drop_off(trip, @latest.minute) and not may_drop_off(trip, @latest.minute + 1)
  }

  has_train = match trip.ride.connection {
    some(:meets(train)) if stop.action is :pickup => @train == train.name
    some(:catches(train)) if stop.action is :dropoff => @train == train.name
    else => @train is none
  }

  has_deadline
    and has_train
    and (@place, @action) == (stop.place, stop.action)
    and (@set_off.minute, @at.minute) == (stop.visit.sets_off, stop.visit.at)
    and (@booking, @kind, @party) == (trip.ride.booking, trip.ride.leg, trip.ride.party)
    and @is_fixed == (stop.visit.sets_off - now < 5)
}

spec fn StopView.adds(self, count: Int) -> Int {
  if @action is :pickup { count } else { -count }
}

fn train_at(action: Action, ride: Ride) -> Text? {
  match (action, try ride.connection) {
    (:pickup, :meets(train)) | (:dropoff, :catches(train)) => train.name
    else => none
  }
}

fn stop_views(day: Day, people: Members, now: Int) -> List<StopView> {
  // Each line has its stop's times, place, party, train and kind of ride, and the true deadline.
  claim result.size == day.stops().size
  claim every i, stop in day.stops() { result[i].shows(stop, day.trips[stop.trip], now) }

  // The load is everyone who has got on so far, less those who have got off.
  claim every i, view in result {
    view.on_board.seats == result[..i + 1].sum(it => it.adds(it.party.seats))
      and view.on_board.wheelchairs == result[..i + 1].sum(it => it.adds(it.party.wheelchairs))
  }

  var views = List<StopView>(), on_board = Load { seats: 0, wheelchairs: 0 }
  for stop in day.stops() {
    trip = day.trips[stop.trip]
    (sign, latest) = match stop.action {
      :pickup => (1, trip.ride.promise.pickup_until)
      :dropoff => (-1, trip.latest_dropoff())
    }

    on_board.seats += sign * trip.ride.party.seats
    on_board.wheelchairs += sign * trip.ride.party.wheelchairs
    views.push(StopView {
      set_off: ClockTime { minute: stop.visit.sets_off },
      at: ClockTime { minute: stop.visit.at },
      latest: ClockTime { minute: latest },
      place: stop.place,
      action: stop.action,
      booking: trip.ride.booking,
      kind: trip.ride.leg,
      name: people.get(trip.ride.passenger)?.name,
      party: trip.ride.party,
      train: train_at(stop.action, trip.ride),
      on_board,
      is_fixed: is_fixed(stop.visit, now),
    })
  }

  views
}
