// The driver's stop list. It's worked out from the day's plan, so it's never out of date.
import error
import json { Json }
import time { Date }
import server/http { Request }
import server/members { Members }
import server/verbs { Verbs }
import ./access { Driver }
import ./clock { ClockTime }
import ./day { Action, Day, Load, is_fixed }
import ./ride { Leg }
import ./service { Room }
import ./state { database }

pub fn add_routes(edit router: http.Router<Text>) { router.read("GET /days/:date/stops", list) }

data StopList is Json { date: Date, stops: List<StopView>, to_depot: LastDrive? }

// `latest` is the last minute that keeps this party's promise, and `on_board` is as the van leaves.
data StopView {
  set_off: ClockTime,
  at: ClockTime,
  latest: ClockTime,
  place: Text,
  action: Action,
  booking: Text,
  kind: Leg,
  name: Text?,  // none if the account has since been closed
  party: Room,
  on_board: Load,
  is_fixed: Bool,
}

data LastDrive { set_off: ClockTime, at: ClockTime, place: Text }

fn list(_: Driver, request: Request, date: Date) -> StopList {
  (people, now) = (database.members(), clock.minute_on(date, Clock.now()))
  database.read(request, state => {
    day = error.found(state.days.get(date))
    to_depot = day.drive_to_depot(state.map()).map(visit => LastDrive {
      set_off: ClockTime { minute: visit.sets_off },
      at: ClockTime { minute: visit.at },
      place: day.service.depot,
    })

    StopList { date, stops: stop_views(day, people, now), to_depot }
  })
}

fn stop_views(day: Day, people: Members, now: Int) -> List<StopView> {
  var views = List<StopView>(), on_board = Load { seats: 0, wheelchairs: 0 }
  for stop in day.stops() {
    trip = day.trips[stop.trip]
    (sign, latest) = match stop.action {
      :pickup => (1, trip.ride.promise.pickup_until)
      :dropoff => (-1, trip.latest_dropoff())
    }

    on_board.seats += sign * trip.ride.party.seats
    on_board.wheelchairs += sign * trip.ride.party.wheelchairs
    views.push(StopView {
      set_off: ClockTime { minute: stop.visit.sets_off },
      at: ClockTime { minute: stop.visit.at },
      latest: ClockTime { minute: latest },
      place: stop.place,
      action: stop.action,
      booking: trip.ride.booking,
      kind: trip.ride.leg,
      name: people.get(trip.ride.passenger)?.name,
      party: trip.ride.party,
      on_board,
      is_fixed: is_fixed(stop.visit, now),
    })
  }

  views
}
