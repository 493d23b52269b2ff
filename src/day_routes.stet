// The routes for the days on which the van runs.
import error
import json { Json }
import time { Date }
import server/http { Request, Response, SignedIn, Staff }
import server/verbs { Verbs }
import ./clock
import ./day { Day, is_fixed }
import ./service { Service }
import ./state { database }

pub fn add_routes(edit router: http.Router<Text>) {
  router.read("GET /days", list)
  router.read("GET /days/:date", show)
  router.write("PUT /days/:date", open)
  router.write("DELETE /days/:date", close)
}

const max_days_ahead = 366

data Dates is Json { dates: List<Date> }

fn list(_: SignedIn<Text>, request: Request) -> Dates {
  today = clock.today(Clock.now())
  database.read(request, state => Dates { dates: state.days.all().from(today).keys() })
}

fn show(_: SignedIn<Text>, request: Request, date: Date) -> Service {
  database.read(request, state => error.found(state.days.get(date)).service)
}

fn open(clerk: Staff<Text>, request: Request, date: Date, service: Service) -> Response {
  database.write(request, clerk, (state, tx) => {
    error.check(
      0 <= time.days_between(clock.today(tx.now), date) <= max_days_ahead,
      "the date has to be today or in the next {max_days_ahead} days",
      code: "bad_date",
    )

    error.check(
      Set.of(service.trains.map(train => train.name)).size == service.trains.size,
      "each train needs a name of its own",
      code: "same_train",
    )

    day = state.days.get(date) else Day(service)

    // A finished ride's train has to stay listed, even if its station has since left the map.
    unbooked = service.trains.filter(train => not day.has_ride_by(train))
    state.check_places([service.depot] + unbooked.map(train => train.station))

    // Longer hours would have the planner think that the van is still at its last stop.
    now = clock.minute_on(date, tx.now)
    is_going_home = day.drive_to_depot(state.map()) is some(drive) and is_fixed(drive, now)
    if is_going_home or (day.is_over(now) and not day.trips.is_empty()) {
      fail error.conflict("the van has finished for the day", code: "too_late")
    }

    if service.depot != day.service.depot and day.is_waiting_at_depot(now) {
      fail error.conflict("the van is already waiting at its depot", code: "too_late")
    }

    state.replan(date, day, service, tx.now)
    http.json_of(200, service)
  })
}

fn close(clerk: Staff<Text>, request: Request, date: Date) -> Response {
  database.write(request, clerk, (state, _) => {
    if not error.found(state.days.get(date)).trips.is_empty() {
      fail error.conflict("that day has rides", code: "has_rides")
    }

    state.days.remove(date)
    http.empty(204)
  })
}
