// Tries the built server at its largest: the biggest map, and a van that's booked solid for 24
// hours.
import exec
import json { Json }
import random
import settings
import time
import web

data Login is Json { name: Text, password: Text }
data Session is Json { token: Text }
data Person is Json { id: Text }
data Road is Json { from: Text, to: Text, minutes: Int }
data Roads is Json { roads: List<Road> }
data Stop { booking: Text }
data StopList is Json { stops: List<Stop> }

const admin = Login { name: "admin", password: "a long password" }

// Starts the server, and waits until it says that it's ready.
fn start() -> exec.Child {
  program = settings.program("PROGRAM") else panic("PROGRAM isn't set")
  options = exec.Start {
    output: :pipe,
    error: :inherit,
    env: [
      exec.Variable { name: "ADMIN_NAME", value: admin.name },
      exec.Variable { name: "ADMIN_PASSWORD", value: admin.password },
    ],
    overrides: exec.any_environment(),
  }

  :started(server) = exec.start(program, options) else panic("the server didn't start")
  if Exec.stream(server, :output)?.next() is none { panic("the server didn't start") }
  server
}

fn place(number: Int) -> Text { "村".repeat(57) + number.zero_pad(3) }

fn largest_map() -> Roads {
  spokes = List.filled_by(499, i => Road { from: place(0), to: place(i + 1), minutes: 1 })
  others = List.filled_by(1501, i => Road { from: place(i % 500), to: place(i / 4), minutes: 120 })
  Roads { roads: spokes + others }
}

fn put(api: web.Client, path: Url, body: json.Whole) {
  _ = api.request(path, web.Request { method: "PUT", body: :json(body) })
}

// The loosest limit on a ride leaves the planner the most to try.
fn fill_day(api: web.Client, date: time.Date) {
  people = List.filled_by(
    200,
    i => api.post_json<Person>("/people", json.object().put("name", "{i}").finish()).id,
  )
  var rng = random.new(1)
  for i in 0..1000 {
    (from, minute) = (rng.below(3), rng.below(1440))
    time_of_day = "{(minute / 60).zero_pad(2)}:{(minute % 60).zero_pad(2)}"
    var body = json.object()
      .put("passenger", people[i % people.size])
      .put("date", "{date}")
      .put("from", place(from))
      .put("to", place((from + 1 + rng.below(2)) % 3))
      .put("arrive_by", time_of_day)
      .put("longest_ride_minutes", 1439)
    if i % 3 == 0 {
      body = body.object("open_return", json.object().put("done_by", time_of_day))
    }

    status =
      api.send("/bookings", web.Request { method: "POST", body: :json(body.finish()) }).status()
    if status is not (some(201) | some(409)) { panic("a booking was neither made nor refused") }
  }
}

// Any booking on that day can take a second seat. A wheelchair's longer stops may not fit.
fn change_parties(api: web.Client, date: time.Date) {
  list = api.get_json<StopList>("/days/{date}/stops")
  for id in Set.of(list.stops.map(stop => stop.booking)) {
    put(api, "/bookings/{id}/party", json.object().put("seats", 2).finish())
    body = json.object().put("seats", 2).put("wheelchairs", 1).finish()
    status =
      api.send("/bookings/{id}/party", web.Request { method: "PUT", body: :json(body) }).status()
    if status is not (some(200) | some(409)) { panic("a party was neither changed nor refused") }
  }
}

fn main() {
  url = settings.url("URL") else panic("URL isn't set")
  var api = web.Client { site: web.site(url) }, server = start()
  api.auth = web.bearer_from_secret(api.post_json<Session>("/login", json.encode(admin)).token, url)
  put(api, "/map", json.encode(largest_map()))

  date = time.date(Clock.now() + 72h)
  van = json.object().put("seats", 50).put("wheelchairs", 50)
  service = json.object().put("starts", "00:00").put("ends", "23:59").put("depot", place(0))
  put(api, "/days/{date}", service.object("van", van).finish())
  fill_day(api, date)
  change_parties(api, date)
  put(api, "/map", json.encode(largest_map()))

  list = api.get_json<json.Tree>("/days/{date}/stops")
  if list.at("stops").items().count() < 400 { panic("the day didn't fill up") }

  _ = exec.stop(server, :kill, 0s)
  server = start()
  if api.get_json<Roads>("/map") != largest_map() { panic("the map is lost") }
  if api.get_json<json.Tree>("/days/{date}/stops") != list { panic("the stop list has changed") }
  if exec.stop(server, :term, 10s) is not :exited(0) { panic("the server didn't stop cleanly") }
}
