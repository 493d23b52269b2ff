// The bodies that scenes send, in which a field that's none is left out. These aren't the server's
// own types, so that a test notices if those are read differently.
import json { Json }
import server/scenarios { Reply, TestClient, anonymous }

// A scene starts at 18:00 on 1 March in Japan, so this is the next day.
pub const date = "2027-03-02"

pub fn try_login(name: Str, password: Str = "a long password") -> Reply {
  anonymous().post("/login", json.object().put("name", name).put("password", password).finish())
}

// A party, or a van.
pub data Room is Json { seats: Int? = none, wheelchairs: Int? = none }

pub fn seats(count: Int) -> Room { Room { seats: count } }

pub const one_wheelchair = Room { wheelchairs: 1 }

pub data Train is Json { name: Text, station: Text = "駅", arrives: Text, departs: Text }

pub data Day is Json { starts: Text, ends: Text, depot: Text, van: Room, trains: List<Train> }

pub fn Day.with_trains(self, more: [Train]) -> Day { Day { ..self, trains: @trains + more } }

pub fn put_day(clerk: TestClient, day: Day, on: Str = date) -> Reply {
  clerk.put("/days/{on}", json.encode(day))
}

pub data OpenReturn is Json { done_by: Text? = none, train: Text? = none }

pub const last_return = OpenReturn {}

pub fn done_by(time: Str) -> OpenReturn { OpenReturn { done_by: time } }

pub fn home_on(train: Str) -> OpenReturn { OpenReturn { train } }

pub data Ride is Json {
  passenger: Text? = none,
  date: Text = date,
  from: Text,
  to: Text,
  arrive_by: Text? = none,
  train: Text? = none,
  party: Room? = none,
  longest_ride_minutes: Int? = none,
  open_return: OpenReturn? = none,
}

pub fn ride(from: Str, to: Str, arrive_by: Str, party: Room? = none) -> Ride {
  Ride { from, to, arrive_by, party }
}

pub fn book(client: TestClient, request: Ride) -> Reply {
  client.post("/bookings", json.encode(request))
}

pub fn put_party(client: TestClient, path: Str, party: Room) -> Reply {
  client.put("{path}/party", json.encode(party))
}

// The body of a report.
pub fn ready_at(time: Str) -> Text { json.object().put("at", time).finish() }

pub const on_early_train = `{"train":"下り 14:20"}`

pub const on_last_train = `{"train":"下り 17:20"}`
