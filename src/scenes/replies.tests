// Ways to read the server's replies.
import server/scenarios { Reply, TestClient }
import ./requests { date }

pub fn is_refused(reply: Reply, status: Int, code: Str) -> Bool {
  reply.status() == status and reply.text_at("error") == code
}

// The path of the booking that a reply shows.
pub fn path_of(booked: Reply) -> Text { "/bookings/{booked.text_at("id")}" }

// The pickup window of a booking's "ride" or its "return".
pub fn window_of(booked: Reply, which: Str) -> Text {
  ["pickup_from", "pickup_until"].map(field => booked.text_at("{which}.{field}")).join("-")
}

// A booking's return: its kind, its window, its promised arrival, and its train if it has one.
pub fn return_in(reply: Reply, path: Str = "return") -> Text {
  has_train = reply.json_at(path).contains(`"train"`)
  train: Text = if has_train { " off {reply.text_at("{path}.train.name")}" } else { "" }
  (kind, arrive_by) = (reply.text_at("{path}.kind"), reply.text_at("{path}.arrive_by"))
  "{kind} {window_of(reply, path)} by {arrive_by}{train}"
}

// The stop list, with the seats and wheelchair spaces in use after each stop.
pub fn stop_list(driver: TestClient) -> List<Text> {
  list = driver.get("/days/{date}/stops")
  List.filled_by(list.int_at("stops.size"), i => {
    words = ["at", "place", "action", "name"].map(field => list.text_at("stops.{i}.{field}"))
    seats = list.int_at("stops.{i}.on_board.seats")
    "{words.join(" ")} {seats}+{list.int_at("stops.{i}.on_board.wheelchairs")}"
  })
}

// One field of each stop on the list, as JSON.
pub fn column(driver: TestClient, field: Str) -> Text {
  list = driver.get("/days/{date}/stops")
  List.filled_by(list.int_at("stops.size"), i => list.json_at("stops.{i}.{field}")).join(" ")
}

// The train at each stop on the driver's list, or "-" if it has none.
pub fn trains_on_list(driver: TestClient) -> List<Text> {
  list = driver.get("/days/{date}/stops")
  List.filled_by(list.int_at("stops.size"), i => {
    has_train = list.json_at("stops.{i}").contains(`"train"`)
    if has_train { list.text_at("stops.{i}.train") } else { "-" }
  })
}

// Makes a report that has to get 200, and returns what it found and the return that it leaves.
pub fn report(client: TestClient, path: Str, body: Str) -> Text {
  reply = client.post("{path}/ready", body)
  expect reply.status() == 200 and reply.json_at("booking") == client.get(path).body
  found: Text = match "{reply.json_at("found_earlier")} {reply.json_at("found_later")}" {
    "true false" => "earlier"
    "false true" => "later"
    "false false" => "kept"
    else => panic("a return only moves one way")
  }

  "{found}: {return_in(reply, "booking.return")}"
}
