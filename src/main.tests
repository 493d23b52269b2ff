// These tests try every route of the real server, on a simulated network, disk and clock. The tests
// of each subject are in scenes/.
import json
import server/access_test { Customer }
import server/request_search
import server/scenarios { anonymous }
import server/two_worlds
import ./scenes/replies { path_of }
import ./scenes/requests {
  Ride, Room, Train, book, done_by, home_on, last_return, one_wheelchair, put_day, put_party,
  ready_at, ride, seats,
}
import ./scenes/setup {
  enroll, id_of, log_in, open_ring_village, ring_day, ring_errand, ring_ride, wait_until,
  with_server,
}

with scenarios

// A booking is left out, since its times rightly depend on where the van already has to go.
test "a resident can't tell that someone else has an errand" {
  two_worlds.run(with_server, except: ["POST /bookings"], scene: worlds => {
    admin = open_ring_village()
    (ann, bo) = (enroll(admin, "ann"), enroll(admin, "bo"))
    _ = book(bo, Ride { ..ride("river", "駅", "13:00"), open_return: last_return })
    anns = worlds.secretly(ann, [bo, anonymous()], () => book(ann, ring_errand))
    for outsider in [bo, anonymous()] {
      _ = outsider.post("{path_of(anns)}/ready", "")
      _ = put_party(outsider, path_of(anns), seats(2))
    }
  })
}

test "a resident can't tell who shares their ride, or who has the room that they're refused" {
  two_worlds.run(with_server, worlds => {
    admin = open_ring_village()
    (ann, bo, cy) = (enroll(admin, "ann"), enroll(admin, "bo"), enroll(admin, "cy"))
    early = Ride { ..ring_ride, arrive_by: "08:45", open_return: last_return }
    chair = Ride { ..early, party: one_wheelchair }
    booked = worlds.secretly_either(
      owner: ann,
      outsiders: [bo, anonymous()],
      () => book(ann, chair),
      () => book(cy, chair),
    )

    expect book(bo, chair).status() == 409
    expect book(bo, early).status() == 201
    for outsider in [bo, anonymous()] {
      _ = outsider.post("{path_of(booked)}/ready", "")
      _ = put_party(outsider, path_of(booked), seats(2))
    }
  })
}

const staff_routes: List<Text> = [
  "PUT /map",
  "PUT DELETE /days/:date",
  "GET /days/:date/stops",
  "/people/*",
]

// Each customer is one resident. The next two tests find every route by themselves.
fn set_up_resident(name: Str) -> Customer {
  admin = open_ring_village()
  change = json.object().put("old_password", "{name} password").put("password", "{name} password")
  _ = enroll(admin, name).put("/me/password", change.finish())
  (resident, spare) = (log_in(name), log_in(name))
  _ = put_day(admin, ring_day, "2027-03-03")
  _ = admin.delete("/days/2027-03-03")

  // A shared ride rightly moves the expected times, which would look like a leak. So each resident
  // has an errand at a different hour, and a ride on a day of their own.
  (hour, own_day) = if name == access_test.names[0] {
    (10, "2027-03-04")
  } else {
    (12, "2027-03-05")
  }

  errand = Ride { ..ring_ride, arrive_by: "{hour}:00", open_return: done_by("{hour + 5}:00") }
  booked = book(resident, errand)
  wait_until("{hour}:00")
  for body in [ready_at("{hour + 5}:10"), ""] { _ = resident.post("{path_of(booked)}/ready", body) }

  train_home = Train { name: "下り 1600", arrives: "15:58", departs: "16:00" }
  _ = put_day(admin, ring_day.with_trains([train_home]), own_day)
  in_town = book(resident, Ride {
    passenger: id_of(admin, name),
    date: own_day,
    from: "hill",
    to: "駅",
    train: "上り 1000",
    party: seats(2),
    longest_ride_minutes: 50,
    open_return: home_on("下り 1600"),
  })

  expect put_party(resident, path_of(in_town), Room { seats: 1, wheelchairs: 1 }).status() == 200
  Customer {
    people: [resident],
    staff: [admin],
    staff_only: staff_routes,
    leavers: [(spare, spare.new_request("POST", "/logout", ""))],
  }
}

test "each route keeps residents apart" {
  set_time_limit(5m)
  access_test.run(with_server, set_up_resident, [
    :shared("GET /map"),
    :shared("GET /days"),
    :shared("GET /days/:date"),
    :shared_table("days"),
    // A date or a time of day belongs to nobody.
    :shared_input("POST /bookings", "date"),
    :shared_input("POST /bookings", "arrive_by"),
  ])
}

// The search can't time a report of being ready, so this leaves the resident at an errand with a
// fallback that's hours away.
fn set_up_at_errand(name: Str) -> Customer {
  customer = set_up_resident(name)
  arrive_by = if name == access_test.names[0] { "11:20" } else { "13:20" }
  errand = Ride { ..ride("river", "hall", arrive_by), open_return: last_return }
  expect book(customer.people[0], errand).status() == 201
  wait_until(arrive_by)
  customer
}

test "no sequence of requests breaks a rule or gets a 500" (seed: request_search.Seed) {
  set_time_limit(5m)
  request_search.run(with_server, seed, set_up_at_errand)
}
