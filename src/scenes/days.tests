// Opening a day, and changing its hours or its depot.
import server/scenarios { Reply, TestClient, wait }
import ./replies { is_refused, window_of }
import ./requests { Day, Room, Train, book, date, put_day, ride, seats }
import ./setup {
  change_van, enroll, id_of, open_readme_village, open_ring_village, readme_day, readme_roads,
  ring_day, ring_ride, ring_roads, ring_train, to_clinic, wait_until, with_server,
}

with scenarios

fn move_depot(clerk: TestClient, depot: Str) -> Reply {
  put_day(clerk, Day { ..readme_day, depot })
}

test "a clerk opens and closes days" {
  with_server(() => {
    admin = open_ring_village()
    ann = enroll(admin, "ann")
    expect put_day(admin, ring_day, "2027-03-01").status() == 200
    expect ann.get("/days").json_at("dates") == `["2027-03-01","2027-03-02"]`
    expect ann.get("/days/{date}").text_at("ends") == "18:00"

    for other in ["2027-02-28", "2029-01-01"] {
      expect put_day(admin, ring_day, other).text_at("error") == "bad_date"
    }

    expect put_day(admin, ring_day, "2028-03-02").text_at("error") == "bad_date"
    expect put_day(admin, ring_day, "2028-03-01").status() == 200
    expect admin.delete("/days/2028-03-01").status() == 204

    for bad in [
      Day { ..ring_day, trains: [Train { ..ring_train, station: "moon" }] },
      Day { ..ring_day, depot: "moon" },
      Day { ..ring_day, ends: "07:00" },
      Day { ..ring_day, ends: "6pm" },
      Day { ..ring_day, van: Room { seats: -3, wheelchairs: 1 } },
    ] {
      expect put_day(admin, bad).status() == 400
    }

    // Today's hours have just ended, so it's tomorrow that needs the depot.
    no_depot = admin.put("/map", ring_roads.replace("hall", "office"))
    expect no_depot.text_at("error") == "promise_at_stake" and no_depot.contains("2027/3/2")

    expect admin.delete("/days/{date}").status() == 204
    expect ann.get("/days/{date}").status() == 404
    wait(6h)
    expect ann.get("/days").int_at("dates.size") == 0
  })
}

test "a clerk can't take away what a ride depends on" {
  with_server(() => {
    admin = open_ring_village()
    ann = enroll(admin, "ann")
    _ = book(ann, ring_ride)
    expect admin.delete("/days/{date}").text_at("error") == "has_rides"
    expect admin.delete("/people/{id_of(admin, "ann")}").text_at("error") == "has_rides"
    expect put_day(admin, Day { ..ring_day, starts: "09:35" }).status() == 409
    expect admin.put("/map", ring_roads.replace("hill", "peak")).status() == 409

    expect admin.put("/map", ring_roads.replace(":8", ":9")).status() == 200
    expect ann.get("/bookings").text_at("bookings.0.ride.expected_arrival") == "09:46"
  })
}

test "the drive back to the depot can't be moved into the past, or changed once it has begun" {
  with_server(() => {
    admin = open_ring_village()
    _ = book(admin, ride("hill", "駅", "10:00"))  // The van leaves there at 17:48.
    wait_until("17:30")
    expect admin.put("/map", ring_roads.replace(":7", ":21")).status() == 409
    expect put_day(admin, Day { ..ring_day, ends: "17:46" }).status() == 409
    expect put_day(admin, Day { ..ring_day, ends: "17:59" }).status() == 200

    // With quicker roads, the planner would think that the van was still at the station.
    wait_until("17:48")
    quicker = ring_roads.replace(":7", ":1").replace(":5", ":1")
    refused = admin.put("/map", quicker)
    expect refused.status() == 409 and refused.contains("drive back to its depot")
    expect admin.put("/map", ring_roads.replace(":4", ":3")).status() == 200
    wait_until("17:59")
    expect admin.put("/map", quicker).status() == 200
  })
}

test "the depot can change until the day's hours start" {
  with_server(() => {
    admin = open_readme_village()
    wait_until("07:59")
    expect move_depot(admin, "駅").status() == 200
  })
}

test "the depot can't change while the van waits there" {
  with_server(() => {
    admin = open_readme_village()
    saved = admin.get("/days/{date}").body
    for time in ["08:00", "12:00"] {
      wait_until(time)
      expect is_refused(move_depot(admin, "駅"), 409, "too_late")
    }

    // It's the saved hours that count, and not the request's.
    later_start = Day { ..readme_day, depot: "駅", starts: "13:00" }
    expect is_refused(put_day(admin, later_start), 409, "too_late")
    expect admin.get("/days/{date}").body == saved
    expect is_refused(book(admin, ride("駅", "診療所", "12:16")), 409, "no_room")
  })
}

test "the depot can change again once the van sets off for its first stop" {
  with_server(() => {
    admin = open_readme_village()
    expect book(admin, to_clinic("09:30")).status() == 201
    saved = admin.get("/days/{date}").body
    for time in ["08:41", "08:42", "08:45"] {  // The van sets off at 08:46.
      wait_until(time)
      list = admin.get("/days/{date}/stops").body
      for depot in ["山田家", "駅"] {
        moved = move_depot(admin, depot)
        expect is_refused(moved, 409, "too_late")
      }

      expect admin.get("/days/{date}").body == saved
        and admin.get("/days/{date}/stops").body == list
    }

    expect is_refused(
      admin.put("/map", readme_roads.replace(":10", ":20")),
      409,
      "promise_at_stake",
    )
    for time in ["08:46", "12:00"] {
      wait_until(time)
      expect change_van(admin, seats(6)).status() == 200  // This puts the depot back.
      expect move_depot(admin, "駅").status() == 200
    }

    expect admin.get("/days/{date}/stops").json_at("to_depot")
      == `{"set_off":"17:53","at":"18:00","place":"駅"}`
  })
}

test "a clerk who closes an empty day and opens it at another depot is taken at their word" {
  with_server(() => {
    admin = open_readme_village()
    wait_until("12:00")
    expect is_refused(move_depot(admin, "駅"), 409, "too_late")
    expect admin.delete("/days/{date}").status() == 204
    expect move_depot(admin, "駅").status() == 200
    booked = book(admin, ride("駅", "診療所", "12:16"))
    expect booked.status() == 201 and window_of(booked, "ride") == "12:05-12:05"
  })
}
