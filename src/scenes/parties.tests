// Changing a booking's party.
import json
import tasks
import server/scenarios { kill, start }
import ./replies { column, is_refused, path_of, report, return_in, window_of }
import ./requests {
  Ride, Room, book, date, on_early_train, one_wheelchair, put_party, ready_at, ride, seats,
}
import ./setup {
  change_van, clinic_errand, enroll, open_readme_village, open_with_trains_home, to_clinic, to_town,
  wait_until, with_clinic_errand, with_server,
}

with scenarios

test "a daughter comes along on both rides, at the times that were promised" {
  with_server(() => {
    (admin, ann, path) = with_clinic_errand()
    changed = put_party(ann, path, seats(2))
    expect changed.status() == 200 and path_of(changed) == path
    expect changed.json_at("party") == `{"seats":2,"wheelchairs":0}`
    expect return_in(changed, "ride") == "outbound 08:56-09:11 by 09:30"
    expect return_in(changed) == "fallback 15:00-15:15 by 15:54"
    expect column(admin, "party.seats") == "2 2 2 2"
      and column(admin, "on_board.seats") == "2 0 2 0"

    list = admin.get("/days/{date}/stops").body
    again = put_party(ann, path, seats(2))
    expect again.status() == 200 and again.body == changed.body
    kill()
    start([])
    expect ann.get(path).body == changed.body and admin.get("/days/{date}/stops").body == list

    wait_until("10:40")
    expect report(ann, path, ready_at("11:00")) == "earlier: earlier_return 11:00-11:15 by 11:54"
    expect column(admin, "party.seats") == "2 2 2 2"
  })
}

test "a change to a wheelchair keeps the ride limit, and takes longer at each stop" {
  with_server(() => {
    (admin, ann, path) = with_clinic_errand()
    expect is_refused(put_party(ann, path, Room { wheelchairs: 2 }), 409, "no_room")
    changed = put_party(ann, path, one_wheelchair)
    expect changed.status() == 200 and changed.json_at("party") == `{"seats":0,"wheelchairs":1}`
    for (which, pickup, arrival) in [("ride", "08:56", "09:21"), ("return", "15:00", "15:25")] {
      expect changed.int_at("{which}.longest_ride_minutes") == 39
      expect changed.text_at("{which}.expected_pickup") == pickup
      expect changed.text_at("{which}.expected_arrival") == arrival
    }

    expect column(admin, "on_board.wheelchairs") == "1 0 1 0"
  })
}

test "a party only grows into free seats, and those that it gives up are free for others" {
  with_server(() => {
    admin = open_readme_village()
    (ann, bo) = (enroll(admin, "ann"), enroll(admin, "bo"))
    anns = path_of(book(ann, clinic_errand))
    bos = path_of(book(bo, to_clinic("09:30", seats(4))))
    wait_until("07:30")
    expect is_refused(put_party(ann, anns, seats(3)), 409, "no_room")
    for (client, path, count) in [(ann, anns, 2), (bo, bos, 1), (ann, anns, 5)] {
      expect window_of(bo.get(bos), "ride") == "08:56-09:11"
      expect put_party(client, path, seats(count)).status() == 200
    }

    expect window_of(bo.get(bos), "ride") == "08:56-09:11"
  })
}

test "if the return has no room for the new party, neither ride changes" {
  with_server(() => {
    admin = open_readme_village()
    (ann, bo) = (enroll(admin, "ann"), enroll(admin, "bo"))
    path = path_of(book(ann, clinic_errand))
    expect book(bo, ride("診療所", "山田家", "15:35", seats(5))).status() == 201
    wait_until("07:30")
    (booked, list) = (ann.get(path).body, admin.get("/days/{date}/stops").body)
    refused = put_party(ann, path, seats(2))
    expect is_refused(refused, 409, "no_room") and refused.contains("the booking stands as it was")
    expect ann.get(path).body == booked and admin.get("/days/{date}/stops").body == list

    expect ann.delete("{path}/return").status() == 204
    changed = put_party(ann, path, seats(2))
    expect changed.status() == 200 and not changed.contains("return")
  })
}

test "once the outbound pickup is fixed, it's too late to send any party" {
  with_server(() => {
    (_, ann, path) = with_clinic_errand()
    wait_until("08:41")  // The van sets off at 08:46.
    expect put_party(ann, path, seats(2)).status() == 200
    for time in ["08:42", "12:00"] {
      wait_until(time)
      for count in [1, 2, 50] {
        expect is_refused(put_party(ann, path, seats(count)), 409, "too_late")
      }
    }
  })
}

test "only its passenger or a clerk changes a booking's party, and only to a valid one" {
  with_server(() => {
    (admin, ann, path) = with_clinic_errand()
    for other in [enroll(admin, "bo"), enroll(admin, "di", "driver")] {
      expect put_party(other, path, seats(2)).status() == 404
    }

    party_path = "{path}/party"
    for body in [`{}`, `{"seats":51}`, ""] { expect ann.put(party_path, body).status() == 400 }
    expect is_refused(ann.put(party_path, `{"wheelchair":1}`), 400, "unknown_name")

    // A bad party gets the same code as it would in a booking.
    booking = json.encode(to_clinic("12:00", seats(1)))
    for party in [`{}`, `{"seats":51}`, `{"seats":-1}`, `{"seats":"2"}`] {
      code = ann.post("/bookings", booking.replace(`{"seats":1}`, party)).text_at("error")
      expect is_refused(ann.put(party_path, party), 400, code)
    }

    expect ann.get(path).int_at("party.seats") == 1
    expect put_party(enroll(admin, "clerk", "clerk"), path, seats(2)).status() == 200
  })
}

test "after a change to a wheelchair, the van leaves 10 minutes to change at both trains" {
  with_server(() => {
    (admin, ann) = open_with_trains_home()
    path = path_of(book(ann, to_town("下り 14:20")))
    changed = put_party(ann, path, one_wheelchair)
    expect return_in(changed, "ride") == "outbound 09:14-09:29 by 09:55 off 上り 10:00"
    expect return_in(changed) == "fallback 14:23-14:38 by 15:24 off 下り 14:20"
    expect column(admin, "at") == `"09:14" "09:41" "14:28" "14:55"`
    expect column(admin, "latest") == `"09:29" "09:45" "14:38" "15:09"`

    expect put_party(ann, path, seats(1)).text_at("return.expected_pickup") == "14:23"
  })
}

test "after a change to a wheelchair, reporting the fallback's train gives a window from her ready time" {
  with_server(() => {
    (_, ann) = open_with_trains_home()
    path = path_of(book(ann, to_town("下り 14:20")))
    expect put_party(ann, path, one_wheelchair).status() == 200
    wait_until("13:30")
    expect report(ann, path, on_early_train)
      == "later: later_return 14:28-14:43 by 15:29 off 下り 14:20"
  })
}

test "a change to a wheelchair is refused if the window closes before she could be off her train" {
  with_server(() => {
    (_, ann) = open_with_trains_home()
    booked = book(ann, to_town("下り 17:20"))
    expect is_refused(put_party(ann, path_of(booked), one_wheelchair), 409, "no_room")
    expect ann.get(path_of(booked)).body == booked.body
  })
}

test "when two parties grow at once into the van's last seat, just one of them gets it" {
  with_server(() => {
    admin = open_readme_village()
    people = ["ann", "bo"].map(name => enroll(admin, name))
    paths = List.filled_by(2, i => {
      path_of(book(people[i], Ride { ..clinic_errand, party: seats(2 + i) }))
    })

    statuses = simulate(only: [], () => {
      tasks.map_index(2, i => put_party(people[i], paths[i], seats(3 + i)).status())
    })

    expect statuses.sorted() == [200, 409]
    for i, path in paths {
      expect admin.get(path).int_at("party.seats") == if statuses[i] == 200 { 3 + i } else { 2 + i }
      expect window_of(admin.get(path), "ride") == "08:56-09:11"
    }
  })
}

test "when a wheelchair is added and the lift taken out at once, only one goes through" {
  with_server(() => {
    (admin, ann, path) = with_clinic_errand()
    statuses = simulate(only: [], () => tasks.map_index(2, i => match i {
      0 => put_party(ann, path, one_wheelchair).status()
      else => change_van(admin, seats(6)).status()
    }))

    is_changed = statuses == [200, 409]
    expect is_changed or statuses == [409, 200]
    expect admin.get("/days/{date}").int_at("van.wheelchairs") == if is_changed { 1 } else { 0 }
    expect column(admin, "party.wheelchairs") == if is_changed { "1 1 1 1" } else { "0 0 0 0" }
  })
}

test "whatever fails as a party changes, both rides have the same one, and a confirmed one is kept" {
  with_server(() => {
    (admin, ann, path) = with_clinic_errand()
    reply = simulate(() => put_party(ann, path, seats(2)))
    parties = column(admin, "party.seats")
    expect parties == "2 2 2 2" or (parties == "1 1 1 1" and reply.end is not :status(200))
  })
}
