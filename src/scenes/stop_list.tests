// What the driver's list shows, and the order of its stops.
import server/scenarios { wait }
import ./replies { column, is_refused, path_of, stop_list, trains_on_list, window_of }
import ./requests {
  Day, Ride, Room, book, date, last_return, one_wheelchair, put_day, put_party, ride, seats,
}
import ./setup {
  enroll, id_of, off_train, open_readme_village, open_ring_village, open_with_ann_and_bo, ring_day,
  ring_errand, to_clinic, to_train, wait_until, with_server,
}

with scenarios

test "the driver's list has the shared route, and residents can't see it" {
  with_server(() => {
    admin = open_ring_village()
    (ann, bo, driver) = (enroll(admin, "ann"), enroll(admin, "bo"), enroll(admin, "di", "driver"))
    expect stop_list(driver).is_empty()
    _ = book(ann, ride("hill", "駅", "10:00", seats(2)))
    _ = book(bo, ride("bridge", "clinic", "09:55", one_wheelchair))
    expect stop_list(driver) == [
      "09:22 hill pickup ann 2+0",
      "09:28 bridge pickup bo 2+1",
      "09:41 clinic dropoff bo 2+0",
      "09:53 駅 dropoff ann 0+0",
    ]

    expect ann.get("/days/{date}/stops").status() == 403
    wait_until("09:10")
    list = driver.get("/days/{date}/stops")
    expect list.text_at("stops.0.set_off") == "09:12"
    expect list.text_at("stops.0.latest") == "09:37" and list.text_at("stops.3.latest") == "09:58"
    expect list.json_at("stops.0.is_fixed") == "true"
      and list.json_at("stops.1.is_fixed") == "false"
    expect list.json_at("to_depot") == `{"set_off":"17:48","at":"18:00","place":"hall"}`

    longer_day = Day { ..ring_day, ends: "20:00" }
    wait_until("17:50")
    expect put_day(admin, longer_day).text_at("error") == "too_late"
  })
}

test "the driver is told each stop's party, kind of ride and deadline" {
  with_server(() => {
    admin = open_ring_village()
    party = Room { seats: 2, wheelchairs: 1 }
    booked = book(admin, Ride { ..ring_errand, party, longest_ride_minutes: 25 })
    expect booked.int_at("return.longest_ride_minutes") == 25
    expect column(admin, "party.seats") == "2 2 2 2"
    expect column(admin, "party.wheelchairs") == "1 1 1 1"
    expect column(admin, "kind") == `"outbound" "outbound" "fallback" "fallback"`

    // She has until 10:00 to arrive, but has to be off the van 25 minutes after her pickup.
    expect column(admin, "at") == `"09:23" "09:40" "15:00" "15:17"`
    expect column(admin, "latest") == `"09:38" "09:43" "15:15" "15:20"`

    wait_until("10:30")
    _ = admin.post("{path_of(booked)}/ready", "")
    expect column(admin, "kind") == `"outbound" "outbound" "earlier_return" "earlier_return"`
  })
}

test "the driver is told which train a drop-off is for, or a pickup is off" {
  with_server(() => {
    admin = open_readme_village()
    expect book(admin, to_train).status() == 201
    expect book(admin, Ride { ..off_train, open_return: last_return }).status() == 201
    expect column(admin, "place") == `"山田家" "駅" "駅" "診療所" "診療所" "駅"`
    expect trains_on_list(admin) == ["-", "上り 10:00", "上り 10:00", "-", "-", "-"]
  })
}

test "a passenger gets off at her stop before the van takes someone else from there" {
  (limit, arrive_by, window, on, off) = each(
    (none, "10:40", "10:14-10:29", "10:14", "10:23"),
    (some(180), "13:00", "12:34-12:49", "12:34", "12:43"),
  )

  with_server(() => {
    (admin, ann, bo) = open_with_ann_and_bo()
    expect book(ann, Ride { ..off_train, longest_ride_minutes: limit }).status() == 201
    expect window_of(book(bo, ride("診療所", "駅", arrive_by)), "ride") == window
    expect stop_list(admin) == [
      "10:03 駅 pickup ann 1+0",
      "10:12 診療所 dropoff ann 0+0",
      "{on} 診療所 pickup bo 1+0",
      "{off} 駅 dropoff bo 0+0",
    ]
  })
}

test "a ride is refused if it only fits by keeping someone on board at her stop" {
  with_server(() => {
    (admin, ann, bo) = open_with_ann_and_bo()
    expect book(ann, off_train).status() == 201
    wait_until("09:50")
    expect is_refused(book(bo, ride("診療所", "駅", "10:23")), 409, "no_room")
    expect book(bo, ride("診療所", "駅", "10:25")).status() == 201
    expect stop_list(admin)[2] == "10:14 診療所 pickup bo 1+0"
  })
}

test "those who have arrived get off before others get on, so they don't compete for seats" {
  with_server(() => {
    (admin, ann, bo) = open_with_ann_and_bo()
    path = path_of(book(ann, to_clinic("09:30")))
    five = book(bo, ride("診療所", "駅", "09:35", seats(5)))
    expect window_of(five, "ride") == "09:15-09:24"
    expect stop_list(admin)[1..3] == ["09:13 診療所 dropoff ann 0+0", "09:15 診療所 pickup bo 5+0"]
    expect put_party(ann, path, seats(2)).status() == 200
  })
}

test "a passenger isn't left in the parked van to save some driving" {
  is_ann_first = each(true, false)
  with_server(() => {
    (admin, ann, bo) = open_with_ann_and_bo()
    for is_ann in [is_ann_first, not is_ann_first] {
      booked = if is_ann {
        book(ann, Ride { ..off_train, to: "役場", longest_ride_minutes: 180 })
      } else {
        book(bo, ride("診療所", "役場", "13:00"))
      }

      expect booked.status() == 201
    }

    expect stop_list(admin) == [
      "10:03 駅 pickup ann 1+0",
      "10:17 役場 dropoff ann 0+0",
      "12:36 診療所 pickup bo 1+0",
      "12:43 役場 dropoff bo 0+0",
    ]
  })
}

test "a past ride stays on the list when its passenger's account is closed, without her name" {
  with_server(() => {
    admin = open_readme_village()
    expect book(enroll(admin, "ann"), to_clinic("09:30")).status() == 201
    wait_until("23:59")
    wait(1m)
    expect admin.delete("/people/{id_of(admin, "ann")}").status() == 204
    expect column(admin, "at") == `"08:56" "09:13"`
    expect not admin.get("/days/{date}/stops").body.contains(`"name"`)
  })
}
