// Rides to and from a train, and trips to town that name their train home.
import server/scenarios
import ./replies { column, is_refused, path_of, return_in, stop_list, trains_on_list, window_of }
import ./requests {
  Day, OpenReturn, Ride, Train, book, date, home_on, last_return, one_wheelchair, put_day, seats,
}
import ./setup {
  enroll, off_train, open_readme_village, open_ring_village, open_with_ann_and_bo,
  open_with_trains_home, put_trains_home, readme_day, ring_day, ring_train, to_clinic, to_town,
  to_train, wait_until, with_server,
}

with scenarios

test "residents book to and from a train, which then can't be moved under them" {
  with_server(() => {
    admin = open_ring_village()
    (ann, bo) = (enroll(admin, "ann"), enroll(admin, "bo"))
    by_train = Ride { from: "hill", to: "駅", train: "上り 1000" }
    for (request, code) in [
      (Ride { ..by_train, train: "express" }, "unknown_train"),
      (Ride { ..by_train, to: "hall" }, "wrong_station"),
      (Ride { ..by_train, arrive_by: "10:00" }, "bad_timing"),
      (Ride { ..by_train, train: none, party: seats(1) }, "bad_timing"),
    ] {
      expect is_refused(book(ann, request), 400, code)
    }

    booked = book(ann, by_train)
    expect booked.text_at("ride.arrive_by") == "09:55"
    expect booked.text_at("ride.train.departs") == "10:00"
    expect book(bo, Ride { ..by_train, from: "駅", to: "river" }).text_at("ride.pickup_from")
      == "10:03"

    moved = put_day(admin, Day { ..ring_day, trains: [Train { ..ring_train, departs: "09:59" }] })
    expect moved.text_at("error") == "promise_at_stake"

    for (name, status) in [("上り 1000", 400), ("下り 1200", 200)] {
      other = Train { name, arrives: "12:00", departs: "12:00" }
      expect put_day(admin, Day { ..ring_day, trains: [other, ring_train] }).status() == status
    }
  })
}

test "a passenger isn't booked twice off one train, even once there's room sooner" {
  with_server(() => {
    (admin, ann, bo) = open_with_ann_and_bo()
    bos = book(bo, Ride { ..off_train, party: seats(6) })
    anns = book(ann, off_train)
    expect anns.text_at("ride.pickup_from") == "10:21"
    expect bo.delete(path_of(bos)).status() == 204
    expect is_refused(book(ann, off_train), 409, "already_booked")
    expect column(admin, "name") == `"ann" "ann"`

    expect ann.delete(path_of(anns)).status() == 204
    expect window_of(book(ann, off_train), "ride") == "10:03-10:18"
  })
}

test "a passenger isn't booked twice for one train, until her ride has reached its drop-off" {
  with_server(() => {
    (_, ann, bo) = open_with_ann_and_bo()
    bos = book(bo, Ride { ..to_train, party: seats(6) })
    from_clinic = Ride { ..to_train, from: "診療所" }
    expect window_of(book(ann, from_clinic), "ride") == "08:54-09:09"
    expect bo.delete(path_of(bos)).status() == 204
    for time in ["07:01", "09:02"] {
      wait_until(time)
      expect is_refused(book(ann, from_clinic), 409, "already_booked")
    }

    wait_until("09:03")
    expect window_of(book(ann, from_clinic), "ride") == "09:29-09:44"
  })
}

test "a repeat by train is already_booked rather than too_late, until its drop-off" {
  with_server(() => {
    (_, ann, bo) = open_with_ann_and_bo()
    expect window_of(book(ann, to_train), "ride") == "09:14-09:29"
    wait_until("09:30")
    expect is_refused(book(ann, to_train), 409, "already_booked")
    expect is_refused(book(bo, to_train), 409, "too_late")
    wait_until("09:38")
    expect is_refused(book(ann, to_train), 409, "too_late")
  })
}

test "a return off a train stops a booking off it, but a booking doesn't stop a return" {
  with_server(() => {
    (admin, ann) = open_with_trains_home()
    from_town = Ride { ..off_train, train: "下り 14:20" }
    one_way = book(ann, from_town)
    in_town = book(ann, to_town("下り 14:20"))
    expect return_in(in_town) == "fallback 15:09-15:24 by 16:10 off 下り 14:20"

    expect ann.delete(path_of(one_way)).status() == 204
    for request in [from_town, Ride { ..from_town, open_return: last_return }] {
      expect is_refused(book(ann, request), 409, "already_booked")
    }

    expect stop_list(admin).size == 4
  })
}

test "a trip to town has a fallback from the last train home" {
  with_server(() => {
    (admin, ann) = open_with_trains_home()
    booked = book(ann, to_town("下り 17:20"))
    expect booked.status() == 201
    expect return_in(booked) == "fallback 17:23-17:24 by 17:50 off 下り 17:20"
    expect column(admin, "at") == `"09:14" "09:38" "17:23" "17:47"`
    expect column(admin, "place") == `"山田家" "駅" "駅" "山田家"`
    expect trains_on_list(admin) == ["-", "上り 10:00", "下り 17:20", "-"]
  })
}

test "a wheelchair needs longer to change from the train home" {
  with_server(() => {
    (admin, ann) = open_with_trains_home()
    request = Ride { ..to_town("下り 17:20"), party: one_wheelchair }
    expect is_refused(book(ann, request), 409, "no_fallback") and stop_list(admin).is_empty()
    booked = book(ann, Ride { ..request, open_return: home_on("下り 14:20") })
    expect window_of(booked, "return") == "14:28-14:43"
  })
}

test "a train home that can't be the passenger's says why" {
  with_server(() => {
    (admin, ann) = open_with_trains_home()
    both = OpenReturn { done_by: "17:00", train: "下り 17:20" }
    expect is_refused(book(ann, Ride { ..to_train, open_return: both }), 400, "bad_timing")
    expect is_refused(book(ann, to_town("下り 99")), 400, "unknown_train")
    same_train = book(ann, to_town("上り 10:00"))
    expect is_refused(same_train, 409, "done_before_arrival")
    expect same_train.text_at("message") == "that train is in too soon to come back on"
    from_clinic = book(ann, Ride { ..to_clinic("09:30"), open_return: home_on("下り 17:20") })
    expect is_refused(from_clinic, 400, "wrong_station")
    expect stop_list(admin).is_empty()
  })
}

test "nobody comes home on the train that they catch, even if it leaves the minute that it's in" {
  with_server(() => {
    admin = open_readme_village()
    rapid = Train { name: "快速 11:00", arrives: "11:00", departs: "11:00" }
    expect put_day(admin, readme_day.with_trains([rapid])).status() == 200
    both_ways = Ride { ..to_town("快速 11:00"), train: "快速 11:00" }
    expect is_refused(book(admin, both_ways), 409, "done_before_arrival")

    // The outbound ride's own refusal comes first.
    too_many = book(admin, Ride { ..both_ways, party: seats(7) })
    expect is_refused(too_many, 409, "no_room")
    expect too_many.text_at("message") == "the van can't fit that ride in"
    expect stop_list(admin).is_empty()
  })
}

test "a fallback holds its train until it's given up" {
  with_server(() => {
    (admin, ann) = open_with_trains_home()
    path = path_of(book(ann, to_town("下り 17:20")))
    expect is_refused(put_trains_home(admin, [14]), 409, "promise_at_stake")
    retimed = admin.get("/days/{date}").body.replace("17:18", "17:17")
    expect is_refused(admin.put("/days/{date}", retimed), 409, "promise_at_stake")

    expect ann.delete("{path}/return").status() == 204
    expect put_trains_home(admin, [14]).status() == 200
  })
}
