// Reporting being ready, which may swap a return for an earlier or a later one.
import tasks
import server/scenarios { TestClient, kill, start }
import ./replies { column, is_refused, path_of, report, return_in, stop_list, window_of }
import ./requests {
  Ride, Train, book, date, done_by, last_return, on_early_train, on_last_train, one_wheelchair,
  put_day, ready_at, ride,
}
import ./setup {
  clinic_errand, enroll, open_readme_village, open_ring_village, open_with_ann_and_bo,
  open_with_trains_home, put_trains_home, readme_day, ring_errand, set_clock, to_clinic, to_town,
  wait_until, with_clinic_errand, with_server,
}

with scenarios

const off_early_train = "earlier_return 14:23-14:38 by 15:24 off 下り 14:20"

// Books the trip to town, and reports the early train at 13:30. Returns the booking's path.
fn report_early_train(ann: TestClient) -> Text {
  path = path_of(book(ann, to_town("下り 17:20")))
  set_clock("13:30")
  expect report(ann, path, on_early_train) == "earlier: {off_early_train}"
  path
}

test "a report of being ready moves the return, and the driver's list with it" {
  with_server(() => {
    admin = open_ring_village()
    (ann, bo) = (enroll(admin, "ann"), enroll(admin, "bo"))
    ready = "{path_of(book(ann, ring_errand))}/ready"
    expect ann.post(ready, "").text_at("error") == "not_there_yet"

    wait_until("10:30")
    expect bo.post(ready, "").status() == 404
    moved = admin.post(ready, "")
    expect moved.json_at("found_earlier") == "true"
    expect moved.text_at("booking.return.kind") == "earlier_return"
    expect stop_list(admin)[2..] == ["10:35 clinic pickup ann 1+0", "10:49 hill dropoff ann 0+0"]

    again = ann.post(ready, "")
    expect again.json_at("found_earlier") == "false"
    expect again.json_at("booking") == moved.json_at("booking")
  })
}

test "a report that can't be taken says why, and leaves the fallback as it was" {
  with_server(() => {
    (admin, ann) = open_with_trains_home()
    booked = book(ann, clinic_errand)
    ready = "{path_of(booked)}/ready"
    wait_until("09:00")
    expect is_refused(ann.post(ready, `{"at":"11:00"}`), 409, "not_there_yet")

    wait_until("10:00")
    bo = enroll(admin, "bo")
    for (body, code) in [
      (`{"train":"下り 17:20"}`, "wrong_station"),
      (`{"train":"下り 99"}`, "unknown_train"),
      (`{"at":"11:00","train":"下り 17:20"}`, "bad_timing"),
    ] {
      expect is_refused(ann.post(ready, body), 400, code) and bo.post(ready, body).status() == 404
    }

    expect bo.post(ready, `{"at":"11:00"}`).status() == 404
    for body in [`{"when":"11:00"}`, `{"at":"24:00"}`, `{"at":`] {
      expect ann.post(ready, body).status() == 400
    }

    expect ann.get(path_of(booked)).json_at("return") == booked.json_at("return")
  })
}

test "no body, an empty object and a time that has come all mean ready now" {
  body = each("", `{}`, `{"at":"09:00"}`, `{"at":"12:00"}`)
  with_server(() => {
    admin = open_readme_village()
    path = path_of(book(admin, clinic_errand))
    wait_until("12:00")
    expect report(admin, path, body) == "earlier: earlier_return 12:05-12:20 by 12:59"
  })
}

test "an earlier return that gains one minute is confirmed, with its usual promise" {
  with_server(() => {
    (_, ann, path) = with_clinic_errand()
    wait_until("14:00")
    expect report(ann, path, ready_at("14:59")) == "earlier: earlier_return 14:59-14:59 by 15:38"
    expect ann.get(path).text_at("return.expected_arrival") == "15:18"
  })
}

test "she keeps her fallback if an earlier pickup would bring her home later" {
  with_server(() => {
    (admin, ann, bo) = open_with_ann_and_bo()
    path = path_of(book(ann, clinic_errand))
    expect book(bo, ride("駅", "診療所", "15:15")).status() == 201
    wait_until("14:00")
    list = admin.get("/days/{date}/stops").body
    expect report(ann, path, ready_at("14:55")) == "kept: fallback 15:00-15:15 by 15:54"
    expect ann.get(path).text_at("return.expected_arrival") == "15:19"
    expect admin.get("/days/{date}/stops").body == list

    expect report(ann, path, `{}`) == "earlier: earlier_return 14:05-14:20 by 14:59"
    expect ann.get(path).text_at("return.expected_arrival") == "14:24"
  })
}

test "reporting an earlier train moves the return to it, and frees the last train" {
  with_server(() => {
    (admin, ann) = open_with_trains_home()
    path = path_of(book(ann, to_town("下り 17:20")))
    wait_until("13:30")
    expect report(ann, path, on_early_train) == "earlier: {off_early_train}"
    expect report(ann, path, on_early_train) == "kept: {off_early_train}"

    kill()
    start([])
    expect is_refused(put_trains_home(admin, [17]), 409, "promise_at_stake")
    expect put_trains_home(admin, [14]).status() == 200
  })
}

test "a new return shows the train that the report named, even one that's in, or else none" {
  (body, train) = each((on_early_train, " off 下り 14:20"), (`{"at":"14:23"}`, ""), ("", ""))
  with_server(() => {
    (admin, ann) = open_with_trains_home()
    path = path_of(book(ann, to_town("下り 17:20")))
    wait_until("14:30")
    expect report(ann, path, body) == "earlier: earlier_return 14:35-14:50 by 15:36{train}"
    expect put_trains_home(admin, [14]).status() == 200
  })
}

test "someone who misses their train gets a return off a later one" {
  with_server(() => {
    (admin, ann) = open_with_trains_home()
    path = report_early_train(ann)
    wait_until("14:18")
    expect report(ann, path, on_last_train)
      == "later: later_return 17:23-17:24 by 17:50 off 下り 17:20"
    expect column(admin, "at") == `"09:14" "09:38" "17:23" "17:47"`
    expect column(admin, "kind") == `"outbound" "outbound" "later_return" "later_return"`

    kill()
    start([])
    expect is_refused(put_trains_home(admin, [14]), 409, "promise_at_stake")
    expect put_trains_home(admin, [17]).status() == 200
  })
}

test "once the pickup is fixed, it's too late to miss the train" {
  with_server(() => {
    (_, ann) = open_with_trains_home()
    path = report_early_train(ann)
    wait_until("14:19")
    expect is_refused(ann.post("{path}/ready", on_last_train), 409, "too_late")
    expect report(ann, path, `{"at":"14:23"}`) == "kept: {off_early_train}"
  })
}

test "if a later return no longer fits, they still hold the one that they had" {
  with_server(() => {
    (admin, ann) = open_with_trains_home()
    path = report_early_train(ann)
    wait_until("13:35")
    neighbours = book(enroll(admin, "bo"), to_clinic("17:40"))
    expect window_of(neighbours, "ride") == "17:06-17:21"

    wait_until("14:10")
    list = admin.get("/days/{date}/stops").body
    refused = ann.post("{path}/ready", on_last_train)
    expect is_refused(refused, 409, "no_room") and refused.contains("still hold their return")
    expect return_in(ann.get(path)) == off_early_train
    expect admin.get("/days/{date}/stops").body == list
  })
}

test "a return moves later by as little as a minute, and as far as the day's last ride" {
  with_server(() => {
    admin = open_readme_village()
    path = path_of(book(enroll(admin, "ann"), clinic_errand))
    wait_until("12:00")
    expect report(admin, path, ready_at("15:00")) == "kept: fallback 15:00-15:15 by 15:54"
    expect is_refused(admin.post("{path}/ready", ready_at("17:32")), 409, "no_room")
    expect report(admin, path, ready_at("15:01")) == "later: later_return 15:01-15:16 by 15:55"
    expect report(admin, path, ready_at("17:31")) == "later: later_return 17:31-17:31 by 17:50"
    expect report(admin, path, ready_at("09:00")) == "earlier: earlier_return 12:05-12:20 by 12:59"
  })
}

test "a later return doesn't overlap another of the passenger's rides" {
  with_server(() => {
    ann = enroll(open_readme_village(), "ann")
    path = path_of(book(ann, clinic_errand))
    expect window_of(book(ann, ride("診療所", "役場", "16:40")), "ride") == "16:16-16:31"
    wait_until("12:00")
    expect report(ann, path, ready_at("16:20")) == "later: later_return 16:40-16:55 by 17:34"
  })
}

test "a return moves again and again, but only earlier to gain more than 15 minutes" {
  with_server(() => {
    ann = enroll(open_readme_village(), "ann")
    path = path_of(book(ann, clinic_errand))
    for (time, body, outcome) in [
      ("10:40", `{"at":"11:00"}`, "earlier: earlier_return 11:00-11:15 by 11:54"),
      ("10:50", `{"at":"11:10"}`, "later: later_return 11:10-11:25 by 12:04"),
      ("10:51", `{"at":"11:00"}`, "kept: later_return 11:10-11:25 by 12:04"),
      ("10:52", `{"at":"13:00"}`, "later: later_return 13:00-13:15 by 13:54"),
      ("11:30", "", "earlier: earlier_return 11:35-11:50 by 12:29"),
    ] {
      wait_until(time)
      expect report(ann, path, body) == outcome
    }
  })
}

test "when two are ready at once and only one fits, both still have a return" {
  with_server(() => {
    admin = open_ring_village()
    people = ["ann", "bo"].map(name => enroll(admin, name))
    chair = Ride { ..ring_errand, party: one_wheelchair }
    paths = people.map(it => path_of(book(it, chair)))

    set_clock("14:45")
    replies =
      simulate(only: [], () => tasks.map_index(2, i => people[i].post("{paths[i]}/ready", "")))
    returns = paths.map(path => admin.get(path).text_at("return.expected_pickup"))
    expect returns.has("14:50") and returns.any(time => time >= "15:24")
    expect stop_list(admin).size == 8
    for i, reply in replies {
      expect reply.text_at("booking.return.expected_pickup") == returns[i]
    }
  })
}

// Above, only Ann can move until she has. Here either could have the van's next run.
test "when two are ready at once for the one wheelchair space, they get a run each" {
  with_server(() => {
    admin = open_ring_village()
    people = ["ann", "bo"].map(name => enroll(admin, name))
    chair = Ride { ..ring_errand, party: one_wheelchair }
    paths = people.map(it => path_of(book(it, chair)))

    set_clock("10:30")
    replies =
      simulate(only: [], () => tasks.map_index(2, i => people[i].post("{paths[i]}/ready", "")))
    expect replies.map(it => it.text_at("booking.return.pickup_from")).sorted()
      == ["10:35", "11:09"]
    for i, reply in replies { expect admin.get(paths[i]).body == reply.json_at("booking") }
  })
}

test "when a report, its repeat and a booking come at once, each is kept as it was answered" {
  with_server(() => {
    admin = open_ring_village()
    ann = enroll(admin, "ann")
    path = path_of(book(ann, ring_errand))

    set_clock("10:30")
    replies = simulate(only: [], () => tasks.map_index(3, i => match i {
      0 => ann.post("{path}/ready", "")
      1 => admin.post("{path}/ready", "")
      else => book(admin, ride("river", "駅", "13:00"))
    }))

    reports = replies[..2]
    expect reports.count(reply => reply.json_at("found_earlier") == "true") == 1
    saved = ann.get(path).json_at("return")
    expect reports.all(reply => reply.json_at("booking.return") == saved)
    expect admin.get("/bookings").json_at("bookings.0") == replies[2].body
  })
}

test "when a report and the giving up of its return come at once, the return is gone" {
  with_server(() => {
    admin = open_ring_village()
    path = path_of(book(admin, ring_errand))

    set_clock("10:30")
    replies = simulate(only: [], () => tasks.map_index(2, i => {
      if i == 0 { admin.post("{path}/ready", "") } else { admin.delete("{path}/return") }
    }))

    expect replies[0].contains(`"found_earlier":true`) or replies[0].contains("no_return")
    expect replies[1].status() == 204 and not admin.get(path).contains("return")
  })
}

test "when a missed train and a booking want the same room at once, just one of them gets it" {
  with_server(() => {
    (admin, ann) = open_with_trains_home()
    path = report_early_train(ann)
    replies = simulate(only: [], () => tasks.map_index(2, i => match i {
      0 => ann.post("{path}/ready", on_last_train)
      else => book(admin, to_clinic("17:40"))
    }))

    if replies[0].status() == 200 {
      expect return_in(ann.get(path)) == "later_return 17:23-17:24 by 17:50 off 下り 17:20"

      // The other ride goes earlier, since the van has to leave its pickup 24 minutes before 17:24.
      expect window_of(replies[1], "ride") == "16:56-17:11"
    } else {
      expect is_refused(replies[0], 409, "no_room") and return_in(ann.get(path)) == off_early_train
      expect window_of(replies[1], "ride") == "17:06-17:21"
    }
  })
}

test "when a train is reported and taken out at once, only one goes through" {
  with_server(() => {
    (admin, ann) = open_with_trains_home()
    path = report_early_train(ann)
    statuses = simulate(only: [], () => tasks.map_index(2, i => match i {
      0 => ann.post("{path}/ready", on_last_train).status()
      else => put_trains_home(admin, [14]).status()
    }))

    is_moved = statuses == [200, 409]
    expect is_moved or statuses == [400, 200]
    expect ann.get(path).contains("下り 17:20") == is_moved
    expect admin.get("/days/{date}").contains("下り 17:20") == is_moved
  })
}

// This runs many times, with a crash, a power loss or a failing disk at each write in turn.
test "whatever fails, an errand has one return, and what was confirmed is kept" {
  with_server(() => {
    admin = open_ring_village()
    (ann, bo) = (enroll(admin, "ann"), enroll(admin, "bo").with_header("idempotency-key", "k"))
    path = path_of(book(ann, ring_errand))
    wait_until("10:30")

    later = Ride { ..ride("river", "駅", "13:00"), open_return: last_return }
    replies = simulate(() => tasks.map_index(2, i => {
      if i == 0 { ann.post("{path}/ready", "") } else { book(bo, later) }
    }))

    kind = ann.get(path).text_at("return.kind")
    if replies[0].end is :status(200) { expect kind == "earlier_return" }
    if replies[1].end is :status(201) {
      expect bo.get("/bookings").contains(replies[1].text_at("id"))
    }

    // Bo can't always tell whether he's booked, so he tries again.
    expect book(bo, later).status() == 201
    expect stop_list(admin).size == 8
  })
}

test "whatever fails as a return moves later, there's one return, and it's the one confirmed" {
  with_server(() => {
    (admin, ann) = open_with_trains_home()
    path = report_early_train(ann)
    reply = simulate(() => ann.post("{path}/ready", on_last_train))

    held = return_in(ann.get(path))
    expect held == "later_return 17:23-17:24 by 17:50 off 下り 17:20"
      or (held == off_early_train and reply.end is not :status(200))
    expect stop_list(admin).size == 4
  })
}

test "a delayed train can be entered once its passenger has reported a time in its place" {
  with_server(() => {
    admin = open_readme_village()
    expect put_trains_home(admin, [14]).status() == 200
    ann = enroll(admin, "ann")
    path = path_of(book(ann, to_town("下り 14:20")))
    wait_until("13:00")
    delayed =
      readme_day.with_trains([Train { name: "下り 14:20", arrives: "14:38", departs: "14:40" }])
    expect is_refused(put_day(admin, delayed), 409, "promise_at_stake")
    expect report(ann, path, ready_at("14:43")) == "later: later_return 14:43-14:58 by 15:44"
    expect put_day(admin, delayed).status() == 200
    expect report(ann, path, on_early_train) == "kept: later_return 14:43-14:58 by 15:44"
  })
}

test "being late can be reported until the return's pickup is fixed" {
  time = each("16:55", "16:56")
  with_server(() => {
    ann = enroll(open_readme_village(), "ann")
    booked = book(ann, Ride { ..clinic_errand, open_return: done_by("17:00") })
    expect window_of(booked, "return") == "17:00-17:15"
    path = path_of(booked)
    wait_until(time)
    if time == "16:55" {
      expect report(ann, path, ready_at("17:05")) == "later: later_return 17:05-17:20 by 17:50"
    } else {
      expect is_refused(ann.post("{path}/ready", ready_at("17:05")), 409, "too_late")
      expect is_refused(ann.delete("{path}/return"), 409, "too_late")
      expect ann.get(path).json_at("return") == booked.json_at("return")
    }
  })
}
