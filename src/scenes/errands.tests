// Booking an errand, which holds a fallback return.
import server/scenarios
import ./replies { is_refused, path_of, stop_list, window_of }
import ./requests { Ride, book, done_by, last_return }
import ./setup {
  enroll, off_train, open_readme_village, open_ring_village, ring_ride, wait_until, with_server,
}

with scenarios

test "an open-ended errand has a fallback return, until its passenger gives that up" {
  with_server(() => {
    admin = open_ring_village()
    (ann, bo) = (enroll(admin, "ann"), enroll(admin, "bo"))
    too_late = book(ann, Ride { ..ring_ride, open_return: done_by("17:50") })
    expect too_late.text_at("error") == "no_fallback" and stop_list(admin).is_empty()

    booked = book(ann, Ride { ..ring_ride, open_return: last_return })
    expect booked.text_at("return.kind") == "fallback" and booked.text_at("return.to") == "hill"
    expect stop_list(admin)[2..] == ["17:19 clinic pickup ann 1+0", "17:33 hill dropoff ann 0+0"]
    expect ann.get("/bookings").int_at("bookings.size") == 1

    path = path_of(booked)
    wait_until("11:00")
    expect ann.delete(path).text_at("error") == "too_late"
    expect bo.delete("{path}/return").status() == 404
    expect stop_list(admin).size == 4
    expect ann.delete("{path}/return").status() == 204
    expect stop_list(admin).size == 2 and not ann.get(path).contains("return")
    expect ann.delete("{path}/return").status() == 404
  })
}

test "an errand off a train is promised the usual arrival, however generous its limit" {
  (limit, open_return, fallback) =
    each((120, done_by("12:00"), "12:00-12:15"), (600, last_return, "17:22-17:37"))
  with_server(() => {
    request = Ride { ..off_train, longest_ride_minutes: limit, open_return }
    booked = book(open_readme_village(), request)
    expect booked.status() == 201
    expect window_of(booked, "ride") == "10:03-10:18" and window_of(booked, "return") == fallback
    expect booked.text_at("ride.arrive_by") == "10:49"
    expect booked.int_at("ride.longest_ride_minutes") == limit
  })
}

test "a one-way ride off a train may take as long as its own limit allows" {
  with_server(() => {
    booked = book(open_readme_village(), Ride { ..off_train, longest_ride_minutes: 120 })
    expect booked.text_at("ride.arrive_by") == "12:18"
  })
}

test "an errand off a train arrives by done_by, if a direct ride can" {
  (done, window, fallback) =
    each(("10:45", "10:03-10:18", "10:45-11:00"), ("10:14", "10:03-10:03", "10:14-10:29"))
  with_server(() => {
    admin = open_readme_village()
    too_soon = book(admin, Ride { ..off_train, open_return: done_by("10:13") })
    expect is_refused(too_soon, 409, "done_before_arrival")
    expect too_soon.text_at("message") == "the passenger may not have arrived by done_by"

    booked = book(admin, Ride { ..off_train, open_return: done_by(done) })
    expect booked.status() == 201 and booked.text_at("ride.arrive_by") == done
    expect window_of(booked, "ride") == window and window_of(booked, "return") == fallback
  })
}
