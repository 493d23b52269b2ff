// Booking a ride by its arrival time, looking it up and cancelling it.
import tasks
import server/scenarios { wait }
import ./replies { column, is_refused, path_of, stop_list, window_of }
import ./requests { Ride, book, one_wheelchair, ride, seats }
import ./setup {
  enroll, first_run, id_of, open_readme_village, open_ring_village, ring_errand, ring_ride,
  to_clinic, to_train, wait_until, with_server,
}

with scenarios

test "a resident books a ride by its arrival time, and only they and a clerk see it" {
  with_server(() => {
    admin = open_ring_village()
    (ann, bo) = (enroll(admin, "ann"), enroll(admin, "bo"))
    booked = book(ann, ring_ride)
    expect booked.status() == 201
    expect booked.json_at("ride")
      == `{"kind":"outbound","from":"hill","to":"clinic","pickup_from":"09:29",`
        + `"pickup_until":"09:44","arrive_by":"10:00","longest_ride_minutes":36,`
        + `"expected_pickup":"09:29","expected_arrival":"09:45"}`

    expect book(bo, ride("bridge", "clinic", "10:00")).status() == 201
    path = path_of(booked)
    expect ann.get(path).text_at("ride.pickup_until") == "09:44"
    expect ann.get("/bookings").int_at("bookings.size") == 1
    expect admin.get(path).status() == 200 and bo.get(path).status() == 404
    expect bo.get("/bookings?passenger={id_of(admin, "ann")}").status() == 403
  })
}

test "a clerk books for someone who telephones" {
  with_server(() => {
    admin = open_ring_village()
    id = admin.post("/people", `{"name":"山田 花子"}`).text_at("id")
    for_her = Ride { ..ring_ride, passenger: id, party: one_wheelchair }
    expect book(enroll(admin, "ann"), for_her).status() == 403
    expect book(admin, for_her).json_at("party") == `{"seats":0,"wheelchairs":1}`
    expect admin.get("/bookings?passenger={id}").text_at("bookings.0.passenger") == id
    expect book(admin, for_her).text_at("error") == "already_booked"
    expect book(admin, Ride { ..for_her, passenger: "x" }).text_at("error") == "unknown_passenger"
  })
}

test "a request that can't be met says why" {
  with_server(() => {
    ann = enroll(open_ring_village(), "ann")
    usual = Ride { ..ring_ride, party: seats(1), longest_ride_minutes: 30 }
    for (request, code) in [
      (Ride { ..usual, from: "moon" }, "unknown_place"),
      (Ride { ..usual, from: "clinic" }, "same_place"),
      (Ride { ..usual, date: "2027-03-03" }, "no_service"),
      (Ride { ..usual, arrive_by: "07:00" }, "no_room"),
      (Ride { ..usual, party: seats(4) }, "no_room"),
      (Ride { ..usual, longest_ride_minutes: 15 }, "ride_limit_too_short"),
    ] {
      expect book(ann, request).text_at("error") == code
    }

    expect book(ann, Ride { ..usual, party: seats(0) }).status() == 400
    wait(48h)
    expect book(ann, usual).text_at("error") == "too_late"
  })
}

test "a ride that has ended doesn't keep its passenger from booking another" {
  with_server(() => {
    ann = enroll(open_ring_village(), "ann")
    home = book(ann, Ride { from: "駅", to: "hill", train: "上り 1000", longest_ride_minutes: 120 })
    expect home.text_at("ride.expected_arrival") == "10:26"
    expect home.text_at("ride.arrive_by") == "12:18"

    // Until she's dropped off, other bookings could still keep her on the van.
    wait_until("10:00")
    expect book(ann, ride("hill", "clinic", "11:30")).text_at("error") == "already_booked"
    wait_until("10:30")
    again = book(ann, ride("hill", "clinic", "11:30"))
    expect again.status() == 201 and again.text_at("ride.pickup_from") == "10:59"
  })
}

test "when three ask at once for the one wheelchair space, only one gets it" {
  with_server(() => {
    admin = open_ring_village()
    people = ["ann", "bo", "cy"].map(name => enroll(admin, name))
    statuses =
      simulate(only: [], () => { tasks.map_index(3, i => book(people[i], first_run).status()) })

    expect statuses.sorted() == [201, 409, 409]
  })
}

test "a resident's list has their bookings from today on, in order and with their returns" {
  with_server(() => {
    admin = open_ring_village()
    ann = enroll(admin, "ann")
    afternoon = book(ann, ride("river", "hall", "16:30"))
    morning = book(ann, ring_errand)
    expect ann.get("/bookings").json_at("bookings") == "[{morning.body},{afternoon.body}]"

    // Her account stays for as long as the day is on her list.
    wait_until("23:59")
    expect ann.get("/bookings").int_at("bookings.size") == 2
    expect admin.delete("/people/{id_of(admin, "ann")}").text_at("error") == "has_rides"
    wait(1m)
    expect ann.get("/bookings").int_at("bookings.size") == 0
    expect admin.delete("/people/{id_of(admin, "ann")}").status() == 204
  })
}

test "a cancellation frees its room, and leaves the driver's list" {
  with_server(() => {
    admin = open_ring_village()
    (ann, bo) = (enroll(admin, "ann"), enroll(admin, "bo"))
    anns = path_of(book(ann, first_run))
    expect book(bo, first_run).status() == 409
    expect bo.delete(anns).status() == 404
    expect ann.delete(anns).status() == 204 and ann.get(anns).status() == 404
    expect stop_list(admin).is_empty()

    bos = path_of(book(bo, first_run))
    wait_until("07:58")
    expect bo.delete(bos).text_at("error") == "too_late"
  })
}

test "a clerk acts on just the booking that they name, and a driver on nobody else's" {
  with_server(() => {
    admin = open_ring_village()
    (clerk, driver) = (enroll(admin, "clerk", "clerk"), enroll(admin, "di", "driver"))
    people = ["ann", "bo", "cy"].map(name => enroll(admin, name))
    paths = people.map(it => path_of(book(it, ring_errand)))
    expect driver.get(paths[0]).status() == 404 and driver.delete(paths[0]).status() == 404
    expect driver.get("/bookings?passenger={id_of(admin, "ann")}").status() == 403

    expect clerk.delete(paths[2]).status() == 204
    expect clerk.delete("{paths[1]}/return").status() == 204
    expect column(driver, "name") == `"bo" "ann" "bo" "ann" "ann" "ann"`
  })
}

test "a ride that leads into another has to arrive by the time that the other's window opens" {
  with_server(() => {
    ann = enroll(open_readme_village(), "ann")
    expect window_of(book(ann, Ride { ..to_train, from: "診療所" }), "ride") == "09:29-09:44"
    expect is_refused(book(ann, to_clinic("09:30")), 409, "already_booked")
    booked = book(ann, to_clinic("09:29"))
    expect booked.status() == 201 and window_of(booked, "ride") == "08:55-09:10"
  })
}
