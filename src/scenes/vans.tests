// Changing the van during a day.
import tasks
import server/scenarios { kill, start }
import ./replies { is_refused, path_of, stop_list, window_of }
import ./requests { Ride, Train, book, date, one_wheelchair, put_day, seats }
import ./setup {
  change_van, clinic_errand, off_train, open_readme_village, readme_day, readme_roads, set_clock,
  to_clinic, wait_until, with_server,
}

with scenarios

test "when the lift breaks, wheelchair rides are refused until the first van is back" {
  with_server(() => {
    admin = open_readme_village()
    expect book(admin, to_clinic("09:30", one_wheelchair)).text_at("ride.expected_arrival")
      == "09:15"
    wait_until("09:14")
    expect is_refused(change_van(admin, seats(6)), 409, "promise_at_stake")
    wait_until("09:15")
    expect change_van(admin, seats(6)).status() == 200

    kill()
    start([])
    expect admin.get("/days/{date}").json_at("van") == `{"seats":6,"wheelchairs":0}`
    expect stop_list(admin) == ["08:50 山田家 pickup admin 0+1", "09:10 診療所 dropoff admin 0+0"]
    wait_until("12:05")
    expect is_refused(book(admin, to_clinic("15:00", one_wheelchair)), 409, "no_room")

    wait_until("13:00")
    expect change_van(admin, readme_day.van).status() == 200
    booked = book(admin, to_clinic("15:00", one_wheelchair))
    expect booked.status() == 201 and window_of(booked, "ride") == "14:20-14:35"
  })
}

test "a held return keeps its room in a change of van, until it's given up" {
  with_server(() => {
    admin = open_readme_village()
    booked = book(admin, Ride { ..clinic_errand, party: one_wheelchair })
    wait_until("12:00")
    expect is_refused(change_van(admin, seats(6)), 409, "promise_at_stake")
    expect admin.delete("{path_of(booked)}/return").status() == 204
    expect change_van(admin, seats(6)).status() == 200
  })
}

test "a smaller van takes over once a large party is off, and later parties have to fit it" {
  with_server(() => {
    admin = open_readme_village()
    expect book(admin, to_clinic("09:30", seats(4))).status() == 201
    wait_until("12:00")
    expect change_van(admin, seats(3)).status() == 200
    wait_until("12:05")
    expect is_refused(book(admin, to_clinic("15:00", seats(4))), 409, "no_room")
    expect book(admin, to_clinic("15:00", seats(3))).status() == 201
  })
}

test "a ride that's over doesn't hold up a change of van, even if its station has left the map" {
  with_server(() => {
    admin = open_readme_village()
    expect book(admin, off_train).status() == 201
    wait_until("12:00")
    expect admin.put("/map", readme_roads.replace("駅", "港")).status() == 200
    expect change_van(admin, seats(3)).status() == 200

    // Any other train still needs its station.
    other = Train { name: "下り 13:00", arrives: "13:00", departs: "13:00" }
    added = put_day(admin, readme_day.with_trains([other]))
    expect added.text_at("error") == "unknown_place"
  })
}

test "when a wheelchair ride and a van with no lift are asked for at once, only one goes through" {
  with_server(() => {
    admin = open_readme_village()
    set_clock("12:00")
    statuses = simulate(only: [], () => tasks.map_index(2, i => match i {
      0 => book(admin, to_clinic("15:00", one_wheelchair)).status()
      else => change_van(admin, seats(6)).status()
    }))

    is_booked = statuses == [201, 409]
    expect is_booked or statuses == [409, 200]
    expect admin.get("/days/{date}").int_at("van.wheelchairs") == if is_booked { 1 } else { 0 }
    expect stop_list(admin).size == if is_booked { 2 } else { 0 }
  })
}
