// Drawing the map, and changing it while there are rides.
import json
import server/scenarios { anonymous, kill, start }
import ./replies { is_refused, stop_list }
import ./requests { Day, Ride, book, last_return, put_day, ride }
import ./setup {
  log_in, open_readme_village, open_ring_village, readme_roads, ring_day, ring_ride, ring_roads,
  wait_until, with_server,
}

with scenarios

test "the map is saved, and survives a crash" {
  with_server(() => {
    admin = log_in("admin")
    expect admin.get("/map").int_at("places.size") == 0
    expect admin.put("/map", ring_roads).status() == 200
    expect anonymous().get("/map").status() == 401

    islands = `{"roads":[{"from":"a","to":"b","minutes":1},{"from":"c","to":"d","minutes":1}]}`
    expect admin.put("/map", islands).text_at("error") == "not_connected"

    kill()
    start([])
    expect admin.get("/map").text_at("places.5") == "駅"
  })
}

// README.md's roads, and one from 役場 to each of this many new places.
fn roads_with_spokes(count: Size) -> Text {
  spokes = List.filled_by(count, i => {
    json.object().put("from", "役場").put("to", "place {i}").put("minutes", 1).finish()
  })

  readme_roads.replace("[", "[{spokes.join(",")},")
}

test "a map has at most 500 places" {
  with_server(() => {
    admin = open_readme_village()
    expect is_refused(admin.put("/map", roads_with_spokes(497)), 400, "map_too_large")
    expect admin.get("/map").int_at("places.size") == 4
    largest = admin.put("/map", roads_with_spokes(496))
    expect largest.status() == 200 and largest.int_at("places.size") == 500
  })
}

test "slower roads are refused until the van sets off on a drive that they'd make late" {
  with_server(() => {
    admin = open_ring_village()

    // The van leaves the hill at 09:19.
    _ = book(admin, Ride { from: "hill", to: "駅", train: "上り 1000" })
    roadworks = ring_roads.replace(":7", ":40")
    for time in ["09:14", "09:15", "09:18"] {
      wait_until(time)
      refused = admin.put("/map", roadworks)
      expect is_refused(refused, 409, "promise_at_stake")
    }

    expect admin.put("/map", ring_roads.replace(":6", ":40")).status() == 200
  })
}

test "once the van is home, that day's rides don't stop a clerk from changing the roads" {
  with_server(() => {
    admin = open_ring_village()
    _ = book(admin, Ride { ..ring_ride, open_return: last_return })
    slower = ring_roads.replace(":10", ":30").replace(":4", ":30")
    wait_until("17:59")
    expect admin.put("/map", slower).text_at("error") == "promise_at_stake"

    wait_until("18:00")
    driven = stop_list(admin)
    for roads in [slower, ring_roads.replace("hill", "peak")] {
      expect admin.put("/map", roads).status() == 200

      // The day stays over, even if its last stop has left the map.
      expect book(admin, ride("hall", "clinic", "20:00")).text_at("error") == "no_room"
      expect put_day(admin, Day { ..ring_day, ends: "21:00" }).text_at("error") == "too_late"
      expect stop_list(admin) == driven
    }
  })
}
