fn road(from: Str, to: Str, minutes: RoadMinutes) -> Road { Road { from, to, minutes } }

test "the van takes the quickest route, in either direction" {
  map = RoadMap.of([road("a", "b", 4), road("b", "c", 5), road("a", "c", 20), road("b", "a", 6)])
  expect map.places() == ["a", "b", "c"]
  expect map.drive("a", "c") == 9 and map.drive("c", "a") == 9
  expect map.drive("a", "a") == 0
  expect map.drive("a", "moon") is none
}

test "every place has to be reachable" {
  expect RoadMap.of([road("a", "b", 4), road("c", "d", 5)]) fails :not_connected
}

test "a map has a limited size" {
  expect RoadMap.of(List.filled_by(max_places, i => road("hub", "{i}", 1))) fails :too_large
  expect RoadMap.of(List.filled(max_roads + 1, road("a", "b", 1))) fails :too_large
}

type Corner = a | b | c | d | e

test "a detour is never quicker than the drive" (links: List<(Corner, Corner, RoadMinutes)>) {
  ring = [road("a", "b", 90), road("b", "c", 90), road("c", "d", 90), road("d", "e", 90)]
  map = RoadMap.of(links.map(((from, to, minutes)) => road(from.name, to.name, minutes)) + ring)
  for start in map.places() {
    for end in map.places() {
      // Each drive is its first road and then the drive from there, and no other road is better.
      by_each_road = map.roads.filter(it => it.from == start or it.to == start).map(it => {
        next = if it.from == start { it.to } else { it.from }
        it.minutes + (map.drive(next, end) else panic("it's on the map"))
      })

      expect map.drive(start, end) == if start == end { some(0) } else { by_each_road.min() }
    }
  }
}
