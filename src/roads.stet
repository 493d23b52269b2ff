// The village's roads, and how long the van takes between any two places.
import json { Json }
import server/store

pub const max_places = 500
pub const max_roads = 2000

// A place is known by its name, such as 診療所.
pub type Place = Text
  where not it.is_blank() and it.char_count() <= 60, "must have 1 to 60 characters"

pub type RoadMinutes = Int where 1 <= it <= 120

// A road takes as long in either direction.
pub data Road is Json { from: Place, to: Place, minutes: RoadMinutes }

pub type MapError = too_large | not_connected

// The times are those of the quickest routes, so leaving out a stop never makes a drive longer.
pub type RoadMap {
  pub readonly roads: List<Road>,
  numbers: Map<Text, Size>,
  quickest: List<u16>,  // a row for each place, with the minutes from there to each place
}

pub RoadMap is store.Row
RoadMap is Equal

pub fn RoadMap.empty() -> RoadMap { RoadMap { roads: [], numbers: Map(), quickest: [] } }

// This is longer than any route that passes each place once.
const no_route: u16 = 65_535

pub fn RoadMap.of(roads: [Road]) -> RoadMap {
  var numbers = Map<Text, Size>()
  for road in roads {
    for place in [road.from, road.to] {
      if not numbers.has(place) { numbers[place] = numbers.size }
    }
  }

  count = numbers.size
  if count > max_places or roads.size > max_roads { fail MapError.too_large }

  var quickest = List.filled(count * count, no_route)
  for place in 0..count { quickest[place * count + place] = 0 }
  for road in roads {
    (from, to) = (numbers[road.from], numbers[road.to])
    for cell in [from * count + to, to * count + from] {
      quickest[cell] = min(quickest[cell], u16(road.minutes))
    }
  }

  find_shortcuts(edit quickest, count)
  if quickest.has(no_route) { fail MapError.not_connected }
  RoadMap { roads, numbers, quickest }
}

// The Floyd-Warshall algorithm.
fn find_shortcuts(edit quickest: [u16], count: Size) {
  for via in 0..count {
    for from in 0..count {
      to_via = Int(quickest[from * count + via])
      if to_via == no_route { continue }
      for to in 0..count {
        minutes = to_via + quickest[via * count + to]
        if minutes < quickest[from * count + to] { quickest[from * count + to] = u16(minutes) }
      }
    }
  }
}

pub fn RoadMap.places(self) -> List<Text> { @numbers.keys() }

pub fn RoadMap.place_count(self) -> Size { @numbers.size }

pub fn RoadMap.has(self, place: Str) -> Bool { @numbers.has(place) }

// The planner works with the places' numbers.
pub fn RoadMap.number(self, place: Str) -> Size? { @numbers.get(place) }

pub fn RoadMap.minutes_between(self, from: Size, to: Size) -> Size {
  @quickest[from * @numbers.size + to]
}

// Returns none if either place isn't on the map.
pub fn RoadMap.drive(self, from: Str, to: Str) -> Size? {
  @minutes_between(try @number(from), try @number(to))
}
