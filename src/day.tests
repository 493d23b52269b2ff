import ./clock { Minute }
import ./samples { day_before, sample_ride, usual_service, village_map, walker, wheelchair }
import ./service { Room }

// A trip from the hall to the clinic. Each visit is when the van sets off, and when it's there.
fn trip_at(pickup: (Minute, Minute), dropoff: (Minute, Minute), party: Room = walker) -> Trip {
  ride = sample_ride("ann", "hall", "clinic", pickup.1, party)
  Trip.of(
    ride,
    Visit { sets_off: pickup.0, at: pickup.1 },
    Visit { sets_off: dropoff.0, at: dropoff.1 },
  ) else panic("these times keep the promise")
}

fn fits(trips: [Trip]) -> Bool { Day(usual_service()).with_trips(trips) is not none }

test "seats and wheelchair spaces are counted apart, and are free again after a drop-off" {
  three = trip_at((600, 600), (615, 620), Room { seats: 3 })
  chair = trip_at((602, 602), (622, 622), wheelchair)
  expect fits([three, chair])
  expect not fits([three, trip_at((602, 602), (622, 622))])
  expect not fits([chair, trip_at((607, 607), (627, 627), wheelchair)])
  expect not fits([three, trip_at((621, 621), (630, 635))])
  expect fits([three, trip_at((622, 622), (630, 635))])
}

fn Day.with_seats(self, seats: Int, now: Int) -> Day? {
  @with_service(Service { ..@service, van: Room { seats } }, now)
}

test "each trip has to fit the vans that run while it does, however often they change" {
  three = trip_at((600, 600), (615, 620), Room { seats: 3 })
  var day = Day(usual_service()).with_trips([three]) else panic("they fit")
  expect day.with_seats(2, 599) is none and day.with_seats(2, 621) is none
  for (seats, now) in [(5, 610), (2, 622), (4, 700), (1, 700), (6, 800)] {
    day = day.with_seats(seats, now) else panic("nobody is left without room")
  }

  expect [609, 610, 621, 622, 699, 700, 799, 800].map(minute => day.van_at(minute).seats)
    == [3, 5, 5, 2, 2, 1, 1, 6]
  for (pickup, seats, has_room) in [
    (605, 1, false),
    (610, 2, true),
    (680, 2, true),
    (690, 2, false),
  ] {
    other = trip_at((pickup, pickup), (pickup + 2, pickup + 10), Room { seats })
    expect (day.with_trips([three, other]) is not none) == has_room
  }
}

fn can_drive(trips: [Trip], now: Int = day_before) -> Bool {
  (Day(usual_service()).with_trips(trips) else panic("they fit")).is_drivable(village_map(), now)
}

test "a stop list has to leave time for each stop and each drive" {
  first = trip_at((600, 600), (602, 607))
  expect can_drive([]) and can_drive([first])
  expect not can_drive([trip_at((600, 600), (601, 607))])
  expect not can_drive([trip_at((600, 600), (602, 606))])
  expect can_drive([trip_at((609, 614), (616, 621)), first])
  expect not can_drive([trip_at((608, 614), (616, 621)), first])
  expect not can_drive([trip_at((609, 613), (616, 621)), first])
  expect not can_drive([first, first])
}

test "the van leaves its depot and is back within its hours" {
  expect can_drive([trip_at((480, 480), (482, 487))])
  expect not can_drive([trip_at((479, 479), (482, 487))])
  expect can_drive([trip_at((1066, 1066), (1068, 1073))])
  expect not can_drive([trip_at((1066, 1066), (1068, 1074))])
}

test "a drive that the van has set off on isn't measured again" {
  too_quick = trip_at((600, 600), (602, 606))
  expect can_drive([too_quick], now: 602) and not can_drive([too_quick], now: 601)
}
