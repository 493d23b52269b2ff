import ./samples { morning_train, sample_ride, wheelchair }

fn allows(ride: Ride, pickup: Minute, dropoff: Minute) -> Bool {
  Trip.of(ride, Visit { sets_off: 0, at: pickup }, Visit { sets_off: 0, at: dropoff }) is not none
}

test "a trip keeps its promise to the minute" {
  ride = sample_ride("ann", "hill", "clinic", 600)
  expect allows(ride, 600, 620) and not allows(ride, 599, 620)
  expect allows(ride, 615, 630) and not allows(ride, 616, 630)
  expect allows(ride, 615, 648) and not allows(ride, 615, 649)  // off by 650
  expect allows(ride, 600, 638) and not allows(ride, 600, 639)  // off within 40 minutes
  expect not allows(ride, 610, 605)
}

test "getting off with a wheelchair takes longer" {
  ride = sample_ride("ann", "hill", "clinic", 600, wheelchair)
  expect allows(ride, 615, 645) and not allows(ride, 615, 646)
}

test "a trip leaves time to walk to or from its train, at the right station" {
  var ride = sample_ride("ann", "hill", "station", 560)
  ride.connection = :catches(morning_train())  // It leaves at 600.
  expect allows(ride, 570, 593) and not allows(ride, 570, 594)
  expect not allows(Ride { ..ride, to: "clinic" }, 570, 593)
  ride.party = wheelchair
  expect allows(ride, 560, 585) and not allows(ride, 560, 586)

  ride = sample_ride("ann", "station", "hill", 595)
  ride.connection = :meets(morning_train())  // It arrives at 598.
  expect allows(ride, 603, 625) and not allows(ride, 602, 625)
  expect not allows(Ride { ..ride, from: "clinic" }, 603, 625)
}
