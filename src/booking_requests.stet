// What a request about a booking may send, and how that's read. One that makes no sense gets a 400.
part of booking_routes

data NewBooking is Json {
  passenger: Text?,
  date: Date,
  from: Place,
  to: Place,
  party: Room = Room { seats: 1 },
  longest_ride_minutes: Minute?,
  arrive_by: ClockTime?,
  train: Text?,
  open_return: OpenReturn?,
}

// If they can say, `done_by` is when the passenger is sure to have finished, or `train` is the last
// that they might come back on.
data OpenReturn { done_by: ClockTime?, train: Text? }

fn NewBooking.check_names(self, passenger: Str, state: State, tx: Tx) {
  error.check(
    tx.members.get(passenger) is not none,
    "nobody has that id",
    code: "unknown_passenger",
  )
  error.check(@from != @to, "a ride has to go somewhere else", code: "same_place")
  state.check_places([@from, @to])
}

fn NewBooking.wish(self, id: Str, passenger: Str) -> Wish {
  Wish {
    booking: id,
    passenger,
    from: @from,
    to: @to,
    party: @party,
    longest_ride: @longest_ride_minutes,
  }
}

fn NewBooking.timing(self, service: Service) -> Timing {
  match (@arrive_by, @train) {
    (some(deadline), none) => :arrive_by(deadline.minute)
    (none, some(name)) => {
      train = train_named(service, name)
      if @to == train.station { return :by_train(:catches(train)) }
      if @from == train.station { return :by_train(:meets(train)) }
      fail error.bad_request(
        "the ride has to be to or from the train's station",
        code: "wrong_station",
      )
    }
    else => fail error.bad_request("give either arrive_by or train", code: "bad_timing")
  }
}

// When the passenger will be ready. With neither field, they're ready now.
data Report is Json { at: ClockTime?, train: Text? }

// A report with no body is the same as one with neither field.
fn read_report(body: http.Body, sent: http.Later<Report>) -> Report {
  if body.bytes.is_empty() { Report { at: none, train: none } } else { sent.read() }
}

// Reads when a passenger will be ready for a return that begins at `place`.
fn read_ready(at: ClockTime?, train_name: Text?, service: Service, place: Str) -> Ready? {
  claim if succeeds {
    match result {
      some(:at(minute)) => at?.minute == minute and train_name is none
      some(:off(train)) => at is none
        and train_name == train.name
        and service.trains.has(train)
        and train.station == place
      none => at is none and train_name is none
    }
  }

  match (at, train_name) {
    (none, none) => none
    (some(time), none) => some(:at(time.minute))
    (none, some(name)) => {
      train = train_named(service, name)
      if train.station == place { return some(:off(train)) }
      fail error.bad_request(
        "the return has to begin at the train's station",
        code: "wrong_station",
      )
    }
    else => fail error.bad_request("give a time or a train, but not both", code: "bad_timing")
  }
}

fn train_named(service: Service, name: Str) -> Train {
  service.trains.first_where(it => it.name == name)
    else fail error.bad_request("no train of that day has that name", code: "unknown_train")
}

data Whose is http.Query { passenger: Text? }
