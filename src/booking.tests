import random
import ./booking_model {
  Mix, Span, checked_book, checked_cancel, checked_errand, checked_party, checked_ready,
  random_party, random_ready, random_request, ready_time,
}
import ./clock { ClockTime }
import ./service { Service }
import ./samples {
  at, day_before, morning_train, sample_ride, second_train, time_at, usual_service, village_map,
  walker, wheelchair,
}

fn wish_of(name: Str, from: Str, to: Str, party: Room = walker) -> Wish {
  Wish { booking: "{name} to {to}", passenger: name, from, to, party, longest_ride: none }
}

fn Day.book_by(self, wish: Wish, deadline: Str, now: Int = day_before) -> Day {
  book(self, village_map(), now, wish, :arrive_by(at(deadline)))
}

fn Day.book_train(self, wish: Wish, connection: Connection, now: Int = day_before) -> Day {
  book(self, village_map(), now, wish, :by_train(connection))
}

// The promise of the ride that was booked last.
fn Day.promised(self) -> Text {
  promise = @trips[@trips.size - 1].ride.promise
  [from, until, by] = [promise.pickup_from, promise.pickup_until, promise.arrive_by].map(
    minute => ClockTime { minute }
  ) else panic("there are three")
  "{from}-{until} by {by}"
}

fn empty_day() -> Day { Day(usual_service()) }

test "the window ends at the last minute that's in time" {
  // The drive takes 12 minutes, and getting on and off 4.
  day = empty_day().book_by(wish_of("ann", "hill", "clinic"), "10:00")
  expect day.promised() == "09:29-09:44 by 10:00"
  expect day.trips[0].ride.promise.longest_ride == 36
}

test "a window doesn't open before the van can be there" {
  ann = wish_of("ann", "hill", "clinic")
  expect empty_day().book_by(ann, "08:30").promised() == "08:10-08:14 by 08:30"
  expect empty_day().book_by(ann, "08:26").promised() == "08:10-08:10 by 08:26"
  expect empty_day().book_by(ann, "08:25") fails :no_room
  expect empty_day().book_by(ann, "00:10") fails :no_room
  expect empty_day().book_by(ann, "10:00", now: at("09:25")).promised() == "09:40-09:44 by 10:00"
  expect empty_day().book_by(ann, "10:00", now: at("09:40")) fails :too_late
}

test "when the van is full a party goes earlier, but by no more than an hour" {
  three = Room { seats: 3 }
  var day = empty_day().book_by(wish_of("ann", "hill", "clinic", three), "10:00")
  day = day.book_by(wish_of("bo", "hill", "clinic", three), "10:00")
  expect day.promised() == "09:14-09:29 by 10:00"
  day = day.book_by(wish_of("cy", "hill", "clinic", three), "10:00")
  expect day.promised() == "08:44-08:59 by 09:35"
  expect day.book_by(wish_of("di", "hill", "clinic", three), "10:00") fails :no_room
}

test "a passenger's own limit on the ride is kept" {
  ann = wish_of("ann", "hill", "clinic")
  expect empty_day().book_by(Wish { ..ann, longest_ride: 15 }, "10:00") fails :ride_limit_too_short
  day = empty_day()
    .book_by(Wish { ..ann, longest_ride: 16 }, "10:00")
    .book_by(wish_of("bo", "bridge", "clinic"), "10:00")
  expect day.trips[0].arrival() - day.trips[0].pickup.at == 16
}

test "nobody is booked on two rides at once" {
  day = empty_day().book_by(wish_of("ann", "hill", "clinic"), "10:00")
  again = Wish { ..wish_of("ann", "hill", "clinic"), booking: "again" }
  expect day.book_by(again, "10:00") fails :already_booked
  expect day.book_by(wish_of("ann", "clinic", "station"), "10:15").promised()
    == "10:00-10:04 by 10:15"
  expect day.book_by(wish_of("ann", "bridge", "hill"), "09:29").promised() == "09:06-09:21 by 09:29"
}

test "one passenger can't take the whole day" {
  var day = empty_day()
  for i in 0..max_bookings_per_passenger {
    wish = Wish { ..wish_of("ann", "hall", "clinic"), booking: "{i}" }
    day = book(day, village_map(), day_before, wish, :arrive_by(540 + 30 * i))
  }

  expect day.book_by(wish_of("ann", "hall", "river"), "17:00") fails :too_many_bookings
}

test "an errand counts as one booking" {
  var day = empty_day()
  for i in 0..8 {
    (wish, hour) = (Wish { ..wish_of("ann", "hall", "clinic"), booking: "{i}" }, 540 + 60 * i)
    day = checked_errand(day, village_map(), day_before, wish, :arrive_by(hour), :at(hour))
  }

  ninth = wish_of("ann", "hall", "river")
  expect checked_book(
    day,
    village_map(),
    day_before,
    ninth,
    :arrive_by(1050),
  ) fails :too_many_bookings
}

test "a ride to a train arrives with time to get to the platform" {
  train = Connection.catches(morning_train())
  expect empty_day().book_train(wish_of("ann", "hill", "station"), train).promised()
    == "09:17-09:32 by 09:55"
  expect empty_day().book_train(wish_of("ann", "hill", "station", wheelchair), train).promised()
    == "09:06-09:21 by 09:50"
}

test "a ride from a train leaves once the passenger is out of the station" {
  (ann, train) = (wish_of("ann", "station", "hill"), Connection.meets(morning_train()))
  expect empty_day().book_train(ann, train).promised() == "10:03-10:18 by 11:01"
  expect empty_day().book_train(ann, train, now: at("10:20")).promised() == "10:37-10:52 by 11:35"
  expect empty_day().book_train(ann, train, now: at("10:59")) fails :too_late
}

test "later bookings use up a connection's slack, but never more" {
  var day = empty_day().book_train(wish_of("ann", "hill", "station"), :catches(morning_train()))
  expect day.trips[0].arrival() == at("09:40")

  // The van has set off for Ann, and will pass the bridge and the clinic.
  now = at("09:10")
  day = day.book_by(wish_of("bo", "bridge", "clinic", wheelchair), "09:50", now)
  day = day.book_by(wish_of("cy", "bridge", "clinic"), "09:50", now)
  expect day.trips[0].arrival() == at("09:54")
  expect day.book_by(wish_of("di", "bridge", "clinic"), "09:50", now) fails :no_room
}

test "a cancellation shortens the others' rides, until the van has set off" {
  day = empty_day()
    .book_by(wish_of("ann", "hill", "clinic"), "10:00")
    .book_by(wish_of("bo", "bridge", "clinic"), "10:00")
  expect day.trips[0].arrival() > at("09:45")

  // The van sets off for Ann at 09:19, and for Bo at 09:31.
  without_bo = cancel(day, village_map(), at("09:26"), "bo to clinic", :whole_booking)
  expect without_bo.rides() == [day.trips[0].ride] and without_bo.trips[0].arrival() == at("09:45")
  expect cancel(day, village_map(), at("09:27"), "bo to clinic", :whole_booking) fails :too_late
  expect cancel(day, village_map(), at("09:14"), "ann to clinic", :whole_booking).rides()
    == [day.trips[1].ride]
}

// An errand's outbound ride, before its return is placed. The model judges the two in turn.
pub fn outbound_alone(
  day: Day,
  map: RoadMap,
  now: Int,
  wish: Wish,
  timing: Timing,
  done_at: Size?,
) -> Day {
  book_within(day, map, now, wish, wish.outbound_search(day, map, timing, done_at))
}

// Ann's errand at the clinic, which is the booking "ann to clinic".
fn Day.with_errand(self, done_by: Str?, arrive_by: Str = "10:00", party: Room = walker) -> Day {
  wish = wish_of("ann", "hill", "clinic", party)
  done = done_by.map(time => Ready.at(at(time)))
  book_errand(self, village_map(), day_before, wish, :arrive_by(at(arrive_by)), done)
}

test "a fallback is the first ride after done_by, or else the last of the day" {
  expect empty_day().with_errand("12:00").promised() == "12:00-12:15 by 12:51"
  expect empty_day().with_errand(none).promised() == "17:19-17:34 by 17:50"
  expect empty_day().with_errand("09:59") fails :done_before_arrival
}

test "an errand is refused if there's no way back" {
  expect empty_day().with_errand("17:34").promised() == "17:34-17:34 by 17:50"
  expect empty_day().with_errand("17:35") fails :no_fallback
  expect empty_day().with_errand(none, arrive_by: "17:10") fails :no_fallback
}

// Ann's trip to town on the morning train, if the last that she might come back on is in then.
fn trip_to_town(back_at: Str, party: Room = walker) -> Day {
  home = Train { ..second_train(), arrives: time_at(back_at), departs: time_at(back_at) }
  day = Day(Service { ..usual_service(), trains: [morning_train(), home] })
  (wish, out) =
    (wish_of("ann", "hill", "station", party), Timing.by_train(:catches(morning_train())))
  checked_errand(day, village_map(), day_before, wish, out, :off(home))
}

test "a train home can't be in before the train to town has left" {
  expect trip_to_town("09:59") fails :done_before_arrival
  expect trip_to_town("10:00").promised() == "10:05-10:20 by 11:03"
  expect trip_to_town("10:00", wheelchair).promised() == "10:10-10:25 by 11:14"
}

test "a train home whose ready time is past midnight has no fallback" {
  expect trip_to_town("23:59") fails :no_fallback
}

test "a passenger's own limit holds for the fallback, and for the ride that replaces it" {
  ann = Wish { ..wish_of("ann", "hill", "clinic"), longest_ride: 16 }
  day = book_errand(empty_day(), village_map(), day_before, ann, :arrive_by(600), :at(at("12:00")))
  expect day.promised() == "12:00-12:15 by 12:31"

  // Bo's way home is on hers, but stopping for him would make her ride too long.
  shared = day.book_by(wish_of("bo", "clinic", "bridge"), "12:30")
  expect shared.trips[1].arrival() - shared.trips[1].pickup.at == 16
  expect day.ready_at("10:30").map(new => new.promised()) == "10:35-10:50 by 11:06"
}

test "a fallback fits around the passenger's other rides" {
  evening = empty_day().book_by(wish_of("ann", "river", "hall"), "17:45")
  expect evening.promised() == "17:20-17:35 by 17:45"
  expect evening.with_errand(none).promised() == "16:49-17:04 by 17:20"

  noon = empty_day().book_by(wish_of("ann", "river", "hall"), "12:30")
  expect noon.with_errand("12:00").promised() == "12:30-12:45 by 13:21"
}

test "a fallback keeps its room" {
  day = empty_day().with_errand("17:30", party: Room { seats: 3 })
  expect day.book_by(wish_of("bo", "clinic", "hill"), "17:50").trips[2].arrival() <= at("17:34")
}

test "an errand is cancelled whole, or just its return" {
  (day, map, id) = (empty_day().with_errand("12:00"), village_map(), "ann to clinic")
  expect cancel(day, map, at("09:00"), id, :whole_booking).trips.is_empty()
  expect cancel(day, map, at("09:20"), id, :whole_booking) fails :too_late
  expect cancel(day, map, at("11:00"), id, :only_return).rides() == [day.trips[0].ride]
  expect cancel(day, map, at("11:59"), id, :only_return) fails :too_late
}

fn Day.with_party(self, id: Str, party: Room) -> Day {
  checked_party(self, village_map(), day_before, id, party)
}

test "a wheelchair's longer stops have to fit the ride limit that the booking has" {
  ann = wish_of("ann", "hill", "clinic")  // A direct ride takes 22 minutes with a wheelchair.
  day = empty_day().book_by(Wish { ..ann, longest_ride: 22 }, "10:00")
  expect day.with_party("ann to clinic", wheelchair).trips[0].arrival() == at("09:51")
  expect empty_day()
    .book_by(Wish { ..ann, longest_ride: 21 }, "10:00")
    .with_party("ann to clinic", wheelchair) fails :no_room
}

test "a change of party can't make another passenger late, or the van late for its depot" {
  bo = Wish { ..wish_of("bo", "hill", "clinic"), longest_ride: 20 }
  shared = empty_day().book_by(bo, "10:00").book_by(wish_of("ann", "bridge", "hall"), "10:00")
  expect shared.with_party("ann to hall", Room { seats: 2 }) succeeds
  expect shared.with_party("ann to hall", wheelchair) fails :no_room

  expect empty_day().with_errand("17:28").with_party("ann to clinic", wheelchair) succeeds
  expect empty_day().with_errand("17:29").with_party("ann to clinic", wheelchair) fails :no_room
}

test "a change to a wheelchair leaves the longer time to catch a train, or is refused" {
  (ann, train) = (wish_of("ann", "hill", "station"), Connection.catches(morning_train()))
  just_in_time = empty_day().book_train(ann, train, now: at("09:06"))
  expect just_in_time.promised() == "09:21-09:32 by 09:55"
  expect just_in_time.with_party("ann to station", wheelchair).trips[0].arrival() == at("09:50")

  // She'd arrive at 09:51. That's as promised, but she'd miss the train.
  expect empty_day()
    .book_train(ann, train, now: at("09:07"))
    .with_party("ann to station", wheelchair) fails :no_room
}

fn Day.ready_at(self, time: Str) -> Day? {
  report_ready(self, village_map(), at(time), "ann to clinic")
}

test "a passenger who is ready swaps their fallback for the next ride" {
  day = empty_day().with_errand("15:00")
  sooner = day.ready_at("10:30") else panic("the van is free")
  expect sooner.promised() == "10:35-10:50 by 11:26"
  expect sooner.rides().map(ride => ride.leg) == [Leg.outbound, Leg.earlier_return]
  expect sooner.ready_at("10:30") is none

  // The van couldn't do this and be back for 15:15, but it doesn't have to.
  expect day.ready_at("14:50").map(new => new.promised()) == "14:55-14:59 by 15:35"
}

test "the fallback stays if the van can't come sooner, and they can ask again" {
  // At 10:10 the van is on its way to the river. It then takes a full load to the station.
  day = empty_day()
    .with_errand("10:45")
    .book_by(wish_of("bo", "river", "station", Room { seats: 3 }), "10:55")
  expect day.ready_at("10:10") is none

  // If Bo cancels in time, there's a ride after all.
  expect day.ready_at("10:00") is none
  freed = cancel(day, village_map(), at("10:00"), "bo to station", :whole_booking)
  expect freed.ready_at("10:00").map(new => new.promised()) == "10:05-10:20 by 10:56"
}

test "a ready passenger isn't left waiting because another ride of theirs ended early" {
  other = Wish { ..wish_of("ann", "hall", "clinic"), booking: "back from the hall" }
  day = empty_day().with_errand("15:00").book_by(other, "11:00")
  expect day.trips[2].arrival() == at("10:45")
  expect day.ready_at("10:42").map(new => new.promised()) == "11:00-11:15 by 11:51"

  // From its drop-off, the other ride can no longer run late.
  expect day.ready_at("10:43").map(new => new.promised()) == "10:48-11:03 by 11:39"
  expect day.ready_at("10:50").map(new => new.promised()) == "10:55-11:10 by 11:46"
}

// Ann's errand, with a return of this kind whose window opens at that time.
fn holding_return(leg: Leg, pickup_from: Str) -> Day {
  day = empty_day().with_errand(pickup_from)
  back = Ride { ..day.trips[1].ride, leg }
  planner.add(without(day, back.booking, :only_return), village_map(), day_before, back)
    else panic("it fitted before")
}

test "a fallback moves to gain a minute, and a moved return only to gain more than 15" {
  // The van is at the clinic, so it can take her at 10:35.
  for (leg, too_near, far_enough) in [
    (Leg.fallback, "10:35", "10:36"),
    (Leg.earlier_return, "10:50", "10:51"),
    (Leg.later_return, "10:50", "10:51"),
  ] {
    expect holding_return(leg, too_near).ready_at("10:30") is none
    moved = holding_return(leg, far_enough).ready_at("10:30")
    expect moved.map(new => new.promised()) == "10:35-10:35 by 11:11"
  }
}

test "a report of being ready has to come between the two rides" {
  day = empty_day().with_errand("15:00")  // She's dropped off at 09:43.
  expect day.ready_at("09:42") fails :not_there_yet
  expect day.ready_at("09:43").map(new => new.promised()) == "09:48-10:03 by 10:39"
  expect day.ready_at("15:00") is none
  expect day.ready_at("15:01") fails :too_late
  expect empty_day()
    .book_by(wish_of("ann", "hill", "clinic"), "10:00")
    .ready_at("11:00") fails :no_return
}

fn Day.ready_ahead(self, time: Str, ready: Str) -> Day? {
  checked_ready(self, village_map(), at(time), "ann to clinic", :at(at(ready)))
}

test "an earlier return opens no sooner than the ready time, or than the driver's notice" {
  day = empty_day().with_errand("15:00")
  for (ready, promised) in [
    ("00:00", "10:35-10:50 by 11:26"),
    ("10:31", "10:35-10:50 by 11:26"),
    ("10:36", "10:36-10:51 by 11:27"),
    ("14:59", "14:59-14:59 by 15:35"),
  ] {
    expect day.ready_ahead("10:30", ready).map(new => new.promised()) == promised
  }

  expect day.ready_ahead("10:30", "15:00") is none
}

// Ann's window is 15:00 to 15:15. The van leaves for her at 15:08, after Bo's ride, to come at
// 15:13.
fn with_late_pickup() -> Day {
  day = empty_day().with_errand("15:00")
  bo = sample_ride("bo", "river", "hall", at("14:58"), Room { seats: 3 })
  planner.add(day, village_map(), day_before, bo) else panic("it fits before her")
}

test "a fixed pickup stays if it's no sooner than the ready time, even if its window is" {
  day = with_late_pickup()
  expect day.trips[1].pickup.at == at("15:13")
  expect day.ready_ahead("15:04", "15:13") is none
  expect day.ready_ahead("15:04", "15:14") fails :too_late
}

test "a ready time that has come means now, even if the window opened before it" {
  expect with_late_pickup().ready_ahead("15:02", "15:02") is none
}

test "someone who is late for their window gets a new one, even if the van was to come later" {
  day = with_late_pickup()
  expect day.ready_ahead("15:02", "15:03").map(new => new.promised()) == "15:13-15:28 by 16:04"
}

test "a later return is the fallback that its time would have got, even in the old one's room" {
  (day, ready) =
    (empty_day().with_errand("15:00", party: wheelchair), each("15:01", "16:00", "17:28"))
  expect day.ready_ahead("12:00", ready).map(new => new.promised())
    == empty_day().with_errand(ready, party: wheelchair).promised()
  expect day.ready_ahead("12:00", "17:29") fails :no_room
}

test "a report of a train whose ready time is past midnight finds no room" {
  night = Train { ..second_train(), arrives: time_at("23:59"), departs: time_at("23:59") }
  expect checked_ready(
    trip_to_town("16:00"),
    village_map(),
    720,
    "ann to station",
    :off(night),
  ) fails :no_room
}

// What happens when a driver follows the stop list, judged from the spec's words. `told` has each
// ride as it was when its passenger was last given an answer.
fn follow_stop_list(day: Day, map: RoadMap, told: Map<(Text, Bool), Ride>) {
  var place: Text = "hall", free_at = 480, on_board = List<(Ride, Int)>(), carried = 0
  for stop in day.stops() {
    planned = day.trips[stop.trip].ride
    ride = told[(planned.booking, planned.leg is :outbound)]
    (now, has_chair) = (stop.visit.at, ride.party.wheelchairs > 0)
    (takes, walk) = if has_chair { (5, 10) } else { (2, 5) }
    here = if stop.action is :pickup { ride.from } else { ride.to }
    expect stop.visit.sets_off >= free_at
    expect stop.visit.sets_off + (map.drive(place, here) else panic("it's there")) <= now
    if here != place { expect not on_board.any(other => other.0.to == place) }
    (place, free_at) = (here, now + takes)

    if stop.action is :pickup {
      expect ride.promise.pickup_from <= now <= ride.promise.pickup_until
      expect not on_board.any(other => other.0.passenger == ride.passenger)
      expect not on_board.any(other => other.0.to == here)
      if ride.connection is some(:meets(train)) { expect now >= train.arrives.minute + walk }
      on_board.push((ride, now))
      expect on_board.sum(it => it.0.party.seats) <= 3
      expect on_board.sum(it => it.0.party.wheelchairs) <= 1
    } else {
      (_, since) =
        on_board.remove(on_board.find_where(it => it.0 == ride) else panic("not on board"))
      expect free_at <= ride.promise.arrive_by and free_at - since <= ride.promise.longest_ride
      if ride.connection is some(:catches(train)) { expect free_at + walk <= train.departs.minute }
      carried += 1
    }
  }

  expect on_board.is_empty() and carried == told.size
  expect free_at + (map.drive(place, "hall") else panic("it's there")) <= 1080
}

// A whole day has more passengers than a morning, with looser limits and longer errands.
fn whole_day_mix(now: Int) -> Mix {
  Mix {
    passengers: 12,
    ride_limits: Span { first: 10, count: 60 },
    arrivals: Span { first: max(now, 480), count: 180 },
    done_times: Span { first: 600, count: 480 },
    trains_home: [second_train()],
    errand_odds: 4,
  }
}

test "through days of bookings, cancellations and reports, everyone gets the rides they were told of" {
  set_time_limit(120s)
  map = village_map()
  var cancelled = 0, moved = 0, put_off = 0, new_parties = 0
  for seed in 0..40 {
    var rng = random.new(seed), day = empty_day(), told = Map<(Text, Bool), Ride>(), now = 300
    var ready_times = Map<Text, Int>()  // by booking, from its last report that was accepted
    while now < 1100 {
      now += 1 + rng.below(8)

      // Only the party changes in what they were told, and nothing in what anyone else was.
      if rng.below(2) == 0 and rng.choice(day.rides()) is some(ride) {
        party = random_party(edit rng)
        {
          day = checked_party(day, map, now, ride.booking, party)
          for (booking, _), edit its_ride in told {
            if booking == ride.booking { its_ride.party = party }
          }

          follow_stop_list(day, map, told)
          if party != ride.party { new_parties += 1 }
        } catch _ {}
      }

      (before, action) = (copy day, rng.below(10))
      id: Text = if action < 5 { "{now}" } else { rng.choice(day.rides())?.booking else continue }
      ready = if action > 5 { random_ready(day, now, id, edit rng) } else { none }
      day = {
        match action {
          0..=4 => random_request(day, map, whole_day_mix(now), now, id, edit rng)
          5 => checked_cancel(day, map, now, id, :whole_booking)
          else => checked_ready(day, map, now, id, ready) else day
        }
      } catch _ {
        continue
      }

      // Only a cancellation takes a ride away, and only this booking's passenger hears anything.
      if action == 5 { told.retain(((booking, _), _) => booking != id) }
      for ride in day.rides().filter(it => it.booking == id) {
        told[(id, ride.leg is :outbound)] = ride
      }

      follow_stop_list(day, map, told)
      expect begun(day, now) == begun(before, now)
      if action == 5 { cancelled += 1 }
      if action > 5 {
        party = told[(id, false)].party
        ready_times[id] = ready.map(it => ready_time(it, party)) else now
      }

      // The van never comes before the time that was given, whatever anyone has done since.
      for booking, time in ready_times {
        if day.return_of(booking) is some(back) { expect back.pickup.at >= time }
      }

      // A return only moves later if its own passenger has just said that they'd miss it.
      for held in before.rides().filter(ride => ride.leg is not :outbound) {
        opens = day.return_of(held.booking)?.ride.promise.pickup_from else continue
        if opens < held.promise.pickup_from { moved += 1 }
        if opens > held.promise.pickup_from {
          expect action > 5 and held.booking == id
          expect ready_times[id] > now and ready_times[id] > held.promise.pickup_from
          put_off += 1
        }
      }
    }
  }

  expect cancelled > 100 and moved > 50 and put_off > 10 and new_parties > 100
}

fn begun(day: Day, now: Int) -> List<(Text, Int)> {
  day.stops()
    .filter(stop => stop.visit.sets_off < now + 5)
    .map(stop => (stop.place, Int(stop.visit.at)))
}
