# Village Van Connections

An HTTP service that books shared rides in a village's one van. A resident, or a clerk on the
telephone, asks for a ride by arrival time or by train, and is promised a pickup window. An errand of
unknown length gets a fallback return, which is swapped for an earlier ride when the passenger
reports being ready, or for a later one if they say that they'll be late. The driver reads the day's stop list. All dates and times are Japan's.

## Running it

    stet build
    ADMIN_NAME=admin ADMIN_PASSWORD='a long password' tmp/main

It listens on `HOST`:`PORT` (127.0.0.1:8080), and keeps its data in the folder `DATA` (data/). In
another shell, draw the map, open tomorrow, and book an errand for someone who has telephoned:

```sh
field() { python3 -c "import json,sys; print(json.load(sys.stdin)['$1'])"; }
van() { curl -s -X "$1" "127.0.0.1:8080$2" -H "Authorization: Bearer $TOKEN" ${3:+--json "$3"}; echo; }
TOKEN=$(curl -s 127.0.0.1:8080/login --json '{"name":"admin","password":"a long password"}' | field token)
DAY=$(TZ=JST-9 date -d tomorrow +%F)

van PUT /map '{"roads":[{"from":"役場","to":"山田家","minutes":10},
  {"from":"役場","to":"診療所","minutes":5}, {"from":"診療所","to":"駅","minutes":7}]}'
van PUT /days/$DAY '{"starts":"08:00","ends":"18:00","depot":"役場","van":{"seats":6,"wheelchairs":1},
  "trains":[{"name":"上り 10:00","station":"駅","arrives":"09:58","departs":"10:00"}]}'
HANAKO=$(van POST /people '{"name":"山田 花子"}' | field id)

van POST /bookings '{"passenger":"'$HANAKO'","date":"'$DAY'","from":"山田家","to":"診療所",
  "arrive_by":"09:50","party":{"wheelchairs":1},"open_return":{"done_by":"15:00"}}'
van POST /bookings '{"date":"'$DAY'","from":"山田家","to":"駅","train":"上り 10:00"}'
van GET /days/$DAY/stops
```

### Replacing an admin
No route opens an admin's account. An admin who's added at startup outranks every admin who was
already there, and can reset their password or close their account. The reverse gets 403 `outranked`.
If an admin has left, or their password is stolen:
1. Restart on the same data, with a new `ADMIN_NAME` and `ADMIN_PASSWORD`, and sign in with those. A
   name that was `ADMIN_NAME` before, or that any account has, adds nobody and changes no password.
2. Find the old admin in `GET /people`, and reset their password with `PUT /people/:id/password`. That
   signs them out everywhere.
3. Close the account with `DELETE /people/:id`. If it has rides today or later, that gets 409
   `has_rides`, but the reset has already shut them out.
4. A thief may have opened other accounts, or reset their passwords, and a driver or a clerk can read
   everyone's rides too. So close those that you don't know, and reset the others' passwords.

## Routes
The roles are `resident`, `driver`, `clerk` and `admin`, and each may do all that the earlier ones may.

| Route | Who | What it does |
|-|-|-|
| `POST /login`, `POST /logout` | anyone | Trades `name` and `password` for a bearer token, and ends it |
| `PUT /me/password` | resident | Takes `old_password` and `password` |
| `GET /map`, `GET /days`, `GET /days/:date` | resident | The places, the open dates, and a day's hours and trains |
| `POST /bookings` | resident | Books a ride (see below) |
| `GET /bookings`, `GET /bookings/:id` | resident | One's own bookings, listed from today on. A clerk adds `?passenger=ID` |
| `PUT /bookings/:id/party` | resident | Changes the party on all of a booking's rides (see below). Replies with the booking |
| `POST /bookings/:id/ready` | resident | Reports being ready, now or ahead (see below). Replies with `found_earlier`, `found_later` and the `booking` |
| `DELETE /bookings/:id` | resident | Cancels a whole booking |
| `DELETE /bookings/:id/return` | resident | Gives up just the return |
| `GET /days/:date/stops` | driver | The stop list as it is now: when to set off, where, whom for, and the load. A pickup off a train, or a drop-off for one, has its name in `train` |
| `PUT /map` | clerk | Replaces the roads. The van takes the quickest route over them |
| `PUT /days/:date`, `DELETE /days/:date` | clerk | Opens, changes or closes a day |
| `GET /people`, `POST /people` | clerk | Lists accounts, or opens one with `name` and an optional `role` and `password`. A role that isn't below the caller's gets 403 `outranked`, so `admin` always does |
| `PUT /people/:id/password`, `DELETE /people/:id` | clerk | Resets the password of someone in a lower role, or closes their account. An admin may do both to an earlier admin |
| `GET /healthz` | anyone | Says that the server is up |

A booking has `date`, `from`, `to`, and either `arrive_by` or `train`. A ride to the train's station
catches it, and one from there meets it. These are optional:
- `party`: its `seats` and `wheelchairs`. It's one seat if left out.
- `longest_ride_minutes`: from starting to get on until being off.
- `open_return`: `{}` holds the last return of the day that fits, and `{"done_by":"15:00"}` the first
  from that time on. `{"train":"下り 17:20"}` names the last train that they might come back on, at
  the place where the return begins. It works as a `done_by` of that train's *ready time*, which is
  its arrival plus the party's time to change, and the fallback shows that `train`.
- `passenger`: whom a clerk is booking for. A clerk may use the other routes on anyone's booking.

In the reply, `pickup_from`, `pickup_until`, `arrive_by` and `longest_ride_minutes` are promised, and
`expected_pickup` and `expected_arrival` may move within them. A refusal has a code in `error`, such
as `no_room`, `no_fallback` or `too_late`. Send an `idempotency-key` header to make a retry safe.

A booking gets 409 `already_booked` if the passenger has another ride at that time. One off a train also
gets it if they have a ride or a return off that train which hasn't reached its drop-off, and so does a
second booking to catch one train. Returns are found without that test. **A repeat by `arrive_by` can't
be told from a second ride unless the two overlap.** So if the first was moved earlier to find room, the
same request may be booked again. A clerk can look at `GET /bookings?passenger=ID` first.

A change of party sends the whole new party, such as `{"seats":2}` or `{"wheelchairs":1}`. The promised
times and the ride limit stay, and the stops keep their order, though expected times may move. If the
van can't take the new party like that, with time to change to or from its trains, it's 409 `no_room`,
and the booking stands as it was. Once the outbound pickup is fixed, it's 409 `too_late`.

An earlier return only fits if its `expected_arrival` is sooner than that of the return that they hold,
at the time of the report. Like any expected time, it may then move within its promise.

A report may give a ready time, as `{"at":"11:00"}` or `{"train":"下り 14:20"}`. With no body, `{}` or
a time that has come, it means "ready now", and looks for an earlier return. For a time that's still
ahead, the first of these applies:
1. If the return's pickup is fixed, nothing moves. It's 409 `too_late` if that's before the ready time.
2. If its window opens at or after the ready time, an earlier return is looked for, from that time on.
   If none fits, they keep what they hold.
3. Otherwise it's swapped for a `later_return`, the one that a fallback with that `done_by` would get
   now. If none fits, it's 409 `no_room`, and they still hold their return.

**After an earlier return is confirmed, a later one may no longer fit.** The fallback's room is
released, and others can book it. So someone who reports an early train and then misses it may be
refused a ride from the last one.

A new return shows the train that the report named, or else none. A train that a return shows can't be
altered or taken out of its day, until that return is swapped or given up.

A day's depot can't change from the minute that its saved hours start until the minute that the van
sets off for its first stop. The van is waiting at the old depot then, so such a request gets 409
`too_late`, and changes nothing.

## How we know that it keeps its promises
All of this is about the plan. NOTES.md has the rules, and what's assumed about the real van. A stop
is *fixed* once there are under 5 minutes until the van sets off for it.

**Checked on every new plan,** with a proof that no plan can get past the check:
- Each pickup is in its window, each arrival is in time, and no ride is longer than its limit.
- A ride that's booked by a train, or a return that shows one, is to or from its station, with time
  to change. That train stays in the day's timetable, unaltered.
- At every minute, everyone on board has a seat or a wheelchair space in the van that's running then.

**Proved of what every route saves,** even for a clerk, and checked on every save as well:
- A change alters the rides and promises of at most one booking, and none if it changes the roads or
  a day's service.
- A promise is never rewritten, except that a return may be swapped for an earlier or a later one,
  with the same party, places and limit.
- A party that's new to a booking is on all of its rides.
- An errand that keeps its outbound ride keeps a return, unless the caller is recorded as giving it up.

**Proved of each booking, report and cancellation that goes through:**
- A booking has the places, party, limit, and deadline or train that its request gave. No window is
  longer than 15 minutes.
- The outbound window is in the hour before the last pickup from which a direct ride would make the
  deadline or catch the train. Off a train, it's in the hour after the train's ready time.
- An errand is only booked together with a fallback, for the same party and with their own limit. Its
  window opens after they've arrived, and no sooner than `done_by` or their train's ready time.
- Their train home is never the one that they catch, or one that's in before that has left.
- An errand off a train is promised to arrive by `done_by`. From its window's end, that promise allows
  for a direct ride and at most 20 minutes more. It's only refused as `done_before_arrival` if a direct
  ride, straight off the train, would end too late.
- A report only releases a return for another with the same party, places and limit. The new window
  opens no sooner than the ready time, and at least 5 minutes from now.
- A fallback or a new return is tied to the train that was named, or else to none.
- A return only moves later if the report gives a time that's still ahead, and after its window opens.
  Otherwise a new one has an earlier window, and its promised arrival is no later. Once a return has
  moved, it only moves earlier to gain more than 15 minutes.
- An earlier return's expected arrival is sooner than that of the return that it replaces, and a reply
  with `found_earlier` shows that. The planner's answer is checked for it on every call.
- If a report for a time that's still ahead is accepted and moves nothing, the van isn't due before
  that time. Either the window opens no sooner, or the pickup is fixed and is no sooner. That a fixed
  pickup then stays is checked on every save, and assumes that the clock isn't set back.
- A new ride never overlaps one of the passenger's other bookings. A ride counts from its window's
  start to its promised arrival, or until they're off the van if it has reached its drop-off.
- No booking off a train goes through while the passenger has a ride or a return off it that hasn't
  reached its drop-off, and likewise for catching one. It's refused as `already_booked`.
- A cancellation removes just the rides that it names. Neither it nor a report alters another
  booking's promises.

**Proved of a change of party:** if it goes through, each of the booking's rides has the party that was
sent, and so does the reply. Nothing else changes in any ride's places, party, promise or train. If
it's refused, nothing changes. It's `too_late` just when the outbound pickup is fixed. Until then,
sending the party that its rides have is accepted, and leaves the day exactly as it was.

The times that a booking shows were worked out for the party that booked. After a change to a
wheelchair, they may leave too little time for the ride or for a train. The plan still leaves enough.

**Proved of a change of van:** it applies from the minute that it's made, and earlier minutes keep the
vans that they had, through later bookings too. The check of room only refuses it if someone wouldn't
fit from that minute on. That nothing else about a finished ride gets in its way is only tested.

**Proved of the replies,** up to where they're written as JSON:
- A passenger is told the places, promised times and limit that the plan is held to, and the plan's
  expected times. A reply shows the booking that was named, and a return only with its own booking.
  It's only tested that a reply shows the ride's `train`, and that a list of bookings leaves nothing out.
- The driver's list has every pickup and drop-off in order, each with its place, times, party, train
  and kind of ride, and the load after it. A pickup's `latest` is the end of its window, and a
  drop-off's is the last minute that keeps the arrival time, the longest ride and the time to change
  to its train.
- Only its passenger or a clerk can look up or list a booking. Anyone else who asks for it by its id
  gets the same 404 as if it didn't exist.

The proofs assume that the store's tables work. Those about bookings, parties, vans and replies cover
the functions that the routes call. It's only tested that a route gives them the right caller, booking,
clock and map, and then saves and sends what they return.

**Checked on every save, and not proved:**
- The van can make each drive that it has yet to begin, within its hours. The first drive is measured
  from the day's saved depot.
- A fixed stop doesn't change, and nor does the drive to the depot while the van is on the way.
- Nobody is on board at their own destination when someone gets on there, or when the van leaves. A
  ride that an older release had already planned like that is let off, and it's only tested that it
  gets no worse.
- Once a day's saved hours have started, no single change moves the van's starting point. That's the
  last stop that it has set off for, or the depot if it has none.
- Only a ride's passenger or a clerk changes the ride, and only a clerk changes the roads or a day's
  service. Nobody gives an account a role as high as their own, or the role `admin`.

**Only tested:**
- That a request is refused, or a ready passenger left waiting, only when no ride fits, and that the
  window is as near the time asked for as NOTES.md says. Random days are judged by a model that tries
  every insertion. Like the planner, it keeps the other stops in order, and places an errand's outbound
  ride before its return. It also judges changes to the roads and to a day.
- That a new ride goes where there are the fewest long waits, and then the least driving, and that an
  older release's order of stops doesn't block it. The same model judges that.
- That a change of party keeps the stops in order, and only gets `no_room` if the new party doesn't
  fit in that order. The same model judges that.
- That a day which is over doesn't stand in the way of new roads, and can't be reopened if it had rides.
- Drive times, and the minutes that the check of a plan allows for boarding and for changing trains.
- That a report which is running late gets a later return whenever one fits, which refusal a report
  gets otherwise, and that its `found_earlier` and `found_later` say what happened.
- That an admin can shut out just those who were there before. The rank that's worked out for a new
  admin is proved to be above every account's, but giving it to them and comparing ranks are tested.
- Reading requests and typed names, writing JSON, the names and the drive to the depot on the driver's
  list, and who may call each route.
- That no reply shows a resident who else is riding, and that only the van's times and room show
  that anyone is.
- That what's confirmed survives crashes, power cuts and requests made at the same time.
