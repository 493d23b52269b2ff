# Village Van Connections

This is an HTTP service that books shared rides in a village's one van. A resident, or a clerk on the
telephone, asks for a ride by arrival time or by train, and is promised a pickup window. Someone who
doesn't know how long an errand will take also gets a *fallback* return. That is swapped for an earlier
ride when they report being ready, or for a later one if they say that they'll be late. The driver
reads the day's stop list. All dates and times are Japan's.

## Running it
Build the server and start it. It listens on `HOST`:`PORT` (127.0.0.1:8080), and keeps its data in the
folder `DATA` (data/).

    stet build
    ADMIN_NAME=admin ADMIN_PASSWORD='a long password' tmp/main

In another shell, sign in, draw the map, open tomorrow, and book an errand for someone who has
telephoned. These commands need bash, curl and python3.

```sh
field() { python3 -c "import json,sys; print(json.load(sys.stdin)['$1'])"; }
van() { curl -s -X "$1" "127.0.0.1:8080$2" -H "Authorization: Bearer $TOKEN" ${3:+--json "$3"}; echo; }
TOKEN=$(curl -s 127.0.0.1:8080/login --json '{"name":"admin","password":"a long password"}' | field token)
DAY=$(TZ=JST-9 python3 -c 'import datetime as d; print(d.date.today() + d.timedelta(1))')

van PUT /map '{"roads":[{"from":"役場","to":"山田家","minutes":10},
  {"from":"役場","to":"診療所","minutes":5}, {"from":"診療所","to":"駅","minutes":7}]}'
van PUT /days/$DAY '{"starts":"08:00","ends":"18:00","depot":"役場","van":{"seats":6,"wheelchairs":1},
  "trains":[{"name":"上り 10:00","station":"駅","arrives":"09:58","departs":"10:00"}]}'
HANAKO=$(van POST /people '{"name":"山田 花子"}' | field id)

BOOKING=$(van POST /bookings '{"passenger":"'$HANAKO'","date":"'$DAY'","from":"山田家","to":"診療所",
  "arrive_by":"09:30","open_return":{"done_by":"15:00"}}' | field id)
van GET /bookings/$BOOKING
van GET /days/$DAY/stops
```

The booking comes back with its `id`, `date`, `passenger` and `party`, and these two rides:

```json
"ride":   {"kind":"outbound","from":"山田家","to":"診療所",
           "pickup_from":"08:56","pickup_until":"09:11","arrive_by":"09:30","longest_ride_minutes":39,
           "expected_pickup":"08:56","expected_arrival":"09:15"},
"return": {"kind":"fallback","from":"診療所","to":"山田家",
           "pickup_from":"15:00","pickup_until":"15:15","arrive_by":"15:54","longest_ride_minutes":39,
           "expected_pickup":"15:00","expected_arrival":"15:19"}
```

So Hanako will be picked up between 08:56 and 09:11, and be at the clinic by 09:30. The window, the
arrival and the longest ride are promised, and the expected times may move within them. The driver's
list has four stops, at 08:56, 09:13, 15:00 and 15:17.

When she has finished at the clinic, she or a clerk reports that she's ready:

```sh
van POST /bookings/$BOOKING/ready
```

If you run that now, it gets 409 `not_there_yet`, since she hasn't been dropped off. Tomorrow at 12:00,
the reply would have `"found_earlier":true`, and her booking with an `earlier_return` from 12:05 to
12:20 in place of the fallback. The driver's list would change with it.

## Routes
The roles are `resident`, `driver`, `clerk` and `admin`, and each may do all that the earlier ones may.
Nobody signs up by themselves. A refusal has a code in `error`, such as `no_room`, `no_fallback` or
`too_late`. Send an `idempotency-key` header to make a retry safe.

| Route | Who | What it does |
|-|-|-|
| `POST /login`, `POST /logout` | anyone | Trades `name` and `password` for a bearer token, and ends it |
| `PUT /me/password` | resident | Takes `old_password` and `password` |
| `GET /map`, `GET /days`, `GET /days/:date` | resident | Shows the places, the open dates, and a day's hours and trains |
| `POST /bookings` | resident | Books a ride |
| `GET /bookings`, `GET /bookings/:id` | resident | Shows one's own bookings, listed from today on. A clerk adds `?passenger=ID` |
| `PUT /bookings/:id/party` | resident | Changes the party on all of a booking's rides, and replies with the booking |
| `POST /bookings/:id/ready` | resident | Reports being ready, now or ahead, and replies with `found_earlier`, `found_later` and the `booking` |
| `DELETE /bookings/:id` | resident | Cancels a whole booking |
| `DELETE /bookings/:id/return` | resident | Gives up just the return |
| `GET /days/:date/stops` | driver | Shows the stop list as it is now: when to set off, where, for whom, for which `train`, and the load. `latest` is the last minute for a stop that keeps its promise |
| `PUT /map` | clerk | Replaces the roads. The van takes the quickest route over them |
| `PUT /days/:date`, `DELETE /days/:date` | clerk | Opens, changes or closes a day |
| `GET /people`, `POST /people` | clerk | Lists accounts, or opens one with `name` and an optional `role` and `password`. A role that isn't below the caller's gets 403 `outranked`, so `admin` always does |
| `PUT /people/:id/password`, `DELETE /people/:id` | clerk | Resets the password of someone in a lower role, or closes their account if it has no rides today or later. An admin may do both to an earlier admin |
| `GET /healthz` | anyone | Says that the server is up |

A clerk may act on anyone's booking. For anyone else, another person's booking gets 404. A stop is
*fixed* once there are under 5 minutes until the van sets off for it, and a ride whose pickup is fixed
can't be cancelled.

### Booking a ride
A booking has `date`, `from`, `to`, and either `arrive_by` or `train`. A ride to the train's station
catches it, and one from there meets it. The other fields are optional:
- `party` has `seats` and `wheelchairs`. It's one seat if left out.
- `longest_ride_minutes` limits the time from starting to get on until being off.
- `open_return` makes it an errand. `{}` holds the last return of the day that fits, and
  `{"done_by":"15:00"}` holds the first from that time on. `{"train":"下り 17:20"}` names the last train
  that they might come back on, at the place where the return begins. It works as a `done_by` of that
  train's *ready time*, which is its arrival plus the party's time to change, and the fallback shows
  that `train`.
- `passenger` is the id of the person whom a clerk is booking for.

A booking gets 409 `already_booked` if the passenger has another ride at that time. One off a train also
gets it if they have a ride or a return off that train which hasn't reached its drop-off, and so does a
second booking to catch one train. A new return is never refused for that. **A repeat by `arrive_by`
can't be told from a second ride unless the two overlap.** So if the first was moved earlier to find
room, the same request may be booked again. A clerk can look at `GET /bookings?passenger=ID` first.

### Reporting being ready
A report may give a ready time, as `{"at":"11:00"}` or `{"train":"下り 14:20"}`. With no body, `{}` or
a time that has come, it means "ready now", and looks for an earlier return. For a time that's still
ahead, the first of these applies:
1. If the return's pickup is fixed, nothing moves. It's 409 `too_late` if that's before the ready time.
2. If its window opens at or after the ready time, an earlier return is looked for, from that time on.
   If none fits, they keep what they hold.
3. Otherwise it's swapped for a `later_return`, the one that a fallback with that `done_by` would get
   now. If none fits, it's 409 `no_room`, and they still hold their return.

A new return shows the train that the report named, or else none. A train that a return shows can't be
altered or taken out of its day, until that return is swapped or given up.

**After an earlier return is confirmed, a later one may no longer fit.** The fallback's room is
released, and others can book it. So someone who reports an early train and then misses it may be
refused a ride from the last one.

### Changing a party
Send the whole new party, such as `{"seats":2}` or `{"wheelchairs":1}`. The promised times, the ride
limit and the trains stay, and the stops keep their order, though expected times may move. If the van
can't take the new party like that, with time to get on and off and to change trains, it's 409
`no_room`, and the booking stands as it was. Once the outbound pickup is fixed, it's 409 `too_late`.

### Replacing an admin
No route opens an admin's account. An admin who's added at startup outranks every admin who was
already there, and can reset their password or close their account. The reverse gets 403 `outranked`.
If an admin has left, or their password is stolen:
1. Restart on the same data, with a new `ADMIN_NAME` and `ADMIN_PASSWORD`, and sign in with those. A
   name that was `ADMIN_NAME` before, or that any account has, adds nobody and changes no password.
2. Find the old admin in `GET /people`, and reset their password with `PUT /people/:id/password`. That
   signs them out everywhere.
3. Close the account with `DELETE /people/:id`. If it has rides today or later, that gets 409
   `has_rides`, but the reset has already shut them out.
4. A thief may have opened other accounts, or reset their passwords, and a driver or a clerk can read
   everyone's rides too. So close those that you don't know, and reset the others' passwords.

## Limits
- **A delayed train that a return shows takes two steps to enter.** First report the passenger's new
  ready time as `{"at":"14:43"}`, which gives them a later return with no train, and then change the
  train in its day.
- **Once a return's pickup is fixed, being late can't be reported.** The report gets `too_late`, even
  for a time inside the window, and so does giving up the return.
- **Once a wheelchair's pickup is fixed, a broken lift can't be recorded until that ride is over.** A van
  with no wheelchair space gets `promise_at_stake`, and the ride can't be cancelled.
- **A party can't change during an errand.** Someone who then needs a wheelchair has to give up their
  return and book another ride, which may not fit.
- **A ride that leads into another may need an earlier `arrive_by`.** If the later ride's window opens
  at 09:29, asking to be there by 09:30 gets `already_booked`, and by 09:29 is accepted.
- **A trip by train should name its train home.** With `"open_return":{}`, its fallback can come too
  soon to use.
- **Names are unique, are at most 64 bytes, and can't be corrected.** So a name has room for 21 kana,
  and a second 山田 花子 needs a different one.
- **There are two known bugs.** A place may be unable to leave the map while someone who got on there
  is riding. Setting the clock back just after a road was made slower can give 500s until it catches up.

## What is proved, and what is only tested
`stet prove` runs the proofs, and `stet test --scripts` runs the tests. What's *proved* holds for every
input. What's *checked* is looked at by the running server, which saves nothing that fails. All of it
is about the plan, since the van and the trains are taken to run on time. The numbers are those of the
rules in NOTES.md.

- **Promises and trains (1 to 3).** Every plan is checked for each window, arrival, ride limit and change
  of train, and it's proved that none gets past that check. It's also proved that no route alters more
  than one booking's rides, or rewrites a promise except by swapping a return. Drive times, and the
  minutes that the check allows for boarding and changing, are only tested.
- **Room (4).** Every plan is checked for room at every minute, with the same kind of proof. That a
  finished ride never blocks a change of van is proved of that check, and otherwise only tested.
- **A way home (5).** It's proved that an errand is only booked with a fallback, and keeps a return
  until it's cancelled or that return is given up.
- **Reports (6 and 7).** It's proved that an accepted report doesn't leave the van due before a time
  that it gave ahead, and only puts a return off if that time is after its window opens. That an earlier
  return is expected to get them home sooner is checked on every call.
- **Parties (8).** It's proved that a change of party applies to all of a booking, or changes nothing.
- **The stop list (9 and 10).** Every save checks that the van can drive it, that no fixed stop changes,
  and that nobody is newly kept on board at their own stop. None of that is proved.
- **Privacy (11).** It's proved that only its passenger or a clerk can look up a booking, and every save
  checks that nobody else changes it. That no other reply shows a resident who is riding is only tested.
- **Accounts (12).** Every save checks that nobody gives a role as high as their own. Which admin can
  shut out which is only tested.

It's also proved that a booking has the places, party, limit, and deadline or train that were asked for,
and that a booking's reply and the driver's list show the plan's times.

The proofs assume that the store's tables work. It's only tested that a route reads its request, gives
the proved functions the right caller, clock and map, and sends what they return. Nor is it proved that
a ride is found whenever one fits, or that it's the best one: slow models judge that on random days.
That what's confirmed survives crashes, power cuts and requests made at the same time is only tested too.
