# Notes

## Open questions
None.

## Rules that always hold
1. Nobody else's booking moves my pickup out of the window that I was promised, or makes me late.
2. If I booked by a train, I have time to get between the van and that train.
3. I'm never in the van for longer than my longest allowed ride.
4. At every minute, everyone on board has a seat or a wheelchair space in the van that's running then.
5. I'm never left without a way home: my fallback return is released only once another is confirmed,
   or I give it up.
6. The driver can really drive the stop list, and a stop that the van has set off for doesn't change.
7. Other residents can't see, change or cancel my rides.
8. A ride that's over never stands in the way of a change of van.
9. Nobody can open an account as powerful as their own.
10. Once my report is accepted, the van never comes for me before the time that I gave, unless I
    report again.
11. My return only moves later when I, or a clerk for me, say that I'll be late.
12. A report never leaves me without a return, or breaks anyone else's promise.
13. A change of party applies to all of my booking, or changes nothing.
14. Someone else's change of party never alters what I was promised.
15. I'm never driven away from my own stop.
16. No admin can shut out, or take over, one who was added later.
17. An earlier return is only confirmed if it's expected to get me home sooner.

## Other rules
- A pickup window is at most 15 minutes long. It's near the ideal time if there's room. An outbound
  ride's is at most an hour before that, or an hour after it when meeting a train.
- Getting on or off takes 2 minutes, or 5 with a wheelchair. Changing between the van and a train
  takes 5, or 10 with a wheelchair. A wheelchair space can't be used as a seat.
- Unless the passenger sets a limit, a ride may take 20 minutes more than a direct one.
- Planned stops keep their order, and an errand's outbound ride is placed before its return. So a ride
  can be refused that a reshuffle would fit.
- Of the ways that a new ride fits its window, it gets the one with the fewest long waits, and then
  the least driving. A long wait is over 20 minutes between finishing a stop and setting off for the
  next, with someone on board. Each way is timed as early as it can be. So a long wait can remain, if
  every way has one or if a cancellation leaves one.
- Once the van stops at someone's destination, they get off before anyone gets on, and before it
  leaves. A new ride or return only fits where that holds, and is otherwise refused as usual.
- Stops that an older release saved keep their order, and block no request by breaking that rule. A
  new ride may use a call at which the van already leaves someone on board, but can't add another.
- The van and the trains are taken to run on time, so the clock says where the van is. A drive that
  has begun keeps its times, even if the map then says that its road is slower.
- A stop is fixed once the clock shows less than 5 minutes until the van sets off for it. A ride
  whose pickup is fixed can't be cancelled.
- The van waits at each stop, including its last, until the list says to set off.
- An errand returns to where it began, on the same day. With no `done_by` or train, its fallback
  leaves at least 30 minutes for the errand. If no return fits, the outbound ride isn't booked either.
- A train's ready time is its arrival plus the party's time to change. Naming the last train that they
  might come back on works as a `done_by` of that time. It's also `done_before_arrival` if that train
  is the one that they catch, or is in before that has left, unless the outbound ride is itself refused.
- An errand off a train is promised to arrive no later than the usual ride limit would give, however
  generous the passenger's own, and no later than `done_by`. Its window ends in time for a direct ride
  to make that arrival. Their own limit still holds, and is the one shown. It gets
  `done_before_arrival` only if even a direct ride, straight off the train, would end after `done_by`.
- A return's window opens at most 15 minutes after the first pickup that would fit. A fallback with
  no `done_by` has the last such pickup in its window.
- A passenger can report from their drop-off until their return's pickup. If nothing is found they
  may ask again, and the service doesn't keep looking by itself. A report's 400 for its train, or for
  giving both fields, comes after a 404 and before any 409.
- A report's ready time that's still ahead moves nothing if the pickup is fixed, and is `too_late` if
  that pickup is before it. If the window opens at or after it, an earlier return is looked for from
  that time on. Otherwise they get the return that a fallback with that `done_by` would, or `no_room`.
- A return may move again and again. Once it has moved either way, it only moves earlier to gain more
  than 15 minutes. Moving later needs no gain.
- A new return shows the train that its report named, even one whose ready time has come, or else none.
  A report may name any train at that station, even one that's in before the one they were to catch.
- The service's booking confirms a new return: it's promised and the old one is released in one saved
  change, and the passenger isn't asked again.
- A passenger may give up a fallback without another ride. The service never gives one up for them.
- A booking's party can change until its outbound pickup is fixed. After that it's `too_late`, even for
  the party that it has. Until then, sending that party changes nothing. A body that isn't a party gets
  its 400 before any 404 or 409.
- A change of party keeps the booking's windows, promised arrivals, ride limit and trains, and the
  order of all the stops. It's `no_room` if the new party doesn't fit like that, with its own time to
  get on and off and to change trains.
- A booking by train doesn't show tighter times once its party has a wheelchair, since a promise is
  never rewritten. The plan and the driver's list allow the 10 minutes to change, but the booking may
  still show a window that opens, or an `arrive_by` that falls, 5 minutes from the train. If she then
  reports her fallback's own train, she gets a `later_return` from her new ready time.
- A passenger can't have two rides at once, or more than 8 bookings in a day. Until its drop-off, a
  ride takes up the time from its window's start to its promised arrival. Their bookings needn't
  join up. An outbound ride isn't moved past another of their rides, but a return may go before,
  between or after them.
- A repeat by train gets `already_booked` before any other 409 about its ride, even `too_late`. A ride
  for a train and a ride off it aren't repeats of each other.
- A change to the map or to a day is refused if a promise couldn't be kept, or if it alters a train
  that someone has booked by. The clerk cancels those rides first, and books them again. It's also
  refused if the van, which hasn't yet set off for a fixed stop, could then no longer be there on time.
  Until the day's hours end, it can't move the drive to the depot with under 5 minutes' notice.
- A train that a return shows counts as booked by, until that return is swapped or given up. A report
  that moves nothing holds no train.
- The limit on a new depot goes by the saved day. A clerk who moves the depot in two steps, by first
  putting the start later or by closing an empty day and opening it again, is taken at their word.
- A van that has finished for the day can't be changed: it's `too_late` once its drive to the depot
  is fixed.
- A change of van applies from the minute that it's saved, and a day may have several. It's refused as
  `promise_at_stake` only if someone would then have no room, counting those who are on board or
  still getting off, and every held return. Finished stops and their loads stay on the list.
- A station that no ride needs may leave the map. Its trains stay listed, and can't be booked. A
  change to that day has to leave them out, except for one that a ride was booked by.
- A day whose hours have ended has no say in the map, and its stops stay as they were. The drive to
  the depot on its list isn't saved, so it follows the present map, and is left out if it can't.
- A day can be opened up to 366 days ahead. It can't be changed once it's past or the van has left
  its last stop for the depot, or closed while it has rides.
- Nobody signs up by themselves. An account can't be closed while it has rides today or later.
- Admins in data that an earlier release saved stay equals, so neither can shut out the other.
- When an account is opened, even an admin's at startup, and when someone signs in, each full-width
  space in the name is read as a plain one, and variation selectors are left out. The result is the
  name that's checked, kept and shown. Passwords are left as typed.
- A resident may learn that the van is busy, from their own times or a refusal, but never who is riding.
- Everyone who is signed in sees all the places' names. Past days' rides are kept.
- Roads take 1 to 120 minutes, the same each way, and connect every place. A map has at most 500
  places and 2,000 roads, and a van at most 50 seats and 50 wheelchair spaces.
