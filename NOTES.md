# Notes

## Open questions
None.

## Rules that always hold
1. Nobody else's booking, report or change of party alters what I was promised, moves my pickup out of
   its window, or makes me late.
2. If I booked by a train, I have time to get between the van and that train.
3. I'm never in the van for longer than my longest allowed ride.
4. At every minute, everyone on board has a seat or a wheelchair space in the van that's running then.
   So a ride that's over never stands in the way of a change of van.
5. I'm never left without a way home: my return is released only once another is confirmed, or I give
   it up.
6. Once my report is accepted, the van never comes for me before the time that I gave, unless I
   report again.
7. My return only moves later when I, or a clerk for me, say that I'll be late. It only moves earlier
   if that's expected to get me home sooner.
8. A change of party applies to all of my booking, or changes nothing.
9. The driver can really drive the stop list, and a stop that the van has set off for doesn't change.
10. I'm never driven away from my own stop.
11. Other residents can't see, change or cancel my rides. They may learn that the van is busy, from
    their own times or a refusal, but never who is riding.
12. Nobody can open an account as powerful as their own, and no admin can shut out, or take over, one
    who was added later.

## Other rules
These are the ones that neither SPEC.md nor README.md gives.

### Rides
- A pickup window is at most 15 minutes long. It's near the ideal time if there's room. An outbound
  ride's is at most an hour before that, or an hour after it when meeting a train.
- Getting on or off takes 2 minutes, or 5 with a wheelchair. Changing between the van and a train
  takes 5, or 10 with a wheelchair. A wheelchair space can't be used as a seat.
- Unless the passenger sets a limit, a ride may take 20 minutes more than a direct one.
- A passenger can have at most 8 bookings in a day, and they needn't join up. Until its drop-off, a ride
  takes up their time from its window's start to its promised arrival. An outbound ride isn't moved
  past another of their rides, but a return may go before, between or after them.
- A repeat by train gets `already_booked` before any other 409 about its ride, even `too_late`. A ride
  for a train and a ride off it aren't repeats of each other.

### The route
- Planned stops keep their order, and an errand's outbound ride is placed before its return. So a ride
  can be refused that a reshuffle would fit.
- Of the ways that a new ride fits its window, it gets the one with the fewest long waits, and then
  the least driving. A long wait is over 20 minutes between finishing a stop and setting off for the
  next, with someone on board. Each way is timed as early as it can be. So a long wait can remain, if
  every way has one or if a cancellation leaves one.
- Once the van stops at someone's destination, they get off before anyone gets on, and a new ride only
  fits where that holds. Stops that an older release saved may break this or rule 10, and block no
  request by that. A new ride may use a call that already leaves someone on board, but can't add another.
- The clock says where the van is. It waits at each stop, including its last, until the list says to set
  off. A drive that has begun keeps its times, even if the map then says that its road is slower.

### Errands and reports
- An errand returns to where it began, on the same day, with the same party and limit. With no
  `done_by` or train, its fallback leaves at least 30 minutes for the errand. If no return fits, the
  outbound ride isn't booked either.
- An errand gets `done_before_arrival` if `done_by` is before its promised arrival, or if its train home
  is the one that they catch, or is in before that has left. The outbound ride's own refusal comes first.
- An errand off a train is promised to arrive no later than the usual ride limit would give, however
  generous the passenger's own, and no later than `done_by`. Its window ends in time for a direct ride
  to make that arrival. Their own limit still holds, and is the one shown. It gets
  `done_before_arrival` only if even a direct ride, straight off the train, would end after `done_by`.
- A return's window opens at most 15 minutes after the first pickup that would fit. A fallback with
  no `done_by` has the last such pickup in its window.
- A passenger can report from their drop-off until their return's pickup. A new return is confirmed
  without asking them again. If none is found they may ask again, and the service doesn't keep looking.
- A report may name any train at that station, even one that's already in, or that's in before the one
  they were to catch. A report that moves nothing holds no train. Its 400 for its train, or for giving
  both fields, comes after a 404 and before any 409.
- An earlier return's window closes before the old one opens, and its promised arrival is no later.
- A return may move again and again. Once it has moved either way, it only moves earlier to gain more
  than 15 minutes. Moving later needs no gain.

### Parties
- Sending the party that a booking has changes nothing, and is `too_late` when any other would be. A
  body that isn't a party gets its 400 before any 404 or 409.
- After a change to a wheelchair, the plan and the driver's list allow 10 minutes to change trains, but
  the booking may still show a window or an `arrive_by` that's 5 minutes from the train. If she then
  reports her fallback's own train, she gets a `later_return` from her new ready time.

### Days, vans and roads
- A day can be opened up to 366 days ahead, and can't be closed while it has rides. It can't be changed
  once it's past, and a change is `too_late` once the van's drive back to the depot is fixed.
- A change to the map or to a day is refused if a promise couldn't be kept, or if it alters a train
  that someone has booked by. The clerk cancels those rides first, and books them again. It's also
  refused if the van, which hasn't yet set off for a fixed stop, could then no longer be there on time.
  Until the day's hours end, it can't move the drive to the depot with under 5 minutes' notice.
- A new depot is `too_late` from the minute that the day's saved hours start until the van sets off for
  its first stop. A clerk who moves it in two steps, by first putting the start later or by closing an
  empty day and opening it again, is taken at their word.
- A change of van applies from the minute that it's saved, and a day may have several. It's refused as
  `promise_at_stake` only if someone would then have no room, counting those who are on board or
  still getting off, and every held return.
- A station that no ride needs may leave the map. Its trains stay listed, and can't be booked. A
  change to that day has to leave them out, except for one that a ride was booked by.
- A day whose hours have ended has no say in the map, and its stops stay as they were. The drive to
  the depot on its list isn't saved, so it follows the present map, and is left out if it can't.
- Roads take 1 to 120 minutes, the same each way, and connect every place. A map has at most 500
  places and 2,000 roads, and a van at most 50 seats and 50 wheelchair spaces.

### Accounts
- Past days' rides are kept. Once an account is closed, its stops have no `name` on the driver's list.
- Admins in data that an earlier release saved are equals, so neither can shut out the other.
- When an account is opened, even an admin's at startup, and when someone signs in, each full-width
  space in the name is read as a plain one, and variation selectors are left out. The result is the
  name that's checked, kept and shown.
