# Reviews

## 2027-01-09, at 9f862e4
Two small bugs were found, and neither is in the change of party.

**Tried on the built server:** odd times, parties, names and bodies, strangers, repeats, parties that
grow at once, restarts, a second server on the same data, data that's cut short or reached through a
link, and data from the first release. With 500 places, 365 days and 14,750 bookings, a booking took
at most 17 ms, and a new map 0.2 s.

**Tried on a copy whose clock could be set:** 1,700 random days of bookings, reports, cancellations and
changes of party, van, hours, depot and roads. A separate checker judged each stop list, and each
answer to a change of party. There was no 500, and no broken promise or lost return but for bug 1.
Both bugs were then seen in the committed code.

Each case starts from README.md's map and day, with bookings made at 07:00. **The errand** is from
山田家 to 診療所, with `arrive_by` 09:30 and `done_by` 15:00. A trip to town also needs 下り 14:20,
which is in at 14:18.

### Bugs
**1. After a new depot, roads are accepted that make a passenger late.** It takes both changes in the
4 minutes before the van's first drive.
- Input: book 山田家 to 診療所 with `arrive_by` 09:30, so the van leaves 役場 at 08:46. At 08:42, change
  the depot to 山田家. Then make the road from 役場 to 山田家 take 20 minutes.
- Right answer: 409 `promise_at_stake` for the roads, as they get without the new depot. The van is
  still at 役場, so she'd be picked up at 09:06 and arrive at 09:35 (NOTES.md's rule 6).
- It did: 200 for both. The driver's list still has 08:46 to 08:56 for that 20-minute drive, and has
  her off the van at 09:25.
- The reverse happens too. At 08:42, just changing the depot to 駅 gets `promise_at_stake`, though the
  van at 役場 would be on time. A test in src/main.tests expects that answer.

**2. A place can't leave the map while someone who got on there is still riding.** The refusal is
harmless, and passes once their drop-off is fixed.
- Input: book 駅 to 山田家 with `arrive_by` 10:00 and `longest_ride_minutes` 60. Someone else books 役場
  to 山田家 with `arrive_by` 10:00. The van leaves 駅 at 09:21. At 09:32, take the road to 駅 off the map.
- Right answer: 200. No drive that's left uses 駅, so every promise can be kept, and NOTES.md lets a
  station that no ride needs leave the map.
- It did: 409 `promise_at_stake`, until 09:43.

### For the owner to decide
These follow the rules as they're written, but could hurt someone.
1. **A broken lift can't be recorded once a wheelchair's pickup is fixed.** With a wheelchair ride from
   山田家 to 診療所 by 09:30, at 08:37 a van with no wheelchair space gets `promise_at_stake`, and
   cancelling gets `too_late`. So until 09:15 the service goes on as if the lift worked.
2. **After a fall during an errand, she has to give up her return to ask for a wheelchair.** On the
   errand at 10:00, `{"wheelchairs":1}` gets `too_late`. A wheelchair ride home by 15:40 gets
   `already_booked`. If she gives up the fallback first, she may then get no ride at all.
3. **An earlier return can bring her home later.** After the errand, someone books 駅 to 診療所 with
   `arrive_by` 15:15. At 14:00 she reports `{"at":"14:55"}`, and `found_earlier` is true. Her expected
   arrival goes from 15:19 to 15:32, and the fallback is released unasked. About 1 in 200 earlier
   returns on the random days did this, one of them by 34 minutes.
4. **After a change to a wheelchair, a booking by train shows times that are too tight for her.** This
   is the open question in NOTES.md. For 上り 10:00 it still shows `arrive_by` 09:55, though the plan
   keeps to 09:50. Reporting her fallback's own train, 下り 14:20, gives `found_later`, and moves its
   `arrive_by` from 15:24 to 15:29. She never said that she'd be late (rule 11).
5. **A companion can be refused because others get on before she gets off, at the same place.** Book
   山田家 to 診療所 by 09:30, and then 5 seats from 診療所 to 駅 by 09:35. The five get on at 09:13, and
   she gets off at 09:15. So `{"seats":2}` gets `no_room`, though they'd never travel together.
6. **A delayed train can't be entered once someone is in town with a return off it.** The change gets
   `promise_at_stake`. NOTES.md has the clerk cancel the ride first, but that's `too_late`. It does
   work to report `{"at":…}` for her first, but neither README.md nor NOTES.md says so.
7. **Closing an empty day and opening it again moves the van.** Done at 12:00 with the depot at 駅, it
   lets a 12:05 pickup at 駅 be promised, 12 minutes from the van. The owner has accepted this before.

## 2027-01-09, at ba692ec
This review looked where the one above didn't, at the same code. It found one bug that passengers would
meet often, and one tiny one. Neither breaks a promise or loses data.

**Tried on the built server:** whether the order of the stops makes sense, on 300 random days. One
passenger's rides in either order, trains at the edges of the day, and refusals on a day that's booked
solid (5 ms at most). Names, passwords, resets, closed accounts and a second admin. Idempotency keys
between callers and over a crash. Data from 9fc084c and a9ded70, and going back to those. Files that
can't grow (507, and nothing lost). 15 kills during 1,584 errands from 8 callers who retried by key,
with none lost or doubled.

**Tried in scenario tests, with the program unchanged:** midnight, a missed return, and a clock that's
set back or is a year fast.

Each case starts from README.md's map and day, with bookings made ahead.

### Bugs
**1. A passenger is taken to her stop, kept on board, and driven away again, though that saves no
driving.** It stays within her promise, and no written rule forbids it, but no owner would want it.
- Input: Ann books 駅 to 診療所 off 上り 10:00. Then Bo books 診療所 to 駅 with `arrive_by` 10:40.
- Right answer: Ann gets off at 診療所 at 10:12, and Bo gets on at 10:14. That's the same 38 minutes of
  driving, and it's the plan that they get if Bo books first.
- It did: the van stops at 診療所 at 10:14, for Bo alone. It takes Ann back to 駅 with him, and then to
  診療所 again. Her expected arrival goes from 10:14 to 10:34.
- A generous limit makes it far worse. Give Ann `longest_ride_minutes` 180, and Bo `arrive_by` 13:00.
  She gets on at 10:03, **sits in the parked van until 12:27**, and makes the same round trip. She
  arrives at 12:54 instead of 10:14, and Bo gains nothing by it.
- On 67 of 300 random days, each with 12 requests and the usual limits, the van stopped at someone's
  destination and left with them still on board. Those weren't each checked for a better order.

**2. Setting the clock back can make bookings and cancellations get 500.** It takes a step of over a
minute, soon after a road was made slower, and it passes once the clock has caught up.
- Input: book 山田家 to 診療所 with `arrive_by` 09:30 and `done_by` 15:00, so the van leaves 山田家 at 08:58.
  Bo books 診療所 to 駅 by 13:00. At 08:58, make the road from 役場 to 山田家 take 12 minutes, which gets
  200. Set the clock back to 08:56. Bo books 診療所 to 駅 by 17:00, and then cancels his first ride.
- Right answer: 201 and 204, since neither touches the drive that's under way.
- It did: 500 for both, and the cancellation panics with "leaving out stops delays nobody".

### For the owner to decide
1. **Being 5 minutes late can leave her with no way home, even inside her window.** An errand from
   山田家 to 診療所 with `done_by` 17:00 has a fallback from 17:00 to 17:15, and nobody else rides that day.
   At 16:56, `{"at":"17:05"}` gets `too_late`, and so does giving up the return. The list has the van
   leave at 17:02. A new ride home is refused at any `arrive_by`: the missed ride counts as hers until
   17:17, and by then the van is at 山田家, too far away to fetch her within its hours.
2. **A ride that leads into another is refused if it's booked second.** Book 診療所 to 駅 for 上り 10:00,
   whose window opens at 09:29. Then 山田家 to 診療所 by 09:30 gets `already_booked` on an otherwise empty
   van, though by 09:29 is accepted. Nothing tells her to ask for an earlier time.
3. **A passenger can be booked twice off one train.** Someone books 6 seats from 駅 to 診療所 off
   上り 10:00, so Ann's same ride is from 10:21. They cancel, and Ann's request is sent again, as when she
   telephones too. It gets 201, from 10:03. The van takes her to 診療所, and then goes back to 駅 for her.
4. **A trip to town can get a fallback that she could never use.** With 上り 17:30 at 駅, someone books a
   wheelchair from 山田家 for it. Ann books a wheelchair from 診療所 for it, with `"open_return":{}`. Her
   fallback from 駅 is from 17:30 to 17:38, as her train leaves. On an empty van, even a seat gets
   `no_fallback`.
5. **An admin's account can never be closed, or its password reset.** Starting with a new `ADMIN_NAME`
   adds a second admin, but they get `outranked` for both. So an admin who has left, or whose password
   was stolen and changed, keeps every right for good.
6. **Some villagers can't have an account in their own name.** A second 山田 花子 gets `taken`. A name of
   over 64 bytes, which is 21 kana, gets `bad_name` with no reason. No route corrects a name.
