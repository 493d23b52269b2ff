# Reviews

## 2027-01-09, at 9f862e4
Two small bugs were found, and neither is in the change of party.

**Tried on the built server:** odd times, parties, names and bodies, strangers, repeats, parties that
grow at once, restarts, a second server on the same data, data that's cut short or reached through a
link, and data from the first release. With 500 places, 365 days and 14,750 bookings, a booking took
at most 17 ms, and a new map 0.2 s.

**Tried on a copy whose clock could be set:** 1,700 random days of bookings, reports, cancellations and
changes of party, van, hours, depot and roads. A separate checker judged each stop list, and each
answer to a change of party. There was no 500, and no broken promise or lost return but for bug 1.
Both bugs were then seen in the committed code.

Each case starts from README.md's map and day, with bookings made at 07:00. **The errand** is from
山田家 to 診療所, with `arrive_by` 09:30 and `done_by` 15:00. A trip to town also needs 下り 14:20,
which is in at 14:18.

### Bugs
**1. After a new depot, roads are accepted that make a passenger late.** It takes both changes in the
4 minutes before the van's first drive.
- Input: book 山田家 to 診療所 with `arrive_by` 09:30, so the van leaves 役場 at 08:46. At 08:42, change
  the depot to 山田家. Then make the road from 役場 to 山田家 take 20 minutes.
- Right answer: 409 `promise_at_stake` for the roads, as they get without the new depot. The van is
  still at 役場, so she'd be picked up at 09:06 and arrive at 09:35 (NOTES.md's rule 6).
- It did: 200 for both. The driver's list still has 08:46 to 08:56 for that 20-minute drive, and has
  her off the van at 09:25.
- The reverse happens too. At 08:42, just changing the depot to 駅 gets `promise_at_stake`, though the
  van at 役場 would be on time. A test in src/main.tests expects that answer.

**2. A place can't leave the map while someone who got on there is still riding.** The refusal is
harmless, and passes once their drop-off is fixed.
- Input: book 駅 to 山田家 with `arrive_by` 10:00 and `longest_ride_minutes` 60. Someone else books 役場
  to 山田家 with `arrive_by` 10:00. The van leaves 駅 at 09:21. At 09:32, take the road to 駅 off the map.
- Right answer: 200. No drive that's left uses 駅, so every promise can be kept, and NOTES.md lets a
  station that no ride needs leave the map.
- It did: 409 `promise_at_stake`, until 09:43.

### For the owner to decide
These follow the rules as they're written, but could hurt someone.
1. **A broken lift can't be recorded once a wheelchair's pickup is fixed.** With a wheelchair ride from
   山田家 to 診療所 by 09:30, at 08:37 a van with no wheelchair space gets `promise_at_stake`, and
   cancelling gets `too_late`. So until 09:15 the service goes on as if the lift worked.
2. **After a fall during an errand, she has to give up her return to ask for a wheelchair.** On the
   errand at 10:00, `{"wheelchairs":1}` gets `too_late`. A wheelchair ride home by 15:40 gets
   `already_booked`. If she gives up the fallback first, she may then get no ride at all.
3. **An earlier return can bring her home later.** After the errand, someone books 駅 to 診療所 with
   `arrive_by` 15:15. At 14:00 she reports `{"at":"14:55"}`, and `found_earlier` is true. Her expected
   arrival goes from 15:19 to 15:32, and the fallback is released unasked. About 1 in 200 earlier
   returns on the random days did this, one of them by 34 minutes.
4. **After a change to a wheelchair, a booking by train shows times that are too tight for her.** This
   is the open question in NOTES.md. For 上り 10:00 it still shows `arrive_by` 09:55, though the plan
   keeps to 09:50. Reporting her fallback's own train, 下り 14:20, gives `found_later`, and moves its
   `arrive_by` from 15:24 to 15:29. She never said that she'd be late (rule 11).
5. **A companion can be refused because others get on before she gets off, at the same place.** Book
   山田家 to 診療所 by 09:30, and then 5 seats from 診療所 to 駅 by 09:35. The five get on at 09:13, and
   she gets off at 09:15. So `{"seats":2}` gets `no_room`, though they'd never travel together.
6. **A delayed train can't be entered once someone is in town with a return off it.** The change gets
   `promise_at_stake`. NOTES.md has the clerk cancel the ride first, but that's `too_late`. It does
   work to report `{"at":…}` for her first, but neither README.md nor NOTES.md says so.
7. **Closing an empty day and opening it again moves the van.** Done at 12:00 with the depot at 駅, it
   lets a 12:05 pickup at 駅 be promised, 12 minutes from the van. The owner has accepted this before.
