# Notes

## Open questions
- **What confirms the ride that replaces a fallback?** The service does, by booking it: the earlier
  ride is promised and the fallback is released in one saved change. The passenger has just said
  that they're ready, so they aren't asked a second time.
- **May a passenger give up a fallback without another ride?** Yes, by cancelling the booking, as
  when a neighbour drives them home. The service never releases one by itself.
- **What if the van or a train runs late?** The spec has no reports of delays, so the service takes
  both to run on time, and tells where the van is from the clock.

## Rules that always hold
1. Nobody else's booking moves my pickup out of the window that I was promised, or makes me late.
2. If I booked by a train, I have time to get between the van and that train.
3. I'm never in the van for longer than my longest allowed ride.
4. There's a seat or a wheelchair space for everyone on board, between every pair of stops.
5. I'm never left without a way home: my fallback return is released only once another is confirmed.
6. The driver can really drive the stop list, and a stop that the van has set off for doesn't change.
7. Other residents can't see, change or cancel my rides.
