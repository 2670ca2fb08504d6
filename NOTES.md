# Notes

## Open questions
- **Is it right that an outage clears a station's points?** SPEC.md says that gaps add no evidence, and any bike there could have been ridden, so it does. The cost is high. In made-up cities that lost 8 hours of all events and trips, both lists were empty half a day later. Two thirds of the bikes were back after two days, but most jammed docks weren't found again that week. To believe that a bike in the same dock on both sides never moved would keep many of them, and now and then list a sound one.
- **May a gap hide what would have excused a bike or a dock?** It may in one case. A bike that's in the same dock on both sides is supposed to have had that dock to itself, and to have earned no points elsewhere. If it really left and came back with no record, blame can shift between a bike and a dock, on evidence that's real. Otherwise a bike that nobody moves couldn't be listed until the gap was older than `--days`.
- **Should a gap at either end of `--days` be looked for?** None is seen before a station's first event, or in a silence of under two snapshot periods after its last, so it can put a bike on the list. In three made-up cities of 1,800 bikes, losing the first day newly listed 3 to 5 sound bikes, as `--days 6` would on a whole feed. Losing the last 114 minutes listed at most one more bike. The first could be seen by also reading earlier events. The second needs the feed to say how recent its data is.
- **Should a bad bike that the feed loses track of be shown?** It isn't, since it may have been ridden. That includes one that vanishes from its dock, and one that staff have with no trip while any station in the city loses two events. The alternative is a third list, of bikes that are in doubt.
- **What do the two servers really send?** SPEC.md names no API, so the program defines one. It needs each station to number its events, or a gap couldn't be seen, and to send a snapshot of its docks now and then, or a bike that never moves would never appear.
- **Do riders choose among all of a station's bikes?** The program supposes so. In a fleet that mixes electric and plain bikes, the less popular kind would be listed too often.
- **Should a repair also clear the dock?** It doesn't, since a jammed dock would then send one sound bike after another to the workshop. The cost is that two broken bikes in a row in one dock get the dock listed in place of the second bike. And two bikes that did badly in the same two docks get both docks listed once they're repaired, since they no longer count as bad elsewhere. To let their old points excuse a dock would stop that, but then a repaired bike could be no witness against a jammed one. It would help if the workshop said whether it found a fault.

## Rules that must always hold
1. A bike counts as passed over only when it was available and a rider took another from that station.
2. A gap in the feed adds no evidence. Nor does it keep any from expiring, or put a bike or a dock on a list, except as the second and third questions say.
3. Nothing from before a bike's latest completed repair counts against it.
4. A staff move is never a refusal, a quick return or a sign that a bike is fine.
5. One bad bike never gets a dock blamed, and no bike is picked up for what happened in a dock that's blamed.
6. The warehouse never gets a list that was made from only part of the servers' answers.

## Other rules
- A refusal or a quick return counts from the moment that the rider took a bike. One at the very moment of a repair is cleared by it.
- A repair that's dated in the future is believed, with a warning on standard error.
- A station's refusals don't count for as long as it lists a bike that's on a trip, or that another station lists. A trip with no end, or a station that then skips a number or falls silent, only contradicts it once.
- Collecting a reserved bike passes over nothing.
- A quick return needs both its trip and its undocking. A gap nearby doesn't drop it as it does a refusal, though the rides that the gap may hide can clear it.
- An undocking whose trip is missing, ends before it starts, or is for another bike or station adds no evidence. It counts as a proper ride, since it may have been one.
- A rider's trip with no end passes over the other bikes. It counts as a proper ride, and as a quick return that a gap may hide. Its bike may have gone anywhere.
- If a trip is sent twice, its last copy is used, unless only an earlier one has an end. Two different events with the same number, or a number that goes back, are a gap of any size.
- A lost event is accounted for if a trip began or ended there during the gap, or if a snapshot was due. That supposes that the trips' and the stations' clocks agree.
- A snapshot is due at the slowest pace that the station has kept, and at most hourly. None is due until it has shown that pace 12 times.
- A station that has had no event and no trip for two such periods is in a gap until it's heard from, however few snapshots it has sent. If it has shown no pace, the city's median is used, and if no station has, no silence is seen. Only its own docks and bikes are cleared.
- A bike is listed at the station where it was last seen, with `?` for its dock if only a trip says that it's there. A trip's end is ignored for this once the bike has docked. One that has left is listed apart. So is one that's missing from a snapshot after its trip ended there. One that vanishes from its dock with no record isn't listed.
- Stations are in order of name, and within one the most points come first. Points are rounded down.
- A call that's lost or gets 429, 500, 502, 503 or 504 is tried four times in all, for up to 30 seconds each. A record that can't be understood, a page of over 16 MiB or a cursor that repeats fails the run.
