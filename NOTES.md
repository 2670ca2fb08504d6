# Notes

## Open questions
- **What do the two servers really send?** SPEC.md names no API, so the program defines one. It needs each station to number its events, or a gap couldn't be seen, and to send a snapshot of its docks now and then, or a bike that never moves would never appear.
- **Do riders choose among all of a station's bikes?** The program supposes so. In a fleet that mixes electric and plain bikes, the less popular kind would be listed too often.

## Rules that must always hold
1. A bike counts as passed over only when it was available and a rider took another from that station.
2. A gap in the feed adds no evidence.
3. Nothing from before a bike's latest completed repair counts against it.
4. A staff move is never a refusal, a quick return or a sign that a bike is fine.
5. One bad bike never gets a dock blamed, and no bike is picked up for what happened in a dock that's blamed.
6. The warehouse never gets a list that was made from only part of the servers' answers.
