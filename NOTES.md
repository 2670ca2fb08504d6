# Notes

## Open questions
- Should a silent station put a bike in doubt whose last trip is missing or has no end? The owner excepted a bike that staff took away with no trip (rule 2), and the feed says no more of where this one went. So it's treated the same, as it always was, and README.md's third limit names both. Otherwise one silent station would leave every bad bike that's being ridden unconfirmed, along with the docks that it did badly in.

## Rules that must always hold
Every rule on this page covers the unconfirmed bikes and docks too, unless it says otherwise.

1. A bike counts as passed over only when it was available and a rider took another from that station.
2. A gap in the feed adds no evidence. On the confirmed lists, it also keeps none from expiring and lists nothing new, except as README.md's first three limits say. One of those is that a bike that staff took away with no trip may have been ridden at a station that's still silent. The rule doesn't cover the batteries to swap, which go by the latest word on record.
3. Nothing from before a bike's latest completed repair counts against it.
4. A staff move is never a refusal, a quick return or a sign that a bike is fine.
5. One bad bike never gets a dock blamed, and no bike is picked up for what happened in a dock that's blamed. One bike's points are only enough if the workshop then found no fault in it.
6. The warehouse never gets a list that was made from only part of the servers' answers.
7. No bike or dock is both listed and unconfirmed, and what's unconfirmed changes nothing on the confirmed lists.
8. An unconfirmed bike or dock reaches the threshold on recorded refusals and quick returns alone.
9. With a whole feed whose trips have all ended, nothing is unconfirmed, wherever the days begin.
10. No refusal counts against a bike or its dock while that bike was flat, or when the rider took another kind.
11. No bike is both a pickup and a battery to swap.
12. A feed with no kinds or charges is judged as one kind that's never flat, and its text has no Kind column and no batteries.
13. A bike in which no fault was found starts again from no points.
14. If no record has `no_fault` true, every list is just as it would be without that field.

## Other rules
- A refusal or a quick return counts from the moment that the rider took a bike. One at the very moment of a repair is cleared by it.
- A repair that's dated in the future is believed, even if its year is mistyped, with a warning on standard error that only says that the bike can't be listed. It keeps its bike off the batteries to swap too, and its `no_fault` counts already, so it can get a dock listed.
- A finding of no fault covers all of its bike's points since the repair before it, in every dock, even those that rides had cleared from the bike. A later repair doesn't undo it. The bike's other points in a dock are left out as before, if they're the worst.
- If two repairs of a bike are completed at the same moment and only one has `no_fault` true, a fault was found.
- A bike that reaches the threshold in other docks after it was found sound, or may have in a gap, is still left out of a dock altogether.
- Points that a gap may hide are covered by a finding of no fault if they may date from the time that it covers. If a bike stays in its dock through the finding, that goes for all the refusals that may be hidden in that stay. They only ever excuse.
- A `no_fault` that isn't true, false or null fails the run even on a record with no `completed_at`.
- A `charge` may be written as `19.0`, but one with an exponent fails the run. A `kind` on an undocking is ignored, whatever its value, and so is a `kind` or a `charge` on a locking or an unlocking.
- A station's refusals don't count for as long as it lists a bike that's on a trip, or that another station lists. A trip with no end, or a station that then skips a number or falls silent, only contradicts it once.
- If the records show a gap anywhere before a station's first snapshot, all of its departures in that time may hide refusals. A skipped number or a contradiction shows one, and so does a trip whose undocking or docking there is lost. An undocking whose trip is missing doesn't, though it may still hide a quick return.
- Collecting a reserved bike passes over nothing.
- A quick return needs both its trip and its undocking. A gap nearby doesn't drop it as it does a refusal, though the rides that the gap may hide can clear it from the confirmed lists.
- An undocking whose trip is missing, ends before it starts, or is for another bike or station adds no evidence. It counts as a proper ride, since it may have been one.
- A rider's trip with no end passes over the other bikes. It counts as a proper ride, and as a quick return that a gap may hide. Its bike may have gone anywhere.
- An undocking whose charge is below the limit hides no points for a quick return, even if its trip is missing or has no end. But the refusals that a gap or a missing trip may hide are reckoned for every bike at the station, even one that was last reported as locked, flat or of another kind. They only ever excuse.
- For what's unconfirmed, only a departure on record makes points expire, and points that a gap or an unfinished trip may hide excuse nothing. A staff trip with no end is still no ride, and nor is a quick return whose undocking is lost.
- A trip whose undocking is lost begins after the events of its moment, but before its own docking if it has no length. If no order fits the rest of a moment's events, the first station by name goes next. A choice is never taken back, so a bike that staff move twice at one time with no trips could be taken for a gap, or shown with the wrong last station.
- If a trip is sent twice, its last copy is used, unless only an earlier one has an end. Copies of a snapshot whose bikes are in another order are one event. Two different events with the same number, even if only a kind or a charge differs, or a number that goes back, are a gap of any size.
- A lost event is accounted for if a trip began or ended there during the gap, or if a snapshot was due. That supposes that the trips' and the stations' clocks agree.
- A snapshot is due at the slowest pace that the station has kept, and at most hourly. None is due until it has shown that pace 12 times.
- A station that has sent no event for two such periods is in a gap until it sends one, whether or not trips still begin or end there, and however few snapshots it has sent. A place that has sent no event in all of the days isn't. If it has shown no pace, the city's median is used, and if no station has, no silence is seen. Only its own docks and bikes are cleared, and only from the confirmed lists.
- A bike is listed at the station where it was last seen, with `?` for its dock if only a trip says that it's there. A trip's end is ignored for this once the bike has docked. One that has left is listed apart. So is one that's missing from a snapshot after its trip ended there. One that vanishes from its dock with no record can only be unconfirmed, and is shown apart with its last station. It has vanished once a snapshot leaves it out, or any event names another bike in its dock.
- Stations are in order of name, and within one the most points come first. Points are rounded down. The note on `*` is printed once, after the last section.
- A call that's lost or gets 429, 500, 502, 503 or 504 is tried four times in all, for up to 30 seconds each. A `Retry-After` of a minute is waited for with no message, and one of an hour fails the run at once.
- A record that can't be understood, any redirect, a page of over 16 MiB or a cursor that repeats fails the run. So one event of an unknown type, or an undocking whose `trip` is empty, fails every run until it's older than `--days`.
- For the limit of 100 pages, the same items in another order are the same, as are snapshots whose bikes are, and empty pages between two such pages count with them. A page that's only followed by empty ones isn't one of the 100.
