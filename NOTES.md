# Notes

Every rule on this page covers the unconfirmed bikes and docks too, unless it says otherwise.

## Rules that must always hold
1. A bike counts as passed over only when it was available and not flat, and a rider took another of its kind from that station. No other refusal counts against the bike or its dock.
2. A gap in the feed adds no evidence. On the confirmed lists of bikes and docks, it also keeps none from expiring and lists nothing new, with these exceptions:
   - A bike left its dock and came back to it, with no record of either.
   - The gap can't be seen. It's before a station's first event, or it's a silence after its last that has lasted no more than two snapshot periods, or that comes before any station has shown a pace of snapshots.
   - A bike went to a station that's still silent, and no trip says so. Staff took it away with no trip, or its last trip is missing or has no end.
3. Nothing from before a bike's latest completed repair counts against it, whether or not the repair found a fault.
4. A staff move is never a refusal, a quick return or a sign that a bike is fine.
5. One bike's points never get a dock blamed, unless the workshop then found no fault in that bike. No bike is picked up for what happened in a dock that's blamed.
6. The warehouse never gets a list that was made from only part of the servers' answers.
7. An unconfirmed bike or dock reaches the threshold on recorded refusals and quick returns alone. It isn't also listed, and it changes nothing on the confirmed lists.
8. With a whole feed whose trips have all ended, nothing is unconfirmed, wherever the days begin.
9. No bike is both a pickup and a battery to swap.

## Other rules

### Evidence
- A refusal or a quick return counts from the moment that the rider took a bike. One at the very moment of a repair is cleared by it.
- Collecting a reserved bike passes over nothing.
- A quick return needs both its trip and its undocking. A gap nearby doesn't drop it as it does a refusal, though the rides that the gap may hide can clear it from the confirmed lists.
- An undocking adds no evidence if its trip is missing. A trip that ends before it starts, or is for another bike or station, counts as missing.
- A rider's trip with no end passes over the other bikes, and counts as a quick return that a gap may hide. Its bike may have gone anywhere.
- A staff trip with no end is no proper ride, and nor is a quick return whose undocking is lost.

### Repairs
- A repair that's dated in the future is believed, even if its year is mistyped, with a warning on standard error that only says that the bike can't be listed. It keeps its bike off the batteries to swap too, and its `no_fault` counts already, so it can get a dock listed.
- A finding of no fault spares its bike's points in every dock, even those that rides had cleared from the bike, and a later repair doesn't undo it. If two repairs of a bike are completed at the same moment and only one has `no_fault` true, a fault was found.
- Points that a gap may hide are spared if they may date from the time that a finding covers. If a bike stays in its dock through the finding, that goes for all the refusals that may be hidden in that stay.

### Gaps
- Two different events with the same number, even if only a kind or a charge differs, or a number that goes back, are a gap of any size.
- A lost event is accounted for if a trip began or ended there during the gap, or if a snapshot was due. That supposes that the trips' and the stations' clocks agree.
- A station's snapshot period is the slowest pace that it has kept, and at least an hour. No snapshot is due until it has shown a pace 12 times.
- A station can be silent however few snapshots it has sent. If it has shown no pace, the city's median period is used. A place that has sent no event in all of the days isn't silent.
- A station's refusals don't count for as long as it lists a bike that's on a trip, or that another station lists. A trip with no end, or a station that then skips a number or falls silent, only contradicts it once.
- If the records show a gap anywhere before a station's first snapshot, all of its departures in that time may hide refusals. A skipped number or a contradiction shows one, and so does a trip whose undocking or docking there is lost. An undocking whose trip is missing doesn't, though it may still hide a quick return.
- An undocking whose charge is below the limit hides no points for a quick return, even if its trip is missing or has no end. But the refusals that a gap or a missing trip may hide are reckoned for every bike at the station, even one that was last reported as locked, flat or of another kind.

### Repeats and ties
- If a trip is sent twice, its last copy is used for the evidence, unless only an earlier one has an end. But every copy is read to place its bike. So if two copies have different ends and no dock reports the bike, it can be shown at the earlier copy's station.
- A trip whose undocking is lost begins after the events of its moment, but before its own docking if it has no length. If no order fits the rest of a moment's events, the first station by name goes next. A choice is never taken back, so a bike that staff move twice at one time with no trips could be taken for a gap, or shown with the wrong last station.

### The lists
- A bike is shown at the station where it was last seen. A trip's end is ignored for this once the bike has docked.
- A bike has vanished from its dock once a snapshot leaves it out, or any event names another bike in that dock. A trip that begins as it's last seen there, or later, explains that. It has then only vanished if a snapshot with a later time leaves it out of the station where it's shown, or another bike docks at a later time in the dock where it's shown.
- Stations are in order of name, and within one the most points come first. Points are rounded down. The note on `*` is printed once, after the last section.

### The servers
- A call that's lost or gets 429, 500, 502, 503 or 504 is tried four times in all, for up to 30 seconds each. A `Retry-After` of a minute is waited for with no message, and one of an hour fails the run at once.
- A record that can't be understood, any redirect, a page of over 16 MiB or a cursor that repeats fails the run. So one event of an unknown type, or an undocking whose `trip` is empty, fails every run until it's older than `--days`.
- A `no_fault` that isn't true, false or null fails the run even on a record with no `completed_at`.
- A `charge` may be written as `19.0`, but one with an exponent fails the run. A `kind` on an undocking is ignored, whatever its value, and so is a `kind` or a `charge` on a locking or an unlocking.
- For the limit of 100 pages, the same items in another order are the same, as are snapshots whose bikes are, and empty pages between two such pages count with them. A page that's only followed by empty ones isn't one of the 100.
