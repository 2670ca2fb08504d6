# Reviews

## 2027-01-08, of 590fc8d
All of this was run through the built program, against servers on the loopback address.

- **The rules.** 8,592 random small cities with whole feeds, mixed fleets, repeats and findings of no fault all matched a separate model of README.md's rules. Each began with a snapshot. Of 34,368 copies with records lost, 4 listed something new, and each of those had the unseen round trip of README.md's first limit.
- **Input.** Odd values of `no_fault`, `kind` and `charge`, time zones, nanoseconds, odd cursors, addresses with a path or a query, bodies cut short, a call that hangs, busy servers, the options' edges and a full disk. No list came from part of an answer, and nothing panicked.
- **Size.** A million trips took 27 s and 1.9 GB. Feeds of 560,000 trips with the trips or the snapshots missing, or everything sent twice, took up to 22 s.

Below, the options are the defaults, and stations send a true snapshot every hour. In "a ride", a rider takes bike a from Quay's dock 1 and brings it back there ten minutes later.

### Bugs
**1. With a whole feed, a busy first hour keeps a broken bike off the pickup list.**
- Input: Quay has a in dock 1, b in dock 2 and 24 other bikes. One of its snapshots falls a minute before the seven days begin. In the next 50 minutes, riders take the 24 others to Mill. Two days later there are 100 rides. Nobody ever moves b, no record is lost, and every trip has ended.
- Right: b is a pickup with 50.0 points. NOTES.md's rule 9 says that nothing is unconfirmed with such a feed, and README.md says that no gap is seen before a station's first event. No other bike was ever in dock 2.
- Seen: `BIKES TO PICK UP: none`, and b is unconfirmed with 50.0 points, under "Records that the feed lacks might clear these". It's a pickup with 23 early departures in place of 24, and with `--days 6` or `--days 8`.
- A real run nearly always begins between two snapshots, so one at rush hour can meet this. The demo's city, with nothing lost and 20 stations of 40 bikes that each see 30 departures an hour, had 4 unconfirmed bikes at `--days 3` and 6 at `--days 2`.

**2. A station whose events have stopped for days gets a sound bike picked up, if its trips keep coming.**
- Input: four days ago, Quay has a in dock 1 and b in dock 2, which is jammed. There are 24 rides. An hour later Quay's events stop for good, but its trips still arrive. Staff then take b away with no trip and put c in dock 2, and there's a ride every 50 minutes until now.
- Right: b isn't listed, and at most is unconfirmed. The whole feed lists dock 2 with 65.5 points, and no bike. By rule 2 a gap lists nothing new, and README.md's exception is only for a silence of up to two snapshot periods.
- Seen: b is a confirmed pickup at Quay's dock 2, with 12.0 points, though it left days ago. No dock is shown and no gap is reported, after some 90 missed snapshots. The only signs are b's "Last seen", and that the choice is known for 24 of 131 departures.
- NOTES.md only calls a station silent if it has "no event and no trip". That line and rule 2 can't both stand.

**3. With a whole feed, a trip of no length can take a bike off the pickup list.**
- Input: b is alone at Quay, and has two quick returns of a minute each. A third one's undocking and docking have the same time, and so does b's next undocking, for a ten-minute ride to Mill. The numbers are in order, and the trips have the docks' times. A feed that rounds its times to the minute could send this.
- Right: b is a pickup at Mill with 12.0 points, since one ride doesn't clear it. By rule 9, nothing is unconfirmed.
- Seen: b is only unconfirmed. It's a pickup if the three times differ. This is rare: rounding a city of 189,000 trips to the minute made nothing unconfirmed.

### For the owner to decide
Each of these follows README.md or NOTES.md, and each was seen.
- **A missed fault hides a broken bike.** Bike b is found sound after 3 quick returns, goes back to the same dock, and has 10 more. The dock is listed with 52.0 points, and b is on no list. Nor does a real repair, a minute after a finding, take the dock off.
- **A second jammed dock takes the first off the list.** After 24 rides b is found sound, which lists dock 2. It's put in dock 3, and there are 24 more. Now b is a pickup again, and neither dock is shown.
- **Another station's gap makes a finding's dock unconfirmed.** In the ticket's case 1, it's enough that Mill skips two numbers once b has been taken away. That's so even if the gap is over four hours before the repair, when nothing that it hides could count against b.
- **A mistyped year is believed.** A finding dated 2072 lists b's dock in place of b. The warning names only the bike.
- **A silent station can get a bike listed.** After 24 rides, staff move b to Mill with no trip, where it has 5 proper rides. If Mill's events and trips have been lost since just before that, b is a confirmed bad bike that isn't at a station. The whole feed lists nothing. NOTES.md clears only a silent station's own bikes, but rule 2 has no such exception.
- **Trips that are closed late hide quick returns.** Five one-minute returns list b with 20.0 points. If each trip's end is three minutes after its docking, they're proper rides and nothing is shown, though the docks have the true times.
- **Two broken bikes in a row get their dock listed,** and the second isn't picked up.
- **`Retry-After` changes the four tries.** With 3600 the run fails after one call. With 60 it waits a minute between tries, and prints nothing meanwhile.
- **Trips with no ends take far more memory.** When none of 560,000 had one, the run took 8 GB.

## 2027-01-08, second review, of cc79931
This one looked where the first didn't, again through the built program. The code is the same, so the three bugs above are still open.

- **Places, batteries and ties.** In 20,000 random small cities with whole feeds, every pickup and battery was in its true dock, and no battery was missed. They had reservations, trips under way and thresholds from 2 to 12, and half had their times rounded to the minute. Moving the trips' clock two seconds either way changed no list.
- **Outages.** Copies of those cities lost single records, hours of one station's events, or hours of several stations' events and trips at once. Where all trips had ended, none listed anything new. Each station kept its first event, and all from its last snapshot on.
- **Calls.** Tokens with one server and with two, redirects, gzip, chunks, closed connections, repeated JSON members and 99 to 101 empty pages. No token went with the other's calls or into a message. I didn't try https.
- **Text.** Names with wide letters, accents, line breaks and terminal escapes print safely, in the warning too.
- **Size.** Larger stations, where the first review tried more trips.

The options, the snapshots and "a ride" are as above. Unless it says otherwise, a case begins four days ago with a in Quay's dock 1, b in dock 2, and 30 rides. That alone makes b a pickup with 15.0 points.

### Bugs
**1. Large stations take far more time and memory than README.md says.**
- Input: a whole week's feed of sound bikes, at stations of one size. Five times a day for each bike, a rider takes one at random and brings it back to its dock ten minutes later.
- Right: README.md gives "about half a minute and 2.5 GB" for a million trips, whatever the stations' size. An eighth as many should take seconds.
- Seen: the table, in which the time is the processor's. Stations of 60 bikes are ordinary, and need twice the memory. It only takes minutes at stations of many hundreds, which few cities have.

| Stations | Bikes at each | Trips | Time | Memory |
|-|-|-|-|-|
| 300 | 12 | 126,000 | 2 s | 0.3 GB |
| 4 | 900 | 126,000 | 193 s | 7.1 GB |
| 1 | 1,000 | 35,000 | 54 s | 2.2 GB |
| 476 | 60 | 999,600 | 41 s | 4.8 GB |

**2. A snapshot that's sent twice, with its bikes in another order, clears its station's confirmed points.**
- Input: one of Quay's snapshots, from five hours ago, is sent again with the same number, time, bikes and docks. One copy lists a and then b, and the other b and then a. Nothing is lost.
- Right: b is a pickup with 15.0 points, as it is if the copies have one order. README.md lets items be repeated, and gives no meaning to the order of a snapshot's bikes. So these aren't NOTES.md's "two different events", and by rule 9 nothing is unconfirmed.
- Seen: there's no pickup, b is unconfirmed, and Quay is counted as a station whose points start again after a gap.

**3. If a bike leaves one station and docks at another at the same time, the lists depend on the stations' names.**
- Input: Quay also has c, with a charge of 5. Ten minutes before the run, and after the last snapshots, riders take b and c to Mill's docks 1 and 2. Each trip's start, undocking, docking and end have one time. A feed that rounds to the minute could send that for two neighbouring stations.
- Right: b is a pickup at Mill's dock 1 with 15.0 points, and c is a battery to swap in dock 2. The feed is whole, and the trips say which way the bikes went. That's also the answer if Mill is renamed Zoo, or the trips take a second.
- Seen: there's no pickup and no battery. Bike b is unconfirmed and not at a station, with Quay as its last.
- If b makes that move days earlier, as a ride or a staff move, it's shown at Mill, but only as unconfirmed with 14.0 points. This is rare, like the first review's bug 3, but here the bike changes station and isn't taken again.

### For the owner to decide
Each of these follows README.md or NOTES.md, or is a feed that they don't provide for, and each was seen.
- **A jammed dock that riders keep trying hides itself.** Suppose that a failed release is sent as a 20-second trip with no undocking. With 60 rides, b is a pickup with 30.0 points. Add such a trip for b before every second ride, and every list is empty. The only sign is that the choice is known for 1 of 90 departures.
- **A van's trip to the workshop misleads.** If a staff trip takes b to "Workshop", which sends no events, b is a pickup there, with `?` for its dock. If it's then found sound and docked at Mill with no trip, Quay's dock 2 is only unconfirmed. It's listed if both of the van's trips are recorded, or neither.
- **A flat bike is picked up as broken if undockings have no charge.** Three quick returns list b with 12.0 points, though every snapshot and docking gives its charge as 3.
- **One second on a station's clock clears its confirmed points.** It's enough that a snapshot is dated a second before the docking whose number it follows. So is a station that starts its numbers again, which some may do every night.
- **A trip that has only just begun clears a bike.** After one proper ride, b is still a pickup. If a rider takes it again just before the run, it's on no list, not even as unconfirmed, though that may be a quick return.
- **A closed station's batteries stay on the list.** A flat bike at a station that has been silent for four days is still to be swapped. Only its time under Reported shows that.
- **One unknown kind of event stops every list.** A single `"type": "heartbeat"`, or an undocking with `"trip": ""`, fails each run until it's older than `--days`. Any redirect fails the run too, even to the same server.
