# Bikes Nobody Will Ride

Many broken city bikes are never reported, because riders simply take the next one. This command finds them. It reads the dock events and trips in the operator's feed, and the workshop's repairs, and looks for bikes that riders keep passing over or bringing straight back. It then tells the repair warehouse which bikes to pick up, which docks seem to be at fault, and which batteries to swap.

## Try it
These commands build the program, and run it against a made-up city of electric and plain bikes. They need Stet and Python 3.

    stet build
    python3 demo/city.py tmp/main

The second prints this. The batteries and the last line are cut short here.

    Evidence from 2027-01-01 16:06 to 2027-01-08 16:06. Times are in UTC.
    The rider's choice of bikes is known for 8,155 of 8,401 departures.

    BIKES TO PICK UP: 5
    Station     Dock  Bike   Kind      Points  Last seen         Why
    Station 12  23    B0188  electric    42.5  2027-01-08 15:05  153 refusals, 1 quick return since 2027-01-03
    Station 14  2     B0109  electric    21.9  2027-01-08 15:28  10 refusals, 5 quick returns since 2027-01-08
    Station 15  24    B0093  plain       59.7  2027-01-08 15:05  117 refusals, 11 quick returns since 2027-01-04
    Station 19  14    B0057  electric    56.5  2027-01-08 15:05  167 refusals, 3 quick returns since 2027-01-03
    Station 19  5     B0099  plain       26.5  2027-01-08 15:05  170 refusals since 2027-01-01 *

    BAD BIKES THAT AREN'T AT A STATION NOW: 1
    Last station  Bike   Kind      Points  Last seen         Why
    Station 10    B0178  electric    40.3  2027-01-08 15:10  29 refusals, 8 quick returns since 2027-01-07

    DOCKS TO CHECK: 2
    Station     Dock  Points  Bikes         Why
    Station 03  4       39.7  B0043, B0063  203 refusals since 2027-01-01
    Station 08  2       50.2  B0028, B0130  229 refusals since 2027-01-01

    BATTERIES TO SWAP: 24
    Station     Dock  Bike   Charge  Reported
    Station 01  14    B0175     11%  2027-01-08 15:05
    Station 01  10    B0007     16%  2027-01-08 15:05
    …

    * All of this happened in one dock. If the bike seems fine, try that dock.

    Really broken: B0057 (flat tire), B0093 (slipping gears), B0099 (flat tire), B0109 (slipping gears), B0178 (slipping gears), B0188 (flat tire)
    Really jammed: Station 03 dock 4, Station 08 dock 2
    Really flat: B0003, B0007, B0009, …

The city's week always ends a minute before you run it, so every date and time varies with the clock. The bikes, docks, points and counts stay the same. The last three lines aren't part of the report. They come from the demo, which says what it really did to the city.

## Reading the report
A bike or a dock is judged by its **points**, and a point stands for one ride that a bike should have had. There are two ways to earn them.
- A **refusal** is a rider taking another bike while this one was available. Among n bikes it's worth 1/n of a point, so points mean the same at a busy station and a quiet one.
- A **quick return** is a rider bringing the bike back to the same station within three minutes. It's worth 4 points.

Repairs and **proper rides**, which are riders' trips that aren't quick returns, clear points again. A bike or a dock is **listed** once it's to blame for 12 points. Options can change that threshold, and the three minutes.

The report's first line gives the time that it covers. The second says for how many departures the feed shows which bikes the rider had to choose from, since only those can give refusals. If that share is low, short lists don't mean a healthy fleet. A third line appears if gaps in the feed have made some stations' points start again.

| Section | What it holds |
|-|-|
| `BIKES TO PICK UP` | These listed bikes are at a station now. The dock is `?` if only a trip says that the bike is there. |
| `BAD BIKES THAT AREN'T AT A STATION NOW` | These listed bikes have left their last station, or its snapshots leave them out though a trip ended there. The van can't fetch them yet. |
| `DOCKS TO CHECK` | These docks are listed. Each is shown with the bikes that did badly in it. |
| `BATTERIES TO SWAP` | These bikes are in a dock, and their charge is low. |
| `UNCONFIRMED BIKES`, `UNCONFIRMED BIKES THAT AREN'T AT A STATION NOW` and `UNCONFIRMED DOCKS` | The records alone would list these, but records that the feed lacks might clear them. They have the same columns as the first three sections, which are the **confirmed** lists. |

`BIKES TO PICK UP` and `DOCKS TO CHECK` are always printed, and the others only if they aren't empty. A section of bikes only has a Kind column if one of its bikes has a kind. It shows each bike's present kind, or `-`.

## Running it for a real city
Set `FEED_URL` and `WORKSHOP_URL`, and run `tmp/main`. The two servers have to answer as [What the servers send](#what-the-servers-send) says. If one needs a bearer token, set `FEED_TOKEN` or `WORKSHOP_TOKEN`. A token is only sent over https, or to the same machine.

| Option | Default | Meaning |
|-|-|-|
| `--days N` | 7 | How far to look back |
| `--threshold N` | 12 | The points at which a bike or a dock is listed |
| `--quick-return TIME` | 3m | The longest trip back to its own station that's a quick return |
| `--low-charge N` | 20 | The charge, from 0 to 100, below which a bike is flat |
| `--json` | | Print the lists as JSON |

The command exits with 1 if a server can't be read, and then prints no list. It exits with 2 for a bad option or setting, and with 3 if the output can't be written.

src/golden/report.json shows the form of the JSON. Every member is always there, and a bike's `dock` or `kind` is null if it isn't known. `batteries` is one list in the printed order, whose items have `station`, `dock`, `bike`, `charge` (a number) and `reported`. `unconfirmed` has its own `pickups`, `away` and `docks`, in the same forms.

## How it decides

### Points
- **A bike's kind and charge** are those of its latest snapshot or docking, even if that gives none. Locking and unlocking change neither, and a change in either is no contradiction and no gap. Kinds are compared exactly, and bikes with no kind are one kind together.
- **A bike is flat** while its charge is below `--low-charge`. One with no charge isn't.
- **A rider passes over** the available bikes that aren't flat and are of the kind that they took.
- **A refusal** is worth 1/n of a point, where n counts those bikes and the one taken, even if that one is flat.
- **A quick return** is worth 4 points, against the bike and the dock that it was taken from. It's worth none if the charge on its own undocking is below the limit. It's then still no proper ride, and still passes over other bikes.
- **Points expire.** A bike's count only since its latest repair and its second-last proper ride. A dock's count since its third-last proper ride. A ride counts on any charge, and neither going flat nor being charged clears points.
- **Events with one time** keep each station's own order. A bike leaves one dock before it comes to the next and follows its trips, so a trip of no length is like any other. Where that allows more than one order, the stations take turns by name, and each goes as far as it can.

### The bike or the dock
- **A dock is listed** if it reaches the threshold even without its worst bike, and without any bike that reaches it in other docks.
- **If the workshop finds no fault in a bike,** the trouble that brought it in was the dock's. So the points that it earned there since its previous repair are **spared**: they aren't left out as the worst bike's, and can be enough on their own. The worst of the dock's other bikes is still left out, and this one counts among those for any other points. If it has since reached the threshold in other docks, or may have in a gap, even its spared points are left out. The dock's points expire as usual, and the bike starts again from none, as after any repair.
- **A bike is listed** if it reaches the threshold outside the listed docks. One bike in one dock can't be told from a jammed dock, so it's listed with a `*`.

### Gaps in the feed
- **A station has a gap** if it skips an event's number, or contradicts itself, another station or a trip. None of its refusals count from the snapshot before that to the snapshot after.
- **A station is silent** once it has sent no event for two of its snapshot periods. It's then in a gap until it sends one, even if trips still begin or end there.
- **The time before a station's first snapshot** is no gap, unless the records show one there. Its departures pass over nothing and hide no refusals, but still count as proper rides and quick returns.
- **A ride that a gap may hide counts as a ride.** A bike's points start again when the feed loses track of it. A whole station's do when it loses two events between snapshots, or one since its last, that trips and snapshots don't account for. The report says at how many stations that happened.
- **Points that a gap may hide can excuse, but never accuse.** A bike isn't listed for what happened in a dock that a whole feed might have listed, nor a dock for a bike that might have been bad elsewhere.

### What's unconfirmed
A bike or a dock is unconfirmed if it isn't listed, but would be without the last two rules on gaps.
- The evidence is the same. Refusals around a gap still don't count, and repairs still clear a bike.
- Only a departure on record makes points expire. One whose trip is missing, or is a rider's with no end, counts as a proper ride. A trip whose undocking is lost counts for its bike, and for no dock.
- Points that a gap or an unfinished trip may hide excuse nothing.
- No bike is unconfirmed for what happened in a listed or unconfirmed dock.
- A bad bike that vanished from its dock with no record can only be unconfirmed. It's shown as not at a station, with its last one.

### Batteries
The batteries to swap are those of the flat bikes, locked or not, that are in a known dock now, by the rules that place a pickup. This list blames nothing, so it goes by the latest word on record, gap or not.
- A bike in `BIKES TO PICK UP` is left out, since the van takes it anyway. An unconfirmed bike stays in.
- A bike is also left out if its latest completed repair is at or after the time under Reported, which is that of its latest snapshot or docking.
- They're in order of station, then lowest charge, then bike.

## Limits that the warehouse should know

### A sound bike or dock can be listed
- **A kind that's seldom ridden earns points slowly.** So a jammed dock that holds such bikes takes longer to be listed, and until then a sound bike that's stuck in it may be.
- **A bike's repair doesn't clear its dock.** So two broken bikes in a row in one dock get the dock listed in place of the second. And two that did badly in the same two docks get both docks listed once they're repaired.
- **The workshop is believed.** So a fault that it misses can get a sound dock listed, or several if the bike did badly in each. The broken bike is then on no list for what it does in that dock, and a real repair doesn't take the dock off.
- **A second jammed dock can hide the first.** If a bike that was found sound reaches the threshold in another dock, it's a pickup again, and its finding no longer lists the first.
- **A gap may hide an excuse.** A bike that's in the same dock on both sides of a gap is taken to have had that dock to itself, and to have earned no points elsewhere. If it left and came back with no record, blame can shift between a bike and a dock.
- **Gaps at either end of `--days` aren't looked for.** None is seen before a station's first event, or in a silence of up to two snapshot periods after its last. No silence is seen at all until some station has sent two snapshots with nothing lost between them. So such a gap can get a sound bike listed.
- **A station that's still silent only puts its own bikes in doubt,** and those that trips bring there. A bike that staff took away with no trip may have been ridden there, and so may one whose trip is missing or has no end. It can then be listed, or get a dock listed, where a whole feed would have cleared it.

### A fault can be missed, or only unconfirmed
- **A bike that's alone of its kind at a station earns no refusals there.** Only its quick returns count against it or its dock.
- **A trip that has only just begun counts as a proper ride.** So it can take a bike off every list, though it may yet be a quick return.
- **A bike that's found sound can still be in doubt.** If no trip says where staff took it, a later gap at any station may hide a visit in which it did badly. Its dock may then be only unconfirmed, even if that gap was over before the repair.

### The van can be sent to the wrong place
- **A van's trip to a place that sends no events misleads.** A bad bike that a staff trip takes to the workshop is a pickup there, with `?` for its dock. If it's found sound and comes back with no trip, the dock that it stuck in is only unconfirmed.
- **A closed station's batteries stay on the list.** Only the time under Reported shows how long it has been silent.

## What the feed's operator has to do
- **Number the events, and send snapshots.** Without numbered events no gap could be seen, and without snapshots a bike that never moves would never appear.
- **Keep each station's clock and numbers in step.** An event that's dated even a second before the one whose number it follows clears the station's confirmed points. So does starting the numbers again.
- **Close each trip when its bike docks.** A quick return goes by its trip's times. So trips that are closed late can turn quick returns into proper rides, though the docks have the true times.
- **Don't send a failed release as a trip.** A trip with no undocking is a gap, so a jammed dock that riders keep trying would hide itself. The only sign is that few departures' choices are known.
- **Give each undocking its charge.** Without one, a flat bike's quick returns count, and it can be picked up as broken.
- **End every list.** Only some endless lists are stopped. A server that takes turns with two different pages, always with a new cursor, is read forever. So is one that keeps making up items.

## What the servers send
Each server answers a GET with `{"items": […], "next": "…"}`. While `next` isn't null, missing or empty, the call is repeated with `&cursor=` and its value. Times are RFC 3339, and ids are strings. Items may be repeated or out of order, and the order of a snapshot's bikes means nothing. But the run fails once 100 pages in a row of one list hold the same items, or none, and the last still has a `next`.

`FEED_URL/dock-events?from=…&to=…` has the events. Each station counts `seq` up by one, and should send a snapshot of all its bikes about once an hour.

    {"station": "Quay", "seq": 41, "at": "2027-01-08T09:00:00Z", "change": CHANGE}

    {"type": "snapshot", "bikes": [{"dock": "1", "bike": "B7"}, {"dock": "2", "bike": "B9", "locked": true}]}
    {"type": "undocked", "dock": "1", "bike": "B7", "trip": "T3"}
    {"type": "docked", "dock": "4", "bike": "B7"}
    {"type": "locked", "dock": "4", "bike": "B7"}
    {"type": "unlocked", "dock": "4", "bike": "B7"}

A locked bike is reserved or out of service. An undocking with no `trip` is a staff move.

A bike in a snapshot or a docking may have a `kind`, which is a non-empty string, and a `charge`, which is a whole number from 0 to 100. An undocking may have a `charge`. Each may be missing or null, and any other value fails the run.

    {"type": "docked", "dock": "4", "bike": "B8", "kind": "electric", "charge": 64}

`FEED_URL/trips?from=…&to=…` has the trips that began in that time. `by` is `rider` or `staff`, and a trip that's under way has no `end`.

    {"id": "T3", "bike": "B7", "by": "rider",
     "start": {"station": "Quay", "at": "2027-01-08T09:05:00Z"},
     "end": {"station": "Quay", "at": "2027-01-08T09:06:10Z"}}

`WORKSHOP_URL/repairs?from=…` has the repairs that were completed since then. One with no `completed_at` is ignored.

    {"bike": "B7", "completed_at": "2027-01-06T15:30:00Z"}
    {"bike": "B9", "completed_at": "2027-01-06T15:45:00Z", "no_fault": true}

`no_fault` is true if the workshop found nothing wrong with the bike. If it's missing, null or false, the repair is an ordinary one, and any other value fails the run.

## Time and memory
A week of a million trips fits in 2.5 GB at stations of up to 60 bikes. Larger ones cost more, since each rider passes over more bikes. slow/memory.py measured these, with short ids, hourly snapshots and five rides a day for each bike. The time is the processor's.

| Stations | Bikes at each | Trips | Time | Memory |
|-|-|-|-|-|
| 2,380 | 12 | 999,600 | 24 s | 1.9 GB |
| 476 | 60 | 999,600 | 34 s | 2.2 GB |
| 60 | 60 | 126,000 | 4 s | 0.3 GB |
| 12 | 300 | 126,000 | 8 s | 0.8 GB |
| 4 | 900 | 126,000 | 22 s | 2.1 GB |

Memory grows with the fleet as well as the trips, and with each refusal that no rides have cleared. Trips with no ends take more too. If none has one, a run needs about twice as much at stations of 12 bikes, and six times as much at stations of 60.

## What's proved, and what's tested
`stet prove` checks the proofs, and `stet test --scripts` runs the tests. The proofs take the records as the program has read and ordered them, and most cover one step at a time. Reading the JSON, and handing each step's results to the next, are only tested.

### Proved
- **Only riders give evidence.** Each refusal or quick return that counts against a listed or unconfirmed bike or dock comes from an undocking in the feed, at that station and time, whose own trip is a rider's. If all trips are by staff, nothing is listed or unconfirmed.
- **Only a trip can show a proper ride.** A departure is only known to be a proper ride if its trip is a rider's, has ended and wasn't a quick return. One whose trip is missing or unfinished clears points too, even if it was really a staff move or a quick return. That a staff move or a quick return that the feed does show clears nothing is only tested.
- **A refusal agrees with its station's own events.** For each refusal that counts, the rider took another bike. The station had reported this one unlocked in that dock, and since then had neither skipped a number nor said otherwise. By the station's latest snapshot or docking of each, the two were of one kind, and this one wasn't flat. That no trip or other station had the bike at the time is only tested.
- **Quick returns follow their rule.** A trip is a quick return just when a rider brings the bike back to the same station within the limit. None counts against a bike or a dock if its undocking's charge is below `--low-charge`.
- **A repair clears a bike.** All the evidence against a listed or unconfirmed bike is later than each of its completed repairs, whether or not they found a fault.
- **The right points are spared.** A recorded refusal or quick return is spared just when its bike was found sound then or later, with no ordinary repair in between. Spared points stay in their dock's sum when its worst bike is left out. If no record has `no_fault` true, nothing is spared.
- **Points have the right weights.** A quick return is worth 4, and a refusal among n bikes 1/n, rounded up by less than an 80-billionth. That n is right is only tested.
- **Blame follows the rules.** Given which evidence still counts and what gaps may hide, a bike or a dock is listed just when the rules above say so. Working out those two things is only tested. Whatever is listed reaches the threshold on its own evidence, and its points and counts are the totals of that. A listed dock has evidence from at least two bikes, or reaches the threshold on spared points. None of a listed bike's evidence is from a listed dock.
- **What's unconfirmed is kept apart.** No bike or dock is both listed and unconfirmed. Each unconfirmed one reaches the threshold on refusals and quick returns that the feed shows.
- **The batteries follow the rules.** No bike is both a pickup and a battery to swap. Given each bike's latest charge, where it is now and which bikes the van takes, its battery is to be swapped just when the rules above say so. Finding that charge and that place, and that an unconfirmed bike stays in, are only tested.
- **There's no list if a page can't be read.** A list is only printed if the events, the trips and the repairs were each asked for, over the whole time that it covers, and no page failed. That every page is asked for and kept, and how the time is put in the URLs, are only tested.

### Only tested
The random small cities below have both plain and mixed fleets.
- **A gap puts nothing on a confirmed list.** Random small cities check that losing records adds no refusal or quick return, makes none weigh more, keeps none from expiring and lists nothing new. For the last two, trips lose their ends too, each station keeps its first event, and a station's events may stop for good. The check of the lists is also made with findings of no fault, and with days that begin between snapshots. It leaves out a bike that leaves a dock and comes back to it with no record of either, and one that goes untraced to a silent station (see the limits above). A city of 1,800 bikes is checked with three outages of 8 hours.
- **Just the right bikes and docks are unconfirmed.** Random small cities with gaps are compared with a plain model of the rules. They also check that no bike is unconfirmed for what happened in a listed or unconfirmed dock, and that nothing is unconfirmed with a whole feed whose trips have all ended, wherever the days begin. In a city of 1,800 bikes that loses two hours, or is three hours stale, at least 90% of what was listed is still shown.
- **No evidence is missed, and rides make it expire.** Random small cities check that a whole feed gives just what happened, in any order and with repeats, and that just what no rides cleared is left.
- **Events with one time are put in order, and the order of a snapshot's bikes means nothing.** Random small cities whose times are rounded check that a whole feed leaves no doubt, that each bike is in its true dock, and that a gap lists nothing new. Shuffling each copy of a snapshot changes no report.
- **The rules find real faults.** In a made-up city of 4,800 bikes, at least 90% of the planted faults are listed, counting the docks that a silent station leaves unconfirmed, and at least 95% of what's listed is really broken. With 40% of the bikes electric the same holds, except that only 70% of the jammed docks have to be listed. Once the workshop has seen the listed bikes, 80% are, including each that sent it a sound bike. It hasn't been tried on a real city's data.
- **A feed with no kinds or charges prints no sign of them.** It prints the same text at any `--low-charge`.
- **Each bike has its latest kind and charge.** Random small cities with gaps are compared with a plain model.

The rest is only tested too. That includes which of the points that a gap may hide are spared, where a bike is now, the options, how the lists are ordered and printed, the calls to the servers, and giving up on a list after 100 stuck pages.
