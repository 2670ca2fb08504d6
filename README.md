# Bikes Nobody Will Ride

Many broken city bikes are never reported, because riders simply take the next one. This command reads the operator's feed and the workshop's repairs, and lists the bikes to pick up, by station, the docks that seem to be at fault, and any batteries to swap.

    stet build
    python3 demo/city.py tmp/main

That runs it against a made-up city of electric and plain bikes, and then says which faults were planted there and which batteries are flat. The lists look like this:

    BIKES TO PICK UP: 5
    Station     Dock  Bike   Kind      Points  Last seen         Why
    Station 14  2     B0109  electric    21.9  2027-01-08 09:22  10 refusals, 5 quick returns since 2027-01-08
    Station 15  24    B0093  plain       59.7  2027-01-08 08:59  117 refusals, 11 quick returns since 2027-01-03
    …
    DOCKS TO CHECK: 2
    Station     Dock  Points  Bikes         Why
    Station 03  4       39.7  B0043, B0063  203 refusals since 2027-01-01
    …
    BATTERIES TO SWAP: 24
    Station     Dock  Bike   Charge  Reported
    Station 01  14    B0175     11%  2027-01-08 08:59

Those bikes and docks are the confirmed lists, and "listed" below means on one of them. After the batteries come any bikes and docks that are **unconfirmed**: the records alone would list them, but records that the feed lacks might clear them. They're in up to three sections, with the same columns: `UNCONFIRMED BIKES`, `UNCONFIRMED BIKES THAT AREN'T AT A STATION NOW` and `UNCONFIRMED DOCKS`.

A section of bikes only has a Kind column if one of its bikes has a kind. It shows each bike's present kind, or `-`.

For a real city, set `FEED_URL` and `WORKSHOP_URL`, and run `tmp/main`. If a server needs a bearer token, set `FEED_TOKEN` or `WORKSHOP_TOKEN`. A token is only sent over https, or to the same machine.

| Option | Default | Meaning |
|-|-|-|
| `--days N` | 7 | How far to look back |
| `--threshold N` | 12 | The points at which a bike or a dock is listed |
| `--quick-return TIME` | 3m | The longest trip back to its own station that's a quick return |
| `--low-charge N` | 20 | The charge, from 0 to 100, below which a bike is flat |
| `--json` | | Print the lists as JSON |

It exits with 1 if a server can't be read, and then prints no list. It exits with 2 for a bad option or setting, and with 3 if the output can't be written.

A week of a million trips fits in 2.5 GB at stations of up to 60 bikes. Larger ones cost more, since each rider passes over more bikes. slow/memory.py measured these, with short ids, hourly snapshots and five rides a day for each bike. The time is the processor's.

| Stations | Bikes at each | Trips | Time | Memory |
|-|-|-|-|-|
| 2,380 | 12 | 999,600 | 24 s | 1.9 GB |
| 476 | 60 | 999,600 | 34 s | 2.2 GB |
| 60 | 60 | 126,000 | 4 s | 0.3 GB |
| 12 | 300 | 126,000 | 8 s | 0.8 GB |
| 4 | 900 | 126,000 | 22 s | 2.1 GB |

Memory grows with the fleet as well as the trips, and with each refusal that no rides have cleared.

## How it decides
- **A bike's kind and charge** are those of its latest snapshot or docking, even if that gives none. Locking and unlocking change neither, and a change in either is no contradiction and no gap. Kinds are compared exactly, and bikes with no kind are one kind together.
- **A bike is flat** while its charge is below `--low-charge`. One with no charge isn't.
- **A rider passes over** the available bikes that aren't flat and are of the kind that they took.
- **A refusal** is worth 1/n of a point, where n counts those bikes and the one taken, even if that one is flat. So a point is one ride that the bike should have had, at a busy station or a quiet one.
- **A quick return** is worth 4 points, against the bike and the dock that it was taken from. It's worth none if the charge on its own undocking is below the limit. It's then still no proper ride, and still passes over other bikes.
- **Points expire.** A bike's count only since its latest repair and its second-last proper ride. A dock's count since its third-last proper ride. A ride counts on any charge, and neither going flat nor being charged clears points.
- **A dock is listed** if it reaches the threshold even without its worst bike, and without any bike that reaches it in other docks.
- **If the workshop finds no fault in a bike,** the trouble that brought it in was the dock's. So the points that it earned there since its previous repair aren't left out as the worst bike's, and can be enough on their own. The worst of the dock's other bikes is still left out, and this one counts among those for any other points. The dock's points expire as usual, and the bike starts again from none, as after any repair.
- **A bike is listed** if it reaches the threshold outside the listed docks. One bike in one dock can't be told from a jammed dock, so it's listed with a `*`.
- **Events with one time** keep each station's own order. A bike leaves one dock before it comes to the next and follows its trips, so a trip of no length is like any other. Where that allows more than one order, the stations take turns by name, and each goes as far as it can.
- **Gaps.** If a station skips an event's number, or contradicts itself, another station or a trip, none of its refusals count from the snapshot before that to the snapshot after. The report says how many departures were left.
- **The time before a station's first snapshot** is no gap, unless the records show one there. Its departures pass over nothing and hide no refusals, but still count as proper rides and quick returns.
- **A ride that a gap may hide counts as a ride.** A bike's points start again when the feed loses track of it. A whole station's do when it loses two events between snapshots, or one since its last, that trips and snapshots don't account for. The report says at how many stations that happened.
- **Points that a gap may hide can excuse, but never accuse.** A bike isn't listed for what happened in a dock that a whole feed might have listed, nor a dock for a bike that might have been bad elsewhere.

A bike or a dock is **unconfirmed** if it isn't listed, but would be without those last two rules.
- The evidence is the same. Refusals around a gap still don't count, and repairs still clear a bike.
- Only a departure on record makes points expire. One whose trip is missing, or is a rider's with no end, counts as a proper ride. A trip whose undocking is lost counts for its bike, and for no dock.
- Points that a gap or an unfinished trip may hide excuse nothing.
- No bike is unconfirmed for what happened in a listed or unconfirmed dock.
- A bad bike that vanished from its dock is shown as not at a station, with its last one.

**The batteries to swap** are those of the flat bikes, locked or not, that are in a known dock now, by the rules that place a pickup. This list blames nothing, so it goes by the latest word on record, gap or not.
- A bike in `BIKES TO PICK UP` is left out, since the van takes it anyway. An unconfirmed bike stays in.
- A bike is also left out if its latest completed repair is at or after the time under Reported, which is that of its latest snapshot or docking.
- They're in order of station, then lowest charge, then bike. The section isn't printed if it's empty.

src/golden/report.json shows the form of the JSON. Every member is always there, and a bike's `dock` or `kind` is null if it isn't known. `batteries` is one list in the printed order, whose items have `station`, `dock`, `bike`, `charge` (a number) and `reported`. `unconfirmed` has its own `pickups`, `away` and `docks`, in the same forms.

## Limits
- **A gap may hide an excuse.** A bike that's in the same dock on both sides of a gap is taken to have had that dock to itself, and to have earned no points elsewhere. If it left and came back with no record, blame can shift between a bike and a dock.
- **Gaps at either end of `--days` aren't looked for.** None is seen before a station's first event, or in a silence of up to two snapshot periods after its last. No silence is seen at all until some station has sent two snapshots with nothing lost between them. So such a gap can get a sound bike listed.
- **A station that's still silent only puts its own bikes in doubt,** and those that trips bring there. A bike that staff took away with no trip may have been ridden there, and so may one whose trip is missing or has no end. It can then be listed, or get a dock listed, where a whole feed would have cleared it.
- **The servers have to send what the next section says.** Without numbered events no gap could be seen, and without snapshots a bike that never moves would never appear.
- **Only some endless lists are stopped.** A server that takes turns with two different pages, always with a new cursor, is read forever. So is one that keeps making up items.
- **A bike that's alone of its kind at a station earns no refusals there.** Only its quick returns count against it or its dock.
- **A kind that's seldom ridden earns points slowly.** So a jammed dock that holds such bikes takes longer to be listed, and until then a sound bike that's stuck in it may be.
- **A bike's repair doesn't clear its dock.** So two broken bikes in a row in one dock get the dock listed in place of the second. And two that did badly in the same two docks get both docks listed once they're repaired.
- **The workshop is believed.** So a fault that it misses can get a sound dock listed, or several if the bike did badly in each. The broken bike is then on no list for what it does in that dock, and a real repair doesn't take the dock off.
- **A second jammed dock can hide the first.** If a bike that was found sound reaches the threshold in another dock, it's a pickup again, and its finding no longer lists the first.
- **A bike that's found sound can still be in doubt.** If no trip says where staff took it, a later gap at any station may hide a visit in which it did badly. Its dock may then be only unconfirmed, even if that gap was over before the repair.
- **A van's trip to a place that sends no events misleads.** A bad bike that a staff trip takes to the workshop is a pickup there, with `?` for its dock. If it's found sound and comes back with no trip, the dock that it stuck in is only unconfirmed.
- **A quick return goes by its trip's times.** So trips that are closed late can turn quick returns into proper rides, though the docks have the true times.
- **A trip that has only just begun counts as a proper ride.** So it can take a bike off every list, though it may yet be a quick return.
- **A failed release mustn't be sent as a trip.** A trip with no undocking is a gap, so a jammed dock that riders keep trying would hide itself. The only sign is that few departures' choices are known.
- **Undockings need their charges.** Without one, a flat bike's quick returns count, and it can be picked up as broken.
- **A station's clock and numbers have to agree.** An event that's dated even a second before the one whose number it follows clears the station's confirmed points. So does starting the numbers again.
- **A closed station's batteries stay on the list.** Only the time under Reported shows how long it has been silent.
- **Trips with no ends take more memory.** If none has one, a run needs about twice as much at stations of 12 bikes, and six times as much at stations of 60.

## What the servers send
Each answers a GET with `{"items": […], "next": "…"}`. While `next` isn't null, missing or empty, the call is repeated with `&cursor=` and its value. Times are RFC 3339, and ids are strings. Items may be repeated or out of order, and the order of a snapshot's bikes means nothing. But the run fails once 100 pages in a row of one list hold the same items, or none, and the last still has a `next`.

`FEED_URL/dock-events?from=…&to=…` has the events. Each station counts `seq` up by one, and should send a snapshot of all its bikes about once an hour. One that has sent no event for two of its periods is in a gap until it sends one, even if trips still begin or end there.

    {"station": "Quay", "seq": 41, "at": "2027-01-08T09:00:00Z", "change": CHANGE}

    {"type": "snapshot", "bikes": [{"dock": "1", "bike": "B7"}, {"dock": "2", "bike": "B9", "locked": true}]}
    {"type": "undocked", "dock": "1", "bike": "B7", "trip": "T3"}
    {"type": "docked", "dock": "4", "bike": "B7"}
    {"type": "locked", "dock": "4", "bike": "B7"}
    {"type": "unlocked", "dock": "4", "bike": "B7"}

A locked bike is reserved or out of service. An undocking with no `trip` is a staff move.

A bike in a snapshot or a docking may have a `kind`, which is a non-empty string, and a `charge`, which is a whole number from 0 to 100. An undocking may have a `charge`. Each may be missing or null, and any other value fails the run.

    {"type": "docked", "dock": "4", "bike": "B8", "kind": "electric", "charge": 64}

`FEED_URL/trips?from=…&to=…` has the trips that began in that time. `by` is `rider` or `staff`, and a trip that's under way has no `end`.

    {"id": "T3", "bike": "B7", "by": "rider",
     "start": {"station": "Quay", "at": "2027-01-08T09:05:00Z"},
     "end": {"station": "Quay", "at": "2027-01-08T09:06:10Z"}}

`WORKSHOP_URL/repairs?from=…` has the repairs that were completed since then. One with no `completed_at` is ignored.

    {"bike": "B7", "completed_at": "2027-01-06T15:30:00Z"}
    {"bike": "B9", "completed_at": "2027-01-06T15:45:00Z", "no_fault": true}

`no_fault` is true if the workshop found nothing wrong with the bike. If it's missing, null or false, the repair is an ordinary one, and any other value fails the run.

## What's proved, and what's tested
The proofs take the records as the program has read and ordered them, and most cover one step at a time. Reading the JSON, and handing each step's results to the next, are only tested.

Proved:
- **Riders, and not staff.** Each refusal or quick return that counts against a listed or unconfirmed bike or dock comes from an undocking in the feed, at that station and time, whose own trip is a rider's. If all trips are by staff, nothing is listed or unconfirmed.
- **Proper rides.** A departure is only known to be a proper ride if its trip is a rider's, has ended and wasn't a quick return. One whose trip is missing or unfinished clears points too, even if it was really a staff move or a quick return. That a staff move or a quick return that the feed does show clears nothing is only tested.
- **Passing over.** For each refusal that counts, the rider took another bike. The station had reported this one unlocked in that dock, and since then had neither skipped a number nor said otherwise. By the station's latest snapshot or docking of each, the two were of one kind, and this one wasn't flat. That no trip or other station had the bike at the time is only tested.
- **Quick returns.** A trip is one just when a rider brings the bike back to the same station within the limit. None counts against a bike or a dock if its undocking's charge is below `--low-charge`.
- **Repairs.** All the evidence against a listed or unconfirmed bike is later than each of its completed repairs, whether or not they found a fault.
- **No fault found.** A recorded refusal or quick return is *spared* just when its bike was found sound then or later, with no ordinary repair in between. Spared points stay in their dock's sum when its worst bike is left out. If no record has `no_fault` true, nothing is spared.
- **Points.** A quick return is worth 4, and a refusal among n bikes 1/n, rounded up by less than an 80-billionth. That n is right is only tested.
- **Blame.** Given which evidence still counts and what gaps may hide, a bike or a dock is listed just when the rules above say so. Working out those two things is only tested. Whatever is listed reaches the threshold on its own evidence, and its points and counts are the totals of that. A listed dock has evidence from at least two bikes, or reaches the threshold on spared points. None of a listed bike's evidence is from a listed dock.
- **Unconfirmed.** No bike or dock is both listed and unconfirmed. Each unconfirmed one reaches the threshold on refusals and quick returns that the feed shows.
- **Batteries.** No bike is both a pickup and a battery to swap. Given each bike's latest charge, where it is now and which bikes the van takes, its battery is to be swapped just when the rules above say so. Finding that charge and that place, and that an unconfirmed bike stays in, are only tested.
- **No list if a page can't be read.** A list is only printed if the events, the trips and the repairs were each asked for, over the whole time that it covers, and no page failed. That every page is asked for and kept, and how the time is put in the URLs, are only tested.

Only tested, where the random small cities have both plain and mixed fleets:
- **That a gap puts nothing on a confirmed list.** Random small cities check that losing records adds no refusal or quick return, makes none weigh more, keeps none from expiring and lists nothing new. For the last two, trips lose their ends too, each station keeps its first event, and a station's events may stop for good. The check of the lists is also made with findings of no fault, and with days that begin between snapshots. It leaves out a bike that leaves a dock and comes back to it with no record of either, and one that goes untraced to a silent station (see Limits). A city of 1,800 bikes is checked with three outages of 8 hours.
- **That just the right bikes and docks are unconfirmed.** Random small cities with gaps are compared with a plain model of the rules. They also check that no bike is unconfirmed for what happened in a listed or unconfirmed dock, and that nothing is unconfirmed with a whole feed whose trips have all ended, wherever the days begin. In a city of 1,800 bikes that loses two hours, or is three hours stale, at least 90% of what was listed is still shown.
- **That no evidence is missed, and that rides make it expire.** Random small cities check that a whole feed gives just what happened, in any order and with repeats, and that just what no rides cleared is left.
- **The order of events with one time, and of a snapshot's bikes.** Random small cities whose times are rounded check that a whole feed leaves no doubt, that each bike is in its true dock, and that a gap lists nothing new. Shuffling each copy of a snapshot changes no report.
- **That the rules find real faults.** In a made-up city of 4,800 bikes, at least 90% of the planted faults are listed, counting the docks that a silent station leaves unconfirmed, and at least 95% of what's listed is really broken. With 40% of the bikes electric the same holds, except that only 70% of the jammed docks have to be listed. Once the workshop has seen the listed bikes, 80% are, including each that sent it a sound bike. It hasn't been tried on a real city's data.
- **That a feed with no kinds or charges prints no sign of them,** and the same text at any `--low-charge`.
- **Each bike's present kind and charge.** Random small cities with gaps are compared with a plain model.
- Which of the points that a gap may hide are spared.
- The options, where a bike is now, and how the lists are ordered and printed.
- The calls to the servers, and that a list is given up after 100 stuck pages.
