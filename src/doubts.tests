import random
import ./history
import ./records { Parked, Snapshot }
import ./repair_log { RepairLog }
import ./samples { docked, event, minute, snapshot, trip, undocked }
import ./worlds

// Bikes a and b begin in docks 1 and 2 at Quay, and a number that isn't given is lost.
fn doubts_after(events: List<Event>, trips: List<Trip>) -> List<Doubt> {
  entries = timeline.join([event(0, snapshot(["a", "b"]))] + events, trips, 3m)
  dropped = history.replay(entries, RepairLog([]), 20, (_, _, _) => false).dropped
  find(entries, gaps.find(entries, minute(30)), dropped, 20)
}

// The total for each bike and each of Quay's docks, as in "a=1 2=any".
fn totals(doubts: [Doubt], amount: fn(Doubt) -> Int) -> Text {
  ["a", "b", "c", "1", "2", "3"]
    .filter_map(name => {
      dock = Dock { station: "Quay", id: name }
      total = doubts.filter(it => it.bike == name or it.dock == dock).sum(it => amount(it))
      if total == 0 { return none }
      if total >= any_number { "{name}=any" } else { "{name}={total}" }
    })
    .join(" ")
}

fn rides(events: List<Event>, trips: List<Trip> = []) -> Text {
  totals(doubts_after(events, trips), doubt => doubt.rides)
}

test "a whole feed leaves no doubt" {
  events = [
    event(1, undocked("a", "1", "t")),
    event(2, undocked("b", "2")),
    event(3, docked("a", "2")),
    event(4, docked("b", "1"), "Mill"),
    event(4, snapshot(["", "a"])),
  ]
  expect doubts_after(events, [trip("t", "a", 1, each(2, 3, 4))]).is_empty()
}

test "an undocking whose trip is lost may have been one ride" {
  expect rides([event(1, undocked("a", "1", "t"))]) == "a=1 1=1"
}

test "a trip whose undocking is lost began at the bike's dock, and is no ride if staff made it" {
  events = [event(2, snapshot(["", "b"]))]
  expect rides(events, [trip("t", "a", 1, 9, to: "Mill")]) == "1=1"
  expect rides(events, [trip("t", "a", 1, 9, to: "Mill", by: :staff)]) == ""
}

test "a trip may have begun at any free dock if its bike's docking is lost too" {
  trips = [trip("t", "a", 1, 2), trip("u", "a", 3, 9, to: "Mill")]
  expect rides([event(1, undocked("a", "1", "t")), event(4, docked("c", "3"))], trips) == "1=1 3=1"
}

test "bikes that were at a station together can't all have used one dock" {
  away = [event(1, undocked("a", "1", "t")), event(2, undocked("b", "2", "u"))]
  after_gap = Event { ..event(20, snapshot([])), seq: 7 }
  (b_arrives, expected) = each((9, "1=1 2=1"), (11, "1=2 2=2"))
  trips = [
    trip("t", "a", 1, 8),
    trip("u", "b", 2, b_arrives),
    trip("v", "a", 10, 19, to: "Mill"),
    trip("w", "b", 12, 19, to: "Mill"),
  ]
  expect rides(away + [after_gap], trips) == expected
}

test "a bike that's still in its dock can only have been ridden if two events are lost" {
  expect rides([event(2, snapshot(["a", "b"]))]) == ""
  expect rides([event(3, snapshot(["a", "b"]))]) == "a=2 b=2 1=2 2=2"
}

test "a bike that moves with no record may have been ridden any number of times" {
  moved = each(
    event(1, docked("a", "3")),
    event(1, docked("a", "1"), "Mill"),
    event(1, snapshot(["", "b"])),
    event(1, docked("c", "1")),
  )
  expect rides([moved]) == "a=any 1=1"
}

test "a bike that doesn't turn up where its trip ended may have been ridden any number of times" {
  events = [event(1, undocked("a", "1", "t")), event(20, docked("a", "1"), "Park")]
  expect rides(events, [trip("t", "a", 1, 9, to: "Mill")]) == "a=any"
}

test "a bike that staff took away may have been ridden if it could have visited a station unseen" {
  moved = [event(1, undocked("a", "1")), event(20, docked("a", "1"), "Park")]
  expect rides(moved + [5, 8].map(n => event(n, snapshot([]), "Mill"))) == "a=any"
  expect rides(moved + [5, 7].map(n => event(n, snapshot([]), "Mill"))) == ""
}

// The refusals and the quick returns that may be hidden.
fn marks(events: List<Event>, trips: List<Trip> = []) -> (Text, Text) {
  doubts = doubts_after(events, trips)
  (totals(doubts, doubt => doubt.refusals), totals(doubts, doubt => doubt.quick_returns))
}

test "an undocking whose trip is lost may have been a quick return, and a refusal of the others" {
  expect marks([event(1, undocked("a", "1", "t"))]) == ("b=1 2=1", "a=1 1=1")
}

test "a flat bike's lost trip may have been a ride, but no quick return that earns points" {
  (charge, quick_returns) = each((Charge(19), ""), (20, "a=1 1=1"))
  events = [event(1, :undocked(Undocked { dock: "1", bike: "a", trip: "t", charge }))]
  trips: List<Trip> = if each(false, true) {
    [Trip { ..trip("t", "a", 1, 2), end: none }]
  } else {
    []
  }

  expect marks(events, trips).1 == quick_returns and rides(events, trips) == "a=1 1=1"
}

test "a trip whose undocking is lost may have left marks, unless staff made it" {
  events = [event(2, docked("a", "1"))]
  expect marks(events, [trip("t", "a", 1, 2)]) == ("b=1 2=1", "a=1 1=1")
  expect marks(events, [trip("t", "a", 1, 2, by: :staff)]) == ("", "")
}

test "a refusal that's dropped with a gap may have been real, and the lost event may be another" {
  events = [event(1, undocked("a", "1", "t")), event(3, snapshot(["", "b"]))]
  expect marks(events, [trip("t", "a", 1, 9, to: "Mill")]) == ("b=2 1=1 2=2", "1=1")
}

test "a stay's hidden refusals add up across snapshots, from the first to the last" {
  events = [
    event(1, undocked("a", "1", "t")),
    event(2, docked("a", "1")),
    event(3, snapshot(["a", "b"])),
    event(4, undocked("a", "1", "u")),
    event(5, snapshot(["", "b"])),
  ]
  dock = Dock { station: "Quay", id: "2" }
  expect doubts_after(events, []).filter(it => it.bike == "b")
    == [Doubt { at: minute(5), since: 0, bike: "b", dock, refusals: 2 }]
}

test "a bike that came and went during a gap may have been passed over in any free dock" {
  events = [event(1, undocked("a", "1", "t")), event(5, snapshot([]))]
  trips = [
    trip("t", "a", 1, 2, by: :staff),
    trip("u", "b", 3, 9, to: "Mill"),
    trip("v", "a", 4, 9, to: "Mill", by: :staff),
  ]
  expect marks(events, trips) == ("a=1 1=1", "")
}

test "a bike that's back after a gap, with no trip to bring it, may have been ridden" {
  under_way = Trip { ..trip("t", "a", 1, 2), end: none }
  back = event(3, snapshot(["a", "b"]))
  expect rides([event(1, undocked("a", "1", "t")), back], [under_way]) == "a=any 1=2"
  expect rides([event(1, undocked("a", "1")), back]) == "a=any 1=1"
}

test "a station is interrupted just when a bike that never left it loses its points" (seed: u64) {
  var rng = random.new(seed)
  var world = worlds.faulty_world(edit rng).with_gaps(edit rng)
  if rng.below(2) == 0 { world.events.retain(it => it.at < minute(world.now)) }
  for edit event in world.events {
    if edit event.change is :snapshot(all) {
      all = Snapshot(all.bikes.list + [Parked { dock: "idle", bike: "idle at {event.station}" }])
    }
  }

  entries = timeline.join(world.events, world.trips, 3m)
  feed_gaps = gaps.find(entries, minute(world.now + rng.below(200)))

  // A bike's past may be in doubt when it's first seen, but it has no points to lose yet.
  cleared = find(entries, feed_gaps, Set(), 20)
    .filter(it => it.rides > 0 and it.at > minute(0))
    .filter_map(it => it.bike)
  expect feed_gaps.interrupted_stations() == Set.of(cleared).count(it => it.starts_with("idle"))
}
