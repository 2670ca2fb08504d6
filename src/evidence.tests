import random
import ./records { Event, Trip }
import ./samples { docked, event, minute, trip, undocked }
import ./worlds { World }

// What a taker does with bike a in dock 1. The last three are rides that the feed has only part of.
type Use = quick | ride | staff | trip_lost | event_lost | end_lost

// The uses are at minutes 0, 10, 20 and so on.
fn readings_of(uses: [Use], repairs: [Repair] = []) -> Readings {
  var events = List<Event>(), trips = List<Trip>()
  for index, use in uses {
    start = index * 10
    id = "trip {index}"
    if use is not :event_lost {
      events.push(Event { ..event(start, undocked("a", "1", id)), seq: index * 2 })
    }

    events.push(Event { ..event(start + 9, docked("a", "1")), seq: index * 2 + 1 })
    match use {
      :quick => trips.push(trip(id, "a", start, start + 1))
      :ride | :event_lost => trips.push(trip(id, "a", start, start + 9))
      :staff => trips.push(trip(id, "a", start, start + 9, by: :staff))
      :end_lost => trips.push(Trip { ..trip(id, "a", start, start), end: none })
      :trip_lost => {}
    }
  }

  gather(timeline.join(events, trips, 3m), repairs, minute(uses.size * 10), 20)
}

fn evidence_of(uses: [Use], repairs: [Repair] = []) -> Evidence { readings_of(uses, repairs).sure }
fn times(marks: [Mark]) -> List<Moment> { marks.map(mark => mark.at) }
fn repair(bike: Str, at: Int) -> Repair { Repair { bike, completed_at: minute(at) } }

test "the latest repair clears a bike up to that very moment, and doesn't clear the dock" {
  evidence = evidence_of([:quick, :quick, :quick], [repair("a", 10), repair("a", 5)])
  expect times(evidence.against_bikes) == [minute(20)]
  expect evidence.against_docks.size == 3
}

test "an open repair, or another bike's, clears nothing" {
  repairs = [Repair { bike: "a", completed_at: none }, repair("b", 99)]
  expect evidence_of([:quick, :quick], repairs).against_bikes.size == 2
}

test "two rides clear a bike, and three clear a dock" {
  evidence = evidence_of([:quick, :ride, :quick, :ride, :quick, :ride])
  expect times(evidence.against_bikes) == [minute(40)]
  expect times(evidence.against_docks) == [minute(20), minute(40)]
}

test "staff moves clear nothing" {
  evidence = evidence_of([:quick, :staff, :staff, :staff])
  expect evidence.against_bikes.size == 1 and evidence.against_docks.size == 1
}

test "a ride clears a bike even if the feed has only its trip, or only its undocking" {
  lost = each(Use.trip_lost, Use.event_lost)
  expect evidence_of([:quick, lost, lost]).against_bikes.is_empty()
}

test "a ride clears a dock even if the feed has only its trip, or only its undocking" {
  lost = each(Use.trip_lost, Use.event_lost)
  expect evidence_of([:quick, :ride, lost, :ride]).against_docks.is_empty()
  expect evidence_of([:quick, :ride, lost]).against_docks.size == 1
}

test "on the records alone, part of a ride still counts for its bike" {
  lost = each(Use.trip_lost, Use.event_lost, Use.end_lost)
  expect readings_of([:quick, lost]).recorded.against_bikes.size == 1
  expect readings_of([:quick, lost, lost]).recorded.against_bikes.is_empty()
}

test "on the records alone, a ride only counts for a dock if its undocking is on record" {
  (lost, marks_left) = each((Use.trip_lost, 0), (Use.end_lost, 0), (Use.event_lost, 1))
  expect readings_of([:quick, :ride, lost, :ride]).recorded.against_docks.size == marks_left
}

fn evidence_in(world: World) -> Evidence {
  gather(timeline.join(world.events, world.trips, 3m), [], minute(world.now), 20).sure
}

test "losing records never keeps a mark that the whole feed clears" (seed: u64) {
  var rng = random.new(seed)
  world = worlds.faulty_world(edit rng)
  whole = evidence_in(world)
  for _ in 0..10 {
    partial = evidence_in(world.with_gaps(edit rng))
    expect partial.against_bikes.filter(mark => not whole.against_bikes.has(mark)) == []
    expect partial.against_docks.filter(mark => not whole.against_docks.has(mark)) == []
  }
}

test "a station whose events stop for good keeps no mark that the whole feed clears" (seed: u64) {
  var rng = random.new(seed)
  world = worlds.faulty_world(edit rng)
  whole = evidence_in(world)
  for _ in 0..10 {
    partial = world.with_gaps(edit rng).with_silence("Quay", edit rng) else continue
    left = evidence_in(partial)
    expect left.against_docks.filter(it => not whole.against_docks.has(it)) == []

    // This is one of README.md's limits.
    visitors = world.untraced_visitors(partial, "Quay")
    expect left.against_bikes.all(it => whole.against_bikes.has(it) or visitors.has(it.bike))
  }
}

test "a mark that only a doubtful ride clears is still a suspicion, until a repair or real rides" {
  uses = [Use.quick, :ride, :trip_lost]
  dock = Dock { station: "Quay", id: "1" }
  quick_return = Suspicion { bike: "a", dock, trouble: :quick_return, count: 1 }

  // The lost trip may have been a quick return too.
  expect evidence_of(uses).about_bikes == [quick_return, quick_return]
  expect evidence_of(uses).about_docks == [quick_return]
  expect evidence_of(uses, [repair("a", 25)]).about_bikes == []

  ridden = evidence_of([:quick, :trip_lost, :ride, :ride, :ride])
  expect ridden.about_bikes == [] and ridden.about_docks == []
}

test "a gap turns each mark that it clears into a suspicion" {
  uses = [Use.quick, :quick, :quick, :event_lost, :event_lost, :event_lost]
  dock = Dock { station: "Quay", id: "1" }
  expect evidence_of(uses).about_docks
    == [Suspicion { bike: "a", dock, trouble: :quick_return, count: 3 }]
}

// How many proper rides began no earlier than a mark, by its bike and from its dock.
fn rides_since(world: World, mark: Mark) -> (Int, Int) {
  rides = world.trips.filter(
    it => it.by is :rider and it.start.at >= mark.at and not worlds.was_quick(it)
  )
  at_station = world.events.filter(it => it.station == mark.dock.station).map(it => it.change)
  (
    rides.count(ride => ride.bike == mark.bike),
    rides.count(ride => at_station.any(it => worlds.began_in_dock(ride, mark.dock.id, it))),
  )
}

fn in_order(marks: [Mark]) -> List<Mark> { marks.sorted_by(mark => (mark.at, mark.bike[..])) }

test "a whole feed leaves just the marks that no rides cleared, and no suspicions" (seed: u64) {
  var rng = random.new(seed)
  var world = worlds.faulty_world(edit rng)
  whole = evidence_in(world)
  truth = in_order(world.truth)
  expect in_order(whole.against_bikes) == truth.filter(it => rides_since(world, it).0 < 2)
  expect in_order(whole.against_docks) == truth.filter(it => rides_since(world, it).1 < 3)

  // A trip that's under way may yet be a quick return.
  in_use = world.trips.filter(it => it.end is none).map(it => some(it.bike))
  expect whole.about_bikes.all(it => in_use.has(it.bike))

  world.end_trips()
  settled = evidence_in(world)
  expect settled.about_bikes == [] and settled.about_docks == []
}

test "a whole feed leaves no suspicion, wherever the days begin" (seed: u64) {
  var rng = random.new(seed)
  var world = worlds.faulty_world(edit rng)
  world.end_trips()
  for _ in 0..5 {
    later = world.with_later_start(edit rng)
    Readings { sure, recorded, .. } =
      gather(timeline.join(later.events, later.trips, 3m), [], minute(later.now), 20)
    expect sure == recorded
  }
}
