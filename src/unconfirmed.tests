// What whole reports show as unconfirmed.
import random
import ./blame { point }
import ./history { Mark }
import ./records { Dock, Repair }
import ./repair_log { RepairLog }
import ./report { Lists }
import ./samples { docked, snapshot }
import ./stories { Story, passed_over }
import ./timeline
import ./worlds { World }

// ## Examples

// The second snapshot keeps those refusals from being dropped with a later gap.
fn start(refusals: Int = 24) -> Story {
  var story = passed_over(refusals)
  story.snapshot()
  story
}

const b_in_dock = "b at Quay 2: 12.0 for 24"

test "a bike that a gap takes off the list is unconfirmed" {
  var story = start()
  story.gap(skipped: 0)
  expect story.shown() == (b_in_dock, "")

  story.gap()
  expect story.shown() == ("", b_in_dock)
}

test "a gap doesn't make up for a refusal too few" {
  var story = start(refusals: 23)
  story.gap()
  expect story.shown() == ("", "")
}

test "refusals around a gap don't make a bike unconfirmed" {
  var story = passed_over()
  story.gap()
  expect story.shown() == ("", "")
}

test "two departures on record clear an unconfirmed bike, though one has no trip" {
  var story = start()
  story.gap()
  story.ride("b")
  expect story.shown() == ("", b_in_dock)

  story.ride("b")
  _ = story.trips.pop()
  expect story.shown() == ("", "")
}

test "staff trips don't clear an unconfirmed bike, even with no end" {
  var story = start()
  story.gap()
  story.ride("b", times: 2, by: :staff)
  if each(false, true) {
    for edit moved in story.trips[24..] { moved.end = none }
  }

  expect story.shown() == ("", b_in_dock)
}

test "a repair clears an unconfirmed bike" {
  var story = start()
  story.gap()
  story.repairs.push(Repair { bike: "b", completed_at: story.trips[0].end?.at })
  expect story.shown() == ("", "")
}

test "a bad bike that vanishes from its dock is unconfirmed, with its last station" {
  var story = start()
  story.add(snapshot(["a"]))
  expect story.shown() == ("", "b gone from Quay: 12.0 for 24")
}

test "a dock is unconfirmed in place of the bikes that stuck in it" {
  var story = passed_over()
  story.ride("b", to: "Mill", by: :staff)
  story.add(docked("c", "2"))
  story.ride("a", times: 24)
  story.snapshot()
  story.snapshot("Mill")
  story.gap(skipped: 3)
  expect story.shown() == ("", "Quay 2 with b c: 24.0 for 48")
}

test "a bike is unconfirmed when the feed is three hours stale" {
  var story = Story()
  for hour in 1..=4 {
    for ride in 0..6 {
      story.now = (hour - 1) * 60 + ride * 10
      story.ride("a")
    }

    story.now = hour * 60
    story.snapshot()
  }

  expect story.shown() == (b_in_dock, "")

  story.now = 7 * 60
  expect story.shown() == ("", b_in_dock)
}

test "a silent station with no pace of its own isn't believed for as long as the slowest one" {
  var story = passed_over()
  end = story.now - 1 + 3 * 60
  for (station, period) in [("Mill", 60), ("Park", 60), ("Fen", 24 * 60)] {
    for ago in reverse 0..=2 * 24 * 60 / period {
      story.now = end - 1 - ago * period
      story.snapshot(station)
    }
  }

  expect story.shown() == ("", b_in_dock)
}

// ## A plain model of README.md's rules

// A departure on record that counts as a proper ride. It has no dock if its undocking is lost.
data Ride { at: Moment, bike: Text, dock: Dock? }

fn rides_on_record(world: World) -> List<Ride> {
  var rides = List<Ride>(), undocked_trips = Set<Text>()
  for event in world.events {
    :undocked(taken) = event.change else continue
    id = taken.trip else continue
    undocked_trips.add(id)
    if world.trips.any(it => it.id == id and (it.by is :staff or worlds.was_quick(it))) { continue }

    dock = Dock { station: event.station, id: taken.dock }
    rides.push(Ride { at: event.at, bike: taken.bike, dock })
  }

  for stray in world.trips.filter(it => not undocked_trips.has(it.id)) {
    if stray.by is :rider and not worlds.was_quick(stray) {
      rides.push(Ride { at: stray.start.at, bike: stray.bike, dock: none })
    }
  }

  rides
}

fn worth(marks: [Mark]) -> Int {
  marks.sum(mark => if mark.trouble is :passed_over(among) { point / among } else { 4 * point })
}

// Whether the first of the bike's repairs since the mark found no fault.
fn was_found_sound(mark: Mark, repairs: [Repair]) -> Bool {
  later =
    repairs.filter(it => it.bike == mark.bike and it.completed_at is some(at) and at >= mark.at)
  next = later.filter_map(it => it.completed_at).min() else return false
  later.filter(it => it.completed_at == next).all(it => it.no_fault)
}

// The bikes and docks that the records alone would list, each with its tenths of a point.
fn plainly_blamed(world: World, repairs: [Repair], threshold: Int) -> Map<Text, Int> {
  entries = timeline.join(world.events, world.trips, 3m)
  marks = history.replay(entries, RepairLog([]), 20, (_, _, _) => true).marks
  rides = rides_on_record(world)
  on_docks = marks.filter(mark => rides.count(it => it.dock == mark.dock and it.at >= mark.at) < 3)
  on_bikes = marks
    .filter(mark => rides.count(it => it.bike == mark.bike and it.at >= mark.at) < 2)
    .filter(mark => {
      not repairs.any(it => it.bike == mark.bike and it.completed_at is some(at) and at >= mark.at)
    })

  var blamed = Map<Text, Int>(), bad_docks = Set<Dock>()
  for dock, here in on_docks.group_by(it => it.dock) {
    case = here.filter(mark => {
      worth(on_bikes.filter(it => it.bike == mark.bike and it.dock != dock)) < threshold
    })

    unexplained = case.filter(mark => not was_found_sound(mark, repairs))
    worst = unexplained.group_by(it => it.bike).map((_, own) => worth(own)).max() else 0
    if worth(case) - worst >= threshold {
      blamed["{dock.station} {dock.id}"] = worth(case) * 10 / point
      bad_docks.add(dock)
    }
  }

  for bike, case in on_bikes.filter(it => not bad_docks.has(it.dock)).group_by(it => it.bike) {
    if worth(case) >= threshold { blamed[bike] = worth(case) * 10 / point }
  }

  blamed
}

fn tenths(lists: Lists) -> Map<Text, Int> {
  bikes = lists.pickups.flat_map(pickup => copy pickup.bikes) + lists.away
  Map.of_pairs(
    bikes.map(it => ("{it.bike}", it.evidence.points.units))
      + lists.docks.map(it => ("{it.station} {it.dock}", it.evidence.points.units))
  )
}

test "just what the records alone would list, and isn't listed, is unconfirmed" (seed: u64) {
  var rng = random.new(seed)
  world = worlds.faulty_world(edit rng)
  repairs = worlds.some_repairs(world, edit rng)
  for points in [1, 2, 4, 8, 12] {
    var partial = world.with_gaps(edit rng)
    if rng.below(3) == 0 { partial.now += 24 * 60 }  // The feed is stale too.

    made = partial.report(points, repairs)
    var expected = plainly_blamed(partial, repairs, points * point)
    for name, _ in tenths(made.confirmed()) {
      expect expected.has(name)
      expected.swap_remove(name)
    }

    expect tenths(made.unconfirmed) == expected
  }
}

test "with a whole feed whose trips have all ended, nothing is unconfirmed" (seed: u64) {
  var rng = random.new(seed)
  var world = worlds.faulty_world(edit rng)
  world.end_trips()
  if each(false, true) { world = world.with_later_start(edit rng) }
  repairs = worlds.some_repairs(world, edit rng)
  for points in [1, 2, 4, 8, 12] { expect world.report(points, repairs).unconfirmed.is_empty() }
}
