import random
import ./records { Stop }
import ./samples { docked, event, in_docks, minute, snapshot, trip, undocked }
import ./stories { Story, day, hour }
import ./worlds { World }

const tuning = Tuning { quick_limit: 3m, threshold: 4 * blame.point, low_charge: 20 }

// Bikes a, b and c each come straight back, b twice. Then staff move a to Mill and take c away.
fn sample(window: Window) -> Report {
  events = [
    event(0, snapshot(["a", "b", "c"])),
    event(1, undocked("a", "1", "t")),
    event(2, docked("a", "1")),
    event(3, undocked("b", "2", "u")),
    event(4, docked("b", "4")),
    event(5, undocked("b", "4", "v")),
    event(6, docked("b", "4")),
    event(7, undocked("c", "3", "w")),
    event(8, docked("c", "3")),
    event(9, undocked("c", "3")),
    event(10, undocked("a", "1")),
    event(11, docked("a", "7"), "Mill"),
  ]
  trips = [trip("t", "a", 1, 2), trip("u", "b", 3, 4), trip("v", "b", 5, 6), trip("w", "c", 7, 8)]
  make(window, events, trips, [], tuning)
}

fn names(report: Report) -> List<Text> {
  report.pickups.map(it => it.station + ": " + it.bikes.map(bike => bike.bike).join(" "))
}

test "bikes are listed at the station where they are now" {
  report = sample(Window { from: minute(0), to: minute(60) })
  expect names(report) == ["Mill: a", "Quay: b"]
  expect report.away.map(it => it.bike) == ["c"]
  expect report.pickups[1].bikes[0] == Bike {
    bike: "b",
    kind: none,
    station: "Quay",
    dock: "4",
    last_seen: minute(6),
    evidence: Tally { points: 8.6, passed_over: 2, quick_returns: 2, since: minute(1) },
    docks_tried: 2,
  }
}

test "the strongest case at a station comes first" {
  expect names(sample(Window { from: minute(0), to: minute(9) })) == ["Quay: b a c"]
}

test "records from outside the window are ignored" {
  expect names(sample(Window { from: minute(2), to: minute(7) })) == ["Quay: b"]
}

fn points_among_three(refusals: Size) -> Points {
  dock = records.Dock { station: "Quay", id: "1" }
  mark = history.mark_of(minute(0), "a", dock, :passed_over(3))
  tally(List.filled(refusals, mark)).points
}

test "points are rounded down to a tenth only once they're added up" {
  expect points_among_three(35) == 11.6
  expect points_among_three(36) == 12.0
}

// ## Gaps

test "a bike that two rides clear isn't listed when the second is lost" {
  var story = Story()
  story.ride("b", times: 30)
  story.ride("a")
  expect story.listed() == "a at Quay 1: 15.0 for 30"

  // This keeps the refusals from being dropped with the gap.
  story.snapshot()
  undocking = story.events.size
  story.ride("a")
  story.snapshot()
  expect story.listed() == ""

  _ = story.trips.pop()
  story.events.remove_range(undocking, undocking + each(1, 2))
  expect story.shown().0 == ""
}

test "a bike that two rides clear isn't listed when the second and the first one's end are lost" {
  var story = Story()
  story.ride("b", times: 30)
  story.snapshot()
  docking = story.events.size + 1
  story.ride("a", times: 2)

  _ = story.trips.pop()
  story.trips[30].end = none
  story.events.remove_range(docking, docking + 2)
  expect story.shown().0 == ""
}

test "a quick return whose end is lost doesn't shift a dock's blame to a bike" {
  var story = Story(in_docks(["a"]))
  story.ride("a", times: 3, minutes: 1)
  story.take_away("a")
  story.add(docked("b", "1"))
  story.ride("b", times: 3, minutes: 1)
  for edit quick in story.trips { quick.end = quick.start }  // The trips have no length.
  expect story.listed() == "Quay 1 with a b: 24.0 for 0 + 6 quick"

  story.trips[5].end = none
  expect story.shown().0 == ""
}

// Bikes a and b stand in dock 1 in turn, and each is passed over 24 times.
fn jammed_dock() -> Story {
  var story = Story(in_docks(["a", "c"]))
  for _ in 0..2 {
    story.ride("c", times: 12)
    story.snapshot()
  }

  story.take_away("a")
  story.add(docked("b", "1"))
  story.ride("c", times: 24)
  story.snapshot()
  story
}

const dock_with_a_and_b = "Quay 1 with a b: 24.0 for 48"
const a_in_dock = "a at Quay 1: 12.0 for 24"

test "a dock that three rides clear isn't listed when one of their undockings is lost" {
  var story = jammed_dock()
  expect story.listed() == dock_with_a_and_b

  first_undocking = story.events.size
  story.ride("b", times: 3)
  expect story.listed() == "a gone from Quay: 12.0 for 24"

  story.events.remove(first_undocking + 2 * each(0..3))
  expect story.report().docks.is_empty()
}

test "a gap that hides a dock's refusals doesn't get the bike that's stuck in it listed" {
  var story = jammed_dock()
  story.events.remove(1)
  expect story.shown().0 == ""
}

test "a bike that stood through an outage is listed once it has earned the points again" {
  var story = Story()
  story.ride("b", times: 30)
  story.snapshot()
  story.ride("b", times: 24)
  story.events.remove_range(1, 61)
  story.trips.remove_range(0, 30)
  expect story.listed() == a_in_dock
}

test "a bike isn't listed once its station has missed two snapshots" {
  var story = Story()
  for _ in 0..12 {
    story.ride("b", times: 2)
    story.snapshot()
  }

  last_snapshot = story.now - 1
  story.wait_until(last_snapshot + 2 * hour)
  expect story.listed() == a_in_dock

  story.wait(1)
  expect story.shown() == ("", a_in_dock)
}

test "a silent station's bike isn't listed even if only two of its snapshots can still be read" {
  var story = Story()
  story.ride("b", times: 24)
  period = story.now
  story.snapshot()
  story.wait_until(3 * period)
  expect story.listed() == a_in_dock

  story.wait_until(period + 6 * day)
  expect story.shown() == ("", a_in_dock)
}

// This is one of README.md's limits. The feed is the same as if the bike had never moved.
test "a bike that's in one dock on both sides of a gap is supposed to have had it to itself" {
  var story = Story(in_docks(["a", "c"]))
  story.take_away("a")
  story.add(docked("b", "1"))
  story.ride("c", times: 24)
  story.take_away("b")
  story.add(docked("a", "1"))
  gap_end = story.events.size
  story.snapshot()
  story.ride("c", times: 24)
  expect story.listed() == dock_with_a_and_b

  story.events.remove_range(1, gap_end)
  story.trips.remove_range(0, 24)
  expect story.listed() == a_in_dock
}

// ## Random cities

fn all_listed(lists: Lists) -> List<Text> {
  bikes = lists.pickups.flat_map(pickup => copy pickup.bikes) + lists.away
  bikes.map(it => "{it.bike}") + lists.docks.map(it => "{it.station} {it.dock}")
}

test "neither the order of the records nor their repeats change the report" (seed: u64) {
  var rng = random.new(seed)
  world = worlds.faulty_world(edit rng).with_gaps(edit rng)
  expect world.with_repeats(edit rng).report(1) == world.report(1)

  repairs = worlds.some_repairs(world, edit rng)
  expect world.report(1, repairs.reversed() + repairs) == world.report(1, repairs)
}

// Loses some of the city's records in ten ways, and each time compares the confirmed lists with the
// whole feed's. If a station is `silent`, its events also stop for good.
fn expect_losses_to_list_nothing_new(
  world: World,
  edit rng: random.Rng,
  repairs: [Repair] = [],
  silent: Str? = none,
) {
  points = [1, 2, 4, 8, 12][rng.below(5)]
  whole = all_listed(world.report(points, repairs).confirmed())
  for _ in 0..10 {
    var partial = world.with_gaps(edit rng)
    if silent is some(station) {
      partial = partial.with_silence(station, edit rng) else continue
    }

    made = partial.report(points, repairs)
    expect silent is none or made.coverage.interrupted_stations > 0

    // These are two of the exceptions to NOTES.md's rule on gaps. evidence.tests checks that an
    // unseen round trip still adds no evidence.
    if world.has_unseen_round_trip(partial) { continue }
    if silent is some(station) and not world.untraced_visitors(partial, station).is_empty() {
      continue
    }

    expect all_listed(made.confirmed()).filter(it => not whole.has(it)) == []
  }
}

test "losing records lists nothing new" (seed: u64) {
  var rng = random.new(seed)
  world = worlds.faulty_world(edit rng)
  expect_losses_to_list_nothing_new(world, edit rng)
}

test "losing records lists nothing new when the days begin between snapshots" (seed: u64) {
  var rng = random.new(seed)
  world = worlds.faulty_world(edit rng).with_later_start(edit rng)
  expect_losses_to_list_nothing_new(world, edit rng)
}

test "losing records lists nothing new when the times are rounded" (seed: u64) {
  var rng = random.new(seed)
  world = worlds.faulty_world(edit rng).rounded(edit rng)
  expect_losses_to_list_nothing_new(world, edit rng)
}

test "losing records lists nothing new when a station's events stop for good" (seed: u64) {
  var rng = random.new(seed)
  world = worlds.faulty_world(edit rng)
  expect_losses_to_list_nothing_new(world, edit rng, silent: "Quay")
}

test "losing records lists nothing new when the workshop often finds no fault" (seed: u64) {
  var rng = random.new(seed)
  world = worlds.faulty_world(edit rng)
  repairs = List.filled_by(6, _ => worlds.some_repairs(world, edit rng)).flat_map(it => copy it)
  expect_losses_to_list_nothing_new(world, edit rng, repairs)
}

// A wrong record isn't a lost one, so it may change the lists. But it mustn't stop the run.
test "a feed that contradicts itself still gives lists, with nothing on them twice" (seed: u64) {
  var rng = random.new(seed)
  var world = worlds.faulty_world(edit rng)
  for _ in 0..rng.below(40) {
    other = copy world.events[rng.below(world.events.size)]
    edit wrong = world.events[rng.below(world.events.size)]
    match rng.below(4) {
      0 => wrong.station = other.station
      1 => wrong.seq = other.seq
      2 => wrong.at = other.at
      else => wrong.change = other.change
    }
  }

  for edit wrong in world.trips {
    if rng.below(10) == 0 {
      wrong.start = Stop { station: "Fen", at: minute(rng.below(world.now)) }
    }
  }

  report = world.report(1)
  listed = all_listed(report.confirmed()) + all_listed(report.unconfirmed)
  expect Set.of(listed).size == listed.size
}

// ## Sizes

// This fails by running out of time.
test "a report is quick to make, however the trouble is spread over bikes and docks" {
  (bikes, docks) = each((2_000, 1), (1_000, 2), (40, 40), (1, 200))
  var story = Story([])
  for bike in 0..bikes {
    for dock in 0..docks {
      story.add(docked("bike {bike}", "dock {dock}"))
      story.ride("bike {bike}", times: 3, minutes: 1)
      story.take_away("bike {bike}")
    }
  }

  for edit quick in story.trips { quick.end = quick.start }  // The trips have no length.
  expect all_listed(story.report().confirmed()).size == if docks == 1 { 1 } else { bikes }
}
