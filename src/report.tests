import random
import ./records { Change, Stop }
import ./samples { docked, event, minute, snapshot, trip, undocked }
import ./worlds { World }

const tuning = Tuning { quick_limit: 3m, threshold: 4 * blame.point, low_charge: 20 }

// Bikes a, b and c each come straight back, b twice. Then staff move a to Mill and take c away.
fn sample(window: Window) -> Report {
  events = [
    event(0, snapshot(["a", "b", "c"])),
    event(1, undocked("a", "1", "t")),
    event(2, docked("a", "1")),
    event(3, undocked("b", "2", "u")),
    event(4, docked("b", "4")),
    event(5, undocked("b", "4", "v")),
    event(6, docked("b", "4")),
    event(7, undocked("c", "3", "w")),
    event(8, docked("c", "3")),
    event(9, undocked("c", "3")),
    event(10, undocked("a", "1")),
    event(11, docked("a", "7"), "Mill"),
  ]
  trips = [trip("t", "a", 1, 2), trip("u", "b", 3, 4), trip("v", "b", 5, 6), trip("w", "c", 7, 8)]
  make(window, events, trips, [], tuning)
}

fn names(report: Report) -> List<Text> {
  report.pickups.map(it => it.station + ": " + it.bikes.map(bike => bike.bike).join(" "))
}

test "bikes are listed at the station where they are now" {
  report = sample(Window { from: minute(0), to: minute(60) })
  expect names(report) == ["Mill: a", "Quay: b"]
  expect report.away.map(it => it.bike) == ["c"]
  expect report.pickups[1].bikes[0] == Bike {
    bike: "b",
    kind: none,
    station: "Quay",
    dock: "4",
    last_seen: minute(6),
    evidence: Tally { points: 8.6, passed_over: 2, quick_returns: 2, since: minute(1) },
    docks_tried: 2,
  }
}

test "the strongest case at a station comes first" {
  expect names(sample(Window { from: minute(0), to: minute(9) })) == ["Quay: b a c"]
}

test "records from outside the window are ignored" {
  expect names(sample(Window { from: minute(2), to: minute(7) })) == ["Quay: b"]
}

fn points_among_three(refusals: Size) -> Points {
  dock = records.Dock { station: "Quay", id: "1" }
  mark = history.mark_of(minute(0), "a", dock, :passed_over(3))
  tally(List.filled(refusals, mark)).points
}

test "points are rounded down to a tenth only once they're added up" {
  expect points_among_three(35) == 11.6
  expect points_among_three(36) == 12.0
}

// ## Gaps

// Quay's events, one a minute.
type Story { events: List<Event> = [], trips: List<Trip> = [] }

fn Story.new(bikes: [Str]) -> Story { Story { events: [event(0, snapshot(bikes))] } }
fn Story.add(edit self, change: Change) { @events.push(event(@events.size, change)) }

// The bike is back in its dock after a minute, which is a proper ride here.
fn Story.ride(edit self, bike: Str, dock: Str, times: Int) {
  for _ in 0..times {
    at = @events.size
    @trips.push(trip("trip {at}", bike, at, at + 1))
    @add(undocked(bike, dock, "trip {at}"))
    @add(docked(bike, dock))
  }
}

fn Story.listed(self, after: Duration = 1m) -> List<Text> {
  window = Window { from: minute(0), to: @events[@events.size - 1].at + after }
  usual = Tuning { quick_limit: 30s, threshold: 12 * blame.point, low_charge: 20 }
  all_listed(make(window, @events, @trips, [], usual).confirmed())
}

fn all_listed(lists: Lists) -> List<Text> {
  bikes = lists.pickups.flat_map(pickup => copy pickup.bikes) + lists.away
  bikes.map(it => "{it.bike}") + lists.docks.map(it => "{it.station} {it.dock}")
}

test "a bike that two rides clear isn't listed when the second is lost" {
  var story = Story(["a", "b"])
  story.ride("b", "2", times: 30)
  story.ride("a", "1", times: 1)
  expect story.listed() == ["a"]

  // This keeps the refusals from being dropped with the gap.
  story.add(snapshot(["a", "b"]))
  undocking = story.events.size
  story.ride("a", "1", times: 1)
  story.add(snapshot(["a", "b"]))
  expect story.listed() == []

  _ = story.trips.pop()
  story.events.remove_range(undocking, undocking + each(1, 2))
  expect story.listed() == []
}

test "nor is it listed when the second ride is lost along with the end of the first" {
  var story = Story(["a", "b"])
  story.ride("b", "2", times: 30)
  story.add(snapshot(["a", "b"]))
  docking = story.events.size + 1
  story.ride("a", "1", times: 2)

  _ = story.trips.pop()
  story.trips[30].end = none
  story.events.remove_range(docking, docking + 2)
  expect story.listed() == []
}

test "a quick return whose end is lost doesn't shift a dock's blame to a bike" {
  var story = Story(["a"])
  story.ride("a", "1", times: 3)
  story.add(undocked("a", "1"))
  story.add(docked("b", "1"))
  story.ride("b", "1", times: 3)
  for edit quick in story.trips { quick.end = quick.start }
  expect story.listed() == ["Quay 1"]

  story.trips[5].end = none
  expect story.listed() == []
}

// Bikes a and b stand in dock 1 in turn, and each is passed over 24 times.
fn jammed_dock() -> Story {
  var story = Story(["a", "c"])
  for _ in 0..2 {
    story.ride("c", "2", times: 12)
    story.add(snapshot(["a", "c"]))
  }

  story.add(undocked("a", "1"))
  story.add(docked("b", "1"))
  story.ride("c", "2", times: 24)
  story.add(snapshot(["b", "c"]))
  story
}

test "a dock that three rides clear isn't listed when one of their undockings is lost" {
  var story = jammed_dock()
  expect story.listed() == ["Quay 1"]

  first_undocking = story.events.size
  story.ride("b", "1", times: 3)
  expect story.listed() == ["a"]

  story.events.remove(first_undocking + 2 * each(0..3))
  expect not story.listed().has("Quay 1")
}

test "a gap that hides a dock's refusals doesn't get the bike that's stuck in it listed" {
  var story = jammed_dock()
  story.events.remove(1)
  expect story.listed() == []
}

test "a bike that stood through an outage is listed once it has earned the points again" {
  var story = Story(["a", "b"])
  story.ride("b", "2", times: 30)
  story.add(snapshot(["a", "b"]))
  story.ride("b", "2", times: 24)
  story.events.remove_range(1, 61)
  story.trips.remove_range(0, 30)
  expect story.listed() == ["a"]
}

test "a bike isn't listed once its station has missed two snapshots" {
  var story = Story(["a", "b"])
  for _ in 0..12 {
    story.ride("b", "2", times: 2)
    story.add(snapshot(["a", "b"]))
  }

  expect story.listed(after: 2h) == ["a"]
  expect story.listed(after: 121m) == []
}

test "nor is it listed again once most of those snapshots are too old to be read" {
  var story = Story(["a", "b"])
  story.ride("b", "2", times: 24)
  story.add(snapshot(["a", "b"]))
  expect story.listed(after: 2h) == ["a"]
  expect story.listed(after: 24h * 6) == []
}

// This is one of README.md's limits. The feed is the same as if the bike had never moved.
test "a bike that's in one dock on both sides of a gap is supposed to have had it to itself" {
  var story = Story(["a", "c"])
  story.add(undocked("a", "1"))
  story.add(docked("b", "1"))
  story.ride("c", "2", times: 24)
  story.add(undocked("b", "1"))
  story.add(docked("a", "1"))
  gap_end = story.events.size
  story.add(snapshot(["a", "c"]))
  story.ride("c", "2", times: 24)
  expect story.listed() == ["Quay 1"]

  story.events.remove_range(1, gap_end)
  story.trips.remove_range(0, 24)
  expect story.listed() == ["a"]
}

fn report_of(world: World, points: Int, repairs: [Repair] = []) -> Report {
  window = Window { from: minute(0), to: minute(world.now + 1) }
  settings = Tuning { quick_limit: 3m, threshold: points * blame.point, low_charge: 20 }
  make(window, world.events, world.trips, repairs, settings)
}

fn listed_in(world: World, points: Int, repairs: [Repair] = []) -> List<Text> {
  all_listed(report_of(world, points, repairs).confirmed())
}

test "neither the order of the records nor their repeats change the report" (seed: u64) {
  var rng = random.new(seed)
  world = worlds.faulty_world(edit rng).with_gaps(edit rng)
  expect report_of(world.with_repeats(edit rng), 1) == report_of(world, 1)

  repairs = worlds.some_repairs(world, edit rng)
  expect report_of(world, 1, repairs.reversed() + repairs) == report_of(world, 1, repairs)
}

test "losing records puts no bike or dock on a list" (seed: u64) {
  var rng = random.new(seed)
  world = worlds.faulty_world(edit rng)
  points = [1, 2, 4, 8, 12][rng.below(5)]
  whole = listed_in(world, points)
  for _ in 0..10 {
    partial = world.with_gaps(edit rng)

    // The test above has that case, and evidence.tests checks that it adds no evidence either.
    if world.has_unseen_round_trip(partial) { continue }
    expect listed_in(partial, points).filter(it => not whole.has(it)) == []
  }
}

test "nor does it when the days begin between snapshots" (seed: u64) {
  var rng = random.new(seed)
  world = worlds.faulty_world(edit rng).with_later_start(edit rng)
  points = [1, 2, 4, 8, 12][rng.below(5)]
  whole = listed_in(world, points)
  for _ in 0..10 {
    partial = world.with_gaps(edit rng)
    if world.has_unseen_round_trip(partial) { continue }
    expect listed_in(partial, points).filter(it => not whole.has(it)) == []
  }
}

test "nor does it when the times are rounded" (seed: u64) {
  var rng = random.new(seed)
  world = worlds.faulty_world(edit rng).rounded(edit rng)
  points = [1, 2, 4, 8, 12][rng.below(5)]
  whole = listed_in(world, points)
  for _ in 0..10 {
    partial = world.with_gaps(edit rng)
    if world.has_unseen_round_trip(partial) { continue }
    expect listed_in(partial, points).filter(it => not whole.has(it)) == []
  }
}

test "nor does it when a station's events stop for good" (seed: u64) {
  var rng = random.new(seed)
  world = worlds.faulty_world(edit rng)
  points = [1, 2, 4, 8, 12][rng.below(5)]
  whole = listed_in(world, points)
  for _ in 0..10 {
    partial = world.with_gaps(edit rng).with_silence("Quay", edit rng) else continue
    made = report_of(partial, points)
    expect made.coverage.interrupted_stations > 0

    // These are two of README.md's limits.
    if world.has_unseen_round_trip(partial) { continue }
    if not world.untraced_visitors(partial, "Quay").is_empty() { continue }
    expect all_listed(made.confirmed()).filter(it => not whole.has(it)) == []
  }
}

test "nor does it when the workshop often finds no fault" (seed: u64) {
  var rng = random.new(seed)
  world = worlds.faulty_world(edit rng)
  repairs = List.filled_by(6, _ => worlds.some_repairs(world, edit rng)).flat_map(it => copy it)
  points = [1, 2, 4, 8, 12][rng.below(5)]
  whole = listed_in(world, points, repairs)
  for _ in 0..10 {
    partial = world.with_gaps(edit rng)
    if world.has_unseen_round_trip(partial) { continue }
    expect listed_in(partial, points, repairs).filter(it => not whole.has(it)) == []
  }
}

// A wrong record isn't a lost one, so it may change the lists. But it mustn't stop the run.
test "a feed that contradicts itself still gives lists, with nothing on them twice" (seed: u64) {
  var rng = random.new(seed)
  var world = worlds.faulty_world(edit rng)
  for _ in 0..rng.below(40) {
    other = copy world.events[rng.below(world.events.size)]
    edit wrong = world.events[rng.below(world.events.size)]
    match rng.below(4) {
      0 => wrong.station = other.station
      1 => wrong.seq = other.seq
      2 => wrong.at = other.at
      else => wrong.change = other.change
    }
  }

  for edit wrong in world.trips {
    if rng.below(10) == 0 {
      wrong.start = Stop { station: "Fen", at: minute(rng.below(world.now)) }
    }
  }

  report = report_of(world, 1)
  listed = all_listed(report.confirmed()) + all_listed(report.unconfirmed)
  expect Set.of(listed).size == listed.size
}

// ## Sizes

// This fails by running out of time.
test "a report is quick to make, however the trouble is spread over bikes and docks" {
  (bikes, docks) = each((2_000, 1), (1_000, 2), (40, 40), (1, 200))
  var story = Story([])
  for bike in 0..bikes {
    for dock in 0..docks {
      story.add(docked("bike {bike}", "dock {dock}"))
      story.ride("bike {bike}", "dock {dock}", times: 3)
      story.add(undocked("bike {bike}", "dock {dock}"))
    }
  }

  for edit quick in story.trips { quick.end = quick.start }
  expect story.listed().size == if docks == 1 { 1 } else { bikes }
}
