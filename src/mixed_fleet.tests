// What whole reports show of a fleet with kinds and charges.
import ./blame { point }
import ./records { Change, Charge, Event, Mover, Parked, Repair, Snapshot, Trip, Undocked }
import ./report { Lists, Report, Tuning, Window }
import ./samples { minute, trip }

// Bikes a, b and c, each in its own dock.
fn a(kind: Str? = "electric", charge: Charge? = none) -> Parked {
  Parked { dock: "1", bike: "a", kind, charge }
}

fn b(kind: Str? = "electric", charge: Charge? = none) -> Parked {
  Parked { dock: "2", bike: "b", kind, charge }
}

fn c(kind: Str? = "electric", charge: Charge? = none) -> Parked {
  Parked { dock: "3", bike: "c", kind, charge }
}

// `now` is the minute of the next event.
type Story {
  now: Int = 0,
  counters: Map<Text, Int> = Map(),
  events: List<Event> = [],
  trips: List<Trip> = [],
  repairs: List<Repair> = [],
}

fn Story.new(bikes: List<Parked>) -> Story {
  var story = Story {}
  story.snapshot(bikes)
  story
}

fn Story.add(edit self, change: Change, station: Str = "Quay") {
  @counters.increment(station)
  @events.push(Event { station, seq: @counters[station], at: minute(@now), change })
  @now += 1
}

fn Story.snapshot(edit self, bikes: List<Parked>) { @add(:snapshot(Snapshot { bikes })) }

// The undocking has the bike's charge, and the trip ends at the next event.
fn Story.set_off(edit self, parked: Parked, minutes: Int, to: Str = "Quay", by: Mover = :rider) {
  id = "trip {@now}"
  @trips.push(trip(id, parked.bike, @now, @now + minutes, to, by))
  @add(:undocked(Undocked {
    dock: parked.dock,
    bike: parked.bike,
    trip: id,
    charge: parked.charge,
  }))

  @now += minutes - 1
}

fn Story.ride(edit self, parked: Parked, times: Int, minutes: Int = 10) {
  for _ in 0..times {
    @set_off(parked, minutes)
    @add(:docked(parked))
  }
}

// Riders take the first of the bikes 24 times.
fn after_rides(bikes: List<Parked>, minutes: Int = 10) -> Story {
  var story = Story(bikes)
  story.ride(bikes[0], times: 24, minutes)
  story
}

fn Story.report(self) -> Report {
  window = Window { from: minute(@now) - 24h * 7, to: minute(@now) }
  report.make(window, @events, @trips, @repairs, Tuning { quick_limit: 3m, threshold: 12 * point })
}

// What's listed, where nothing is unconfirmed.
fn Story.listed(self) -> Text {
  made = @report()
  expect made.unconfirmed.is_empty()
  summary(made.confirmed())
}

fn summary(lists: Lists) -> Text {
  expect lists.away.is_empty()
  bikes = lists.pickups
    .flat_map(pickup => copy pickup.bikes)
    .map(it => "{it.bike} at {it.station}: {score(it.evidence)}")
  (bikes + lists.docks.map(it => "dock {it.dock}: {score(it.evidence)}")).join(", ")
}

// The points, the refusals and the quick returns.
fn score(tally: report.Tally) -> Text {
  "{tally.points} for {tally.passed_over}+{tally.quick_returns}"
}

const b_passed_over = "b at Quay: 12.0 for 24+0"

// ## What counts

test "a rider only passes over the kind that they took, and bikes with no kind are one kind" {
  expect after_rides([a(), b(), c("plain")]).listed() == b_passed_over
  expect after_rides([a(none), b(none), c("plain")]).listed() == b_passed_over
  expect after_rides([a(none), b(none), c(none)]).listed() == ""
}

test "kinds are compared exactly, and a bike that's alone of its kind earns no refusals" {
  other = each(b("Electric"), b("electric "), b(none))
  expect after_rides([a(), other]).listed() == ""
}

test "a bike's kind is that of its latest snapshot or docking, even if that gives none" {
  var story = Story([a(), b("plain")])
  story.ride(a(), times: 5)
  story.snapshot([a(), b(none)])

  // The first of these riders still takes an electric bike.
  story.ride(a(none), times: 25)
  expect story.listed() == b_passed_over
  expect story.report().coverage.reconstructed == 30
}

// Bike b is passed over in dock 2 and is taken to Mill. Then the next bike stands there as long.
fn with_b_replaced(next: Parked) -> Story {
  var story = after_rides([a(charge: 90), b(charge: 90)])
  story.set_off(b(charge: 90), minutes: 10, to: "Mill", by: :staff)
  story.add(:docked(b(charge: 90)), "Mill")
  story.add(:docked(Parked { ..next, dock: "2" }))
  story.ride(a(charge: 90), times: 24)
  story
}

test "a dock isn't blamed for holding a bike of another kind" {
  expect with_b_replaced(c(charge: 90)).listed() == "dock 2: 24.0 for 48+0"
  expect with_b_replaced(c("plain")).listed() == "b at Mill: 12.0 for 24+0"
}
