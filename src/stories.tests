// Tells what happened a step at a time, and sums up the report on it.
//
// A test of a whole report begins with `Story()`, whose stations only send what the test says, or
// with `Story.hourly()`, whose stations send their snapshots by themselves. To lose or spoil a
// record, edit the story's lists. For a random city, see worlds.tests.
import ./blame { point }
import ./records { Change, Charge, Event, Mover, Parked, Repair, Snapshot, Stop, Trip, Undocked }
import ./report { Lists, Report, Tuning, Window }
import ./samples { in_docks, minute, undocked }

// A story's times are in minutes, and its report covers them from 0 until now.
pub const hour = 60
pub const day = 24 * hour
pub const week = 7 * day

pub data Story {
  now: Int = 0,
  pause: Int = 1,  // The time from the end of one step to the next. With 0, they have one time.
  is_hourly: Bool = false,
  standing: Map<Text, List<Parked>> = Map(),
  counters: Map<Text, Int> = Map(),  // Each station's latest number.
  events: List<Event> = [],
  trips: List<Trip> = [],
  repairs: List<Repair> = [],
}

// ## Beginnings

pub fn a_and_b() -> List<Parked> { in_docks(["a", "b"]) }

// Quay sends a snapshot of these bikes at minute 0.
pub fn Story.new(bikes: List<Parked> = a_and_b()) -> Story {
  var story = Story {}
  story.add(:snapshot(Snapshot(bikes)))
  story
}

// The bikes are at Quay, and the other station is empty. Each sends a true snapshot two minutes
// before every hour, the first of them just before `from`.
pub fn Story.hourly(
  bikes: List<Parked> = a_and_b(),
  from: Int = 3 * day,
  other: Str = "Mill",
) -> Story {
  standing: Map<Text, List<Parked>> = Map.of_pairs([("Quay", bikes), (other, [])])
  var story = Story { now: from - 3, is_hourly: true, standing }
  story.wait_until(from)
  story
}

// Bike b stands in dock 2 while riders take bike a.
pub fn passed_over(times: Int = 24) -> Story {
  var story = Story()
  story.ride("a", times)
  story
}

// ## Steps

pub fn Story.add(edit self, change: Change, station: Str = "Quay") {
  @send(change, station)
  @wait(@pause)
}

// The station sends a true snapshot.
pub fn Story.snapshot(edit self, station: Str = "Quay") { @add(@true_snapshot(station), station) }

// The station skips some numbers, and then sends a true snapshot.
pub fn Story.gap(edit self, skipped: Int = 2, station: Str = "Quay") {
  @counters[station] += skipped
  @snapshot(station)
}

// Each trip ends at the station where it began, in a dock of the same name, unless others are
// given.
pub fn Story.ride(
  edit self,
  bike: Str,
  times: Int = 1,
  minutes: Int = 10,
  to: Str? = none,
  dock: Str? = none,
  by: Mover = :rider,
) {
  for _ in 0..times {
    (station, parked) = @find(bike)
    @set_off(bike, minutes, to, by)
    @add(:docked(Parked { ..parked, dock: dock else parked.dock }), to else station)
  }
}

// A ride without its docking. The next step is at the time when its trip ends.
pub fn Story.set_off(edit self, bike: Str, minutes: Int = 10, to: Str? = none, by: Mover = :rider) {
  (station, parked) = @find(bike)
  id = "trip {station} {@counters.get(station) else 0}"
  start = Stop { station, at: minute(@now) }
  @send(:undocked(Undocked { dock: parked.dock, bike, trip: id, charge: parked.charge }), station)
  @wait(minutes)
  @trips.push(Trip {
    id,
    bike,
    by,
    start,
    end: Stop { station: to else station, at: minute(@now) },
  })
}

// Staff take the bike from its dock, with no trip.
pub fn Story.take_away(edit self, bike: Str) {
  (station, parked) = @find(bike)
  @add(undocked(bike, parked.dock), station)
}

// The bike now has this kind and charge, which the feed only shows at its next event.
pub fn Story.alter(edit self, changed: Parked) {
  (station, _) = @find(changed.bike)
  for edit parked in @standing[station] {
    if parked.bike == changed.bike { parked = changed }
  }
}

pub fn Story.wait(edit self, minutes: Int) { @wait_until(@now + minutes) }

pub fn Story.wait_until(edit self, then: Int) {
  while @now < then {
    @now += 1
    if not @is_hourly or (@now + 2) % hour != 0 { continue }
    for station in @standing.keys() { @send(@true_snapshot(station), station) }
  }
}

fn Story.send(edit self, change: Change, station: Str) {
  @counters.increment(station)
  @events.push(Event { station, seq: @counters[station], at: minute(@now), change })

  edit here = @standing.get_or_insert(station, [])
  match change {
    :snapshot(all) => here = all.bikes.list
    :docked(parked) => here.push(parked)
    :undocked(taken) => here.retain(it => it.bike != taken.bike)
    :locked(slot) | :unlocked(slot) => for edit parked in here {
      if parked.bike == slot.bike { parked.locked = change is :locked(_) }
    }
  }
}

fn Story.true_snapshot(self, station: Str) -> Change {
  :snapshot(Snapshot(copy @standing.get(station) else []))
}

// The bike's station, and the bike as it stands there.
fn Story.find(self, bike: Str) -> (Text, Parked) {
  for station, here in @standing {
    if here.first_where(it => it.bike == bike) is some(parked) { return (station, parked) }
  }

  panic("the bike isn't in a dock")
}

// ## The report

// The options are the command's defaults, unless they're given.
pub fn Story.report(self, points: Int = 12, low_charge: Charge = 20) -> Report {
  window = Window { from: minute(0), to: minute(@now) }
  tuning = Tuning { quick_limit: 3m, threshold: points * point, low_charge }
  report.make(window, @events, @trips, @repairs, tuning)
}

// What's listed and what's unconfirmed.
pub fn Story.shown(self, low_charge: Charge = 20) -> (Text, Text) {
  made = @report(low_charge: low_charge)
  (summary(made.confirmed()), summary(made.unconfirmed))
}

// What's listed, where nothing is unconfirmed.
pub fn Story.listed(self, low_charge: Charge = 20) -> Text {
  (listed, unconfirmed) = @shown(low_charge)
  expect unconfirmed == ""
  listed
}

// The same story, if nothing more happens until a week after minute 0.
pub fn Story.at_end_of_week(self) -> Story {
  var story = copy self
  story.wait_until(week)
  story
}

// A pickup is "b at Quay 2", and a bike that's away is "b gone from Quay". A dock is named with its
// bikes, as in "Quay 2 with b c".
fn summary(lists: Lists) -> Text {
  present = lists.pickups
    .flat_map(pickup => copy pickup.bikes)
    .map(it => "{it.bike} at {it.station} {it.dock else "?"}: {score(it.evidence)}")
  away = lists.away.map(it => "{it.bike} gone from {it.station}: {score(it.evidence)}")
  docks =
    lists.docks.map(it => "{it.station} {it.dock} with {it.bikes.join(" ")}: {score(it.evidence)}")
  (present + away + docks).join(", ")
}

// The points, the refusals and any quick returns, as in "12.0 for 24" or "12.0 for 8 + 2 quick".
fn score(tally: report.Tally) -> Text {
  quick = if tally.quick_returns > 0 { " + {tally.quick_returns} quick" } else { "" }
  "{tally.points} for {tally.passed_over}{quick}"
}
