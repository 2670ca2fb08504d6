// Tells what happened at Quay an event at a time, and sums up the report on it.
import ./blame { point }
import ./records { Change, Event, Mover, Repair, Trip }
import ./report { Lists, Report, Tuning, Window }
import ./samples { docked, minute, snapshot, trip, undocked }

// `now` is the minute of the next event.
pub data Story {
  now: Int = 0,
  counters: Map<Text, Int> = Map(),
  events: List<Event> = [],
  trips: List<Trip> = [],
  repairs: List<Repair> = [],
}

pub fn Story.add(edit self, change: Change, station: Str = "Quay") {
  @counters.increment(station)
  @events.push(Event { station, seq: @counters[station], at: minute(@now), change })
  @now += 1
}

// Quay skips some numbers, and then sends a snapshot.
pub fn Story.gap(edit self, skipped: Int = 2, bikes: [Str] = ["a", "b"]) {
  @counters["Quay"] += skipped
  @add(snapshot(bikes))
}

// The trip ends in a dock of the same name.
pub fn Story.ride(
  edit self,
  bike: Str,
  dock: Str,
  to: Str = "Quay",
  by: Mover = :rider,
  minutes: Int = 10,
) {
  id = "trip {@now}"
  @trips.push(trip(id, bike, @now, @now + minutes, to, by))
  @add(undocked(bike, dock, id))
  @now += minutes - 1
  @add(docked(bike, dock), to)
}

// Bike b stands in dock 2 while riders take bike a.
pub fn passed_over(times: Int = 24) -> Story {
  var story = Story {}
  story.add(snapshot(["a", "b"]))
  for _ in 0..times { story.ride("a", "1") }
  story
}

// The options are the defaults.
pub fn Story.report(self) -> Report {
  window = Window { from: minute(@now) - 24h * 7, to: minute(@now) }
  tuning = Tuning { quick_limit: 3m, threshold: 12 * point, low_charge: 20 }
  report.make(window, @events, @trips, @repairs, tuning)
}

// What's listed and what's unconfirmed.
pub fn Story.shown(self) -> (Text, Text) {
  made = @report()
  (summary(made.confirmed()), summary(made.unconfirmed))
}

fn summary(lists: Lists) -> Text {
  present = lists.pickups
    .flat_map(pickup => copy pickup.bikes)
    .map(it => "{it.bike} at {it.station} {it.dock else "?"}: {score(it.evidence)}")
  away = lists.away.map(it => "{it.bike} gone from {it.station}: {score(it.evidence)}")
  docks =
    lists.docks.map(it => "{it.station} {it.dock} with {it.bikes.join(" ")}: {score(it.evidence)}")
  (present + away + docks).join(", ")
}

fn score(tally: report.Tally) -> Text { "{tally.points} for {tally.passed_over}" }
