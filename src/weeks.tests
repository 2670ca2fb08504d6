// Tells a week in which each station sends a true snapshot two minutes before every hour. The seven
// days are the minutes from 0 to `end`.
import ./records { Change, Event, Mover, Parked, Snapshot, Stop, Trip }
import ./samples { minute, undocked }
import ./stories { Story }

pub const hour = 60
pub const day = 24 * hour
pub const end = 7 * day

pub data Week {
  now: Int,
  standing: Map<Text, List<Parked>>,
  counters: Map<Text, Int> = Map(),
  events: List<Event> = [],
  trips: List<Trip> = [],
}

pub fn a_and_b() -> List<Parked> {
  [Parked { dock: "1", bike: "a" }, Parked { dock: "2", bike: "b" }]
}

// It begins with the snapshots before that hour, when the bikes are at Quay and the other is empty.
pub fn Week.new(bikes: List<Parked> = a_and_b(), from: Int = 3 * day, other: Str = "Mill") -> Week {
  var week = Week { now: from - 3, standing: Map.of_pairs([("Quay", bikes), (other, [])]) }
  week.wait_until(from)
  week
}

fn Week.add(edit self, station: Str, change: Change) {
  @counters.increment(station)
  @events.push(Event { station, seq: @counters[station], at: minute(@now), change })
}

pub fn Week.wait(edit self, minutes: Int) { @wait_until(@now + minutes) }

pub fn Week.wait_until(edit self, then: Int) {
  while @now < then {
    @now += 1
    if (@now + 2) % hour != 0 { continue }
    for station, bikes in copy @standing { @add(station, :snapshot(Snapshot(bikes))) }
  }
}

pub fn Week.dock(edit self, parked: Parked, station: Str = "Quay") {
  @standing.get_or_insert(station, []).push(parked)
  @add(station, :docked(parked))
}

// Returns the bike as it stood, and its station.
pub fn Week.undock(edit self, bike: Str, trip: Str? = none) -> (Parked, Text) {
  for station, bikes in copy @standing {
    parked = bikes.first_where(it => it.bike == bike) else continue
    @standing[station].retain(it => it.bike != bike)
    @add(station, undocked(bike, parked.dock, trip))
    return (parked, station)
  }

  panic("the bike isn't in a dock")
}

// The trip ends in a dock of the same name, unless another is given.
pub fn Week.ride(
  edit self,
  bike: Str,
  to: Str = "Quay",
  dock: Str? = none,
  minutes: Int = 10,
  by: Mover = :rider,
) {
  id = "trip {@trips.size}"
  (parked, station) = @undock(bike, id)
  start = Stop { station, at: minute(@now) }
  @wait(minutes)
  @dock(Parked { ..parked, dock: dock else parked.dock }, to)
  @trips.push(Trip { id, bike, by, start, end: Stop { station: to, at: minute(@now) } })
}

// Riders take bike a and bring it back, and it then stands for some minutes.
pub fn Week.rides(edit self, times: Int, pause: Int = 1) {
  for _ in 0..times {
    @ride("a")
    @wait(pause)
  }
}

// Nothing more happens until the seven days are over.
pub fn Week.finish(self) -> Story {
  var week = copy self
  week.wait_until(end)
  Story { now: week.now, events: week.events, trips: week.trips }
}
