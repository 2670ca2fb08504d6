// Counts the proper rides that make marks expire. There are three counts, each wider than the last:
// - A ride is certain if its trip has ended and shows that it was one.
// - It's presumed if the feed has the departure, even if its trip is missing or has no end.
// - It's possible if a gap may hide it.
import ./doubts { Doubt }
import ./records { BikeId, Dock }
import ./timeline { Entry, Outcome }

// Every bike waits its turn now and then, so marks have to expire or each would be listed in the
// end. One ride isn't enough, since some riders put up with a bad bike.
const rides_to_clear_bike = 2

// A dock needs marks from several bikes before it's blamed, so it keeps them for longer.
const rides_to_clear_dock = 3

pub type Rides {
  bikes: LatestRides<BikeId> = LatestRides { needed: rides_to_clear_bike },
  docks: LatestRides<Dock> = LatestRides { needed: rides_to_clear_dock },
}

pub fn Rides.new() -> Rides { Rides {} }
pub fn certain(entries: [Entry]) -> Rides { latest_rides(entries, with_doubtful: false) }
pub fn presumed(entries: [Entry]) -> Rides { latest_rides(entries, with_doubtful: true) }

// Whether a mark from that time still counts, for all that these rides say.
pub fn Rides.keeps_on_bike(self, bike: BikeId, at: Moment) -> Bool { @bikes.keeps(bike, at) }
pub fn Rides.keeps_on_dock(self, dock: Dock, at: Moment) -> Bool { @docks.keeps(dock, at) }

spec fn counts_as_ride(outcome: Outcome, with_doubtful: Bool) -> Bool {
  outcome is :ride or (with_doubtful and outcome is :unfinished | :unknown)
}

spec fn began_ride(entries: [Entry], bike: BikeId, at: Moment, with_doubtful: Bool) -> Bool {
  any entry in entries {
    match entry {
      :event(event, some(outcome)) => counts_as_ride(outcome, with_doubtful)
        and event.change is :undocked(taken)
        and taken.bike == bike
        and event.at == at
      :stray(trip, outcome) =>
        counts_as_ride(outcome, with_doubtful) and trip.bike == bike and trip.start.at == at
      else => false
    }
  }
}

spec fn ride_left_dock(entries: [Entry], dock: Dock, at: Moment, with_doubtful: Bool) -> Bool {
  any entry in entries {
    entry is :event(event, some(outcome))
      and counts_as_ride(outcome, with_doubtful)
      and event.change is :undocked(taken)
      and event.station == dock.station
      and taken.dock == dock.id
      and event.at == at
  }
}

// A departure is doubtful if its trip is missing or has no end.
fn latest_rides(entries: [Entry], with_doubtful: Bool) -> Rides {
  // Neither a staff move nor a quick return is ever a sign that a bike or a dock is fine.
  claim every bike, times in result.bikes.times {
    every at in times { began_ride(entries, bike, at, with_doubtful) }
  }

  claim every dock, times in result.docks.times {
    every at in times { ride_left_dock(entries, dock, at, with_doubtful) }
  }

  var rides = Rides {}
  for entry in reverse entries {
    match entry {
      :event(event, some(outcome)) if is_ride(outcome, with_doubtful) => {
        :undocked(taken) = event.change else panic("only an undocking has an outcome")
        rides.bikes.add(taken.bike, event.at)
        rides.docks.add(Dock { station: event.station, id: taken.dock }, event.at)
      }
      :stray(trip, outcome) if is_ride(outcome, with_doubtful) =>
        rides.bikes.add(trip.bike, trip.start.at)
      else => {}
    }
  }

  rides
}

fn is_ride(outcome: Outcome, with_doubtful: Bool) -> Bool {
  if outcome.is_in_doubt() { with_doubtful } else { outcome.may_be_ride }
}

// A ride that a gap may hide has to count, or the gap would leave more marks than the whole feed.
// To save memory, a bike or a dock only gets its certain rides here once it has a possible one.
pub fn Rides.suppose(edit self, doubt: Doubt, certain_rides: Rides) {
  if doubt.rides == 0 { return }
  if doubt.bike is some(bike) { @bikes.suppose(bike, doubt, certain_rides.bikes) }
  if doubt.dock is some(dock) { @docks.suppose(dock, doubt, certain_rides.docks) }
}

// When each bike's or dock's last few rides began, with the latest first.
type LatestRides<K: Key + Copy + Owned> { needed: Size, times: Map<K, List<Moment>> = Map() }

fn LatestRides.add(edit self, key: K, at: Moment) {
  edit times = @times.get_or_insert(key, [])
  times.insert(times.count(other => other >= at), at)
  times.truncate(@needed)
}

fn LatestRides.suppose(edit self, key: K, doubt: Doubt, certain_rides: LatestRides<K>) {
  if not @times.has(key) and certain_rides.times.get(key) is some(times) { @times[key] = times }
  for _ in 0..min(doubt.rides, @needed) { @add(key, doubt.at) }
}

fn LatestRides.keeps(self, key: K, at: Moment) -> Bool {
  times = @times.get(key) else return true
  at > (times.get(@needed - 1) else return true)
}
