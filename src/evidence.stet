// Decides which marks still count, given the repairs and the proper rides that came after them.
import ./history { Coverage, Mark }
import ./records { BikeId, Dock, Repair }
import ./timeline { Entry, Outcome }

// Every bike waits its turn now and then, so marks have to expire or each would be listed in the
// end. One ride isn't enough, since some riders put up with a bad bike.
const rides_to_clear_bike = 2

// A dock needs marks from several bikes before it's blamed, so it keeps them for longer.
const rides_to_clear_dock = 3

// A mark may be in both lists.
pub data Evidence { against_bikes: List<Mark>, against_docks: List<Mark>, coverage: Coverage }

pub spec fn follows_repairs(mark: Mark, repairs: [Repair]) -> Bool {
  every repair in repairs {
    if repair.bike == mark.bike and repair.completed_at is some(completed) { completed < mark.at }
  }
}

pub fn gather(entries: [Entry], repairs: [Repair]) -> Evidence {
  claim every mark in result.against_bikes { follows_repairs(mark, repairs) }

  repaired = latest_repairs(repairs)
  (ridden_bikes, ridden_docks) = clearing_rides(entries)

  var against_bikes = List<Mark>(), against_docks = List<Mark>()
  coverage = history.replay(entries, mark => {
    invariant every kept in against_bikes { follows_repairs(kept, repairs) }

    if is_after(mark, repaired.get(mark.bike)) and is_after(mark, ridden_bikes.get(mark.bike)) {
      against_bikes.push(mark)
    }

    // A repair doesn't clear the dock. If it did, a jammed dock could send one sound bike after
    // another to the workshop and never be noticed.
    if is_after(mark, ridden_docks.get(mark.dock)) { against_docks.push(mark) }
  })

  Evidence { against_bikes, against_docks, coverage }
}

fn is_after(mark: Mark, cleared_at: Moment?) -> Bool { mark.at > (cleared_at else return true) }

fn latest_repairs(repairs: [Repair]) -> Map<BikeId, Moment> {
  claim every repair in repairs {
    if repair.completed_at is some(completed) {
      result.get(repair.bike) is some(latest) and completed <= latest
    }
  }

  var latest = Map<BikeId, Moment>()
  for repair in repairs {
    completed = repair.completed_at else continue
    latest[repair.bike] = max(completed, latest.get(repair.bike) else completed)
  }

  latest
}

// A trip that the feed lacks may have been a proper ride. If it didn't count as one, the gap would
// leave a bike with more marks than the whole feed would have.
fn may_be_ride(outcome: Outcome) -> Bool { outcome is :ride | :unknown }

// For each bike and each dock that has had enough rides, when the earliest of its last few began.
fn clearing_rides(entries: [Entry]) -> (Map<BikeId, Moment>, Map<Dock, Moment>) {
  var bikes = Rides<BikeId> { needed: rides_to_clear_bike }
  var docks = Rides<Dock> { needed: rides_to_clear_dock }
  for entry in reverse entries {
    match entry {
      :event(event, some(outcome)) if may_be_ride(outcome) => {
        :undocked(taken) = event.change else panic("only an undocking has an outcome")
        bikes.add_earlier(taken.bike, event.at)
        docks.add_earlier(Dock { station: event.station, id: taken.dock }, event.at)
      }
      :stray(trip, outcome) if may_be_ride(outcome) => bikes.add_earlier(trip.bike, trip.start.at)
      else => {}
    }
  }

  (bikes.cleared_at, docks.cleared_at)
}

type Rides<K: Key + Copy + Owned> {
  needed: Int,
  counts: Map<K, Int> = Map(),
  cleared_at: Map<K, Moment> = Map(),
}

fn Rides.add_earlier(edit self, key: K, at: Moment) {
  @counts.increment(key)
  if @counts[key] == @needed { @cleared_at[key] = at }
}
