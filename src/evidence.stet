// Decides which marks still count, given the repairs and the proper rides that came after them.
import ./doubts { Doubt }
import ./gaps
import ./history { Coverage, Incident, Mark, Summary, Trouble }
import ./records { BikeId, Charge, Dock, Repair }
import ./repair_log { RepairLog, is_repaired_since }
import ./timeline { Entry, Outcome }
import ./witness { is_witnessed }

// Every bike waits its turn now and then, so marks have to expire or each would be listed in the
// end. One ride isn't enough, since some riders put up with a bad bike.
const rides_to_clear_bike = 2

// A dock needs marks from several bikes before it's blamed, so it keeps them for longer.
const rides_to_clear_dock = 3

// Marks that a whole feed might have had. They can excuse a bike or a dock, but never accuse one.
// They have no bike or no dock if it could have been any.
pub data Suspicion {
  bike: BikeId?,
  dock: Dock?,
  trouble: Trouble,
  count: Size,
  is_spared: Bool = false,
}

// A mark or a suspicion may be in both of its lists.
pub data Evidence {
  against_bikes: List<Mark>,
  against_docks: List<Mark>,
  about_bikes: List<Suspicion> = [],
  about_docks: List<Suspicion> = [],
}

// `sure` allows for all that gaps may hide. `recorded` goes by the records alone, so it keeps the
// marks that only hidden rides would clear, and has no suspicions.
pub data Readings { sure: Evidence, recorded: Evidence, coverage: Coverage }

spec fn is_admissible(
  gathered: Evidence,
  entries: [Entry],
  repairs: [Repair],
  low_charge: Charge,
) -> Bool {
  every mark in gathered.against_bikes { not is_repaired_since(mark.bike, mark.at, repairs) }
    and every mark in gathered.against_bikes { is_witnessed(entries, mark, low_charge) }
    and every mark in gathered.against_docks { is_witnessed(entries, mark, low_charge) }
}

// Whether just those marks against docks are spared that the workshop's records spare.
spec fn are_rightly_spared(gathered: Evidence, repairs: [Repair]) -> Bool {
  every mark in gathered.against_docks {
    mark.is_spared == repair_log.is_spared(mark.bike, mark.at, repairs)
  }
}

pub fn gather(entries: [Entry], repairs: [Repair], now: Moment, low_charge: Charge) -> Readings {
  claim is_admissible(result.sure, entries, repairs, low_charge)
  claim is_admissible(result.recorded, entries, repairs, low_charge)
  claim are_rightly_spared(result.sure, repairs) and are_rightly_spared(result.recorded, repairs)
  claim if repairs.all(it => not it.no_fault) {
    result.sure.about_docks.all(it => not it.is_spared)
  }

  claim result.recorded.about_bikes.is_empty() and result.recorded.about_docks.is_empty()

  log = RepairLog(repairs)
  known = latest_rides(entries, with_doubtful: false)

  Summary { marks, coverage, dropped } = history.replay(entries, low_charge, mark => {
    known.docks.keeps(mark.dock, mark.at) or known.bikes.keeps(mark.bike, mark.at)
  })

  var against_bikes = marks.filter(mark => {
    known.bikes.keeps(mark.bike, mark.at) and not log.has_repair_since(mark.bike, mark.at)
  })

  // A repair doesn't clear the dock. If it did, a jammed dock could send one sound bike after
  // another to the workshop and never be noticed.
  var against_docks = marks
  against_docks.retain(mark => known.docks.keeps(mark.dock, mark.at))
  for edit mark in against_docks { mark = with_sparing(mark, log.spares(mark.bike, mark.at)) }

  on_record = latest_rides(entries, with_doubtful: true)
  recorded = Evidence {
    against_bikes: against_bikes.filter(mark => on_record.bikes.keeps(mark.bike, mark.at)),
    against_docks: against_docks.filter(mark => on_record.docks.keeps(mark.dock, mark.at)),
  }

  feed_gaps = gaps.find(entries, now)
  var possible = Rides {}  // This only has the bikes and the docks that are in doubt.
  var about_bikes = List<Suspicion>(), about_docks = List<Suspicion>()
  for doubt in doubts.find(entries, feed_gaps, dropped, low_charge) {
    possible.suppose(doubt, known)
    if doubt.bike is some(bike)
        and not log.has_repair_since(bike, doubt.at)
        and known.bikes.keeps(bike, doubt.at) {
      about_bikes.append(hidden_by(doubt))
    }

    if doubt.dock is some(dock) and known.docks.keeps(dock, doubt.at) {
      from = if doubt.since is some(position) { entries[position].at() } else { doubt.at }
      is_spared = doubt.bike is some(bike) and log.may_spare(bike, from, doubt.at)
      about_docks.append(hidden_by(doubt, is_spared))
    }
  }

  keep_or_suspect(edit against_bikes, edit about_bikes, it => possible.bikes.keeps(it.bike, it.at))
  keep_or_suspect(edit against_docks, edit about_docks, it => possible.docks.keeps(it.dock, it.at))

  with_gaps = Coverage { ..coverage, interrupted_stations: feed_gaps.interrupted_stations() }
  sure = Evidence { against_bikes, against_docks, about_bikes, about_docks }
  Readings { sure, recorded, coverage: with_gaps }
}

// The mark stays shared unless it has to change.
fn with_sparing(mark: Mark, is_spared: Bool) -> Mark {
  claim result.value == Incident { ..mark.value, is_spared }

  if mark.is_spared == is_spared { return mark }
  Frozen.of(Incident { ..mark.value, is_spared })
}

fn hidden_by(doubt: Doubt, is_spared: Bool = false) -> List<Suspicion> {
  // A refusal weighs the most when there were only two bikes.
  [(Trouble.passed_over(among: 2), doubt.refusals), (Trouble.quick_return, doubt.quick_returns)]
    .filter(((_, count)) => count > 0)
    .map(((trouble, count)) => Suspicion {
      bike: doubt.bike,
      dock: doubt.dock,
      trouble,
      count,
      is_spared,
    })
}

fn keep_or_suspect(
  edit marks: List<Mark>,
  edit suspicions: List<Suspicion>,
  is_sure: fn(Mark) -> Bool,
) {
  claim every mark in marks { (old marks).has(mark) }
  claim if (old marks).all(it => not it.is_spared)
      and (old suspicions).all(it => not it.is_spared) {
    suspicions.all(it => not it.is_spared)
  }

  suspicions.append(as_suspicions(marks.filter(it => not is_sure(it))))
  marks.retain(it => is_sure(it))
}

// Marks that differ only in time make one suspicion, since an outage can put millions in doubt.
fn as_suspicions(marks: [Mark]) -> List<Suspicion> {
  claim if marks.all(it => not it.is_spared) { result.all(it => not it.is_spared) }

  marks.group_by(it => (it.bike, it.dock, it.trouble, it.is_spared)).map((_, alike) => {
    Incident { bike, dock, trouble, is_spared, .. } = alike[0].value
    Suspicion { bike, dock, trouble, count: alike.size, is_spared }
  })
}

type Rides {
  bikes: LatestRides<BikeId> = LatestRides { needed: rides_to_clear_bike },
  docks: LatestRides<Dock> = LatestRides { needed: rides_to_clear_dock },
}

spec fn counts_as_ride(outcome: Outcome, with_doubtful: Bool) -> Bool {
  outcome is :ride or (with_doubtful and outcome is :unfinished | :unknown)
}

spec fn began_ride(entries: [Entry], bike: BikeId, at: Moment, with_doubtful: Bool) -> Bool {
  any entry in entries {
    match entry {
      :event(event, some(outcome)) => counts_as_ride(outcome, with_doubtful)
        and event.change is :undocked(taken)
        and taken.bike == bike
        and event.at == at
      :stray(trip, outcome) =>
        counts_as_ride(outcome, with_doubtful) and trip.bike == bike and trip.start.at == at
      else => false
    }
  }
}

spec fn ride_left_dock(entries: [Entry], dock: Dock, at: Moment, with_doubtful: Bool) -> Bool {
  any entry in entries {
    entry is :event(event, some(outcome))
      and counts_as_ride(outcome, with_doubtful)
      and event.change is :undocked(taken)
      and event.station == dock.station
      and taken.dock == dock.id
      and event.at == at
  }
}

// A departure is doubtful if its trip is missing or has no end.
fn latest_rides(entries: [Entry], with_doubtful: Bool) -> Rides {
  // Neither a staff move nor a quick return is ever a sign that a bike or a dock is fine.
  claim every bike, times in result.bikes.times {
    every at in times { began_ride(entries, bike, at, with_doubtful) }
  }

  claim every dock, times in result.docks.times {
    every at in times { ride_left_dock(entries, dock, at, with_doubtful) }
  }

  var rides = Rides {}
  for entry in reverse entries {
    match entry {
      :event(event, some(outcome)) if is_ride(outcome, with_doubtful) => {
        :undocked(taken) = event.change else panic("only an undocking has an outcome")
        rides.bikes.add(taken.bike, event.at)
        rides.docks.add(Dock { station: event.station, id: taken.dock }, event.at)
      }
      :stray(trip, outcome) if is_ride(outcome, with_doubtful) =>
        rides.bikes.add(trip.bike, trip.start.at)
      else => {}
    }
  }

  rides
}

fn is_ride(outcome: Outcome, with_doubtful: Bool) -> Bool {
  if outcome.is_in_doubt() { with_doubtful } else { outcome.may_be_ride }
}

// A ride that a gap may hide has to count, or the gap would leave more marks than the whole feed.
fn Rides.suppose(edit self, doubt: Doubt, known: Rides) {
  if doubt.rides == 0 { return }
  if doubt.bike is some(bike) { @bikes.suppose(bike, doubt, known.bikes) }
  if doubt.dock is some(dock) { @docks.suppose(dock, doubt, known.docks) }
}

// When each bike's or dock's last few rides began, with the latest first.
type LatestRides<K: Key + Copy + Owned> { needed: Size, times: Map<K, List<Moment>> = Map() }

fn LatestRides.add(edit self, key: K, at: Moment) {
  edit times = @times.get_or_insert(key, [])
  times.insert(times.count(other => other >= at), at)
  times.truncate(@needed)
}

fn LatestRides.suppose(edit self, key: K, doubt: Doubt, known: LatestRides<K>) {
  if not @times.has(key) and known.times.get(key) is some(times) { @times[key] = times }
  for _ in 0..min(doubt.rides, @needed) { @add(key, doubt.at) }
}

// Whether a mark from that time still counts.
fn LatestRides.keeps(self, key: K, at: Moment) -> Bool {
  times = @times.get(key) else return true
  at > (times.get(@needed - 1) else return true)
}
