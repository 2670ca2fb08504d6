// The two lists that the warehouse gets.
import json { Json }
import ./blame { Findings, Verdict }
import ./evidence as gathering
import ./history { Coverage, Mark }
import ./records { BikeId, DockId, Event, Repair, StationId, Trip }
import ./timeline { Entry }
import ./whereabouts { Place }
import ./witness { is_by_rider, is_witnessed }

pub type Points = Decimal(1)

pub data Tally { points: Points, passed_over: Int, quick_returns: Int, since: Moment }

// `docks_tried` counts the docks in which the bike did badly. If it's 1, the dock may be at fault.
pub data Bike {
  bike: BikeId,
  station: StationId,
  dock: DockId?,
  last_seen: Moment,
  evidence: Tally,
  docks_tried: Int,
}

// Report's own `writes_null` doesn't reach the records inside it.
pub Bike is Json { writes_null = true }

pub data Pickup { station: StationId, bikes: List<Bike> }
pub data Dock { station: StationId, dock: DockId, evidence: Tally, bikes: List<BikeId> }

// `away` has the bad bikes that aren't at any station now.
pub data Report {
  from: Moment,
  to: Moment,
  coverage: Coverage,
  pickups: List<Pickup>,
  away: List<Bike>,
  docks: List<Dock>,
}

pub Report is Json { writes_null = true }

pub data Window { from: Moment, to: Moment }

pub fn Window.has(self, at: Moment) -> Bool { @from <= at < @to }

pub data Tuning { quick_limit: Duration, threshold: blame.Threshold }

pub fn make(
  window: Window,
  take events: List<Event>,
  take trips: List<Trip>,
  repairs: [Repair],
  tuning: Tuning,
) -> Report {
  // Staff alone can't get anything listed.
  claim if (old trips).all(trip => trip.by is :staff) {
    result.pickups.is_empty() and result.away.is_empty() and result.docks.is_empty()
  }

  // A listed bike's evidence begins after each of its completed repairs.
  claim every pickup in result.pickups {
    every bike in pickup.bikes { follows_repairs(bike, repairs) }
  }

  claim every bike in result.away { follows_repairs(bike, repairs) }

  events.retain(event => window.has(event.at))
  trips.retain(trip => window.has(trip.start.at))
  (entries, verdict) = examine(events, trips, repairs, window.to, tuning)
  places = whereabouts.locate(Set.of(verdict.listed.bikes.map(bad => bad.bike)), entries, trips)
  arrange(window, verdict.coverage, verdict.listed, places)
}

spec fn follows_repairs(listed: Bike, repairs: [Repair]) -> Bool {
  every repair in repairs {
    if repair.bike == listed.bike and repair.completed_at is some(completed) {
      completed < listed.evidence.since
    }
  }
}

fn examine(
  take events: List<Event>,
  trips: [Trip],
  repairs: [Repair],
  now: Moment,
  tuning: Tuning,
) -> (List<Entry>, Verdict) {
  // All that counts against a bike or a dock is a rider's doing, by the feed's own records.
  claim every bad in result.1.listed.bikes {
    every mark in bad.marks {
      mark.bike == bad.bike
        and is_witnessed(result.0, mark)
        and is_by_rider(mark, old events, trips, tuning.quick_limit)
    }
  }

  claim every bad in result.1.listed.docks {
    every mark in bad.marks {
      mark.dock == bad.dock
        and is_witnessed(result.0, mark)
        and is_by_rider(mark, old events, trips, tuning.quick_limit)
    }
  }

  claim every bad in result.1.listed.bikes {
    every mark in bad.marks { gathering.follows_repairs(mark, repairs) }
  }

  claim if trips.all(trip => trip.by is :staff) {
    result.1.listed.bikes.is_empty() and result.1.listed.docks.is_empty()
  }

  entries = timeline.join(events, trips, tuning.quick_limit)
  verdict = blame.find(entries, repairs, now, tuning.threshold)
  (entries, verdict)
}

spec fn is_found(listed: Bike, findings: Findings) -> Bool {
  any bad in findings.bikes {
    bad.bike == listed.bike and sums_up(listed.evidence, bad.marks)
  }
}

spec fn sums_up(summed: Tally, marks: [Mark]) -> Bool {
  summed.points.units == blame.total(marks) * 10 / blame.point
    and summed.passed_over == marks.count(mark => mark.trouble is :passed_over(_))
    and summed.quick_returns == marks.count(mark => mark.trouble is :quick_return)
    and marks.any(mark => mark.at == summed.since)
    and marks.all(mark => mark.at >= summed.since)
}

// Stations are in order of name, and within one the strongest case comes first.
fn arrange(
  window: Window,
  coverage: Coverage,
  findings: Findings,
  places: Map<BikeId, Place>,
) -> Report {
  // The lists have just the bikes and the docks that were found, with their own evidence.
  claim every pickup in result.pickups {
    not pickup.bikes.is_empty() and every listed in pickup.bikes {
      is_found(listed, findings) and listed.station == pickup.station
    }
  }

  claim every listed in result.away { is_found(listed, findings) }
  claim every bad in findings.bikes {
    result.away.any(it => it.bike == bad.bike)
      or result.pickups.any(pickup => pickup.bikes.any(it => it.bike == bad.bike))
  }

  claim every listed in result.docks {
    any bad in findings.docks {
      bad.dock.station == listed.station
        and bad.dock.id == listed.dock
        and sums_up(listed.evidence, bad.marks)
    }
  }

  claim every bad in findings.docks {
    result.docks.any(it => it.station == bad.dock.station and it.dock == bad.dock.id)
  }

  var present = List<Bike>(), away = List<Bike>()
  for index, bad in findings.bikes {
    invariant every listed in present + away { is_found(listed, findings) }
    invariant every done in findings.bikes[..index] {
      present.any(it => it.bike == done.bike) or away.any(it => it.bike == done.bike)
    }

    place = places.get(bad.bike) else panic("each mark comes from an event that names its bike")
    bike = Bike {
      bike: bad.bike,
      station: place.station,
      dock: if place.spot is :in_dock(id) { id } else { none },
      last_seen: place.seen_at,
      evidence: tally(bad.marks),
      docks_tried: Set.of(bad.marks.map(mark => mark.dock)).size,
    }

    if place.spot is :gone { away.push(bike) } else { present.push(bike) }
  }

  present.sort_by(it => (it.station[..], -it.evidence.points.units, it.bike[..]))
  away.sort_by(it => (it.station[..], -it.evidence.points.units, it.bike[..]))
  pickups = by_station(present)

  var docks = findings.docks.map(bad => Dock {
    station: bad.dock.station,
    dock: bad.dock.id,
    evidence: tally(bad.marks),
    bikes: Set.of(bad.marks.map(mark => mark.bike)).keys().sorted(),
  })

  docks.sort_by(it => (it.station[..], -it.evidence.points.units, it.dock[..]))

  Report { from: window.from, to: window.to, coverage, pickups, away, docks }
}

fn by_station(present: [Bike]) -> List<Pickup> {
  claim every pickup in result {
    not pickup.bikes.is_empty()
      and every bike in pickup.bikes { present.has(bike) and bike.station == pickup.station }
  }

  claim every bike in present { result.any(pickup => pickup.bikes.has(bike)) }

  present.group_by(it => it.station).map((station, bikes) => Pickup { station, bikes })
}

fn tally(marks: [Mark]) -> Tally {
  claim sums_up(result, marks)

  Tally {
    points: Points.units(blame.score(marks) / (blame.point / 10)),
    passed_over: marks.count(mark => mark.trouble is :passed_over(_)),
    quick_returns: marks.count(mark => mark.trouble is :quick_return),
    since: marks.map(mark => mark.at).min() else panic("nothing is blamed without a mark"),
  }
}
