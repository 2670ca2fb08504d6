// The lists that the warehouse gets.
import json { Json }
import ./batteries { Battery }
import ./blame { Blamed, Verdict }
import ./conditions { Condition }
import ./history { Coverage, Mark }
import ./records { BikeId, Charge, DockId, Event, Kind, Repair, StationId, Trip, is_flat }
import ./repair_log { is_repaired_since }
import ./timeline { Entry }
import ./whereabouts { Place }
import ./witness { is_by_rider, is_witnessed }

pub type Points = Decimal(1)

pub data Tally { points: Points, passed_over: Int, quick_returns: Int, since: Moment }

// `docks_tried` counts the docks in which the bike did badly. If it's 1, the dock may be at fault.
pub data Bike {
  bike: BikeId,
  kind: Kind?,
  station: StationId,
  dock: DockId?,
  last_seen: Moment,
  evidence: Tally,
  docks_tried: Int,
}

// Report's own `writes_null` doesn't reach the records inside it.
pub Bike is Json { writes_null = true }

pub data Pickup { station: StationId, bikes: List<Bike> }
pub data Dock { station: StationId, dock: DockId, evidence: Tally, bikes: List<BikeId> }

// `away` has the bad bikes that aren't at any station now.
pub data Lists { pickups: List<Pickup>, away: List<Bike>, docks: List<Dock> }

pub fn Lists.is_empty(self) -> Bool {
  @pickups.is_empty() and @away.is_empty() and @docks.is_empty()
}

// The confirmed lists are at the top level of the JSON.
pub data Report {
  from: Moment,
  to: Moment,
  coverage: Coverage,
  pickups: List<Pickup>,
  away: List<Bike>,
  docks: List<Dock>,
  batteries: List<Battery>,
  unconfirmed: Lists,
}

pub Report is Json { writes_null = true }

pub fn Report.confirmed(self) -> Lists { Lists { pickups: @pickups, away: @away, docks: @docks } }

pub data Window { from: Moment, to: Moment }

pub fn Window.has(self, at: Moment) -> Bool { @from <= at < @to }

pub data Tuning { quick_limit: Duration, threshold: blame.Threshold, low_charge: Charge }

pub fn make(
  window: Window,
  take events: List<Event>,
  take trips: List<Trip>,
  repairs: [Repair],
  tuning: Tuning,
) -> Report {
  // Staff alone can't get anything listed.
  claim if (old trips).all(trip => trip.by is :staff) {
    result.confirmed().is_empty() and result.unconfirmed.is_empty()
  }

  claim evidence_begins_after_repairs(result.confirmed(), repairs)
  claim evidence_begins_after_repairs(result.unconfirmed, repairs)

  // No bike or dock is both listed and unconfirmed.
  claim every bike: BikeId {
    not (has_bike(result.confirmed(), bike) and has_bike(result.unconfirmed, bike))
  }

  claim every listed in result.docks {
    result.unconfirmed.docks.all(it => it.station != listed.station or it.dock != listed.dock)
  }

  // No bike is both a pickup and a battery to swap.
  claim every battery in result.batteries {
    every pickup in result.pickups { pickup.bikes.all(it => it.bike != battery.bike) }
  }

  // Nobody is sent to a battery that was reported as fine, or that the workshop has had since.
  claim every battery in result.batteries {
    battery.charge < tuning.low_charge
      and not is_repaired_since(battery.bike, battery.reported, repairs)
  }

  events.retain(event => window.has(event.at))
  trips.retain(trip => window.has(trip.start.at))
  (entries, verdict) = examine(events, trips, repairs, window.to, tuning)
  fleet = conditions.latest(entries)
  bad_bikes = (verdict.listed.bikes + verdict.unconfirmed.bikes).map(bad => bad.bike)
  flat = fleet.filter((_, it) => is_flat(it.charge, tuning.low_charge)).keys()
  places = whereabouts.locate(Set.of(bad_bikes + flat), entries, trips)
  Lists { pickups, away, docks } = arrange(verdict.listed, places, fleet)
  picked_up = Set.of(pickups.flat_map(pickup => pickup.bikes.map(it => it.bike)))
  Report {
    from: window.from,
    to: window.to,
    coverage: verdict.coverage,
    pickups,
    away,
    docks,
    batteries: batteries.to_swap(fleet, places, picked_up, repairs, tuning.low_charge),
    unconfirmed: arrange(verdict.unconfirmed, places, fleet),
  }
}

spec fn has_bike(lists: Lists, bike: BikeId) -> Bool {
  lists.away.any(it => it.bike == bike)
    or lists.pickups.any(pickup => pickup.bikes.any(it => it.bike == bike))
}

// Whether each bike's evidence begins after each of its completed repairs.
spec fn evidence_begins_after_repairs(lists: Lists, repairs: [Repair]) -> Bool {
  lists.away.all(it => not is_repaired_since(it.bike, it.evidence.since, repairs))
    and every pickup in lists.pickups {
      pickup.bikes.all(it => not is_repaired_since(it.bike, it.evidence.since, repairs))
    }
}

fn examine(
  take events: List<Event>,
  trips: [Trip],
  repairs: [Repair],
  now: Moment,
  tuning: Tuning,
) -> (List<Entry>, Verdict) {
  claim are_by_riders(result.1.listed, old events, trips, tuning.quick_limit)
  claim are_by_riders(result.1.unconfirmed, old events, trips, tuning.quick_limit)
  claim blame.are_founded(result.1.listed, result.0, tuning.threshold, tuning.low_charge)
  claim blame.are_founded(result.1.unconfirmed, result.0, tuning.threshold, tuning.low_charge)
  claim blame.marks_are_after_repairs(result.1.listed, repairs)
  claim blame.marks_are_after_repairs(result.1.unconfirmed, repairs)
  claim blame.are_apart(result.1.listed, result.1.unconfirmed)
  claim if trips.all(trip => trip.by is :staff) {
    blames_nothing(result.1.listed) and blames_nothing(result.1.unconfirmed)
  }

  entries = timeline.join(events, trips, tuning.quick_limit)
  verdict = blame.find(entries, repairs, now, tuning.threshold, tuning.low_charge)
  (entries, verdict)
}

// Whether all that counts against a bike or a dock is a rider's doing, by the feed's own records.
spec fn are_by_riders(blamed: Blamed, events: [Event], trips: [Trip], limit: Duration) -> Bool {
  blamed.bikes.all(bad => bad.marks.all(mark => is_by_rider(mark, events, trips, limit)))
    and blamed.docks.all(bad => bad.marks.all(mark => is_by_rider(mark, events, trips, limit)))
}

spec fn blames_nothing(blamed: Blamed) -> Bool {
  blamed.bikes.is_empty() and blamed.docks.is_empty()
}

spec fn is_blamed(listed: Bike, blamed: Blamed) -> Bool {
  any bad in blamed.bikes {
    bad.bike == listed.bike and sums_up(listed.evidence, bad.marks)
  }
}

spec fn sums_up(summed: Tally, marks: [Mark]) -> Bool {
  summed.points.units == blame.total(marks) * 10 / blame.point
    and summed.passed_over == marks.count(mark => mark.trouble is :passed_over(_))
    and summed.quick_returns == marks.count(mark => mark.trouble is :quick_return)
    and marks.any(mark => mark.at == summed.since)
    and marks.all(mark => mark.at >= summed.since)
}

// Stations are in order of name, and within one the strongest case comes first.
fn arrange(blamed: Blamed, places: Map<BikeId, Place>, fleet: Map<BikeId, Condition>) -> Lists {
  // The lists have just the bikes and the docks that are blamed, with their own evidence.
  claim every pickup in result.pickups {
    not pickup.bikes.is_empty() and every listed in pickup.bikes {
      is_blamed(listed, blamed) and listed.station == pickup.station
    }
  }

  claim every listed in result.away { is_blamed(listed, blamed) }
  claim every bad in blamed.bikes { has_bike(result, bad.bike) }

  claim every listed in result.docks {
    any bad in blamed.docks {
      bad.dock.station == listed.station
        and bad.dock.id == listed.dock
        and sums_up(listed.evidence, bad.marks)
    }
  }

  claim every bad in blamed.docks {
    result.docks.any(it => it.station == bad.dock.station and it.dock == bad.dock.id)
  }

  var present = List<Bike>(), away = List<Bike>()
  for index, bad in blamed.bikes {
    invariant every listed in present + away { is_blamed(listed, blamed) }
    invariant every done in blamed.bikes[..index] {
      present.any(it => it.bike == done.bike) or away.any(it => it.bike == done.bike)
    }

    place = places.get(bad.bike) else panic("each mark comes from an event that names its bike")
    bike = Bike {
      bike: bad.bike,
      kind: fleet.get(bad.bike)?.kind,
      station: place.station,
      dock: if place.spot is :in_dock(id) { id } else { none },
      last_seen: place.seen_at,
      evidence: tally(bad.marks),
      docks_tried: Set.of(bad.marks.map(mark => mark.dock)).size,
    }

    if place.spot is :gone { away.push(bike) } else { present.push(bike) }
  }

  present.sort_by(it => (it.station[..], -it.evidence.points.units, it.bike[..]))
  away.sort_by(it => (it.station[..], -it.evidence.points.units, it.bike[..]))
  pickups = by_station(present)

  var docks = blamed.docks.map(bad => Dock {
    station: bad.dock.station,
    dock: bad.dock.id,
    evidence: tally(bad.marks),
    bikes: Set.of(bad.marks.map(mark => mark.bike)).keys().sorted(),
  })

  docks.sort_by(it => (it.station[..], -it.evidence.points.units, it.dock[..]))

  Lists { pickups, away, docks }
}

fn by_station(present: [Bike]) -> List<Pickup> {
  claim every pickup in result {
    not pickup.bikes.is_empty()
      and every bike in pickup.bikes { present.has(bike) and bike.station == pickup.station }
  }

  claim every bike in present { result.any(pickup => pickup.bikes.has(bike)) }

  present.group_by(it => it.station).map((station, bikes) => Pickup { station, bikes })
}

fn tally(marks: [Mark]) -> Tally {
  claim sums_up(result, marks)

  Tally {
    points: Points.units(blame.score(marks) / (blame.point / 10)),
    passed_over: marks.count(mark => mark.trouble is :passed_over(_)),
    quick_returns: marks.count(mark => mark.trouble is :quick_return),
    since: marks.map(mark => mark.at).min() else panic("nothing is blamed without a mark"),
  }
}
