// The two lists that the warehouse gets.
import json { Json }
import ./blame { Findings }
import ./history { Coverage, Mark }
import ./records { BikeId, DockId, Event, Repair, StationId, Trip }
import ./timeline
import ./whereabouts { Place }

pub type Points = Decimal(1)

pub data Tally { points: Points, passed_over: Int, quick_returns: Int, since: Moment }

// `docks_tried` counts the docks in which the bike did badly. If it's 1, the dock may be at fault.
pub data Bike {
  bike: BikeId,
  station: StationId,
  dock: DockId?,
  last_seen: Moment,
  evidence: Tally,
  docks_tried: Int,
}

// Report's own `writes_null` doesn't reach the records inside it.
pub Bike is Json { writes_null = true }

pub data Pickup { station: StationId, bikes: List<Bike> }
pub data Dock { station: StationId, dock: DockId, evidence: Tally, bikes: List<BikeId> }

// `away` has the bad bikes that aren't at any station now.
pub data Report {
  from: Moment,
  to: Moment,
  coverage: Coverage,
  pickups: List<Pickup>,
  away: List<Bike>,
  docks: List<Dock>,
}

pub Report is Json { writes_null = true }

pub data Window { from: Moment, to: Moment }

pub fn Window.has(self, at: Moment) -> Bool { @from <= at < @to }

pub data Tuning { quick_limit: Duration, threshold: blame.Threshold }

pub fn make(
  window: Window,
  take events: List<Event>,
  take trips: List<Trip>,
  repairs: [Repair],
  tuning: Tuning,
) -> Report {
  events.retain(event => window.has(event.at))
  trips.retain(trip => window.has(trip.start.at))
  entries = timeline.join(events, trips, tuning.quick_limit)
  findings = blame.find(entries, repairs, window.to, tuning.threshold)
  places = whereabouts.locate(Set.of(findings.bikes.map(bad => bad.bike)), entries, trips)
  arrange(window, findings, places)
}

// Stations are in order of name, and within one the strongest case comes first.
fn arrange(window: Window, findings: Findings, places: Map<BikeId, Place>) -> Report {
  var present = List<Bike>(), away = List<Bike>()
  for bad in findings.bikes {
    place = places.get(bad.bike) else panic("each mark comes from an event that names its bike")
    bike = Bike {
      bike: bad.bike,
      station: place.station,
      dock: if place.spot is :in_dock(id) { id } else { none },
      last_seen: place.seen_at,
      evidence: tally(bad.marks),
      docks_tried: Set.of(bad.marks.map(mark => mark.dock)).size,
    }

    if place.spot is :gone { away.push(bike) } else { present.push(bike) }
  }

  present.sort_by(it => (it.station[..], -it.evidence.points.units, it.bike[..]))
  away.sort_by(it => (it.station[..], -it.evidence.points.units, it.bike[..]))
  pickups = present.group_by(it => it.station).map((station, bikes) => Pickup { station, bikes })

  var docks = findings.docks.map(bad => Dock {
    station: bad.dock.station,
    dock: bad.dock.id,
    evidence: tally(bad.marks),
    bikes: Set.of(bad.marks.map(mark => mark.bike)).keys().sorted(),
  })

  docks.sort_by(it => (it.station[..], -it.evidence.points.units, it.dock[..]))

  Report { from: window.from, to: window.to, coverage: findings.coverage, pickups, away, docks }
}

fn tally(marks: [Mark]) -> Tally {
  Tally {
    points: Points.units(blame.score(marks) / (blame.point / 10)),
    passed_over: marks.count(mark => mark.trouble is :passed_over(_)),
    quick_returns: marks.count(mark => mark.trouble is :quick_return),
    since: marks.map(mark => mark.at).min() else panic("nothing is blamed without a mark"),
  }
}
