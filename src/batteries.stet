// Decides whose batteries to swap. This blames nothing, so it goes by the latest word on record.
import ./conditions { Condition }
import ./evidence
import ./records { BikeId, Charge, DockId, Repair, StationId, is_flat }
import ./whereabouts { Place }

pub data Battery {
  station: StationId,
  dock: DockId,
  bike: BikeId,
  charge: Charge,
  reported: Moment,
}

// `places` has to have each flat bike. Stations are in order of name, and within one the lowest
// charge comes first.
pub fn to_swap(
  fleet: Map<BikeId, Condition>,
  places: Map<BikeId, Place>,
  picked_up: Set<BikeId>,
  repairs: [Repair],
  low_charge: Charge,
) -> List<Battery> {
  repaired = evidence.latest_repairs(repairs)
  var found = List<Battery>()
  for bike, condition in fleet {
    charge = condition.charge else continue
    if not is_flat(charge, low_charge) or picked_up.has(bike) { continue }
    if repaired.get(bike) is some(completed) and completed >= condition.reported { continue }

    place = places.get(bike) else panic("each flat bike has been looked for")
    :in_dock(dock) = place.spot else continue
    found.push(Battery { station: place.station, dock, bike, charge, reported: condition.reported })
  }

  found.sort_by(it => (it.station[..], it.charge, it.bike[..]))
  found
}
