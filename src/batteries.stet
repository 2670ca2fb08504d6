// Decides whose batteries to swap. This blames nothing, so it goes by the latest word on record.
import ./conditions { Condition }
import ./records { BikeId, Charge, DockId, Repair, StationId, is_flat }
import ./repair_log { RepairLog, is_repaired_since }
import ./whereabouts { Place }

pub data Battery {
  station: StationId,
  dock: DockId,
  bike: BikeId,
  charge: Charge,
  reported: Moment,
}

// `places` has to have each flat bike. Stations are in order of name, and within one the lowest
// charge comes first.
pub fn to_swap(
  fleet: Map<BikeId, Condition>,
  places: Map<BikeId, Place>,
  picked_up: Set<BikeId>,
  repairs: [Repair],
  low_charge: Charge,
) -> List<Battery> {
  claim every battery in result {
    battery.charge < low_charge
      and not picked_up.has(battery.bike)
      and not is_repaired_since(battery.bike, battery.reported, repairs)
  }

  // Each is shown with its own bike's charge and dock.
  claim every battery in result {
    fleet.get(battery.bike) is some(condition)
      and condition.charge == battery.charge
      and condition.reported == battery.reported
      and places.get(battery.bike) is some(place)
      and place.station == battery.station
      and place.spot == :in_dock(battery.dock)
  }

  // No flat bike is left in its dock for any other reason.
  claim every bike, condition in fleet {
    if condition.charge is some(charge)
        and charge < low_charge
        and places.get(bike) is some(place)
        and place.spot is :in_dock(_) {
      result.any(it => it.bike == bike)
        or picked_up.has(bike)
        or is_repaired_since(bike, condition.reported, repairs)
    }
  }

  log = RepairLog(repairs)
  var found = List<Battery>()
  for bike, condition in fleet {
    charge = condition.charge else continue
    if not is_flat(charge, low_charge) or picked_up.has(bike) { continue }
    if log.has_repair_since(bike, condition.reported) { continue }

    place = places.get(bike) else panic("each flat bike has been looked for")
    :in_dock(dock) = place.spot else continue
    found.push(Battery { station: place.station, dock, bike, charge, reported: condition.reported })
  }

  found.sort_by(it => (it.station[..], it.charge, it.bike[..]))
  found
}
