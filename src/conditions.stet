// Finds each bike's present kind and charge. This blames nothing, so it reads across gaps.
import ./records { BikeId, Charge, Kind, Parked }
import ./timeline { Entry }

pub data Condition { kind: Kind?, charge: Charge?, reported: Moment }

fn Condition.of(parked: Parked, reported: Moment) -> Condition {
  Condition { kind: parked.kind, charge: parked.charge, reported }
}

// Returns what each bike's latest snapshot or docking says. A bike that's in neither is left out.
pub fn latest(entries: [Entry]) -> Map<BikeId, Condition> {
  var found = Map<BikeId, Condition>()
  for entry in entries {
    :event(event, _) = entry else continue
    match event.change {
      :snapshot(snapshot) => for parked in snapshot.bikes.list {
        found[parked.bike] = Condition.of(parked, event.at)
      }
      :docked(parked) => found[parked.bike] = Condition.of(parked, event.at)
      :undocked(_) | :locked(_) | :unlocked(_) => {}
    }
  }

  found
}
