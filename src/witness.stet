// What the feed has to show for a mark to be real. Only claims use this.
import ./history { Mark }
import ./records { BikeId, Charge, Dock, Event, Parked, StationId, Trip }
import ./timeline { Entry, Outcome, has_riders_trip, is_from_feed }

// The number of the station's latest event among the first `count` entries.
pub spec fn latest_seq(entries: [Entry], count: Int, station: StationId) -> Int? {
  if not 0 < count <= entries.size { return none }
  if entries[count - 1] is :event(event, _) and event.station == station { return event.seq }
  latest_seq(entries, count - 1, station)
}

// Whether, in the first `count` entries, the station has said that the bike is unlocked in that
// dock, and since then has neither skipped a number nor said otherwise.
pub spec fn is_available(entries: [Entry], count: Int, bike: BikeId, dock: Dock) -> Bool {
  if not 0 < count <= entries.size { return false }
  was_available = is_available(entries, count - 1, bike, dock)
  :event(event, _) = entries[count - 1] else return was_available
  if event.station != dock.station { return was_available }

  match event.change {
    :snapshot(snapshot) => snapshot.bikes.list.any(parked => is_free(parked, bike, dock))
    :docked(parked) if parked.bike == bike or parked.dock == dock.id => is_free(parked, bike, dock)
    :unlocked(slot) if slot.bike == bike => slot.dock == dock.id
    :locked(slot) if slot.bike == bike => false
    :undocked(taken) if taken.bike == bike => false
    else => was_available
      and latest_seq(entries, count - 1, dock.station) is some(seq)
      and event.seq == seq + 1
  }
}

spec fn is_free(parked: Parked, bike: BikeId, dock: Dock) -> Bool {
  parked.bike == bike and parked.dock == dock.id and not parked.locked
}

// The bike as it was in the station's latest snapshot or docking, among the first `count` entries.
pub spec fn last_report(entries: [Entry], count: Int, bike: BikeId, station: StationId) -> Parked? {
  if not 0 < count <= entries.size { return none }
  if entries[count - 1] is :event(event, _) and event.station == station {
    if event.change is :snapshot(snapshot) {
      return snapshot.bikes.list.first_where(it => it.bike == bike)
    }

    if event.change is :docked(parked) and parked.bike == bike { return parked }
  }

  last_report(entries, count - 1, bike, station)
}

spec fn has_enough(charge: Charge?, low_charge: Charge) -> Bool {
  if charge is some(percent) { percent >= low_charge }
}

// Whether this entry is a rider taking another bike of the same kind from the station, while this
// one is available and isn't flat.
pub spec fn shows_refusal(
  entries: [Entry],
  position: Int,
  at: Moment,
  bike: BikeId,
  dock: Dock,
  low_charge: Charge,
) -> Bool {
  entries.get(position) is some(:event(event, some(:ride | :quick_return | :unfinished)))
    and event.station == dock.station
    and event.at == at
    and event.change is :undocked(taken)
    and taken.bike != bike
    and is_available(entries, position + 1, bike, dock)
    and last_report(entries, position, bike, dock.station) is some(refused)
    and last_report(entries, position, taken.bike, dock.station) is some(chosen)
    and refused.kind == chosen.kind
    and has_enough(refused.charge, low_charge)
}

pub spec fn was_passed_over(
  entries: [Entry],
  at: Moment,
  bike: BikeId,
  dock: Dock,
  low_charge: Charge,
) -> Bool {
  any position in 0..entries.size { shows_refusal(entries, position, at, bike, dock, low_charge) }
}

pub spec fn came_straight_back(
  entries: [Entry],
  at: Moment,
  bike: BikeId,
  dock: Dock,
  low_charge: Charge,
) -> Bool {
  any entry in entries {
    entry is :event(event, some(:quick_return))
      and event.station == dock.station
      and event.at == at
      and event.change is :undocked(taken)
      and taken.bike == bike
      and taken.dock == dock.id
      and has_enough(taken.charge, low_charge)
  }
}

pub spec fn is_witnessed(entries: [Entry], mark: Mark, low_charge: Charge) -> Bool {
  match mark.trouble {
    :passed_over(_) => was_passed_over(entries, mark.at, mark.bike, mark.dock, low_charge)
    :quick_return => came_straight_back(entries, mark.at, mark.bike, mark.dock, low_charge)
  }
}

// Whether the feed's own records have a rider, and not staff, taking a bike there and then.
pub spec fn is_by_rider(mark: Mark, events: [Event], trips: [Trip], quick_limit: Duration) -> Bool {
  outcome: Outcome = if mark.trouble is :quick_return { :quick_return } else { :ride }
  any event in events {
    event.station == mark.dock.station
      and event.at == mark.at
      and event.change is :undocked(taken)
      and (taken.bike == mark.bike) == (mark.trouble is :quick_return)
      and has_riders_trip(event, outcome, trips, quick_limit)
  }
}
