// Finds where the van should look for a bike. This is a best guess, so it reads across gaps.
import ./records { BikeId, Dock, DockId, Event, StationId, Trip }
import ./timeline { Arrival, Entry, Position }

// A bike is `at_station` if a trip ended there but no dock reported it. It's `gone` if it has left
// the station or is missing from it.
pub type Spot = in_dock(DockId) | at_station | gone

pub data Place { station: StationId, spot: Spot, seen_at: Moment }

// Returns where each of these bikes was last seen. One that no event names is left out. The events
// are read first, and then every copy of each trip, for whatever it adds to them.
pub fn locate(wanted: Set<BikeId>, entries: [Entry], trips: [Trip]) -> Map<BikeId, Place> {
  var search = Search { wanted }
  for position, entry in entries {
    match entry {
      :event(event, _) => search.follow_event(event, position)
      :arrival(arrival) => if wanted.has(arrival.bike) { search.arrivals.add(arrival) }
      :stray(_, _) => {}
    }
  }

  for trip in trips.filter(it => wanted.has(it.bike)).sorted_by(it => it.start.at) {
    search.follow_trip(trip)
  }

  var places = Map<BikeId, Place>()
  for bike, trail in search.trails {
    spot = if search.has_vanished(trail) { Spot.gone } else { trail.place.spot }
    places[bike] = Place { ..trail.place, spot }
  }

  places
}

// `stay` is the dock that last reported the bike, unless an undocking or a trip says that it left.
type Trail { place: Place, stay: Stay? }
data Stay { dock: Dock, position: Position }

// A station's latest events of the sorts that can show that a bike is no longer there.
type Station {
  last_snapshot: Stamp? = none,
  last_naming: Map<DockId, Stamp> = Map(),  // Any other event that names the dock.
  last_docking: Map<DockId, Stamp> = Map(),
}

data Stamp { position: Position, at: Moment }

type Search {
  wanted: Set<BikeId>,
  trails: Map<BikeId, Trail> = Map(),
  stations: Map<StationId, Station> = Map(),
  last_docked: Map<BikeId, Moment> = Map(),
  arrivals: Set<Arrival> = Set(),
}

fn Search.follow_event(edit self, event: Event, position: Position) {
  edit station = @stations.get_or_insert(event.station, Station {})
  stamp = Stamp { position, at: event.at }
  match event.change {
    :snapshot(snapshot) => {
      station.last_snapshot = stamp
      for parked in snapshot.bikes.list { @see(parked.bike, parked.dock, event, position) }
    }
    :docked(parked) => {
      station.last_naming[parked.dock] = stamp
      station.last_docking[parked.dock] = stamp
      @last_docked[parked.bike] = event.at
      @see(parked.bike, parked.dock, event, position)
    }
    :locked(slot) | :unlocked(slot) => {
      station.last_naming[slot.dock] = stamp
      @see(slot.bike, slot.dock, event, position)
    }
    :undocked(taken) => {
      station.last_naming[taken.dock] = stamp
      @see(taken.bike, none, event, position)
    }
  }
}

// The event has the bike in this dock, or leaving the station if there's none.
fn Search.see(edit self, bike: BikeId, dock: read DockId?, event: Event, position: Position) {
  if not @wanted.has(bike) { return }

  spot: Spot = if dock is some(id) { :in_dock(id) } else { :gone }
  @trails[bike] = Trail {
    place: Place { station: event.station, spot, seen_at: event.at },
    stay: dock.map(id => Stay { dock: Dock { station: event.station, id }, position }),
  }
}

// Uses the trip only if it says something that the docks didn't.
fn Search.follow_trip(edit self, trip: Trip) {
  edit trail = @trails.get(trip.bike) else return
  Place { station, spot, seen_at } = copy trail.place
  stop = trip.end else trip.start

  // A trip is over once its bike has docked, however much later the operator closes it.
  if @last_docked.get(trip.bike) is some(at) and at > trip.start.at { return }

  // Times can't place a trip of no length among the other records of its moment, but the timeline
  // has. It has an arrival for one only if that was the bike's last move, after all of them.
  ends_later = if not trip.is_hop() {
    stop.at > seen_at
  } else if @arrivals.has(Arrival { bike: trip.bike, stop }) {
    stop.at >= seen_at
  } else {
    return
  }

  if trip.start.at >= seen_at { trail.stay = none }

  was_reported = spot is :in_dock(_) and station == stop.station and trip.start.at <= seen_at
  if ends_later and not was_reported {
    end_spot: Spot = if trip.end is none { :gone } else { :at_station }
    trail.place = Place { station: stop.station, spot: end_spot, seen_at: stop.at }
  }
}

// Whether a station has since shown that the bike isn't there. None of its later events names the
// bike, or the trail would have moved on.
fn Search.has_vanished(self, trail: Trail) -> Bool {
  // If nothing says that it left its dock, any later word on that dock is enough. The station's own
  // order says what's later, even within one moment.
  if trail.stay is some(stay) {
    station = @stations[stay.dock.station]
    words = [station.last_snapshot, station.last_naming.get(stay.dock.id)]
    if words.any(word => word is some(it) and it.position > stay.position) { return true }
  }

  // A trip has no position among a station's events, so after one only the times can be compared.
  // If it began just as a dock reported the bike, the place is still that dock. Then it takes a
  // snapshot or another bike's docking to rule that out.
  station = @stations.get(trail.place.station) else return false
  docking = if trail.place.spot is :in_dock(id) { station.last_docking.get(id) } else { none }
  [station.last_snapshot, docking].any(word => word is some(it) and it.at > trail.place.seen_at)
}
