// Finds where the van should look for a bike. This is a best guess, so it reads across gaps.
import ./records { BikeId, Dock, DockId, Event, Parked, Slot, StationId, Trip }
import ./timeline { Arrival, Entry }

// A bike is `at_station` if a trip ended there but no dock reported it. It's `gone` if it has left
// the station or is missing from it.
pub type Spot = in_dock(DockId) | at_station | gone

pub data Place { station: StationId, spot: Spot, seen_at: Moment }

// Returns where each of these bikes was last seen. One that no event names is left out.
pub fn locate(wanted: Set<BikeId>, entries: [Entry], trips: [Trip]) -> Map<BikeId, Place> {
  var search = Search { wanted }, unreported = Set<Arrival>()
  for entry in entries {
    if entry is :event(event, _) { search.follow(event) }
    if entry is :arrival(arrival) and wanted.has(arrival.bike) { unreported.add(arrival) }
  }

  var missing = search.missing_from_docks()
  for trip in trips.filter(it => wanted.has(it.bike)).sorted_by(it => it.start.at) {
    // A trip is over once its bike has docked, however much later the operator closes it.
    if search.last_docked.get(trip.bike) is some(at) and at > trip.start.at { continue }

    // If it has no length, the times can't show that.
    if trip.instant_end() is some(stop) and not unreported.has(Arrival { bike: trip.bike, stop }) {
      continue
    }

    edit place = search.places.get(trip.bike) else continue
    if trip.start.at >= place.seen_at { missing.swap_remove(trip.bike) }
    place.follow(trip)
  }

  var places = Map<BikeId, Place>()
  for bike, place in search.places {
    is_gone = missing.has(bike) or search.has_vanished(place)
    places[bike] = if is_gone { Place { ..place, spot: :gone } } else { place }
  }

  places
}

type Search {
  wanted: Set<BikeId>,
  places: Map<BikeId, Place> = Map(),
  standing: Map<StationId, List<Slot>> = Map(),  // The wanted bikes, by each station's last word.
  last_snapshot: Map<StationId, Moment> = Map(),
  last_filled: Map<Dock, Moment> = Map(),
  last_docked: Map<BikeId, Moment> = Map(),
}

fn Search.follow(edit self, event: Event) {
  @update_standing(event)
  match event.change {
    :snapshot(snapshot) => {
      @last_snapshot[event.station] = event.at
      for parked in snapshot.bikes.list { @see(parked.bike, :in_dock(parked.dock), event) }
    }
    :docked(parked) => {
      @last_filled[Dock { station: event.station, id: parked.dock }] = event.at
      @last_docked[parked.bike] = event.at
      @see(parked.bike, :in_dock(parked.dock), event)
    }
    :locked(slot) | :unlocked(slot) => @see(slot.bike, :in_dock(slot.dock), event)
    :undocked(taken) => @see(taken.bike, :gone, event)
  }
}

fn Search.see(edit self, bike: BikeId, spot: Spot, event: Event) {
  if @wanted.has(bike) {
    @places[bike] = Place { station: event.station, spot, seen_at: event.at }
  }
}

fn Search.update_standing(edit self, event: Event) {
  edit here = @standing.get_or_insert(event.station, [])
  match event.change {
    :snapshot(snapshot) => here = snapshot.bikes.list
      .filter(it => @wanted.has(it.bike))
      .map(it => Slot { dock: it.dock, bike: it.bike })
    :docked(Parked { dock, bike, .. })
        | :locked(Slot { dock, bike })
        | :unlocked(Slot { dock, bike }) => {
      here.retain(it => it.dock != dock)
      if @wanted.has(bike) { here.push(Slot { dock, bike }) }
    }
    :undocked(taken) => here.retain(it => it.dock != taken.dock)
  }
}

// The bikes that were last seen in a dock that no longer has them.
fn Search.missing_from_docks(self) -> Set<BikeId> {
  var missing = Set<BikeId>()
  for bike, place in @places {
    :in_dock(dock) = place.spot else continue
    if not @standing[place.station].has(Slot { dock, bike }) { missing.add(bike) }
  }

  missing
}

// Whether a later snapshot left the bike out, or another bike has since taken its dock.
fn Search.has_vanished(self, place: Place) -> Bool {
  if @last_snapshot.get(place.station) is some(at) and at > place.seen_at { return true }
  :in_dock(id) = place.spot else return false
  @last_filled.get(Dock { station: place.station, id }) is some(at) and at > place.seen_at
}

// Uses the trip only if it says something that the docks didn't.
fn Place.follow(edit self, trip: Trip) {
  stop = trip.end else trip.start
  was_reported = @spot is :in_dock(_) and @station == stop.station and trip.start.at <= @seen_at
  is_later = stop.at > @seen_at or (stop.at == @seen_at and trip.instant_end() is not none)
  if was_reported or not is_later { return }

  spot: Spot = if trip.end is none { :gone } else { :at_station }
  self = Place { station: stop.station, spot, seen_at: stop.at }
}
