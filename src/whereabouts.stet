// Finds where the van should look for a bike. This is a best guess, so it reads across gaps.
import ./records { BikeId, Dock, DockId, Event, StationId, Trip }
import ./timeline { Entry }

// A bike is `at_station` if a trip ended there but no dock reported it. It's `gone` if it has left
// the station or is missing from it.
pub type Spot = in_dock(DockId) | at_station | gone

pub data Place { station: StationId, spot: Spot, seen_at: Moment }

// Returns where each of these bikes was last seen. One that no event names is left out.
pub fn locate(wanted: Set<BikeId>, entries: [Entry], trips: [Trip]) -> Map<BikeId, Place> {
  var search = Search { wanted }
  for entry in entries {
    if entry is :event(event, _) { search.follow(event) }
  }

  for trip in trips.filter(it => wanted.has(it.bike)).sorted_by(it => it.start.at) {
    // A trip is over once its bike has docked, however much later the operator closes it.
    if search.last_docked.get(trip.bike) is some(at) and at > trip.start.at { continue }
    if edit search.places.get(trip.bike) is some(place) { place.follow(trip) }
  }

  var places = Map<BikeId, Place>()
  for bike, place in search.places {
    places[bike] = if search.has_vanished(place) { Place { ..place, spot: :gone } } else { place }
  }

  places
}

type Search {
  wanted: Set<BikeId>,
  places: Map<BikeId, Place> = Map(),
  last_snapshot: Map<StationId, Moment> = Map(),
  last_filled: Map<Dock, Moment> = Map(),
  last_docked: Map<BikeId, Moment> = Map(),
}

fn Search.follow(edit self, event: Event) {
  match event.change {
    :snapshot(snapshot) => {
      @last_snapshot[event.station] = event.at
      for parked in snapshot.bikes { @see(parked.bike, :in_dock(parked.dock), event) }
    }
    :docked(parked) => {
      @last_filled[Dock { station: event.station, id: parked.dock }] = event.at
      @last_docked[parked.bike] = event.at
      @see(parked.bike, :in_dock(parked.dock), event)
    }
    :locked(slot) | :unlocked(slot) => @see(slot.bike, :in_dock(slot.dock), event)
    :undocked(taken) => @see(taken.bike, :gone, event)
  }
}

fn Search.see(edit self, bike: BikeId, spot: Spot, event: Event) {
  if @wanted.has(bike) {
    @places[bike] = Place { station: event.station, spot, seen_at: event.at }
  }
}

// Whether a later snapshot left the bike out, or another bike has since taken its dock.
fn Search.has_vanished(self, place: Place) -> Bool {
  if @last_snapshot.get(place.station) is some(at) and at > place.seen_at { return true }
  :in_dock(id) = place.spot else return false
  @last_filled.get(Dock { station: place.station, id }) is some(at) and at > place.seen_at
}

// Uses the trip only if it says something that the docks didn't.
fn Place.follow(edit self, trip: Trip) {
  stop = trip.end else trip.start
  was_reported = @spot is :in_dock(_) and @station == stop.station and trip.start.at <= @seen_at
  if was_reported or stop.at <= @seen_at { return }

  spot: Spot = if trip.end is none { :gone } else { :at_station }
  self = Place { station: stop.station, spot, seen_at: stop.at }
}
