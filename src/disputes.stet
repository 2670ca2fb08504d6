// Finds where a station has a bike that another station or a trip has too. There's no telling which
// is wrong, so no such station is believed.
import ./records { BikeId, Event, StationId }
import ./timeline { Entry, Outcome, Position }

// Returns the stations that each entry puts in dispute.
pub fn find(entries: [Entry]) -> Map<Position, List<StationId>> {
  var search = Search { run_ends: run_ends(entries) }
  for entry in entries {
    match entry {
      :event(event, outcome) => search.follow(event, outcome)
      :stray(trip, outcome) => {
        search.see(trip.bike, none)
        search.bikes[trip.bike].is_on_trip = outcome.has_end
      }
      :arrival(arrival) => if edit search.bikes.get(arrival.bike) is some(bike) {
        bike.is_on_trip = false
      }
    }

    search.position += 1
  }

  search.disputes
}

// The events after which their stations skip a number or fall silent.
fn run_ends(entries: [Entry]) -> Set<Position> {
  var ends = Set<Position>(), next_seq = Map<StationId, Int>()
  for position, entry in reverse entries {
    :event(event, _) = entry else continue
    goes_on = next_seq.get(event.station) is some(next) and event.seq.checked_add(1) == next
    if not goes_on { ends.add(position) }
    next_seq[event.station] = event.seq
  }

  ends
}

// A station's word that it has a bike.
data Sighting { station: StationId, position: Position }

// A trip with no end isn't counted here, since it may be long over.
data Bike { sightings: List<Sighting> = [], is_on_trip: Bool = false }

// The station only stands by its sightings from `since` on.
data Station { since: Position = 0, is_at_run_end: Bool = false }

type Search {
  run_ends: Set<Position>,
  position: Position = 0,
  bikes: Map<BikeId, Bike> = Map(),
  stations: Map<StationId, Station> = Map(),
  disputes: Map<Position, List<StationId>> = Map(),
}

fn Search.follow(edit self, event: Event, outcome: Outcome?) {
  edit station = @stations.get_or_insert(event.station, Station {})
  if station.is_at_run_end or event.change is :snapshot(_) { station.since = @position }
  station.is_at_run_end = @run_ends.has(@position)

  match event.change {
    :snapshot(snapshot) => for parked in snapshot.bikes.list { @hold(parked.bike, event.station) }
    :docked(parked) => {
      @bikes.get_or_insert(parked.bike, Bike {}).is_on_trip = false
      @hold(parked.bike, event.station)
    }
    :locked(slot) | :unlocked(slot) => @hold(slot.bike, event.station)
    :undocked(taken) => {
      @see(taken.bike, event.station)
      @bikes[taken.bike].is_on_trip = outcome?.has_end == true
    }
  }
}

fn Search.hold(edit self, id: BikeId, station: StationId) {
  @see(id, station)
  edit bike = @bikes[id]
  bike.sightings.push(Sighting { station, position: @position })
  if bike.is_on_trip { @disputes.get_or_insert(@position, []).push(station) }
}

// The bike is at this station, or on a trip if there's none. That replaces what the station said of
// it before, and contradicts any other station that still has it.
fn Search.see(edit self, id: BikeId, station: read StationId?) {
  edit bike = @bikes.get_or_insert(id, Bike {})
  bike.sightings.retain(it => it.station != station and it.position >= @stations[it.station].since)
  for sighting in bike.sightings {
    edit disputed = @disputes.get_or_insert(@position, [])
    disputed.push(sighting.station)
    if station is some(here) { disputed.push(here) }

    // Otherwise a station that's offline would contradict every one that its bikes go on to.
    edit other = @stations[sighting.station]
    if other.is_at_run_end { other.since = @position }
  }
}
