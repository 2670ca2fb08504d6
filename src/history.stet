// Replays the whole city's events, and finds every refusal and quick return that they show.
import ./records { BikeId, Dock, Event, StationId }
import ./stretch { Stretch }
import ./timeline { Entry, Position }

// `among` counts the bikes that the rider could have taken, including the one they took.
pub type Trouble = passed_over(among: Choices) | quick_return
pub type Choices = Int where it >= 2

// One piece of evidence. It doesn't yet say whether the bike or the dock was to blame.
pub data Mark { at: Moment, bike: BikeId, dock: Dock, trouble: Trouble }

// How many times riders took a bike, and for how many of those their choice could be reconstructed.
// A station is interrupted if it has a gap that makes all of its points start again.
pub data Coverage { departures: Int = 0, reconstructed: Int = 0, interrupted_stations: Int = 0 }

// `dropped` has the riders' undockings whose refusals were left out because of a gap.
pub data Summary { coverage: Coverage, dropped: Set<Position> }

// A station has no stretch from the time that something is missed until its next snapshot. To
// count among just the bikes seen since would make each refusal look more surprising than it was.
type City {
  stretches: Map<StationId, Stretch> = Map(),
  last_station: Map<BikeId, StationId> = Map(),
  coverage: Coverage = Coverage {},
  pending: Map<StationId, List<Position>> = Map(),  // Riders' undockings since the last snapshot.
  dropped: Set<Position> = Set(),
}

// The marks come in no particular order, since a refusal is held back until its stretch is over.
pub fn replay(entries: [Entry], on_mark: fn(Mark)) -> Summary {
  var city = City {}
  for position, entry in entries {
    match entry {
      :event(event, outcome) => {
        is_by_rider = outcome is some(known) and known.is_by_rider()
        if is_by_rider or outcome == :unknown { city.coverage.departures += 1 }
        if is_by_rider { city.pending.get_or_insert(event.station, []).push(position) }
        city.follow(event, is_by_rider, on_mark)

        if outcome == :quick_return and event.change is :undocked(taken) {
          dock = Dock { station: event.station, id: taken.dock }
          on_mark(Mark { at: event.at, bike: taken.bike, dock, trouble: :quick_return })
        }
      }
      :stray(trip, outcome) => {
        if outcome.is_by_rider() { city.coverage.departures += 1 }
        if city.holder(trip.bike) is some(station) { city.stretches.swap_remove(station) }
      }
      :arrival(_) => {}
    }
  }

  for station in city.pending.keys() { city.finish(station, on_mark) }
  Summary { coverage: city.coverage, dropped: city.dropped }
}

fn City.follow(edit self, event: Event, is_by_rider: Bool, on_mark: fn(Mark)) {
  if edit @stretches.get(event.station) is some(stretch)
      and not stretch.follow(event, is_by_rider) {
    @stretches.swap_remove(event.station)
  }

  if Stretch.begin(event) is some(next) {
    @finish(event.station, on_mark)
    @stretches[event.station] = next
  }

  match event.change {
    :snapshot(snapshot) => for parked in snapshot.bikes { @see(parked.bike, event.station) }
    :docked(parked) => @see(parked.bike, event.station)
    :undocked(taken) => @see(taken.bike, event.station)
    :locked(slot) | :unlocked(slot) => @see(slot.bike, event.station)
  }
}

// The station whose stretch has this bike in a dock.
fn City.holder(self, bike: BikeId) -> StationId? {
  station = try @last_station.get(bike)
  if (try @stretches.get(station)).holds(bike) { station } else { none }
}

// If two stations both have a bike, there's no telling which is wrong, so neither is believed.
fn City.see(edit self, bike: BikeId, station: StationId) {
  if @last_station.get(bike) == station { return }
  if @holder(bike) is some(other) {
    @stretches.swap_remove(other)
    @stretches.swap_remove(station)
  }

  @last_station[bike] = station
}

// Reports a station's refusals since its last snapshot, or drops them if something was missed.
fn City.finish(edit self, station: StationId, on_mark: fn(Mark)) {
  pending = @pending.swap_remove(station) else []
  stretch = @stretches.swap_remove(station) else return @dropped.extend(pending)
  @coverage.reconstructed += stretch.choices.size
  for choice in stretch.choices {
    for parked in choice.passed_over {
      trouble = Trouble.passed_over(among: choice.passed_over.size + 1)
      on_mark(Mark {
        at: choice.at,
        bike: parked.bike,
        dock: Dock { station, id: parked.dock },
        trouble,
      })
    }
  }
}
