// Looks for a gap in each station's opening, which is the time before its first snapshot.
//
// No refusal counts in an opening. If it has a gap, an earlier snapshot may have been lost, and
// then a whole feed would have had those refusals. If it has none, there were none to lose.
import ./records { BikeId, Change, DockId, Event, Parked, Slot, Snapshot, StationId }
import ./stretch { Stretch }
import ./timeline { Entry, Position }

// Returns the events of the openings in which the records show no gap.
pub fn unbroken(entries: [Entry], disputed: Map<Position, List<StationId>>) -> Set<Position> {
  var openings = Map<StationId, Opening>()
  for position, entry in entries {
    edit opening = openings.get_or_insert(entry.station(), Opening {})
    if not opening.is_over { opening.follow(entry, position) }

    for station in disputed.get(position) else [] {
      if not openings[station].is_over { openings[station].has_gap = true }
    }
  }

  var positions = Set<Position>()
  for _, opening in openings {
    if not opening.has_gap and opening.is_consistent() { positions.extend(opening.events.keys()) }
  }

  positions
}

type Opening {
  events: Map<Position, read Event> = Map(),  // The last is the first snapshot, once it's over.
  is_over: Bool = false,
  has_gap: Bool = false,

  // What each dock must have held to begin with, by the first event that names it.
  first_bikes: Map<DockId, Parked?> = Map(),
  brought_by_trips: Set<BikeId> = Set(),
}

fn Opening.follow(edit self, entry: Entry, position: Position) {
  from entry

  match entry {
    :stray(_, _) => @has_gap = true
    :arrival(arrival) => @brought_by_trips.add(arrival.bike)
    :event(event, _) => {
      @events[position] = event
      @is_over = event.change is :snapshot(_)
      match event.change {
        :snapshot(snapshot) => for parked in snapshot.bikes.list { @find_standing(parked) }
        :docked(parked) => _ = @first_bikes.get_or_insert(parked.dock, none)
        :undocked(taken) => @find_standing(Parked { dock: taken.dock, bike: taken.bike })
        :locked(Slot { dock, bike }) => @find_standing(Parked { dock, bike })
        :unlocked(Slot { dock, bike }) => @find_standing(Parked { dock, bike, locked: true })
      }
    }
  }
}

fn Opening.find_standing(edit self, parked: Parked) {
  if @first_bikes.has(parked.dock) { return }
  @first_bikes[parked.dock] = parked

  // It can't have been there all along, so its docking is lost.
  if @brought_by_trips.has(parked.bike) { @has_gap = true }
}

// Whether the events would have made a stretch, had a snapshot come just before them.
fn Opening.is_consistent(self) -> Bool {
  events = @events.values()
  first = events.first() else return true
  seq = first.seq.checked_sub(1) else return false
  change = Change.snapshot(Snapshot(@first_bikes.filter_map((_, it) => it)))
  var supposed = Stretch.begin(Event { ..first, seq, change }) else return false
  for event in events {
    if not supposed.follow(event, is_by_rider: false, low_charge: 0) { return false }
  }

  true
}
