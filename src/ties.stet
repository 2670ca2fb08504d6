// Orders the entries that have one time. Each station's events stay in their own order, and a bike
// leaves one dock before it comes to the next and follows its trips.
//
// The stations take turns, and each goes on until its next event names a bike that can't be there
// yet. `may_be_at` tells that from the moves that the bike still has to make at that time.
import ./records { BikeId, Change, StationId, Stop, TripId }
import ./timeline { Entry, Position }

// Where each trip of no length ends.
pub type Hops = Map<TripId, Stop>

// A bike `hops` on a trip of no length, and `sets_off` on any other. If it `vanishes`, no trip says
// how long it's away for.
pub type Move = docks | hops(Stop) | sets_off | vanishes

// Of the trips whose undockings are lost, only those of no length count as moves.
pub fn move_of(entry: Entry, hops: Hops) -> (read BikeId, Move)? {
  match entry {
    :event(event, outcome) => match event.change {
      :docked(parked) => (parked.bike, :docks)
      :undocked(taken) if outcome is some(:staff_removal | :unknown) => (taken.bike, :vanishes)
      :undocked(taken) if taken.trip is some(id) and hops.get(id) is some(stop) =>
        (taken.bike, :hops(stop))
      :undocked(taken) => (taken.bike, :sets_off)
      else => none
    }
    :stray(trip, _) => (trip.bike, :hops(try hops.get(trip.id)))
    :arrival(_) => none
  }
}

// The entries have to be in order of time already, and then of station and number.
pub fn settle(edit entries: List<Entry>, hops: Hops) {
  claim every entry in entries { (old entries).has(entry) }

  var start = 0
  while start < entries.size {
    at = entries[start].at()
    end = start + (entries[start..].find_where(it => it.at() != at) else entries.size - start)
    if is_tangled(entries[start..end], hops) {
      moment = copy entries[start..end]
      for index, position in order_of(moment, hops) { entries[start + index] = moment[position] }
    }

    start = end
  }
}

// Whether some bike moves and is named by another entry too. Few moments have one.
fn is_tangled(moment: [Entry], hops: Hops) -> Bool {
  var moved = Set<Str>()
  for entry in moment {
    (bike, _) = move_of(entry, hops) else continue
    if moved.has(bike) { return true }
    moved.add(bike)
  }

  moment.any(entry => {
    entry is :event(event, _)
      and event.change is :snapshot(_) | :locked(_) | :unlocked(_)
      and bikes_in(event.change).any(bike => moved.has(bike))
  })
}

// A move that has yet to be put in order. It has no station if its undocking is lost.
data Step { position: Position, station: StationId?, move: Move }

// The entries that have been put in order, and each bike's moves among the rest.
type Progress { order: List<Position> = [], steps: Map<BikeId, List<Step>> = Map() }

fn order_of(moment: [Entry], hops: Hops) -> List<Position> {
  var progress = Progress {}, by_station = Map<StationId, Deque<Position>>()
  var stray_hops = Deque<Position>(), others = Deque<Position>()
  for position, entry in moment {
    station: StationId? = if entry is :event(event, _) { event.station } else { none }
    if move_of(entry, hops) is some((bike, move)) {
      progress.steps.get_or_insert(bike, []).push(Step { position, station, move })
    }

    edit queue = match entry {
      :event(event, _) => by_station.get_or_insert(event.station, Deque())
      :stray(trip, _) if hops.has(trip.id) => stray_hops
      else => others
    }

    queue.push_back(position)
  }

  // Only events are ever allowed in a turn. The rest go when nothing else can, and then the first
  // queue that's left gives one entry. So:
  // - The stray hops come first, since a docking may be waiting for one. It's better to begin that
  //   trip than to force an event out of turn.
  // - The stations come next, in order of name as the entries were. So if no order fits, the first
  //   by name goes on.
  // - The other strays come last, after all of the events, since their bikes are then away.
  var queues = [stray_hops] + by_station.values() + [others]
  while progress.order.size < moment.size {
    done = progress.order.size
    for edit queue in queues {
      while queue.first() is some(next) and progress.allows(moment[next]) {
        progress.take_from(edit queue, moment, hops)
      }
    }

    queues.retain(queue => not queue.is_empty())
    if progress.order.size == done { progress.take_from(edit queues[0], moment, hops) }
  }

  progress.order
}

fn Progress.take_from(edit self, edit queue: Deque<Position>, moment: [Entry], hops: Hops) {
  position = queue.pop_front() else panic("the queue has been looked at")
  @order.push(position)
  if move_of(moment[position], hops) is some((bike, _)) {
    @steps[bike].retain(it => it.position != position)
  }
}

fn Progress.allows(self, entry: Entry) -> Bool {
  :event(event, _) = entry else return false
  bikes_in(event.change).all(bike => may_be_at(event.station, @steps.get(bike) else return true))
}

fn bikes_in(change: Change) -> List<read BikeId> {
  match change {
    :snapshot(snapshot) => snapshot.bikes.list.map(it => it.bike)
    :docked(parked) => [parked.bike]
    :undocked(taken) => [taken.bike]
    :locked(slot) | :unlocked(slot) => [slot.bike]
  }
}

// Whether a bike can be at the station now, and still make all of these moves. It can't if one of
// its moves elsewhere has to come first.
fn may_be_at(station: StationId, steps: [Step]) -> Bool {
  here = steps.filter(it => it.station == station).map(it => it.move)
  elsewhere = steps.filter(it => it.station is some(other) and other != station)
  is_coming = here.first() is some(:docks)
  if is_coming and (is_still_docked(elsewhere) or awaits_hop(station, here, steps)) { return false }

  match here.first_where(it => it is not :docks) {
    // It never leaves again, so it has to have left every other station first.
    none => elsewhere.all(it => it.move is :docks)

    // It leaves on a trip that takes time, so any move that takes none has to come first.
    some(:sets_off) if is_coming => elsewhere.all(it => it.move is :docks | :sets_off)
    else => true
  }
}

// A bike leaves one dock before it comes to the next. It's still in a station's dock if its next
// move there is to leave.
fn is_still_docked(elsewhere: [Step]) -> Bool {
  elsewhere.group_by(it => it.station).any((_, own) => own[0].move is not :docks)
}

// A bike follows its trips. Each hop to this station that has yet to begin needs one of the
// dockings that are left here. If that takes them all, even the next has to wait for its hop.
fn awaits_hop(station: StationId, here: [Move], steps: [Step]) -> Bool {
  hops_to_come = steps.count(it => it.move is :hops(stop) and stop.station == station)
  hops_to_come >= here.count(it => it is :docks)
}
