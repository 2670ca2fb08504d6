// Follows each bike and each dock, and says the most that may have happened to it unrecorded.
import ./gaps { Gaps, any_number, round_trip }
import ./records { BikeId, Charge, Dock, DockId, Event, StationId, Trip, Undocked, is_flat }
import ./timeline { Arrival, Entry, Outcome, Position }

// What may have happened, no later than `at`, to a bike, in a dock, or to that bike in that dock.
pub data Doubt {
  at: Moment,
  since: Position? = none,  // For a stay's refusals, the entry that they can't have come before.
  bike: BikeId? = none,
  dock: Dock? = none,
  rides: Int = 0,
  refusals: Int = 0,
  quick_returns: Int = 0,  // Only those that would earn points.
}

// A bike is `anywhere` if it has left, and no trip says where for.
type Place = in_dock(Dock) | at_station(StationId) | on_trip | anywhere

// Where a bike was last known to be, and the entry that put it there.
data Trail { place: Place = :anywhere, since: Position = -1 }

// One dock's bike, until that's known to have left, and the last entry that showed one in it.
data Stay {
  bike: BikeId? = none,
  last_seen: Position = -1,

  // A stay's refusals are added up in the doubt with this index, since one for each snapshot would
  // take more memory than the feed does.
  running_doubt: Int? = none,
}

// A bike stood in some dock of a station for at least this long, and then left on a trip.
data Visit { from: Position, to: Position, outcome: Outcome }

type Station {
  last_snapshot: Position = -1,
  stays: Map<DockId, Stay> = Map(),
  visits: List<Visit> = [],
  unknown_choices: List<Position> = [],  // Departures that may have left refusals uncounted.
}

// `position` and `at` are those of the entry that's being read.
type Search {
  gaps: read Gaps,
  dropped: read Set<Position>,
  low_charge: Charge,
  position: Position = 0,
  at: Moment,
  trails: Map<BikeId, Trail> = Map(),
  stations: Map<StationId, Station> = Map(),
  doubts: List<Doubt> = [],
}

// `dropped` has the undockings whose refusals a whole feed might have counted.
pub fn find(
  entries: [Entry],
  gaps: Gaps,
  dropped: Set<Position>,
  low_charge: Charge,
) -> List<Doubt> {
  first = entries.first() else return []
  var search = Search { gaps, dropped, low_charge, at: first.at() }
  for entry in entries {
    search.at = entry.at()
    match entry {
      :event(event, outcome) => search.follow_event(event, outcome)
      :stray(trip, outcome) => search.follow_stray(trip, outcome)
      :arrival(arrival) => search.follow_arrival(arrival)
    }

    search.position += 1
  }

  search.finish()
  search.doubts
}

fn Search.follow_event(edit self, event: Event, outcome: Outcome?) {
  match event.change {
    :snapshot(snapshot) => {
      for parked in snapshot.bikes.list { @see_standing(parked.bike, event.station, parked.dock) }
      @stations.get_or_insert(event.station, Station {}).last_snapshot = @position
    }
    :docked(parked) => @begin_stay(parked.bike, event.station, parked.dock, is_docking: true)
    :locked(slot) | :unlocked(slot) => @see_standing(slot.bike, event.station, slot.dock)
    :undocked(taken) =>
      @follow_undocking(event.station, taken, outcome else panic("an undocking has an outcome"))
  }
}

fn Search.follow_undocking(edit self, station: StationId, taken: Undocked, outcome: Outcome) {
  @see_standing(taken.bike, station, taken.dock)
  if outcome.is_in_doubt() {
    dock = Dock { station, id: taken.dock }
    quick_returns = if is_flat(taken.charge, @low_charge) { 0 } else { 1 }
    @doubts.push(Doubt { at: @at, bike: taken.bike, dock, rides: 1, quick_returns })
  }

  if @dropped.has(@position) { @stations[station].unknown_choices.push(@position) }
  @set_off(taken.bike, outcome)
}

fn Search.follow_stray(edit self, trip: Trip, outcome: Outcome) {
  station = trip.start.station
  trail = copy @trails.get(trip.bike) else Trail {}
  quick_returns = if outcome.may_be_quick { 1 } else { 0 }
  if outcome.is_in_doubt() { @doubts.push(Doubt { at: @at, bike: trip.bike, rides: 1 }) }

  if trail.place is :in_dock(dock)
      and dock.station == station
      and @stations[station].last_saw(trip.bike, dock.id) is some(since)
      and @unexplained(station, since) < round_trip {
    @see_standing(trip.bike, station, dock.id)
    if outcome.may_be_ride { @doubts.push(Doubt { at: @at, dock, rides: 1 }) }
    @doubts.push(Doubt { at: @at, bike: trip.bike, dock, quick_returns })
  } else {
    from = @account_for(trip.bike, trail, station, is_docking: false)
    @stations.get_or_insert(station, Station {}).visits.push(Visit { from, to: @position, outcome })
    refusals = @stations[station].choices_between(from, @position)
    @doubts.push(Doubt { at: @at, bike: trip.bike, refusals, quick_returns })
  }

  if not outcome.is_by_staff() { @stations[station].unknown_choices.push(@position) }
  @set_off(trip.bike, outcome)
}

fn Search.set_off(edit self, bike: BikeId, outcome: Outcome) {
  _ = @move_to(bike, if outcome.has_end { :on_trip } else { :anywhere })
}

// Returns the trail that the bike had before.
fn Search.move_to(edit self, bike: BikeId, take place: Place) -> Trail {
  trail = replace(edit @trails.get_or_insert(bike, Trail {}), Trail { place, since: @position })
  if trail.place is :in_dock(dock) {
    edit stay = @stations[dock.station].stays[dock.id]
    if stay.bike == bike { stay.bike = none }
  }

  trail
}

fn Search.follow_arrival(edit self, arrival: Arrival) {
  if edit @trails.get(arrival.bike) is some(trail) and trail.place is :on_trip {
    trail = Trail { place: :at_station(arrival.stop.station), since: @position }
  }
}

// A bike that's still in its dock after a gap may have been ridden and brought back. But it's
// supposed to have earned no marks elsewhere, and to have kept other bikes out of the dock.
// Otherwise a bike that nobody moves couldn't be listed after an outage, as its dock would stay in
// doubt.
fn Search.see_standing(edit self, bike: BikeId, station: StationId, id: DockId) {
  edit here = @stations.get_or_insert(station, Station {})
  since = here.last_saw(bike, id) else return @begin_stay(bike, station, id, is_docking: false)
  unexplained = @gaps.unexplained(station, since, @position)
  refusals = unexplained + here.choices_between(since, @position)
  if unexplained >= round_trip {
    @doubts.push(Doubt { at: @at, bike, dock: Dock { station, id }, rides: unexplained })
  }

  edit stay = here.stays[id]
  stay.last_seen = @position
  if refusals == 0 { return }

  if stay.running_doubt is some(index) {
    @doubts[index].refusals += refusals
    @doubts[index].at = @at
  } else {
    stay.running_doubt = @doubts.size
    @doubts.push(Doubt { at: @at, since, bike, dock: Dock { station, id }, refusals })
  }
}

// Returns none if the bike has since left that dock, been replaced or been left out of a snapshot.
fn Station.last_saw(self, bike: BikeId, id: DockId) -> Position? {
  stay = try @stays.get(id)
  if stay.bike == bike and @last_snapshot <= stay.last_seen { stay.last_seen } else { none }
}

fn Station.choices_between(self, from: Position, to: Position) -> Int {
  later = @unknown_choices[@unknown_choices.partition_point(it => it <= from)..]
  later.partition_point(it => it < to)
}

fn Search.begin_stay(edit self, bike: BikeId, station: StationId, id: DockId, is_docking: Bool) {
  trail = @move_to(bike, :in_dock(Dock { station, id }))
  arrived = @account_for(bike, trail, station, is_docking)
  @end_vacancy(station, id, arrived)
  @stations[station].stays[id] = Stay { bike, last_seen: @position }

  refusals = @stations[station].choices_between(arrived, @position)
  if refusals > 0 {
    @doubts.push(Doubt { at: @at, since: arrived, bike, dock: Dock { station, id }, refusals })
  }
}

// The bike has turned up at this station. Returns the entry since which it must have stood there.
fn Search.account_for(
  edit self,
  bike: BikeId,
  trail: Trail,
  station: StationId,
  is_docking: Bool,
) -> Position {
  if not @leads_to(trail, station, is_docking) {
    @lose_track(bike, trail)
    return @position
  }

  if trail.place is :at_station(_) { trail.since } else { @position }
}

// Whether the trail explains how its bike came to be at this station, with no room for a ride.
fn Search.leads_to(self, trail: Trail, station: StationId, is_docking: Bool) -> Bool {
  match trail.place {
    :in_dock(_) => false
    :at_station(expected) => expected == station and @unexplained(station, trail.since) == 0
    :on_trip => is_docking
    :anywhere => not @gaps.may_hide_visit(trail.since, @position)
      and (is_docking or @unexplained(station, trail.since) == 0)
  }
}

fn Search.lose_track(edit self, bike: BikeId, trail: Trail) {
  @doubts.push(Doubt { at: @at, bike, rides: any_number, quick_returns: any_number })

  // The station may never have noticed it leave, and then no number is skipped.
  if trail.place is :in_dock(dock) { @doubts.push(Doubt { at: @at, dock, rides: 1 }) }
}

// Any bike may have used a dock from when one was last seen in it until the next arrived.
fn Search.end_vacancy(edit self, station: StationId, id: DockId, arrived: Position) {
  edit here = @stations.get_or_insert(station, Station {})
  since = here.stays.get(id)?.last_seen else -1
  unexplained = @gaps.unexplained(station, since, arrived)
  rides = unexplained + most_in_one_dock(here.visits, since, arrived, it => it.may_be_ride)
  quick_returns = unexplained + most_in_one_dock(here.visits, since, arrived, it => it.may_be_quick)
  refusals = unexplained + here.choices_between(since, arrived)
  if rides + refusals + quick_returns > 0 {
    @doubts.push(Doubt { at: @at, dock: Dock { station, id }, rides, refusals, quick_returns })
  }
}

fn Search.finish(edit self) {
  for bike, trail in copy @trails {
    is_unbroken = match trail.place {
      :in_dock(dock) => @stations[dock.station].last_saw(bike, dock.id) is some(since)
        and @unexplained(dock.station, since) == 0
      :at_station(station) => @unexplained(station, trail.since) == 0
      :on_trip => true
      :anywhere => not @gaps.may_hide_visit(trail.since, @position)
    }

    if not is_unbroken {
      @lose_track(bike, trail)
    } else if trail.place is :in_dock(dock) {
      @see_standing(bike, dock.station, dock.id)
    }
  }

  for station in @stations.keys() {
    for id in @stations[station].stays.keys() { @end_vacancy(station, id, @position) }
  }
}

fn Search.unexplained(self, station: StationId, since: Position) -> Int {
  @gaps.unexplained(station, since, @position)
}

// How many of the visits with such an outcome could have used one dock in turn, between two
// entries.
fn most_in_one_dock(
  visits: [Visit],
  from: Position,
  to: Position,
  counts: fn(Outcome) -> Bool,
) -> Int {
  var total = 0, free_since = from
  for visit in visits[visits.partition_point(it => it.to <= from)..] {
    if free_since < visit.from and visit.to < to and counts(visit.outcome) {
      total += 1
      free_since = visit.to
    }
  }

  total
}
