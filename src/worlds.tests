// Small random cities that know what really happened.
import random
import ./history { Mark, Trouble, mark_of }
import ./records {
  Change, Charge, Dock, Event, Kind, Parked, Repair, Snapshot, Stop, Trip, Undocked,
}
import ./report { Report }
import ./samples { locked, minute, undocked, unlocked }
import ./stories { Story }

const station_names: List<Text> = ["Quay", "Mill"]

pub data Standing {
  station: Text,
  dock: Text,
  bike: Text,
  is_locked: Bool = false,
  kind: Kind? = none,
  charge: Charge? = none,
}

fn Standing.parked(self) -> Parked {
  Parked { dock: @dock, bike: @bike, locked: @is_locked, kind: @kind, charge: @charge }
}

// Of these, the first two are flat at the default limit.
const charges: List<Charge?> = [0, 19, 20, 50, 100, none]
fn is_low(charge: Charge?) -> Bool { charge == 0 or charge == 19 }

fn Standing.vary(edit self, edit rng: random.Rng) {
  kinds: List<Kind?> = ["electric", "electric", "electric", "electric", "plain", none]
  @kind = kinds[rng.below(kinds.size)]
  @charge = charges[rng.below(charges.size)]
}

pub data World {
  now: Int = 0,
  standing: List<Standing> = [],
  counters: Map<Text, Int> = Map(),
  events: List<Event> = [],
  trips: List<Trip> = [],
  truth: List<Mark> = [],
  mixer: random.Rng? = none,  // This draws the kinds and charges, if the fleet has any.
}

// Every test of these cities runs on a fleet with no kinds or charges, and on a mixed one.
fn World.new(edit rng: random.Rng) -> World {
  World { mixer: if each(false, true) { random.new(u64(rng.below(1_000_000))) } else { none } }
}

// The report on all of the city's records, with a threshold of this many points.
pub fn World.report(self, points: Int, repairs: [Repair] = [], low_charge: Charge = 20) -> Report {
  Story { now: @now + 1, events: @events, trips: @trips, repairs }.report(points, low_charge)
}

fn World.send(edit self, station: Text, change: Change) {
  @counters.increment(station)
  @events.push(Event { station, seq: @counters[station], at: minute(@now), change })
}

fn World.send_snapshot(edit self, station: Text) {
  for edit spot in @standing {
    if spot.station == station and edit @mixer is some(rng) and rng.below(3) == 0 {
      spot.vary(edit rng)
    }
  }

  bikes = @standing.filter(it => it.station == station).map(it => it.parked())
  @send(station, :snapshot(Snapshot(bikes)))
}

fn World.park(edit self, take spot: Standing) {
  if edit @mixer is some(rng) { spot.vary(edit rng) }
  @send(spot.station, :docked(spot.parked()))
  @standing.push(spot)
}

fn World.witness(edit self, spot: Standing, trouble: Trouble) {
  dock = Dock { station: spot.station, id: spot.dock }
  @truth.push(mark_of(minute(@now), spot.bike, dock, trouble))
}

type Taker = rider | unhappy_rider | staff_with_trip | staff_without_trip

fn World.take_out(edit self, index: Int, taker: Taker) {
  spot = @standing.remove(index)
  if taker is :staff_without_trip { return @send(spot.station, undocked(spot.bike, spot.dock)) }

  id = "trip {@now}"
  charge = if edit @mixer is some(rng) { charges[rng.below(charges.size)] } else { none }
  @send(spot.station, :undocked(Undocked { dock: spot.dock, bike: spot.bike, trip: id, charge }))
  @trips.push(Trip {
    id,
    bike: spot.bike,
    by: if taker is :staff_with_trip { :staff } else { :rider },
    start: Stop { station: spot.station, at: minute(@now) },
    end: Stop { station: spot.station, at: minute(@now + if taker is :rider { 9 } else { 1 }) },
  })

  if taker is :unhappy_rider and not is_low(charge) { @witness(spot, :quick_return) }
  if taker is :staff_with_trip or spot.is_locked { return }
  others = @standing
    .filter(it => it.station == spot.station and not it.is_locked)
    .filter(it => it.kind == spot.kind and not is_low(it.charge))
  for other in others { @witness(other, :passed_over(among: others.size + 1)) }
}

fn World.toggle_lock(edit self, index: Int) {
  spot = @standing[index]
  change = if spot.is_locked {
    unlocked(spot.bike, spot.dock)
  } else {
    locked(spot.bike, spot.dock)
  }

  @send(spot.station, change)
  @standing[index].is_locked = not spot.is_locked
}

// Six bikes move at random between two stations, each of which begins and ends with a snapshot.
pub fn busy_world(edit rng: random.Rng) -> World {
  var world = World(edit rng)
  for station in station_names { world.send_snapshot(station) }
  for _ in 0..120 {
    world.now += 10
    bike = "bike {rng.below(6)}"
    station = station_names[rng.below(2)]
    dock = "{rng.below(4)}"
    if rng.below(6) == 0 {
      world.send_snapshot(station)
    } else if world.standing.find_where(it => it.bike == bike) is some(index) {
      if rng.below(4) > 0 {
        world.take_out(index, Taker.all[rng.below(4)])
      } else {
        world.toggle_lock(index)
      }
    } else if not world.standing.any(it => it.station == station and it.dock == dock) {
      world.park(Standing { station, dock, bike })
    }
  }

  world.now += 10
  for station in station_names { world.send_snapshot(station) }
  world
}

// Six bikes move between three stations, and each trip ends just when and where its bike docks.
// Riders often bring back bike 0, and any bike from Quay's dock 0. Each station sends a snapshot
// first, last, and at least as often as its own period.
pub fn faulty_world(edit rng: random.Rng) -> World {
  stations = station_names + ["Park"]
  periods = stations.map(_ => [20, 60, 60, 150][rng.below(4)])
  var world = World(edit rng)
  for _ in 0..40 + rng.below(200) {
    for index, station in stations {
      if world.now % periods[index] == 0 { world.send_snapshot(station) }
    }

    world.now += 1
    bike = "bike {rng.below(6)}"
    if world.standing.find_where(it => it.bike == bike) is some(index) {
      world.handle(index, edit rng)
    } else {
      world.bring_back(Standing { station: stations[rng.below(3)], dock: "{rng.below(3)}", bike })
    }

    world.now += 3
    if world.trips.last() is some(trip) and trip.start.at == minute(world.now - 3) {
      is_jammed = world.events.last() is some(event)
        and event.station == "Quay"
        and began_in_dock(trip, "0", event.change)
      if rng.below(5) < if is_jammed or bike == "bike 0" { 4 } else { 1 } {
        world.bring_back(Standing { station: trip.start.station, dock: "{rng.below(3)}", bike })
      }
    }

    world.now += 1
  }

  for station in stations { world.send_snapshot(station) }
  world
}

// Someone takes a bike that's in a dock, or locks or unlocks it.
fn World.handle(edit self, index: Int, edit rng: random.Rng) {
  taker: Taker = match rng.below(10) {
    0 => return @toggle_lock(index)
    1 => :staff_without_trip
    2 => :staff_with_trip
    else => :rider
  }

  @take_out(index, taker)
  if taker is not :staff_without_trip { @trips[@trips.size - 1].end = none }
}

// Nothing happens if the dock is taken.
fn World.bring_back(edit self, spot: Standing) {
  if @standing.any(it => it.station == spot.station and it.dock == spot.dock) { return }
  @park(spot)
  if edit @trips.last_where(it => it.bike == spot.bike and it.end is none) is some(trip) {
    trip.end = Stop { station: spot.station, at: minute(@now) }
    if not was_quick(trip) { return }

    for event in @events {
      if event.change is :undocked(taken) and taken.trip == trip.id and not is_low(taken.charge) {
        dock = Dock { station: event.station, id: taken.dock }
        @truth.push(mark_of(event.at, trip.bike, dock, :quick_return))
      }
    }
  }
}

// Each bike that's on a trip comes to a new dock at Quay.
pub fn World.end_trips(edit self) {
  for trip in @trips.filter(it => it.end is none) {
    @bring_back(Standing { station: "Quay", dock: "for {trip.bike}", bike: trip.bike })
  }
}

pub fn began_in_dock(trip: Trip, dock: Str, change: Change) -> Bool {
  change is :undocked(taken)
    and taken.trip == trip.id
    and taken.bike == trip.bike
    and taken.dock == dock
}

pub fn was_quick(trip: Trip) -> Bool {
  end = trip.end else return false
  trip.by is :rider and end.station == trip.start.station and end.at - trip.start.at <= 3m
}

pub fn some_repairs(world: World, edit rng: random.Rng) -> List<Repair> {
  List.filled_by(rng.below(4), _ => Repair {
    bike: "bike {rng.below(6)}",
    completed_at: minute(rng.below(world.now)),
    no_fault: rng.below(2) == 0,
  })
}

// What the feed has if the days begin at any moment of the first half.
pub fn World.with_later_start(self, edit rng: random.Rng) -> World {
  from = minute(rng.below(@now / 2))
  events = @events.filter(it => it.at >= from)
  World { ..self, events, trips: @trips.filter(it => it.start.at >= from) }
}

// What a feed sends that rounds its times down. The cities are slow, so it takes several minutes to
// give a bike several moves at once.
pub fn World.rounded(self, edit rng: random.Rng) -> World {
  step = 1m * [5, 10, 20, 40][rng.below(4)]
  var world = copy self
  for edit event in world.events { event.at = event.at.round_down(step) }
  for edit trip in world.trips {
    trip.start.at = trip.start.at.round_down(step)
    if edit trip.end is some(end) { end.at = end.at.round_down(step) }
  }

  world
}

// Shuffles the records and repeats some. A trip may be repeated as it was while it was under way,
// and each copy of a snapshot has its bikes in any order.
pub fn World.with_repeats(self, edit rng: random.Rng) -> World {
  var events = @events + @events.filter(_ => rng.below(4) == 0)
  var trips = @trips + @trips.filter(_ => rng.below(4) == 0)
  trips.append(@trips.filter(_ => rng.below(4) == 0).map(it => Trip { ..it, end: none }))
  for edit event in events {
    :snapshot(all) = event.change else continue
    var bikes = copy all.bikes.list
    rng.shuffle(edit bikes)
    event.change = :snapshot(Snapshot(bikes))
  }

  rng.shuffle(edit events)
  rng.shuffle(edit trips)
  World { ..self, events, trips }
}

// Loses scattered records, those of an outage at one station or at all, or both. Each station's
// first and last events are kept, since a feed without them looks like a whole feed of a shorter
// time. A trip that's kept may lose its end, as when only its first copy gets through.
pub fn World.with_gaps(self, edit rng: random.Rng) -> World {
  from = minute(rng.below(@now))
  outage = Outage {
    from,
    to: from + 1m * [0, 10, 40, 200][rng.below(4)],
    station: if rng.below(2) == 0 { "Quay" } else { none },
  }

  event_percent = [0, 1, 4, 20][rng.below(4)]
  trip_percent = [0, 1, 4, 20][rng.below(4)]
  spares_trips = rng.below(2) == 0
  events = @events.filter(
    it => @events.first_where(first => first.station == it.station)?.seq == it.seq
      or it.at == @events.last()?.at
      or (rng.below(100) >= event_percent and not outage.hides(it.station, it.at))
  )
  var trips = @trips.filter(
    it => rng.below(100) >= trip_percent
      and (spares_trips or not outage.hides(it.start.station, it.start.at))
  )

  end_percent = [0, 0, 4, 20][rng.below(4)]
  for edit trip in trips {
    if rng.below(100) < end_percent { trip.end = none }
  }

  World { ..self, events, trips }
}

type Outage { from: Moment, to: Moment, station: Text? }

fn Outage.hides(self, station: Text, at: Moment) -> Bool {
  @from <= at < @to and (@station is none or @station == station)
}

// The station's events stop for good, more than two of the longest snapshot periods before the end.
// Its trips still arrive, unless they're lost already. Returns none if the city is too brief for
// that, or is left with no pace of snapshots to see a silence by, as in README.md's limits.
pub fn World.with_silence(self, station: Str, edit rng: random.Rng) -> World? {
  last = @now - 2 * 150 - 1 - rng.below(100)
  events = @events.filter(it => it.station != station or it.at <= minute(last))
  if last < 0 or not shows_pace(events) { return none }
  World { ..self, events }
}

// Whether some station has two snapshots with nothing lost between them.
fn shows_pace(events: [Event]) -> Bool {
  events.group_by(it => it.station).any((_, own) => {
    runs = List.filled_by(own.size, n => (own[n].seq - n, own[n].change is :snapshot(_)))
    runs.any(run => run.1 and runs.count(it => it == run) >= 2)
  })
}

// The bikes that came to the station in its silence, after a departure that's on record but that
// doesn't say where they were going.
pub fn World.untraced_visitors(self, partial: World, station: Str) -> Set<Text> {
  last_heard = partial.events.last_where(it => it.station == station)?.seq else 0
  var untraced = Set<Text>(), visitors = Set<Text>()
  for event in @events {
    is_kept = partial.events.any(it => it.station == event.station and it.seq == event.seq)
    match event.change {
      :undocked(taken) => {
        trip = partial.trips.first_where(it => it.id == taken.trip)
        if trip?.end is not none {
          untraced.swap_remove(taken.bike)
        } else if is_kept or trip is not none {
          untraced.add(taken.bike)
        }
      }
      :docked(parked) => if is_kept {
        untraced.swap_remove(parked.bike)
      } else if event.station == station and event.seq > last_heard and untraced.has(parked.bike) {
        visitors.add(parked.bike)
      }
      else => {}
    }
  }

  visitors
}

// Whether some bike left a dock and later came back to it, with no record of the bike in between.
pub fn World.has_unseen_round_trip(self, partial: World) -> Bool {
  kept_events = Set.of(partial.events.map(it => (it.station, it.seq)))
  kept_trips = Set.of(partial.trips.map(it => it.id))
  var left_unseen = Map<Text, Dock>()
  for event in @events {
    is_kept = kept_events.has((event.station, event.seq))
    match event.change {
      :undocked(taken) => if is_kept or (taken.trip is some(id) and kept_trips.has(id)) {
        left_unseen.swap_remove(taken.bike)
      } else {
        _ = left_unseen.get_or_insert(taken.bike, Dock { station: event.station, id: taken.dock })
      }
      :docked(parked) => if is_kept {
        left_unseen.swap_remove(parked.bike)
      } else if left_unseen.get(parked.bike) == Dock { station: event.station, id: parked.dock } {
        return true
      }
      :locked(slot) | :unlocked(slot) => if is_kept { left_unseen.swap_remove(slot.bike) }
      :snapshot(snapshot) => if is_kept {
        for parked in snapshot.bikes.list { left_unseen.swap_remove(parked.bike) }
      }
    }
  }

  false
}
