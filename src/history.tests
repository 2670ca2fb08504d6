import random
import ./records { Change, Parked, Snapshot, Trip }
import ./samples { docked, event, locked, minute, snapshot, trip, undocked, unlocked }

fn marks_of(events: [Event], trips: [Trip]) -> List<Mark> {
  var marks = List<Mark>()
  _ = replay(timeline.join(copy events, copy trips, 3m), mark => marks.push(mark))
  marks
}

// ## Examples

// Bike b is passed over at minute 1.
fn opening() -> List<Event> {
  [event(0, snapshot(["a", "b"])), event(1, undocked("a", "1", "t"))]
}

test "a refusal names the bike, its dock and the size of the choice" {
  dock = Dock { station: "Quay", id: "2" }
  expect marks_of(opening(), [trip("t", "a", 1, 30)])
    == [Mark { at: minute(1), bike: "b", dock, trouble: :passed_over(among: 2) }]
}

test "a departure whose trip is missing isn't a refusal" {
  expect marks_of(opening(), []).is_empty()
}

test "a bike that turns up at another station may not have been there to refuse" {
  elsewhere = event(5, each(docked("b", "1"), snapshot(["b"])), "Mill")
  expect marks_of(opening() + [elsewhere], [trip("t", "a", 1, 30)]).is_empty()
}

test "a bike that was out on a trip wasn't there to refuse, whatever its dock says" {
  expect marks_of(opening(), [trip("t", "a", 1, 30), trip("u", "b", 0, 30)]).is_empty()
}

test "a bike that two stations list is refused at neither" {
  events = [event(-1, snapshot(["b"]), "Mill")] + opening()
  expect marks_of(events, [trip("t", "a", 1, 30)]).is_empty()
}

test "after a gap, refusals count again from the next snapshot" {
  events = [
    event(0, snapshot(["a", "b", "c"])),
    event(2, undocked("a", "1", "t")),
    event(3, snapshot(["", "b", "c"])),
    event(4, undocked("b", "2", "u")),
  ]
  entries = timeline.join(events, [trip("t", "a", 2, 30), trip("u", "b", 4, 30)], 3m)
  var times = List<Moment>()
  coverage = replay(entries, mark => times.push(mark.at))
  expect times == [minute(4)] and coverage == Coverage { departures: 2, reconstructed: 1 }
}

// ## A small city that knows what really happened

const station_names: List<Text> = ["Quay", "Mill"]

type Standing { station: Text, dock: Text, bike: Text, is_locked: Bool = false }

type World {
  now: Int = 0,
  standing: List<Standing> = [],
  counters: Map<Text, Int> = Map(),
  events: List<Event> = [],
  trips: List<Trip> = [],
  truth: List<Mark> = [],
}

fn World.report(edit self, station: Text, change: Change) {
  @counters.increment(station)
  @events.push(Event { station, seq: @counters[station], at: minute(@now), change })
}

fn World.report_all(edit self, station: Text) {
  bikes = @standing
    .filter(it => it.station == station)
    .map(it => Parked { dock: it.dock, bike: it.bike, locked: it.is_locked })
  @report(station, :snapshot(Snapshot { bikes }))
}

fn World.witness(edit self, spot: Standing, trouble: Trouble) {
  dock = Dock { station: spot.station, id: spot.dock }
  @truth.push(Mark { at: minute(@now), bike: spot.bike, dock, trouble })
}

type Taker = rider | unhappy_rider | staff_with_trip | staff_without_trip

fn World.take_out(edit self, index: Int, taker: Taker) {
  spot = @standing.remove(index)
  if taker is :staff_without_trip { return @report(spot.station, undocked(spot.bike, spot.dock)) }

  id = "trip {@now}"
  @report(spot.station, undocked(spot.bike, spot.dock, id))
  @trips.push(Trip {
    id,
    bike: spot.bike,
    by: if taker is :staff_with_trip { :staff } else { :rider },
    start: records.Stop { station: spot.station, at: minute(@now) },
    end: records.Stop {
      station: spot.station,
      at: minute(@now + if taker is :rider { 9 } else { 1 }),
    },
  })

  if taker is :unhappy_rider { @witness(spot, :quick_return) }
  if taker is :staff_with_trip or spot.is_locked { return }
  others = @standing.filter(it => it.station == spot.station and not it.is_locked)
  for other in others { @witness(other, :passed_over(among: others.size + 1)) }
}

// Six bikes move at random between two stations, each of which begins and ends with a snapshot.
fn busy_world(edit rng: random.Rng) -> World {
  var world = World {}
  for station in station_names { world.report_all(station) }
  for _ in 0..120 {
    world.now += 10
    bike = "bike {rng.below(6)}"
    station = station_names[rng.below(2)]
    dock = "{rng.below(4)}"
    if rng.below(6) == 0 {
      world.report_all(station)
    } else if world.standing.find_where(it => it.bike == bike) is some(index) {
      if rng.below(4) > 0 {
        world.take_out(index, Taker.all[rng.below(4)])
      } else {
        spot = world.standing[index]
        change = if spot.is_locked { unlocked(bike, spot.dock) } else { locked(bike, spot.dock) }
        world.report(spot.station, change)
        world.standing[index].is_locked = not spot.is_locked
      }
    } else if not world.standing.any(it => it.station == station and it.dock == dock) {
      world.standing.push(Standing { station, dock, bike })
      world.report(station, docked(bike, dock))
    }
  }

  world.now += 10
  for station in station_names { world.report_all(station) }
  world
}

fn are_all_true(marks: [Mark], truth: [Mark]) -> Bool {
  marks.all(mark => marks.count(it => it == mark) == 1 and truth.has(mark))
}

test "a whole feed gives just what happened, in any order and with repeats" (seed: u64) {
  var rng = random.new(seed)
  world = busy_world(edit rng)
  var events = world.events + world.events.first_items(30)
  var trips = world.trips + world.trips.first_items(9)
  rng.shuffle(edit events)
  rng.shuffle(edit trips)

  marks = marks_of(events, trips)
  expect marks.size == world.truth.size and are_all_true(marks, world.truth)
}

test "losing events and trips never adds a mark, or makes one weigh more" (seed: u64) {
  var rng = random.new(seed)
  world = busy_world(edit rng)
  one_in = 2 + rng.below(30)
  events = world.events.filter(_ => rng.below(one_in) > 0)
  trips = world.trips.filter(_ => rng.below(one_in) > 0)
  expect are_all_true(marks_of(events, trips), world.truth)
}

test "a move that a station never noticed, and so never numbered, adds no mark" (seed: u64) {
  var rng = random.new(seed)
  var world = busy_world(edit rng)
  moves = world.events.filter(it => it.change is :docked(_) | :undocked(_))
  missed = rng.choice(moves) else panic("bikes have moved")
  world.events.retain(it => it != missed)
  for edit later in world.events {
    if later.station == missed.station and later.seq > missed.seq { later.seq -= 1 }
  }

  expect are_all_true(marks_of(world.events, world.trips), world.truth)
}
