// Small random cities that know what really happened.
import random
import ./history { Mark, Trouble }
import ./records { Change, Dock, Event, Parked, Snapshot, Stop, Trip }
import ./samples { docked, locked, minute, undocked, unlocked }

const station_names: List<Text> = ["Quay", "Mill"]

pub data Standing { station: Text, dock: Text, bike: Text, is_locked: Bool = false }

pub data World {
  now: Int = 0,
  standing: List<Standing> = [],
  counters: Map<Text, Int> = Map(),
  events: List<Event> = [],
  trips: List<Trip> = [],
  truth: List<Mark> = [],
}

fn World.report(edit self, station: Text, change: Change) {
  @counters.increment(station)
  @events.push(Event { station, seq: @counters[station], at: minute(@now), change })
}

fn World.report_all(edit self, station: Text) {
  bikes = @standing
    .filter(it => it.station == station)
    .map(it => Parked { dock: it.dock, bike: it.bike, locked: it.is_locked })
  @report(station, :snapshot(Snapshot { bikes }))
}

fn World.witness(edit self, spot: Standing, trouble: Trouble) {
  dock = Dock { station: spot.station, id: spot.dock }
  @truth.push(Mark { at: minute(@now), bike: spot.bike, dock, trouble })
}

type Taker = rider | unhappy_rider | staff_with_trip | staff_without_trip

fn World.take_out(edit self, index: Int, taker: Taker) {
  spot = @standing.remove(index)
  if taker is :staff_without_trip { return @report(spot.station, undocked(spot.bike, spot.dock)) }

  id = "trip {@now}"
  @report(spot.station, undocked(spot.bike, spot.dock, id))
  @trips.push(Trip {
    id,
    bike: spot.bike,
    by: if taker is :staff_with_trip { :staff } else { :rider },
    start: Stop { station: spot.station, at: minute(@now) },
    end: Stop { station: spot.station, at: minute(@now + if taker is :rider { 9 } else { 1 }) },
  })

  if taker is :unhappy_rider { @witness(spot, :quick_return) }
  if taker is :staff_with_trip or spot.is_locked { return }
  others = @standing.filter(it => it.station == spot.station and not it.is_locked)
  for other in others { @witness(other, :passed_over(among: others.size + 1)) }
}

// Six bikes move at random between two stations, each of which begins and ends with a snapshot.
pub fn busy_world(edit rng: random.Rng) -> World {
  var world = World {}
  for station in station_names { world.report_all(station) }
  for _ in 0..120 {
    world.now += 10
    bike = "bike {rng.below(6)}"
    station = station_names[rng.below(2)]
    dock = "{rng.below(4)}"
    if rng.below(6) == 0 {
      world.report_all(station)
    } else if world.standing.find_where(it => it.bike == bike) is some(index) {
      if rng.below(4) > 0 {
        world.take_out(index, Taker.all[rng.below(4)])
      } else {
        spot = world.standing[index]
        change = if spot.is_locked { unlocked(bike, spot.dock) } else { locked(bike, spot.dock) }
        world.report(spot.station, change)
        world.standing[index].is_locked = not spot.is_locked
      }
    } else if not world.standing.any(it => it.station == station and it.dock == dock) {
      world.standing.push(Standing { station, dock, bike })
      world.report(station, docked(bike, dock))
    }
  }

  world.now += 10
  for station in station_names { world.report_all(station) }
  world
}
