import random
import ./samples { docked, event, locked, minute, snapshot, trip, undocked, unlocked }
import ./worlds

// Bike a begins in dock 1 at Quay.
fn place_after(events: List<Event>, trips: List<Trip> = []) -> Place {
  entries = timeline.join([event(0, snapshot(["a"]))] + events, trips, 3m)
  locate(Set.of(["a"]), entries, trips)["a"]
}

fn place(station: Str, spot: Spot, at: Int) -> Place {
  Place { station, spot, seen_at: minute(at) }
}

test "a bike is where a dock last reported it, even after a gap" {
  expect place_after([]) == place("Quay", :in_dock("1"), 0)
  expect place_after([event(9, docked("a", "4"), "Mill")]) == place("Mill", :in_dock("4"), 9)
}

test "a bike that's been taken out is gone" {
  expect place_after([event(1, undocked("a", "1"))]) == place("Quay", :gone, 1)
  expect place_after([], [Trip { ..trip("t", "a", 1, 9), end: none }]) == place("Quay", :gone, 1)
}

test "a bike is gone if a snapshot leaves it out, or another has its dock" {
  expect place_after([event(5, each(snapshot([]), docked("b", "1")))]) == place("Quay", :gone, 0)
}

test "a bike is gone if any event names another in its dock, even in the same second" {
  change =
    each(undocked("b", "1"), locked("b", "1"), unlocked("b", "1"), docked("b", "1"), snapshot([]))
  news = Event { ..event(5, change), at: minute(each(5, 0)) }
  expect place_after([news]) == place("Quay", :gone, 0)
}

test "another bike's undocking doesn't show a bike gone if a trip took it out and back again" {
  expect place_after([event(20, undocked("b", "1"))], [trip("t", "a", each(0, 1), 9)]).spot != :gone
}

test "a bike that sets off as it's seen keeps its dock until a later snapshot or docking" {
  (at, spot) = each((0, Spot.in_dock("1")), (20, Spot.gone))
  news = Event { ..event(20, each(snapshot([]), docked("b", "1"))), at: minute(at) }
  expect place_after([news], [trip("t", "a", 0, 9)]) == place("Quay", spot, 0)
}

test "a trip says where a bike went when its dock didn't" {
  to = each("Mill", "Quay")
  expect place_after([], [trip("t", "a", 1, 9, to)]) == place(to, :at_station, 9)
}

test "a trip that ends just after the dock's report doesn't hide the dock" {
  events = [event(1, undocked("a", "1", "t")), event(8, docked("a", "4"), "Mill")]
  expect place_after(events, [trip("t", "a", 1, 9, "Mill")]) == place("Mill", :in_dock("4"), 8)
}

test "a trip that's closed late doesn't put its bike back where it has since left" {
  events = [
    event(1, undocked("a", "1", "t")),
    event(8, docked("a", "4"), "Mill"),
    event(9, undocked("a", "4"), "Mill"),
    event(20, docked("a", "7"), "Park"),
  ]
  expect place_after(events, [trip("t", "a", 1, 60, "Mill")]) == place("Park", :in_dock("7"), 20)
}

test "if the docks report every move, each bike is found however late its trips end" (seed: u64) {
  var rng = random.new(seed)
  var world = worlds.faulty_world(edit rng)
  for edit late in world.trips {
    if edit late.end is some(end) { end.at += 1m * rng.below(300) }
  }

  bikes = Set.of(world.trips.map(it => it.bike))
  for bike, found in locate(bikes, timeline.join(world.events, world.trips, 3m), world.trips) {
    if world.standing.first_where(it => it.bike == bike) is some(truth) {
      expect found.station == truth.station and found.spot == :in_dock(truth.dock)
    } else {
      expect found.spot is :gone
    }
  }
}

// The bike that's in the dock, by the station's last word on it.
fn last_holder(events: [Event], dock: Dock) -> BikeId? {
  for latest in reverse events.filter(it => it.station == dock.station) {
    match latest.change {
      :snapshot(all) => return all.bikes.list.first_where(it => it.dock == dock.id)?.bike
      :docked(parked) if parked.dock == dock.id => return parked.bike
      :locked(slot) | :unlocked(slot) if slot.dock == dock.id => return slot.bike
      :undocked(taken) if taken.dock == dock.id => return none
      else => {}
    }
  }

  none
}

test "whatever events are lost, no bike is put in a dock that's known to lack it" (seed: u64) {
  var rng = random.new(seed)
  world = worlds.faulty_world(edit rng).with_gaps(edit rng)
  bikes = Set.of(world.trips.map(it => it.bike))
  for _ in 0..10 {
    events = copy world.events.first_items(rng.below(world.events.size))
    for bike, found in locate(bikes, timeline.join(events, [], 3m), []) {
      :in_dock(id) = found.spot else continue
      expect last_holder(events, Dock { station: found.station, id }) == bike
    }
  }
}
