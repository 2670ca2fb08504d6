import random
import ./records { Event, Trip }
import ./samples { docked, event, minute, snapshot, trip, undocked }
import ./worlds

// Each change is its station's next event, at minute 0.
fn at_once(changes: List<(Str, Change)>) -> List<Event> {
  var counters = Map<Text, Int>()
  changes.map(((station, change)) => {
    counters.increment(station)
    Event { ..event(0, change, station), seq: counters[station] }
  })
}

fn leg(id: Str, bike: Str, from: Str, to: Str, minutes: Int = 0) -> Trip {
  Trip { ..trip(id, bike, 0, minutes, to), start: Stop { station: from, at: minute(0) } }
}

fn in_order(events: [Event], trips: [Trip]) -> List<Event> {
  timeline.join(events.reversed(), copy trips, 3m)
    .filter_map(entry => if entry is :event(found, _) { some(found) } else { none })
}

fn stations() -> (Str, Str, Str) {
  each(
    ("A", "B", "C"),
    ("A", "C", "B"),
    ("B", "A", "C"),
    ("B", "C", "A"),
    ("C", "A", "B"),
    ("C", "B", "A"),
  )
}

test "events with one time follow a bike's trips, even back to a station that it has left" {
  (first, second, third) = stations()
  events = at_once([
    (first, docked("a", "1")),
    (first, undocked("a", "1", "t")),
    (second, docked("a", "1")),
    (second, undocked("a", "1", "u")),
    (third, docked("a", "1")),
    (third, undocked("a", "1", "v")),
    (first, docked("a", "1")),
  ])
  trips = [leg("t", "a", first, second), leg("u", "a", second, third), leg("v", "a", third, first)]
  expect in_order(events, trips) == events
}

test "with no trips to follow, the station that a bike sets off from is still its last" {
  (first, second, third) = stations()
  events = at_once([
    (first, snapshot(["a"])),
    (first, undocked("a", "1")),
    (second, docked("a", "1")),
    (second, undocked("a", "1")),
    (third, docked("a", "1")),
    (third, undocked("a", "1", "t")),
  ])
  expect in_order(events, [leg("t", "a", third, first, minutes: 9)]) == events
}

test "if a moment's records allow either order, or neither, the stations go by name" {
  changes = [docked("a", "1"), each(undocked("a", "1"), snapshot(["a"]))]
  events = at_once(["A", "B"].flat_map(station => changes.map(change => (station, change))))
  expect in_order(events, []) == events
}

test "whatever is lost, each event is kept once, in its station's own order" (seed: u64) {
  var rng = random.new(seed)
  world = worlds.faulty_world(edit rng).rounded(edit rng).with_gaps(edit rng)
  ordered = in_order(world.events, world.trips)
  expect ordered.group_by(it => it.station) == world.events.group_by(it => it.station)
  expect ordered.map(it => it.at).is_sorted()
}
