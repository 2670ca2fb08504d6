import random
import ./records { Parked, Snapshot, Trip }
import ./samples { docked, event, minute, snapshot, trip, undocked }
import ./worlds { World, busy_world }

fn marks_of(events: [Event], trips: [Trip]) -> List<Mark> {
  replay(timeline.join(copy events, copy trips, 3m), RepairLog([]), 20, (_, _, _) => true).marks
}

// ## Examples

// Bike b is passed over at minute 1.
fn opening() -> List<Event> {
  [event(0, snapshot(["a", "b"])), event(1, undocked("a", "1", "t"))]
}

test "a refusal names the bike, its dock and the size of the choice" {
  dock = Dock { station: "Quay", id: "2" }
  expect marks_of(opening(), [trip("t", "a", 1, 30)])
    == [mark_of(minute(1), "b", dock, :passed_over(among: 2))]
}

test "a departure whose trip is missing isn't a refusal" {
  expect marks_of(opening(), []).is_empty()
}

test "a bike that turns up at another station may not have been there to refuse" {
  elsewhere = event(5, each(docked("b", "1"), snapshot(["b"])), "Mill")
  expect marks_of(opening() + [elsewhere], [trip("t", "a", 1, 30)]).is_empty()
}

test "a bike isn't refused if it then docks at another station whose own events are in order" {
  elsewhere = [event(4, snapshot([]), "Mill"), event(5, docked("b", "1"), "Mill")]
  expect marks_of(opening() + elsewhere, [trip("t", "a", 1, 30)]).is_empty()
}

test "a bike that was out on a trip wasn't there to refuse, whatever its dock says" {
  expect marks_of(opening(), [trip("t", "a", 1, 30), trip("u", "b", 0, 30)]).is_empty()
}

test "a bike that two stations list is refused at neither" {
  events = [event(-1, snapshot(["b"]), "Mill")] + opening()
  expect marks_of(events, [trip("t", "a", 1, 30)]).is_empty()
}

// Quay lists bike b twice, and it's passed over at minute 3.
fn listed_again() -> List<Event> {
  [1, 2].map(n => event(n, snapshot(["a", "b"]))) + [event(3, undocked("a", "1", "t"))]
}

test "a bike isn't refused during its trip, however often its dock lists it" {
  expect marks_of(listed_again(), [trip("t", "a", 3, 30), trip("u", "b", 0, 30)]).is_empty()
  expect marks_of(listed_again(), [trip("t", "a", 3, 30), trip("u", "b", 0, 1)]).size == 1
}

test "a bike isn't refused while another station still has it" {
  (next_at_mill, refusals) = each((1, 0), (2, 1))
  later = Event { ..event(9, docked("c", "2"), "Mill"), seq: next_at_mill }
  events = [event(0, snapshot(["b"]), "Mill"), later] + listed_again()
  expect marks_of(events, [trip("t", "a", 3, 30)]).size == refusals
}

test "a trip with no end doesn't keep a station from being believed for good" {
  endless = Trip { ..trip("u", "b", 0, 30), end: none }
  expect marks_of(listed_again(), [trip("t", "a", 3, 30), endless]).size == 1
}

test "after a gap, refusals count again from the next snapshot" {
  events = [
    event(0, snapshot(["a", "b", "c"])),
    event(2, undocked("a", "1", "t")),
    event(3, snapshot(["", "b", "c"])),
    event(4, undocked("b", "2", "u")),
  ]
  entries = timeline.join(events, [trip("t", "a", 2, 30), trip("u", "b", 4, 30)], 3m)
  summary = replay(entries, RepairLog([]), 20, (_, _, _) => true)
  times = summary.marks.map(mark => mark.at)
  expect times == [minute(4)] and summary.coverage == Coverage { departures: 2, reconstructed: 1 }
  expect summary.dropped.keys() == [1]
}

// ## A small city that knows what really happened

fn are_all_true(marks: [Mark], truth: [Mark]) -> Bool {
  marks.all(mark => marks.count(it => it == mark) == 1 and truth.has(mark))
}

test "a whole feed gives just what happened, in any order and with repeats" (seed: u64) {
  var rng = random.new(seed)
  world = busy_world(edit rng)
  var events = world.events + world.events.first_items(30)
  var trips = world.trips + world.trips.first_items(9)
  rng.shuffle(edit events)
  rng.shuffle(edit trips)

  marks = marks_of(events, trips)
  expect marks.size == world.truth.size and are_all_true(marks, world.truth)
}

test "losing events and trips never adds a mark, or makes one weigh more" (seed: u64) {
  var rng = random.new(seed)
  world = busy_world(edit rng)
  one_in = 2 + rng.below(30)
  events = world.events.filter(_ => rng.below(one_in) > 0)
  trips = world.trips.filter(_ => rng.below(one_in) > 0)
  expect are_all_true(marks_of(events, trips), world.truth)
}

test "a move that a station never noticed, and so never numbered, adds no mark" (seed: u64) {
  var rng = random.new(seed)
  var world = busy_world(edit rng)
  moves = world.events.filter(it => it.change is :docked(_) | :undocked(_))
  missed = rng.choice(moves) else panic("bikes have moved")
  world.events.retain(it => it != missed)
  for edit later in world.events {
    if later.station == missed.station and later.seq > missed.seq { later.seq -= 1 }
  }

  expect are_all_true(marks_of(world.events, world.trips), world.truth)
}

// Whether the bike was on a trip that has since ended, or in another station's dock.
fn was_elsewhere(world: World, mark: Mark) -> Bool {
  last_move = world.events.last_where(
    it => it.at < mark.at and match it.change {
      :docked(parked) => parked.bike == mark.bike
      :undocked(taken) => taken.bike == mark.bike
      else => false
    }
  )

  (last_move is some(move) and move.change is :docked(_) and move.station != mark.dock.station)
    or world.trips.any(it => {
      it.bike == mark.bike and it.end is some(end) and it.start.at < mark.at < end.at
    })
}

test "whatever a dock says, its bike isn't refused while it's known to be elsewhere" (seed: u64) {
  var rng = random.new(seed)
  var world = worlds.faulty_world(edit rng)
  ghost = Parked { dock: "stuck", bike: "bike {rng.below(6)}" }
  for edit wrong in world.events {
    if wrong.station != "Park"
        and edit wrong.change is :snapshot(all)
        and not all.bikes.list.any(it => it.bike == ghost.bike) {
      all = Snapshot(all.bikes.list + [ghost])
    }
  }

  expect marks_of(world.events, world.trips).filter(it => was_elsewhere(world, it)) == []
}
