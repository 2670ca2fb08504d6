import ./records { Change, Trip }
import ./samples { docked, event, minute, snapshot, trip, undocked }

fn numbered(seq: Int, at: Int, change: Change = snapshot([])) -> Event {
  Event { ..event(at, change), seq }
}

// All of Quay's unexplained events, up to the minute `now`.
fn unexplained(events: List<Event>, trips: List<Trip> = [], now: Int = 0) -> Int {
  entries = timeline.join(events, trips, 3m)
  find(entries, minute(now)).unexplained("Quay", 0, entries.size)
}

test "each skipped number is unexplained" {
  expect unexplained([]) == 0
  expect unexplained([numbered(1, 0), numbered(2, 10)]) == 0
  expect unexplained([numbered(1, 0), numbered(4, 10), numbered(6, 20)]) == 3
}

test "a number that's repeated, reset or absurd may hide anything" {
  seq = each(-5, -9, Int.min_value(), Int.max_value())
  expect unexplained([numbered(-5, 0), numbered(seq, 10)]) == any_number
}

test "a trip explains one lost event for each of its ends that's inside the gap" {
  events = [numbered(1, 0), numbered(5, 10)]
  expect unexplained(events, [trip("t", "a", 2, 8)]) == 1
  expect unexplained(events, [trip("t", "a", 2, 8, to: "Mill")]) == 2
  expect unexplained(events, [trip("t", "a", 0, 10)]) == 3
}

test "a trip doesn't explain a docking that the feed has, though their clocks differ" {
  left = numbered(1, 0, undocked("a", "1", "t"))
  events = [left, numbered(3, 10, docked("a", "1")), numbered(5, 20)]
  expect unexplained(events, [trip("t", "a", 0, each(9, 10, 11))]) == 2
}

test "a trip explains its lost undocking when the bike's return ends the gap" {
  events = [numbered(1, 0), numbered(3, 10, docked("a", "1"))]
  expect unexplained(events, [trip("t", "a", 2, each(9, 10))]) == 0
}

// Snapshots that are this many minutes apart. The last has the number 0, and is at minute 0.
fn steady(minutes: Int, waits: Int = 12) -> List<Event> {
  List.filled_by(waits + 1, n => numbered(-n, -n * minutes))
}

test "the snapshots that were due explain lost events, at the slowest pace that the station keeps" {
  after_gap = numbered(6, 240)
  expect unexplained(steady(60) + [after_gap]) == 2
  expect unexplained(steady(1) + [after_gap]) == 2
  expect unexplained(steady(60) + [numbered(-13, -840), after_gap]) == 4
  expect unexplained(steady(60, waits: 11) + [after_gap]) == 5
}

test "a station that has fallen silent is in a gap once it has missed two snapshots" {
  trips: List<Trip> = if each(false, true) { [trip("t", "a", 50, 60)] } else { [] }
  expect unexplained(steady(60), trips, now: 120) == 0
  expect unexplained(steady(60), trips, now: 121) == any_number - 2
}

test "a station's silence is seen however many snapshots it sent first" {
  period = each(20, 60, 150)
  at_mill = steady(period).map(it => Event { ..it, station: "Mill" })
  events = steady(period, waits: each(0..=14)) + at_mill
  limit = 2 * max(period, 60)
  expect unexplained(events, now: limit) == 0
  expect unexplained(events, now: limit + each(1, 9_000)) >= round_trip
}

test "a station that has shown no pace is held to the city's median" {
  others = [(600, "Mill"), (60, "Park"), (150, "Fen"), (1_440, "Hill"), (90, "Ford")].flat_map(
    ((period, station)) => steady(period).map(it => Event { ..it, station })
  )
  events = [numbered(0, 0)] + others
  expect unexplained(events, now: 300) == 0
  expect unexplained(events, now: 301) == any_number
}

// This is one of README.md's limits.
test "no silence is seen until some station has shown a pace" {
  expect unexplained([numbered(0, 0), numbered(2, 60)], now: 9_000) == 1
}

test "a skip between two snapshots of one time keeps the next from showing a pace" {
  (second, expected) = each((1, any_number), (2, 1))
  events = [numbered(0, 0), numbered(second, 0), numbered(second + 1, 60)]
  expect unexplained(events, now: 9_000) == expected
}

test "a silent station isn't supposed to have the bikes that are away" {
  entries = timeline.join(steady(60), [], 3m)
  expect not find(entries, minute(999)).may_hide_visit(0, entries.size)
}

test "a gap is only between the events on either side of it" {
  gaps = find(timeline.join([1, 2, 5, 6].map(n => numbered(n, n)), [], 3m), minute(9))
  expect gaps.unexplained("Quay", 1, 2) == 2 and gaps.may_hide_visit(1, 2)
  expect gaps.unexplained("Mill", 1, 2) == 0

  from = each(0, 2)
  expect gaps.unexplained("Quay", from, from + 1) == 0 and not gaps.may_hide_visit(from, from + 1)
}

test "one lost event doesn't interrupt a station" {
  lost = each(1, 2)
  gaps = find(timeline.join([numbered(0, 0), numbered(lost + 1, 5)], [], 3m), minute(9))
  expect gaps.interrupted_stations() == lost - 1
}

fn hides_visit(events: List<Event>, from: Position, to: Position) -> Bool {
  find(timeline.join(events, [], 3m), minute(9)).may_hide_visit(from, to)
}

test "two short gaps can hide a visit, unless a snapshot is between them" {
  expect hides_visit([numbered(1, 1), numbered(3, 3, docked("a", "1")), numbered(5, 5)], 0, 2)
  expect not hides_visit([numbered(1, 1), numbered(3, 3), numbered(5, 5)], 0, 2)
}

test "a long gap is found though another station's lies inside it" {
  at_mill = [2, 3, 7].map(n => event(n, snapshot([]), "Mill"))
  expect hides_visit([numbered(1, 1), numbered(9, 9)] + at_mill, 0, 1)
}
