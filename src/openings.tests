import ./history
import ./records { Trip }
import ./repair_log { RepairLog }
import ./samples { docked, event, locked, snapshot, trip, undocked, unlocked }

// Whether a rider's departure at minute 1, on Quay's first event, may hide refusals.
fn hides_refusals(later: List<Event>, trips: List<Trip> = []) -> Bool {
  events = [event(1, undocked("a", "1", "t"))] + later
  entries = timeline.join(events, [trip("t", "a", 1, 99, to: "Mill")] + trips, 3m)
  not history.replay(entries, RepairLog([]), 20, (_, _, _) => true).dropped.is_empty()
}

test "an opening hides no refusals, whatever stood in the docks and whether or not it's over" {
  events = [
    event(2, unlocked("b", "2")),
    event(3, docked("c", "1")),
    event(4, locked("d", "3")),
    event(5, undocked("d", "3")),
    event(6, snapshot(["c", "b", "", "e"])),
  ]
  expect not hides_refusals(copy events.first_items(each(0..=5)))
}

test "an opening hides no refusals if a trip is missing, or the only gap comes after it" {
  expect not hides_refusals([event(2, undocked("b", "2", "lost")), event(3, snapshot([]))])
  expect not hides_refusals([event(2, snapshot([])), event(9, snapshot(["b"]))])
}

test "an opening may hide refusals if its station skips a number or contradicts itself" {
  expect hides_refusals([
    each(
      event(3, snapshot([])),
      event(2, snapshot(["a"])),
      event(2, snapshot(["b"])),
      event(2, undocked("b", "1")),
      event(2, locked("a", "2")),
    ),
  ])
}

test "an opening may hide refusals if its station contradicts another" {
  at_mill = [event(0, snapshot(["b"]), "Mill"), event(9, snapshot(["b"]), "Mill")]
  expect hides_refusals(at_mill + [event(2, docked("b", "2"))])
}

test "an opening may hide refusals if a trip shows that one of its events is lost" {
  expect hides_refusals([event(2, snapshot([]))], [trip("u", "b", -9, -5, to: "Mill")])

  var to_quay = trip("u", "b", -9, -5)
  to_quay.start.station = "Mill"
  expect hides_refusals([event(2, snapshot(["", "b"]))], [to_quay])

  // This dock's clock is only behind the trip's.
  expect not hides_refusals([event(2, docked("b", "2")), event(3, snapshot(["", "b"]))], [to_quay])
}
