import ./samples { docked, event, minute, snapshot, trip, undocked }

const tuning = Tuning { quick_limit: 3m, threshold: 4 * blame.point }

// Bikes a, b and c each come straight back, b twice. Then staff move a to Mill and take c away.
fn sample(window: Window) -> Report {
  events = [
    event(0, snapshot(["a", "b", "c"])),
    event(1, undocked("a", "1", "t")),
    event(2, docked("a", "1")),
    event(3, undocked("b", "2", "u")),
    event(4, docked("b", "4")),
    event(5, undocked("b", "4", "v")),
    event(6, docked("b", "4")),
    event(7, undocked("c", "3", "w")),
    event(8, docked("c", "3")),
    event(9, undocked("c", "3")),
    event(10, undocked("a", "1")),
    event(11, docked("a", "7"), "Mill"),
  ]
  trips = [trip("t", "a", 1, 2), trip("u", "b", 3, 4), trip("v", "b", 5, 6), trip("w", "c", 7, 8)]
  make(window, events, trips, [], tuning)
}

fn names(report: Report) -> List<Text> {
  report.pickups.map(it => it.station + ": " + it.bikes.map(bike => bike.bike).join(" "))
}

test "bikes are listed at the station where they are now" {
  report = sample(Window { from: minute(0), to: minute(60) })
  expect names(report) == ["Mill: a", "Quay: b"]
  expect report.away.map(it => it.bike) == ["c"]
  expect report.pickups[1].bikes[0] == Bike {
    bike: "b",
    station: "Quay",
    dock: "4",
    last_seen: minute(6),
    evidence: Tally { points: 8.6, passed_over: 2, quick_returns: 2, since: minute(1) },
    docks_tried: 2,
  }
}

test "the strongest case at a station comes first" {
  expect names(sample(Window { from: minute(0), to: minute(9) })) == ["Quay: b a c"]
}

test "records from outside the window are ignored" {
  expect names(sample(Window { from: minute(2), to: minute(7) })) == ["Quay: b"]
}

fn points_among_three(refusals: Size) -> Points {
  dock = records.Dock { station: "Quay", id: "1" }
  mark = Mark { at: minute(0), bike: "a", dock, trouble: :passed_over(3) }
  tally(List.filled(refusals, mark)).points
}

test "points are rounded down to a tenth only once they're added up" {
  expect points_among_three(35) == 11.6
  expect points_among_three(36) == 12.0
}
