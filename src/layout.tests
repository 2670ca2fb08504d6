import ./samples

fn empty() -> Report {
  Report {
    from: samples.minute(0),
    to: samples.minute(90),
    coverage: Coverage {},
    pickups: [],
    away: [],
    docks: [],
    unconfirmed: report.Lists { pickups: [], away: [], docks: [] },
  }
}

test "an empty feed isn't reported as a healthy fleet" {
  expect text(empty()) == """
    Evidence from 1970-01-01 00:00 to 1970-01-01 01:30. Times are in UTC.
    The feed has no departures, so nothing could be judged.

    BIKES TO PICK UP: none

    DOCKS TO CHECK: none

    """
}

test "a bike that's away is listed apart, and its name can't control the terminal" {
  at = samples.minute(5)
  evidence = Tally { points: 12.5, passed_over: 1, quick_returns: 3, since: at }
  bike = Bike {
    bike: "a\u{1b}\n",
    station: "Quay",
    dock: none,
    last_seen: at,
    evidence,
    docks_tried: 2,
  }

  expect text(Report { ..empty(), away: [bike] }).contains("""
    BAD BIKES THAT AREN'T AT A STATION NOW: 1
    Last station  Bike  Points  Last seen         Why
    Quay          a\u{fffd}\u{fffd}     12.5  1970-01-01 00:05  1 refusal, 3 quick returns since 1970-01-01
    """)

  pickup = report.Pickup { station: "Quay", bikes: [bike] }
  expect text(Report { ..empty(), pickups: [pickup] }).contains("Quay     ?     a")
}
