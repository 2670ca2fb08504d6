import ./samples

fn empty() -> Report {
  Report {
    from: samples.minute(0),
    to: samples.minute(90),
    coverage: Coverage {},
    pickups: [],
    away: [],
    docks: [],
    batteries: [],
    unconfirmed: Lists { pickups: [], away: [], docks: [] },
  }
}

test "an empty feed isn't reported as a healthy fleet" {
  expect text(empty()) == """
    Evidence from 1970-01-01 00:00 to 1970-01-01 01:30. Times are in UTC.
    The feed has no departures, so nothing could be judged.

    BIKES TO PICK UP: none

    DOCKS TO CHECK: none

    """
}

test "a bike that's away is listed apart, and its name can't control the terminal" {
  at = samples.minute(5)
  evidence = Tally { points: 12.5, passed_over: 1, quick_returns: 3, since: at }
  bike = Bike {
    bike: "a\u{1b}\n",
    kind: none,
    station: "Quay",
    dock: none,
    last_seen: at,
    evidence,
    docks_tried: 2,
  }

  expect text(Report { ..empty(), away: [bike] }).contains("""
    BAD BIKES THAT AREN'T AT A STATION NOW: 1
    Last station  Bike  Points  Last seen         Why
    Quay          a\u{fffd}\u{fffd}     12.5  1970-01-01 00:05  1 refusal, 3 quick returns since 1970-01-01
    """)

  pickup = Pickup { station: "Quay", bikes: [bike] }
  expect text(Report { ..empty(), pickups: [pickup] }).contains("Quay     ?     a")
}

fn one_of_each() -> Lists {
  at = samples.minute(5)
  evidence = Tally { points: 12.0, passed_over: 24, quick_returns: 0, since: at }
  bike = Bike {
    bike: "a",
    kind: none,
    station: "Quay",
    dock: "1",
    last_seen: at,
    evidence,
    docks_tried: 1,
  }

  Lists {
    pickups: [Pickup { station: "Quay", bikes: [bike] }],
    away: [Bike { ..bike, bike: "b", dock: none }],
    docks: [Dock { station: "Mill", dock: "2", evidence, bikes: ["c", "d"] }],
  }
}

test "the unconfirmed sections follow the lists, under one warning" {
  expect text(Report { ..empty(), unconfirmed: one_of_each() }) == text(empty()) + """

    Records that the feed lacks might clear these.

    UNCONFIRMED BIKES: 1
    Station  Dock  Bike  Points  Last seen         Why
    Quay     1     a       12.0  1970-01-01 00:05  24 refusals since 1970-01-01 *

    UNCONFIRMED BIKES THAT AREN'T AT A STATION NOW: 1
    Last station  Bike  Points  Last seen         Why
    Quay          b       12.0  1970-01-01 00:05  24 refusals since 1970-01-01 *

    UNCONFIRMED DOCKS: 1
    Station  Dock  Points  Bikes  Why
    Mill     2       12.0  c, d   24 refusals since 1970-01-01

    * All of this happened in one dock. If the bike seems fine, try that dock.

    """
}

test "an empty unconfirmed section is left out, as are a warning and a footnote that none needs" {
  (pickups, away, docks) = (each(0, 1), each(0, 1), each(0, 1))
  var unconfirmed = one_of_each()
  unconfirmed.pickups.truncate(pickups)
  unconfirmed.away.truncate(away)
  unconfirmed.docks.truncate(docks)

  printed = text(Report { ..empty(), unconfirmed })
  expect printed.count("UNCONFIRMED BIKES:") == pickups
  expect printed.count("UNCONFIRMED BIKES THAT") == away
  expect printed.count("UNCONFIRMED DOCKS") == docks
  expect printed.contains("might clear these") == (pickups + away + docks > 0)
  expect printed.contains("* All of this") == (pickups + away > 0)
}

test "a section of bikes has a Kind column if one of them has a kind" {
  unknown = one_of_each().away[0]
  bikes = [Bike { ..unknown, bike: "a", kind: "electric" }, unknown]
  pickup = Pickup { station: "Quay", bikes }
  expect text(Report { ..empty(), pickups: [pickup], away: bikes }).contains("""
    BIKES TO PICK UP: 2
    Station  Dock  Bike  Kind      Points  Last seen         Why
    Quay     ?     a     electric    12.0  1970-01-01 00:05  24 refusals since 1970-01-01 *
    Quay     ?     b     -           12.0  1970-01-01 00:05  24 refusals since 1970-01-01 *

    BAD BIKES THAT AREN'T AT A STATION NOW: 2
    Last station  Bike  Kind      Points  Last seen         Why
    Quay          a     electric    12.0  1970-01-01 00:05  24 refusals since 1970-01-01 *
    Quay          b     -           12.0  1970-01-01 00:05  24 refusals since 1970-01-01 *
    """)
}

test "each of the four sections of bikes has a Kind column or not by its own bikes" {
  chosen = each(0..4)
  var bikes = List.filled(4, one_of_each().away[0])
  bikes[chosen].kind = "plain"
  printed = text(Report {
    ..empty(),
    pickups: [Pickup { station: "Quay", bikes: [bikes[0]] }],
    away: [bikes[1]],
    unconfirmed: Lists {
      pickups: [Pickup { station: "Quay", bikes: [bikes[2]] }],
      away: [bikes[3]],
      docks: [],
    },
  })

  headings = printed.lines().filter(it => it.contains("Last seen"))
  expect headings.map(it => it.contains("Kind")) == List.filled_by(4, index => index == chosen)
}

test "the batteries to swap come after the docks, and before anything unconfirmed" {
  battery = Battery {
    station: "Quay",
    dock: "3",
    bike: "c",
    charge: 7,
    reported: samples.minute(5),
  }

  flat = [battery, Battery { ..battery, dock: "2", bike: "b", charge: 19 }]
  expect text(Report { ..empty(), batteries: flat, unconfirmed: one_of_each() }).contains("""
    DOCKS TO CHECK: none

    BATTERIES TO SWAP: 2
    Station  Dock  Bike  Charge  Reported
    Quay     3     c         7%  1970-01-01 00:05
    Quay     2     b        19%  1970-01-01 00:05

    Records that the feed lacks might clear these.
    """)
}
