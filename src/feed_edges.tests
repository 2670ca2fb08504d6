// What whole reports show of the feed's first and last hours.
import ./history { Coverage }
import ./records { Parked }
import ./samples { minute }
import ./weeks { Week, a_and_b, day, hour }

// ## Before a station's first snapshot

// Quay also has 24 other bikes, which riders take to Mill in the first 48 minutes.
fn busy_first_hour() -> Week {
  others = List.filled_by(24, n => Parked { dock: "{n + 3}", bike: "other {n}" })
  var week = Week(a_and_b() + others, from: 0)
  for other in others { week.ride(other.bike, to: "Mill", minutes: 2) }
  week
}

const b_for_100 = "b at Quay 2: 50.0 for 100"

test "a busy first hour doesn't keep a broken bike off the pickup list" {
  var week = busy_first_hour()
  week.wait(2 * day)
  week.rides(100)
  expect week.finish().shown() == (b_for_100, "")
  expect week.finish().report().coverage == Coverage { departures: 124, reconstructed: 100 }
}

test "quick returns and proper rides count before the first snapshot" {
  var week = Week([Parked { dock: "2", bike: "b" }], from: 0)
  for _ in 0..3 { week.ride("b", minutes: 1) }
  expect week.finish().shown() == ("b at Quay 2: 12.0 for 0", "")

  for _ in 0..2 { week.ride("b") }
  expect week.finish().shown() == ("", "")
}

test "a bike isn't listed for a dock whose earlier refusals went with the first snapshots" {
  var week = Week([Parked { dock: "1", bike: "a" }, Parked { dock: "2", bike: "c" }], from: 0)
  week.rides(1)
  week.wait_until(hour)
  week.rides(24)
  _ = week.undock("c")
  week.dock(Parked { dock: "2", bike: "b" })
  swapped = minute(week.now)
  week.wait(day)
  week.rides(100)

  var story = week.finish()
  expect story.shown() == ("Quay 2 with b c: 62.0 for 124", "")

  story.events.retain(it => it.change is not :snapshot(_) or it.at > swapped)
  expect story.shown() == ("", b_for_100)
}

// ## After a station's last event

test "a sound bike isn't picked up at a station whose events have stopped, though its trips go on" {
  var week = Week()
  week.rides(24)
  week.wait(hour)
  received = week.counters["Quay"]
  _ = week.undock("b")
  week.dock(Parked { dock: "2", bike: "c" })
  week.rides(100, pause: (weeks.end - week.now) / 100 - 10)

  var story = week.finish()
  expect story.shown() == ("Quay 2 with b c: 62.0 for 124", "")

  story.events.retain(it => it.station != "Quay" or it.seq <= received)
  expect story.shown() == ("", "b at Quay 2: 12.0 for 24")
  expect story.report().coverage.interrupted_stations == 1
}

const b_for_30 = "b at Quay 2: 15.0 for 30"

test "a station is believed for two snapshot periods after its last event, whatever trips come" {
  (age, expected) = each((110, (b_for_30, "")), (130, ("", b_for_30)))
  last_snapshot = weeks.end - 3 * hour - 2
  now = last_snapshot + age

  var week = Week()
  week.rides(30)
  week.wait_until(now - 30)
  week.rides(1)

  var story = week.finish()
  story.now = now
  story.events.retain(it => it.station != "Quay" or it.at <= minute(last_snapshot))
  expect story.shown() == expected
}
