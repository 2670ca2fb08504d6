// What whole reports show of the feed's first and last hours.
import ./history { Coverage }
import ./records { Parked }
import ./samples { docked, in_docks, minute }
import ./stories { Story, a_and_b, day, hour, week }

// ## Before a station's first snapshot

// Quay also has 24 other bikes, which riders take to Mill in the first 48 minutes.
fn busy_first_hour() -> Story {
  others = List.filled_by(24, n => Parked { dock: "{n + 3}", bike: "other {n}" })
  var story = Story.hourly(a_and_b() + others, from: 0)
  story.pause = 0
  for other in others { story.ride(other.bike, minutes: 2, to: "Mill") }
  story.pause = 1
  story
}

const b_for_100 = "b at Quay 2: 50.0 for 100"

test "a busy first hour doesn't keep a broken bike off the pickup list" {
  var story = busy_first_hour()
  story.wait(2 * day)
  story.ride("a", times: 100)
  expect story.at_end_of_week().shown() == (b_for_100, "")
  expect story.at_end_of_week().report().coverage
    == Coverage { departures: 124, reconstructed: 100 }
}

test "quick returns and proper rides count before the first snapshot" {
  var story = Story.hourly(in_docks(["", "b"]), from: 0)
  story.pause = 0
  story.ride("b", times: 3, minutes: 1)
  expect story.at_end_of_week().shown() == ("b at Quay 2: 12.0 for 0 + 3 quick", "")

  story.ride("b", times: 2)
  expect story.at_end_of_week().shown() == ("", "")
}

test "a bike isn't listed for a dock whose earlier refusals went with the first snapshots" {
  var story = Story.hourly(in_docks(["a", "c"]), from: 0)
  story.ride("a")
  story.wait_until(hour)
  story.ride("a", times: 24)
  swapped = minute(story.now)
  story.take_away("c")
  story.add(docked("b", "2"))
  story.wait(day)
  story.ride("a", times: 100)

  story.wait_until(week)
  expect story.shown() == ("Quay 2 with b c: 62.0 for 124", "")

  story.events.retain(it => it.change is not :snapshot(_) or it.at > swapped)
  expect story.shown() == ("", b_for_100)
}

// ## After a station's last event

test "a sound bike isn't picked up at a station whose events have stopped, though its trips go on" {
  var story = Story.hourly()
  story.ride("a", times: 24)
  story.wait(hour)
  received = story.counters["Quay"]
  story.take_away("b")
  story.add(docked("c", "2"))
  story.pause = (week - story.now) / 100 - 10
  story.ride("a", times: 100)

  story.wait_until(week)
  expect story.shown() == ("Quay 2 with b c: 62.0 for 124", "")

  story.events.retain(it => it.station != "Quay" or it.seq <= received)
  expect story.shown() == ("", "b at Quay 2: 12.0 for 24")
  expect story.report().coverage.interrupted_stations == 1
}

const b_for_30 = "b at Quay 2: 15.0 for 30"

test "a station is believed for two snapshot periods after its last event, whatever trips come" {
  (age, expected) = each((110, (b_for_30, "")), (130, ("", b_for_30)))
  last_snapshot = week - 3 * hour - 2
  now = last_snapshot + age

  var story = Story.hourly()
  story.ride("a", times: 30)
  story.wait_until(now - 30)
  story.ride("a")
  story.wait_until(now)

  story.events.retain(it => it.station != "Quay" or it.at <= minute(last_snapshot))
  expect story.shown() == expected
}
