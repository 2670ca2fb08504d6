// What whole reports show when a trip is closed late, sent twice, still under way, or goes where no
// dock reports its bike.
import ./records { Stop, Trip }
import ./samples { in_docks, minute }
import ./stories { Story, hour, week }

// Bike b is alone at Quay. Riders take it a quarter of an hour apart, each for a minute.
fn returned_at_once(times: Int) -> Story {
  var story = Story.hourly(in_docks(["", "b"]))
  story.pause = 14
  story.ride("b", times, minutes: 1)
  story.at_end_of_week()
}

fn ending_later(trip: Trip, by: Duration) -> Trip {
  Trip { ..trip, end: trip.end.map(end => Stop { ..end, at: end.at + by }) }
}

// This is one of README.md's limits.
test "trips that are closed late turn quick returns into proper rides" {
  var story = returned_at_once(times: 5)
  expect story.listed() == "b at Quay 2: 20.0 for 0 + 5 quick"

  story.trips = story.trips.map(it => ending_later(it, by: 3m))
  expect story.listed() == ""
}

test "of a trip that's sent twice with different ends, the last copy is the evidence" {
  var story = returned_at_once(times: 3)
  (long_copy_at, expected) = each((2, "b at Quay 2: 12.0 for 0 + 3 quick"), (3, ""))
  story.trips.insert(long_copy_at, ending_later(story.trips[2], by: 9m))
  expect story.listed() == expected
}

// Riders take bike a and bring it back, and then an hour goes by.
fn an_hour_after_rides(times: Int) -> Story {
  var story = Story.hourly()
  story.ride("a", times)
  story.wait(hour)
  story
}

test "a bike that no dock reports can be shown where an earlier copy of its trip ends" {
  var story = an_hour_after_rides(30)
  story.set_off("b", to: "Depot", by: :staff)
  end = Stop { station: "Workshop", at: minute(story.now - 1) }
  story.trips.push(Trip { ..story.trips[30], end })
  expect story.at_end_of_week().listed() == "b at Depot ?: 15.0 for 30"
}

// This is one of README.md's limits.
test "a trip that has only just begun counts as a proper ride" {
  var story = Story.hourly()
  story.ride("a", times: 30)
  story.ride("b")
  expect story.at_end_of_week().listed() == "b at Quay 2: 15.0 for 30"

  story.wait_until(week - 1)
  story.set_off("b", minutes: 1)
  story.trips[31].end = none
  expect story.listed() == ""
}

// The first of these is one of README.md's limits.
test "a bike is where its trip ended, unless that station's snapshots leave it out" {
  (to, expected) =
    each(("Workshop", "b at Workshop ?: 15.0 for 30"), ("Mill", "b gone from Mill: 15.0 for 30"))
  var story = an_hour_after_rides(30)
  story.set_off("b", to: to, by: :staff)
  expect story.at_end_of_week().listed() == expected
}

// The second part is one of README.md's limits.
test "a silent station only puts a bike in doubt if a trip says that it went there" {
  var story = an_hour_after_rides(24)
  left = minute(story.now)
  story.ride("b", to: "Mill")
  story.ride("b", times: 5)
  story.wait_until(week)
  expect story.listed() == ""

  story.events.retain(it => it.station != "Mill" or it.at < left)
  story.trips.retain(it => it.start.station != "Mill")
  expect story.shown() == ("", "b at Mill ?: 12.0 for 24")

  if each(false, true) { story.trips[24].end = none } else { _ = story.trips.remove(24) }
  expect story.listed() == "b gone from Quay: 12.0 for 24"
}
