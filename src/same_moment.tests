// What whole reports show when several records have one time.
import ./records { Event, Parked, Snapshot }
import ./samples { minute }
import ./stories { Story }
import ./weeks { Week, a_and_b, hour }

const b_at_quay = "b at Quay 2: 15.0 for 30"

// ## Repeated snapshots

// Quay's snapshot of five hours ago is sent again, with these bikes.
fn with_second_copy(bikes: List<Parked>) -> Story {
  var week = Week()
  week.rides(30)

  var story = week.finish()
  at = minute(weeks.end - 5 * hour - 2)
  first =
    story.events.first_where(it => it.station == "Quay" and it.at == at) else panic("it's due")
  story.events.push(Event { ..first, change: :snapshot(Snapshot(bikes)) })
  story
}

test "a snapshot that's sent again with its bikes in another order is no gap" {
  story = with_second_copy(each(a_and_b(), a_and_b().reversed()))
  expect story.shown() == (b_at_quay, "")
  expect story.report().coverage.interrupted_stations == 0
}

test "copies that say different things are" {
  var bikes = a_and_b()
  bikes[0].charge = 50
  expect with_second_copy(bikes).shown() == ("", b_at_quay)
}
