import ./records { Event, Trip }
import ./samples { docked, event, minute, trip, undocked }

// What a taker does with bike a in dock 1. The last two are rides that the feed has only half of.
type Use = quick | ride | staff | trip_lost | event_lost

// The uses are at minutes 0, 10, 20 and so on.
fn evidence_of(uses: [Use], repairs: [Repair] = []) -> Evidence {
  var events = List<Event>(), trips = List<Trip>()
  for index, use in uses {
    start = index * 10
    id = "trip {index}"
    if use is not :event_lost { events.push(event(start, undocked("a", "1", id))) }
    events.push(event(start + 9, docked("a", "1")))
    match use {
      :quick => trips.push(trip(id, "a", start, start + 1))
      :ride | :event_lost => trips.push(trip(id, "a", start, start + 9))
      :staff => trips.push(trip(id, "a", start, start + 9, by: :staff))
      :trip_lost => {}
    }
  }

  gather(timeline.join(events, trips, 3m), repairs)
}

fn times(marks: [Mark]) -> List<Moment> { marks.map(mark => mark.at) }
fn repair(bike: Str, at: Int) -> Repair { Repair { bike, completed_at: minute(at) } }

test "the latest repair clears a bike up to that very moment, and doesn't clear the dock" {
  evidence = evidence_of([:quick, :quick, :quick], [repair("a", 10), repair("a", 5)])
  expect times(evidence.against_bikes) == [minute(20)]
  expect evidence.against_docks.size == 3
}

test "an open repair, or another bike's, clears nothing" {
  repairs = [Repair { bike: "a", completed_at: none }, repair("b", 99)]
  expect evidence_of([:quick, :quick], repairs).against_bikes.size == 2
}

test "two rides clear a bike, and three clear a dock" {
  evidence = evidence_of([:quick, :ride, :quick, :ride, :quick, :ride])
  expect times(evidence.against_bikes) == [minute(40)]
  expect times(evidence.against_docks) == [minute(20), minute(40)]
}

test "staff moves clear nothing" {
  evidence = evidence_of([:quick, :staff, :staff, :staff])
  expect evidence.against_bikes.size == 1 and evidence.against_docks.size == 1
}

test "a ride clears a bike even if the feed has only its trip, or only its undocking" {
  lost = each(Use.trip_lost, Use.event_lost)
  expect evidence_of([:quick, lost, lost]).against_bikes.is_empty()
}
