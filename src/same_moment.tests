// What whole reports show when several records have one time.
import random
import ./evidence { Readings }
import ./records { Event, Mover, Parked, Snapshot }
import ./samples { docked, in_docks, minute }
import ./stories { Story, a_and_b, day, hour, week }
import ./timeline
import ./whereabouts
import ./worlds { World }

const b_at_quay = "b at Quay 2: 15.0 for 30"

// ## Repeated snapshots

// Quay's snapshot of five hours ago is sent again, with these bikes.
fn with_second_copy(bikes: List<Parked>) -> Story {
  var story = Story.hourly()
  story.ride("a", times: 30)
  story.wait_until(week)

  at = minute(week - 5 * hour - 2)
  first =
    story.events.first_where(it => it.station == "Quay" and it.at == at) else panic("it's due")
  story.events.push(Event { ..first, change: :snapshot(Snapshot(bikes)) })
  story
}

test "a snapshot that's sent again with its bikes in another order is no gap" {
  story = with_second_copy(each(a_and_b(), a_and_b().reversed()))
  expect story.shown() == (b_at_quay, "")
  expect story.report().coverage.interrupted_stations == 0
}

test "two copies of a snapshot that say different things are a gap" {
  var bikes = a_and_b()
  bikes[0].charge = 50
  expect with_second_copy(bikes).shown() == ("", b_at_quay)
}

// ## Trips of no length

// Quay also has the flat bike c. After 30 rides, it's that many minutes before the end of the
// week, and all the steps that follow have that time.
fn with_flat_bike(other: Str, ago: Int) -> Story {
  var story = Story.hourly(a_and_b() + [Parked { dock: "3", bike: "c", charge: 5 }], other: other)
  story.ride("a", times: 30)
  story.wait_until(week - ago)
  story.pause = 0
  story
}

test "a bike that docks at the moment that it left is at its new station, whatever that's called" {
  other = each("Mill", "Zoo")
  by = each(Mover.all)

  // The second of these is the moment of a snapshot.
  var story = with_flat_bike(other, ago: each(1, 2, 10, 2 * day))
  story.ride("b", minutes: 0, to: other, dock: "1", by: by)
  story.ride("c", minutes: 0, to: other, dock: "2", by: by)
  story.wait_until(week)
  expect story.shown() == ("b at {other} 1: 15.0 for 30", "")
  expect story.report().batteries.map(it => (it.station, it.dock, it.bike)) == [(other, "2", "c")]
}

test "a bike that staff move twice at one time is at its last station, with trips or without" {
  (second, third) = each(("Mill", "Zoo"), ("Zoo", "Mill"), ("Mill", "Quay"), ("Zoo", "Quay"))
  var story = with_flat_bike(second, ago: 1)
  for station in [second, third] {
    if each(false, true) {
      story.ride("b", minutes: 0, to: station, by: :staff)
    } else {
      story.take_away("b")
      story.add(docked("b", "2"), station)
    }
  }

  expect story.at_end_of_week().shown() == ("b at {third} 2: 15.0 for 30", "")
}

test "a trip of no length that's missing an event counts just as a longer one does" {
  other = each("Mill", "Zoo")
  var story = with_flat_bike(other, ago: 1)
  story.ride("b", minutes: 0, to: other)
  story.wait_until(week)

  (lost, dock) = each((2, "2"), (1, "?"))
  story.events.remove(story.events.size - lost)
  expect story.shown() == ("b at {other} {dock}: 15.0 for 30", "")
}

test "a quick return of no length doesn't clear a bike that's taken again at once" {
  var story = Story.hourly(in_docks(["", "b"]))
  story.pause = 0
  for minutes in [1, 1, 0] { story.ride("b", minutes: minutes) }
  story.ride("b", to: "Mill")
  expect story.at_end_of_week().shown() == ("b at Mill 2: 12.0 for 0 + 3 quick", "")
}

// ## Random cities whose times are rounded

fn readings_of(world: World) -> Readings {
  evidence.gather(timeline.join(world.events, world.trips, 3m), [], minute(world.now), 20)
}

test "with rounded times, a whole feed shows every choice and leaves no doubt" (seed: u64) {
  var rng = random.new(seed)
  var exact = worlds.faulty_world(edit rng)
  exact.end_trips()
  if each(false, true) { exact = exact.with_later_start(edit rng) }

  Readings { sure, recorded, coverage } =
    readings_of(exact.rounded(edit rng).with_repeats(edit rng))
  expect coverage == readings_of(exact).coverage
  expect sure == recorded
}

// What the feed has of the city at the time of one of its events.
fn stopped_early(world: World, edit rng: random.Rng) -> World {
  events = copy world.events.first_items(1 + rng.below(world.events.size))
  now = events[events.size - 1].at
  var trips = world.trips.filter(it => it.start.at <= now)
  for edit trip in trips {
    if trip.end is some(end) and end.at > now { trip.end = none }
  }

  World { ..world, events, trips }
}

test "with rounded times, each bike is in its last dock unless it has left again" (seed: u64) {
  var rng = random.new(seed)
  whole = worlds.faulty_world(edit rng)
  for _ in 0..5 {
    world = stopped_early(whole, edit rng).rounded(edit rng)

    // These events are still in the order in which they happened.
    var expected = Map<Text, (Text, Text)>()
    for event in world.events {
      if event.change is :docked(parked) { expected[parked.bike] = (event.station, parked.dock) }
      if event.change is :undocked(taken) { expected.swap_remove(taken.bike) }
    }

    bikes = Set.of(world.trips.map(it => it.bike))
    entries = timeline.join(world.events, world.trips, 3m)
    for bike, place in whereabouts.locate(bikes, entries, world.trips) {
      found = if place.spot is :in_dock(dock) { some((place.station, dock)) } else { none }
      expect found == expected.get(bike) and place.spot is not :at_station
    }
  }
}
