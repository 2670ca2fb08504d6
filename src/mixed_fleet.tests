// What whole reports show of a fleet with kinds and charges.
import random
import ./batteries { Battery }
import ./history { Coverage }
import ./layout
import ./records { Change, Charge, Parked, Repair, Snapshot }
import ./samples { locked, minute, trip, undocked, unlocked }
import ./stories { Story, day }
import ./timeline
import ./whereabouts
import ./worlds { World }

// Bikes a, b and c, each in its own dock.
fn a(kind: Str? = "electric", charge: Charge? = none) -> Parked {
  Parked { dock: "1", bike: "a", kind, charge }
}

fn b(kind: Str? = "electric", charge: Charge? = none) -> Parked {
  Parked { dock: "2", bike: "b", kind, charge }
}

fn c(kind: Str? = "electric", charge: Charge? = none) -> Parked {
  Parked { dock: "3", bike: "c", kind, charge }
}

// Riders take bike a 24 times.
fn after_rides(bikes: List<Parked>, minutes: Int = 10) -> Story {
  var story = Story(bikes)
  story.ride("a", times: 24, minutes)
  story
}

const b_passed_over = "b at Quay 2: 12.0 for 24"

// ## What counts

test "a rider only passes over the kind that they took, and bikes with no kind are one kind" {
  expect after_rides([a(), b(), c("plain")]).listed() == b_passed_over
  expect after_rides([a(none), b(none), c("plain")]).listed() == b_passed_over
  expect after_rides([a(none), b(none), c(none)]).listed() == ""
}

test "kinds are compared exactly, and a bike that's alone of its kind earns no refusals" {
  other = each(b("Electric"), b("electric "), b(none))
  expect after_rides([a(), other]).listed() == ""
}

test "a bike's kind is that of its latest snapshot or docking, even if that gives none" {
  var story = Story([a(), b("plain")])
  story.ride("a", times: 5)
  story.alter(b(none))
  story.snapshot()

  // This rider still takes an electric bike.
  story.set_off("a")
  story.add(:docked(a(none)))
  story.ride("a", times: 24)
  expect story.listed() == b_passed_over
  expect story.report().coverage.reconstructed == 30
}

fn three_charges() -> Story { after_rides([a(charge: 90), b(charge: 20), c(charge: 19)]) }

test "a bike isn't passed over while its charge is below the limit, but the choice is still known" {
  (low_charge, expected) = each((Charge(20), b_passed_over), (19, ""), (21, ""))
  expect three_charges().listed(low_charge) == expected
  expect three_charges().report(low_charge: low_charge).coverage
    == Coverage { departures: 24, reconstructed: 24 }
}

// Bike b is passed over 12 times before it goes flat, and 12 times after it's charged.
fn flat_for_a_while() -> Story {
  var story = Story([a(charge: 90), b(charge: 50)])
  story.ride("a", times: 12)
  for (charge, times) in [(Charge(5), 30), (100, 12), (100, 0)] {
    story.alter(b(charge: charge))
    story.snapshot()
    story.ride("a", times)
  }

  story
}

test "neither going flat nor being charged clears points" {
  var story = flat_for_a_while()
  expect story.listed() == b_passed_over
  expect story.report().coverage == Coverage { departures: 54, reconstructed: 54 }

  story.alter(b(charge: 5))
  story.snapshot()
  expect story.listed() == b_passed_over
}

test "the bike that's taken is one of the choice, even if it's flat and comes straight back" {
  story = after_rides([a(charge: 10), b(charge: 90)], minutes: each(10, 1))
  expect story.listed() == b_passed_over
}

test "a flat bike is still flat once it's been locked and unlocked" {
  var story = Story([a(charge: 90), b(charge: 5)])
  story.add(locked("b", "2"))
  story.add(unlocked("b", "2"))
  story.ride("a", times: 24)
  expect story.listed() == ""
  expect story.listed(low_charge: 5) == b_passed_over
}

fn returned_at_once(times: Int) -> Story {
  var story = Story([a(none, 20)])
  story.ride("a", times, minutes: 1)
  story
}

const a_returned = "a at Quay 1: 12.0 for 0 + 3 quick"

test "a quick return goes by the charge on its own undocking" {
  var story = returned_at_once(times: 2)
  (charge, expected) = each((Charge(20), a_returned), (19, ""))
  story.alter(a(none, charge))
  story.set_off("a", minutes: 1)
  story.add(:docked(a(none, 20)))
  expect story.listed() == expected
}

test "a quick return counts if only the snapshot and the dockings say that the bike is flat" {
  var story = Story([a(charge: 5)])
  taken = each(a(), a(charge: 90))
  for _ in 0..3 {
    story.alter(taken)
    story.set_off("a", minutes: 1)
    story.add(:docked(a(charge: 5)))
  }

  expect story.listed() == a_returned
}

test "a flat bike's quick returns clear nothing, and its proper rides do" {
  var story = returned_at_once(times: 3)
  (minutes, expected) = each((1, a_returned), (10, ""))
  story.alter(a(none, 19))
  story.ride("a", times: 2, minutes)
  expect story.listed() == expected
}

test "a flat bike's lost trips don't excuse the bad bike that had its dock" {
  var story = returned_at_once(times: 3)
  story.alter(a())
  story.ride("a", minutes: 1, dock: "2", by: :staff)
  story.add(:docked(Parked { ..b(charge: 5), dock: "1" }))
  story.ride("b", times: 3, minutes: 1)
  story.trips.truncate(4)
  expect story.listed() == "a at Quay 2: 12.0 for 0 + 3 quick"
}

// Bike b is passed over in dock 2 and is taken to Mill. Then the next bike stands there as long.
fn with_b_replaced(next: Parked) -> Story {
  var story = after_rides([a(charge: 90), b(charge: 90)])
  story.ride("b", to: "Mill", by: :staff)
  story.add(:docked(Parked { ..next, dock: "2" }))
  story.ride("a", times: 24)
  story
}

test "a dock isn't blamed for holding a bike that's flat, or of another kind" {
  expect with_b_replaced(c(charge: 90)).listed() == "Quay 2 with b c: 24.0 for 48"
  expect with_b_replaced(each(c(charge: 5), c("plain"))).listed() == "b at Mill 2: 12.0 for 24"
}

// ## Kinds on the lists

test "a bike is listed with its present kind, which a lock doesn't change" {
  var story = after_rides([a(), b(), c("plain")])
  story.add(locked("b", "2"))
  expect story.report().pickups[0].bikes[0].kind == "electric"

  latest = Parked { ..each(b("cargo"), b(none)), locked: true }
  story.alter(latest)
  story.snapshot()
  expect story.report().pickups[0].bikes[0].kind == latest.kind
}

test "a bike that's away or unconfirmed keeps the kind that it was last given" {
  var story = after_rides([a(), b()])
  story.snapshot()
  var removed = copy story
  removed.take_away("b")
  expect removed.report().away[0].kind == "electric"

  story.add(:snapshot(Snapshot([a()])))
  expect story.report().unconfirmed.away[0].kind == "electric"
}

test "a bike that only an undocking names is listed with no kind" {
  var story = Story([a()])
  story.events.clear()
  story.set_off("a", minutes: 1)
  story.wait(1)
  expect story.report(points: 4).pickups[0].bikes[0].kind is none
}

// ## Batteries to swap

// Each is given with the minute at which it was reported.
fn Story.batteries(self, low_charge: Charge = 20) -> List<Text> {
  @report(low_charge: low_charge).batteries.map(it => {
    "{it.bike} at {it.station} {it.dock}: {it.charge}% at {it.reported.seconds() / 60}"
  })
}

test "a bike with no charge is never a battery to swap" {
  bikes: List<Parked> =
    each([a(), b(), c("plain")], [a(none), b(none), c("plain")], [a(none), b(none), c(none)])
  expect after_rides(bikes).batteries(each(20, 100)) == []
}

test "each bike whose charge is below the limit is a battery to swap" {
  expect three_charges().batteries() == ["c at Quay 3: 19% at 0"]
  expect three_charges().batteries(low_charge: 19) == []
  expect three_charges().batteries(low_charge: 21)
    == ["c at Quay 3: 19% at 0", "b at Quay 2: 20% at 0"]
  expect Story([b(charge: 0)]).batteries(low_charge: 0) == []
}

test "the batteries to swap are in order of station, then charge, then bike" {
  var story = Story([c(charge: 10), Parked { ..b(charge: 10), dock: "9" }, a(charge: 11)])
  story.add(:docked(Parked { dock: "4", bike: "d", charge: 9 }))
  story.add(:docked(Parked { dock: "5", bike: "e", charge: 19 }), "Mill")
  expect story.report().batteries.map(it => it.bike) == ["e", "d", "b", "c", "a"]
}

test "a pickup is left out of the batteries to swap, but an unconfirmed bike stays in" {
  var story = flat_for_a_while()
  story.alter(b(charge: 5))
  var with_gap = copy story
  story.snapshot()
  expect story.listed() == b_passed_over and story.batteries() == []

  with_gap.gap()
  expect with_gap.shown() == ("", b_passed_over)
  expect with_gap.batteries() == ["b at Quay 2: 5% at {with_gap.now - 1}"]
}

test "the charge on a docking can make a bike a battery to swap" {
  story = after_rides([a(charge: 10), b(charge: 90)], minutes: each(10, 1))
  expect story.batteries() == ["a at Quay 1: 10% at {story.now - 1}"]
  expect with_b_replaced(c(charge: 5)).batteries() == ["c at Quay 2: 5% at 276"]
  expect with_b_replaced(c("plain")).batteries() == []
}

test "the charge on an undocking makes no battery to swap, even if only a lock comes after it" {
  var story = returned_at_once(times: 2)
  story.alter(a(none, 19))
  story.set_off("a", minutes: 1)
  story.add(each(Change.docked(a(none, 20)), locked("a", "1")))
  expect story.batteries() == []
}

test "a flat bike that rides have cleared is only a battery to swap" {
  var story = returned_at_once(times: 3)
  story.alter(a(none, 19))
  story.ride("a", times: 2, minutes: 1)
  expect story.batteries() == []

  story.ride("a", times: 2)
  expect story.listed() == "" and story.batteries() == ["a at Quay 1: 19% at {story.now - 1}"]
}

fn flat_and_locked() -> Story {
  var story = Story([b(none, 5)])
  story.add(locked("b", "2"))
  story
}

const b_flat = "b at Quay 2: 5% at 0"

test "a locked bike is a battery to swap, as reported before it was locked" {
  expect flat_and_locked().batteries() == [b_flat]
}

test "a battery isn't swapped if its bike's latest repair is at or after its report" {
  var story = flat_and_locked()
  story.repairs = [
    Repair { bike: "b", completed_at: minute(0) - 1s },
    Repair { bike: "b", completed_at: none },
    Repair { bike: "a", completed_at: minute(1) },
  ]
  expect story.batteries() == [b_flat]

  story.repairs.insert(each(0, 3), Repair { bike: "b", completed_at: minute(each(0, 1, 999_999)) })
  expect story.batteries() == []
}

test "a battery isn't swapped once its bike has left its dock, or a snapshot gives it no charge" {
  var story = flat_and_locked()
  story.add(
    each(
      undocked("b", "2"),
      Change.snapshot(Snapshot([])),
      Change.snapshot(Snapshot([Parked { ..b(none), locked: true }])),
      Change.docked(Parked { ..c(), dock: "2" }),
    )
  )
  expect story.batteries() == []
}

test "a battery isn't swapped if only a trip says where its bike is" {
  var story = flat_and_locked()
  story.trips.push(trip("t", "b", 2, 9, to: each("Quay", "Mill")))
  story.wait_until(10)
  expect story.batteries() == []
}

test "a station that has fallen silent still has its batteries to swap" {
  var story = Story([b(charge: 6)])
  story.alter(b(charge: 5))
  story.snapshot()
  story.wait(day)
  expect story.report().coverage.interrupted_stations == 1
  expect story.batteries() == ["b at Quay 2: 5% at 1"]
}

// ## Random cities

// A city with gaps, whose feed stops at any event.
fn patchy_world(edit rng: random.Rng) -> World {
  var world = worlds.faulty_world(edit rng).with_gaps(edit rng)
  world.events.truncate(world.events.size - rng.below(world.events.size / 2))
  world
}

fn last_word(world: World, bike: Text) -> (Parked, Moment)? {
  for event in reverse world.events {
    if event.change is :docked(parked) and parked.bike == bike { return (parked, event.at) }
    if event.change is :snapshot(all)
        and all.bikes.list.first_where(it => it.bike == bike) is some(parked) {
      return (parked, event.at)
    }
  }

  none
}

// README.md's rule. Where a bike is now has its own tests.
fn plain_battery(world: World, bike: Text, repairs: [Repair], low_charge: Charge) -> Battery? {
  (parked, reported) = try last_word(world, bike)
  charge = try parked.charge
  if charge >= low_charge { return none }
  if repairs.any(it => it.bike == bike and it.completed_at is some(at) and at >= reported) {
    return none
  }

  entries = timeline.join(world.events, world.trips, 3m)
  place = copy whereabouts.locate(Set.of([bike]), entries, world.trips)[bike]
  :in_dock(dock) = place.spot else return none
  Battery { station: place.station, dock, bike, charge, reported }
}

test "the kinds and the batteries go by the latest word on record, gap or not" (seed: u64) {
  var rng = random.new(seed)
  world = patchy_world(edit rng)
  repairs = worlds.some_repairs(world, edit rng)
  low_charge: Charge = each(20, 100)
  made = world.report([1, 4][rng.below(2)], repairs, low_charge)
  pickups = made.pickups.flat_map(pickup => copy pickup.bikes)
  expected = List
    .filled_by(6, n => "bike {n}")
    .filter(bike => not pickups.any(it => it.bike == bike))
    .filter_map(bike => plain_battery(world, bike, repairs, low_charge))
  expect made.batteries.sorted_by(it => it.bike[..]) == expected

  unconfirmed = made.unconfirmed.pickups.flat_map(pickup => copy pickup.bikes)
  for shown in pickups + made.away + unconfirmed + made.unconfirmed.away {
    expect shown.kind
      == if last_word(world, shown.bike) is some((parked, _)) { parked.kind } else { none }
  }
}

test "with no kinds or charges, the text has no sign of them" (seed: u64, low_charge: Charge) {
  var rng = random.new(seed)
  world = patchy_world(edit rng)
  if world.mixer is not none { return }

  printed = layout.text(world.report(1, low_charge: low_charge))
  expect printed == layout.text(world.report(1, low_charge: 0))
  expect not printed.contains("Kind") and not printed.contains("BATTERIES")
}
