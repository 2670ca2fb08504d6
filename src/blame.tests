import random
import ./history { Trouble, mark_of }
import ./samples { minute }
import ./worlds

fn marks(bike: Str, dock: Str, count: Size, trouble: Trouble = :quick_return) -> List<Mark> {
  place = Dock { station: "Quay", id: dock }
  List.filled(count, mark_of(Moment.epoch(), bike, place, trouble))
}

// The bikes and the docks that are blamed, with a threshold of three quick returns.
fn blamed(
  recent: List<Mark>,
  before_repair: List<Mark> = [],
  suspicions: List<Suspicion> = [],
) -> (Text, Text) {
  against_docks = before_repair + recent
  gathered = Evidence {
    against_bikes: recent,
    against_docks,
    about_bikes: suspicions,
    about_docks: suspicions,
  }

  Blamed { bikes, docks } = judge(gathered, 12 * point)
  (bikes.map(bad => bad.bike).join(" "), docks.map(bad => bad.dock.id).join(" "))
}

test "no marks blame nothing" { expect blamed([]) == ("", "") }

test "a refusal weighs less where there's more to choose from" {
  expect blamed(marks("a", "1", 24, :passed_over(2))) == ("a", "")
  expect blamed(marks("a", "1", 23, :passed_over(2))) == ("", "")
  expect blamed(marks("a", "1", 239, :passed_over(20))) == ("", "")
  expect blamed(marks("a", "1", 240, :passed_over(20))) == ("a", "")
}

test "a refusal among n bikes is worth 1/n of a point, whatever n is" {
  among = each(2..=120)
  expect blamed(marks("a", "1", 12 * among, :passed_over(among))) == ("a", "")
  expect blamed(marks("a", "1", 12 * among - 1, :passed_over(among))) == ("", "")
}

test "fractions of different sizes add up to whole points" {
  // 1/2 + 1/3 + 1/7 + 1/42 is 1.
  most = [2, 3, 7].flat_map(among => marks("a", "1", 12, :passed_over(among)))
  expect blamed(most + marks("a", "1", 12, :passed_over(42))) == ("a", "")
  expect blamed(most + marks("a", "1", 12, :passed_over(43))) == ("", "")
}

test "refusals and quick returns add up, across docks" {
  expect blamed(marks("a", "1", 2) + marks("a", "2", 8, :passed_over(2))) == ("a", "")
}

test "one bike is blamed and not its dock, however long it stands there" {
  expect blamed(marks("a", "1", 500) + marks("b", "1", 2)) == ("a", "")
}

test "a dock in which two bikes did badly is blamed in their place" {
  expect blamed(marks("a", "1", 3) + marks("b", "1", 3)) == ("", "1")
}

test "a dock is blamed for many bikes that each came straight back once" {
  expect blamed(["a", "b", "c", "d"].flat_map(bike => marks(bike, "1", 1))) == ("", "1")
}

test "two bikes that do badly everywhere don't get the docks blamed" {
  expect blamed(["1", "2"].flat_map(dock => marks("a", dock, 3) + marks("b", dock, 3)))
    == ("a b", "")
}

test "a bad bike is still picked up after a stay in a bad dock" {
  in_bad_dock = ["a", "b", "c"].flat_map(bike => marks(bike, "1", 3))
  expect blamed(in_bad_dock + marks("c", "2", 3)) == ("c", "1")
}

test "a dock is blamed when a second bike sticks in it after the first went to the workshop" {
  expect blamed(marks("b", "1", 3), before_repair: marks("a", "1", 9)) == ("", "1")
}

// This is one of README.md's limits.
test "two bikes that did badly everywhere get the docks blamed once they're repaired" {
  everywhere = ["1", "2"].flat_map(dock => marks("a", dock, 3) + marks("b", dock, 3))
  expect blamed([], before_repair: everywhere) == ("", "1 2")
}

// Quick returns that a gap may hide.
fn hidden(bike: Str?, dock: Str?, count: Size) -> List<Suspicion> {
  place = dock.map(id => Dock { station: "Quay", id })
  [Suspicion { bike, dock: place, trouble: :quick_return, count }]
}

test "suspicions accuse nothing" {
  suspicions = hidden("a", "1", 9) + hidden("b", "2", 9) + hidden(none, "2", 9)
  expect blamed(marks("a", "1", 2) + marks("b", "2", 2), [], suspicions) == ("", "")
}

test "a bike isn't blamed in a dock that a whole feed might have blamed" {
  other: Str? = each(some("b"), none)
  expect blamed(marks("a", "1", 3), suspicions: hidden(other, "1", 3)) == ("", "")
  expect blamed(marks("a", "1", 3), suspicions: hidden(other, "1", 2)) == ("a", "")
}

test "suspicions about the bike itself, or about one that's bad elsewhere, don't excuse it" {
  expect blamed(marks("a", "1", 3), suspicions: hidden("a", "1", 9)) == ("a", "")
  expect blamed(marks("a", "1", 3) + marks("b", "2", 3), suspicions: hidden("b", "1", 9))
    == ("a b", "")
}

test "a dock isn't blamed for a bike that a whole feed might have found bad elsewhere" {
  both = marks("a", "1", 3) + marks("b", "1", 3)
  elsewhere: Str? = each(some("2"), none)
  expect blamed(both, suspicions: hidden("b", elsewhere, 3)) == ("", "")
  expect blamed(both, suspicions: hidden("b", elsewhere, 2)) == ("", "1")
  expect blamed(both, suspicions: hidden("b", "1", 3)) == ("", "1")
}

test "no bike is listed or unconfirmed for what happened in a dock that's either" (seed: u64) {
  var rng = random.new(seed)
  world = worlds.faulty_world(edit rng).with_gaps(edit rng)
  entries = timeline.join(world.events, world.trips, 3m)
  repairs: List<Repair> = if each(false, true) { worlds.some_repairs(world, edit rng) } else { [] }
  for points in [1, 2, 4] {
    Verdict { listed, unconfirmed, .. } =
      find(entries, repairs, minute(world.now), points * point, 20)
    docks = (listed.docks + unconfirmed.docks).map(bad => bad.dock)
    for bad in listed.bikes + unconfirmed.bikes {
      expect bad.marks.filter(mark => docks.has(mark.dock)) == []
    }
  }
}

// ## Sizes
// These fail by running out of time.

test "a dock that sends 3,000 bikes straight back is blamed in their place" {
  expect blamed(List.filled_by(3_000, n => "{n}").flat_map(bike => marks(bike, "1", 3)))
    == ("", "1")
}
