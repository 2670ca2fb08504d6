import ./records { Snapshot }
import ./samples { docked, event, locked, snapshot, undocked, unlocked }

fn three_bikes() -> Stretch {
  Stretch.begin(event(0, snapshot(["a", "b", "c"]))) else panic("that's a snapshot")
}

// The names of the bikes that were passed over at each choice.
fn passed_over(changes: [Change], is_by_rider: Bool = true) -> List<Text> {
  var stretch = three_bikes()
  for index, change in changes {
    expect stretch.follow(event(index + 1, change), is_by_rider, 20)
  }

  stretch.choices.map(choice => choice.passed_over.map(parked => parked.bike).join(""))
}

test "a rider passes over the bikes that are there at the time" {
  expect passed_over([undocked("a", "1"), docked("d", "1"), undocked("b", "2")]) == ["bc", "cd"]
}

test "staff pass over nothing" {
  expect passed_over([undocked("a", "1")], is_by_rider: false).is_empty()
}

test "a bike isn't passed over while it's locked" {
  changes = [locked("c", "3"), undocked("a", "1"), unlocked("c", "3"), undocked("b", "2")]
  expect passed_over(changes) == ["b", "c"]
}

test "collecting a reserved bike isn't a choice" {
  expect passed_over([locked("a", "1"), undocked("a", "1")]).is_empty()
}

test "a number that's skipped, repeated or reset ends the stretch" {
  var stretch = three_bikes()
  expect not stretch.follow(event(each(2, 0, -5), undocked("a", "1")), true, 20)
}

test "an event that can't have happened ends the stretch" {
  change = each(
    docked("a", "4"),
    docked("d", "1"),
    undocked("d", "1"),
    undocked("a", "2"),
    unlocked("a", "1"),
    locked("d", "4"),
    snapshot(["a", "b"]),
    snapshot(["b", "a", "c"]),
  )
  var stretch = three_bikes()
  expect not stretch.follow(event(1, change), true, 20)
}

test "a snapshot may list the bikes in any order" {
  expect passed_over([undocked("a", "1"), docked("d", "1"), snapshot(["d", "b", "c"])]) == ["bc"]
}

test "a change of kind or charge is no contradiction, but a change of lock is" {
  parked = Parked { dock: "1", bike: "a", kind: "electric", charge: 90 }
  first = event(0, :snapshot(Snapshot([parked])))
  var stretch = Stretch.begin(first) else panic("that's a snapshot")
  later = Parked {
    ..parked,
    locked: each(false, true),
    kind: each(some("plain"), none),
    charge: each(some(5), none),
  }

  expect stretch.follow(event(1, :snapshot(Snapshot([later]))), true, 20) == not later.locked
}

test "locking and unlocking change neither a bike's kind nor its charge" {
  parked = Parked { dock: "4", bike: "d", kind: "electric", charge: 90 }
  var stretch = three_bikes()
  for index, change in [Change.docked(parked), locked("d", "4"), unlocked("d", "4")] {
    expect stretch.follow(event(index + 1, change), true, 20)
  }

  expect stretch.bikes.has(parked)
}

test "only a sound snapshot begins a stretch" {
  crowded = Snapshot([Parked { dock: "1", bike: "a" }, Parked { dock: "1", bike: "b" }])
  change = each(docked("a", "1"), snapshot(["a", "a"]), Change.snapshot(crowded))
  expect Stretch.begin(event(0, change)) is none
}
