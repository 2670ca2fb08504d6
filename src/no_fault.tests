// What whole reports show once the workshop has found no fault in a bike.
import ./records { Repair }
import ./samples { docked, in_docks, minute }
import ./stories { Story, passed_over }

// The workshop sees to the bike where it stands.
fn Story.repair_in_place(edit self, bike: Str, no_fault: Bool = true) {
  @repairs.push(Repair { bike, completed_at: minute(@now), no_fault })
  @now += 1
}

// Staff take the bike from its dock, and its repair is completed a minute later.
fn Story.send_in(edit self, bike: Str, no_fault: Bool = true) {
  @take_away(bike)
  @repair_in_place(bike, no_fault)
}

// Bike b stands in dock 2 while riders take bike a, and is then found sound.
fn found_sound(refusals: Int = 24) -> Story {
  var story = passed_over(refusals)
  story.send_in("b")
  story
}

// A bike is put in a dock, and stands there while riders take bike a.
fn Story.strand(edit self, bike: Str, refusals: Int, dock: Str = "2") {
  @add(docked(bike, dock))
  @ride("a", times: refusals)
}

// What's listed after a last snapshot, where nothing is unconfirmed.
fn Story.listed_after_snapshot(self) -> Text {
  var story = copy self
  story.snapshot()
  story.listed()
}

const dock_with_b = "Quay 2 with b: 12.0 for 24"

// ## The dock

test "a dock is listed on the points of one bike that was found sound" {
  expect found_sound().listed_after_snapshot() == dock_with_b
  expect found_sound(refusals: 23).listed_after_snapshot() == ""
}

test "one bike's points don't list its dock after an ordinary repair, or while a repair is open" {
  var story = passed_over()
  story.send_in("b", no_fault: false)
  expect story.listed_after_snapshot() == ""

  story.repairs = [Repair { bike: "b", completed_at: none, no_fault: true }]
  expect story.listed_after_snapshot() == "b gone from Quay: 12.0 for 24"
}

test "the quick returns of a bike that was found sound list its dock" {
  var story = Story(in_docks(["", "b"]))
  story.ride("b", times: 3, minutes: 1)
  story.send_in("b")
  expect story.listed_after_snapshot() == "Quay 2 with b: 12.0 for 0 + 3 quick"
}

test "the worst of a dock's bikes that weren't found sound is still left out" {
  var story = found_sound()
  story.strand("c", refusals: 4)
  expect story.listed_after_snapshot() == "Quay 2 with b c: 14.0 for 28"

  story = found_sound(refusals: 20)
  story.strand("c", refusals: 4)
  expect story.listed_after_snapshot() == ""

  story.send_in("c")
  expect story.listed_after_snapshot() == "Quay 2 with b c: 12.0 for 24"
}

test "a bike isn't picked up for sticking in a dock that a finding of no fault has listed" {
  var story = found_sound()
  story.strand("c", refusals: 30)
  expect story.listed_after_snapshot() == "Quay 2 with b c: 27.0 for 54"
}

test "three rides clear a dock that a finding of no fault has listed" {
  var story = found_sound()
  story.add(docked("c", "2"))
  story.ride("c", times: 2)
  expect story.listed_after_snapshot() == dock_with_b

  story.ride("c")
  expect story.listed_after_snapshot() == ""
}

test "a dock that a finding of no fault has listed is only unconfirmed after a gap" {
  var story = found_sound()
  story.snapshot()
  story.gap()
  expect story.shown() == ("", dock_with_b)
}

test "a bike that's bad in other docks since it was found sound is still left out" {
  var story = found_sound()
  story.strand("b", refusals: 23, dock: "3")
  expect story.listed_after_snapshot() == dock_with_b

  story.ride("a")
  expect story.listed_after_snapshot() == "b at Quay 3: 12.0 for 24"
}

// ## Which points a finding covers

test "a bike that's found sound starts again from no points, and new ones don't blame its dock" {
  var story = found_sound(refusals: 23)
  story.strand("b", refusals: 23)
  expect story.listed_after_snapshot() == ""

  story.ride("a")
  expect story.listed_after_snapshot() == "b at Quay 2: 12.0 for 24"
}

test "a finding of no fault doesn't spare the points from before an earlier repair" {
  var story = passed_over(30)
  story.send_in("b", no_fault: false)
  (refusals, expected) = each((23, ""), (24, "Quay 2 with b: 27.0 for 54"))
  story.strand("b", refusals)
  story.send_in("b")
  expect story.listed_after_snapshot() == expected
}

test "a later repair doesn't undo a finding of no fault, and two findings add up" {
  var story = found_sound()
  story.strand("b", refusals: 2)
  story.send_in("b", no_fault: false)
  expect story.listed_after_snapshot() == "Quay 2 with b: 13.0 for 26"

  story = found_sound(refusals: 12)
  story.strand("b", refusals: 12)
  story.send_in("b")
  story.repairs.reverse()
  expect story.listed_after_snapshot() == dock_with_b
}

test "a finding of no fault spares a refusal at its very moment" {
  var story = passed_over()
  (early, expected) = each((0s, dock_with_b), (1s, ""))
  completed_at = story.trips[23].start.at - early
  story.repairs = [Repair { bike: "b", completed_at, no_fault: true }]
  expect story.listed_after_snapshot() == expected
}

test "if two repairs are completed at once, the one that found a fault is believed" {
  var story = found_sound()
  (no_fault, expected) = each((false, ""), (true, dock_with_b))
  story.repairs.insert(each(0, 1), Repair { ..story.repairs[0], no_fault })
  expect story.listed_after_snapshot() == expected
}

test "a finding of no fault that's dated in the future is believed" {
  var story = passed_over()
  story.repairs = [Repair { bike: "b", completed_at: minute(999_999), no_fault: true }]
  expect story.listed_after_snapshot() == dock_with_b
}

// This is one of README.md's limits, if the bike was really broken.
test "each dock keeps its own share of the points of a bike that was found sound" {
  var story = passed_over()
  story.take_away("b")
  (refusals, also) = each((23, ""), (24, ", Quay 3 with b: 12.0 for 24"))
  story.strand("b", refusals, dock: "3")
  story.send_in("b")
  expect story.listed_after_snapshot() == dock_with_b + also
}

test "a bike's rides from one dock don't clear another, before it's found sound or after" {
  var story = passed_over()
  is_before = each(true, false)
  story.take_away("b")
  story.add(docked("b", "3"))
  if not is_before {
    story.send_in("b")
    story.add(docked("b", "3"))
  }

  story.ride("b", times: 2)
  story.send_in("b")
  expect story.listed_after_snapshot() == dock_with_b
}

// ## Gaps

// The feed lacks these rides' trips, so their refusals are only suspected.
fn Story.hide_refusals(edit self, count: Int) {
  for _ in 0..count {
    @ride("a")
    _ = @trips.pop()
  }
}

// What's shown once bike c has earned the threshold, half in dock 3 and then half in dock 2.
fn Story.shown_after_c(self) -> (Text, Text) {
  var story = copy self
  story.strand("c", refusals: 12, dock: "3")
  story.take_away("c")
  story.strand("c", refusals: 12)
  story.snapshot()
  story.shown()
}

const c_in_dock = "c at Quay 2: 12.0 for 24"

// What's shown once bike b, which is still in dock 2, has been passed over 24 times more.
fn Story.shown_after_more_of_b(self) -> (Text, Text) {
  var story = copy self
  story.snapshot()
  story.ride("a", times: 24)
  story.snapshot()
  story.shown()
}

const b_in_dock = "b at Quay 2: 12.0 for 24"

test "refusals that a gap may hide never list a dock, even if its bike is found sound" {
  var story = passed_over(23)
  story.hide_refusals(30)
  story.send_in("b")
  expect story.listed_after_snapshot() == ""
}

test "a dock's next bike isn't listed if a sound bike's hidden refusals might list the dock" {
  var story = passed_over(20)
  (hidden, expected) = each((3, (c_in_dock, "")), (4, ("", c_in_dock)))
  story.hide_refusals(hidden)
  story.send_in("b")
  expect story.shown_after_c() == expected
}

test "a bike that's found sound in its dock is excused there by refusals that a gap may hide" {
  var story = Story()
  story.hide_refusals(24)
  (no_fault, expected) = each((false, (b_in_dock, "")), (true, ("", b_in_dock)))
  story.repair_in_place("b", no_fault)
  expect story.shown_after_more_of_b() == expected
}

test "refusals that may be hidden after a finding, or before an earlier repair, excuse no bike" {
  var story = Story()
  if each(false, true) {
    story.hide_refusals(24)
    story.snapshot()
    story.repair_in_place("b", no_fault: false)
    story.repair_in_place("b")
  } else {
    story.repair_in_place("b")
    story.snapshot()
    story.hide_refusals(24)
  }

  expect story.shown_after_more_of_b() == (b_in_dock, "")
}

test "a bike that was found sound isn't listed if only hidden rides may have cleared its dock" {
  var story = passed_over()
  story.snapshot()
  story.gap(skipped: 3)
  story.repair_in_place("b")
  expect story.shown_after_more_of_b() == ("", "Quay 2 with b: 24.0 for 48")
}

// This is one of README.md's limits.
test "a dock is only unconfirmed if its sound bike may since have visited another station unseen" {
  var story = found_sound()
  (skipped, expected) = each((1, (dock_with_b, "")), (2, ("", dock_with_b)))
  story.snapshot("Mill")
  story.gap(skipped, "Mill")
  story.snapshot()
  expect story.shown() == expected
}
