import ./samples { docked, event, trip, undocked }

fn arrival(at: Int) -> Entry {
  :arrival(Arrival { bike: "a", stop: Stop { station: "Quay", at: samples.minute(at) } })
}

test "a quick return is a rider's trip that's back at the same station within the limit" {
  expect outcome_of(trip("t", "a", 5, 5), 3m) == :quick_return
  expect outcome_of(trip("t", "a", 5, 8), 3m) == :quick_return
  expect outcome_of(trip("t", "a", 5, 9), 3m) == :ride
  expect outcome_of(trip("t", "a", 5, 6, to: "Mill"), 3m) == :ride
  expect outcome_of(Trip { ..trip("t", "a", 5, 6), end: none }, 3m) == :unfinished
  expect outcome_of(trip("t", "a", 5, 6, by: :staff), 3m) == :staff_move
  expect outcome_of(trip("t", "a", 5, 4), 3m) == :unknown
}

test "an undocking gets its trip's outcome, and is a staff move if it names none" {
  first = event(1, undocked("a", "1", "t"))
  second = event(2, undocked("b", "2"))
  expect join([first, second], [trip("t", "a", 1, 2)], 3m)
    == [:event(first, :quick_return), :event(second, :staff_removal), arrival(2)]
}

test "a trip of another bike or from another station isn't joined" {
  taken = each(event(1, undocked("b", "1", "t")), event(1, undocked("a", "1", "t"), "Mill"))
  other = trip("t", "a", 2, 30)
  expect join([taken], [other], 3m) == [:event(taken, :unknown), :stray(other, :ride), arrival(30)]
}

test "records that are repeated or out of order are counted once, in order" {
  first = event(1, undocked("a", "1", "t"))
  second = event(2, docked("a", "1"))
  third = event(3, undocked("a", "1", "t"))
  ended = trip("t", "a", 1, 2)
  expect join([third, first, second, first], [Trip { ..ended, end: none }, ended], 3m)
    == [:event(first, :quick_return), :event(second, none), :event(third, :unknown)]
}

test "a trip's end is an entry unless its bike docked during the trip" {
  at = each(1, 5, 6, 9, 10)
  entries = join([event(at, docked("a", "1"))], [trip("t", "a", 5, 9)], 3m)
  expect entries.has(arrival(9)) == (at is 1 | 5 | 10)
}
