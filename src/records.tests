import random

test "an event is read with its time zone, and a bike is unlocked unless the feed says so" {
  change = `{"type":"docked","dock":"2","bike":"a"}`
  event = json.decode<Event>(
    `{"station":"Quay","seq":7,"at":"1970-01-01T01:01:00+01:00","change":` + change + "}"
  )
  expect event.at == Moment.from_seconds(60)
  expect event.change == :docked(Parked { dock: "2", bike: "a", locked: false })
}

test "a trip has to say whether a rider or staff made it" {
  trip = `{"id":"t","bike":"a","start":{"station":"Quay","at":"2027-01-01T00:00:00Z"}}`
  expect json.try_decode<Trip>(trip) is none
}

test "the samples in README.md are read as it says" {
  slot = Slot { dock: "4", bike: "B7" }
  reserved = Parked { dock: "2", bike: "B9", locked: true }
  expect json.decode<Change>(`{"type": "locked", "dock": "4", "bike": "B7"}`) == :locked(slot)
  expect json.decode<Change>(`{"type": "unlocked", "dock": "4", "bike": "B7"}`) == :unlocked(slot)
  expect json.decode<Change>(`{"type": "undocked", "dock": "1", "bike": "B7"}`)
    == :undocked(Undocked { dock: "1", bike: "B7", trip: none })

  snapshot = `{"type": "snapshot", "bikes": [{"dock": "2", "bike": "B9", "locked": true}]}`
  expect json.decode<Change>(snapshot) == :snapshot(Snapshot([reserved]))

  start = `"start": {"station": "Quay", "at": "2027-01-08T09:05:00Z"}`
  trip = json.decode<Trip>(`{"id": "T3", "bike": "B7", "by": "staff", ` + start + "}")
  expect trip.by is :staff and trip.end is none
  expect json.decode<Repair>(`{"bike": "B7"}`).completed_at is none
}

// With so few values, two bikes often differ in just one member, or not at all.
fn any_bike(edit rng: random.Rng) -> Text {
  choices: List<(Str, List<Str>)> = [
    ("dock", [`"1"`, `"2"`]),
    ("bike", [`"a"`, `"b"`]),
    ("locked", ["false", "true"]),
    ("kind", ["null", `"plain"`]),
    ("charge", ["null", "0"]),
  ]
  "\{" + choices.map(((name, values)) => "\"{name}\":{values[rng.below(2)]}").join(",") + "}"
}

fn snapshot_of(bikes: [Text]) -> Change {
  json.decode<Change>(`{"type":"snapshot","bikes":[` + bikes.join(",") + "]}")
}

test "two snapshots are read as the same just when they differ in no more than order" (seed: u64) {
  var rng = random.new(seed)
  bikes = List.filled_by(1 + rng.below(12), _ => any_bike(edit rng))
  var others = copy bikes
  if each(false, true) { others[0] = any_bike(edit rng) }
  rng.shuffle(edit others)
  expect (snapshot_of(others) == snapshot_of(bikes)) == (others.sorted() == bikes.sorted())
}

// A snapshot, a docking and an undocking, each of whose bikes has these members too.
fn changes_with(members: Str) -> List<Change?> {
  bike = `"dock":"1","bike":"a",` + members
  [
    `{"type":"snapshot","bikes":[{` + bike + "}]}",
    `{"type":"docked",` + bike + "}",
    `{"type":"undocked",` + bike + "}",
  ].map(text => json.try_decode<Change>(text))
}

test "a bike may have a kind and a charge, and an undocking a charge" {
  charge: Charge = each(0, 19, 100)
  parked = Parked { dock: "1", bike: "a", kind: "electric", charge }
  expect changes_with(`"kind":"electric","charge":` + "{charge}") == [
    :snapshot(Snapshot([parked])),
    :docked(parked),
    :undocked(Undocked { dock: "1", bike: "a", trip: none, charge }),
  ]
}

test "a kind or a charge of null is none" {
  parked = Parked { dock: "1", bike: "a", kind: none, charge: none }
  expect changes_with(`"kind":null,"charge":null`) == [
    :snapshot(Snapshot([parked])),
    :docked(parked),
    :undocked(Undocked { dock: "1", bike: "a", trip: none, charge: none }),
  ]
}

test "a charge that isn't a whole number from 0 to 100 is refused" {
  charge = each("101", "-1", "19.5", `"19"`, "true")
  expect changes_with(`"charge":` + charge) == [none, none, none]
}

test "a kind that's empty or no string is refused, except on an undocking, where it isn't read" {
  kind = each(`""`, "7", "[]")
  expect changes_with(`"kind":` + kind).map(it => it is none) == [true, true, false]
}

test "a repair is an ordinary one unless its no_fault is true" {
  (member, no_fault) = each(
    ("", false),
    (`,"no_fault":null`, false),
    (`,"no_fault":false`, false),
    (`,"no_fault":true`, true),
  )
  sent = `{"bike":"B7","completed_at":"1970-01-01T00:01:00Z"` + member + "}"
  expect json.decode<Repair>(sent)
    == Repair { bike: "B7", completed_at: Moment.from_seconds(60), no_fault }
}
