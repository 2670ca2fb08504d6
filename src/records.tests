test "an event is read with its time zone, and a bike is unlocked unless the feed says so" {
  change = `{"type":"docked","dock":"2","bike":"a"}`
  event = json.decode<Event>(
    `{"station":"Quay","seq":7,"at":"1970-01-01T01:01:00+01:00","change":` + change + "}"
  )
  expect event.at == Moment.from_seconds(60)
  expect event.change == :docked(Parked { dock: "2", bike: "a", locked: false })
}

test "a trip has to say whether a rider or staff made it" {
  trip = `{"id":"t","bike":"a","start":{"station":"Quay","at":"2027-01-01T00:00:00Z"}}`
  expect json.try_decode<Trip>(trip) is none
}
