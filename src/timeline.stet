// Joins the stations' events to the trips, and puts both in order of time.
import ./records { BikeId, Event, StationId, Stop, Trip, TripId, Undocked }
import ./ties
import ./trip_ends

// What became of a bike that left its dock. A rider's trip is `unfinished` if it's under way or its
// end is lost. Nothing says where a `staff_removal` went. It's `unknown` if the feed lacks the
// trip.
pub table Outcome | is_by_rider: Bool | may_be_ride: Bool | may_be_quick: Bool | has_end: Bool {
  ride            | true              | true              | false              | true
  quick_return    | true              | false             | true               | true
  unfinished      | true              | true              | true               | false
  staff_move      | false             | false             | false              | true
  staff_removal   | false             | false             | false              | false
  unknown         | false             | true              | true               | false
}

pub fn Outcome.is_by_staff(self) -> Bool { self is :staff_move | :staff_removal }
pub fn Outcome.is_in_doubt(self) -> Bool { @may_be_ride and @may_be_quick }

// An event has an outcome if it's an undocking. A stray is a trip whose undocking the feed lacks.
// An arrival is the end of a trip, unless a dock has reported the bike by then.
pub type Entry = event(Event, Outcome?) | stray(Trip, Outcome) | arrival(Arrival)
pub data Arrival { bike: BikeId, stop: Stop }

// An index into the entries.
pub type Position = Int

pub fn Entry.at(self) -> Moment {
  match self {
    :event(event, _) => event.at
    :stray(trip, _) => trip.start.at
    :arrival(arrival) => arrival.stop.at
  }
}

pub fn Entry.station(self) -> read StationId {
  match self {
    :event(event, _) => event.station
    :stray(trip, _) => trip.start.station
    :arrival(arrival) => arrival.stop.station
  }
}

fn outcome_of(trip: Trip, quick_limit: Duration) -> Outcome {
  claim (result is :staff_move | :staff_removal) == (trip.by is :staff)
  claim result.has_end == (trip.end is some(end) and end.at >= trip.start.at)
  claim (result is :quick_return)
    == (trip.by is :rider
      and trip.end is some(end)
      and end.station == trip.start.station
      and 0s <= end.at - trip.start.at <= quick_limit)

  // Only its end can show that a trip was a proper ride.
  claim (result is :ride)
    == (trip.by is :rider
      and trip.end is some(end)
      and end.at >= trip.start.at
      and result is not :quick_return)

  is_by_staff = trip.by is :staff
  end = trip.end else return if is_by_staff { :staff_removal } else { :unfinished }
  if end.at < trip.start.at {
    return if is_by_staff { :staff_removal } else { :unknown }
  }

  if is_by_staff { return :staff_move }

  is_quick = end.station == trip.start.station and end.at - trip.start.at <= quick_limit
  if is_quick { :quick_return } else { :ride }
}

// Removes the trip that this undocking began, so that no trip can be counted twice.
fn take_trip(edit trips: Map<TripId, Trip>, event: Event, undocked: Undocked) -> Trip? {
  claim every key, kept in trips { (old trips).get(key) == kept }
  claim if result is some(found) {
    undocked.trip is some(key)
      and (old trips).get(key) == found
      and found.bike == undocked.bike
      and found.start.station == event.station
  }

  id = try undocked.trip
  trip = try trips.get(id)
  if trip.bike != undocked.bike or trip.start.station != event.station { return none }
  trips.swap_remove(id)
}

// Whether one of the trips is a rider's, and is the one that this undocking began. For a quick
// return, it also has to be back at the same station within the limit.
pub spec fn has_riders_trip(
  event: Event,
  outcome: Outcome,
  trips: [Trip],
  quick_limit: Duration,
) -> Bool {
  any trip in trips {
    trip.by is :rider
      and event.change is :undocked(taken)
      and taken.trip == trip.id
      and taken.bike == trip.bike
      and event.station == trip.start.station
      and (outcome is not :quick_return
        or (trip.end is some(end)
          and end.station == event.station
          and 0s <= end.at - trip.start.at <= quick_limit))
  }
}

// Whether a rider took the bike to another station, or kept it for longer than the limit.
spec fn is_proper_ride(trip: Trip, quick_limit: Duration) -> Bool {
  trip.by is :rider
    and trip.end is some(end)
    and (end.station != trip.start.station or end.at - trip.start.at > quick_limit)
}

// Whether each event is one of the feed's, and is only called a rider's, or a proper ride, if a
// trip says so.
pub spec fn is_from_feed(
  entry: Entry,
  events: [Event],
  trips: [Trip],
  quick_limit: Duration,
) -> Bool {
  if entry is :event(event, outcome) {
    events.has(event)
      and if outcome is some(known) and known is :ride | :quick_return | :unfinished {
        has_riders_trip(event, known, trips, quick_limit)
      }
      and if outcome == :ride and event.change is :undocked(taken) {
        any trip in trips { taken.trip == trip.id and is_proper_ride(trip, quick_limit) }
      }
  } else if entry is :stray(trip, :ride) {
    trips.has(trip) and is_proper_ride(trip, quick_limit)
  }
}

// A trip may be sent while it's under way and again once it has ended, in either order.
fn newest_copies(take trips: List<Trip>) -> Map<TripId, Trip> {
  claim every id, trip in result { trip.id == id and (old trips).has(trip) }
  claim every sent in old trips {
    result.get(sent.id) is some(kept) and (sent.end is none or kept.end is not none)
  }

  var newest = Map<TripId, Trip>()
  for trip in take trips {
    is_stale = trip.end is none and newest.get(trip.id)?.end is not none
    if not is_stale { newest[trip.id] = trip }
  }

  newest
}

// The records may come in any order, and more than once.
pub fn join(
  take events: List<Event>,
  take trips: List<Trip>,
  quick_limit: Duration,
) -> List<Entry> {
  claim every entry in result { is_from_feed(entry, old events, old trips, quick_limit) }

  spec sent_events = events
  spec sent_trips = trips
  events.sort_by(event => (event.at, event.station[..], event.seq))
  events.dedup()
  prove every event in events { sent_events.has(event) }

  var unmatched = newest_copies(trips)
  ends = trip_ends.find(events, unmatched)
  var entries = List<Entry>()
  for event in take events {
    invariant every id, trip in unmatched { trip.id == id and sent_trips.has(trip) }

    outcome: Outcome? = match event.change {
      :undocked(undocked) if undocked.trip is none => :staff_removal
      :undocked(undocked) => take_trip(edit unmatched, event, undocked)
          .map(trip => outcome_of(trip, quick_limit))
        else Outcome.unknown
      else => none
    }

    entries.push(:event(event, outcome))
  }

  for _, trip in unmatched { entries.push(:stray(trip, outcome_of(trip, quick_limit))) }

  // Without this step, the proof takes a long search.
  prove every entry in entries { is_from_feed(entry, sent_events, sent_trips, quick_limit) }

  entries.sort_by(entry => entry.at())
  ties.settle(edit entries, ends.hops)
  ends.add_arrivals(edit entries)
  entries
}
