// Gives the timeline an arrival for each trip's end that no dock has reported.
//
// For most trips the times show that: the bike didn't dock between the start and the end. A trip of
// no length is a hop, and only the order of its moment shows whether the bike docked after it. So
// hops are set aside until the ties have been settled.
import ./records { BikeId, Event, Trip, TripId }
import ./ties { Hops }
import ./timeline { Arrival, Entry }

pub type TripEnds { unreported: List<Arrival> = [], pub readonly hops: Hops = Hops() }

// The events have to be in order of time.
pub fn find(events: [Event], trips: Map<TripId, Trip>) -> TripEnds {
  var dockings = Map<BikeId, List<Moment>>()
  for event in events {
    if event.change is :docked(parked) { dockings.get_or_insert(parked.bike, []).push(event.at) }
  }

  var ends = TripEnds {}
  for id, trip in trips {
    stop = trip.end else continue
    if trip.is_hop() {
      ends.hops[id] = stop
    } else if stop.at > trip.start.at
        and not any_between(dockings.get(trip.bike) else [], trip.start.at, stop.at) {
      ends.unreported.push(Arrival { bike: trip.bike, stop })
    }
  }

  ends
}

// Whether any of the times, which are in order, is after one moment and no later than another.
fn any_between(times: [Moment], after: Moment, until: Moment) -> Bool {
  times.get(times.partition_point(at => at <= after)) is some(next) and next <= until
}

// The entries have to be in order, with their ties settled. Each arrival comes after the other
// entries of its moment.
pub fn TripEnds.add_arrivals(take self, edit entries: List<Entry>) {
  claim every entry in entries { (old entries).has(entry) or entry is :arrival(_) }

  var arrivals = take @unreported
  arrivals.append(final_hops(entries, @hops))
  if arrivals.is_empty() { return }

  for arrival in take arrivals { entries.push(:arrival(arrival)) }
  entries.sort_by(entry => entry.at())
}

// The ends of the hops after which their bikes make no other move at that time.
fn final_hops(entries: [Entry], hops: Hops) -> List<Arrival> {
  if hops.is_empty() { return [] }

  var arrivals = Map<(BikeId, Moment), Arrival>()
  for entry in entries {
    (bike, move) = ties.move_of(entry, hops) else continue
    if move is :hops(stop) {
      arrivals[(bike, entry.at())] = Arrival { bike, stop }
    } else {
      arrivals.swap_remove((bike, entry.at()))
    }
  }

  arrivals.values()
}
