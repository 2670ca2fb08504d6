// Short ways to write records in tests.
import ./records { Change, Event, Mover, Parked, Slot, Snapshot, Stop, Trip, Undocked }

pub fn minute(n: Int) -> Moment { Moment.epoch() + 1m * n }

// An event whose number is also its minute.
pub fn event(seq: Int, change: Change, station: Str = "Quay") -> Event {
  Event { station, seq, at: minute(seq), change }
}

// Puts the bikes in docks 1, 2 and so on. An empty name leaves its dock free.
pub fn in_docks(bikes: [Str]) -> List<Parked> {
  var parked = List<Parked>()
  for index, bike in bikes {
    if not bike.is_empty() { parked.push(Parked { dock: "{index + 1}", bike }) }
  }

  parked
}

pub fn snapshot(bikes: [Str]) -> Change { :snapshot(Snapshot(in_docks(bikes))) }
pub fn locked(bike: Str, dock: Str) -> Change { :locked(Slot { dock, bike }) }
pub fn unlocked(bike: Str, dock: Str) -> Change { :unlocked(Slot { dock, bike }) }
pub fn docked(bike: Str, dock: Str) -> Change { :docked(Parked { dock, bike }) }

pub fn undocked(bike: Str, dock: Str, trip: Str? = none) -> Change {
  :undocked(Undocked { dock, bike, trip })
}

// A trip from Quay.
pub fn trip(
  id: Str,
  bike: Str,
  start: Int,
  end: Int,
  to: Str = "Quay",
  by: Mover = :rider,
) -> Trip {
  Trip {
    id,
    bike,
    by,
    start: Stop { station: "Quay", at: minute(start) },
    end: Stop { station: to, at: minute(end) },
  }
}
