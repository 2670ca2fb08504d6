// Short ways to write records in tests.
import ./records { Change, Event, Mover, Parked, Stop, Trip, Undocked }

pub fn minute(n: Int) -> Moment { Moment.epoch() + 1m * n }

// An event whose number is also its minute.
pub fn event(seq: Int, change: Change, station: Str = "Quay") -> Event {
  Event { station, seq, at: minute(seq), change }
}

pub fn docked(bike: Str, dock: Str) -> Change { :docked(Parked { dock, bike }) }

pub fn undocked(bike: Str, dock: Str, trip: Str? = none) -> Change {
  :undocked(Undocked { dock, bike, trip })
}

// A trip from Quay.
pub fn trip(
  id: Str,
  bike: Str,
  start: Int,
  end: Int,
  to: Str = "Quay",
  by: Mover = :rider,
) -> Trip {
  Trip {
    id,
    bike,
    by,
    start: Stop { station: "Quay", at: minute(start) },
    end: Stop { station: to, at: minute(end) },
  }
}
