// Decides which of a bike's trouble the workshop has acquitted it of, by finding no fault in it.
import ./records { BikeId, Repair }

// When each bike's repairs were completed, in order of time.
pub type Acquittals { sound: Map<BikeId, List<Moment>>, faulty: Map<BikeId, List<Moment>> }

pub fn find(repairs: [Repair]) -> Acquittals {
  Acquittals {
    sound: completions(repairs, no_fault: true),
    faulty: completions(repairs, no_fault: false),
  }
}

fn completions(repairs: [Repair], no_fault: Bool) -> Map<BikeId, List<Moment>> {
  var times = Map<BikeId, List<Moment>>()
  for repair in repairs {
    completed = repair.completed_at else continue
    if repair.no_fault == no_fault { times.get_or_insert(repair.bike, []).push(completed) }
  }

  for _, edit own in times { own.sort() }
  times
}

// Trouble brings a bike in for its next repair, so only that one can acquit it. If two are
// completed at once, the one that found a fault is believed.
pub fn Acquittals.cover(self, bike: BikeId, at: Moment) -> Bool { @may_cover(bike, at, at) }

// The same, for trouble that may have been at any moment from one time to another.
pub fn Acquittals.may_cover(self, bike: BikeId, from: Moment, to: Moment) -> Bool {
  found_sound = first_since(@sound.get(bike) else [], from) else return false
  found_sound < (first_since(@faulty.get(bike) else [], to) else return true)
}

fn first_since(times: [Moment], from: Moment) -> Moment? {
  times.get(times.partition_point(it => it < from))
}
