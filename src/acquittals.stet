// Decides which of a bike's trouble the workshop has acquitted it of, by finding no fault in it.
import ./records { BikeId, Repair }

// Whether the bike was found sound then or later, and no fault had been found in it in between.
pub spec fn is_acquitted(bike: BikeId, at: Moment, repairs: [Repair]) -> Bool {
  any finding in repairs {
    finding.bike == bike
      and finding.no_fault
      and finding.completed_at is some(found_sound)
      and at <= found_sound
      and every other in repairs {
        if other.bike == bike and not other.no_fault and other.completed_at is some(mended) {
          mended < at or found_sound < mended
        }
      }
  }
}

// When each bike's repairs were completed, in order of time.
pub type Acquittals {
  pub readonly repairs: ProofOnly<List<Repair>>,
  sound: Map<BikeId, List<Moment>>,
  faulty: Map<BikeId, List<Moment>>,
}
  claim are_completions(@sound, @repairs, no_fault: true) and are_in_order(@sound)
  claim are_completions(@faulty, @repairs, no_fault: false) and are_in_order(@faulty)

spec fn are_in_order(times: Map<BikeId, List<Moment>>) -> Bool {
  every _, own in times { own.is_sorted() }
}

spec fn are_completions(
  times: Map<BikeId, List<Moment>>,
  repairs: [Repair],
  no_fault: Bool,
) -> Bool {
  every bike, own in times {
    every at in own {
      repairs.any(it => it.bike == bike and it.completed_at == at and it.no_fault == no_fault)
    }
  }
    and every repair in repairs {
      if repair.no_fault == no_fault and repair.completed_at is some(at) {
        times.get(repair.bike) is some(own) and own.has(at)
      }
    }
}

pub fn find(repairs: [Repair]) -> Acquittals {
  claim result.repairs == repairs

  Acquittals {
    repairs: proof_only(repairs),
    sound: completions(repairs, no_fault: true),
    faulty: completions(repairs, no_fault: false),
  }
}

fn completions(repairs: [Repair], no_fault: Bool) -> Map<BikeId, List<Moment>> {
  claim are_completions(result, repairs, no_fault) and are_in_order(result)

  var times = Map<BikeId, List<Moment>>()
  for index, repair in repairs {
    invariant are_completions(times, repairs[..index], no_fault)

    completed = repair.completed_at else continue
    if repair.no_fault == no_fault { times.get_or_insert(repair.bike, []).push(completed) }
  }

  for _, edit own in times {
    invariant are_completions(times, repairs, no_fault)
    invariant every done, sorted in times { _rest.has(done) or sorted.is_sorted() }

    own.sort()
  }

  times
}

// Trouble brings a bike in for its next repair, so only that one can acquit it. If two are
// completed at once, the one that found a fault is believed.
pub fn Acquittals.cover(self, bike: BikeId, at: Moment) -> Bool {
  claim result == is_acquitted(bike, at, @repairs)

  @may_cover(bike, at, at)
}

// The same, for trouble that may have been at any moment from one time to another.
pub fn Acquittals.may_cover(self, bike: BikeId, from: Moment, to: Moment) -> Bool {
  claim every at: Moment {
    if from <= at <= to and is_acquitted(bike, at, @repairs) { result }
  }

  claim if result and from == to { is_acquitted(bike, from, @repairs) }
  claim if result { @repairs.any(it => it.no_fault) }

  found_sound = first_since(@sound.get(bike) else [], from) else return false
  found_sound < (first_since(@faulty.get(bike) else [], to) else return true)
}

fn first_since(times: [Moment], from: Moment) -> Moment? {
  proved require times.is_sorted()
  claim if result is some(first) { times.has(first) and from <= first }
  claim every at in times {
    if from <= at { result is some(first) and first <= at }
  }

  times.get(times.partition_point(it => it < from))
}
