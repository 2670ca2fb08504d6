// Says what the workshop's repairs mean for a bike's trouble. Any repair clears the bike of it. One
// that finds no fault also spares it, so that it stays in its dock's sum.
import ./records { BikeId, Repair }

pub spec fn is_repaired_since(bike: BikeId, since: Moment, repairs: [Repair]) -> Bool {
  repairs.any(it => it.bike == bike and it.completed_at is some(at) and at >= since)
}

// Whether the bike was found sound then or later, and no fault had been found in it in between.
pub spec fn is_spared(bike: BikeId, at: Moment, repairs: [Repair]) -> Bool {
  any finding in repairs {
    finding.bike == bike
      and finding.no_fault
      and finding.completed_at is some(found_sound)
      and at <= found_sound
      and every other in repairs {
        if other.bike == bike and not other.no_fault and other.completed_at is some(mended) {
          mended < at or found_sound < mended
        }
      }
  }
}

// When each bike's repairs were completed, in order of time.
pub type RepairLog {
  pub readonly repairs: ProofOnly<List<Repair>>,
  latest: Map<BikeId, Moment>,
  sound: Map<BikeId, List<Moment>>,
  faulty: Map<BikeId, List<Moment>>,
}
  claim are_latest(@latest, @repairs)
  claim are_completions(@sound, @repairs, no_fault: true) and are_in_order(@sound)
  claim are_completions(@faulty, @repairs, no_fault: false) and are_in_order(@faulty)

spec fn are_latest(times: Map<BikeId, Moment>, repairs: [Repair]) -> Bool {
  every bike, latest in times {
    repairs.any(it => it.bike == bike and it.completed_at == latest)
  }
    and every repair in repairs {
      if repair.completed_at is some(completed) {
        times.get(repair.bike) is some(latest) and completed <= latest
      }
    }
}

spec fn are_in_order(times: Map<BikeId, List<Moment>>) -> Bool {
  every _, own in times { own.is_sorted() }
}

spec fn are_completions(
  times: Map<BikeId, List<Moment>>,
  repairs: [Repair],
  no_fault: Bool,
) -> Bool {
  every bike, own in times {
    every at in own {
      repairs.any(it => it.bike == bike and it.completed_at == at and it.no_fault == no_fault)
    }
  }
    and every repair in repairs {
      if repair.no_fault == no_fault and repair.completed_at is some(at) {
        times.get(repair.bike) is some(own) and own.has(at)
      }
    }
}

pub fn RepairLog.new(repairs: [Repair]) -> RepairLog {
  claim result.repairs == repairs

  RepairLog {
    repairs: proof_only(repairs),
    latest: latest_repairs(repairs),
    sound: completions(repairs, no_fault: true),
    faulty: completions(repairs, no_fault: false),
  }
}

fn latest_repairs(repairs: [Repair]) -> Map<BikeId, Moment> {
  claim are_latest(result, repairs)

  var latest = Map<BikeId, Moment>()
  for repair in repairs {
    completed = repair.completed_at else continue
    latest[repair.bike] = max(completed, latest.get(repair.bike) else completed)
  }

  latest
}

fn completions(repairs: [Repair], no_fault: Bool) -> Map<BikeId, List<Moment>> {
  claim are_completions(result, repairs, no_fault) and are_in_order(result)

  var times = Map<BikeId, List<Moment>>()
  for index, repair in repairs {
    invariant are_completions(times, repairs[..index], no_fault)

    completed = repair.completed_at else continue
    if repair.no_fault == no_fault { times.get_or_insert(repair.bike, []).push(completed) }
  }

  for _, edit own in times {
    invariant are_completions(times, repairs, no_fault)
    invariant every done, sorted in times { _rest.has(done) or sorted.is_sorted() }

    own.sort()
  }

  times
}

// Whether a repair of the bike was completed then or later.
pub fn RepairLog.has_repair_since(self, bike: BikeId, at: Moment) -> Bool {
  claim result == is_repaired_since(bike, at, @repairs)

  @latest.get(bike) is some(completed) and completed >= at
}

// Trouble brings a bike in for its next repair, so only that one can spare it. If two are
// completed at once, the one that found a fault is believed.
pub fn RepairLog.spares(self, bike: BikeId, at: Moment) -> Bool {
  claim result == is_spared(bike, at, @repairs)

  @may_spare(bike, at, at)
}

// The same, for trouble that may have been at any moment from one time to another.
pub fn RepairLog.may_spare(self, bike: BikeId, from: Moment, to: Moment) -> Bool {
  claim every at: Moment {
    if from <= at <= to and is_spared(bike, at, @repairs) { result }
  }

  claim if result and from == to { is_spared(bike, from, @repairs) }
  claim if result { @repairs.any(it => it.no_fault) }

  found_sound = first_since(@sound.get(bike) else [], from) else return false
  found_sound < (first_since(@faulty.get(bike) else [], to) else return true)
}

fn first_since(times: [Moment], from: Moment) -> Moment? {
  proved require times.is_sorted()
  claim if result is some(first) { times.has(first) and from <= first }
  claim every at in times {
    if from <= at { result is some(first) and first <= at }
  }

  times.get(times.partition_point(it => it < from))
}
