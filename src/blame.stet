// Scores the marks, and decides whether a bike or a dock is to blame for them.
import ./evidence { Evidence, Suspicion }
import ./history { Coverage, Mark, Trouble, are_rightly_spared }
import ./records { BikeId, Charge, Dock, Repair }
import ./repair_log { is_repaired_since }
import ./timeline { Entry }
import ./witness { is_witnessed }

part blame_rules

// Scores are in parts of a point. Every number up to 28 divides this one.
pub const point = 80_313_433_200

pub type Threshold = Int where it > 0

// A bike that's passed over among n had one chance in n of being taken, so a point is one ride that
// it should have had. A sound bike misses k in a row with a chance of about e^-k, at a busy station
// or a quiet one. About one ride in 50, or e^-4, ends in a quick return for no fault of the bike.
fn weight(trouble: Trouble) -> Int {
  claim 0 < result <= 4 * point
  claim if trouble is :quick_return { result == 4 * point }

  // n refusals among n bikes make a whole point, and wouldn't if each weighed any less.
  claim if trouble is :passed_over(among) { (result - 1) * among < point <= result * among }

  match trouble {
    :passed_over(among) => point.ceil_div(among)
    :quick_return => 4 * point
  }
}

pub fn score(marks: [Mark]) -> Int { marks.sum(mark => weight(mark.trouble)) }

// The most that the marks could have come to with a whole feed.
fn highest_score(marks: [Mark], suspicions: [Suspicion]) -> i128 {
  claim result == total(marks) + suspected(suspicions)

  suspicions.sum(it => i128(it.count) * weight(it.trouble)) + score(marks)
}

pub data BadBike { bike: BikeId, marks: List<Mark> }
pub data BadDock { dock: Dock, marks: List<Mark> }
pub data Blamed { bikes: List<BadBike>, docks: List<BadDock> }

// What's unconfirmed isn't listed, but would be on the records alone.
pub data Verdict { listed: Blamed, unconfirmed: Blamed, coverage: Coverage }

pub fn find(
  entries: [Entry],
  repairs: [Repair],
  now: Moment,
  threshold: Threshold,
  low_charge: Charge,
) -> Verdict {
  claim marks_are_after_repairs(result.listed, repairs)
  claim marks_are_after_repairs(result.unconfirmed, repairs)
  claim are_founded(result.listed, entries, threshold, low_charge)
  claim are_founded(result.unconfirmed, entries, threshold, low_charge)
  claim are_apart(result.listed, result.unconfirmed)
  claim no_dock_rests_on_one_bad_bike(result.listed, repairs, threshold)
  claim no_dock_rests_on_one_bad_bike(result.unconfirmed, repairs, threshold)

  // A bike that was never found sound can't get a dock blamed by itself.
  claim every bad in result.listed.docks + result.unconfirmed.docks {
    has_several_bikes(bad.marks)
      or repairs.any(it => it.no_fault and bad.marks.all(mark => mark.bike == it.bike))
  }

  readings = evidence.gather(entries, repairs, now, low_charge)
  listed = judge(readings.sure, threshold)

  // The records alone leave a listed dock more marks and fewer excuses. So it's blamed here too,
  // and no bike is for what happened in it.
  unconfirmed = judge(readings.recorded, threshold).without(listed)
  Verdict { listed, unconfirmed, coverage: readings.coverage }
}

fn Blamed.without(self, other: Blamed) -> Blamed {
  claim every bad: BadBike {
    result.bikes.has(bad) == (@bikes.has(bad) and other.bikes.all(it => it.bike != bad.bike))
  }

  claim every bad: BadDock {
    result.docks.has(bad) == (@docks.has(bad) and other.docks.all(it => it.dock != bad.dock))
  }

  bikes = Set.of(other.bikes.map(bad => bad.bike))
  docks = Set.of(other.docks.map(bad => bad.dock))
  Blamed {
    bikes: @bikes.filter(bad => not bikes.has(bad.bike)),
    docks: @docks.filter(bad => not docks.has(bad.dock)),
  }
}

fn judge(gathered: Evidence, threshold: Threshold) -> Blamed {
  claim every bad in result.bikes {
    score(bad.marks) >= threshold
      and every mark in bad.marks { mark.bike == bad.bike and gathered.against_bikes.has(mark) }
  }

  // No bike is picked up for what happened in a dock that's blamed.
  claim every bad in result.bikes {
    every mark in bad.marks {
      every blamed in result.docks { blamed.dock != mark.dock }
    }
  }

  // One bike never gets a dock blamed, unless enough of its points are spared.
  claim every bad in result.docks { is_more_than_one_bad_bike(bad.marks, threshold) }

  // A dock that's blamed reaches the threshold, on marks that were made in it.
  claim every bad in result.docks {
    total(bad.marks) >= threshold
      and every mark in bad.marks { mark.dock == bad.dock and gathered.against_docks.has(mark) }
  }

  // Whatever the rules blame is listed, with all of its marks.
  claim every mark in gathered.against_docks {
    if is_at_fault(gathered, mark.dock, threshold) {
      any bad in result.docks { bad.dock == mark.dock }
    }
  }

  claim every mark in gathered.against_bikes {
    if total(bike_case(gathered, mark.bike, threshold)) >= threshold {
      any bad in result.bikes { bad.bike == mark.bike }
    }
  }

  claim every bad in result.bikes { bad.marks == bike_case(gathered, bad.bike, threshold) }
  claim every bad in result.docks {
    is_at_fault(gathered, bad.dock, threshold)
      and bad.marks == dock_case(gathered, bad.dock, threshold)
  }

  index = Index.of(gathered, threshold)
  docks = index.bad_docks()
  prove every bad in docks { is_more_than_one_bad_bike(bad.marks, threshold) } by {
    one_bike_is_not_enough(bad.marks, threshold)
  }

  bikes = index.bad_bikes(index.excusing_docks(gathered.against_bikes))
  Blamed { bikes, docks }
}

// The evidence, by bike and by dock.
type Index {
  gathered: ProofOnly<Evidence>,
  threshold: Threshold,
  against_bike: Map<BikeId, List<Mark>>,
  against_dock: Map<Dock, List<Mark>>,
  about_bike: Map<BikeId?, List<Suspicion>>,
  about_dock: Map<Dock?, List<Suspicion>>,
}
  claim every bike: BikeId {
    (@against_bike.get(bike) else []) == @gathered.against_bikes.filter(it => it.bike == bike)
  }
  claim every dock: Dock {
    (@against_dock.get(dock) else []) == @gathered.against_docks.filter(it => it.dock == dock)
  }
  claim every bike: BikeId {
    (@about_bike.get(bike) else []) == @gathered.about_bikes.filter(it => it.bike == bike)
  }
  claim every dock: Dock {
    (@about_dock.get(dock) else []) == @gathered.about_docks.filter(it => it.dock == dock)
  }

fn Index.of(gathered: Evidence, threshold: Threshold) -> Index {
  claim result.gathered == gathered and result.threshold == threshold

  Index {
    gathered: proof_only(gathered),
    threshold,
    against_bike: gathered.against_bikes.group_by(it => it.bike),
    against_dock: gathered.against_docks.group_by(it => it.dock),
    about_bike: gathered.about_bikes.group_by(it => it.bike),
    about_dock: gathered.about_docks.group_by(it => it.dock),
  }
}

fn Index.bad_bikes(self, excusing: Set<Dock>) -> List<BadBike> {
  proved require are_excusing(excusing, @gathered, @threshold)
  claim every bad in result {
    bad.marks == bike_case(@gathered, bad.bike, @threshold) and score(bad.marks) >= @threshold
  }

  claim every bike, _ in @against_bike {
    if total(bike_case(@gathered, bike, @threshold)) >= @threshold {
      any bad in result { bad.bike == bike }
    }
  }

  var bikes = List<BadBike>()
  for bike, _ in @against_bike {
    if @convict_bike(bike, excusing) is some(marks) { bikes.push(BadBike { bike, marks }) }
  }

  bikes
}

fn Index.bad_docks(self) -> List<BadDock> {
  claim every bad in result {
    is_at_fault(@gathered, bad.dock, @threshold)
      and bad.marks == dock_case(@gathered, bad.dock, @threshold)
  }

  claim every dock, _ in @against_dock {
    if is_at_fault(@gathered, dock, @threshold) {
      any bad in result { bad.dock == dock }
    }
  }

  var docks = List<BadDock>()
  for dock, _ in @against_dock {
    if @convict_dock(dock) is some(marks) { docks.push(BadDock { dock, marks }) }
  }

  docks
}

// Returns the marks for which the bike is to blame, if they're enough.
fn Index.convict_bike(self, bike: BikeId, excusing: Set<Dock>) -> List<Mark>? {
  proved require are_excusing(excusing, @gathered, @threshold)
  claim (result is not none) == (total(bike_case(@gathered, bike, @threshold)) >= @threshold)
  claim if result is some(found) {
    found == bike_case(@gathered, bike, @threshold) and score(found) >= @threshold
  }

  all_marks = @against_bike.get(bike) else []
  if score(all_marks) < @threshold { return none }

  marks = all_marks.filter(mark => not excusing.has(mark.dock))
  prove every mark in all_marks {
    excusing.has(mark.dock)
      == (is_at_fault(@gathered, mark.dock, @threshold)
        or may_be_at_fault(@gathered, mark.dock, @threshold))
  }

  prove marks == bike_case(@gathered, bike, @threshold)
  if score(marks) >= @threshold { marks } else { none }
}

// Each dock is judged once, however many bikes have been in it.
fn Index.excusing_docks(self, marks: [Mark]) -> Set<Dock> {
  proved require marks == @gathered.against_bikes
  claim are_excusing(result, @gathered, @threshold)

  var docks = docks_in(marks)
  docks.retain(dock => @excuses_bikes(dock))
  docks
}

fn Index.excuses_bikes(self, dock: Dock) -> Bool {
  claim result
    == (is_at_fault(@gathered, dock, @threshold) or may_be_at_fault(@gathered, dock, @threshold))

  @convict_dock(dock) is not none or @may_be_bad_dock(dock)
}

// Returns the marks for which the dock is to blame, if they're enough.
fn Index.convict_dock(self, dock: Dock) -> List<Mark>? {
  claim (result is not none) == is_at_fault(@gathered, dock, @threshold)
  claim if result is some(found) { found == dock_case(@gathered, dock, @threshold) }

  all_marks = @against_dock.get(dock) else []
  if score(all_marks) < @threshold { return none }

  excluded = bikes_in(all_marks, []).filter(bike => @may_be_bad_elsewhere(bike, dock))
  marks = all_marks.filter(mark => not excluded.has(mark.bike))
  prove every mark in all_marks {
    excluded.has(mark.bike)
      == (total_elsewhere(@gathered, mark.bike, dock)
          + suspected_elsewhere(@gathered, mark.bike, dock)
        >= @threshold)
  }

  prove marks == dock_case(@gathered, dock, @threshold)
  if is_bad_without_any_one_bike(marks, [], @threshold) { marks } else { none }
}

// Whether a whole feed might have got the dock blamed. A gap mustn't shift that blame to its bikes.
fn Index.may_be_bad_dock(self, dock: Dock) -> Bool {
  claim result == may_be_at_fault(@gathered, dock, @threshold)

  all_marks = @against_dock.get(dock) else []
  all_suspicions = @about_dock.get(dock) else []
  excluded = bikes_in(all_marks, all_suspicions).filter(bike => @is_bad_elsewhere(bike, dock))
  marks = all_marks.filter(it => not excluded.has(it.bike))
  suspicions = all_suspicions.filter(it => not (it.bike is some(bike) and excluded.has(bike)))
  prove every it in all_marks {
    excluded.has(it.bike) == (total_elsewhere(@gathered, it.bike, dock) >= @threshold)
  }

  prove every it in all_suspicions {
    if it.bike is some(bike) {
      excluded.has(bike) == (total_elsewhere(@gathered, bike, dock) >= @threshold)
    }
  }

  prove marks == all_marks.filter(it => total_elsewhere(@gathered, it.bike, dock) < @threshold)
  prove suspicions == all_suspicions.filter(
    it => not (it.bike is some(bike) and total_elsewhere(@gathered, bike, dock) >= @threshold)
  )
  is_bad_without_any_one_bike(marks, suspicions, @threshold)
}

// Such a bike would be refused in any dock, so it says nothing about this one.
fn Index.is_bad_elsewhere(self, bike: BikeId, dock: Dock) -> Bool {
  claim result == (total_elsewhere(@gathered, bike, dock) >= @threshold)

  score(@marks_elsewhere(bike, dock)) >= @threshold
}

fn Index.may_be_bad_elsewhere(self, bike: BikeId, dock: Dock) -> Bool {
  claim result
    == (total_elsewhere(@gathered, bike, dock) + suspected_elsewhere(@gathered, bike, dock)
      >= @threshold)

  suspicions = (@about_bike.get(bike) else []).filter(it => it.dock != dock)
  highest_score(@marks_elsewhere(bike, dock), suspicions) >= @threshold
}

fn Index.marks_elsewhere(self, bike: BikeId, dock: Dock) -> List<Mark> {
  (@against_bike.get(bike) else []).filter(mark => mark.dock != dock)
}

// A broken bike that stays in one dock looks just like a jammed dock, so the dock's score has to
// reach the threshold even without its worst bike. Spared points always stay in.
fn is_bad_without_any_one_bike(
  marks: [Mark],
  suspicions: [Suspicion],
  threshold: Threshold,
) -> Bool {
  claim result == reaches_without_any_bike(marks, suspicions, threshold)

  spare = highest_score(marks, suspicions) - threshold
  if spare < 0 { return false }

  against = marks.group_by(it => suspect(it.bike, it.is_spared))
  about = suspicions.group_by(it => suspect(it.bike, it.is_spared))
  prove every bike: BikeId {
    total_without(bike, marks, suspicions)
      == threshold + spare - total(against.get(bike) else []) - suspected(about.get(bike) else [])
  } by {
    totals_split(bike, marks, suspicions)
  }

  bikes_in(marks, suspicions)
    .all(bike => highest_score(against.get(bike) else [], about.get(bike) else []) <= spare)
}

// The bike that may be to blame for some trouble in a dock.
fn suspect(bike: BikeId?, is_spared: Bool) -> BikeId? {
  if is_spared { none } else { bike }
}

// Each bike that they name, once.
fn bikes_in(marks: [Mark], suspicions: [Suspicion]) -> List<BikeId> {
  claim every mark in marks { result.has(mark.bike) }
  claim every suspicion in suspicions {
    if suspicion.bike is some(bike) { result.has(bike) }
  }

  claim every bike in result {
    marks.any(it => it.bike == bike) or suspicions.any(it => it.bike == bike)
  }

  var bikes = Set<BikeId>()
  for mark in marks { bikes.add(mark.bike) }
  for suspicion in suspicions {
    if suspicion.bike is some(bike) { bikes.add(bike) }
  }

  bikes.keys()
}

fn docks_in(marks: [Mark]) -> Set<Dock> {
  claim every mark in marks { result.has(mark.dock) }

  var docks = Set<Dock>()
  for mark in marks { docks.add(mark.dock) }
  docks
}
