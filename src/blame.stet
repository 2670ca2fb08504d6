// Scores the marks, and decides whether a bike or a dock is to blame for them.
import ./evidence { Evidence, Suspicion }
import ./history { Coverage, Mark, Trouble }
import ./records { BikeId, Dock, Repair }
import ./timeline { Entry }

// Scores are in parts of a point. Every number up to 28 divides this one.
pub const point = 80_313_433_200

pub type Threshold = Int where it > 0

// A bike that's passed over among n had one chance in n of being taken, so a point is one ride that
// it should have had. A sound bike misses k in a row with a chance of about e^-k, at a busy station
// or a quiet one. About one ride in 50, or e^-4, ends in a quick return for no fault of the bike.
fn weight(trouble: Trouble) -> Int {
  claim 0 < result <= 4 * point
  claim if trouble is :quick_return { result == 4 * point }

  // n refusals among n bikes make a whole point, and wouldn't if each weighed any less.
  claim if trouble is :passed_over(among) { (result - 1) * among < point <= result * among }

  match trouble {
    :passed_over(among) => point.ceil_div(among)
    :quick_return => 4 * point
  }
}

pub fn score(marks: [Mark]) -> Int { marks.sum(mark => weight(mark.trouble)) }

// The most that the marks could have come to with a whole feed.
fn highest_score(marks: [Mark], suspicions: [Suspicion]) -> i128 {
  suspicions.sum(it => i128(it.count) * weight(it.trouble)) + score(marks)
}

pub data BadBike { bike: BikeId, marks: List<Mark> }
pub data BadDock { dock: Dock, marks: List<Mark> }
pub data Findings { bikes: List<BadBike>, docks: List<BadDock>, coverage: Coverage }

pub fn find(entries: [Entry], repairs: [Repair], now: Moment, threshold: Threshold) -> Findings {
  // Nothing from before a bike's latest completed repair counts against it.
  claim every bad in result.bikes {
    every mark in bad.marks {
      every repair in repairs {
        if repair.bike == bad.bike and repair.completed_at is some(completed) {
          completed < mark.at
        }
      }
    }
  }

  judge(evidence.gather(entries, repairs, now), threshold)
}

fn judge(gathered: Evidence, threshold: Threshold) -> Findings {
  claim every bad in result.bikes {
    score(bad.marks) >= threshold
      and every mark in bad.marks { mark.bike == bad.bike and gathered.against_bikes.has(mark) }
  }

  // No bike is picked up for what happened in a dock that's blamed.
  claim every bad in result.bikes {
    every mark in bad.marks {
      every blamed in result.docks { blamed.dock != mark.dock }
    }
  }

  // One bike never gets a dock blamed.
  claim every bad in result.docks { has_several_bikes(bad.marks) }

  index = Index.of(gathered)
  docks = bad_docks(index, threshold)
  blamed = Set.of(docks.map(bad => bad.dock))

  var bikes = List<BadBike>()
  for bike, all_marks in index.against_bike {
    if score(all_marks) < threshold { continue }

    excused = Set.of(all_marks.map(mark => mark.dock))
      .filter(dock => blamed.has(dock) or index.may_be_bad_dock(dock, threshold))
    marks = all_marks.filter(mark => not excused.has(mark.dock))
    if score(marks) >= threshold { bikes.push(BadBike { bike, marks }) }
  }

  Findings { bikes, docks, coverage: gathered.coverage }
}

spec fn has_several_bikes(marks: [Mark]) -> Bool {
  any first in marks {
    any second in marks { first.bike != second.bike }
  }
}

type Index {
  against_bike: Map<BikeId, List<Mark>>,
  against_dock: Map<Dock, List<Mark>>,
  about_bike: Map<BikeId?, List<Suspicion>>,
  about_dock: Map<Dock?, List<Suspicion>>,
}

fn Index.of(gathered: Evidence) -> Index {
  Index {
    against_bike: gathered.against_bikes.group_by(it => it.bike),
    against_dock: gathered.against_docks.group_by(it => it.dock),
    about_bike: gathered.about_bikes.group_by(it => it.bike),
    about_dock: gathered.about_docks.group_by(it => it.dock),
  }
}

fn bad_docks(index: Index, threshold: Threshold) -> List<BadDock> {
  claim every bad in result { has_several_bikes(bad.marks) }

  var docks = List<BadDock>()
  for dock, all_marks in index.against_dock {
    if score(all_marks) < threshold { continue }

    excluded =
      bikes_in(all_marks, []).filter(bike => index.may_be_bad_elsewhere(bike, dock, threshold))
    marks = all_marks.filter(mark => not excluded.has(mark.bike))
    if is_bad_without_any_one_bike(marks, [], threshold) { docks.push(BadDock { dock, marks }) }
  }

  docks
}

// Whether a whole feed might have got the dock blamed. A gap mustn't shift that blame to its bikes.
fn Index.may_be_bad_dock(self, dock: Dock, threshold: Threshold) -> Bool {
  marks = @against_dock.get(dock) else []
  suspicions = @about_dock.get(dock) else []
  excluded = bikes_in(marks, suspicions).filter(bike => @is_bad_elsewhere(bike, dock, threshold))
  is_bad_without_any_one_bike(
    marks.filter(it => not excluded.has(it.bike)),
    suspicions.filter(it => not (it.bike is some(bike) and excluded.has(bike))),
    threshold,
  )
}

// Such a bike would be refused in any dock, so it says nothing about this one.
fn Index.is_bad_elsewhere(self, bike: BikeId, dock: Dock, threshold: Threshold) -> Bool {
  score(@marks_elsewhere(bike, dock)) >= threshold
}

fn Index.may_be_bad_elsewhere(self, bike: BikeId, dock: Dock, threshold: Threshold) -> Bool {
  suspicions = (@about_bike.get(bike) else []).filter(it => it.dock != dock)
  highest_score(@marks_elsewhere(bike, dock), suspicions) >= threshold
}

fn Index.marks_elsewhere(self, bike: BikeId, dock: Dock) -> List<Mark> {
  (@against_bike.get(bike) else []).filter(mark => mark.dock != dock)
}

// A broken bike that stays in one dock looks just like a jammed dock, so the dock's score has to
// reach the threshold even without its worst bike.
fn is_bad_without_any_one_bike(
  marks: [Mark],
  suspicions: [Suspicion],
  threshold: Threshold,
) -> Bool {
  highest_score(marks, suspicions) >= threshold and bikes_in(marks, suspicions).all(bike => {
    others = marks.filter(it => it.bike != bike)
    highest_score(others, suspicions.filter(it => it.bike != bike)) >= threshold
  })
}

fn bikes_in(marks: [Mark], suspicions: [Suspicion]) -> Set<BikeId> {
  Set.of(marks.map(it => it.bike) + suspicions.filter_map(it => it.bike))
}
