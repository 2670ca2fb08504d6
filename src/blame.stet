// Scores the marks, and decides whether a bike or a dock is to blame for them.
import ./evidence { Evidence }
import ./history { Coverage, Mark }
import ./records { BikeId, Dock, Repair }
import ./timeline { Entry }

// Scores are in parts of a point. Every number up to 28 divides this one.
pub const point = 80_313_433_200

pub type Threshold = Int where it > 0

// A bike that's passed over among n had one chance in n of being taken, so a point is one ride that
// it should have had. A sound bike misses k in a row with a chance of about e^-k, at a busy station
// or a quiet one. About one ride in 50, or e^-4, ends in a quick return for no fault of the bike.
fn weight(mark: Mark) -> Int {
  claim 0 < result <= 4 * point
  claim if mark.trouble is :quick_return { result == 4 * point }

  // n refusals among n bikes make a whole point, and wouldn't if each weighed any less.
  claim if mark.trouble is :passed_over(among) { (result - 1) * among < point <= result * among }

  match mark.trouble {
    :passed_over(among) => point.ceil_div(among)
    :quick_return => 4 * point
  }
}

pub fn score(marks: [Mark]) -> Int { marks.sum(mark => weight(mark)) }

pub data BadBike { bike: BikeId, marks: List<Mark> }
pub data BadDock { dock: Dock, marks: List<Mark> }
pub data Findings { bikes: List<BadBike>, docks: List<BadDock>, coverage: Coverage }

pub fn find(entries: [Entry], repairs: [Repair], now: Moment, threshold: Threshold) -> Findings {
  // Nothing from before a bike's latest completed repair counts against it.
  claim every bad in result.bikes {
    every mark in bad.marks {
      every repair in repairs {
        if repair.bike == bad.bike and repair.completed_at is some(completed) {
          completed < mark.at
        }
      }
    }
  }

  judge(evidence.gather(entries, repairs, now), threshold)
}

fn judge(gathered: Evidence, threshold: Threshold) -> Findings {
  claim every bad in result.bikes {
    score(bad.marks) >= threshold
      and every mark in bad.marks { mark.bike == bad.bike and gathered.against_bikes.has(mark) }
  }

  // No bike is picked up for what happened in a dock that's blamed.
  claim every bad in result.bikes {
    every mark in bad.marks {
      every blamed in result.docks { blamed.dock != mark.dock }
    }
  }

  // One bike never gets a dock blamed.
  claim every bad in result.docks { has_several_bikes(bad.marks) }

  by_bike = gathered.against_bikes.group_by(mark => mark.bike)
  docks = bad_docks(gathered.against_docks, by_bike, threshold)
  blamed = Set.of(docks.map(bad => bad.dock))

  var bikes = List<BadBike>()
  for bike, all_marks in by_bike {
    marks = all_marks.filter(mark => not blamed.has(mark.dock))
    if score(marks) >= threshold { bikes.push(BadBike { bike, marks }) }
  }

  Findings { bikes, docks, coverage: gathered.coverage }
}

spec fn has_several_bikes(marks: [Mark]) -> Bool {
  any first in marks {
    any second in marks { first.bike != second.bike }
  }
}

fn bad_docks(
  against_docks: [Mark],
  by_bike: Map<BikeId, List<Mark>>,
  threshold: Threshold,
) -> List<BadDock> {
  claim every bad in result { has_several_bikes(bad.marks) }

  var docks = List<BadDock>()
  for dock, all_marks in against_docks.group_by(mark => mark.dock) {
    excluded = Set.of(all_marks.map(mark => mark.bike))
      .filter(bike => by_bike.get(bike) is some(own) and is_bad_elsewhere(own, dock, threshold))
    marks = all_marks.filter(mark => not excluded.has(mark.bike))
    if is_bad_without_any_one_bike(marks, threshold) { docks.push(BadDock { dock, marks }) }
  }

  docks
}

// Such a bike would be refused in any dock, so it says nothing about this one.
fn is_bad_elsewhere(own_marks: [Mark], dock: Dock, threshold: Threshold) -> Bool {
  score(own_marks.filter(mark => mark.dock != dock)) >= threshold
}

// A broken bike that stays in one dock looks just like a jammed dock, so the dock's score has to
// reach the threshold even without its worst bike.
fn is_bad_without_any_one_bike(marks: [Mark], threshold: Threshold) -> Bool {
  claim if result { has_several_bikes(marks) }

  by_bike = marks.group_by(mark => mark.bike).entry_list()
  worst = by_bike.max_by(group => score(group.value)) else return false
  score(marks.filter(mark => mark.bike != worst.key)) >= threshold
}
