// Decides which marks still count, given the repairs and the proper rides that came after them.
import ./doubts { Doubt }
import ./gaps
import ./history { Coverage, Incident, Mark, Summary, Trouble, are_rightly_spared }
import ./records { BikeId, Charge, Dock, Repair }
import ./repair_log { RepairLog, is_repaired_since }
import ./rides { Rides }
import ./timeline { Entry }
import ./witness { is_witnessed }

// Marks that a whole feed might have had. They can excuse a bike or a dock, but never accuse one.
// They have no bike or no dock if it could have been any.
pub data Suspicion {
  bike: BikeId?,
  dock: Dock?,
  trouble: Trouble,
  count: Size,
  is_spared: Bool = false,
}

// A mark or a suspicion may be in both of its lists.
pub data Evidence {
  against_bikes: List<Mark>,
  against_docks: List<Mark>,
  about_bikes: List<Suspicion> = [],
  about_docks: List<Suspicion> = [],
}

// `sure` allows for all that gaps may hide. `recorded` goes by the records alone, so it keeps the
// marks that only hidden rides would clear, and has no suspicions.
pub data Readings { sure: Evidence, recorded: Evidence, coverage: Coverage }

spec fn is_admissible(
  gathered: Evidence,
  entries: [Entry],
  repairs: [Repair],
  low_charge: Charge,
) -> Bool {
  every mark in gathered.against_bikes { not is_repaired_since(mark.bike, mark.at, repairs) }
    and every mark in gathered.against_bikes { is_witnessed(entries, mark, low_charge) }
    and every mark in gathered.against_docks { is_witnessed(entries, mark, low_charge) }
    and are_rightly_spared(gathered.against_bikes, repairs)
    and are_rightly_spared(gathered.against_docks, repairs)
}

spec fn has_only_marks_of(narrowed: Evidence, whole: Evidence) -> Bool {
  every mark in narrowed.against_bikes { whole.against_bikes.has(mark) }
    and every mark in narrowed.against_docks { whole.against_docks.has(mark) }
}

pub fn gather(entries: [Entry], repairs: [Repair], now: Moment, low_charge: Charge) -> Readings {
  claim is_admissible(result.sure, entries, repairs, low_charge)
  claim is_admissible(result.recorded, entries, repairs, low_charge)
  claim if repairs.all(it => not it.no_fault) {
    result.sure.about_docks.all(it => not it.is_spared)
  }

  claim result.recorded.about_bikes.is_empty() and result.recorded.about_docks.is_empty()

  expiry = Expiry { log: RepairLog(repairs), certain: rides.certain(entries) }
  Summary { marks, coverage, dropped } = history.replay(
    entries,
    expiry.log,
    low_charge,
    (bike, dock, at) => expiry.keeps_on_dock(dock, at) or expiry.keeps_on_bike(bike, at),
  )

  unexpired = expiry.sort_out(marks)
  recorded = on_records_alone(unexpired, rides.presumed(entries))

  feed_gaps = gaps.find(entries, now)
  hidden = Hidden.of(doubts.find(entries, feed_gaps, dropped, low_charge), entries, expiry)
  sure = allowing_for(hidden, unexpired)

  with_gaps = Coverage { ..coverage, interrupted_stations: feed_gaps.interrupted_stations() }
  Readings { sure, recorded, coverage: with_gaps }
}

// What clears trouble in both readings, whether it's on record or a gap may hide it.
type Expiry { log: RepairLog, certain: Rides }

fn Expiry.keeps_on_bike(self, bike: BikeId, at: Moment) -> Bool {
  @certain.keeps_on_bike(bike, at) and not @log.has_repair_since(bike, at)
}

// A repair doesn't clear the dock. If it did, a jammed dock could send one sound bike after another
// to the workshop and never be noticed.
fn Expiry.keeps_on_dock(self, dock: Dock, at: Moment) -> Bool { @certain.keeps_on_dock(dock, at) }

fn Expiry.sort_out(self, take marks: List<Mark>) -> Evidence {
  claim every mark in result.against_docks { (old marks).has(mark) }
  claim every mark in result.against_bikes {
    (old marks).has(mark) and not is_repaired_since(mark.bike, mark.at, @log.repairs)
  }

  against_bikes = marks.filter(it => @keeps_on_bike(it.bike, it.at))
  marks.retain(it => @keeps_on_dock(it.dock, it.at))
  Evidence { against_bikes, against_docks: marks }
}

fn on_records_alone(unexpired: Evidence, presumed: Rides) -> Evidence {
  claim has_only_marks_of(result, unexpired)

  Evidence {
    against_bikes: unexpired.against_bikes.filter(it => presumed.keeps_on_bike(it.bike, it.at)),
    against_docks: unexpired.against_docks.filter(it => presumed.keeps_on_dock(it.dock, it.at)),
  }
}

// The rides that gaps may hide, and the marks that they may hide and that wouldn't have expired.
type Hidden {
  possible: Rides = Rides(),
  about_bikes: List<Suspicion> = [],
  about_docks: List<Suspicion> = [],
}

fn Hidden.of(found: [Doubt], entries: [Entry], expiry: Expiry) -> Hidden {
  claim if expiry.log.repairs.all(it => not it.no_fault) {
    result.about_docks.all(it => not it.is_spared)
  }

  var hidden = Hidden {}
  for doubt in found {
    hidden.possible.suppose(doubt, expiry.certain)
    if doubt.bike is some(bike) and expiry.keeps_on_bike(bike, doubt.at) {
      hidden.about_bikes.append(hidden_by(doubt))
    }

    if doubt.dock is some(dock) and expiry.keeps_on_dock(dock, doubt.at) {
      from = if doubt.since is some(position) { entries[position].at() } else { doubt.at }
      is_spared = doubt.bike is some(bike) and expiry.log.may_spare(bike, from, doubt.at)
      hidden.about_docks.append(hidden_by(doubt, is_spared))
    }
  }

  hidden
}

// A mark that a possible ride would clear is only a suspicion.
fn allowing_for(take hidden: Hidden, take unexpired: Evidence) -> Evidence {
  claim has_only_marks_of(result, old unexpired)

  var against_bikes = take unexpired.against_bikes, about_bikes = take hidden.about_bikes
  keep_or_suspect(edit against_bikes, edit about_bikes, mark => {
    hidden.possible.keeps_on_bike(mark.bike, mark.at)
  })

  var against_docks = take unexpired.against_docks, about_docks = take hidden.about_docks
  keep_or_suspect(edit against_docks, edit about_docks, mark => {
    hidden.possible.keeps_on_dock(mark.dock, mark.at)
  })

  Evidence { against_bikes, against_docks, about_bikes, about_docks }
}

fn hidden_by(doubt: Doubt, is_spared: Bool = false) -> List<Suspicion> {
  // A refusal weighs the most when there were only two bikes.
  [(Trouble.passed_over(among: 2), doubt.refusals), (Trouble.quick_return, doubt.quick_returns)]
    .filter(((_, count)) => count > 0)
    .map(((trouble, count)) => Suspicion {
      bike: doubt.bike,
      dock: doubt.dock,
      trouble,
      count,
      is_spared,
    })
}

fn keep_or_suspect(
  edit marks: List<Mark>,
  edit suspicions: List<Suspicion>,
  is_sure: fn(Mark) -> Bool,
) {
  claim every mark in marks { (old marks).has(mark) }
  claim if (old marks).all(it => not it.is_spared)
      and (old suspicions).all(it => not it.is_spared) {
    suspicions.all(it => not it.is_spared)
  }

  suspicions.append(as_suspicions(marks.filter(it => not is_sure(it))))
  marks.retain(it => is_sure(it))
}

// Marks that differ only in time make one suspicion, since an outage can put millions in doubt.
fn as_suspicions(marks: [Mark]) -> List<Suspicion> {
  claim if marks.all(it => not it.is_spared) { result.all(it => not it.is_spared) }

  marks.group_by(it => (it.bike, it.dock, it.trouble, it.is_spared)).map((_, alike) => {
    Incident { bike, dock, trouble, is_spared, .. } = alike[0].value
    Suspicion { bike, dock, trouble, count: alike.size, is_spared }
  })
}
