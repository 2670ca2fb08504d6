// README.md's rules for blame, stated over the whole evidence for blame.stet's claims to use.
part of blame

pub spec fn total(marks: [Mark]) -> Int { marks.sum(mark => weight(mark.trouble)) }

spec fn suspected(suspicions: [Suspicion]) -> Int {
  suspicions.sum(it => it.count * weight(it.trouble))
}

spec fn total_elsewhere(gathered: Evidence, bike: BikeId, dock: Dock) -> Int {
  opaque
  total(gathered.against_bikes.filter(it => it.bike == bike).filter(it => it.dock != dock))
}

spec fn suspected_elsewhere(gathered: Evidence, bike: BikeId, dock: Dock) -> Int {
  opaque
  suspected(gathered.about_bikes.filter(it => it.bike == bike).filter(it => it.dock != dock))
}

// The bike's spared points stay in.
spec fn total_without(bike: BikeId, marks: [Mark], suspicions: [Suspicion]) -> Int {
  opaque
  total(marks.filter(it => it.bike != bike or it.is_spared))
    + suspected(suspicions.filter(it => it.bike != bike or it.is_spared))
}

spec fn reaches_without_any_bike(marks: [Mark], suspicions: [Suspicion], threshold: Int) -> Bool {
  total(marks) + suspected(suspicions) >= threshold
    and every mark in marks { total_without(mark.bike, marks, suspicions) >= threshold }
    and every suspicion in suspicions {
      if suspicion.bike is some(bike) { total_without(bike, marks, suspicions) >= threshold }
    }
}

// A dock's marks, without those of any bike that may be bad elsewhere.
spec fn dock_case(gathered: Evidence, dock: Dock, threshold: Int) -> [Mark] {
  gathered.against_docks.filter(it => it.dock == dock).filter(it => {
    total_elsewhere(gathered, it.bike, dock) + suspected_elsewhere(gathered, it.bike, dock)
      < threshold
  })
}

spec fn is_at_fault(gathered: Evidence, dock: Dock, threshold: Int) -> Bool {
  opaque
  reaches_without_any_bike(dock_case(gathered, dock, threshold), [], threshold)
}

spec fn may_be_at_fault(gathered: Evidence, dock: Dock, threshold: Int) -> Bool {
  opaque
  marks = gathered.against_docks
    .filter(it => it.dock == dock)
    .filter(it => total_elsewhere(gathered, it.bike, dock) < threshold)
  suspicions = gathered.about_docks
    .filter(it => it.dock == dock)
    .filter(
      it => not (it.bike is some(bike) and total_elsewhere(gathered, bike, dock) >= threshold)
    )
  reaches_without_any_bike(marks, suspicions, threshold)
}

// A bike's marks, without those from any dock that is or may be at fault.
spec fn bike_case(gathered: Evidence, bike: BikeId, threshold: Int) -> [Mark] {
  gathered.against_bikes.filter(it => it.bike == bike).filter(it => {
    not (is_at_fault(gathered, it.dock, threshold) or may_be_at_fault(gathered, it.dock, threshold))
  })
}

// Whether, of the docks in which bikes have marks, these are just those that are or may be at
// fault.
spec fn are_excusing(docks: Set<Dock>, gathered: Evidence, threshold: Int) -> Bool {
  every mark in gathered.against_bikes {
    docks.has(mark.dock)
      == (is_at_fault(gathered, mark.dock, threshold)
        or may_be_at_fault(gathered, mark.dock, threshold))
  }
}

spec fn has_several_bikes(marks: [Mark]) -> Bool {
  any first in marks {
    any second in marks { first.bike != second.bike }
  }
}

spec fn is_more_than_one_bad_bike(marks: [Mark], threshold: Int) -> Bool {
  has_several_bikes(marks) or total(marks.filter(it => it.is_spared)) >= threshold
}

// Nothing from before a bike's latest completed repair counts against it.
pub spec fn marks_are_after_repairs(blamed: Blamed, repairs: [Repair]) -> Bool {
  every bad in blamed.bikes {
    every mark in bad.marks { not is_repaired_since(bad.bike, mark.at, repairs) }
  }
}

// One bike only gets a dock blamed on trouble in which the workshop then found no fault.
spec fn no_dock_rests_on_one_bad_bike(blamed: Blamed, repairs: [Repair], threshold: Int) -> Bool {
  every bad in blamed.docks {
    is_more_than_one_bad_bike(bad.marks, threshold) and are_rightly_spared(bad.marks, repairs)
  }
}

// Whatever is blamed reaches the threshold, on refusals and quick returns that the feed shows.
pub spec fn are_founded(
  blamed: Blamed,
  entries: [Entry],
  threshold: Int,
  low_charge: Charge,
) -> Bool {
  bikes_are = every bad in blamed.bikes {
    total(bad.marks) >= threshold and every mark in bad.marks {
      mark.bike == bad.bike and is_witnessed(entries, mark, low_charge)
    }
  }

  docks_are = every bad in blamed.docks {
    total(bad.marks) >= threshold and every mark in bad.marks {
      mark.dock == bad.dock and is_witnessed(entries, mark, low_charge)
    }
  }

  bikes_are and docks_are
}

// No bike or dock is in both.
pub spec fn are_apart(first: Blamed, second: Blamed) -> Bool {
  every bad in first.bikes { second.bikes.all(it => it.bike != bad.bike) }
    and every bad in first.docks { second.docks.all(it => it.dock != bad.dock) }
}

// With no gaps, the only docks that excuse a bike are the ones that are listed.
pub proof fn whole_feed_leaves_no_doubt(gathered: Evidence, dock: Dock, threshold: Int) {
  require gathered.about_bikes.is_empty() and gathered.about_docks.is_empty()
  claim may_be_at_fault(gathered, dock, threshold) == is_at_fault(gathered, dock, threshold)
}

// If nothing is spared, the whole of each bike is left out in turn.
pub proof fn no_finding_changes_nothing(bike: BikeId, marks: [Mark], suspicions: [Suspicion]) {
  require marks.all(it => not it.is_spared) and suspicions.all(it => not it.is_spared)
  claim total_without(bike, marks, suspicions)
    == total(marks.filter(it => it.bike != bike))
      + suspected(suspicions.filter(it => it.bike != bike))
}

proof fn totals_split(bike: BikeId, marks: [Mark], suspicions: [Suspicion]) {
  claim total(marks) + suspected(suspicions)
    == total_without(bike, marks, suspicions)
      + total(marks.filter(it => suspect(it.bike, it.is_spared) == bike))
      + suspected(suspicions.filter(it => suspect(it.bike, it.is_spared) == bike))
}

proof fn one_bike_is_not_enough(marks: [Mark], threshold: Int) {
  require threshold > 0 and reaches_without_any_bike(marks, [], threshold)
  claim is_more_than_one_bad_bike(marks, threshold)
}
