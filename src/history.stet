// Replays the whole city's events, and finds every refusal and quick return that they show.
import ./disputes
import ./openings
import ./records { BikeId, Charge, Dock, Event, Repair, StationId, is_flat }
import ./repair_log { RepairLog }
import ./stretch { Stretch }
import ./timeline { Entry, Outcome, Position }
import ./witness { is_available, is_witnessed, last_report, latest_seq, was_passed_over }

// `among` counts the bikes that the rider passed over, and the one they took.
pub type Trouble = passed_over(among: Choices) | quick_return
pub type Choices = Int where it >= 2

// One piece of evidence. It doesn't yet say whether the bike or the dock was to blame, unless it's
// spared, which means that its bike's next repair found no fault.
pub data Incident { at: Moment, bike: BikeId, dock: Dock, trouble: Trouble, is_spared: Bool }

// A large city has millions of marks, and each is on several lists, so the lists share them.
pub type Mark = Frozen<Incident>

pub fn mark_of(
  at: Moment,
  take bike: BikeId,
  take dock: Dock,
  trouble: Trouble,
  is_spared: Bool = false,
) -> Mark {
  Frozen.of(Incident { at, bike, dock, trouble, is_spared })
}

// Whether just those marks are spared that the workshop's records spare.
pub spec fn are_rightly_spared(marks: [Mark], repairs: [Repair]) -> Bool {
  every mark in marks {
    mark.is_spared == repair_log.is_spared(mark.bike, mark.at, repairs)
  }
}

// How many times riders took a bike, and for how many of those their choice could be reconstructed.
// A station is interrupted if it has a gap that makes all of its points start again.
pub data Coverage { departures: Int = 0, reconstructed: Int = 0, interrupted_stations: Int = 0 }

// `dropped` has the undockings whose refusals were left out because of a gap or a missing trip.
pub data Summary { marks: List<Mark>, coverage: Coverage, dropped: Set<Position> }

// A station has no stretch from the time that something is missed until its next snapshot. To
// count among just the bikes seen since would make each refusal look more surprising than it was.
type City {
  entries: ProofOnly<List<Entry>>,
  log: read RepairLog,
  low_charge: Charge,
  done: Position = 0,  // How many of the entries have been read.
  stretches: Map<StationId, Stretch> = Map(),
  marks: List<Mark> = [],
  coverage: Coverage = Coverage {},
  pending: Map<StationId, List<Position>> = Map(),  // Riders' undockings since the last snapshot.
  dropped: Set<Position> = Set(),
}
  claim every station, stretch in @stretches {
    is_faithful(stretch, station, @entries, @done, @low_charge)
  }
  claim every mark in @marks { is_witnessed(@entries, mark, @low_charge) }
  claim are_rightly_spared(@marks, @log.repairs)

// Whether the first `count` entries bear out all that the stretch says of its station.
spec fn is_faithful(
  stretch: Stretch,
  station: StationId,
  entries: [Entry],
  count: Int,
  low_charge: Charge,
) -> Bool {
  latest_seq(entries, count, station) == stretch.seq
    and every parked in stretch.bikes {
      parked.locked or is_available(entries, count, parked.bike, Dock { station, id: parked.dock })
    }
    and every parked in stretch.bikes {
      last_report(entries, count, parked.bike, station) is some(reported)
        and reported.kind == parked.kind
        and reported.charge == parked.charge
    }
    and has_real_choices(stretch, station, entries, low_charge)
}

spec fn has_real_choices(
  stretch: Stretch,
  station: StationId,
  entries: [Entry],
  low_charge: Charge,
) -> Bool {
  every choice in stretch.choices {
    every parked in choice.passed_over {
      was_passed_over(
        entries,
        choice.at,
        parked.bike,
        Dock { station, id: parked.dock },
        low_charge,
      )
    }
  }
}

// Returns only the marks that are wanted, since a large city has too many to keep. If one isn't
// wanted, earlier refusals of that bike in that dock may be left out without asking. The marks come
// in no particular order, as a refusal is held back until its stretch is over.
pub fn replay(
  entries: [Entry],
  log: RepairLog,
  low_charge: Charge,
  is_wanted: fn(BikeId, Dock, Moment) -> Bool,
) -> Summary {
  claim every mark in result.marks { is_witnessed(entries, mark, low_charge) }
  claim are_rightly_spared(result.marks, log.repairs)

  disputed = disputes.find(entries)
  var city = City { entries: proof_only(entries), log, low_charge }
  for position, entry in entries {
    invariant city.entries == entries and city.done == position and city.low_charge == low_charge

    city.advance(entry)
    match entry {
      :event(event, outcome) => {
        if is_riders(outcome) or outcome == :unknown { city.coverage.departures += 1 }
        if outcome == :unknown { city.dropped.add(position) }
        if is_riders(outcome) { city.pending.get_or_insert(event.station, []).push(position) }
        city.begin_stretch(event, is_wanted)

        if outcome == :quick_return
            and event.change is :undocked(taken)
            and not is_flat(taken.charge, low_charge) {
          dock = Dock { station: event.station, id: taken.dock }
          if is_wanted(taken.bike, dock, event.at) {
            is_spared = log.spares(taken.bike, event.at)
            city.marks.push(mark_of(event.at, taken.bike, dock, :quick_return, is_spared))
          }
        }
      }
      :stray(_, outcome) => if outcome.is_by_rider { city.coverage.departures += 1 }
      :arrival(_) => {}
    }

    if disputed.get(position) is some(stations) {
      for station in stations { city.stretches.swap_remove(station) }
    }
  }

  for station in city.pending.keys() { city.finish(station, is_wanted) }
  dropped = city.dropped.difference(openings.unbroken(entries, disputed))
  Summary { marks: city.marks, coverage: city.coverage, dropped }
}

fn is_riders(outcome: Outcome?) -> Bool { outcome is some(known) and known.is_by_rider }

// Applies the next entry to its station's stretch, which is dropped if something was missed.
fn City.advance(edit self, entry: Entry) {
  proved require @entries.get(@done) == entry
  claim @done == old @done + 1

  if entry is :event(event, outcome)
      and edit @stretches.get(event.station) is some(stretch)
      and not follow(edit stretch, event, outcome, @low_charge, @entries, @done) {
    @stretches.swap_remove(event.station)
  }

  @done += 1
}

fn follow(
  edit stretch: Stretch,
  event: Event,
  outcome: Outcome?,
  low_charge: Charge,
  entries: ProofOnly<List<Entry>>,
  position: Position,
) -> Bool {
  proved require entries.get(position) == :event(event, outcome)
  proved require is_faithful(stretch, event.station, entries, position, low_charge)
  claim if result {
    is_faithful(stretch, event.station, entries, position + 1, low_charge)
  }

  stretch.follow(event, is_riders(outcome), low_charge)
}

// A snapshot ends one stretch and begins the next.
fn City.begin_stretch(edit self, event: Event, is_wanted: fn(BikeId, Dock, Moment) -> Bool) {
  proved require @entries.get(@done - 1) is some(:event(latest, _)) and latest == event

  next = Stretch.begin(event) else return
  @finish(event.station, is_wanted)
  @stretches[event.station] = next
}

// Reports a station's refusals since its last snapshot, or drops them if something was missed.
fn City.finish(edit self, station: StationId, is_wanted: fn(BikeId, Dock, Moment) -> Bool) {
  pending = @pending.swap_remove(station) else []
  stretch = @stretches.swap_remove(station) else return @dropped.extend(pending)
  @coverage.reconstructed += stretch.choices.size

  var unwanted = Set<(Str, Str)>()
  for choice in reverse stretch.choices {
    for parked in choice.passed_over {
      slot = (parked.bike[..], parked.dock[..])
      if unwanted.has(slot) { continue }

      dock = Dock { station, id: parked.dock }
      if not is_wanted(parked.bike, dock, choice.at) {
        unwanted.add(slot)
        continue
      }

      trouble = Trouble.passed_over(among: choice.passed_over.size + 1)
      is_spared = @log.spares(parked.bike, choice.at)
      @marks.push(mark_of(choice.at, parked.bike, dock, trouble, is_spared))
    }
  }
}
