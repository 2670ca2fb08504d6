// Reconstructs which bikes a rider could choose from at one station.
//
// A stretch is a run of a station's events that begins with a snapshot, skips no number and never
// contradicts itself. Only inside one is it known what stood in the docks.
import ./records { BikeId, Change, Charge, Event, Parked, Slot, is_flat }

// A rider's departure, with the other bikes that would have suited them as well.
pub data Choice { at: Moment, passed_over: List<Parked> }

pub type Stretch {
  pub readonly seq: Int,
  pub readonly bikes: List<Parked>,
  pub readonly choices: List<Choice> = [],
}
  claim every choice in @choices {
    every parked in choice.passed_over { not parked.locked }
  }
  claim is_one_record_each(@bikes)

spec fn is_one_record_each(bikes: [Parked]) -> Bool {
  every first in bikes {
    every second in bikes { first.bike != second.bike or first == second }
  }
}

// Returns none unless the event is a snapshot that names each bike and each dock only once.
pub fn Stretch.begin(event: Event) -> Stretch? {
  claim if result is some(stretch) {
    event.change is :snapshot(snapshot)
      and stretch.bikes == snapshot.bikes.list
      and stretch.seq == event.seq
      and stretch.choices.is_empty()
  }

  :snapshot(snapshot) = event.change else return none
  bikes = snapshot.bikes.list
  if Set.of(bikes.map(parked => parked.bike[..])).size < bikes.size { return none }
  if Set.of(bikes.map(parked => parked.dock[..])).size < bikes.size { return none }
  Stretch { seq: event.seq, bikes }
}

// Applies the station's next event. It returns false if something must have been missed, and then
// the caller has to drop the stretch with its choices, since any of them may be wrong. A snapshot
// is a stretch's last event, and the caller has to begin the next one from it.
pub fn Stretch.follow(edit self, event: Event, is_by_rider: Bool, low_charge: Charge) -> Bool {
  claim result == (event.seq == old @seq + 1 and is_possible(event.change, old @bikes))
  claim if result { @seq == event.seq }

  // A choice is recorded just when a rider takes a bike that anyone could have taken, and it names
  // just the other such bikes of its kind that aren't flat.
  claim if result
      and is_by_rider
      and event.change is :undocked(taken)
      and (old @bikes).first_where(it => it.bike == taken.bike and not it.locked) is some(chosen) {
    @choices
      == old @choices + [
        Choice {
          at: event.at,
          passed_over: (old @bikes).filter(
            parked => parked.bike != taken.bike
              and not parked.locked
              and parked.kind == chosen.kind
              and not (parked.charge is some(charge) and charge < low_charge)
          ),
        },
      ]
  } else {
    @choices == old @choices
  }

  // A bike only becomes available by being docked or unlocked.
  claim every parked in @bikes {
    parked.locked
      or (old @bikes).has(parked)
      or event.change == :docked(parked)
      or (event.change is :unlocked(slot) and slot.bike == parked.bike)
  }

  // A bike that has left is gone, and one that's been locked can't be passed over.
  claim if result and event.change is :undocked(taken) {
    every parked in @bikes { parked.bike != taken.bike }
  }

  claim if result and event.change is :locked(slot) {
    every parked in @bikes { parked.bike != slot.bike or parked.locked }
  }

  if @seq.checked_add(1) != event.seq or not is_possible(event.change, @bikes) { return false }
  @seq = event.seq

  match event.change {
    :snapshot(_) => @bikes.clear()  // Their kinds and charges are out of date.
    :docked(parked) => @bikes.push(parked)
    :locked(slot) => @bikes = with_lock(@bikes, slot, true)
    :unlocked(slot) => @bikes = with_lock(@bikes, slot, false)
    :undocked(taken) => {
      // Someone who collects a reserved bike didn't choose among the ones that are here now.
      if is_by_rider
          and @bikes.first_where(it => it.bike == taken.bike and not it.locked) is some(chosen) {
        passed_over = @bikes.filter(parked => is_passed_over(parked, chosen, low_charge))
        @choices.push(Choice { at: event.at, passed_over })
      }

      @bikes.retain(parked => parked.bike != taken.bike)
    }
  }

  true
}

fn is_passed_over(parked: Parked, chosen: Parked, low_charge: Charge) -> Bool {
  parked.bike != chosen.bike
    and not parked.locked
    and parked.kind == chosen.kind
    and not is_flat(parked.charge, low_charge)
}

// Kinds and charges may change at any time, so they contradict nothing.
fn is_possible(change: Change, bikes: [Parked]) -> Bool {
  match change {
    :snapshot(snapshot) => in_dock_order(snapshot.bikes.list) == in_dock_order(bikes)
    :docked(new) => not bikes.any(parked => parked.bike == new.bike or parked.dock == new.dock)
    :undocked(gone) => bikes.any(parked => parked.bike == gone.bike and parked.dock == gone.dock)
    :locked(slot) =>
      bikes.any(it => it.bike == slot.bike and it.dock == slot.dock and not it.locked)
    :unlocked(slot) => bikes.any(it => it.bike == slot.bike and it.dock == slot.dock and it.locked)
  }
}

fn in_dock_order(bikes: [Parked]) -> List<(Str, Str, Bool)> {
  bikes.map(parked => (parked.dock[..], parked.bike[..], parked.locked)).sorted()
}

fn with_lock(bikes: [Parked], slot: Slot, locked: Bool) -> List<Parked> {
  bikes.map(parked => if parked.bike == slot.bike { Parked { ..parked, locked } } else { parked })
}
