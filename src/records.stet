// What the operator's feed and the workshop report, as it's written in their JSON.
import json { Json }

type Name = Text where not it.is_empty(), "can't be empty"

pub type BikeId = Name
pub type StationId = Name
pub type DockId = Name  // This only has to be unique within its station.
pub type TripId = Name
pub type Kind = Name
pub type Charge = u8 where it <= 100  // In percent.

// A bike that reports no charge is never flat.
pub fn is_flat(charge: Charge?, low_charge: Charge) -> Bool {
  charge is some(percent) and percent < low_charge
}

pub data Dock { station: StationId, id: DockId }

// A station counts `seq` up by one for each event, so a number that's skipped is a gap.
pub data Event { station: StationId, seq: Int, at: Moment, change: Change }
pub Event is Json

pub type Change =
  | snapshot(Snapshot)
  | docked(Parked)
  | undocked(Undocked)
  | locked(Slot)
  | unlocked(Slot)

pub Change is Json { tag = :member("type") }

// Every bike that's at the station.
pub data Snapshot { bikes: Lineup }

// The order of a snapshot's bikes means nothing. So they're always kept in the same one, and two
// copies are equal however they were sent.
pub type Lineup { pub readonly list: List<Parked> }

pub fn Snapshot.new(take list: List<Parked>) -> Snapshot {
  list.sort_by(
    it => (it.dock[..], it.bike[..], it.locked, it.kind else "", it.charge.map(n => Int(n)) else -1)
  )
  Snapshot { bikes: Lineup { list } }
}

pub Lineup is StandIn {
  fn stand_in(self) -> List<Parked> { @list }
  fn from_stand_in(take sent: List<Parked>) -> Lineup? { Snapshot(sent).bikes }
}

// A locked bike is reserved or out of service, so a rider who walks up can't take it.
pub data Parked {
  dock: DockId,
  bike: BikeId,
  locked: Bool = false,
  kind: Kind? = none,
  charge: Charge? = none,
}

// There's no trip if staff took the bike without recording one.
pub data Undocked { dock: DockId, bike: BikeId, trip: TripId?, charge: Charge? = none }

pub data Slot { dock: DockId, bike: BikeId }

pub type Mover = rider | staff
pub data Stop { station: StationId, at: Moment }

// A trip that's under way has no end.
pub data Trip { id: TripId, bike: BikeId, by: Mover, start: Stop, end: Stop? }
pub Trip is Json

// A hop is a trip of no length, which a feed that rounds its times can send.
pub fn Trip.is_hop(self) -> Bool { @end?.at == @start.at }

// A repair that's still open has no `completed_at`. `no_fault` says that the bike was found sound.
pub data Repair { bike: BikeId, completed_at: Moment?, no_fault: Bool = false }

// A `no_fault` that's missing, null or false makes the same record.
pub data SentRepair { bike: BikeId, completed_at: Moment?, no_fault: Bool? }
pub SentRepair is Json

pub Repair is StandIn {
  fn stand_in(self) -> SentRepair {
    SentRepair { bike: @bike, completed_at: @completed_at, no_fault: @no_fault }
  }

  fn from_stand_in(take sent: SentRepair) -> Repair? {
    Repair { bike: sent.bike, completed_at: sent.completed_at, no_fault: sent.no_fault == true }
  }
}
