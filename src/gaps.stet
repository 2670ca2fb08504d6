// Finds where stations skipped numbers or fell silent, and how many of the lost events nothing
// accounts for.
import ./records { BikeId, Event, StationId, Stop }
import ./timeline { Entry, Position }

// Stands for a count that can't be known.
pub const any_number = 1_000_000

// It takes two events for a bike to leave a station and come back, or to come and go.
pub const round_trip = 2

// A station's pace of snapshots only explains lost events once it has been seen this many times.
const waits_to_know_pace = 12
const shortest_snapshot_period = 1h

// `from` and `to` are the station's events on either side. A silence lasts to the entries' end.
data Gap { from: Position, to: Position, unexplained: Int }

// `long` has the gaps in which a bike could have come and gone. Each list is in order by both ends.
pub type Gaps {
  by_station: Map<StationId, List<Gap>>,
  long: List<Gap>,
  interrupted: Set<StationId>,
}

// How many of a station's events between two entries may have been anything at all.
pub fn Gaps.unexplained(self, station: StationId, from: Position, to: Position) -> Int {
  gaps = @by_station.get(station) else return 0
  overlapping(gaps, from, to).sum(gap => gap.unexplained)
}

// Whether a bike could have come to some station and left again, unseen, between two entries.
pub fn Gaps.may_hide_visit(self, from: Position, to: Position) -> Bool {
  not overlapping(@long, from, to).is_empty()
}

// How many stations have gaps in which any of their bikes could have been ridden.
pub fn Gaps.interrupted_stations(self) -> Int { @interrupted.size }

fn overlapping(gaps: [Gap], from: Position, to: Position) -> [Gap] {
  begun = gaps[..gaps.partition_point(gap => gap.from < to)]
  begun[begun.partition_point(gap => gap.to <= from)..]
}

// The entries are all that the feed has up to `now`.
pub fn find(entries: [Entry], now: Moment) -> Gaps {
  logs = read_logs(entries)
  periods = logs.filter_map((_, log) => log.period()).sorted()
  usual_period = periods.get(periods.size / 2)

  var by_station = Map<StationId, List<Gap>>(), long = List<Gap>(), interrupted = Set<StationId>()
  for station, log in logs {
    var since_snapshot = Map<Moment?, Int>()
    for skip in log.skips {
      unexplained = skip.lost - log.snapshots_due(skip.length)
      if unexplained <= 0 { continue }

      gap = Gap { from: skip.from, to: skip.to, unexplained }
      by_station.get_or_insert(station, []).push(gap)

      // A bike could come in one gap and go in the next, if no snapshot is between them.
      since_snapshot.get_or_insert(skip.last_snapshot, 0) += unexplained
      is_long = since_snapshot[skip.last_snapshot] >= round_trip

      // Until the next snapshot, one lost event is enough for any bike to have left.
      if is_long or skip.last_snapshot == log.last_snapshot { interrupted.add(station) }
      if is_long { long.push(gap) }
    }

    // A silence is kept out of `long`. A large city always has a silent station, which would put
    // every absent bike in doubt.
    if log.silence(now, entries.size, usual_period) is some(gap) {
      by_station.get_or_insert(station, []).push(gap)
      interrupted.add(station)
    }
  }

  // A gap that's inside another is widened to its start, so that the starts are in order too.
  long.sort_by(gap => gap.to)
  for index in reverse 1..long.size {
    long[index - 1].from = min(long[index - 1].from, long[index].from)
  }

  Gaps { by_station, long, interrupted }
}

// Numbers that are missing between two of a station's events. `lost` leaves out the dockings and
// undockings that trips account for, and `last_snapshot` is the station's last before the skip.
data Skip { from: Position, to: Position, lost: Int, length: Duration, last_snapshot: Moment? }

type StationLog {
  // These three are from the station's latest event.
  position: Position,
  seq: Int,
  at: Moment,

  // What trips say has happened since that event.
  departures: Int = 0,
  arrivals: List<BikeId> = [],

  last_snapshot: Moment? = none,
  waits: List<Duration> = [],  // The times between two snapshots with nothing lost between them.
  skips: List<Skip> = [],
}

fn read_logs(entries: [Entry]) -> Map<StationId, StationLog> {
  var logs = Map<StationId, StationLog>()
  for position, entry in entries {
    match entry {
      :event(event, _) => if edit logs.get(event.station) is some(log) {
        log.follow(event, position)
      } else {
        last_snapshot = if event.change is :snapshot(_) { some(event.at) } else { none }
        logs[event.station] = StationLog { position, seq: event.seq, at: event.at, last_snapshot }
      }
      :stray(trip, _) => if edit logs.get(trip.start.station) is some(log) {
        if log.can_explain(trip.start) { log.departures += 1 }
      }
      :arrival(arrival) => if edit logs.get(arrival.stop.station) is some(log) {
        if log.can_explain(arrival.stop) { log.arrivals.push(arrival.bike) }
      }
    }
  }

  logs
}

// A move at the same moment as the latest event may have come before it, so it explains nothing.
fn StationLog.can_explain(self, stop: Stop) -> Bool { stop.at > @at }

fn StationLog.follow(edit self, event: Event, position: Position) {
  if @seq.checked_add(1) != event.seq {
    // A trip may end a moment before its dock reports the bike.
    if event.change is :docked(parked) and @arrivals.find(parked.bike) is some(index) {
      @arrivals.remove(index)
    }

    lost = skipped_between(@seq, event.seq) - @departures - @arrivals.size
    length = event.at - @at
    @skips.push(Skip { from: @position, to: position, lost, length, last_snapshot: @last_snapshot })
  }

  if event.change is :snapshot(_) {
    // A lost event may have been a snapshot, and would make the pace look slower than it is.
    if @last_snapshot is some(previous) and not @has_skipped_since(previous) {
      @waits.push(event.at - previous)
    }

    @last_snapshot = event.at
  }

  @position = position
  @seq = event.seq
  @at = event.at
  @departures = 0
  @arrivals.clear()
}

// Whether a number has been skipped since the first snapshot with the latest one's time. Each skip
// notes the time of the snapshot before it, so it's enough to look at the last.
fn StationLog.has_skipped_since(self, latest_snapshot: Moment) -> Bool {
  @skips.last()?.last_snapshot == latest_snapshot
}

// If a number is repeated or reset, there's no telling how many were lost.
fn skipped_between(earlier: Int, later: Int) -> Int {
  claim if earlier < later and later - earlier <= any_number {
    result == later - earlier - 1
  } else {
    result == any_number
  }

  step = later.checked_sub(earlier) else return any_number
  if 1 <= step <= any_number { step - 1 } else { any_number }
}

// A station that has missed two snapshots is in a gap that no later number has shown yet, so any
// number of events may be lost in it. Trips can't account for them, since staff move bikes without
// trips.
fn StationLog.silence(self, now: Moment, end: Position, usual_period: Duration?) -> Gap? {
  period = try (@period() else usual_period)
  length = now - @at
  if length <= period * 2 { return none }
  Gap { from: @position, to: end, unexplained: any_number - @snapshots_due(length) }
}

// The slowest pace of snapshots that the station has kept.
fn StationLog.period(self) -> Duration? { max(try @waits.max(), shortest_snapshot_period) }

// The fewest snapshots that the station would have sent between two events that are this far apart.
fn StationLog.snapshots_due(self, length: Duration) -> Int {
  if @waits.size < waits_to_know_pace { return 0 }
  period = @period() else panic("there are several waits")
  max(length.micros().ceil_div(period.micros()) - 1, 0)
}
