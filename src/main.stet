// unridden [--days N] [--threshold POINTS] [--quick-return TIME] [--low-charge N] [--json]
//
// Lists the shared bikes that riders keep passing over or returning at once, the docks that seem to
// be at fault, and the flat batteries. FEED_URL and WORKSHOP_URL say where the two servers are.
import cli
import io
import json
import ./blame
import ./layout
import ./records { Charge, Repair }
import ./report { Report, Tuning, Window }
import ./servers { Feed, Workshop }

// Lists the bikes that nobody will ride, the docks that seem to be at fault, and the batteries to
// swap. Set FEED_URL and WORKSHOP_URL, and FEED_TOKEN and WORKSHOP_TOKEN if the servers need them.
data Options is cli.Cli {
  days: Days = 7,                 // how many days to look back
  threshold: Points = 12,         // the points at which a bike or a dock is listed
  quick_return: QuickLimit = 3m,  // the longest trip back to its own station that's a quick return
  low_charge: Charge = 20,        // the charge, in percent, below which a bike is flat
  json: Bool,                     // print the lists as JSON
}

type Days = Int where 1 <= it <= 36_500
type Points = Int where 1 <= it <= 1_000_000
type QuickLimit = Duration where it >= 0s, "can't be negative"

type Failure = bad_setting(LogLine) | not_read(LogLine) | not_written(LogLine)

// Nothing is printed until all three lists have been read in full.
claim before io.write_stdout(_) inside run {
  Feed.events returned _ and Feed.trips returned _ and Workshop.repairs returned _
}

fn read_report(options: Options) -> Report {
  // Each server is asked about the whole of the window.
  claim before report.make(asked, _, _, _, _) {
    last Feed.events(from: asked.from, to: asked.to) returned _
      and last Feed.trips(from: asked.from, to: asked.to) returned _
      and last Workshop.repairs(from: asked.from) returned _
  }

  claim before report.make(_, events, trips, repairs, _) {
    last Feed.events returned all_events
      and all_events == events
      and last Feed.trips returned all_trips
      and all_trips == trips
      and last Workshop.repairs returned all_repairs
      and all_repairs == repairs
  }

  (feed, workshop) = (Feed.from_settings(), Workshop.from_settings()) catch e {
    fail Failure.bad_setting("{e}")
  }

  now = Clock.now().round_down(1s)
  window = Window { from: now - 24h * options.days, to: now }
  events = feed.events(window.from, window.to) catch e {
    fail Failure.not_read("can't read the dock events: {e}")
  }

  trips = feed.trips(window.from, window.to) catch e {
    fail Failure.not_read("can't read the trips: {e}")
  }

  repairs = workshop.repairs(window.from) catch e {
    fail Failure.not_read("can't read the repairs: {e}")
  }

  warn_of_future_repairs(repairs, Clock.now())

  tuning = Tuning {
    quick_limit: options.quick_return,
    threshold: options.threshold * blame.point,
    low_charge: options.low_charge,
  }

  report.make(window, events, trips, repairs, tuning)
}

// Such a repair is believed, so a mistyped year would otherwise hide a broken bike with no sign.
fn warn_of_future_repairs(repairs: [Repair], now: Moment) {
  for repair in repairs {
    if repair.completed_at is some(completed) and completed > now {
      Log.line("unridden: {repair.bike} can't be listed, since its repair is dated {completed}")
    }
  }
}

fn run(options: Options) {
  lists = read_report(options)
  output = if options.json { json.pretty(json.encode(lists)) + "\n" } else { layout.text(lists) }
  io.write_stdout(output) catch e { fail Failure.not_written("the lists are incomplete: {e}") }
}

fn main() -> u8 {
  options = cli.read<Options>("unridden") catch e { return cli.report(e) }
  run(options) catch failure {
    return match failure {
      :not_read(message) => io.report(1, "unridden: {message}")
      :bad_setting(message) => io.report(2, "unridden: {message}")
      :not_written(message) => io.report(3, "unridden: {message}")
    }
  }

  0
}
