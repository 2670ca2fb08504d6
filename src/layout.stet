// Lays a report out for people to read.
import time
import unicode
import ./batteries { Battery }
import ./history { Coverage }
import ./report { Bike, Dock, Lists, Pickup, Report, Tally }

pub fn text(lists: Report) -> Text {
  var out = "Evidence from {minute(lists.from)} to {minute(lists.to)}. Times are in UTC.\n"
  out.add(coverage_line(lists.coverage))
  if lists.coverage.interrupted_stations > 0 {
    stations = lists.coverage.interrupted_stations.with_noun("station", "stations")
    out.add("At {stations}, points start again after a gap that may hide rides.\n")
  }

  out.add(pickup_section("BIKES TO PICK UP", lists.pickups))
  if not lists.away.is_empty() {
    out.add(away_section("BAD BIKES THAT AREN'T AT A STATION NOW", lists.away))
  }

  out.add(dock_section("DOCKS TO CHECK", lists.docks))
  if not lists.batteries.is_empty() { out.add(battery_section(lists.batteries)) }
  out.add(unconfirmed_sections(lists.unconfirmed))

  if needs_footnote(lists.confirmed()) or needs_footnote(lists.unconfirmed) {
    out.add("\n* All of this happened in one dock. If the bike seems fine, try that dock.\n")
  }

  out
}

fn unconfirmed_sections(lists: Lists) -> Text {
  if lists.is_empty() { return "" }

  var out = "\nRecords that the feed lacks might clear these.\n"
  if not lists.pickups.is_empty() { out.add(pickup_section("UNCONFIRMED BIKES", lists.pickups)) }
  if not lists.away.is_empty() {
    out.add(away_section("UNCONFIRMED BIKES THAT AREN'T AT A STATION NOW", lists.away))
  }

  if not lists.docks.is_empty() { out.add(dock_section("UNCONFIRMED DOCKS", lists.docks)) }
  out
}

fn pickup_section(title: Str, pickups: [Pickup]) -> Text {
  bikes = pickups.flat_map(pickup => copy pickup.bikes)
  bike_section(title, bikes, ["Station", "Dock"], it => [it.station, it.dock else "?"])
}

fn away_section(title: Str, bikes: [Bike]) -> Text {
  bike_section(title, bikes, ["Last station"], it => [it.station])
}

fn bike_section(
  title: Str,
  bikes: [Bike],
  place_heading: List<Text>,
  place_cells: fn(Bike) -> List<Text>,
) -> Text {
  has_kinds = bikes.any(it => it.kind is not none)
  rows = bikes.map(bike => {
    var cells = place_cells(bike) + [bike.bike]
    if has_kinds { cells.push(bike.kind else "-") }
    cells + bike_cells(bike)
  })

  var heading = place_heading + ["Bike"]
  if has_kinds { heading.push("Kind") }
  section(title, heading + ["Points", "Last seen", "Why"], rows)
}

fn dock_section(title: Str, docks: [Dock]) -> Text {
  section(title, ["Station", "Dock", "Points", "Bikes", "Why"], docks.map(it => {
    [it.station, it.dock, "{it.evidence.points}", it.bikes.join(", "), reason(it.evidence)]
  }))
}

fn battery_section(flat: [Battery]) -> Text {
  section("BATTERIES TO SWAP", ["Station", "Dock", "Bike", "Charge", "Reported"], flat.map(it => {
    [it.station, it.dock, it.bike, "{it.charge}%", minute(it.reported)]
  }))
}

fn needs_footnote(lists: Lists) -> Bool {
  lists.pickups.any(pickup => pickup.bikes.any(it => it.docks_tried == 1))
    or lists.away.any(it => it.docks_tried == 1)
}

// Without this, a feed that was down would look like a fleet in good health.
fn coverage_line(coverage: Coverage) -> Text {
  if coverage.departures == 0 {
    return "The feed has no departures, so nothing could be judged.\n"
  }

  "The rider's choice of bikes is known for {coverage.reconstructed.with_commas()} of "
    + "{coverage.departures.with_commas()} departures.\n"
}

// format_table also makes the servers' names safe to show on a terminal.
fn section(title: Str, heading: List<Text>, rows: List<List<Text>>) -> Text {
  if rows.is_empty() { return "\n{title}: none\n" }
  alignments =
    heading.map(name => if name is "Points" | "Charge" { unicode.Align.right } else { :left })
  "\n{title}: {rows.size}\n" + unicode.format_table([heading] + rows, alignments)
}

fn bike_cells(bike: Bike) -> List<Text> {
  footnote = if bike.docks_tried == 1 { " *" } else { "" }
  ["{bike.evidence.points}", minute(bike.last_seen), reason(bike.evidence) + footnote]
}

fn reason(tally: Tally) -> Text {
  var parts = List<Text>()
  if tally.passed_over > 0 {
    parts.push(tally.passed_over.with_noun("refusal", "refusals"))
  }

  if tally.quick_returns > 0 {
    parts.push(tally.quick_returns.with_noun("quick return", "quick returns"))
  }

  "{parts.join(", ")} since {time.date(tally.since)}"
}

// As in 2027-03-01 09:00.
fn minute(at: Moment) -> Text { "{at}".first_bytes(16).replace("T", " ") }
