// These tests run the real main against a fake feed and a fake workshop. Each begins on 2027-03-01
// at 09:00 UTC.
import random
import time
import server/scenarios {
  Behavior, FakeResponse, PeerRequest, Peers, checkpoint, peer_address, run_command, set_peer,
  set_peer_behavior,
}
import ./records { Change, Event, Parked, Repair, Trip }
import ./samples { docked, event, minute, snapshot, trip, undocked }
import ./stories { Story, a_and_b, week }

with scenarios

// ## The fake servers

shared type Servers {
  events: List<Event>,
  trips: List<Trip>,
  repairs: List<Repair> = [],
  scripts: Map<Text, List<List<Text>>> = Map(),  // A list's pages, if a test has chosen them.
  busy_answers: List<Int> = [],                  // The statuses that come before each page.
  tries: Int = 0,
  first_answer: FakeResponse? = none,
}

Servers is Peers {
  fn respond(edit self, request: PeerRequest) -> FakeResponse {
    expect request.header("authorization") == "Bearer {request.peer}-token"
    if @first_answer.take() is some(answer) { return answer }
    if @busy_answers.get(@tries) is some(status) {
      @tries += 1
      return FakeResponse { status }
    }

    @tries = 0
    from = time.parse(request.query["from"]) else return FakeResponse { status: 400 }
    to = request.query.get("to").map(text => time.parse(text) else panic("that isn't a time"))
    asked = Window { from, to: to else from + 24h * 9_000 }
    match request.route {
      ["GET", list] if @scripts.has(list) => scripted_page(request, @scripts[list])
      ["GET", "dock-events"] if request.peer == "feed" =>
        page(request, @events.filter(it => asked.has(it.at)).map(it => json.encode(it)))
      ["GET", "trips"] if request.peer == "feed" =>
        page(request, @trips.filter(it => asked.has(it.start.at)).map(it => json.encode(it)))
      ["GET", "repairs"] if request.peer == "workshop" => {
        repairs = @repairs.filter(it => asked.has(it.completed_at else from))
        page(request, repairs.map(it => json.encode(it)))
      }
      else => FakeResponse { status: 404 }
    }
  }
}

// The cursor has characters that have to be escaped in a URL.
fn page(request: PeerRequest, items: [Text]) -> FakeResponse {
  cursor = request.query.get("cursor") else "a&b=+0"
  start = cursor.trim_prefix("a&b=+").to_int() else return FakeResponse { status: 400 }
  end = min(start + 10, items.size)
  next = if end < items.size { json.quote("a&b=+{end}") } else { "null" }
  page_of(items[start..end], next)
}

// Each page but the last has a new cursor.
fn scripted_page(request: PeerRequest, pages: [List<Text>]) -> FakeResponse {
  index = (request.query.get("cursor") else "0").to_int() else return FakeResponse { status: 400 }
  page_of(pages[index], if index + 1 < pages.size { json.quote("{index + 1}") } else { "null" })
}

fn page_of(items: [Text], next: Str) -> FakeResponse {
  FakeResponse { body: "\{\"items\":[{items.join(",")}],\"next\":{next}}" }
}

// 2027-02-27 at 08:00, in minutes since 1970.
const morning = 30_061_920

fn Servers.add(edit self, change: Change) { @events.push(event(morning + @events.size, change)) }

fn Servers.bounce(edit self, bike: Str, dock: Str) {
  at = morning + @events.size
  @trips.push(trip("trip {at}", bike, at, at + 1))
  @add(undocked(bike, dock, "trip {at}"))
  @add(docked(bike, dock))
}

// Bike "flat" comes straight back three times. Then "first" and "second" do too, from one dock.
fn city() -> Servers {
  var servers = Servers { events: [], trips: [] }
  servers.add(snapshot(["flat", "first"]))
  for _ in 0..3 { servers.bounce("flat", "1") }
  for _ in 0..3 { servers.bounce("first", "2") }
  servers.add(undocked("first", "2"))
  servers.add(docked("second", "2"))
  for _ in 0..3 { servers.bounce("second", "2") }
  servers
}

with Peers = city()

fn with_servers(scene: fn()) {
  variables: [Str] = [
    "FEED_URL={peer_address("feed")}",
    "FEED_TOKEN=feed-token",
    "WORKSHOP_URL={peer_address("workshop")}",
    "WORKSHOP_TOKEN=workshop-token",
  ]
  scenarios.run(main, autostart: false, settings: variables, scene)
}

// The bikes to pick up, and the docks that are blamed.
fn listed(arguments: Str = "") -> (Text, Text) {
  result = run_command("--json {arguments}")
  expect result.exit_code == 0
  lists = json.decode<Report>(result.stdout)
  bikes = lists.pickups.flat_map(pickup => pickup.bikes.map(it => it.bike))
  (bikes.join(" "), lists.docks.map(it => it.dock).join(" "))
}

fn expect_refusal(message: Str) {
  result = run_command("")
  expect result.exit_code == 1 and result.stdout == "" and result.stderr.contains(message)
}

const expected_json: [u8] = embed "golden/report.json"

// ## Tests

test "the command reads every page, and tells a bad bike from a bad dock" {
  with_servers(() => { expect listed() == ("flat", "2") })
}

test "the lists are laid out for people unless JSON is asked for" {
  with_servers(() => {
    expect run_command("").stdout == """
      Evidence from 2027-02-22 09:00 to 2027-03-01 09:00. Times are in UTC.
      The rider's choice of bikes is known for 9 of 9 departures.

      BIKES TO PICK UP: 1
      Station  Dock  Bike  Points  Last seen         Why
      Quay     1     flat    15.0  2027-02-27 08:06  6 refusals, 3 quick returns since 2027-02-27 *

      DOCKS TO CHECK: 1
      Station  Dock  Points  Bikes          Why
      Quay     2       25.5  first, second  3 refusals, 6 quick returns since 2027-02-27

      * All of this happened in one dock. If the bike seems fine, try that dock.

      """
  })
}

// Staff take "flat" to Mill, where no dock reports it, and then take another bad bike away.
fn scatter_bad_bikes() {
  Peers.trips.push(trip("van", "flat", morning + 21, morning + 22, to: "Mill", by: :staff))
  Peers.add(undocked("flat", "1", "van"))
  Peers.add(docked("bent", "3"))
  for _ in 0..3 { Peers.bounce("bent", "3") }
  Peers.add(undocked("bent", "3"))
}

test "the JSON has every member, with null for a dock that isn't known" {
  scatter_bad_bikes()
  with_servers(() => { expect run_command("--json").stdout.bytes == expected_json })
}

test "what gaps take off the lists is unconfirmed, in the same form" {
  scatter_bad_bikes()
  Peers.add(snapshot(["", "second"]))
  Peers.events.push(event(morning + 60, snapshot(["", "second"])))
  for n in [0, 60] {
    Peers.events.push(event(morning + n, docked("sound {n}", "{n}"), "Mill"))
  }

  with_servers(() => {
    output = run_command("--json").stdout
    lists = json.decode<Report>(output)
    expect lists.confirmed().is_empty()
    expect lists.unconfirmed == json.decode<Report>(expected_json).confirmed()
    expect output.contains(`"dock": null`)
  })
}

test "lists that a gap has emptied say so" {
  Peers.events.push(event(morning + 60, snapshot(["flat", "second"])))
  with_servers(() => {
    expect listed() == ("", "")
    expect run_command("").stdout.contains("At 1 station, points start again after a gap")
  })
}

test "the report names a gap if one event is lost since the last snapshot, or two are lost apart" {
  Peers.events.push(event(morning + 22, docked("third", "3")))
  if each(false, true) {
    Peers.events.push(event(morning + 24, snapshot(["flat", "second", "third"])))
  }

  with_servers(() => {
    expect listed().0 == ""
    expect run_command("").stdout.contains("At 1 station, points start again after a gap")
  })
}

test "a repair takes a bike off the list, even if it's on a later page" {
  for n in 0..15 {
    Peers.repairs.push(Repair { bike: "other {n}", completed_at: minute(morning) })
  }

  Peers.repairs.push(Repair { bike: "flat", completed_at: minute(morning + 1) })
  with_servers(() => { expect listed() == ("", "2") })
}

test "a bike that the workshop finds sound gets its dock listed in its place" {
  (member, docks) = each(
    (`,"no_fault":true`, "2 1"),
    (`,"no_fault":false`, "2"),
    (`,"no_fault":null`, "2"),
    ("", "2"),
  )
  sent = `{"bike":"flat","completed_at":"2027-03-01T08:00:00Z"` + member + "}"
  Peers.scripts["repairs"] = [[sent]]
  with_servers(() => { expect listed() == ("", docks) })
}

test "a repair that's dated in the future is believed, with a warning" {
  Peers.repairs.push(Repair { bike: "flat", completed_at: minute(morning) + 24h * 365 })
  with_servers(() => {
    expect listed() == ("", "2")
    expect run_command("").stderr
      == "unridden: flat can't be listed, since its repair is dated 2028-02-27T08:00:00.000Z\n"
  })
}

test "each option changes what's listed" {
  with_servers(() => {
    expect listed("--days 2") == ("", "")
    expect listed("--days 3") == ("flat", "2")
    expect listed("--threshold 16") == ("", "")
    expect listed("--quick-return 30s") == ("", "")
  })
}

test "a server's address may have a path" {
  variables: [Str] = [
    "FEED_URL={peer_address("feed")}/v1",
    "WORKSHOP_URL={peer_address("workshop")}",
  ]
  scenarios.run(main, autostart: false, settings: variables, () => {
    set_peer("feed", :status(401))
    since = checkpoint()
    expect_refusal("401")
    expect since.outgoing_calls("GET /v1/dock-events").size == 1
  })
}

test "a bad option or a missing setting exits with 2" {
  scenarios.run(main, autostart: false, () => {
    expect run_command(each("--days 0", "--threshold 0")).exit_code == 2
    result = run_command("")
    expect result.exit_code == 2 and result.stderr == "unridden: FEED_URL isn't set\n"
  })
}

test "a token for a plain http address on another machine exits with 2, and isn't shown" {
  variables: [Str] = [
    "FEED_URL=http://feed.example",
    "FEED_TOKEN=open-sesame",
    "WORKSHOP_URL={peer_address("workshop")}",
  ]
  scenarios.run(main, autostart: false, settings: variables, () => {
    result = run_command("")
    expect result.exit_code == 2 and result.stdout == ""
    expect result.stderr.contains("FEED_TOKEN") and not result.stderr.contains("open-sesame")
  })
}

test "--low-charge has to be from 0 to 100" {
  (value, exit_code) = each(("0", 0), ("100", 0), ("101", 2), ("-1", 2), ("19.5", 2))
  with_servers(() => {
    expect run_command("--low-charge {value}").exit_code == exit_code
  })
}

test "there's no list without the repairs" {
  with_servers(() => {
    set_peer("workshop", :status(each(401, 404, 503)))
    expect_refusal("can't read the repairs")
  })
}

test "there's no list if a page can't be understood" {
  with_servers(() => {
    body = each("<html>", "\{}", `{"items":[{"id":"t"}]}`, `{"items":[`)
    set_peer_behavior("feed", Behavior { path: "/trips", body })
    expect_refusal("can't read the trips")
  })
}

// The feed's only event is a snapshot of bike b, with these members too.
fn send_bike_with(members: Str) {
  change = `{"type":"snapshot","bikes":[{"dock":"1","bike":"b",` + members + "}]}"
  sent = `{"station":"Quay","seq":1,"at":"2027-03-01T08:59:00Z","change":` + change + "}"
  Peers.scripts["dock-events"] = [[sent]]
}

test "there's no list if a kind or a charge can't be understood, though either may be null" {
  with_servers(() => {
    send_bike_with(each(`"charge":101`, `"charge":-1`, `"charge":19.5`, `"kind":""`, `"kind":7`))
    expect_refusal("can't read the dock events")

    send_bike_with(`"kind":null,"charge":null`)
    expect listed() == ("", "")
  })
}

// Both stations send a snapshot every hour for four days, and Quay also has the flat bike c.
fn hourly_snapshots() -> List<Text> {
  story = Story.hourly(a_and_b() + [Parked { dock: "3", bike: "c", charge: 19 }]).at_end_of_week()
  shift = minute(morning) + 49h - minute(week)  // The week ends as the test begins.
  story.events.map(it => json.encode(Event { ..it, at: it.at + shift }))
}

fn send_charges_as(charge: Str) {
  Peers.trips.clear()
  events = hourly_snapshots().map(it => it.replace(`"charge":19`, `"charge":` + charge))
  expect events[0].contains(`"charge":` + charge)
  Peers.scripts["dock-events"] = [events]
}

test "a charge may be written with a fraction of zero, but not with an exponent" {
  with_servers(() => {
    send_charges_as("19.0")
    result = run_command("--json")
    expect result.exit_code == 0
    expect json.decode<Report>(result.stdout).batteries.map(it => (it.bike, it.charge))
      == [("c", 19)]

    send_charges_as("1e1")
    expect_refusal("can't read the dock events")
  })
}

test "there's no list if one event's type is unknown, or one undocking's trip is empty" {
  (change, is_read) = each(
    (`{"type":"heartbeat"}`, false),
    (`{"type":"undocked","dock":"1","bike":"a","trip":""}`, false),
    (`{"type":"undocked","dock":"1","bike":"a","trip":"t"}`, true),
  )
  last = `{"station":"Quay","seq":98,"at":"2027-03-01T08:59:00Z","change":` + change + "}"
  Peers.scripts["dock-events"] = [hourly_snapshots() + [last]]
  Peers.trips.clear()
  with_servers(() => {
    if is_read { expect listed() == ("", "") } else { expect_refusal("can't read the dock events") }
  })
}

test "there's no list if a no_fault is neither true, false nor null, even on an open repair" {
  completed_at = each(`"2027-03-01T08:00:00Z"`, "null")
  no_fault = each(`"true"`, "1", "0", "[]")
  sent = `{"bike":"flat","completed_at":` + completed_at + `,"no_fault":` + no_fault + "}"
  Peers.scripts["repairs"] = [[sent]]
  with_servers(() => expect_refusal("can't read the repairs"))
}

test "a battery is to be swapped below --low-charge, which is 20 by default" {
  (charge, arguments, count) = each(
    (19, "", 1),
    (20, "", 0),
    (19, "--low-charge 19", 0),
    (20, "--low-charge 21", 1),
    (0, "--low-charge 0", 0),
  )
  send_bike_with(`"charge":` + "{charge}")
  battery = `{"station":"Quay","dock":"1","bike":"b","charge":`
    + "{charge}"
    + `,"reported":"2027-03-01T08:59:00.000Z"}`
  with_servers(() => {
    output = json.parse(run_command("--json {arguments}").stdout)
    expect output.at("batteries").tree() == json.parse("[{battery.repeat(count)}]").tree()
  })
}

test "pages that never end are refused" {
  with_servers(() => {
    set_peer_behavior("feed", Behavior { body: `{"items":[],"next":"a&b=+0"}` })
    expect_refusal("go around in a circle")
  })
}

test "a feed that only has new cursors is asked for 100 pages, and the last has to end the list" {
  items = Peers.events.first_items(each(0, 1)).map(it => json.encode(it))
  pages = each(100, 101, 150)
  Peers.scripts["dock-events"] = List.filled(pages, items)
  with_servers(() => {
    since = checkpoint()
    if pages == 100 {
      expect run_command("").exit_code == 0
    } else {
      expect_refusal("can't read the dock events")
    }

    expect since.outgoing_calls("GET /dock-events").size == 100
  })
}

// Whether the page is empty, or has the same items as the last one before it that had any.
fn adds_nothing(pages: [Set<Text>], index: Int) -> Bool {
  pages[index].is_empty() or pages[..index].last_where(it => not it.is_empty()) == pages[index]
}

// How many pages it takes until 100 in a row have held the same items, or none.
fn pages_until_stuck(pages: [Set<Text>]) -> Int? {
  is_idle = List.filled_by(pages.size, index => adds_nothing(pages, index))
  for end in 100..=pages.size {
    first = end - 100
    if is_idle[first + 1..end].all(it => it)
        and (is_idle[first] or pages[first + 1..end].has(pages[first])) {
      return end
    }
  }

  none
}

// A few runs of pages, in each of which the same items come again in any order, or none do.
fn repetitive_pages(items: [Text], edit rng: random.Rng) -> List<List<Text>> {
  var pages = List<List<Text>>()
  for _ in 0..=rng.below(3) {
    var repeated = items.filter(_ => rng.below(2) == 0)
    empty_percent = [0, 0, 50][rng.below(3)]
    for _ in 0..[1, 2, 50, 99, 100, 101][rng.below(6)] {
      rng.shuffle(edit repeated)
      pages.push(if rng.below(100) < empty_percent { [] } else { repeated })
    }
  }

  pages
}

test "each list is read to its end, unless it's stuck for 100 pages first" (seed: u64) {
  var rng = random.new(seed)
  repairs = ["a", "b"].map(bike => Repair { bike, completed_at: minute(morning) })
  (list, items) = each(
    ("dock-events", Peers.events[..2].map(it => json.encode(it))),
    ("trips", Peers.trips[..2].map(it => json.encode(it))),
    ("repairs", repairs.map(it => json.encode(it))),
  )

  pages = repetitive_pages(items, edit rng)
  expected_calls = pages_until_stuck(pages.map(it => Set.of(it))) else pages.size
  Peers.scripts[list] = pages
  with_servers(() => {
    since = checkpoint()
    if expected_calls < pages.size {
      expect_refusal("can't read the {list.replace("-", " ")}")
    } else {
      expect run_command("").exit_code == 0
    }

    expect since.outgoing_calls("GET /{list}").size == expected_calls
  })
}

test "a server that's busy is asked four times" {
  status = each(429, 500, 502, 503, 504)
  with_servers(() => {
    Peers.busy_answers = List.filled(3, status)
    expect listed() == ("flat", "2")

    Peers.busy_answers = List.filled(4, status)
    since = checkpoint()
    expect_refusal("can't read the dock events")
    expect since.outgoing_calls("GET /dock-events").size == 4
  })
}

test "a busy server is still asked four times for the last pages of a long list" {
  Peers.scripts["repairs"] = List.filled(90, [])
  Peers.busy_answers = [503, 503, 503]
  with_servers(() => { expect listed() == ("flat", "2") })
}

test "a redirect, or a request to come back in an hour, ends the run after one call" {
  (status, name, value) = each((302, "location", "/moved"), (503, "retry-after", "3600"))
  Peers.first_answer = FakeResponse { status, headers: [(name, value)] }
  Peers.scripts["moved"] = [Peers.events.map(it => json.encode(it))]
  with_servers(() => {
    since = checkpoint()
    expect_refusal("can't read the dock events")
    expect since.outgoing_calls("GET /dock-events").size == 1
    expect since.outgoing_calls("GET /moved").is_empty()
  })
}

test "whatever fails, the lists are right or there are none" {
  Peers.repairs.push(Repair { bike: "flat", completed_at: minute(morning + 1) })
  with_servers(() => {
    result = simulate(() => run_command("--json"))
    if result.exit_code == 0 {
      lists = json.decode<Report>(result.stdout)
      expect lists.pickups.is_empty() and lists.docks.size == 1
      expect lists.coverage.reconstructed == 9
    } else {
      expect result.stdout == ""
    }
  })
}

test "a bad bike is listed though its trips come again as they were while under way" {
  Peers.trips.append(Peers.trips.map(it => Trip { ..it, end: none }))
  with_servers(() => { expect listed() == ("flat", "2") })
}
