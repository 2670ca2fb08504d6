// Reads from the operator's feed and the workshop's server. Both send lists a page at a time.
import error
import json { Json }
import settings
import web
import ./records { Event, Repair, Trip }

// A list is given up once this many pages in a row hold the same items, or none.
const max_stuck_pages = 100

pub type Feed { api: web.Client }
pub type Workshop { api: web.Client }

pub fn Feed.from_settings() -> Feed {
  url = settings.url("FEED_URL") else fail error.other("FEED_URL isn't set")
  auth = if settings.has("FEED_TOKEN") { web.bearer_from_env("FEED_TOKEN", url) } else { none }
  Feed { api: client(url, auth) }
}

pub fn Workshop.from_settings() -> Workshop {
  url = settings.url("WORKSHOP_URL") else fail error.other("WORKSHOP_URL isn't set")
  auth = if settings.has("WORKSHOP_TOKEN") {
    web.bearer_from_env("WORKSHOP_TOKEN", url)
  } else {
    none
  }

  Workshop { api: client(url, auth) }
}

// Every call only reads, so one that fails can be made again. The calls are made one at a time, so
// their retries can't swamp a server, and need no budget.
fn client(url: Url, take auth: web.Auth?) -> web.Client {
  retry = web.Retry { max_attempts: 4, statuses: [429, 500, 502, 503, 504], budget: false }
  web.Client { site: web.site(url), auth, timeout: 30s, retry }
}

pub fn Feed.events(self, from: Moment, to: Moment) -> List<Event> {
  claim if succeeds { web.Client.get_json never failed }

  read_pages<Event>(@api, "/dock-events?from={from}&to={to}")
}

pub fn Feed.trips(self, from: Moment, to: Moment) -> List<Trip> {
  claim if succeeds { web.Client.get_json never failed }

  read_pages<Trip>(@api, "/trips?from={from}&to={to}")
}

// There's no upper limit, so that a repair that's finished during the run still counts.
pub fn Workshop.repairs(self, from: Moment) -> List<Repair> {
  claim if succeeds { web.Client.get_json never failed }

  read_pages<Repair>(@api, "/repairs?from={from}")
}

// `items` has no default, so that some other JSON can't pass for an empty list.
data Page<T> { items: List<T>, next: Text? }
Page<T: Json> is Json

// Returns the whole list or fails.
fn read_pages<T: Json + Key + Copy + Owned>(api: web.Client, path: Url) -> List<T> {
  claim if succeeds { web.Client.get_json never failed }

  var page = api.get_json<Page<T>>(path)
  var items = List<T>(), cursors = Set<Text>(), progress = Progress {}
  loop {
    progress.follow(page.items, items)
    items.append(replace(edit page.items, []))
    cursor = page.next else ""
    if cursor.is_empty() { return items }
    if cursors.has(cursor) { fail error.other("its pages go around in a circle") }
    if progress.stuck_pages() >= max_stuck_pages {
      fail error.other("{max_stuck_pages} pages in a row hold the same items, or none")
    }

    cursors.add(cursor)
    page = api.get_json<Page<T>>("{path}&cursor={cursor}")
  }
}

// The latest page of a list that had other items than the one before, and what has come since.
type Progress { page_size: Size = 0, pages_since: Int = 0, was_repeated: Bool = false }

// `earlier` has the items of all the pages before this one.
fn Progress.follow<T: Key + Copy>(edit self, page: [T], earlier: [T]) {
  if page.is_empty() {
    @pages_since += 1
  } else if have_same_items(page, earlier.last_items(@page_size)) {
    self = Progress { page_size: page.size, pages_since: @pages_since + 1, was_repeated: true }
  } else {
    self = Progress { page_size: page.size }
  }
}

// A page that's only followed by empty ones isn't counted with them.
fn Progress.stuck_pages(self) -> Int {
  @pages_since + if @was_repeated { 1 } else { 0 }
}

// Order and repeats make no difference. The first item nearly always settles it, with no copies.
fn have_same_items<T: Key + Copy>(page: [T], other: [T]) -> Bool {
  if page.first() is some(first) and not other.has(first) { return false }
  Set.of(page) == Set.of(other)
}
