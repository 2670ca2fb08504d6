// Reads from the operator's feed and the workshop's server. Both send lists a page at a time.
import error
import json { Json }
import settings
import web
import ./records { Event, Repair, Trip }

pub type Feed { api: web.Client }
pub type Workshop { api: web.Client }

pub fn Feed.from_settings() -> Feed {
  url = settings.url("FEED_URL") else fail error.other("FEED_URL isn't set")
  auth = if settings.has("FEED_TOKEN") { web.bearer_from_env("FEED_TOKEN", url) } else { none }
  Feed { api: client(url, auth) }
}

pub fn Workshop.from_settings() -> Workshop {
  url = settings.url("WORKSHOP_URL") else fail error.other("WORKSHOP_URL isn't set")
  auth = if settings.has("WORKSHOP_TOKEN") {
    web.bearer_from_env("WORKSHOP_TOKEN", url)
  } else {
    none
  }

  Workshop { api: client(url, auth) }
}

// Every call only reads, so one that fails can be made again.
fn client(url: Url, take auth: web.Auth?) -> web.Client {
  retry = web.Retry { max_attempts: 4, statuses: [429, 500, 502, 503, 504] }
  web.Client { site: web.site(url), auth, timeout: 30s, retry }
}

pub fn Feed.events(self, from: Moment, to: Moment) -> List<Event> {
  claim if succeeds { web.Client.get_json never failed }

  read_pages<Event>(@api, "/dock-events?from={from}&to={to}")
}

pub fn Feed.trips(self, from: Moment, to: Moment) -> List<Trip> {
  claim if succeeds { web.Client.get_json never failed }

  read_pages<Trip>(@api, "/trips?from={from}&to={to}")
}

// There's no upper limit, so that a repair that's finished during the run still counts.
pub fn Workshop.repairs(self, from: Moment) -> List<Repair> {
  claim if succeeds { web.Client.get_json never failed }

  read_pages<Repair>(@api, "/repairs?from={from}")
}

// `items` has no default, so that some other JSON can't pass for an empty list.
data Page<T> { items: List<T>, next: Text? }
Page<T: Json> is Json

// Returns the whole list or fails.
fn read_pages<T: Json + Owned>(api: web.Client, path: Url) -> List<T> {
  claim if succeeds { web.Client.get_json never failed }

  var page = api.get_json<Page<T>>(path)
  var items = List<T>(), cursors = Set<Text>()
  loop {
    items.append(replace(edit page.items, []))
    cursor = page.next else ""
    if cursor.is_empty() { return items }
    if cursors.has(cursor) { fail error.other("its pages go around in a circle") }
    cursors.add(cursor)
    page = api.get_json<Page<T>>("{path}&cursor={cursor}")
  }
}
