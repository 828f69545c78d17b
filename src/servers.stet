// How both servers are called. Every call only reads, so one that fails is safe to make again.
import error
import web

pub const calls_at_once = 8

pub fn with_retries(take api: web.Client) -> web.Client {
  web.Client { ..api, retry: web.Retry { statuses: [429, 500, 502, 503, 504] } }
}

// Collects a list that comes in pages. `fetch` is given the address of one, and returns its items
// and the cursor of the next.
pub fn all_pages<T: Owned, E>(first: Url, fetch: fn(Url) -> (List<T>, Text?) fails E) -> List<T> {
  var items = List<T>(), seen = Set<Text>(), address = first
  loop {
    (page, next) = fetch(address)
    items.append(page)
    cursor = next else return items
    if not seen.add(cursor) { fail error.new(502, "its pages go around in a circle") }
    address = first.add_query_param("after", cursor)
  }
}
