// How both servers are called. Every call only reads, so one that fails is safe to make again.
import error
import json { Json }
import web

pub const calls_at_once = 8

pub fn with_retries(take api: web.Client) -> web.Client {
  web.Client { ..api, retry: web.Retry { statuses: [429, 500, 502, 503, 504] } }
}

// Only a 200 counts as an answer. Another 2xx, such as 206, may hold just a part of one.
pub fn get<T: Json + Owned>(api: web.Client, address: Url) -> T {
  claim if succeeds {
    last web.Client.request returned response and response.status == 200
  }

  // JSON that's cut short doesn't parse, so the server needn't say how long its body is.
  response = api.request(address, web.Request {
    headers: [("accept", "application/json")],
    decompress: true,
    allow_close_delimited: true,
  })

  if response.status != 200 {
    fail error.new(502, "it answered with {response.status}, and only 200 is a whole answer")
  }

  response.parse_json<T>()
}

// Collects a list that comes in pages. `fetch` is given the address of one, and returns its items
// and the cursor of the next.
pub fn all_pages<T: Owned + Equal + Copy>(
  first: Url,
  fetch: fn(Url) -> (List<T>, Text?) fails error.Error,
) -> List<T> {
  // It goes on to the last page, and keeps all that's on each of them and nothing else.
  claim if succeeds { last read_page<T> returned final and final.1 is none }
  claim if succeeds {
    every read_page<T> returned page { page.0.all(item => result.has(item)) }
  }

  claim if succeeds {
    every item in result {
      any read_page<T> returned page { page.0.has(item) }
    }
  }

  var items = List<T>(), seen = Set<Text>(), address = first
  loop {
    (page, next) = read_page(address, fetch)
    items.append(page)
    cursor = next else return items
    if not seen.add(cursor) { fail error.new(502, "its pages go around in a circle") }
    address = first.add_query_param("after", cursor)
  }
}

// A claim can name the calls of a function, but not those of a parameter.
fn read_page<T: Owned>(
  address: Url,
  fetch: fn(Url) -> (List<T>, Text?) fails error.Error,
) -> (List<T>, Text?) {
  fetch(address)
}
