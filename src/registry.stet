// The rights registry, which knows the works and their owners. It's public, so it takes no token.
import error
import json { Json }
import tasks
import unicode
import web
import ./licenses { WorkId }
import ./servers
import ./shares { Ownership, Stake }
import ./titles { Listing }
import ./works { Catalog, Kind, Work }

pub type Registry { api: web.Client }

pub fn at(url: Url) -> Registry {
  Registry { api: servers.with_retries(web.Client { site: web.site(url) }) }
}

data SearchPage is Json { works: List<Listing>, next: Text? }

// Reads every page, since a second work with the title may be on the last one.
pub fn Registry.search(self, title: Str) -> List<Listing> {
  claim if succeeds { servers.get never failed }
  claim if succeeds {
    last servers.all_pages<Listing> returned all
      and every listing: Listing { result.has(listing) == all.has(listing) }
  }

  found = servers.all_pages("/works?title={unicode.nfc(title)}", address => {
    claim if succeeds {
      last servers.get<SearchPage> returned sent and result == (sent.works, sent.next)
    }

    page = servers.get<SearchPage>(@api, address)
    (page.works, page.next)
  })

  var seen = Set<Listing>()
  seen.extend(found)
  seen.keys()
}

// `contains` has no default, so that a record which omits it isn't taken to contain nothing.
data WorkRecord is Json {
  id: WorkId,
  title: Text,
  other_titles: List<Text> = [],
  kind: Kind,
  contains: List<WorkId>,
  shares: List<Stake>,
}

type Lookup = found(Work) | missing | unreadable(Text)

// Whether the work is just as the record describes it.
spec fn WorkRecord.describes(self, work: Work) -> Bool {
  work.title == @title
    and work.other_titles == @other_titles
    and work.kind == @kind
    and work.sources == @contains
    and work.ownership.holds_just(@shares)
}

// The client won't send a path that a server could take for another, as with the id `..` or `%2e`.
fn is_unsendable(failure: error.Error) -> Bool {
  failure.cause is :invalid and failure.source is :app
}

// A bad record holds up only the songs that need it. A server that fails stops the whole check.
fn Registry.look_up(self, id: WorkId) -> Lookup {
  claim if succeeds {
    every servers.get failed e {
      e.cause is :missing or (is_unsendable(e) and result is :unreadable(_))
    }
  }

  // Only the registry can say that it lacks a work.
  claim if succeeds {
    (result is :missing) == any servers.get failed e { e.cause is :missing }
  }

  claim if succeeds and result is :found(work) {
    any json.decode_strict<WorkRecord> returned record {
      record.id == id and record.describes(work)
    }
  }

  // A record that can be read is only set aside for being another work's, or for its shares.
  claim if succeeds {
    every json.decode_strict<WorkRecord> returned record {
      (result is :found(_)) == (record.id == id and Ownership.of returned some(_))
    }
  }

  body = servers.get<json.RawJson>(@api, "/works/{Str(id)}") catch e {
    if e.cause is :missing { return :missing }
    if is_unsendable(e) { return :unreadable("its id can't be put in an address") }
    fail e
  }

  record = json.decode_strict<WorkRecord>(body.text(), ignores_unknown_names: true) catch e {
    return :unreadable("{e}")
  }

  if record.id != id { return :unreadable("the registry answered with {record.id}") }
  ownership = Ownership.of(record.shares)
    else return :unreadable("its shares are too large or too fine to add exactly")
  :found(Work {
    title: record.title,
    other_titles: record.other_titles,
    kind: record.kind,
    sources: record.contains,
    ownership,
  })
}

// Fetches these works and all that they're made from, each once.
pub fn Registry.catalog(self, songs: [WorkId]) -> Catalog {
  claim if succeeds { Registry.look_up never failed }

  var catalog = Catalog {}, seen = Set.of(songs)
  var wanted = seen.keys()
  while not wanted.is_empty() {
    lookups = tasks.map(wanted, max_tasks: servers.calls_at_once, id => @look_up(id))
    var sources = List<WorkId>()
    for at, id in wanted {
      match lookups[at] {
        :found(work) => {
          for source in work.sources {
            if seen.add(source) { sources.push(source) }
          }

          catalog.works[id] = work
        }
        :unreadable(reason) => catalog.unreadable[id] = reason
        :missing => {}
      }
    }

    wanted = sources
  }

  catalog
}
