// song-rights LIST --date DATE --countries CODES
//
// Says which songs of a planned list can be streamed, kept online or offered in each country.
// REGISTRY_URL and LICENSES_URL say where the two servers are, and LICENSES_TOKEN is the agency's.
import cli
import error
import io
import settings
import tasks
import time
import ./agency { Agency }
import ./clearance { Records }
import ./licenses { Need }
import ./plan { Draft }
import ./registry { Registry }
import ./report
import ./servers
import ./song_list { Song }
import ./titles { Match }
import ./works { Catalog }

// Every call to a server goes through the function that refuses a partial answer.
claim never uses network except [servers.get]

// Checks a song list against the rights registry and the agency's licenses. LIST is a CSV file with
// a title column, and optionally a work_id column. Set REGISTRY_URL, LICENSES_URL and
// LICENSES_TOKEN first.
data Options {
  list: cli.File,
  date: time.Date,  // the day of the show, as in 2027-02-14
  countries: Text,  // where the audience is, as in KR,JP,US
  wanted: Text = "stream,keep,offer",  // the uses to check
  keep_until: time.Date?,  // the last day the recording stays online (no end by default)
  offer_until: time.Date?,  // the last day the recording is offered (no end by default)
}

Options is cli.Cli {
  list as "LIST",
  date as "--date DATE",
  countries as "--countries CODES",
  wanted as "--uses USES",
  keep_until as "--keep-until DATE",
  offer_until as "--offer-until DATE"
}

// The ways that a run can fail. Each one holds the message for the user.
type Failure = bad_input(LogLine) | server_failed(LogLine) | output_lost(LogLine)

table exit_code(failure: Failure) -> u8 {
  :bad_input(_)     => 2
  :server_failed(_) => 3
  :output_lost(_)   => 4
}

fn connect() -> (Registry, Agency) {
  url = settings.url("REGISTRY_URL") else fail error.other("REGISTRY_URL isn't set")
  (registry.at(url), agency.from_env())
}

fn read_songs(list: cli.File) -> List<Song> {
  claim if succeeds { last song_list.parse returned parsed and result == parsed }

  bytes = io.read(list.path()) catch e { fail Failure.bad_input("{e}") }
  song_list.parse(bytes) catch e { fail Failure.bad_input("{list}: {e}") }
}

// Returns the work that the list gives for each song, or else what the search makes of its title.
fn pick(rights: Registry, songs: [Song]) -> List<Match> {
  claim if succeeds { Registry.search never failed }
  claim if succeeds {
    result.size == songs.size and every at, song in songs {
      if song.work_id is some(id) { result[at] == :work(id) }
    }
  }

  claim if succeeds {
    every at, song in songs {
      if song.work_id is none {
        any Registry.search(_, title) returned listings {
          title == song.title and result[at] == titles.match_title(title, listings)
        }
      }
    }
  }

  tasks.map(songs, max_tasks: servers.calls_at_once, song => {
    if song.work_id is some(id) { return :work(id) }
    titles.match_title(song.title, rights.search(song.title))
  })
}

// Returns which work each song is, and the catalog of those works and all that they contain.
fn identify(rights: Registry, songs: [Song]) -> (List<Match>, Catalog) {
  claim if succeeds { pick never failed and Registry.catalog never failed }

  // However its work was found, no song is checked against a record that lacks its title.
  claim if succeeds {
    every at, song in songs {
      if result.0[at] is :work(id) and result.1.works.get(id) is some(work) {
        titles.is_titled(song.title, work.title, work.other_titles)
      }
    }
  }

  claim if succeeds {
    last pick(_, listed) returned found
      and listed == songs
      and result.0.size == songs.size
      and every at, song in songs { result.0[at] == found[at].confirmed(song.title, result.1) }
  }

  picked = pick(rights, songs)
  catalog = rights.catalog(picked.filter_map(found => found.work_id()))
  var matches = List<Match>()
  for at, song in songs {
    invariant matches.size == at
    invariant every earlier, found in matches {
      found == picked[earlier].confirmed(songs[earlier].title, catalog)
    }

    matches.push(picked[at].confirmed(song.title, catalog))
  }

  (matches, catalog)
}

spec fn Options.asks_for(self, need: Need) -> Bool {
  Draft {
    date: @date,
    countries: @countries,
    wanted: @wanted,
    keep_until: @keep_until,
    offer_until: @offer_until,
  }.asks_for(need)
}

// Prints the report, and returns whether everything in it is cleared.
fn run(options: Options) -> Bool {
  // Nothing is reported until both servers have answered in full.
  claim before io.write_stdout(_) { identify returned _ and Agency.licenses returned _ }

  // The list's songs are checked against what the servers said, for just what was asked.
  claim before Records.check_list(checked, identities, asked) {
    (every need: Need { asked.has(need) == options.asks_for(need) })
      and asked.size > 0
      and (any identify(_, listed) returned found {
        read_songs returned listed and found.0 == identities and identical(found.1, checked.catalog)
      })
      and any Agency.licenses(_, owners) returned held {
        owners == checked.catalog.owners() and identical(held, checked.licenses)
      }
  }

  // The report and the result both come from that one check.
  claim before report.write(_, _, reported, _) {
    last Records.check_list returned all and all == reported
  }

  claim if succeeds {
    io.write_stdout returned _
      and last Records.check_list returned all
      and result == every finding in all {
        every answer in finding.answers { answer.verdict == :cleared }
      }
  }

  Options { date, countries, wanted, keep_until, offer_until, .. } = options
  show = Draft { date, countries, wanted, keep_until, offer_until }.plan() catch e {
    fail Failure.bad_input("{e}")
  }

  songs = read_songs(options.list)
  (rights, office) = connect() catch e { fail Failure.bad_input("{e}") }
  (matches, catalog) = identify(rights, songs) catch e {
    fail Failure.server_failed("nothing is cleared, because the registry failed: {e}")
  }

  licenses = office.licenses(catalog.owners()) catch e {
    fail Failure.server_failed("nothing is cleared, because the license server failed: {e}")
  }

  records = Records { catalog, licenses }
  needs = show.needs()
  findings = records.check_list(matches, needs)
  io.write_stdout(report.write(show, songs, findings, records.catalog)) catch e {
    fail Failure.output_lost("the report is incomplete: {e}")
  }

  findings.all(finding => finding.answers.all(answer => answer.verdict == :cleared))
}

fn main() -> u8 {
  // Unless it only prints its usage, as for --help, it exits with 0 just if everything is cleared.
  claim cli.read<Options> called
  claim if cli.read<Options> returned _ {
    (result == 0) == (run returned true) and (result == 1) == (run returned false)
  }

  claim before run(given) { cli.read<Options> returned given }

  options = cli.read<Options>("song-rights", reject_repeats: true) catch e { return cli.report(e) }
  is_all_cleared = run(options) catch failure {
    message = match failure {
      :bad_input(line) | :server_failed(line) | :output_lost(line) => line
    }

    return io.report(exit_code(failure), "song-rights: {message}")
  }

  if is_all_cleared { 0 } else { 1 }
}
