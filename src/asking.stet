// Gathers the gaps of a whole song list by owner, so that staff write to each owner once.
import ./clearance { Finding, Gap, Records, gaps_to_the_last_original, is_real_gap, must_ask }
import ./countries { Country }
import ./licenses { Day, Need, Use, WorkId }
import ./shares { OwnerId }
import ./titles { Match }
import ./works { is_lineage }

// What to ask one owner about one work. `songs` are the numbers of those that contain it, from 1.
// `countries` is by use, and by the first day that has no license.
pub data Request { songs: Set<Int> = Set(), countries: Map<(Use, Day), Set<Country>> = Map() }

pub type Requests = Map<OwnerId, Map<WorkId, Request>>

// ## The rules

// One thing to ask for: a gap's owner, work and day, with a use and a country.
data Ask { gap: Gap, use: Use, country: Country }

// A song, by its number, waits for an owner's share of a work.
data Wait { song: Int, owner: OwnerId, work: WorkId }

spec fn asks_for(asked: Requests, ask: Ask) -> Bool {
  asked.get(ask.gap.owner) is some(by_work)
    and by_work.get(ask.gap.work) is some(request)
    and request.countries.get((ask.use, ask.gap.day)) is some(countries)
    and countries.has(ask.country)
}

spec fn names_song(asked: Requests, wait: Wait) -> Bool {
  asked.get(wait.owner) is some(by_work)
    and by_work.get(wait.work) is some(request)
    and request.songs.has(wait.song)
}

// Each owner who is listed has a work, and each work has a use in some country.
spec fn has_nothing_empty(asked: Requests) -> Bool {
  every _, by_work in asked {
    by_work.size > 0 and every _, request in by_work {
      request.countries.size > 0 and every _, countries in request.countries { countries.size > 0 }
    }
  }
}

spec fn has_gap(finding: Finding, ask: Ask) -> Bool {
  finding.answers.any(
    answer => answer.need.use == ask.use
      and answer.need.country == ask.country
      and answer.gaps.has(ask.gap)
  )
}

spec fn waits_for(finding: Finding, wait: Wait) -> Bool {
  finding.answers.any(
    answer => answer.gaps.any(gap => gap.owner == wait.owner and gap.work == wait.work)
  )
}

// ## Gathering

// Owners and works are in the order that the song list first needs them.
pub fn requests(findings: [Finding]) -> Requests {
  // Every gap of every song is asked about, and nothing else is.
  claim every ask: Ask {
    asks_for(result, ask) == findings.any(finding => has_gap(finding, ask))
  }

  // Each request names just the songs that wait for it.
  claim every wait: Wait {
    names_song(result, wait)
      == (1 <= wait.song <= findings.size and waits_for(findings[wait.song - 1], wait))
  }

  claim has_nothing_empty(result)

  var asked: Requests = Map()
  for at, finding in findings { add_song(edit asked, at + 1, finding) }
  asked
}

fn add_song(edit asked: Requests, number: Int, finding: Finding) {
  claim every ask: Ask {
    asks_for(asked, ask) == (asks_for(old asked, ask) or has_gap(finding, ask))
  }

  claim every wait: Wait {
    names_song(asked, wait)
      == (names_song(old asked, wait) or (wait.song == number and waits_for(finding, wait)))
  }

  claim if has_nothing_empty(old asked) { has_nothing_empty(asked) }

  for answer in finding.answers {
    for gap in answer.gaps { add_gap(edit asked, number, answer.need, gap) }
  }
}

fn add_gap(edit asked: Requests, number: Int, need: Need, gap: Gap) {
  claim every ask: Ask {
    asks_for(asked, ask)
      == (asks_for(old asked, ask) or ask == Ask { gap, use: need.use, country: need.country })
  }

  claim every wait: Wait {
    names_song(asked, wait)
      == (names_song(old asked, wait)
        or wait == Wait { song: number, owner: gap.owner, work: gap.work })
  }

  claim if has_nothing_empty(old asked) { has_nothing_empty(asked) }

  edit by_work = asked.get_or_insert(gap.owner, Map())
  edit request = by_work.get_or_insert(gap.work, Request {})
  request.songs.add(number)
  request.countries.get_or_insert((need.use, gap.day), Set()).add(need.country)
}

// ## The harm that must never happen

// An owner who hasn't licensed their share is asked, however deep the work is inside a song, and
// wherever that song is in the list. `line` leads from the song to the work.
pub proof fn nobody_is_forgotten(
  records: Records,
  songs: [Match],
  line: [WorkId],
  owner: OwnerId,
  needs: [Need],
  need: Need,
) {
  require line.size > 0, is_lineage(records.catalog, line), songs.has(:work(line[0]))
  require needs.has(need), must_ask(records, line[line.size - 1], owner, need)
  claim if records.check_list(songs, needs) returns findings {
    if requests(findings) returns asked {
      any ask: Ask {
        asks_for(asked, ask)
          and ask.gap.owner == owner
          and ask.gap.work == line[line.size - 1]
          and ask.use == need.use
          and ask.country == need.country
      }
    }
  }

  gaps_to_the_last_original(records, line, owner, needs)
  if records.check_list(songs, needs) returns findings {
    if songs.find(:work(line[0])) is some(song) and needs.find(need) is some(at) {
      gaps = findings[song].answers[at].gaps
      if gaps.first_where(gap => gap.owner == owner and gap.work == line[line.size - 1])
          is some(gap) {
        ask = Ask { gap, use: need.use, country: need.country }
        prove has_gap(findings[song], ask)
      }
    }
  }
}

// Nobody is asked for what they've already licensed, or told the wrong day.
pub proof fn nobody_is_asked_in_vain(records: Records, songs: [Match], needs: [Need]) {
  claim if records.check_list(songs, needs) returns findings {
    if requests(findings) returns asked {
      every ask: Ask {
        if asks_for(asked, ask) {
          any need in needs {
            need.use == ask.use
              and need.country == ask.country
              and is_real_gap(records, ask.gap, need)
          }
        }
      }
    }
  }
}
