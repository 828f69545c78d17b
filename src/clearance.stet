// Joins the owners' shares to the agency's licenses, and decides what may be done with a song.
import ./licenses {
  Day, License, Need, WorkId, first_gap, is_allowed_on, is_first_gap, is_licensed,
}
import ./shares { OwnerId }
import ./titles { Match }
import ./works {
  Catalog, Problem, Work, is_circular, is_complete, is_lineage, is_sound, reaches_every_original,
  reaches_nothing_else,
}

// All that the two servers have said.
pub data Records { catalog: Catalog, licenses: Map<OwnerId, List<License>> }

fn Records.licenses_from(self, owner: OwnerId) -> [License] { @licenses.get(owner) else [] }

// `ask` means that licenses from the owners in the gaps are all that's missing. `review` means that
// a person has to look first.
pub type Verdict = cleared | ask | review

// An owner hasn't licensed their share of a work, starting on this day.
pub data Gap { work: WorkId, owner: OwnerId, day: Day }

pub data Answer { need: Need, verdict: Verdict, gaps: List<Gap> }
pub data Finding { identity: Match, problems: List<Problem>, answers: List<Answer> }

// ## The rules

spec fn licensed_parts(records: Records, id: WorkId, work: Work, need: Need) -> Int {
  work.ownership.shares.sum(share => {
    if is_licensed(records.licenses_from(share.owner.id), share.owner.id, id, need) {
      share.parts
    } else {
      0
    }
  })
}

// The work's registered shares total exactly the whole, and so do the licensed ones.
spec fn is_cleared(records: Records, id: WorkId, need: Need) -> Bool {
  is_sound(records.catalog, id)
    and records.catalog.works.get(id) is some(work)
    and licensed_parts(records, id, work, need) == work.ownership.whole
}

// The owner has a share of the work, and hasn't licensed it. Nobody is asked about an overclaimed
// work, since it isn't known who really owns it.
pub spec fn must_ask(records: Records, id: WorkId, owner: OwnerId, need: Need) -> Bool {
  records.catalog.works.get(id) is some(work)
    and work.ownership.claimed <= work.ownership.whole
    and work.ownership.shares.any(share => share.owner.id == owner and share.parts > 0)
    and not is_licensed(records.licenses_from(owner), owner, id, need)
}

// The owner must be asked, and the gap's day is the first on which their share is unlicensed.
pub spec fn is_real_gap(records: Records, gap: Gap, need: Need) -> Bool {
  must_ask(records, gap.work, gap.owner, need)
    and is_first_gap(records.licenses_from(gap.owner), gap.owner, gap.work, need, gap.day)
}

// ## Deciding

fn Records.work_gaps(self, id: WorkId, need: Need) -> List<Gap> {
  claim every gap in result { gap.work == id and is_real_gap(self, gap, need) }
  claim every owner: OwnerId {
    if must_ask(self, id, owner, need) { result.any(gap => gap.owner == owner) }
  }

  claim if is_sound(@catalog, id) { result.is_empty() == is_cleared(self, id, need) }

  work = @catalog.works.get(id) else return []
  if work.ownership.claimed > work.ownership.whole { return [] }

  var gaps = List<Gap>()
  for share in work.ownership.shares {
    owner = share.owner.id
    if share.parts > 0 and first_gap(@licenses_from(owner), owner, id, need) is some(day) {
      gaps.push(Gap { work: id, owner, day })
    }
  }

  gaps
}

// The gaps are exactly the owners who must be asked about these works.
spec fn lists_who_to_ask(records: Records, ids: [WorkId], need: Need, gaps: [Gap]) -> Bool {
  (every gap in gaps { ids.has(gap.work) and is_real_gap(records, gap, need) })
    and every id in ids {
      every owner: OwnerId {
        if must_ask(records, id, owner, need) {
          gaps.any(gap => gap.work == id and gap.owner == owner)
        }
      }
    }
}

fn Records.gaps(self, ids: [WorkId], need: Need) -> List<Gap> {
  claim lists_who_to_ask(self, ids, need, result)
  claim if every id in ids { is_sound(@catalog, id) } {
    result.is_empty() == every id in ids { is_cleared(self, id, need) }
  }

  var gaps = List<Gap>()
  for id in ids { gaps.append(@work_gaps(id, need)) }
  gaps
}

table verdict_for(has_problems: Bool, has_gaps: Bool) -> Verdict {
  true  | _     => :review
  false | true  => :ask
  false | false => :cleared
}

spec fn is_right(records: Records, ids: [WorkId], has_problems: Bool, answer: Answer) -> Bool {
  lists_who_to_ask(records, ids, answer.need, answer.gaps)
    and (answer.verdict == :review) == has_problems
    and (answer.verdict == :cleared)
      == (not has_problems and every id in ids { is_cleared(records, id, answer.need) })
    and if answer.verdict == :ask { answer.gaps.size > 0 } else { true }
}

// Gives an answer for each need.
pub fn Records.check(self, identity: Match, needs: [Need]) -> Finding {
  claim result.identity == identity and result.answers.size == needs.size
  claim every at, answer in result.answers { answer.need == needs[at] }
  claim if identity is :doubt(_) {
    every answer in result.answers { answer.verdict == :review and answer.gaps.is_empty() }
  }

  claim if identity is :work(song) {
    ids = @catalog.contents(song)
    has_problems = not @catalog.problems(ids).is_empty()
    every answer in result.answers { is_right(self, ids, has_problems, answer) }
  }

  :work(song) = identity else {
    answers = needs.map(need => Answer { need, verdict: :review, gaps: [] })
    return Finding { identity, problems: [], answers }
  }

  ids = @catalog.contents(song)
  problems = @catalog.problems(ids)
  answers = needs.map(need => {
    gaps = @gaps(ids, need)
    Answer { need, verdict: verdict_for(not problems.is_empty(), not gaps.is_empty()), gaps }
  })

  Finding { identity, problems, answers }
}

pub fn Records.check_list(self, songs: [Match], needs: [Need]) -> List<Finding> {
  claim result.size == songs.size
  claim every at, song in songs { result[at] == @check(song, needs) }

  songs.map(song => @check(song, needs))
}

// ## The harm that must never happen
// In each of these, `line` leads from a song, through any medleys and arrangements, to one work.

// A song is never cleared while any work inside it is short of licenses for the whole.
pub proof fn cleared_to_the_last_original(records: Records, line: [WorkId], needs: [Need]) {
  require line.size > 0, is_lineage(records.catalog, line)
  claim if records.check(:work(line[0]), needs) returns finding {
    every answer in finding.answers {
      if answer.verdict == :cleared { is_cleared(records, line[line.size - 1], answer.need) }
    }
  }

  reaches_every_original(records.catalog, records.catalog.contents(line[0]), line)
}

// An owner who hasn't licensed their share of any work inside a song is among its gaps.
pub proof fn gaps_to_the_last_original(
  records: Records,
  line: [WorkId],
  owner: OwnerId,
  needs: [Need],
) {
  require line.size > 0, is_lineage(records.catalog, line)
  claim if records.check(:work(line[0]), needs) returns finding {
    every answer in finding.answers {
      if must_ask(records, line[line.size - 1], owner, answer.need) {
        answer.gaps.any(gap => gap.owner == owner and gap.work == line[line.size - 1])
      }
    }
  }

  reaches_every_original(records.catalog, records.catalog.contents(line[0]), line)
}

// If an owner of any work inside a song has only ever allowed streaming, nothing else is cleared.
pub proof fn streaming_allows_nothing_else(
  records: Records,
  line: [WorkId],
  owner: OwnerId,
  needs: [Need],
) {
  require line.size > 0, is_lineage(records.catalog, line)
  require records.catalog.works.get(line[line.size - 1]) is some(work)
    and work.ownership.shares.any(share => share.owner.id == owner and share.parts > 0)
  require every license in records.licenses_from(owner) {
    every permitted in license.permits { permitted == :stream }
  }

  claim if records.check(:work(line[0]), needs) returns finding {
    every answer in finding.answers {
      if answer.need.use != :stream { answer.verdict != :cleared }
    }
  }

  cleared_to_the_last_original(records, line, needs)

  // The owner's share is unlicensed on the need's very first day, so the licensed ones fall short.
  prove every need in needs {
    if need.use != :stream { not is_cleared(records, line[line.size - 1], need) }
  } by {
    if need.use != :stream {
      prove not is_allowed_on(
        records.licenses_from(owner),
        owner,
        line[line.size - 1],
        need,
        need.period.first,
      )
    }
  }
}

// Whatever has been licensed, a song with an overclaimed work inside it goes to a person.
pub proof fn overclaims_go_to_a_person(records: Records, line: [WorkId], needs: [Need]) {
  require line.size > 0, is_lineage(records.catalog, line)
  require records.catalog.works.get(line[line.size - 1]) is some(work)
    and work.ownership.shares.sum(share => share.parts) > work.ownership.whole
  claim if records.check(:work(line[0]), needs) returns finding {
    every answer in finding.answers { answer.verdict == :review }
  }

  reaches_every_original(records.catalog, records.catalog.contents(line[0]), line)
}

// Whatever has been licensed, a song with a work inside it that's made from itself goes to a
// person.
pub proof fn circles_go_to_a_person(records: Records, line: [WorkId], needs: [Need]) {
  require line.size > 0, is_lineage(records.catalog, line)
  require is_circular(records.catalog, line[line.size - 1])
  claim if records.check(:work(line[0]), needs) returns finding {
    every answer in finding.answers { answer.verdict == :review }
  }

  reaches_every_original(records.catalog, records.catalog.contents(line[0]), line)
}

// ## What mustn't be held up
// `family` is any list that has the song, and the sources of each work that it has.

// A fully licensed song is cleared, whatever else is in the registry.
pub proof fn fully_licensed_is_cleared(
  records: Records,
  song: WorkId,
  family: [WorkId],
  needs: [Need],
) {
  require family.has(song), is_complete(records.catalog, family)
  require every id in family { not is_circular(records.catalog, id) }
  claim if records.check(:work(song), needs) returns finding {
    every answer in finding.answers {
      if every id in family { is_cleared(records, id, answer.need) } { answer.verdict == :cleared }
    }
  }

  reaches_nothing_else(records.catalog, song, records.catalog.contents(song), family)
}

// Nobody is asked about a work that isn't inside the song.
pub proof fn asks_only_about_the_song(
  records: Records,
  song: WorkId,
  family: [WorkId],
  needs: [Need],
) {
  require family.has(song), is_complete(records.catalog, family)
  claim if records.check(:work(song), needs) returns finding {
    every answer in finding.answers {
      every gap in answer.gaps { family.has(gap.work) }
    }
  }

  reaches_nothing_else(records.catalog, song, records.catalog.contents(song), family)
}
