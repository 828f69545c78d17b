// Gathers the gaps of a whole song list by owner, so that staff write to each owner once.
import ./clearance { Finding }
import ./countries { Country }
import ./licenses { Day, Use, WorkId }
import ./shares { OwnerId }

// What to ask one owner about one work. `songs` are the numbers of those that contain it, from 1.
// `countries` is by use, and by the first day that has no license.
pub data Request { songs: Set<Int> = Set(), countries: Map<(Use, Day), Set<Country>> = Map() }

// Owners and works are in the order that the song list first needs them.
pub fn requests(findings: [Finding]) -> Map<OwnerId, Map<WorkId, Request>> {
  var by_owner = Map<OwnerId, Map<WorkId, Request>>()
  for at, finding in findings {
    for answer in finding.answers {
      for gap in answer.gaps {
        edit by_work = by_owner.get_or_insert(gap.owner, Map())
        edit request = by_work.get_or_insert(gap.work, Request {})
        request.songs.add(at + 1)
        request.countries.get_or_insert((answer.need.use, gap.day), Set()).add(answer.need.country)
      }
    }
  }

  by_owner
}
