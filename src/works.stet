// What the registry says about works, and what in it a person has to look at.
import graph
import ./licenses { WorkId }
import ./shares { Fraction, OwnerId, Ownership }

part proofs/works

pub type Kind = original | arrangement | medley

pub data Work {
  title: Text,
  other_titles: List<Text>,
  kind: Kind,
  sources: List<WorkId>,  // The works that it's directly made from.
  ownership: Ownership,
}

// A work that's in neither Map isn't in the registry. `unreadable` says what's wrong with a record.
pub data Catalog { works: Map<WorkId, Work> = Map(), unreadable: Map<WorkId, Text> = Map() }

pub fn Catalog.sources(self, id: WorkId) -> [WorkId] {
  if @works.get(id) is some(work) { work.sources } else { [] }
}

pub fn Catalog.owners(self) -> List<OwnerId> {
  // An owner whose licenses weren't fetched would be asked for what they've already granted.
  claim every _, work in @works {
    every share in work.ownership.shares { result.has(share.owner.id) }
  }

  var owners = Set<OwnerId>()
  for _, work in @works {
    invariant every id, done in @works {
      if not _rest.has(id) {
        done.ownership.shares.all(share => owners.has(share.owner.id))
      }
    }

    for share in work.ownership.shares { owners.add(share.owner.id) }
  }

  owners.keys()
}

// Returns the song and every work inside it, each once, nearest first.
pub fn Catalog.contents(self, song: WorkId) -> List<WorkId> {
  claim result.has(song) and is_complete(self, result)

  // Nothing else is counted: each is the song, or a source of one that's listed before it.
  claim is_traced(self, song, result)

  graph.reachable([song], id => @sources(id)).keys()
}

pub spec fn is_made_from(catalog: Catalog, id: WorkId, source: WorkId) -> Bool {
  catalog.works.get(id) is some(work) and work.sources.has(source)
}

pub spec fn is_traced(catalog: Catalog, song: WorkId, ids: [WorkId]) -> Bool {
  every at, id in ids {
    id == song or any earlier in 0..at { is_made_from(catalog, ids[earlier], id) }
  }
}

// Whether these works include all that any of them is made from.
pub spec fn is_complete(catalog: Catalog, ids: [WorkId]) -> Bool {
  every id in ids {
    if catalog.works.get(id) is some(work) {
      every source in work.sources { ids.has(source) }
    }
  }
}

// Whether each of these works is directly made from the next one.
pub spec fn is_lineage(catalog: Catalog, line: [WorkId]) -> Bool {
  every at in 1..line.size { is_made_from(catalog, line[at - 1], line[at]) }
}

// No original is missed, however many medleys and arrangements lie between it and the song.
pub proof fn reaches_every_original(catalog: Catalog, ids: [WorkId], line: [WorkId]) {
  require is_complete(catalog, ids), is_lineage(catalog, line), line.size > 0, ids.has(line[0])
  claim ids.has(line[line.size - 1])

  if line.size > 1 { reaches_every_original(catalog, ids, line[..line.size - 1]) }
}

// No unrelated work is counted: any list that has the song, and all its works' sources, has these.
pub proof fn reaches_nothing_else(catalog: Catalog, song: WorkId, ids: [WorkId], family: [WorkId]) {
  require is_traced(catalog, song, ids), family.has(song), is_complete(catalog, family)
  claim every id in ids { family.has(id) }

  if ids.size > 0 {
    reaches_nothing_else(catalog, song, ids[..ids.size - 1], family)
  }
}

// Why no license can clear a work until a person has looked at it.
pub type Flaw =
  | missing
  | unreadable(Text)
  | overclaimed(Fraction)
  | underclaimed(Fraction)
  | no_originals
  | circular

pub data Problem { work: WorkId, flaw: Flaw }

pub spec fn is_sound(catalog: Catalog, id: WorkId) -> Bool {
  catalog.works.get(id) is some(work)
    and work.ownership.shares.sum(share => share.parts) == work.ownership.whole
    and (work.kind == :original or work.sources.size > 0)
}

fn Catalog.flaw(self, id: WorkId) -> Flaw? {
  claim (result is none) == is_sound(self, id)

  work = @works.get(id) else {
    return if @unreadable.get(id) is some(reason) { :unreadable(reason) } else { :missing }
  }

  ownership = work.ownership
  total = ownership.fraction(ownership.claimed)
  if ownership.claimed > ownership.whole { return :overclaimed(total) }
  if ownership.claimed < ownership.whole { return :underclaimed(total) }
  if work.kind != :original and work.sources.is_empty() { return :no_originals }
  none
}

// Whether the work is made from itself, directly or through others.
pub spec fn is_circular(catalog: Catalog, id: WorkId) -> Bool {
  any ring: List<WorkId> {
    ring.size > 0
      and ring[0] == id
      and is_lineage(catalog, ring)
      and is_made_from(catalog, ring[ring.size - 1], id)
  }
}

// Returns one of these works that's made from itself, and so never leads back to an original.
// graph.dependency_order finds cycles too, but claims nothing about them.
pub fn Catalog.circular_work(self, ids: [WorkId]) -> WorkId? {
  claim if result is some(id) { is_circular(self, id) }
  claim if result is some(id) and is_complete(self, ids) { ids.has(id) }
  claim if result is none {
    every id in ids { not is_circular(self, id) }
  }

  var done = Set<WorkId>()
  for start in ids {
    if @circle_from(start, edit done) is some(id) { return id }
  }

  none
}

// Searches depth first, and adds each work to `done` once all its sources are there.
fn Catalog.circle_from(self, start: WorkId, edit done: Set<WorkId>) -> WorkId? {
  proved require has_no_circle(self, done)
  claim if result is some(id) {
    is_circular(self, id) and every family: List<WorkId> {
      if family.has(start) and is_complete(self, family) { family.has(id) }
    }
  } else {
    has_no_circle(self, done) and done.has(start) and every id in old done { done.has(id) }
  }

  var path: List<WorkId> = [start]
  var followed = Map.of_pairs([(start, Size(0))])  // How many of each work's sources are done.
  while path.last() is some(id) {
    invariant has_no_circle(self, done) and every each in old done { done.has(each) }
    invariant is_lineage(self, path)
      and if path.size > 0 { path[0] == start } else { done.has(start) }
    invariant every each, count in followed {
      (done.has(each) or path.has(each))
        and every at, source in @sources(each) { at >= count or done.has(source) }
    }

    source = @sources(id).get(followed[id]) else {
      proof is_on_no_circle(self, done, id)
      done.add(id)
      _ = path.pop()
      continue
    }

    if done.has(source) {
      followed[id] += 1
    } else if followed.has(source) {
      proof closes_a_circle(self, path, source)
      return source
    } else {
      followed[source] = 0
      path.push(source)
    }
  }

  none
}

// Returns what's wrong with a song's contents.
pub fn Catalog.problems(self, ids: [WorkId]) -> List<Problem> {
  claim result.is_empty()
    == (@circular_work(ids) is none and every id in ids { is_sound(self, id) })
  claim if is_complete(self, ids) {
    result.is_empty() == every id in ids { is_sound(self, id) and not is_circular(self, id) }
  }

  var problems = List<Problem>()
  for id in ids {
    if @flaw(id) is some(flaw) { problems.push(Problem { work: id, flaw }) }
  }

  if @circular_work(ids) is some(id) { problems.push(Problem { work: id, flaw: :circular }) }
  problems
}
