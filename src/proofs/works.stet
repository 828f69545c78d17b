// Why the search in `circle_from` finds a circle just when there is one.
part of works

// None of these works is circular, and they include all that they're made from.
spec fn has_no_circle(catalog: Catalog, done: Set<WorkId>) -> Bool {
  is_complete(catalog, done.keys()) and every id in done { not is_circular(catalog, id) }
}

// A circle through the work would go on through one of its sources, and never leave `done` again.
proof fn is_on_no_circle(catalog: Catalog, done: Set<WorkId>, id: WorkId) {
  require has_no_circle(catalog, done), every source in catalog.sources(id) { done.has(source) }
  claim not is_circular(catalog, id)

  prove every ring: List<WorkId> {
    if ring.size > 0
        and ring[0] == id
        and is_lineage(catalog, ring)
        and is_made_from(catalog, ring[ring.size - 1], id) {
      done.has(id)
    }
  } by {
    if ring.size > 1 { reaches_every_original(catalog, done.keys(), ring[1..]) }
  }
}

proof fn closes_a_circle(catalog: Catalog, path: [WorkId], source: WorkId) {
  require path.size <= 1 << 48,
    is_lineage(catalog, path),
    path.has(source),
    is_made_from(catalog, path[path.size - 1], source)
  claim is_circular(catalog, source)
  claim every family: List<WorkId> {
    if family.has(path[0]) and is_complete(catalog, family) { family.has(source) }
  } by {
    reaches_every_original(catalog, family, path)
  }

  if path.find(source) is some(at) { prove is_lineage(catalog, path[at..]) }
}
