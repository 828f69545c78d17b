// Short ways for tests to write works and licenses.
import ./countries { Country }
import ./licenses { License, Need, Period, Use, WorkId, last_day }
import ./shares { Fraction, Owner, OwnerId, Ownership, Stake }
import ./works { Catalog, Kind, Work }

pub fn ids(names: Str) -> List<WorkId> { names.words().map(name => WorkId(name)) }

// `stakes` is written as "ann=1/3 bo=2/3", and `sources` as "spring winter".
pub fn work(stakes: Str, kind: Kind = :original, sources: Str = "") -> Work {
  ownership = Ownership.of(stakes.words().map(word => stake(word))) else panic("small shares")
  Work { title: "A Song", other_titles: [], kind, sources: ids(sources), ownership }
}

fn stake(text: Str) -> Stake {
  (name, some(share)) = text.cut('=') else panic("the test gives an owner and a share")
  Stake {
    owner: Owner { id: OwnerId(name), name, contact: none },
    share: Fraction.read(share) else panic("the test gives a share"),
  }
}

pub fn catalog_of(works: [(Str, Work)]) -> Catalog {
  Catalog { works: Map.of(works, ((id, entry)) => (WorkId(id), entry)) }
}

pub fn country(code: Str) -> Country { Country.read(code) else panic("the test gives a country") }

// A license for all of an owner's works, everywhere, from day 0 on.
pub fn blanket(owner: Str, permits: [Use]) -> License {
  License {
    owner: OwnerId(owner),
    repertoire: :everything,
    permits,
    territory: :world_except([]),
    period: Period { first: 0, last: last_day },
  }
}

// A need for days 10 to 20.
pub fn need_of(use: Use, code: Str) -> Need {
  Need { use, country: country(code), period: Period { first: 10, last: 20 } }
}
