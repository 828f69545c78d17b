// The agency's licenses, and the days on which they allow a use.
import json { Json }
import time
import ./countries { Country }
import ./shares { OwnerId }

pub type WorkId = distinct Text

// Streaming a song live, keeping its recording online, and offering that as a download or release.
pub type Use = stream | keep | offer
pub Use is Json

pub type Day = time.DayNumber

// December 31, 9999, which is the last date that can be written. A period with no end ends here.
pub const last_day: Day = 2_932_896

// Both ends are included.
pub data Period { first: Day, last: Day } where first <= last

// With no `until`, the period has no end. Returns none if it would end before it begins.
pub fn Period.of(from: time.Date, until: time.Date?) -> Period? {
  claim (result is none) == (until is some(end) and end.day_number() < from.day_number())
  claim if result is some(period) {
    period.first == from.day_number()
      and period.last == if until is some(end) { end.day_number() } else { last_day }
  }

  first = from.day_number()
  last = until?.day_number() else last_day
  if first <= last { Period { first, last } } else { none }
}

pub type Repertoire = everything | only(List<WorkId>)
pub type Territory = only(List<Country>) | world_except(List<Country>)
pub Repertoire is Json
pub Territory is Json

// A license covers all of its owner's share in each work of its repertoire.
pub data License {
  owner: OwnerId,
  repertoire: Repertoire,
  permits: List<Use>,
  territory: Territory,
  period: Period,
}

// One thing that the agency wants to do with a song.
pub data Need { use: Use, country: Country, period: Period }

// Whether this license lets the agency make this use of an owner's share, in a country, on a day.
pub spec fn allows(license: License, owner: OwnerId, work: WorkId, need: Need, day: Int) -> Bool {
  license.owner == owner
    and license.permits.has(need.use)
    and license.period.first <= day <= license.period.last
    and (if license.repertoire is :only(works) { works.has(work) } else { true })
    and (if license.territory is :only(inside) { inside.has(need.country) } else { true })
    and not (license.territory is :world_except(outside) and outside.has(need.country))
}

pub spec fn is_allowed_on(
  licenses: [License],
  owner: OwnerId,
  work: WorkId,
  need: Need,
  day: Int,
) -> Bool {
  any license in licenses { allows(license, owner, work, need, day) }
}

pub spec fn is_licensed(licenses: [License], owner: OwnerId, work: WorkId, need: Need) -> Bool {
  every day in need.period.first..=need.period.last {
    is_allowed_on(licenses, owner, work, need, day)
  }
}

pub spec fn is_first_gap(
  licenses: [License],
  owner: OwnerId,
  work: WorkId,
  need: Need,
  gap: Int,
) -> Bool {
  need.period.first <= gap <= need.period.last
    and not is_allowed_on(licenses, owner, work, need, gap)
    and every earlier in need.period.first..gap {
      is_allowed_on(licenses, owner, work, need, earlier)
    }
}

fn Repertoire.has(self, work: WorkId) -> Bool {
  match self {
    :everything => true
    :only(works) => works.has(work)
  }
}

fn Territory.has(self, country: Country) -> Bool {
  match self {
    :only(countries) => countries.has(country)
    :world_except(countries) => not countries.has(country)
  }
}

fn License.covers(self, owner: OwnerId, work: WorkId, need: Need, day: Day) -> Bool {
  @period.first <= day <= @period.last
    and @permits.has(need.use)
    and @owner == owner
    and @repertoire.has(work)
    and @territory.has(need.country)
}

// Returns the first day of the need that no license covers for this owner's share, or none if they
// cover every day. One license may take over from another, as a renewal does.
pub fn first_gap(licenses: [License], owner: OwnerId, work: WorkId, need: Need) -> Day? {
  claim (result is none) == is_licensed(licenses, owner, work, need)
  claim if result is some(gap) { is_first_gap(licenses, owner, work, need, gap) }

  var day = need.period.first
  loop {
    invariant need.period.first <= day <= need.period.last

    // Each step skips only days that the license it found covers.
    invariant every earlier in need.period.first..day {
      is_allowed_on(licenses, owner, work, need, earlier)
    }

    current =
      licenses.first_where(license => license.covers(owner, work, need, day)) else return day
    if current.period.last >= need.period.last { return none }
    day = current.period.last + 1
  }
}
