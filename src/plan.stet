// What the agency wants to do with the songs: where, and on which days.
import time
import ./countries { Country }
import ./licenses { Need, Period, Use }

pub data Plan { countries: List<Country>, periods: Map<Use, Period> }

// The plan as staff type it. `countries` and `wanted` are separated by commas.
pub data Draft {
  date: time.Date,
  countries: Text,
  wanted: Text,
  keep_until: time.Date?,
  offer_until: time.Date?,
}

pub type Mistake = unknown_country(Text) | unknown_use(Text) | ends_too_soon(Use) | unused_end(Use)

pub Mistake is Shown {
  fn text(self) -> LogLine {
    match self {
      :unknown_country(code) => "--countries takes ISO 3166 codes, such as KR,GB, and not {code}"
      :unknown_use(name) => "--uses takes stream, keep and offer, and not {name}"
      :ends_too_soon(use) => "--{use}-until is before --date"
      :unused_end(use) => "--{use}-until is given, but --uses leaves out {use}"
    }
  }
}

// Every use begins on the day of the show. Keeping and offering have no end unless they're given
// one.
pub fn Draft.plan(self) -> Plan {
  var countries = List<Country>(), wanted = Set<Use>(), periods = Map<Use, Period>()
  for code in @countries.split(',') {
    countries.push_unique(Country.read(code.trim()) else fail Mistake.unknown_country(code))
  }

  for name in @wanted.split(',') {
    wanted.add(Use.from_name(name.trim()) else fail Mistake.unknown_use(name))
  }

  for use in Use.all {
    until: time.Date? = match use {
      :stream => @date
      :keep => @keep_until
      :offer => @offer_until
    }

    if wanted.has(use) {
      periods[use] = Period.of(@date, until) else fail Mistake.ends_too_soon(use)
    } else if use != :stream and until is not none {
      fail Mistake.unused_end(use)
    }
  }

  Plan { countries, periods }
}

// Returns each use in each country.
pub fn Plan.needs(self) -> List<Need> {
  @countries.flat_map(country => @periods.map((use, period) => Need { use, country, period }))
}
