// What the agency wants to do with the songs: where, and on which days.
import time
import ./countries { Country }
import ./licenses { Need, Period, Use, last_day }

pub data Plan { countries: List<Country>, periods: Map<Use, Period> }

// The plan as staff type it. `countries` and `wanted` are separated by commas.
pub data Draft {
  date: time.Date,
  countries: Text,
  wanted: Text,
  keep_until: time.Date?,
  offer_until: time.Date?,
}

pub type Mistake = unknown_country(Text) | unknown_use(Text) | ends_too_soon(Use) | unused_end(Use)

pub Mistake is Shown {
  fn text(self) -> LogLine {
    match self {
      :unknown_country(code) => "--countries takes ISO 3166 codes, such as KR,GB, and not {code}"
      :unknown_use(name) => "--uses takes stream, keep and offer, and not {name}"
      :ends_too_soon(use) => "--{use}-until is before --date"
      :unused_end(use) => "--{use}-until is given, but --uses leaves out {use}"
    }
  }
}

// ## What was asked for

spec fn Draft.names_country(self, country: Country) -> Bool {
  any code in @countries.split(',') { Country.read(code.trim()) == country }
}

spec fn Draft.names_use(self, use: Use) -> Bool {
  any name in @wanted.split(',') { Use.from_name(name.trim()) == use }
}

spec fn Draft.last_day_of(self, use: Use) -> Int {
  match use {
    :stream => @date.day_number()
    :keep => if @keep_until is some(until) { until.day_number() } else { last_day }
    :offer => if @offer_until is some(until) { until.day_number() } else { last_day }
  }
}

pub spec fn Draft.asks_for(self, need: Need) -> Bool {
  @names_country(need.country)
    and @names_use(need.use)
    and need.period.first == @date.day_number()
    and need.period.last == @last_day_of(need.use)
}

pub spec fn Plan.has(self, need: Need) -> Bool {
  @countries.has(need.country) and @periods.get(need.use) == need.period
}

// ## Planning

fn Draft.read_countries(self) -> List<Country> {
  claim if succeeds {
    every code in @countries.split(',') { Country.read(code.trim()) is not none }
  }

  claim if succeeds {
    result.size > 0 and every country: Country { result.has(country) == @names_country(country) }
  }

  @countries.split(',')
    .map(code => Country.read(code.trim()) else fail Mistake.unknown_country(code))
}

fn Draft.read_uses(self) -> List<Use> {
  claim if succeeds {
    every name in @wanted.split(',') { Use.from_name(name.trim()) is not none }
  }

  claim if succeeds {
    result.size > 0 and every use: Use { result.has(use) == @names_use(use) }
  }

  @wanted.split(',').map(name => Use.from_name(name.trim()) else fail Mistake.unknown_use(name))
}

// Every use begins on the day of the show. Keeping and offering have no end unless they're given
// one.
pub fn Draft.plan(self) -> Plan {
  claim if succeeds {
    every need: Need { result.has(need) == @asks_for(need) }
  }

  // There's always something to check, or else anything would count as cleared.
  claim if succeeds { result.countries.size > 0 and result.periods.size > 0 }

  countries = Set.of(@read_countries()).keys()
  wanted = @read_uses()
  var periods = Map<Use, Period>()
  for at, use in Use.all {
    invariant every each: Use {
      periods.has(each) == (wanted.has(each) and Use.all[..at].has(each))
    }

    invariant every each, period in periods {
      period.first == @date.day_number() and period.last == @last_day_of(each)
    }

    until: time.Date? = match use {
      :stream => @date
      :keep => @keep_until
      :offer => @offer_until
    }

    if wanted.has(use) {
      periods[use] = Period.of(@date, until) else fail Mistake.ends_too_soon(use)
    } else if use != :stream and until is not none {
      fail Mistake.unused_end(use)
    }
  }

  prove every use: Use { periods.has(use) == @names_use(use) }
  prove every country: Country { countries.has(country) == @names_country(country) }
  prove periods.has(wanted[0])
  Plan { countries, periods }
}

// Returns each use in each country.
pub fn Plan.needs(self) -> List<Need> {
  claim every need: Need { result.has(need) == @has(need) }

  @countries.flat_map(country => @periods.map((use, period) => Need { use, country, period }))
}
