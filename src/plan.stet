// What the agency wants to do with the songs: where, and on which days.
import ./countries { Country }
import ./licenses { Need, Period, Use }

pub data Plan { countries: List<Country>, periods: Map<Use, Period> }

// Returns each use in each country.
pub fn Plan.needs(self) -> List<Need> {
  @countries.flat_map(country => @periods.map((use, period) => Need { use, country, period }))
}
