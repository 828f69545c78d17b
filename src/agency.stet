// The agency's own server, which has the licenses that it holds.
import error
import json { Json }
import tasks
import time
import web
import ./licenses { License, Period, Repertoire, Territory, Use, last_day }
import ./servers
import ./shares { OwnerId }

pub type Agency { api: web.Client }

pub fn from_env() -> Agency {
  Agency { api: servers.with_retries(web.from_env(url: "LICENSES_URL", bearer: "LICENSES_TOKEN")) }
}

data LicensePage is Json { licenses: List<LicenseRecord>, next: Text? }

// No field has a default, since a default would be a permission that nobody gave.
data LicenseRecord {
  id: Text,
  owner: OwnerId,
  works: Repertoire,
  permits: List<Use>,
  countries: Territory,
  from: time.Date,
  until: time.Date??,  // It's null if the license has no end, and mustn't be left out.
}

LicenseRecord is Json { permits as "uses" }

// Whether the license grants just what the record does.
spec fn LicenseRecord.describes(self, license: License) -> Bool {
  license.owner == @owner
    and license.repertoire == @works
    and license.permits == @permits
    and license.territory == @countries
    and license.period.first == @from.day_number()
    and @until is some(until)
    and license.period.last == if until is some(end) { end.day_number() } else { last_day }
}

fn LicenseRecord.license(self) -> License {
  claim if succeeds { @describes(result) }

  until = @until else fail error.other("license {@id} doesn't say when it ends")
  period = Period.of(@from, until) else fail error.other("license {@id} ends before it begins")
  License { owner: @owner, repertoire: @works, permits: @permits, territory: @countries, period }
}

fn Agency.licenses_from(self, owner: OwnerId) -> List<License> {
  claim if succeeds { servers.get never failed }
  claim if succeeds {
    last servers.all_pages<LicenseRecord> returned all
      and result.size == all.size
      and every at, record in all { record.describes(result[at]) }
  }

  records = servers.all_pages("/licenses?owner={Str(owner)}", address => {
    claim if succeeds {
      last json.decode_strict<LicensePage> returned sent and result == (sent.licenses, sent.next)
    }

    body = servers.get<json.RawJson>(@api, address)

    // An unknown field is refused, because it might restrict the license or revoke it.
    page = json.decode_strict<LicensePage>(body.text()) catch e {
      fail error.other("a license from {Str(owner)} can't be read: {e.path}: {e.reason}")
    }

    (page.licenses, page.next)
  })

  records.map(record => record.license())
}

pub fn Agency.licenses(self, owners: [OwnerId]) -> Map<OwnerId, List<License>> {
  claim if succeeds { Agency.licenses_from never failed }

  held = tasks.map(owners, max_tasks: servers.calls_at_once, owner => @licenses_from(owner))
  var by_owner = Map<OwnerId, List<License>>()
  for at, owner in owners { by_owner[owner] = held[at] }
  by_owner
}
