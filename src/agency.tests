import ./licenses { WorkId, last_day }
import ./samples { country }

const record = `{"id": "L1", "owner": "ann", "works": {"only": ["W1"]}, "uses": ["stream", "keep"], "countries": {"only": ["KR"]}, "from": "1970-01-11", "until": "1970-01-21"}`

// Each of these records is on a page of its own.
fn fetch(records: [Text]) -> List<License> {
  var http = web.FakeHttp {}
  for at, text in records {
    next = if at + 1 < records.size { "\"{at}\"" } else { "null" }
    http.replies.push(web.reply(200, "\{\"licenses\": [{text}], \"next\": {next}\}"))
  }

  agency = Agency { api: web.Client { site: web.site("https://agency.example") } }
  with Http = edit http { agency.licenses([OwnerId("ann")])[OwnerId("ann")] }
}

test "licenses are read from every page" {
  blanket = record
    .replace(`{"only": ["W1"]}`, `"everything"`)
    .replace(`{"only": ["KR"]}`, `{"world_except": ["JP"]}`)
    .replace(`"1970-01-21"`, "null")
  expect fetch([record, blanket]) == [
    License {
      owner: "ann",
      repertoire: :only([WorkId("W1")]),
      permits: [:stream, :keep],
      territory: :only([country("KR")]),
      period: Period { first: 10, last: 20 },
    },
    License {
      owner: "ann",
      repertoire: :everything,
      permits: [:stream, :keep],
      territory: :world_except([country("JP")]),
      period: Period { first: 10, last: last_day },
    },
  ]
}

test "a license that isn't fully understood is refused, with the reason" {
  (good, bad, reason) = each(
    (`, "until": "1970-01-21"`, "", "doesn't say when it ends"),
    ("1970-01-21", "1970-01-10", "ends before it begins"),
    ("1970-01-21", "1970-02-30", "until"),
    (`"L1"`, `"L1", "revoked": true`, "revoked"),
    (`"L1"`, `"L1", "until": null`, "until"),
    (`"works": {"only": ["W1"]},`, "", "works"),
    (`{"only": ["KR"]}`, `{"world_except": ["UK"]}`, "ISO 3166"),
    (`{"only": ["KR"]}`, `{"world_except": null}`, "countries"),
    (`"keep"`, `"sing"`, "uses"),
  )
  _ = fetch([record.replace(good, bad)]) catch e {
    expect e.operator_message().contains(reason)
    return
  }

  panic("the license was accepted")
}
