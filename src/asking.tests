import ./clearance { Records }
import ./licenses { License, Period }
import ./samples { blanket, catalog_of, country, ids, need_of, work }

test "an owner is asked once about a work, for just what's missing" {
  catalog = catalog_of([
    ("medley", work("ann=100%", :medley, "spring")),
    ("spring", work("bo=25% ann=50% bo=25%")),
  ])
  in_korea = License {
    ..blanket("bo", [:keep]),
    territory: :only([country("KR")]),
    period: Period { first: 0, last: 14 },
  }

  held = [blanket("ann", Use.all), blanket("bo", [:stream]), in_korea]
  records = Records { catalog, licenses: held.group_by(license => license.owner) }
  needs = [need_of(:stream, "KR"), need_of(:keep, "KR"), need_of(:keep, "JP"), need_of(:keep, "US")]

  asked = requests(ids("spring unknown medley").map(id => records.check(:work(id), needs)))
  expect asked.keys() == [OwnerId("bo")] and asked[OwnerId("bo")].keys() == ids("spring")

  request = asked[OwnerId("bo")][WorkId("spring")]
  expect request.songs.keys() == [1, 3]
  expect request.countries.keys() == [(:keep, 15), (:keep, 10)]
  expect request.countries.values()
    == [Set.of([country("KR")]), Set.of([country("JP"), country("US")])]
}
