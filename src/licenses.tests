fn country(code: Str) -> Country { Country.read(code) else panic("the test gives a country") }

// Ann lets the agency keep the work "spring" online in Korea.
fn license(first: Day, last: Day) -> License {
  License {
    owner: "ann",
    repertoire: :only([WorkId("spring")]),
    permits: [:keep],
    territory: :only([country("KR")]),
    period: Period { first, last },
  }
}

fn gap(licenses: [License], first: Day, last: Day) -> Day? {
  need = Need { use: :keep, country: country("KR"), period: Period { first, last } }
  first_gap(licenses, "ann", "spring", need)
}

test "a license covers its first and last days, and no others" {
  expect gap([license(10, 20)], 10, 20) is none
  expect gap([license(10, 20)], 9, 20) == 9
  expect gap([license(10, 20)], 10, 21) == 21
  expect gap([], 10, 10) == 10
}

test "renewals join up in any order, unless a day is left between them" {
  expect gap([license(21, 30), license(10, 20), license(12, 14)], 10, 30) is none
  expect gap([license(22, 30), license(10, 20)], 10, 30) == 21
}

test "a need with no end takes a license with no end" {
  expect time.Date.from_day_number(last_day) == time.Date.of(9999, 12, 31)
  expect gap([license(10, last_day)], 10, last_day) is none
  expect gap([license(10, last_day - 1)], 10, last_day) == last_day
}

test "a license counts only for what it names" {
  fitting = license(10, 20)
  other = each(
    License { ..fitting, owner: "bo" },
    License { ..fitting, repertoire: :only([WorkId("winter")]) },
    License { ..fitting, repertoire: :only([]) },
    License { ..fitting, permits: [:stream, :offer] },
    License { ..fitting, territory: :only([country("JP")]) },
    License { ..fitting, territory: :only([]) },
    License { ..fitting, territory: :world_except([country("KR")]) },
  )
  expect gap([other], 10, 20) == 10
}

test "a license can cover all of an owner's works, and the world" {
  blanket = License {
    ..license(10, 20),
    repertoire: :everything,
    territory: :world_except([country("JP")]),
  }

  expect gap([blanket], 10, 20) is none
}
