import ./licenses { last_day }
import ./samples { country }

fn day(number: time.DayNumber) -> time.Date { time.Date.from_day_number(number) }

fn draft() -> Draft {
  Draft {
    date: day(10),
    countries: "KR",
    wanted: "offer,stream, keep",
    keep_until: none,
    offer_until: none,
  }
}

test "a stream lasts a day, and the other uses last until their own dates, or forever" {
  expect Draft { ..draft(), keep_until: day(40) }.plan().periods.values() == [
    Period { first: 10, last: 10 },
    Period { first: 10, last: 40 },
    Period { first: 10, last: last_day },
  ]
  expect Draft { ..draft(), offer_until: day(10) }.plan().periods.map((_, period) => period.last)
    == [10, last_day, 10]
}

test "each use is needed once in each country" {
  needs = Draft { ..draft(), countries: "kr, JP,KR", wanted: "keep,stream,keep" }.plan().needs()
  expect needs.map(need => "{need.use} {need.country}")
    == ["stream KR", "keep KR", "stream JP", "keep JP"]
  expect needs[3].country == country("JP")
}

test "a plan with a mistake is refused" {
  expect Draft { ..draft(), countries: "KR,UK" }.plan() fails Mistake.unknown_country("UK")
  expect Draft { ..draft(), countries: "" }.plan() fails Mistake.unknown_country("")
  expect Draft { ..draft(), wanted: "" }.plan() fails Mistake.unknown_use("")
  expect Draft { ..draft(), keep_until: day(9) }.plan() fails Mistake.ends_too_soon(:keep)
  expect Draft {
    ..draft(),
    wanted: "stream",
    offer_until: day(40),
  }.plan() fails Mistake.unused_end(:offer)
}
