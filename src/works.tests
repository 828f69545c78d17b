import ./samples { catalog_of, ids, work }

fn flaws(catalog: Catalog) -> List<Flaw> {
  catalog.problems(catalog.contents("song")).map(problem => problem.flaw)
}

test "medleys and arrangements are followed to their originals, and each is listed once" {
  catalog = catalog_of([
    ("song", work("ann=100%", :medley, "remix spring")),
    ("remix", work("ann=100%", :arrangement, "spring winter")),
    ("spring", work("bo=100%")),
    ("winter", work("cy=100%")),
    ("unrelated", work("cy=1%")),
  ])
  expect catalog.contents("song") == ids("song remix spring winter")
  expect catalog.contents("spring") == ids("spring")
  expect flaws(catalog).is_empty()
}

test "shares have to total exactly the whole" {
  expect flaws(catalog_of([("song", work("ann=1/3 bo=2/3"))])).is_empty()
  expect flaws(catalog_of([("song", work("ann=1/2 bo=2/3"))]))
    == [:overclaimed(Fraction { numerator: 7, denominator: 6 })]
  expect flaws(catalog_of([("song", work("ann=1/2 bo=1/3"))]))
    == [:underclaimed(Fraction { numerator: 5, denominator: 6 })]
  expect flaws(catalog_of([("song", work(""))]))
    == [:underclaimed(Fraction { numerator: 0, denominator: 1 })]
}

test "a work that can't be followed back to its originals is a problem" {
  expect flaws(catalog_of([("song", work("ann=100%", each(:medley, :arrangement)))]))
    == [:no_originals]

  var catalog = catalog_of([("song", work("ann=100%", :arrangement, "spring"))])
  expect catalog.problems(ids("song spring")) == [Problem { work: "spring", flaw: :missing }]
  catalog.unreadable[WorkId("spring")] = "no shares"
  expect flaws(catalog) == [:unreadable("no shares")]
}

// Each of the nine bits of `links` says whether one of three works is made from another.
test "in every registry of three works, a circle is found just if there is one" {
  names = ids("a b c")
  for links in 0..512 {
    var catalog = Catalog {}
    for from, id in names {
      sources = [0, 1, 2].filter(to => ((links >> (3 * from + to)) & 1) == 1).map(to => names[to])
      catalog.works[id] = Work { ..work("ann=100%"), sources }
    }

    inside = catalog.contents("a")
    circular =
      inside.filter(id => catalog.sources(id).any(source => catalog.contents(source).has(id)))
    found = catalog.circular_work(inside)
    expect if found is some(id) { circular.has(id) } else { circular.is_empty() }
  }
}

test "a work that's made from itself is a problem" {
  catalog = catalog_of([
    ("song", work("ann=100%", :medley, "a")),
    ("a", work("ann=100%", :arrangement, "b")),
    ("b", work("ann=100%", :arrangement, each("a", "b"))),
  ])
  expect flaws(catalog) == [:circular]
  expect catalog.circular_work(catalog.contents("song")) != WorkId("song")
}
