import ./samples { ids, work }

fn registry() -> Registry { at("https://registry.example") }

fn serving(bodies: [(Str, Text)]) -> web.FakeHttp {
  web.FakeHttp {
    by_url: Map.of(
      bodies,
      ((path, body)) => ("https://registry.example{path}", web.reply(200, body)),
    ),
  }
}

fn record(id: Str, contains: Str = "") -> Text {
  """
    \{"id": "{id}", "title": "Rain", "kind": "medley", "contains": {json.encode(ids(contains))},
     "year": 2020, "shares": [\{"owner": \{"id": "ann", "name": "Ann"\}, "share": "1/1"\}]\}
    """
}

test "a search reads every page, and drops repeats"
    with Http = serving([
      ("/works?title=A%26B", `{"works": [{"id": "1", "title": "A&B"}], "next": "x y"}`),
      ("/works?title=A%26B&after=x%20y", `{"works": [], "next": "z"}`),
      (
        "/works?title=A%26B&after=z",
        `{"works": [{"id": "1", "title": "A&B"}, {"id": "2", "title": "A&B"}]}`,
      ),
    ]) {
  expect registry().search("A&B").map(listing => listing.id) == ids("1 2")
}

test "a search sends Hangul as whole syllables, however it was typed"
    with Http =
      serving([("/works?title=%EB%B4%84%EB%82%A0", `{"works": [{"id": "1", "title": "봄날"}]}`)]) {
  expect registry().search(each("봄날", unicode.nfd("봄날")))
    == [Listing { id: "1", title: "봄날" }]
}

test "a search fails if a page is lost or comes around again" {
  first = web.reply(200, `{"works": [{"id": "1", "title": "Rain"}], "next": "2"}`)
  with Http = web.FakeHttp {
    replies: [first, each(first, web.reply(404), web.reply(200, "\{\}"))],
  } {
    expect registry().search("Rain") fails error.Error { .. }
  }
}

test "a work keeps all that its record says" {
  body = """
    \{"id": "W1", "title": "별빛 산책", "other_titles": ["Starlight Walk"], "kind": "arrangement",
     "contains": ["W2"], "shares": [\{"owner": \{"id": "ann", "name": "ann"\}, "share": "1/3"\},
      \{"owner": \{"id": "bo", "name": "bo"\}, "share": "50%"\}]\}
    """
  with Http = serving([("/works/W1", body)]) {
    expect registry().catalog(ids("W1")).works[WorkId("W1")] == Work {
      ..work("ann=1/3 bo=50%", :arrangement, "W2"),
      title: "별빛 산책",
      other_titles: ["Starlight Walk"],
    }
  }
}

test "each work inside a song is fetched once, even in a circle"
    with Http = serving([
      ("/works/song", record("song", "a b")),
      ("/works/a", record("a", "b lost")),
      ("/works/b", record("b", "song")),
    ]) {
  catalog = registry().catalog(ids("song song"))
  expect catalog.works.keys() == ids("song a b") and catalog.unreadable.is_empty()
  expect Http.sent.size == 4
}

test "a bad record is set aside, with the reason" {
  (good, bad, reason) = each(
    (`"1/1"`, `"all"`, "must be a share"),
    (`"1/1"`, `1`, "shares[0].share"),
    (`"contains": [],`, "", "contains"),
    (`"contains": []`, `"contains": null`, "contains"),
    (`"shares": [`, `"shares": null, "more": [`, "shares"),
    (`"contains": []`, `"contains": ["other"], "contains": []`, "contains"),
    (`"year": 2020`, `"other_titles": null`, "other_titles"),
    (`"medley"`, `"sample"`, "kind"),
    (`"song"`, `"other"`, "answered with other"),
    (
      `"1/1"}`,
      `"1/4294967311"}, {"owner": {"id": "bo", "name": "Bo"}, "share": "1/4294967357"}`,
      "too fine",
    ),
  )
  with Http = serving([("/works/song", record("song").replace(good, bad))]) {
    catalog = registry().catalog(ids("song"))
    expect catalog.works.is_empty() and catalog.unreadable[WorkId("song")].contains(reason)
  }
}

test "a registry that fails isn't taken to lack the work" {
  with Http = web.FakeHttp {
    replies: [each(web.reply(each(400, 403, 422)), web.reply(200, `{"id": "so`))],
  } {
    expect registry().catalog(ids("song")) fails error.Error { .. }
  }
}

test "an id can't lead to another address" with Http = serving([]) {
  odd = ids(".. a/../b %2e a/%2e%2e/b %00 \u{0}")
  catalog = registry().catalog(odd)
  expect catalog.works.is_empty() and catalog.unreadable.keys() == odd
  expect Http.sent.is_empty()
}

test "a work whose id has a slash is found"
    with Http = serving([("/works/2024%2F17", record("2024/17"))]) {
  expect registry().catalog(ids("2024/17")).works.keys() == ids("2024/17")
}

test "the registry is asked for the very id, or the work isn't called missing" (picks: List<u8>) {
  pieces: [Str] = ["W", "1", "/", ".", "~~", "%", "2e", ";", "?", "#", " ", "\\", "\n", "곡"]
  id = picks.map(pick => pieces[Int(pick) % pieces.size]).join("")
  with Http = serving([]) {
    lookup = registry().look_up(WorkId(id))
    if Http.sent is [request] {
      asked =
        request.url.strip_prefix("https://registry.example/works/") else panic("a work's path")
      expect asked.percent_decode() == id and not asked.has('/') and lookup == :missing
    } else {
      expect Http.sent.is_empty() and lookup is :unreadable(_)
      expect id.is_empty() or id.replace("%2e", ".").contains(".")
    }
  }
}
