import unicode
import ./samples { catalog_of, work }

fn listing(id: Str, title: Str) -> Listing { Listing { id: WorkId(id), title } }

test "a title is found whatever its case, spaces and encoding" {
  found = [
    Listing { id: "1", title: "봄날", other_titles: ["Spring Day"] },
    listing("2", "봄날의 꿈"),
  ]
  typed =
    each("봄날", unicode.nfd("봄날"), "spring day", " SPRING\u{3000} DAY ", "Ｓｐｒｉｎｇ Ｄａｙ")
  expect match_title(typed, found) == :work("1")
}

test "works that could be confused go to a person, even if just one has the exact title" {
  rival = each(
    listing("2", "봄날"),
    listing("2", "봄 날"),
    listing("2", "봄날!"),
    listing("2", "봄날 (Spring Day)"),
    listing("2", "봄날 【Live】"),
    listing("2", "봄날 〈Live〉"),
    listing("2", "봄(날)"),
    listing("2", "［Live (2026)］ 봄날"),
    Listing { id: "2", title: "Spring Day", other_titles: ["봄날"] },
  )
  found = [listing("1", "봄날"), rival]
  expect match_title("봄날", found) == :doubt(:ambiguous(found))
}

test "a letter that's typed as punctuation doesn't hide a rival" {
  (planned, rival) = each(
    ("봄날 - 겨울", "봄날 ㅡ 겨울"),
    ("봄날 | 겨울", "봄날ㅣ겨울"),
    ("桜 -SAKURA-", "桜 ーSAKURAー"),
    ("Hawai'i", "Hawai\u{2bb}i"),
  )
  found = [listing("1", planned), listing("2", rival)]
  expect match_title(planned, found) == :doubt(:ambiguous(found))
}

test "a Turkish title in capitals is a rival" {
  found = [listing("1", "Işık"), listing("2", "IŞIK")]
  expect match_title(found[each(0, 1)].title, found) == :doubt(:ambiguous(found))
}

test "words in brackets may be part of a rival's title" {
  found = [listing("1", "I Want You Back"), listing("2", "I Want You (Back)")]
  expect match_title(found[each(0, 1)].title, found) == :doubt(:ambiguous(found))
}

test "a title that's only close isn't picked, even with no rival" {
  found = [listing("1", each("Nowhere", "Now Here (Remix)", "Now Here Again"))]
  expect match_title("Now Here", found) == :doubt(:not_found(found))
  expect match_title("Now Here", []) == :doubt(:not_found([]))
}

test "a work that's listed twice isn't its own rival" {
  expect match_title("Rain", [listing("1", "Rain"), listing("1", "Rain")]) == :work("1")
}

test "a title with no letters can be found" {
  expect match_title("♡", [listing("1", "♡"), listing("2", "Love ♡")]) == :work("1")
}

test "an id has to agree with the title beside it" {
  catalog = catalog_of([("1", work("ann=100%"))])
  expect match_id("a song", "1", catalog) == :work("1")
  expect match_id("Another Song", "1", catalog) == :doubt(:wrong_title("1", "A Song"))
}
