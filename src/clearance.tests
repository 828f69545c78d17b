import ./licenses { Use }
import ./samples { blanket, catalog_of, need_of, work }

fn records_of(catalog: Catalog, held: [License]) -> Records {
  Records { catalog, licenses: held.group_by(license => license.owner) }
}

// The verdict in Korea, and then each gap as "owner/work".
fn outcome(catalog: Catalog, held: [License], use: Use) -> Text {
  answer = records_of(catalog, held).check(:work("song"), [need_of(use, "KR")]).answers[0]
  (["{answer.verdict}"] + answer.gaps.map(gap => "{gap.owner}/{gap.work}")).join(" ")
}

test "a medley waits for the last owner of its last original" {
  catalog = catalog_of([
    ("song", work("ann=100%", :medley, "remix")),
    ("remix", work("ann=100%", :arrangement, "spring")),
    ("spring", work("ann=99.99% bo=0.01%")),
  ])
  ann = blanket("ann", [:stream])
  expect outcome(catalog, [], :stream) == "ask ann/song ann/remix ann/spring bo/spring"
  expect outcome(catalog, [ann], :stream) == "ask bo/spring"
  expect outcome(catalog, [ann, blanket("bo", [:stream])], :stream) == "cleared"
}

test "no use implies another" {
  licensed = each(Use.all)
  wanted = each(Use.all)
  expect outcome(catalog_of([("song", work("ann=100%"))]), [blanket("ann", [licensed])], wanted)
    == if licensed == wanted { "cleared" } else { "ask ann/song" }
}

test "two licenses from one owner don't make up for another owner" {
  ann = blanket("ann", [:stream])
  expect outcome(catalog_of([("song", work("ann=1/2 bo=1/2"))]), [ann, ann], :stream)
    == "ask bo/song"
}

test "an overclaimed work goes to a person, even if its licensed shares total the whole" {
  held = [blanket("ann", [:stream]), blanket("bo", [:stream])]
  expect outcome(catalog_of([("song", work("ann=60% bo=40% cy=20%"))]), held, :stream) == "review"
}

test "the known owners of an underclaimed work can be asked meanwhile" {
  catalog = catalog_of([("song", work("ann=50% bo=25%"))])
  expect outcome(catalog, [blanket("ann", [:stream])], :stream) == "review bo/song"
}

test "an owner of nothing isn't asked" {
  catalog = catalog_of([("song", work("ann=100% bo=0%"))])
  expect outcome(catalog, [blanket("ann", [:stream])], :stream) == "cleared"
}
