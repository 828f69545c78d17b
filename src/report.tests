import ./clearance { Records }
import ./licenses { License, Use }
import ./samples { blanket, catalog_of, country, work }
import ./shares { Fraction, Owner, Ownership, Stake }
import ./titles { Match }
import ./works { Work }

// Checks streaming and keeping in three countries. Every song is called 봄날.
fn report_on(catalog: Catalog, held: [License], identities: [Match]) -> Text {
  plan = Plan {
    countries: ["KR", "JP", "US"].map(code => country(code)),
    periods: Map.of_pairs([
      (Use.stream, Period { first: 0, last: 0 }),
      (Use.keep, Period { first: 0, last: last_day }),
    ]),
  }

  records = Records { catalog, licenses: held.group_by(license => license.owner) }
  songs = identities.map(_ => Song { title: "봄날", work_id: none })
  write(plan, songs, identities.map(identity => records.check(identity, plan.needs())), catalog)
}

test "a report has the table, the questions and the owners" {
  catalog = catalog_of([
    ("W1", work("ann=1/3 bo=1/3 ann=1/3")),
    ("W2", work("bo=100%", :medley, "W1 W3 W4")),
    ("W3", work("bo=110%")),
  ])
  held = [
    blanket("bo", Use.all),
    blanket("ann", [:stream]),
    License { ..blanket("ann", [:keep]), territory: :only([country("JP")]) },
  ]
  rivals: List<Listing> = [
    Listing { id: "W1", title: "봄날", writers: ["Ann", "Bo"] },
    Listing { id: "W9", title: "봄 날", other_titles: ["Spring"] },
  ]
  expect report_on(catalog, held, [:work("W1"), :work("W2"), :doubt(:ambiguous(rivals))]) == """
    Checked for
    stream on 1970-01-01
    keep from 1970-01-01, with no end

    Clearance
    #  song  work  stream   keep     countries
    1  봄날  W1    cleared  ask      KR US
    1  봄날  W1    cleared  cleared  JP
    2  봄날  W2    review   review   KR JP US
    3  봄날  ?     review   review   KR JP US

    For a person to decide
    2. 봄날
      A Song (W3) is overclaimed: its shares total 110%.
      W4 isn't in the registry.
    3. 봄날
      The title could mean more than one work. To choose one, put its title and work_id in the list:
        W1: 봄날, by Ann, Bo
        W9: 봄 날 / Spring

    Owners still to be asked
    ann (ann)
      2/3 of A Song (W1), for songs 1, 2
        keep in KR US (first unlicensed on 1970-01-01)

    """
}

test "each reason for a review is put in its own words" {
  catalog = catalog_of([
    ("W1", work("ann=1/3")),
    ("W2", work("ann=100%", :medley)),
    ("W3", work("ann=100%", :arrangement, "W3")),
  ])
  (identity, reason): (Match, Text) = each(
    (:work("W1"), "A Song (W1) has an owner missing: its shares total 1/3."),
    (
      :work("W2"),
      "A Song (W2) is a medley or an arrangement, but the registry doesn't say of what.",
    ),
    (:work("W3"), "A Song (W3) is registered as being made from itself."),
    (:work("W4"), "W4 has a record that can't be used: no shares."),
    (
      :doubt(:not_found([Listing { id: "W5", title: "봄 날" }])),
      "No registered work has exactly this title. To choose one, put its title and work_id in the list:\n    W5: 봄 날",
    ),
  )
  unreadable = Map.of_pairs([(WorkId("W4"), Text("no shares"))])
  report = report_on(Catalog { ..catalog, unreadable }, [], [identity])
  expect report.contains("For a person to decide\n1. 봄날\n  {reason}\n\n")
}

test "an owner's contacts are gathered from all the works that they're asked about" {
  var catalog = Catalog {}
  contacts: [(Str, Text?)] = [("W1", none), ("W2", "a@example.com"), ("W3", "b@example.com")]
  for (id, contact) in contacts {
    stake = Stake {
      owner: Owner { id: "ann", name: "Ann", contact },
      share: Fraction { numerator: 1, denominator: 1 },
    }

    catalog.works[WorkId(id)] = Work {
      ..work(""),
      ownership: Ownership.of([stake]) else panic("small shares"),
    }
  }

  report = report_on(catalog, [], [:work("W1"), :work("W2"), :work("W3"), :work("W2")])
  expect report.contains("\nAnn (ann), a@example.com, b@example.com\n")
}

test "text from a server can't forge a line or drive the terminal" {
  forged = "x\n1  봄날  W1  cleared\u{1b}[2J"
  report = report_on(Catalog {}, [], [:work(WorkId(forged)), :doubt(:wrong_title("W1", forged))])
  expect not report.contains("\u{1b}")
  expect report.lines().count(line => line.starts_with("1  ")) == 1
}
