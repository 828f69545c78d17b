// Writes what staff read: the clearance table, what a person has to decide, and the owners to ask.
import printf
import time
import unicode
import ./asking { Request }
import ./clearance { Finding, Verdict }
import ./countries { Country }
import ./licenses { Day, Period, WorkId, last_day }
import ./plan { Plan }
import ./shares { OwnerId }
import ./song_list { Song }
import ./titles { Doubt, Listing }
import ./works { Catalog, Flaw }

// There's one finding for each song.
pub fn write(plan: Plan, songs: [Song], findings: [Finding], catalog: Catalog) -> Text {
  require songs.size == findings.size

  [
    section("Checked for", plan.periods.map((use, period) => "{use} {days(period)}")),
    "Clearance\n" + clearance_table(plan, songs, findings),
    section("For a person to decide", questions(songs, findings, catalog)),
    section("Owners still to be asked", owners_to_ask(findings, catalog)),
  ].join("\n")
}

// Titles and names come from outside, so they mustn't be able to add a line or move the cursor.
fn section(heading: Str, lines: [Text]) -> Text {
  var text = "{heading}\n"
  if lines.is_empty() { text.add("(none)\n") }
  for line in lines { text.add("{printf.replace_control_chars(line)}\n") }
  text
}

fn date(day: Day) -> time.Date { time.Date.from_day_number(day) }

fn days(period: Period) -> Text {
  if period.first == period.last { return "on {date(period.first)}" }
  if period.last == last_day { return "from {date(period.first)}, with no end" }
  "from {date(period.first)} to {date(period.last)}"
}

fn codes(countries: [Country]) -> Text { countries.map(country => "{country}").join(" ") }

fn work_name(catalog: Catalog, id: WorkId) -> Text {
  if catalog.works.get(id) is some(work) { "{work.title} ({id})" } else { "{id}" }
}

// ## The clearance table

// A song has one row for each group of countries in which its verdicts are the same.
fn clearance_table(plan: Plan, songs: [Song], findings: [Finding]) -> Text {
  var rows: List<List<Text>> = []
  rows.push(["#", "song", "work"] + plan.periods.map((use, _) => "{use}") + ["countries"])
  for at, finding in findings {
    work: Text = if finding.identity is :work(id) { "{id}" } else { "?" }
    var groups = Map<List<Verdict>, List<Country>>()
    for country, answers in finding.answers.group_by(answer => answer.need.country) {
      groups.get_or_insert(answers.map(answer => answer.verdict), []).push(country)
    }

    for verdicts, countries in groups {
      cells = verdicts.map(verdict => "{verdict}")
      rows.push(["{at + 1}", songs[at].title, work] + cells + [codes(countries)])
    }
  }

  unicode.format_table(rows, [:right])
}

// ## For a person to decide

fn questions(songs: [Song], findings: [Finding], catalog: Catalog) -> List<Text> {
  var lines = List<Text>()
  for at, finding in findings {
    reasons = match finding.identity {
      :doubt(doubt) => describe_doubt(songs[at], doubt)
      :work(_) => finding.problems.map(problem => {
        "{work_name(catalog, problem.work)} {describe_flaw(problem.flaw)}"
      })
    }

    if not reasons.is_empty() { lines.push("{at + 1}. {songs[at].title}") }
    for reason in reasons { lines.push("  {reason}") }
  }

  lines
}

fn describe_doubt(song: Song, doubt: Doubt) -> List<Text> {
  match doubt {
    :ambiguous(listings) => choices("The title could mean more than one work.", listings)
    :not_found([]) => ["No registered work has this title."]
    :not_found(listings) => choices("No registered work has exactly this title.", listings)
    :wrong_title(id, title) => {
      source = if song.work_id is none { "The search found" } else { "The list gives the work_id" }
      ["{source} {id}, but that work is {title}."]
    }
  }
}

fn choices(reason: Str, listings: [Listing]) -> List<Text> {
  ["{reason} To choose one, put its title and work_id in the list:"] + listings.map(listing => {
    titles = ([listing.title] + listing.other_titles).join(" / ")
    writers: Text = if listing.writers.is_empty() {
      ""
    } else {
      ", by {listing.writers.join(", ")}"
    }

    "  {listing.id}: {titles}{writers}"
  })
}

fn describe_flaw(flaw: Flaw) -> Text {
  match flaw {
    :missing => "isn't in the registry."
    :unreadable(reason) => "has a record that can't be used: {reason}."
    :overclaimed(total) => "is overclaimed: its shares total {total}."
    :underclaimed(total) => "has an owner missing: its shares total {total}."
    :no_originals => "is a medley or an arrangement, but the registry doesn't say of what."
    :circular => "is registered as being made from itself."
  }
}

// ## Owners still to be asked

fn owners_to_ask(findings: [Finding], catalog: Catalog) -> List<Text> {
  var lines = List<Text>()
  for owner, by_work in asking.requests(findings) {
    lines.push(owner_heading(catalog, owner, by_work.keys()))
    for id, request in by_work { lines.append(request_lines(catalog, owner, id, request)) }
  }

  lines
}

// Each work's record describes its owners, and only some may have a contact.
fn owner_heading(catalog: Catalog, owner: OwnerId, works: [WorkId]) -> Text {
  mentions = works
    .flat_map(id => catalog.works[id].ownership.shares.map(share => share.owner))
    .filter(mention => mention.id == owner)
  contacts = Set.of(mentions.filter_map(mention => mention.contact)).keys()
  (["{mentions[0].name} ({owner})"] + contacts).join(", ")
}

fn request_lines(catalog: Catalog, owner: OwnerId, id: WorkId, request: Request) -> List<Text> {
  ownership = catalog.works[id].ownership
  parts = ownership.shares.filter(share => share.owner.id == owner).sum(share => share.parts)
  noun = if request.songs.size == 1 { "song" } else { "songs" }
  numbers = request.songs.map(number => "{number}").join(", ")

  var lines = List<Text>()
  lines.push("  {ownership.fraction(parts)} of {work_name(catalog, id)}, for {noun} {numbers}")
  for (use, day) in request.countries.keys().sorted_by(((use, day)) => (Int(use), day)) {
    countries = codes(request.countries[(use, day)].keys())
    lines.push("    {use} in {countries} (first unlicensed on {date(day)})")
  }

  lines
}
