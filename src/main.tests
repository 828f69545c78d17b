// These tests run the real main against fakes of the two servers, on a simulated network.
import server/scenarios {
  Behavior, CommandResult, FakeResponse, PeerRequest, Peers, checkpoint, peer_address, run_command,
  set_peer, set_peer_behavior, start_command, write_file,
}

with scenarios

// ## The fake servers
// "Medley" (M) contains Ann's "Spring" (S), and Bo arranged it. Two works are called "Rain", and
// the second is on the search's second page. Each work's other title is its title and "Song". Ann
// allows only streaming, and Bo allows everything. The search for "Hail" is out of date, and finds
// the first "Rain".

// A call to `odd_route` gets its usual body, but with `odd_status`.
shared type Servers { odd_route: List<Text> = [], odd_status: Int = 200 }

Servers is Peers {
  fn respond(edit self, request: PeerRequest) -> FakeResponse {
    expect request.route[0] == "GET" and request.header("accept") == "application/json"
    status = if request.route == @odd_route { @odd_status } else { 200 }
    if request.peer == "registry" {
      expect request.header("authorization") is none  // The agency's token is never sent here.
      body = registry_body(request) else return FakeResponse { status: 404 }
      return FakeResponse { status, body }
    }

    if request.header("authorization") != "Bearer placeholder-token" {
      return FakeResponse { status: 401 }
    }

    owner = request.query["owner"]
    permits = if owner == "ann" { `["stream"]` } else { `["stream", "keep", "offer"]` }
    FakeResponse {
      status,
      body: """
        \{"licenses": [\{"id": "L", "owner": "{owner}", "works": "everything", "uses": {permits},
          "countries": \{"world_except": ["US"]\}, "from": "2027-01-01", "until": "2027-12-31"\}]\}
        """,
    }
  }
}

with Peers = Servers {}

fn registry_body(request: PeerRequest) -> Text? {
  match request.route {
    ["GET", "works"] => match (request.query["title"], request.query.has("after")) {
      ("Medley", _) => `{"works": [{"id": "M", "title": "Medley"}]}`
      ("Rain", false) => `{"works": [{"id": "R1", "title": "Rain"}], "next": "2"}`
      ("Rain", true) => `{"works": [{"id": "R2", "title": "Rain"}]}`
      ("Hail", _) => `{"works": [{"id": "R1", "title": "Hail"}]}`
      else => `{"works": []}`
    }
    ["GET", "works", "M"] => work_body("M", "Medley", "medley", `["S"]`, "bo")
    ["GET", "works", "S"] => work_body("S", "Spring", "original", "[]", "ann")
    ["GET", "works", "R1"] => work_body("R1", "Rain", "original", "[]", "bo")
    else => none
  }
}

fn work_body(id: Str, title: Str, kind: Str, contains: Str, owner: Str) -> Text {
  """
    \{"id": "{id}", "title": "{title}", "other_titles": ["{title} Song"],
     "kind": "{kind}", "contains": {contains}, "shares": [
      \{"owner": \{"id": "{owner}", "name": "Owner", "contact": "{owner}@example.com"\},
       "share": "100%"\}]\}
    """
}

// ## Running the tool

fn with_servers(scene: fn()) {
  variables: [Str] = [
    "REGISTRY_URL={peer_address("registry")}",
    "LICENSES_URL={peer_address("agency")}",
    "LICENSES_TOKEN=placeholder-token",
  ]
  files: [(Str, [u8])] = [
    ("medley.csv", "title\nMedley\n"),
    ("all.csv", "title,work_id\nMedley,\nRain,\nRain,R1\nSnow,R1\nSnow,\nSnow,X\n"),
  ]
  scenarios.run(main, autostart: false, settings: variables, files: files, scene)
}

const check_all =
  "all.csv --date 2027-02-14 --countries KR,US --uses stream,keep --keep-until 2027-12-31"

const full_report = """
  Checked for
  stream on 2027-02-14
  keep from 2027-02-14 to 2027-12-31

  Clearance
  #  song    work  stream   keep     countries
  1  Medley  M     cleared  ask      KR
  1  Medley  M     ask      ask      US
  2  Rain    ?     review   review   KR US
  3  Rain    R1    cleared  cleared  KR
  3  Rain    R1    ask      ask      US
  4  Snow    ?     review   review   KR US
  5  Snow    ?     review   review   KR US
  6  Snow    X     review   review   KR US

  For a person to decide
  2. Rain
    The title could mean more than one work. To choose one, put its title and work_id in the list:
      R1: Rain
      R2: Rain
  4. Snow
    The list gives the work_id R1, but that work is Rain.
  5. Snow
    No registered work has this title.
  6. Snow
    X isn't in the registry.

  Owners still to be asked
  Owner (ann), ann@example.com
    100% of Spring (S), for song 1
      stream in US (first unlicensed on 2027-02-14)
      keep in KR US (first unlicensed on 2027-02-14)
  Owner (bo), bo@example.com
    100% of Medley (M), for song 1
      stream in US (first unlicensed on 2027-02-14)
      keep in US (first unlicensed on 2027-02-14)
    100% of Rain (R1), for song 3
      stream in US (first unlicensed on 2027-02-14)
      keep in US (first unlicensed on 2027-02-14)

  """

// ## Tests

test "a list gets its table, its questions and its owners" {
  with_servers(() => {
    expect run_command(check_all) == CommandResult { exit_code: 1, stdout: full_report }
  })
}

test "it exits with 0 only if every use that was asked about is cleared" {
  with_servers(() => {
    expect run_command("medley.csv --date 2027-12-31 --countries KR,JP --uses stream").exit_code
      == 0
    expect run_command("medley.csv --date 2028-01-01 --countries KR,JP --uses stream").exit_code
      == 1
    expect run_command("medley.csv --date 2027-12-31 --countries KR,JP").exit_code == 1
  })
}

test "a work_id can stand beside one of the work's other titles" {
  with_servers(() => {
    write_file("other.csv", "title,work_id\nRain Song,R1\n")
    expect run_command("other.csv --date 2027-02-14 --countries KR --uses stream").exit_code == 0
  })
}

test "a work that the search found isn't cleared if its own record has another title" {
  with_servers(() => {
    write_file("hail.csv", "title\nHail\n")
    result = run_command("hail.csv --date 2027-02-14 --countries KR --uses stream")
    expect result.exit_code == 1 and not result.stdout.contains("cleared")
    expect result.stdout.contains("1. Hail\n  The search found R1, but that work is Rain.\n")
  })
}

test "a mistake in the command or the list exits with 2, and says what it is" {
  (command, message) = each(
    ("medley.csv --countries KR", "--date"),
    ("medley.csv --date 2027-02-30 --countries KR", "--date"),
    ("medley.csv --date 2027-02-14 --countries UK", "and not UK"),
    ("medley.csv --date 2027-02-14 --countries US --countries KR", "--countries"),
    ("lost.csv --date 2027-02-14 --countries KR", "no such file"),
    ("empty.csv --date 2027-02-14 --countries KR", "it has no songs"),
  )
  with_servers(() => {
    write_file("empty.csv", "title\n")
    result = run_command(command)
    expect result.exit_code == 2 and result.stdout == "" and result.stderr.contains(message)
  })
}

test "if either server is down or talks nonsense, there's no report" {
  (peer, name) = each(("registry", "the registry"), ("agency", "the license server"))
  behavior = each(
    Behavior { response: :status(503) },
    Behavior { response: :status(401) },
    Behavior { response: :status(404) },
    Behavior { body: "<html>" },
    Behavior { delay: 1m },
  )
  with_servers(() => {
    set_peer_behavior(peer, behavior)
    result = run_command(check_all)
    expect result.exit_code == 3 and result.stdout == "" and result.stderr.contains("{name} failed")
  })
}

test "an answer that may be partial clears nothing, even if its JSON is whole" {
  route = each("GET works", "GET works M", "GET works S", "GET licenses")
  status = each(202, 203, 206)
  command = "medley.csv --date 2027-02-14 --countries KR --uses stream"
  with_servers(() => {
    expect run_command(command).exit_code == 0

    Peers.odd_route = route.words().map(word => Text(word))
    Peers.odd_status = status
    result = run_command(command)
    expect result.exit_code == 3 and result.stdout == "" and result.stderr.contains("{status}")
  })
}

test "a call that fails or hangs is tried four times" {
  behavior =
    each(Behavior { response: :status(each(429, 500, 502, 503, 504)) }, Behavior { delay: 11s })
  with_servers(() => {
    set_peer_behavior("registry", behavior)
    since = checkpoint()
    expect run_command("medley.csv --date 2027-02-14 --countries KR").exit_code == 3
    expect since.outgoing_calls("GET /works").size == 4
  })
}

test "whatever calls fail, the report is the right one or there's none" {
  with_servers(() => {
    set_peer("registry", :flaky(20))
    set_peer("agency", :flaky(20))
    result = simulate(only: [], () => run_command(check_all))
    expect (result.exit_code, result.stdout) == (1, full_report)
      or (result.exit_code, result.stdout) == (3, "")
  })
}

test "a report that can't be written exits with 4" {
  with_servers(() => {
    process = start_command(check_all)
    process.close_output()
    expect process.wait_for_exit(1m) == 4
  })
}

// ## How many calls are made at once
// These servers take a second to answer. Each title is a work of its own, with an owner of its own.

shared type SlowServers { arrivals: List<(Text, Moment)> = [] }

SlowServers is Peers {
  fn respond(edit self, request: PeerRequest) -> FakeResponse {
    (kind, body): (Text, Text) = match request.route {
      ["GET", "works"] => {
        title = request.query["title"]
        ("search", "\{\"works\": [\{\"id\": \"{title}\", \"title\": \"{title}\"\}]\}")
      }
      ["GET", "works", id] => ("work", work_body(id, id, "original", "[]", id))
      else => ("licenses", `{"licenses": []}`)
    }

    @arrivals.push((kind, request.at))
    FakeResponse { body, delay_ms: 1000 }
  }
}

test "the servers get eight calls at once, and never more" with Peers = SlowServers {} {
  with_servers(() => {
    var list = "title\n"
    for number in 0..20 { list.add("T{number}\n") }
    write_file("long.csv", list)
    expect run_command("long.csv --date 2027-02-14 --countries KR").exit_code == 1
  })

  arrivals = Peers.arrivals
  var most_at_once = Map<Text, Int>()
  for (kind, now) in arrivals {
    edit most = most_at_once.get_or_insert(kind, 0)
    most = max(most, arrivals.count(((_, began)) => began <= now < began + 1s))
  }

  expect most_at_once == Map.of_pairs([("search", 8), ("work", 8), ("licenses", 8)])
}
