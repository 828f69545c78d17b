#!/usr/bin/env python3
"""Compares the built program's table and owners with a slow, plain model, on random registries.

The model is written from SPEC.md and README.md. It adds Python's fractions, and tries every day.
"""
import collections
import datetime
import os
import pathlib
import random
import re
import subprocess
import sys
from fractions import Fraction

sys.path.insert(0, str(pathlib.Path(__file__).parent.parent / "demo"))
from servers import serving

USES = ["stream", "keep", "offer"]
COUNTRIES = ["KR", "JP", "US"]
OWNERS = ["ann", "bo", "cy"]
IDS = [f"W{number}" for number in range(8)]
DAYS = [str(datetime.date(2028, 2, 25) + datetime.timedelta(days)) for days in range(9)]
SHOW = 2  # The show's place in DAYS. No license begins or ends on the last, which stands for "ever after".
WHOLE = [["100%"], ["1/2", "50%"], ["1/3", "1/3", "2/6"], ["87.5%", "1/8"], ["0%", "1/1"]]
NOT_WHOLE = [[], ["33.33%"] * 3, ["60%", "40%", "20%"], ["1/3", "66.67%"]]


def random_work(rng, at):
    earlier_or_any = IDS[:at] if rng.random() < 0.9 else IDS + ["lost"]
    contains = rng.sample(earlier_or_any, min(len(earlier_or_any), rng.choice([0, 0, 1, 2])))
    shares = rng.choice(WHOLE if rng.random() < 0.9 else NOT_WHOLE)
    return {
        "id": IDS[at],
        "title": f"T{at}" if rng.random() < 0.9 else "T0",
        "kind": "medley" if contains or rng.random() < 0.05 else "original",
        "contains": contains,
        "shares": [{"owner": {"id": rng.choice(OWNERS), "name": "N"}, "share": share} for share in shares],
    }


def random_license(rng):
    first, last = sorted(rng.choices(DAYS[:-1], k=2))
    return {
        "id": "L",
        "owner": rng.choice(OWNERS),
        "works": rng.choice(["everything", {"only": rng.sample(IDS, 5)}]),
        "uses": rng.sample(USES, rng.randint(1, 3)),
        "countries": {rng.choice(["only", "world_except"]): rng.sample(COUNTRIES, rng.randint(0, 2))},
        "from": first,
        "until": rng.choice([last, None]),
    }


def allows(license, owner, work_id, use, country, day):
    [(kind, countries)] = license["countries"].items()
    return (
        license["owner"] == owner
        and (license["works"] == "everything" or work_id in license["works"]["only"])
        and use in license["uses"]
        and (country in countries) == (kind == "only")
        and license["from"] <= day <= (license["until"] or day)
    )


def fraction(text):
    return Fraction(text[:-1]) / 100 if text.endswith("%") else Fraction(text)


def size(share):
    return fraction(share["share"])


def held(work, owner):
    return sum(size(share) for share in work["shares"] if share["owner"]["id"] == owner)


def judge(works, licenses, work_id, use, country, days, above=()):
    """Returns the verdict, and each (owner, work, first unlicensed day) to ask about."""
    if work_id not in works or work_id in above:
        return "review", set()
    work = works[work_id]
    licensed, asks = 0, set()
    claimed = sum(map(size, work["shares"]))
    for share in work["shares"]:
        owner = share["owner"]["id"]
        bare = [day for day in days if not any(allows(each, owner, work_id, use, country, day) for each in licenses)]
        if not bare:
            licensed += size(share)
        elif size(share) > 0 and claimed <= 1:
            asks.add((owner, work_id, bare[0]))

    is_sound = claimed == 1 and (work["kind"] == "original" or work["contains"])
    verdicts = ["review" if not is_sound else "cleared" if licensed == 1 else "ask"]
    for source in work["contains"]:
        verdict, more = judge(works, licenses, source, use, country, days, (*above, work_id))
        verdicts.append(verdict)
        asks |= more
    return max(verdicts, key=["cleared", "ask", "review"].index), asks


def model(works, licenses, songs, days_by_use):
    table, to_ask, waiting = {}, set(), set()
    for number, (title, chosen) in enumerate(songs, 1):
        fitting = [work["id"] for work in works.values() if work["title"] == title and chosen in ("", work["id"])]
        for use, days in days_by_use.items():
            for country in COUNTRIES:
                work_id = fitting[0] if len(fitting) == 1 else None
                table[number, use, country], asks = judge(works, licenses, work_id, use, country, days)
                to_ask |= {(*ask, use, country) for ask in asks}
                waiting |= {(number, owner, id, held(works[id], owner)) for owner, id, _ in asks}
    return table, to_ask, waiting


def read_report(report):
    _, rows, _, owners = (section.splitlines()[1:] for section in report.split("\n\n"))
    table, to_ask, waiting = {}, set(), set()
    for number, _, _, *cells in map(str.split, rows[1:]):
        table |= {(int(number), use, country): cell for use, cell in zip(USES, cells) for country in cells[3:]}
    for line in owners:
        if found := re.fullmatch(r"N \((\w+)\)", line):
            owner = found[1]
        elif found := re.fullmatch(r"  (\S+) of T\d \((\w+)\), for songs? (.*)", line):
            share, work_id, numbers = found.groups()
            waiting |= {(int(number), owner, work_id, fraction(share)) for number in numbers.split(", ")}
        elif line != "(none)":
            use, countries, day = re.fullmatch(r"    (\w+) in (.*) \(first unlicensed on (.*)\)", line).groups()
            to_ask |= {(owner, work_id, day, use, country) for country in countries.split()}
    return table, to_ask, waiting


seen = collections.Counter()
for seed in range(150):
    rng = random.Random(seed)
    works = {IDS[at]: random_work(rng, at) for at in range(len(IDS))}
    licenses = [random_license(rng) for _ in range(rng.randint(0, 60))]
    songs = [(f"T{at}", rng.choice(["", "", "", IDS[at], rng.choice(IDS)])) for at in range(len(IDS))]
    pathlib.Path("songs.csv").write_text("title,work_id\n" + "".join(f"{title},{id}\n" for title, id in songs))

    command = [os.environ["PROGRAM"], "songs.csv", "--date", DAYS[SHOW], "--countries", ",".join(COUNTRIES)]
    days_by_use = {"stream": [DAYS[SHOW]]}
    for use in ["keep", "offer"]:
        last = rng.randrange(SHOW, len(DAYS))
        days_by_use[use] = DAYS[SHOW : last + 1]
        if last < len(DAYS) - 1:
            command += [f"--{use}-until", DAYS[last]]

    with serving(list(works.values()), licenses, page_size=rng.choice([1, 50])) as environment:
        run = subprocess.run(command, env=environment, stdout=subprocess.PIPE, encoding="utf-8")
    table, to_ask, waiting = model(works, licenses, songs, days_by_use)
    assert read_report(run.stdout) == (table, to_ask, waiting), f"seed {seed}:\n{run.stdout}"
    assert run.returncode == (0 if set(table.values()) == {"cleared"} else 1), f"seed {seed}"
    seen.update((use, verdict) for (_, use, _), verdict in table.items())

assert len(seen) == 9 and min(seen.values()) > 100, f"some verdicts were hardly tried: {seen}"
