#!/usr/bin/env python3
"""Runs the built program on far more than a show needs: a long list, a large catalog and a deep one."""
import os
import pathlib
import subprocess
import sys

sys.path.insert(0, str(pathlib.Path(__file__).parent.parent / "demo"))
from servers import serving

COUNTRIES = "KR JP US TW TH ID PH VN SG MY CA MX BR GB FR DE ES IT AU NZ".split()


def work(id, owners, contains=()):
    shares = [{"owner": {"id": owner, "name": owner}, "share": f"1/{len(owners)}"} for owner in owners]
    return {"id": id, "title": id, "kind": "medley" if contains else "original", "contains": contains, "shares": shares}


def license(owner, works):
    return {
        "id": "L", "owner": owner, "works": works, "uses": ["stream", "keep", "offer"],
        "countries": {"world_except": []}, "from": "2027-01-01", "until": None,
    }


def check(titles, works, licenses):
    pathlib.Path("songs.csv").write_text("\n".join(["title", *titles]))
    command = [os.environ["PROGRAM"], "songs.csv", "--date", "2027-02-14", "--countries", ",".join(COUNTRIES)]
    with serving(works, licenses, page_size=500) as environment:
        run = subprocess.run(command, env=environment, stdout=subprocess.PIPE, encoding="utf-8")
    assert run.returncode == 1, run.returncode
    return run.stdout


# A thousand medleys of three songs each. One publisher has a share of all, and licenses each singly but the last.
originals = [work(f"S{at}", ["publisher", f"writer{at % 500}"]) for at in range(3000)]
medleys = [work(f"M{at}", ["publisher"], [f"S{3 * at + n}" for n in range(3)]) for at in range(1000)]
licenses = [license("publisher", {"only": [each["id"]]}) for each in medleys + originals[:-1]]
licenses += [license(f"writer{at}", "everything") for at in range(500)]
report = check([medley["id"] for medley in medleys], medleys + originals, licenses)
assert report.count("cleared") == 3 * 999
assert "50% of S2999 (S2999), for song 1000\n" in report

# Each of 1,000 levels has two works, which both contain both of the next. Only the last original is unlicensed.
ladder = [work(f"{side}{at}", ["ann"], [f"A{at + 1}", f"B{at + 1}"]) for at in range(1000) for side in "AB"]
report = check(["A0"], ladder + [work("A1000", ["ann"]), work("B1000", ["bo"])], [license("ann", "everything")])
assert "cleared" not in report and "100% of B1000 (B1000), for song 1\n" in report
