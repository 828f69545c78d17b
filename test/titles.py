#!/usr/bin/env python3
"""Compares the works that the built program picks with a slow, plain model, on random titles.

The model is written from NOTES.md. It lists every way to read a title, and uses Python's own Unicode tables.
Each list is checked twice: with a search that returns the whole registry, and with the demo's, which mustn't hide a rival.
"""
import collections
import csv
import os
import pathlib
import random
import re
import subprocess
import sys
import unicodedata

sys.path.insert(0, str(pathlib.Path(__file__).parent.parent / "demo"))
from servers import search_key, serving

WORDS = ["I", "Want", "You", "Back", "Live", "봄", "날", "꿈", "はる", "ばる", "Café", "Cafe", "2", "3"]
BETWEEN = [" ", " ", " ", "", "  ", "\u3000", "-", ", ", "! ", "·", "'", "~"]
BRACKETS = ["()", "[]", "{}", "<>", "（）", "【】", "〈〉", "《》", "「」", "〔〕", "«»"]


def random_title(rng, words):
    """Returns the words with random punctuation, and with brackets around some runs of them."""
    pieces = list(words)
    while rng.random() < 0.4:
        first, last = sorted(rng.choices(range(len(pieces)), k=2))
        opening, closing = rng.choice(BRACKETS)
        pieces[first : last + 1] = [opening + rng.choice(BETWEEN).join(pieces[first : last + 1]) + closing]
    return rng.choice(BETWEEN).join(pieces)


def varied(rng, words):
    at = rng.randint(0, len(words))
    return rng.choice([words, words[:at] + [rng.choice(WORDS)] + words[at:], rng.sample(WORDS, 2)])


def retyped(rng, title):
    return unicodedata.normalize(rng.choice(["NFC", "NFD", "NFKC"]), rng.choice([title, title.upper()]))


def plain(title):
    return " ".join(unicodedata.normalize("NFKC", title).casefold().split())


def readings(title):
    """Returns the title's letters and digits, for each choice of parts in brackets to leave out."""
    part = re.search(r"[(\[{<【〈《「〔«]([^(\[{<【〈《「〔«]*?)[)\]}>】〉》」〕»]", title)
    if not part:
        return {"".join(filter(str.isalnum, title))}
    before, after = title[: part.start()], title[part.end() :]
    return readings(before + after) | readings(before + part[1] + after)


def model(works, title, chosen):
    """Returns the id of the work that's picked, or "?", and the ids of the rivals that a person is shown."""
    titles = {work["id"]: [plain(each) for each in [work["title"], *work["other_titles"]]] for work in works}
    exact = [id for id in titles if plain(title) in titles[id]]
    alike = [id for id in titles if any(readings(plain(title)) & readings(each) for each in titles[id])]
    if chosen:
        return chosen if chosen in exact else "?", []
    if len(alike) > 1:
        return "?", alike
    return exact[0] if exact else "?", []


def read_report(report):
    _, rows, questions, _ = report.split("\n\n")
    picked = re.findall(r"(W\d|\?) +(cleared|review) +KR$", rows, re.M)
    assert all((id == "?") == (verdict == "review") for id, verdict in picked), report
    shown = re.findall(r"^(\d+)\. .*\n  The title could mean .*\n((?:    .*\n)+)", questions + "\n", re.M)
    rivals = {int(number): re.findall(r"^    (W\d):", lines, re.M) for number, lines in shown}
    return [(id, rivals.get(number, [])) for number, (id, _) in enumerate(picked, 1)]


shares = [{"owner": {"id": "ann", "name": "Ann"}, "share": "100%"}]
license = {
    "id": "L", "owner": "ann", "works": "everything", "uses": ["stream"],
    "countries": {"world_except": []}, "from": "2027-01-01", "until": None,
}

seen = collections.Counter()
for seed in range(150):
    rng = random.Random(seed)
    words = rng.sample(WORDS, rng.randint(1, 4))
    works, songs = [], []
    for at in range(4):
        titles = [random_title(rng, varied(rng, words)) for _ in range(rng.choice([1, 1, 2]))]
        works.append({
            "id": f"W{at}", "title": titles[0], "other_titles": titles[1:],
            "kind": "original", "contains": [], "shares": shares,
        })
        for title in [*titles, random_title(rng, words)]:
            songs.append((retyped(rng, title), rng.choice(["", "", "", f"W{at}"])))

    with open("songs.csv", "w", encoding="utf-8", newline="") as file:
        csv.writer(file).writerows([("title", "work_id"), *songs])
    command = [os.environ["PROGRAM"], "songs.csv", "--date", "2027-02-14", "--countries", "KR", "--uses", "stream"]
    expected = [model(works, title, chosen) for title, chosen in songs]
    for key in [lambda title: "", search_key]:
        with serving(works, [license], page_size=3, search_key=key) as environment:
            run = subprocess.run(command, env=environment, stdout=subprocess.PIPE, encoding="utf-8")
        assert read_report(run.stdout) == expected, f"seed {seed}: expected {expected}\n{run.stdout}"

    seen.update((bool(chosen), id != "?", bool(rivals)) for (_, chosen), (id, rivals) in zip(songs, expected))

assert len(seen) == 5 and min(seen.values()) > 50, f"some outcomes were hardly tried: {seen}"
