#!/usr/bin/env python3
"""Stands in for both servers, with the made-up works and licenses in data.json.

    demo/servers.py COMMAND...

runs the command with REGISTRY_URL, LICENSES_URL and LICENSES_TOKEN set, and then stops.
"""
import collections
import contextlib
import http.server
import json
import os
import pathlib
import subprocess
import sys
import threading
import unicodedata
import urllib.parse

TOKEN = "placeholder-token"
HANGUL_PUNCTUATION = unicodedata.normalize("NFKD", "ㅡㅣㆍ\u3164\u115f")  # A dash, a bar, a dot and two blanks.


def search_key(title):
    """Returns the letters and digits before the first bracket. If titles are rivals, one's key begins the other's."""
    key = ""
    for character in unicodedata.normalize("NFKD", title).upper().casefold():
        category = unicodedata.category(character)
        if category == "Ps" or character in "<«‹≪":
            break
        if category in ("Ll", "Lu", "Lo", "Nd") and character not in HANGUL_PUNCTUATION:
            key += character
    return key


class Handler(http.server.BaseHTTPRequestHandler):
    protocol_version = "HTTP/1.1"
    disable_nagle_algorithm = True

    def handle(self):
        with contextlib.suppress(ConnectionError):  # The program hangs up on other calls when one fails.
            super().handle()

    def do_GET(self):
        url = urllib.parse.urlsplit(self.path)
        query = dict(urllib.parse.parse_qsl(url.query))
        work_id = urllib.parse.unquote(url.path.removeprefix("/works/"))
        if url.path == "/works":
            self.send_page("works", self.server.search(query["title"]), query)
        elif work_id in self.server.by_id:
            self.send(200, self.server.by_id[work_id])
        elif url.path != "/licenses":
            self.send(404, {})
        elif self.headers["Authorization"] != f"Bearer {TOKEN}":
            self.send(401, {})
        else:
            self.send_page("licenses", self.server.by_owner[query["owner"]], query)

    def send_page(self, name, items, query):
        start = int(query.get("after", 0))
        end = start + self.server.page_size
        self.send(200, {name: items[start:end], "next": str(end) if end < len(items) else None})

    def send(self, status, value):
        body = json.dumps(value).encode()
        self.send_response(status)
        self.send_header("Content-Type", "application/json")
        self.send_header("Content-Length", str(len(body)))
        self.end_headers()
        self.wfile.write(body)

    def log_message(self, *_):
        pass


class Server(http.server.ThreadingHTTPServer):
    request_queue_size = 64

    def __init__(self, works, licenses, page_size, search_key):
        super().__init__(("127.0.0.1", 0), Handler)
        self.page_size = page_size
        self.search_key = search_key
        self.by_id = {work["id"]: work for work in works}
        self.listings = []
        self.by_owner = collections.defaultdict(list)
        for work in works:
            listing = {key: work[key] for key in ("id", "title", "other_titles", "writers") if key in work}
            for title in [work["title"], *work.get("other_titles", [])]:
                self.listings.append((search_key(title), listing))
        for license in licenses:
            self.by_owner[license["owner"]].append(license)

    def search(self, title):
        wanted = self.search_key(title)
        return [listing for key, listing in self.listings if key.startswith(wanted) or wanted.startswith(key)]


@contextlib.contextmanager
def serving(works, licenses, page_size=2, search_key=search_key):
    """Serves on a free loopback port, and gives the environment in which to run the program."""
    with Server(works, licenses, page_size, search_key) as server:
        threading.Thread(target=server.serve_forever, args=[0.01], daemon=True).start()
        url = f"http://127.0.0.1:{server.server_port}"
        try:
            yield {**os.environ, "REGISTRY_URL": url, "LICENSES_URL": url, "LICENSES_TOKEN": TOKEN}
        finally:
            server.shutdown()


if __name__ == "__main__":
    if len(sys.argv) < 2:
        sys.exit(__doc__)
    data = json.loads(pathlib.Path(__file__).with_name("data.json").read_bytes())
    with serving(data["works"], data["licenses"]) as environment:
        sys.exit(subprocess.run(sys.argv[1:], env=environment).returncode)
