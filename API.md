# The two servers
The program only sends GET requests, at most eight at a time, and expects JSON with the status 200. Any other 2xx, such as 206, counts as a failure, since it may be only part of the answer. A call that times out (after 10 seconds) or gets a 429, 500, 502, 503 or 504 is tried up to four times. [demo/servers.py](demo/servers.py) is a working example of both servers.

A list may come in pages. Every page but the last has a cursor in `next`, which the program sends back as `&after=CURSOR`.

## The registry, at `REGISTRY_URL`
It's sent no token. Fields that aren't shown here are ignored.

### `GET /works?title=TITLE`
```json
{"works": [{"id": "W1", "title": "별빛 산책", "other_titles": ["Starlight Walk"], "writers": ["김서연"]}], "next": null}
```
`other_titles` and `writers` are optional. The search should be generous: the program discards what doesn't fit, but it can only notice an ambiguous title among the works that it's shown. So it has to look at other titles too, and include those that differ in case, Unicode form, spacing, punctuation or a part in brackets. `TITLE` is sent in Unicode's NFC form.

### `GET /works/ID`
```json
{
  "id": "W4", "title": "Night Medley", "other_titles": [], "kind": "medley", "contains": ["W1", "W3"],
  "shares": [
    {"owner": {"id": "O1", "name": "한울뮤직", "contact": "rights@hanul.example"}, "share": "3/4"},
    {"owner": {"id": "O3", "name": "Dana Reyes"}, "share": "25%"}
  ]
}
```
- `kind` is `original`, `arrangement` or `medley`, and `contains` lists the works that this one is directly made from.
- A `share` is a string with a fraction or a percentage. The shares are of this work itself, and those of the works that it contains are counted separately.
- `other_titles` and `contact` are optional, but a song is only cleared under a title that's in this record. An unknown id gets a 404 or a 410.
- `ID` is percent-encoded, so a slash in it is sent as `%2F`. An id that could lead to another address, such as `..` or `%2e`, is never sent, and its songs go to a person.

## The agency's licenses, at `LICENSES_URL`
It's sent `LICENSES_TOKEN` as a bearer token, so the address has to be https, or on the same machine.

### `GET /licenses?owner=ID`
```json
{
  "licenses": [{
    "id": "L3", "owner": "O2", "works": {"only": ["W1"]}, "uses": ["stream", "keep"],
    "countries": {"only": ["KR", "JP"]}, "from": "2026-07-01", "until": "2027-06-30"
  }],
  "next": null
}
```
- `owner` and `works` use the registry's ids. `works` can also be `"everything"`, for all that the owner has a share in.
- `uses` has any of `stream`, `keep` and `offer`.
- `countries` can also be `{"world_except": ["US"]}`, with an empty list for the whole world.
- `from` and `until` are both included. `until` is null for a license that has no end.
- Every field of a license is required, and no other is allowed, since one that the program doesn't know might be a restriction. A page can have only `licenses` and `next`.
- An owner who has granted nothing gets an empty list, and not a 404.
