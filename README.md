# Song List Rights Check

Tells a virtual performer's staff which songs of a planned list can be streamed, kept online or offered in each country. It finds each song in a rights registry, follows medleys and arrangements back to their originals, and joins the owners' shares to the agency's licenses. It prints a clearance table, what a person has to decide, and the owners still to be asked.

## Try it
`stet build` writes the program to tmp/main. This runs it against stand-in servers with made-up songs, and needs Python 3:

    demo/servers.py tmp/main demo/songs.csv --date 2027-02-14 --countries KR,JP,US --keep-until 2027-12-31

The whole report is in [demo/report.txt](demo/report.txt). Here's part of it:

    #  song          work  stream   keep     offer    countries
    1  별빛 산책     W1    cleared  cleared  ask      KR JP
    1  별빛 산책     W1    cleared  ask      ask      US
    3  첫눈          ?     review   review   review   KR JP US

    Owners still to be asked
    Aoi Publishing (O2), license@aoi.example
      1/3 of 별빛 산책 (W1), for songs 1, 2
        keep in US (first unlicensed on 2027-07-01)

**cleared** means go ahead. **ask** means that licenses from the listed owners are all that's missing. **review** means that a person has to look first, and the report says why.

## Using it
Set `REGISTRY_URL`, `LICENSES_URL` and `LICENSES_TOKEN` for your own servers. [API.md](API.md) says what they have to answer.

The list is a UTF-8 CSV file with a `title` column. To settle an ambiguous title, put the chosen work's id in a `work_id` column. Other columns are ignored.

| Option | |
|-|-|
| `--date 2027-02-14` | The day of the show. Streaming is checked for that day, and the other uses from it on. |
| `--countries KR,JP,US` | ISO 3166 codes. |
| `--uses stream,keep` | Which of `stream` (live), `keep` (the recording stays online) and `offer` (as a download or release) to check. All three by default. |
| `--keep-until DATE`, `--offer-until DATE` | The last day of that use. Without one, only licenses that never run out will clear it. |

It exits with 0 if everything is cleared, 1 if something isn't, 2 for a mistake in the command, the settings or the list, 3 if a server failed (and then prints no report), and 4 if the report couldn't be written.

## What's proved, and what's tested
Proved, for any works and licenses once they've been read:
- A song is cleared only if, for it and every work inside it at any depth, the registered shares total exactly the whole and so do the licensed ones. A share is licensed only if its owner's licenses name the work, the use and the country on every day that's needed.
- If all that's so, the song is cleared, unless its registration is circular or has a medley or an arrangement of nothing.
- If an owner of any work in a song has allowed only streaming, the song is never cleared to keep or offer.
- A song with an overclaimed work anywhere inside it goes to a person.
- If the search finds two works with the very title that was planned, neither is picked, and a song with no work picked goes to a person.
- For each identified song, use and country, the owners to ask are exactly those with an unlicensed share in the works that were found inside it, apart from overclaimed works.
- Putting a work's shares over one denominator changes none of them.

Only tested: which titles count as alike, that no unrelated work is counted as inside a song, finding circular registrations, reading the options, the list and the servers' answers, gathering the owners of the whole list, and printing the report. So is the rule that a failing server gets nothing cleared, with simulated errors, hangs and lost replies. The built program is also compared with a plain model on 150 random registries, and run on a list of 1,000 medleys and on one that's 1,000 levels deep.
