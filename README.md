# Song List Rights Check

Tells a virtual performer's staff which songs of a planned list can be streamed, kept online or offered in each country. It finds each song in a rights registry, follows medleys and arrangements back to their originals, and joins the owners' shares to the agency's licenses. It prints a clearance table, what a person has to decide, and the owners still to be asked.

## Try it
`stet build` writes the program to tmp/main. This runs it against stand-in servers with made-up songs, and needs Python 3:

    demo/servers.py tmp/main demo/songs.csv --date 2027-02-14 --countries KR,JP,US --keep-until 2027-12-31

The whole report is in [demo/report.txt](demo/report.txt). Here's part of it:

    #  song          work  stream   keep     offer    countries
    1  별빛 산책     W1    cleared  cleared  ask      KR JP
    1  별빛 산책     W1    cleared  ask      ask      US
    3  첫눈          ?     review   review   review   KR JP US

    Owners still to be asked
    Aoi Publishing (O2), license@aoi.example
      1/3 of 별빛 산책 (W1), for songs 1, 2
        keep in US (first unlicensed on 2027-07-01)

**cleared** means go ahead. **ask** means that licenses from the listed owners are all that's missing. **review** means that a person has to look first, and the report says why.

## Using it
Set `REGISTRY_URL`, `LICENSES_URL` and `LICENSES_TOKEN` for your own servers. [API.md](API.md) says what they have to answer.

The list is a UTF-8 CSV file with a `title` column. To settle an ambiguous title, put the chosen work's id in a `work_id` column. Other columns are ignored.

| Option | |
|-|-|
| `--date 2027-02-14` | The day of the show. Streaming is checked for that day, and the other uses from it on. |
| `--countries KR,JP,US` | ISO 3166 codes. |
| `--uses stream,keep` | Which of `stream` (live), `keep` (the recording stays online) and `offer` (as a download or release) to check. All three by default. |
| `--keep-until DATE`, `--offer-until DATE` | The last day of that use. Without one, only licenses that never run out will clear it. |

It exits with 0 if everything is cleared, 1 if something isn't, 2 for a mistake in the command, the settings or the list, 3 if a server failed (and then prints no report), and 4 if the report couldn't be written.

## What's proved, and what's tested
The proofs start from the options, the list's songs and the servers' answers once those have been parsed, and stop before the report is printed. They cover the runs that finish: nothing proves that the program ends or never panics.

### Proved
**Clearing a song**
- A song is cleared only if, for it and every work inside it at any depth, the registered shares total exactly the whole and so do the licensed ones. A share is licensed only if its owner's licenses name the work, the use and the country on every day that's needed.
- If all that's so for an identified song, it's cleared, unless a work in it is made from itself or is a medley or an arrangement of nothing. No unrelated work can hold it up.
- If an owner of more than 0% of any work in a song has allowed only streaming, the song is never cleared to keep or offer.
- A song goes to a person if a work anywhere inside it is overclaimed or is made from itself.

**Titles**
- A search picks a work only if it has the planned title, and no other work that was found has a title that could be confused with it. A work that has the title and no such rival is picked.
- Two titles could be confused just if they have the same letters and digits once some of their parts in brackets are left out. So spacing, punctuation and an added part in brackets never tell two titles apart. Which characters count as letters or brackets, and ignoring case and Unicode form, are only tested.
- A work that was picked, by a search or by a `work_id`, is refused just if its own record doesn't have the planned title, as its main title or another.
- A song with no work picked goes to a person.

**Owners to ask**
- For the whole list, an owner is asked about a work, a use and a country just if they have an unlicensed share of that work, it's inside an identified song, and it isn't overclaimed. The day given is the first unlicensed one, and the songs named are just those that wait for it. A record that can't be used gives no owners, and the works inside it aren't followed.

**What's checked, and the exit code**
- Every song that was read is checked for just the uses, countries and days that the options ask for. There's always at least one song, one use and one country.
- Once its options have been parsed, the program exits with 0 just if all of those are cleared and the report was written.

**The servers**
- Only a 200 is taken as an answer. If a call fails, there's no report. The exceptions are a work that the registry says it doesn't have, and one whose id can't be sent.
- A search and an owner's licenses are read up to the last page, and nothing on a page is dropped.
- A work keeps the titles, kind, sources and exact shares of its record, and a license grants just what its record does.

### Only tested
- Parsing the options, the list, the servers' JSON and a share such as `12.5%`, and that a valid command is accepted.
- The addresses that are called, retries, the limit of eight calls at once, fetching each work inside a song, and filing each answer under its work or owner.
- Printing the report, including each owner's share and contacts.

Besides examples, the tests simulate errors, hangs and lost replies, and spoil each of the demo's calls in turn on real sockets. They compare the built program with plain models on 150 random registries and 150 random sets of titles, and run it on a list of 1,000 medleys and on one that's 1,000 levels deep.

Nothing can check that the registry's search returned every rival title, or that a server which answers 200 and names no next page has sent all that it has.
