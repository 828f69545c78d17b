# Notes

## Open questions
- **Which servers?** The spec names no registry and no license server, so the program defines a small JSON API for each, in API.md. A real registry will need an adapter.
- **Must a last page say that it's the last?** A page with no `next` field is taken as the last, like one with `"next": null`. So a search that answers 200 with `{"works": [], "error": "timeout"}`, or calls its cursor something else, can hide a rival, and the song is cleared. Requiring `"next": null` would catch that, but refuse servers that API.md allows today.
- **Does a country include its territories?** Each ISO code stands alone, so a license for the world except US clears PR and GU, and one for the world except CN clears HK. The agency has to list them if the contract means them.
- **Is an owner who's listed twice in a work a mistake?** Their shares are added, as for someone who wrote both words and music. So a 50% row that's repeated by accident hides a missing owner. Such works could go to a person instead.
- **Should a run have a limit?** There's none on pages, depth or time, since the spec gives no sizes. A server that invents a new cursor or a new source on every call keeps the program calling until it's stopped, with nothing cleared.
- **Should any of a bad record be used?** None is, so the owners of the originals inside a medley with one unreadable share aren't listed until it's mended. The song goes to a person meanwhile.
- **What does "offered" mean?** It's taken as a third use, beside streaming and keeping: offering the recording as a download or a release. No use implies another.
- **What about works in the public domain?** The spec clears only licensed shares, so a work with no owners goes to a person. To clear one, the registry can list an owner such as "Public domain", and the agency can record a license from it for the countries where that's true.
- **Is "봄날 - Live" a rival of "봄날"?** It's taken not to be, and nor is "봄날 ~Live~" or "봄날 feat. Mina". Only words in brackets can be left out when titles are compared, since otherwise "Rain" would be ambiguous beside "Rain, Again". Nor is "Cafe" a rival of "Café", "Rock and Roll" of "Rock & Roll", "Rain™" of "Rain", or ハル of はる. In each case the work with the exact title is cleared, and the other isn't mentioned.
- **Whose calendar?** Dates are compared as they're written, with no time zones. A show that runs past midnight, or falls on another date abroad, needs a run for each date.
- **Can shares differ by country, or a license cover part of a share?** Both are taken not to happen. A license covers all that the registry says its owner has today.

## Rules that must always hold
1. A song is cleared only when licensed shares total exactly the whole, for it and for every work that it contains, however deep.
2. Permission to stream is never taken as permission to keep the recording. A license counts only for the owner, works, uses, countries and days that it names.
3. A title that could mean more than one work always goes to a person.
4. A work whose shares total more than the whole always goes to a person, even if the licensed ones total exactly the whole.
5. Every owner who stands between us and a clearance is on the list to ask, and nobody is listed for a use and a country that they've fully licensed.
6. A server that fails, or answers only in part, never gets a song cleared.

## Other rules that a user would notice
- Shares are never rounded. Three shares of 33.33% leave an owner missing, and the song goes to a person.
- A medley or an arrangement needs its own shares to total the whole, as well as its originals'.
- A song also goes to a person if a work in it is missing from the registry, is made from itself, is a medley or an arrangement of nothing, or has a record that can't be used. That includes shares too large or too fine to add in 64 bits. The other songs are still checked.
- Titles match whatever their case, the length of their spaces or their Unicode form, and a work's other titles count too. Turkish's ı and İ are only taken as close to I and i, so a title that differs in those goes to a person.
- A title is ambiguous if another work's differs from it only in spacing, punctuation or parts in brackets of any kind, such as ( ), < > or 【 】. Each part may be read or left out, so "I Want You (Back)" could be "I Want You Back" or "I Want You". A bracket that's never closed runs to the end. A work whose title is only close is never picked.
- Letters that are often typed as punctuation, such as ㅡ, ㅣ, ㆍ, ー and ʻ, don't tell titles apart. So ビール is ambiguous beside ビル.
- A song goes to a person if its work's own record doesn't have the planned title, whether the work came from a `work_id` or from the search.
- Licenses from one owner join up, as renewals do, if no day is left between them.
- The owners of a song that's under review are listed to ask meanwhile, except for an overclaimed work, a record that can't be used and the works that only it leads to, or a song that isn't identified. An owner of 0% is never asked.
- Only the status 200 is an answer. Any other 2xx, such as 206 (partial content), stops the run.
- A license, or a page of them, that can't be fully understood stops the run, as a failed server does.
- A column is known by its heading's letters and digits, so `Work ID` and `work-id` are `work_id`.
- A list with no songs, or a row with no title, is refused. Blank rows are skipped, and songs are numbered without them.
