# Notes

## Open questions
- **Which servers?** The spec names no registry and no license server, so the program defines a small JSON API for each. A real registry will need an adapter.
- **What does "offered" mean?** It's taken as a third use, beside streaming and keeping: offering the recording as a download or a release. No use implies another.
- **What about works in the public domain?** The spec clears only licensed shares, so a work with no owners goes to a person. To clear one, the registry can list an owner such as "Public domain", and the agency can record a license from it for the countries where that's true.
- **Whose calendar?** Dates are compared as they're written, with no time zones. A show that runs past midnight, or falls on another date abroad, needs a run for each date.

## Rules that must always hold
1. A song is cleared only when licensed shares total exactly the whole, for it and for every work that it contains, however deep.
2. Permission to stream is never taken as permission to keep the recording. A license counts only for the owner, works, uses, countries and days that it names.
3. A title that could mean more than one work always goes to a person.
4. A work whose shares total more than the whole always goes to a person, even if the licensed ones total exactly the whole.
5. Every owner who stands between us and a clearance is on the list to ask, and nobody is asked for what they've already given.
6. A server that fails, or answers only in part, never gets a song cleared.
