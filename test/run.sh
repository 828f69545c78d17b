#!/bin/sh
# Checks that the built program, $PROGRAM, explains itself.
set -eu

"$PROGRAM" --help | grep -qF -- --keep-until

printf 'title\nRain\n' > songs.csv
code=0
env -u REGISTRY_URL "$PROGRAM" songs.csv --date 2027-02-14 --countries KR 2> err || code=$?
test "$code" = 2
grep -qF "REGISTRY_URL isn't set" err
