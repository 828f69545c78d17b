#!/bin/sh
# Runs the demo that README.md shows, with the built program and real sockets.
set -eu

demo=$(dirname "$0")/../demo
code=0
"$demo/servers.py" "$PROGRAM" "$demo/songs.csv" \
  --date 2027-02-14 --countries KR,JP,US --keep-until 2027-12-31 > report.txt || code=$?
test "$code" = 1
diff "$demo/report.txt" report.txt

# The demo's registry is offered as an example, so its search has to show the rivals that API.md asks for.
printf 'title\n첫눈 【Live】\n' > songs.csv
"$demo/servers.py" "$PROGRAM" songs.csv --date 2027-02-14 --countries KR > report.txt || test $? = 1
grep -qF "The title could mean more than one work" report.txt
