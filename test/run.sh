#!/bin/sh
# Runs each command of the built program, $PROGRAM, on real files. It starts in an empty folder.
set -eu

printf '3 98\n3 99\n3 0\n7 50\n' > scan
"$PROGRAM" pack scan --tracks 20 --sectors 100 --limit 27 --out table > summary
grep -qx 'table bytes: 27 of 27' summary
"$PROGRAM" show table | grep -qx 'arc track 3 start 98 width 3'
echo '3 0' | "$PROGRAM" lookup table | grep -qx '3 0 covered'

head -c 26 table > short
code=0
"$PROGRAM" show short 2> error || code=$?
[ "$code" = 1 ]
grep -q 'checksum is wrong' error
