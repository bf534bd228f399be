#!/bin/sh
# Runs the built program, $PROGRAM, with standard streams that lead to its own files. A simulated
# machine can't redirect those.
set -eu

printf '3 98\n3 99\n3 0\n7 50\n' > original

pack() { "$PROGRAM" pack --tracks 20 --sectors 100 --limit 27 "$@"; }

# Runs a command line, which has to be refused with this message and leave the scan as it was.
refused() {
  cp original scan
  code=0
  eval "$2" 2> error || code=$?
  cmp -s scan original || { echo "$2: the scan was overwritten"; exit 1; }
  [ "$code: $(cat error)" = "1: platter: $1" ] || { echo "$2: exited with $code"; exit 1; }
}

refused 'the table would overwrite the scan' 'pack - --out scan < scan'
