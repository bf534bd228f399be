#!/bin/sh
# Runs the built program, $PROGRAM, with standard streams that lead to its own files. A simulated
# machine can't redirect those.
set -eu

printf '3 98\n3 99\n3 0\n7 50\n' > original

pack() { "$PROGRAM" pack --tracks 20 --sectors 100 --limit 27 "$@"; }

# Runs a command line, which has to be refused with this message and leave the scan as it was.
refused() {
  cp original scan
  code=0
  eval "$2" 2> error || code=$?
  cmp -s scan original || { echo "$2: the scan was overwritten"; exit 1; }
  [ "$code: $(cat error)" = "1: platter: $1" ] || { echo "$2: exited with $code"; exit 1; }
}

cp original scan
ln -s scan soft
ln scan hard
for name in scan ./scan soft hard; do
  for command in \
    "pack scan --out $name" \
    "pack - --out $name < scan" \
    "pack - --out $name <> scan" \
    "pack /dev/stdin --out $name < scan" \
    "{ read -r header; pack - --out $name; } < scan"
  do
    refused 'the table would overwrite the scan' "$command"
  done
done

# A pipe doesn't say where its bytes came from, but the scan isn't a table.
for name in scan ./scan soft hard; do
  for command in "cat scan | pack - --out $name" "pack original --out $name"; do
    refused "the table would overwrite a file that isn't a table" "$command"
  done
done

# A table is saved, whether or not it's there already.
pack scan --out expected > summary
for command in 'pack - --out table < scan' 'cat scan | pack - --out table'; do
  rm -f table
  for run in new old; do
    eval "$command" > summary
    cmp expected table
  done
done

# A link to a table, or to nothing yet, is followed.
ln -s linked link
for run in new old; do
  pack scan --out link > summary
  cmp expected linked
done

# A table shares its file or its pipe with nothing else.
ln -s /dev/stdout output
for name in /dev/stdout /dev/fd/1 output; do
  for command in \
    "pack scan --out $name > table" \
    "pack scan --out $name >> table" \
    "piped=\$(pack scan --out $name)"
  do
    refused 'the summary would be printed into the table' "$command"
  done
done

refused 'the summary would be printed into the table' 'pack scan --out table > table'
refused 'the summary would be printed into the table' 'pack original --out scan >> scan'

# Both can still be thrown away.
pack scan --out /dev/null > /dev/null
