# Times a built program on the load that make_load.py wrote: `sh run.sh PROGRAM FOLDER`.
set -eu

for limit in 4096 32768; do
  env time -f "pack $limit: %e s, %U s of CPU, %M KB" \
    "$1" pack "$2/scan" --tracks 400000 --sectors 2000 --limit $limit --out "$2/table" > /dev/null
  env time -f "refit $limit: %e s, %U s of CPU, %M KB" \
    "$1" pack "$2/scan" --tracks 400000 --sectors 2000 --limit $limit --out "$2/refitted" --refit > /dev/null
  env time -f "lookup $limit: %e s, %U s of CPU, %M KB" "$1" lookup "$2/table" "$2/probes" > /dev/null
done
