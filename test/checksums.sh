#!/bin/sh
# Runs the built program, $PROGRAM, on 20 MB under one CRC, and on 20 MB of pages that each have one.
set -eu
intake=$(dirname "$0")/../slow/intake

for kind_and_size in sealed:27 pages:7; do
  kind=${kind_and_size%:*}
  python3 "$intake/make.py" "$kind" 20 > "$kind"
  "$PROGRAM" reduce "$intake/$kind.asm" "$kind" --out small > fault
  [ "$(wc -c < small)" -eq "${kind_and_size#*:}" ]
  "$PROGRAM" run "$intake/$kind.asm" small | diff fault -
done

# The answer doesn't depend on the number of cores.
python3 "$intake/make.py" sealed 1 > sealed
for cores in 1 7; do
  STET_CORES=$cores "$PROGRAM" reduce "$intake/sealed.asm" sealed --out "on_$cores" > fault
done
cmp on_1 on_7
