#!/bin/sh
# Runs the built program, $PROGRAM, on records with more checksums than a trace can keep.
# slow/memory.py measures what that takes.
set -eu

cat > records.asm <<'END'
  read32 r8
record:
  read8 r1
  jeq r1, '!', last
  read8 r2
  read8 r3
  add r1, r1, r2
  add r7, r7, r1
  jeq r1, r3, record
  halt
last:
  jne r7, r8, done
  abort
done:
END
python3 -c '
import sys
count = 2_200_000
sys.stdout.buffer.write((3 * count).to_bytes(4, "little") + b"\1\2\3" * count + b"!")' > records

"$PROGRAM" trace records.asm records > notes
tail -n 3 notes > ending
printf 'some checksums were left out\nfault: abort\n  at line 13: abort\n' | diff - ending
grep -qx 'checksum 0-3 (little-endian) checked at line 12' notes
STET_CORES=1 "$PROGRAM" trace records.asm records | cmp - notes

"$PROGRAM" reduce records.asm records --out small
printf '\0\0\0\0!' | cmp - small
