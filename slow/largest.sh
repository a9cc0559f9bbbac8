#!/bin/sh
# Runs each command on the largest input that the machine can address, which needs about 5 GB of
# memory. Give it the built program's whole path in PROGRAM.
set -eu
folder=$(mktemp -d)
trap 'rm -r "$folder"' EXIT
cd "$folder"

# A length, that many bytes, and then the byte that causes the crash.
printf "read32 r1\nskip r1\nread8 r1\njne r1, '!', fine\nabort\nfine:\n" > reader.asm
printf '\372\377\377\377' > input
truncate -s 4294967294 input
printf '!' >> input

"$PROGRAM" run reader.asm input | grep -x 'fault: abort'
"$PROGRAM" trace reader.asm input | grep -x 'length 0-3 (little-endian) counts 4-4294967293'
"$PROGRAM" reduce reader.asm input --out small
printf '\0\0\0\0!' | cmp - small
"$PROGRAM" reduce reader.asm input --out small --blank 0 2>&1 | grep -x 'unblanked bytes: 1 of 5'
