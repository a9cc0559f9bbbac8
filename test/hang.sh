#!/bin/sh
# Checks that the built program, $PROGRAM, warns of a hang at once, and not when the check is over.
set -eu

# Each of the 1,000 deletions takes a billion steps, so the search goes on long after the warning.
cat > fields.asm <<'END'
field:
  mov r1, 0
  jshort 1, eof
  read8 r1
eof:
  add r2, r2, 1
  jne r1, ',', field
  add r4, r4, 1
  jlt r4, 1000, field
  abort
END
head -c 1000 /dev/zero | tr '\0' , > row
echo earlier > small

mkfifo err
timeout 120 "$PROGRAM" reduce fields.asm row --out small 2> err &
read -r line < err || line=nothing
kill $! || true
wait
echo "$line" | grep -q 'seems to hang.* 7,001 steps' || { echo "it printed $line"; exit 1; }

# The search was stopped, so the file is as it was, and nothing is left beside it.
[ "$(cat small)" = earlier ]
[ "$(ls -A | tr '\n' ' ')" = 'err fields.asm row small ' ]
