#!/bin/sh
# Runs the built program, $PROGRAM, on large inputs. It runs in an empty folder.
set -eu
examples=$(dirname "$0")/../examples

# Runs a command, saves what it prints in the files out and err, and checks its exit code.
expect_exit() {
  expected_code=$1
  shift
  code=0
  "$@" > out 2> err || code=$?
  if [ "$code" != "$expected_code" ]; then
    echo "$*: expected exit code $expected_code, but got $code: $(cat err)"
    exit 1
  fi
}

# Reduces a file to the size given, and checks the promises with the run command.
check_reduction() {
  reader=$1 input=$2 size=$3
  expect_exit 0 "$PROGRAM" run "$reader" "$input"
  mv out fault
  expect_exit 0 "$PROGRAM" reduce "$reader" "$input" --out small
  diff fault out
  mv err summary
  [ "$(wc -c < small)" -eq "$size" ] || { echo "$input: $(cat summary)"; exit 1; }
  expect_exit 0 "$PROGRAM" run "$reader" small
  diff fault out
  for at in $(seq 0 $((size - 1))); do
    { head -c "$at" small; tail -c +$((at + 2)) small; } > smaller
    "$PROGRAM" run "$reader" smaller --max-steps 1000000 > out || [ $? -eq 1 ]
    if cmp -s fault out; then echo "$input: byte $at isn't needed"; exit 1; fi
  done
}

# Nested records with lengths.
python3 "$examples/make_drawing.py" 50 > drawing
check_reduction "$examples/drawing.asm" drawing 30

# Text, which is read a byte at a time. It has no lengths, so snapshots should help.
cat > brackets.asm <<'END'
top:
  read8 r1
  jne r1, '(', top
  add r2, r2, 1
  jlt r2, 5, top
  abort
END
for _ in 1 2 3 4 5; do seq 300000; printf '('; done > text
check_reduction brackets.asm text 5
grep -q 'snapshots saved [1-9]' summary

# Deleting any byte of the result makes this reader hang.
printf 'top: jshort 9, top\nabort\n' > hangs.asm
check_reduction hangs.asm text 9

# One byte more than the machine can address.
truncate -s 4294967296 too_large
expect_exit 2 "$PROGRAM" run hangs.asm too_large
grep -q 'too large' err
