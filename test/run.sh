#!/bin/sh
# Runs the built program, $PROGRAM, on large inputs. It runs in an empty folder.
set -eu
examples=$(dirname "$0")/../examples

# Runs a command, saves what it prints in the files out and err, and checks its exit code.
expect_exit() {
  expected_code=$1
  shift
  code=0
  "$@" > out 2> err || code=$?
  if [ "$code" != "$expected_code" ]; then
    echo "$*: expected exit code $expected_code, but got $code: $(cat err)"
    exit 1
  fi
}

# Reduces a file to the size given, and checks with the run command that the crash is the same.
check_crash() {
  reader=$1 input=$2 size=$3
  expect_exit 0 "$PROGRAM" run "$reader" "$input"
  mv out fault
  expect_exit 0 "$PROGRAM" reduce "$reader" "$input" --out small
  diff fault out
  mv err summary
  [ "$(wc -c < small)" -eq "$size" ] || { echo "$input: $(cat summary)"; exit 1; }
  expect_exit 0 "$PROGRAM" run "$reader" small
  diff fault out
}

# Also checks that each byte is needed.
check_reduction() {
  check_crash "$@"
  for at in $(seq 0 $((size - 1))); do
    { head -c "$at" small; tail -c +$((at + 2)) small; } > smaller
    "$PROGRAM" run "$reader" smaller --max-steps 1000000 > out || [ $? -eq 1 ]
    if cmp -s fault out; then echo "$input: byte $at isn't needed"; exit 1; fi
  done
}

# Nested records with lengths.
python3 "$examples/make_drawing.py" 50 > drawing
check_reduction "$examples/drawing.asm" drawing 30

# Text, which is read a byte at a time. It has no lengths, so snapshots should help.
cat > brackets.asm <<'END'
top:
  read8 r1
  jne r1, '(', top
  add r2, r2, 1
  jlt r2, 5, top
  abort
END
for _ in 1 2 3 4 5; do seq 300000; printf '('; done > text
check_reduction brackets.asm text 5
grep -q 'snapshots saved [1-9]' summary

# A sound: the size of a block, the size of the data, and a million blocks.
cat > sound.asm <<'END'
  read16 r1
  jne r1, 4, done
  read32 r2
block:
  jlt r2, r1, trailer
  skip r1
  sub r2, r2, r1
  jmp block
trailer:
  read8 r1
  jne r1, '!', done
  abort
done:
END
{ printf '\4\0\0\11\75\0'; head -c 4000000 /dev/zero; printf '!'; } > sound
check_reduction sound.asm sound 7

# Deleting any byte of the result makes this reader hang.
printf 'top: jshort 9, top\nabort\n' > hangs.asm
check_reduction hangs.asm text 9

# The streams have the fault and the summary, so neither can take the small file too, by any name.
ln -s out link_to_out
for name in /dev/stdout /dev/fd/1 out link_to_out /dev/stderr /dev/fd/2 err; do
  expect_exit 2 "$PROGRAM" reduce hangs.asm text --out "$name"
  [ ! -s out ]
done
[ -z "$("$PROGRAM" reduce hangs.asm text --out /dev/stdout 2> err)" ]

# A pipe of its own can, and so can a device that keeps nothing.
[ "$("$PROGRAM" reduce brackets.asm text --out /dev/fd/3 3>&1 > out 2> err)" = '(((((' ]
"$PROGRAM" reduce hangs.asm text --out /dev/null > /dev/null 2>&1

# A named pipe is opened only once, or its reader would take the first time for the whole file.
mkfifo pipe
timeout 60 cat pipe > from_pipe &
expect_exit 0 timeout 60 "$PROGRAM" reduce brackets.asm text --out pipe
wait
[ "$(cat from_pipe)" = '(((((' ]

# A folder is refused, and so is a place where not even root can save. A full device fails later.
for name in . missing/small /proc/small; do
  expect_exit 2 "$PROGRAM" reduce brackets.asm text --out "$name"
  [ ! -s out ]
  grep -qF "\"$name\"" err
done
expect_exit 3 "$PROGRAM" reduce brackets.asm text --out /dev/full

# The rest of a day's intake, where trials run on all cores and in vector lanes. The sizes are the
# ones that the plain search gives. Two of the results are too large to delete each byte of here.
intake=$(dirname "$0")/../slow/intake
python3 "$intake/make.py" text 100 > text_intake
check_reduction "$intake/text.asm" text_intake 33
python3 "$intake/make.py" archive 100 > archive
check_reduction "$intake/archive.asm" archive 69
for kind_and_size in table:16392 chunks:2058; do
  kind=${kind_and_size%:*}
  python3 "$intake/make.py" "$kind" 1 > "$kind"
  check_crash "$intake/$kind.asm" "$kind" "${kind_and_size#*:}"
done

# The answer doesn't depend on the number of cores.
mv small small_on_all_cores
expect_exit 0 env STET_CORES=1 "$PROGRAM" reduce "$intake/chunks.asm" chunks --out small
cmp small small_on_all_cores

# With its CRC left alone, the bad chunk stays whole.
expect_exit 0 "$PROGRAM" reduce "$intake/chunks.asm" chunks --out small --leave-checksums
[ "$(wc -c < small)" -eq 3081 ]

# One byte more than the machine can address.
truncate -s 4294967296 too_large
expect_exit 2 "$PROGRAM" run hangs.asm too_large
grep -q 'too large' err
