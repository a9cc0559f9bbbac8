#!/bin/sh
# Runs the built program, $PROGRAM, on a sound with more lengths than a trace can keep.
# slow/memory.py measures what that takes.
set -eu

cat > sound.asm <<'END'
  read8 r1
  jne r1, 4, done
  read32 r2
block:
  jlt r2, r1, trailer
  skip r1
  sub r2, r2, r1
  jmp block
trailer:
  read8 r1
  jne r1, '!', done
  abort
done:
END
{ printf '\4\0\0\0\3'; head -c 50331648 /dev/zero; printf '!'; } > sound

"$PROGRAM" trace sound.asm sound > notes
tail -n 3 notes > ending
printf 'some lengths were left out\nfault: abort\n  at line 12: abort\n' | diff - ending
grep -q '^length 1-4 ' notes
STET_CORES=1 "$PROGRAM" trace sound.asm sound | cmp - notes

"$PROGRAM" reduce sound.asm sound --out small
printf '\4\0\0\0\0!' | cmp - small
