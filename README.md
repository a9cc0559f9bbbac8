# crashcut
crashcut takes a huge file that crashes a program, and shrinks it to a few bytes that cause the same crash. It
can also blank the bytes that the crash doesn't depend on, so that less of the submitter's data is left in a
bug report. The program that crashes is called the reader. It's written for a small invented machine, which
[MACHINE.md](MACHINE.md) describes.

## Reducing a file
Run these commands in the project's folder. They build crashcut, make a 20 MB drawing that crashes the example
reader, and reduce it.

    stet build -o tmp/crashcut
    python3 examples/make_drawing.py 20 > tmp/huge
    tmp/crashcut reduce examples/drawing.asm tmp/huge --out tmp/small

The last one takes about a tenth of a second. It saves 30 bytes in tmp/small, and prints the fault that they
cause:

    fault: division by zero
      at line 69: div r6, r6, r14
      from line 55: call path
      from line 45: call records
      from line 19: call records

The fault goes to standard output, and a one-line summary of the search goes to standard error.

As it cuts bytes out, crashcut keeps the file readable. It lowers the *lengths* that counted those bytes,
recomputes the *checksums* that covered them, and updates any *copies*, which are fields that repeat a length
or a checksum. It finds all of those by watching the reader, so you needn't describe the format.

## Blanking private bytes
With `--blank N`, crashcut also sets to N every byte of the small file that can be N with the crash staying
the same. It recomputes checksums as it does for a cut, and deletes any bytes that are then needless.

    tmp/crashcut reduce examples/drawing.asm tmp/huge --out tmp/blanked --blank 0

That prints the same fault, and wipes the drawing's one remaining point. After the summary, it counts the
bytes that aren't N, on standard error too:

    unblanked bytes: 12 of 30

**Whatever the crash needs stays in the file, even if it's private,** so look at what's left before you
publish it. That includes bytes that could only be blanked together, and those under a checksum that isn't
recomputed, which with `--leave-checksums` is any checksum. [What it misses](#what-it-misses) lists the kinds.

## Commands and options
Two more commands take the same reader and input. `run` prints how the reader ends. `trace` also lists the
bytes that it reads, and those that act as lengths, checksums or copies.

    tmp/crashcut run examples/drawing.asm tmp/small
    tmp/crashcut trace examples/drawing.asm tmp/small

- `--callers N` says how many of the nearest callers are part of a crash, and is 3 by default. Two crashes are
  the same if they have the same kind of fault, faulting instruction and nearest callers.
- `--max-steps N` limits each run of the reader, and is a billion by default. A run that takes more steps has
  hung, which isn't a crash. So such a file can't be reduced, and a cut or a blanking that causes a hang is refused.
- `--out FILE` says where `reduce` saves the small file.
- `--blank N` has `reduce` blank bytes with the value N, from 0 to 255.
- `--leave-checksums` stops `reduce` from recomputing any checksum.

The exit code is 0 if the input crashes the reader, 1 if it doesn't, 2 if an option or a file can't be used,
and 3 if output was lost.

## What you can rely on
Here "crashes" always means within `--max-steps`, and when the reader is run from its first instruction. The
proofs are about a model of the machine, src/model.stet, which says what each instruction does, as MACHINE.md
does in words. It shares no code with the machines that crashcut runs.

### What's proved
These hold for any reader, input, options and number of cores, whichever lengths, checksums and copies are
found, changed or left out.
- The small file crashes the reader in the same way as the original, and that's the crash that the search
  reports. The search refuses an input exactly when it doesn't crash the reader.
- The small file is never longer than the original, and deleting any one of its bytes loses the crash.
- All of that holds with `--blank N` too. And if you set any one unblanked byte to N, and change nothing else,
  the crash is gone.
- A cut is kept only if the new bytes cause that crash. If none is kept, the bytes stay as they were.
- The [shortcuts](#why-its-fast) that save time never change which cut is kept. Of the cuts that the search
  plans, it keeps the first that would work if each were run in turn, from the start. A cut has to crash within
  about twice the steps of the best file so far, except in the last check, which deletes single bytes.
- `run` and `trace` find the same ending as the model does.
- Making a cut or a blanking changes just the bytes that were planned, and gives the very file that was tried.
- Recomputing checksums writes only in the fields that the search takes for checksums or copies. Outside those,
  a blanking that's been tried and found good has nothing but N to write.
- Assembling a reader, running it, tracing it, reducing and blanking an input and making the reports never
  panic, and always end. This says nothing of how long they take, of running out of memory, or of a warning
  that's held up because nothing reads standard error.

Every reduction also checks its own result, though that's proved. It runs the small file from the start, with
no shortcuts. If that didn't give the fault that's printed, the command would panic and write nothing.

**It isn't proved that private bytes are gone.** Changing one byte under a checksum usually loses the crash, so
the proofs would allow all such bytes to stay. They do stay if the checksum is missed or can't be recomputed,
and then the only sign is a high count of unblanked bytes.

### What's only tested
- The model is true to MACHINE.md, and the assembler makes the program that the reader's text means.
- The small file's bytes are the original's, in their order, apart from lowered lengths, recomputed checksums,
  their copies and bytes set to N.
- The result is small. The proofs would allow a file to stay whole, if no single byte of it can go.
- The right cuts are planned. That takes in the bytes that a trace marks as read, the lengths that it finds, how
  those are lowered, and which value counts if two are planned for one byte. A slip there could give a larger or
  a slower result, or rewrite the wrong byte, but couldn't change the crash.
- The right fields are taken for checksums and copies, and the right values are written in them. A checksum that
  was wrong, or a copy that was unequal, isn't recomputed.
- A byte is blanked even if that needs checksums recomputed. Where there's a choice of blankings, the search keeps
  those that a plain search would.
- The trace and the whole search's result are those of a plain tracer and a plain search, on any number of cores.
- Lengths, checksums and copies take at most 500 MB.
- The warning of a hang is given once, at once, and not for a run that's only slow.
- The reader and the original are never overwritten. The output is saved whole or not at all, with nothing else
  mixed in, and a bad `--out` is refused first, leaving nothing behind. package.stet also keeps the command from
  changing any file but `--out`.
- The command reads its options and files rightly, saves and prints what the search found, words its reports
  rightly and gives the right exit code. The code that reads and writes, src/main.stet and src/large_files.stet,
  doesn't panic.

## What it misses
The result is one that no single deletion improves, and may not be the smallest possible. There's no warning
when a field is missed.

A field is a length if it decides how far the reader skips, copies, seeks or loops. It may be a number or a
varint of up to four bytes, in either order, or up to ten ASCII digits that the reader adds up by multiplying by
ten. It may be shifted right, multiplied by or added to other fields, or be an end from which a start is taken.

A field is a checksum if a `jeq` or a `jne` finds it equal to a number that's worked out from two or more other
bytes. It may have up to four bytes, in either order, or up to ten digits. A field that's neither is a copy if a
`jeq` or a `jne` finds it equal to a length or a checksum.

**Some checksums aren't recomputed, so each can leave the submitter's text in a blanked file,** and the bytes
under them tend not to be cut. A checksum is missed in these cases:
- It's in hex or octal digits, as in a tar header, or in a varint.
- It's in decimal digits with no fixed width, and cuts have taken digits that its new value needs.
- It's in a long chain, in which each covers the one before it. That counts as nesting, and one change may put right
  up to 16,384 checksums, nested up to eight deep. So only the last eight records are blanked, and slowly.
- It's changed before it's compared, or it's tested in any other way than by comparing it with the
  number. That includes a sum that takes in its own field and must come to zero, and one that shares a byte
  with another field.
- It only counts, as the number of set bits does, so it can't be told from a counter. Bytes that
  are worked in by branching alone are followed only if the branch picks an `xor` or an `or`, and its two
  ways meet again within 12 instructions.
- It's checked at a line that finds no checksum right in the original.

**Some lengths aren't lowered.** The bytes that they count tend to stay, but can still be blanked. A length is
missed in these cases:
- It's stored with its complement, as in DEFLATE.
- Its digits are in another base than ten, or it's a varint of over four bytes.
- It's decoded with `xor`, `rem` or a table, or is taken from a constant or a position.
- It's in bits or other parts of a byte, and the reader uses `div`, shifts it by another field, or shifts a
  product.
- It's in a product or a sum of four or more fields, or in a mix of products and sums, where only some of the
  fields are found. Of a sum that's only compared with a position that the reader never gets to, just the last
  field is lowered.
- It's an end that's stored 8 KB or more from its start, or that's used before the reader goes to the start.
  The bytes before the start then stay.
- It's one of two that share a byte and count the same bytes.

**Some copies aren't kept in step.** A missed copy of a checksum can leave the submitter's text too. A copy is
missed in these cases:
- It differs from its field by a constant or a factor, or is its complement.
- It's only compared by `jlt` and the like, by taking one from the other, or with a counter.
- It shares a byte with a length or a checksum, or is taken for one itself, as it may be if the reader
  compares it with the file's size. It's then only changed for its own sake.
- It's more than four copies from its field, and the furthest are compared first.
- It has seven bits to a byte, high digits first, but its top bits aren't set as a varint's are.

A field that's no length may still be taken for one, and lowered, if a loop compares it with lengths, with a
counter, or with numbers that are worked out from samples.

## Time and memory
These are the figures for a day's intake of files, on four cores.

| File                          | Result       | Time   | Memory |
|-------------------------------|--------------|--------|--------|
| 200 MB of nested records      | 30 bytes     | 1.0 s  | 297 MB |
| 100 MB of bracketed text      | 33 bytes     | 0.3 s  | 160 MB |
| 100 MB archive                | 69 bytes     | 0.06 s | 117 MB |
| 1 MB that overflows a table   | 16,392 bytes | 0.05 s | 13 MB  |
| 1 MB of chunks with checksums | 2,058 bytes  | 3.0 s  | 14 MB  |
| 20 MB under one CRC           | 27 bytes     | 2.4 s  | 39 MB  |
| 20 MB of pages with CRCs      | 7 bytes      | 3.0 s  | 32 MB  |

The whole file is held in memory, with up to a few bytes for each read. Lengths, checksums and copies take at
most 500 MB more, whatever the reader, because a trace keeps only so many:
- Past about six million lengths, or fewer if fields are multiplied or added, it keeps the long ones and a sample
  of the short ones, and `trace` says `some lengths were left out`. That's enough for a 300 MB sound of 4-byte
  blocks, but a count of that many items of differing sizes may then not be lowered.
- Past two million checksums, it keeps those that guard the most and a sample of the rest, and `trace` says
  `some checksums were left out`.
- It keeps the first 200,000 copies.

Blanking adds 0.01 s for a table of 64 KB, and 0.2 s for 64 KB under a CRC that's worked out bit by bit, even if
that's a table that has to stay sorted. For a result of 100 MB it adds 7 s, and takes about 17 bytes of memory for
each byte. Other kinds of 64 KB result than those that are tested can take minutes, even if nearly all is blanked.

Some files are slow. These only cost time, and leave no more of the submitter's text.
- If the result is large and the reader has to read all of it, the time grows with the square of its size. Under
  checksums it's far slower, since each cut takes two more runs to recompute them, with fewer shortcuts. A crash
  that needs 20 whole pages of 4 KB takes 48 s, or 2 s with `--leave-checksums`.
- A crash may need 65,536 records, as when a 16-bit count overflows. Then 700 KB of them take 43 s, and 2 MB take
  over a minute, with no sign of progress.
- Deep nesting that has to stay balanced is slow even if the result is tiny. It takes 30 s for 16,000 levels.
- If the reader hangs when a byte is deleted, each byte of the result may cost all of `--max-steps`. So set that to
  a few times what the reader needs. `reduce` warns of this as soon as it happens.
- A reader that takes many different paths on the files that are tried gains less from the shortcuts.
- Blanking a large result is slow if much of it has to stay, since each such byte costs a run, or four under a
  checksum, with fewer shortcuts. Under that CRC, 512 such bytes add 4 s, and all 64 KB add over a minute with
  `--leave-checksums`. With 2,048 such bytes it's over ten seconds, though 97% is blanked.
- If blanking a byte makes the reader hang, that may cost all of `--max-steps`, with no warning. So 16 such bytes
  can add 18 s.
- Blanking a sorted table of over 128 KB is slow, since that's more than is blanked at one time.

## For programmers
[NOTES.md](NOTES.md) has the rules that must always hold, and the finer ones that this page leaves out. A change
has to pass `stet prove --thorough` and `stet test --thorough --scripts`. Without `--thorough`, the scripts get a
development build, which is too slow for the two that time blanking.

The claims to read first are on `reduce` (src/reducer.stet), which the command calls, and `take_next`
(src/specimen.stet). The lemmas are in src/proofs/, src/runs.stet and src/moves.stet. proofs/found/ only saves the
prover time.

### How it works
- **It traces a run** (src/tracer.stet), following each value from the input through registers and memory, even if
  it's packed into a word or split into bytes (src/shadows.stet). If two or three fields are multiplied or added,
  the run is traced again to follow each of them (src/origin.stet).
- **It tries ever smaller cuts** (src/reducer.stet), from the whole file down to single bytes. Each size is a
  *sweep* over the file. Whole records and unread bytes go first (src/proposals.stet), and the lengths around a cut
  are lowered to match (src/lengths.stet). A size that's used again for each row, as a picture's width is, may be
  left alone while whole rows go.
- **It learns checksums and copies from the reader's comparisons** (src/comparisons.stet, src/checksums.stet,
  src/copies.stet). A cut that spoils any checksums is also tried with each set to what the reader now wants, and a
  copy is changed along with its field (src/mender.stet). The last check, of single bytes, recomputes none.
- **It blanks like bytes together** (src/blanker.stet, src/groups.stet, src/uses.stet): first all but the few that
  are read unlike the rest, then those that the reader uses in the same way, then those with the same value, and
  then single bytes. It takes twice as many after each success, and goes on until no byte can be blanked or deleted.

### Why it's fast
src/machine.stet is the plain machine, which runs one instruction at a time. Each of these shortcuts only saves
time.
- **Each trial resumes from a snapshot** (src/snapshots.stet), the last before the reader saw a changed byte. The
  file isn't edited for a trial: the cut and the lowered lengths are laid over it (src/input.stet). A trial gives
  up on a reader that's seen to be stuck (src/trial.stet).
- **A fast machine** runs the traces and trials (src/compiled.stet, src/fast_machine.stet). It turns chains of
  comparisons and scans of bytes into tables, skips loops that only count (src/loops.stet), and leaves the hard
  cases to the plain machine.
- **All cores are used.** A trace is split into jobs. Cuts are tried several at a time, and the first in the
  search's order that keeps the crash wins (src/judge.stet).
- **A crowd** of up to 256 like trials runs in step, in vector lanes (src/crowd.stet). It can only refuse a cut,
  and never keeps one.
- **A leg** sums up a part of a run, with the conditions under which it goes the same way (src/leg.stet,
  src/legs.stet). A trial leaps over it, even if lengths and positions have changed. That helps where a snapshot
  can't, as when the reader begins with a length that covers the whole file.

Recomputing checksums and blanking use no crowds or legs.

### How it's tested
- src/plain_*.tests are a tracer and a search that were written with no thought for speed, and are kept apart from
  the real ones. The two have to agree on small generated readers, and on generated formats whose runs take over
  80,000 steps, where all of the shortcuts meet in one search. The plain search has its own way of finding and
  recomputing checksums. But it shares the code that follows values for that (src/follower.stet, src/sources.stet),
  and the code that groups bytes for blanking (src/groups.stet, src/uses.stet).
- src/random_*.tests generate formats whose best result is known. Nested boxes, with five kinds of sum in each
  encoding, have to give just their checksums, come down to that result, and lose all of their text but the bad
  byte. Records with copies in each encoding have to give just those and come down to it too, and so do those whose
  fields are packed, moved and split. So do files with a length in any encoding, a shifted one, a product, a sum,
  or a start and an end. Files of like rows have to come down to three rows at most.
- test/run.sh and test/checksums.sh reduce files of up to 100 MB, of each kind in the table above.
  test/many_lengths.sh and test/many_checksums.sh reduce ones with too many of those to keep.
- test/blank.py checks that blanking adds under ten seconds for nine kinds of 64 KB result, and
  test/blank_tables.py does for 24 drawn tables under a CRC.
- The scripts in slow/ are run by hand. slow/largest.sh reduces a file of 4 GB, and slow/memory.py measures fifteen
  kinds of file that strain the 500 MB. `python3 slow/intake.py FOLDER PROGRAM` makes the day's intake and times it.
