# crashcut
Shrinks a file that crashes a reader, and keeps the crash the same. The reader is a program for a
small invented machine, which [MACHINE.md](MACHINE.md) describes.

    stet build -o tmp/crashcut
    python3 examples/make_drawing.py 20 > tmp/huge
    tmp/crashcut reduce examples/drawing.asm tmp/huge --out tmp/small

That takes 20 MB down to 30 bytes in about a tenth of a second, and prints the fault that they cause:

    fault: division by zero
      at line 69: div r6, r6, r14
      from line 55: call path
      from line 45: call records
      from line 19: call records

Two more commands take the same reader and input. `run` prints how the reader ends, and `trace` also
lists the bytes that it reads, and those that act as lengths or checksums.

    tmp/crashcut run examples/drawing.asm tmp/small
    tmp/crashcut trace examples/drawing.asm tmp/small

Two crashes are the same if they have the same kind of fault, faulting instruction and nearest callers.
`--callers N` says how many callers count (3). A run that takes more than `--max-steps N` steps (a
billion) hasn't crashed. `reduce` puts right the checksums that its cuts spoil, unless it's given
`--leave-checksums`.

`reduce --blank N` also sets to N, a byte's value from 0 to 255, every byte of the small file that can be N
with the crash staying the same. It puts checksums right as a cut does, and deletes any bytes that are then
needless. After the summary it counts the bytes that aren't N:

    unblanked bytes: 5 of 16,392

**Whatever the crash needs stays in the file, even if it's private,** so look at what's left before you
publish it. That includes bytes that could only be blanked together, and those under a checksum that isn't
recomputed, which with `--leave-checksums` is any checksum. "What it misses" lists the kinds.

The exit code is 0 if the input crashes the reader, 1 if it doesn't, 2 if an option or a file can't be
used, and 3 if output was lost.

## How it works
- **It traces a run** (src/tracer.stet), following each value from the input through registers and
  memory, even if it's packed into a word or split into bytes (src/shadows.stet). A field is a length if it
  decides how far the reader skips, copies, seeks or loops. It may be a number or a varint of up to four
  bytes, in either order, or up to ten ASCII digits that the reader adds up by multiplying by ten. It may be
  shifted right, or be an end from which a start is taken. If two or three fields are multiplied or added,
  the run is traced again to follow each of them.
- **It tries ever smaller cuts** (src/reducer.stet), from the whole file down to single bytes. Whole
  records and unread bytes go first (src/proposals.stet), and the lengths around a cut are lowered to
  match (src/lengths.stet). A size that's used again for each row, as a picture's width is, may be left
  alone while whole rows go.
- **It learns checksums from the reader** (src/checksums.stet). One is a field that a `jeq` or a `jne`
  finds equal to a number that's worked out from two or more other bytes. It may have up to four bytes, in
  either order, or up to ten digits. A cut that spoils any is also tried with each set to what the reader
  now wants (src/mender.stet). One that the reader finds wrong is never put right, and the last check, of
  single bytes, recomputes none.
- **It keeps copies in step** (src/copies.stet). A copy is a field that's no length or checksum itself, and
  that a `jeq` or a `jne` finds equal to one. It's lowered or recomputed along with that field, and `trace`
  lists it too. One that the reader finds unequal is never put right.
- **Each trial resumes from a snapshot** (src/snapshots.stet), the last before the reader saw a changed
  byte. The file isn't edited for a trial: the cut and the lowered lengths are laid over it
  (src/input.stet).
- **It blanks like bytes together** (src/blanker.stet, src/groups.stet): first all but the few that are read
  unlike the rest, then those that the reader uses in the same way, then those with the same value, and then
  single bytes. It takes twice as many after each success, and goes on until no byte can be blanked or deleted.

## What it misses
The result is one that no single deletion improves, and may not be the smallest possible. There's no
warning of any of these.

**These checksums aren't recomputed, so each can leave the submitter's text in a blanked file,** and bytes
under them tend not to be cut:
- One in hex or octal digits, as in a tar header, or in a varint.
- One in decimal digits with no fixed width, once cuts have taken digits that its new value needs.
- A long chain, in which each covers the one before it. That counts as nesting, and one change may put right
  up to 16,384 checksums, nested up to eight deep. So only the last eight records are blanked, and slowly.
- One that's changed before it's compared, or that's tested in any other way than by comparing it with the
  number. That includes a sum that takes in its own field and must come to zero, and one that shares a byte
  with another field.
- One that only counts, as the number of set bits does, since it can't be told from a counter. Bytes that
  are worked in by branching alone are followed only if the branch picks an `xor` or an `or`, and its two
  ways meet again within 12 instructions.
- One at a line that finds no checksum right in the original.

**These lengths aren't lowered.** The bytes that they count tend to stay, but can still be blanked:
- A length with its complement, as in DEFLATE.
- One whose digits are in another base than ten, or a varint of over four bytes.
- One that's decoded with `xor`, `rem` or a table, or is taken from a constant or a position.
- One in bits or other parts of a byte, if the reader uses `div`, shifts it by another field, or shifts a
  product.
- Some of those in a product or a sum of four or more fields, or in a mix of products and sums. Of a sum
  that's only compared with a position that the reader never gets to, just the last field is lowered.
- An end that's stored 8 KB or more from its start, or that's used before the reader goes to the start. The
  bytes before the start then stay.
- One of two that share a byte and count the same bytes.

**These copies aren't kept in step.** If it's a checksum's, that can leave the submitter's text too:
- One that differs from its field by a constant or a factor, or is its complement.
- One that's only compared by `jlt` and the like, by taking one from the other, or with a counter.
- One that shares a byte with a length or a checksum, or is taken for one itself, as it may be if the reader
  compares it with the file's size. It's then only changed for its own sake.
- One that's more than four copies from its field, if the furthest are compared first.
- One with seven bits to a byte, high digits first, whose top bits aren't set as a varint's are.

A field that's no length may still be taken for one, and lowered, if a loop compares it with lengths, with a
counter, or with numbers that are worked out from samples.

## Why it's fast
src/machine.stet is the plain machine, which runs one instruction at a time. Each of these only saves
time.
- **A fast machine** runs the traces and trials (src/compiled.stet, src/fast_machine.stet). It turns
  chains of comparisons and scans of bytes into tables, skips loops that only count (src/loops.stet),
  and leaves the hard cases to the plain machine.
- **All cores are used.** A trace is split into jobs (src/tracer.stet). Cuts are tried several at a
  time, and the first in the search's order that keeps the crash wins (src/judge.stet).
- **A crowd** of up to 256 like trials runs in step, in vector lanes (src/crowd.stet). It can only
  refuse a cut, and never keeps one.
- **A leg** sums up a part of a run, with the conditions under which it goes the same way
  (src/leg.stet, src/legs.stet). A trial leaps over it, even if lengths and positions have changed. That
  helps where a snapshot can't, as when the reader begins with a length that covers the whole file.

`python3 slow/intake.py FOLDER PROGRAM` makes a day's intake and times it. On four cores:

| File                          | Result       | Time   | Memory |
|-------------------------------|--------------|--------|--------|
| 200 MB of nested records      | 30 bytes     | 1.0 s  | 297 MB |
| 100 MB of bracketed text      | 33 bytes     | 0.3 s  | 160 MB |
| 100 MB archive                | 69 bytes     | 0.06 s | 117 MB |
| 1 MB that overflows a table   | 16,392 bytes | 0.05 s | 13 MB  |
| 1 MB of chunks with checksums | 2,058 bytes  | 3.0 s  | 14 MB  |
| 20 MB under one CRC           | 27 bytes     | 2.4 s  | 39 MB  |
| 20 MB of pages with CRCs      | 7 bytes      | 3.0 s  | 32 MB  |

The whole file is held in memory, with up to a few bytes for each read. Lengths, checksums and copies take at
most 500 MB more, whatever the reader. Past about six million lengths, a trace keeps the long ones and a sample
of the short ones (src/collector.stet), and `trace` says `some lengths were left out`. That's enough for a
300 MB sound of 4-byte blocks, but a count of that many items of differing sizes may then not be lowered.
Past two million checksums, it keeps those that guard the most and a sample of the rest, and says
`some checksums were left out`. Of copies, it keeps the first 200,000.

Blanking adds 0.01 s for a table of 64 KB, and 0.2 s for 64 KB under a CRC that's worked out bit by bit,
even if that's a table that has to stay sorted. For a result of 100 MB it adds 7 s, and takes
about 17 bytes of memory for each byte.

These are slow:
- A large result that the reader has to read all of. The time grows with the square of its size.
  Under checksums it's far slower, since each cut takes two more runs to recompute them, with no crowds or
  legs. A crash that needs 20 whole pages of 4 KB takes 48 s, or 2 s with `--leave-checksums`.
- A crash that needs 65,536 records, as when a 16-bit count overflows. 700 KB of them take 43 s, and 2 MB
  over a minute, with no sign of progress.
- Deep nesting that has to stay balanced, even if the result is tiny. 16,000 levels take 30 s.
- A reader that hangs when a byte is deleted. Each byte of the result may then cost all of `--max-steps`,
  so set that to a few times what the reader needs. `reduce` warns of this as soon as it happens.
- A reader whose trials take many different paths, which gains less from crowds.
- Blanking a large result of which much has to stay, since each such byte costs a run, or four under a
  checksum, with no crowds or legs. Under that CRC, 512 such bytes add 4 s, and all 64 KB over a minute with
  `--leave-checksums`. With 2,048 such bytes it's over ten seconds, though 97% is blanked.
- Blanking bytes that then make the reader hang. Each may cost all of `--max-steps`, with no warning, so 16
  of them can add 18 s.
- Blanking a sorted table of over 128 KB, which is more than one trial takes.

Those only cost time, and leave no more of the submitter's text.

## What's proved, checked and tested
The proofs are about src/model.stet, which says what each instruction does, as MACHINE.md does in words.
It shares no code with the machines. "Crashes" always means within `--max-steps`, and when run from the
first instruction.

**Proved,** for any reader, input, options and number of cores, whichever lengths, checksums and copies are
found, changed or left out:
- The small file crashes the reader in the same way as the original: the same kind of fault, instruction
  and nearest callers. That's the crash that the search reports. An input is refused exactly when it doesn't
  crash the reader.
- The small file is never longer than the original, and deleting any one of its bytes loses the crash.
- All of that holds with `--blank N` too. And if you set any one unblanked byte to N, and change nothing
  else, the crash is gone.
- A cut is kept only if the new bytes cause that crash. If none is kept, the bytes stay as they were.
- Shortcuts never change which cut is kept. Of the cuts that a sweep plans, it keeps the first that would
  work if each were run in turn, from the start. That covers the fast machine, skipped loops, snapshots, legs,
  crowds, giving up on a reader that's stuck, and sharing the work among cores. (A cut has to crash within
  about twice the steps of the best file so far, except in the last check, of single bytes.)
- `run` and `trace` find the same ending as the model does.
- Making a cut or a blanking changes just the bytes that were planned, and gives the very file that was tried.
- Putting checksums right writes only in the fields that the search takes for checksums or copies. Outside
  those, a blanking that's been tried and found good has nothing but N to write.
- Assembling a reader, running it, tracing it, reducing and blanking an input and making the reports never
  panic, and always end. This says nothing of how long they take, or of running out of memory.

**It isn't proved that private bytes are gone.** Changing one byte under a checksum usually loses the crash,
so the proofs would allow all such bytes to stay. They do stay if the checksum is missed or can't be put
right, and then the only sign is a high count of unblanked bytes.

The claims to read first are on `reduce` (src/reducer.stet), whose steps the command takes, and
`take_next` (src/specimen.stet). The lemmas are in src/proofs/, src/runs.stet and src/moves.stet.
proofs/found/ only saves the prover time.

**Checked on every reduction,** though it's also proved: the result is run from the start on the plain
machine, and has to crash with the fault that's printed. If it didn't, the command would panic and write
nothing.

**Only tested:**
- That the model is true to MACHINE.md, and that the assembler makes the program that the text means.
- That the small file's bytes are the original's, in their order, apart from lowered lengths, recomputed
  checksums, their copies and bytes set to N.
- Which cuts are planned: the bytes that a trace marks as read, the lengths that it finds, how those are
  lowered, and which value counts if two are planned for one byte. A slip there could give a larger or a
  slower result, or rewrite the wrong byte, but couldn't change the crash.
- Which fields are checksums, what's written in them, and that a wrong one stays wrong. Generated formats of
  nested boxes, with five kinds of sum in each encoding, have to give just their checksums and come down to
  the best result. A plain search, which is kept in the tests, has its own way of finding and recomputing
  them, but shares the code that follows values (src/follower.stet, src/sources.stet).
- Which fields are copies, what's written in them, and that an unequal one stays as it was. Generated records
  with copies in each encoding have to give just those, and come down to the best result. So do those whose
  fields are packed, moved and split.
- That a byte is blanked if that needs checksums put right, and which blankings are kept where there's a
  choice. The results have to be those of a plain search, which shares src/groups.stet, and generated boxes
  have to lose all of their text but the bad byte. test/blank.py checks that blanking adds under ten
  seconds for nine kinds of 64 KB result, and test/blank_tables.py for 24 drawn tables under a CRC. Other
  kinds can take minutes, even if nearly all is blanked.
- That the result is small. The proofs would allow a file to stay whole, if no single byte of it can go.
  Generated files of like rows have to come down to three rows at most, and those with a length in any
  encoding, a shifted one, a product, a sum, or a start and an end to the best result.
- That lengths, checksums and copies take at most 500 MB. slow/memory.py measures fifteen kinds of file that
  strain that.
- That the warning of a hang is given once, at once, and not for a run that's only slow.
- That the trace and the whole search's result are those of a plain tracer and a plain search, which are
  kept in the tests, on any number of cores. This is tested on small generated readers, and on generated
  formats whose runs take over 80,000 steps, where all of the shortcuts meet in one search.
- All of src/main.stet and src/large_files.stet: the options, the reading of files, that what's saved and
  printed is what the search found, the exit codes, and that those parts don't panic.
- The text of the reports.
- That the reader and the original are never overwritten, and the output is saved whole or not at all,
  with nothing else mixed in, and that a bad `--out` is refused first, leaving nothing behind.
  package.stet also keeps the command from changing any file but `--out`.

test/run.sh and test/checksums.sh reduce files of up to 100 MB, of each kind above, test/many_lengths.sh and
test/many_checksums.sh ones with too many of those to keep, and slow/largest.sh one of 4 GB.
