# crashcut
Shrinks a file that crashes a reader, and keeps the crash the same. The reader is a program for a
small invented machine, which [MACHINE.md](MACHINE.md) describes.

    stet build -o tmp/crashcut
    python3 examples/make_drawing.py 20 > tmp/huge
    tmp/crashcut reduce examples/drawing.asm tmp/huge --out tmp/small

That takes 20 MB down to 30 bytes in a second or two, and prints the fault that they cause:

    fault: division by zero
      at line 69: div r6, r6, r14
      from line 55: call path
      from line 45: call records
      from line 19: call records

Two more commands take the same reader and input. `run` prints how the reader ends, and `trace` also
lists the bytes that it reads, and those that act as lengths.

    tmp/crashcut run examples/drawing.asm tmp/small
    tmp/crashcut trace examples/drawing.asm tmp/small

Two crashes are the same if they have the same kind of fault, faulting instruction and nearest callers.
`--callers N` says how many callers count (3). A run that takes more than `--max-steps N` steps (a
billion) hasn't crashed.

The exit code is 0 if the input crashes the reader, 1 if it doesn't, 2 if an option or a file can't be
used, and 3 if output was lost.

## How it works
- **It traces a run** (src/tracer.stet), following each value from the input through registers and
  memory. A field is a length if it decides how far the reader skips, copies, seeks or loops. It may be
  little-endian, big-endian or a varint, of up to four bytes.
- **It tries ever smaller cuts** (src/reducer.stet), from the whole file down to single bytes. Whole
  records and unread bytes go first (src/proposals.stet), and the lengths around a cut are lowered to
  match (src/lengths.stet).
- **Each trial resumes from a snapshot** (src/snapshots.stet), the last before the reader saw a changed
  byte. So snapshots save little if the reader starts by asking for the file's size, or by checking a
  length that covers the whole file, as the example does.

The result is one that no single deletion improves, and may not be the smallest possible. Checksums
aren't recomputed, so bytes that the reader verifies with one tend to stay. The time grows with the
square of the result's size if the reader has to read it all: 16 KB that can't be cut take half a minute.

## What's proved, checked and tested
**Proved:**
- The result is never longer than the original.
- An input is refused exactly when it doesn't crash the reader.
- A refused cut leaves the bytes as they were, including the lengths that were adjusted for it.
- A crash holds the fault's kind, its instruction and the nearest callers, as the machine had them.
- A plain run of the machine always ends, and never panics, whatever the reader and the input.

**Checked on every reduction:** the result is run from the start, with no snapshots, and has to crash
just as the original did. If it didn't, the command would panic and write nothing.

**Only tested:**
- Deleting any one byte of the result loses the crash. This is tested on generated readers and inputs.
- A run that's resumed from a snapshot ends as a fresh one does, and only a reader that would never
  stop is given up on as stuck.
- What each instruction does, the assembler, the finding of lengths, and the text of the reports.
- The search ends, and nothing outside the machine panics.
- The reader and the original are never overwritten, and the output is saved whole or not at all.

test/run.sh reduces a 50 MB file, and slow/largest.sh one of 4 GB.
