# Notes

## Open questions
SPEC.md is a brief, so these were decided here.
- **How many callers are "nearest"?** Three, unless `--callers` says otherwise. A caller is the
  `call` instruction itself, so two calls from one function count as different callers.
- **What if the reader never stops?** A run is given `--max-steps` steps. One that uses them up
  hasn't crashed, so a hang can't be reduced, and a cut that makes the reader hang is refused.
- **Does "deleting any single byte" adjust the lengths too?** No. The promise is about plain
  deletion, which anybody can check. The search tries adjusted deletions as well.

These are for the owner to decide. The first two are where rule 6 falls short today.
- **May the last check give up sooner on a reader that hangs?** To keep rule 4, each single deletion gets
  all of `--max-steps`. If they make the reader spin while it counts, as one that misses the end of its
  input may, that's most of a second for each byte of the result: 104 s for 129 bytes, or 0.1 s with
  `--max-steps 1000000`. A lower limit for that check would weaken rule 4.
- **Should a trace keep only so many lengths?** It keeps them all, at some 45 bytes each. A 20 MB file
  with a size that's used for every byte takes 876 MB, and a reader made for the purpose takes 2 GB on
  8 KB, so memory can run out. A limit would make `trace` incomplete, and some results larger.
- **Which other lengths have to be found?** One that's written in digits isn't, and nor is a count that's
  multiplied by a later field, such as an item's size. Such a file may come back at its full size.
- **Should `--out` be tried before the search?** If it can't be written, as when its folder is missing,
  that's only found at the end, and the result is lost (exit code 3).

## Rules that must always hold
1. The small file crashes the reader in the same way as the one that I sent: the same kind of fault,
   at the same instruction, with the same nearest callers.
2. The fault that's printed is the one that the small file really causes, when it's run from the start.
3. The small file is never longer than the one that I sent.
4. If I delete any one byte of the small file, that crash is gone.
5. A shortcut only saves time, be it a snapshot, a skipped loop, a leg, a crowd or another core. It
   never changes how a run ends, or which cut is kept.
6. No reader and no input can crash or hang the command itself.
7. My reader and my original file are never changed.

## Other rules
- `reduce` refuses an `--out` that is the reader or the input, or that is where its standard output or
  standard error goes, unless that's a device such as a terminal or /dev/null. It replaces any other file.
- `reduce` writes no file if the input doesn't crash the reader. It prints what `run` would.
- The fault goes to standard output, and the summary of the search to standard error.
- The same reader, input and options always give the same small file and fault. The summary's counts
  of cuts and steps measure the work that was done, and may differ with the number of cores.
- In the summary, "snapshots saved" also counts the steps of the legs that trials leapt over.
- A lowered length keeps its width, so a varint may be left longer than it needs to be.
- `trace` counts bytes from 0, and its ranges include both ends.
