# Notes

## Rules that must always hold
These hold with or without `--blank N`, whichever lengths, checksums and copies are found, changed or left out.

1. The small file crashes the reader in the same way as the one that I sent: the same kind of fault, at the
   same instruction, with the same nearest callers. That's the fault that's printed, and the one that the small
   file really causes when it's run from the start.
2. The small file is never longer than the one that I sent.
3. If I delete any one byte of the small file, that crash is gone. With `--blank N`, it's also gone if I set any
   one unblanked byte to N. Either change is made alone, with no length lowered and no checksum recomputed, and
   gets all of `--max-steps`.
4. Apart from lowered lengths, recomputed checksums, their copies and bytes set to N by `--blank N`, the small
   file's bytes are my original's, in their order.
5. A checksum that the reader finds wrong is never recomputed, and nor is a copy that it finds unequal. A cut or
   a blanking may still make one right by chance.
6. The same reader, input and options always give the same small file, fault and trace. A shortcut only saves
   time, be it a snapshot, a skipped loop, a leg, a crowd or another core. It never changes how a run ends, which
   cut or blanking is kept, or what a trace leaves out.
7. No reader and no input can crash or hang the command itself. A search that's slow but ends isn't a hang.
8. My reader and my original file are never changed. Nor is a file that's already at `--out`, unless a reduction
   finishes.
9. However many lengths, checksums and copies my file has, together they take 500 MB at most.

## Other rules
These are the ones that neither SPEC.md nor README.md gives.

### Crashes and files
- A caller is the `call` instruction itself, so two calls from one function count as different callers.
- `reduce` refuses an `--out` that is the reader or the input, or that is where its standard output or standard
  error goes, unless that's a device such as a terminal or /dev/null. It replaces any other file.
- Before the reader runs, it also refuses a `--blank` that isn't a decimal number from 0 to 255, and an `--out`
  that it couldn't save: a folder, or a file whose folder is missing or can't be written. Pipes and devices aren't
  tried. A write that fails at the end exits with 3.
- `reduce` writes no file if the input doesn't crash the reader. It prints what `run` would.

### Messages
- The first time that a deletion in the last check uses up `--max-steps`, `reduce` says so in one line on standard
  error, and goes on. That includes a reader that's seen to be stuck before its steps are up, and a deletion after
  blanking. The line gives the steps that the best file so far takes, and those of the original.
- The summary's counts of cuts and steps measure the work that was done, and may differ with the number of cores.
  They leave out the runs that work out checksums, those that try blankings, and those that widen a deletion after
  blanking. "Snapshots saved" also counts the steps of the legs that trials leapt over.
- A message about the reader quotes at most 80 characters of a word or a line, and then `...` if there was more.
  That goes for the lines of a fault too.
- `trace` counts bytes from 0, and its ranges include both ends. It calls a field of digits `(decimal)`, even if
  there's only one, and a varint with its high digits first `(big-endian varint)`.

### Lengths
- A field is still that field after it's been moved within a wider word, or split into bytes and put together
  again. If the reader loads, stores or masks just some whole bytes of a read, those are the field.
- A field that's only compared with other fields, none of them a length, is no length. A threshold that's compared
  with samples is such a field. But a size and a count that are only checked against each other, as in
  `size == 4 * count + 2`, are both lengths if the items fill the size's bytes.
- Each field of a product or a sum of two or three fields is a length, and `trace` lists them all.
- If the reader takes a start from an end, or counts from one up to the other, the end also counts all that the
  start does.
- A length that the reader shifts right by a constant keeps the bits that are shifted out, and `trace` lists all
  of the word. If the reader only rounds it up to whole words, then it's a plain length.
- A lowered length keeps its width, so a varint may be left longer than it needs to be. Digits get leading zeros,
  which later cuts may take.
- One cut lowers at most 262,144 fields (fewer, if fields are multiplied or added, or the file has checksums or
  copies), which are the first in the file.
- A trace stops following loops at about a million places, counting each depth of calls. It then prints
  `some lengths were left out` after those that it lists, as it does when there are too many to keep.

### Checksums
- A constant, a counter, a position, the file's size or one other field isn't a number that's worked out from
  other bytes, so a field that's found equal to one of those is no checksum. A field that's only scaled, offset,
  masked or looked up in a table is still that field, so `size == 4 * count + 2` is no checksum either. Its
  complement, or a hash of its bytes, is worked out.
- A field that one comparison finds right and another wrong is a checksum. It's set to what the line that found it
  right works out.
- A cut or a blanking is tried as it is, and then with the checksums that it spoils recomputed. Each keeps its
  width and encoding, with leading zeros for digits. A value that doesn't fit isn't written. If they never settle,
  the change is only tried as it is.
- A checksum stays one for as long as the reader finds it right, however few bytes cuts leave it to guard.
- After a cut, new checksums and copies are only looked for at the comparisons that found one in the original, and
  not between two fields that the same comparison has found wrong or unequal.
- After the lengths, `trace` lists each checksum once, in order of its first byte, with the line of the first
  comparison that found it right. Any `some checksums were left out` comes after those.

### Copies
- A copy may have any width or encoding, and a copy of a copy is one too. `trace` lists a length's copy as counting
  the same bytes, and a checksum's with the line that found it equal.
- A length's copy is lowered even with `--leave-checksums`. A copy keeps its width, and any bits that the reader
  shifts or masks out. A value that doesn't fit isn't written, and one change writes 16,384 copies at most.
- `trace` lists 500,000 lengths for copies at most. Past that, or if there are too many copies to keep, it says
  that some lengths or checksums were left out.

### Blanking
- If blanking lets bytes be deleted, they are, by plain deletions, and then blanking goes on. So the blanked file
  may be shorter than the one without `--blank`, and the summary gives its size.
- A checksum whose own bytes a blanking sets isn't recomputed, and nor is one that an earlier blanking has left
  wrong.
- A blanked byte of a checksum that's still right may be recomputed later. Until a byte is deleted, no checksum is
  then recomputed just to blank it again, or two could undo each other's blanking forever.
- If a blanking hangs before its checksums are recomputed, working those out gets only about twice the steps of the
  best file so far.
- A byte that was N already, or that a checksum makes N, isn't counted as unblanked.
