# Notes

## Open questions
- If a reader only checks `size == 4 * count + 2`, and the items do fill the size's bytes, are those two
  lengths? They're only compared with each other, as a threshold is with samples. For now they are, since the
  items couldn't be cut otherwise.

## Rules that must always hold
1. The small file crashes the reader in the same way as the one that I sent: the same kind of fault,
   at the same instruction, with the same nearest callers.
2. The fault that's printed is the one that the small file really causes, when it's run from the start.
3. The small file is never longer than the one that I sent.
4. If I delete any one byte of the small file, that crash is gone. That's a plain deletion, with no
   length lowered and no checksum recomputed, and it gets all of `--max-steps`. It's true of a blanked
   file too.
5. A shortcut only saves time, be it a snapshot, a skipped loop, a leg, a crowd or another core. It
   never changes how a run ends, or which cut or blanking is kept.
6. No reader and no input can crash or hang the command itself. A search that's slow but ends isn't a
   hang.
7. My reader and my original file are never changed.
8. However many lengths, checksums and copies my file has, they take 500 MB at most.
9. Rules 1, 3 and 4 hold whichever lengths, checksums and copies are found, lowered, recomputed or left out.
10. Unless a reduction finishes, a file that's already at `--out` stays as it was.
11. Apart from lowered lengths, recomputed checksums, their copies and bytes set to N by `--blank N`, the
    small file's bytes are my original's, in their order.
12. A checksum that the reader finds wrong is never put right, and nor is a copy that it finds unequal.
13. The blanked file crashes the reader in the same way as the one that I sent.
14. If I set any one of its unblanked bytes to N, and change nothing else, that crash is gone. That gets
    all of `--max-steps`.

## Other rules
- The nearest callers are three, unless `--callers` says otherwise. A caller is the `call` instruction
  itself, so two calls from one function count as different callers.
- A hang isn't a crash. So a run that uses up `--max-steps` can't be reduced, and a cut that makes the
  reader hang is refused.
- `reduce` refuses an `--out` that is the reader or the input, or that is where its standard output or
  standard error goes, unless that's a device such as a terminal or /dev/null. It replaces any other file.
- It also refuses, before the reader runs, an `--out` that it couldn't save: a folder, or a file whose
  folder is missing or can't be written. Pipes and devices aren't tried. A write that fails at the end
  exits with 3.
- `reduce` writes no file if the input doesn't crash the reader. It prints what `run` would.
- The fault goes to standard output, and the summary of the search to standard error.
- The first time that a deletion in the last check uses up `--max-steps`, `reduce` says so at once, in one
  line on standard error, and goes on. That includes a reader that's seen to be stuck before its steps are
  up. The line gives the steps that the best file so far takes, and those of the original.
- The same reader, input and options always give the same small file and fault. The summary's counts
  of cuts and steps measure the work that was done, and may differ with the number of cores. They leave
  out the runs that work out checksums, those that try blankings, and those that widen a deletion
  after blanking.
- In the summary, "snapshots saved" also counts the steps of the legs that trials leapt over.
- A lowered length keeps its width, so a varint may be left longer than it needs to be. Digits get
  leading zeros, which later cuts may take.
- One to ten ASCII digits that the reader adds up by multiplying by ten are a field, which `trace` calls
  `(decimal)`, even if there's only one.
- A varint has up to four bytes. `trace` calls one with its high digits first `(big-endian varint)`.
- A length that the reader shifts right by a constant keeps the bits that are shifted out, and `trace` lists
  all of the word. If the reader only rounds it up to whole words, then it's a plain length.
- If the reader takes a start from an end, or counts from one up to the other, the end also counts all that
  the start does.
- A message about the reader quotes at most 80 characters of a word or a line, and then `...` if there
  was more. That goes for the lines of a fault too.
- A field that's only compared with other fields, none of them a length, is no length.
- Each field of a product or a sum of two or three fields is a length, and `trace` lists them all.
- What's kept about lengths takes 500 MB at most. Past 6 million lengths (fewer, if fields are
  multiplied or added), a trace keeps the long ones and a sample of the short ones, the same on any number
  of cores. It also stops following loops at about a million places, counting each depth of calls.
  Either way, `trace` prints `some lengths were left out` after those that it lists.
- One cut lowers at most 262,144 fields (fewer, if fields are multiplied or added, or the file has
  checksums), which are the first in the file.
- A checksum is a field of one to four bytes, little-endian or big-endian, or of one to ten digits, that a
  `jeq` or `jne` finds equal to a number that's worked out from two or more other bytes. A constant, a
  counter, a position, the file's size or one other field isn't such a number. A field that's only scaled,
  offset, masked or looked up in a table is still that field, so `size == 4 * count + 2` is no checksum.
  Its complement, or a hash of its bytes, is worked out.
- A field is still that field after it's been moved within a wider word, or split into bytes and put
  together again. If the reader loads, stores or masks just some whole bytes of a read, those are the field.
- A field that one comparison finds right and another wrong is a checksum. It's set to what the line that
  found it right works out.
- A field that's no length or checksum itself, and that a `jeq` or `jne` finds equal to one, is its copy,
  whatever its width or encoding. So is a copy of a copy. `trace` lists a length's copy as counting the same
  bytes, and a checksum's with the line that found it equal.
- A copy is lowered or recomputed along with its field, and a length's is even with `--leave-checksums`. It keeps
  its width, and any bits that the reader shifts or masks out. A value that doesn't fit isn't written, and one
  change writes 16,384 copies at most.
- After a cut, new copies are only looked for at the comparisons that found one in the original, and not
  between two fields that the same comparison has found unequal.
- A trace keeps the first 200,000 copies, and lists 500,000 lengths for them at most. Past that, it says that
  some lengths or checksums were left out.
- A cut is tried as it is, and then with the checksums that it spoils put right. Each keeps its width and
  encoding, with leading zeros for digits. A value that doesn't fit isn't written. If they never settle,
  the cut is only tried as it is.
- A checksum stays one for as long as the reader finds it right, however few bytes cuts leave it to guard.
  After a cut, new ones are only looked for at the comparisons that found one right in the original, and not
  between two fields that the same comparison has found wrong.
- After the lengths, `trace` lists each checksum once, in order of its first byte, with the line of the
  first comparison that found it right.
- Checksums and copies share the lengths' 500 MB. Past that, some are left out, the same on any number of cores, and
  `trace` prints `some checksums were left out` after those that it lists.
- `trace` counts bytes from 0, and its ranges include both ends.
- `--blank N` takes a decimal number from 0 to 255. Any other is refused with exit code 2, before the reader
  runs.
- Blanking goes on until no byte can be set to N. A blanking that uses up `--max-steps` is refused, with no
  warning.
- If blanking lets bytes be deleted, they are, and then blanking goes on. So the blanked file may be
  shorter than the one without `--blank`, and the summary gives its size. Those deletions are plain ones,
  and count as the last check for the warning of a hang.
- A blanking is tried as it is, and then with the checksums that it spoils put right, unless
  `--leave-checksums` is given. A checksum whose own bytes it blanks isn't put right, and nor is one that an
  earlier blanking has left wrong.
- A blanked byte of a checksum that's still right may be recomputed later. Until a byte is deleted, no
  checksum is then put right just to blank it again, or two could undo each other's blanking forever.
- If a blanking hangs before its checksums are put right, working those out gets only about twice the steps
  of the best file so far.
- After the summary, `--blank N` prints `unblanked bytes: 5 of 16,392` on standard error. A byte that was N
  already, or that a checksum makes N, isn't counted as unblanked.
