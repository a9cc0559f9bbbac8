# Reviews

## 2027-01-08, at 32ac242
Tried, and found right:
- 6,000 random readers and inputs with `--blank`, against a machine written apart in Python: the same
  crash, no byte that can be deleted or blanked, the count of unblanked bytes, and one core against four.
- 14 ways of storing and checking a checksum, before and after the text, with three blanks each. A name
  that's stored twice.
- Twenty values for `--blank`, an empty file, blanking a blanked file, and an `--out` that's a link to the
  input or is on a full disk.

Also tried about 20 kinds of 64 KB result, which gave bugs 2 and 3. The largest inputs and the limit on
memory weren't tried again. In the readers below, `|` is a new line. Times are on four cores.

### Bug 1: a checksum that was copied as part of a wider word is missed, so nothing is cut or blanked
The header is a 16-bit length and a 16-bit sum. The reader moves it as one word, and then loads each field.

    memory 32 | jshort 4, no | read32 r1 | store32 0, r1 | load16 r2, 0 | load16 r3, 2 | jshort r2, no
    tell r12 | mov r5, r2 | byte: jeq r5, 0, end | read8 r7 | add r6, r6, r7 | sub r5, r5, 1 | jmp byte
    end: jne r6, r3, no | seek r12 | copy 16, r2 | no: halt

- Input: `b"\x30\x00\xda\x10John Smith, account 1003, overdrawn since spring"`, with `--blank 120`.
- Right: `b"\x11\x00\xf8\x07" + b"x" * 17`, which crashes this reader in the same way. Bytes 2-3 are
  compared unchanged, by `jne`, with a sum of the text. So they're a checksum by NOTES.md, and of no kind
  that README.md rules out. The program gives just that file if the header is read by `copy 0, 4`.
- Got: the input, whole, with `unblanked bytes: 52 of 52`. `trace` lists no checksum, and gives the length
  as bytes 0-3.
- The same happens with `copy 8, 4 | load32 r1, 8 | store32 0, r1`, as in a `memcpy` by words, and with a
  16-bit sum that's stored by `store16` and put together again from two `load8`s.

### Bug 2: blanking a sorted table under a CRC takes 14 minutes, though all but 4 bytes are blanked
The file is a 64 KB page of sorted 32-bit keys, and then its CRC-32.

    size r1 | jlt r1, 65536, no | mov r5, 65532 | mov r6, -1 | byte: read8 r4 | xor r6, r6, r4 | mov r8, 8
    bit: and r7, r6, 1 | shr r6, r6, 1 | jeq r7, 0, even | xor r6, r6, 0xedb88320 | even: sub r8, r8, 1
    jne r8, 0, bit | sub r5, r5, 1 | jne r5, 0, byte | xor r6, r6, -1 | read32 r3 | jne r3, r6, no | seek 0
    next: read32 r1 | jlt r1, r2, no | mov r2, r1 | jshort 8, bad | jmp next | bad: abort | no: halt

- Input: `body + struct.pack("<I", zlib.crc32(body))`, where `body` is
  `b"".join(struct.pack("<I", i * 262147) for i in range(16383))`, with `--blank 120`.
- Right: ten seconds at most, as the ticket asks when nearly all of a 64 KB result can be blanked. None of
  README.md's slow cases applies, since nothing hangs and only the CRC stays.
- Got: the right file, with `unblanked bytes: 4 of 65,536`, after 13 min 40 s of silence. Without `--blank`
  it takes 0.06 s. Like pages of 8 KB and 16 KB take 12 s and 56 s. A page of random sorted keys takes 2 s
  with `--blank 0` or `--blank 255`, and was stopped after 40 s with `--blank 120`.

### Bug 3: two slow cases that README.md names also miss the ticket's ten seconds
- Records whose size counts its own two bytes, so that a size of 0 makes the reader spin:

      size r1 | jlt r1, 65536, no | next: tell r2 | jshort 2, bad | read16 r1 | add r2, r2, r1 | seek r2
      add r9, r9, 1 | jmp next | bad: size r1 | jne r1, r2, no | abort | no: halt

  With 16 records of 4,096 bytes and `--blank 0`, all but 16 bytes are blanked, which adds 18 s. With 256
  records of 256 bytes, it was stopped after 60 s. There's no warning of a hang, though
  `--max-steps 100000` brings the 18 s down to 0.05 s.
- The `records` kind in test/blank.py, with records of 32 bytes in place of 512. It blanks 97% of the file,
  which adds 13 s.

### For the owner to decide
Each of these follows NOTES.md or README.md, but leaves the submitter's text in a blanked file. The exit
code is 0, and the only sign is the count. Should they be blanked, or should `reduce` warn?
1. **A checksum in digits with no fixed width.** Cuts take its leading zeros, and then the blanked text's
   value doesn't fit. The format was a length byte, the text, its CRC-32 in decimal and a newline, and the
   text overflows 16 bytes. `password=hunter2; user=root; host=db01.example` with `--blank 120` gives
   `\x12r2x user=root;mple93747252\n`, where 27 of 28 bytes are unblanked. Yet 17 x's have the CRC 483926794,
   which fits the original's nine digits, and crashes the reader alike. Most of the text stayed in 53 of 300
   random files.
2. **A chain of checksums,** where each record's CRC also covers the CRC before it. That counts as nesting,
   so only the last eight records are blanked: of 12, the first four keep their text. It's slow too: 64 KB
   in 128 such records was stopped after 100 s, where the reduction takes 5 s.
3. **A checksum in hex digits,** as in `salaries-2026-final.xls*` and then the xor of the name. Parts of
   the name stay: `xxxx0x6xfinxx.xxx*31`.

## 2027-01-08, at ee0674c
The code is the same as at the review above, whose bugs are still open. This one looked at lengths, real
formats, the command line and the limits. Tried, and found right:
- Readers modeled on PNG, ZIP, RIFF, protobuf, FLAC and 7z, an index of a million offsets, a length in a
  trailer, parsing in memory, a sum of unpacked data, and a wrong checksum among right ones.
- Eleven files on 1, 3 and 32 cores, which gave the same results. A reader of 600,000 lines.
- Pipes for the reader, the input and `--out`, closed and full streams, hard and dangling links, odd file
  names, the ends of each option's range, and odd text in a reader, such as `';'`, a BOM and CRLF.
- slow/largest.sh, an input one byte too large, five kinds in slow/memory.py (488 MB at most), and blanking
  100 MB (8 s, 1.8 GB).

No case lost the crash. In the readers below, `|` is a new line, and `pack` is Python's `struct.pack`. Times
are on four cores. Each right answer was run, and crashes its reader in the same way. README.md rules out none of
these kinds of length.

### Bug 4: if a length is stored twice, nothing is cut, and that can take minutes
The record has its length, its text, a hash, and the length again, much as a gzip trailer does.

    memory 16 | jshort 4, no | read32 r2 | jshort r2+8, no | mov r5, r2 | byte: jeq r5, 0, end | read8 r7
    mul r6, r6, 31 | add r6, r6, r7 | sub r5, r5, 1 | jmp byte | end: read32 r3 | jne r3, r6, no
    read32 r3 | jne r3, r2, no | seek 4 | copy 0, r2 | no: halt

- Input: `pack("<I", 48000) + text + pack("<II", hash, 48000)`, where `text` is
  `b"John Smith, account 1003, overdrawn since spring" * 1000`, and `hash` is what the reader works out.
- Right: 29 bytes, with 17 of text and both lengths lowered, since SPEC.md has lengths adjusted to the cuts.
  Without `jne r3, r2, no`, the program gives 29 bytes in 0.03 s.
- Got: all 48,012 bytes, with exit code 0, after 2 min 15 s. With 200 and 400 repeats it takes 6 s and 25 s.
  `trace` lists only the first length.
- With no hash it's quick, but still cuts nothing. That was seen with the length before and after a record,
  as in pcapng, and with it in both byte orders, as in ISO 9660.

### Bug 5: four common kinds of length aren't lowered, so much or all of the file stays
Each of these decides how far the reader skips or copies, which is what README.md calls a length. In the
first three, END stands for `jshort 1, no | read8 r3 | jne r3, '!', no | abort | no: halt`.
1. **A length in the high bits of a word,** as in HTTP/2 frames and zstd blocks.
   - Reader: `jshort 4, no | read32 r1 | shr r1, r1, 8 | skip r1 | END`.
   - Input: `pack("<I", 1000000 << 8 | 4) + b"a" * 1000000 + b"!"`.
   - Right: `b"\4\0\0\0!"`, which the program gives if the same three bytes are read by `read16` and `read8`.
   - Got: all 1,000,005 bytes, and `trace` lists no length. Shifts of 3 and 16 fail too, and so does a
     length in bits.
2. **A varint with its high digits first,** as in MIDI.
   - Reader: `more: jshort 1, no | read8 r3 | and r4, r3, 127 | shl r1, r1, 7 | or r1, r1, r4 |
     jge r3, 128, more | skip r1 | END`.
   - Input: `b"\xbd\x84\x40" + b"a" * 1000000 + b"!"`.
   - Right: `b"\0!"`.
   - Got: 999,940 bytes. `trace` says `length 2 counts 3-1000002`, though the length is bytes 0-2.
3. **Two lengths that are added,** such as a header's and a body's.
   - Reader: `jshort 8, no | read32 r1 | read32 r2 | add r1, r1, r2 | skip r1 | END`.
   - Input: `pack("<II", 500000, 500000) + b"a" * 1000000 + b"!"`.
   - Right: `bytes(8) + b"!"`, which the program gives for `skip r1 | skip r2`.
   - Got: 500,009 bytes, and `trace` lists only the second length. A `seek` to a base plus an offset is alike.
4. **A start and an end,** as in a table of offsets.
   - Reader: `memory 16 | jshort 8, no | read32 r1 | read32 r2 | jlt r2, r1, no | sub r3, r2, r1 | seek r1 |
     jshort r3, no | copy 0, r3 | no: halt`.
   - Input: `pack("<II", 100008, 100068) + b"a" * 100060`.
   - Right: `pack("<II", 8, 25) + b"a" * 17`. The program gets to 25 bytes if the reader also compares the
     end with the file's size.
   - Got: 100,025 bytes, of which 100,000 are never read, though `trace` lists both fields. With 20 MB
     before the start, all 20 MB stay.

### Bug 6: a field that's no length is rewritten, against rule 11 of NOTES.md
The first byte is a threshold. The reader counts the samples above it, and crashes on a sample of 255.

    jshort 1, no | read8 r1 | next: jshort 1, no | read8 r2 | jeq r2, 255, bad | jle r2, r1, next
    add r9, r9, 1 | jmp next | bad: abort | no: halt

- Input: `bytes([200, 10, 11, 12, 13, 14, 255])`, with no options.
- Right: two of the original's bytes, such as `bytes([200, 255])`, and no length in `trace`. The threshold has
  no bearing on how far the reader goes.
- Got: `bytes([196, 255])`, though the original has no 196, and `trace` says `length 0 counts 2-5`. With
  100,000 random samples below 100, the threshold becomes 0. The crash is the same, but the report shows a value
  that nobody sent.

### For the owner to decide
These follow NOTES.md or README.md, and are numbered on from those above.

4. **A checksum that's stored twice leaves the submitter's text in a blanked file,** if the reader compares
   the two copies. By NOTES.md, the second copy is then no checksum. Should it be one? A ZIP reader that checks
   the local CRC against the directory's kept a member's text in three files of three. This is a small case:

       memory 16 | jshort 3, no | read8 r2 | read16 r3 | jshort r2+2, no | mov r5, r2 | byte: jeq r5, 0, end
       read8 r7 | add r6, r6, r7 | sub r5, r5, 1 | jmp byte | end: jne r6, r3, no | read16 r4
       jne r4, r3, no | seek 3 | copy 0, r2 | no: halt

   `b"\x30\xda\x10John Smith, account 1003, overdrawn since spring\xda\x10"` with `--blank 120` comes back
   whole, with `unblanked bytes: 53 of 53`. With `jne r4, r6, no`, it's 5 of 22.
5. **A tar header's checksum is in octal,** so it isn't recomputed. With `--blank 0`, 86 of the header's 512
   bytes stay, and the whole name `salaries-2026-final.xls` is among them. Should octal be read?
6. **A length and its complement,** as in a stored block of DEFLATE, aren't lowered if the reader flips the
   complement and compares that with the length. Of 60,004 bytes, 34,916 stay, where 21 would do. Should they be?
7. **A crash that needs 65,536 records,** as when a 16-bit count overflows, is slow, with no sign of progress.
   700 KB of like records take 43 s, and 2 MB of mixed ones were stopped after 60 s. Is that acceptable?
