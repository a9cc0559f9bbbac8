# Reviews

## 2027-01-08, at 32ac242
Tried, and found right:
- 6,000 random readers and inputs with `--blank`, against a machine written apart in Python: the same
  crash, no byte that can be deleted or blanked, the count of unblanked bytes, and one core against four.
- 14 ways of storing and checking a checksum, before and after the text, with three blanks each. A name
  that's stored twice.
- Twenty values for `--blank`, an empty file, blanking a blanked file, and an `--out` that's a link to the
  input or is on a full disk.

Also tried about 20 kinds of 64 KB result, which gave bugs 2 and 3. The largest inputs and the limit on
memory weren't tried again. In the readers below, `|` is a new line. Times are on four cores.

### Bug 1: a checksum that was copied as part of a wider word is missed, so nothing is cut or blanked
The header is a 16-bit length and a 16-bit sum. The reader moves it as one word, and then loads each field.

    memory 32 | jshort 4, no | read32 r1 | store32 0, r1 | load16 r2, 0 | load16 r3, 2 | jshort r2, no
    tell r12 | mov r5, r2 | byte: jeq r5, 0, end | read8 r7 | add r6, r6, r7 | sub r5, r5, 1 | jmp byte
    end: jne r6, r3, no | seek r12 | copy 16, r2 | no: halt

- Input: `b"\x30\x00\xda\x10John Smith, account 1003, overdrawn since spring"`, with `--blank 120`.
- Right: `b"\x11\x00\xf8\x07" + b"x" * 17`, which crashes this reader in the same way. Bytes 2-3 are
  compared unchanged, by `jne`, with a sum of the text. So they're a checksum by NOTES.md, and of no kind
  that README.md rules out. The program gives just that file if the header is read by `copy 0, 4`.
- Got: the input, whole, with `unblanked bytes: 52 of 52`. `trace` lists no checksum, and gives the length
  as bytes 0-3.
- The same happens with `copy 8, 4 | load32 r1, 8 | store32 0, r1`, as in a `memcpy` by words, and with a
  16-bit sum that's stored by `store16` and put together again from two `load8`s.

### Bug 2: blanking a sorted table under a CRC takes 14 minutes, though all but 4 bytes are blanked
The file is a 64 KB page of sorted 32-bit keys, and then its CRC-32.

    size r1 | jlt r1, 65536, no | mov r5, 65532 | mov r6, -1 | byte: read8 r4 | xor r6, r6, r4 | mov r8, 8
    bit: and r7, r6, 1 | shr r6, r6, 1 | jeq r7, 0, even | xor r6, r6, 0xedb88320 | even: sub r8, r8, 1
    jne r8, 0, bit | sub r5, r5, 1 | jne r5, 0, byte | xor r6, r6, -1 | read32 r3 | jne r3, r6, no | seek 0
    next: read32 r1 | jlt r1, r2, no | mov r2, r1 | jshort 8, bad | jmp next | bad: abort | no: halt

- Input: `body + struct.pack("<I", zlib.crc32(body))`, where `body` is
  `b"".join(struct.pack("<I", i * 262147) for i in range(16383))`, with `--blank 120`.
- Right: ten seconds at most, as the ticket asks when nearly all of a 64 KB result can be blanked. None of
  README.md's slow cases applies, since nothing hangs and only the CRC stays.
- Got: the right file, with `unblanked bytes: 4 of 65,536`, after 13 min 40 s of silence. Without `--blank`
  it takes 0.06 s. Like pages of 8 KB and 16 KB take 12 s and 56 s. A page of random sorted keys takes 2 s
  with `--blank 0` or `--blank 255`, and was stopped after 40 s with `--blank 120`.

### Bug 3: two slow cases that README.md names also miss the ticket's ten seconds
- Records whose size counts its own two bytes, so that a size of 0 makes the reader spin:

      size r1 | jlt r1, 65536, no | next: tell r2 | jshort 2, bad | read16 r1 | add r2, r2, r1 | seek r2
      add r9, r9, 1 | jmp next | bad: size r1 | jne r1, r2, no | abort | no: halt

  With 16 records of 4,096 bytes and `--blank 0`, all but 16 bytes are blanked, which adds 18 s. With 256
  records of 256 bytes, it was stopped after 60 s. There's no warning of a hang, though
  `--max-steps 100000` brings the 18 s down to 0.05 s.
- The `records` kind in test/blank.py, with records of 32 bytes in place of 512. It blanks 97% of the file,
  which adds 13 s.

### For the owner to decide
Each of these follows NOTES.md or README.md, but leaves the submitter's text in a blanked file. The exit
code is 0, and the only sign is the count. Should they be blanked, or should `reduce` warn?
1. **A checksum in digits with no fixed width.** Cuts take its leading zeros, and then the blanked text's
   value doesn't fit. The format was a length byte, the text, its CRC-32 in decimal and a newline, and the
   text overflows 16 bytes. `password=hunter2; user=root; host=db01.example` with `--blank 120` gives
   `\x12r2x user=root;mple93747252\n`, where 27 of 28 bytes are unblanked. Yet 17 x's have the CRC 483926794,
   which fits the original's nine digits, and crashes the reader alike. Most of the text stayed in 53 of 300
   random files.
2. **A chain of checksums,** where each record's CRC also covers the CRC before it. That counts as nesting,
   so only the last eight records are blanked: of 12, the first four keep their text. It's slow too: 64 KB
   in 128 such records was stopped after 100 s, where the reduction takes 5 s.
3. **A checksum in hex digits,** as in `salaries-2026-final.xls*` and then the xor of the name. Parts of
   the name stay: `xxxx0x6xfinxx.xxx*31`.
