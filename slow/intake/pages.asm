; Reads pages. Each has a CRC-32 of its contents, their size, and the contents, which begin with a
; type byte. The reader stops quietly at anything malformed.

next_page:
  jshort 7, reject
  read32 r3
  read16 r5
  jeq r5, 0, reject
  jshort r5, reject
  tell r2
  mov r6, -1
next_byte:
  read8 r4
  xor r6, r6, r4
  mov r8, 8
next_bit:
  and r7, r6, 1
  shr r6, r6, 1
  jeq r7, 0, bit_done
  xor r6, r6, 0xedb88320
bit_done:
  sub r8, r8, 1
  jne r8, 0, next_bit
  sub r5, r5, 1
  jne r5, 0, next_byte
  xor r6, r6, -1
  jne r3, r6, reject
  tell r9
  seek r2
  read8 r4
  div r4, 100, r4       ; bug: the type may be 0
  seek r9
  jmp next_page
reject:
  halt
