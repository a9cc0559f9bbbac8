; Reads chunks. Each has a 32-bit length, a type byte, that many bytes, and a CRC-32 of the type and
; the bytes. Numbers are big-endian. The reader stops quietly at anything malformed.

memory 2048

next_chunk:
  jshort 9, reject
  read32be r1
  jgt r1, 8192, reject
  jshort r1+5, reject
  tell r2
  call crc
  read32be r4
  jne r3, r4, reject
  tell r8
  seek r2
  read8 r4
  jne r4, 'N', chunk_done
  copy 0, r1            ; bug: a note may be longer than 2,048 bytes
chunk_done:
  seek r8
  jmp next_chunk
reject:
  halt

crc:                    ; puts the CRC of the next r1 + 1 bytes in r3
  mov r3, -1
  mov r5, r1+1
next_byte:
  jeq r5, 0, crc_done
  read8 r4
  xor r3, r3, r4
  mov r6, 8
next_bit:
  and r7, r3, 1
  shr r3, r3, 1
  jeq r7, 0, bit_done
  xor r3, r3, 0xedb88320
bit_done:
  sub r6, r6, 1
  jne r6, 0, next_bit
  sub r5, r5, 1
  jmp next_byte
crc_done:
  xor r3, r3, -1
  ret
