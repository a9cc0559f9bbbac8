; A reader for a made-up drawing format, with two bugs.
;
; A file is "DRAW", a length and that many bytes of records. A record is a tag, a length and that
; many bytes. A length is 32 bits, little-endian. The reader stops quietly at anything malformed.
;
;   G  a group of records          S  the scale, in one byte
;   T  a title                     P  a path: a 16-bit count, and 4 bytes for each point
;
; Other records are skipped. r14 is the scale, and r15 points at a stack of the groups' ends.

memory 96               ; 64 bytes of stack, and then 32 for the title

  mov r14, 1
  jshort 8, reject
  read32be r1
  jne r1, 0x44524157, reject
  read32 r2
  jshort r2, reject
  call records
reject:
  halt

records:                ; reads r2 bytes of records
  jge r15, 64, reject
  tell r3
  add r3, r3, r2
  store32 r15, r3
  add r15, r15, 4
next_record:
  load32 r3, r15-4
  tell r4
  jeq r4, r3, records_done
  jgt r4+5, r3, reject
  read8 r1
  read32 r2
  sub r3, r3, r4+5
  jgt r2, r3, reject
  jeq r1, 'G', is_group
  jeq r1, 'S', is_scale
  jeq r1, 'T', is_title
  jeq r1, 'P', is_path
  skip r2
  jmp next_record
is_group:
  call records
  jmp next_record
is_scale:
  jne r2, 1, reject
  read8 r14
  jmp next_record
is_title:
  copy 64, r2           ; bug: a title may be longer than 32 bytes
  jmp next_record
is_path:
  call path
  jmp next_record
records_done:
  sub r15, r15, 4
  ret

path:
  jlt r2, 2, reject
  read16 r5
  mul r6, r5, 4
  jne r6+2, r2, reject
next_point:
  jeq r5, 0, path_done
  read32 r6
  div r6, r6, r14       ; bug: the scale may be 0
  sub r5, r5, 1
  jmp next_point
path_done:
  ret
