; Reads a 32-bit count, and that many 4-byte items into a table.

memory 16384

  jshort 4, done
  read32 r1
next:
  jeq r1, 0, done
  jshort 4, done
  read32 r2
  store32 r3, r2        ; bug: there may be more than 4,096 items
  add r3, r3, 4
  sub r1, r1, 1
  jmp next
done:
