; Parses text a byte at a time: quoted strings in nested bracketed lists, as in ["a",["b\"c"]].
; The reader stops quietly at anything malformed.

memory 64               ; how many items each open list has so far

next:
  jshort 1, reject
  read8 r1
  jne r1, '[', not_list
  call list
  jmp next
not_list:
  jeq r1, 10, next
reject:
  halt

list:                   ; r15 is the depth
  store16 r15, 0        ; bug: lists may be nested more than 32 deep
  add r15, r15, 2
item:
  jshort 1, reject
  read8 r1
  jeq r1, '"', is_string
  jeq r1, '[', is_list
  jeq r1, ']', list_done
  jeq r1, ',', item
  jeq r1, ' ', item
  jmp reject
is_string:
  call string
  jmp count
is_list:
  call list
count:
  load16 r2, r15-2
  store16 r15-2, r2+1
  jmp item
list_done:
  sub r15, r15, 2
  ret

string:
  jshort 1, reject
  read8 r1
  jeq r1, '"', string_done
  jne r1, 92, string    ; a backslash escapes the next byte
  jshort 1, reject
  read8 r1
  jmp string
string_done:
  ret
