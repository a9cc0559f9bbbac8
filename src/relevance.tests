import ./helpers { reader_of }

// Has a "w" for each instruction that's watched.
fn watched(text: Str) -> Text {
  of(reader_of(text)).is_watched.map(is_watched => if is_watched { "w" } else { "-" }).join("")
}

test "a reader that only looks at what it has just read needs no watching" {
  expect watched("top: read8 r1 | jeq r1, 5, top | read8 r2 | jlt r1, 9, top") == "----"
  expect watched("size r2 | top: tell r1 | read8 r3 | jlt r1, r2, top") == "----"
  expect watched("memory 4 | top: load8 r1, 0 | store8 0, r1+1 | skip r1 | jmp top") == "----"
}

test "a length is watched from where it's read to where it's used" {
  expect watched("read8 r1 | read8 r2 | add r3, r1, 1 | mov r4, r2 | skip r3") == "w-w-w"
  expect watched("read8 r1 | top: read8 r2 | sub r1, r1, 1 | jne r1, 0, top") == "w-ww"
  expect watched("call f | skip r1 | halt | f: read8 r1 | ret") == "-w-w-"
  expect watched("memory 4 | read8 r1 | store8 0, r1 | load8 r2, 0 | seek r2") == "wwww"
  expect watched("memory 4 | read8 r1 | store8 0, r1 | load8 r2, 0") == "---"
}
