import ./helpers { setup_of }

// Reduces an input, and checks the spec's promises by plain runs on plain copies.
fn checked_reduction(setup: Setup, original: [u8]) -> List<u8> {
  best = reduce(setup, original)
  wanted = setup.run(original).ending
  expect wanted == :crashed(best.crash) and setup.run(best.bytes).ending == wanted
  expect best.bytes.size <= original.size
  for at in 0..best.bytes.size {
    expect setup.run(concat([best.bytes[..at], best.bytes[at + 1..]])).ending != wanted
  }

  best.bytes
}

fn reduced(reader: Str, original: [u8]) -> Text {
  checked_reduction(setup_of(reader), original).utf8_lossy()
}

test "only the bytes that cause the crash are left" {
  reader = "x: read8 r1 | jne r1, 'x', x | y: read8 r1 | jne r1, 'y', y | abort"
  filler = "-".repeat(500)
  expect reduced(reader, "{filler}x{filler}y{filler}") == "xy"
}

test "a crash that needs no input leaves an empty file" {
  expect reduced("abort", each("", "a", "abcdefghijklmnop")) == ""
}

test "an input that doesn't crash is refused" {
  expect reduce(setup_of(each("halt", "top: jmp top")), "abc") fails specimen.NoCrash { .. }
}

test "a cut that changes the kind of fault, the instruction or a caller is refused" {
  expect reduced("copy 0, 3", "aaaaaa") == "aaa"
  expect reduced("jshort 3, short | abort | short: abort", "aaaaaa") == "aaa"
  by_caller = "jshort 3, short | call f | short: call f | f: abort"
  expect reduced(by_caller, "aaaaaa") == "aaa"
  expect checked_reduction(Setup { ..setup_of(by_caller), caller_count: 0 }, "aaaaaa").is_empty()
}

test "only the nearest callers have to stay" {
  expect reduced("f: read8 r1 | jne r1, '(', bad | call f | bad: abort", "((((((((!") == "(((!"
}

test "a cut that makes the reader hang is refused" {
  expect reduced("top: jshort 2, top | abort", "aaaaaa") == "aa"
}

test "a byte goes even if the crash takes far longer without it" {
  reader = "jshort 1, slow | bad: abort | slow: add r1, r1, 1 | jlt r1, 20000, slow | jmp bad"
  expect reduced(reader, "a") == ""
}

// Each case is a line or two of a generated reader.
table Piece   | text: Str {
  read        | "read8 r1"
  read_wide   | "read16be r2"
  read_word   | "read32 r2"
  skip        | "skip r1"
  skip_back   | "skip -2"
  seek        | "seek r1+1"
  block       | "copy 1, r1"
  load        | "load8 r1, r1"
  store       | "store16 r1, r2"
  size        | "size r2"
  tell        | "tell r2"
  add         | "add r2, r2, r1"
  scale       | "mul r1, r1, 3"
  merge       | "shl r2, r1, 8 | read8 r1 | or r1, r1, r2"
  divide      | "div r3, 1, r1-2"
  count_down  | "sub r1, r1, 1 | jlt r1, 9, top"
  compare     | "jlt r1, r2, top"
  test_end    | "jshort r1+1, done"
  call        | "call top"
  call_helper | "call helper"
  leave       | "ret"
  repeat      | "jne r1, 3, top"
}

test "the promises hold for any reader and input" (pieces: List<Piece>, numbers: List<u8>) {
  body = pieces.map(piece => "{piece.text} | ").join("")
  reader = "memory 6 | top: {body} abort | helper: read8 r1 | div r3, 1, r1 | ret | done: abort"
  setup = Setup { ..setup_of(reader), max_steps: 2000 }
  original = numbers.map(number => number % 6)
  if setup.run(original).ending is :crashed(_) { _ = checked_reduction(setup, original) }
}
