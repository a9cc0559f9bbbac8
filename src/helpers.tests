// What the tests of several modules share.
import random { Rng }
import ./assembler
import ./crash { Setup }
import ./program { Program }

// Assembles a reader whose lines are separated by "|".
pub fn reader_of(text: Str) -> Program {
  assembler.assemble(text.replace("|", "\n")) catch e { panic("line {e.line_number}: {e.problem}") }
}

pub fn setup_of(text: Str) -> Setup {
  Setup { reader: reader_of(text), caller_count: 3, max_steps: 100_000 }
}

pub fn pick<T: Copy>(edit rng: Rng, choices: [T]) -> T { choices[rng.below(choices.size)] }

const drawing_asm: [u8] = embed "../examples/drawing.asm"

pub fn drawing_reader() -> Text { drawing_asm.utf8_lossy() }

pub fn record(tag: Str, body: [u8]) -> List<u8> { concat([tag, u32(body.size).le_bytes(), body]) }

pub fn drawing(records: [List<u8>]) -> List<u8> { record("DRAW", records.join([])) }

pub fn group(records: [List<u8>]) -> List<u8> { record("G", records.join([])) }

pub fn path(points: u16) -> List<u8> {
  record("P", concat([points.le_bytes(), "xxyy".repeat(points)]))
}

// Each case is a line or two of a generated reader.
pub table Piece | text: Str {
  read          | "read8 r1"
  read_wide     | "read16be r2"
  read_word     | "read32 r2"
  skip          | "skip r1"
  skip_back     | "skip -2"
  seek          | "seek r1+1"
  block         | "copy 1, r1"
  load          | "load8 r1, r1"
  store         | "store16 r1, r2"
  size          | "size r2"
  tell          | "tell r2"
  add           | "add r2, r2, r1"
  scale         | "mul r1, r1, 3"
  merge         | "shl r2, r1, 8 | read8 r1 | or r1, r1, r2"
  divide        | "div r3, 1, r1-2"
  count_down    | "sub r1, r1, 1 | jlt r1, 9, top"
  compare       | "jlt r1, r2, top"
  test_end      | "jshort r1+1, done"
  call          | "call top"
  call_helper   | "call helper"
  leave         | "ret"
  repeat        | "jne r1, 3, top"
}

pub fn generated_reader(pieces: [Piece]) -> Text {
  body = pieces.map(piece => "{piece.text} | ").join("")
  "memory 6 | top: {body} abort | helper: read8 r1 | div r3, 1, r1 | ret | done: abort"
}

// Generated readers take their bytes as lengths and addresses, so small ones get further.
pub fn small_bytes(numbers: [u8]) -> List<u8> { numbers.map(number => number % 6) }
