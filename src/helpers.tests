// What the tests of several modules share.
import ./assembler
import ./crash { Setup }
import ./program { Program }

// Assembles a reader whose lines are separated by "|".
pub fn reader_of(text: Str) -> Program {
  assembler.assemble(text.replace("|", "\n")) catch e { panic("line {e.line_number}: {e.problem}") }
}

pub fn setup_of(text: Str) -> Setup {
  Setup { reader: reader_of(text), caller_count: 3, max_steps: 100_000 }
}

const drawing_asm: [u8] = embed "../examples/drawing.asm"

pub fn drawing_reader() -> Text { drawing_asm.utf8_lossy() }

pub fn record(tag: Str, body: [u8]) -> List<u8> { concat([tag, u32(body.size).le_bytes(), body]) }

pub fn drawing(records: [List<u8>]) -> List<u8> { record("DRAW", records.join([])) }

pub fn group(records: [List<u8>]) -> List<u8> { record("G", records.join([])) }

pub fn path(points: u16) -> List<u8> {
  record("P", concat([points.le_bytes(), "xxyy".repeat(points)]))
}
