// What the tests of several modules share.
import ./assembler
import ./program { Program }

// Assembles a reader whose lines are separated by "|".
pub fn reader_of(text: Str) -> Program {
  assembler.assemble(text.replace("|", "\n")) catch e { panic("line {e.line_number}: {e.problem}") }
}
