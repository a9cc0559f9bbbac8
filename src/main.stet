// The crashcut command. Only this file reads and writes.
import cli
import io
import system
import ./assembler
import ./program { Program }

// Checks a reader's text.
data Options { reader: cli.File }

Options is cli.Cli { reader as "READER" }

// Ends the command with a message on standard error.
type Failure { exit_code: u8, message: Text }

fn unusable(message: Str) -> Failure { Failure { exit_code: 2, message } }

fn load_reader(file: cli.File) -> Program {
  text = io.read_text(file.path()) catch e { fail unusable("{e}") }
  assembler.assemble(text) catch e {
    fail unusable("line {e.line_number} of the reader: {e.problem}")
  }
}

fn main() -> u8 {
  options = cli.read<Options>("crashcut") catch e { return cli.report(e) }
  _ = load_reader(options.reader) catch failure {
    return io.report(failure.exit_code, "crashcut: {system.unquoted_line(failure.message)}")
  }

  0
}
