// The crashcut command. Only this file and large_files.stet read and write.
import cli
import cores
import io
import system
import ./assembler
import ./crash { Run, Setup }
import ./input
import ./large_files
import ./listing { Listing }
import ./machine { Steps }
import ./reducer
import ./report
import ./tracer

// Shrinks a file that crashes a reader, and keeps the crash the same.
data Options {
  callers: Size = 3,                 // how many of the nearest callers are part of a crash
  max_steps: Steps = 1_000_000_000,  // a run that takes more steps than this hasn't crashed
  command: Command,
}

type Command =
  | reduce(reader: cli.File, input: cli.File, Reduce)  // shrink a crashing input
  | run(reader: cli.File, input: cli.File)  // print how the reader ends on this input
  | trace(reader: cli.File, input: cli.File)  // also list the bytes it reads, lengths and checksums

data Reduce {
  out: cli.File,          // where to write the small input
  leave_checksums: Bool,  // don't recompute the checksums that a cut or a blanking spoils
  blank: u8?,             // set every byte that the crash can do without to N, from 0 to 255
}

Options is cli.Cli { command as "COMMAND" }
Reduce is cli.Cli { out as "-o --out", blank as "--blank N" }

const exit_crashed: u8 = 0
const exit_no_crash: u8 = 1

// Ends the command with a message on standard error.
type Failure { exit_code: u8, message: Text }

fn unusable(message: Str) -> Failure { Failure { exit_code: 2, message } }

fn output_lost(message: Str) -> Failure { Failure { exit_code: 3, message } }

fn load_setup(options: Options, file: cli.File) -> Setup {
  text = io.read_text(file.path()) catch e { fail unusable("{e}") }
  reader = assembler.assemble(text) catch e {
    fail unusable("line {e.line_number} of the reader: {e.problem}")
  }

  Setup { reader, caller_count: options.callers, max_steps: options.max_steps }
}

fn load_input(file: cli.File) -> List<u8> {
  large_files.read(file.path(), input.max_size) catch e { fail unusable("{e}") }
}

fn print(text: Str) {
  io.write_stdout(text) catch e { fail output_lost("the report is incomplete: {e}") }
}

fn show_run(setup: Setup, run: Run) -> u8 {
  proved require if run.ending is :crashed(crash) { crash.is_in(setup.reader) }

  print(report.of_run(setup.reader, run))
  if run.ending is :crashed(_) { exit_crashed } else { exit_no_crash }
}

// A listing is printed a piece at a time, since its text is far larger than it is.
fn show_listing(setup: Setup, found: Listing) {
  proved require listing.are_in(found.checksums, setup.reader.code.size)

  for piece in found.marks.read_spans().chunks(1000) { print(report.of_reads(piece)) }
  for piece in found.lengths.chunks(1000) { print(report.of_lengths(piece)) }
  if not found.has_all_lengths { print("some lengths were left out\n") }
  for piece in found.checksums.chunks(1000) { print(report.of_checksums(setup.reader, piece)) }
  if not found.has_all_checksums { print("some checksums were left out\n") }
}

fn refuse_to_overwrite(out: cli.File, source: cli.File) {
  is_source = io.is_same_file(out.path(), source.path()) catch e { fail unusable("{e}") }
  if is_source { fail unusable("the output would overwrite {source.text()}") }
}

// What's printed would be mixed into the small file, or lost when that's saved. A terminal or
// /dev/null keeps nothing, so it can take both.
fn refuse_to_share(out: cli.File, stream: Path, stream_name: Str) {
  is_stream = io.is_same_file(out.path(), stream) catch e { fail unusable("{e}") }
  if not is_stream { return }
  stat = io.stat(stream) catch e { fail unusable("{e}") }
  if stat?.kind != :char_device {
    fail unusable("the output would be mixed with {stream_name}")
  }
}

type CalledOff {}

// Begins to save the output and calls that off, which leaves everything as it was. A pipe or a
// device isn't tried, since whatever is at its other end would notice.
fn refuse_if_unwritable(out: cli.File) {
  stat = io.stat(out.path()) catch e { fail unusable("{e}") }
  if stat is some(found) and found.kind is not :file | :folder { return }
  io.save_or_print(out.path(), _ => fail CalledOff {}) catch e {
    match e {
      CalledOff(_) => {}

      // The error would name the place that a link leads to.
      io.Error(problem) => fail unusable("{io.error(out.path(), problem.reason)}")
    }
  }
}

fn warn_of_hang(best_steps: Steps, original_steps: Steps) {
  io.print_error("crashcut: {report.of_hang(best_steps, original_steps)}")
}

fn reduce(
  setup: Setup,
  take bytes: List<u8>,
  out: cli.File,
  leaves_checksums: Bool,
  blank: u8?,
) -> u8 {
  original_size = bytes.size
  best = reducer.reduce(
    setup,
    bytes,
    cores.count(),
    leaves_checksums,
    blank,
    warn_of_hang,
  ) catch e {
    return show_run(setup, e.run)
  }

  io.save_or_print(out.path(), add => add(best.bytes)) catch e { fail output_lost("{e}") }
  print(report.of_crash(setup.reader, best.crash))
  io.print_error(report.of_reduction(original_size, best))
  if blank is some(byte) { io.print_error(report.of_blanking(best.bytes, byte)) }
  exit_crashed
}

fn dispatch(options: Options) -> u8 {
  match options.command {
    :reduce(reader, file, Reduce { out, leave_checksums, blank }) => {
      refuse_to_overwrite(out, reader)
      refuse_to_overwrite(out, file)
      refuse_to_share(out, "/dev/stdout", "standard output")
      refuse_to_share(out, "/dev/stderr", "standard error")
      refuse_if_unwritable(out)
      reduce(load_setup(options, reader), load_input(file), out, leave_checksums, blank)
    }
    :run(reader, file) => {
      setup = load_setup(options, reader)
      show_run(setup, setup.run(load_input(file)))
    }
    :trace(reader, file) => {
      setup = load_setup(options, reader)
      found = tracer.trace(setup, load_input(file))
      show_listing(setup, found)
      show_run(setup, found.run)
    }
  }
}

fn main() -> u8 {
  options = cli.read<Options>("crashcut") catch e { return cli.report(e) }
  dispatch(options) catch failure {
    io.report(failure.exit_code, "crashcut: {system.unquoted_line(failure.message)}")
  }
}
