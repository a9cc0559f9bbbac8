// The text that the command prints.
import ./crash { Crash, Run }
import ./field { Field }
import ./input { Span }
import ./lengths { Length }
import ./listing { Checked }
import ./program { Program }
import ./specimen { Specimen }

pub fn of_run(reader: Program, run: Run) -> Text {
  proved require if run.ending is :crashed(crash) { crash.is_in(reader) }
  claim never panics
  claim terminates

  steps = counted(run.steps, "step")
  match run.ending {
    :halted => "no crash: the reader stopped after {steps}\n"
    :out_of_steps => "no crash: the reader was still running after {steps} (see --max-steps)\n"
    :crashed(crash) => of_crash(reader, crash)
  }
}

pub fn of_crash(reader: Program, crash: Crash) -> Text {
  proved require crash.is_in(reader)
  claim never panics
  claim terminates

  var text = "fault: {crash.kind.description}\n  at {place(reader, crash.address)}\n"
  for caller in reverse crash.callers { text.add("  from {place(reader, caller)}\n") }
  text
}

pub fn of_reduction(original_size: Size, best: Specimen) -> Text {
  claim never panics
  claim terminates

  sizes = "{counted(original_size, "byte")} to {best.bytes.size.with_commas()}"
  cuts = counted(best.effort.cuts_tried, "cut")
  steps = counted(best.effort.steps_run, "step")
  saved = with_commas(best.effort.steps_skipped)
  "reduced {sizes}, after trying {cuts} in {steps} (snapshots saved {saved} more)"
}

pub fn of_blanking(bytes: [u8], blank: u8) -> Text {
  claim never panics
  claim terminates

  unblanked = bytes.count(byte => byte != blank)
  "unblanked bytes: {unblanked.with_commas()} of {bytes.size.with_commas()}"
}

// The original's steps are given too, since --max-steps has to allow for those.
pub fn of_hang(best_steps: Int, original_steps: Int) -> Text {
  claim never panics
  claim terminates

  "the reader seems to hang when a byte is deleted. The best file so far takes "
    + "{counted(best_steps, "step")} (the original {with_commas(original_steps)}), so try a "
    + "lower --max-steps."
}

pub fn of_reads(spans: [Span]) -> Text {
  claim never panics
  claim terminates

  var text = ""
  for span in spans { text.add("read {range(span)}\n") }
  text
}

pub fn of_lengths(found: [Length]) -> Text {
  claim never panics
  claim terminates

  var text = ""
  for length in found {
    size = length.unshifted().unit
    unit = if size > 1 { " in units of {size}" } else { "" }
    measured = Span { start: length.start, end: length.end }
    text.add("length {described(length.field)} counts {range(measured)}{unit}\n")
  }

  text
}

pub fn of_checksums(reader: Program, found: [Checked]) -> Text {
  proved require listing.are_in(found, reader.code.size)
  claim never panics
  claim terminates

  var text = ""
  for one in found {
    line = reader.source[one.address].number
    text.add("checksum {described(one.field)} checked at line {line}\n")
  }

  text
}

fn described(stored: Field) -> Text {
  is_plain_byte = stored.width == 1 and stored.encoding is not :decimal
  encoding = if is_plain_byte { "" } else { " ({stored.encoding.description})" }
  "{range(stored.span())}{encoding}"
}

fn range(span: Span) -> Text {
  if span.size() == 1 { "{span.start}" } else { "{span.start}-{span.end - 1}" }
}

fn place(reader: Program, address: u32) -> Text {
  require address < reader.code.size

  line = reader.source[address]
  "line {line.number}: {program.excerpt(line.text)}"
}

fn counted(count: i128, noun: Str) -> Text {
  "{with_commas(count)} {noun}{if count == 1 { "" } else { "s" }}"
}

fn with_commas(count: i128) -> Text {
  var rest = count, groups = ""
  while rest >= 1000 {
    groups = ",{Int(rest % 1000).zero_pad(3)}{groups}"
    rest /= 1000
  }

  "{rest}{groups}"
}

expect with_commas(0) == "0" and with_commas(1_002_030) == "1,002,030"
