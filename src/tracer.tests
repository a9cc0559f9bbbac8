import random
import ./helpers { Piece, generated_reader, setup_of, small_bytes }
import ./input { Span }
import ./plain_tracer { Mark }
import ./random_copies
import ./random_readers { random_bytes, random_setup }

// Returns each byte's mark, as the plain tracer numbers them. A site is known by its first read.
fn Marks.all(self) -> List<Mark> {
  var all = List.filled(@size(), plain_tracer.unread)
  first_reads = @extents(Span { start: 0, end: @size() }).map(span => span.start)
  for span in @read_spans() {
    for at in span.start..span.end {
      all[at] = plain_tracer.no_site
      reads = @extents(Span { start: 0, end: at }).first_where(one => one.end == at) else continue
      site = first_reads.find(reads.start) else panic("no site's reads begin at {reads.start}")
      all[at] = Mark(plain_tracer.first_site + site)
    }
  }

  all
}

fn check_against_plain(setup: Setup, bytes: [u8]) {
  notes = trace_with_snapshots(setup, bytes).0
  plain = plain_tracer.trace(setup, bytes)
  expect notes.run == plain.run
  expect notes.marks.all() == plain.marks
  expect notes.views.map(view => lengths.in_order_of_start([view])) == plain.views
}

// Runs a reader on these bytes and some padding, and lists each length as "FIELD: SPAN/UNIT".
fn lengths_in(reader: Str, start: [u8]) -> Text {
  notes = trace(setup_of(reader), concat([start, "-".repeat(400 - start.size)]))
  notes.lengths
    .map(one => {
      "{one.field.at}..{one.field.span().end}: {one.start}..{one.end}/{one.unshifted().unit}"
    })
    .join(", ")
}

test "each byte is marked with the site that first read it" {
  reader = "memory 2 | top: read16 r1 | skip 1 | copy 0, 2 | jmp top"
  expect trace(setup_of(reader), "aa-bbaa-b").marks.all() == [2, 1, 0, 3, 1, 2, 1, 0, 0]
  expect trace(setup_of("read8 r1 | seek 0 | read16 r1"), "ab").marks.all() == [2, 1]
  expect trace(setup_of("call f | call f | halt | f: read8 r1 | ret"), "ab").marks.all() == [2, 3]
}

test "a size that's skipped, copied or asked for" {
  expect lengths_in("read8 r1 | skip r1", [5]) == "0..1: 1..6/1"
  expect lengths_in("read16be r1 | jshort r1, end | copy 0, r1 | end:", [0, 5]) == "0..2: 2..7/1"
  expect lengths_in("read8 r1 | mul r2, r1, 12 | skip r2", [2]) == "0..1: 1..25/12"
  expect lengths_in("read32 r1 | skip r1", [0, 0, 0, 9]) == "0..4: 4..400/1"
}

test "an offset, and a length that's added to a position" {
  expect lengths_in("skip 2 | read8 r1 | seek r1", [0, 0, 9]) == "2..3: 0..9/1"
  expect lengths_in("read8 r1 | tell r2 | add r2, r2, r1 | seek r2", [9]) == "0..1: 1..10/1"
}

test "a length that's compared with a position or the size" {
  until_end = "read8 r1 | tell r2 | add r2, r2, r1 | top: skip 3 | tell r3 | jlt r3, r2, top"
  expect lengths_in(until_end, [9]) == "0..1: 1..10/1"
  expect lengths_in("skip 1 | read16 r1 | size r2 | jne r1, r2, end | end:", [0, 144, 1])
    == "1..3: 0..400/1"
  expect lengths_in("skip 1 | read8 r1 | size r2 | jgt r1, r2, end | skip r1 | end:", [0, 9])
    == "1..2: 2..9/1, 1..2: 9..11/1"
}

test "a count that a loop counts down from, or up to" {
  down = "read8 r1 | top: jeq r1, 0, end | read32 r2 | sub r1, r1, 1 | jmp top | end:"
  expect lengths_in(down, [3]) == "0..1: 1..13/4"
  up =
    "read8 r1 | shr r1, r1, 1 | top: jge r2, r1, end | read16 r3 | add r2, r2, 1 | jmp top | end:"
  expect lengths_in(up, [6]) == "0..1: 1..7/1"
}

test "items that differ in size" {
  item = "top: jeq r1, 0, end | read8 r2 | skip r2"
  expect lengths_in("read8 r1 | {item} | sub r1, r1, 1 | jmp top | end:", [3, 0, 0, 2])
    == "0..1: 1..3/1, 0..1: 3..6/3, 3..4: 4..6/1"
  expect lengths_in("read8 r1 | {item} | sub r1, r1, r2+1 | jmp top | end:", [5, 0, 0, 2])
    == "0..1: 1..6/1, 3..4: 4..6/1"
}

test "a size that's counted down by a block's size, which comes before it" {
  reader = "read8 r1 | read8 r2 | top: jlt r2, r1, end | skip 4 | sub r2, r2, r1 | jmp top | end:"

  // The last two blocks don't show, since the size is then no larger than a block's.
  expect lengths_in(reader, [4, 40]) == "1..2: 2..34/1"
}

test "a container isn't taken for an end, whatever its room is compared with" {
  reader = "read8 r1 | top: read8 r2 | tell r3 | sub r4, r1+1, r3 | jgt r2, r4, end | skip r2"
    + " | jmp top | end:"
  expect lengths_in(reader, [4, 1, 0, 1, 0]).starts_with("0..1: 1..5/1")
}

test "counts that are nested by recursion" {
  tree = "call f | halt | f: read8 r1 | top: jeq r1, 0, end | store8 r9, r1-1 | add r9, r9, 1"
    + " | call f | sub r9, r9, 1 | load8 r1, r9 | jmp top | end: ret | memory 8"
  expect lengths_in(tree, [2, 2, 0, 0, 0]) == "0..1: 1..4/3, 1..2: 2..4/1, 0..1: 4..5/1"
}

test "a size and a count that are only checked against each other" {
  reader = "read8 r1 | read8 r2 | mul r2, r2, 4 | jne r2+1, r1, end | end:"
  expect lengths_in(reader, [13, 3]) == "0..1: 1..14/1, 1..2: 2..14/4"
  expect lengths_in(reader, [12, 3]) == ""
  expect lengths_in("read8 r1 | read8 r2 | jne r1, r2, end | end:", [13, 13]) == ""
}

test "a length is followed through memory and shifts" {
  expect lengths_in("memory 4 | copy 0, 4 | load16 r1, 2 | skip r1", [0, 0, 1, 1])
    == "2..4: 4..261/1"
  expect lengths_in("memory 4 | read8 r1 | store32 0, r1 | load32 r2, 0 | skip r2", [5])
    == "0..1: 1..6/1"
  varint = "read8 r1 | and r1, r1, 127 | read8 r2 | shl r2, r2, 7 | or r1, r1, r2 | skip r1"
  expect lengths_in(varint, [0x81, 2]) == "0..2: 2..259/1"
}

test "each field of a product is a length, and other lengths are listed once" {
  two = "read8 r1 | skip r1 | read8 r1 | read8 r2 | mul r1, r1, r2"
  expect lengths_in("{two} | skip r1", [1, 0, 3, 5]) == "0..1: 1..2/1, 2..3: 4..19/5, 3..4: 4..19/3"
  expect lengths_in("{two} | read8 r2 | mul r1, r2, r1 | skip r1", [0, 3, 5, 2])
    == "1..2: 4..34/10, 2..3: 4..34/6, 3..4: 4..34/15"

  // A size in bits counts no whole bytes.
  expect lengths_in("{two} | shr r1, r1, 3 | skip r1", [0, 3, 16]) == "1..2: 3..9/2"
}

test "other bytes aren't lengths" {
  expect lengths_in("top: read8 r1 | jne r1, 0, top", [3, 2, 1, 0]) == ""
  expect lengths_in("read8 r1 | jeq r1, 5, end | skip 5 | end:", [5]) == ""
  expect lengths_in("read8 r1 | mov r1, 5 | skip r1", [5]) == ""
  expect lengths_in("memory 2 | copy 0, 2 | store16 0, 5 | load8 r1, 1 | skip r1+1", [5, 5]) == ""
}

test "extreme numbers don't overflow the tracer" {
  huge = "read32 r1 | mul r1, r1, -1 | tell r2 | jlt r1+0x80000000, r2-5, end | end:"
  expect lengths_in(huge, [0, 0, 0, 0x80]) == ""
  for op in ["mul", "div"] {
    scaled = "read8 r1 | top: {op} r1, r1, -1 | add r2, r2, 1 | jlt r2, 50, top | seek r1 | skip r1"
    expect lengths_in(scaled, [1]) == ""
  }
}

test "lengths that are noted again and again are kept once" {
  reader = "top: seek 0 | read8 r1 | skip r1 | read8 r1 | skip r1 | jmp top"
  expect lengths_in(reader, [1, 0, 2]) == "0..1: 1..2/1, 2..3: 3..5/1"
}

test "a field's lengths don't depend on how many others are noted in between" {
  others = "top: seek 1 | read8 r2 | and r4, r3, 1 | skip r4 | skip r2 | add r3, r3, 1"
    + " | jlt r3, {each(2, 5000)}, top"
  reader = "read8 r1 | seek 13 | skip r1 | seek 15 | skip r1 | {others} | seek 16 | mul r1, r1, 2"
  expect lengths_in("{reader} | skip r1", [4, 1])
    == "1..2: 2..3/1, 1..2: 3..4/1, 0..1: 13..17/1, 0..1: 17..19/1, 0..1: 19..24/2"
}

test "watching doesn't change a run, and unread bytes don't matter" (
  pieces: List<Piece>,
  numbers: List<u8>,
) {
  setup = Setup { ..setup_of(generated_reader(pieces)), max_steps: 500 }
  bytes = small_bytes(numbers)
  notes = trace(setup, bytes)
  expect notes.run == setup.run(bytes)
  marked = notes.marks.all()
  scrambled = List.filled_by(bytes.size, at => bytes[at] + u8(marked[at] == plain_tracer.unread))
  expect notes.run == setup.run(scrambled)
}

test "the notes are the plain tracer's" (seed: u32) {
  check_against_plain(random_setup(seed, 3000), random_bytes(seed, 300))
}

test "so are those of a reader whose sum of bytes looks like a count in another view" {
  reader = "memory 8 | top: read8 r5 | byte: jeq r5, 0, end | read8 r2 | xor r3, r3, r2"
    + " | and r4, r3, 1 | jge r4, 0, even | and r1, r2, -1 | even: add r1, r1, r2-1"
    + " | sub r5, r5, 1 | jmp byte | end: and r3, r3, 7 | jeq r3, 7, out | jne r1, 2, top | abort"
    + " | helper: read8 r1 | ret | out: abort"
  bytes: List<u8> = [
    2, 1, 1, 0, 0, 0, 0, 0, 0, 1, 0, 0, 0, 3, 0, 4, 4, 0, 0, 13, 182, 0, 1, 0, 1, 1, 4, 1, 0, 3, 0,
    0, 2, 0, 3, 0, 2, 0, 0, 3, 4, 3, 0, 100, 2, 4, 4, 1, 4, 0, 1, 218, 4, 0, 0, 3, 2, 4, 0, 2, 4, 4,
    3, 0, 3, 1, 238, 0, 179, 0, 0, 0, 4, 0, 0, 0, 0, 0, 4, 1, 0, 1, 0, 1, 0, 0, 2, 4, 1, 3, 1, 2, 2,
    0, 2, 3, 2, 4, 1, 2, 0, 2, 2, 4, 156, 3, 2, 4, 2, 1, 3, 1, 0, 4, 3, 1, 1, 3, 4, 3, 2, 4, 0, 0,
    1, 1, 3, 139, 0, 0, 4, 0, 4, 2, 0, 0, 0, 4, 130, 4, 0, 0, 4, 2, 4, 0, 1, 4, 0, 1, 3, 3, 2, 3, 1,
    0, 2, 0, 1, 0, 0, 0, 0, 0, 2, 1, 0, 0, 3, 2, 0, 3, 3, 0, 1, 0, 0, 1, 1, 3, 1, 3, 0, 1, 0, 1, 0,
    0, 2, 0, 1, 4, 1, 0, 0, 4, 0, 3, 0, 0, 0, 0, 0, 0, 211, 1, 2, 2, 0, 1, 4, 0, 3, 0, 0, 0, 4, 1,
    4, 0, 0, 141, 1, 0, 0, 3, 4, 0, 7, 2, 167, 1, 0, 0, 0, 2, 1, 3, 4, 0, 0, 0, 2, 156, 0, 0, 0, 0,
    1, 0, 0, 1, 0, 1, 0, 3, 0, 4, 0, 2, 0, 78, 4, 0, 4, 0, 1, 0, 9, 1, 1, 0, 0, 4, 1, 0, 2, 0, 2, 0,
    0, 3, 0, 0, 0, 1, 4, 0, 1, 0, 0, 0, 0, 3,
  ]
  check_against_plain(Setup { ..setup_of(reader), max_steps: 3000 }, bytes)
}

test "so are those of a reader with hundreds of sites, or one that reads bytes again" {
  bytes = List.filled_by(9000, at => u8(1 + at % 7))
  for reader in [
    "f: read16 r1 | skip 9 | x: read8 r1 | jne r1, 3, x | call f",
    "skip 5000 | read32 r1 | seek 1 | x: read8 r1 | jne r1, 0, x",
    "skip 5000 | read32 r1 | seek 1 | x: read16 r1 | skip 1 | read32 r1 | jmp x",
    "x: read16 r1 | skip 1 | read32 r1 | jmp x",
  ] {
    check_against_plain(setup_of(reader), bytes)
  }
}

test "the notes say so if there are too many comparisons to follow" {
  count = each(4000, 4200)
  down = "read8 r1 | skip 0 | down: add r2, r2, 1 | jeq r2, 256, deep | call down | deep:"
  notes = trace(setup_of("{down} {"jeq r1, 0, end |".repeat(count)} end:"), [1])
  expect notes.has_all_lengths == (count == 4000)
}

test "each copy is listed with the lengths or the checksums, and nothing else is" (seed: u32) {
  var rng = random.new(seed)
  (format, text) = (random_copies.format(edit rng), "do not share")
  notes = trace(format.setup, format.record(text))
  expect notes.checksums.map(one => one.field) == format.places(text, is_sum: true)
  expect notes.lengths.map(one => one.field) == format.places(text, is_sum: false)
}
