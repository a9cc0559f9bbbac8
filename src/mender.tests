import random
import ./checksums
import ./crash { Setup }
import ./helpers { setup_of }
import ./plain_checksums
import ./random_boxes
import ./random_readers { random_bytes, random_setup }

fn mender_for(setup: Setup, bytes: [u8]) -> Mender {
  known = Derived { ..Derived(), sums: checksums.find(setup, bytes) }
  of(setup.reader, bytes, known, setup.max_steps)
}

// Returns the file with this cut made and its checksums put right, if any are.
fn mended_file(reader: Str, bytes: [u8], start: Size, end: Size) -> List<u8>? {
  setup = Setup { ..setup_of("memory 64 | {reader} | no:"), max_steps: 1_000_000 }
  mender = mender_for(setup, bytes)
  change = try mender.mended(Span { start, end }, [], bytes)
  var file = copy bytes
  change.apply(edit file)
  file
}

// Adds the bytes before the next 0 to r3.
fn add_text(label: Str) -> Text { "{label}: read8 r1 | add r3, r3, r1 | jne r1, 0, {label}" }

// Each record is its sum, some bytes and a 0.
const records = "next: jshort 1, no | read8 r4 | mov r3, 0 | t: read8 r1 | add r3, r3, r1"
  + " | jne r1, 0, t | jeq r3, r4, next"

test "a spoiled checksum gets what the reader works out, in its own width and encoding" {
  for (read, before, after) in [
    ("read16 r4", u16(300).le_bytes(), u16(101).le_bytes()),
    ("read16be r4", u16(300).be_bytes(), u16(101).be_bytes()),
    ("copy 8, 2 | load16 r4, 8", u16(300).le_bytes(), u16(101).le_bytes()),
  ] {
    expect mended_file(
      "{add_text("t")} | {read} | jne r3, r4, no",
      concat([[1, 199, 100, 0], before]),
      1,
      2,
    ) == concat([[1, 100, 0], after])
  }
}

// The reader wants the sum to be a two-digit field's value plus 50.
test "digits get leading zeros, and a value that doesn't fit isn't written" {
  reader = "read8 r4 | read8 r5 | mul r4, r4-'0', 10 | add r4, r4, r5-'0' | {add_text("t")}"
    + " | jne r4, r3-50, no"
  bytes = concat(["25", [53, 20, 2, 0]])
  expect mended_file(reader, bytes, 3, 4) == concat(["05", [53, 2, 0]])
  expect mended_file(reader, bytes, 2, 3) is none
}

test "nothing is written if nothing is spoiled, or if the cut takes the field" {
  expect mended_file(records, [3, 1, 2, 0, 7, 3, 4, 0], 0, 4) is none
  expect mended_file(records, [3, 1, 2, 0, 7, 3, 4, 0], 4, 5) is none
}

test "a field that was wrong stays wrong, even if a checksum has the same value and comparison" {
  bytes: List<u8> = [3, 1, 2, 0, 3, 3, 4, 0]
  expect mended_file(records, bytes, 1, 2) == [2, 2, 0, 3, 3, 4, 0]
  expect mended_file(records, bytes, 5, 6) is none
}

test "a checksum that's checked twice, or also found wrong, is set by the line that found it right" {
  reader = "next: jshort 1, no | mov r3, 0 | {add_text("t")} | read8 r4 | jeq r3+9, r4, no"
    + " | jne r3, r4, no | skip -1 | read8 r5 | jne r5, r3, no | jeq r3+1, r5, no | jmp next"
  expect mended_file(reader, [1, 2, 0, 3, 1, 2, 0, 3], 0, 1) == [2, 0, 2, 1, 2, 0, 3]
}

// Each sum is of the record's bytes and its position, so a cut spoils all that come after it.
fn placed_sums(count: Size, start: Size) -> List<u8> {
  List.filled_by(count, index => concat([[1, 2], u32(start + 6 * index + 3).le_bytes()])).join([])
}

test "any number are put right, up to the limit" {
  set_time_limit(120s)
  reader = "pad: read8 r1 | jne r1, 0, pad | next: jshort 1, no | tell r3 | read8 r1 | read8 r2"
    + " | add r3, r3, r1 | add r3, r3, r2 | read32 r4 | jeq r3, r4, next"
  count = each(8, max_mended, max_mended + 1)
  expect mended_file(reader, concat([[9, 0], placed_sums(count, 2)]), 0, 1)
    == if count <= max_mended { concat([[0], placed_sums(count, 1)]) } else { none }
}

// Each field is the sum of all that follows it.
fn nested_sums(depth: Size, body: [u8]) -> List<u8> {
  var bytes = copy body
  for _ in 0..depth { bytes.insert(0, u8.wrap(bytes.sum(byte => Int(byte)))) }
  bytes
}

test "nested checksums are put right, whichever is checked first, up to the limit" {
  depth = each(1, 2, 3, max_depth, max_depth + 1)
  (first, step) = each((0, 1), (depth - 1, -1))
  reader = "mov r5, {first} | next: seek r5 | read8 r4 | mov r3, 0 | {add_text("t")}"
    + " | and r3, r3, 255 | jne r3, r4, no | add r5, r5, {step} | jlt r5, {depth}, next"
  expect mended_file(reader, nested_sums(depth, [2, 1, 0]), depth, depth + 1)
    == if depth <= max_depth { nested_sums(depth, [1, 0]) } else { none }
}

// The first is the second plus the text's sum, and the second is the first plus the text's sum.
test "checksums that never settle are given up" {
  reader = "read8 r4 | read8 r5 | {add_text("t")} | add r6, r3, r5 | and r6, r6, 255"
    + " | jne r6, r4, no | add r6, r3, r4 | and r6, r6, 255 | jne r6, r5, no"
  expect mended_file(reader, [130, 2, 127, 1, 0], 2, 3) is none
}

// Makes a series of cuts, each to the file that the last one left.
fn check_against_plain(setup: Setup, original: [u8], seed: u32) {
  var rng = random.new(seed), bytes = copy original, plain = plain_checksums.find(setup, original)
  var mender = mender_for(setup, bytes)
  for _ in 0..12 {
    if bytes.is_empty() { return }
    start = rng.below(bytes.size)
    cut = Span { start, end: min(start + 1 + rng.below(3), bytes.size) }
    mended = mender.mended(cut, [], bytes)
    plain = plain.after(cut)
    wanted = plain.mended(setup, concat([bytes[..cut.start], bytes[cut.end..]]))
    change = mended else Change(cut)
    change.apply(edit bytes)
    mender.follow(change, setup.max_steps)
    expect wanted == if mended is none { none } else { bytes }
  }
}

test "snapshots and the fast machine don't change what's written" (seed: u32) {
  check_against_plain(random_setup(seed, 3000), random_bytes(seed, 300), seed)
  boxes = random_boxes.sample(seed)
  check_against_plain(Setup { ..boxes.setup, max_steps: 20_000 }, boxes.bytes, seed)
  lines = List.filled_by(300, index => concat([[u8(index % 9 + 3), 1, u8(index % 9 + 2), 0]]))
  check_against_plain(setup_of("{records} | no:"), lines.join([]), seed)
}

// The second sum has to be one more if the first is wrong.
test "a blanked checksum is left wrong, and the reader goes the way that it then would" {
  reader = "{add_text("t")} | read8 r4 | add r6, r3, r4 | read8 r5 | jeq r3, r4, right"
    + " | add r6, r6, 1 | right: jne r6, r5, no | no:"
  (setup, bytes) = (setup_of(reader), concat([[1, 2, 0, 3, 6]]))
  mender = mender_for(setup, bytes)
  blanking = Change(input.no_cut(bytes.size), [Patch { at: 3, byte: 9 }])
  expect mender.mended_blanking(blanking, bytes, setup.max_steps)?.patches
    == [Patch { at: 3, byte: 9 }, Patch { at: 4, byte: 13 }]
}
