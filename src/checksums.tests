import ./crash { Setup }
import ./helpers { setup_of }
import ./plain_checksums
import ./random_boxes
import ./random_readers { random_bytes, random_setup }

// Lists each checksum as "FIELD ENCODING @ADDRESS".
fn listed(sums: Checksums) -> Text {
  sums.all
    .map(one => {
      "{one.field.at}..{one.field.span().end} {one.field.encoding.description} @{one.address}"
    })
    .join(", ")
}

fn found_in(reader: Str, bytes: [u8]) -> Text {
  listed(find(setup_of("memory 64 | {reader} | no:"), bytes))
}

// Three instructions that add the next two bytes to r3.
const add_two = "read8 r1 | read8 r2 | add r3, r1, r2"

test "a checksum may be before, after or among its bytes, and be compared in any way" {
  check = "{each("jeq", "jne")} {each("r3, r4", "r4, r3")}, no"
  expect found_in("read16be r4 | {add_two} | {check}", [0, 9, 4, 5]) == "0..2 big-endian @4"
  expect found_in("{add_two} | read32 r4 | {check}", [4, 5, 9, 0, 0, 0]) == "2..6 little-endian @4"
  expect found_in("read8 r1 | read8 r4 | read8 r2 | add r3, r1, r2 | {check}", [4, 9, 5])
    == "1..2 little-endian @4"
}

test "a checksum may be in digits, or be worked out with a table" {
  expect found_in("{add_two} | read8 r4 | jne r3, r4-'0', no", [4, 5, '9']) == "2..3 decimal @4"
  digits = "read8 r4 | read8 r5 | mul r4, r4-'0', 10 | add r4, r4, r5-'0'"
  expect found_in("{add_two} | {digits} | jne r3, r4, no", [4, 5, '0', '9']) == "2..4 decimal @7"
  expect found_in("store8 9, 77 | {add_two} | load8 r3, r3 | read8 r4 | jne r3, r4, no", [4, 5, 77])
    == "2..3 little-endian @6"
}

test "a field that's wrong, or only has to be small enough, isn't a checksum" {
  expect found_in("{add_two} | read8 r4 | jne r3, r4, no", [4, 5, 8]) == ""
  expect found_in("{add_two} | read8 r4 | jlt r3, r4, no", [4, 5, 9]) == ""
}

test "nor is one that's compared with a constant, a counter, a position, the size or one field" {
  other = each(
    "mov r3, 6",
    "top: read8 r1 | add r3, r3, 2 | jne r1, 3, top",
    "skip 4 | tell r3",
    "size r3",
    "read16 r3",
    "read8 r3 | read8 r1 | shl r1, r1, 8 | or r3, r3, r1",
    "skip 2 | read16 r3 | mul r3, r3, 2",
    "skip 2 | read8 r3 | xor r3, r3, 5",
    "xor r3, r4, 1 | xor r3, r3, 1",
  )

  reader = "read16 r4 | {other} | jne r3, r4, no | abort"
  bytes: List<u8> = [6, 0, 6, 0, 3, 0]
  expect setup_of("{reader} | no:").run(bytes).ending is :crashed(_)
  expect found_in(reader, bytes) == ""
}

test "each is listed once, in the file's order, with the first comparison that found it right" {
  inner = "{add_two} | read8 r5 | jeq r3+1, r5, no | jne r3, r5, no | jne r5, r3, no"
  again = "seek 0 | add r9, r9, 1 | jlt r9, {each(1, 5000)}, top"
  expect found_in("top: read8 r4 | {inner} | jne r3+2, r4, no | {again}", [11, 4, 5, 9])
    == "0..1 little-endian @8, 3..4 little-endian @6"
}

test "a CRC may take in each bit by branching on it" {
  bit = "xor r2, r1, r3 | and r2, r2, 1 | shr r1, r1, 1 | shr r3, r3, 1 | jeq r2, 0, next"
    + " | xor r3, r3, 0xa001 | next: add r5, r5, 1 | and r6, r5, 7 | jne r6, 0, bit"
  reader = "byte: read8 r1 | bit: {bit} | jlt r5, 72, byte | read16 r4 | jne r3, r4, no"
  expect found_in(reader, concat(["123456789", [0x3d, 0xbb]])) == "9..11 little-endian @12"
}

test "the checksums are those that the plain machine finds, with every value followed" (seed: u32) {
  (setup, bytes) = (random_setup(seed, 3000), random_bytes(seed, 300))
  expect find(setup, bytes).all == plain_checksums.find(setup, bytes).all
}

// Each record is its sum, some bytes and a 0. The reader passes over one that's wrong.
const records = "next: jshort 1, no | read8 r4 | mov r3, 0 | t: read8 r1 | jeq r1, 0, check"
  + " | add r3, r3, r1 | jmp t | check: jne r3, r4, next | jeq r3, 99, no | jmp next | no:"

fn found_after_cut(reader: Str, before: [u8], cut: Span, after: [u8]) -> Text {
  var earlier = find(setup_of(reader), before)
  earlier.follow(cut)
  listed(find(setup_of(reader), after, earlier))
}

test "a checksum stays one when a cut leaves it less to guard, as long as it's right" {
  cut = Span { start: 1, end: 2 }
  expect found_after_cut(records, [3, 1, 2, 0, 5, 5, 0], cut, [2, 2, 0, 5, 5, 0])
    == "0..1 little-endian @7"
  expect found_after_cut(records, [3, 1, 2, 0], cut, [3, 2, 0]) == ""
}

test "a field that was wrong isn't a checksum when a cut happens to make it right" {
  before: List<u8> = [3, 1, 2, 0, 3, 1, 2, 7, 0]
  expect found_after_cut(records, before, Span { start: 7, end: 8 }, [3, 1, 2, 0, 3, 1, 2, 0])
    == "0..1 little-endian @7"
}

test "a checksum that the reader only gets to after a cut is found, but only at a known comparison" {
  cut = Span { start: 0, end: 4 }
  expect found_after_cut(records, [99, 1, 98, 0, 3, 1, 2, 0], cut, [3, 1, 2, 0])
    == "0..1 little-endian @7"
  expect found_after_cut(records, [99, 99, 0, 0, 3, 1, 2, 0], cut, [3, 1, 2, 0]) == ""
}

test "each box's checksum is found, and nothing else" (seed: u32) {
  boxes = random_boxes.sample(seed)
  found = find(boxes.setup, boxes.bytes).all
  expect found.map(one => one.field.span()) == boxes.checksums.map(one => one.span())
  for index, wanted in boxes.checksums {
    is_plain_byte = wanted.width == 1 and wanted.encoding is not :decimal
    expect is_plain_byte or found[index].field.encoding == wanted.encoding
  }
}

// The file begins with the sum of all that follows.
test "past the limit, the one that guards the most is kept, and a sample from all over the file" {
  whole = "read32 r4 | w: read8 r1 | add r3, r3, r1 | jshort 1, summed | jmp w"
    + " | summed: jne r3, r4, no | seek 4"
  count = each(1000, 1001, 9000)
  bytes = concat([
    u32(6 * (count - 1)).le_bytes(),
    List.filled(count - 1, concat([[3, 1, 2, 0]])).join([]),
  ])
  setup = Setup { ..setup_of("{whole} | {records}"), max_steps: 1_000_000 }
  found = find(setup, bytes, max_count: 1000)
  expect found.is_complete == (count == 1000) and 250 < found.all.size <= 1000
  expect found.all[0].field.at == 0 and found.all[found.all.size - 1].field.at > bytes.size * 9 / 10
}
