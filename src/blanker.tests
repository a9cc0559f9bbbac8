import random
import ./crash { Setup }
import ./helpers { Piece, generated_reader, setup_of, small_bytes }
import ./plain_checksums
import ./promises { checked_reduction }
import ./random_boxes
import ./random_copies
import ./random_fields
import ./random_readers { random_bytes, random_setup }
import ./reducer
import ./tracer

// Reduces and blanks an input, and checks what's promised of the result.
fn checked_blanking(
  setup: Setup,
  original: [u8],
  blank: u8,
  leaves_checksums: Bool = false,
) -> List<u8> {
  small = checked_reduction(setup, original, leaves_checksums, blank)

  // With no checksums, each byte is blank, or else was there before, in the same order.
  if leaves_checksums or plain_checksums.find(setup, original).all.is_empty() {
    reduced = reducer.reduce(setup, original, core_count: 3, leaves_checksums).bytes
    var rest = reduced[..]
    for byte in small {
      skipped = if byte == blank { 0 } else { rest.find(byte) else panic("{byte} is new") }
      rest = rest[skipped + 1..]
    }
  }

  small
}

fn blanked(reader: Str, original: [u8], blank: u8 = 'x') -> Text {
  checked_blanking(setup_of("{reader} | no:"), original, blank).utf8_lossy()
}

test "only the bytes that the crash needs are left as they were" {
  reader = "skip 2 | read8 r1 | jne r1, '!', no | jshort 3, no | abort"
  expect blanked(reader, "ab!cdefg") == "xx!xxx" and blanked(reader, "ab!cdefg", '!') == "!!!!!!"
  expect blanked("abort", "abc") == ""
}

test "a blanking that changes the kind of fault, the instruction or a caller is refused" {
  expect blanked("read8 r1 | jshort 2, no | copy 0, r1", [2, 'a', 'b']) == "\u{2}xx"
  expect blanked("read8 r1 | jeq r1, 'x', other | abort | other: abort", "a") == "a"
  expect blanked("read8 r1 | jeq r1, 'x', other | call f | other: call f | f: abort", "a") == "a"
}

test "a blanking that makes the reader slow is kept, unless it uses up the steps" {
  reader = "read8 r1 | jne r1, 'x', bad | wait: add r2, r2, 1 | jlt r2, @, wait | bad: abort"
  expect blanked(reader.replace("@", "49998"), "a") == "x"
  expect blanked(reader.replace("@", "49999"), "a") == "a"
}

// The length is hidden from the trace, so only blanking lowers it.
test "bytes that blanking makes needless are deleted, however many" {
  reader = "read8 r1 | xor r1, r1, 'x' | jshort r1, no | abort"
  size = each(1, 2, 3, 200)
  expect blanked(reader, concat([[u8(size) ^ 'x'], "-".repeat(size)])) == "x"
}

// The file has to be "a" and two more bytes, or else two bytes of which the second is an x.
test "a deletion after blanking lets another byte be blanked" {
  reader = "size r1 | read8 r2 | read8 r3 | jeq r1, 2, two | jne r2, 'a', no | jmp bad"
    + " | two: jne r3, 'x', no | bad: abort"
  expect blanked(reader, "abc") == "xx"
}

// Adds the next two bytes in r3, and reads their sum into r4.
const pair = "read8 r1 | read8 r2 | add r3, r1, r2 | and r3, r3, 255 | read8 r4"

test "a sum that was wrong isn't put right" {
  reader = "{pair} | jne r3, r4, no | {pair} | jeq r3, r4, no | abort"
  expect checked_blanking(setup_of("{reader} | no:"), [1, 2, 3, 4, 5, 6], 7) == [7, 7, 14, 7, 7, 7]
}

// The reader only counts the inner sums that are right, but insists on the sum of the whole file.
test "checksums that the crash can do without are blanked, and the one around them is put right" {
  inner = "{pair} | jne r3, r4, on@ | add r9, r9, 1 | on@:"
  reader = "jshort 7, no | {inner.replace("@", "1")} | {inner.replace("@", "2")} | seek 0"
    + " | all: read8 r1 | add r5, r5, r1 | add r6, r6, 1 | jlt r6, 6, all | read8 r4"
    + " | jne r4, r5, no | abort | no:"
  expect checked_blanking(setup_of(reader), [1, 2, 3, 4, 5, 9, 24], 7) == [7, 7, 7, 7, 7, 7, 42]
}

// Each of the last two bytes makes up the sum of all four to 100.
test "two checksums that undo each other's blanking don't go on forever" {
  reader = "read8 r1 | read8 r2 | read8 r3 | read8 r4 | add r1, r1, r2 | sub r1, 100, r1"
    + " | sub r5, r1, r4 | jne r3, r5, no | sub r5, r1, r3 | jne r4, r5, no | abort | no:"
  small = checked_blanking(setup_of(reader), [0, 0, 30, 70], 0)
  expect small == [0, 0, 100, 0] or small == [0, 0, 0, 100]
}

// The first byte says how long to wait, and each sum is checked after a wait.
test "a blanking that makes the reader slow still has its checksums put right" {
  check = "seek 0 | {pair} | mul r5, r1, 100 | w@: sub r5, r5, 1 | jne r5, 0, w@ | skip @"
    + " | read8 r4 | jne r3+@, r4, no"
  reader = "{check.replace("@", "0")} | {check.replace("@", "1")} | abort | no:"
  expect checked_blanking(setup_of(reader), [1, 2, 0, 3, 4], 120) == [120, 120, 120, 240, 241]
}

test "however boxes are nested and checked, all of their text but the bad byte is blanked" (
  seed: u32,
) {
  set_time_limit(120s)
  boxes = random_boxes.sample(seed, min_text: 3)
  small = checked_blanking(boxes.setup, boxes.bytes, '.')
  expect ["!..", ".!.", "..!"].any(text => small == random_boxes.nested(boxes.levels, text))
}

test "the promises hold for any reader and input" (pieces: List<Piece>, numbers: List<u8>, n: u8) {
  setup = Setup { ..setup_of(generated_reader(pieces)), max_steps: 2000 }
  original = small_bytes(numbers)
  if setup.run(original).ending is :crashed(_) { _ = checked_blanking(setup, original, n % 7) }
}

test "the promises hold for readers with loops, choices and checksums" (seed: u32) {
  setup = random_setup(seed, 1000)
  original = random_bytes(seed, 80)
  if setup.run(original).ending is :crashed(_) {
    _ = checked_blanking(setup, original, each(0, 1, 255))
  }
}

test "long runs of bytes are blanked together, around those that are needed" {
  reader = "jshort 3000, no | top: skip 999 | read8 r1 | jne r1, '!', no | jshort 1, bad | jmp top"
    + " | bad: abort"
  expect blanked(reader, "{"-".repeat(999)}!".repeat(3)) == "{"x".repeat(999)}!".repeat(3)
}

test "bytes that have to stay in order are blanked, from whichever end they can be" {
  reader = "jshort 200, no | top: read8 r1 | jlt r1, r2, no | mov r2, r1 | jshort 1, bad | jmp top"
    + " | bad: abort | no:"
  blank = each(u8(0), 100, 255)
  expect checked_blanking(setup_of(reader), List.filled_by(200, at => u8(at + 1)), blank)
    == List.filled(200, blank)
}

test "the promises hold for nested boxes, whatever the blank" (seed: u32, leaves_checksums: Bool) {
  set_time_limit(120s)
  boxes = random_boxes.sample(seed, min_text: 3)
  _ = checked_blanking(boxes.setup, boxes.bytes, [u8(0), '0', '!', 255][seed % 4], leaves_checksums)
}

// A field that's cut down to 16 bits is only its low bytes from then on, so none here has more.
test "however a length and a sum are moved about, they're found, and the text is blanked" (
  seed: u32,
) {
  set_time_limit(120s)
  var rng = random.new(seed)
  forms = [
    random_fields.Form { encoding: :little_endian, width: 2 },
    random_fields.Form { encoding: :big_endian, width: 2 },
    random_fields.Form { encoding: :decimal, width: 4 },
    random_fields.Form { encoding: :varint, width: 2 },
  ]

  (size, sum, gap) = (forms[rng.below(4)], forms[rng.below(3)], rng.below(2))
  setup = setup_of(
    "memory 20 | {size.read_to("r2")} | skip {gap} | {sum.read_to("r3")} | tell r12"
      + " | {random_fields.moves(edit rng, "r2", "r3")} | mov r5, r2 | byte: jeq r5, 0, end"
      + " | read8 r7 | add r6, r6, r7 | sub r5, r5, 1 | jmp byte | end: jne r6, r3, no | seek r12"
      + " | copy 16, r2 | no:"
  )

  [sent, wanted] = ["do not share", "xxxxx"].map(text => {
    total = text.bytes.sum(byte => Int(byte))
    concat([size.bytes_of(text.size), "x".repeat(gap), sum.bytes_of(total), text])
  }) else panic("there are two")

  notes = tracer.trace(setup, sent)
  expect notes.checksums.map(one => one.field) == [sum.at(size.width + gap)]
  expect notes.lengths.map(one => one.field) == [size.at(0)]
  expect checked_blanking(setup, sent, 'x') == wanted
}

test "however a length and a sum are copied, all of the copies are kept in step" (seed: u32) {
  set_time_limit(120s)
  var rng = random.new(seed)
  format = random_copies.format(edit rng)
  sent = ["ab", "", "cdef", "do not share"][rng.below(4)..].flat_map(text => format.record(text))
  expect checked_blanking(format.setup, sent, 'x') == format.record("xxxxx")
}

// The copies are right for a shorter text, which the cuts may pass through.
test "a copy that the reader finds unequal stays as it was" (seed: u32) {
  set_time_limit(120s)
  var rng = random.new(seed)
  format = random_copies.format(edit rng, is_lenient: true)
  copied = "a".repeat(6 + rng.below(4))
  sent = format.record(copied + "a".repeat(1 + rng.below(9)), copied)
  expect reducer.reduce(format.setup, sent).bytes == format.record("aaaaa", copied)
}
