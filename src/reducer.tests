import random
import ./helpers {
  Piece, drawing, drawing_reader, generated_reader, group, path, pick, record, setup_of,
  small_bytes,
}
import ./input { Input }
import ./lengths
import ./machine { Machine }
import ./promises { checked_reduction }
import ./random_boxes
import ./random_fields { form_for }
import ./random_formats { Sample }
import ./random_readers { random_bytes, random_setup }
import ./random_tables { Count }

fn reduced(reader: Str, original: [u8]) -> Text {
  checked_reduction(setup_of(reader), original).utf8_lossy()
}

test "only the bytes that cause the crash are left" {
  reader = "x: read8 r1 | jne r1, 'x', x | y: read8 r1 | jne r1, 'y', y | abort"
  filler = "-".repeat(500)
  expect reduced(reader, "{filler}x{filler}y{filler}") == "xy"
}

test "a crash that needs no input leaves an empty file" {
  expect reduced("abort", each("", "a", "abcdefghijklmnop")) == ""
}

test "an input that doesn't crash is refused" {
  expect reduce(setup_of(each("halt", "top: jmp top")), "abc") fails specimen.NoCrash { .. }
}

test "a cut that changes the kind of fault, the instruction or a caller is refused" {
  expect reduced("copy 0, 3", "aaaaaa") == "aaa"
  expect reduced("jshort 3, short | abort | short: abort", "aaaaaa") == "aaa"
  by_caller = "jshort 3, short | call f | short: call f | f: abort"
  expect reduced(by_caller, "aaaaaa") == "aaa"
  expect checked_reduction(Setup { ..setup_of(by_caller), caller_count: 0 }, "aaaaaa").is_empty()
}

test "only the nearest callers have to stay" {
  expect reduced("f: read8 r1 | jne r1, '(', bad | call f | bad: abort", "((((((((!") == "(((!"
}

test "a cut that makes the reader hang is refused" {
  expect reduced("top: jshort 2, top | abort", "aaaaaa") == "aa"
}

test "a byte goes even if the crash takes far longer without it" {
  reader = "jshort 1, slow | bad: abort | slow: add r1, r1, 1 | jlt r1, 20000, slow | jmp bad"
  expect reduced(reader, "a") == ""
}

// Only the last check waits long enough to delete the "c". It hangs without the "b", and goes on to
// delete the "a". If the search began again at the hang, it would be left with "ab".
test "stopping at a hang doesn't change which cuts are kept" {
  reader = "size r1 | jeq r1, 5, bad | read16be r2 | jeq r1, 2, two | jne r2, 0x7879, no"
    + " | read8 r3 | jeq r1, 4, four | jeq r3, 'b', bad | spin: jmp spin"
    + " | two: jeq r2, 0x6162, bad | no: halt | four: read8 r4 | jne r4, 'b', no"
    + " | wait: add r7, r7, 1 | jlt r7, 20000, wait | bad: abort"
  expect reduced(reader, "xyabc") == "xyb"
}

// Aborts if the input ends with a "!" just where the reader has got to.
const then_end = "read8 r9 | jne r9, '!', no | jshort 1, yes | no: halt | yes: abort"

fn reduced_before_end(reader: Str, header: [u8], filler: Size) -> List<u8> {
  checked_reduction(setup_of("{reader} | {then_end}"), concat([header, "-".repeat(filler), "!"]))
}

test "a length is lowered along with what it measures" {
  expect reduced_before_end("read16 r1 | skip r1", [44, 1], 300) == [0, 0, '!']
  expect reduced_before_end("read16be r1 | jlt r1, 2, no | skip r1", [1, 44], 300)
    == [0, 2, '-', '-', '!']
  expect reduced_before_end("read8 r1 | seek r1", [200], 199) == [1, '!']
}

test "an offset at the end of the file is lowered too" {
  reader = "size r2 | seek r2-1 | read8 r1 | seek r1 | read8 r1 | jne r1, '!', no | abort | no:"
  original = concat(["-".repeat(100), "!", "-".repeat(100), [100]])
  expect checked_reduction(setup_of(reader), original) == ['!', 0]
}

test "a length that causes the crash is left alone, while the one around it is lowered" {
  reader = "read8 r1 | size r2 | jne r1, r2, no | read8 r1 | jne r1, 250, no | copy 0, r1 | no:"
  expect checked_reduction(setup_of(reader), concat([[102, 250], "-".repeat(100)])) == [2, 250]
}

test "a count is lowered along with its items" {
  expect reduced_before_end("read8 r1 | mul r1, r1, 13 | skip r1", [200], 2600) == [0, '!']
  items = "read8 r1 | top: jeq r1, 0, out | read8 r2 | skip r2 | sub r1, r1, 1 | jmp top | out:"
  expect reduced_before_end(items, [4, 0, 2, 9, 9, 1, 9, 30], 30) == [0, '!']
}

test "a count is lowered, while the sizes that each of its rows uses are left alone" {
  reader = "read8 r1 | jne r1, 3, no | read8 r2 | jne r2, 4, no | read8 r3"
    + " | row: jeq r3, 0, out | skip r1 | skip r2 | sub r3, r3, 1 | jmp row | out:"
  expect reduced_before_end(reader, [3, 4, 20], 20 * 7).size <= 4 + 7
}

test "rows are cut whole, though they're read a byte at a time and the file has a length" {
  reader = "read16 r1 | size r2 | jne r1, r2, no | read8 r1 | jne r1, 211, no | read8 r3"
    + " | row: jeq r3, 0, out | mov r4, r1 | dot: read8 r5 | sub r4, r4, 1 | jne r4, 0, dot"
    + " | sub r3, r3, 1 | jmp row | out: {then_end}"
  original = concat([u16(5 + 12 * 211).le_bytes(), [211, 12], "-".repeat(12 * 211), "!"])
  expect reduce(setup_of(reader), original).bytes.size <= 5 + 211
}

test "rows go one at a time, where no window holds two that the count covers" {
  reader = "read8 r2 | jne r2, 42, no | read8 r3 | jne r3, 50, no | add r5, r2, r3 | read16 r1"
    + " | row: jlt r1, r5, out | skip r2 | mov r8, r3 | dot: read8 r7 | sub r8, r8, 1"
    + " | jne r8, 0, dot | sub r1, r1, r5 | jmp row | out: {then_end}"
  original = concat([[42, 50], u16(411).le_bytes(), "-".repeat(4 * 92), "!"])
  expect reduce(setup_of(reader), original).bytes.size <= 5 + 2 * 92
}

// The plain search plans the same cuts as the real one, so this looks at the result's size instead.
// A size that's used for only one row can't be told from a length, and a loop's test may not show
// its first or last rows, so a few may stay.
test "however a header describes its rows, all but a few of them go" (seed: u32) {
  set_time_limit(120s)
  rows = random_tables.sample(seed, each(Count.all), is_count_first: each(true, false))
  expect reduce(rows.setup, rows.bytes).bytes.size <= rows.size_with_no_rows + 3 * rows.row_size
}

// Each takes the character in r2 as the next digit of r1.
const ways_to_add_a_digit: List<Text> = [
  "sub r2, r2, '0' | mul r1, r1, 10 | add r1, r1, r2",
  "mul r1, 10, r1 | add r1, r2, r1 | sub r1, r1, '0'",
  "mov r3, 10 | mul r1, r1, r3 | add r1, r1, r2-'0'",
  "and r2, r2, 15 | shl r3, r1, 3 | shl r1, r1, 1 | add r1, r1, r3 | add r1, r1, r2",
  "store8 4, r2 | load32 r1, 0 | mul r1, r1, 10 | load8 r2, 4 | add r1, r1, r2-'0' | store32 0, r1",
]

// Each passes over r1 bytes.
const ways_to_use_a_length: List<Text> = [
  "skip r1",
  "copy 8, r1",
  "tell r2 | add r2, r2, r1 | seek r2",
  "size r2 | tell r3 | add r3, r3, r1 | jne r3+1, r2, no | skip r1",
  "top: jeq r1, 0, out | read8 r2 | sub r1, r1, 1 | jmp top | out:",
  "top: jge r4, r1, out | read8 r2 | add r4, r4, 1 | jmp top | out:",
]

test "however digits are added up and used, all that they count goes" (seed: u32) {
  set_time_limit(120s)
  var rng = random.new(seed)
  add_digit = pick(edit rng, ways_to_add_a_digit)
  use = pick(edit rng, ways_to_use_a_length)
  reader = "memory 2000 | digit: read8 r2 | jeq r2, ':', body | jgt r2-'0', 9, no | {add_digit}"
    + " | jmp digit | body: | {use}"
  size = rng.below(pick(edit rng, [10, 100, 1500]))
  expect reduced_before_end(reader, "{size.zero_pad(1 + rng.below(10))}:", size) == ":!".bytes
}

// The reader insists on all but one of two or three factors, which may come in any order.
test "whichever field of a product can be lowered, all that it counts goes" (seed: u32) {
  set_time_limit(120s)
  var rng = random.new(seed)
  factors = List.filled_by(2 + rng.below(2), _ => u8(2 + rng.below(9)))
  free = rng.below(factors.size)
  var reader = "memory 2000", order = List.filled_by(factors.size, index => index)
  for index, factor in factors {
    reader.add(" | read8 r{10 + index}")
    if index != free { reader.add(" | jne r{10 + index}, {factor}, no") }
  }

  rng.shuffle(edit order)
  reader.add(" | mov r1, r{10 + order[0]}")
  var size = Int(factors[order[0]])
  for index in order[1..] {
    reader.add(
      " | mul r1, {if rng.below(2) == 0 { "r1, r{10 + index}" } else { "r{10 + index}, r1" }}"
    )
    size *= factors[index]
  }

  var best = concat([factors, "!"])
  best[free] = 0
  use = pick(edit rng, ways_to_use_a_length)
  expect reduced_before_end("{reader} | {use}", factors, size) == best
}

test "however a length is stored and used, all that it counts goes" (seed: u32) {
  set_time_limit(120s)
  var rng = random.new(seed)
  size = 1 + rng.below(400)
  form = form_for(edit rng, size)
  reader =
    "memory 2000 | {form.read_to("r10")} | mov r1, r10 | {pick(edit rng, ways_to_use_a_length)}"
  expect reduced_before_end(reader, form.bytes_of(size), size) == concat([form.bytes_of(0), "!"])
}

test "however far a length is shifted, all that it counts goes, and its low bits stay" (seed: u32) {
  set_time_limit(120s)
  var rng = random.new(seed)
  (count, shift, unit) = (1 + rng.below(300), 1 + rng.below(18), 1 + rng.below(4))
  low_bits = rng.below(1 << shift)
  form = form_for(edit rng, (count << shift) + low_bits)
  shifting = pick(edit rng, [
    "shr r1, r10, {shift}",
    "shr r1, r10, {shift / 2} | shr r1, r1, {shift - shift / 2}",
    "and r1, r10, {-(1 << shift)} | shr r1, r1, {shift}",
    "shr r1, r10, {shift} | store16 0, r1 | load16 r1, 0",
  ])

  reader = "memory 2000 | {form.read_to("r10")} | {shifting} | mul r1, r1, {unit}"
    + " | {pick(edit rng, ways_to_use_a_length)}"
  expect reduced_before_end(reader, form.bytes_of((count << shift) + low_bits), count * unit)
    == concat([form.bytes_of(low_bits), "!"])
}

test "a length that's rounded up with shifts is lowered" {
  in_words = "read8 r1 | shr r1, r1+3, 2 | shl r1, r1, 2 | skip r1"
  expect reduced_before_end(in_words, [41], 44) == [0, '!']
  expect reduced_before_end("read8 r1 | shr r1, r1+7, 3 | skip r1", [83], 11) == [3, '-', '!']
}

test "two lengths in one word are both lowered, though one is inside the other" {
  use = "r1 | and r2, r1, 0xffff | shr r3, r1, 16 | size r4 | jne r2+4, r4, no | skip r3"
  expect reduced_before_end("read32 {use}", [2, 1, 1, 1], 257) == [1, 0, 0, 0, '!']
  expect reduced_before_end("read32be {use}", [1, 1, 1, 2], 257) == [0, 0, 0, 1, '!']
}

// The reader may insist on some of the two or three terms.
test "whichever fields of a sum can be lowered, all that they count goes" (seed: u32) {
  set_time_limit(120s)
  var rng = random.new(seed)
  var reader = "memory 2000", header = List<u8>(), best = List<u8>(), size = 0, needed = 0
  var order = List.filled_by(2 + rng.below(2), index => "r{10 + index}")
  for register in order {
    is_free = rng.below(3) > 0
    term = 1 + rng.below(if is_free { 200 } else { 5 })
    form = form_for(edit rng, term)
    reader.add(" | {form.read_to(register)}")
    if not is_free {
      reader.add(" | jne {register}, {term}, no")
      needed += term
    }

    header.append(form.bytes_of(term))
    best.append(form.bytes_of(if is_free { 0 } else { term }))
    size += term
  }

  rng.shuffle(edit order)
  reader.add(" | mov r1, 0")
  for register in order {
    reader.add(pick(edit rng, [" | add r1, r1, {register}", " | add r1, {register}, r1"]))
  }

  reader.add(" | {pick(edit rng, ways_to_use_a_length + ["seek r1+{header.size}"])}")
  expect reduced_before_end(reader, header, size) == concat([best, "-".repeat(needed), "!"])
}

test "both of a record's lengths are lowered, if the reader adds them to its own position" {
  reader = "next: read8 r1 | read8 r2 | add r5, r5, r1 | add r5, r5, r2+2 | seek r5 | add r6, r6, 1"
    + " | jlt r6, 3, next"
  records = List.filled(3, concat([[9, 7], "-".repeat(16)])).join([])
  expect reduced_before_end(reader, records, 0) == [0, 0, 0, 0, 0, 0, '!']
}

// The two count from the start of the file, or from the end of its header.
test "however a start and an end are used, all that's before them goes" (seed: u32) {
  set_time_limit(120s)
  var rng = random.new(seed)
  forms = [form_for(edit rng, 500), form_for(edit rng, 500)]
  (is_start_first, is_absolute) = (rng.below(2) == 0, rng.below(2) == 0)
  (first, second) = if is_start_first { ("r10", "r11") } else { ("r11", "r10") }
  go = if is_absolute {
    "seek r10"
  } else {
    pick(edit rng, ["skip r10", "tell r2 | add r2, r2, r10 | seek r2"])
  }

  use = pick(edit rng, ways_to_use_a_length)
  var ways: List<Text> = [
    "sub r1, r11, r10 | jlt r1, 3, no | {go} | {use}",
    "{go} | sub r1, r11, r10 | jlt r1, 3, no | {use}",
    "jlt r11, r10+3, no | {go} | top: read8 r2 | add r10, r10, 1 | jlt r10, r11, top",
  ]

  if is_absolute {
    ways.push("{go} | tell r2 | sub r1, r11, r2 | jlt r1, 3, no | {use}")
  }

  reader = "memory 2000 | {forms[0].read_to(first)} | {forms[1].read_to(second)}"
    + " | jlt r11, r10, no | tell r2 | {if is_absolute { "jlt r10, r2, no" } else { "" }}"
    + " | {pick(edit rng, ways)}"
  base = if is_absolute { Int(forms[0].width) + forms[1].width } else { 0 }
  (unread, size) = (1 + rng.below(300), 3 + rng.below(60))
  [header, best] = [(unread, size), (0, 3)].map(((before, count)) => {
    (start, end) = (base + before, base + before + count)
    forms[0].bytes_of(if is_start_first { start } else { end })
      + forms[1].bytes_of(if is_start_first { end } else { start })
  }) else panic("there are two")

  expect reduced_before_end(reader, header, unread + size) == concat([best, "---!"])
}

test "a stuck search tries cuts of every size" {
  expect reduced("size r1 | rem r1, r1, 23 | div r1, 1, r1-2", "-".repeat(48)) == "--"
}

// Returns records of each kind that don't crash the example reader.
fn harmless(edit rng: random.Rng, count: Size) -> List<u8> {
  var bytes = List<u8>()
  for _ in 0..count {
    bytes.append(match rng.below(4) {
      0 => record("C", "c".repeat(rng.below(200)))
      1 => record("T", "t".repeat(rng.below(33)))
      2 => path(0)
      else => group([harmless(edit rng, rng.below(4))])
    })
  }

  bytes
}

test "a drawing is reduced to just the records that its crash needs" {
  var rng = random.new(each(1, 2, 3))
  setup = setup_of(drawing_reader())
  inner = group([harmless(edit rng, 30), path(50), harmless(edit rng, 30)])
  original = drawing([harmless(edit rng, 100), record("S", [0]), harmless(edit rng, 100), inner])
  small = checked_reduction(setup, original)
  expect small.size == 30 and small[..26] == drawing([record("S", [0]), group([path(1)])])[..26]

  title = record("T", "t".repeat(500))
  expect checked_reduction(setup, drawing([harmless(edit rng, 100), title, harmless(edit rng, 9)]))
    == drawing([record("T", "t".repeat(33))])
}

test "snapshots skip the work that comes before a cut" {
  setup = setup_of("top: add r1, r1, 1 | jlt r1, 20000, top | read32 r1 | abort")
  effort = reduce(setup, "abcdefgh").effort
  expect effort.cuts_tried > 10 and effort.steps_run < 2 * 40_000
}

test "the promises hold for any reader and input" (pieces: List<Piece>, numbers: List<u8>) {
  setup = Setup { ..setup_of(generated_reader(pieces)), max_steps: 2000 }
  original = small_bytes(numbers)
  if setup.run(original).ending is :crashed(_) { _ = checked_reduction(setup, original) }
}

test "the promises hold for readers with loops, choices and checksums" (seed: u32) {
  setup = random_setup(seed, 1000)
  original = random_bytes(seed, 80)
  if setup.run(original).ending is :crashed(_) { _ = checked_reduction(setup, original) }
}

test "the promises hold for long files, whose searches need all of the shortcuts" (seed: u32) {
  set_time_limit(120s)
  Sample { setup, bytes } = random_formats.sample(seed, record_count: 1800)
  expect setup.run(bytes).steps > 80_000
  small = checked_reduction(setup, bytes)
  expect small.size < 100 and reduce(setup, bytes, core_count: 1).bytes == small
}

// The crash comes sooner without the middle two bytes than without the last two, which are tried
// first.
test "a trial that ends sooner doesn't overtake an earlier one" {
  set_time_limit(120s)
  reader = "size r1 | jlt r1, 4, no | jeq r1, 6, bad | read32 r2 | jeq r2, 0x63636161, bad"
    + " | jne r2, 0x62626161, no | wait: xor r4, r4, r3 | add r3, r3, 1 | jlt r3, 200000, wait | bad: abort | no:"
  setup = setup_of("slow: xor r4, r4, r5 | add r5, r5, 1 | jlt r5, 200000, slow | {reader}")
  expect reduce(Setup { ..setup, max_steps: 2_000_000 }, "aabbcc", each(1, 4)).bytes == "aabb"
}

// The sum has few bits, so now and then a cut leaves it as it was, in the middle of a crowd.
test "bytes under a checksum go just when the plain search finds that they can" {
  set_time_limit(120s)
  sum = "read8 r5 | top: jeq r5, 0, done | read8 r1 | xor r3, r3, r1 | mov r2, 8"
    + " | bit: and r4, r3, 1 | shr r3, r3, 1 | jeq r4, 0, next | xor r3, r3, 0x1b8"
    + " | next: sub r2, r2, 1 | jne r2, 0, bit | sub r5, r5, 1 | jmp top | done:"
  setup = setup_of("{sum} read16 r1 | size r2 | jlt r2, 52, no | jne r1, r3, no | abort | no:")
  var rng = random.new(1), original = List.filled_by(63, _ => u8(rng.below(256)))
  original[0] = 60
  var summing = Machine(setup.reader)
  _ = summing.run(setup.reader, Input.whole(original), 9000)
  original.store_le16(61, u16(summing.registers[3]))
  expect 52 <= checked_reduction(setup, original, leaves_checksums: true).size < original.size
  expect checked_reduction(setup, original).size == 52
}

test "all of the bytes under a checksum can go, though it isn't one for the last of them" {
  reader = "read8 r5 | top: jeq r5, 0, check | read8 r1 | add r3, r3, r1 | sub r5, r5, 1 | jmp top"
    + " | check: read16 r4 | jne r3, r4, no | abort | no:"
  size = each(2..20)
  original = concat([[u8(size)], "a".repeat(size), u16('a' * size).le_bytes()])
  expect checked_reduction(setup_of(reader), original) == [0, 0, 0]
}

test "however boxes are nested and checked, just the bad byte's boxes are left" (seed: u32) {
  set_time_limit(120s)
  boxes = random_boxes.sample(seed)
  expect checked_reduction(boxes.setup, boxes.bytes) == boxes.best
}

// Each field is the sum of its own position and all that follows from its start: the text for the
// last eight, and the next field for the first two.
fn ten_sums(text: Str) -> List<u8> {
  var bytes = concat([[0; 10], text])
  for at in reverse 0..10 {
    bytes[at] = u8.wrap(at + bytes[(if at < 2 { at + 1 } else { 10 })..].sum(byte => Int(byte)))
  }

  bytes
}

test "one cut may spoil ten checksums, three deep, whichever the reader checks first" {
  (first, step) = each((0, 1), (9, -1))
  reader = "mov r5, {first} | next: seek r5 | read8 r4 | mov r3, r5 | jlt r5, 2, sum | seek 10"
    + " | sum: read8 r1 | add r3, r3, r1 | jshort 1, check | jmp sum | check: and r3, r3, 255"
    + " | jne r3, r4, no | add r5, r5, {step} | jlt r5, 10, next | jne r1, '!', no | abort | no:"
  expect checked_reduction(setup_of(reader), ten_sums("{"abc".repeat(9)}!")) == ten_sums("!")
}

// The file is a sum of all the rest, and then records of a number, a length, a sum and some text.
// The reader insists that the numbers count up, and doesn't mind a wrong sum. Cuts often make that
// right.
test "a sum that was wrong and a record's number are never rewritten" (seed: u32) {
  reader = "read16 r4 | all: read8 r1 | add r3, r3, r1 | jshort 1, summed | jmp all"
    + " | summed: jne r3, r4, no | seek 2 | next: read8 r1 | jne r1, r8+200, no | add r8, r8, 1"
    + " | read8 r5 | read8 r4 | mov r3, 0 | text: jeq r5, 0, check | read8 r1 | add r3, r3, r1"
    + " | sub r5, r5, 1 | jmp text | check: and r3, r3, 3 | jne r3+100, r4, on"
    + " | on: jne r1, '!', next | jne r8, 2, no | abort | no:"
  var rng = random.new(seed)
  text = concat([List.filled_by(2 + rng.below(60), _ => u8('A' + rng.below(26))), "!"])
  wrong = u8(100 + (text.sum(byte => Int(byte)) + 1 + rng.below(3)) % 4)
  body = concat([[200, 2, 103], "AB", [201, u8(text.size), wrong], text])
  original = concat([u16(body.sum(byte => Int(byte))).le_bytes(), body])
  small = checked_reduction(setup_of(reader), original)
  expect small[2..] == [200, 0, 100, 201, 1, wrong, '!']
}

fn lengths_in(setup: Setup, bytes: [u8]) -> List<lengths.Length> {
  tracer.trace(setup, bytes).lengths
}

// The samples often move in small steps, as a counter does, and the limit may end their loop.
test "however a field is compared with samples, the small file has only bytes that were sent" (
  seed: u32,
) {
  set_time_limit(120s)
  var rng = random.new(seed)
  (limit, sample) = (form_for(edit rng, 200), form_for(edit rng, 255))
  read = pick(edit rng, [
    sample.read_to("r2"),
    "{sample.read_to("r3")} | store32 4, r3 | load32 r2, 4",
    "{sample.read_to("r3")} | and r2, r3, 127",
  ])

  compare = pick(edit rng, [
    "jgt r2, r4, no",
    "{pick(edit rng, ["jeq", "jne", "jlt", "jle", "jgt", "jge"])} r2, r4, next",
    "jge r4, r2, next | mov r4, r2",
  ])

  setup = setup_of(
    "memory 8 | {limit.read_to("r4")} | next: {read} | jeq r2, 127, bad | {compare}"
      + " | add r9, r9, 1 | jmp next | bad: abort | no:"
  )

  var sent = limit.bytes_of(120 + rng.below(80)), value = rng.below(3)
  for _ in 0..2 + rng.below(12) {
    sent.append(sample.bytes_of(value))
    value = (value + [1, 1, 2, 119, rng.below(120)][rng.below(5)]) % 120
  }

  sent.append(sample.bytes_of(127))
  expect lengths_in(setup, sent) == []
  var rest = sent[..]
  for byte in checked_reduction(setup, sent) {
    rest = rest[1 + (rest.find(byte) else panic("{byte} wasn't sent"))..]
  }
}

// This is the other side of that: here the fields that add up to the total are lengths.
test "a total that records' lengths add up to is lowered, even once they're empty" (seed: u32) {
  set_time_limit(120s)
  var rng = random.new(seed)
  (own, use) = [
    (0, "skip r2"),
    (1, "skip r2-1"),
    (0, "mov r5, r2 | top: jeq r5, 0, out | read8 r3 | sub r5, r5, 1 | jmp top | out:"),
  ][rng.below(3)]

  records = List
    .filled_by(2 + rng.below(12), _ => {
      size = rng.below(2) * rng.below(9)
      concat([[u8(own + size)], "-".repeat(size)])
    })
    .join([])

  reader = "read8 r1 | next: jge r6, r1, end | read8 r2 | {use} | add r6, r6, r2+{1 - own}"
    + " | jmp next | end:"
  header = concat([[u8(records.size)], records])
  expect lengths_in(setup_of(reader), header)[0].units_in(Span { start: 0, end: 999 })
    == records.size
  expect reduced_before_end(reader, header, 0) == [0, '!']
}
