// Makes up a format of nested records, a reader for it, and a long file that crashes the reader.
// A search on one of these needs all of the shortcuts at once:
// - The file begins with its length, so most trials start from the top, and leap over legs.
// - A list of points is read by a loop that only counts, and a text by a scan.
// - The crash needs a record with a checksum, whose bytes are tried in crowds.
import random { Rng }
import ./crash { Setup }
import ./helpers { pick, reader_of }

pub data Sample { setup: Setup, bytes: List<u8> }

type Format { rng: Rng, is_big_endian: Bool, point_size: Size, sum_mask: u32 }

pub fn sample(seed: u32, record_count: Size) -> Sample {
  var rng = random.new(seed)
  var format = Format {
    is_big_endian: rng.below(2) == 0,
    point_size: 1 << rng.below(3),
    sum_mask: if rng.below(2) == 0 { 0x1ff } else { 0x3f },
    rng,
  }

  reader = reader_of(format.reader())
  Sample {
    setup: Setup { reader, caller_count: 3, max_steps: 500_000 },
    bytes: format.file(record_count),
  }
}

// r7 is where the container ends, r10 says that the checksum was right, and r11 is the depth.
fn Format.reader(edit self) -> Text {
  read16 = if @is_big_endian { "read16be" } else { "read16" }
  header = pick(edit @rng, [
    "size r7 | jne r7-2, r1, bad",
    "jshort r1, bad | mov r7, r1+2",
    "tell r7 | add r7, r7, r1 | size r2 | jgt r7, r2, bad",
  ])

  read_point = ["read8 r2", "{read16} r2", "read32 r2"][@point_size / 2]
  points = pick(edit @rng, [
    "p: jeq r1, 0, records | {read_point} | sub r1, r1, 1 | jmp p",
    "mov r6, 0 | p: jge r6, r1, records | {read_point} | store8 r6+64, r2 | add r6, r6, 1 | jmp p",
  ])

  text = pick(edit @rng, [
    "text: read8 r1 | jne r1, 0, text",
    "text: jshort 1, bad | read8 r1 | jeq r1, 1, bad | jgt r1, 0, text",
  ])

  [
    "memory 320 | {read16} r1 | {header} | call records | bad: halt",
    "records: tell r8 | jge r8, r7, done | read8 r1",
    "mov r2, {pick(edit @rng, ["9", "14"])} | busy: xor r9, r9, r2 | sub r2, r2, 1 | jne r2, 0, busy",
    "jeq r1, 'S', skipped | jeq r1, 'P', points | jeq r1, 'T', text | jeq r1, 'G', group",
    "jeq r1, 'C', summed | jne r1, '!', {pick(edit @rng, ["bad", "stuck", "counting"])}",
    "jeq r10, 0, records | {pick(edit @rng, ["abort", "div r1, 1, 0", "load8 r1, 999"])}",
    "skipped: read8 r1 | {pick(edit @rng, ["skip r1", "copy 64, r1"])} | jmp records",
    "points: read8 r1 | {points}",
    "{text} | jmp records",
    "group: {read16} r1 | jgt r11, 60, bad | store32 r11, r7 | add r11, r11, 4",
    "tell r7 | add r7, r7, r1 | call records | sub r11, r11, 4 | load32 r7, r11 | jmp records",
    "summed: read8 r5 | jlt r5, {pick(edit @rng, ["36", "40"])}, bad | mov r3, 0",
    "byte: jeq r5, 0, check | read8 r1 | xor r3, r3, r1 | mov r2, 8",
    "bit: and r4, r3, 1 | shr r3, r3, 1 | jeq r4, 0, next | xor r3, r3, 0x1b8",
    "next: sub r2, r2, 1 | jne r2, 0, bit | sub r5, r5, 1 | jmp byte",
    "check: read16 r1 | and r3, r3, {@sum_mask} | jne r1, r3, bad | mov r10, 1 | jmp records",
    "stuck: xor r9, r9, 1 | jmp stuck | counting: add r12, r12, 1 | jmp counting | done: ret",
  ].join(" | ")
}

fn Format.file(edit self, record_count: Size) -> List<u8> {
  count = record_count / 3
  inner = concat([@harmless(count), "!", @harmless(9)])
  outer = concat([@harmless(count), @summed(), @harmless(count)])
  @sized(concat([outer, "G", @sized(inner)]))
}

fn Format.sized(self, body: [u8]) -> List<u8> {
  size = u16(body.size)
  concat([if @is_big_endian { size.be_bytes() } else { size.le_bytes() }, body])
}

fn Format.harmless(edit self, count: Size) -> List<u8> {
  var bytes = List<u8>()
  for _ in 0..count {
    size = @rng.below(if @rng.below(16) == 0 { 60 } else { 4 })
    bytes.append(match @rng.below(7) {
      0 | 1 => concat(["S", [u8(size)], "s".repeat(size)])
      2 | 3 => concat(["P", [u8(size)], "p".repeat(size * @point_size)])
      4 | 5 => concat(["T", "t".repeat(size), [0]])
      else => {
        inner = @harmless(size % 4)
        concat(["G", @sized(inner)])
      }
    })
  }

  bytes
}

fn Format.summed(edit self) -> List<u8> {
  var body = List<u8>(), sum = u32(0)
  for _ in 0..44 + @rng.below(8) {
    byte = u8(@rng.below(256))
    body.push(byte)
    sum ^= byte
    for _ in 0..8 {
      sum = (sum >> 1) ^ if sum & 1 == 1 { 0x1b8 } else { 0 }
    }
  }

  concat(["C", [u8(body.size)], body, u16(sum & @sum_mask).le_bytes()])
}
