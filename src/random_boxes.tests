// Makes up a format of nested boxes that each have a checksum, a reader for it, and a file with one
// bad byte in it. It knows where the checksums are, and the least that crashes the reader.
import random { Rng }
import ./crash { Setup }
import ./field { Encoding, Field }
import ./helpers { pick, reader_of }

pub data Sample {
  setup: Setup,
  bytes: List<u8>,
  checksums: List<Field>,
  best: List<u8>,
  levels: List<Level>,
}

// Each works the byte in r1 into r3. The last takes in each bit by branching on it.
pub table Working | text: Str {
  sum             | "add r3, r3, r1"
  hash            | "mul r3, r3, 31 | add r3, r3, r1"
  in_memory       | "load32 r3, 256 | add r3, r3, r1 | store32 256, r3"
  lookup          | "xor r1, r1, r3 | and r1, r1, 255 | load8 r3, r1"
  branches        | "or r1, r1, 256 | bit@: xor r2, r1, r3 | and r2, r2, 1 | shr r3, r3, 1 | jeq r2, 0, on@ | xor r3, r3, 0x8c | on@: shr r1, r1, 1 | jne r1, 1, bit@"
}

fn Working.of(self, bytes: [u8]) -> u32 {
  var sum = u32(0)
  for byte in bytes {
    match self {
      :sum | :in_memory => sum += byte
      :hash => sum = sum *% 31 +% byte
      :lookup => sum = ((sum ^ byte) * 77 + 5) % 256
      :branches => {
        sum ^= byte
        for _ in 0..8 {
          sum = (sum >> 1) ^ if sum & 1 == 1 { 0x8c } else { 0 }
        }
      }
    }
  }

  sum
}

// A box is its length, its checksum and its contents, or has the checksum last. Those of the last
// level hold text, and the others hold boxes.
pub data Level {
  working: Working,
  encoding: Encoding,
  width: u8,
  is_checksum_first: Bool,
  is_checked_first: Bool,
}

fn random_level(edit rng: Rng) -> Level {
  encoding = pick(edit rng, [Encoding.little_endian, :big_endian, :decimal])
  Level {
    working: pick(edit rng, Working.all),
    encoding,
    width: u8(1 + rng.below(encoding.max_width)),
    is_checksum_first: rng.below(2) == 0,
    is_checked_first: rng.below(2) == 0,
  }
}

// The reader takes its sum modulo this, if that fits in a register.
fn Level.modulus(self) -> Int { @encoding.radix.pow(@width) }

// The box's contents begin at the address that's in memory at `at`, and end at the one after that.
fn Level.check(self, at: Int) -> Text {
  var text = "load32 r5, {at} | load32 r6, {at + 4} | seek r5 | mov r3, 0 | store32 256, 0"
    + " | sum@: tell r2 | jge r2, r6, summed@ | read8 r1 | {@working.text} | jmp sum@ | summed@:"
  if @modulus() < 1 << 32 { text.add(" | rem r3, r3, {@modulus()}") }
  text.add(" | seek {if @is_checksum_first { "r5-{@width}" } else { "r6" }} | mov r4, 0")
  for digit in 0..Int(@width) {
    text.add(match @encoding {
      :decimal => " | read8 r1 | jgt r1-'0', 9, no | mul r4, r4, 10 | add r4, r4, r1-'0'"
      :big_endian => " | read8 r1 | shl r4, r4, 8 | or r4, r4, r1"
      else => " | read8 r1 | shl r1, r1, {8 * digit} | or r4, r4, r1"
    })
  }

  text + " | jne r3, r4, no"
}

fn Level.reader(self, depth: Int, is_last: Bool, min_text: Size) -> Text {
  at = 260 + 8 * depth
  (before, after) = if @is_checksum_first { (@width, u8(0)) } else { (u8(0), @width) }
  item = if is_last { "read8 r1 | jne r1, '!', item@ | mov r9, 1" } else { "call box{depth + 1}" }
  contents = "load32 r5, {at} | seek r5 | item@: load32 r6, {at + 4} | tell r2 | jeq r2, r6, end@"
    + " | jgt r2, r6, no | {item} | jmp item@ | end@:"
  [
    "box@: read16 r6 | skip {before} | jshort r6+{after}, no | tell r5 | add r6, r6, r5",
    if is_last and min_text > 0 { "jlt r6, r5+{min_text}, no" } else { "" },
    "store32 {at}, r5 | store32 {at + 4}, r6",
    if @is_checked_first { "{@check(at)} | {contents}" } else { "{contents} | {@check(at)}" },
    "load32 r6, {at + 4} | seek r6+{after} | ret",
  ].join(" | ").replace("@", "{depth}")
}

data Box { bytes: List<u8>, checksums: List<Field> = [] }

fn Box.add(edit self, more: Box) {
  for one in more.checksums {
    @checksums.push(Field { ..one, at: u32(one.at + @bytes.size) })
  }

  @bytes.extend(more.bytes)
}

fn Level.around(self, contents: Box) -> Box {
  value = @working.of(contents.bytes) % @modulus()
  digits = match @encoding {
    :decimal => copy value.zero_pad(@width).bytes
    :big_endian => copy u32(value).be_bytes().last_items(@width)
    else => copy u32(value).le_bytes().first_items(@width)
  }

  checksum = Box { bytes: digits, checksums: [Field { at: 0, width: @width, encoding: @encoding }] }
  var box = Box { bytes: u16(contents.bytes.size).le_bytes() }
  box.add(if @is_checksum_first { checksum } else { contents })
  box.add(if @is_checksum_first { contents } else { checksum })
  box
}

fn random_box(edit rng: Rng, levels: [Level], is_bad: Bool) -> Box {
  var contents = Box { bytes: [] }
  count = if levels.size == 1 { 3 + rng.below(20) } else { 1 + rng.below(3) }
  bad_one = if is_bad { rng.below(count) } else { -1 }
  for index in 0..count {
    if levels.size > 1 {
      contents.add(random_box(edit rng, levels[1..], index == bad_one))
    } else {
      contents.bytes.push(if index == bad_one { '!' } else { u8('a' + rng.below(26)) })
    }
  }

  levels[0].around(contents)
}

// Returns a text in one box of each level.
pub fn nested(levels: [Level], text: Str) -> List<u8> {
  var box = Box { bytes: text.bytes }
  for level in reverse levels { box = level.around(box) }
  box.bytes
}

// The reader may insist that each text has up to three bytes, and then `best` is too short for it.
pub fn sample(seed: u32, min_text: Size = 0) -> Sample {
  var rng = random.new(seed)
  levels = List.filled_by(1 + rng.below(3), _ => random_level(edit rng))
  var reader = "memory 300 | fill: mul r2, r1, 77 | store8 r1, r2+5 | add r1, r1, 1"
    + " | jlt r1, 256, fill | call box0 | jeq r9, 0, no | abort | no: halt"
  for depth, level in reverse levels {
    reader.add(" | {level.reader(depth, depth == levels.size - 1, min_text)}")
  }

  Box { bytes, checksums } = random_box(edit rng, levels, is_bad: true)
  setup = Setup { reader: reader_of(reader), caller_count: 3, max_steps: 1_000_000 }
  Sample { setup, bytes, checksums, best: nested(levels, "!"), levels }
}
