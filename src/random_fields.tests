// Makes up ways to store a number in a file, and the lines that read it and move it about.
import random { Rng }
import ./field { Encoding, Field, Width }
import ./helpers { pick }

pub data Form { encoding: Encoding, width: Width }

// Returns one that can hold this number.
pub fn form_for(edit rng: Rng, most: Int, encodings: [Encoding] = Encoding.all) -> Form {
  encoding = pick(edit rng, encodings)
  var width = 1
  while encoding.radix.pow(width) <= most { width += 1 }
  Form { encoding, width: Width(width + rng.below(encoding.max_width - width + 1)) }
}

pub const of_checksums = [Encoding.little_endian, :big_endian, :decimal]

pub fn Form.at(self, at: Size) -> Field {
  is_plain_byte = @width == 1 and @encoding is not :decimal
  Field {
    at: u32(at),
    width: @width,
    encoding: if is_plain_byte { :little_endian } else { @encoding },
  }
}

pub fn Form.bytes_of(self, value: Int) -> List<u8> {
  if @encoding is :decimal { return value.zero_pad(@width).bytes }
  radix = @encoding.radix
  var digits = List.filled_by(@width, digit => u8(value / radix.pow(digit) % radix))
  if @encoding.is_high_first { digits.reverse() }
  if radix == 128 {
    for edit digit in digits[..@width - 1] { digit += 128 }
  }

  digits
}

// The lines use r1 too.
pub fn Form.read_to(self, to: Str) -> Text {
  if @encoding.radix == 256 and @width is 2 | 4 {
    return "read{8 * @width}{if @encoding.is_high_first { "be" } else { "" }} {to}"
  }

  var text = "mov {to}, 0"
  for digit in 0..Int(@width) {
    text.add(" | read8 r1")
    if @encoding is :decimal { text.add(" | sub r1, r1, '0' | jgt r1, 9, no") }
    if @encoding.radix == 128 { text.add(" | and r1, r1, 127") }
    text.add(
      if @encoding.is_high_first {
        " | mul {to}, {to}, {@encoding.radix} | add {to}, {to}, r1"
      } else {
        " | mul r1, r1, {@encoding.radix.pow(digit)} | or {to}, {to}, r1"
      }
    )
  }

  text
}

// Each puts the 16 bits of A and of B in r10.
const packings: List<Text> = [
  "shl r10, B, 16 | or r10, r10, A",
  "mul r10, B, 65536 | add r10, A, r10",
  "store16 0, A | store16 2, B | load32 r10, 0",
  "store32 1, A | store32 3, B | load32 r10, 1",
]

const swap_r10 = "shl r11, r10, 24 | shr r1, r10, 8 | and r1, r1, 0xff00 | or r11, r11, r1"
  + " | shr r1, r10, 24 | or r11, r11, r1 | and r1, r10, 0xff00 | shl r1, r1, 8 | or r10, r1, r11"

// Each leaves r10 as it was.
const word_moves: List<Text> = [
  "mov r11, r10 | mov r10, r11",
  "store32 0, r10 | load32 r11, 0 | store32 4, r11 | load32 r10, 4",
  "store32 0, 7 | store32 4, 7 | store32 1, r10 | load32 r1, 0 | store32 8, r1 | load32 r1, 4"
    + " | store32 12, r1 | load32 r10, 9",
  "store32 0, r10 | load8 r1, 0 | store8 4, r1 | load16 r1, 1 | store16 5, r1 | load8 r1, 3"
    + " | store8 7, r1 | load32 r10, 4",
  "{swap_r10} | {swap_r10}",
]

const unpackings: List<Text> = [
  "and A, r10, 0xffff | shr B, r10, 16",
  "shl A, r10, 16 | shr A, A, 16 | and B, 0xffff0000, r10 | shr B, B, 16",
  "store32 0, r10 | load16 A, 0 | load16 B, 2",
]

// Each splits the 16 bits of A, and puts them together again.
const splittings: List<Text> = [
  "store16 0, A | load8 A, 0 | load8 r1, 1 | shl r1, r1, 8 | or A, A, r1",
  "store8 0, A | shr A, A, 8 | store8 1, A | load16 A, 0",
  "shr r1, A, 8 | and A, A, 255 | mul r1, r1, 256 | add A, r1, A",
  "store8 1, A | shr A, A, 8 | store8 0, A | load16 r1, 0 | shr A, r1, 8 | and r1, r1, 255"
    + " | shl r1, r1, 8 | or A, A, r1",
]

// Returns lines that leave two registers of 16 bits as they were. They use r1, r10, r11 and the
// first 16 bytes of memory.
pub fn moves(edit rng: Rng, first: Str, second: Str) -> Text {
  List
    .filled_by(1 + rng.below(3), _ => {
      lines = if rng.below(3) == 0 {
        pick(edit rng, splittings)
      } else {
        "{pick(edit rng, packings)} | {pick(edit rng, word_moves)} | {pick(edit rng, unpackings)}"
      }

      (a, b) = if rng.below(2) == 0 { (first, second) } else { (second, first) }
      lines.replace("A", a).replace("B", b)
    })
    .join(" | ")
}
