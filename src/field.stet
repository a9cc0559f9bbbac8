// Numbers that are stored in the input.
import ./input { Patch, Span }

// Each byte of a field holds one digit in this radix. In a varint, the top bit of a byte says
// whether another follows.
pub table Encoding | radix: Int | digit_bits: u8 | description: Str {
  little_endian    | 256        | 8              | "little-endian"
  big_endian       | 256        | 8              | "big-endian"
  varint           | 128        | 7              | "varint"
}

pub const max_width = 4
pub type Width = u8 where 1 <= it <= max_width

pub data Field { at: u32, width: Width = 1, encoding: Encoding = :little_endian }

pub fn Field.span(self) -> Span { Span { start: @at, end: Int(@at) + @width } }

// Returns where a digit is, counting from the least significant.
fn Field.digit_at(self, digit: Int) -> Size {
  require 0 <= digit < @width

  Int(@at) + if @encoding is :big_endian { Int(@width) - 1 - digit } else { digit }
}

pub inline fn Field.value_in(self, bytes: [u8]) -> Int {
  claim 0 <= result < 1 << 32

  if @encoding is :varint { return @value_by_digits(bytes) }
  word = bytes.le32(@at) else return @value_by_digits(bytes)
  unused_bits = 32 - 8 * @width
  if @encoding is :big_endian {
    word.swap_bytes() >> unused_bits
  } else {
    (word <<% unused_bits) >> unused_bits
  }
}

fn Field.value_by_digits(self, bytes: [u8]) -> Int {
  require @span().end <= bytes.size
  claim 0 <= result < 1 << 32

  var value = 0
  for digit in reverse 0..Int(@width) {
    invariant 0 <= value < 1 << (8 * (@width - digit))

    value = value * @encoding.radix + Int(bytes[@digit_at(digit)]) % @encoding.radix
  }

  value
}

// Returns the patches that give the field a lower value. It keeps its width, so a varint may end up
// longer than it needs to be.
pub fn Field.lower_to(self, value: Int, bytes: [u8]) -> List<Patch> {
  require @span().end <= bytes.size, 0 <= value <= @value_in(bytes)
  claim every patch in result { patch.at < bytes.size }

  var patches = List<Patch>(), rest = value
  for digit in 0..Int(@width) {
    at = @digit_at(digit)
    flag = Int(bytes[at]).round_down(@encoding.radix)
    byte = u8(flag + rest % @encoding.radix)
    if byte != bytes[at] { patches.push(Patch { at, byte }) }
    rest /= @encoding.radix
  }

  patches
}
