// Numbers that are stored in the input.
import ./input { Patch, Span }

// Each byte of a field holds one digit in this radix. In a varint, the top bit of a byte says
// whether another follows. A decimal field's digits are in ASCII.
pub table Encoding  | radix: Int | max_width: u8 | is_high_first: Bool | description: Str {
  little_endian     | 256        | 4             | false               | "little-endian"
  big_endian        | 256        | 4             | true                | "big-endian"
  varint            | 128        | 4             | false               | "varint"
  big_endian_varint | 128        | 4             | true                | "big-endian varint"
  decimal           | 10         | 10            | true                | "decimal"
}

// Whether each digit is a whole byte.
pub inline fn Encoding.is_binary(self) -> Bool { self is :little_endian | :big_endian }

// Returns what a byte would be if its digit were 0.
fn Encoding.zero_for(self, byte: u8) -> u8 {
  if self is :decimal { '0' } else { u8(Int(byte).round_down(@radix)) }
}

// Takes two things in the file's order, and returns the less significant first.
pub inline fn Encoding.low_and_high<T: Plain>(self, first: T, second: T) -> (T, T) {
  if @is_high_first { (second, first) } else { (first, second) }
}

// Some digits that may be a part of a field. A single one could be in any encoding.
pub data Digits { at: u32, count: Size, encoding: Encoding }

pub inline fn Digits.suit(self, encoding: Encoding) -> Bool { @count == 1 or @encoding == encoding }

// For each encoding, what a digit is worth if it has so many below it.
const weights = Encoding.all.map(encoding => {
  List.filled_by(max_width + 1, below => F64(encoding.radix).powi(below))
})

// Recognizes two neighbors that the reader is putting together into one number, and returns its
// encoding. `is_weighted` says whether the reader makes the high part worth that many times the
// low.
pub inline fn joint_encoding(
  first: Digits,
  second: Digits,
  is_weighted: fn(Encoding, F64) -> Bool,
) -> Encoding? {
  claim if result is some(encoding) { first.count + second.count <= encoding.max_width }

  if first.at + first.count != second.at { return none }
  for encoding in Encoding.all {
    (low, high) = encoding.low_and_high(first, second)
    if low.count + high.count <= encoding.max_width
        and low.suit(encoding)
        and high.suit(encoding)
        and is_weighted(encoding, weights[Int(encoding)][low.count]) {
      return encoding
    }
  }

  none
}

pub const max_width = 10
pub type Width = u8 where 1 <= it <= max_width

pub type Shift = u8 where it < 32

// The value is the stored number without its lowest `shift` bits.
pub data Field { at: u32, width: Width = 1, encoding: Encoding = :little_endian, shift: Shift = 0 }

pub fn Field.span(self) -> Span { Span { start: @at, end: Int(@at) + @width } }

pub inline fn Field.digits(self) -> Digits {
  Digits { at: @at, count: @width, encoding: @encoding }
}

// Where the value's own bytes begin, which tells apart two fields of one word.
pub inline fn Field.place(self) -> u32 {
  if @encoding is :little_endian { @at.saturating_add(@shift / 8) } else { @at }
}

// Whether any of the value's own bytes are in this span.
pub fn Field.has_bits_in(self, span: Span) -> Bool {
  end = @span().end - if @encoding is :big_endian { @shift / 8 } else { 0 }
  max(Int(@place()), span.start) < min(end, span.end)
}

// Returns `count` of the digits, or as many as there are, from this one up.
pub fn Field.part(self, first: Size, count: Size) -> Field? {
  width = try Width.of(min(count, @width - first))
  at = try u32.of(@at + if @encoding.is_high_first { @width - first - width } else { first })
  Field { at, width, encoding: if width == 1 { :little_endian } else { @encoding } }
}

// Returns where a digit is, counting from the least significant.
fn Field.digit_at(self, digit: Int) -> Size {
  require 0 <= digit < @width

  Int(@at) + if @encoding.is_high_first { Int(@width) - 1 - digit } else { digit }
}

pub inline fn Field.value_in(self, bytes: [u8]) -> Int {
  claim 0 <= result < 1 << 32

  @stored_in(bytes) >> @shift
}

inline fn Field.stored_in(self, bytes: [u8]) -> Int {
  claim 0 <= result < 1 << 32

  if not @encoding.is_binary() or @width > 4 { return @value_by_digits(bytes) }
  word = bytes.le32(@at) else return @value_by_digits(bytes)
  unused_bits = 32 - 8 * @width
  if @encoding is :big_endian {
    word.swap_bytes() >> unused_bits
  } else {
    (word <<% unused_bits) >> unused_bits
  }
}

// Ten decimal digits may wrap, as they do in the reader's register.
fn Field.value_by_digits(self, bytes: [u8]) -> Int {
  require @span().end <= bytes.size
  claim 0 <= result < 1 << 32

  var value = u32(0)
  for digit in reverse 0..Int(@width) {
    byte = bytes[@digit_at(digit)]
    radix = u32(@encoding.radix)
    value = value *% radix +% (u32(byte -% @encoding.zero_for(byte)) % radix)
  }

  value
}

// Returns a patch for each of the field's bytes, to give it this value. It keeps its width, so a
// varint may end up longer than it needs to be, and decimal digits may begin with zeros. The bits
// that are shifted out stay as they were.
pub fn Field.set_to(self, value: Int, bytes: [u8]) -> List<Patch> {
  require @span().end <= bytes.size, 0 <= value < 1 << 32
  claim every patch in result { patch.at < bytes.size and @at <= patch.at < @at + @width }

  var patches = List<Patch>(), rest = (value << @shift) + @stored_in(bytes) % (1 << Int(@shift))
  for digit in 0..Int(@width) {
    at = @digit_at(digit)
    patches.push(Patch { at, byte: u8(@encoding.zero_for(bytes[at]) + rest % @encoding.radix) })
    rest /= @encoding.radix
  }

  patches
}

// The same, for just the bytes that then differ.
pub fn Field.change_to(self, value: Int, bytes: [u8]) -> List<Patch> {
  require @span().end <= bytes.size, 0 <= value < 1 << 32
  claim every patch in result { patch.at < bytes.size and @at <= patch.at < @at + @width }

  var patches = @set_to(value, bytes)
  patches.retain(patch => patch.byte != bytes[patch.at])
  patches
}

pub fn Field.can_hold(self, value: u32) -> Bool {
  var rest = Int(value) << @shift
  for _ in 0..Int(@width) { rest /= @encoding.radix }
  rest == 0
}
