// Which bytes of the input a value was made from, and whether it's still just one field of them.
//
// An origin (origin.stet) picks the one field that's likeliest to be a length, and forgets the
// rest. A source forgets no byte, since a checksum is told by its being compared with many.
import ./field { Digits, Encoding, Field, Width }
import ./input { Span }
import ./program { Op }
import ./shadows { Count, Lane, Tag }

// The bytes all lie from start up to end. If they're one field, then the value goes up by `scale`
// when the field goes up by one. If the value has been worked out from them, the scale is 0.
pub type Source {
  pub readonly start: u32,
  pub readonly end: u32,
  scale: F32 = 0.0,
  encoding: Encoding = :little_endian,

  // Whether the field has lost bits to a mask, and hasn't been offset since.
  is_masked: Bool = false,
}

// This is the source of a constant, a counter or a position.
pub const nothing = Source { start: u32.max_value(), end: 0 }

// A read that would end past the last position faults, so nothing will use its source.
pub inline fn of_read(at: u32, width: u32, encoding: Encoding) -> Source {
  Source { start: at, end: at.saturating_add(width), scale: 1.0, encoding }
}

pub inline fn worked_from(a: Source, b: Source) -> Source {
  Source { start: min(a.start, b.start), end: max(a.end, b.end) }
}

pub inline fn Source.size(self) -> Size { max(Int(@end) - @start, 0) }

pub inline fn Source.span(self) -> Span { Span { start: @start, end: @start + @size() } }

inline fn Source.times(self, factor: F32) -> Source { Source { ..self, scale: @scale * factor } }

pub data Value { number: u32, source: Source }

// Returns the source of an arithmetic instruction's result.
pub inline fn of_result(op: Op, a: Value, b: Value) -> Source {
  if op is :move { return a.source }
  worked = worked_from(a.source, b.source)
  if a.source.is_field() {
    if b.source.is_nothing() { return with_constant(op, a.source, b.number) else worked }
    if b.source.is_field() { return of_fields(op, a.source, b.source) else worked }
  } else if a.source.is_nothing()
      and b.source.is_field()
      and op is :add | :multiply | :bit_and | :bit_or | :bit_xor {
    return with_constant(op, b.source, a.number) else worked
  }

  worked
}

// A field that's offset, scaled or masked is still that field, but its complement isn't. A single
// byte may be a digit, whose zero is taken off by `xor`.
inline fn with_constant(op: Op, source: Source, constant: u32) -> Source? {
  match op {
    :add | :subtract | :bit_or => Source { ..source, is_masked: source.is_masked and constant == 0 }
    :bit_xor if constant == 0 or source.size() == 1 => source
    :bit_and => {
      masked = Source { ..source, is_masked: source.is_masked or constant.leading_zeros() % 8 != 0 }
      masked.part(constant.trailing_zeros() / 8, 4 - constant.leading_zeros() / 8)
    }
    :multiply => if constant == 0 { nothing } else { source.times(F32(constant)) }
    :divide if constant > 0 => source.times(1.0 / F32(constant))
    :shift_left if constant < 32 => {
      source.part(0, 4 - Int(constant) / 8).times(F32(1 << Int(constant)))
    }
    :shift_right if constant < 32 => {
      source.part(Int(constant) / 8, 4).times(1.0 / F32(1 << Int(constant)))
    }
    else => none
  }
}

const byte_scales: [F32; 4] = [1.0, 256.0, 65_536.0, 16_777_216.0]

// Returns what's left of a field in the value's bytes from `low` up to `high`.
fn Source.part(self, low: Int, high: Int) -> Source {
  require 0 <= low <= 4, 0 <= high <= 4

  if not @encoding.is_binary() or not (2 <= @size() <= 4) { return self }
  shift = byte_scales.find(@scale) else return self
  (first, last) = (max(low - shift, 0), min(high - shift, @size()))
  if first >= last { return nothing }
  start = if @encoding.is_high_first { @end - last } else { @start + first }
  Source { ..self, start: u32(start), end: u32(start + last - first) }.times(byte_scales[first])
}

// Recognizes a field that's added to itself, as in 8x + 2x, and two neighbors that the reader is
// putting together into one number.
fn of_fields(op: Op, a: Source, b: Source) -> Source? {
  if op is :add and a.start == b.start and a.end == b.end and min(a.scale, b.scale) >= 1.0 {
    return Source { ..a, scale: a.scale + b.scale }
  }

  (first, second) = if a.start <= b.start { (a, b) } else { (b, a) }
  if op is not :add | :bit_or | :bit_xor { return none }
  encoding = try field.joint_encoding(first.digits(), second.digits(), (tried, weight) => {
    (low, high) = tried.low_and_high(first.scale, second.scale)
    high == low * F32(weight)
  })

  (low, high) = encoding.low_and_high(first, second)
  is_masked = high.is_masked and encoding.is_binary()
  Source { start: first.start, end: second.end, scale: low.scale, encoding, is_masked }
}

inline fn Source.digits(self) -> Digits {
  Digits { at: @start, count: @size(), encoding: @encoding }
}

pub Source is Tag {
  inline fn is_nothing(self) -> Bool { @end == 0 }

  inline fn is_field(self) -> Bool { @scale > 0.0 }

  inline fn width(self) -> Size { @size() }

  inline fn of_bytes(self, first: Lane, count: Count) -> Source {
    if not @is_field() { return self }
    if @size() == 1 and @scale == 1.0 {
      return if first == 0 { self } else { nothing }
    }

    @part(first, min(first + count, 4)).times(1.0 / byte_scales[first])
  }

  fn joined_below(self, high: Source, lane: Lane) -> Source? {
    if not @is_field() or not high.is_field() { return none }
    of_fields(:bit_or, self, high.times(byte_scales[lane]))
  }

  fn mixed_below(self, high: Source, lane: Lane) -> Source {
    if @is_nothing() { high.times(byte_scales[lane]) } else { worked_from(self, high) }
  }
}

// Returns the source of what's looked up in a table, at an address that has this source.
pub inline fn of_lookup(address: Source) -> Source {
  if address.is_field() { Source { ..address, scale: 1.0 } } else { address }
}

// A hash that multiplies by ten is only a decimal field if its bytes are digits, and one that
// multiplies by 128 is only a varint if its first byte says that more follow.
fn Source.field_in(self, bytes: [u8]) -> Field? {
  claim if result is some(found) { found.span().end <= bytes.size }

  if not @is_field() { return none }
  width = try Width.of(@size())
  digits = try bytes.slice(@start, Int(@start) + width)
  if @encoding is :decimal and not digits.all(byte => byte.is_digit()) { return none }
  if @encoding is :big_endian_varint and digits[0] < 128 { return none }
  Field { at: @start, width, encoding: if width == 1 { :little_endian } else { @encoding } }
}

// Returns the field that has just this value, if it's of a kind that a checksum may be.
pub fn Value.field_in(self, bytes: [u8]) -> Field? {
  claim if result is some(found) { found.span().end <= bytes.size }

  found = try @source.field_in(bytes)
  if @source.scale != 1.0 or found.encoding is :varint | :big_endian_varint { return none }
  if found.value_in(bytes) == @number { return found }
  is_digit = found.width == 1 and bytes[found.at].to_digit(10) == Int(@number)
  if is_digit { Field { ..found, encoding: :decimal } } else { none }
}

// Takes two equal values, and returns their fields if that shows those to be equal too. Either
// each value is its field's, or both have been offset or scaled alike.
pub fn equal_fields(a: Value, b: Value, bytes: [u8]) -> (Field, Field)? {
  if a.bits_in(bytes) is some(first) and b.bits_in(bytes) is some(second) { return (first, second) }
  (first, second) = (try a.source.field_in(bytes), try b.source.field_in(bytes))
  is_alike = a.source.scale == b.source.scale and first.value_in(bytes) == second.value_in(bytes)
  if is_alike { (first, second) } else { none }
}

// Returns the field, of any kind, that has this value once any shift or mask has been applied.
fn Value.bits_in(self, bytes: [u8]) -> Field? {
  whole = try @source.field_in(bytes)
  divisor = u32(try (1.0 / F64(@source.scale)).to_int(1, 1 << 31))
  if divisor.count_ones() != 1 { return none }
  high = Field { ..whole, shift: try field.Shift.of(divisor.trailing_zeros()) }
  missing = u32(high.value_in(bytes)) ^ @number
  has_lost_flags = @source.is_masked and missing.trailing_zeros() + @number.leading_zeros() >= 32
  if missing == 0 {
    high
  } else if has_lost_flags {
    @field_in(bytes) else high
  } else {
    @field_in(bytes)
  }
}

// Whether it's more than one field, and has two or more bytes besides these.
pub fn Source.is_worked_out(self, besides: Span, bytes: [u8]) -> Bool {
  shared = max(min(besides.end, @end) - max(besides.start, @start), 0)
  @size() - shared >= 2 and @field_in(bytes) is none
}

// Whether that's possible for any bytes.
pub inline fn Source.may_be_worked_out(self) -> Bool {
  @size() >= 2 and (not @is_field() or @encoding is :decimal | :big_endian_varint)
}
