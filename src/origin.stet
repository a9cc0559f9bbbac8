// Where a value came from, and how that passes through arithmetic.
//
// These are educated guesses. A wrong one can only make the search propose a cut that's refused.
import ./field { Encoding, Field, Width }
import ./program { Op }
import ./shadows { Count, Lane, Tag }

// An origin is one of three things:
// - a field, and the value goes up by `scale` when the field goes up by one
// - a position in the input, which came from `tell` or `size`, and the value goes up with it
// - something other
//
// A variant would be plainer, but two whole words stay in registers, and that halves a trace's
// time. The key's top half is where the field or the position is. Below that are a field's shift,
// encoding and width, and the flags.
pub type Origin { pub readonly key: u64, pub readonly scale: F64 = 1.0 }
  claim if @is_field() {
    @key & width_mask <= field.max_width and (@key >> 8) & 7 < Encoding.all.size
  }

const width_mask = 15
const position_flag = 16

// The field has been multiplied by another.
const product_flag = 32

// Something was added to the field before it was shifted, so its low bits may count too.
const rounded_flag = 64

// One other field has been added to it, or more than one.
const sum_flag = 128
const long_sum_flag = 1 << 11

// The reader has gone to this position, and may keep it as its own count of where it is.
const sought_flag = 1 << 17

// If the field is an end, these bits say what start has been taken from it: a position, or a field
// that's this far from it, plus the bias.
const start_shift = 18
const start_mask = 0x3fff
const start_is_position = 1
const start_bias = 0x2000

const field_flags =
  product_flag | rounded_flag | sum_flag | long_sum_flag | sought_flag | (start_mask << start_shift)

pub const other = Origin { key: 0 }

// This is something other too: 0 times ten, to which a reader adds a number's first digit.
pub const no_digits = Origin { key: 0, scale: 10.0 }

pub inline fn of_position(at: u32) -> Origin { Origin { key: (u64(at) << 32) | position_flag } }

pub inline fn of_field(source: Field, scale: F64 = 1.0) -> Origin {
  form = (u64(source.shift) << 12) | (u64(Int(source.encoding)) << 8) | source.width
  Origin { key: (u64(source.at) << 32) | form, scale }
}

pub inline fn Origin.is_other(self) -> Bool { @key == 0 }

pub inline fn Origin.is_position(self) -> Bool { @key & position_flag != 0 }

pub inline fn Origin.is_product(self) -> Bool { @key & product_flag != 0 }

pub inline fn Origin.is_rounded(self) -> Bool { @key & rounded_flag != 0 }

inline fn Origin.with_flags(self, flags: u64) -> Origin {
  Origin { key: @key | (flags & field_flags), scale: @scale }
}

pub inline fn Origin.as_sought(self) -> Origin { @with_flags(sought_flag) }

// Returns how many fields have been added up, counting no further than three.
pub inline fn Origin.term_count(self) -> Size {
  if @key & long_sum_flag != 0 { 3 } else if @key & sum_flag != 0 { 2 } else { 1 }
}

inline fn Origin.start_code(self) -> Int { Int((@key >> start_shift) & start_mask) }

pub inline fn Origin.is_difference(self) -> Bool { @start_code() != 0 }

// Returns the place of the field that has been taken from this one.
pub fn Origin.start_place(self) -> u32? {
  proved require @is_field()

  if @start_code() <= start_is_position { return none }
  u32.of(@field().place() + @start_code() - start_bias)
}

inline fn Origin.with_start(self, code: u64) -> Origin {
  Origin { key: @key & ~u64(start_mask << start_shift), scale: @scale }.with_flags(
    (code & start_mask) << start_shift
  )
}

fn Origin.as_product(self) -> Origin { @with_flags(product_flag) }

pub inline fn Origin.has_source_of(self, another: Origin) -> Bool {
  @key | field_flags == another.key | field_flags
}

pub inline fn Origin.at(self) -> u32 { u32(@key >> 32) }

pub inline fn Origin.field(self) -> Field {
  proved require @is_field()

  Field {
    at: @at(),
    width: Width(@key & width_mask),
    encoding: Encoding.all[Int((@key >> 8) & 7)],
    shift: field.Shift((@key >> 12) & 31),
  }
}

// How much the value goes up by when the stored number goes up by one.
inline fn Origin.unshifted_scale(self) -> F64 {
  proved require @is_field()

  if @field().shift == 0 { @scale } else { @scale / F64(1 << Int(@field().shift)) }
}

pub data Value { number: u32, origin: Origin }

// Any field of a product or a sum may be the one to lower, but an origin has only one. So a reader
// that multiplies or adds fields is traced in several views. Each says whether the earlier of two
// fields is followed, and whether it is when a third comes in. That's either for products or for
// sums, and of the other kind the later field is followed.
pub data View {
  follows_earlier: Bool = false,
  follows_earlier_of_three: Bool = false,
  is_for_sums: Bool = false,
}

pub const views = [
  View {},
  View { follows_earlier: true },
  View { follows_earlier_of_three: true },
  View { follows_earlier: true, follows_earlier_of_three: true },
  View { is_for_sums: true, follows_earlier: true },
  View { is_for_sums: true, follows_earlier_of_three: true },
  View { is_for_sums: true, follows_earlier: true, follows_earlier_of_three: true },
]

inline fn View.picks_earlier(self, is_of_three: Bool) -> Bool {
  if is_of_three { @follows_earlier_of_three } else { @follows_earlier }
}

// Takes the most fields that any product has had, and any sum.
pub fn View.is_needed(self, most_factors: Size, most_terms: Size) -> Bool {
  fields = if @follows_earlier_of_three { 3 } else if @follows_earlier { 2 } else { 1 }
  fields <= if @is_for_sums { most_terms } else { most_factors }
}

// Returns how many fields this product has, counting no further than three.
pub inline fn factor_count(a: Origin, b: Origin) -> Size {
  if not are_two_fields(a, b) { 1 } else if a.is_product() or b.is_product() { 3 } else { 2 }
}

inline fn are_two_fields(a: Origin, b: Origin) -> Bool {
  a.is_field() and b.is_field() and a.field().place() != b.field().place()
}

// Returns the origin of an arithmetic instruction's result.
pub inline fn of_result(op: Op, a: Value, b: Value, bytes: [u8], view: View) -> Origin {
  match op {
    :move => a.origin
    :add => added(a.origin, b.origin, bytes, view)

    // A mask is taken to round a number or to drop its flags.
    :bit_and if b.origin.is_other() => a.origin.masked(b.number)
    :bit_and if a.origin.is_other() => b.origin.masked(a.number)
    :bit_or | :bit_and => sum(a.origin, b.origin)
    :subtract => difference(a.origin, b.origin)
    :multiply => product(a, b, view)
    :divide if b.number > 0 => a.origin.times(1.0 / F64(b.number))
    :shift_left if b.number < 32 => a.origin.times(F64(1 << Int(b.number)))
    :shift_right if b.number < 32 => if a.origin.is_field() { shifted(a, b, bytes) } else { other }
    else => other
  }
}

inline fn difference(end: Origin, start: Origin) -> Origin {
  if not end.is_field() {
    return if start.is_field() { other } else { end }
  }

  if start.is_position() { return end.with_start(start_is_position) }
  if not are_two_fields(end, start) { return end }
  code = Int(start.field().place()) - end.field().place() + start_bias
  if start_is_position < code <= start_mask { end.with_start(u64(code)) } else { end }
}

fn shifted(a: Value, count: Value, bytes: [u8]) -> Origin {
  proved require a.origin.is_field() and count.number < 32

  scaled = a.origin.times(1.0 / F64(1 << Int(count.number)))
  source = a.origin.field()
  if count.origin.is_field() or source.span().end > bytes.size { return scaled }
  high = a.origin.without_low_bits(count.number) else return scaled
  is_raised = F64(a.number) > F64(source.value_in(bytes)) * a.origin.scale
  if is_raised { high.with_flags(rounded_flag) } else { high }
}

// Returns the origin after a shift to the right, if that takes some of the field's bits, but not
// all.
fn Origin.without_low_bits(self, count: u32) -> Origin? {
  proved require @is_field() and count < 32

  factor = u32(try @scale.to_int(1, u32.max_value()))
  lost = Int(count) - factor.trailing_zeros()
  if lost <= 0 or F64(factor) != @scale or @is_product() { return none }
  high = Field { ..@field(), shift: try field.Shift.of(@field().shift + lost) }
  if not high.can_hold(1) { return none }
  of_field(high, F64(factor >> factor.trailing_zeros())).with_flags(@key)
}

pub inline fn Origin.times(self, factor: F64) -> Origin {
  if @is_field() and factor > 0.0 { Origin { key: @key, scale: @scale * factor } } else { other }
}

inline fn Origin.masked(self, mask: u32) -> Origin {
  if mask is 0xff | 0xffff | 0xff_ffff { @of_bytes(0, 4 - mask.leading_zeros() / 8) } else { self }
}

pub Origin is Tag {
  inline fn is_nothing(self) -> Bool { @is_other() }

  inline fn is_field(self) -> Bool { @key & width_mask != 0 }

  inline fn width(self) -> Size { Size(@key & width_mask) }

  // Unless the value's bytes are the field's own, its low ones stand for all of it.
  inline fn of_bytes(self, first: Lane, count: Count) -> Origin {
    if not @is_field() {
      return if first == 0 { self } else { other }
    }

    if @scale != 1.0 or @field().shift > 0 or not @field().encoding.is_binary() {
      return if first == 0 { self } else { @without_low_bits(8 * first) else other }
    }

    if first == 0 and count >= @field().width { return self }
    part = @field().part(first, count) else return other
    of_field(part).with_flags(@key)
  }

  fn joined_below(self, high: Origin, lane: Lane) -> Origin? {
    raised = high.times(F64(1 << (8 * Int(lane))))
    if not @is_field() or not raised.is_field() { return none }
    if @at() <= raised.at() { joined(self, raised, []) } else { joined(raised, self, []) }
  }

  fn mixed_below(self, high: Origin, lane: Lane) -> Origin {
    sum(self, high.times(F64(1 << (8 * Int(lane)))))
  }
}

inline fn product(a: Value, b: Value, view: View) -> Origin {
  if are_two_fields(a.origin, b.origin) { return product_of_fields(a, b, view) }
  if a.origin.is_field() { return a.origin.times(F64(b.number)) }
  if b.origin.is_field() { return b.origin.times(F64(a.number)) }
  if (a.number, b.number) is (0, 10) | (10, 0) { no_digits } else { other }
}

fn product_of_fields(a: Value, b: Value, view: View) -> Origin {
  proved require a.origin.is_field() and b.origin.is_field()

  is_of_three = a.origin.is_product() or b.origin.is_product()
  follows_earlier = not view.is_for_sums and view.picks_earlier(is_of_three)
  (followed, factor) = if (a.origin.field().place() < b.origin.field().place()) == follows_earlier {
    (a, b)
  } else {
    (b, a)
  }

  followed.origin.as_product().times(F64(factor.number))
}

// This is the sum, unless the reader is adding up decimal digits.
inline fn added(a: Origin, b: Origin, bytes: [u8], view: View = View {}) -> Origin {
  if a.is_field() and b.is_field() { return added_fields(a, b, bytes, view) }
  total = sum(a, b)
  if total.is_field() and (a == no_digits or b == no_digits) {
    return as_decimal(total, bytes) else total
  }

  total
}

fn added_fields(a: Origin, b: Origin, bytes: [u8], view: View) -> Origin {
  proved require a.is_field() and b.is_field()

  // With shifts, ten times x is 8x + 2x, or twice 4x + x.
  if a.has_source_of(b) and max(a.scale, b.scale) == 4.0 * min(a.scale, b.scale) {
    return Origin { key: a.key, scale: a.scale + b.scale }
  }

  if not are_two_fields(a, b) { return b }
  (first, second) = if a.field().place() < b.field().place() { (a, b) } else { (b, a) }
  if joined(first, second, bytes) is some(whole) { return whole }
  if first.key & sought_flag != 0 { return second }
  is_of_three = (a.key | b.key) & sum_flag != 0
  followed = if view.is_for_sums and view.picks_earlier(is_of_three) { first } else { second }
  followed.with_flags(sum_flag | if is_of_three { long_sum_flag } else { 0 })
}

fn as_decimal(source: Origin, bytes: [u8]) -> Origin? {
  proved require source.is_field()

  if not suits(source.field(), :decimal, bytes) { return none }
  of_field(Field { ..source.field(), encoding: :decimal }, source.scale)
}

// Of two unrelated fields, the later one is followed, as it's the length in `offset + length`.
pub inline fn sum(a: Origin, b: Origin) -> Origin {
  if b.is_other() { return a }
  if a.is_field() {
    return if b.is_field() { sum_of_fields(a, b) } else { a }
  }

  if b.is_field() or a.is_other() { b } else { other }
}

fn sum_of_fields(a: Origin, b: Origin) -> Origin {
  proved require a.is_field() and b.is_field()

  (first, second) = if a.at() <= b.at() { (a, b) } else { (b, a) }
  joined(first, second, []) else second
}

// Recognizes two neighbors that the reader is putting together into one number. Without the input's
// bytes, they aren't taken for decimal digits.
fn joined(first: Origin, second: Origin, bytes: [u8]) -> Origin? {
  proved require first.is_field() and second.is_field()

  if first.field().span().end != second.at() { return none }
  width = try Width.of(first.field().width + second.field().width)
  for encoding in Encoding.all {
    (low, high) = if encoding.is_high_first { (second, first) } else { (first, second) }
    if width <= encoding.max_width
        and suits(low.field(), encoding, bytes)
        and suits(high.field(), encoding, bytes)
        and high.unshifted_scale()
          == low.unshifted_scale() * F64(encoding.radix).powi(low.field().width) {
      return of_field(
        Field { at: first.at(), width, encoding, shift: low.field().shift },
        low.scale,
      )
    }
  }

  none
}

fn suits(part: Field, encoding: Encoding, bytes: [u8]) -> Bool {
  (part.width == 1 or part.encoding == encoding)
    and (encoding is not :decimal or bytes.get(part.at) is some('0'..='9'))
}
