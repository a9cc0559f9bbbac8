// Where a value came from, and how that passes through arithmetic.
//
// These are educated guesses. A wrong one can only make the search propose a cut that's refused.
import ./field { Encoding, Field, Width }
import ./program { Op }
import ./shadows { Count, Lane, Tag }

// An origin is one of three things:
// - a field, and the value goes up by `scale` when the field goes up by one
// - a position in the input, which came from `tell` or `size`, and the value goes up with it
// - something other
//
// A variant would be plainer, but two whole words stay in registers, and that halves a trace's
// time.
pub type Origin { key: u64, pub readonly scale: F64 = 1.0 }
  claim if @is_field() {
    @get(:width) <= field.max_width and @get(:encoding) < Encoding.all.size
  }

// The whole layout of a key. A position has only `is_position` and `at`, and something other has
// none of these.
table Part    | first_bit: u8 | bit_count: u8 {
  width       | 0             | 4  // The field's, so it's never 0 for a field.
  is_position | 4             | 1
  is_product  | 5             | 1  // The field has been multiplied by another.
  is_rounded  | 6             | 1  // It was added to and then shifted, so its low bits may count too.
  is_sum      | 7             | 1  // Another field has been added to it.
  encoding    | 8             | 3  // The field's, as an index in `Encoding.all`.
  is_long_sum | 11            | 1  // More than one other field has been added to it.
  shift       | 12            | 5  // The field's.
  is_sought   | 17            | 1  // The reader has gone there, and may keep it as its own position.
  start       | 18            | 14  // What has been taken from the field, if it's an end.
  at          | 32            | 32  // Where the field or the position is.
}

// A `start` is 0 for nothing, or says that it's a position. Any other is a field, whose place is
// `start - start_bias` bytes after the end's.
const start_is_position = 1
const max_start = Int(Part.start.max_value())
const start_bias = (max_start + 1) / 2

inline fn Part.max_value(self) -> u64 { (u64(1) << @bit_count) - 1 }

// Returns a key that has just this part.
inline fn Part.holding(self, value: u64) -> u64 { (value & @max_value()) << @first_bit }

inline fn Part.mask(self) -> u64 { @holding(@max_value()) }

// The parts that say what has been done with a field, and not which field it is.
const history_mask = Part.is_product.mask()
  | Part.is_rounded.mask()
  | Part.is_sum.mask()
  | Part.is_long_sum.mask()
  | Part.is_sought.mask()
  | Part.start.mask()

inline fn Origin.get(self, part: Part) -> u64 { (@key >> part.first_bit) & part.max_value() }

inline fn Origin.has(self, part: Part) -> Bool { @key & part.mask() != 0 }

// Adds the history that's in another key.
inline fn Origin.with_history(self, key: u64) -> Origin {
  Origin { key: @key | (key & history_mask), scale: @scale }
}

inline fn Origin.with_flag(self, flag: Part) -> Origin { @with_history(flag.mask()) }

pub const other = Origin { key: 0 }

// This is something other too: 0 times ten, to which a reader adds a number's first digit.
pub const no_digits = Origin { key: 0, scale: 10.0 }

pub inline fn of_position(at: u32) -> Origin {
  Origin { key: Part.at.holding(at) | Part.is_position.mask() }
}

pub inline fn of_field(source: Field, scale: F64 = 1.0) -> Origin {
  key = Part.at.holding(source.at)
    | Part.width.holding(source.width)
    | Part.encoding.holding(u64(Int(source.encoding)))
    | Part.shift.holding(source.shift)
  Origin { key, scale }
}

pub inline fn Origin.is_other(self) -> Bool { @key == 0 }

pub inline fn Origin.is_position(self) -> Bool { @has(:is_position) }

pub inline fn Origin.is_product(self) -> Bool { @has(:is_product) }

pub inline fn Origin.is_rounded(self) -> Bool { @has(:is_rounded) }

pub inline fn Origin.as_sought(self) -> Origin { @with_flag(:is_sought) }

// Returns how many fields have been added up, counting no further than three.
pub inline fn Origin.term_count(self) -> Size {
  if @has(:is_long_sum) { 3 } else if @has(:is_sum) { 2 } else { 1 }
}

pub inline fn Origin.is_difference(self) -> Bool { @has(:start) }

// Returns the place of the field that has been taken from this one.
pub fn Origin.start_place(self) -> u32? {
  proved require @is_field()

  if @get(:start) <= start_is_position { return none }
  u32.of(@field().place() + Int(@get(:start)) - start_bias)
}

inline fn Origin.with_start(self, code: u64) -> Origin {
  Origin { key: @key & ~Part.start.mask(), scale: @scale }.with_history(Part.start.holding(code))
}

fn Origin.as_product(self) -> Origin { @with_flag(:is_product) }

pub inline fn Origin.has_source_of(self, another: Origin) -> Bool {
  @key | history_mask == another.key | history_mask
}

pub inline fn Origin.at(self) -> u32 { u32(@get(:at)) }

pub inline fn Origin.field(self) -> Field {
  proved require @is_field()

  Field {
    at: @at(),
    width: Width(@get(:width)),
    encoding: Encoding.all[Int(@get(:encoding))],
    shift: field.Shift(@get(:shift)),
  }
}

// How much the value goes up by when the stored number goes up by one.
inline fn Origin.unshifted_scale(self) -> F64 {
  proved require @is_field()

  if @field().shift == 0 { @scale } else { @scale / F64(1 << Int(@field().shift)) }
}

pub data Value { number: u32, origin: Origin }

// Any field of a product or a sum may be the one to lower, but an origin has only one. So a reader
// that multiplies or adds fields is traced in several views. Each column says which side is
// followed where that many fields come together. The names fit a reader that takes them in the
// file's order.
pub table View            | two_factors: Side | three_factors: Side | two_terms: Side | three_terms: Side {
  last_field              | :later            | :later              | :later          | :later
  first_of_two_factors    | :earlier          | :later              | :later          | :later
  second_of_three_factors | :later            | :earlier            | :later          | :later
  first_of_three_factors  | :earlier          | :earlier            | :later          | :later
  first_of_two_terms      | :later            | :later              | :earlier        | :later
  second_of_three_terms   | :later            | :later              | :later          | :earlier
  first_of_three_terms    | :later            | :later              | :earlier        | :earlier
}

// One of two operands, by where its field is in the file.
pub type Side = earlier | later

// Takes the most fields that any product has had, and any sum. A view isn't needed if it follows
// the earlier side of something that the reader never works out.
pub fn View.is_needed(self, most_factors: Size, most_terms: Size) -> Bool {
  (@two_factors is :later or most_factors >= 2)
    and (@three_factors is :later or most_factors >= 3)
    and (@two_terms is :later or most_terms >= 2)
    and (@three_terms is :later or most_terms >= 3)
}

// Returns how many fields this product has, counting no further than three.
pub inline fn factor_count(a: Origin, b: Origin) -> Size {
  if not are_two_fields(a, b) { 1 } else if a.is_product() or b.is_product() { 3 } else { 2 }
}

inline fn are_two_fields(a: Origin, b: Origin) -> Bool {
  a.is_field() and b.is_field() and a.field().place() != b.field().place()
}

// Returns the origin of an arithmetic instruction's result.
pub inline fn of_result(op: Op, a: Value, b: Value, bytes: [u8], view: View) -> Origin {
  match op {
    :move => a.origin
    :add => added(a.origin, b.origin, bytes, view)

    // A mask is taken to round a number or to drop its flags.
    :bit_and if b.origin.is_other() => a.origin.masked(b.number)
    :bit_and if a.origin.is_other() => b.origin.masked(a.number)
    :bit_or | :bit_and => sum(a.origin, b.origin)
    :subtract => difference(a.origin, b.origin)
    :multiply => product(a, b, view)
    :divide if b.number > 0 => a.origin.times(1.0 / F64(b.number))
    :shift_left if b.number < 32 => a.origin.times(F64(1 << Int(b.number)))
    :shift_right if b.number < 32 => if a.origin.is_field() { shifted(a, b, bytes) } else { other }
    else => other
  }
}

inline fn difference(end: Origin, start: Origin) -> Origin {
  if not end.is_field() {
    return if start.is_field() { other } else { end }
  }

  if start.is_position() { return end.with_start(start_is_position) }
  if not are_two_fields(end, start) { return end }
  code = Int(start.field().place()) - end.field().place() + start_bias
  if start_is_position < code <= max_start { end.with_start(u64(code)) } else { end }
}

fn shifted(a: Value, count: Value, bytes: [u8]) -> Origin {
  proved require a.origin.is_field() and count.number < 32

  scaled = a.origin.times(1.0 / F64(1 << Int(count.number)))
  source = a.origin.field()
  if count.origin.is_field() or source.span().end > bytes.size { return scaled }
  high = a.origin.without_low_bits(count.number) else return scaled
  is_raised = F64(a.number) > F64(source.value_in(bytes)) * a.origin.scale
  if is_raised { high.with_flag(:is_rounded) } else { high }
}

// Returns the origin after a shift to the right, if that takes some of the field's bits, but not
// all.
fn Origin.without_low_bits(self, count: u32) -> Origin? {
  proved require @is_field() and count < 32

  factor = u32(try @scale.to_int(1, u32.max_value()))
  lost = Int(count) - factor.trailing_zeros()
  if lost <= 0 or F64(factor) != @scale or @is_product() { return none }
  high = Field { ..@field(), shift: try field.Shift.of(@field().shift + lost) }
  if not high.can_hold(1) { return none }
  of_field(high, F64(factor >> factor.trailing_zeros())).with_history(@key)
}

pub inline fn Origin.times(self, factor: F64) -> Origin {
  if @is_field() and factor > 0.0 { Origin { key: @key, scale: @scale * factor } } else { other }
}

inline fn Origin.masked(self, mask: u32) -> Origin {
  if mask is 0xff | 0xffff | 0xff_ffff { @of_bytes(0, 4 - mask.leading_zeros() / 8) } else { self }
}

pub Origin is Tag {
  inline fn is_nothing(self) -> Bool { @is_other() }

  inline fn is_field(self) -> Bool { @has(:width) }

  inline fn width(self) -> Size { Size(@get(:width)) }

  // Unless the value's bytes are the field's own, its low ones stand for all of it.
  inline fn of_bytes(self, first: Lane, count: Count) -> Origin {
    if not @is_field() {
      return if first == 0 { self } else { other }
    }

    if @scale != 1.0 or @field().shift > 0 or not @field().encoding.is_binary() {
      return if first == 0 { self } else { @without_low_bits(8 * first) else other }
    }

    if first == 0 and count >= @field().width { return self }
    part = @field().part(first, count) else return other
    of_field(part).with_history(@key)
  }

  fn joined_below(self, high: Origin, lane: Lane) -> Origin? {
    raised = high.times(F64(1 << (8 * Int(lane))))
    if not @is_field() or not raised.is_field() { return none }
    if @at() <= raised.at() { joined(self, raised, []) } else { joined(raised, self, []) }
  }

  fn mixed_below(self, high: Origin, lane: Lane) -> Origin {
    sum(self, high.times(F64(1 << (8 * Int(lane)))))
  }
}

inline fn product(a: Value, b: Value, view: View) -> Origin {
  if are_two_fields(a.origin, b.origin) { return product_of_fields(a, b, view) }
  if a.origin.is_field() { return a.origin.times(F64(b.number)) }
  if b.origin.is_field() { return b.origin.times(F64(a.number)) }
  if (a.number, b.number) is (0, 10) | (10, 0) { no_digits } else { other }
}

fn product_of_fields(a: Value, b: Value, view: View) -> Origin {
  proved require a.origin.is_field() and b.origin.is_field()

  is_of_three = a.origin.is_product() or b.origin.is_product()
  follows_earlier = (if is_of_three { view.three_factors } else { view.two_factors }) is :earlier
  (followed, factor) = if (a.origin.field().place() < b.origin.field().place()) == follows_earlier {
    (a, b)
  } else {
    (b, a)
  }

  followed.origin.as_product().times(F64(factor.number))
}

// This is the sum, unless the reader is adding up decimal digits.
inline fn added(a: Origin, b: Origin, bytes: [u8], view: View = :last_field) -> Origin {
  if a.is_field() and b.is_field() { return added_fields(a, b, bytes, view) }
  total = sum(a, b)
  if total.is_field() and (a == no_digits or b == no_digits) {
    return as_decimal(total, bytes) else total
  }

  total
}

fn added_fields(a: Origin, b: Origin, bytes: [u8], view: View) -> Origin {
  proved require a.is_field() and b.is_field()

  // With shifts, ten times x is 8x + 2x, or twice 4x + x.
  if a.has_source_of(b) and max(a.scale, b.scale) == 4.0 * min(a.scale, b.scale) {
    return Origin { key: a.key, scale: a.scale + b.scale }
  }

  if not are_two_fields(a, b) { return b }
  (first, second) = if a.field().place() < b.field().place() { (a, b) } else { (b, a) }
  if joined(first, second, bytes) is some(whole) { return whole }
  if first.has(:is_sought) { return second }
  is_of_three = a.has(:is_sum) or b.has(:is_sum)
  side = if is_of_three { view.three_terms } else { view.two_terms }
  followed = if side is :earlier { first } else { second }
  total = followed.with_flag(:is_sum)
  if is_of_three { total.with_flag(:is_long_sum) } else { total }
}

fn as_decimal(source: Origin, bytes: [u8]) -> Origin? {
  proved require source.is_field()

  if not may_be_decimal(source.field(), bytes) { return none }
  of_field(Field { ..source.field(), encoding: :decimal }, source.scale)
}

// Of two unrelated fields, the later one is followed, as it's the length in `offset + length`.
pub inline fn sum(a: Origin, b: Origin) -> Origin {
  if b.is_other() { return a }
  if a.is_field() {
    return if b.is_field() { sum_of_fields(a, b) } else { a }
  }

  if b.is_field() or a.is_other() { b } else { other }
}

fn sum_of_fields(a: Origin, b: Origin) -> Origin {
  proved require a.is_field() and b.is_field()

  (first, second) = if a.at() <= b.at() { (a, b) } else { (b, a) }
  joined(first, second, []) else second
}

// Returns the one field that two make, if they do. Without the input's bytes, they aren't taken for
// decimal digits.
fn joined(first: Origin, second: Origin, bytes: [u8]) -> Origin? {
  proved require first.is_field() and second.is_field()

  (a, b) = (first.field(), second.field())
  encoding = try field.joint_encoding(a.digits(), b.digits(), (tried, weight) => {
    (low, high) = tried.low_and_high(first.unshifted_scale(), second.unshifted_scale())
    high == low * weight
      and (tried is not :decimal or (may_be_decimal(a, bytes) and may_be_decimal(b, bytes)))
  })

  (low, _) = encoding.low_and_high(first, second)
  whole = Field { at: a.at, width: Width(a.width + b.width), encoding, shift: low.field().shift }
  of_field(whole, low.scale)
}

fn may_be_decimal(part: Field, bytes: [u8]) -> Bool {
  part.digits().suit(:decimal) and bytes.get(part.at) is some('0'..='9')
}
