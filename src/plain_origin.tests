// Origins as a plain variant, for the plain tracer. origin.tests compares the real ones with these.
import ./field { Encoding, Field }
import ./origin { View }
import ./program { Op }

// A value that goes up by `scale` when the field goes up by one.
pub data Scaled {
  field: Field,
  scale: F64 = 1.0,
  is_product: Bool = false,
  is_rounded: Bool = false,
  is_sought: Bool = false,
  term_count: Int = 1,
  less: Start? = none,
}

pub type Start = position | field_at(u32)

pub type Origin =
  | other
  | no_digits  // It's 0 times ten, and is otherwise like `other`.
  | field(Scaled)
  | position(u32)  // It goes up with this position in the input, which came from `tell` or `size`.

pub data Value { number: u32, origin: Origin }

// Returns the origin of an arithmetic instruction's result.
pub fn of_result(op: Op, a: Value, b: Value, bytes: [u8], view: View) -> Origin {
  match op {
    :move => a.origin
    :add => with_digits(a.origin, b.origin, bytes)
      else term(a.origin, b.origin, view)
      else sum(a.origin, b.origin)

    // A mask is taken to round a number or to drop its flags.
    :bit_and
        if a.origin is :field(_)
          and b.origin.is_nothing()
          and [255, 65_535, 16_777_215].find(Int(b.number)) is some(last) => {
      a.origin.of_bytes(0, last + 1)
    }
    :bit_and if b.origin is :field(_) and a.origin.is_nothing() => of_result(op, b, a, bytes, view)
    :bit_or | :bit_and => sum(a.origin, b.origin)
    :subtract if a.origin is :field(x) and b.origin is :position(_) =>
      :field(Scaled { ..x, less: :position })
    :subtract
        if a.origin is :field(x)
          and b.origin is :field(y)
          and Int(y.field.place()) - x.field.place() is -8190..=-1 | 1..=8191 => {
      :field(Scaled { ..x, less: :field_at(y.field.place()) })
    }
    :subtract => if b.origin is :field(_) and a.origin is not :field(_) { :other } else { a.origin }
    :multiply
      if a.origin is not :field(_)
        and b.origin is not :field(_)
        and min(a.number, b.number) == 0
        and max(a.number, b.number) == 10 => :no_digits
    :multiply
        if a.origin is :field(x)
          and b.origin is :field(y)
          and x.field.place() != y.field.place() => {
      side = if x.is_product or y.is_product { view.three_factors } else { view.two_factors }
      factors = [(x, b.number), (y, a.number)].sorted_by(((one, _)) => one.field.place())
      (followed, factor) = factors[if side is :earlier { 0 } else { 1 }]
      Origin.field(Scaled { ..followed, is_product: true }).times(F64(factor))
    }
    :multiply => if is_later(b.origin, a.origin) {
      b.origin.times(F64(a.number))
    } else {
      a.origin.times(F64(b.number))
    }
    :divide if b.number > 0 => a.origin.times(1.0 / F64(b.number))
    :shift_left if b.number < 32 => a.origin.times(F64(1 << Int(b.number)))
    :shift_right
        if b.number < 32
          and b.origin is not :field(_)
          and a.origin is :field(x)
          and x.shifted(b.number) is some(high) => {
      is_raised = F64(a.number) > F64(x.field.value_in(bytes)) * x.scale
      :field(Scaled { ..high, is_rounded: high.is_rounded or is_raised })
    }
    :shift_right if b.number < 32 => a.origin.times(1.0 / F64(1 << Int(b.number)))
    else => :other
  }
}

pub fn Origin.times(self, factor: F64) -> Origin {
  if self is :field(one) and factor > 0.0 {
    return :field(Scaled { ..one, scale: one.scale * factor })
  }

  :other
}

// Each bit of a shift halves the scale if that's even, and otherwise takes a bit of the field.
fn Scaled.shifted(self, count: Int) -> Scaled? {
  if @is_product or @scale != @scale.floor() or @scale >= F64(1 << 32) { return none }
  var scale = @scale, shift = Int(@field.shift)
  for _ in 0..count {
    if (scale / 2.0).floor() == scale / 2.0 { scale /= 2.0 } else { shift += 1 }
  }

  if shift == @field.shift or shift > 31 or 1 << shift >= @field.encoding.radix.pow(@field.width) {
    return none
  }

  Scaled { ..self, field: Field { ..@field, shift: u8(shift) }, scale }
}

fn Scaled.unshifted_scale(self) -> F64 { @scale / F64(2.pow(@field.shift)) }

pub fn Origin.is_nothing(self) -> Bool { self is :other | :no_digits }

// Returns the origin of some of a value's bytes, counting from the lowest.
pub fn Origin.of_bytes(self, first: Int, count: Int) -> Origin {
  if self is :field(one)
      and one.scale == 1.0
      and one.field.shift == 0
      and one.field.encoding.radix == 256 {
    var places = List.filled_by(one.field.width, index => u32(one.field.at + index))
    if one.field.encoding.is_high_first { places.reverse() }
    if first >= places.size { return :other }
    kept = places[first..].first_items(count).sorted()
    if kept.size == places.size { return self }
    encoding = if kept.size == 1 { Encoding.little_endian } else { one.field.encoding }
    return :field(Scaled { ..one, field: Field { at: kept[0], width: u8(kept.size), encoding } })
  }

  if self is :field(one) and one.shifted(8 * first) is some(high) { return :field(high) }
  if first == 0 { self } else { :other }
}

pub fn fit_together(a: Origin, b: Origin) -> Bool {
  a is :field(x) and b is :field(y) and (joined(x, y) else joined(y, x)) is not none
}

// Of two unrelated fields, the later one is followed, as it's the length in `offset + length`.
pub fn sum(a: Origin, b: Origin) -> Origin {
  match (a, b) {
    (:field(x), :field(y)) => {
      (first, second) = if x.field.at <= y.field.at { (x, y) } else { (y, x) }
      :field(joined(first, second) else second)
    }
    (:field(_), _) | (_, :other | :no_digits) => a
    (_, :field(_)) | (:other | :no_digits, _) => b
    (:position(_), :position(_)) => :other
  }
}

// Picks one of two unrelated fields that are added.
fn term(a: Origin, b: Origin, view: View) -> Origin? {
  (:field(x), :field(y)) = (a, b) else return none
  if fit_together(a, b) { return none }
  if x.field.place() == y.field.place() { return b }
  terms = [x, y].sorted_by(one => one.field.place())
  if terms[0].is_sought { return :field(terms[1]) }
  term_count = min(x.term_count + y.term_count, 3)
  side = if term_count == 3 { view.three_terms } else { view.two_terms }
  :field(Scaled { ..terms[if side is :earlier { 0 } else { 1 }], term_count })
}

// Recognizes a sum that's a step in adding up one to ten decimal digits.
fn with_digits(a: Origin, b: Origin, bytes: [u8]) -> Origin? {
  match (a, b) {
    (:no_digits, :field(x)) | (:field(x), :no_digits) if is_digits(x.field, bytes) => {
      :field(Scaled { field: Field { ..x.field, encoding: :decimal }, scale: x.scale })
    }
    (:field(x), :field(y)) if x.field == y.field => {
      if x.scale != 4.0 * y.scale and y.scale != 4.0 * x.scale { return none }
      :field(Scaled { ..x, scale: x.scale + y.scale })
    }
    (:field(x), :field(y)) if is_digits(x.field, bytes) and is_digits(y.field, bytes) => {
      (high, low) = if x.field.at < y.field.at { (x, y) } else { (y, x) }
      width = high.field.width + low.field.width
      if high.field.span().end != low.field.at or width > 10 { return none }
      if high.unshifted_scale() != low.unshifted_scale() * F64(10.pow(low.field.width)) {
        return none
      }

      :field(Scaled {
        field: Field { at: high.field.at, width, encoding: :decimal, shift: low.field.shift },
        scale: low.scale,
      })
    }
    else => none
  }
}

fn is_digits(part: Field, bytes: [u8]) -> Bool {
  part.encoding is :decimal or (part.width == 1 and bytes[part.at].is_digit())
}

// Whether the first is a field, and comes after the second if that's one too.
pub fn is_later(a: Origin, b: Origin) -> Bool {
  :field(x) = a else return false
  :field(y) = b else return true
  x.field.at > y.field.at
}

// Recognizes two neighbors that the reader is putting together into one number.
fn joined(first: Scaled, second: Scaled) -> Scaled? {
  if first.field.span().end != second.field.at { return none }
  if first.field.width + second.field.width > 4 { return none }
  width = field.Width(first.field.width + second.field.width)
  for encoding in [Encoding.little_endian, :big_endian, :varint, :big_endian_varint] {
    (low, high) = if encoding.is_high_first { (second, first) } else { (first, second) }
    place_value = F64(encoding.radix.pow(low.field.width))
    if suits(low.field, encoding)
        and suits(high.field, encoding)
        and high.unshifted_scale() == low.unshifted_scale() * place_value {
      return Scaled {
        field: Field { at: first.field.at, width, encoding, shift: low.field.shift },
        scale: low.scale,
      }
    }
  }

  none
}

fn suits(part: Field, encoding: Encoding) -> Bool { part.width == 1 or part.encoding == encoding }
