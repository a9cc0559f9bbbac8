import ./plain_origin

fn byte_at(at: u32, scale: F64 = 1.0) -> Origin { of_field(Field { at }, scale) }

fn wide(width: field.Width, encoding: Encoding) -> Origin {
  of_field(Field { at: 3, width, encoding })
}

// The first operand is 6, and the second is 2.
fn result_of(op: Op, a: Origin, b: Origin, view: View = :last_field) -> Origin {
  of_result(op, Value { number: 6, origin: a }, Value { number: 2, origin: b }, "12-4567", view)
}

test "the parts of a key fill its 64 bits, and don't overlap" {
  var next = 0
  for part in Part.all {
    expect part.first_bit == next
    next += part.bit_count
  }

  expect next == 64
}

test "bytes that are put together make one field" {
  expect sum(byte_at(3), byte_at(4, 256.0)) == wide(2, :little_endian)
  expect sum(byte_at(4), byte_at(3, 256.0)) == wide(2, :big_endian)
  expect sum(wide(2, :big_endian).times(256.0), byte_at(5)) == wide(3, :big_endian)
  expect sum(sum(byte_at(3), byte_at(4, 128.0)), byte_at(5, 16384.0)) == wide(3, :varint)
}

test "bytes that don't fit together leave the later one" {
  expect sum(byte_at(4), byte_at(3)) == byte_at(4)
  expect sum(byte_at(3), byte_at(5, 256.0)) == byte_at(5, 256.0)
  expect sum(wide(2, :big_endian), byte_at(5, 65536.0)) == byte_at(5, 65536.0)
  expect sum(wide(4, :big_endian).times(256.0), byte_at(7)) == byte_at(7)
}

test "arithmetic scales a field" {
  expect result_of(:multiply, other, byte_at(0)) == byte_at(0, 6.0)
  expect result_of(:multiply, byte_at(1), byte_at(0)) == byte_at(1, 2.0).as_product()
  expect result_of(:multiply, byte_at(1), byte_at(0), :first_of_two_factors)
    == byte_at(0, 6.0).as_product()
  expect result_of(:shift_left, byte_at(0), other) == byte_at(0, 4.0)
  expect result_of(:shift_right, byte_at(0), other) == of_field(Field { at: 0, shift: 2 })
  expect result_of(:divide, byte_at(0), other) == byte_at(0, 0.5)
  expect result_of(:bit_xor, byte_at(0), other) == other
}

test "up to ten digits make one field, and other bytes don't" {
  text = "12345678901"
  var number = no_digits
  for at in 0..10 {
    number = added(number, byte_at(u32(at)), text)
    expect number == of_field(Field { at: 0, width: Width(at + 1), encoding: :decimal })
    number = number.times(10.0)
  }

  expect added(number, byte_at(10), text) == byte_at(10).with_flag(:is_sum)
  expect added(no_digits, byte_at(0), each("/", ":")) == byte_at(0)
  expect added(byte_at(0, 10.0), byte_at(1), each("1:", "/1")) == byte_at(1).with_flag(:is_sum)
}

test "a field outweighs a position, unless it's taken away" {
  expect result_of(:add, of_position(9), byte_at(0)) == byte_at(0)
  expect result_of(:add, other, of_position(9)) == of_position(9)
  expect result_of(:subtract, of_position(9), of_position(4)) == of_position(9)
  expect result_of(:subtract, byte_at(0), byte_at(1)) == byte_at(0).with_start(u64(start_bias + 1))
  expect result_of(:subtract, of_position(9), byte_at(0)) == other
}

// These are few, so that two of them often fit together.
fn samples() -> List<plain_origin.Origin> {
  var all: List<plain_origin.Origin> = [:other, :no_digits, :position(0), :position(4)]
  for (at, width) in [(0, 1), (1, 1), (1, 2), (3, 1), (3, 4)] {
    for encoding in Encoding.all {
      source = Field { at: u32(at), width: Width(width), encoding }
      for scale in [1.0, 4.0, 10.0, 100.0, 128.0, 256.0] {
        all.push(:field(plain_origin.Scaled { field: source, scale }))
      }

      all.push(:field(plain_origin.Scaled { field: source, is_product: true }))
      all.push(:field(plain_origin.Scaled { field: source, term_count: 2 }))
    }
  }

  all
}

fn packed(plain: plain_origin.Origin) -> Origin {
  match plain {
    :other => other
    :no_digits => no_digits
    :position(at) => of_position(at)
    :field(one) => of_field(one.field, one.scale)
      .with_history(Part.is_product.holding(u64(one.is_product)))
      .with_history(Part.is_rounded.holding(u64(one.is_rounded)))
      .with_history(Part.is_sum.holding(u64(one.term_count >= 2)))
      .with_history(Part.is_long_sum.holding(u64(one.term_count >= 3)))
      .with_start(match one.less {
        none => 0
        some(:position) => start_is_position
        some(:field_at(place)) => u64(start_bias + place - one.field.place())
      })
  }
}

test "arithmetic gives the same origins as it does on the plain variant" {
  op = each(Op.all[..11])
  view = each(View.all)
  all = samples()
  for a in all {
    for b in all {
      plain = plain_origin.of_result(
        op,
        plain_origin.Value { number: 6, origin: a },
        plain_origin.Value { number: 2, origin: b },
        "12-4567",
        view,
      )
      expect result_of(op, packed(a), packed(b), view) == packed(plain)
    }
  }
}
