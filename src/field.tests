test "each encoding, worked by hand" {
  bytes: List<u8> = [9, 0x81, 0x02]
  expect Field { at: 1, width: 2 }.value_in(bytes) == 0x0281
  expect Field { at: 1, width: 2, encoding: :big_endian }.value_in(bytes) == 0x8102
  varint = Field { at: 1, width: 2, encoding: :varint }
  expect varint.value_in(bytes) == 257
  expect varint.change_to(1, bytes) == [Patch { at: 2, byte: 0 }]
  expect varint.change_to(256, bytes) == [Patch { at: 1, byte: 0x80 }]
  digits = Field { at: 0, width: 3, encoding: :decimal }
  expect digits.value_in("120") == 120
  expect digits.change_to(29, "120") == [Patch { at: 2, byte: '9' }, Patch { at: 0, byte: '0' }]
  expect Field { ..digits, width: 10 }.value_in("4294967301") == 5
}

test "a lowered field reads back, and no other byte changes" (
  original: [u8; 12],
  width: Width,
  encoding: Encoding,
  number: u32,
) {
  field = Field { at: 1, width, encoding }
  value = Int(number) % (field.value_in(original) + 1)
  var bytes = original
  for patch in field.change_to(value, original) {
    expect 1 <= patch.at <= width
    bytes[patch.at] = patch.byte
  }

  expect field.value_in(bytes) == value and field.value_by_digits(bytes) == value
}

test "a shifted field keeps its low bits" {
  high = Field { at: 0, width: 2, shift: 3 }
  expect high.value_in([0x0d, 1]) == 33
  expect high.change_to(2, [0x0d, 1]) == [Patch { at: 0, byte: 0x15 }, Patch { at: 1, byte: 0 }]
}

test "a field that's set reads back just if it can hold the value" (width: Width, number: u32) {
  field = Field { at: 1, width, encoding: each(Encoding.little_endian, :big_endian, :decimal) }
  var bytes = [u8('x'); 12]
  for patch in field.set_to(number, bytes) { bytes[patch.at] = patch.byte }
  expect (field.value_in(bytes) == number) == field.can_hold(number)
}
