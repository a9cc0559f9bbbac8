fn check_reads_like(input: Input, expected: [u8]) {
  expect List.filled_by(input.size(), at => input.byte(at)) == expected
  for from in 0..=expected.size {
    for to in from..=expected.size {
      var piece = List.filled(to - from, u8(0))
      input.copy_to(from, edit piece)
      expect piece == expected[from..to]
    }

    Stretch { start, bytes } = input.stretch_at(from)
    expect start <= from <= bytes.size and bytes[start..] == expected[start..bytes.size]
  }
}

test "an input with a change reads like a copy with that change" {
  bytes = "abcde".bytes
  start = each(0..=5)
  end = each(start..=5)
  for places in [List<Size>(), [0], [4, 1], [2, 3, 2]] {
    patches = List.filled_by(places.size, i => Patch { at: places[i], byte: u8(i) })
    var expected = copy bytes, applied = copy bytes
    for patch in patches { expected[patch.at] = patch.byte }
    expected.remove_range(start, end)

    change = Change(Span { start, end }, patches)
    check_reads_like(Input.changed(bytes, change), expected)
    change.apply(edit applied)
    expect applied == expected and expected[..change.unchanged()] == bytes[..change.unchanged()]
  }
}

test "a stretch goes as far as the next patch or cut" {
  change = Change(Span { start: 5, end: 6 }, [Patch { at: 2, byte: 0 }])
  input = Input.changed("abcdefgh", change)
  expect List.filled_by(9, at => input.stretch_at(at).bytes.size) == [2, 2, 2, 5, 5, 7, 7, 7, 7]
}

test "a gap is closed alike, whole or in pieces" (original: List<u8>, width: u8) {
  gap = Int(width) % (original.size + 1)
  var bytes = copy original
  close_gap(edit bytes, gap, piece_size: 2)
  expect bytes[..bytes.size - gap] == original[gap..]
}
