// A file as the machine sees it.

// The machine's positions have 32 bits.
pub const max_size = 0xffff_ffff

// The bytes from start up to, but not including, end.
pub data Span { start: Size, end: Size } where start <= end

pub fn Span.size(self) -> Size { @end - @start }

pub fn Span.overlaps(self, other: Span) -> Bool { max(@start, other.start) < min(@end, other.end) }

// The file is its head followed by its tail, so a cut can be tried without copying anything.
pub type Input { head: [u8], tail: [u8] } where head.size + tail.size <= max_size

pub fn Input.whole(bytes: [u8]) -> Input {
  require bytes.size <= max_size

  Input { head: bytes, tail: bytes[..0] }
}

pub fn Input.without(bytes: [u8], cut: Span) -> Input {
  require cut.end <= bytes.size <= max_size

  Input { head: bytes[..cut.start], tail: bytes[cut.end..] }
}

pub fn Input.size(self) -> Size { @head.size + @tail.size }

pub fn Input.byte(self, at: Size) -> u8 {
  require at < @size()

  if at < @head.size { @head[at] } else { @tail[at - @head.size] }
}

// Fills `to` with the bytes that begin at `at`.
pub fn Input.copy_to(self, at: Size, edit to: [u8]) {
  require at + to.size <= @size()

  if at + to.size <= @head.size {
    to.copy_from(@head[at..at + to.size])
  } else if at >= @head.size {
    to.copy_from(@tail[at - @head.size..at - @head.size + to.size])
  } else {
    from_head = @head.size - at
    from_tail = to.size - from_head
    to[..from_head].copy_from(@head[at..])
    to[from_head..].copy_from(@tail[..from_tail])
  }
}

test "an input with a cut reads like a copy with that cut" {
  bytes = "abcde".bytes
  start = each(0..=5)
  end = each(start..=5)
  input = Input.without(bytes, Span { start, end })
  expected = concat([bytes[..start], bytes[end..]])
  expect List.filled_by(input.size(), at => input.byte(at)) == expected
  for from in 0..=expected.size {
    for to in from..=expected.size {
      var piece = List.filled(to - from, u8(0))
      input.copy_to(from, edit piece)
      expect piece == expected[from..to]
    }
  }
}
