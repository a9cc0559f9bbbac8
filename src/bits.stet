// A set of places in a file, with a bit for each.

pub type Bits { words: List<u64>, pub readonly size: Size } where words.size == size / 64 + 1

pub fn Bits.new(size: Size) -> Bits { Bits { words: List.filled(size / 64 + 1, u64(0)), size } }

const all_ones = u64.max_value()

pub inline fn Bits.has(self, at: Size) -> Bool {
  proved require at < @size

  (@words[at / 64] >> (at % 64)) & 1 != 0
}

pub inline fn Bits.add(edit self, start: Size, end: Size) {
  proved require start <= end <= @size

  (first, last) = (start / 64, end / 64)
  (from_start, before_end) = (all_ones <<% (start % 64), ~(all_ones <<% (end % 64)))
  if first == last {
    @words[first] |= from_start & before_end
  } else {
    @words[first] |= from_start
    for index in first + 1..last { @words[index] = all_ones }
    @words[last] |= before_end
  }
}

// Returns the first place from `start` on that's in the set, or that isn't, or else `end`.
pub fn Bits.next(self, is_in: Bool, start: Size, end: Size) -> Size {
  require start <= end <= @size
  claim start <= result <= end and (result == end or @has(result) == is_in)

  flip = if is_in { 0 } else { all_ones }
  var index = start / 64, word = (@words[index] ^ flip) & (all_ones <<% (start % 64))
  while word == 0 and index < end / 64 {
    index += 1
    word = @words[index] ^ flip
  }

  min(index * 64 + word.trailing_zeros(), end)
}

// Returns where the gap that leads up to `end` begins, or `earliest` if that's later.
pub fn Bits.gap_start(self, earliest: Size, end: Size) -> Size {
  require earliest <= end <= @size
  claim earliest <= result <= end

  var index = end / 64, word = @words[index] & ~(all_ones <<% (end % 64))
  while word == 0 and index > earliest / 64 {
    index -= 1
    word = @words[index]
  }

  max(index * 64 + 64 - word.leading_zeros(), earliest)
}

test "it agrees with a list of Bools" (spans: List<(u8, u8)>, a: u8, b: u8) {
  var bits = Bits(256), model = List.filled(256, false)
  for (start, size) in spans.first_items(3) {
    end = min(Int(start) + size % 140, 256)
    bits.add(start, end)
    model[start..end].fill(true)
  }

  expect List.filled_by(256, at => bits.has(at)) == model
  (start, end) = (Int(min(a, b)), Int(max(a, b)) + 1)
  for is_in in [true, false] {
    expect bits.next(is_in, start, end) == start + (model[start..end].find(is_in) else end - start)
  }

  expect bits.gap_start(start, end) == start + (model[start..end].find_last(true) else -1) + 1
}
