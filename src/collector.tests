import random
import ./plain_tracer { without_repeats }

test "it keeps just what the plain tracer would, whenever it tidies" (seed: u32) {
  var rng = random.new(seed)
  var collector = Collector(10_000, min_between_tidies: 1 + rng.below(300)), plain = List<Length>()
  for step in 0..rng.below(600) {
    // Most fields are recent, some are far back, and many lengths overlap.
    at = if rng.below(4) == 0 { rng.below(5) } else { max(step / 2 - rng.below(6), 0) }
    start = u32(rng.below(6))
    end = start + 1 + u32(rng.below(4))
    length = Length { field: Field { at: u32(at) }, start, end, unit: u32(1 + rng.below(2)) }
    collector.add(length)
    plain.push(length)
  }

  expect collector.finish() == (without_repeats(plain), true)
}

test "past its limit, it keeps the long lengths and short ones from all over" (seed: u32) {
  var rng = random.new(seed)
  (max_count, size) = (200 + rng.below(200), 1 + rng.below(9))
  count = max_count + [0, 1, 5000][rng.below(3)]
  whole = Length { field: Field { at: 1 }, start: 2, end: u32(2 + count * size) }
  var all = List.filled_by(count - 1, index => {
    Length {
      field: Field { at: 0 },
      start: u32(2 + index * size),
      end: u32(2 + index * size + size),
    }
  })

  all.push(whole)
  if rng.below(2) == 0 { rng.shuffle(edit all) }
  var collector = Collector(max_count, min_between_tidies: 16)
  for length in all {
    collector.add(length)
    expect collector.ranked.size + collector.strays.size <= max_count + max_count / 8
  }

  (kept, is_complete) = collector.finish()
  expect is_complete == (count == max_count) and is_complete == (kept.size == count)
  expect max_count / 3 <= kept.size <= max_count and kept.has(whole)
  expect Set.of(all).has_all(Set.of(kept))
  for eighth in 0..8 {
    expect kept.any(one => one != whole and (one.start - 2) * 8 / (count * size) == eighth)
  }
}
