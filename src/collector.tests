import random
import ./plain_tracer { without_repeats }

test "it keeps just what the plain tracer would, whenever it tidies" (seed: u32) {
  var rng = random.new(seed)
  var collector = Collector(first_tidy_at: 1 + rng.below(300)), plain = List<Length>()
  for step in 0..rng.below(600) {
    // Most fields are recent, some are far back, and many lengths overlap.
    at = if rng.below(4) == 0 { rng.below(5) } else { max(step / 2 - rng.below(6), 0) }
    start = u32(rng.below(6))
    end = start + 1 + u32(rng.below(4))
    length = Length { field: Field { at: u32(at) }, start, end, unit: u32(1 + rng.below(2)) }
    collector.add(length)
    plain.push(length)
  }

  expect collector.finish() == without_repeats(plain)
}
