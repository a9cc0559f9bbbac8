import ./helpers { setup_of }
import ./plain_checksums
import ./random_readers { random_bytes, random_setup }

const then_lines = "seek 0 | line: read8 r1 | rest: read8 r1 | jne r1, ';', rest | jmp line"

fn extents_in(sum: Str, bytes: [u8], start: Size, end: Size) -> List<(Size, Size)> {
  setup = setup_of("top: {sum} | jshort 2, summed | jmp top | summed: {then_lines}")
  find(setup, bytes).extents(Span { start, end }).map(span => (span.start, span.end))
}

test "records are found after a sum has read all of their bytes" {
  expect extents_in("read8 r1", "abc;de;fghi;jk;", 2, 13) == [(4, 12), (5, 13)]
}

test "the reads of a sum that takes several bytes in each pass come last" {
  lines = "abcdefghijk;".repeat(4)
  expect extents_in("read8 r1 | read8 r2", lines, 5, 40) == [(12, 36), (13, 37), (6, 40), (5, 39)]
}

test "a large file keeps borders from all over it" {
  lines = "ab;".repeat(4 * max_per_site)
  setup = Setup { ..setup_of(then_lines), max_steps: 1_000_000 }
  starts = find(setup, lines).sites[0]
  expect starts.size <= max_per_site and starts[starts.size - 1] > lines.size - 20
}

test "the borders are those that the plain machine finds" (seed: u32) {
  (setup, bytes) = (random_setup(seed, 3000), random_bytes(seed, 300))
  expect find(setup, bytes).sites == plain_checksums.borders(setup, bytes)
}
