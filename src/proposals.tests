import random
import ./crash { Setup }
import ./helpers { Piece, generated_reader, setup_of, small_bytes }
import ./plain_reducer
import ./plain_tracer
import ./random_readers { random_bytes, random_setup }

fn proposed(reader: Str, bytes: [u8], start: Size, end: Size) -> List<(Size, Size)> {
  notes = tracer.trace_with_snapshots(setup_of(reader), bytes).0
  for_window(notes, Span { start, end }).map(cut => (cut.start, cut.end))
}

test "whole records come before the window" {
  lines = "line: read8 r1 | rest: read8 r1 | jne r1, ';', rest | jmp line"
  expect proposed(lines, "abc;de;fghi;jk;", 2, 13) == [(4, 12), (2, 13)]
  expect proposed(lines, "abc;de;fghi;jk;", 3, 7) == [(4, 7), (3, 6), (3, 7)]
}

test "unread bytes are cut from wherever they start" {
  reader = "read8 r1 | skip 10 | read8 r1"
  expect proposed(reader, "a----------b--", 6, 14) == [(1, 11), (6, 14)]
  expect proposed(reader, "a----------b--", 2, 10) == [(2, 10)]
  expect proposed(reader, "a----------b--", 11, 14) == [(12, 14), (11, 14)]
  expect proposed("halt", "-", 0, 1) == [(0, 1)]
}

test "a counted array is cut by whole items" {
  reader = "memory 16 | read8 r1 | mul r1, r1, 3 | copy 0, r1"
  expect proposed(reader, concat([[5], "aaabbbcccdddeee"]), 2, 12) == [(4, 10), (2, 12)]
}

test "no cut is empty or goes past the window" (
  pieces: List<Piece>,
  numbers: List<u8>,
  a: u8,
  b: u8,
) {
  bytes = small_bytes(concat([numbers, [1]]))
  start = Int(a) % bytes.size
  end = start + 1 + Int(b) % (bytes.size - start)
  for cut in proposed(generated_reader(pieces), bytes, start, end) { expect cut.0 < cut.1 <= end }
}

fn check_against_plain(setup: Setup, bytes: [u8], seed: u32) {
  notes = tracer.trace_with_snapshots(setup, bytes).0
  plain = plain_tracer.trace(setup, bytes)
  var rng = random.new(seed)
  for _ in 0..30 {
    start = rng.below(bytes.size)
    window = Span { start, end: min(start + 1 + rng.below(1 << rng.below(16)), bytes.size) }
    expect for_window(notes, window) == plain_reducer.proposals(plain, window)
  }
}

test "the proposals are the plain search's" (seed: u32) {
  check_against_plain(random_setup(seed, 2000), concat([random_bytes(seed, 300), [1]]), seed)
}

test "so are those in a file of many blocks, with hundreds of sites and long gaps" {
  reader = "f: read8 r1 | mul r2, r1, r1 | skip r2 | jlt r1, 2, f | call f"
  var rng = random.new(each(1, 2))
  bytes = List.filled_by(20_000, _ => u8(rng.below(if rng.below(60) == 0 { 70 } else { 5 })))
  for seed in 0..3 { check_against_plain(setup_of(reader), bytes, u32(seed)) }
}
