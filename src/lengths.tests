import random
import ./collector { Collector }

fn length(at: u32, start: u32, end: u32, unit: Unit = 1) -> Length {
  Length { field: Field { at }, start, end, unit }
}

fn lengths_of(found: [Length], bytes: [u8] = []) -> Lengths {
  var all = Collector(found.size)
  for one in found { all.add(one) }
  Lengths(all.finish().0, bytes)
}

// Returns each adjusted field's offset, and how much it goes down by.
fn adjusted(found: [Length], start: Size, end: Size, made: [Span] = []) -> List<(u32, Int)> {
  lengths_of(found).adjustments(Span { start, end }, made, 9).map(one => (one.field.at, one.amount))
}

test "a cut shortens each length that it's in, unless it takes the field too" {
  nested = [length(0, 1, 30), length(1, 2, 10), length(10, 11, 30)]
  expect adjusted(nested, 3, 6) == [(1, 3), (0, 3)]
  expect adjusted(nested, 8, 15) == [(1, 2), (0, 7)]
  expect adjusted(nested, 20, 40) == [(10, 10), (0, 10)]
  expect adjusted(nested, 0, 5) == [] and adjusted(nested, 30, 40) == []
}

test "a count goes down by whole items" {
  items = [length(0, 1, 13, 4), length(0, 13, 20, 7)]
  expect adjusted(items, 1, 10) == [(0, 2)] and adjusted(items, 9, 20) == [(0, 2)]
  expect adjusted(items, 14, 20) == []
}

test "a length that's used twice is adjusted once" {
  expect adjusted([length(0, 3, 9), length(0, 1, 7), length(0, 1, 7)], 1, 9) == [(0, 8)]
}

test "a field that comes after the cut is followed through earlier cuts" {
  offset = [length(20, 0, 10)]
  after = Span { start: 21, end: 25 }
  expect adjusted(offset, 2, 4, [after, Span { start: 12, end: 20 }]) == [(12, 2)]
  expect adjusted(offset, 2, 4, [after, Span { start: 12, end: 21 }]) == []
}

test "a field is reused if it has several lengths, and they add up to more than it holds" {
  found = [length(0, 3, 7), length(0, 7, 11), length(1, 3, 7), length(1, 7, 11), length(2, 3, 11)]
  expect lengths_of(found, [4, 8, 4]).reused == [Field { at: 0 }]
}

test "a field doesn't go below 0" {
  expect patches_for([Adjustment { field: Field { at: 0 }, amount: 9 }], [5])
    == [Patch { at: 0, byte: 0 }]
}

test "the index finds what a plain search does" (spans: List<(u8, u8)>, start: u8, size: u8) {
  found = List.filled_by(spans.size, i => {
    length(u32(1000 + i), spans[i].0, u32(spans[i].0) + spans[i].1 + 1)
  })

  cut = Span { start, end: Int(start) + size + 1 }
  var visited = List<Length>()
  lengths_of(found).each_measuring(cut, one => visited.push(one))
  expect visited == found.filter(one => one.start < cut.end and cut.start < one.end)
}

test "a cut lowers only so many fields, but each of those in full" {
  found = [length(0, 5, 7), length(1, 5, 7), length(1, 7, 9), length(2, 5, 9)]
  adjustments = lengths_of(found).adjustments(Span { start: 5, end: 9 }, [], 2)
  expect adjustments.map(one => (one.field.at, one.amount)) == [(1, 4), (0, 2)]
}

test "no cut lowers more bytes of fields than were allowed for" (seed: u32) {
  var rng = random.new(seed)
  reach = 1 << rng.below(9)
  found = List.filled_by(rng.below(300), _ => {
    at = rng.below(500)
    start = max(at - reach + rng.below(2 * reach), 0)
    source = Field { at: u32(at), width: u8(1 + rng.below(4)) }
    Length { field: source, start: u32(start), end: u32(start + 1 + rng.below(reach)) }
  })

  all = lengths_of(found, List.filled(1024, u8(1)))
  for _ in 0..30 {
    start = rng.below(500)
    lowered = all.adjustments(Span { start, end: start + 1 + rng.below(2 * reach) }, [], 300)
    expect lowered.sum(one => Int(one.field.width)) <= all.max_patches
  }
}
