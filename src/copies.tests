import ./helpers { setup_of }
import ./tracer

fn found(reader: Str, bytes: [u8], earlier: Copies? = none, max_count: Size = 99) -> Copies {
  setup = setup_of("{reader} | no:")
  notes = tracer.trace_with_snapshots(setup, bytes).0
  find(setup, bytes, notes.views, notes.derived.sums, earlier, max_count)
}

// Returns where each copy is, and its original.
fn Copies.pairs(self) -> List<(u32, u32)> { @all.map(one => (one.field.at, one.original.at)) }

const two_bytes = "read8 r1 | read8 r2"

test "a copy is a field that's found equal to a length, and isn't one itself" {
  bytes: List<u8> = [2, 2, 0, 0, 0, 0]
  expect found("{two_bytes} | jne r1, r2, no | skip r2", bytes).pairs() == [(0, 1)]
  expect found("{two_bytes} | skip r1 | jeq r1-1, r2-1, no", bytes).pairs() == [(1, 0)]
  for rest in [
    "jne r1, r2, no",
    "jne r1, r2, no | skip r1 | skip r2",
    "jlt r1, r2, no | skip r1",
    "jeq r1+1, r2, no | skip r1",
    "read8 r2 | skip r1 | jne r1-2, r2, no",
  ] {
    expect found("{two_bytes} | {rest}", bytes).pairs() == []
  }
}

test "a copy keeps the bits that are shifted or masked out of it" {
  (take_out, before, after) = each(("shr r2, r2, 3", 0x2f, 0x17), ("and r2, r2, 63", 0xc5, 0xc2))
  bytes: List<u8> = [5, u8(before), 0]
  all = found("{two_bytes} | {take_out} | jne r1, r2, no | skip r1", bytes)
  expect all.patches_for([Patch { at: 0, byte: 2 }], bytes, _ => false)
    == [Patch { at: 1, byte: u8(after) }]
}

test "a copy may share a word with its length" {
  reader = "read32 r3 | and r1, r3, 0xffff | shr r2, r3, 16 | jne r1, r2, no"
  expect found("{reader} | skip r1", [1, 0, 1, 0, 0]).pairs() == [(2, 0)]
  expect found("{reader} | skip r2", [1, 0, 1, 0, 0]).pairs() == [(0, 2)]
}

const lenient = "next: {two_bytes} | skip r1 | jeq r1, r2, next | jmp next"

test "a field that was unequal isn't a copy when a cut happens to make it equal" {
  var earlier = found(lenient, [1, 1, 0, 2, 1, 0, 0])
  earlier.follow(Span { start: 6, end: 7 })
  expect found(lenient, [1, 1, 0, 1, 1, 0], earlier).pairs() == [(1, 0)]
}

test "past the limit, the first are kept" {
  max_count = each(2, 3)
  all = found(lenient, [1, 1, 0, 1, 1, 0, 1, 1, 0], none, max_count)
  expect all.pairs()
    == [(1, 0), (4, 3), (7, 6)].map(((at, original)) => (u32(at), u32(original)))[..max_count]
  expect all.is_complete == (max_count == 3)
}
