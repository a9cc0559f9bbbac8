import ./helpers { setup_of }

fn Groups.lists(self) -> List<List<u32>> {
  List.filled_by(@count(), group => copy @places_in(group, 1))
}

test "each unblanked byte is in one group" {
  expect singles("abxa", 'x', is_backward: false).lists() == [[0], [1], [3]]
  expect singles("abxa", 'x', is_backward: true).lists() == [[3], [1], [0]]
  expect by_key("abxa", 'x', is_backward: false, "abxa".bytes).lists() == [[0, 3], [1]]
  expect by_key("abxa", 'x', is_backward: true, "abxa".bytes).lists() == [[1], [3, 0]]
  expect by_key("xx", 'x', is_backward: false, "xx".bytes).count() == 0
  expect by_key("abc", 'x', is_backward: false, "abc".bytes).places_in(1, 9) == [1, 2]
}

// Gives the same letter to bytes that are used alike.
fn kinds(reader: Str, bytes: [u8], likeness: Likeness = :paths) -> Text {
  uses = uses_of(setup_of(reader), bytes, likeness)
  different = Set.of(uses).keys()
  uses.map(one => u8('a' + (different.find(one) else panic("it's there")))).utf8_lossy()
}

test "bytes are told apart by what reads them, and by what the reader does next" {
  expect kinds("top: read8 r1 | read16 r2 | skip 1 | jmp top", "--------") == "abbcabbc"
  expect kinds("read32 r1 | seek 1 | read8 r1", "----") == "abaa"
  expect kinds("call get | call get | halt | get: read8 r1 | ret", "--") == "ab"
  expect kinds("top: read8 r1 | jne r1, ',', top | jmp top", "12,3,456") == "aababaaa"
  expect kinds("memory 9 | skip 1 | copy 4, 4 | load16 r1, 4 | load8 r1, 7", "-----") == "abbcd"
}

test "by their reads alone, bytes are alike whichever way the reader then goes" {
  expect kinds("read8 r1 | top: read8 r1 | jne r1, ',', top | jmp top", "12,3,", :reads) == "abbbb"
  expect kinds("call f | call f | halt | f: call get | ret | get: read8 r1 | ret", "--", :reads)
    == "ab"
  expect kinds("memory 4 | read32 r1 | store32 0, r1 | load16 r1, 1", "----", :reads) == "abba"
}

test "ever more of the rare bytes are left out" {
  expect all_but_rare("aaxaa", 'x', [7, 1, 1, 1, 1]).lists()
    == [[0, 1, 3, 4], [0, 1, 3], [0, 1], [1, 3, 4], [1, 3], [1]]
}
