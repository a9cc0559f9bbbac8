import ./helpers { setup_of }

// Gives the same letter to bytes that are used alike.
fn kinds(keys: [u64]) -> Text {
  different = Set.of(keys).keys()
  keys.map(one => u8('a' + (different.find(one) else panic("it's there")))).utf8_lossy()
}

fn by_paths(reader: Str, bytes: [u8]) -> Text { kinds(paths(setup_of(reader), bytes)) }

fn by_reads(reader: Str, bytes: [u8]) -> Text { kinds(reads(setup_of(reader), bytes)) }

test "bytes are told apart by what reads them, and by what the reader does next" {
  expect by_paths("top: read8 r1 | read16 r2 | skip 1 | jmp top", "--------") == "abbcabbc"
  expect by_paths("read32 r1 | seek 1 | read8 r1", "----") == "abaa"
  expect by_paths("call get | call get | halt | get: read8 r1 | ret", "--") == "ab"
  expect by_paths("top: read8 r1 | jne r1, ',', top | jmp top", "12,3,456") == "aababaaa"
  expect by_paths("memory 9 | skip 1 | copy 4, 4 | load16 r1, 4 | load8 r1, 7", "-----") == "abbcd"
}

test "by their reads alone, bytes are alike whichever way the reader then goes" {
  expect by_reads("read8 r1 | top: read8 r1 | jne r1, ',', top | jmp top", "12,3,") == "abbbb"
  expect by_reads("call f | call f | halt | f: call get | ret | get: read8 r1 | ret", "--") == "ab"
  expect by_reads("memory 4 | read32 r1 | store32 0, r1 | load16 r1, 1", "----") == "abba"
}
