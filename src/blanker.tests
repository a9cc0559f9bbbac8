import ./crash { Setup }
import ./helpers { Piece, generated_reader, setup_of, small_bytes }
import ./random_readers { random_bytes, random_setup }
import ./reducer

// Reduces and blanks an input, and checks the ticket's promises by plain runs on plain copies.
fn checked_blanking(setup: Setup, original: [u8], blank: u8) -> List<u8> {
  var best = reducer.reduce(setup, original, core_count: 3)
  var may_warn = true
  size_before = best.bytes.size
  blank_file(edit best, blank, edit may_warn, _ => {})
  expect best.bytes.size <= size_before
  wanted = setup.run(original).ending
  expect wanted == :crashed(best.crash) and setup.run(best.bytes).ending == wanted
  for at, byte in best.bytes {
    (before, after) = (best.bytes[..at], best.bytes[at + 1..])
    expect byte == blank or setup.run(concat([before, [blank], after])).ending != wanted
    expect setup.run(concat([before, after])).ending != wanted
  }

  best.bytes
}

fn blanked(reader: Str, original: [u8], blank: u8 = 'x') -> Text {
  checked_blanking(setup_of("{reader} | no:"), original, blank).utf8_lossy()
}

test "only the bytes that the crash needs are left as they were" {
  reader = "skip 2 | read8 r1 | jne r1, '!', no | jshort 3, no | abort"
  expect blanked(reader, "ab!cdefg") == "xx!xxx" and blanked(reader, "ab!cdefg", '!') == "!!!!!!"
  expect blanked("abort", "abc") == ""
}

test "a blanking that changes the kind of fault, the instruction or a caller is refused" {
  expect blanked("read8 r1 | jshort 2, no | copy 0, r1", [2, 'a', 'b']) == "\u{2}xx"
  expect blanked("read8 r1 | jeq r1, 'x', other | abort | other: abort", "a") == "a"
  expect blanked("read8 r1 | jeq r1, 'x', other | call f | other: call f | f: abort", "a") == "a"
}

test "a blanking that makes the reader slow is kept, unless it uses up the steps" {
  reader = "read8 r1 | jne r1, 'x', bad | wait: add r2, r2, 1 | jlt r2, @, wait | bad: abort"
  expect blanked(reader.replace("@", "49998"), "a") == "x"
  expect blanked(reader.replace("@", "49999"), "a") == "a"
}

// The length is hidden from the trace, so only blanking lowers it.
test "bytes that blanking makes needless are deleted, however many" {
  reader = "read8 r1 | xor r1, r1, 'x' | jshort r1, no | abort"
  size = each(1, 2, 3, 200)
  expect blanked(reader, concat([[u8(size) ^ 'x'], "-".repeat(size)])) == "x"
}

// The file has to be "a" and two more bytes, or else two bytes of which the second is an x.
test "a deletion after blanking lets another byte be blanked" {
  reader = "size r1 | read8 r2 | read8 r3 | jeq r1, 2, two | jne r2, 'a', no | jmp bad"
    + " | two: jne r3, 'x', no | bad: abort"
  expect blanked(reader, "abc") == "xx"
}

test "the promises hold for any reader and input" (pieces: List<Piece>, numbers: List<u8>, n: u8) {
  setup = Setup { ..setup_of(generated_reader(pieces)), max_steps: 2000 }
  original = small_bytes(numbers)
  if setup.run(original).ending is :crashed(_) { _ = checked_blanking(setup, original, n % 7) }
}

test "the promises hold for readers with loops, choices and checksums" (seed: u32) {
  setup = random_setup(seed, 1000)
  original = random_bytes(seed, 80)
  if setup.run(original).ending is :crashed(_) {
    _ = checked_blanking(setup, original, each(0, 1, 255))
  }
}
