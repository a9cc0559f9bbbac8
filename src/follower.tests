import ./helpers { reader_of }
import ./input { Input, Span }
import ./machine { Machine }

// Follows every value, which is slower.
pub fn of_everything(reader: Program) -> Follower {
  shadow = shadows.of(sources.nothing, reader.memory_size)
  Follower { shadow, is_steered: steering.find(reader.code) }
}

// Says what r1 was made from, once the reader has ended.
fn r1_after(text: Str, bytes: [u8] = "1234567890123") -> Text {
  reader = reader_of("memory 32 | {text}")
  code = compiled.compile(reader, watched: List.filled(reader.code.size, true))
  var follower = of_everything(reader), running = Machine(reader)
  ending = running.run_fast_watched(code, Input.whole(bytes), 9999, machine.no_pause, edit follower)
  expect ending == :halted
  value = follower.value(Operand { slot: 1 }, running.registers)
  if value.source.is_nothing() { return "nothing" }
  kind = if value.field_in(bytes) is some(found) {
    found.encoding.description
  } else if value.source.is_worked_out(Span { start: 0, end: 0 }, bytes) {
    "worked"
  } else {
    "changed"
  }

  "{value.source.start}..{value.source.end} {kind}"
}

test "constants, counters and positions come from no bytes" {
  expect r1_after(each("mov r1, 5", "skip 3 | tell r1", "size r1", "load32 r1, 4")) == "nothing"
  expect r1_after("read16 r1 | {each("xor", "sub")} r1, r1, r1 | add r1, r1, 1") == "nothing"
  expect r1_after("top: read8 r2 | add r1, r1, 1 | jne r2, '5', top") == "nothing"
}

test "a field may be read whole or put together" {
  expect r1_after("skip 1 | read32 r1") == "1..5 little-endian"
  expect r1_after("read16be r2 | mov r1, r2") == "0..2 big-endian"
  join = each("or", "add", "xor")
  expect r1_after("read8 r1 | read16 r2 | shl r2, r2, 8 | {join} r1, r1, r2")
    == "0..3 little-endian"
  expect r1_after("read8 r1 | read8 r2 | mul r1, 256, r1 | {join} r1, r2, r1", "aa")
    == "0..2 big-endian"
}

test "a field may come through memory, from any address" {
  expect r1_after("copy 0, 9 | load32 r1, 3") == "3..7 little-endian"
  expect r1_after("read16be r2 | store32 4, r2 | load32 r1, 4") == "0..2 big-endian"
  expect r1_after("read8 r2 | read8 r3 | xor r2, r2, r3 | copy 0, 9 | load16 r1, r2")
    == "5..7 little-endian"
  expect r1_after("copy 0, 4 | store32 0, 7 | load32 r1, 0") == "nothing"
}

test "a field may be part of a read, or have its bytes swapped" {
  expect r1_after("read32 r1 | shr r1, r1, 16") == "2..4 little-endian"
  expect r1_after("read32be r1 | and r1, r1, 0xffffff") == "1..4 big-endian"
  expect r1_after("read16 r2 | shr r1, r2, 8 | shl r2, r2, 24 | shr r2, r2, 16 | or r1, r1, r2")
    == "0..2 big-endian"
}

test "up to ten digits are a field" {
  digit = each("sub r2, r2, '0'", "and r2, r2, 15", "xor r2, r2, '0'")
  times_ten = each("mul r1, r1, 10", "shl r3, r1, 3 | add r1, r1, r1 | add r1, r1, r3")
  add_up = "top: read8 r2 | {digit} | {times_ten} | add r1, r1, r2 | tell r4 | jlt r4,"
  for count in [1, 2, 10] {
    expect r1_after("{add_up} {count}, top") == "0..{count} decimal"
  }

  expect r1_after("{add_up} 11, top") == "0..11 worked"
  expect r1_after("{add_up} 3, top", "abc") == "0..3 worked"
}

test "a field that's offset, scaled or looked up is still one field" {
  change = each("add r1, r1, 2", "mul r1, r1, 4", "shr r1, r1, 1", "load8 r1, r1")
  expect r1_after("read16 r1 | {change}", [9, 0]) == "0..2 changed"
  expect r1_after("read8 r1 | read8 r2 | shl r2, r2, 7 | or r1, r1, r2") == "0..2 changed"
}

test "any other working counts, whatever its value" {
  op = each("add", "sub", "mul", "xor", "or", "and")
  expect r1_after("read8 r1 | read8 r2 | {op} r1, r1, r2", [5, 0]) == "0..2 worked"
  expect r1_after("read16 r1 | {each("xor r1, r1, -1", "sub r1, 0, r1", "rem r1, r1, 7")}")
    == "0..2 worked"
  expect r1_after("read8 r1 | read8 r2 | xor r1, r1, r2 | load8 r1, r1") == "0..2 worked"
  expect r1_after("read16 r2 | shr r1, r2, 8 | add r1, r1, r2") == "0..2 worked"
}

test "bytes may be worked in by branching on them, but a count or a flag comes from none" {
  branch = "read8 r2 | read8 r3 | xor r2, r2, r3 | jne r2, 3, on"
  mixing = each(
    "xor r1, r1, 7 | on:",
    "or r1, r1, 1 | jmp end | on: shl r1, r1, 1 | end:",
    "mov r4, 7 | on: xor r1, r1, r4",
    "xor r1, r1, 7 | jlt r9, 1, end | on: jlt r9, 1, end | end:",
  )

  expect r1_after("{branch} | {mixing} | mov r9, 0") == "0..2 worked"
  for other in ["add r1, r1, 1 | on:", "mov r1, 1 | on:", "on: xor r1, r1, 7"] {
    expect r1_after("{branch} | {other} | mov r9, 0") == "nothing"
  }
}
