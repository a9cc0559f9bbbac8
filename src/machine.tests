import random
import ./helpers { reader_of }
import ./input { Change, Patch, Span }
import ./random_readers { random_bytes, random_setup }

// At each pause, and at the end, the fast machine has to be in the plain one's state.
fn check_fast(reader: Program, input: Input, step_limit: Steps, budget: Steps) {
  code = compiled.compile(reader)
  var fast = Machine(reader), plain = Machine(reader)
  loop {
    outcome = fast.run_fast(code, input, step_limit, budget)
    plain_outcome = plain.run(reader, input, if outcome is none { fast.steps } else { step_limit })
    if not code.keeps_memory { fast.memory = plain.memory }
    at_pause: Outcome = if fast.address < reader.code.size { :out_of_steps } else { :halted }
    expect fast == plain and (outcome else at_pause) == plain_outcome
    if outcome is not none { return }
  }
}

fn run_on(text: Str, bytes: [u8]) -> (Outcome, Machine) {
  reader = reader_of(text)
  var machine = Machine(reader)
  outcome = machine.run(reader, Input.whole(bytes), 1000)
  check_fast(reader, Input.whole(bytes), 1000, no_pause)
  (outcome, machine)
}

// Returns what a reader leaves in r1.
fn answer(text: Str, bytes: [u8] = []) -> u32 {
  (outcome, machine) = run_on(text, bytes)
  expect outcome == :halted
  machine.registers[1]
}

fn fault(text: Str, bytes: [u8] = []) -> (FaultKind, u32)? {
  (:faulted(kind), machine) = run_on(text, bytes) else return none
  (kind, machine.address)
}

test "arithmetic is unsigned, and wraps" {
  expect answer("mov r2, 5 | mov r1, r2+2") == 7
  expect answer("add r1, -1, 3") == 2 and answer("sub r1, 2, 3") == 0xffff_ffff
  expect answer("mul r1, 0x80000001, 6") == 6
  expect answer("div r1, -1, 2") == 0x7fff_ffff and answer("rem r1, 17, 5") == 2
  expect answer("and r1, 6, 3") == 2 and answer("or r1, 6, 3") == 7 and answer("xor r1, 6, 3") == 5
  expect answer("shl r1, 3, 31") == 0x8000_0000 and answer("shr r1, -1, 31") == 1
  expect answer("shl r1, 1, 32") == 0 and answer("shr r1, -1, 32") == 0
}

test "each jump is taken when it should be" {
  jumps = [
    ("jeq", "010"),
    ("jne", "101"),
    ("jlt", "100"),
    ("jle", "110"),
    ("jgt", "001"),
    ("jge", "011"),
  ]
  for (jump, taken) in jumps {
    for i, a in ["4", "5", "-1"] {
      expect answer("{jump} {a}, 5, yes | halt | yes: mov r1, 1") == u32(taken[i] - '0')
    }
  }

  expect answer("call f | add r1, r1, 1 | halt | f: mov r1, 5 | ret") == 6
}

test "memory is little-endian" {
  expect answer("memory 4 | store32 0, 0x04030201 | load16 r1, 2") == 0x0403
  expect answer("memory 4 | store16 1, 0x7fffff | store8 1, 0x101 | load32 r1, 0") == 0xff_0100
  expect answer("memory 4 | skip 1 | copy 2, 2 | load8 r1, 3", [7, 8, 9]) == 9
}

test "reading the input" {
  bytes: List<u8> = [1, 2, 3, 4, 5]
  expect answer("read8 r1 | read16 r1", bytes) == 0x0302
  expect answer("read16be r1", bytes) == 0x0102
  expect answer("seek 1 | read32 r1", bytes) == 0x0504_0302
  expect answer("skip 3 | skip -2 | read32be r1", bytes) == 0x0203_0405
  expect answer("read16 r2 | skip 9 | tell r1", bytes) == 11 and answer("size r1", bytes) == 5
  expect answer("skip 2 | jshort 3, no | mov r1, 1 | jshort 4, no | mov r1, 2 | no:", bytes) == 1
}

test "each fault, and the instruction that it stops at" {
  expect fault("memory 4 | load8 r1, 3 | load16 r1, 3") == (:bad_load, 1)
  expect fault("memory 4 | load32 r1, -1") == (:bad_load, 0)
  expect fault("memory 4 | store32 0, 0 | store32 1, 0") == (:bad_store, 1)
  expect fault("memory 2 | copy 1, 2", [0, 0]) == (:bad_store, 0)
  expect fault("memory 2 | copy 1, 2", [0]) == (:read_past_end, 0)
  expect fault("read16 r1 | read16be r1", [0, 0, 0]) == (:read_past_end, 1)
  expect fault("seek -1 | read32 r1", [0, 0, 0]) == (:read_past_end, 1)
  expect fault("div r1, 1, 0") == (:divide_by_zero, 0)
  expect fault("rem r1, 1, 0") == (:divide_by_zero, 0)
  expect fault("f: call f") == (:stack_overflow, 0) and run_on("f: call f", []).1.calls.size == 256
  expect fault("ret") == (:bad_return, 0) and fault("skip 1 | abort") == (:abort, 1)
}

test "a reader that never stops runs out of steps" {
  (outcome, machine) = run_on("top: jmp top", [])
  expect outcome == :out_of_steps and machine.steps == 1000
  expect run_on("memory 640 | copy 0, 640", List.filled(640, u8(0))).1.steps == 11
}

test "the horizon is as far as the reader has looked" {
  for (text, horizon) in [
    ("skip 3 | tell r1", 0),
    ("read16 r1 | seek 0 | read8 r1", 2),
    ("memory 9 | copy 0, 3", 3),
    ("skip 1 | jshort 2, end | end:", 3),
    ("jshort 9, end | end:", 9),
    ("size r1", 5),
  ] {
    expect run_on(text, "abcd").1.horizon == horizon
  }
}

test "the fast machine agrees with the plain one, on a changed input" (seed: u32) {
  var rng = random.new(seed)
  bytes = concat([random_bytes(seed, 300), [0]])
  start = rng.below(bytes.size + 1)
  cut = Span { start, end: start + rng.below(min(bytes.size - start, 9) + 1) }
  patches = List.filled_by(rng.below(4), i => Patch { at: rng.below(bytes.size), byte: u8(i) })
  change = Change(cut, patches)
  reader = random_setup(seed, 0).reader
  for budget in [no_pause, 1 + rng.below(200)] {
    check_fast(reader, Input.changed(bytes, change), rng.below(3000), budget)
  }
}

test "it stops at just the limit, in a scan, a copy or a circle of jumps" {
  bytes = List.filled(3000, u8(1))
  for text in [
    "top: read8 r1 | jne r1, 0, top",
    "memory 999 | top: seek 0 | copy 0, 999 | jmp top",
    "a: jmp b | b: jmp a",
  ] {
    for step_limit in 500..540 {
      check_fast(reader_of(text), Input.whole(bytes), step_limit, no_pause)
    }
  }
}

test "a loop that only counts takes no work, however it ends" {
  bytes = List.filled_by(4000, at => u8.wrap(at))
  for text in [
    "top: add r1, r1, 1 | jlt r1, 3000, top",
    "mov r1, 900 | top: jeq r1, 0, end | read32 r2 | div r2, r2, 3 | sub r1, r1, 1 | jmp top | end:",
    "top: jshort 7, end | read16be r2 | skip 1 | jmp top | end:",
    "top: read8 r1 | jmp top",
    "top: div r2, 1, r1-700 | add r1, r1, 2 | jmp top",
    "memory 999 | load8 r1, 0 | top: read32 r2 | shl r3, r1, 2 | store32 r3+1, r2 | mov r1, r1+1 | jmp top",
    "memory 999 | top: read32be r2 | store16 r1, r2 | add r1, r1, 3 | jmp top",
    "top: add r1, r1, 1 | jmp top",
  ] {
    reader = reader_of(text)
    check_fast(reader, Input.whole(bytes), 20_000, no_pause)
    var machine = Machine(reader)
    expect machine.run_fast(compiled.compile(reader), Input.whole(bytes), 20_000, 300) is not none
  }
}

test "a counter that wraps, or steps over its limit, isn't skipped too far" {
  for jump in ["jeq", "jne", "jlt", "jle", "jgt", "jge"] {
    for stride in ["1", "-1", "7", "-7", "0x10000001", "0x80000000"] {
      for (start, limit) in [
        ("-50", "20"),
        ("50", "-20"),
        ("0", "49"),
        ("50", "r2+70"),
        ("5", "r1+9"),
      ] {
        text =
          "mov r1, {start} | top: add r1, r1, {stride} | sub r2, r2, 1 | {jump} r1, {limit}, top"
        check_fast(reader_of(text), Input.whole(""), 900, no_pause)
      }
    }
  }
}

test "a long scan stops at each kind of byte that leads elsewhere" {
  bytes = List.filled_by(900, at => u8(if at % 71 < 2 { at % 5 } else { 9 }))
  for tests in [
    "jeq r1, 1, out",
    "jlt r1, 4, out",
    "jeq r1, 0, top | jeq r1, 2, out",
    "jeq r1, 9, top | jmp out",
    "jlt r2, 3, low | jeq r1, 4, out | jmp top | low: jeq r1, 1, out",
  ] {
    text =
      "top: jshort 1, end | read8 r1 | {tests} | jmp top | out: add r2, r2, r1 | jmp top | end:"
    for budget in [no_pause, 1500] {
      check_fast(reader_of(text), Input.whole(bytes), 9000, budget)
    }
  }
}

test "a reader with too many chains of comparisons for each to get a table" {
  chains = List.filled_by(
    300,
    i => "read8 r1 | jeq r1, 1, l{i} | jeq r1, 2, l{i} | add r2, r2, r1 | l{i}:",
  )
  bytes = List.filled_by(300, at => u8(at % 4))
  check_fast(reader_of(chains.join(" | ")), Input.whole(bytes), 9000, no_pause)
}
