import random
import ./compiled
import ./helpers { reader_of }
import ./input { Input }
import ./program { Program }
import ./random_readers { random_bytes, random_reader }
import ./surveyor

// Sums up part of the run on one input, and leaps over it from the same step on another, which has
// the same bytes from some place on. If that's allowed, it has to give what a plain run does.
fn is_leapt(reader: Program, base: [u8], other: [u8], first_step: Steps, end_step: Steps) -> Bool {
  var start = Machine(reader), whole = Machine(reader), leaper = Machine(reader)
  _ = start.run(reader, Input.whole(base), first_step)
  if whole.run(reader, Input.whole(base), end_step) != :out_of_steps { return false }
  if leaper.run(reader, Input.whole(other), first_step) != :out_of_steps { return false }
  part = surveyor.survey(compiled.compile(reader, keeps_memory: true), base, start, end_step)

  shift = Int(leaper.position) - start.position
  if other.slice(part.span.start + shift, part.span.end + shift)
      != base.slice(part.span.start, part.span.end) {
    return false
  }

  var plain = copy leaper
  if not part.leap(edit leaper, Input.whole(other), machine.no_pause) { return false }
  expect plain.run(reader, Input.whole(other), leaper.steps) == :out_of_steps
  expect plain.will_act_like(leaper) and plain.steps == leaper.steps
  true
}

// This takes 8 steps, which leave numbers from the input in the registers and in memory.
const prologue = "read8 r1 | read8 r2 | read8 r3 | store32 0, r1 | store32 4, r2-3 | read8 r4 | skip r4 | mov r4, 0"

test "a leap ends just where a plain run does" (seed: u32) {
  var rng = random.new(seed)
  reader = reader_of("{prologue} | {random_reader(seed)}")
  body = random_bytes(seed, 200)
  base = concat([[u8(rng.below(9)), u8(rng.below(9)), u8(rng.below(9)), 2, 0, 0], body])
  for _ in 0..8 {
    var header = copy base[..3]
    header[rng.below(3)] = u8(rng.below(12))
    gap = rng.below(5)
    other = concat([header, [u8(gap)], "-".repeat(gap), body, "-".repeat(rng.below(2))])
    first_step = 8 + if rng.below(2) == 0 { 0 } else { rng.below(20) }
    _ = is_leapt(reader, base, other, first_step, first_step + 1 + rng.below(1 << rng.below(10)))
  }
}

fn leaps(body: Str, first: u8, gap: u8) -> Bool {
  reader = reader_of("memory 16 | {prologue} | {body} | spin: jmp spin")
  other = concat([[first, 5, 5, gap], "-".repeat(gap), "abcdefgh"])
  is_leapt(reader, concat([[50, 5, 5, 2], "--abcdefgh"]), other, 8, 100)
}

test "a number may be off as long as no comparison changes" {
  until_end =
    "top: load32 r5, 0 | tell r6 | sub r5, r5, r6 | store32 8, r5 | read8 r7 | jgt r5, 37, top"
  expect leaps(until_end, 50, 2) and leaps(until_end, 48, 0) and leaps(until_end, 57, 9)
  expect not leaps(until_end, 49, 2) and not leaps(until_end, 50, 0)
  expect leaps("jlt r1, 60, spin", 59, 2) and not leaps("jlt r1, 60, spin", 60, 2)
  expect leaps("jlt r1-40, 60, spin", 40, 2) and not leaps("jlt r1-40, 60, spin", 39, 2)
}

test "a number can't be off if it's used in any other way" {
  for body in ["xor r5, r1, 1", "skip r1-50", "load8 r5, 0", "load32 r5, r1-50", "store16 8, r1"] {
    expect leaps(body, 50, 2) and not leaps(body, 51, 2)
  }

  expect leaps("seek r1-44", 48, 0) and not leaps("seek 6", 50, 0)
}
