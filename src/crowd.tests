import random
import ./helpers { reader_of }
import ./input { Patch }
import ./program { Program }
import ./random_readers { random_bytes, random_setup }

// Checks the ending against a plain run for each member that stayed, and returns how many did.
fn checked_run(reader: Program, bytes: [u8], changes: [Change], step_limit: Steps) -> Size {
  members = List.filled_by(changes.size, index => Size(index))
  ending = run(compiled.compile(reader), bytes, changes, members, Machine(reader), step_limit)
    else return 0
  expect Set.of(ending.members).size == ending.members.size
  for member in ending.members {
    var plain = Machine(reader)
    input = Input.changed(bytes, changes[member])
    if ending.outcome is :out_of_steps {
      expect plain.run(reader, input, step_limit) == :out_of_steps
    } else {
      expect plain.run(reader, input, 20 * step_limit) == ending.outcome
      expect plain.address == ending.address
        and plain.calls == ending.calls
        and plain.steps >= ending.steps
    }
  }

  ending.members.size
}

fn cuts_of(size: Size, first: Size, count: Size, patches: [Patch] = []) -> List<Change> {
  List.filled_by(count, i => Change(Span { start: first + i, end: first + i + size }, patches))
}

// The reader's last number decides how deep its calls go, so that a wrong one is sure to show.
const show_r3 = "rem r3, r3, 5 | show: jeq r3, 0, end | sub r3, r3, 1 | call show | end: abort"

test "those that stay together end as they do alone" (seed: u32) {
  var rng = random.new(seed)
  bytes = concat([random_bytes(seed, 40), random_bytes(seed +% 1, 40), "padding".repeat(7)])
  var changes = cuts_of(1 + rng.below(4), rng.below(6), min_lanes + rng.below(32))
  for edit change in changes {
    if rng.below(8) == 0 {
      change = Change(change.cut, [Patch { at: rng.below(12), byte: 2 }])
    }
  }

  _ = checked_run(random_setup(seed, 0).reader, bytes, changes, 400)
}

test "lanes stay together through a checksum, however it's written" {
  fetch = each(
    "read8 r1",
    "read16be r1",
    "copy 8, 3 | load16 r1, 9",
    "read32 r1 | store32 8, r1 | load8 r1, 10",
  )
  bit = each(
    "and r4, r3, 1 | shr r3, r3, 1 | jeq r4, 0, next | xor r3, r3, 0xedb88320 | next: jmp bit",
    "and r4, r3, 1 | shr r3, r3, 1 | jeq r4, 0, bit | xor r3, r3, 0xedb88320 | jmp bit",
    "jlt r3, 0x80000000, low | shl r3, r3, 1 | xor r3, r3, 7 | jmp next | low: shl r3, r3, 1 | next: jmp bit",
    "and r4, r3, 7 | load8 r5, r4 | store8 r4, r3 | mul r3, r3, 33 | add r3, r3, r5 | jmp bit",
  )
  sum = "memory 16 | top: jshort 4, done | {fetch} | xor r3, r3, r1 | mov r2, 2"
    + " | bit: jeq r2, 0, top | sub r2, r2, 1 | {bit} | done:"
  bytes = List.filled_by(80, at => u8.wrap(at * at * 37))
  changes = cuts_of(3, 2, 70, [Patch { at: 1, byte: 9 }])
  expect checked_run(reader_of("{sum} abort"), bytes, changes, 9000) == 70
  expect checked_run(
    reader_of("{sum} and r3, r3, 15 | jeq r3, 0, no | abort | no:"),
    bytes,
    changes,
    9000,
  ) > 35
  _ = checked_run(reader_of("{sum} {show_r3}"), bytes, changes, 9000)
}
