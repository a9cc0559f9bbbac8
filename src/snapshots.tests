import ./helpers { Piece, generated_reader, reader_of, small_bytes }
import ./trial { Trial }
import ./watcher { Nobody }

// Replaces the end of the base, and may make the result the new base.
data Change { kept: u8, ending: List<u8>, step_limit: u8, spacing: u8, becomes_base: Bool }

fn check_changes(reader: Program, original: [u8], changes: [Change]) {
  // The whole state is compared, even memory that this reader can't load.
  code = compiled.compile(reader, keeps_memory: true)
  var base = copy original, saved = Snapshots(reader)
  for change in changes {
    unchanged = Int(change.kept) % (base.size + 1)
    bytes = concat([base[..unchanged], small_bytes(change.ending)])
    spacing = 1 + Int(change.spacing) % 3
    saved.extend(code, base, unchanged, 255, spacing)
    var resumed = Trial(saved.latest(unchanged, change.step_limit))
    outcome = resumed.finish(code, Input.whole(bytes), change.step_limit)

    var fresh = Machine(reader)
    expect outcome == fresh.run(reader, Input.whole(bytes), change.step_limit)
    expect resumed.machine == fresh
    if change.becomes_base {
      base = bytes
      saved.forget_after(unchanged)
    }
  }
}

test "a resumed run ends just as a fresh one does" (
  pieces: List<Piece>,
  numbers: List<u8>,
  changes: List<Change>,
) {
  check_changes(reader_of(generated_reader(pieces)), small_bytes(numbers), changes)
}

test "the same for every two instructions, as the input is cut short a byte at a time" {
  var changes = List<Change>()
  for kept in reverse 0..=6 {
    for ending in [List<u8>(), [5, 5]] {
      changes.push(Change {
        kept: u8(kept),
        ending,
        step_limit: 50,
        spacing: 0,
        becomes_base: false,
      })
    }
  }

  for first in Piece.all {
    for second in Piece.all {
      check_changes(
        reader_of(generated_reader([first, second, :repeat])),
        [1, 2, 1, 0, 4, 1],
        changes,
      )
    }
  }
}

fn steps_skipped(text: Str, unchanged: Size) -> Int {
  reader = reader_of(text)
  var saved = Snapshots(reader)
  saved.extend(compiled.compile(reader), "abcdef", 6, 100, 1)
  saved.latest(unchanged, 100).steps
}

test "a trial resumes just before it would see a changed byte" {
  expect steps_skipped("top: read8 r1 | jmp top", 4) == 8
  expect steps_skipped("top: read8 r1 | jmp top", 0) == 0
  expect steps_skipped("read8 r1 | size r2 | top: read8 r1 | jmp top", 6) == 1
}

test "a long run's snapshots are thinned out, and each is a moment of that run" {
  reader = reader_of("memory 65536 | top: load8 r1, r2 | xor r2, r2, r1+1 | read8 r3 | jmp top")
  code = compiled.compile(reader)
  bytes = List.filled(300_000, u8(7))
  var nobody = Nobody {}, plain = Machine(reader)
  (saved, _, _) = Snapshots.of_run(code, bytes, 9_000_000, edit nobody)
  expect 64 <= saved.moments.size <= 128
  for moment in saved.moments {
    expect moment.steps - plain.steps < 20_000
    _ = plain.run(reader, Input.whole(bytes), moment.steps)
    expect plain == moment
  }
}
