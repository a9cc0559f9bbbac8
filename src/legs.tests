import random
import ./helpers { drawing, drawing_reader, group, path, reader_of, record }
import ./input { Patch }
import ./random_readers { random_bytes, random_setup }
import ./trial { Route, Trial }

// The legs are as short as snapshots can make them.
fn legs_of(code: Code, bytes: [u8], step_limit: Steps) -> Legs {
  var whole = Machine(code.reader), saved = Snapshots(code.reader)
  _ = whole.run(code.reader, Input.whole(bytes), step_limit)
  saved.extend(code, bytes, 1 << 40, whole.steps, 150)
  Legs.of_run(code, bytes, saved, min(whole.steps, step_limit))
}

// Returns the share of the steps that were leapt over, in percent.
fn checked_trial(code: Code, bytes: [u8], known: Legs, change: Change, step_limit: Steps) -> Int {
  input = Input.changed(bytes, change)
  var attempt = Trial(Machine(code.reader)), plain = Machine(code.reader)
  outcome = attempt.finish(code, input, step_limit, Route {
    known,
    change,
    base: proof_only(Base { reader: code.reader, bytes }),
  })

  expect outcome == plain.run(code.reader, input, step_limit)

  // A trial may give up early on a reader that's stuck.
  if outcome is not :out_of_steps {
    expect attempt.machine.will_act_like(plain) and attempt.machine.steps == plain.steps
  }

  100 * attempt.steps_skipped / max(plain.steps, 1)
}

test "a trial that leaps ends as a plain run does, even after other changes" (seed: u32) {
  var rng = random.new(seed), bytes = concat([random_bytes(seed, 900), "-".repeat(60)])
  code = compiled.compile(random_setup(seed, 0).reader, keeps_memory: true)
  var known = legs_of(code, bytes, 3000)
  for _ in 0..6 {
    start = rng.below(bytes.size - 9)
    patches =
      List.filled_by(rng.below(2), _ => Patch { at: rng.below(bytes.size), byte: u8(rng.below(5)) })
    change = Change(Span { start, end: start + 1 + rng.below(9) }, patches)
    _ = checked_trial(code, bytes, known, change, 1 + rng.below(4000))
    if rng.below(3) == 0 {
      change.apply(edit bytes)
      known.follow(change)
    }
  }
}

// Takes bytes out of a drawing, and lowers the lengths that are at these places to match.
fn lowering(bytes: [u8], start: Size, size: Size, places: [Size]) -> Change {
  var patches = List<Patch>()
  for at in places {
    for i, byte in (bytes.load_le32(at) - u32(size)).le_bytes() {
      patches.push(Patch { at: at + i, byte })
    }
  }

  Change(Span { start, end: start + size }, patches)
}

test "most of a drawing's run is leapt over, before a cut and after it" {
  few = concat([record("T", "title"), group([path(0), record("C", "c")]), path(0)])
  many = few.repeat(100)
  var bytes = drawing([many, record("S", [0]), group([many, many, path(1)]), many])
  code = compiled.compile(reader_of(drawing_reader()))
  var known = legs_of(code, bytes, 100_000)
  group_at = 8 + many.size + 6

  in_group = lowering(bytes, group_at + 5 + many.size, 3 * few.size, [4, group_at + 1])
  expect checked_trial(code, bytes, known, in_group, 100_000) > 90
  in_group.apply(edit bytes)
  known.follow(in_group)
  expect checked_trial(code, bytes, known, lowering(bytes, 8 + few.size, few.size, [4]), 100_000)
    > 85
  for start in 400..440 {
    _ = checked_trial(code, bytes, known, lowering(bytes, start, few.size, [4]), 100_000)
  }
}
