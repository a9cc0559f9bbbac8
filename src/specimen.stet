// The smallest crashing input so far. Only this module can change it, so the search can propose
// any cut that it likes.
import ./compiled { Code }
import ./crash { Crash, Run, Setup }
import ./input { Change, Input }
import ./machine { Steps }
import ./snapshots { Snapshots }
import ./trial { Trial }

pub type Specimen {
  pub readonly bytes: List<u8>,
  pub readonly crash: Crash,

  // How long the reader takes to crash on these bytes.
  pub readonly steps: Int,
  code: Code,
  snapshots: Snapshots,
  pub readonly effort: Effort = Effort {},
}

pub data Effort { cuts_tried: Int = 0, steps_run: Int = 0, steps_skipped: Int = 0 }
pub data NoCrash { run: Run }

pub fn Specimen.new(setup: Setup, take bytes: List<u8>) -> Specimen {
  claim fails == (setup.run(old bytes).ending is not :crashed(_))
  claim if succeeds { result.bytes == old bytes }
  claim if succeeds { setup.run(old bytes).ending == :crashed(result.crash) }

  run = setup.run(bytes)
  :crashed(crash) = run.ending else fail NoCrash { run }
  code = compiled.compile(setup.reader)
  Specimen { bytes, crash, steps: run.steps, code, snapshots: Snapshots(setup.reader) }
}

// Makes the change if the reader then crashes in the same way, within the limit.
pub fn Specimen.try_change(edit self, setup: Setup, change: Change, step_limit: Steps) -> Bool {
  require change.cut.start < change.cut.end <= @bytes.size, step_limit <= setup.max_steps
  claim @crash == old @crash
  claim @bytes.size == (old @bytes).size - if result { change.cut.size() } else { 0 }
  claim if not result { @bytes == old @bytes }

  spacing = snapshots.spacing_for(setup.reader, @steps)
  @snapshots.extend(@code, @bytes, change.unchanged(), step_limit, spacing)
  var attempt = Trial(@snapshots.latest(change.unchanged(), step_limit))
  outcome = attempt.finish(@code, Input.changed(@bytes, change), step_limit)
  @effort.add(attempt)
  run = Run.of(attempt.machine, outcome, setup.caller_count)
  if run.ending is not :crashed(found) or found != @crash { return false }

  change.apply(edit @bytes)
  @steps = run.steps
  @snapshots.forget_after(change.unchanged())
  true
}

fn Effort.add(edit self, attempt: Trial) {
  @cuts_tried += 1
  @steps_run += attempt.machine.steps - attempt.steps_skipped
  @steps_skipped += attempt.steps_skipped
}
