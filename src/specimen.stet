// The smallest crashing input so far. Only this module can change it, so the search can propose
// any cut that it likes.
import ./crash { Crash, Run, Setup }
import ./input { Change, Input }
import ./machine { Steps }
import ./snapshots { Snapshots }

pub type Specimen {
  pub readonly bytes: List<u8>,
  pub readonly crash: Crash,

  // How long the reader takes to crash on these bytes.
  pub readonly steps: Int,
  snapshots: Snapshots,
  pub readonly effort: Effort = Effort {},
}

pub data Effort { cuts_tried: Int = 0, steps_run: Int = 0, steps_skipped: Int = 0 }
pub data NoCrash { run: Run }

pub fn Specimen.new(setup: Setup, take bytes: List<u8>) -> Specimen {
  claim fails == (setup.run(old bytes).ending is not :crashed(_))
  claim if succeeds { result.bytes == old bytes }
  claim if succeeds { setup.run(old bytes).ending == :crashed(result.crash) }

  run = setup.run(bytes)
  :crashed(crash) = run.ending else fail NoCrash { run }
  Specimen { bytes, crash, steps: run.steps, snapshots: Snapshots(setup.reader) }
}

// Makes the change if the reader then crashes in the same way, within the limit.
pub fn Specimen.try_change(edit self, setup: Setup, change: Change, step_limit: Steps) -> Bool {
  require change.cut.start < change.cut.end <= @bytes.size, step_limit <= setup.max_steps
  claim @crash == old @crash
  claim @bytes.size == (old @bytes).size - if result { change.cut.size() } else { 0 }
  claim if not result { @bytes == old @bytes }

  spacing = snapshots.spacing_for(setup.reader, @steps)
  candidate = Input.changed(@bytes, change)
  trial = @snapshots.resume(setup.reader, candidate, change.unchanged(), step_limit, spacing)
  @effort.add(trial)
  run = Run.of(trial.stopped, trial.outcome, setup.caller_count)
  if run.ending is not :crashed(found) or found != @crash { return false }

  change.apply(edit @bytes)
  @steps = run.steps
  @snapshots.forget_after(change.unchanged())
  true
}

fn Effort.add(edit self, trial: snapshots.Trial) {
  @cuts_tried += 1
  @steps_run += trial.stopped.steps - trial.steps_skipped
  @steps_skipped += trial.steps_skipped
}
