// The smallest crashing input so far. Only this module can change it, so the search can propose
// any cut that it likes.
import ./crash { Crash, Run, Setup }
import ./input { Input, Span }
import ./machine { Steps }
import ./snapshots { Snapshots }

pub type Specimen {
  pub readonly bytes: List<u8>,
  pub readonly crash: Crash,

  // How long the reader takes to crash on these bytes.
  pub readonly steps: Int,
  snapshots: Snapshots,
  pub readonly effort: Effort = Effort {},
}

pub data Effort { cuts_tried: Int = 0, steps_run: Int = 0, steps_skipped: Int = 0 }
pub data NoCrash { run: Run }

pub fn Specimen.new(setup: Setup, take bytes: List<u8>) -> Specimen {
  claim if succeeds { result.bytes == old bytes }

  run = setup.run(bytes)
  :crashed(crash) = run.ending else fail NoCrash { run }
  Specimen { bytes, crash, steps: run.steps, snapshots: Snapshots(setup.reader) }
}

// Makes the cut if the reader then crashes in the same way, within the limit.
pub fn Specimen.try_cut(edit self, setup: Setup, cut: Span, step_limit: Steps) -> Bool {
  require cut.start < cut.end <= @bytes.size, step_limit <= setup.max_steps
  claim @crash == old @crash
  claim @bytes.size == (old @bytes).size - if result { cut.size() } else { 0 }

  spacing = snapshots.spacing_for(setup.reader, @steps)
  trial =
    @snapshots.resume(setup.reader, Input.without(@bytes, cut), cut.start, step_limit, spacing)
  @effort.add(trial)
  run = Run.of(trial.stopped, trial.outcome, setup.caller_count)
  if run.ending is not :crashed(found) or found != @crash { return false }

  @bytes.remove_range(cut.start, cut.end)
  @steps = run.steps
  @snapshots.forget_after(cut.start)
  true
}

fn Effort.add(edit self, trial: snapshots.Trial) {
  @cuts_tried += 1
  @steps_run += trial.stopped.steps - trial.steps_skipped
  @steps_skipped += trial.steps_skipped
}
