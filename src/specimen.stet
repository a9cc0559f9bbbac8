// The smallest crashing input so far. Only this module can change it, so the search can propose
// any cut that it likes.
import ./crash { Crash, Run, Setup }
import ./field { Patch }
import ./input { Input, Span }
import ./machine { Steps }
import ./snapshots { Snapshots }

pub type Specimen {
  pub readonly bytes: List<u8>,
  pub readonly crash: Crash,

  // How long the reader takes to crash on these bytes.
  pub readonly steps: Int,
  snapshots: Snapshots,
  pub readonly effort: Effort = Effort {},
}

pub data Effort { cuts_tried: Int = 0, steps_run: Int = 0, steps_skipped: Int = 0 }
pub data NoCrash { run: Run }

pub fn Specimen.new(setup: Setup, take bytes: List<u8>) -> Specimen {
  claim fails == (setup.run(old bytes).ending is not :crashed(_))
  claim if succeeds { result.bytes == old bytes }
  claim if succeeds { setup.run(old bytes).ending == :crashed(result.crash) }

  run = setup.run(bytes)
  :crashed(crash) = run.ending else fail NoCrash { run }
  Specimen { bytes, crash, steps: run.steps, snapshots: Snapshots(setup.reader) }
}

// Makes the cut and the patches if the reader then crashes in the same way, within the limit.
pub fn Specimen.try_cut(
  edit self,
  setup: Setup,
  cut: Span,
  patches: [Patch],
  step_limit: Steps,
) -> Bool {
  require cut.start < cut.end <= @bytes.size, step_limit <= setup.max_steps
  claim @crash == old @crash
  claim @bytes.size == (old @bytes).size - if result { cut.size() } else { 0 }
  claim if not result { @bytes == old @bytes }

  // The file may be huge, so it's patched in place and not copied.
  undo = patches.map(patch => Patch { at: patch.at, byte: @bytes[patch.at] })
  apply(patches, edit @bytes)
  unchanged = first_change(cut, patches)
  spacing = snapshots.spacing_for(setup.reader, @steps)
  candidate = Input.without(@bytes, cut)
  trial = @snapshots.resume(setup.reader, candidate, unchanged, step_limit, spacing)
  @effort.add(trial)
  run = Run.of(trial.stopped, trial.outcome, setup.caller_count)
  if run.ending is not :crashed(found) or found != @crash {
    apply(undo, edit @bytes)
    return false
  }

  @bytes.remove_range(cut.start, cut.end)
  @steps = run.steps
  @snapshots.forget_after(unchanged)
  true
}

fn apply(patches: [Patch], edit bytes: [u8]) {
  claim is_patched(old bytes, patches, bytes)

  for patch in patches { bytes[patch.at] = patch.byte }
}

// Each byte has the value of one of its patches, or if it has none, the value that it had before.
spec fn is_patched(before: [u8], patches: [Patch], after: [u8]) -> Bool {
  after.size == before.size and every at in 0..after.size {
    if any patch in patches { patch.at == at } {
      any patch in patches { patch.at == at and patch.byte == after[at] }
    } else {
      after[at] == before[at]
    }
  }
}

fn first_change(cut: Span, patches: [Patch]) -> Size {
  claim result <= cut.start and every patch in patches { result <= patch.at }

  var first = cut.start
  for patch in patches { first = min(first, patch.at) }
  first
}

fn Effort.add(edit self, trial: snapshots.Trial) {
  @cuts_tried += 1
  @steps_run += trial.stopped.steps - trial.steps_skipped
  @steps_skipped += trial.steps_skipped
}
