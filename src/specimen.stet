// The smallest crashing input so far. Only this module can change it, so the search can propose
// any cut that it likes.
import ./compiled { Code }
import ./crash { Crash, Run, Setup }
import ./input { Span }
import ./judge { Effort, Finding, Judge, Shortcuts }
import ./machine { Steps }
import ./snapshots
import ./sweep { Sweep }
import ./tracer { Notes }

// After this many windows have had no good cut, the next are taken in batches.
const patience = 32

const max_windows_at_once = 16_384

pub type Specimen {
  pub readonly bytes: List<u8>,
  pub readonly crash: Crash,

  // How long the reader takes to crash on these bytes.
  pub readonly steps: Int,
  code: Code,
  help: Shortcuts,
  core_count: Size,

  // How many windows have been tried since the last cut was made.
  refusals: Size = 0,
  pub readonly effort: Effort = Effort {},
}

pub data NoCrash { run: Run }

// Also returns the notes from the run that found the crash.
pub fn start(setup: Setup, take bytes: List<u8>, core_count: Size) -> (Specimen, Notes) {
  claim if succeeds {
    result.0.bytes == old bytes and setup.gives(old bytes, result.0.crash)
  }

  claim if fails NoCrash { run } {
    run.tells_of(setup.end_on(old bytes), setup.caller_count) and run.ending is not :crashed(_)
  }

  (notes, saved) = tracer.trace_with_snapshots(setup, bytes)
  run = notes.run
  :crashed(crash) = run.ending else fail NoCrash { run }
  code = compiled.compile(setup.reader)
  (Specimen { bytes, crash, steps: run.steps, code, help: Shortcuts { saved }, core_count }, notes)
}

// Traces the reader on these bytes, and keeps the snapshots that come with that.
pub fn Specimen.trace(edit self, setup: Setup) -> Notes {
  claim @crash == old @crash and @bytes == old @bytes

  (notes, saved) = tracer.trace_with_snapshots(setup, @bytes)
  @help.saved = saved
  @help.may_survey = true
  notes
}

// Many cuts send a reader into an endless loop, so most sweeps give up on a run that takes much
// longer than the one on these bytes.
pub fn Specimen.quick_limit(self, setup: Setup) -> Steps {
  @steps + min(@steps + 10_000, setup.max_steps - @steps)
}

// Makes the first of a sweep's changes with which the reader crashes in the same way, within the
// limit. Returns its cut, or none if they're all refused.
pub fn Specimen.take_next(edit self, setup: Setup, plan: Sweep, step_limit: Steps) -> Span? {
  require step_limit <= setup.max_steps
  claim @crash == old @crash
  claim @bytes.size == (old @bytes).size - (result?.size() else 0)
  claim if result is none { @bytes == old @bytes }

  kept = try @first_kept(setup, plan, step_limit)
  kept.change.apply(edit @bytes)
  @steps = kept.steps
  @help.saved.forget_after(kept.change.unchanged())
  @help.known.follow(kept.change)
  @refusals = 0
  kept.change.cut
}

// No more windows are taken at once than have been refused in a row, which limits the work that's
// wasted on those after a good one.
fn Specimen.first_kept(edit self, setup: Setup, plan: Sweep, step_limit: Steps) -> judge.Kept? {
  claim @crash == old @crash and @bytes == old @bytes

  spacing = snapshots.spacing_for(setup.reader, @steps)
  court = Judge {
    code: @code,
    bytes: @bytes,
    crash: @crash,
    steps_to_crash: @steps,
    caller_count: setup.caller_count,
    step_limit,
    crowd_limit: min(@quick_limit(setup), step_limit),
    core_count: @core_count,
  }

  var first = 0
  while first < plan.window_count() {
    end = min(first + @refusals.clamp(patience, max_windows_at_once), plan.window_count())
    finding: Finding = if @refusals < patience {
      court.search_in_turn(plan, first, end, edit @help, spacing)
    } else {
      @help.saved.extend(@code, @bytes, plan.window(first).start, step_limit, spacing)
      court.search_in_batches(plan, first, end, @help)
    }

    @effort.add(finding.effort)
    if finding.kept is not none { return finding.kept }
    @refusals += end - first
    first = end
  }

  none
}
