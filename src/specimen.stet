// The smallest crashing input so far. Only this module can change it, so the search can propose
// any change that it likes.
import parallel
import ./borders
import ./checksums { Checksums }
import ./compiled { Code }
import ./copies
import ./crash { Crash, Run, Setup }
import ./derived { Derived }
import ./goals { Goal }
import ./input { Change, Input, Span }
import ./judge { Effort, Finding, Judge, Shortcuts }
import ./legs
import ./machine { Steps }
import ./mender { Mender }
import ./model
import ./runs
import ./snapshots
import ./sweep { Sweep }
import ./tracer { Notes }
import ./trial { Trial }

// After this many windows have had no good cut, the next are taken in batches.
const patience = 32

const max_windows_at_once = 16_384

pub type Specimen {
  pub readonly setup: read Setup,
  pub readonly bytes: List<u8>,
  pub readonly crash: Crash,

  // How long the reader takes to crash on these bytes.
  pub readonly steps: Steps,
  code: Code,
  help: Shortcuts,

  // This is none if the bytes have no copies, and no checksums to put right.
  pub readonly mender: Mender? = none,
  pub readonly core_count: Size,

  // How many windows have been tried since the last cut was made.
  refusals: Size = 0,
  pub readonly effort: Effort = Effort {},
}
  // Whatever cuts have been kept, a run from the start on these bytes crashes in this way.
  claim @setup.gives(@bytes, @crash) and @setup.end_on(@bytes)?.steps == @steps
  claim @code.reader == @setup.reader and @help.are_of(@setup.reader, @bytes)
  claim @bytes.size <= input.max_size and @core_count > 0

pub data NoCrash { run: Run }

// A trial has used up its steps.
pub data Hang {}

// Also returns the notes from the run that found the crash.
pub fn start(
  setup: Setup,
  take bytes: List<u8>,
  core_count: Size,
  leaves_checksums: Bool = false,
) -> (Specimen, Notes) {
  require bytes.size <= input.max_size, core_count > 0
  claim if succeeds { result.0.bytes == old bytes and result.0.setup == setup }
  claim if succeeds { result.1.marks.size() == (old bytes).size }
  claim if fails NoCrash { run } {
    run.tells_of(setup.end_on(old bytes), setup.caller_count) and run.ending is not :crashed(_)
  }

  var (notes, saved) = tracer.trace_with_snapshots(setup, bytes)
  if leaves_checksums { notes.derived.sums = Checksums() }
  run = notes.run
  :crashed(crash) = run.ending else fail NoCrash { run }
  code = compiled.compile(setup.reader)
  help = Shortcuts { saved }
  var best = Specimen { setup, bytes, crash, steps: run.steps, code, help, core_count }
  best.take_derived(edit notes)
  (best, notes)
}

// Traces the reader on these bytes, and keeps the snapshots, checksums and copies that come with
// that.
pub fn Specimen.trace(edit self) -> Notes {
  claim @is_like(old self) and result.marks.size() == @bytes.size

  earlier = if take @mender.take() is some(known) { known.into_derived() } else { Derived() }
  var (notes, saved) = tracer.trace_with_snapshots(@setup, @bytes, earlier)
  @take_derived(edit notes)
  @help.saved = saved
  @help.may_survey = true
  notes
}

// Brings just the checksums and their copies up to date, so that any that a change has left wrong
// stay wrong.
pub fn Specimen.find_checksums(edit self) {
  claim @is_like(old self)

  known = @mender.take() else return
  earlier = known.into_derived()
  sums = checksums.find(@setup, @bytes, earlier.sums)
  if sums.all.is_empty() { return }
  found = Derived { copies: copies.find(@setup, @bytes, views: [], sums, earlier.copies), sums }
  @mender = mender.of(@setup.reader, @bytes, found, @quick_limit())
}

// Moves a trace's checksums and copies into a new mender, if it has found any.
fn Specimen.take_derived(edit self, edit notes: Notes) {
  if notes.derived.is_empty() { return }
  has_sums = not notes.derived.sums.all.is_empty()
  found = replace(edit notes.derived, Derived())
  (@mender, notes.borders) = parallel.both_complete(
    () => mender.of(@setup.reader, @bytes, found, @quick_limit()),
    () => if has_sums { borders.find(@setup, @bytes) } else { borders.Borders() },
  )
}

pub spec fn Specimen.is_like(self, other: Specimen) -> Bool {
  @setup == other.setup
    and @crash == other.crash
    and @bytes == other.bytes
    and @steps == other.steps
}

pub spec fn is_no_worse(now: Specimen, before: Specimen) -> Bool {
  now.setup == before.setup and now.crash == before.crash and now.bytes.size <= before.bytes.size
}

// Many cuts send a reader into an endless loop, so most sweeps give up on a run that takes much
// longer than the one on these bytes.
pub fn Specimen.quick_limit(self) -> Steps {
  claim result <= @setup.max_steps

  @steps + min(@steps + 10_000, @setup.max_steps - @steps)
}

// What a change has to do to be kept.
pub spec fn Specimen.goal(self, step_limit: Int) -> Goal {
  Goal {
    reader: @setup.reader,
    bytes: @bytes,
    mender: @mender,
    crash: @crash,
    caller_count: @setup.caller_count,
    step_limit,
  }
}

// Makes the first of a sweep's changes with which the reader crashes in the same way, within the
// limit. Returns its cut, or none if they're all refused. If it's to stop at a hang, it fails as
// soon as it meets one, with no change made.
pub fn Specimen.take_next(
  edit self,
  plan: Sweep,
  step_limit: Steps,
  stops_at_hang: Bool = false,
) -> Span? {
  require step_limit <= @setup.max_steps
  proved require plan.end <= @bytes.size
  spec wanted = (old self).goal(step_limit).verdict(plan, 0, plan.window_count())
  claim @crash == old @crash and @setup == old @setup and @setup.gives(@bytes, @crash)
  claim if fails { stops_at_hang and @bytes == old @bytes }
  claim if succeeds { @bytes.size == (old @bytes).size - (result?.size() else 0) }
  claim if succeeds {
    if result is some(cut) { cut.is_cut_of((old @bytes).size) } else { @bytes == old @bytes }
  }

  // It's the change that plain runs would choose, one at a time, whatever shortcuts it takes.
  claim if succeeds {
    result == wanted?.cut
      and if wanted is some(change) { @bytes == input.changed(old @bytes, change) }
  }

  kept = try @first_kept(plan, step_limit, stops_at_hang)
  proof {
    runs.more_steps_end_alike(
      @setup.reader,
      input.changed(@bytes, kept.change),
      model.start(@setup.reader),
      step_limit,
      @setup.max_steps,
    )
  }

  @keep(kept.change, kept.steps)
  kept.change.cut
}

// Takes any missing snapshots for trials that leave this many bytes at the start as they are.
pub fn Specimen.take_snapshots(edit self, unchanged: Size) {
  claim @is_like(old self)

  @help.saved.extend(@code, @bytes, unchanged, @steps, snapshots.spacing_for(@setup.reader, @steps))
}

// Tries one change by itself, from the last snapshot that suits it.
pub fn Specimen.run_with(self, change: Change, step_limit: Steps) -> Run {
  require step_limit <= @setup.max_steps
  proved require change.fits(@bytes.size)
  spec file = input.changed(@bytes, change)
  claim if result.ends_in(@crash) { @can_keep(change, result.steps) }
  claim if step_limit == @setup.max_steps and @setup.gives(file, @crash) { result.ends_in(@crash) }
  claim if result.ending is not :out_of_steps { 0 <= result.steps <= step_limit }

  proof input.start_is_unchanged(@bytes, change)
  var attempt = Trial(@help.saved.latest(change.unchanged(), step_limit))
  outcome = attempt.finish(@code, Input.changed(@bytes, change), step_limit)
  proof {
    reader = @setup.reader
    runs.more_steps_end_alike(reader, file, model.start(reader), step_limit, @setup.max_steps)
  }

  Run.of(attempt.machine, outcome, @setup.caller_count)
}

// Whether the reader crashes in the same way once a change is made, and after this many steps.
pub spec fn Specimen.can_keep(self, change: Change, steps: Int) -> Bool {
  file = input.changed(@bytes, change)
  change.fits(@bytes.size) and @setup.gives(file, @crash) and @setup.end_on(file)?.steps == steps
}

pub fn Specimen.keep(edit self, change: Change, steps: Int) {
  proved require @can_keep(change, steps)
  claim @crash == old @crash and @setup == old @setup
  claim @bytes == input.changed(old @bytes, change)

  spec (bytes, help, unchanged) = (@bytes, @help, change.unchanged())
  change.apply(edit @bytes)
  @steps = steps
  @help.saved.forget_after(change.unchanged())
  @help.known.follow(change)
  proof {
    snapshots.outlast_change(help.saved, @help.saved, @setup.reader, bytes, @bytes, unchanged)
    legs.outlast_change(help.known, @help.known, @setup.reader, bytes, change)
  }

  limit = @quick_limit()
  if edit @mender is some(known) { known.follow(change, limit) }
  @refusals = 0
}

// This uses the plain machine, and no shortcuts.
pub fn Specimen.check_from_start(self) {
  if @setup.run(@bytes).ending != :crashed(@crash) {
    panic("the reduced input doesn't repeat the crash when it's run from the start")
  }
}

// No more windows are taken at once than have been refused in a row, which limits the work that's
// wasted on those after a good one.
fn Specimen.first_kept(
  edit self,
  plan: Sweep,
  step_limit: Steps,
  stops_at_hang: Bool,
) -> judge.Kept? {
  proved require plan.end <= @bytes.size
  spec goal = (old self).goal(step_limit)
  claim @is_like(old self)
  claim if fails {
    stops_at_hang
  } else {
    goal.is_true(result) and result?.change == goal.verdict(plan, 0, plan.window_count())
  }

  spacing = snapshots.spacing_for(@setup.reader, @steps)
  court = Judge {
    code: @code,
    bytes: @bytes,
    mender: @mender,
    crash: @crash,
    steps_to_crash: @steps,
    caller_count: @setup.caller_count,
    step_limit,
    crowd_limit: min(@quick_limit(), step_limit),
    watches_for_hang: stops_at_hang,
    core_count: plan.room_in_cuts(@mender).clamp(1, @core_count),
  }

  room = plan.room_in_windows(@mender)
  var first = 0
  while first < plan.window_count() {
    invariant 0 <= first <= plan.window_count() and goal.verdict(plan, 0, first) is none
    decreases (plan.window_count() - first, @refusals)

    is_in_turn = @refusals < patience or room == 0
    count = if is_in_turn { patience } else { min(@refusals, room) }
    end = min(first + count, plan.window_count())
    finding: Finding = if is_in_turn {
      court.search_in_turn(plan, first, end, edit @help, spacing)
    } else {
      @help.saved.extend(@code, @bytes, plan.window(first).start, step_limit, spacing)
      court.search_in_batches(plan, first, end, @help)
    }

    @effort.add(finding.effort)
    if finding.is_unsettled {
      if is_in_turn { fail Hang {} }
      @refusals = 0
      continue
    }

    proof {
      goals.verdicts_join(goal, plan, 0, first, end)
      goals.verdicts_join(goal, plan, 0, end, plan.window_count())
    }

    if finding.kept is not none { return finding.kept }
    @refusals = min(@refusals + end - first, max_windows_at_once)
    first = end
  }

  none
}
