// The search: delta debugging, with ever smaller cuts.
//
// Each sweep goes from the end of the file to its start. That way, a cut doesn't move the bytes
// that are still to be tried, and what the reader has to run through after it is already small.
// It also lets one trace and one set of snapshots serve the whole sweep.
import ./blanker { needs_each_value }
import ./crash { Setup }
import ./goals
import ./input { Change, Span }
import ./machine { Steps }
import ./specimen { Specimen, is_no_worse }
import ./sweep { Style, Sweep }
import ./tracer { Notes }

// Cuts of up to this size are always tried at every offset.
const fine_size = 8

// Roughly how many steps to spend on trying larger cuts at every offset, when the search is stuck.
const blind_search_steps = 100_000_000

// What's known about the best input. It's all out of date once a cut has been made.
type Survey {
  notes: Notes,

  // Sweeps that found nothing, and so would find nothing again.
  fruitless: Set<(Size, Style)> = Set(),
}

type Search {
  best: Specimen,
  survey: Survey?,
  original_steps: Steps,

  // There's only one warning of a hang.
  may_warn: Bool = true,
}
  claim if @survey is some(known) { known.notes.marks.size() == @best.bytes.size }

// Reduces a file, and blanks it if a blank is given. The first time that deleting one byte uses up
// all of the steps, this calls `warn` with the steps that the best file so far takes, and those
// that the original does.
pub fn reduce(
  setup: Setup,
  take bytes: List<u8>,
  core_count: Size = 1,
  leaves_checksums: Bool = false,
  blank: u8? = none,
  warn: fn(Steps, Steps) = no_warning,
) -> Specimen {
  require core_count > 0, bytes.size <= input.max_size
  claim never panics
  claim fails == (setup.run(old bytes).ending is not :crashed(_))
  claim if succeeds { setup.run(old bytes).ending == :crashed(result.crash) }
  claim if succeeds { result.bytes.size <= (old bytes).size }
  claim if succeeds { setup.run(result.bytes).ending == :crashed(result.crash) }
  claim if succeeds {
    every at in 0..result.bytes.size {
      setup.run(result.bytes.without(at)).ending != :crashed(result.crash)
    }
  }

  claim if succeeds and blank is some(byte) {
    every at in 0..result.bytes.size {
      result.bytes[at] == byte
        or setup.run(result.bytes.with_item_at(at, byte)).ending != :crashed(result.crash)
    }
  }

  (best, notes) = specimen.start(setup, bytes, core_count, leaves_checksums)
  var search = Search { original_steps: best.steps, best, survey: Survey { notes } }
  search.cut_down(warn)
  if blank is some(byte) { search.blank(byte, warn) }
  search.best.check_from_start()
  take search.best
}

// This is only here for its claim, that `reduce` ends unless `warn` holds it up. That can't be
// claimed of every call, since the command's warning waits until standard error takes it.
pub fn reduction_ends(
  setup: Setup,
  take bytes: List<u8>,
  core_count: Size,
  leaves_checksums: Bool,
  blank: u8?,
) {
  require core_count > 0, bytes.size <= input.max_size
  claim terminates

  _ = reduce(setup, bytes, core_count, leaves_checksums, blank, no_warning)
}

pub fn no_warning(_best_steps: Steps, _original_steps: Steps) {}

spec fn needs_each_byte(best: Specimen) -> Bool {
  every at in 0..best.bytes.size { not best.setup.gives(best.bytes.without(at), best.crash) }
}

fn Search.cut_down(edit self, warn: fn(Steps, Steps)) {
  claim is_no_worse(@best, old @best) and needs_each_byte(@best)

  loop {
    // The crash is the original's throughout, and the file never grows.
    invariant is_no_worse(@best, old @best)

    size_before = @best.bytes.size
    @sweep_all_sizes()
    if @best.bytes.size == size_before { @search_blindly() }
    if @best.bytes.size < size_before { continue }

    // The search only ends once this last check finds nothing, which is why no single byte can be
    // deleted.
    @run_sweep(1, :bare, warn)
    if @best.bytes.size == size_before { return }
  }
}

// Blanking may let bytes be deleted, and that may let more be blanked, so the two take turns.
fn Search.blank(edit self, blank: u8, warn: fn(Steps, Steps)) {
  proved require needs_each_byte(@best)
  claim is_no_worse(@best, old @best) and needs_each_byte(@best) and needs_each_value(@best, blank)

  // Blanking puts the survey out of date, though the file's size stays the same.
  @survey = none
  if not blanker.blank_all(edit @best, blank) { return }
  loop {
    // No byte can be blanked, so all is done once none can be deleted either.
    invariant is_no_worse(@best, old @best) and needs_each_value(@best, blank) and @survey is none
    decreases @best.bytes.size

    // This is the last check again, which is quick now that most bytes are like their neighbors.
    size_before = @best.bytes.size
    @run_sweep(1, :distinct, warn)
    if @best.bytes.size == size_before { return }
    _ = blanker.blank_all(edit @best, blank)
  }
}

fn Search.sweep_all_sizes(edit self) {
  claim is_no_worse(@best, old @best)

  var size = @best.bytes.size
  while size > 0 {
    is_fine = size <= fine_size
    @run_sweep(size, if is_fine { :fine } else { :coarse })
    size = min(if is_fine { size - 1 } else { max(size / 2, fine_size) }, @best.bytes.size)
  }
}

// Looks for cuts that the trace gives no hint of. This comes late, since a blind cut that happens
// to keep the crash can leave a tangle that's hard to reduce.
fn Search.search_blindly(edit self) {
  claim is_no_worse(@best, old @best)

  size_before = @best.bytes.size
  largest = min(blind_search_steps / (size_before + 1) / (@best.steps + 1000), size_before)
  for size in reverse fine_size + 1..largest + 1 {
    @run_sweep(size, :fine)
    if @best.bytes.size < size_before { return }
  }
}

// Only a plain sweep gives its trials all of the steps, so only it can find a hang to warn of.
fn Search.run_sweep(edit self, size: Size, style: Style, warn: fn(Steps, Steps) = no_warning) {
  spec is_last_check = style.is_plain() and size == 1

  require size > if style is :coarse { 1 } else { 0 }

  claim is_no_worse(@best, old @best)
  claim if @best.bytes.size < (old @best).bytes.size {
    @survey is none
  } else {
    @best.bytes == (old @best).bytes and if is_last_check { needs_each_byte(@best) }
  }

  if not style.is_plain() and @survey?.fruitless.has((size, style)) == true { return }
  var known = @survey.take() else Survey { notes: @best.trace() }
  size_before = @best.bytes.size
  var plan = Sweep(known.notes, size_before, size, style)
  loop {
    invariant is_no_worse(@best, old @best) and plan.end <= @best.bytes.size
    invariant if @best.bytes.size == size_before {
      @best.bytes == (old @best).bytes and if is_last_check { plan.tries_each_byte(size_before) }
    }

    decreases (@best.bytes.size, Int(@may_warn))

    proof if is_last_check and @best.bytes.size == size_before {
      goals.each_byte_is_tried(@best.goal(@best.setup.max_steps), plan, size_before)
    }

    step_limit = if style.is_plain() { @best.setup.max_steps } else { @best.quick_limit() }
    next = @best.take_next(
      plan,
      step_limit,
      stops_at_hang: style.is_plain() and @may_warn,
    ) catch _ {
      warn(@best.steps, @original_steps)
      @may_warn = false
      continue
    }

    cut = next else break
    plan.pass(if style is :distinct { widen(edit @best, cut) } else { cut })
  }

  if @best.bytes.size == size_before {
    known.fruitless.add((size, style))
    @survey = known
  }
}

// Where one byte could go after blanking, many often can, so this makes ever larger cuts just
// before one that has been made. Returns all that's gone.
fn widen(edit best: Specimen, made: Span) -> Span {
  proved require made.start < made.end and made.start <= best.bytes.size
  claim is_no_worse(best, old best) and result.start <= min(made.start, best.bytes.size)

  var gone = made
  while gone.start > 0 {
    decreases gone.start

    cut = Span { start: max(gone.start - gone.size(), 0), end: gone.start }
    change = Change(cut)
    run = best.run_with(change, best.quick_limit())
    if not run.ends_in(best.crash) { break }
    best.keep(change, run.steps)
    gone = gone.joined_with(cut)
  }

  gone
}
