// The search: delta debugging, with ever smaller cuts.
//
// Each sweep goes from the end of the file to its start. That way, a cut doesn't move the bytes
// that are still to be tried, and what the reader has to run through after it is already small.
// It also lets one trace and one set of snapshots serve the whole sweep.
import ./blanker
import ./crash { Setup }
import ./goals
import ./input { Span }
import ./machine { Steps }
import ./specimen { Specimen }
import ./sweep { Style, Sweep }
import ./tracer { Notes }

// Cuts of up to this size are always tried at every offset.
const fine_size = 8

// Roughly how many steps to spend on trying larger cuts at every offset, when the search is stuck.
const blind_search_steps = 100_000_000

// What's known about the best input. It's all out of date once a cut has been made.
type Survey {
  notes: Notes,

  // Sweeps that found nothing, and so would find nothing again.
  fruitless: Set<(Size, Style)> = Set(),
}

// A search can stop at a hang, so that its caller can say so, and then go on as if it hadn't.
pub type Search { pub readonly best: Specimen, survey: Survey?, stage: Stage = :sweeping }
  claim is_up_to_date(@survey, @best) and if @stage is :done { needs_each_byte(@best) }

type Stage =
  | sweeping
  | checking(end: Size)  // The last check stopped here, after it had made a cut.
  | done

// The whole search. The command takes the same steps, and warns of a hang between them.
pub fn reduce(
  setup: Setup,
  take bytes: List<u8>,
  core_count: Size = 1,
  leaves_checksums: Bool = false,
  blank: u8? = none,
) -> Specimen {
  require core_count > 0, bytes.size <= input.max_size
  claim never panics
  claim terminates
  claim fails == (setup.run(old bytes).ending is not :crashed(_))
  claim if succeeds { setup.run(old bytes).ending == :crashed(result.crash) }
  claim if succeeds { result.bytes.size <= (old bytes).size }
  claim if succeeds { setup.run(result.bytes).ending == :crashed(result.crash) }
  claim if succeeds {
    every at in 0..result.bytes.size {
      setup.run(result.bytes.without(at)).ending != :crashed(result.crash)
    }
  }

  claim if succeeds and blank is some(byte) {
    every at in 0..result.bytes.size {
      result.bytes[at] == byte
        or setup.run(result.bytes.with_item_at(at, byte)).ending != :crashed(result.crash)
    }
  }

  var search = start(setup, bytes, core_count, leaves_checksums)
  var may_warn = not search.run_until_hang()
  var best = search.finish()
  if blank is some(byte) {
    blanker.blank_file(edit best, byte, edit may_warn, _ => {})
  }

  best
}

pub fn start(
  setup: Setup,
  take bytes: List<u8>,
  core_count: Size,
  leaves_checksums: Bool,
) -> Search {
  require core_count > 0, bytes.size <= input.max_size
  claim fails == (setup.run(old bytes).ending is not :crashed(_))
  claim if succeeds { setup.run(old bytes).ending == :crashed(result.best.crash) }
  claim if succeeds {
    result.best.setup == setup and result.best.bytes == old bytes
  }

  (best, notes) = specimen.start(setup, bytes, core_count, leaves_checksums)
  Search { best, survey: Survey { notes } }
}

// Returns whether it stopped because a deletion in the last check has just used up its steps.
pub fn Search.run_until_hang(edit self) -> Bool {
  claim is_no_worse(@best, old @best)

  if @stage is :sweeping {
    @stage = go_on(edit @best, edit @survey, stops_at_hang: true)
  }

  @stage is not :done
}

pub fn Search.finish(take self) -> Specimen {
  claim is_no_worse(result, old @best) and needs_each_byte(result)

  Search { best: stopped, survey: known, stage } = take self
  var best = stopped, survey = known
  if stage is :checking(end) { _ = run_sweep(edit best, edit survey, 1, :bare, end: end) }
  if stage is not :done { _ = go_on(edit best, edit survey, stops_at_hang: false) }
  best.check_from_start()
  best
}

// Going on after a hang costs little, since the survey knows which sweeps have found nothing.
fn go_on(edit best: Specimen, edit survey: Survey?, stops_at_hang: Bool) -> Stage {
  proved require is_up_to_date(survey, best)
  claim is_no_worse(best, old best) and is_up_to_date(survey, best)
  claim if result is :done { needs_each_byte(best) } else { stops_at_hang }

  loop {
    // The crash is the original's throughout, and the file never grows.
    invariant is_no_worse(best, old best) and is_up_to_date(survey, best)

    size_before = best.bytes.size
    sweep_all_sizes(edit best, edit survey)
    if best.bytes.size == size_before { search_blindly(edit best, edit survey) }
    if best.bytes.size < size_before { continue }

    // The search only ends once this finds nothing, which is why no single byte can be deleted.
    if run_sweep(edit best, edit survey, 1, :bare, stops_at_hang) is some(end) {
      return if best.bytes.size == size_before { :sweeping } else { :checking(end) }
    }

    if best.bytes.size == size_before { return :done }
  }
}

pub spec fn needs_each_byte(best: Specimen) -> Bool {
  every at in 0..best.bytes.size { not best.setup.gives(best.bytes.without(at), best.crash) }
}

spec fn is_up_to_date(survey: Survey?, best: Specimen) -> Bool {
  if survey is some(known) { known.notes.marks.size() == best.bytes.size }
}

pub spec fn is_no_worse(now: Specimen, before: Specimen) -> Bool {
  now.setup == before.setup and now.crash == before.crash and now.bytes.size <= before.bytes.size
}

fn sweep_all_sizes(edit best: Specimen, edit survey: Survey?) {
  proved require is_up_to_date(survey, best)
  claim is_no_worse(best, old best) and is_up_to_date(survey, best)

  var size = best.bytes.size
  while size > 0 {
    is_fine = size <= fine_size
    _ = run_sweep(edit best, edit survey, size, if is_fine { :fine } else { :coarse })
    size = min(if is_fine { size - 1 } else { max(size / 2, fine_size) }, best.bytes.size)
  }
}

// Looks for cuts that the trace gives no hint of. This comes late, since a blind cut that happens
// to keep the crash can leave a tangle that's hard to reduce.
fn search_blindly(edit best: Specimen, edit survey: Survey?) {
  proved require is_up_to_date(survey, best)
  claim is_no_worse(best, old best) and is_up_to_date(survey, best)

  size_before = best.bytes.size
  largest = min(blind_search_steps / (size_before + 1) / (best.steps + 1000), size_before)
  for size in reverse fine_size + 1..largest + 1 {
    _ = run_sweep(edit best, edit survey, size, :fine)
    if best.bytes.size < size_before { return }
  }
}

// Sweeps back from `end`, or the file's end. If it stops at a hang, it returns where it had got to.
fn run_sweep(
  edit best: Specimen,
  edit survey: Survey?,
  size: Size,
  style: Style,
  stops_at_hang: Bool = false,
  end: Size? = none,
) -> Size? {
  spec is_last = style is :bare and size == 1 and end is none

  require size > if style is :coarse { 1 } else { 0 }
  proved require is_up_to_date(survey, best)

  claim is_no_worse(best, old best) and is_up_to_date(survey, best)
  claim if result is not none { stops_at_hang }
  claim if is_last and result is none and best.bytes.size == (old best).bytes.size {
    needs_each_byte(best)
  }

  var known = survey.take() else Survey { notes: best.trace() }
  size_before = best.bytes.size
  var stopped_at: Size? = none
  if style is :bare or not known.fruitless.has((size, style)) {
    var plan = Sweep(known.notes, size_before, size, style)
    if end is some(at) and at < size_before { plan.pass(Span { start: at, end: at }) }
    loop {
      invariant is_no_worse(best, old best) and plan.end <= best.bytes.size
      invariant if is_last and best.bytes.size == size_before { plan.tries_each_byte(size_before) }
      decreases best.bytes.size

      proof if is_last and best.bytes.size == size_before {
        goals.each_byte_is_tried(best.goal(best.setup.max_steps), plan, size_before)
      }

      next = best.take_next(plan, limit_for(style, best), stops_at_hang) catch _ {
        stopped_at = plan.end
        break
      }

      cut = next else break
      plan.pass(cut)
    }
  }

  if best.bytes.size == size_before {
    known.fruitless.add((size, style))
    survey = known
  }

  stopped_at
}

// The last sweep, of single bytes, mustn't give up on a slow run.
fn limit_for(style: Style, best: Specimen) -> Steps {
  if style is :bare { best.setup.max_steps } else { best.quick_limit() }
}
