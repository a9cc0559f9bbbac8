// The search: delta debugging, with ever smaller cuts.
//
// Each sweep goes from the end of the file to its start. That way, a cut doesn't move the bytes
// that are still to be tried, and what the reader has to run through after it is already small.
// It also lets one trace and one set of snapshots serve the whole sweep.
import ./crash { Setup }
import ./input { Span }
import ./lengths
import ./machine { Steps }
import ./specimen { Specimen }
import ./tracer { Notes }

// Cuts of up to this size are tried at every offset.
const fine_size = 8

pub fn reduce(setup: Setup, take bytes: List<u8>) -> Specimen {
  claim if succeeds { result.bytes.size <= (old bytes).size }
  claim if succeeds { setup.run(result.bytes).ending == :crashed(result.crash) }

  var best = Specimen(setup, bytes)
  loop {
    size_before = best.bytes.size
    sweep_all_sizes(setup, edit best)
    if best.bytes.size == size_before { delete_single_bytes(setup, edit best) }
    if best.bytes.size == size_before { break }
  }

  if setup.run(best.bytes).ending != :crashed(best.crash) {
    panic("the reduced input doesn't repeat the crash when it's run from the start")
  }

  best
}

fn sweep_all_sizes(setup: Setup, edit best: Specimen) {
  var size = best.bytes.size, notes = tracer.trace(setup, best.bytes)
  while size > 0 {
    if notes.marks.size != best.bytes.size { notes = tracer.trace(setup, best.bytes) }
    sweep(setup, edit best, notes, size)
    size = min(if size > fine_size { max(size / 2, fine_size) } else { size - 1 }, best.bytes.size)
  }
}

// Slides a window of this size back over the file. Neighboring windows overlap.
fn sweep(setup: Setup, edit best: Specimen, notes: Notes, size: Size) {
  stride = if size > fine_size { size / 2 } else { 1 }
  var end = best.bytes.size, made = List<Span>()
  while end > 0 {
    window = Span { start: max(end - size, 0), end }
    if try_with_lengths(setup, edit best, window, notes.lengths.adjustments(window, made)) {
      made.push(window)
      end = window.start
    } else {
      end = if window.start == 0 { 0 } else { end - stride }
    }
  }
}

// Tries a cut with all of its lengths adjusted, then all but the innermost, which may be what
// causes the crash, and then none.
fn try_with_lengths(
  setup: Setup,
  edit best: Specimen,
  cut: Span,
  adjustments: [lengths.Adjustment],
) -> Bool {
  for left_out in 0..min(adjustments.size, 2) {
    patches = lengths.patches_for(adjustments[left_out..], best.bytes)
    if best.try_cut(setup, cut, patches, quick_limit(setup, best)) { return true }
  }

  best.try_cut(setup, cut, [], quick_limit(setup, best))
}

// Many cuts send a reader into an endless loop, so a sweep gives up on a run that takes much longer
// than the best input's does.
fn quick_limit(setup: Setup, best: Specimen) -> Steps {
  min(2 * best.steps + 10_000, setup.max_steps)
}

// The search only ends once this finds nothing, which is why no single byte can be deleted from the
// result. So it mustn't take any shortcut, such as the quick limit.
fn delete_single_bytes(setup: Setup, edit best: Specimen) {
  for at in reverse 0..best.bytes.size {
    _ = best.try_cut(setup, Span { start: at, end: at + 1 }, [], setup.max_steps)
  }
}
