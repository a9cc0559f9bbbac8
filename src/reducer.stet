// The search: delta debugging, with ever smaller cuts.
//
// Each sweep goes from the end of the file to its start. That way, a cut doesn't move the bytes
// that are still to be tried, and what the reader has to run through after it is already small.
// It also lets one trace and one set of snapshots serve the whole sweep.
import ./crash { Setup }
import ./input { Change, Span }
import ./lengths
import ./machine { Steps }
import ./proposals
import ./specimen { Specimen }
import ./tracer { Notes }

// Cuts of up to this size are always tried at every offset.
const fine_size = 8

// Roughly how many steps to spend on trying larger cuts at every offset, when the search is stuck.
const blind_search_steps = 100_000_000

pub fn reduce(setup: Setup, take bytes: List<u8>) -> Specimen {
  claim fails == (setup.run(old bytes).ending is not :crashed(_))
  claim if succeeds { setup.run(old bytes).ending == :crashed(result.crash) }
  claim if succeeds { result.bytes.size <= (old bytes).size }
  claim if succeeds { setup.run(result.bytes).ending == :crashed(result.crash) }

  var best = Specimen(setup, bytes)
  loop {
    size_before = best.bytes.size
    sweep_all_sizes(setup, edit best)
    if best.bytes.size == size_before { search_blindly(setup, edit best) }
    if best.bytes.size == size_before { delete_single_bytes(setup, edit best) }
    if best.bytes.size == size_before { break }
  }

  if setup.run(best.bytes).ending != :crashed(best.crash) {
    panic("the reduced input doesn't repeat the crash when it's run from the start")
  }

  best
}

spec fn is_no_worse(now: Specimen, before: Specimen) -> Bool {
  now.crash == before.crash and now.bytes.size <= before.bytes.size
}

fn sweep_all_sizes(setup: Setup, edit best: Specimen) {
  claim is_no_worse(best, old best)

  var size = best.bytes.size, notes = tracer.trace(setup, best.bytes)
  while size > 0 {
    if notes.marks.size() != best.bytes.size { notes = tracer.trace(setup, best.bytes) }
    is_fine = size <= fine_size
    sweep(setup, edit best, notes, size, is_fine)
    size = min(if is_fine { size - 1 } else { max(size / 2, fine_size) }, best.bytes.size)
  }
}

// Looks for cuts that the trace gives no hint of. This comes late, since a blind cut that happens
// to keep the crash can leave a tangle that's hard to reduce.
fn search_blindly(setup: Setup, edit best: Specimen) {
  claim is_no_worse(best, old best)

  size_before = best.bytes.size
  largest = min(blind_search_steps / (size_before + 1) / (best.steps + 1000), size_before)
  if largest <= fine_size { return }
  notes = tracer.trace(setup, best.bytes)
  for size in reverse fine_size + 1..largest + 1 {
    sweep(setup, edit best, notes, size, is_fine: true)
    if best.bytes.size < size_before { return }
  }
}

// Slides a window of this size back over the file. A fine sweep tries the window itself at every
// offset. Otherwise it moves by half its size, and the trace suggests cuts inside it.
fn sweep(setup: Setup, edit best: Specimen, notes: Notes, size: Size, is_fine: Bool) {
  claim is_no_worse(best, old best)

  var end = best.bytes.size, made = List<Span>()
  while end > 0 {
    window = Span { start: max(end - size, 0), end }
    end = if window.start == 0 { 0 } else if is_fine { end - 1 } else { end - size / 2 }
    cuts: List<Span> = if is_fine { [window] } else { proposals.for_window(notes, window) }
    for cut in cuts {
      if try_with_lengths(setup, edit best, cut, notes.lengths.adjustments(cut, made)) {
        made.push(cut)
        end = cut.start
        break
      }
    }
  }
}

// Tries a cut with all of its lengths adjusted, then all but the innermost, which may be what
// causes the crash, and then none.
fn try_with_lengths(
  setup: Setup,
  edit best: Specimen,
  cut: Span,
  adjustments: [lengths.Adjustment],
) -> Bool {
  claim is_no_worse(best, old best)

  for left_out in 0..min(adjustments.size, 2) {
    patches = lengths.patches_for(adjustments[left_out..], best.bytes)
    if best.try_change(setup, Change(cut, patches), quick_limit(setup, best)) { return true }
  }

  best.try_change(setup, Change(cut), quick_limit(setup, best))
}

// Many cuts send a reader into an endless loop, so a sweep gives up on a run that takes much longer
// than the best input's does.
fn quick_limit(setup: Setup, best: Specimen) -> Steps {
  min(2 * best.steps + 10_000, setup.max_steps)
}

// The search only ends once this finds nothing, which is why no single byte can be deleted from the
// result. So it mustn't take any shortcut, such as the quick limit.
fn delete_single_bytes(setup: Setup, edit best: Specimen) {
  claim is_no_worse(best, old best)

  for at in reverse 0..best.bytes.size {
    _ = best.try_change(setup, Change(Span { start: at, end: at + 1 }), setup.max_steps)
  }
}
