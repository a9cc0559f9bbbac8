// The search: delta debugging, with ever smaller cuts.
//
// Each sweep goes from the end of the file to its start. That way, a cut doesn't move the bytes
// that are still to be tried, and what the reader has to run through after it is already small.
import ./crash { Setup }
import ./input { Span }
import ./machine { Steps }
import ./specimen { Specimen }

// Cuts of up to this size are tried at every offset.
const fine_size = 8

pub fn reduce(setup: Setup, take bytes: List<u8>) -> Specimen {
  claim if succeeds { result.bytes.size <= (old bytes).size }
  claim if succeeds { setup.run(result.bytes).ending == :crashed(result.crash) }

  var best = Specimen(setup, bytes)
  loop {
    size_before = best.bytes.size
    sweep_all_sizes(setup, edit best)
    if best.bytes.size == size_before { delete_single_bytes(setup, edit best) }
    if best.bytes.size == size_before { break }
  }

  if setup.run(best.bytes).ending != :crashed(best.crash) {
    panic("the reduced input doesn't repeat the crash when it's run from the start")
  }

  best
}

fn sweep_all_sizes(setup: Setup, edit best: Specimen) {
  var size = best.bytes.size
  while size > 0 {
    sweep(setup, edit best, size)
    size = min(if size > fine_size { max(size / 2, fine_size) } else { size - 1 }, best.bytes.size)
  }
}

// Slides a window of this size back over the file. Neighboring windows overlap.
fn sweep(setup: Setup, edit best: Specimen, size: Size) {
  stride = if size > fine_size { size / 2 } else { 1 }
  var end = best.bytes.size
  while end > 0 {
    window = Span { start: max(end - size, 0), end }
    if best.try_cut(setup, window, [], quick_limit(setup, best)) {
      end = window.start
    } else {
      end = if window.start == 0 { 0 } else { end - stride }
    }
  }
}

// Many cuts send a reader into an endless loop, so a sweep gives up on a run that takes much longer
// than the best input's does.
fn quick_limit(setup: Setup, best: Specimen) -> Steps {
  min(2 * best.steps + 10_000, setup.max_steps)
}

// The search only ends once this finds nothing, which is why no single byte can be deleted from the
// result. So it mustn't take any shortcut, such as the quick limit.
fn delete_single_bytes(setup: Setup, edit best: Specimen) {
  for at in reverse 0..best.bytes.size {
    _ = best.try_cut(setup, Span { start: at, end: at + 1 }, [], setup.max_steps)
  }
}
