import ./helpers { setup_of }
import ./sweep { Style }

// The loop puts snapshots between reading the length and using it.
const waits_then_skips = "read8 r1 | w: add r2, r2, 1 | jlt r2, 200, w | skip r1 | read8 r1 | abort"

fn specimen_of(setup: Setup, bytes: [u8]) -> Specimen { start(setup, bytes, 1).0 }

fn Specimen.first_cut(
  edit self,
  setup: Setup,
  size: Size,
  style: Style,
  step_limit: Steps,
) -> Span? {
  notes = tracer.trace_with_snapshots(setup, @bytes).0
  @take_next(Sweep(notes, @bytes.size, size, style), step_limit)
}

test "a cut is kept with its patches, or else nothing changes" {
  setup = setup_of(waits_then_skips)
  var best = specimen_of(setup, [3, 7, 8, 9, 1])
  expect best.first_cut(setup, 2, :bare, 1000) is none
  expect best.first_cut(setup, 4, :fine, 1000) is none
  expect best.first_cut(setup, 2, :fine, 10) is none
  expect best.bytes == [3, 7, 8, 9, 1]
  expect best.first_cut(setup, 2, :fine, 1000) == Span { start: 2, end: 4 }
  expect best.bytes == [1, 7, 1]
}

test "a snapshot that read a patched byte isn't used again" {
  setup = setup_of(waits_then_skips)
  var best = specimen_of(setup, [3, 7, 8, 9, 1])
  expect best.first_cut(setup, 1, :bare, 1000) is none
  expect best.first_cut(setup, 1, :fine, 1000) == Span { start: 3, end: 4 }
  expect best.first_cut(setup, 1, :fine, 1000) == Span { start: 2, end: 3 }
  expect best.bytes == [1, 7, 1]
}
