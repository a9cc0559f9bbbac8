import ./helpers { setup_of }
import ./input { Patch, Span }

// The loop puts snapshots between reading the length and using it.
const waits_then_skips = "read8 r1 | w: add r2, r2, 1 | jlt r2, 200, w | skip r1 | read8 r1 | abort"

test "a cut is kept with its patches, or else nothing changes" {
  setup = setup_of(waits_then_skips)
  var best = Specimen(setup, [3, 7, 8, 9, 1])
  cut = Span { start: 1, end: 3 }
  expect not best.try_change(setup, Change(cut), 1000)
  expect not best.try_change(
    setup,
    Change(cut, [Patch { at: 0, byte: 1 }, Patch { at: 0, byte: 2 }]),
    1000,
  )
  expect not best.try_change(setup, Change(cut, [Patch { at: 0, byte: 1 }]), 10)
  expect best.bytes == [3, 7, 8, 9, 1]
  expect best.try_change(setup, Change(cut, [Patch { at: 0, byte: 1 }]), 1000)
  expect best.bytes == [1, 9, 1]
}

test "a snapshot that read a patched byte isn't used again" {
  setup = setup_of(waits_then_skips)
  var best = Specimen(setup, [3, 7, 8, 9, 1])
  expect not best.try_change(setup, Change(Span { start: 4, end: 5 }), 1000)
  expect best.try_change(setup, Change(Span { start: 3, end: 4 }, [Patch { at: 0, byte: 0 }]), 1000)
  expect best.try_change(setup, Change(Span { start: 2, end: 4 }), 1000)
}
