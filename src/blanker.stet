// Sets to one value, the blank, every byte of a reduced file that its crash can do without.
import ./input { Change, Patch, Span }
import ./specimen { Specimen }

pub fn blank_file(edit best: Specimen, blank: u8) {
  while sweep(edit best, blank) {}
  best.check_from_start()
}

// Returns whether it blanked any byte.
fn sweep(edit best: Specimen, blank: u8) -> Bool {
  var has_blanked = false
  for at in 0..best.bytes.size {
    if best.bytes[at] == blank { continue }
    no_cut = Span { start: best.bytes.size, end: best.bytes.size }
    change = Change(no_cut, [Patch { at, byte: blank }])
    run = best.run_with(change, best.setup.max_steps)
    if run.ends_in(best.crash) {
      best.keep(change, run.steps)
      has_blanked = true
    }
  }

  has_blanked
}
