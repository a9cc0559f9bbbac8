// Sets to one value, the blank, every byte of a reduced file that its crash can do without.
import ./input { Change, Patch, Span }
import ./machine { Steps }
import ./specimen { Specimen }
import ./sweep { Sweep }

// Blanking may let bytes be deleted, and that may let more be blanked, so the two take turns. If
// `may_warn` is set, then the first deletion that uses up its steps clears it, and calls `warn`
// with the steps that the best file takes.
pub fn blank_file(edit best: Specimen, blank: u8, edit may_warn: Bool, warn: fn(Steps)) {
  if not blank_all(edit best, blank) { return }
  while delete_bytes(edit best, edit may_warn, warn) { _ = blank_all(edit best, blank) }
  best.check_from_start()
}

// The search's last check again, which is quick now that most bytes are the same as their
// neighbors. Returns whether it deleted any.
fn delete_bytes(edit best: Specimen, edit may_warn: Bool, warn: fn(Steps)) -> Bool {
  size_before = best.bytes.size
  notes = best.trace()
  var plan = Sweep(notes, size_before, 1, :distinct)
  loop {
    next = best.take_next(plan, best.setup.max_steps, stops_at_hang: may_warn) catch _ {
      warn(best.steps)
      may_warn = false
      continue
    }

    cut = next else return best.bytes.size < size_before
    plan.pass(widen(edit best, cut))
  }
}

// Where one byte could go, many often can, so this makes ever larger cuts just before one that has
// been made. Returns all that's gone.
fn widen(edit best: Specimen, made: Span) -> Span {
  var gone = made
  while gone.start > 0 {
    cut = Span { start: max(gone.start - gone.size(), 0), end: gone.start }
    change = Change(cut)
    run = best.run_with(change, best.quick_limit())
    if not run.ends_in(best.crash) { break }
    best.keep(change, run.steps)
    gone = gone.joined_with(cut)
  }

  gone
}

// Returns whether it blanked any byte.
fn blank_all(edit best: Specimen, blank: u8) -> Bool {
  var has_blanked = false
  while blank_each(edit best, blank) { has_blanked = true }
  has_blanked
}

fn blank_each(edit best: Specimen, blank: u8) -> Bool {
  var has_blanked = false
  for at in 0..best.bytes.size {
    if best.bytes[at] == blank { continue }
    no_cut = Span { start: best.bytes.size, end: best.bytes.size }
    change = Change(no_cut, [Patch { at, byte: blank }])
    run = best.run_with(change, best.setup.max_steps)
    if run.ends_in(best.crash) {
      best.keep(change, run.steps)
      has_blanked = true
    }
  }

  has_blanked
}
