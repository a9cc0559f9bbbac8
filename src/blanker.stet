// Sets to one value, the blank, every byte of a reduced file that its crash can do without.
import parallel
import ./crash { Run }
import ./groups { Groups }
import ./input { Change, Patch, Span }
import ./machine { Steps }
import ./specimen { Specimen }
import ./sweep { Sweep }

// One trial blanks no more bytes than this, since each takes a patch.
const max_at_once = 1 << 17

const max_windows_at_once = 64

// Blanking may let bytes be deleted, and that may let more be blanked, so the two take turns. If
// `may_warn` is set, then the first deletion that uses up its steps clears it, and calls `warn`
// with the steps that the best file takes.
pub fn blank_file(edit best: Specimen, blank: u8, edit may_warn: Bool, warn: fn(Steps)) {
  if not blank_all(edit best, blank) { return }
  while delete_bytes(edit best, edit may_warn, warn) { _ = blank_all(edit best, blank) }
  best.check_from_start()
}

// The search's last check again, which is quick now that most bytes are the same as their
// neighbors. Returns whether it deleted any.
fn delete_bytes(edit best: Specimen, edit may_warn: Bool, warn: fn(Steps)) -> Bool {
  size_before = best.bytes.size
  notes = best.trace()
  var plan = Sweep(notes, size_before, 1, :distinct)
  loop {
    next = best.take_next(plan, best.setup.max_steps, stops_at_hang: may_warn) catch _ {
      warn(best.steps)
      may_warn = false
      continue
    }

    cut = next else return best.bytes.size < size_before
    plan.pass(widen(edit best, cut))
  }
}

// Where one byte could go, many often can, so this makes ever larger cuts just before one that has
// been made. Returns all that's gone.
fn widen(edit best: Specimen, made: Span) -> Span {
  var gone = made
  while gone.start > 0 {
    cut = Span { start: max(gone.start - gone.size(), 0), end: gone.start }
    change = Change(cut)
    run = best.run_with(change, best.quick_limit())
    if not run.ends_in(best.crash) { break }
    best.keep(change, run.steps)
    gone = gone.joined_with(cut)
  }

  gone
}

// Returns whether it blanked any byte.
fn blank_all(edit best: Specimen, blank: u8) -> Bool {
  best.find_checksums()
  uses = groups.uses_of(best.setup, best.bytes)
  var blanker = Blanker { blank, is_fresh: List.filled(best.bytes.size, true) }
  var has_blanked = false, is_backward = false
  while blanker.blank_some(edit best, uses, is_backward) {
    has_blanked = true

    // Each byte may be waiting for the one before it, or for the one after it.
    is_backward = not is_backward
  }

  has_blanked
}

type Blanker {
  blank: u8,

  // The bytes that haven't been blanked yet. Putting a checksum right may undo an earlier blanking,
  // so that's only done for the sake of one of these, or it could go on forever.
  is_fresh: List<Bool>,
}

// A change that keeps the crash, and how long the reader then takes.
type Kept { change: Change, steps: Int }

// Goes by how the reader uses the bytes, then by their values, and then byte by byte, until one of
// those blanks any. Returns false if none does.
fn Blanker.blank_some(edit self, edit best: Specimen, uses: [u64], is_backward: Bool) -> Bool {
  @sweep(edit best, groups.by_key(best.bytes, @blank, is_backward, uses))
    or @sweep(edit best, groups.by_key(best.bytes, @blank, is_backward, best.bytes))
    or @sweep(edit best, groups.singles(best.bytes, @blank, is_backward), is_last: true)
}

// Some groups in a row, which are blanked together.
type Window { first: Size, count: Size } where count > 0

// What to try if this is refused: half as many, and so on down to one, and then the next one.
fn Window.next(self) -> Window {
  if @count > 1 {
    Window { ..self, count: @count / 2 }
  } else {
    Window { ..self, first: @first + 1 }
  }
}

// Tries each group, and twice as many at once after each success. Returns whether any were blanked.
// Only the last kind of sweep gives a group all of the steps, since a hang would use them up.
fn Blanker.sweep(edit self, edit best: Specimen, plan: Groups, is_last: Bool = false) -> Bool {
  var window = Window { first: 0, count: 1 }, refusals = 0, has_blanked = false
  while window.first < plan.count() {
    best.take_snapshots(plan.places_in(window.first, 1)[0])

    // Windows are tried side by side, on the guess that those before them will be refused.
    batch_size = max(best.core_count, min(refusals / 4, max_windows_at_once))
    var windows = List<Window>()
    while windows.size < batch_size and window.first < plan.count() {
      windows.push(window)
      window = window.next()
    }

    results = parallel.filled_by(windows.size, index => {
      Window { first, count } = windows[index]
      limit = if is_last and count == 1 { best.setup.max_steps } else { best.quick_limit() }
      @attempt(best, plan.places_in(first, count), limit)
    })

    refusals += windows.size
    for index, result in results {
      kept = result else continue
      Window { first, count } = windows[index]
      best.keep(kept.change, kept.steps)
      best.find_checksums()
      for at in plan.places_in(first, count) { @is_fresh[at] = false }
      end = min(first + count, plan.count())
      window = Window { first: end, count: 2 * (end - first) }
      (refusals, has_blanked) = (0, true)
      break
    }
  }

  has_blanked
}

// Tries blanking the bytes at these places, as it is and then with its checksums put right.
fn Blanker.attempt(self, best: Specimen, places: [u32], step_limit: Steps) -> Kept? {
  if places.size > max_at_once { return none }
  unblanked = places.filter(at => best.bytes[at] != @blank)
  if unblanked.is_empty() { return none }
  no_cut = Span { start: best.bytes.size, end: best.bytes.size }
  blanking = Change(no_cut, unblanked.map(at => Patch { at, byte: @blank }))
  run = best.run_with(blanking, step_limit)
  if run.ends_in(best.crash) { return Kept { change: blanking, steps: run.steps } }
  if not unblanked.any(at => @is_fresh[at]) { return none }
  attempt_mended(best, blanking, run, step_limit)
}

// Working out checksums can't tell that the reader is stuck, so it doesn't get all of the steps. It
// gets a quick trial's on top of those that the blanking was last seen to take, and goes again if
// the reader then gets further than that.
fn attempt_mended(best: Specimen, blanking: Change, spoiled: Run, step_limit: Steps) -> Kept? {
  some(sums) = best.sums else return none
  var steps_seen = if spoiled.ending is :out_of_steps { 0 } else { spoiled.steps }
  loop {
    allowed = steps_seen + min(best.quick_limit(), step_limit - steps_seen)
    change = try sums.mended_blanking(blanking, best.bytes, allowed)
    run = best.run_with(change, step_limit)
    if run.ends_in(best.crash) { return Kept { change, steps: run.steps } }
    if run.ending is :out_of_steps or run.steps <= allowed { return none }
    steps_seen = run.steps
  }
}
