// Sets to one value, the blank, every byte of a reduced file that its crash can do without.
part proofs/blanker

import parallel
import ./crash { Run }
import ./groups { Groups }
import ./input { Change, Patch }
import ./machine { Steps }
import ./specimen { Specimen, is_no_worse }
import ./uses

const max_windows_at_once = 64

// Whether the crash is gone if any one unblanked byte is blanked, and nothing else is changed.
pub spec fn needs_each_value(best: Specimen, blank: u8) -> Bool {
  every at in 0..best.bytes.size { needs_value(best, at, blank) }
}

spec fn needs_value(best: Specimen, at: Int, blank: u8) -> Bool {
  if 0 <= at < best.bytes.size and best.bytes[at] != blank {
    not best.setup.gives(best.bytes.with_item_at(at, blank), best.crash)
  }
}

// Returns whether it blanked any byte.
pub fn blank_all(edit best: Specimen, blank: u8) -> Bool {
  claim is_no_worse(best, old best) and needs_each_value(best, blank)
  claim if not result { best.bytes == (old best).bytes }

  best.find_checksums()
  paths = uses.paths(best.setup, best.bytes)
  reads: List<u64>? = if best.bytes.size <= groups.max_at_once {
    uses.reads(best.setup, best.bytes)
  } else {
    none
  }

  var blanker = Blanker { blank, is_fresh: List.filled(best.bytes.size, true) }
  var has_blanked = false, is_backward = false
  loop {
    decreases (blanker.fresh_count(), unblanked_count(best.bytes, blank))

    if not blanker.blank_some(edit best, reads, paths, is_backward) { return has_blanked }
    has_blanked = true

    // Each byte may be waiting for the one before it, or for the one after it.
    is_backward = not is_backward
  }
}

type Blanker {
  blank: u8,

  // The bytes that haven't been blanked yet. Putting a checksum right may undo an earlier blanking,
  // so that's only done for the sake of one of these, or it could go on forever.
  is_fresh: List<Bool>,
}

// A change that keeps the crash, and how long the reader then takes.
type Kept { change: Change, steps: Int }

// Goes by what reads the bytes, if one trial can blank them all, then by how the reader uses them,
// then by their values, and then byte by byte, until one of those blanks any. Returns false if none
// does.
fn Blanker.blank_some(
  edit self,
  edit best: Specimen,
  reads: List<u64>?,
  paths: [u64],
  is_backward: Bool,
) -> Bool {
  proved require @is_fresh.size == best.bytes.size == paths.size == (reads?.size else paths.size)
  claim @has_gained(best, old self, old best, result)
  claim if not result { needs_each_value(best, @blank) }

  if reads is some(keys)
      and (@sweep(edit best, groups.all_but_rare(best.bytes, @blank, keys))
        or @sweep(edit best, groups.by_key(best.bytes, @blank, is_backward, keys))) {
    return true
  }

  @sweep(edit best, groups.by_key(best.bytes, @blank, is_backward, paths))
    or @sweep(edit best, groups.by_key(best.bytes, @blank, is_backward, best.bytes))
    or @sweep(edit best, groups.singles(best.bytes, @blank, is_backward), is_last: true)
}

// Some groups in a row, which are blanked together.
type Window { first: Size, count: Size } where count > 0

// What to try if this is refused: half as many, and so on down to one, and then the next one.
fn Window.next(self) -> Window {
  if @count > 1 {
    Window { ..self, count: @count / 2 }
  } else {
    Window { ..self, first: @first + 1 }
  }
}

// Returns this window and some that follow it, and moves on past those.
fn Window.take_batch(edit self, size: Size, group_count: Size) -> List<Window> {
  proved require size > 0 and @first < group_count
  claim result.size > 0 and every window in result { old @first <= window.first < group_count }
  claim @first > old @first or (@first == old @first and @count < old @count)
  claim if old @count == 1 {
    @count == 1
      and @first == old @first + result.size
      and every index, window in result { window.first == old @first + index and window.count == 1 }
  }

  var windows = List<Window>()
  while windows.size < size and @first < group_count {
    windows.push(self)
    self = @next()
  }

  windows
}

// Tries each group, and twice as many at once after each success. Returns whether any were blanked.
// Only the last kind of sweep gives a group all of the steps, since a hang would use them up.
fn Blanker.sweep(edit self, edit best: Specimen, plan: Groups, is_last: Bool = false) -> Bool {
  spec tries_each = is_last and plan.are_singles()

  proved require @is_fresh.size == best.bytes.size and groups.are_in(plan.places, best.bytes.size)
  claim @has_gained(best, old self, old best, result)
  claim if tries_each and not result {
    every at in plan.places { needs_value(best, at, @blank) }
  }

  var window = Window { first: 0, count: 1 }, refusals = 0, has_blanked = false
  while window.first < plan.count() {
    invariant @has_gained(best, old self, old best, has_blanked)
    invariant if tries_each and not has_blanked {
      window.count == 1 and every i in 0..min(window.first, plan.count()) {
        needs_value(old best, plan.places[i], @blank)
      }
    }

    decreases (plan.count() - window.first, window.count)

    best.take_snapshots(plan.places_in(window.first, 1)[0])

    // Windows are tried side by side, on the guess that those before them will be refused.
    windows = window.take_batch(max(best.core_count, refusals / 4), plan.count())
    (Window { first, count }, kept) = @first_kept(best, plan, windows, is_last) else {
      prove if tries_each and not has_blanked {
        every i in windows[0].first..window.first {
          windows[i - windows[0].first].first == i and needs_value(best, plan.places[i], @blank)
        }
      }

      refusals = min(refusals + windows.size, 4 * max_windows_at_once)
      continue
    }

    @keep(edit best, plan.places_in(first, count), kept)
    end = min(first + count, plan.count())
    window = Window { first: end, count: min(2 * count, plan.count()) }
    (refusals, has_blanked) = (0, true)
  }

  has_blanked
}

fn Blanker.first_kept(
  self,
  best: Specimen,
  plan: Groups,
  windows: [Window],
  is_last: Bool,
) -> (Window, Kept)? {
  proved require @is_fresh.size == best.bytes.size and groups.are_in(plan.places, best.bytes.size)
  proved require every window in windows { window.first < plan.count() }
  claim if result is some((window, kept)) {
    windows.has(window) and @gains_by(best, plan.places_in(window.first, window.count), kept)
  }

  claim if result is none and is_last and plan.are_singles() {
    every window in windows {
      if window.count == 1 { needs_value(best, plan.places[window.first], @blank) }
    }
  }

  results = parallel.filled_by(windows.size, index => {
    Window { first, count } = windows[index]
    limit = if is_last and count == 1 { best.setup.max_steps } else { best.quick_limit() }
    @attempt(best, plan.places_in(first, count), limit)
  })

  for index, found in take results {
    if take found is some(kept) { return (windows[index], kept) }
  }

  none
}

fn Blanker.keep(edit self, edit best: Specimen, places: [u32], kept: Kept) {
  proved require @is_fresh.size == best.bytes.size and groups.are_in(places, best.bytes.size)
  proved require @gains_by(best, places, kept)
  claim @has_gained(best, old self, old best, true)

  best.keep(kept.change, kept.steps)
  best.find_checksums()
  for done, at in places {
    invariant @fresh_count() < (old self).fresh_count()
      or (@is_fresh == old @is_fresh and every one in places[..done] { not @is_fresh[one] })

    @is_fresh[at] = false
  }
}

// Tries blanking the bytes at these places, as it is and then with its checksums put right.
fn Blanker.attempt(self, best: Specimen, places: [u32], step_limit: Steps) -> Kept? {
  proved require @is_fresh.size == best.bytes.size and groups.are_in(places, best.bytes.size)
  proved require step_limit <= best.setup.max_steps
  claim if result is some(kept) {
    @gains_by(best, places, kept) and only_blanks(best, kept.change, @blank)
  }

  claim if result is none and places.size == 1 and step_limit == best.setup.max_steps {
    needs_value(best, places[0], @blank)
  }

  if places.size > groups.max_at_once { return none }
  unblanked = places.filter(at => best.bytes[at] != @blank)
  if unblanked.is_empty() { return none }
  blanking = blanking_of(best.bytes, unblanked, @blank)
  spec file = input.changed(best.bytes, blanking)
  proof blanking_gains(best.bytes, file, @blank)
  prove if places.size == 1 { file == best.bytes.with_item_at(places[0], @blank) }
  run = best.run_with(blanking, step_limit)
  if run.ends_in(best.crash) { return Kept { change: blanking, steps: run.steps } }
  if not unblanked.any(at => @is_fresh[at]) { return none }
  attempt_mended(best, blanking, run, step_limit)
}

// Whether a change cuts nothing, and writes nothing but blanks outside the known checksums and
// copies.
spec fn only_blanks(best: Specimen, change: Change, blank: u8) -> Bool {
  change.cut.size() == 0 and every patch in change.patches {
    patch.byte == blank or (best.mender is some(mender) and mender.has_byte(patch.at))
  }
}

fn blanking_of(bytes: [u8], places: [u32], blank: u8) -> Change {
  proved require groups.are_in(places, bytes.size)
  claim result.cut == input.no_cut(bytes.size) and result.fits(bytes.size)
  claim every patch in result.patches { patch.byte == blank }
  claim every at in 0..bytes.size {
    input.changed(bytes, result)[at]
      == if (any place in places { place == at }) { blank } else { bytes[at] }
  }

  Change(input.no_cut(bytes.size), places.map(at => Patch { at, byte: blank }))
}

// Working out checksums can't tell that the reader is stuck, so it doesn't get all of the steps. It
// gets a quick trial's on top of those that the blanking was last seen to take, and goes again if
// the reader then gets further than that.
fn attempt_mended(best: Specimen, blanking: Change, spoiled: Run, step_limit: Steps) -> Kept? {
  proved require blanking.cut == input.no_cut(best.bytes.size)
  proved require blanking.fits(best.bytes.size) and step_limit <= best.setup.max_steps
  proved require spoiled.ending is :out_of_steps or 0 <= spoiled.steps <= step_limit
  claim if result is some(kept) {
    best.can_keep(kept.change, kept.steps)
      and kept.change.cut == blanking.cut
      and best.mender is some(mender)
      and mender.writes_only(kept.change, blanking.patches, best.bytes.size)
  }

  some(mender) = best.mender else return none
  var steps_seen = if spoiled.ending is :out_of_steps { 0 } else { spoiled.steps }
  loop {
    decreases step_limit - steps_seen

    allowed = steps_seen + min(best.quick_limit(), step_limit - steps_seen)
    change = try mender.mended_blanking(blanking, best.bytes, allowed)
    run = best.run_with(change, step_limit)
    if run.ends_in(best.crash) { return Kept { change, steps: run.steps } }
    if run.ending is :out_of_steps or run.steps <= allowed { return none }
    steps_seen = run.steps
  }
}
