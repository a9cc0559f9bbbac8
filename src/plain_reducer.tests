// The search, written with no thought for speed: one trial at a time, each on a copy of the file
// and from the reader's first instruction. The real search has to end with the very same bytes.
import ./crash { Run, Setup }
import ./field { Field }
import ./groups { Groups }
import ./input { Span }
import ./lengths { Length }
import ./plain_checksums { Sums }
import ./plain_tracer { Notes }
import ./uses

type Search { setup: Setup, bytes: List<u8>, run: Run, sums: Sums, has_changed: Bool = false }

pub fn reduce(setup: Setup, original: [u8], leaves_checksums: Bool, blank: u8? = none) -> List<u8> {
  var sums = plain_checksums.find(setup, original)
  sums.find_copies(setup, original, fields_in(plain_tracer.trace(setup, original)), is_first: true)
  if leaves_checksums { sums = Sums { ..sums, all: [], sites: Set() } }
  var search = Search { setup, bytes: original, run: setup.run(original), sums }
  loop {
    size_before = search.bytes.size
    search.sweep_all_sizes()
    if search.bytes.size == size_before { search.search_blindly() }
    if search.bytes.size == size_before {
      for at in reverse 0..size_before {
        _ = search.try_cut(Span { start: at, end: at + 1 }, [], setup.max_steps, may_mend: false)
      }
    }

    if search.bytes.size == size_before { break }
  }

  if blank is some(byte) {
    var has_changed = search.blank_all(byte)
    while has_changed {
      has_changed = search.delete_bytes()
      if has_changed { _ = search.blank_all(byte) }
    }
  }

  search.bytes
}

fn Search.quick_limit(self) -> Int { min(2 * @run.steps + 10_000, @setup.max_steps) }

fn Search.sweep_all_sizes(edit self) {
  var size = @bytes.size, notes = plain_tracer.trace(@setup, @bytes)
  while size > 0 {
    if notes.marks.size != @bytes.size { notes = plain_tracer.trace(@setup, @bytes) }
    @sweep(notes, size, size <= 8)
    size = min(if size <= 8 { size - 1 } else { max(size / 2, 8) }, @bytes.size)
  }
}

fn Search.search_blindly(edit self) {
  size_before = @bytes.size
  largest = min(100_000_000 / (size_before + 1) / (@run.steps + 1000), size_before)
  notes = plain_tracer.trace(@setup, @bytes)
  for size in reverse 9..largest + 1 {
    if @bytes.size == size_before { @sweep(notes, size, is_fine: true) }
  }
}

fn fields_in(notes: Notes) -> List<Field> { notes.views.join([]).map(length => length.field) }

fn Search.find_checksums(edit self, length_fields: [Field] = []) {
  if @has_changed {
    @sums = plain_checksums.find(@setup, @bytes, @sums)
    if @sums.copy_sites.size > 0 {
      @sums.find_copies(@setup, @bytes, length_fields, is_first: false)
    }
  }

  if @sums.all.is_empty() and @sums.copied.is_empty() { @sums = Sums {} }
  @has_changed = false
}

fn Search.sweep(edit self, notes: Notes, size: Size, is_fine: Bool) {
  @find_checksums(fields_in(notes))
  borders = if @sums.all.is_empty() { [] } else { plain_checksums.borders(@setup, @bytes) }
  var end = @bytes.size, made = List<Span>()
  views = notes.views.map(all => (all, without_reused(all, @bytes)))
  while end > 0 {
    window = Span { start: max(end - size, 0), end }
    end = if window.start == 0 { 0 } else if is_fine { end - 1 } else { end - size / 2 }
    cuts: List<Span> = if is_fine { [window] } else { proposals(notes, window, borders) }
    for cut in cuts {
      if @try_with_lengths(cut, views, made) {
        made.push(cut)
        end = cut.start
        break
      }
    }
  }
}

fn without_reused(lengths: [Length], bytes: [u8]) -> List<Length> {
  by_place = lengths.group_by(length => length.field.place())
  lengths.filter(length => {
    all = by_place.get(length.field.place()) else panic("it was grouped")
    length.field != all[0].field
      or all.size == 1
      or all.sum(one => Int((one.end - one.start) / one.unit)) <= length.field.value_in(bytes)
  })
}

// Each view has all of its lengths, and then those that are used once.
fn Search.try_with_lengths(
  edit self,
  cut: Span,
  views: [(List<Length>, List<Length>)],
  made: [Span],
) -> Bool {
  step_limit = @quick_limit()
  for (all, used_once) in views {
    amounts = adjustments(all, cut, made)
    for choice in [amounts, amounts[min(1, amounts.size)..], adjustments(used_once, cut, made)] {
      if choice.size > 0 and @try_cut(cut, choice, step_limit) { return true }
    }
  }

  @try_cut(cut, [], step_limit)
}

fn Search.try_cut(
  edit self,
  cut: Span,
  amounts: [(Field, Int)],
  step_limit: Int,
  may_mend: Bool = true,
) -> Bool {
  var bytes = copy @bytes
  for (length, amount) in amounts {
    for patch in length.change_to(max(length.value_in(@bytes) - amount, 0), @bytes) {
      bytes[patch.at] = patch.byte
    }
  }

  bytes.remove_range(cut.start, cut.end)
  (setup, sums) = (Setup { ..@setup, max_steps: step_limit }, @sums.after(cut))
  sums.write_copies(concat([@bytes[..cut.start], @bytes[cut.end..]]), edit bytes)
  var run = setup.run(bytes)
  if run.ending != @run.ending and may_mend and not sums.all.is_empty() {
    bytes = sums.mended(setup, bytes) else return false
    run = setup.run(bytes)
  }

  if run.ending != @run.ending { return false }
  @sums = sums
  @has_changed = true
  @bytes = bytes
  @run = run
  true
}

// This shares the real search's groups, which only decide the order.
fn Search.blank_all(edit self, blank: u8) -> Bool {
  @has_changed = true
  @find_checksums()
  paths = uses.paths(@setup, @bytes)
  var blanked = Set<u32>(), is_backward = false
  reads = uses.reads(@setup, @bytes)
  while @blank_groups(groups.all_but_rare(@bytes, blank, reads), blank, edit blanked)
      or @blank_groups(groups.by_key(@bytes, blank, is_backward, reads), blank, edit blanked)
      or @blank_groups(groups.by_key(@bytes, blank, is_backward, paths), blank, edit blanked)
      or @blank_groups(groups.by_key(@bytes, blank, is_backward, @bytes), blank, edit blanked)
      or @blank_groups(groups.singles(@bytes, blank, is_backward), blank, edit blanked, true) {
    is_backward = not is_backward
  }

  blanked.size > 0
}

fn Search.blank_groups(
  edit self,
  plan: Groups,
  blank: u8,
  edit blanked: Set<u32>,
  is_last: Bool = false,
) -> Bool {
  var first = 0, count = 1, has_blanked = false
  while first < plan.count() {
    places = plan.places_in(first, count)
    unblanked = places.filter(at => @bytes[at] != blank)
    limit = if is_last and count == 1 { @setup.max_steps } else { @quick_limit() }
    may_mend = unblanked.any(at => not blanked.has(at))
    if unblanked.size > 0 and @try_blanking(unblanked, blank, limit, may_mend) {
      blanked.extend(places)
      (first, count, has_blanked) = (first + count, 2 * count, true)
    } else if count > 1 {
      count /= 2
    } else {
      first += 1
    }
  }

  has_blanked
}

fn Search.try_blanking(
  edit self,
  places: [u32],
  blank: u8,
  step_limit: Int,
  may_mend: Bool,
) -> Bool {
  var bytes = copy @bytes, others = copy @sums
  for at in places {
    bytes[at] = blank
    others.all.retain(one => not (one.field.at <= at < one.field.span().end))
    others.leave_copies_in(Span { start: at, end: at + 1 })
  }

  setup = Setup { ..@setup, max_steps: step_limit }
  if setup.run(bytes).ending != @run.ending {
    if not may_mend { return false }
    bytes = others.mended(setup, bytes) else return false
    if setup.run(bytes).ending != @run.ending { return false }
  }

  (@run, @has_changed) = (setup.run(bytes), true)
  @bytes = bytes
  @find_checksums()
  true
}

fn Search.delete_bytes(edit self) -> Bool {
  size_before = @bytes.size
  var end = size_before
  while end > 0 {
    last = end
    end -= 1
    if @bytes.get(last) == @bytes[end] { continue }
    if not @try_cut(Span { start: end, end: last }, [], @setup.max_steps, may_mend: false) {
      continue
    }

    while end > 0 {
      start = max(end - (last - end), 0)
      if not @try_cut(Span { start, end }, [], @quick_limit(), may_mend: false) { break }
      end = start
    }
  }

  @bytes.size < size_before
}

pub fn proposals(notes: Notes, window: Span, borders: [List<u32>] = []) -> List<Span> {
  min_size = (window.size() + 3) / 4
  var records = Map<plain_tracer.Mark, Span>()
  for at in window.start..min(window.end + 1, notes.marks.size) {
    mark = notes.marks[at]
    if mark >= plain_tracer.first_site {
      records[mark] = Span { start: records.get(mark)?.start else at, end: at }
    }
  }

  var extents = borders.filter_map(all => {
    inside = all.filter(at => window.start <= at <= window.end)
    Span { start: try inside.min(), end: try inside.max() }
  })

  for mark in records.keys().sorted() { extents.push(records[mark]) }
  var cuts = List<Span>()
  for span in extents.filter(span => span.size() >= min_size).first_items(3) {
    cuts.push_unique(span)
  }

  var guesses: List<Span?> = [longest_unread(notes, window)]
  for all in notes.views {
    guesses.extend([whole_units(all, window), whole_rows(all, window)])
  }

  for cut in guesses {
    if cut is some(span) and span.size() >= min_size and span != window { cuts.push_unique(span) }
  }

  cuts.push_unique(window)
  cuts
}

fn longest_unread(notes: Notes, window: Span) -> Span? {
  var longest: Span? = none
  for end in reverse window.start + 1..window.end + 1 {
    if notes.marks.get(end) == plain_tracer.unread { continue }
    var start = end
    while start > 0 and notes.marks[start - 1] == plain_tracer.unread { start -= 1 }
    if end - start > (longest?.size() else 0) { longest = Span { start, end } }
  }

  longest
}

fn whole_units(all: [Length], window: Span) -> Span? {
  measuring(all, window)
    .filter_map(length => {
      unit = Int(length.unit)
      start = length.start + max(window.start - length.start, 0).round_up(unit)
      end = length.start + (min(window.end, length.end) - length.start).round_down(unit)
      if start < end { Span { start, end } } else { none }
    })
    .max_by(span => span.size())
}

fn whole_rows(all: [Length], window: Span) -> Span? {
  lengths = measuring(all, window)
  innermost = (try lengths.first()).field
  starts = lengths
    .filter(length => length.field == innermost and length.start >= window.start)
    .map(length => Int(length.start))
  Span { start: try starts.min(), end: try starts.max() }
}

fn measuring(all: [Length], span: Span) -> List<Length> {
  all
    .filter(length => length.units_in(span) > 0 and not span.overlaps(length.field.span()))
    .reversed()
}

fn adjustments(all: [Length], cut: Span, made: [Span]) -> List<(Field, Int)> {
  var amounts = Map<Field, Int>()
  for length in measuring(all, cut) {
    amounts.get_or_insert(length.field, 0) += length.units_in(cut)
  }

  amounts.filter_map((original, amount) => {
    if made.any(earlier => earlier.overlaps(original.span())) { return none }
    moved_by = made.filter(earlier => earlier.end <= original.at).sum(earlier => earlier.size())
    (Field { ..original, at: u32(original.at - moved_by) }, amount)
  })
}
