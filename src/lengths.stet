// Keeps length fields in step with the cuts that are made.
import parallel
import ./field { Field }
import ./input { Patch, Span }
import ./origin

pub type Unit = u32 where it > 0

// Says that a field counts one for every `unit` bytes from start to end. That covers sizes, counts
// and offsets. A count of items that differ in size has a Length for each run of equal ones.
pub data Length { field: Field, start: u32, end: u32, unit: Unit = 1 } where start < end

// Returns how many of the length's units a cut takes away.
pub fn Length.units_in(self, cut: Span) -> Size {
  max(min(Int(@end), cut.end) - max(Int(@start), cut.start), 0) / @unit
}

// Returns the same for the field's whole number, if one of that stands for whole bytes too.
pub inline fn Length.unshifted(self) -> Length {
  unit = @unit >> @field.shift
  if unit << @field.shift != @unit { return self }
  Length { ..self, field: Field { ..@field, shift: 0 }, unit }
}

// The order that lengths are kept in. A reader mostly meets them in it, too.
pub fn Length.rank(self) -> u64 { (u64(@field.place()) << 32) | @start }

const lengths_per_block = 64

// The furthest that a block's lengths reach, in each direction.
data Bounds { start: u32, end: u32 }

// An input's lengths, in order of rank.
pub type Lengths {
  all: List<Length>,
  blocks: List<Bounds>,
  reused: List<Field>,
  pub readonly is_complete: Bool,

  // The fields that any one cut lowers have no more bytes than this.
  pub readonly max_patches: u32,
}
  claim @blocks.size == @all.size.ceil_div(lengths_per_block)

pub fn Lengths.new(take ranked: List<Length>, bytes: [u8], is_complete: Bool = true) -> Lengths {
  ((blocks, reused), max_patches) = parallel.both_complete(
    () => (bounds_of(ranked), reused_fields(ranked, bytes)),
    () => count_patches(ranked, bytes.size),
  )
  Lengths { all: ranked, blocks, reused, is_complete, max_patches }
}

fn bounds_of(ranked: [Length]) -> List<Bounds> {
  claim result.size == ranked.size.ceil_div(lengths_per_block)

  var blocks = List<Bounds>()
  for block in ranked.chunks(lengths_per_block) {
    var bounds = Bounds { start: u32.max_value(), end: 0 }
    for length in block {
      bounds = Bounds { start: min(bounds.start, length.start), end: max(bounds.end, length.end) }
    }

    blocks.push(bounds)
  }

  blocks
}

pub fn Lengths.count(self) -> Size { @all.size }

// A cut that lowers a field misses it, so one of the cut's two ends is between the field and the
// far side of its lengths. This adds up the fields that reach each part of the file in that way.
fn count_patches(ranked: [Length], file_size: Size) -> u32 {
  var part_bits = 0
  while part_bits < 31 and file_size >> part_bits > ranked.size / 16 { part_bits += 1 }
  last_part = file_size >> part_bits
  var rises = List.filled(last_part + 2, 0), first = 0
  for index, length in ranked {
    if ranked.get(index + 1)?.field == length.field { continue }
    start = min(length.field.at, ranked[first].start)
    end = max(length.field.span().end, length.end)
    rises[min(start >> part_bits, last_part)] += length.field.width
    rises[min(end >> part_bits, last_part) + 1] -= length.field.width
    first = index + 1
  }

  var reaching = i128(0), most = i128(0)
  for rise in rises {
    reaching += rise
    most = max(most, reaching)
  }

  u32(2 * min(most, max_lowered * field.max_width))
}

// A field whose lengths add up to more than it holds is used again for each row, as a width is.
fn reused_fields(ranked: [Length], bytes: [u8]) -> List<Field> {
  var reused = List<Field>(), first = 0, units = 0
  for index, length in ranked {
    if length.field.place() != ranked[first].field.place() { (first, units) = (index, 0) }
    units = units.saturating_add((length.end - length.start) / length.unit)
    source = ranked[first].field
    if index == first or ranked.get(index + 1)?.field.place() == source.place() { continue }

    // A length is only a guess, so its field may not be in the file.
    if source.span().end <= bytes.size and units > source.value_in(bytes) { reused.push(source) }
  }

  reused
}

fn Lengths.is_reused(self, source: Field) -> Bool {
  @reused.get(@reused.partition_point(one => one.place() < source.place())) == source
}

// What a trace finds in each `origin.View`.
pub type Views = List<Lengths> where it.size <= max_views

pub const max_views = origin.View.all.size

// Returns the lengths that are in any of the views, or among the others that are given.
pub fn in_order_of_start(
  take views: List<Lengths>,
  take others: List<Length> = [],
) -> List<Length> {
  claim never panics
  claim terminates

  var all = others
  all.retain(length => not views.any(view => view.has(length)))

  // The last view's go first, so that no length is in memory twice for long.
  while views.pop() is some(view) {
    var only_here = take view.all
    only_here.retain(length => not views.any(earlier => earlier.has(length)))
    only_here.append(all)
    all = only_here
  }

  all.sort_by(length => (length.start, length.field.place()))
  all
}

fn Lengths.has(self, length: Length) -> Bool {
  @all.get(@all.partition_point(one => one.rank() < length.rank())) == length
}

// Returns the lengths of the last field that has any of these bytes.
pub fn Lengths.of_field_in(self, span: Span) -> [Length] {
  var end = @all.partition_point(one => one.field.place() < span.end)
  while end > 0 and Int(@all[end - 1].field.place()) + field.max_width > span.start {
    last = @all[end - 1].field
    start = @all[..end - 1].partition_point(one => one.field.place() < last.place())
    if last.has_bits_in(span) or @all[start].field.has_bits_in(span) { return @all[start..end] }
    end = start
  }

  @all[..0]
}

// Visits the lengths that the span has a whole unit of, in order of rank. There may be millions.
// The innermost is the one that starts last, or the last of those.
pub inline fn Lengths.each_measuring(self, span: Span, visit: fn(Length)) {
  for index, bounds in @blocks {
    if bounds.end <= span.start or bounds.start >= span.end { continue }
    block = @all.chunk_up_to(index, lengths_per_block)
    if span.start <= block[0].field.place() and block[block.size - 1].field.place() < span.end {
      continue
    }

    for length in block {
      if length.start < span.end
          and span.start < length.end
          and not span.overlaps(length.field.span())
          and length.units_in(span) > 0 {
        visit(length)
      }
    }
  }
}

// How much a field should go down by.
pub data Adjustment { field: Field, amount: u32, is_reused: Bool = false }

// A cut lowers no more fields than this, in all of the views together. Their patches may take 200
// MB.
const max_lowered = 1 << 18

// Returns what a cut does to the fields that outlive it, innermost first.
//
// The lengths were found before the cuts in `made`, each of which came before the last in the
// file, as this one does. So those cuts may have moved a field, but not what this one overlaps.
pub fn Lengths.adjustments(self, cut: Span, made: [Span], max_fields: Size) -> List<Adjustment> {
  // For each field, its amount and where its innermost length starts.
  var totals = Map<Field, (u32, u32)>()
  @each_measuring(cut, length => {
    if totals.size >= max_fields and not totals.has(length.field) { return }
    edit total = totals.get_or_insert(length.field, (0, 0))
    total = (total.0.saturating_add(u32(length.units_in(cut))), length.start)
  })

  var ordered = totals.map((original, (amount, start)) => (original, amount, start))
  ordered.sort_by_int(((_, _, start)) => start)
  ordered.reverse()
  ordered.filter_map(((original, amount, _)) => {
    Adjustment { field: try moved(original, made), amount, is_reused: @is_reused(original) }
  })
}

// Returns where a field is after these cuts, or none if one of them took any of it.
fn moved(original: Field, made: [Span]) -> Field? {
  var at = original.at
  for cut in reverse made {
    if cut.start >= original.span().end { break }
    if cut.overlaps(original.span()) { return none }
    at = try u32.of(at - cut.size())
  }

  Field { ..original, at }
}

pub const max_choices = 3 * max_views

// Returns the sets of a cut's adjustments that are worth trying, likeliest first. It leaves room
// for the patches of each to be in this many changes.
pub fn likely_choices(
  views: Views,
  cut: Span,
  made: [Span],
  changes_per_choice: Size = 1,
) -> List<List<Adjustment>> {
  require changes_per_choice > 0
  claim result.size <= max_choices

  var choices = List<List<Adjustment>>()
  for done, view in views {
    invariant choices.size <= 3 * done

    max_fields = max_lowered / views.size / changes_per_choice
    add_choices(edit choices, view.adjustments(cut, made, max_fields))
  }

  choices
}

fn add_choices(edit choices: List<List<Adjustment>>, all: [Adjustment]) {
  claim choices.size <= (old choices).size + 3

  if all.size > 0 { choices.push_unique(all) }

  // The innermost may be what causes the crash.
  if all.size > 1 { choices.push_unique(all[1..]) }

  // Taking whole rows away doesn't change the sizes that each row uses.
  used_once = all.filter(one => not one.is_reused)
  if not used_once.is_empty() { choices.push_unique(used_once) }
}

pub fn patches_for(adjustments: [Adjustment], bytes: [u8]) -> List<Patch> {
  claim every patch in result { patch.at < bytes.size }

  var patches = List<Patch>()
  for Adjustment { field, amount, .. } in adjustments {
    // A length is only a guess. It may count fewer bytes than were noted, as after `skip r1+4`.
    if field.span().end > bytes.size { continue }
    patches.append(field.change_to(max(field.value_in(bytes) - amount, 0), bytes))
  }

  patches
}
