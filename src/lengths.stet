// Keeps length fields in step with the cuts that are made.
import ./field { Field }
import ./input { Patch, Span }

pub type Unit = u32 where it > 0

// Says that a field counts one for every `unit` bytes from start to end. That covers sizes, counts
// and offsets. A count of items that differ in size has a Length for each run of equal ones.
pub data Length { field: Field, start: u32, end: u32, unit: Unit = 1 } where start < end

// Returns how many of the length's units a cut takes away.
pub fn Length.units_in(self, cut: Span) -> Size {
  max(min(Int(@end), cut.end) - max(Int(@start), cut.start), 0) / @unit
}

// Trims the lengths so that no field counts a byte twice, as it would if the reader used it twice.
pub fn without_repeats(take found: List<Length>) -> List<Length> {
  var sorted = found, kept = List<Length>()
  sorted.sort_by(length => (length.field.at, length.start))
  for length in sorted {
    var start = length.start
    if kept.last() is some(last) and last.field.at == length.field.at {
      start = max(start, last.end)
    }

    if start < length.end { kept.push(Length { ..length, start }) }
  }

  kept
}

// An input's lengths, in order of where they start.
pub type Lengths {
  pub readonly all: List<Length>,

  // For each index, the furthest end of the lengths up to and including that one.
  reach: List<u32>,
}

pub fn Lengths.new(take found: List<Length>) -> Lengths {
  var all = without_repeats(found), reach = List<u32>(), furthest = u32(0)
  all.sort_by_int(length => length.start)
  for length in all {
    furthest = max(furthest, length.end)
    reach.push(furthest)
  }

  Lengths { all, reach }
}

// Returns the lengths that the span has a whole unit of, innermost first.
pub fn Lengths.measuring(self, span: Span) -> List<Length> {
  var found = List<Length>()
  for index in reverse 0..@all.partition_point(length => length.start < span.end) {
    if @reach[index] <= span.start { break }
    length = @all[index]
    if length.units_in(span) > 0 and not span.overlaps(length.field.span()) { found.push(length) }
  }

  found
}

// How much a field should go down by.
pub data Adjustment { field: Field, amount: Int }

// Returns what a cut does to the fields that outlive it, innermost first.
//
// The lengths were found before the cuts in `made`, each of which came before the last in the
// file, as this one does. So those cuts may have moved a field, but not what this one overlaps.
pub fn Lengths.adjustments(self, cut: Span, made: [Span]) -> List<Adjustment> {
  var amounts = Map<Field, Int>()
  for length in @measuring(cut) {
    amounts.get_or_insert(length.field, 0) += length.units_in(cut)
  }

  amounts.filter_map((original, amount) => Adjustment { field: try moved(original, made), amount })
}

// Returns where a field is after these cuts, or none if one of them took any of it.
fn moved(original: Field, made: [Span]) -> Field? {
  var at = Int(original.at)
  for cut in reverse made {
    if cut.start >= original.span().end { break }
    if cut.overlaps(original.span()) { return none }
    at -= cut.size()
  }

  Field { ..original, at: u32(at) }
}

pub fn patches_for(adjustments: [Adjustment], bytes: [u8]) -> List<Patch> {
  adjustments.flat_map(adjustment => {
    // A length may be noted with more bytes than it counts, as after `skip r1+4`.
    value = max(adjustment.field.value_in(bytes) - adjustment.amount, 0)
    adjustment.field.lower_to(value, bytes)
  })
}
