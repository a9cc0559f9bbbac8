// Works out a reader's lengths from the clues that the finder gathers.
import ./collector { Collector }
import ./input
import ./lengths { Length, Lengths, Unit }
import ./origin { Origin }

// How many bytes may come between a count and its first item, for `note_agreement`.
const max_header_rest = 16.0

// Comparisons at any further places aren't followed. Each takes 40 bytes.
const max_loop_tests = 1 << 20

// A field's latest use is remembered until one that's a multiple of this many bytes away is used.
const max_uses = 1 << 13

// No field has this place, since it would be past the end of any input.
pub const nowhere = u32.max_value()

// What the reader has done with the value that came from a clue's source.
pub type Kind =
  | size       // It has copied, skipped or asked for `number` bytes at `position`.
  | offset     // It has made the position `number`, and gone or got there.
  | bound      // It has made the position `number`, and compared another with it.
  | loop_test  // It has compared it with something that's `number` away.
  | carry      // The same, after passes of a loop that were all alike.
  | agreement  // It has found it equal to the source of that place's loop test.

// This is a value, a position plus the gap between two values, or such a gap.
pub type Number = Int where -(1 << 32) < it < 1 << 33

pub data Clue {
  source: Origin,
  number: Number = 0,
  position: u32 = 0,

  // For a loop's test, the instruction, the depth of calls, and the place of the other side's
  // field.
  address: u32 = 0,
  cursor: u32 = nowhere,
  depth: u16 = 0,
  is_cursor_zero: Bool = true,
  kind: Kind,
}
  where (kind is :carry or source.is_field())
    and (kind is not :loop_test | :carry or 0 <= number < 1 << 32)

// A comparison with a field, whose two sides were `gap` apart. If it's the test
// of a loop that the field counts, the gap closes as the reader moves on. Then `unit` isn't 0, and
// the latest run of items of that size began at `items_start`.
type LoopTest {
  limit: Origin = origin.other,
  cursor: u32 = nowhere,
  is_cursor_zero: Bool = true,
  position: u32 = 0,
  gap: u32 = 0,
  items_start: u32 = 0,
  unit: u32 = 0,
} where unit == 0 or limit.is_field()

// The field at this place has counted the bytes from start to end, which may be none.
data Use { place: u32 = nowhere, start: u32 = 0, end: u32 = 0 }

pub type Notebook {
  bytes: [u8],

  // For each instruction and depth of calls, the last time that it compared a field.
  loop_tests: List<List<LoopTest>> = [],
  loop_test_count: Size = 0,
  has_all_loops: Bool = true,
  uses: List<Use>,
  found: Collector,

  // The most fields that have been added up to make a length.
  pub readonly most_terms: Size = 1,
} where bytes.size <= input.max_size

pub fn Notebook.new(bytes: [u8], max_lengths: Size) -> Notebook {
  require bytes.size <= input.max_size

  Notebook {
    bytes,
    uses: List.filled(min(bytes.size, max_uses), Use {}),
    found: Collector(max_lengths),
  }
}

pub fn Notebook.study(edit self, batch: [Clue]) {
  claim never panics
  claim terminates

  for index, clue in batch {
    batch.prefetch(index + 24)
    source = clue.source
    if clue.kind is :loop_test | :carry | :agreement
        and not @make_room_for_test(clue.address, clue.depth) {
      continue
    }

    if clue.kind is :size | :offset { @most_terms = max(@most_terms, source.term_count()) }
    match clue.kind {
      :size => if whole_unit(source.scale) is some(unit) {
        end = clue.position + clue.number
        @note(source, @first_counted(source, nowhere, clue.position, end, unit), end, unit)
      }
      :offset => @note_end(source, clue.number, 0)
      :bound => @note_end(source, clue.number, source.field().span().end)
      :loop_test => @follow_loop(clue)
      :carry => {
        edit last = @loop_tests[clue.address][clue.depth]
        last.position = clue.position
        last.gap = u32(clue.number)
      }
      :agreement => @note_agreement(@loop_tests[clue.address][clue.depth].limit, source)
    }
  }
}

pub fn Notebook.finish(take self) -> Lengths {
  for by_depth in @loop_tests.take() {
    for last in by_depth { @note_items(last) }
  }

  (ranked, is_complete) = (take @found).finish()
  Lengths(ranked, @bytes, is_complete and @has_all_loops)
}

// Clues are guesses, so the notebook doesn't count on their sources being fields of this file.
inline fn Notebook.value_of(self, source: Origin) -> Int? {
  if not source.is_field() or source.field().span().end > @bytes.size { return none }
  source.field().value_in(@bytes)
}

// A field has been turned into the position `end`, so it counts the bytes that lead up to there.
inline fn Notebook.note_end(edit self, source: Origin, end: Int, earliest: Size) {
  unit = whole_unit(source.scale) else return
  size = (@value_of(source) else return).checked_mul(unit) else Int.max_value()
  @note(source, if size > end - earliest { earliest } else { end - size }, end, unit)
}

// Notices a check such as `size == 2 + 4 * count`, which may be all that the reader does with the
// size. Checksums are compared like this too, so the count's items have to fill the size's bytes.
fn Notebook.note_agreement(edit self, size: Origin, count: Origin) {
  size_value = @value_of(size) else return
  count_value = @value_of(count) else return
  is_copy = size_value == count_value and size.scale == count.scale
  if is_copy { return }
  (size_field, count_field) = (size.field(), count.field())
  end = size_field.span().end + size_value
  bytes_per_item = count.scale / size.scale
  items_start = F64(end) - F64(count_value) * bytes_per_item
  if end <= @bytes.size and 0.0 <= items_start - F64(count_field.span().end) <= max_header_rest {
    @note(size, size_field.span().end, end, 1)
    @note_end(origin.of_field(count_field, bytes_per_item), end, 0)
  }
}

// Notices a loop such as `while count != 0` or `while i < count` that reads as it goes.
inline fn Notebook.follow_loop(edit self, clue: Clue) {
  proved require clue.kind is :loop_test and @has_test(clue.address, clue.depth)

  Clue { source: limit, cursor, is_cursor_zero, position, address, depth, .. } = clue
  (last, gap) = (copy @loop_tests[address][depth], u32(clue.number))
  var unit = u32(0)
  if last.limit.has_source_of(limit)
      and position > last.position
      and gap < last.gap
      and @is_progress(last, clue) {
    unit = whole_unit(F64(position - last.position) * limit.scale / F64(last.gap - gap)) else 0
  }

  var items_start = last.items_start
  if unit != last.unit {
    @note_items(last)
    if unit > 0 {
      end = last.position
        + (F64(last.gap) / limit.scale * F64(unit)).to_int_clamped(0, input.max_size)
      items_start = if cursor == last.cursor {
        @first_counted(limit, cursor, last.position, end, unit)
      } else {
        last.position
      }

      @note_use(limit, items_start, position)
      @most_terms = max(@most_terms, limit.term_count())
    }
  }

  @loop_tests[address][depth] = LoopTest {
    limit,
    cursor,
    is_cursor_zero,
    position,
    gap,
    items_start,
    unit,
  }
}

// A series of other fields may draw near to a threshold by chance. They only say how far the reader
// has got if they're lengths. One that's 0 may not show that, but nor can it have closed the gap.
inline fn Notebook.is_progress(self, last: LoopTest, clue: Clue) -> Bool {
  clue.cursor == nowhere
    or clue.cursor == last.cursor
    or @use_of(last.cursor) is not none
    or @use_of(clue.cursor) is not none
    or (last.is_cursor_zero and clue.is_cursor_zero)
}

inline fn Notebook.use_of(self, place: u32) -> Use? {
  if @uses.get(place % max_uses) is some(use) and use.place == place and place != nowhere {
    use
  } else {
    none
  }
}

inline fn Notebook.note_use(edit self, source: Origin, start: u32, end: u32) {
  proved require source.is_field()

  place = source.field().place()
  if edit @uses.get(place % max_uses) is some(use) { use = Use { place, start, end } }
}

// The reader is passing from `start` to `end`. If the field is an end, then it also counts all that
// its start does. That start has been taken from it, or else is the counter that runs up to it.
inline fn Notebook.first_counted(
  self,
  source: Origin,
  counter: u32,
  start: u32,
  end: Int,
  unit: Unit,
) -> u32 {
  proved require source.is_field()

  if not source.is_difference() and counter == nowhere { return start }
  place = source.start_place() else counter
  if place == nowhere {
    is_offset = @value_of(source)?.checked_mul(unit) == end
    return if is_offset { start % unit } else { start }
  }

  use = @use_of(place) else return start
  if use.start <= use.end <= start { use.start + (start - use.start) % unit } else { start }
}

inline fn Notebook.has_test(self, address: u32, depth: u16) -> Bool {
  address < @loop_tests.size and depth < @loop_tests[address].size
}

// Returns false if there's no room left.
inline fn Notebook.make_room_for_test(edit self, address: u32, depth: u16) -> Bool {
  claim if result { @has_test(address, depth) }

  if @has_test(address, depth) { return true }
  count = @loop_test_count + depth + 1 - (@loop_tests.get(address)?.size else 0)
  if count > max_loop_tests {
    @has_all_loops = false
    return false
  }

  @loop_test_count = count
  @loop_tests.grow_to(Int(address) + 1, List<LoopTest>())
  @loop_tests[address].grow_to(Int(depth) + 1, LoopTest {})
  true
}

inline fn Notebook.note_items(edit self, last: LoopTest) {
  if last.unit > 0 {
    @note(last.limit, last.items_start, last.position, last.unit)
  }
}

inline fn Notebook.note(edit self, source: Origin, start: Size, end: Int, unit: Unit) {
  end_in_file = end.clamp(0, @bytes.size)
  @note_use(source, u32(min(start, end_in_file)), u32(end_in_file))
  if start >= end_in_file { return }
  length = Length { field: source.field(), start: u32(start), end: u32(end_in_file), unit }
  @found.add(if source.is_rounded() { length.unshifted() } else { length })
}

// Scales are floats so that they can be divided, which may leave a whole one slightly off.
inline fn whole_unit(scale: F64) -> Unit? {
  if scale == 1.0 { return 1 }
  nearest = try (scale + 0.5).to_int(1, u32.max_value())
  if (scale - F64(nearest)).abs() <= 1e-6 { Unit(nearest) } else { none }
}
