// Works out a reader's lengths from the clues that the finder gathers.
import ./collector { Collector }
import ./field { Field }
import ./input
import ./lengths { Length, Lengths, Unit }
import ./origin { Origin }

// How many bytes may come between a count and its first item, for `note_agreement`.
const max_header_rest = 16.0

// Comparisons at any further places aren't followed. Each takes 40 bytes.
const max_loops = 1 << 20

// A field's latest use is remembered until one that's a multiple of this many bytes away is used.
const max_uses = 1 << 13

// No field has this place, since it would be past the end of any input.
pub const nowhere = u32.max_value()

pub type FromField = Origin where it.is_field()

// A position, plus the gap between two values.
pub type End = Int where -(1 << 32) < it < 1 << 33

// An instruction, at one depth of calls.
pub data Site { address: u32, depth: u16 }

// What the reader has done with a value that came from a field.
pub type Clue =
  // It has copied, skipped or asked for this many bytes.
  | size(source: FromField, position: u32, count: u32)
  // It has made a position of the value, and gone or got there.
  | offset(source: FromField, end: End)
  // It has made a position of the value, and compared another with that.
  | bound(source: FromField, end: End)
  // It has compared the value with something that's no position.
  | loop_test(site: Site, now: LoopTest)
  // It has made a site's last test again, after passes of a loop that were all alike.
  | carry(site: Site, position: u32, gap: u32)
  // It has found the value equal to the limit of a site's last test.
  | agreement(site: Site, source: FromField)

// A comparison of a limit with a cursor that's `gap` away. If it's the test of a loop that the
// limit counts, then the gap closes as the reader moves on.
pub data LoopTest {
  limit: FromField,
  position: u32,
  gap: u32,

  // The place of the cursor's field, if it comes from one, and whether that field is 0.
  cursor: u32 = nowhere,
  is_cursor_zero: Bool = true,
}

// A site's last test. If that's in a loop that its limit counts, then `unit` isn't 0, and the
// latest run of items of that size began at `items_start`.
data Loop { last: LoopTest, items_start: u32 = 0, unit: u32 = 0 }

// This is for a site that has made no test. No input has its limit, and no gap is smaller.
const no_loop = Loop {
  last: LoopTest { limit: origin.of_field(Field { at: nowhere }), position: 0, gap: 0 },
}

// The field at this place has counted the bytes from start to end, which may be none.
data Use { place: u32 = nowhere, start: u32 = 0, end: u32 = 0 }

pub type Notebook {
  bytes: [u8],

  // For each instruction and depth of calls, the last time that it compared a field.
  loops: List<List<Loop>> = [],
  loop_count: Size = 0,
  has_all_loops: Bool = true,
  uses: List<Use>,
  found: Collector,

  // The most fields that have been added up to make a length.
  pub readonly most_terms: Size = 1,
} where bytes.size <= input.max_size

pub fn Notebook.new(bytes: [u8], max_lengths: Size) -> Notebook {
  require bytes.size <= input.max_size

  Notebook {
    bytes,
    uses: List.filled(min(bytes.size, max_uses), Use {}),
    found: Collector(max_lengths),
  }
}

pub fn Notebook.study(edit self, batch: [Clue]) {
  claim never panics
  claim terminates

  for index, clue in batch {
    batch.prefetch(index + 24)
    match clue {
      :size(source, position, count) => @note_size(source, position, count)
      :offset(source, end) => {
        @note_terms(source)
        @note_end(source, end, 0)
      }
      :bound(source, end) => @note_end(source, end, source.field().span().end)
      :loop_test(site, now) => if @make_room_for(site) { @follow_loop(site, now) }
      :carry(site, position, gap) => if @make_room_for(site) {
        edit last = @loops[site.address][site.depth].last
        (last.position, last.gap) = (position, gap)
      }
      :agreement(site, source) => if @make_room_for(site) {
        @note_agreement(@loops[site.address][site.depth].last.limit, source)
      }
    }
  }
}

pub fn Notebook.finish(take self) -> Lengths {
  for by_depth in @loops.take() {
    for ended in by_depth { @note_items(ended) }
  }

  (ranked, is_complete) = (take @found).finish()
  Lengths(ranked, @bytes, is_complete and @has_all_loops)
}

// Clues are guesses, so the notebook doesn't count on their sources being fields of this file.
inline fn Notebook.value_of(self, source: Origin) -> Int? {
  if not source.is_field() or source.field().span().end > @bytes.size { return none }
  source.field().value_in(@bytes)
}

inline fn Notebook.note_size(edit self, source: FromField, position: u32, count: u32) {
  @note_terms(source)
  unit = whole_unit(source.scale) else return
  end = Int(position) + count
  @note(source, @first_counted(source, position, end, unit), end, unit)
}

// A field has been turned into the position `end`, so it counts the bytes that lead up to there.
inline fn Notebook.note_end(edit self, source: Origin, end: Int, earliest: Size) {
  unit = whole_unit(source.scale) else return
  size = (@value_of(source) else return).checked_mul(unit) else Int.max_value()
  @note(source, if size > end - earliest { earliest } else { end - size }, end, unit)
}

// Notices a check such as `size == 2 + 4 * count`, which may be all that the reader does with the
// size. Checksums are compared like this too, so the count's items have to fill the size's bytes.
fn Notebook.note_agreement(edit self, size: Origin, count: Origin) {
  size_value = @value_of(size) else return
  count_value = @value_of(count) else return
  is_copy = size_value == count_value and size.scale == count.scale
  if is_copy { return }
  (size_field, count_field) = (size.field(), count.field())
  end = size_field.span().end + size_value
  bytes_per_item = count.scale / size.scale
  items_start = F64(end) - F64(count_value) * bytes_per_item
  if end <= @bytes.size and 0.0 <= items_start - F64(count_field.span().end) <= max_header_rest {
    @note(size, size_field.span().end, end, 1)
    @note_end(origin.of_field(count_field, bytes_per_item), end, 0)
  }
}

// Notices a loop such as `while count != 0` or `while i < count` that reads as it goes.
inline fn Notebook.follow_loop(edit self, site: Site, now: LoopTest) {
  proved require @has_room_for(site)

  before = copy @loops[site.address][site.depth]
  unit = @unit_between(before.last, now) else 0
  var items_start = before.items_start
  if unit != before.unit {
    @note_items(before)
    if unit > 0 { items_start = @begin_items(before.last, now, unit) }
  }

  @loops[site.address][site.depth] = Loop { last: now, items_start, unit }
}

// Returns how many bytes the reader has passed for each one of the limit, if it's counting them.
inline fn Notebook.unit_between(self, last: LoopTest, now: LoopTest) -> Unit? {
  is_closing =
    last.limit.has_source_of(now.limit) and now.position > last.position and now.gap < last.gap
  if not is_closing or not @is_progress(last, now) { return none }
  whole_unit(F64(now.position - last.position) * now.limit.scale / F64(last.gap - now.gap))
}

// A series of other fields may draw near to a threshold by chance. They only say how far the reader
// has got if they're lengths. One that's 0 may not show that, but nor can it have closed the gap.
inline fn Notebook.is_progress(self, last: LoopTest, now: LoopTest) -> Bool {
  is_counter = now.cursor == nowhere or now.cursor == last.cursor
  is_counter
    or @use_of(last.cursor) is not none
    or @use_of(now.cursor) is not none
    or (last.is_cursor_zero and now.is_cursor_zero)
}

// The item between two tests is the first of its size. Returns where the limit counts it from.
inline fn Notebook.begin_items(edit self, last: LoopTest, now: LoopTest, unit: Unit) -> u32 {
  bytes_left = (F64(last.gap) / now.limit.scale * F64(unit)).to_int_clamped(0, input.max_size)

  // The limit is only an end if the same counter runs up to it, and not a series of lengths.
  start = if now.cursor == last.cursor {
    @first_counted(now.limit, last.position, last.position + bytes_left, unit, counter: now.cursor)
  } else {
    last.position
  }

  @note_use(now.limit, start, now.position)
  @note_terms(now.limit)
  start
}

inline fn Notebook.use_of(self, place: u32) -> Use? {
  if @uses.get(place % max_uses) is some(use) and use.place == place and place != nowhere {
    use
  } else {
    none
  }
}

inline fn Notebook.note_use(edit self, source: Origin, start: u32, end: u32) {
  proved require source.is_field()

  place = source.field().place()
  if edit @uses.get(place % max_uses) is some(use) { use = Use { place, start, end } }
}

// The reader is passing from `start` to `end`. Returns where the field counts from, which is
// earlier than that if it's an end. `counter` is the place of any field that a loop counts up to it
// from.
inline fn Notebook.first_counted(
  self,
  source: Origin,
  start: u32,
  end: Int,
  unit: Unit,
  counter: u32 = nowhere,
) -> u32 {
  proved require source.is_field()

  is_end = source.is_difference() or counter != nowhere
  if not is_end { return start }
  start_place = source.start_place() else counter
  earliest = if start_place != nowhere {
    @first_counted_by(start_place, before: start)
  } else if @is_offset_of(end, source, unit) {
    some(u32(0))
  } else {
    none
  }

  // It only counts whole units.
  if earliest is some(at) { at + (start - at) % unit } else { start }
}

// An end counts all that its start does. This finds that, if the start is a field that has led up
// to where the reader is.
inline fn Notebook.first_counted_by(self, place: u32, before: u32) -> u32? {
  use = try @use_of(place)
  if use.start <= use.end <= before { use.start } else { none }
}

// An end from which a position is taken counts from the top of the file, if it's stored that way.
inline fn Notebook.is_offset_of(self, end: Int, source: Origin, unit: Unit) -> Bool {
  @value_of(source)?.checked_mul(unit) == end
}

inline fn Notebook.has_room_for(self, site: Site) -> Bool {
  site.address < @loops.size and site.depth < @loops[site.address].size
}

// Returns false if there's no room left.
inline fn Notebook.make_room_for(edit self, site: Site) -> Bool {
  claim if result { @has_room_for(site) }

  if @has_room_for(site) { return true }
  Site { address, depth } = site
  count = @loop_count + depth + 1 - (@loops.get(address)?.size else 0)
  if count > max_loops {
    @has_all_loops = false
    return false
  }

  @loop_count = count
  @loops.grow_to(Int(address) + 1, List<Loop>())
  @loops[address].grow_to(Int(depth) + 1, no_loop)
  true
}

inline fn Notebook.note_items(edit self, ended: Loop) {
  if ended.unit > 0 {
    @note(ended.last.limit, ended.items_start, ended.last.position, ended.unit)
  }
}

inline fn Notebook.note_terms(edit self, source: Origin) {
  @most_terms = max(@most_terms, source.term_count())
}

inline fn Notebook.note(edit self, source: Origin, start: Size, end: Int, unit: Unit) {
  end_in_file = end.clamp(0, @bytes.size)
  @note_use(source, u32(min(start, end_in_file)), u32(end_in_file))
  if start >= end_in_file { return }
  length = Length { field: source.field(), start: u32(start), end: u32(end_in_file), unit }
  @found.add(if source.is_rounded() { length.unshifted() } else { length })
}

// Scales are floats so that they can be divided, which may leave a whole one slightly off.
inline fn whole_unit(scale: F64) -> Unit? {
  if scale == 1.0 { return 1 }
  nearest = try (scale + 0.5).to_int(1, u32.max_value())
  if (scale - F64(nearest)).abs() <= 1e-6 { Unit(nearest) } else { none }
}
