// Finds the fields that act as lengths, by following each value from the input.
import hint
import ./collector { Collector }
import ./compiled { Entry }
import ./field { Encoding, Field }
import ./lengths { Length, Lengths, Unit }
import ./loops { CountedLoop }
import ./origin { Origin, Value }
import ./program { Op, Program, Registers }
import ./relevance { Relevance }
import ./watcher { Place, Watcher }

// How many bytes may come between a count and its first item, for `note_agreement`.
const max_header_rest = 16.0

// A comparison with a field, whose two sides were `gap` apart. If it's the test
// of a loop that the field counts, the gap closes as the reader moves on. Then `unit` isn't 0, and
// the latest run of items of that size began at `items_start`.
type LoopTest {
  limit: Origin = origin.other,
  position: u32 = 0,
  gap: u32 = 0,
  items_start: u32 = 0,
  unit: u32 = 0,
}

pub type Finder {
  bytes: [u8],
  is_watched: [Bool],

  // Only the origins that a watched instruction will use are kept up to date.
  registers: [Origin; program.register_count + 1] = [origin.other; program.register_count + 1],

  // A stored value's origin is kept at its first byte. This is empty if none will be used.
  memory: List<Origin>,

  // For each instruction and depth of calls, the last time that it compared a field.
  loop_tests: List<List<LoopTest>>,
  found: Collector = Collector(),
}

pub fn Finder.new(reader: Program, relevant: Relevance, bytes: [u8]) -> Finder {
  Finder {
    bytes,
    is_watched: relevant.is_watched,
    memory: List.filled(if relevant.needs_memory { reader.memory_size } else { 0 }, origin.other),
    loop_tests: List.filled(reader.code.size, List<LoopTest>()),
  }
}

pub fn Finder.finish(take self) -> Lengths {
  for by_depth in @loop_tests.take() {
    for last in by_depth { @note_items(last) }
  }

  (take @found).finish()
}

pub Finder is Watcher {
  inline fn see(edit self, op: Op, entry: Entry, place: Place, registers: Registers) {
    if not entry.is_watched { return }
    a = Value { number: entry.a.value(registers), origin: @registers[entry.a.slot] }
    b = Value { number: entry.b.value(registers), origin: @registers[entry.b.slot] }
    to = entry.to
    match op {
      :move | :add | :subtract | :multiply | :divide | :remainder | :bit_and | :bit_or | :bit_xor
        | :shift_left | :shift_right => @registers[to] = origin.of_result(op, a, b)
      :load8 | :load16 | :load32 => @registers[to] = @load(a.number, op.width)
      :store8 | :store16 | :store32 => @store(a.number, op.width, b.origin)
      :read8 | :read16 | :read32 => @registers[to] = read_at(place, op.width, :little_endian)
      :read16_be | :read32_be => @registers[to] = read_at(place, op.width, :big_endian)
      :read_block => {
        @note_size(place.position, b)
        @read_block(place.position, a.number, b.number)
      }
      :skip | :if_short => @note_size(place.position, a)
      :seek => if a.origin.is_field() { @note_end(a.origin, a.number, 0) }
      :tell => @registers[to] = origin.of_position(place.position)
      :input_size => @registers[to] = origin.of_position(u32(@bytes.size))
      :if_equal | :if_unequal | :if_below | :if_at_most | :if_above | :if_at_least => {
        @compare(place, a, b)
      }
      :jump | :call | :leave | :halt | :abort => {}
    }
  }

  inline fn see_scan(edit self, _place: Place, _count: Size) {}

  // Each gap changes by the same amount in every pass, so after two passes its items are settled.
  // The rest only carry its last test further on.
  fn see_passes(
    edit self,
    counted: CountedLoop,
    passes: Size,
    place: Place,
    registers: Registers,
  ) -> Bool {
    hint.no_inline()
    if passes < 3 or counted.tests.any(check => @may_note_in_each_pass(check, registers)) {
      return false
    }

    for pass in [0, 1, passes - 1] {
      for check in counted.tests {
        address = @watched_address(check) else continue
        position = u32(place.position + pass * counted.advance + check.advance)
        a = Value {
          number: counted.value_in(pass, check.a, registers),
          origin: @registers[check.a.slot],
        }

        b = Value {
          number: counted.value_in(pass, check.b, registers),
          origin: @registers[check.b.slot],
        }

        if pass < 2 {
          @compare(Place { address, position, calls: place.calls }, a, b)
        } else if a.origin.is_field() or b.origin.is_field() {
          edit last = @loop_tests[address][place.calls.size]
          last.position = position
          last.gap = u32((Int(a.number) - b.number).abs())
        }
      }
    }

    true
  }
}

fn Finder.watched_address(self, check: loops.Test) -> u32? {
  if @is_watched[try check.address] { check.address } else { none }
}

fn Finder.may_note_in_each_pass(self, check: loops.Test, registers: Registers) -> Bool {
  @watched_address(check) is not none
    and (@registers[check.a.slot].is_position()
      or @registers[check.b.slot].is_position()
      or check.a.value(registers) == check.b.value(registers))
}

inline fn Finder.load(self, address: Size, width: Size) -> Origin {
  parts = @memory.slice(address, address + width) else return origin.other
  var others = u64(0)
  for i in 1..width { others |= parts[i].key }
  if others == 0 { parts[0] } else { sum_of_bytes(parts) }
}

fn sum_of_bytes(parts: [Origin]) -> Origin {
  hint.no_inline()
  var loaded = parts[0]
  for i in 1..parts.size {
    loaded = origin.sum(loaded, parts[i].times(F64(1 << (8 * i))))
  }

  loaded
}

inline fn Finder.store(edit self, address: Size, width: Size, stored: Origin) {
  if address + width > @memory.size { return }
  for i in 1..width { @memory[address + i] = origin.other }
  @memory[address] = stored
}

// If the read faults, then the run ends, and nothing will use this.
inline fn read_at(place: Place, width: field.Width, encoding: Encoding) -> Origin {
  origin.of_field(Field { at: place.position, width, encoding })
}

fn Finder.read_block(edit self, position: u32, address: Size, size: Size) {
  if position + size > @bytes.size or address + size > @memory.size { return }
  for i, edit cell in @memory[address..address + size] {
    cell = origin.of_field(Field { at: u32(position + i) })
  }
}

// The reader is about to copy, skip or ask for this many bytes.
inline fn Finder.note_size(edit self, start: Size, size: Value) {
  if size.origin.is_field() and whole_unit(size.origin.scale) is some(unit) {
    @note(size.origin, start, start + size.number, unit)
  }
}

// A field has been turned into the position `end`, so it counts the bytes that lead up to there.
inline fn Finder.note_end(edit self, source: Origin, end: Int, earliest: Size) {
  unit = whole_unit(source.scale) else return
  size = source.field().value_in(@bytes).checked_mul(unit) else Int.max_value()
  @note(source, if size > end - earliest { earliest } else { end - size }, end, unit)
}

inline fn Finder.compare(edit self, place: Place, a: Value, b: Value) {
  // If both come from fields, a container's length is before those of its items.
  if a.origin.is_field() and (not b.origin.is_field() or b.origin.at() > a.origin.at()) {
    @compare_with_limit(place, a.origin, b.origin, Int(a.number) - b.number)
  } else if b.origin.is_field() {
    @compare_with_limit(place, b.origin, a.origin, Int(b.number) - a.number)
  }
}

inline fn Finder.compare_with_limit(
  edit self,
  place: Place,
  limit: Origin,
  cursor: Origin,
  gap: Int,
) {
  if cursor.is_position() {
    @note_reach(limit, cursor.at(), gap)
  } else {
    @follow_loop(place.address, place.calls.size, place.position, limit, u32(gap.abs()))
    if gap == 0 and cursor.is_field() { @note_agreement(limit, cursor) }
  }
}

// This is for a test such as `position < start + length` or `size - 8 == length`. Unless the two
// meet, it may be a loose one such as `length <= size`, which says nothing of earlier bytes.
fn Finder.note_reach(edit self, limit: Origin, position: u32, gap: Int) {
  hint.no_inline()
  @note_end(limit, position + gap, if gap == 0 { 0 } else { limit.field().span().end })
}

// Notices a check such as `size == 2 + 4 * count`, which may be all that the reader does with the
// size. Checksums are compared like this too, so the count's items have to fill the size's bytes.
fn Finder.note_agreement(edit self, size: Origin, count: Origin) {
  hint.no_inline()
  (size_field, count_field) = (size.field(), count.field())
  end = size_field.span().end + size_field.value_in(@bytes)
  bytes_per_item = count.scale / size.scale
  items_start = F64(end) - F64(count_field.value_in(@bytes)) * bytes_per_item
  if end <= @bytes.size and 0.0 <= items_start - F64(count_field.span().end) <= max_header_rest {
    @note(size, size_field.span().end, end, 1)
    @note_end(origin.of_field(count_field, bytes_per_item), end, 0)
  }
}

// Notices a loop such as `while count != 0` or `while i < count` that reads as it goes.
fn Finder.follow_loop(
  edit self,
  address: Size,
  depth: Size,
  position: u32,
  limit: Origin,
  gap: u32,
) {
  hint.no_inline()
  if depth >= @loop_tests[address].size { @loop_tests[address].grow_to(depth + 1, LoopTest {}) }
  last = @loop_tests[address][depth]
  var unit = u32(0)
  if last.limit.key == limit.key and position > last.position and gap < last.gap {
    unit = whole_unit(F64(position - last.position) * limit.scale / F64(last.gap - gap)) else 0
  }

  items_start = if unit == last.unit { last.items_start } else { last.position }
  if unit != last.unit { @note_items(last) }
  @loop_tests[address][depth] = LoopTest { limit, position, gap, items_start, unit }
}

inline fn Finder.note_items(edit self, last: LoopTest) {
  if last.unit > 0 {
    @note(last.limit, last.items_start, last.position, last.unit)
  }
}

inline fn Finder.note(edit self, source: Origin, start: Size, end: Int, unit: Unit) {
  end_in_file = min(end, @bytes.size)
  if start >= end_in_file { return }
  @found.add(Length { field: source.field(), start: u32(start), end: u32(end_in_file), unit })
}

// Scales are floats so that they can be divided, which may leave a whole one slightly off.
inline fn whole_unit(scale: F64) -> Unit? {
  if scale == 1.0 { return 1 }
  nearest = try (scale + 0.5).to_int(1, u32.max_value())
  if (scale - F64(nearest)).abs() <= 1e-6 { Unit(nearest) } else { none }
}
