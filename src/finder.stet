// Finds the fields that act as lengths, by following each value from the input.
import ./collector { Collector }
import ./compiled { Entry }
import ./field { Encoding, Field }
import ./lengths { Length, Lengths, Unit }
import ./loops { CountedLoop }
import ./origin { Origin, Scaled, Value }
import ./program { Op, Program, Registers }
import ./relevance { Relevance }
import ./watcher { Place, Watcher }

// How many bytes may come between a count and its first item, for `note_agreement`.
const max_header_rest = 16.0

// A comparison whose two sides were `gap` apart. If it's the test of a loop that the field counts,
// the gap closes as the reader moves on, and `items` is the latest run of items of one size.
type LoopTest { field: Field, position: Size, gap: Int, items: Items? = none }
type Items { start: Size, unit: Unit }

pub type Finder {
  bytes: [u8],
  is_watched: [Bool],

  // Only the origins that a watched instruction will use are kept up to date.
  registers: [Origin; program.register_count + 1] = [:other; program.register_count + 1],

  // A stored value's origin is kept at its first byte. This is empty if none will be used.
  memory: List<Origin>,

  // For each instruction and depth of calls, the last time that it compared a field.
  loop_tests: List<List<LoopTest?>>,
  found: Collector = Collector(),
}

pub fn Finder.new(reader: Program, relevant: Relevance, bytes: [u8]) -> Finder {
  Finder {
    bytes,
    is_watched: relevant.is_watched,
    memory: List.filled(if relevant.needs_memory { reader.memory_size } else { 0 }, Origin.other),
    loop_tests: List.filled(reader.code.size, List<LoopTest?>()),
  }
}

pub fn Finder.finish(take self) -> Lengths {
  for by_depth in @loop_tests.take() {
    for last in by_depth {
      if last is some(loop_test) { @note_items(loop_test) }
    }
  }

  (take @found).finish()
}

pub Finder is Watcher {
  inline fn see(edit self, op: Op, entry: Entry, place: Place, registers: Registers) {
    if not entry.is_watched { return }
    a = Value { number: entry.a.value(registers), origin: @registers[entry.a.slot] }
    b = Value { number: entry.b.value(registers), origin: @registers[entry.b.slot] }
    to = entry.to
    match op {
      :move | :add | :subtract | :multiply | :divide | :remainder | :bit_and | :bit_or | :bit_xor
        | :shift_left | :shift_right => @registers[to] = origin.of_result(op, a, b)
      :load8 | :load16 | :load32 => @registers[to] = @load(a.number, op.width)
      :store8 | :store16 | :store32 => @store(a.number, op.width, b.origin)
      :read8 | :read16 | :read32 => @registers[to] = @read(place, op.width, :little_endian)
      :read16_be | :read32_be => @registers[to] = @read(place, op.width, :big_endian)
      :read_block => {
        @note_size(place.position, b)
        @read_block(place, a.number, b.number)
      }
      :skip | :if_short => @note_size(place.position, a)
      :seek => if a.origin is :field(offset) { @note_end(offset, a.number, 0) }
      :tell => @registers[to] = :position(place.position)
      :input_size => @registers[to] = :position(u32(@bytes.size))
      :if_equal | :if_unequal | :if_below | :if_at_most | :if_above | :if_at_least => {
        @compare(place, a, b)
      }
      :jump | :call | :leave | :halt | :abort => {}
    }
  }

  inline fn see_scan(edit self, _place: Place, _count: Size) {}

  // Each gap changes by the same amount in every pass, so after two passes its items are settled.
  // The rest only carry its last test further on.
  fn see_passes(
    edit self,
    counted: CountedLoop,
    passes: Size,
    place: Place,
    registers: Registers,
  ) -> Bool {
    if passes < 3 or counted.tests.any(check => @may_note_in_each_pass(check, registers)) {
      return false
    }

    for pass in [0, 1, passes - 1] {
      for check in counted.tests {
        address = @watched_address(check) else continue
        position = u32(place.position + pass * counted.advance + check.advance)
        a = Value {
          number: counted.value_in(pass, check.a, registers),
          origin: @registers[check.a.slot],
        }

        b = Value {
          number: counted.value_in(pass, check.b, registers),
          origin: @registers[check.b.slot],
        }

        if pass < 2 {
          @compare(Place { address, position, calls: place.calls }, a, b)
        } else if a.origin is :field(_) or b.origin is :field(_) {
          edit last = @loop_tests[address][place.calls.size] else panic("the first pass set it")
          last.position = position
          last.gap = (Int(a.number) - b.number).abs()
        }
      }
    }

    true
  }
}

fn Finder.watched_address(self, check: loops.Test) -> u32? {
  if @is_watched[try check.address] { check.address } else { none }
}

fn Finder.may_note_in_each_pass(self, check: loops.Test, registers: Registers) -> Bool {
  @watched_address(check) is not none
    and (@registers[check.a.slot] is :position(_)
      or @registers[check.b.slot] is :position(_)
      or check.a.value(registers) == check.b.value(registers))
}

fn Finder.load(self, address: Size, width: Size) -> Origin {
  parts = @memory.slice(address, address + width) else return :other
  var loaded = parts[0]
  for i in 1..width {
    loaded = origin.sum(loaded, parts[i].times(F64(1 << (8 * i))))
  }

  loaded
}

fn Finder.store(edit self, address: Size, width: Size, stored: Origin) {
  if address + width > @memory.size { return }
  @memory[address..address + width].fill(:other)
  @memory[address] = stored
}

fn Finder.read(edit self, place: Place, width: field.Width, encoding: Encoding) -> Origin {
  if Int(place.position) + width > @bytes.size { return :other }
  :field(Scaled { field: Field { at: place.position, width, encoding } })
}

fn Finder.read_block(edit self, place: Place, address: Size, size: Size) {
  if size == 0 or place.position + size > @bytes.size or address + size > @memory.size { return }
  for i, edit cell in @memory[address..address + size] {
    cell = :field(Scaled { field: Field { at: u32(place.position + i) } })
  }
}

// The reader is about to copy, skip or ask for this many bytes.
fn Finder.note_size(edit self, start: Size, size: Value) {
  if size.origin is :field(source) {
    @note(source.field, start, start + size.number, source.scale)
  }
}

// A field has been turned into the position `end`, so it counts the bytes that lead up to there.
fn Finder.note_end(edit self, source: Scaled, end: Int, earliest: Size) {
  unit = whole_unit(source.scale) else return
  count = source.field.value_in(@bytes)
  start = if count > (end - earliest) / unit { earliest } else { max(end - count * unit, earliest) }
  @note(source.field, start, end, source.scale)
}

fn Finder.compare(edit self, place: Place, a: Value, b: Value) {
  // If both come from fields, a container's length is before those of its items.
  is_a_limit =
    a.origin is :field(_) and (b.origin is not :field(_) or origin.is_later(b.origin, a.origin))
  (limit, cursor) = if is_a_limit { (a, b) } else { (b, a) }
  :field(source) = limit.origin else return
  gap = Int(limit.number) - cursor.number
  if cursor.origin is :position(position) {
    // This is a test such as `position < start + length` or `size - 8 == length`. Unless the two
    // meet, it may be a loose one such as `length <= size`, which says nothing of earlier bytes.
    @note_end(source, position + gap, if gap == 0 { 0 } else { source.field.span().end })
  } else {
    @follow_loop(place, source, gap.abs())
    if gap == 0 and cursor.origin is :field(inner) { @note_agreement(source, inner) }
  }
}

// Notices a check such as `size == 2 + 4 * count`, which may be all that the reader does with the
// size. Checksums are compared like this too, so the count's items have to fill the size's bytes.
fn Finder.note_agreement(edit self, size: Scaled, count: Scaled) {
  end = size.field.span().end + size.field.value_in(@bytes)
  bytes_per_item = count.scale / size.scale
  items_start = F64(end) - F64(count.field.value_in(@bytes)) * bytes_per_item
  if end <= @bytes.size and 0.0 <= items_start - F64(count.field.span().end) <= max_header_rest {
    @note(size.field, size.field.span().end, end, 1.0)
    @note_end(Scaled { field: count.field, scale: bytes_per_item }, end, 0)
  }
}

// Notices a loop such as `while count != 0` or `while i < count` that reads as it goes.
fn Finder.follow_loop(edit self, place: Place, source: Scaled, gap: Int) {
  depth = place.calls.size
  var now = LoopTest { field: source.field, position: place.position, gap }
  @loop_tests[place.address].grow_to(depth + 1, none)
  if @loop_tests[place.address][depth] is some(last) {
    if last.field == now.field and now.position > last.position and gap < last.gap {
      bytes_per_unit = F64(now.position - last.position) * source.scale / F64(last.gap - gap)
      if whole_unit(bytes_per_unit) is some(unit) {
        now.items = if last.items?.unit == unit {
          last.items
        } else {
          Items { start: last.position, unit }
        }
      }
    }

    if now.items != last.items { @note_items(last) }
  }

  @loop_tests[place.address][depth] = now
}

fn Finder.note_items(edit self, last: LoopTest) {
  if last.items is some(items) {
    @note(last.field, items.start, last.position, F64(items.unit))
  }
}

fn Finder.note(edit self, source: Field, start: Size, end: Int, bytes_per_unit: F64) {
  end_in_file = min(end, @bytes.size)
  if start >= end_in_file { return }
  unit = whole_unit(bytes_per_unit) else return
  @found.add(Length { field: source, start: u32(start), end: u32(end_in_file), unit })
}

// Scales are floats so that they can be divided, which may leave a whole one slightly off.
fn whole_unit(scale: F64) -> Unit? {
  if (scale - scale.round()).abs() > 1e-6 { return none }
  Unit.of(try scale.round().to_int())
}
