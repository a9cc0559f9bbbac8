// The tracer, written with no thought for speed. The tests compare the real one with it.
import ./crash { Run, Setup }
import ./field { Encoding, Field }
import ./input { Input }
import ./lengths { Length, Unit }
import ./machine { Machine }
import ./origin { View }
import ./plain_origin { Origin, Scaled, Value }
import ./plain_words { Byte, Word }
import ./program { Instruction, Operand }

pub type Mark = u16

pub const unread: Mark = 0
pub const no_site: Mark = 1
pub const first_site: Mark = 2

// How many bytes may come between a count and its first item, for `note_agreement`.
const max_header_rest = 16.0

// Each view's lengths are in order of where they start.
pub data Notes { run: Run, marks: List<Mark>, views: List<List<Length>>, most_terms: Int }

// A comparison whose two sides were `gap` apart. If it's the test of a loop that the field counts,
// the gap closes as the reader moves on, and `items` is the latest run of items of one size.
type LoopTest { limit: Scaled, cursor: Field?, position: Size, gap: Int, items: Items? = none }
type Items { start: Size, unit: Unit }

type Tracer {
  bytes: [u8],
  view: View,
  marks: List<Mark>,
  sites: Map<(u32, Size, u32), Mark> = Map(),
  registers: [Origin; program.register_count + 1] = [:other; program.register_count + 1],
  words: Map<program.Slot, List<Byte>> = Map(),
  memory: List<Byte>,

  // For each instruction and depth of calls, the last time that it compared a field.
  loop_tests: List<List<LoopTest?>>,
  used: Map<u32, (Int, Int)> = Map(),
  found: List<Length> = [],
  most_terms: Int = 1,
}

pub fn trace(setup: Setup, bytes: [u8]) -> Notes {
  var notes = trace_in(View.all[0], setup, bytes)
  for view in View.all[1..] {
    // A sum's earlier fields are only followed if some sum is used as a length.
    if view.two_terms is :earlier and notes.most_terms < 2 { continue }
    if view.three_terms is :earlier and notes.most_terms < 3 { continue }
    more = trace_in(view, setup, bytes)
    notes.views.push_unique(more.views[0])
    notes.most_terms = max(notes.most_terms, more.most_terms)
  }

  notes
}

fn trace_in(view: View, setup: Setup, bytes: [u8]) -> Notes {
  var tracer = Tracer {
    bytes,
    view,
    marks: List.filled(bytes.size, unread),
    memory: List.filled(setup.reader.memory_size, Byte {}),
    loop_tests: List.filled(setup.reader.code.size, List<LoopTest?>()),
  }

  var running = Machine(setup.reader)
  outcome = running.run_watched(
    setup.reader,
    Input.whole(bytes),
    setup.max_steps,
    (state, next) => { tracer.watch(state, next) },
  )

  for by_depth in replace(edit tracer.loop_tests, []) {
    for last in by_depth {
      if last is some(loop_test) { tracer.note_items(loop_test) }
    }
  }

  Notes {
    run: Run.of(running, outcome, setup.caller_count),
    most_terms: tracer.most_terms,
    marks: take tracer.marks,
    views: [without_repeats(tracer.found).sorted_by(length => length.start)],
  }
}

// The instruction hasn't run yet, and may be about to fault.
fn Tracer.watch(edit self, state: Machine, instruction: Instruction) {
  a = @value(state, instruction.a)
  b = @value(state, instruction.b)
  op = instruction.op
  to = instruction.to
  (word_a, word_b) = (@word(state, instruction.a), @word(state, instruction.b))
  if op.sets_register() { _ = @words.swap_remove(to) }
  match op {
    :move | :add | :subtract | :multiply | :divide | :remainder | :bit_and | :bit_or | :bit_xor
        | :shift_left | :shift_right => {
      @registers[to] = plain_origin.of_result(op, a, b, @bytes, @view)
      bytes = plain_words.moved(op, word_a, word_b) else return
      (whole, is_one) = plain_words.origin_of(bytes)
      if is_one and (word_a.bytes else word_b.bytes) is not none { @registers[to] = whole }
      @words[to] = bytes
    }
    :load8 | :load16 | :load32 => @load(to, a.number, op.width)
    :store8 | :store16 | :store32 => @store(a.number, op.width, word_b)
    :read8 | :read16 | :read32 => @registers[to] = @read(state, op.width, :little_endian)
    :read16_be | :read32_be => @registers[to] = @read(state, op.width, :big_endian)
    :read_block => {
      @note_size(state.position, b)
      @read_block(state, a.number, b.number)
    }
    :skip | :if_short => @note_size(state.position, a)
    :seek => if a.origin is :field(offset) {
      @note_terms(offset)
      @note_end(offset, a.number, 0)
      @registers[instruction.a.slot] = :field(Scaled { ..offset, is_sought: true })
      _ = @words.swap_remove(instruction.a.slot)
    }
    :tell => @registers[to] = :position(state.position)
    :input_size => @registers[to] = :position(u32(@bytes.size))
    :if_equal | :if_unequal | :if_below | :if_at_most | :if_above | :if_at_least => {
      @compare(state, a, b)
    }
    :jump | :call | :leave | :halt | :abort => {}
  }
}

fn Tracer.value(self, state: Machine, operand: Operand) -> Value {
  Value { number: state.value(operand), origin: @registers[operand.slot] }
}

fn Tracer.word(self, state: Machine, operand: Operand) -> Word {
  Value { number, origin } = @value(state, operand)
  Word { number, origin, bytes: @words.get(operand.slot), has_offset: operand.offset != 0 }
}

fn Tracer.load(edit self, to: program.Register, address: Size, width: Size) {
  bytes = copy (@memory.slice(address, address + width) else return)
  @registers[to] = plain_words.origin_of(bytes).0
  if bytes != List.filled_by(width, nth => Byte { of: bytes[0].of, nth }) {
    @words[to] = bytes + List.filled(4 - width, Byte {})
  }
}

fn Tracer.store(edit self, address: Size, width: Size, stored: Word) {
  if address + width > @memory.size { return }
  @memory[address..address + width].copy_from(stored.all_bytes()[..width])
}

fn Tracer.read(edit self, state: Machine, width: field.Width, encoding: Encoding) -> Origin {
  if Int(state.position) + width > @bytes.size { return :other }
  @mark(state, width)
  :field(Scaled { field: Field { at: state.position, width, encoding } })
}

fn Tracer.read_block(edit self, state: Machine, address: Size, size: Size) {
  if size == 0 or state.position + size > @bytes.size or address + size > @memory.size { return }
  @mark(state, size)
  for i, edit cell in @memory[address..address + size] {
    cell = Byte { of: :field(Scaled { field: Field { at: u32(state.position + i) } }) }
  }
}

fn Tracer.mark(edit self, state: Machine, size: Size) {
  at = Int(state.position)
  if @marks[at] == unread { @marks[at] = @site_of(state) }
  for edit mark in @marks[at + 1..at + size] { mark = max(mark, no_site) }
}

fn Tracer.site_of(edit self, state: Machine) -> Mark {
  site = (state.address, state.calls.size, state.calls.last() else 0)
  if @sites.get(site) is some(known) { return known }
  fresh = Mark.of(first_site + @sites.size) else return no_site
  @sites[site] = fresh
  fresh
}

// The reader is about to copy, skip or ask for this many bytes.
fn Tracer.note_size(edit self, start: Size, size: Value) {
  if size.origin is :field(used) { @note_terms(used) }
  if size.origin is :field(source) and whole_unit(source.scale) is some(unit) {
    end = start + size.number
    @note(source, @first_counted(source, start, end, unit), end, source.scale)
  }
}

fn Tracer.note_terms(edit self, used: Scaled) { @most_terms = max(@most_terms, used.term_count) }

// An end also counts all that its start does.
fn Tracer.first_counted(self, source: Scaled, start: Size, end: Int, unit: Int) -> Size {
  earliest = match source.less {
    some(:position) if i128(source.field.value_in(@bytes)) * unit == end => 0
    some(:field_at(place)) if @used.get(place) is some((first, last)) and last <= start => first
    else => start
  }

  start - (start - earliest) / unit * unit
}

// A field has been turned into the position `end`, so it counts the bytes that lead up to there.
fn Tracer.note_end(edit self, source: Scaled, end: Int, earliest: Size) {
  unit = whole_unit(source.scale) else return
  count = source.field.value_in(@bytes)
  start = if count > (end - earliest) / unit { earliest } else { max(end - count * unit, earliest) }
  @note(source, start, end, source.scale)
}

fn Tracer.compare(edit self, state: Machine, a: Value, b: Value) {
  // If both come from fields, a container is larger than its items, or else its length is first.
  is_a_container =
    a.number > b.number or (a.number == b.number and plain_origin.is_later(b.origin, a.origin))
  is_a_limit = a.origin is :field(_) and (b.origin is not :field(_) or is_a_container)
  (limit, cursor) = if is_a_limit { (a, b) } else { (b, a) }
  :field(source) = limit.origin else return
  gap = Int(limit.number) - cursor.number
  if cursor.origin is :position(position) {
    // This is a test such as `position < start + length` or `size - 8 == length`. Unless the two
    // meet, it may be a loose one such as `length <= size`, which says nothing of earlier bytes.
    @note_end(source, position + gap, if gap == 0 { 0 } else { source.field.span().end })
  } else {
    compared = if cursor.origin is :field(one) { some(one.field) } else { none }
    @follow_loop(state, source, compared, gap.abs())
    if gap == 0 and cursor.origin is :field(inner) { @note_agreement(source, inner) }
  }
}

// Notices a check such as `size == 2 + 4 * count`, which may be all that the reader does with the
// size. Checksums are compared like this too, so the count's items have to fill the size's bytes.
fn Tracer.note_agreement(edit self, size: Scaled, count: Scaled) {
  if size.scale == count.scale and size.field.value_in(@bytes) == count.field.value_in(@bytes) {
    return
  }

  end = size.field.span().end + size.field.value_in(@bytes)
  bytes_per_item = count.scale / size.scale
  items_start = F64(end) - F64(count.field.value_in(@bytes)) * bytes_per_item
  if end <= @bytes.size and 0.0 <= items_start - F64(count.field.span().end) <= max_header_rest {
    @note(size, size.field.span().end, end, 1.0)
    @note_end(Scaled { field: count.field, scale: bytes_per_item }, end, 0)
  }
}

// Notices a loop such as `while count != 0` or `while i < count` that reads as it goes.
fn Tracer.follow_loop(edit self, state: Machine, source: Scaled, cursor: Field?, gap: Int) {
  depth = state.calls.size
  var now = LoopTest { limit: source, cursor, position: state.position, gap }
  @loop_tests[state.address].grow_to(depth + 1, none)
  if @loop_tests[state.address][depth] is some(last) {
    others = [last.cursor, cursor].filter_map(one => one)
    is_progress = cursor is none
      or cursor == last.cursor
      or others.any(one => @used.has(one.place()))
      or others.all(one => one.value_in(@bytes) == 0)
    if last.limit.field == source.field
        and now.position > last.position
        and gap < last.gap
        and is_progress {
      bytes_per_unit = F64(now.position - last.position) * source.scale / F64(last.gap - gap)
      if whole_unit(bytes_per_unit) is some(unit) {
        now.items = if last.items?.unit == unit {
          last.items
        } else {
          counter = cursor.map(one => plain_origin.Start.field_at(one.place()))
          less = if cursor == last.cursor { source.less else counter } else { none }
          left = (F64(last.gap) / source.scale * F64(unit)).to_int_clamped(0, u32.max_value())
          start =
            @first_counted(Scaled { ..source, less }, last.position, last.position + left, unit)
          @used[source.field.place()] = (start, now.position)
          @note_terms(source)
          Items { start, unit }
        }
      }
    }

    if now.items != last.items { @note_items(last) }
  }

  @loop_tests[state.address][depth] = now
}

fn Tracer.note_items(edit self, last: LoopTest) {
  if last.items is some(items) {
    @note(last.limit, items.start, last.position, F64(items.unit))
  }
}

fn Tracer.note(edit self, source: Scaled, start: Size, end: Int, bytes_per_unit: F64) {
  unit = whole_unit(bytes_per_unit) else return
  end_in_file = end.clamp(0, @bytes.size)
  @used[source.field.place()] = (min(start, end_in_file), end_in_file)
  if start >= end_in_file { return }
  length = Length { field: source.field, start: u32(start), end: u32(end_in_file), unit }
  @found.push(if source.is_rounded { length.unshifted() } else { length })
}

// Scales are floats so that they can be divided, which may leave a whole one slightly off.
fn whole_unit(scale: F64) -> Unit? {
  if (scale - scale.round()).abs() > 1e-6 { return none }
  Unit.of(try scale.round().to_int())
}

pub fn without_repeats(found: [Length]) -> List<Length> {
  var kept = List<Length>()
  for length in found.sorted_by(one => (one.field.place(), one.start)) {
    var start = length.start
    if kept.last() is some(last) and last.field.place() == length.field.place() {
      start = max(start, last.end)
    }

    if start < length.end { kept.push(Length { ..length, start }) }
  }

  kept
}
