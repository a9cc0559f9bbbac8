// Watches a part of a run, and sums it up as a leg.
import ./compiled { Code, Entry }
import ./input { Input, Span }
import ./leg { Condition, Drift, Leg, Outline, Variable, fixed, position_variable, size_variable }
import ./loops { CountedLoop }
import ./machine { Machine, Steps }
import ./program { Op, Register, Registers, Slot }
import ./watcher { Place, Watcher }

// What's known of a byte of memory. It's 0 until the byte is used. A word that may be off has its
// drift in its first byte's cell, and each of its cells says how far into the word it is.
type Cell = u32

const used: Cell = 1 << 16
const stored: Cell = 1 << 17
const in_word: Cell = 1 << 18
const place_shift = 20

const cache_size = 64

type Surveyor {
  start_memory: [u8],
  input_size: Size,
  span_start: Size,
  span_end: Size,
  drifts: [Drift; program.register_count + 1],

  // This is empty if the reader has no load.
  cells: List<Cell>,
  words_loaded: List<(Size, u32)> = [],
  bytes_loaded: List<(Size, u8)> = [],
  is_pinned: [Bool; 256] = [false; 256],

  // The conditions that were used lately are in the cache, and the rest have been put aside.
  cache: [Condition; cache_size] = [Condition { a: fixed, b: fixed }; cache_size],
  put_aside: Map<(Drift, Drift), Condition> = Map(),
}

// Sums up the run from this moment until it has taken `end_steps` steps in all, which it has to
// last.
pub fn survey(code: Code, bytes: [u8], start: Machine, end_steps: Steps) -> Leg {
  var surveyor = Surveyor {
    start_memory: start.memory,
    input_size: bytes.size,
    span_start: start.position,
    span_end: start.position,
    drifts: [fixed; program.register_count + 1],
    cells: List.filled(if code.keeps_memory { start.memory.size } else { 0 }, Cell(0)),
  }

  for slot in 0..program.register_count { surveyor.drifts[slot] = Drift(slot + 1) }

  var running = start
  outcome =
    running.run_fast_watched(code, Input.whole(bytes), end_steps, machine.no_pause, edit surveyor)
  if outcome != :out_of_steps { panic("the run ended within a leg") }
  surveyor.sum_up(start, running)
}

fn outline(state: Machine) -> Outline {
  Outline {
    address: state.address,
    registers: state.registers,
    calls: state.calls,
    position: state.position,
  }
}

fn Surveyor.sum_up(self, start: Machine, end: Machine) -> Leg {
  var pieces = List<(Size, List<u8>)>(), stored_drifts = List<(Size, Drift)>()
  for address, cell in @cells {
    if cell & stored == 0 { continue }
    if address == 0 or @cells[address - 1] & stored == 0 { pieces.push((address, [])) }
    pieces[pieces.size - 1].1.push(end.memory[address])
    if starts_word(cell) { stored_drifts.push((address, u16.wrap(cell))) }
  }

  var conditions = @put_aside.values()
  conditions.extend(@cache)
  conditions.retain(condition => condition.a != fixed or condition.b != fixed)
  Leg {
    start: outline(start),
    end: outline(end),
    steps: end.steps - start.steps,
    input_size: @input_size,
    span: Span { start: @span_start, end: @span_end },
    words_loaded: @words_loaded,
    bytes_loaded: @bytes_loaded,
    pinned: List
      .filled_by(256, variable => Variable(variable))
      .filter(variable => @is_pinned[variable]),
    conditions,
    register_drifts: @drifts,
    stored: pieces,
    stored_drifts,
  }
}

Surveyor is Watcher {
  inline fn see(edit self, op: Op, entry: Entry, place: Place, registers: Registers) {
    (a, b) = (@drifts[entry.a.slot], @drifts[entry.b.slot])
    to = entry.to
    match op {
      :move => @drifts[to] = a
      :add => @drifts[to] = @sum(a, b)
      :subtract => @drifts[to] = @sum(a, b.swap_bytes())
      :multiply | :divide | :remainder | :bit_and | :bit_or | :bit_xor | :shift_left
          | :shift_right => {
        @pin(a)
        @pin(b)
        @drifts[to] = fixed
      }
      :load8 | :load16 | :load32 => {
        @pin(a)
        @drifts[to] = @load(entry.a.value(registers), op.width)
      }
      :store8 | :store16 | :store32 => {
        @pin(a)
        @store(entry.a.value(registers), op.width, b)
      }
      :if_equal | :if_unequal | :if_below | :if_at_most | :if_above | :if_at_least => if a | b
          != fixed {
        (first, second) = (entry.a.value(registers), entry.b.value(registers))
        @compare(a, b, first, second, Int(first) - second)
      }
      :read8 | :read16 | :read32 | :read16_be | :read32_be => {
        @read(place.position, op.width)
        @drifts[to] = fixed
      }
      :read_block => {
        @pin(a)
        @pin(b)
        @read(place.position, entry.b.value(registers))
        @store_bytes(entry.a.value(registers), entry.b.value(registers))
      }

      // The position has to stay off by the same amount throughout.
      :skip => @pin(a)
      :seek => if a != position_variable {
        @compare(a, position_variable, entry.a.value(registers), entry.a.value(registers), 0)
      }
      :tell => @drifts[to] = position_variable
      :input_size => @drifts[to] = size_variable
      :if_short => {
        @pin(a)
        excess = Int(place.position) + entry.a.value(registers) - @input_size
        @compare(position_variable, size_variable, place.position, u32(@input_size), excess)
      }
      :jump | :call | :leave | :halt | :abort => {}
    }
  }

  inline fn see_choice(edit self, tested: Register, changed: Register) {
    @pin(@drifts[tested])
    @pin(@drifts[changed])
  }

  inline fn see_scan(edit self, entry: Entry, place: Place, mode_slot: Slot, count: Size) {
    @pin(@drifts[mode_slot])
    @read(place.position, count)
    @drifts[entry.to] = fixed
  }

  fn see_passes(
    edit self,
    counted: CountedLoop,
    passes: Size,
    place: Place,
    registers: Registers,
  ) -> Bool {
    for check in counted.tests {
      @pin(@drifts[check.a.slot])
      @pin(@drifts[check.b.slot])
    }

    if counted.reach > 0 {
      @read(place.position, (passes - 1) * counted.advance + counted.reach)
    }

    if counted.transfer is some(to) { @store_bytes(to.value(registers), passes * counted.advance) }
    true
  }
}

inline fn Surveyor.pin(edit self, drift: Drift) {
  (plus, minus) = leg.parts(drift)
  @is_pinned[plus] = true
  @is_pinned[minus] = true
}

inline fn Surveyor.sum(edit self, a: Drift, b: Drift) -> Drift {
  if b == fixed { return a }
  if a == fixed { return b }
  (plus_a, minus_a) = leg.parts(a)
  (plus_b, minus_b) = leg.parts(b)
  if plus_a == minus_b {
    return if plus_b == minus_a { fixed } else { leg.difference(plus_b, minus_a) }
  }

  if plus_b == minus_a { return leg.difference(plus_a, minus_b) }
  @pin(b)
  a
}

inline fn Surveyor.read(edit self, position: Size, size: Size) {
  @span_start = min(@span_start, position)
  @span_end = max(@span_end, position + size)
}

// The answer stays the same as long as `excess` keeps its sign.
inline fn Surveyor.compare(edit self, a: Drift, b: Drift, first: u32, second: u32, excess: Int) {
  slot = (((u32(a) << 16) | b) *% 0x9e37_79b1) >> 26
  if @cache[slot].a != a or @cache[slot].b != b { @bring_in(slot, a, b) }
  edit condition = @cache[slot]
  condition.least_a = min(condition.least_a, first)
  condition.greatest_a = max(condition.greatest_a, first)
  condition.least_b = min(condition.least_b, second)
  condition.greatest_b = max(condition.greatest_b, second)
  if excess >= 0 {
    condition.room_below = min(condition.room_below, max(excess - 1, 0))
  }

  if excess <= 0 {
    condition.room_above = min(condition.room_above, max(-excess - 1, 0))
  }
}

fn Surveyor.bring_in(edit self, slot: Size, a: Drift, b: Drift) {
  @put_aside[(@cache[slot].a, @cache[slot].b)] = @cache[slot]
  @cache[slot] = @put_aside.swap_remove((a, b)) else Condition { a, b }
}

inline fn starts_word(cell: Cell) -> Bool { cell & (in_word | (3 << place_shift)) == in_word }

inline fn Surveyor.load(edit self, address: Size, width: Size) -> Drift {
  if width == 4 and starts_word(@cells[address]) {
    u16.wrap(@cells[address])
  } else {
    @load_bytes(address, width)
  }
}

fn Surveyor.load_bytes(edit self, address: Size, width: Size) -> Drift {
  if width == 4
      and @cells[address..address + 4].all(cell => cell == 0)
      and Variable.of(leg.first_word_variable + @words_loaded.size) is some(variable) {
    @words_loaded.push((address, @start_memory.load_le32(address)))
    @set_word(address, variable, used)
    return variable
  }

  for at in address..address + width {
    @break_word(at)
    if @cells[at] == 0 { @bytes_loaded.push((at, @start_memory[at])) }
    @cells[at] |= used
  }

  fixed
}

inline fn Surveyor.store(edit self, address: Size, width: Size, drift: Drift) {
  if @cells.is_empty() { return }
  if width < 4 { @pin(drift) }
  if width < 4 or not starts_word(@cells[address]) { @store_bytes(address, width) }
  if width == 4 { @set_word(address, drift, used | stored) }
}

fn Surveyor.store_bytes(edit self, address: Size, size: Size) {
  if @cells.is_empty() or size == 0 { return }

  // A word that's overwritten whole is simply gone.
  if not starts_word(@cells[address]) { @break_word(address) }
  last = address + size - 1
  if @cells[last] >> place_shift != 3 { @break_word(last) }
  @cells[address..last + 1].fill(used | stored)
}

inline fn Surveyor.set_word(edit self, address: Size, drift: Drift, flags: Cell) {
  for i in 0..4 {
    @cells[address + i] = flags | in_word | (Cell(i) << place_shift) | drift
  }
}

// A byte is about to be used by itself, so the word that it's in mustn't be off.
inline fn Surveyor.break_word(edit self, address: Size) {
  cell = @cells[address]
  if cell & in_word == 0 { return }
  @pin(u16.wrap(cell))
  first = address - (cell >> place_shift)
  @cells[first..first + 4].fill(cell & (used | stored))
}
