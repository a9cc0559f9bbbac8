// Watches a part of a run, and sums it up as a leg.
part proofs/surveyor

import ./compiled { Code, Entry }
import ./input { Input, Span }
import ./leg {
  Condition, Drift, Leaper, Leg, Outline, Variable, drift_in, fixed, position_variable, shifted,
  size_variable, word_at,
}
import ./loops { CountedLoop, Linear }
import ./machine { Machine, Steps }
import ./model { State }
import ./moves { Move }
import ./program { Instruction, Op, Program, Register, Registers, Slot }
import ./runs
import ./watcher { Place, Watcher }

type Usage = unused | loaded | stored

// What's known of a byte of memory. If it's in a word that may be off, its place is from 1 to 4.
type Cell { drift: Drift = fixed, usage: Usage = :unused, place: PlaceInWord = 0 }
type PlaceInWord = u8 where it <= 4

const cache_size = 64

type Surveyor {
  base: ProofOnly<List<u8>>,
  start: ProofOnly<State>,
  start_memory: [u8],
  input_size: Size,
  span_start: Size,
  span_end: Size,
  drifts: [Drift; program.register_count + 1],

  // This is empty if the reader has no load.
  cells: List<Cell>,
  words_loaded: List<(Size, u32)> = [],
  bytes_loaded: List<(Size, u8)> = [],
  is_pinned: [Bool; 256] = [false; 256],

  // The conditions that were used lately are in the cache, and the rest have been put aside.
  cache: [Condition; cache_size] = [Condition { a: fixed, b: fixed }; cache_size],
  put_aside: Map<(Drift, Drift), Condition> = Map(),
}
  claim @input_size == @base.size
    and @input_size <= input.max_size
    and @start_memory == @start.memory
  claim @drifts[program.zero_slot] == fixed and @span_start <= @span_end
  claim @cells.size <= @start_memory.size
    and leg.loads_within(@words_loaded, @bytes_loaded, @start_memory.size)
  claim is_cached_once(@cache, @put_aside) and are_whole_words(@cells)

// Sums up the run from this moment until it has taken `end_steps` steps in all, which it has to
// last.
pub fn survey(code: Code, bytes: [u8], start: Machine, end_steps: Steps) -> Leg {
  require bytes.size <= input.max_size, start.steps < end_steps
  proved require runs.fits(code.reader, start.state())
  proved require model.end_of(code.reader, bytes, end_steps, start.state()) is none
  claim never panics
  claim result.is_true_of(code.reader) and result.base == bytes
  claim result.is_within(code.reader.memory_size)

  var drifts = [Drift(fixed); program.register_count + 1]
  for slot in 0..program.register_count { drifts[slot] = Drift(slot + 1) }
  var surveyor = Surveyor {
    base: proof_only(bytes),
    start: proof_only(start.state()),
    start_memory: start.memory,
    input_size: bytes.size,
    span_start: start.position,
    span_end: start.position,
    drifts,
    cells: List.filled(if code.keeps_memory { start.memory.size } else { 0 }, Cell {}),
  }

  proof survey_starts_true(surveyor, code)
  var running = start
  outcome =
    running.run_fast_watched(code, Input.whole(bytes), end_steps, machine.no_pause, edit surveyor)
  if outcome != :out_of_steps { panic("the run ended within a leg") }
  part = surveyor.sum_up(start, running)
  proof survey_is_true(surveyor, code, bytes, running.state(), part)
  part
}

fn outline(state: Machine) -> Outline {
  Outline {
    address: state.address,
    registers: state.registers,
    calls: state.calls,
    position: state.position,
  }
}

fn Surveyor.sum_up(self, start: Machine, end: Machine) -> Leg {
  require start.steps < end.steps
  proved require end.memory.size == @start_memory.size
  claim result.is_within(@start_memory.size)
  claim if start.state() == @start { @is_summed_up_as(result, end.state()) }
  claim result.base == @base

  var conditions = @put_aside.values()
  conditions.extend(@cache)
  conditions.retain(condition => condition.a != fixed or condition.b != fixed)
  pinned =
    List.filled_by(256, variable => Variable(variable)).filter(variable => @is_pinned[variable])
  prove every variable in 0..256 {
    if @is_pinned[variable] { pinned.has(Variable(variable)) }
  }

  Leg {
    start: outline(start),
    end: outline(end),
    steps: end.steps - start.steps,
    input_size: @input_size,
    base: @base,
    span: Span { start: @span_start, end: @span_end },
    words_loaded: @words_loaded,
    bytes_loaded: @bytes_loaded,
    pinned,
    conditions,
    register_drifts: @drifts,
    stored: stored_pieces(@cells, end.memory),
    stored_drifts: stored_words(@cells),
  }
}

fn stored_pieces(cells: [Cell], memory: [u8]) -> List<(Size, List<u8>)> {
  require cells.size <= memory.size
  claim are_pieces_of(result, cells, cells.size, memory) and leg.stores_within(result, cells.size)

  var pieces = List<(Size, List<u8>)>()
  for address, cell in cells {
    invariant if address > 0 and cells[address - 1].usage is :stored {
      pieces.last() is some((start, bytes)) and start + bytes.size == address
    }

    if cell.usage is not :stored { continue }
    if address == 0 or cells[address - 1].usage is not :stored { pieces.push((address, [])) }
    pieces[pieces.size - 1].1.push(memory[address])
  }

  pieces
}

fn stored_words(cells: [Cell]) -> List<(Size, Drift)> {
  proved require are_whole_words(cells)
  claim are_words_of(result, cells, cells.size)

  var words = List<(Size, Drift)>()
  for address, cell in cells {
    if cell.usage is :stored and cell.place == 1 { words.push((address, cell.drift)) }
  }

  words
}

Surveyor is Watcher {
  spec fn has_followed(self, code: Code, file: [u8], state: State) -> Bool {
    @is_true_so_far(code, file, state)
  }

  inline fn see(edit self, op: Op, entry: Entry, place: Place, registers: Registers) {
    claim @start == old @start
    claim every move: Move {
      if move.is_seen_as(op, entry, place.position, registers) { stays_true(old self, self, move) }
    } by {
      if not (old self).is_outside_memory(op, entry, registers) {
        step_stays_true(old self, self, move, op, entry, place.position, registers)
      }
    }

    if @is_outside_memory(op, entry, registers) { return }
    @note(op, entry, place.position, registers)
  }

  inline fn see_choice(edit self, tested: Register, changed: Register) {
    claim @start == old @start
    claim every move: Move {
      if move.is_shortcut(tested, changed, changed, 0) { stays_true(old self, self, move) }
    } by {
      shortcut_stays_true(old self, self, move, tested, changed, changed, 0)
    }

    @pin(@drifts[tested])
    @pin(@drifts[changed])
  }

  inline fn see_scan(edit self, entry: Entry, place: Place, mode_slot: Slot, count: Size) {
    claim @start == old @start
    claim every move: Move {
      if move.is_shortcut(mode_slot, mode_slot, entry.to, count)
          and move.before.position == place.position {
        stays_true(old self, self, move)
      }
    } by {
      shortcut_stays_true(old self, self, move, mode_slot, mode_slot, entry.to, count)
    }

    @pin(@drifts[mode_slot])
    @read(place.position, count)
    @set_drift(entry.to, fixed)
  }

  fn see_passes(
    edit self,
    counted: CountedLoop,
    passes: Size,
    place: Place,
    registers: Registers,
  ) -> Bool {
    claim @start == old @start and (result or self == old self)
    claim every move: Move {
      if result and move.is_skip(counted, passes, place.position, registers) {
        stays_true(old self, self, move)
      }
    } by {
      skip_stays_true(old self, self, move, counted, passes, place.position, registers)
    }

    if counted.transfer is some(to) and @overruns(to.value(registers), passes * counted.advance) {
      return false
    }

    for done, check in counted.tests {
      invariant @asks_more(old self) and @drifts == old @drifts and @cells == old @cells
      invariant every leaper: Leaper {
        if @allows(leaper) {
          every one in counted.tests[..done] {
            is_unshifted(one.a, old self, leaper) and is_unshifted(one.b, old self, leaper)
          }
        }
      }

      @pin(@drifts[check.a.slot])
      @pin(@drifts[check.b.slot])
    }

    // The skip is only right if the last pass is made too.
    @read(place.position, passes * counted.advance + max(counted.reach, counted.advance))
    if counted.transfer is some(to) {
      @pin(@drifts[to.slot])
      @store_bytes(to.value(registers), passes * counted.advance)
    }

    true
  }
}

// Whether the instruction is about to fault at a cell that isn't there.
inline fn Surveyor.is_outside_memory(self, op: Op, entry: Entry, registers: Registers) -> Bool {
  address = entry.a.value(registers)
  match op {
    :load8 | :load16 | :load32 => Int(address) + op.width > @cells.size
    :store8 | :store16 | :store32 => @overruns(address, op.width)
    :read_block => @overruns(address, entry.b.value(registers))
    else => false
  }
}

inline fn Surveyor.overruns(self, address: Size, size: Size) -> Bool {
  not @cells.is_empty() and address + size > @cells.size
}

inline fn Surveyor.note(edit self, op: Op, entry: Entry, position: u32, registers: Registers) {
  proved require not @is_outside_memory(op, entry, registers)
  claim @asks_more(old self) and has_noted(old self, self, op, entry, registers)
  claim every leaper: Leaper {
    if @allows(leaper) {
      is_noted(old self, self, op, entry, position, registers, leaper)
    }
  }

  (a, b) = (@drifts[entry.a.slot], @drifts[entry.b.slot])
  to = entry.to
  match op {
    :move => @set_drift(to, a)
    :add => @set_drift(to, @sum(a, b))
    :subtract => @set_drift(to, @sum(a, leg.negated(b)))
    :multiply | :divide | :remainder | :bit_and | :bit_or | :bit_xor | :shift_left
        | :shift_right => {
      @pin(a)
      @pin(b)
      @set_drift(to, fixed)
    }
    :load8 | :load16 | :load32 => {
      @pin(a)
      @set_drift(to, @load(entry.a.value(registers), op.width))
    }
    :store8 | :store16 | :store32 => {
      @pin(a)
      @store(entry.a.value(registers), op.width, b)
    }
    :if_equal | :if_unequal | :if_below | :if_at_most | :if_above | :if_at_least => {
      (first, second) = (entry.a.value(registers), entry.b.value(registers))
      if a | b != fixed { @compare(a, b, first, second, Int(first) - second) }
    }
    :read8 | :read16 | :read32 | :read16_be | :read32_be => {
      @read(position, op.width)
      @set_drift(to, fixed)
    }
    :read_block => {
      @pin(a)
      @pin(b)
      @read(position, entry.b.value(registers))
      @store_bytes(entry.a.value(registers), entry.b.value(registers))
    }

    // The position has to stay off by the same amount throughout.
    :skip => @pin(a)
    :seek => if a != position_variable {
      @compare(a, position_variable, entry.a.value(registers), entry.a.value(registers), 0)
    }
    :tell => @set_drift(to, position_variable)
    :input_size => @set_drift(to, size_variable)
    :if_short => {
      @pin(a)
      excess = Int(position) + entry.a.value(registers) - @input_size
      @compare(position_variable, size_variable, position, u32(@input_size), excess)
    }
    :jump | :call | :leave | :halt | :abort => {}
  }
}

inline fn Surveyor.set_drift(edit self, to: Register, drift: Drift) {
  claim @asks_more(old self) and identical(self, Surveyor { ..old self, drifts: @drifts })
  claim every slot in 0..=program.zero_slot {
    @drifts[slot] == if slot == to { drift } else { (old @drifts)[slot] }
  }

  @drifts[to] = drift
}

inline fn Surveyor.pin(edit self, drift: Drift) {
  claim @asks_more(old self) and @drifts == old @drifts and @cells == old @cells
  claim every leaper: Leaper {
    if @allows(leaper) { drift_in(drift, leaper.offs) == 0 }
  }

  (plus, minus) = leg.parts(drift)
  @is_pinned[plus] = true
  @is_pinned[minus] = true
}

inline fn Surveyor.sum(edit self, a: Drift, b: Drift) -> Drift {
  claim @asks_more(old self) and @drifts == old @drifts and @cells == old @cells
  claim every leaper: Leaper {
    if @allows(leaper) {
      drift_in(result, leaper.offs) == drift_in(a, leaper.offs) + drift_in(b, leaper.offs)
    }
  }

  if b == fixed { return a }
  if a == fixed { return b }
  (plus_a, minus_a) = leg.parts(a)
  (plus_b, minus_b) = leg.parts(b)
  if plus_a == minus_b {
    return if plus_b == minus_a { fixed } else { leg.difference(plus_b, minus_a) }
  }

  if plus_b == minus_a { return leg.difference(plus_a, minus_b) }
  @pin(b)
  a
}

inline fn Surveyor.read(edit self, position: Size, size: Size) {
  claim @asks_more(old self) and @drifts == old @drifts and @cells == old @cells
  claim every leaper: Leaper {
    if @allows(leaper) { @has_read(leaper, position, size) }
  }

  @span_start = min(@span_start, position)
  @span_end = max(@span_end, position + size)
}

inline fn slot_for(a: Drift, b: Drift) -> Size { (((u32(a) << 16) | b) *% 0x9e37_79b1) >> 26 }

// The answer stays the same as long as `excess` keeps its sign.
inline fn Surveyor.compare(edit self, a: Drift, b: Drift, first: u32, second: u32, excess: Int) {
  claim @asks_more(old self) and @drifts == old @drifts and @cells == old @cells
  claim every leaper: Leaper {
    if @allows(leaper) { is_compared(leaper.offs, a, b, first, second, excess) }
  }

  slot = slot_for(a, b)
  if @cache[slot].a != a or @cache[slot].b != b { @bring_in(a, b) }
  spec brought = self
  edit condition = @cache[slot]
  condition.least_a = min(condition.least_a, first)
  condition.greatest_a = max(condition.greatest_a, first)
  condition.least_b = min(condition.least_b, second)
  condition.greatest_b = max(condition.greatest_b, second)
  if excess >= 0 {
    condition.room_below = min(condition.room_below, max(excess - 1, 0))
  }

  if excess <= 0 {
    condition.room_above = min(condition.room_above, max(-excess - 1, 0))
  }

  prove every leaper: Leaper {
    if @allows(leaper) { brought.allows(leaper) and @cache[slot].holds(leaper.offs) }
  }
}

fn Surveyor.bring_in(edit self, a: Drift, b: Drift) {
  claim @asks_more(old self) and @drifts == old @drifts and @cells == old @cells
  claim @cache[slot_for(a, b)].a == a and @cache[slot_for(a, b)].b == b

  slot = slot_for(a, b)
  evicted = @cache[slot]
  @put_aside[(evicted.a, evicted.b)] = evicted
  @cache[slot] = @put_aside.swap_remove((a, b)) else Condition { a, b }
  prove every leaper: Leaper {
    if @allows(leaper) { (old self).allows(leaper) }
  } by {
    unfold @allows(leaper)
    unfold (old self).allows(leaper)
    prove @cache[slot].holds(leaper.offs)
    prove evicted.holds(leaper.offs)
    prove every key, condition in old @put_aside { condition.holds(leaper.offs) } by {
      prove @put_aside.get(key) == condition or key == (a, b) or key == (evicted.a, evicted.b)
    }
  }
}

inline fn Surveyor.load(edit self, address: Size, width: Size) -> Drift {
  proved require address + width <= @cells.size
  claim @asks_more(old self)
    and @drifts == old @drifts
    and @has_loaded(old self, address, width, result)

  if width == 4 and @cells[address].place == 1 {
    @cells[address].drift
  } else if width == 4
      and @cells[address..address + 4].all(cell => cell.usage is :unused)
      and Variable.of(leg.first_word_variable + @words_loaded.size) is some(variable) {
    @load_word(address, variable)
    variable
  } else {
    @load_bytes(address, width)
    fixed
  }
}

fn Surveyor.load_word(edit self, address: Size, variable: Variable) {
  proved require variable == leg.first_word_variable + @words_loaded.size
    and address + 4 <= @cells.size
  proved require every at in address..address + 4 { @cells[at].usage is :unused }
  claim @asks_more(old self)
    and @drifts == old @drifts
    and @has_loaded(old self, address, 4, variable)

  @words_loaded.push((address, @start_memory.load_le32(address)))
  set_word(edit @cells, address, variable, :loaded)

  prove every pair: Memories {
    if @allows(pair.leaper) and pair.start == @start_memory and is_mirrored(old @cells, pair) {
      is_mirrored(@cells, pair) and is_loaded(pair, address, 4, variable)
    }
  }
}

fn Surveyor.load_bytes(edit self, address: Size, width: Size) {
  proved require address + width <= @cells.size
  claim @asks_more(old self)
    and @drifts == old @drifts
    and @has_loaded(old self, address, width, fixed)

  for at in address..address + width {
    invariant @keeps_mirror(old self) and @drifts == old @drifts
    invariant every done in address..at {
      @cells.get(done) is some(cell) and cell.place == 0 and cell.usage is not :unused
    }

    @break_word(at)
    if @cells[at].usage is :unused { @load_byte(at) }
  }

  prove every pair: Memories {
    if @allows(pair.leaper) and pair.start == @start_memory and is_mirrored(old @cells, pair) {
      is_loaded(pair, address, width, fixed)
    }
  }
}

inline fn Surveyor.load_byte(edit self, address: Size) {
  proved require @cells.get(address)?.usage == :unused
  claim @keeps_mirror(old self) and @drifts == old @drifts
  claim @cells == (old @cells).with_item_at(address, Cell { usage: :loaded })

  @bytes_loaded.push((address, @start_memory[address]))
  @cells[address] = Cell { usage: :loaded }
}

inline fn Surveyor.store(edit self, address: Size, width: Size, drift: Drift) {
  proved require not @overruns(address, width)
  claim @asks_more(old self) and @drifts == old @drifts
  claim @is_ready_for_store(old self, address, width, if width == 4 { some(drift) } else { none })
  claim every leaper: Leaper {
    if @allows(leaper) and width != 4 and not @cells.is_empty() {
      drift_in(drift, leaper.offs) == 0
    }
  }

  if @cells.is_empty() { return }
  if width != 4 {
    @pin(drift)
    @store_bytes(address, width)
    return
  }

  if @cells[address].place != 1 { @store_bytes(address, 4) }
  spec cleared = self
  set_word(edit @cells, address, drift, :stored)
  prove every leaper: Leaper { @allows(leaper) == cleared.allows(leaper) }
}

fn Surveyor.store_bytes(edit self, address: Size, size: Size) {
  proved require not @overruns(address, size)
  claim @asks_more(old self)
    and @drifts == old @drifts
    and @is_ready_for_store(old self, address, size, none)

  if @cells.is_empty() or size == 0 { return }

  // A word that's overwritten whole is simply gone.
  if @cells[address].place != 1 { @break_word(address) }
  last = address + size - 1
  if @cells[last].place != 4 { @break_word(last) }
  spec broken = self
  @cells[address..last + 1].fill(Cell { usage: :stored })
  prove every leaper: Leaper { @allows(leaper) == broken.allows(leaper) }
}

inline fn set_word(edit cells: [Cell], address: Size, drift: Drift, usage: Usage) {
  claim address + 4 <= cells.size and every at, cell in cells {
    cell
      == if address <= at < address + 4 {
        Cell { drift, usage, place: u8(at - address + 1) }
      } else {
        (old cells)[at]
      }
  }

  for i in 0..4 { cells[address + i] = Cell { drift, usage, place: u8(i + 1) } }
}

// A byte is about to be used by itself, so the word that it's in mustn't be off.
inline fn Surveyor.break_word(edit self, address: Size) {
  proved require address < @cells.size
  claim @keeps_mirror(old self)
    and @drifts == old @drifts
    and address < @cells.size
    and @cells[address].place == 0
  claim every at, cell in @cells {
    cell == (old @cells)[at] or (cell.place == 0 and cell.usage is not :unused)
  }

  cell = @cells[address]
  if cell.place == 0 { return }
  @pin(cell.drift)
  first = address - cell.place + 1
  @cells[first..first + 4].fill(Cell { usage: cell.usage })
  prove every pair: Memories {
    if @allows(pair.leaper) and is_mirrored(old @cells, pair) { is_mirrored(@cells, pair) }
  } by {
    leg.same_bytes_make_same_word(pair.theirs, first, pair.ours, first)
  }
}
