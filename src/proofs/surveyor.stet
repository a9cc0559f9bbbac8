// Why a survey gives a true leg.
//
// Take any run that the survey's demands allow. It keeps pace with the run that's being watched,
// in a state that mirrors it: each number is off by its drift. Each move keeps that true, and can
// only add to the demands.
part of surveyor

spec fn Surveyor.allows(self, leaper: Leaper) -> Bool {
  opaque

  leaper.has_loads(@words_loaded, @bytes_loaded)
    and (every variable in 0..256 {
      if @is_pinned[variable] { leg.off_by(variable, leaper.offs) == 0 }
    })
    and (every condition in @cache { condition.holds(leaper.offs) })
    and (every _, condition in @put_aside { condition.holds(leaper.offs) })
    and leg.has_span(
      leaper.file,
      @base,
      @span_start,
      @span_end,
      leg.off_by(position_variable, leaper.offs),
    )
}

// Whether this asks for all that it did before, and is about the same part of the same run.
spec fn Surveyor.asks_more(self, before: Surveyor) -> Bool {
  @base == before.base
    and @start == before.start
    and @input_size == before.input_size
    and @cells.size == before.cells.size
    and every leaper: Leaper {
      if @allows(leaper) { before.allows(leaper) }
    }
}

// Each condition is in one place, and each word's cells agree.
spec fn is_cached_once(
  cache: [Condition; cache_size],
  put_aside: Map<(Drift, Drift), Condition>,
) -> Bool {
  (every key, condition in put_aside { key == (condition.a, condition.b) })
    and every slot, condition in cache {
      (condition.a == fixed and condition.b == fixed)
        or (slot == slot_for(condition.a, condition.b)
          and not put_aside.has((condition.a, condition.b)))
    }
}

spec fn are_whole_words(cells: [Cell]) -> Bool {
  every at, cell in cells {
    if cell.place > 0 {
      first = at - cell.place + 1
      cell.usage is not :unused
        and first >= 0
        and first + 4 <= cells.size
        and cells[first] == Cell { ..cell, place: 1 }
        and cells[first + 1] == Cell { ..cell, place: 2 }
        and cells[first + 2] == Cell { ..cell, place: 3 }
        and cells[first + 3] == Cell { ..cell, place: 4 }
    }
  }
}

// The memory of the run that's watched, and of the one that mirrors it.
spec data Memories { leaper: Leaper, start: [u8], ours: [u8], theirs: [u8] }

spec fn is_mirrored_at(cell: Cell, pair: Memories, at: Int) -> Bool {
  Memories { leaper, start, ours, theirs } = pair
  (if cell.usage is not :stored {
    ours.get(at) == start.get(at) and theirs.get(at) == leaper.first.memory.get(at)
  })
    and (if cell.usage is not :unused and cell.place == 0 { theirs.get(at) == ours.get(at) })
    and (if cell.place == 1 {
      word_at(theirs, at) == shifted(word_at(ours, at), cell.drift, leaper.offs)
    })
}

spec fn is_mirrored(cells: [Cell], pair: Memories) -> Bool {
  opaque

  pair.theirs.size == pair.ours.size
    and pair.leaper.first.memory.size == pair.ours.size
    and (cells.is_empty() or cells.size == pair.ours.size)
    and every at, cell in cells { is_mirrored_at(cell, pair, at) }
}

// Whether the cells say no less than they did of any memory that's allowed.
spec fn Surveyor.keeps_mirror(self, before: Surveyor) -> Bool {
  @asks_more(before) and every pair: Memories {
    if @allows(pair.leaper) and pair.start == @start_memory and is_mirrored(before.cells, pair) {
      is_mirrored(@cells, pair)
    }
  }
}

// Whether the cells are ready for these bytes to be stored: as a word with this drift, or else as
// bytes that aren't off.
spec fn Surveyor.is_ready_for_store(
  self,
  before: Surveyor,
  address: Int,
  size: Int,
  word: Drift?,
) -> Bool {
  opaque

  @cells.size == before.cells.size
    and (@cells.is_empty() or size == 0 or address + size <= @cells.size)
    and (every at, cell in @cells {
      if address <= at < address + size { is_stored_as(cell, at - address, word) }
    })
    and every pair: Memories {
      if @allows(pair.leaper) and pair.start == @start_memory and is_mirrored(before.cells, pair) {
        every at, cell in @cells {
          address <= at < address + size or is_mirrored_at(cell, pair, at)
        }
      }
    }
}

spec fn is_stored_as(cell: Cell, index: Int, word: Drift?) -> Bool {
  cell.usage is :stored and match word {
    some(drift) => cell.drift == drift and cell.place == index + 1
    none => cell.place == 0
  }
}

proof fn store_is_mirrored(
  before: Surveyor,
  after: Surveyor,
  pair: Memories,
  address: Int,
  ours: [u8],
  theirs: [u8],
  word: Drift?,
) {
  spec stored = Memories {
    ..pair,
    ours: model.overwritten(pair.ours, address, ours),
    theirs: model.overwritten(pair.theirs, address, theirs),
  }

  require after.is_ready_for_store(before, address, ours.size, word), after.allows(pair.leaper)
  require pair.start == after.start_memory, is_mirrored(before.cells, pair)
  require 0 <= address, address + ours.size <= pair.ours.size, theirs.size == ours.size
  require if word is some(drift) {
    ours.size == 4 and word_at(theirs, 0) == shifted(word_at(ours, 0), drift, pair.leaper.offs)
  } else {
    theirs == ours
  }

  claim is_mirrored(after.cells, stored)

  prove every at, cell in after.cells { is_mirrored_at(cell, stored, at) } by {
    if cell.place == 1 and (at != address or ours.size == 0) {
      prove ours.size == 0 or at + 4 <= address or address + ours.size <= at
      leg.same_bytes_make_same_word(stored.ours, at, pair.ours, at)
      leg.same_bytes_make_same_word(stored.theirs, at, pair.theirs, at)
    }
  }
}

// The run that's watched, and one that may mirror it.
spec data Twins { leaper: Leaper, ours: State, theirs: State }

spec fn Surveyor.memories(self, twins: Twins) -> Memories {
  Memories {
    leaper: twins.leaper,
    start: @start_memory,
    ours: twins.ours.memory,
    theirs: twins.theirs.memory,
  }
}

spec fn Surveyor.mirrors(self, twins: Twins) -> Bool {
  Twins { leaper, ours, theirs } = twins
  theirs.address == ours.address
    and theirs.calls == ours.calls
    and theirs.steps - leaper.first.steps == ours.steps - @start.steps
    and theirs.position == shifted(ours.position, position_variable, leaper.offs)
    and (every slot in 0..=program.zero_slot {
      theirs.registers[slot] == shifted(ours.registers[slot], @drifts[slot], leaper.offs)
    })
    and leaper.file.size == @input_size + leg.off_by(size_variable, leaper.offs)
    and leaper.file.size <= input.max_size
    and is_mirrored(@cells, @memories(twins))
}

spec fn Surveyor.keeps_pace(self, reader: Program, twins: Twins) -> Bool {
  opaque

  @mirrors(twins)
    and runs.leads(reader, twins.leaper.file, twins.leaper.first, twins.theirs, leg.whole_file)
}

// Whether a run starts where the survey does, and has the memory that the reader asks for.
spec fn Surveyor.may_start(self, reader: Program, leaper: Leaper) -> Bool {
  runs.fits(reader, leaper.first) and leaper.is_at(@start, @input_size)
}

spec fn Surveyor.is_true_so_far(self, code: Code, file: [u8], ours: State) -> Bool {
  opaque

  file == @base
    and @cells.size == (if code.keeps_memory { code.reader.memory_size } else { 0 })
    and every leaper: Leaper {
      if @allows(leaper) and @may_start(code.reader, leaper) {
        any theirs: State { @keeps_pace(code.reader, Twins { leaper, ours, theirs }) }
      }
    }
}

// Whether a mirror of the state before a move leads to a mirror of the one after it.
spec fn is_mirrored_move(before: Surveyor, after: Surveyor, move: Move, twins: Twins) -> Bool {
  opaque

  Twins { leaper, ours, theirs } = twins
  if ours == move.before
      and move.file == after.base
      and after.allows(leaper)
      and before.mirrors(twins) {
    any next: State {
      runs.leads(move.code.reader, leaper.file, theirs, next, leg.whole_file)
        and after.mirrors(Twins { leaper, ours: move.after, theirs: next })
    }
  }
}

spec fn stays_true(before: Surveyor, after: Surveyor, move: Move) -> Bool {
  if before.is_true_so_far(move.code, move.file, move.before) {
    after.is_true_so_far(move.code, move.file, move.after)
  }
}

proof fn mirrored_move_stays_true(before: Surveyor, after: Surveyor, move: Move) {
  require after.asks_more(before),
    every twins: Twins { is_mirrored_move(before, after, move, twins) }
  claim stays_true(before, after, move)

  if not before.is_true_so_far(move.code, move.file, move.before) { return }
}

// Whether a run that's allowed has these bytes of the base, as far on as its position is off.
spec fn Surveyor.has_read(self, leaper: Leaper, position: Int, size: Int) -> Bool {
  shift = leg.off_by(position_variable, leaper.offs)
  if 0 <= position <= position + size <= @base.size {
    0 <= position + shift
      and position + shift + size <= leaper.file.size
      and leaper.file[position + shift..position + shift + size] == @base[position..position + size]
  }
}

// Whether a comparison comes out the same with its sides off by these drifts.
spec fn is_compared(offs: [Int], a: Drift, b: Drift, first: u32, second: u32, excess: Int) -> Bool {
  (off_a, off_b) = (drift_in(a, offs), drift_in(b, offs))
  0 <= first + off_a < 1 << 32
    and 0 <= second + off_b < 1 << 32
    and (excess + off_a - off_b > 0) == (excess > 0)
    and (excess + off_a - off_b < 0) == (excess < 0)
}

// Whether a load gets a number that's off by this drift.
spec fn is_loaded(pair: Memories, address: Int, width: Int, drift: Drift) -> Bool {
  if width == 4 {
    word_at(pair.theirs, address) == shifted(word_at(pair.ours, address), drift, pair.leaper.offs)
  } else {
    drift == fixed
      and every at in address..address + width { pair.theirs.get(at) == pair.ours.get(at) }
  }
}

// What the surveyor makes sure of when it sees an instruction, for a run that it then allows.
spec fn is_noted(
  before: Surveyor,
  after: Surveyor,
  op: Op,
  entry: Entry,
  position: u32,
  registers: Registers,
  leaper: Leaper,
) -> Bool {
  opaque

  offs = leaper.offs
  (a, b) = (before.drifts[entry.a.slot], before.drifts[entry.b.slot])
  (first, second) = (model.value(entry.a, registers), model.value(entry.b, registers))
  (off_a, off_b, off) =
    (drift_in(a, offs), drift_in(b, offs), drift_in(after.drifts[entry.to], offs))
  match op {
    :move => off == off_a
    :add => off == off_a + off_b
    :subtract => off == off_a - off_b
    :multiply | :divide | :remainder | :bit_and | :bit_or | :bit_xor | :shift_left
        | :shift_right => {
      off_a == 0 and off_b == 0 and off == 0
    }
    :load8 | :load16 | :load32 | :store32 | :skip => off_a == 0
    :store8 | :store16 => off_a == 0 and (off_b == 0 or after.cells.is_empty())
    :if_equal | :if_unequal | :if_below | :if_at_most | :if_above | :if_at_least => {
      is_compared(offs, a, b, first, second, first - second)
    }
    :read8 | :read16 | :read32 | :read16_be | :read32_be =>
      off == 0 and after.has_read(leaper, position, model.width(op))
    :read_block => off_a == 0 and off_b == 0 and after.has_read(leaper, position, second)
    :seek => off_a == drift_in(position_variable, offs)
    :tell => off == drift_in(position_variable, offs)
    :input_size => off == drift_in(size_variable, offs)
    :if_short => off_a == 0
      and is_compared(
        offs,
        position_variable,
        size_variable,
        position,
        u32(after.input_size),
        position + first - after.input_size,
      )
    :jump | :call | :leave | :halt | :abort => true
  }
}

// What it does to its drifts and cells.
spec fn has_noted(
  before: Surveyor,
  after: Surveyor,
  op: Op,
  entry: Entry,
  registers: Registers,
) -> Bool {
  opaque

  (first, second) = (model.value(entry.a, registers), model.value(entry.b, registers))
  (every slot in 0..=program.zero_slot {
    after.drifts[slot] == before.drifts[slot] or (slot == entry.to and model.sets_register(op))
  })
    and match op {
      :load8 | :load16 | :load32 =>
        after.has_loaded(before, first, model.width(op), after.drifts[entry.to])
      :store8 | :store16 => after.is_ready_for_store(before, first, model.width(op), none)
      :store32 => after.is_ready_for_store(before, first, 4, before.drifts[entry.b.slot])
      :read_block => after.is_ready_for_store(before, first, second, none)
      else => after.cells == before.cells
    }
}

spec fn Surveyor.has_loaded(
  self,
  before: Surveyor,
  address: Int,
  width: Int,
  drift: Drift,
) -> Bool {
  opaque

  every pair: Memories {
    if @allows(pair.leaper) and pair.start == @start_memory and is_mirrored(before.cells, pair) {
      is_mirrored(@cells, pair) and is_loaded(pair, address, width, drift)
    }
  }
}

proof fn instruction_is_mirrored(
  before: Surveyor,
  after: Surveyor,
  instruction: Instruction,
  entry: Entry,
  twins: Twins,
) {
  spec (leaper, ours, theirs, op) = (twins.leaper, twins.ours, twins.theirs, instruction.op)
  spec next = Twins {
    leaper,
    ours: model.next(instruction, after.base, ours),
    theirs: model.next(instruction, leaper.file, theirs),
  }

  require after.asks_more(before), after.allows(leaper), before.mirrors(twins)
  require entry.a == instruction.a,
    entry.b == instruction.b,
    entry.to == instruction.to or compiled.is_branch(op)
  require has_noted(before, after, op, entry, ours.registers)
  require is_noted(before, after, op, entry, ours.position, ours.registers, leaper)
  require model.stop(instruction, after.base, ours) is none

  claim model.stop(instruction, leaper.file, theirs) is none and after.mirrors(next)

  offs = leaper.offs
  (first, second) = (model.value(entry.a, ours.registers), model.value(entry.b, ours.registers))
  (their_first, their_second) =
    (model.value(entry.a, theirs.registers), model.value(entry.b, theirs.registers))
  prove their_first == shifted(first, before.drifts[entry.a.slot], offs)
  prove their_second == shifted(second, before.drifts[entry.b.slot], offs)
  pair = before.memories(twins)
  prove theirs.memory.size == ours.memory.size
  prove model.stop(instruction, leaper.file, theirs) is none
  if op is :load8 | :load16 | :load32 {
    prove is_mirrored(after.cells, pair)
      and is_loaded(pair, first, model.width(op), after.drifts[entry.to])
    prove model.number(op, theirs.memory, first)
      == shifted(model.number(op, ours.memory, first), after.drifts[entry.to], offs)
  } else if op is :store8 | :store16 | :store32 | :read_block and after.cells.is_empty() {
    // The reader has no load, so there's nothing to mirror.
  } else if op is :store8 | :store16 {
    store_is_mirrored(
      before,
      after,
      pair,
      first,
      model.stored(op, second),
      model.stored(op, second),
      none,
    )
  } else if op is :store32 {
    store_is_mirrored(
      before,
      after,
      pair,
      first,
      model.stored(op, second),
      model.stored(op, their_second),
      before.drifts[entry.b.slot],
    )
  } else if op is :read_block {
    block = after.base[ours.position..ours.position + second]
    store_is_mirrored(before, after, pair, first, block, block, none)
  } else if op is :read8 | :read16 | :read32 | :read16_be | :read32_be {
    prove theirs.position == ours.position + drift_in(position_variable, offs)

    prove model.number(op, leaper.file, theirs.position)
      == model.number(op, after.base, ours.position)
  }

  prove is_mirrored(after.cells, after.memories(next))
  prove next.theirs.address == next.ours.address and next.theirs.calls == next.ours.calls

  prove next.theirs.position == shifted(next.ours.position, position_variable, offs)
  prove every slot in 0..=program.zero_slot {
    next.theirs.registers[slot] == shifted(next.ours.registers[slot], after.drifts[slot], offs)
  }
}

proof fn step_stays_true(
  before: Surveyor,
  after: Surveyor,
  move: Move,
  op: Op,
  entry: Entry,
  position: u32,
  registers: Registers,
) {
  require move.is_seen_as(op, entry, position, registers), after.asks_more(before)
  require has_noted(before, after, op, entry, registers)
  require every leaper: Leaper {
    if after.allows(leaper) {
      is_noted(before, after, op, entry, position, registers, leaper)
    }
  }

  claim stays_true(before, after, move)

  instruction = move.code.reader.code[move.before.address]
  prove every twins: Twins { is_mirrored_move(before, after, move, twins) } by {
    Twins { leaper, ours, theirs } = twins
    if ours == move.before
        and move.file == after.base
        and after.allows(leaper)
        and before.mirrors(twins) {
      instruction_is_mirrored(before, after, instruction, entry, twins)
      next = State {
        ..model.next(instruction, leaper.file, theirs),
        address: move.after.address,
        steps: theirs.steps + move.after.steps - ours.steps,
      }

      their_move = Move { code: move.code, file: leaper.file, before: theirs, after: next }
      prove their_move.is_single_step()
      moves.single_step_leads(their_move, leg.whole_file)
      prove after.mirrors(Twins { leaper, ours: move.after, theirs: next })
    }
  }

  mirrored_move_stays_true(before, after, move)
}

proof fn shortcut_stays_true(
  before: Surveyor,
  after: Surveyor,
  move: Move,
  first: Slot,
  second: Slot,
  to: Register,
  count: Int,
) {
  require move.is_shortcut(first, second, to, count),
    after.asks_more(before),
    after.cells == before.cells
  require every slot in 0..=program.zero_slot {
    slot == to or after.drifts[slot] == before.drifts[slot]
  }

  require every leaper: Leaper {
    if after.allows(leaper) {
      drift_in(before.drifts[first], leaper.offs) == 0
        and drift_in(before.drifts[second], leaper.offs) == 0
        and drift_in(after.drifts[to], leaper.offs) == 0
        and (count == 0 or after.has_read(leaper, move.before.position, count))
    }
  }

  claim stays_true(before, after, move)

  prove every twins: Twins { is_mirrored_move(before, after, move, twins) }

  mirrored_move_stays_true(before, after, move)
}

spec fn is_unshifted(value: Linear, surveyor: Surveyor, leaper: Leaper) -> Bool {
  drift_in(surveyor.drifts[value.slot], leaper.offs) == 0
}

// What the surveyor makes sure of when passes are skipped.
spec fn has_noted_passes(
  before: Surveyor,
  after: Surveyor,
  counted: CountedLoop,
  passes: Int,
  position: u32,
  registers: Registers,
) -> Bool {
  after.asks_more(before)
    and after.drifts == before.drifts
    and (if counted.transfer is some(to) {
      after.is_ready_for_store(
        before,
        loops.value_of(to, registers),
        passes * counted.advance,
        none,
      )
    } else {
      after.cells == before.cells
    })
    and every leaper: Leaper {
      if after.allows(leaper) {
        (every check in counted.tests {
          is_unshifted(check.a, before, leaper) and is_unshifted(check.b, before, leaper)
        })
          and (if counted.transfer is some(to) { is_unshifted(to, before, leaper) })
          and after.has_read(
            leaper,
            position,
            passes * counted.advance + max(counted.reach, counted.advance),
          )
      }
    }
}

proof fn skip_is_mirrored(
  before: Surveyor,
  after: Surveyor,
  move: Move,
  counted: CountedLoop,
  passes: Int,
  twins: Twins,
) {
  spec (leaper, ours, theirs) = (twins.leaper, twins.ours, twins.theirs)
  spec next = Twins {
    leaper,
    ours: move.after,
    theirs: counted.skipped(leaper.file, theirs, passes),
  }

  require move.is_skip(counted, passes, ours.position, ours.registers)
  require has_noted_passes(before, after, counted, passes, ours.position, ours.registers)
  require ours == move.before, move.file == after.base, after.allows(leaper), before.mirrors(twins)

  claim runs.leads(move.code.reader, leaper.file, theirs, next.theirs, leg.whole_file)
    and after.mirrors(next)

  unfold move.is_skip(counted, passes, ours.position, ours.registers)
  size = passes * counted.advance
  prove 0 <= size and theirs.position == ours.position + drift_in(position_variable, leaper.offs)
  prove every check in counted.tests { counted.is_steady(check, theirs.registers, passes + 1) } by {
    prove theirs.registers[check.a.slot] == ours.registers[check.a.slot]
    prove theirs.registers[check.b.slot] == ours.registers[check.b.slot]
    prove every pass in 0..passes + 1 {
      loops.is_met(check, counted.advanced(theirs.registers, pass))
        == loops.is_met(check, counted.advanced(ours.registers, pass))
    }
  }

  loops.skip_leads(
    counted, move.code.reader, move.code.keeps_memory, leaper.file, theirs, passes, leg.whole_file,
  )
  pair = before.memories(twins)
  if counted.transfer is some(to) {
    prove loops.value_of(to, theirs.registers) == loops.value_of(to, ours.registers)
    block = after.base[ours.position..ours.position + size]
    room = size + max(counted.reach, counted.advance)
    prove leaper.file[theirs.position..theirs.position + room][..size]
      == after.base[ours.position..ours.position + room][..size]
    prove leaper.file[theirs.position..theirs.position + size] == block
    if not after.cells.is_empty() and size > 0 {
      store_is_mirrored(before, after, pair, loops.value_of(to, ours.registers), block, block, none)
    }
  }

  prove is_mirrored(after.cells, after.memories(next))
}

proof fn skip_stays_true(
  before: Surveyor,
  after: Surveyor,
  move: Move,
  counted: CountedLoop,
  passes: Int,
  position: u32,
  registers: Registers,
) {
  require move.is_skip(counted, passes, position, registers)
  require has_noted_passes(before, after, counted, passes, position, registers)
  claim stays_true(before, after, move)

  prove every twins: Twins { is_mirrored_move(before, after, move, twins) } by {
    if twins.ours == move.before
        and move.file == after.base
        and after.allows(twins.leaper)
        and before.mirrors(twins) {
      skip_is_mirrored(before, after, move, counted, passes, twins)
    }
  }

  mirrored_move_stays_true(before, after, move)
}

// Whether a leg has all that the surveyor has found out by this state.
spec fn Surveyor.is_summed_up_as(self, part: Leg, end: State) -> Bool {
  part.start.state() == State { ..@start, memory: [], steps: 0 }
    and part.end.state() == State { ..end, memory: [], steps: 0 }
    and part.steps == end.steps - @start.steps
    and part.input_size == @input_size
    and part.base == @base
    and part.register_drifts == @drifts
    and (every leaper: Leaper {
      if part.allows(leaper) { @allows(leaper) }
    })
    and are_pieces_of(part.stored, @cells, @cells.size, end.memory)
    and are_words_of(part.stored_drifts, @cells, @cells.size)
}

spec fn are_pieces_of(pieces: [(Size, List<u8>)], cells: [Cell], count: Int, memory: [u8]) -> Bool {
  every at in 0..program.max_memory {
    leg.written(pieces, at)
      == if at < count and cells.get(at)?.usage == :stored { memory.get(at) } else { none }
  }
}

spec fn are_words_of(words: [(Size, Drift)], cells: [Cell], count: Int) -> Bool {
  leg.are_apart(words)
    and (every (at, drift) in words {
      at < count and cells.get(at) == Cell { drift, usage: :stored, place: 1 }
    })
    and every at, cell in cells {
      if at < count and cell.usage is :stored and cell.place == 1 {
        any (start, _) in words { start == at }
      }
    }
}

proof fn landing_is_mirror(surveyor: Surveyor, part: Leg, pair: Memories, landed: [u8]) {
  spec (cells, offs) = (surveyor.cells, pair.leaper.offs)
  spec pieced = leg.with_pieces(pair.leaper.first.memory, part.stored)

  require is_mirrored(cells, pair), cells.size == pair.ours.size, cells.size <= program.max_memory
  require are_pieces_of(part.stored, cells, cells.size, pair.ours),
    are_words_of(part.stored_drifts, cells, cells.size)
  require leg.has_drifted(landed, pieced, part.stored_drifts, offs)

  claim landed == pair.theirs

  prove every at in 0..cells.size { landed[at] == pair.theirs[at] } by {
    cell = cells[at]
    prove is_mirrored_at(cell, pair, at)
    if cell.usage is :stored and cell.place > 0 {
      first = at - cell.place + 1
      prove is_mirrored_at(cells[first], pair, first)
      leg.same_bytes_make_same_word(pieced, first, pair.ours, first)
      leg.same_bytes_make_same_word(landed, first, pair.theirs, first)
    }
  }
}

proof fn survey_is_true(surveyor: Surveyor, code: Code, bytes: [u8], end: State, part: Leg) {
  require surveyor.is_true_so_far(code, bytes, end), surveyor.is_summed_up_as(part, end)
  claim part.is_true_of(code.reader)

  reader = code.reader
  prove every landing: leg.Landing {
    if part.allows(landing.leaper) and part.lands_at(landing) {
      runs.leads(reader, landing.leaper.file, landing.leaper.first, landing.last, leg.whole_file)
    }
  } by {
    leg.Landing { leaper, last } = landing
    if runs.fits(reader, leaper.first) {
      prove every theirs: State {
        if surveyor.keeps_pace(reader, Twins { leaper, ours: end, theirs }) {
          runs.leads(reader, leaper.file, leaper.first, last, leg.whole_file)
        }
      } by {
        twins = Twins { leaper, ours: end, theirs }
        prove last.registers == theirs.registers
        if code.keeps_memory {
          landing_is_mirror(surveyor, part, surveyor.memories(twins), last.memory)
        } else {
          runs.unloaded_memory_leads(reader, leaper.file, theirs, last.memory, leg.whole_file)
        }
      }
    }
  }
}

proof fn survey_starts_true(surveyor: Surveyor, code: Code) {
  spec start = surveyor.start

  require runs.fits(code.reader, start), every cell in surveyor.cells { cell == Cell {} }
  require surveyor.cells.size == if code.keeps_memory { code.reader.memory_size } else { 0 }
  require every slot in 0..program.register_count { surveyor.drifts[slot] == slot + 1 }

  claim surveyor.is_true_so_far(code, surveyor.base, start)
}
