// Why each kind of entry takes a sprint to a state that the run may go on from.
part of machine

// The state that a sprint has in its variables. `base` is its steps, less its address.
spec fn sprint_state(
  address: Int,
  registers: Registers,
  memory: [u8],
  calls: [u32],
  position: u32,
  base: Int,
) -> State {
  State {
    address: u32(address.floor_mod(1 << 32)),
    registers,
    memory,
    calls,
    position,
    steps: base + address,
  }
}

// Where a sprint goes once an entry has done its work.
spec fn moved_on(state: State, jump: Jump?) -> State {
  match jump {
    some(taken) => taken.landing(state, state.address, state.steps)
    none => State { ..state, address: state.address +% 1, steps: state.steps + 1 }
  }
}

// Whether `bytes` agrees with the file from a position on.
spec fn is_part_of(bytes: [u8], file: [u8], start: Int) -> Bool {
  bytes.size <= file.size <= input.max_size
    and every at in max(start, 0)..bytes.size { bytes[at] == file[at] }
}

// What's known of an entry that stands for one instruction, or begins with a comparison.
proof fn entry_is_known(code: Code, address: Int) {
  require 0 <= address < code.entries.size

  spec entry = code.entries[address]
  claim if entry.action is not :stop | :scan | :maybe | :choose {
    code.reader.code.get(address) is some(instruction)
      and entry.a == instruction.a
      and entry.b == instruction.b
      and entry.jump.is_from(code.reader, address)
      and entry.jump.is_short(code.reader, address)
      and if entry.action is :repeat {
        compiled.is_branch(instruction.op)
          and code.counted_loops.get(entry.index) is some(counted)
          and counted.back == instruction.op
          and counted.is_at(code.reader, address, code.keeps_memory)
      } else {
        entry.to == instruction.to and entry.action == compiled.action_for(instruction.op)
      }
  }

  claim if entry.action is :maybe { address + 2 < code.entries.size }
  claim if entry.action is :scan { entry.index + entry.b.offset < code.choices.size }
  claim if entry.action is :choose {
    entry.jump.is_short(code.reader, address)
      and code.choices.get(entry.index) is some(choice)
      and every jump in choice.jumps { jump.is_short(code.reader, address) }
  }
}

spec fn is_chosen(code: Code, state: State, jump: Jump?) -> Bool {
  entry = code.entries.get(state.address) else return false
  choice = code.choices.get(entry.index) else return false
  byte = state.registers[entry.to]
  entry.action is :choose
    and jump
      == if byte < 256 {
        some(choice.jumps[byte])
      } else if model.value(entry.a, state.registers) <= entry.b.offset {
        some(entry.jump)
      } else {
        none
      }
}

proof fn choice_leads(code: Code, file: [u8], before: State, jump: Jump?, horizon: Int) {
  require is_chosen(code, before, jump)
  claim runs.leads(code.reader, file, before, moved_on(before, jump), horizon)

  entry = code.entries[before.address]
  byte = before.registers[entry.to]
  after = moved_on(before, jump)
  if not runs.fits(code.reader, before) { return }
  if byte < 256 {
    choice = code.choices[entry.index]
    compiled.way_leads(choice.jumps[byte], code.reader, file, before.address, 0, before, horizon)
  } else {
    compiled.test_agrees(entry, code.reader.code[before.address], before.registers)
    moves.single_step_leads(Move { code, file, before, after }, horizon)
  }
}

spec fn after_maybe(entry: Entry, sum: Entry, before: State) -> State {
  jumped = State { ..before, address: before.address +% 2, steps: before.steps + 1 }
  if model.value(entry.a, before.registers) <= entry.b.offset { return jumped }
  op: Op = match sum.action {
    :bit_xor => :bit_xor
    :add => :add
    else => :bit_or
  }

  total = model.computed(op, before.registers[sum.to], sum.b.offset)
  State { ..jumped, registers: model.set(before.registers, sum.to, total), steps: before.steps + 2 }
}

proof fn maybe_leads(code: Code, file: [u8], before: State, horizon: Int) {
  require before.address + 1 < code.entries.size

  spec (entry, sum) = (code.entries[before.address], code.entries[before.address + 1])
  spec after = after_maybe(entry, sum, before)

  require entry.action is :maybe

  claim runs.leads(code.reader, file, before, after, horizon)

  unfold entry.is_at(
    code.reader, before.address, code.keeps_memory, code.choices, code.counted_loops,
  )
  if not runs.fits(code.reader, before) { return }

  compiled.test_agrees(entry, code.reader.code[before.address], before.registers)
}

proof fn choice_is_shortcut(move: Move, jump: Jump?) {
  spec (code, before) = (move.code, move.before)

  require before.address < code.entries.size

  spec entry = code.entries[before.address]

  require is_chosen(code, before, jump), move.after == moved_on(before, jump)

  claim move.is_shortcut(entry.to, entry.to, entry.to, 0)

  prove every other: Elsewhere {
    if move.suits(other, entry.to, entry.to, 0) {
      runs.leads(
        code.reader,
        other.file,
        other.state,
        move.made_from(other.state, entry.to, 0),
        other.horizon,
      )
    }
  } by {
    choice_leads(code, other.file, other.state, jump, other.horizon)
  }
}

proof fn maybe_is_shortcut(move: Move) {
  spec (code, before) = (move.code, move.before)

  require before.address + 1 < code.entries.size

  spec (entry, sum) = (code.entries[before.address], code.entries[before.address + 1])

  require entry.action is :maybe, move.after == after_maybe(entry, sum, before)

  claim move.is_shortcut(entry.to, sum.to, sum.to, 0)

  prove every other: Elsewhere {
    if move.suits(other, entry.to, sum.to, 0) {
      runs.leads(
        code.reader,
        other.file,
        other.state,
        move.made_from(other.state, sum.to, 0),
        other.horizon,
      )
    }
  } by {
    maybe_leads(code, other.file, other.state, other.horizon)
  }
}

// Whether a run is at a scan, and may go by the table for this mode.
spec fn is_at_scan(code: Code, state: State, mode: Int) -> Bool {
  entry = code.entries.get(state.address) else return false
  entry.action is :scan
    and entry.index + mode < code.choices.size
    and 0 <= mode <= entry.b.offset
    and (mode == entry.b.offset or state.registers[entry.b.slot] == mode)
}

// The state once a scan has read the bytes before `end`, at this cost.
spec fn scanned(code: Code, file: [u8], first: State, end: Int, cost: Int) -> State {
  if not (first.position < end <= min(file.size, input.max_size)) { return first }
  to = code.entries.get(first.address)?.to else 0
  State {
    ..first,
    registers: model.set(first.registers, to, file[end - 1]),
    position: u32(end),
    steps: first.steps + cost,
  }
}

// What these bytes cost a scan, if each of them leads back to its entry.
spec fn passing_cost(choice: Choice, address: Int, part: [u8]) -> Int? {
  last = part.last() else return 0
  if choice.jumps[last].target != address { return none }
  (try passing_cost(choice, address, part[..part.size - 1])) + choice.jumps[last].cost
}

proof fn passage_is_passed(choice: Choice, passage: compiled.Passage, address: Int, part: [u8]) {
  require compiled.is_passage(passage, choice.jumps, address)
  require every byte in part { not compiled.is_exit(byte, passage.exits) }
  claim passing_cost(choice, address, part) == part.size * passage.cost

  if not part.is_empty() {
    passage_is_passed(choice, passage, address, part[..part.size - 1])
  }
}

proof fn scan_is_known(code: Code, state: State, mode: Int) {
  require is_at_scan(code, state, mode)

  spec entry = code.entries[state.address]
  spec choice = code.choices[entry.index + mode]
  claim choice.is_for_scan(code.reader, state.address, entry, mode)
  claim every jump in choice.jumps { jump.is_short(code.reader, state.address) }
  claim compiled.is_byte_read(code.reader.code, state.address, entry.jump.target)
  claim code.reader.code[entry.jump.target].to == entry.to and entry.b.slot != entry.to
}

proof fn scanned_byte_leads(code: Code, file: [u8], before: State, mode: Int, horizon: Int) {
  require is_at_scan(code, before, mode)
  require before.position < min(horizon, file.size), file.size <= input.max_size

  spec entry = code.entries[before.address]
  spec read = scanned(code, file, before, before.position + 1, 0)
  spec jump = code.choices[entry.index + mode].jumps[file[before.position]]
  claim runs.leads(code.reader, file, before, moved_on(read, jump), horizon)

  if not runs.fits(code.reader, before) { return }

  steps = entry.jump.target - before.address
  at_read = State { ..before, address: entry.jump.target, steps: before.steps + steps }
  after_read = State { ..read, address: entry.jump.target +% 1, steps: before.steps + steps + 1 }

  runs.step_leads(code.reader, file, at_read, after_read, horizon)
  compiled.way_leads(jump, code.reader, file, before.address, steps + 1, after_read, horizon)
}

// A scan passes over the bytes before `last`, and goes where that one leads.
proof fn scan_leads(
  code: Code,
  file: [u8],
  first: State,
  mode: Int,
  last: Int,
  cost: Int,
  horizon: Int,
) {
  require is_at_scan(code, first, mode)
  require first.position <= last < min(horizon, file.size), file.size <= input.max_size

  spec choice = code.choices[code.entries[first.address].index + mode]
  spec after = moved_on(scanned(code, file, first, last + 1, cost), choice.jumps[file[last]])

  require passing_cost(choice, first.address, file[first.position..last]) == cost
  decreases last

  claim runs.leads(code.reader, file, first, after, horizon)

  before = scanned(code, file, first, last, cost)
  if last > first.position {
    jump = choice.jumps[file[last - 1]]
    scan_leads(code, file, first, mode, last - 1, cost - jump.cost, horizon)
  }

  scanned_byte_leads(code, file, before, mode, horizon)
}

proof fn scan_is_shortcut(move: Move, mode: Int, mode_slot: Slot, last: Int, cost: Int) {
  spec (code, file, before, after) = (move.code, move.file, move.before, move.after)

  require is_at_scan(code, before, mode), before.position <= last < file.size <= input.max_size

  spec entry = code.entries[before.address]
  spec choice = code.choices[entry.index + mode]
  spec count = last + 1 - before.position

  require mode == entry.b.offset or mode_slot == entry.b.slot
  require passing_cost(choice, before.address, file[before.position..last]) == cost
  require after == moved_on(scanned(code, file, before, last + 1, cost), choice.jumps[file[last]])

  claim move.is_shortcut(mode_slot, mode_slot, entry.to, count)

  prove every other: Elsewhere {
    if move.suits(other, mode_slot, mode_slot, count) {
      runs.leads(
        code.reader,
        other.file,
        other.state,
        move.made_from(other.state, entry.to, count),
        other.horizon,
      )
    }
  } by {
    (start, end) = (other.state.position, other.state.position + count)
    scan_leads(code, other.file, other.state, mode, end - 1, cost, other.horizon)
  }
}

proof fn shortcut_is_taken(
  move: Move,
  first: Slot,
  second: Slot,
  to: Register,
  count: Int,
  horizon: Int,
) {
  require move.is_shortcut(first, second, to, count),
    count == 0 or move.before.position + count <= horizon
  claim runs.leads(move.code.reader, move.file, move.before, move.after, horizon)
}
