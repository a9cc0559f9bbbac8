// Why each kind of entry takes a sprint to a state that the run may go on from.
part of machine

// The state that a sprint has in its variables. `base` is its steps, less its address.
spec fn sprint_state(
  address: Int,
  registers: Registers,
  memory: [u8],
  calls: [u32],
  position: u32,
  base: Int,
) -> State {
  State {
    address: u32(address.floor_mod(1 << 32)),
    registers,
    memory,
    calls,
    position,
    steps: base + address,
  }
}

// Where a sprint goes once an entry has done its work.
spec fn moved_on(state: State, jump: Jump?) -> State {
  match jump {
    some(taken) => taken.landing(state, state.address, state.steps)
    none => State { ..state, address: state.address +% 1, steps: state.steps + 1 }
  }
}

// Whether `bytes` agrees with the file from a position on.
spec fn is_part_of(bytes: [u8], file: [u8], start: Int) -> Bool {
  bytes.size <= file.size <= input.max_size
    and every at in max(start, 0)..bytes.size { bytes[at] == file[at] }
}

// Whether an entry has done what its one instruction does, and then perhaps followed its jump.
spec fn is_single_step(code: Code, file: [u8], before: State, after: State, horizon: Int) -> Bool {
  instruction = code.reader.code.get(before.address) else return false
  next = model.next(instruction, file, before)
  jump = code.entries[before.address].jump
  runs.is_step(code.reader, file, before, next, horizon)
    and (after == next
      or (next.address == instruction.target
        and jump.is_from(code.reader, before.address)
        and after == jump.landing(next, before.address, next.steps - 1)))
}

proof fn single_step_leads(code: Code, file: [u8], before: State, after: State, horizon: Int) {
  require is_single_step(code, file, before, after, horizon)
  claim runs.leads(code.reader, file, before, after, horizon)

  next = model.next(code.reader.code[before.address], file, before)
  jump = code.entries[before.address].jump
  runs.step_leads(code.reader, file, before, next, horizon)
  if after != next {
    unfold jump.is_from(code.reader, before.address)
    compiled.way_leads(jump, code.reader, file, before.address, 1, next, horizon)
    runs.leads_on(code.reader, file, before, next, after, horizon, horizon)
  }
}

// What's known of an entry that stands for one instruction, or begins with a comparison.
proof fn entry_is_known(code: Code, address: Int) {
  require 0 <= address < code.entries.size

  spec entry = code.entries[address]
  claim if entry.action is not :stop | :scan | :maybe | :choose {
    code.reader.code.get(address) is some(instruction)
      and entry.a == instruction.a
      and entry.b == instruction.b
      and entry.jump.is_from(code.reader, address)
      and if entry.action is :repeat {
        compiled.is_branch(instruction.op)
          and code.counted_loops.get(entry.index) is some(counted)
          and counted.back == instruction.op
          and counted.is_at(code.reader, address, code.keeps_memory)
      } else {
        entry.to == instruction.to and entry.action == compiled.action_for(instruction.op)
      }
  }

  unfold entry.is_at(code.reader, address, code.keeps_memory, code.choices, code.counted_loops)
}

proof fn choice_leads(code: Code, file: [u8], before: State, jump: Jump?, horizon: Int) {
  require before.address < code.entries.size

  spec entry = code.entries[before.address]
  spec byte = before.registers[entry.to]

  require entry.action is :choose, entry.index < code.choices.size
  require jump
    == if byte < 256 {
      some(code.choices[entry.index].jumps[byte])
    } else if model.value(entry.a, before.registers) <= entry.b.offset {
      some(entry.jump)
    } else {
      none
    }

  claim runs.leads(code.reader, file, before, moved_on(before, jump), horizon)

  after = moved_on(before, jump)
  unfold entry.is_at(
    code.reader, before.address, code.keeps_memory, code.choices, code.counted_loops,
  )
  if not runs.fits(code.reader, before) {
    unfold runs.leads(code.reader, file, before, after, horizon)
  } else if byte < 256 {
    choice = code.choices[entry.index]
    unfold choice.is_for(code.reader, before.address, before.address, entry.to, none)
    compiled.way_leads(choice.jumps[byte], code.reader, file, before.address, 0, before, horizon)
  } else {
    compiled.test_agrees(entry, code.reader.code[before.address], before.registers)
    single_step_leads(code, file, before, after, horizon)
  }
}

proof fn maybe_leads(code: Code, file: [u8], before: State, after: State, horizon: Int) {
  require before.address + 1 < code.entries.size

  spec entry = code.entries[before.address]
  spec sum = code.entries[before.address + 1]
  spec op = if sum.action is :bit_xor {
    Op.bit_xor
  } else if sum.action is :add {
    Op.add
  } else {
    Op.bit_or
  }

  spec jumped = State { ..before, address: before.address +% 2, steps: before.steps + 1 }

  require entry.action is :maybe
  require after
    == if model.value(entry.a, before.registers) <= entry.b.offset {
      jumped
    } else {
      State {
        ..jumped,
        registers: model.set(
          before.registers,
          sum.to,
          model.computed(op, before.registers[sum.to], sum.b.offset),
        ),
        steps: before.steps + 2,
      }
    }

  claim runs.leads(code.reader, file, before, after, horizon)

  unfold entry.is_at(
    code.reader, before.address, code.keeps_memory, code.choices, code.counted_loops,
  )
  unfold sum.is_at(
    code.reader,
    before.address + 1,
    code.keeps_memory,
    code.choices,
    code.counted_loops,
  )
  if not runs.fits(code.reader, before) {
    unfold runs.leads(code.reader, file, before, after, horizon)
    return
  }

  compiled.test_agrees(entry, code.reader.code[before.address], before.registers)
  if model.value(entry.a, before.registers) <= entry.b.offset {
    runs.step_leads(code.reader, file, before, after, horizon)
  } else {
    between = moved_on(before, none)
    runs.step_leads(code.reader, file, before, between, horizon)
    runs.step_leads(code.reader, file, between, after, horizon)
    runs.leads_on(code.reader, file, before, between, after, horizon, horizon)
  }
}

// Whether a run is at a scan that goes by this table.
spec fn is_at_scan(code: Code, state: State, choice: Choice) -> Bool {
  entry = code.entries.get(state.address) else return false
  mode = min(state.registers[entry.b.slot], entry.b.offset)
  entry.action is :scan and code.choices.get(entry.index + mode) == choice
}

// The state once a scan has read the bytes before `end`, at this cost.
spec fn scanned(code: Code, file: [u8], first: State, end: Int, cost: Int) -> State {
  if not (first.position < end <= min(file.size, input.max_size)) { return first }
  to = code.entries.get(first.address)?.to else 0
  State {
    ..first,
    registers: model.set(first.registers, to, file[end - 1]),
    position: u32(end),
    steps: first.steps + cost,
  }
}

proof fn scanned_byte_leads(code: Code, file: [u8], before: State, choice: Choice, horizon: Int) {
  require is_at_scan(code, before, choice),
    before.position < min(horizon, file.size),
    file.size <= input.max_size

  spec read = scanned(code, file, before, before.position + 1, 0)
  spec jump = choice.jumps[file[before.position]]
  claim runs.leads(code.reader, file, before, moved_on(read, jump), horizon)
  claim is_at_scan(code, read, choice)
  claim if choice.passage is some(passage) {
    compiled.is_passage(passage, choice.jumps, before.address)
  }

  entry = code.entries[before.address]
  mode = min(before.registers[entry.b.slot], entry.b.offset)
  unfold entry.is_at(
    code.reader, before.address, code.keeps_memory, code.choices, code.counted_loops,
  )
  prove choice.is_for_scan(code.reader, before.address, entry, mode)
  if not runs.fits(code.reader, before) {
    unfold runs.leads(code.reader, file, before, moved_on(read, jump), horizon)
    return
  }

  steps = entry.jump.target - before.address
  at_read = State { ..before, address: entry.jump.target, steps: before.steps + steps }
  after_read = State { ..read, address: entry.jump.target +% 1, steps: before.steps + steps + 1 }
  if steps == 0 {
    runs.leads_to_itself(code.reader, file, before, horizon)
  } else {
    runs.step_leads(code.reader, file, before, at_read, horizon)
  }

  runs.step_leads(code.reader, file, at_read, after_read, horizon)
  runs.leads_on(code.reader, file, before, at_read, after_read, horizon, horizon)
  prove jump.is_way(
    code.reader,
    before.address,
    after_read.address,
    steps + 1,
    after_read.registers,
  )
  compiled.way_leads(jump, code.reader, file, before.address, steps + 1, after_read, horizon)
  runs.leads_on(code.reader, file, before, after_read, moved_on(read, jump), horizon, horizon)
}

// Whether a scan gets back to its entry after the bytes before `end`, at this cost.
spec fn comes_back(code: Code, file: [u8], first: State, end: Int, cost: Int) -> Bool {
  first.position <= end
    and (end > first.position or cost == 0)
    and runs.leads(code.reader, file, first, scanned(code, file, first, end, cost), end)
}

proof fn scan_goes_on(
  code: Code,
  file: [u8],
  first: State,
  choice: Choice,
  at: Int,
  cost: Int,
  horizon: Int,
) {
  require is_at_scan(code, first, choice), comes_back(code, file, first, at, cost)
  require at < min(horizon, file.size), file.size <= input.max_size

  spec jump = choice.jumps[file[at]]
  spec after = moved_on(scanned(code, file, first, at + 1, cost), jump)
  claim runs.leads(code.reader, file, first, after, horizon)
  claim if jump.target == first.address {
    after == scanned(code, file, first, at + 1, cost + jump.cost)
  }

  before = scanned(code, file, first, at, cost)
  entry = code.entries[first.address]
  unfold entry.is_at(
    code.reader, first.address, code.keeps_memory, code.choices, code.counted_loops,
  )
  scanned_byte_leads(code, file, before, choice, horizon)
  prove scanned(code, file, before, at + 1, 0) == scanned(code, file, first, at + 1, cost)
  runs.leads_on(code.reader, file, first, before, after, at, horizon)
}

proof fn passage_comes_back(
  code: Code,
  file: [u8],
  first: State,
  choice: Choice,
  passage: compiled.Passage,
  end: Int,
) {
  require is_at_scan(code, first, choice), choice.passage == passage
  require first.position <= end <= file.size <= input.max_size
  require every at in Int(first.position)..end { not compiled.is_exit(file[at], passage.exits) }
  decreases end
  claim comes_back(code, file, first, end, (end - first.position) * passage.cost)

  if end == first.position {
    runs.leads_to_itself(code.reader, file, first, end)
  } else {
    passage_comes_back(code, file, first, choice, passage, end - 1)
    scanned_byte_leads(code, file, first, choice, end)
    scan_goes_on(code, file, first, choice, end - 1, (end - 1 - first.position) * passage.cost, end)
  }
}
