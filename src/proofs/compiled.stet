// What makes an entry right, and why the fast machine may then take its jumps.
part of compiled

// Where a jump or a comparison leads.
spec fn hop(code: [Instruction], at: Int, registers: Registers) -> Int? {
  Instruction { op, a, b, target, .. } = try code.get(at)
  if not is_branch(op) { return none }
  if model.jumps(op, model.value(a, registers), model.value(b, registers)) {
    Int(target)
  } else {
    at + 1
  }
}

pub spec fn is_branch(op: Op) -> Bool {
  op is :jump | :if_equal | :if_unequal | :if_below | :if_at_most | :if_above | :if_at_least
}

spec fn hopped(code: [Instruction], start: Int, count: Int, registers: Registers) -> Int? {
  decreases count

  if count <= 0 {
    start
  } else {
    hop(code, try hopped(code, start, count - 1, registers), registers)
  }
}

// Whether a jump from the entry at `from` stands for the hops from `start` on, with these
// registers.
pub spec fn Jump.is_way(
  self,
  reader: Program,
  from: Int,
  start: Int,
  steps_taken: Int,
  registers: Registers,
) -> Bool {
  opaque

  count = @steps(from) - steps_taken
  count >= 0 and hopped(reader.code, start, count, registers) == Int(@target)
}

pub spec fn Jump.steps(self, from: Int) -> Int { @cost + @target - from }

// Whether a jump stays in the code, and takes a few steps.
pub spec fn Jump.is_short(self, reader: Program, from: Int) -> Bool {
  @target <= reader.code.size and 1 <= @steps(from) <= max_hops
}

// Whether a jump stands for the one at `from`, whatever is in the registers.
pub spec fn Jump.is_from(self, reader: Program, from: Int) -> Bool {
  opaque

  0 <= from < reader.code.size and @is_short(reader, from) and every registers: Registers {
    if registers[program.zero_slot] == 0 {
      @is_way(reader, from, reader.code[from].target, 1, registers)
    }
  }
}

spec fn knows(known: [Known], registers: Registers) -> Bool {
  registers[program.zero_slot] == 0 and every one in known { registers[one.slot] == one.value }
}

// Whether a table says where the comparisons from `start` on lead, for each byte in the subject.
pub spec fn Choice.is_for(
  self,
  reader: Program,
  from: Int,
  start: Int,
  subject: Register,
  mode: Known?,
) -> Bool {
  opaque

  (every jump in @jumps { jump.is_short(reader, from) }) and every registers: Registers {
    byte = registers[subject]
    if registers[program.zero_slot] == 0 and byte < 256 and is_in_mode(registers, mode) {
      @jumps[byte].is_way(reader, from, start, start - from, registers)
    }
  }
}

pub spec fn is_in_mode(registers: Registers, mode: Known?) -> Bool {
  if mode is some(known) { registers[known.slot] == known.value }
}

pub spec fn is_passage(passage: Passage, jumps: [Jump; 256], from: Int) -> Bool {
  1 <= passage.cost <= max_hops and every byte in 0..256 {
    is_exit(u8(byte), passage.exits)
      or (jumps[byte].target == from and jumps[byte].cost == passage.cost)
  }
}

pub spec fn is_exit(byte: u8, exits: [u8; max_exits]) -> Bool {
  byte == exits[0] or byte == exits[1] or byte == exits[2] or byte == exits[3]
}

// Whether `a <= b` in an entry is the same test as the instruction's.
pub spec fn Entry.is_test_for(self, instruction: Instruction) -> Bool {
  is_branch(instruction.op)
    and instruction.a.slot == @a.slot
    and @to == @a.slot
    and instruction.b.slot == program.zero_slot
    and every number: u32 { is_range_for(instruction, @a.offset, @b.offset, number) }
}

pub spec fn is_range_for(instruction: Instruction, offset: u32, span: u32, number: u32) -> Bool {
  opaque

  (number +% offset <= span)
    == model.jumps(instruction.op, number +% instruction.a.offset, instruction.b.offset)
}

pub proof fn test_agrees(entry: Entry, instruction: Instruction, registers: Registers) {
  require entry.is_test_for(instruction), registers[program.zero_slot] == 0

  spec (a, b) = (model.value(instruction.a, registers), model.value(instruction.b, registers))
  claim is_branch(instruction.op)
  claim (model.value(entry.a, registers) <= entry.b.offset) == model.jumps(instruction.op, a, b)

  prove is_range_for(instruction, entry.a.offset, entry.b.offset, registers[entry.a.slot])
}

// Whether a scan from `address` reads a byte into `to`, and goes on by this table.
pub spec fn Choice.is_for_scan(
  self,
  reader: Program,
  address: Int,
  entry: Entry,
  mode: Int,
) -> Bool {
  known: Known? = if 0 <= mode < entry.b.offset {
    Known { slot: entry.b.slot, value: u32(mode) }
  } else {
    none
  }

  @is_for(reader, address, entry.jump.target + 1, entry.to, known)
    and if @passage is some(passage) { is_passage(passage, @jumps, address) }
}

pub spec fn is_byte_read(code: [Instruction], address: Int, at: Int) -> Bool {
  code.get(at) is some(read)
    and read.op is :read8
    and (at == address
      or (at == address + 1
        and code.get(address) is some(check)
        and check.op is :if_short
        and check.a == Operand { offset: 1 }))
}

// Whether an entry does what the instructions from this address on do.
pub spec fn Entry.is_at(
  self,
  reader: Program,
  address: Int,
  keeps_memory: Bool,
  choices: [Choice],
  counted_loops: [CountedLoop],
) -> Bool {
  opaque

  instruction = reader.code.get(address) else return @action is :stop
  is_copy = @a == instruction.a and @b == instruction.b and @jump.is_from(reader, address)
  match @action {
    :repeat => is_copy
      and is_branch(instruction.op)
      and counted_loops.get(@index) is some(counted)
      and counted.back == instruction.op
      and counted.is_at(reader, address, keeps_memory)
    :scan => is_byte_read(reader.code, address, @jump.target)
      and reader.code[@jump.target].to == @to
      and @b.slot != @to
      and @index + @b.offset < choices.size
      and every mode in 0..@b.offset + 1 {
        choices[@index + mode].is_for_scan(reader, address, self, mode)
      }
    :maybe => @is_test_for(instruction)
      and instruction.target == address + 2
      and reader.code.get(address + 1) is some(sum)
      and sum.op is :add | :bit_or | :bit_xor
      and sum.a == Operand { slot: sum.to }
      and sum.b.slot == program.zero_slot
    :choose => @is_test_for(instruction)
      and @jump.is_from(reader, address)
      and choices.get(@index) is some(choice)
      and choice.is_for(reader, address, address, @to, none)
    else => is_copy and @to == instruction.to and @action == action_for(instruction.op)
  }
}

proof fn entry_stays_right(before: Draft, after: Draft, address: Int, entry: Entry) {
  require before.is_right(address, entry), after.extends(before)
  claim after.is_right(address, entry)
}

spec fn Draft.is_right(self, address: Int, entry: Entry) -> Bool {
  entry.is_at(@reader, address, @keeps_memory, @choices, @counted_loops)
}

spec fn Draft.extends(self, earlier: Draft) -> Bool {
  @reader == earlier.reader
    and @keeps_memory == earlier.keeps_memory
    and @is_watched == earlier.is_watched
    and earlier.choices.is_prefix_of(@choices)
    and earlier.counted_loops.is_prefix_of(@counted_loops)
}

proof fn hops_lead(reader: Program, bytes: [u8], from: State, count: Int, horizon: Int) {
  require count >= 0
  decreases count
  claim if hopped(reader.code, from.address, count, from.registers) is some(target) {
    0 <= target < 1 << 32
      and runs.leads(
        reader,
        bytes,
        from,
        State { ..from, address: u32(target), steps: from.steps + count },
        horizon,
      )
  }

  if count > 0
      and hopped(reader.code, from.address, count - 1, from.registers) is some(at)
      and hop(reader.code, at, from.registers) is some(target) {
    hops_lead(reader, bytes, from, count - 1, horizon)
  }
}

// The state after a jump from the entry at `from`, which was reached after these steps.
pub spec fn Jump.landing(self, state: State, from: Int, steps: Int) -> State {
  State { ..state, address: @target, steps: steps + @steps(from) }
}

pub proof fn way_leads(
  jump: Jump,
  reader: Program,
  bytes: [u8],
  from: Int,
  steps_taken: Int,
  state: State,
  horizon: Int,
) {
  require if runs.fits(reader, state) {
    jump.is_way(reader, from, state.address, steps_taken, state.registers)
  }

  claim runs.leads(
    reader,
    bytes,
    state,
    jump.landing(state, from, state.steps - steps_taken),
    horizon,
  )

  if runs.fits(reader, state) {
    hops_lead(reader, bytes, state, jump.steps(from) - steps_taken, horizon)
  }
}
