// What it means for a shortcut to be right, and the facts about runs that its proof needs. None of
// this is built.
import ./model { State, end_of, next, stop }
import ./program { Instruction, Program }

// This is true of every state that a run of the reader gets to.
pub spec fn fits(reader: Program, state: State) -> Bool {
  state.registers[program.zero_slot] == 0 and state.memory.size == reader.memory_size
}

// Whether a reader that looks no further than the horizon can't tell two inputs apart.
pub spec fn look_alike(bytes: [u8], other: [u8], horizon: Int) -> Bool {
  other == bytes
    or (horizon <= min(bytes.size, other.size)
      and every at in 0..horizon { other[at] == bytes[at] })
}

pub spec data Case { bytes: [u8], step_limit: Int }

// A run may go on from `to` in place of `from`, and is sure to end in the same way. That holds for
// any step limit, on these bytes and on any others that are the same up to the horizon.
pub spec fn leads(reader: Program, bytes: [u8], from: State, to: State, horizon: Int) -> Bool {
  opaque

  if not fits(reader, from) { return true }
  fits(reader, to) and every case: Case {
    if look_alike(bytes, case.bytes, horizon) {
      end_of(reader, case.bytes, case.step_limit, from)
        == end_of(reader, case.bytes, case.step_limit, to)
    }
  }
}

pub proof fn leads_to_itself(reader: Program, bytes: [u8], state: State, horizon: Int) {
  claim leads(reader, bytes, state, state, horizon)

  unfold leads(reader, bytes, state, state, horizon)
}

pub proof fn leads_on(
  reader: Program,
  bytes: [u8],
  first: State,
  second: State,
  third: State,
  horizon: Int,
  new_horizon: Int,
) {
  require leads(reader, bytes, first, second, horizon), horizon <= new_horizon
  require leads(reader, bytes, second, third, new_horizon)
  claim leads(reader, bytes, first, third, new_horizon)

  unfold leads(reader, bytes, first, second, horizon)
  unfold leads(reader, bytes, second, third, new_horizon)
  unfold leads(reader, bytes, first, third, new_horizon)
}

pub proof fn leads_alike(
  reader: Program,
  bytes: [u8],
  other: [u8],
  from: State,
  to: State,
  horizon: Int,
) {
  require leads(reader, bytes, from, to, horizon), look_alike(bytes, other, horizon)
  claim leads(reader, other, from, to, horizon)

  unfold leads(reader, bytes, from, to, horizon)
  unfold leads(reader, other, from, to, horizon)
  prove every case: Case {
    if look_alike(other, case.bytes, horizon) { look_alike(bytes, case.bytes, horizon) }
  }
}

pub proof fn ends_alike(
  reader: Program,
  bytes: [u8],
  from: State,
  to: State,
  horizon: Int,
  other: [u8],
  step_limit: Int,
) {
  require leads(reader, bytes, from, to, horizon), fits(reader, from)
  require look_alike(bytes, other, horizon)
  claim fits(reader, to)
  claim end_of(reader, other, step_limit, from) == end_of(reader, other, step_limit, to)

  unfold leads(reader, bytes, from, to, horizon)
  case = Case { bytes: other, step_limit }
  prove look_alike(bytes, case.bytes, horizon)
  prove end_of(reader, case.bytes, case.step_limit, from)
    == end_of(reader, case.bytes, case.step_limit, to)
}

// Whether an instruction looks no further into the input than the horizon.
pub spec fn stays_within(
  instruction: Instruction,
  bytes: [u8],
  state: State,
  horizon: Int,
) -> Bool {
  match instruction.op {
    :read8 | :read16 | :read32 | :read16_be | :read32_be => {
      state.position + model.width(instruction.op) <= horizon
    }
    :read_block => state.position + model.value(instruction.b, state.registers) <= horizon
    :if_short => state.position + model.value(instruction.a, state.registers) <= horizon
    :input_size => bytes.size < horizon
    else => true
  }
}

// Whether the instruction at `from` gives `to`, and stays within the horizon.
pub spec fn is_step(reader: Program, bytes: [u8], from: State, to: State, horizon: Int) -> Bool {
  instruction = reader.code.get(from.address) else return false
  stop(instruction, bytes, from) is none
    and to == next(instruction, bytes, from)
    and stays_within(instruction, bytes, from, horizon)
}

pub proof fn step_leads(reader: Program, bytes: [u8], from: State, to: State, horizon: Int) {
  require is_step(reader, bytes, from, to, horizon)
  claim leads(reader, bytes, from, to, horizon)

  unfold leads(reader, bytes, from, to, horizon)
  prove every case: Case {
    if look_alike(bytes, case.bytes, horizon) {
      end_of(reader, case.bytes, case.step_limit, from)
        == end_of(reader, case.bytes, case.step_limit, to)
    }
  } by {
    step_is_alike(reader.code[from.address], bytes, case.bytes, from, horizon)
    unfold end_of(reader, case.bytes, case.step_limit, from)
    unfold end_of(reader, case.bytes, case.step_limit, to)
  }
}

proof fn step_is_alike(
  instruction: Instruction,
  bytes: [u8],
  other: [u8],
  state: State,
  horizon: Int,
) {
  require look_alike(bytes, other, horizon), stays_within(instruction, bytes, state, horizon)
  claim stop(instruction, other, state) == stop(instruction, bytes, state)
  claim next(instruction, other, state) == next(instruction, bytes, state)

  cases instruction.op
}

pub proof fn more_steps_end_alike(reader: Program, bytes: [u8], state: State, low: Int, high: Int) {
  require low <= high
  decreases low - state.steps
  claim if end_of(reader, bytes, low, state) is some(end) {
    end_of(reader, bytes, high, state) == end
  }

  unfold end_of(reader, bytes, low, state)
  unfold end_of(reader, bytes, high, state)
  if state.steps < low and reader.code.get(state.address) is some(instruction) {
    more_steps_end_alike(reader, bytes, next(instruction, bytes, state), low, high)
  }
}
