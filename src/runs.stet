// What it means for a shortcut to be right, and the facts about runs that its proof needs. None of
// this is built.
import ./model { End, State, end_of, next, stop }
import ./program { Instruction, Program }

// This is true of every state that a run of the reader gets to.
pub spec fn fits(reader: Program, state: State) -> Bool {
  state.registers[program.zero_slot] == 0 and state.memory.size == reader.memory_size
}

// Whether a reader that looks no further than the horizon can't tell two inputs apart.
pub spec fn look_alike(bytes: [u8], other: [u8], horizon: Int) -> Bool {
  other == bytes
    or (horizon <= min(bytes.size, other.size)
      and every at in 0..horizon { other[at] == bytes[at] })
}

pub spec data Case { bytes: [u8], step_limit: Int }

// A run may go on from `to` in place of `from`, and is sure to end in the same way. That holds for
// any step limit, on these bytes and on any others that are the same up to the horizon.
pub spec fn leads(reader: Program, bytes: [u8], from: State, to: State, horizon: Int) -> Bool {
  opaque

  if not fits(reader, from) { return true }
  fits(reader, to) and every case: Case {
    if look_alike(bytes, case.bytes, horizon) {
      end_of(reader, case.bytes, case.step_limit, from)
        == end_of(reader, case.bytes, case.step_limit, to)
    }
  }
}

pub proof fn leads_to_itself(reader: Program, bytes: [u8], state: State, horizon: Int) {
  claim leads(reader, bytes, state, state, horizon)
}

pub proof fn leads_on(
  reader: Program,
  bytes: [u8],
  first: State,
  second: State,
  third: State,
  horizon: Int,
  new_horizon: Int,
) {
  require leads(reader, bytes, first, second, horizon), horizon <= new_horizon
  require leads(reader, bytes, second, third, new_horizon)
  claim leads(reader, bytes, first, third, new_horizon)
}

pub proof fn ends_alike(
  reader: Program,
  bytes: [u8],
  from: State,
  to: State,
  horizon: Int,
  other: [u8],
  step_limit: Int,
) {
  require leads(reader, bytes, from, to, horizon), fits(reader, from)
  require look_alike(bytes, other, horizon)
  claim fits(reader, to)
  claim end_of(reader, other, step_limit, from) == end_of(reader, other, step_limit, to)
}

// Whether an instruction looks no further into the input than the horizon.
pub spec fn stays_within(
  instruction: Instruction,
  bytes: [u8],
  state: State,
  horizon: Int,
) -> Bool {
  match instruction.op {
    :read8 | :read16 | :read32 | :read16_be | :read32_be => {
      state.position + model.width(instruction.op) <= horizon
    }
    :read_block => state.position + model.value(instruction.b, state.registers) <= horizon
    :if_short => state.position + model.value(instruction.a, state.registers) <= horizon
    :input_size => bytes.size < horizon
    else => true
  }
}

// Whether the instruction at `from` gives `to`, and stays within the horizon.
pub spec fn is_step(reader: Program, bytes: [u8], from: State, to: State, horizon: Int) -> Bool {
  instruction = reader.code.get(from.address) else return false
  stop(instruction, bytes, from) is none
    and to == next(instruction, bytes, from)
    and stays_within(instruction, bytes, from, horizon)
}

pub proof fn step_leads(reader: Program, bytes: [u8], from: State, to: State, horizon: Int) {
  require is_step(reader, bytes, from, to, horizon)
  claim leads(reader, bytes, from, to, horizon)
}

pub proof fn more_steps_end_alike(reader: Program, bytes: [u8], state: State, low: Int, high: Int) {
  require low <= high
  decreases low - state.steps
  claim if end_of(reader, bytes, low, state) is some(end) {
    end_of(reader, bytes, high, state) == end
  }

  if state.steps < low and reader.code.get(state.address) is some(instruction) {
    more_steps_end_alike(reader, bytes, next(instruction, bytes, state), low, high)
  }
}

// Whether two runs stop for the same reason and in the same place, whatever steps they take.
pub spec fn stop_alike(one: End, other: End) -> Bool {
  one.outcome == other.outcome and one.address == other.address and one.calls == other.calls
}

// If a run from `from` stops within a limit, then one from `to` does too, in the same way. This is
// all that's needed to refuse a cut, so `to` may have counted fewer steps.
pub spec fn covers(reader: Program, bytes: [u8], from: State, to: State) -> Bool {
  opaque

  every limit: Case {
    if end_of(reader, bytes, limit.step_limit, from) is some(end) {
      end_of(reader, bytes, limit.step_limit, to) is some(other) and stop_alike(end, other)
    }
  }
}

pub proof fn covers_itself(reader: Program, bytes: [u8], state: State) {
  claim covers(reader, bytes, state, state)
}

// Whether `rough` is the same state, but for fewer steps, or memory that can't be loaded.
pub spec fn is_roughly(reader: Program, exact: State, rough: State) -> Bool {
  rough == State { ..exact, memory: rough.memory, steps: rough.steps }
    and rough.steps <= exact.steps
    and rough.memory.size == exact.memory.size
    and (rough.memory == exact.memory or has_no_load(reader))
}

// Whether the instruction at `from` roughly gives `to`.
pub spec fn is_rough_step(reader: Program, bytes: [u8], from: State, to: State) -> Bool {
  instruction = reader.code.get(from.address) else return false
  stop(instruction, bytes, from) is none and is_roughly(reader, next(instruction, bytes, from), to)
}

pub proof fn covers_on(reader: Program, bytes: [u8], first: State, from: State, to: State) {
  require covers(reader, bytes, first, from), is_rough_step(reader, bytes, from, to)
  claim covers(reader, bytes, first, to)

  after = next(reader.code[from.address], bytes, from)
  prove every limit: Case {
    if end_of(reader, bytes, limit.step_limit, first) is some(end) {
      end_of(reader, bytes, limit.step_limit, to) is some(other) and stop_alike(end, other)
    }
  } by {
    sooner_ends_alike(reader, bytes, limit.step_limit, after, after.steps - to.steps)
    if to.memory != after.memory {
      unloaded_memory_is_ignored(
        reader,
        bytes,
        limit.step_limit,
        State { ..after, steps: to.steps },
        to.memory,
      )
    }
  }
}

// A run that has counted fewer steps ends in the same way, and that much sooner.
pub proof fn sooner_ends_alike(
  reader: Program,
  bytes: [u8],
  step_limit: Int,
  state: State,
  fewer: Int,
) {
  spec sooner = State { ..state, steps: state.steps - fewer }

  require fewer >= 0
  decreases step_limit - state.steps

  claim if end_of(reader, bytes, step_limit, state) is some(end) {
    end_of(reader, bytes, step_limit, sooner) == End { ..end, steps: end.steps - fewer }
  }

  if state.steps < step_limit and reader.code.get(state.address) is some(instruction) {
    after = next(instruction, bytes, state)

    sooner_ends_alike(reader, bytes, step_limit, after, fewer)
  }
}

pub spec fn has_no_load(reader: Program) -> Bool {
  every instruction in reader.code { instruction.op is not :load8 | :load16 | :load32 }
}

pub proof fn unloaded_memory_is_ignored(
  reader: Program,
  bytes: [u8],
  step_limit: Int,
  state: State,
  memory: [u8],
) {
  require has_no_load(reader), memory.size == state.memory.size
  decreases step_limit - state.steps
  claim end_of(reader, bytes, step_limit, State { ..state, memory })
    == end_of(reader, bytes, step_limit, state)

  other = State { ..state, memory }
  if state.steps < step_limit and reader.code.get(state.address) is some(instruction) {
    (after, other_after) = (next(instruction, bytes, state), next(instruction, bytes, other))
    unloaded_memory_is_ignored(reader, bytes, step_limit, after, other_after.memory)
  }
}

pub proof fn unloaded_memory_leads(
  reader: Program,
  bytes: [u8],
  state: State,
  memory: [u8],
  horizon: Int,
) {
  spec other = State { ..state, memory }

  require has_no_load(reader), memory.size == state.memory.size

  claim leads(reader, bytes, state, other, horizon)

  prove every case: Case {
    end_of(reader, case.bytes, case.step_limit, state)
      == end_of(reader, case.bytes, case.step_limit, other)
  } by {
    unloaded_memory_is_ignored(reader, case.bytes, case.step_limit, state, memory)
  }
}
