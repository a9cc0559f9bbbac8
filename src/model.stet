// What a run of a reader means, as MACHINE.md has it. None of this is built. The plain machine and
// the fast one are each proved to follow it.
import ./machine { Outcome }
import ./program { Instruction, Op, Operand, Program, Registers }

pub spec data State {
  address: u32,
  registers: Registers,
  memory: [u8],
  calls: [u32],
  position: u32,
  steps: Int,
}

pub spec fn start(reader: Program) -> State {
  State {
    address: 0,
    registers: program.zeros,
    memory: repeated_byte(0, reader.memory_size),
    calls: [],
    position: 0,
    steps: 0,
  }
}

// How a run ended, if it did so within its steps.
pub spec data End { outcome: Outcome, address: u32, calls: [u32], steps: Int }

pub spec fn end_of(reader: Program, bytes: [u8], step_limit: Int, state: State) -> End? {
  opaque

  decreases step_limit - state.steps
  claim if result is some(end) { state.steps <= end.steps <= step_limit }
  claim if result is some(end) and end.outcome is :faulted(_) and reader.has_all(state.calls) {
    end.address < reader.code.size and reader.has_all(end.calls)
  }

  State { address, calls, steps, .. } = state
  if steps > step_limit { return none }

  // Going past the last line takes no step.
  instruction = reader.code.get(address) else return End { outcome: :halted, address, calls, steps }
  if steps == step_limit { return none }
  if stop(instruction, bytes, state) is some(outcome) {
    return End { outcome, address, calls, steps: steps + 1 }
  }

  end_of(reader, bytes, step_limit, next(instruction, bytes, state))
}

// Returns how the run ends at this instruction, if it does.
pub spec fn stop(instruction: Instruction, bytes: [u8], state: State) -> Outcome? {
  (a, b) = (value(instruction.a, state.registers), value(instruction.b, state.registers))
  op = instruction.op
  match op {
    :divide | :remainder if b == 0 => :faulted(:divide_by_zero)
    :load8 | :load16 | :load32 if a + width(op) > state.memory.size => :faulted(:bad_load)
    :store8 | :store16 | :store32 if a + width(op) > state.memory.size => :faulted(:bad_store)
    :call if state.calls.size >= 256 => :faulted(:stack_overflow)
    :leave if state.calls.size == 0 => :faulted(:bad_return)
    :halt => :halted
    :abort => :faulted(:abort)
    :read8 | :read16 | :read32 | :read16_be | :read32_be
      if state.position + width(op) > bytes.size => :faulted(:read_past_end)
    :read_block if state.position + b > bytes.size => :faulted(:read_past_end)
    :read_block if a + b > state.memory.size => :faulted(:bad_store)
    else => none
  }
}

// Returns the state after an instruction that doesn't stop the run.
pub spec fn next(instruction: Instruction, bytes: [u8], state: State) -> State {
  claim result.steps > state.steps and result.memory.size == state.memory.size
  claim result.registers[program.zero_slot] == state.registers[program.zero_slot]

  Instruction { op, to, target, .. } = instruction
  State { registers, memory, calls, position, .. } = state
  (a, b) = (value(instruction.a, registers), value(instruction.b, registers))
  on = State { ..state, address: state.address +% 1, steps: state.steps + 1 }
  match op {
    :move | :add | :subtract | :multiply | :divide | :remainder | :bit_and | :bit_or | :bit_xor
      | :shift_left | :shift_right => State {
        ..on,
        registers: set(registers, to, computed(op, a, b)),
      }
    :load8 | :load16 | :load32 => State {
      ..on,
      registers: set(registers, to, number(op, memory, a)),
    }
    :store8 | :store16 | :store32 => State { ..on, memory: overwritten(memory, a, stored(op, b)) }
    :jump => State { ..on, address: target }
    :if_equal | :if_unequal | :if_below | :if_at_most | :if_above | :if_at_least => {
      if jumps(op, a, b) { State { ..on, address: target } } else { on }
    }
    :call => State { ..on, address: target, calls: calls + [state.address] }
    :leave => {
      caller = calls.last() else return on
      State { ..on, address: caller +% 1, calls: calls[..calls.size - 1] }
    }
    :halt | :abort => on
    :read8 | :read16 | :read32 | :read16_be | :read32_be => State {
      ..on,
      registers: set(registers, to, number(op, bytes, position)),
      position: position +% width(op),
    }
    :read_block => {
      if position + b > bytes.size { return on }
      State {
        ..on,
        memory: overwritten(memory, a, bytes[position..position + b]),
        position: position +% b,
        steps: on.steps + b / 64,
      }
    }
    :skip => State { ..on, position: position +% a }
    :seek => State { ..on, position: a }
    :tell => State { ..on, registers: set(registers, to, position) }
    :input_size => State { ..on, registers: set(registers, to, u32(bytes.size % (1 << 32))) }
    :if_short => if position + a > bytes.size { State { ..on, address: target } } else { on }
  }
}

pub spec fn value(operand: Operand, registers: Registers) -> u32 {
  registers[operand.slot] +% operand.offset
}

pub spec fn set(registers: Registers, to: program.Slot, new: u32) -> Registers {
  var all = registers
  all[to] = new
  all
}

pub spec fn sets_register(op: Op) -> Bool {
  op is :move | :add | :subtract | :multiply | :divide | :remainder | :bit_and | :bit_or | :bit_xor
    | :shift_left | :shift_right | :load8 | :load16 | :load32 | :read8 | :read16 | :read32
    | :read16_be | :read32_be | :tell | :input_size
}

pub spec fn width(op: Op) -> u32 {
  match op {
    :load8 | :store8 | :read8 => 1
    :load16 | :store16 | :read16 | :read16_be => 2
    :load32 | :store32 | :read32 | :read32_be => 4
    else => 0
  }
}

pub spec fn computed(op: Op, a: u32, b: u32) -> u32 {
  match op {
    :move => a
    :add => a +% b
    :subtract => a -% b
    :multiply => a *% b
    :divide if b != 0 => a / b
    :remainder if b != 0 => a % b
    :bit_and => a & b
    :bit_or => a | b
    :bit_xor => a ^ b
    :shift_left if b < 32 => a <<% b
    :shift_right if b < 32 => a >> b
    else => 0
  }
}

pub spec fn jumps(op: Op, a: u32, b: u32) -> Bool {
  match op {
    :jump => true
    :if_equal => a == b
    :if_unequal => a != b
    :if_below => a < b
    :if_at_most => a <= b
    :if_above => a > b
    :if_at_least => a >= b
    else => false
  }
}

// What a load or a read gets.
pub spec fn number(op: Op, bytes: [u8], at: Int) -> u32 {
  if at < 0 or at + width(op) > bytes.size { return 0 }
  match op {
    :load8 | :read8 => u32(bytes[at])
    :load16 | :read16 => u32(bytes[at] + 0x100 * Int(bytes[at + 1]))
    :read16_be => u32(0x100 * Int(bytes[at]) + bytes[at + 1])
    :load32 | :read32 => word(bytes[at + 3], bytes[at + 2], bytes[at + 1], bytes[at])
    :read32_be => word(bytes[at], bytes[at + 1], bytes[at + 2], bytes[at + 3])
    else => 0
  }
}

spec fn word(highest: u8, high: u8, low: u8, lowest: u8) -> u32 {
  u32(0x100_0000 * Int(highest) + 0x1_0000 * Int(high) + 0x100 * Int(low) + lowest)
}

// The bytes that a store writes.
pub spec fn stored(op: Op, n: u32) -> [u8] {
  match op {
    :store8 => [u8(n % 256)]
    :store16 => [u8(n % 256), u8(n / 0x100 % 256)]
    else => [u8(n % 256), u8(n / 0x100 % 256), u8(n / 0x1_0000 % 256), u8(n / 0x100_0000)]
  }
}

pub spec fn overwritten(memory: [u8], at: Int, part: [u8]) -> [u8] {
  claim result.size == memory.size

  if at < 0 or at + part.size > memory.size { return memory }
  memory[..at] + part + memory[at + part.size..]
}
