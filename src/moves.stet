// The three kinds of move that the fast machine makes, and what a watcher may conclude from each.
// None of this is built.
import ./compiled { Code, Entry }
import ./input
import ./loops { CountedLoop }
import ./model { State }
import ./program { Op, Register, Registers, Slot }
import ./runs

pub spec data Move { code: Code, file: [u8], before: State, after: State }

// Whether the move is one instruction, and then perhaps the plain jumps that it leads to.
pub spec fn Move.is_single_step(self) -> Bool {
  instruction = @code.reader.code.get(@before.address) else return false
  next = model.next(instruction, @file, @before)
  jump = @code.entries[@before.address].jump
  model.stop(instruction, @file, @before) is none
    and (@after == next
      or (next.address == instruction.target
        and jump.is_from(@code.reader, @before.address)
        and @after == jump.landing(next, @before.address, next.steps - 1)))
}

pub proof fn single_step_leads(move: Move, horizon: Int) {
  spec (code, file, before, after) = (move.code, move.file, move.before, move.after)

  require move.is_single_step()
  require runs.stays_within(code.reader.code[before.address], file, before, horizon)

  claim runs.leads(code.reader, file, before, after, horizon)

  next = model.next(code.reader.code[before.address], file, before)
  jump = code.entries[before.address].jump
  runs.step_leads(code.reader, file, before, next, horizon)
  if after != next {
    compiled.way_leads(jump, code.reader, file, before.address, 1, next, horizon)
  }
}

// Whether the move is a single step, and these are a true account of it.
pub spec fn Move.is_seen_as(
  self,
  op: Op,
  entry: Entry,
  position: u32,
  registers: Registers,
) -> Bool {
  opaque

  instruction = @code.reader.code.get(@before.address) else return false
  @is_single_step()
    and @before.memory.size == @code.reader.memory_size
    and op == instruction.op
    and entry.a == instruction.a
    and entry.b == instruction.b
    and (entry.to == instruction.to or compiled.is_branch(op))
    and position == @before.position
    and registers == @before.registers
}

// A run of the same reader, perhaps on another file.
pub spec data Elsewhere { file: [u8], state: State, horizon: Int }

// Whether the move reads `count` bytes and sets one register, and would be just the same in any run
// that has the same bytes ahead, and the same values in two of its registers.
pub spec fn Move.is_shortcut(self, first: Slot, second: Slot, to: Register, count: Int) -> Bool {
  opaque

  0 <= count
    and (count == 0 or @before.position + count <= @file.size <= input.max_size)
    and @after == @made_from(@before, to, count)
    and every other: Elsewhere {
      if @suits(other, first, second, count) {
        runs.leads(
          @code.reader,
          other.file,
          other.state,
          @made_from(other.state, to, count),
          other.horizon,
        )
      }
    }
}

pub spec fn Move.suits(self, other: Elsewhere, first: Slot, second: Slot, count: Int) -> Bool {
  Elsewhere { file, state, horizon } = other
  state.address == @before.address
    and state.registers[first] == @before.registers[first]
    and state.registers[second] == @before.registers[second]
    and if count > 0 {
      state.position + count <= min(horizon, file.size)
        and file.size <= input.max_size
        and @before.position + count <= @file.size
        and file[state.position..state.position + count]
          == @file[@before.position..@before.position + count]
    }
}

pub spec fn Move.made_from(self, state: State, to: Register, count: Int) -> State {
  State {
    ..state,
    address: @after.address,
    registers: model.set(state.registers, to, @after.registers[to]),
    position: u32((state.position + count).floor_mod(1 << 32)),
    steps: state.steps + @after.steps - @before.steps,
  }
}

// Whether the move skips these passes of a loop, and the file has room for one more.
pub spec fn Move.is_skip(
  self,
  counted: CountedLoop,
  passes: Int,
  position: u32,
  registers: Registers,
) -> Bool {
  opaque

  counted.is_at(@code.reader, @before.address, @code.keeps_memory)
    and counted.may_skip(@file, @before, passes)
    and position + passes * counted.advance + max(counted.reach, counted.advance) <= @file.size
    and position == @before.position
    and registers == @before.registers
    and @after == counted.skipped(@file, @before, passes)
}
