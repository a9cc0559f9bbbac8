// Runs a reader on an input. MACHINE.md describes the machine.
part fast_machine, proofs/fast_machine

import ./compiled { Choice, Code, Entry, Jump }
import ./input { Input }
import ./loops { CountedLoop }
import ./model { End, State }
import ./moves { Elsewhere, Move }
import ./program { Instruction, Op, Operand, Program, Register, Registers, Slot }
import ./runs
import ./watcher { Nobody, Place, Watcher }

pub const max_call_depth = 256

// A `copy` takes an extra step for each so many bytes, so that a limit on steps limits time too.
pub const copied_per_step = 64

pub type Steps = Int where 0 <= it <= 1 << 62

// A run's last instruction may be a `copy`, which takes it past its limit.
pub const most_steps = (1 << 62) + (1 << 26)
pub type StepCount = Int where 0 <= it <= most_steps

pub table FaultKind | description: Str {
  bad_load          | "load from outside memory"
  bad_store         | "store outside memory"
  divide_by_zero    | "division by zero"
  read_past_end     | "read past the end of the input"
  stack_overflow    | "call stack overflow"
  bad_return        | "return with no caller"
  abort             | "abort"
}

pub type Outcome = halted | faulted(FaultKind) | out_of_steps

// How a run ends once it has no steps left. It needs none to go past its last line.
pub fn Outcome.at_limit(reader: Program, address: u32, steps: Int, step_limit: Int) -> Outcome {
  if steps <= step_limit and address >= reader.code.size { :halted } else { :out_of_steps }
}

// All of a run's state, so a copy of a Machine is a snapshot.
pub type Machine {
  // After a fault, this is the faulting instruction.
  pub readonly address: u32 = 0,
  pub readonly registers: Registers = program.zeros,
  pub readonly memory: List<u8>,

  // The address of each `call` that hasn't returned, outermost first.
  pub readonly calls: List<u32> = [],
  pub readonly position: u32 = 0,
  pub readonly steps: StepCount = 0,

  // The run so far would be the same on any input that has the same first `horizon` bytes. Once
  // the reader has found out where the input ends, this is beyond that end. Any instruction that
  // learns something about the input has to raise it, or snapshots would give wrong answers.
  pub readonly horizon: Int = 0,
} where calls.size <= max_call_depth and memory.size <= program.max_memory

pub spec fn Machine.state(self) -> State {
  State {
    address: @address,
    registers: @registers,
    memory: @memory,
    calls: @calls,
    position: @position,
    steps: @steps,
  }
}

// Whether a run from `start` may go on from this machine, on any input that's the same up to its
// horizon.
pub spec fn Machine.follows(self, start: State, reader: Program, bytes: [u8]) -> Bool {
  runs.leads(reader, bytes, start, @state(), @horizon)
}

pub proof fn follows_on(
  before: Machine,
  after: Machine,
  start: State,
  reader: Program,
  bytes: [u8],
) {
  require before.follows(start, reader, bytes), after.follows(before.state(), reader, bytes)
  require before.horizon <= after.horizon
  claim after.follows(start, reader, bytes)
}

// The model's account of a run that has stopped here.
pub spec fn Machine.end(self, outcome: Outcome) -> End? {
  if outcome is :out_of_steps { return none }
  End { outcome, address: @address, calls: @calls, steps: @steps }
}

// Whether a run from `start` ends as this machine has, or if it has paused, may go on from it.
pub spec fn Machine.has_run(
  self,
  start: State,
  reader: Program,
  bytes: [u8],
  step_limit: Int,
  outcome: Outcome?,
) -> Bool {
  (if outcome is none | some(:out_of_steps) { @follows(start, reader, bytes) })
    and if outcome is some(ending) {
      @end(ending) == model.end_of(reader, bytes, step_limit, start)
    }
}

pub fn Machine.new(reader: Program) -> Machine {
  claim result.state() == model.start(reader) and result.horizon == 0

  Machine { memory: List.filled(reader.memory_size, u8(0)) }
}

pub fn Machine.value(self, operand: Operand) -> u32 { @registers[operand.slot] +% operand.offset }

// Runs until the reader stops or `steps` reaches the limit. It can then go on with a higher limit.
pub fn Machine.run(edit self, reader: Program, input: Input, step_limit: Steps) -> Outcome {
  // Whatever a reader does, the worst that can come of it is a fault.
  claim never panics
  claim terminates
  claim @end(result) == model.end_of(reader, input.contents(), step_limit, (old self).state())

  @run_watched(reader, input, step_limit, (_, _) => {})
}

// Has a machine that has halted go on from another address. It's then no longer true to its reader.
pub fn Machine.divert(edit self, address: u32, registers: Registers) {
  @address = address
  @registers = registers
}

// This has to compare everything that an instruction can read.
pub fn Machine.will_act_like(self, other: Machine) -> Bool {
  @address == other.address
    and @position == other.position
    and @registers == other.registers
    and @calls == other.calls
    and @memory == other.memory
}

// Calls `watch` before each instruction, including one that then faults.
pub inline fn Machine.run_watched(
  edit self,
  reader: Program,
  input: Input,
  step_limit: Steps,
  watch: fn(Machine, Instruction),
) -> Outcome {
  spec start = (old self).state()
  spec bytes = input.contents()
  claim @end(result) == model.end_of(reader, bytes, step_limit, start)
  claim if result is :out_of_steps { @steps >= step_limit and @follows(start, reader, bytes) }
  claim @horizon >= old @horizon and @steps >= old @steps

  code = reader.code[..]
  while @steps < step_limit {
    invariant model.end_of(reader, bytes, step_limit, @state())
      == model.end_of(reader, bytes, step_limit, start)

    spec (before, horizon) = (@state(), @horizon)
    instruction = code.get(@address) else return :halted
    watch(self, instruction)
    if @execute(instruction, input) is some(outcome) { return outcome }
    proof {
      runs.step_leads(reader, bytes, before, @state(), @horizon)
      runs.leads_on(reader, bytes, start, before, @state(), horizon, @horizon)
    }
  }

  Outcome.at_limit(reader, @address, @steps, step_limit)
}

// Returns how the run ended, if it did.
inline fn Machine.execute(edit self, instruction: Instruction, input: Input) -> Outcome? {
  proved require @steps < no_pause
  spec before = (old self).state()
  claim result == model.stop(instruction, input.contents(), before)
  claim if result is none {
    @state() == model.next(instruction, input.contents(), before)
  }

  claim if result is none {
    runs.stays_within(instruction, input.contents(), before, @horizon)
  }

  claim if result is not none {
    @address == old @address and @calls == old @calls and @steps == old @steps + 1
  }

  claim @horizon >= old @horizon

  @steps += 1
  a = @value(instruction.a)
  b = @value(instruction.b)
  to = instruction.to
  var next = @address +% 1
  match instruction.op {
    :move => @registers[to] = a
    :add => @registers[to] = a +% b
    :subtract => @registers[to] = a -% b
    :multiply => @registers[to] = a *% b
    :divide | :remainder => {
      if b == 0 { return :faulted(:divide_by_zero) }
      @registers[to] = if instruction.op is :divide { a / b } else { a % b }
    }
    :bit_and => @registers[to] = a & b
    :bit_or => @registers[to] = a | b
    :bit_xor => @registers[to] = a ^ b
    :shift_left => @registers[to] = if b < 32 { a <<% b } else { 0 }
    :shift_right => @registers[to] = if b < 32 { a >> b } else { 0 }

    :load8 => @registers[to] = @memory.get(a) else return :faulted(:bad_load)
    :load16 => @registers[to] = @memory.le16(a) else return :faulted(:bad_load)
    :load32 => @registers[to] = @memory.le32(a) else return :faulted(:bad_load)
    :store8 => {
      if a >= @memory.size { return :faulted(:bad_store) }
      @memory[a] = u8.wrap(b)
    }
    :store16 => {
      if Int(a) + 2 > @memory.size { return :faulted(:bad_store) }
      @memory.store_le16(a, u16.wrap(b))
    }
    :store32 => {
      if Int(a) + 4 > @memory.size { return :faulted(:bad_store) }
      @memory.store_le32(a, b)
    }

    :jump => next = instruction.target
    :if_equal => if a == b { next = instruction.target }
    :if_unequal => if a != b { next = instruction.target }
    :if_below => if a < b { next = instruction.target }
    :if_at_most => if a <= b { next = instruction.target }
    :if_above => if a > b { next = instruction.target }
    :if_at_least => if a >= b { next = instruction.target }
    :call => {
      if @calls.size >= max_call_depth { return :faulted(:stack_overflow) }
      @calls.push(@address)
      next = instruction.target
    }
    :leave => next = (@calls.pop() else return :faulted(:bad_return)) +% 1
    :halt => return :halted
    :abort => return :faulted(:abort)

    :read8 => @registers[to] = @read(input, 1) else return :faulted(:read_past_end)
    :read16 => @registers[to] = @read(input, 2) else return :faulted(:read_past_end)
    :read32 => @registers[to] = @read(input, 4) else return :faulted(:read_past_end)
    :read16_be => {
      @registers[to] = (@read(input, 2) else return :faulted(:read_past_end)).swap_bytes() >> 16
    }
    :read32_be => {
      @registers[to] = (@read(input, 4) else return :faulted(:read_past_end)).swap_bytes()
    }
    :read_block => {
      if not @has_ahead(input, b) { return :faulted(:read_past_end) }
      if Int(a) + b > @memory.size { return :faulted(:bad_store) }
      input.copy_to(@position, edit @memory[a..Int(a) + b])
      @position += b
      @steps += b / copied_per_step
    }
    :skip => @position = @position +% a
    :seek => @position = a
    :tell => @registers[to] = @position
    :input_size => {
      @horizon = max(@horizon, input.size() + 1)
      @registers[to] = u32(input.size())
    }
    :if_short => if not @has_ahead(input, a) { next = instruction.target }
  }

  @address = next

  // The proof is quicker and steadier for one part of the state at a time.
  proof {
    wanted = model.next(instruction, input.contents(), before)
    prove @registers == wanted.registers by { cases instruction.op }
    prove @memory == wanted.memory by { cases instruction.op }
  }

  none
}

// Whether the input has `count` more bytes. The answer depends on the input up to the last of them.
inline fn Machine.has_ahead(edit self, input: Input, count: u32) -> Bool {
  end = Int(@position) + count
  @horizon = max(@horizon, end)
  end <= input.size()
}

// Reads a little-endian number.
inline fn Machine.read(edit self, input: Input, width: u32) -> u32? {
  require width <= 4

  if not @has_ahead(input, width) { return none }
  var number = u32(0)
  for i in 0..Int(width) { number |= u32(input.byte(Int(@position) + i)) <<% (8 * i) }
  @position += width
  number
}
