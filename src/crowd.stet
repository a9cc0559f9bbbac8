// Runs many trials in step with each other, one in each lane of the processor's vectors.
//
// Cuts of one size at neighboring places give runs that take much the same path, with different
// numbers, as when a reader checks a checksum. So the lanes share their address, their calls and
// their position, and each register and byte of memory until it differs. When they can't stay
// together, most go on and the rest drop out, to be run some other way.
import ./compiled { Code }
import ./forks
import ./input { Change, Input, Span }
import ./machine { Machine, Outcome, Steps }
import ./program { Instruction, Op, Operand, Register }
import ./rows { Rows, Source, id_row, max_lanes, resume_row, seam_row, spare_row }

// Fewer than this are quicker to run one at a time.
pub const min_lanes = 8

// How the runs ended for the changes that stayed together. `steps` counts a fork as one step, so a
// run may really have used up its steps before it got this far.
pub data Ending {
  members: List<Size>,
  outcome: Outcome,
  address: u32,
  calls: List<u32>,
  steps: Int,
}

type Crowd {
  bytes: [u8],
  changes: [Change],
  input_size: Size,

  // Every patch, and the start of every cut, is within these.
  patched: Span,
  seams: Span,
  count: Size,
  rows: Rows = Rows(),

  // Each is either a constant or the register's own row.
  registers: [Source; program.register_count + 1] = [Source {}; program.register_count + 1],
  calls: List<u32>,
  position: u32,

  // If a byte of memory differs, `spread_at` is one more than its index in `spread`.
  memory: List<u8>,
  spread_at: List<u32>,
  spread: List<[u8; max_lanes]> = [],
}

// Runs the members' changes from a snapshot that suits them all. Their cuts have to be of one size.
// Returns none if too few stayed together.
pub fn run(
  code: Code,
  bytes: [u8],
  changes: [Change],
  members: [Size],
  start: Machine,
  step_limit: Steps,
) -> Ending? {
  require min_lanes <= members.size <= max_lanes

  var crowd = Crowd(bytes, changes, members, start), address = start.address, steps = start.steps
  var outcome = Outcome.out_of_steps
  instructions = code.reader.code[..]
  while steps < step_limit {
    if crowd.count < min_lanes { return none }
    instruction = instructions.get(address) else {
      outcome = :halted
      break
    }

    steps += 1
    if crowd.execute(code, instruction, edit address, edit steps) is some(ending) {
      outcome = ending
      break
    }
  }

  stayed = List.filled_by(crowd.count, lane => Size(crowd.rows.get(Source { row: id_row }, lane)))
  Ending { members: stayed, outcome, address, calls: crowd.calls, steps }
}

fn Crowd.new(bytes: [u8], changes: [Change], members: [Size], start: Machine) -> Crowd {
  cut_size = changes[members[0]].cut.size()
  var patched: Span? = none
  var seams = Span { start: changes[members[0]].cut.start, end: changes[members[0]].cut.start }
  for member in members {
    change = changes[member]
    if change.cut.size() != cut_size { panic("a crowd's cuts are of one size") }
    seams = seams.joined_with(Span { start: change.cut.start, end: change.cut.start })
    if change.patches is [first, ..] {
      span = Span { start: first.at, end: change.patches[change.patches.size - 1].at + 1 }
      patched = span.joined_with(patched else span)
    }
  }

  var crowd = Crowd {
    bytes,
    changes,
    input_size: bytes.size - cut_size,
    patched: patched else Span { start: 0, end: 0 },
    seams,
    count: members.size,
    calls: start.calls,
    position: start.position,
    memory: start.memory,
    spread_at: List.filled(start.memory.size, u32(0)),
  }

  for slot, value in start.registers { crowd.registers[slot] = Source { offset: value } }
  for lane, member in members {
    crowd.rows.set(id_row, lane, u32(member))
    crowd.rows.set(seam_row, lane, u32(changes[member].cut.start))
  }

  crowd.fill_last_group()
  crowd
}

inline fn Crowd.source(self, operand: Operand) -> Source {
  register = @registers[operand.slot]
  Source { row: register.row, offset: register.offset +% operand.offset }
}

// Returns how the runs ended, if they did.
inline fn Crowd.execute(
  edit self,
  code: Code,
  instruction: Instruction,
  edit address: u32,
  edit steps: Int,
) -> Outcome? {
  Instruction { op, to, target, .. } = instruction
  (a, b) = (@source(instruction.a), @source(instruction.b))
  are_shared = a.is_shared() and b.is_shared()
  var next = address + 1
  match op {
    :move | :add | :subtract | :multiply | :divide | :remainder | :bit_and | :bit_or | :bit_xor
        | :shift_left | :shift_right => {
      if op is :divide | :remainder and @agree_that(:if_equal, b, Source {}) {
        return :faulted(:divide_by_zero)
      }

      if are_shared {
        @registers[to] = Source { offset: op.result(a.offset, b.offset) }
      } else {
        @rows.compute(op, to, a, b)
        @registers[to] = Source { row: to }
      }
    }
    :jump => next = target
    :if_equal | :if_unequal | :if_below | :if_at_most | :if_above | :if_at_least => {
      if are_shared {
        if op.holds(a.offset, b.offset) { next = target }
      } else if code.forks[address] is some(fork) {
        @run_fork(code.reader.code, address, fork)
        next = fork.exit
      } else if @agree_that(op, a, b) {
        next = target
      }
    }
    :load8 | :load16 | :load32 => {
      if not @is_in_memory(a, op.width) { return :faulted(:bad_load) }
      @load(to, a, op.width)
    }
    :store8 | :store16 | :store32 => {
      if not @is_in_memory(a, op.width) { return :faulted(:bad_store) }
      if code.keeps_memory { @store(a, b, op.width) }
    }
    :call => {
      if @calls.size >= machine.max_call_depth { return :faulted(:stack_overflow) }
      @calls.push(address)
      next = target
    }
    :leave => next = (@calls.pop() else return :faulted(:bad_return)) + 1
    :halt => return :halted
    :abort => return :faulted(:abort)
    :read8 | :read16 | :read32 | :read16_be | :read32_be => {
      if Int(@position) + op.width > @input_size { return :faulted(:read_past_end) }
      @read(op, to)
    }
    :read_block => {
      size = @agree_on(b)
      if Int(@position) + size > @input_size { return :faulted(:read_past_end) }
      if not @is_in_memory(a, size) { return :faulted(:bad_store) }
      if code.keeps_memory { @read_block(@agree_on(a), size) }
      @position += size
      steps += size / machine.copied_per_step
    }
    :skip => @position = @position +% @agree_on(a)
    :seek => @position = @agree_on(a)
    :tell => @registers[to] = Source { offset: @position }
    :input_size => @registers[to] = Source { offset: u32(@input_size) }
    :if_short => if @exceeds(a, @input_size - @position) { next = target }
  }

  address = next
  none
}

// Runs each instruction of a fork, for just the lanes that get to it.
inline fn Crowd.run_fork(edit self, code: [Instruction], start: u32, fork: forks.Fork) {
  for address in start..fork.end {
    Instruction { op, to, target, .. } = code[address]
    (a, b) = (@source(code[address].a), @source(code[address].b))
    resume = if address < target < fork.end { target } else { fork.end }
    if address == start {
      @rows.compare(op, resume_row, a, b, resume)
    } else if op.is_arithmetic() {
      @rows.compute_at(address, op, to, @registers[to], a, b)
      @registers[to] = Source { row: to }
    } else if address + 1 < fork.end {
      @rows.jump_at(address, op, a, b, resume)
    }
  }
}

// Returns the value that most lanes have, and drops the others.
inline fn Crowd.agree_on(edit self, source: Source) -> u32 {
  if source.is_shared() { return source.offset }
  if not @rows.is_same_in_all(source) { @keep_majority(source) }
  @rows.get(source, 0)
}

fn Crowd.agree_that(edit self, op: Op, a: Source, b: Source) -> Bool {
  if a.is_shared() and b.is_shared() { return op.holds(a.offset, b.offset) }
  @rows.compare(op, spare_row, a, b, 1)
  @agree_on(Source { row: spare_row }) == 1
}

fn Crowd.exceeds(edit self, source: Source, limit: Int) -> Bool {
  limit < 0 or @agree_that(:if_above, source, Source { offset: u32(limit) })
}

fn Crowd.is_in_memory(edit self, address: Source, size: Size) -> Bool {
  not @exceeds(address, @memory.size - size)
}

// Votes by Boyer and Moore's method. If no value has a majority, any will do.
fn Crowd.keep_majority(edit self, source: Source) {
  var leader = u32(0), lead = 0
  for lane in 0..@count {
    if lead == 0 { leader = @rows.get(source, lane) }
    lead += if @rows.get(source, lane) == leader { 1 } else { -1 }
  }

  for lane in reverse 0..@count {
    if @rows.get(source, lane) != leader {
      @count -= 1
      @copy_lane(@count, lane)
    }
  }

  @fill_last_group()
}

fn Crowd.fill_last_group(edit self) {
  @rows.use_lanes(@count)
  for lane in @count..@rows.lane_count() { @copy_lane(0, lane) }
}

fn Crowd.copy_lane(edit self, from: Size, to: Size) {
  @rows.copy_lane(from, to)
  for edit lanes in @spread { lanes[to] = lanes[from] }
}

// Returns the bytes that every lane has at these positions, unless they may differ.
inline fn Crowd.shared_input(self, at: Size, size: Size) -> [u8]? {
  if at < @patched.end and @patched.start < at + size { return none }
  if at + size <= @seams.start { return @bytes[at..at + size] }
  if at >= @seams.end { @bytes.last_items(@input_size)[at..at + size] } else { none }
}

// Puts each lane's byte at this position in the spare row.
simd fn Crowd.fetch(edit self, at: Size) {
  if @patched.start <= at < @patched.end {
    for lane in 0..@rows.lane_count() {
      change = @changes[@rows.get(Source { row: id_row }, lane)]
      @rows.set(spare_row, lane, Input.changed(@bytes, change).byte(at))
    }
  } else {
    (head, tail) = (u32(@bytes[at]), u32(@bytes.last_items(@input_size)[at]))
    @rows.combine(spare_row, Source { row: seam_row }, Source { offset: u32(at) }, (seam, here) => {
      if here < seam { head } else { tail }
    })
  }
}

fn Crowd.read(edit self, op: Op, to: Register) {
  width = Int(op.width)
  if @shared_input(@position, width) is some(shared) {
    @registers[to] = Source { offset: op.number_in(shared, 0) else panic("it has the op's width") }
  } else {
    for i in 0..width {
      @fetch(@position + if op is :read16_be | :read32_be { i } else { width - 1 - i })
      @shift_in(to, is_first: i == 0)
    }

    @settle(to)
  }

  @position += op.width
}

// Makes the spare row the lowest byte of a register's row.
simd fn Crowd.shift_in(edit self, to: Register, is_first: Bool) {
  higher = if is_first { Source {} } else { Source { row: to } }
  @rows.combine(to, higher, Source { row: spare_row }, (number, byte) => (number <<% 8) | byte)
}

// A register has been given its row. If that's the same in all lanes, they can share it again.
fn Crowd.settle(edit self, to: Register) {
  row = Source { row: to }
  @registers[to] = if @rows.is_same_in_all(row) {
    Source { offset: @rows.get(row, 0) }
  } else {
    row
  }
}

inline fn Crowd.byte_in(self, lane: Size, address: Size) -> u8 {
  if @spread_at[address] == 0 { @memory[address] } else { @spread[@spread_at[address] - 1][lane] }
}

fn Crowd.load(edit self, to: Register, address: Source, width: Size) {
  is_shared = address.is_shared()
    and @spread_at[address.offset..address.offset + width].all(index => index == 0)
  for lane in 0..(if is_shared { 1 } else { @rows.lane_count() }) {
    at = Int(@rows.get(address, lane))
    var number = u32(0)
    for i in 0..width { number |= u32(@byte_in(lane, at + i)) << (8 * i) }
    @rows.set(to, lane, number)
  }

  if is_shared {
    @registers[to] = Source { offset: @rows.get(Source { row: to }, 0) }
  } else {
    @settle(to)
  }
}

fn Crowd.store(edit self, address: Source, value: Source, width: Size) {
  for i in 0..width {
    if address.is_shared() and value.is_shared() {
      @store_shared(address.offset + i, u8.wrap(value.offset >> (8 * i)))
      continue
    }

    for lane in 0..@rows.lane_count() {
      index = @spread_out(@rows.get(address, lane) + i)
      @spread[index][lane] = u8.wrap(@rows.get(value, lane) >> (8 * i))
    }
  }
}

fn Crowd.store_shared(edit self, address: Size, byte: u8) {
  if @spread_at[address] == 0 {
    @memory[address] = byte
  } else {
    @spread[@spread_at[address] - 1].fill(byte)
  }
}

// Gives each lane its own copy of a byte, and returns their index in `spread`.
inline fn Crowd.spread_out(edit self, address: Size) -> Size {
  if @spread_at[address] == 0 {
    @spread.push([@memory[address]; max_lanes])
    @spread_at[address] = u32(@spread.size)
  }

  @spread_at[address] - 1
}

fn Crowd.read_block(edit self, address: Size, size: Size) {
  for i in 0..size {
    if @shared_input(@position + i, 1) is some(shared) {
      @store_shared(address + i, shared[0])
    } else {
      @fetch(@position + i)
      @store(Source { offset: u32(address + i) }, Source { row: spare_row }, 1)
    }
  }
}
