// Runs many trials in step with each other, one in each lane of the processor's vectors.
//
// Cuts of one size at neighboring places give runs that take much the same path, with different
// numbers, as when a reader checks a checksum. So the lanes share their address, their calls and
// their position, and each register and byte of memory until it differs. When they can't stay
// together, most go on and the rest drop out, to be run some other way.
part proofs/crowd

import ./compiled { Code }
import ./forks
import ./input { Change, Input, Span }
import ./machine { Machine, Outcome, StepCount, Steps }
import ./model { End, State }
import ./program { Instruction, Op, Operand, Program, Register, Registers }
import ./rows { Rows, Source, id_row, max_lanes, resume_row, seam_row, spare_row, zero_row }
import ./runs

// Fewer than this are quicker to run one at a time.
pub const min_lanes = 8

// How the runs ended for the changes that stayed together. `steps` counts a fork as one step, so a
// run may really have used up its steps before it got this far.
pub data Ending {
  members: List<Size>,
  outcome: Outcome,
  address: u32,
  calls: List<u32>,
  steps: StepCount,
}

// Whether this is how a run ends, unless it uses up its steps first. If the crowd ran out of steps,
// then so does the run, given no more than the crowd had.
pub spec fn Ending.is_true_of(
  self,
  reader: Program,
  file: [u8],
  start: State,
  crowd_limit: Int,
) -> Bool {
  opaque

  every limit: runs.Case {
    if model.end_of(reader, file, limit.step_limit, start) is some(end) {
      if @outcome is :out_of_steps {
        limit.step_limit > crowd_limit
      } else {
        end.outcome == @outcome and end.address == @address and end.calls == @calls
      }
    }
  }
}

type Crowd {
  bytes: [u8],
  changes: [Change],
  members: ProofOnly<List<Size>>,
  input_size: Size,

  // Every patch, and the start of every cut, is within these.
  patched: Span,
  seams: Span,
  count: Size,
  rows: Rows = Rows(),

  // Each is either a constant or the register's own row.
  registers: [Source; program.register_count + 1] = [Source {}; program.register_count + 1],
  calls: List<u32>,
  position: u32,

  // If a byte of memory differs, `spread_at` is one more than its index in `spread`.
  memory: List<u8>,
  spread_at: List<u32>,
  spread: List<[u8; max_lanes]> = [],
}

// Whether the members are changes to a file of this size, and their cuts are all of one size.
pub spec fn are_alike(changes: [Change], members: [Size], file_size: Int) -> Bool {
  every member in members {
    changes.get(member) is some(change)
      and change.is_for(file_size)
      and change.cut.size() == changes.get(members[0])?.cut.size()
  }
}

// Runs the members' changes from a snapshot that suits them all. Returns none if too few stayed
// together.
pub fn run(
  code: Code,
  bytes: [u8],
  changes: [Change],
  members: [Size],
  start: Machine,
  step_limit: Steps,
) -> Ending? {
  require min_lanes <= members.size <= max_lanes
  require bytes.size <= input.max_size, changes.size <= u32.max_value()
  proved require are_alike(changes, members, bytes.size)
  claim never panics
  claim terminates
  claim if result is some(ending) { start.steps <= ending.steps }
  claim if result is some(ending) {
    every member in ending.members {
      members.has(member)
        and ending.is_true_of(
          code.reader,
          file_for(bytes, changes, member),
          start.state(),
          step_limit,
        )
    }
  }

  var crowd = Crowd(bytes, changes, members, start), address = start.address
  var steps: Int = start.steps
  var outcome = Outcome.out_of_steps
  instructions = code.reader.code[..]

  spec var steps_at_end = steps
  while steps < step_limit {
    invariant crowd.is_well_formed()
      and crowd.bytes == bytes
      and crowd.changes == changes
      and crowd.members == members
    invariant crowd.is_sound(code.reader, start.state(), address, steps)
      and steps_at_end == steps
      and outcome is :out_of_steps
    decreases step_limit - steps

    if crowd.count < min_lanes { return none }
    instruction = instructions.get(address) else {
      outcome = :halted
      break
    }

    spec (before, address_before) = (crowd, address)
    if crowd.execute(code, instruction, edit address, edit steps) is some(ending) {
      outcome = ending
      break
    }

    proof step_is_sound(
      before,
      crowd,
      code.reader,
      start.state(),
      address_before,
      steps_at_end,
      address,
      steps,
    )
    spec steps_at_end = steps
  }

  if outcome is :out_of_steps {
    outcome = Outcome.at_limit(code.reader, address, steps, step_limit)
  }

  stayed = List.filled_by(crowd.count, lane => Size(crowd.rows.get(Source { row: id_row }, lane)))
  spec last = crowd
  ending = Ending { members: stayed, outcome, address, calls: crowd.calls, steps }
  prove every lane in 0..last.count {
    ending.is_true_of(code.reader, last.file(lane), start.state(), step_limit)
  } by {
    ending_is_true(
      ending,
      code.reader,
      last.file(lane),
      start.state(),
      last.state(lane, address, steps_at_end),
      step_limit,
    )
  }

  ending
}

fn Crowd.new(bytes: [u8], changes: [Change], members: [Size], start: Machine) -> Crowd {
  require 1 <= members.size <= max_lanes, bytes.size <= input.max_size
  proved require are_alike(changes, members, bytes.size) and changes.size <= u32.max_value()
  claim result.is_well_formed()
    and result.bytes == bytes
    and result.changes == changes
    and result.members == members
  claim every lane in 0..result.rows.lane_count() {
    result.state(lane, start.address, start.steps) == start.state()
  }

  cut_size = changes[members[0]].cut.size()
  var patched: Span? = none
  var seams = Span { start: changes[members[0]].cut.start, end: changes[members[0]].cut.start }
  for done, member in members {
    invariant every one in members[..done] {
      is_within(changes.get(one), bytes.size, cut_size, seams, patched)
    }

    change = changes[member]
    seams = seams.joined_with(Span { start: change.cut.start, end: change.cut.start })
    if change.patches is [first, ..] {
      span = Span { start: first.at, end: change.patches[change.patches.size - 1].at + 1 }
      patched = span.joined_with(patched else span)
    }
  }

  var crowd = Crowd {
    bytes,
    changes,
    members: proof_only(members),
    input_size: bytes.size - cut_size,
    patched: patched else Span { start: 0, end: 0 },
    seams,
    count: members.size,
    calls: start.calls,
    position: start.position,
    memory: start.memory,
    spread_at: List.filled(start.memory.size, u32(0)),
  }

  for slot, value in start.registers { crowd.registers[slot] = Source { offset: value } }

  for lane, member in members {
    invariant every one in 0..max_lanes { crowd.rows.cell(zero_row, one) == 0 }
    invariant every done in 0..lane {
      crowd.allows(crowd.rows.cell(id_row, done), crowd.rows.cell(seam_row, done))
    }

    crowd.rows.set(id_row, lane, u32(member))
    crowd.rows.set(seam_row, lane, u32(changes[member].cut.start))
  }

  crowd.fill_last_group()
  crowd
}

inline fn Crowd.source(self, operand: Operand) -> Source {
  register = @registers[operand.slot]
  Source { row: register.row, offset: register.offset +% operand.offset }
}

// Returns how the runs ended, if they did.
inline fn Crowd.execute(
  edit self,
  code: Code,
  instruction: Instruction,
  edit address: u32,
  edit steps: Int,
) -> Outcome? {
  proved require @is_well_formed() and code.reader.code.get(address) == instruction
  proved require 0 <= steps < machine.no_pause
  claim @is_well_formed()
    and @has_same_setting(old self)
    and old steps < steps <= machine.most_steps
  claim if result is none {
    @is_step_from(old self, code.reader, old address, old steps, address, steps)
  }

  claim if result is not none {
    result != :out_of_steps
      and address == old address
      and @is_part_of(old self)
      and every lane in 0..@rows.lane_count() {
        model.stop(instruction, @file(lane), @state(lane, address, old steps)) == result
      }
  }

  steps += 1
  Instruction { op, to, target, .. } = instruction
  (a, b) = (@source(instruction.a), @source(instruction.b))
  are_shared = a.is_shared() and b.is_shared()
  var next = address + 1

  // The crowd once the lanes that can't stay have dropped out.
  spec var agreed = self
  spec var is_fork = false
  match op {
    :move | :add | :subtract | :multiply | :divide | :remainder | :bit_and | :bit_or | :bit_xor
        | :shift_left | :shift_right => {
      if op is :divide | :remainder and @agree_that(:if_equal, b, Source {}) {
        return :faulted(:divide_by_zero)
      }

      spec agreed = self
      if are_shared {
        @registers[to] = Source { offset: op.result(a.offset, b.offset) }
      } else {
        @rows.compute(op, to, a, b)
        @registers[to] = Source { row: to }
      }
    }
    :jump => next = target
    :if_equal | :if_unequal | :if_below | :if_at_most | :if_above | :if_at_least => {
      if are_shared {
        if op.holds(a.offset, b.offset) { next = target }
      } else if code.forks[address] is some(fork) {
        @run_fork(code.reader, address, fork, proof_only(old steps))
        next = fork.exit
        spec is_fork = true
      } else {
        if @agree_that(op, a, b) { next = target }
        spec agreed = self
      }
    }
    :load8 | :load16 | :load32 => {
      if not @is_in_memory(a, op.width) { return :faulted(:bad_load) }
      spec agreed = self
      @load(to, a, op.width)
    }
    :store8 | :store16 | :store32 => {
      if not @is_in_memory(a, op.width) { return :faulted(:bad_store) }
      spec agreed = self
      if code.keeps_memory {
        @store(a, b, op.width)
        prove every lane in 0..@rows.lane_count() {
          @lane(lane).memory == model.overwritten(
            agreed.lane(lane).memory,
            @rows.value(a, lane),
            model.stored(op, @rows.value(b, lane)),
          )
        }
      }
    }
    :call => {
      if @calls.size >= machine.max_call_depth { return :faulted(:stack_overflow) }
      @calls.push(address)
      next = target
    }
    :leave => next = (@calls.pop() else return :faulted(:bad_return)) +% 1
    :halt => return :halted
    :abort => return :faulted(:abort)
    :read8 | :read16 | :read32 | :read16_be | :read32_be => {
      if Int(@position) + op.width > @input_size { return :faulted(:read_past_end) }
      @read(op, to)
    }
    :read_block => {
      size = @agree_on(b)
      if Int(@position) + size > @input_size { return :faulted(:read_past_end) }
      spec sized = self
      fits = @is_in_memory(a, size)
      proof range_is_kept(sized, self, b, size, size)
      if not fits { return :faulted(:bad_store) }
      spec agreed = self
      if code.keeps_memory {
        at = @agree_on(a)
        proof range_is_kept(agreed, self, b, size, size)
        proof range_is_kept(agreed, self, a, 0, @memory.size - size)
        spec agreed = self
        @read_block(at, size)
        prove every lane in 0..@rows.lane_count() {
          @lane(lane).memory == model.overwritten(
            agreed.lane(lane).memory,
            at,
            agreed.file(lane)[@position..@position + size],
          )
        }
      }

      @position += size
      steps += size / machine.copied_per_step
    }
    :skip | :seek => {
      number = @agree_on(a)
      spec agreed = self
      @position = if op is :skip { @position +% number } else { number }
    }
    :tell => @registers[to] = Source { offset: @position }
    :input_size => @registers[to] = Source { offset: u32(@input_size) }
    :if_short => {
      if @exceeds(a, @input_size - @position) { next = target }
      spec agreed = self
    }
  }

  prove @is_well_formed() and agreed.is_part_of(old self)
  prove if not is_fork {
    @is_rough_step_from(agreed, code.reader, address, old steps, next, steps)
  } by {
    prove every lane in 0..@rows.lane_count() {
      runs.is_rough_step(
        code.reader,
        agreed.file(lane),
        agreed.state(lane, address, old steps),
        @state(lane, next, steps),
      )
    } by {
      (file, was, now) =
        (agreed.file(lane), agreed.state(lane, address, old steps), @state(lane, next, steps))
      exact = model.next(instruction, file, was)
      prove model.value(instruction.a, was.registers) == agreed.rows.value(a, lane)
      prove model.value(instruction.b, was.registers) == agreed.rows.value(b, lane)
      prove file.size == @input_size
      prove model.stop(instruction, file, was) is none
      prove exact.address == next
        and exact.calls == now.calls
        and exact.position == now.position
        and exact.steps == steps

      prove every slot in 0..=program.zero_slot { exact.registers[slot] == now.registers[slot] }
    }
  }

  proof if not is_fork {
    rough_step_covers(old self, agreed, self, code.reader, address, old steps, next, steps)
  }

  address = next
  none
}

// Runs each instruction of a fork, for just the lanes that get to it.
inline fn Crowd.run_fork(
  edit self,
  reader: Program,
  start: u32,
  fork: forks.Fork,
  steps: ProofOnly<Int>,
) {
  proved require @is_well_formed()
    and fork.is_at(reader.code, start)
    and reader.code[start].op.is_comparison()
  claim @is_well_formed() and @has_same_setting(old self)
  claim @is_step_from(old self, reader, start, steps, fork.exit, steps + 1)

  code = reader.code[..]
  for address in start..fork.end {
    invariant @is_well_formed() and @has_same_lanes(old self) and @position == old @position
    invariant if address == start {
      self == old self
    } else {
      every lane in 0..@rows.lane_count() {
        @is_in_fork(old self, reader, start, fork, steps, address, lane)
      }
    }

    spec before = self
    Instruction { op, to, target, .. } = code[address]
    (a, b) = (@source(code[address].a), @source(code[address].b))
    resume = if address < target < fork.end { target } else { fork.end }
    if address == start {
      @rows.compare(op, resume_row, a, b, resume)
    } else if op.is_arithmetic() {
      @rows.compute_at(address, op, to, @registers[to], a, b)
      @registers[to] = Source { row: to }
    } else if address + 1 < fork.end {
      @rows.jump_at(address, op, a, b, resume)
    }

    prove every lane in 0..@rows.lane_count() {
      @is_in_fork(old self, reader, start, fork, steps, address + 1, lane)
    } by {
      was = before.fork_state(fork, steps + Int(address > start), address, lane)
      now = @fork_state(fork, steps + 1, address + 1, lane)
      if address == start {
        runs.covers_itself(reader, @file(lane), before.state(lane, start, steps))
        prove @lane(lane) == before.lane(lane)
        runs.covers_on(
          reader,
          @file(lane),
          before.state(lane, start, steps),
          before.state(lane, start, steps),
          now,
        )
      } else if before.rows.is_running(lane, address) {
        prove runs.is_rough_step(reader, @file(lane), was, now)
        runs.covers_on(reader, @file(lane), (old self).state(lane, start, steps), was, now)
      } else {
        prove now == was
      }
    }
  }
}

// Returns the value that most lanes have, and drops the others.
inline fn Crowd.agree_on(edit self, source: Source) -> u32 {
  proved require @is_well_formed()
  claim @is_part_of(old self) and @has_only_lanes_of(old self)
  claim every lane in 0..@rows.lane_count() { @rows.value(source, lane) == result }

  if source.is_shared() { return source.offset }
  if not @rows.is_same_in_all(source) { @keep_majority(source) }
  @rows.get(source, 0)
}

fn Crowd.agree_that(edit self, op: Op, a: Source, b: Source) -> Bool {
  proved require @is_well_formed() and a.row != spare_row and b.row != spare_row
  proved require op.is_comparison()
  claim @is_part_of(old self)
  claim every lane in 0..@rows.lane_count() {
    model.jumps(op, @rows.value(a, lane), @rows.value(b, lane)) == result
  }

  if a.is_shared() and b.is_shared() { return op.holds(a.offset, b.offset) }
  @rows.compare(op, spare_row, a, b, 1)
  @agree_on(Source { row: spare_row }) == 1
}

fn Crowd.exceeds(edit self, source: Source, limit: Int) -> Bool {
  proved require @is_well_formed() and source.row != spare_row and limit <= u32.max_value()
  claim @is_part_of(old self)
    and every lane in 0..@rows.lane_count() { (@rows.value(source, lane) > limit) == result }

  limit < 0 or @agree_that(:if_above, source, Source { offset: u32(limit) })
}

fn Crowd.is_in_memory(edit self, address: Source, size: Size) -> Bool {
  proved require @is_well_formed() and address.row != spare_row
  claim @is_part_of(old self)
  claim every lane in 0..@rows.lane_count() {
    (@rows.value(address, lane) + size <= @memory.size) == result
  }

  not @exceeds(address, @memory.size - size)
}

// Votes by Boyer and Moore's method. If no value has a majority, any will do.
fn Crowd.keep_majority(edit self, source: Source) {
  proved require @is_well_formed()
  claim @is_part_of(old self) and @has_only_lanes_of(old self)
  claim every lane in 0..@rows.lane_count() { @rows.value(source, lane) == @rows.value(source, 0) }

  var leader = u32(0), lead = 0
  spec var leading_lane = 0
  for lane in 0..@count {
    invariant 0 <= lead <= lane and 0 <= leading_lane < @count
    invariant lane == 0 or @rows.value(source, leading_lane) == leader

    if lead == 0 {
      leader = @rows.get(source, lane)
      spec leading_lane = lane
    }

    lead += if @rows.get(source, lane) == leader { 1 } else { -1 }
  }

  spec var origins = range_list(0, max_lanes)
  for lane in reverse 0..@count {
    invariant @is_picked_from(old self, origins, old @count)
    invariant every kept in lane..@count { @rows.value(source, kept) == leader }
    invariant lane < @count or (leading_lane < lane and @rows.value(source, leading_lane) == leader)

    if @rows.get(source, lane) != leader {
      @count -= 1
      @copy_lane(@count, lane)
      spec origins = origins.with_item_at(lane, origins[@count])
    }
  }

  spec picked = self
  @fill_last_group()
  prove every lane in 0..@rows.lane_count() {
    origin = origins[if lane < @count { lane } else { 0 }]
    origin < (old @rows).lane_count() and @is_copy(lane, old self, origin)
  }

  prove every lane in 0..@rows.lane_count() {
    @lane(lane) == (old self).lane(origins[if lane < @count { lane } else { 0 }])
  }
}

fn Crowd.fill_last_group(edit self) {
  require @count <= max_lanes
  claim @shares_with(old self) and @count == old @count and @count <= @rows.lane_count()
  claim if @count == 0 { @rows.lane_count() == 0 }
  claim every lane in 0..max_lanes {
    @is_copy(lane, old self, if @count <= lane < @rows.lane_count() { 0 } else { lane })
  }

  @rows.use_lanes(@count)
  for lane in @count..@rows.lane_count() {
    invariant every one in 0..max_lanes {
      @is_copy(one, old self, if @count <= one < lane { 0 } else { one })
    }

    @copy_lane(0, lane)
  }
}

fn Crowd.copy_lane(edit self, from: Size, to: Size) {
  require from < max_lanes, to < max_lanes
  claim @shares_with(old self)
    and @count == old @count
    and @rows.lane_count() == (old @rows).lane_count()
  claim every lane in 0..max_lanes {
    @is_copy(lane, old self, if lane == to { from } else { lane })
  }

  @rows.copy_lane(from, to)
  for edit lanes in @spread { lanes[to] = lanes[from] }
}

// Returns the bytes that every lane has at these positions, unless they may differ.
inline fn Crowd.shared_input(self, at: Size, size: Size) -> [u8]? {
  proved require @is_well_formed() and at + size <= @input_size
  claim if result is some(shared) {
    shared.size == size and every lane in 0..@rows.lane_count() {
      every i in 0..size { @file(lane).get(at + i) == shared[i] }
    }
  }

  if at < @patched.end and @patched.start < at + size { return none }
  if at + size <= @seams.start { return @bytes[at..at + size] }
  if at >= @seams.end { @bytes.last_items(@input_size)[at..at + size] } else { none }
}

// Puts each lane's byte at this position in the spare row.
simd fn Crowd.fetch(edit self, at: Size) {
  proved require @is_well_formed() and at < @input_size
  claim self == Crowd { ..old self, rows: @rows } and @rows.keeps_all_but(spare_row, old @rows)
  claim every lane in 0..@rows.lane_count() {
    @file(lane).get(at) is some(byte) and @rows.cell(spare_row, lane) == byte
  }

  if @patched.start <= at < @patched.end {
    for lane in 0..@rows.lane_count() {
      invariant self == Crowd { ..old self, rows: @rows }
        and @rows.keeps_all_but(spare_row, old @rows)

      change = @changes[@rows.get(Source { row: id_row }, lane)]
      @rows.set(spare_row, lane, Input.changed(@bytes, change).byte(at))
    }
  } else {
    (head, tail) = (u32(@bytes[at]), u32(@bytes.last_items(@input_size)[at]))
    @rows.combine(spare_row, Source { row: seam_row }, Source { offset: u32(at) }, (seam, here) => {
      if here < seam { head } else { tail }
    })
  }
}

fn Crowd.read(edit self, op: Op, to: Register) {
  proved require @is_well_formed() and op.is_read() and @position + model.width(op) <= @input_size
  claim @has_set(to, old self) and @position == old @position + model.width(op)
  claim every lane in 0..@rows.lane_count() {
    @rows.value(@registers[to], lane) == model.number(op, @file(lane), old @position)
  }

  width = Int(op.width)
  if @shared_input(@position, width) is some(shared) {
    @registers[to] = Source { offset: op.number_in(shared, 0) else panic("it has the op's width") }
  } else {
    for i in 0..width {
      invariant every row in 0..rows.row_count {
        if row != to and row != spare_row {
          every lane in 0..max_lanes { @rows.cell(row, lane) == (old @rows).cell(row, lane) }
        }
      }

      invariant if i > 0 {
        every lane in 0..@rows.lane_count() {
          @rows.cell(to, lane) == leading_bytes(op, (old self).file(lane), @position, i)
        }
      }

      @fetch(@position + if op is :read16_be | :read32_be { i } else { width - 1 - i })
      @shift_in(to, is_first: i == 0)
    }

    @settle(to)
  }

  @position += op.width
}

// Makes the spare row the lowest byte of a register's row.
simd fn Crowd.shift_in(edit self, to: Register, is_first: Bool) {
  proved require every lane in 0..max_lanes { @rows.cell(zero_row, lane) == 0 }
  claim self == Crowd { ..old self, rows: @rows } and @rows.keeps_all_but(to, old @rows)
  claim every lane in 0..@rows.lane_count() {
    (number, byte) =
      (if is_first { 0 } else { (old @rows).cell(to, lane) }, (old @rows).cell(spare_row, lane))
    if number < 1 << 24 and byte < 256 { @rows.cell(to, lane) == 256 * number + byte }
  }

  higher = if is_first { Source {} } else { Source { row: to } }
  @rows.combine(to, higher, Source { row: spare_row }, (number, byte) => (number <<% 8) | byte)
}

// A register has been given its row. If that's the same in all lanes, they can share it again.
fn Crowd.settle(edit self, to: Register) {
  proved require every lane in 0..max_lanes { @rows.cell(zero_row, lane) == 0 }
  claim self == Crowd { ..old self, registers: @registers }
  claim every slot in 0..=program.zero_slot {
    slot == to or @registers[slot] == (old @registers)[slot]
  }

  claim @registers[to].row == to or @registers[to].row == zero_row
  claim every lane in 0..@rows.lane_count() {
    @rows.value(@registers[to], lane) == @rows.cell(to, lane)
  }

  row = Source { row: to }
  @registers[to] = if @rows.is_same_in_all(row) {
    Source { offset: @rows.get(row, 0) }
  } else {
    row
  }
}

inline fn Crowd.byte_in(self, lane: Size, address: Size) -> u8 {
  proved require is_spread_well(@memory, @spread_at, @spread)
  proved require lane < max_lanes and address < @memory.size
  claim result == byte_of(@memory, @spread_at, @spread, lane, address)

  if @spread_at[address] == 0 { @memory[address] } else { @spread[@spread_at[address] - 1][lane] }
}

inline fn Crowd.number_in(self, lane: Size, at: Size, width: Size) -> u32 {
  require width <= 4
  proved require is_spread_well(@memory, @spread_at, @spread)
  proved require lane < max_lanes and at + width <= @memory.size
  claim if width is 1 | 2 | 4 { result == @loaded(lane, at, width) }

  var number = u32(0)
  for i in 0..width { number |= u32(@byte_in(lane, at + i)) << (8 * i) }
  number
}

fn Crowd.load(edit self, to: Register, address: Source, width: Size) {
  proved require @is_well_formed() and width is 1 | 2 | 4
  proved require every lane in 0..@rows.lane_count() {
    @rows.value(address, lane) + width <= @memory.size
  }

  claim @has_set(to, old self) and @position == old @position
  claim every lane in 0..@rows.lane_count() {
    @rows.value(@registers[to], lane)
      == (old self).loaded(lane, (old @rows).value(address, lane), width)
  }

  is_shared = address.is_shared()
    and @spread_at[address.offset..address.offset + width].all(index => index == 0)
  for lane in 0..(if is_shared { 1 } else { @rows.lane_count() }) {
    invariant self == Crowd { ..old self, rows: @rows } and @rows.keeps_all_but(to, old @rows)
    invariant every one in 0..max_lanes {
      @rows.cell(to, one)
        == if one < lane {
          (old self).loaded(one, (old @rows).value(address, one), width)
        } else {
          (old @rows).cell(to, one)
        }
    }

    @rows.set(to, lane, @number_in(lane, @rows.get(address, lane), width))
  }

  if is_shared {
    @registers[to] = Source { offset: @rows.get(Source { row: to }, 0) }
  } else {
    @settle(to)
  }
}

fn Crowd.store(edit self, address: Source, value: Source, width: Size) {
  proved require @is_well_formed() and width <= 4
  proved require every lane in 0..@rows.lane_count() {
    @rows.value(address, lane) + width <= @memory.size
  }

  claim @has_only_stored(old self)
  claim every lane in 0..@rows.lane_count() {
    @has_written(lane, old self, @rows.value(address, lane), width, @rows.value(value, lane))
  }

  for i in 0..width {
    invariant @has_only_stored(old self)
    invariant every lane in 0..@rows.lane_count() {
      @has_written(lane, old self, @rows.value(address, lane), i, @rows.value(value, lane))
    }

    if address.is_shared() and value.is_shared() {
      @store_shared(address.offset + i, u8.wrap(value.offset >> (8 * i)))
      continue
    }

    for lane in 0..@rows.lane_count() {
      invariant @has_only_stored(old self)
      invariant every one in 0..@rows.lane_count() {
        @has_written(
          one,
          old self,
          @rows.value(address, one),
          if one < lane { i + 1 } else { i },
          @rows.value(value, one),
        )
      }

      @store_in(lane, @rows.get(address, lane) + i, u8.wrap(@rows.get(value, lane) >> (8 * i)))
    }
  }
}

fn Crowd.store_shared(edit self, address: Size, byte: u8) {
  proved require is_spread_well(@memory, @spread_at, @spread) and address < @memory.size
  claim @has_only_stored(old self)
  claim every lane in 0..max_lanes {
    every at in 0..@memory.size {
      @byte(lane, at) == if at == address { byte } else { (old self).byte(lane, at) }
    }
  }

  if @spread_at[address] == 0 {
    @memory[address] = byte
  } else {
    @spread[@spread_at[address] - 1].fill(byte)
  }
}

// Gives each lane its own copy of a byte, if they share it, and sets one of those.
inline fn Crowd.store_in(edit self, lane: Size, address: Size, byte: u8) {
  proved require is_spread_well(@memory, @spread_at, @spread)
  proved require lane < max_lanes and address < @memory.size
  claim @has_only_stored(old self)
  claim every one in 0..max_lanes {
    every at in 0..@memory.size {
      @byte(one, at) == if one == lane and at == address { byte } else { (old self).byte(one, at) }
    }
  }

  if @spread_at[address] == 0 {
    @spread.push([@memory[address]; max_lanes])
    @spread_at[address] = u32(@spread.size)
  }

  @spread[@spread_at[address] - 1][lane] = byte
}

fn Crowd.read_block(edit self, address: Size, size: Size) {
  proved require @is_well_formed() and @position + size <= @input_size
  proved require address + size <= @memory.size
  claim @has_copied(old self, address, size)

  for i in 0..size {
    invariant @has_copied(old self, address, i)

    if @shared_input(@position + i, 1) is some(shared) {
      @store_shared(address + i, shared[0])
    } else {
      @fetch(@position + i)
      @store(Source { offset: u32(address + i) }, Source { row: spare_row }, 1)
    }
  }
}
