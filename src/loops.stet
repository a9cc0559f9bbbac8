// Finds loops that only count, and works out how many passes they're sure to make. The fast machine
// then makes all but the last of those passes at once.
//
// A pass begins at the loop's jump back, and follows one path. Each register that it uses is either
// a counter, which goes up by the same amount in each pass, or is set before it's used. Those
// others can be ignored, since the last pass sets them.
part proofs/loops

import ./model { State, end_of }
import ./program { Instruction, Op, Operand, Program, Registers, Slot }
import ./runs

// Longer loops aren't looked at, so that compiling takes linear time.
const max_body = 64

// This keeps a product of passes and strides within an Int. The machine just skips again.
const max_passes = 1 << 29

// A register's value when the pass began, times a factor, plus an offset.
pub data Linear { slot: Slot = program.zero_slot, factor: u32 = 1, offset: u32 = 0 }

// A comparison that has to come out as `is_true` for the loop to go on. That includes the tests for
// faults, which have no address. `advance` is how far the pass has moved through the input by then.
pub data Test { address: u32?, op: Op, a: Linear, b: Linear, is_true: Bool, advance: u32 }

pub data Read { address: u32, advance: u32, width: u8 }

pub type PassSteps = Int where 1 <= it <= max_body + 1

pub data CountedLoop {
  back: Op,
  steps: PassSteps,
  counters: List<Slot> = [],
  strides: Registers = program.zeros,
  tests: List<Test> = [],
  reads: List<Read> = [],

  // Where a pass stores the bytes that it reads, which is just after the last pass's.
  transfer: Linear? = none,

  // How far a pass moves through the input, and how far ahead of its start it looks.
  advance: u32 = 0,
  reach: u32 = 0,
  looks_ahead: Bool = false,

  // The instructions of a pass, in order.
  path: ProofOnly<List<Instruction>> = proof_only([]),
}

pub spec fn value_of(value: Linear, registers: Registers) -> u32 {
  registers[value.slot] *% value.factor +% value.offset
}

pub fn Linear.value(self, registers: Registers) -> u32 { registers[@slot] *% @factor +% @offset }

pub spec fn CountedLoop.advanced(self, registers: Registers, passes: Int) -> Registers {
  opaque

  claim every slot in 0..=program.zero_slot {
    result[slot] == (registers[slot] + @strides[slot] * passes).floor_mod(1 << 32)
  }

  var all = registers
  for slot in 0..program.zero_slot + 1 {
    invariant every done in 0..slot {
      all[done] == (registers[done] + @strides[done] * passes).floor_mod(1 << 32)
    }

    all[slot] = u32((registers[slot] + @strides[slot] * passes).floor_mod(1 << 32))
  }

  all
}

// The state that the fast machine takes in place of the one after these passes.
pub spec fn CountedLoop.skipped(self, bytes: [u8], first: State, passes: Int) -> State {
  end = first.position + passes * @advance
  State {
    ..first,
    registers: @advanced(first.registers, passes),
    position: u32(end.floor_mod(1 << 32)),
    steps: first.steps + passes * @steps,
    memory: if @transfer is some(to) and first.position <= end <= bytes.size {
      model.overwritten(first.memory, value_of(to, first.registers), bytes[first.position..end])
    } else {
      first.memory
    },
  }
}

pub spec fn CountedLoop.stays_in_memory(self, first: State, passes: Int) -> Bool {
  if @transfer is some(to) {
    value_of(to, first.registers) + passes * @advance <= first.memory.size
  }
}

pub spec fn is_met(check: Test, registers: Registers) -> Bool {
  model.jumps(check.op, value_of(check.a, registers), value_of(check.b, registers)) == check.is_true
}

// Whether a whole pass is sure to be made from this state.
spec fn CountedLoop.is_sure(self, bytes: [u8], first: State) -> Bool {
  (every check in @tests { is_met(check, first.registers) })
    and first.position + @advance < 1 << 32
    and (if @looks_ahead { first.position + @reach <= bytes.size })
}

// Whether this is a true account of the loop that jumps back at `end`.
pub spec fn CountedLoop.is_at(self, reader: Program, end: Int, keeps_memory: Bool) -> Bool {
  opaque

  @is_well_formed() and every lap: Lap {
    if lap.first.address == end
        and runs.fits(reader, lap.first)
        and @is_sure(lap.bytes, lap.first) {
      is_skipped_rightly(self, reader, keeps_memory, lap.bytes, lap.first)
    }
  }
}

pub spec fn CountedLoop.is_well_formed(self) -> Bool {
  @strides[program.zero_slot] == 0
    and (every slot in 0..=program.zero_slot { @strides[slot] == 0 or @counters.has(Slot(slot)) })
    and (every j in 0..@counters.size {
      every i in 0..j { @counters[i] != @counters[j] }
    })
    and (every one in @reads { 1 <= one.width <= @advance - one.advance })
    and (every check in @tests { check.advance <= @advance })
    and (if @transfer is some(to) {
      @slope(to) == @advance and @advance <= 4 and @looks_ahead and @advance <= @reach
    })
}

// Returns a value in a later pass.
pub fn CountedLoop.value_in(self, pass: Size, value: Linear, registers: Registers) -> u32 {
  value.value(registers) +% u32.wrap(pass) *% @strides[value.slot] *% value.factor
}

// Returns how much a value goes up by in each pass.
pub fn CountedLoop.slope(self, value: Linear) -> Int {
  Int(i32.wrap(@strides[value.slot] *% value.factor))
}

// Returns how many whole passes are sure to be made, with this much input and this many steps left.
pub fn CountedLoop.sure_passes(
  self,
  registers: Registers,
  bytes_left: Int,
  steps_left: Int,
) -> Int {
  claim 0 <= result <= max_passes
  claim if result > 1 {
    (result - 1) * @advance + max(@reach, @advance) <= bytes_left
      and result * @steps <= steps_left
      and every check in @tests { @is_steady(check, registers, result) }
  }

  needed = max(@reach, @advance)
  if bytes_left < needed or steps_left < @steps { return 0 }
  var passes = max_passes
  for done, check in @tests {
    invariant every earlier in @tests[..done] { @is_steady(earlier, registers, passes) }

    passes = @steady_passes(check, registers, passes)
    if passes <= 1 { return passes }
  }

  within(within(passes, bytes_left - needed, @advance), steps_left - @steps, @steps)
}

pub spec fn CountedLoop.is_steady(self, check: Test, registers: Registers, passes: Int) -> Bool {
  every pass in 0..passes { is_met(check, @advanced(registers, pass)) }
}

// Lowers a count of passes to those in which a test is sure to let the loop go on.
inline fn CountedLoop.steady_passes(self, check: Test, registers: Registers, most: Int) -> Int {
  require 1 <= most <= max_passes
  claim 0 <= result <= most and @is_steady(check, registers, result)

  (a, b) = (check.a.value(registers), check.b.value(registers))
  if check.op.holds(a, b) != check.is_true { return 0 }

  // The answer stays the same until one side wraps, or the two meet or part.
  (slope_a, slope_b) = (@slope(check.a), @slope(check.b))
  var passes = most
  if slope_a != slope_b {
    closing = if a < b { slope_a - slope_b } else { slope_b - slope_a }
    passes = if a == b { 1 } else { within(passes, (Int(a) - b).abs() - 1, closing) }
  }

  passes = before_wrap(before_wrap(passes, a, slope_a), b, slope_b)
  prove every pass in 0..passes { is_met(check, @advanced(registers, pass)) } by {
    value_advances(self, check.a, registers, pass)
    value_advances(self, check.b, registers, pass)
    prove 0 <= a + pass * slope_a < 1 << 32
    prove 0 <= b + pass * slope_b < 1 << 32
    prove value_of(check.a, @advanced(registers, pass)) == a + pass * slope_a
    prove (a + pass * slope_a == b + pass * slope_b) == (a == b)
  }

  passes
}

// Lowers a count of passes until the last of them starts within `room` of the first.
inline fn within(passes: Int, room: Int, stride: Int) -> Int {
  require 1 <= passes <= max_passes, room >= 0, -(1 << 32) <= stride <= 1 << 32
  claim 1 <= result <= passes and every pass in 0..result { pass * stride <= room }

  if (passes - 1) * stride <= room { passes } else { room / stride + 1 }
}

inline fn before_wrap(passes: Int, value: u32, slope: Int) -> Int {
  require 1 <= passes <= max_passes, -(1 << 31) <= slope < 1 << 31
  claim 1 <= result <= passes and every pass in 0..result { 0 <= value + pass * slope < 1 << 32 }

  if slope < 0 {
    within(passes, value, -slope)
  } else {
    within(passes, u32.max_value() - value, slope)
  }
}

// What a register holds, partway through a pass.
type Content = linear(Linear) | bytes(Read) | unknown

type Pass {
  found: CountedLoop,
  contents: [Content; program.register_count + 1],
  memory_size: Size,
  stores: List<(Linear, u8, Content)> = [],
}

// Returns the loop that the instruction at `end` jumps back in, if it's one that only counts.
pub fn ending_at(reader: Program, end: Size, keeps_memory: Bool) -> CountedLoop? {
  claim if result is some(counted) {
    counted.is_at(reader, end, keeps_memory)
      and counted.back == reader.code[end].op
      and (counted.back is :jump or counted.back.is_comparison())
  }

  back = reader.code[end]
  top = Int(back.target)
  if not (back.op is :jump or back.op.is_comparison()) or not (0 <= end - top <= max_body) {
    return none
  }

  var pass = Pass {
    found: CountedLoop { back: back.op, steps: end - top + 1 },
    contents: [Content.unknown; program.register_count + 1],
    memory_size: reader.memory_size,
  }

  for slot in 0..=program.zero_slot { pass.contents[slot] = :linear(Linear { slot: Slot(slot) }) }
  if back.op is not :jump and not pass.add_comparison(u32(end), back, is_true: true) { return none }
  var path = copy reader.code[top..end]
  path.insert(0, back)
  prove every lap: Lap { pass.is_walked(reader, end, path, 1, lap) } by {
    unfold pass.is_walked(reader, end, path, 1, lap)
    unfold walked(reader, lap.bytes, path, 1, lap.first) 2
  }

  for address in top..end {
    invariant every lap: Lap { pass.is_walked(reader, end, path, address - top + 1, lap) }
    invariant pass.is_unfinished() and pass.found.back == back.op and pass.found.steps == path.size

    spec before = pass
    if not pass.follow(u32(address), reader.code[address]) { return none }
    prove every lap: Lap { pass.is_walked(reader, end, path, address - top + 2, lap) } by {
      walk_goes_on(before, pass, reader, end, path, address - top + 1, lap)
    }
  }

  var found = try pass.finish(path, keeps_memory)
  prove every lap: Lap {
    if lap.first.address == end
        and runs.fits(reader, lap.first)
        and found.is_sure(lap.bytes, lap.first) {
      is_skipped_rightly(found, reader, keeps_memory, lap.bytes, lap.first)
    }
  } by {
    whole_walk_is_skipped(pass, found, reader, end, keeps_memory, lap)
  }

  proof unfold found.is_at(reader, end, keeps_memory)
  found
}

fn Pass.linear(self, operand: Operand) -> Linear? {
  :linear(value) = @contents[operand.slot] else return none
  Linear { ..value, offset: value.offset +% operand.offset }
}

// Returns false if the instruction keeps the loop from being skipped, as do the methods below.
fn Pass.follow(edit self, address: u32, instruction: Instruction) -> Bool {
  claim if result {
    every lap: Lap { is_followed(old self, self, instruction, lap) }
  }

  claim if result and (old self).is_unfinished() { @is_unfinished() }
  claim @found.back == old @found.back and @found.steps == old @found.steps
  claim if result { asks_more(@found, old @found) }

  Instruction { op, to, a, b, .. } = instruction
  if op.is_comparison() { return @add_comparison(address, instruction, is_true: false) }
  match op {
    :move | :add | :subtract | :multiply | :shift_left => {
      @contents[to] = if combine(op, @linear(a), @linear(b)) is some(value) {
        :linear(value)
      } else {
        :unknown
      }
    }
    :bit_and | :bit_or | :bit_xor | :shift_right | :tell => @contents[to] = :unknown
    :divide | :remainder => {
      if not @add_fault_test(:if_unequal, b, 0) { return false }
      @contents[to] = :unknown
    }
    :load8 | :load16 | :load32 => {
      if not @add_fault_test(:if_at_most, a, @memory_size - op.width) { return false }
      @contents[to] = :unknown
    }
    :store8 | :store16 | :store32 => {
      if not @add_fault_test(:if_at_most, a, @memory_size - op.width) { return false }
      stored = if b.offset == 0 { @contents[b.slot] } else { :unknown }
      @stores.push((@linear(a) else return false, op.width, stored))
    }
    :read8 | :read16 | :read32 | :read16_be | :read32_be => {
      bytes = Read { address, advance: @found.advance, width: op.width }
      @found.reads.push(bytes)
      prove every lap: Lap {
        if op is :read8 | :read16 | :read32
            and lap.now.position + model.width(op) <= lap.bytes.size {
          is_spelled(
            model.number(op, lap.bytes, lap.now.position),
            lap.bytes[lap.now.position..lap.now.position + model.width(op)],
          )
        }
      } by {
        read_is_spelled(op, lap.bytes, lap.now.position)
      }

      @contents[to] = if op is :read16_be | :read32_be { :unknown } else { :bytes(bytes) }
      return @look_ahead(op.width) and @move_on(op.width)
    }
    :skip => return a.slot == program.zero_slot and @move_on(a.offset)
    :if_short => return a.slot == program.zero_slot and @look_ahead(a.offset)
    else => return false
  }

  true
}

fn combine(op: Op, first: Linear?, second: Linear?) -> Linear? {
  claim every registers: Registers {
    if result is some(value) and registers[program.zero_slot] == 0 {
      first is some(a)
        and value_of(value, registers)
          == model.computed(op, value_of(a, registers), value_of(second else a, registers))
    }
  }

  claim if result is not none { op is :move or second is not none }

  if op is :move { return first }
  var a = try first, b = try second
  if op is :add | :multiply and b.slot != program.zero_slot { swap(edit a, edit b) }
  if b.slot != program.zero_slot { return none }
  match op {
    :add => Linear { ..a, offset: a.offset +% b.offset }
    :subtract => Linear { ..a, offset: a.offset -% b.offset }
    :multiply => a.times(b.offset)
    :shift_left if b.offset < 32 => a.times(u32(1) << b.offset)
    else => none
  }
}

fn Linear.times(self, factor: u32) -> Linear {
  claim every registers: Registers {
    value_of(result, registers) == value_of(self, registers) *% factor
  }

  Linear { slot: @slot, factor: @factor *% factor, offset: @offset *% factor }
}

fn Pass.add_comparison(edit self, address: u32?, instruction: Instruction, is_true: Bool) -> Bool {
  a = @linear(instruction.a) else return false
  b = @linear(instruction.b) else return false
  @found.tests.push(Test { address, op: instruction.op, a, b, is_true, advance: @found.advance })
  true
}

fn Pass.add_fault_test(edit self, op: Op, a: Operand, limit: Int) -> Bool {
  b = Operand { offset: u32.of(limit) else return false }
  @add_comparison(none, Instruction { op, a, b }, is_true: true)
}

fn Pass.look_ahead(edit self, count: u32) -> Bool {
  @found.looks_ahead = true
  @found.reach = max(@found.reach, @found.advance.checked_add(count) else return false)
  true
}

fn Pass.move_on(edit self, count: u32) -> Bool {
  @found.advance = @found.advance.checked_add(count) else return false
  true
}

// Returns the loop, unless a register that matters isn't a counter, or what's stored isn't a copy.
fn Pass.finish(self, path: [Instruction], keeps_memory: Bool) -> CountedLoop? {
  proved require @is_unfinished()
  claim if result is some(counted) {
    counted.path == path and @is_finished_as(counted, keeps_memory)
  }

  var counted = CountedLoop { ..@found, path: proof_only(path) }
  is_needed = live_slots(path)
  for slot in 0..program.register_count {
    invariant counted.path == path and counted.is_well_formed()
    invariant every counter in counted.counters { counter < slot }

    if not is_needed[slot] { continue }
    :linear(last) = @contents[slot] else return none
    if last.slot != slot or last.factor != 1 { return none }
    counted.strides[slot] = last.offset
    if last.offset != 0 { counted.counters.push(Slot(slot)) }
  }

  if not keeps_memory or @stores.is_empty() { return counted }
  [(to, width, :bytes(source))] = @stores else return none
  if source.width != width or counted.advance != width or counted.slope(to) != width { return none }
  CountedLoop { ..counted, transfer: to }
}

// Says of each register whether a pass leaves it alone, or uses it before it sets it.
fn live_slots(path: [Instruction]) -> [Bool; program.register_count + 1] {
  claim every slot in 0..=program.zero_slot { result[slot] == is_live(path, slot) }

  var all = [true; program.register_count + 1]
  for instruction in reverse path {
    if instruction.op.sets_register() { all[instruction.to] = false }
    all[instruction.a.slot] = true
    all[instruction.b.slot] = true
  }

  all
}
