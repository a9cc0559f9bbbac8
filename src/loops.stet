// Finds loops that only count, and works out how many passes they're sure to make. The fast machine
// then makes all but the last of those passes at once.
//
// A pass begins at the loop's jump back, and follows one path. Each register that it uses is either
// a counter, which goes up by the same amount in each pass, or is set before it's used. Those
// others can be ignored, since the last pass sets them.
import ./program { Instruction, Op, Operand, Program, Registers, Slot }

// Longer loops aren't looked at, so that compiling takes linear time.
const max_body = 64

// This keeps a product of passes and strides within an Int. The machine just skips again.
const max_passes = 1 << 29

// A register's value when the pass began, times a factor, plus an offset.
pub data Linear { slot: Slot = program.zero_slot, factor: u32 = 1, offset: u32 = 0 }

// A comparison that has to come out as `is_true` for the loop to go on. That includes the tests for
// faults, which have no address. `advance` is how far the pass has moved through the input by then.
pub data Test { address: u32?, op: Op, a: Linear, b: Linear, is_true: Bool, advance: u32 }

pub data Read { address: u32, advance: u32, width: u8 }

pub data CountedLoop {
  back: Op,
  steps: Int,
  counters: List<Slot> = [],
  strides: Registers = program.zeros,
  tests: List<Test> = [],
  reads: List<Read> = [],

  // Where a pass stores the bytes that it reads, which is just after the last pass's.
  transfer: Linear? = none,

  // How far a pass moves through the input, and how far ahead of its start it looks.
  advance: u32 = 0,
  reach: u32 = 0,
}

pub fn Linear.value(self, registers: Registers) -> u32 { registers[@slot] *% @factor +% @offset }

// Returns a value in a later pass, which has to be a sure one.
pub fn CountedLoop.value_in(self, pass: Size, value: Linear, registers: Registers) -> u32 {
  u32(value.value(registers) + pass * @slope(value))
}

// Returns how much a value goes up by in each pass.
pub fn CountedLoop.slope(self, value: Linear) -> Int {
  Int(i32.wrap(@strides[value.slot] *% value.factor))
}

// Returns how many whole passes are sure to be made, with this much input and this many steps left.
pub fn CountedLoop.sure_passes(
  self,
  registers: Registers,
  bytes_left: Int,
  steps_left: Int,
) -> Int {
  needed = max(@reach, @advance)
  if bytes_left < needed or steps_left < @steps { return 0 }
  var passes = max_passes
  for check in @tests {
    (a, b) = (check.a.value(registers), check.b.value(registers))
    if check.op.holds(a, b) != check.is_true { return 0 }

    // The answer stays the same until one side wraps, or the two meet or part.
    (slope_a, slope_b) = (@slope(check.a), @slope(check.b))
    if slope_a != slope_b {
      if a == b { return 1 }
      closing = if a < b { slope_a - slope_b } else { slope_b - slope_a }
      passes = within(passes, (Int(a) - b).abs() - 1, closing)
    }

    passes = before_wrap(before_wrap(passes, a, slope_a), b, slope_b)
  }

  within(within(passes, bytes_left - needed, @advance), steps_left - @steps, @steps)
}

// Lowers a count of passes until the last of them starts within `room` of the first.
inline fn within(passes: Int, room: Int, stride: Int) -> Int {
  if (passes - 1) * stride <= room { passes } else { room / stride + 1 }
}

inline fn before_wrap(passes: Int, value: u32, slope: Int) -> Int {
  if slope < 0 {
    within(passes, value, -slope)
  } else {
    within(passes, u32.max_value() - value, slope)
  }
}

// What a register holds, partway through a pass.
type Content = linear(Linear) | bytes(Read) | unknown

type Pass {
  found: CountedLoop,
  contents: [Content; program.register_count + 1],
  memory_size: Size,
  stores: List<(Linear, u8, Content)> = [],
}

// Returns the loop that the instruction at `end` jumps back in, if it's one that only counts.
pub fn ending_at(reader: Program, end: Size, keeps_memory: Bool) -> CountedLoop? {
  back = reader.code[end]
  top = Int(back.target)
  if not (back.op is :jump or back.op.is_comparison()) or not (0 <= end - top <= max_body) {
    return none
  }

  var pass = Pass {
    found: CountedLoop { back: back.op, steps: end - top + 1 },
    contents: [Content.unknown; program.register_count + 1],
    memory_size: reader.memory_size,
  }

  for slot in 0..=program.zero_slot { pass.contents[slot] = :linear(Linear { slot: Slot(slot) }) }
  if back.op is not :jump and not pass.add_comparison(u32(end), back, is_true: true) { return none }
  for address in top..end {
    if not pass.follow(u32(address), reader.code[address]) { return none }
  }

  var instructions = copy reader.code[top..end]
  instructions.insert(0, back)
  if not pass.find_counters(instructions) { return none }
  if keeps_memory and not pass.find_transfer() { return none }
  pass.found
}

fn Pass.linear(self, operand: Operand) -> Linear? {
  :linear(value) = @contents[operand.slot] else return none
  Linear { ..value, offset: value.offset +% operand.offset }
}

// Returns false if the instruction keeps the loop from being skipped, as do the methods below.
fn Pass.follow(edit self, address: u32, instruction: Instruction) -> Bool {
  Instruction { op, to, a, b, .. } = instruction
  if op.is_comparison() { return @add_comparison(address, instruction, is_true: false) }
  match op {
    :move | :add | :subtract | :multiply | :shift_left => {
      @contents[to] = if combine(op, @linear(a), @linear(b)) is some(value) {
        :linear(value)
      } else {
        :unknown
      }
    }
    :bit_and | :bit_or | :bit_xor | :shift_right | :tell => @contents[to] = :unknown
    :divide | :remainder => {
      if not @add_fault_test(:if_unequal, b, 0) { return false }
      @contents[to] = :unknown
    }
    :load8 | :load16 | :load32 => {
      if not @add_fault_test(:if_at_most, a, @memory_size - op.width) { return false }
      @contents[to] = :unknown
    }
    :store8 | :store16 | :store32 => {
      if not @add_fault_test(:if_at_most, a, @memory_size - op.width) { return false }
      stored = if b.offset == 0 { @contents[b.slot] } else { :unknown }
      @stores.push((@linear(a) else return false, op.width, stored))
    }
    :read8 | :read16 | :read32 | :read16_be | :read32_be => {
      bytes = Read { address, advance: @found.advance, width: op.width }
      @found.reads.push(bytes)
      @contents[to] = if op is :read16_be | :read32_be { :unknown } else { :bytes(bytes) }
      return @look_ahead(op.width) and @move_on(op.width)
    }
    :skip => return a.slot == program.zero_slot and @move_on(a.offset)
    :if_short => return a.slot == program.zero_slot and @look_ahead(a.offset)
    else => return false
  }

  true
}

fn combine(op: Op, first: Linear?, second: Linear?) -> Linear? {
  (a, b) = (try first, try second)
  if op is :add | :multiply and a.slot == program.zero_slot and b.slot != program.zero_slot {
    return combine(op, b, a)
  }

  if b.slot != program.zero_slot { return none }
  match op {
    :move | :add => Linear { ..a, offset: a.offset +% b.offset }
    :subtract => Linear { ..a, offset: a.offset -% b.offset }
    :multiply => a.times(b.offset)
    :shift_left if b.offset < 32 => a.times(u32(1) << b.offset)
    else => none
  }
}

fn Linear.times(self, factor: u32) -> Linear {
  Linear { slot: @slot, factor: @factor *% factor, offset: @offset *% factor }
}

fn Pass.add_comparison(edit self, address: u32?, instruction: Instruction, is_true: Bool) -> Bool {
  a = @linear(instruction.a) else return false
  b = @linear(instruction.b) else return false
  @found.tests.push(Test { address, op: instruction.op, a, b, is_true, advance: @found.advance })
  true
}

fn Pass.add_fault_test(edit self, op: Op, a: Operand, limit: Int) -> Bool {
  b = Operand { offset: u32.of(limit) else return false }
  @add_comparison(none, Instruction { op, a, b }, is_true: true)
}

fn Pass.look_ahead(edit self, count: u32) -> Bool {
  @found.reach = max(@found.reach, @found.advance.checked_add(count) else return false)
  true
}

fn Pass.move_on(edit self, count: u32) -> Bool {
  @found.advance = @found.advance.checked_add(count) else return false
  true
}

fn Pass.find_counters(edit self, instructions: [Instruction]) -> Bool {
  var is_set = [false; program.register_count + 1]
  for instruction in instructions {
    for slot in [instruction.a.slot, instruction.b.slot] {
      if is_set[slot] { continue }
      :linear(last) = @contents[slot] else return false
      if last.slot != slot or last.factor != 1 { return false }
      @found.strides[slot] = last.offset
      if last.offset != 0 { @found.counters.push_unique(slot) }
    }

    if instruction.op.sets_register() { is_set[instruction.to] = true }
  }

  true
}

fn Pass.find_transfer(edit self) -> Bool {
  if @stores.is_empty() { return true }
  [(to, width, :bytes(source))] = @stores else return false
  @found.transfer = to
  source.width == width and @found.advance == width and @found.slope(to) == width
}
