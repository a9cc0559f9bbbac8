// Why a loop's passes may be skipped.
//
// `ending_at` shows what one pass does to any state that meets the loop's tests. A skip leaves out
// the registers that a pass sets before it uses them, so it gives another state than the pass
// would. But one more pass takes both to the same state, and so the run ends in the same way.
part of loops

// The state at a pass's start, and one that it has got to.
spec data Lap { bytes: [u8], first: State, now: State }

spec fn Pass.is_true_of(self, lap: Lap) -> Bool {
  Lap { bytes, first, now } = lap
  now.position == first.position + @found.advance
    and now.calls == first.calls
    and now.memory.size == @memory_size
    and first.registers[program.zero_slot] == 0
    and now.registers[program.zero_slot] == 0
    and (every slot in 0..=program.zero_slot {
      is_content(@contents[slot], now.registers[slot], bytes, first, @found.advance)
    })
    and (if @stores.is_empty() { now.memory == first.memory })
    and (if @stores is [(to, width, :bytes(source))] and source.width == width {
      at = first.position + source.advance
      source.advance + width <= @found.advance
        and at + width <= bytes.size
        and value_of(to, first.registers) + width <= first.memory.size
        and now.memory
          == model.overwritten(first.memory, value_of(to, first.registers), bytes[at..at + width])
    })
}

spec fn is_content(content: Content, number: u32, bytes: [u8], first: State, advance: Int) -> Bool {
  match content {
    :linear(value) => number == value_of(value, first.registers)
    :bytes(source) => {
      at = first.position + source.advance
      source.advance + source.width <= advance
        and at + source.width <= bytes.size
        and is_spelled(number, bytes[at..at + source.width])
    }
    :unknown => true
  }
}

spec fn is_spelled(number: u32, part: [u8]) -> Bool {
  opaque

  (part.size == 1 and part == model.stored(:store8, number))
    or (part.size == 2 and part == model.stored(:store16, number))
    or (part.size == 4 and part == model.stored(:store32, number))
}

proof fn read_is_spelled(op: Op, bytes: [u8], at: Int) {
  require op is :read8 | :read16 | :read32, 0 <= at, at + model.width(op) <= bytes.size
  claim is_spelled(model.number(op, bytes, at), bytes[at..at + model.width(op)])
}

// Whether the later account of a loop asks for all that the earlier one does.
spec fn asks_more(later: CountedLoop, earlier: CountedLoop) -> Bool {
  earlier.tests.is_prefix_of(later.tests)
    and later.advance >= earlier.advance
    and later.reach >= earlier.reach
    and (later.looks_ahead or not earlier.looks_ahead)
}

// The state after the first `count` of these instructions, if the run takes just those.
spec fn walked(
  reader: Program,
  bytes: [u8],
  path: [Instruction],
  count: Int,
  first: State,
) -> State? {
  opaque

  decreases count

  if count <= 0 { return first }
  now = try walked(reader, bytes, path, count - 1, first)
  instruction = try path.get(count - 1)
  if reader.code.get(now.address) != instruction
      or model.stop(instruction, bytes, now) is not none {
    return none
  }

  model.next(instruction, bytes, now)
}

proof fn walk_ends_alike(
  reader: Program,
  bytes: [u8],
  path: [Instruction],
  count: Int,
  first: State,
  step_limit: Int,
) {
  decreases count
  claim if walked(reader, bytes, path, count, first) is some(now) {
    end_of(reader, bytes, step_limit, now) == end_of(reader, bytes, step_limit, first)
  }

  if count > 0 and walked(reader, bytes, path, count - 1, first) is some(before) {
    walk_ends_alike(reader, bytes, path, count - 1, first, step_limit)
  }
}

// Whether a register's value may matter to these instructions, or to what comes after them.
spec fn is_live(path: [Instruction], slot: Int) -> Bool {
  first = path.first() else return true
  first.a.slot == slot
    or first.b.slot == slot
    or (not is_set_by(first, slot) and is_live(path[1..], slot))
}

spec fn is_set_by(instruction: Instruction, slot: Int) -> Bool {
  instruction.to == slot and model.sets_register(instruction.op)
}

spec fn differ_harmlessly(path: [Instruction], one: State, other: State) -> Bool {
  State { ..one, registers: other.registers } == other and every slot in 0..=program.zero_slot {
    if is_live(path, slot) { one.registers[slot] == other.registers[slot] }
  }
}

proof fn step_keeps_pace(path: [Instruction], bytes: [u8], one: State, other: State) {
  require path.size > 0, differ_harmlessly(path, one, other)
  claim model.stop(path[0], bytes, one) == model.stop(path[0], bytes, other)
  claim differ_harmlessly(
    path[1..],
    model.next(path[0], bytes, one),
    model.next(path[0], bytes, other),
  )

  prove model.value(path[0].a, one.registers) == model.value(path[0].a, other.registers)
  prove model.value(path[0].b, one.registers) == model.value(path[0].b, other.registers)
}

proof fn walk_keeps_pace(
  reader: Program,
  bytes: [u8],
  path: [Instruction],
  count: Int,
  one: State,
  other: State,
) {
  require 0 <= count <= path.size, differ_harmlessly(path, one, other)
  decreases count
  claim if walked(reader, bytes, path, count, one) is some(now) {
    walked(reader, bytes, path, count, other) is some(other_now)
      and differ_harmlessly(path[count..], now, other_now)
  }

  if count > 0 {
    walk_keeps_pace(reader, bytes, path, count - 1, one, other)
    if walked(reader, bytes, path, count - 1, one) is some(before)
        and walked(reader, bytes, path, count - 1, other) is some(other_before) {
      step_keeps_pace(path[count - 1..], bytes, before, other_before)
    }
  }
}

// Whether a pass from this state gives what a skip of one pass does, as far as that matters.
spec fn is_skipped_rightly(
  counted: CountedLoop,
  reader: Program,
  keeps_memory: Bool,
  bytes: [u8],
  first: State,
) -> Bool {
  opaque

  now = walked(reader, bytes, counted.path, counted.path.size, first) else return false
  skip = counted.skipped(bytes, first, 1)
  differ_harmlessly(counted.path, skip, State { ..now, memory: skip.memory })
    and now.memory.size == skip.memory.size
    and (now.memory == skip.memory or not keeps_memory)
    and counted.stays_in_memory(first, 1)
}

proof fn pass_ends_alike(
  counted: CountedLoop,
  reader: Program,
  keeps_memory: Bool,
  bytes: [u8],
  first: State,
  step_limit: Int,
) {
  spec skip = counted.skipped(bytes, first, 1)

  require keeps_memory or runs.has_no_load(reader)
  require is_skipped_rightly(counted, reader, keeps_memory, bytes, first)
  require is_skipped_rightly(counted, reader, keeps_memory, bytes, skip)

  claim end_of(reader, bytes, step_limit, skip) == end_of(reader, bytes, step_limit, first)
  claim counted.stays_in_memory(first, 1) and counted.stays_in_memory(skip, 1)

  unfold is_skipped_rightly(counted, reader, keeps_memory, bytes, first)
  path = counted.path
  if walked(reader, bytes, path, path.size, first) is some(now) {
    tidied = State { ..now, memory: skip.memory }
    walk_ends_alike(reader, bytes, path, path.size, first, step_limit)
    if not keeps_memory {
      runs.unloaded_memory_is_ignored(reader, bytes, step_limit, now, skip.memory)
    }

    walk_keeps_pace(reader, bytes, path, path.size, skip, tidied)
    walk_ends_alike(reader, bytes, path, path.size, skip, step_limit)
    walk_ends_alike(reader, bytes, path, path.size, tidied, step_limit)
    if walked(reader, bytes, path, path.size, skip) is some(one)
        and walked(reader, bytes, path, path.size, tidied) is some(other) {
      prove one.registers == other.registers
    }
  }
}

proof fn value_advances(counted: CountedLoop, value: Linear, registers: Registers, passes: Int) {
  require passes >= 0
  claim value_of(value, counted.advanced(registers, passes))
    == (value_of(value, registers) + passes * counted.slope(value)).floor_mod(1 << 32)
}

spec fn Pass.is_unfinished(self) -> Bool {
  @found.is_well_formed()
    and @found.transfer is none
    and @found.counters.is_empty()
    and (every content in @contents { @has_read(content) })
    and (every (_, width, content) in @stores { width <= 4 and @has_read(content) })
}

spec fn Pass.has_read(self, content: Content) -> Bool {
  if content is :bytes(source) { @found.looks_ahead and source.width <= @found.reach }
}

spec fn Pass.is_counter(self, slot: Int, stride: u32) -> Bool {
  0 <= slot <= program.zero_slot
    and @contents[slot] is :linear(last)
    and last.slot == slot
    and last.factor == 1
    and last.offset == stride
}

spec fn Pass.is_finished_as(self, counted: CountedLoop, keeps_memory: Bool) -> Bool {
  counted.is_well_formed()
    and counted == CountedLoop {
      ..@found,
      path: counted.path,
      counters: counted.counters,
      strides: counted.strides,
      transfer: counted.transfer,
    }
    and (every slot in 0..program.register_count {
      if is_live(counted.path, slot) { @is_counter(slot, counted.strides[slot]) }
    })
    and match counted.transfer {
      some(place) => @stores is [(to, width, :bytes(source))]
        and to == place
        and source.width == width
        and counted.advance == width
      none => not keeps_memory or @stores.is_empty()
    }
}

// Whether an instruction goes on to the next one, and does what the change to the pass says.
spec fn is_followed(before: Pass, after: Pass, instruction: Instruction, lap: Lap) -> Bool {
  if after.found.is_sure(lap.bytes, lap.first) and before.is_true_of(lap) {
    now = model.next(instruction, lap.bytes, lap.now)
    model.stop(instruction, lap.bytes, lap.now) is none
      and now.address == lap.now.address +% 1
      and now.steps == lap.now.steps + 1
      and after.is_true_of(Lap { ..lap, now })
  }
}

// Whether the pass is a true account of the first `count` instructions of the path.
spec fn Pass.is_walked(
  self,
  reader: Program,
  end: Int,
  path: [Instruction],
  count: Int,
  lap: Lap,
) -> Bool {
  opaque

  Lap { bytes, first, .. } = lap
  if first.address == end and runs.fits(reader, first) and @found.is_sure(bytes, first) {
    walked(reader, bytes, path, count, first) is some(now)
      and now.address == end - path.size + count
      and now.steps == first.steps + count
      and @memory_size == reader.memory_size
      and @is_true_of(Lap { bytes, first, now })
  }
}

proof fn walk_goes_on(
  before: Pass,
  after: Pass,
  reader: Program,
  end: Int,
  path: [Instruction],
  count: Int,
  lap: Lap,
) {
  require 1 <= count < path.size,
    end < 1 << 32,
    reader.code.get(end - path.size + count) == path[count]
  require before.is_walked(reader, end, path, count, lap), asks_more(after.found, before.found)
  require every any_lap: Lap { is_followed(before, after, path[count], any_lap) }
  claim after.is_walked(reader, end, path, count + 1, lap)
}

proof fn whole_walk_is_skipped(
  pass: Pass,
  counted: CountedLoop,
  reader: Program,
  end: Int,
  keeps_memory: Bool,
  lap: Lap,
) {
  require pass.is_walked(reader, end, counted.path, counted.path.size, lap)
  require pass.is_finished_as(counted, keeps_memory), counted.steps == counted.path.size
  claim if lap.first.address == end
      and runs.fits(reader, lap.first)
      and counted.is_sure(lap.bytes, lap.first) {
    is_skipped_rightly(counted, reader, keeps_memory, lap.bytes, lap.first)
  }

  unfold pass.is_walked(reader, end, counted.path, counted.path.size, lap)
  unfold is_skipped_rightly(counted, reader, keeps_memory, lap.bytes, lap.first)
}

// Whether one more pass than those that are skipped is sure to be made.
pub spec fn CountedLoop.may_skip(self, bytes: [u8], first: State, passes: Int) -> Bool {
  passes >= 1
    and (every check in @tests { @is_steady(check, first.registers, passes + 1) })
    and first.position + (passes + 1) * @advance < 1 << 32
    and (if @looks_ahead { first.position + passes * @advance + @reach <= bytes.size })
}

proof fn skips_add_up(counted: CountedLoop, bytes: [u8], first: State, passes: Int) {
  spec before = counted.skipped(bytes, first, passes)

  require counted.is_well_formed(), passes >= 0, first.memory.size <= program.max_memory
  require first.position + (passes + 1) * counted.advance < 1 << 32
  require if counted.looks_ahead {
    first.position + passes * counted.advance + counted.reach <= bytes.size
  }

  require counted.stays_in_memory(first, passes), counted.stays_in_memory(before, 1)

  claim counted.skipped(bytes, before, 1) == counted.skipped(bytes, first, passes + 1)
  claim counted.stays_in_memory(first, passes + 1)

  prove counted.advanced(before.registers, 1) == counted.advanced(first.registers, passes + 1)
  if counted.transfer is some(to) { value_advances(counted, to, first.registers, passes) }
}

proof fn pass_is_sure(
  counted: CountedLoop,
  reader: Program,
  keeps_memory: Bool,
  bytes: [u8],
  first: State,
  passes: Int,
  pass: Int,
) {
  require counted.is_at(reader, first.address, keeps_memory), runs.fits(reader, first)
  require counted.may_skip(bytes, first, passes), 0 <= pass <= passes
  claim is_skipped_rightly(
    counted,
    reader,
    keeps_memory,
    bytes,
    counted.skipped(bytes, first, pass),
  )
  claim counted.is_well_formed()

  now = counted.skipped(bytes, first, pass)
  lap = Lap { bytes, first: now, now }
  prove runs.fits(reader, lap.first) and counted.is_sure(lap.bytes, lap.first)
}

proof fn skip_ends_alike(
  counted: CountedLoop,
  reader: Program,
  keeps_memory: Bool,
  bytes: [u8],
  first: State,
  passes: Int,
  done: Int,
  step_limit: Int,
) {
  require counted.is_at(reader, first.address, keeps_memory),
    keeps_memory or runs.has_no_load(reader)
  require runs.fits(reader, first), counted.may_skip(bytes, first, passes), 0 <= done <= passes
  decreases done
  claim end_of(reader, bytes, step_limit, counted.skipped(bytes, first, done))
    == end_of(reader, bytes, step_limit, first)
  claim counted.stays_in_memory(first, done)

  pass_is_sure(counted, reader, keeps_memory, bytes, first, passes, done)
  if done == 0 {
    prove counted.advanced(first.registers, 0) == first.registers
  } else {
    before = counted.skipped(bytes, first, done - 1)
    skip_ends_alike(counted, reader, keeps_memory, bytes, first, passes, done - 1, step_limit)
    pass_is_sure(counted, reader, keeps_memory, bytes, first, passes, done - 1)

    skips_add_up(counted, bytes, first, done - 1)
    pass_ends_alike(counted, reader, keeps_memory, bytes, before, step_limit)
  }
}

pub proof fn skip_leads(
  counted: CountedLoop,
  reader: Program,
  keeps_memory: Bool,
  bytes: [u8],
  first: State,
  passes: Int,
  horizon: Int,
) {
  spec last = counted.skipped(bytes, first, passes)

  require counted.is_at(reader, first.address, keeps_memory),
    keeps_memory or runs.has_no_load(reader)
  require counted.may_skip(bytes, first, passes)
  require if counted.looks_ahead {
    first.position + passes * counted.advance + counted.reach <= horizon
  }

  claim runs.leads(reader, bytes, first, last, horizon)
  claim if runs.fits(reader, first) { counted.stays_in_memory(first, passes) }

  if not runs.fits(reader, first) { return }
  pass_is_sure(counted, reader, keeps_memory, bytes, first, passes, 0)
  skip_ends_alike(counted, reader, keeps_memory, bytes, first, passes, passes, 0)
  prove every case: runs.Case {
    if runs.look_alike(bytes, case.bytes, horizon) {
      end_of(reader, case.bytes, case.step_limit, first)
        == end_of(reader, case.bytes, case.step_limit, last)
    }
  } by {
    skip_ends_alike(
      counted, reader, keeps_memory, case.bytes, first, passes, passes, case.step_limit,
    )
  }
}
