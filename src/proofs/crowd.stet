// Why a crowd's ending is true of each member that stays. Each lane is looked at as a machine of
// its own, which takes the model's steps. Dropping lanes only copies whole lanes over others.
part of crowd

// All that a lane has to itself, apart from what it's working out.
spec data Lane { id: Int, seam: Int, registers: Registers, memory: [u8] }

spec fn Crowd.lane(self, lane: Int) -> Lane {
  Lane {
    id: @rows.cell(id_row, lane),
    seam: @rows.cell(seam_row, lane),
    registers: registers_of(@rows, @registers, lane),
    memory: memory_of(@memory, @spread_at, @spread, lane),
  }
}

spec fn registers_of(
  table: Rows,
  sources: [Source; program.register_count + 1],
  lane: Int,
) -> Registers {
  opaque

  claim every slot in 0..=program.zero_slot { result[slot] == table.value(sources[slot], lane) }

  var all = program.zeros
  for slot in 0..program.zero_slot + 1 {
    invariant every done in 0..slot { all[done] == table.value(sources[done], lane) }

    all[slot] = table.value(sources[slot], lane)
  }

  all
}

spec fn memory_of(shared: [u8], spread_at: [u32], spread: [[u8; max_lanes]], lane: Int) -> [u8] {
  opaque

  claim result.size == shared.size
  claim every at in 0..shared.size { result[at] == byte_of(shared, spread_at, spread, lane, at) }

  range_list(0, shared.size).map(at => byte_of(shared, spread_at, spread, lane, at))
}

spec fn byte_of(
  shared: [u8],
  spread_at: [u32],
  spread: [[u8; max_lanes]],
  lane: Int,
  at: Int,
) -> u8 {
  index = (spread_at.get(at) else 0) - 1
  if 0 <= index < spread.size and 0 <= lane < max_lanes {
    spread[index][lane]
  } else {
    shared.get(at) else 0
  }
}

spec fn Crowd.byte(self, lane: Int, at: Int) -> u8 {
  byte_of(@memory, @spread_at, @spread, lane, at)
}

spec fn Crowd.state(self, lane: Int, address: u32, steps: Int) -> State {
  Lane { registers, memory, .. } = @lane(lane)
  State { address, registers, memory, calls: @calls, position: @position, steps }
}

spec fn Crowd.file(self, lane: Int) -> [u8] { file_for(@bytes, @changes, @rows.cell(id_row, lane)) }

pub spec fn file_for(bytes: [u8], changes: [Change], member: Int) -> [u8] {
  change = changes.get(member) else return bytes
  input.changed(bytes, change)
}

// Whether a lane's change is one that the crowd's spans and size allow for.
spec fn Crowd.allows(self, id: Int, seam: Int) -> Bool {
  change = @changes.get(id) else return false
  (any member in @members { member == id })
    and change.cut.end <= @bytes.size
    and @input_size == @bytes.size - change.cut.size()
    and seam == change.cut.start
    and @seams.start <= seam <= @seams.end
    and every patch in change.patches { @patched.start <= patch.at < @patched.end }
}

spec fn Crowd.has_sound_rows(self) -> Bool {
  @input_size <= @bytes.size <= input.max_size
    and 0 < @count <= @rows.lane_count()
    and (every slot in 0..=program.zero_slot {
      @registers[slot].row == slot or @registers[slot].row == zero_row
    })
    and (every lane in 0..max_lanes { @rows.cell(zero_row, lane) == 0 })
    and every lane in 0..@rows.lane_count() {
      @allows(@rows.cell(id_row, lane), @rows.cell(seam_row, lane))
    }
}

spec fn is_spread_well(shared: [u8], spread_at: [u32], spread: [[u8; max_lanes]]) -> Bool {
  spread_at.size == shared.size <= program.max_memory
    and spread.size + spread_at.count(index => index == 0) <= spread_at.size
    and (every index in spread_at { index <= spread.size })
    and every j in 0..spread_at.size {
      every i in 0..j { spread_at[i] == 0 or spread_at[i] != spread_at[j] }
    }
}

spec fn Crowd.is_well_formed(self) -> Bool {
  @has_sound_rows() and is_spread_well(@memory, @spread_at, @spread)
}

spec fn Crowd.has_same_setting(self, before: Crowd) -> Bool {
  @bytes == before.bytes
    and @changes == before.changes
    and @members == before.members
    and @input_size == before.input_size
    and @patched == before.patched
    and @seams == before.seams
    and @memory.size == before.memory.size
}

// Whether nothing has changed but what the lanes hold, and which of them are left.
spec fn Crowd.shares_with(self, before: Crowd) -> Bool {
  @has_same_setting(before)
    and @registers == before.registers
    and @calls == before.calls
    and @position == before.position
    and @memory == before.memory
    and @spread_at == before.spread_at
    and @spread.size == before.spread.size
}

spec fn Crowd.is_copy(self, lane: Int, before: Crowd, source: Int) -> Bool {
  0 <= lane < max_lanes
    and 0 <= source < max_lanes
    and @spread.size == before.spread.size
    and (every row in 0..rows.row_count { @rows.cell(row, lane) == before.rows.cell(row, source) })
    and every index in 0..@spread.size { @spread[index][lane] == before.spread[index][source] }
}

// Whether each lane is a copy of one that there was before. `origins` says which.
spec fn Crowd.is_picked_from(self, before: Crowd, origins: [Int], count: Int) -> Bool {
  @shares_with(before)
    and origins.size == max_lanes
    and (every lane in 0..max_lanes { @is_copy(lane, before, origins[lane]) })
    and every lane in 0..min(count, max_lanes) { origins[lane] < before.rows.lane_count() }
}

// Whether some lanes may have dropped out, and nothing else has happened.
spec fn Crowd.is_part_of(self, before: Crowd) -> Bool {
  @is_well_formed()
    and @shares_with(before)
    and every lane in 0..@rows.lane_count() { before.has_lane(@lane(lane)) }
}

spec fn Crowd.has_lane(self, wanted: Lane) -> Bool {
  any lane in 0..@rows.lane_count() { @lane(lane) == wanted }
}

spec fn Crowd.has_only_lanes_of(self, before: Crowd) -> Bool {
  every lane in 0..@rows.lane_count() {
    any origin in 0..before.rows.lane_count() { @is_copy(lane, before, origin) }
  }
}

// Whether every lane's run from the start is covered by one from where the lane is now.
spec fn Crowd.is_sound(self, reader: Program, start: State, address: u32, steps: Int) -> Bool {
  every lane in 0..@rows.lane_count() {
    runs.covers(reader, @file(lane), start, @state(lane, address, steps))
  }
}

spec fn is_within(member: Change?, size: Int, cut_size: Int, seams: Span, patched: Span?) -> Bool {
  change = member else return false
  change.cut.end <= size
    and change.cut.size() == cut_size
    and seams.start <= change.cut.start <= seams.end
    and every patch in change.patches {
      patched is some(span) and span.start <= patch.at < span.end
    }
}

// Whether the same members are in the same lanes, at the same depth of calls.
spec fn Crowd.has_same_members(self, before: Crowd) -> Bool {
  @has_same_setting(before)
    and @calls == before.calls
    and @rows.lane_count() == before.rows.lane_count()
    and every lane in 0..max_lanes { @rows.cell(id_row, lane) == before.rows.cell(id_row, lane) }
}

// The same, and their memory is as it was.
spec fn Crowd.has_same_lanes(self, before: Crowd) -> Bool {
  @has_same_members(before)
    and @memory == before.memory
    and @spread_at == before.spread_at
    and @spread == before.spread
}

// Whether the lanes differ from how they were only in this register, and their position.
spec fn Crowd.has_set(self, to: Register, before: Crowd) -> Bool {
  @is_well_formed() and @has_same_lanes(before) and every slot in 0..=program.zero_slot {
    if slot != to {
      every lane in 0..@rows.lane_count() {
        @rows.value(@registers[slot], lane) == before.rows.value(before.registers[slot], lane)
      }
    }
  }
}

spec fn Crowd.has_only_stored(self, before: Crowd) -> Bool {
  self == Crowd { ..before, memory: @memory, spread_at: @spread_at, spread: @spread }
    and @memory.size == before.memory.size
    and is_spread_well(@memory, @spread_at, @spread)
}

// Whether a lane has stored the lowest `count` bytes of a number, and no others.
spec fn Crowd.has_written(
  self,
  lane: Int,
  before: Crowd,
  address: Int,
  count: Int,
  number: u32,
) -> Bool {
  every at in 0..@memory.size {
    @byte(lane, at)
      == if address <= at < address + count {
        digit(number, at - address)
      } else {
        before.byte(lane, at)
      }
  }
}

spec fn digit(number: u32, index: Int) -> u8 {
  opaque

  model.stored(:store32, number).get(index) else 0
}

// Whether each lane has copied this much of its file into memory, and done nothing else.
spec fn Crowd.has_copied(self, before: Crowd, address: Int, size: Int) -> Bool {
  @is_well_formed()
    and @has_same_members(before)
    and @registers == before.registers
    and @position == before.position
    and @rows.keeps_all_but(spare_row, before.rows)
    and every lane in 0..@rows.lane_count() {
      every at in 0..@memory.size {
        if address <= at < address + size {
          before.file(lane).get(@position + at - address) == @byte(lane, at)
        } else {
          @byte(lane, at) == before.byte(lane, at)
        }
      }
    }
}

spec fn Crowd.loaded(self, lane: Int, at: Int, width: Int) -> Int {
  low = @byte(lane, at) + if width > 1 { 0x100 * Int(@byte(lane, at + 1)) } else { 0 }
  low
    + if width > 2 {
      0x1_0000 * Int(@byte(lane, at + 2)) + 0x100_0000 * Int(@byte(lane, at + 3))
    } else {
      0
    }
}

// The number that the most significant `count` bytes of a read make.
spec fn leading_bytes(op: Op, file: [u8], position: Int, count: Int) -> Int {
  decreases count

  if count <= 0 { return 0 }
  at = position + if op is :read16_be | :read32_be { count - 1 } else { model.width(op) - count }
  256 * leading_bytes(op, file, position, count - 1) + (file.get(at) else 0)
}

// Where a lane has got to, when the crowd is about to run this address of a fork.
spec fn Crowd.fork_state(self, fork: forks.Fork, steps: Int, address: Int, lane: Int) -> State {
  at = max(@rows.cell(resume_row, lane), address)
  @state(lane, if 0 <= at < fork.end { u32(at) } else { fork.exit }, steps)
}

spec fn Crowd.is_in_fork(
  self,
  first: Crowd,
  reader: Program,
  start: u32,
  fork: forks.Fork,
  steps: Int,
  address: Int,
  lane: Int,
) -> Bool {
  runs.covers(
    reader,
    first.file(lane),
    first.state(lane, start, steps),
    @fork_state(fork, steps + 1, address, lane),
  )
}

spec fn Crowd.is_rough_step_from(
  self,
  before: Crowd,
  reader: Program,
  from: u32,
  steps_before: Int,
  to: u32,
  steps: Int,
) -> Bool {
  @has_same_setting(before)
    and @rows.lane_count() == before.rows.lane_count()
    and every lane in 0..@rows.lane_count() {
      @rows.cell(id_row, lane) == before.rows.cell(id_row, lane)
        and runs.is_rough_step(
          reader,
          before.file(lane),
          before.state(lane, from, steps_before),
          @state(lane, to, steps),
        )
    }
}

// Whether each lane has gone on from one that there was before.
spec fn Crowd.is_step_from(
  self,
  before: Crowd,
  reader: Program,
  from: u32,
  steps_before: Int,
  to: u32,
  steps: Int,
) -> Bool {
  every lane in 0..@rows.lane_count() {
    any origin in 0..before.rows.lane_count() {
      @rows.cell(id_row, lane) == before.rows.cell(id_row, origin)
        and runs.covers(
          reader,
          before.file(origin),
          before.state(origin, from, steps_before),
          @state(lane, to, steps),
        )
    }
  }
}

proof fn rough_step_covers(
  before: Crowd,
  agreed: Crowd,
  after: Crowd,
  reader: Program,
  from: u32,
  steps_before: Int,
  to: u32,
  steps: Int,
) {
  require agreed.is_part_of(before),
    after.is_rough_step_from(agreed, reader, from, steps_before, to, steps)
  claim after.is_step_from(before, reader, from, steps_before, to, steps)

  prove every lane in 0..after.rows.lane_count() {
    runs.covers(
      reader,
      agreed.file(lane),
      agreed.state(lane, from, steps_before),
      after.state(lane, to, steps),
    )
  } by {
    was = agreed.state(lane, from, steps_before)
    runs.covers_on(reader, agreed.file(lane), was, was, after.state(lane, to, steps))
  }
}

proof fn step_is_sound(
  before: Crowd,
  after: Crowd,
  reader: Program,
  start: State,
  from: u32,
  steps_before: Int,
  to: u32,
  steps: Int,
) {
  require before.is_sound(reader, start, from, steps_before), after.has_same_setting(before)
  require after.is_step_from(before, reader, from, steps_before, to, steps)
  claim after.is_sound(reader, start, to, steps)

  prove every lane in 0..after.rows.lane_count() {
    every origin in 0..before.rows.lane_count() {
      if runs.covers(
        reader,
        before.file(origin),
        before.state(origin, from, steps_before),
        after.state(lane, to, steps),
      ) {
        runs.covers(reader, before.file(origin), start, after.state(lane, to, steps))
      }
    }
  }
}

proof fn ending_is_true(
  ending: Ending,
  reader: Program,
  file: [u8],
  start: State,
  last: State,
  crowd_limit: Int,
) {
  require runs.covers(reader, file, start, last),
    ending.address == last.address,
    ending.calls == last.calls
  require if ending.outcome is :out_of_steps {
    last.steps > crowd_limit or (last.steps == crowd_limit and last.address < reader.code.size)
  } else if reader.code.get(last.address) is some(instruction) {
    model.stop(instruction, file, last) == ending.outcome
  } else {
    ending.outcome is :halted
  }

  claim ending.is_true_of(reader, file, start, crowd_limit)
}

proof fn range_is_kept(before: Crowd, after: Crowd, source: Source, low: Int, high: Int) {
  require after.is_part_of(before),
    any slot in 0..=program.zero_slot { before.registers[slot].row == source.row }
  require every lane in 0..before.rows.lane_count() {
    low <= before.rows.value(source, lane) <= high
  }

  claim every lane in 0..after.rows.lane_count() { low <= after.rows.value(source, lane) <= high }
}
