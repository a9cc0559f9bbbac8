// Numbers that differ from one trial of a crowd to the next, laid out for vector instructions.
import ./model
import ./program { Op }

pub const max_lanes = 256
pub const lanes_per_group = 16
pub const max_groups = max_lanes / lanes_per_group

pub type GroupCount = Int where 0 <= it <= max_groups

// The registers come first. The row after them is all zeros, as the machine's extra slot is.
pub const zero_row = program.zero_slot

// For a value that's being worked out.
pub const spare_row = zero_row + 1

// The address that each lane is waiting to go on from, where they've gone different ways.
pub const resume_row = zero_row + 2

// Where each lane's cut starts.
pub const seam_row = zero_row + 3

// The index of each lane's change.
pub const id_row = zero_row + 4

pub const row_count = id_row + 1

pub type RowIndex = u8 where it < row_count

// Stands for a row plus a constant. So a value that's the same in all lanes is from `zero_row`.
pub data Source { row: RowIndex = zero_row, offset: u32 = 0 }

pub inline fn Source.is_shared(self) -> Bool { @row == zero_row }

type Group = [u32; lanes_per_group]

// Any lanes that are left over in the last group are copies of the first lane, so they do no harm.
pub type Rows {
  all: [[Group; max_groups]; row_count] = [[[0; lanes_per_group]; max_groups]; row_count],
  groups: GroupCount = 0,
}

pub spec fn Rows.cell(self, row: Int, lane: Int) -> u32 {
  opaque

  if not (0 <= row < row_count and 0 <= lane < max_lanes) { return 0 }
  @all[row][lane / lanes_per_group][lane % lanes_per_group]
}

pub spec fn Rows.value(self, source: Source, lane: Int) -> u32 {
  @cell(source.row, lane) +% source.offset
}

// Whether only this row differs from how it was.
pub spec fn Rows.keeps_all_but(self, changed: Int, before: Rows) -> Bool {
  @lane_count() == before.lane_count() and every row in 0..row_count {
    if row != changed {
      every lane in 0..max_lanes { @cell(row, lane) == before.cell(row, lane) }
    }
  }
}

// Whether a lane runs the instruction at this address, and isn't waiting for a later one.
pub spec fn Rows.is_running(self, lane: Int, address: Int) -> Bool {
  @cell(resume_row, lane) <= address
}

pub fn Rows.new() -> Rows {
  claim every row in 0..row_count {
    every lane in 0..max_lanes { result.cell(row, lane) == 0 }
  }

  Rows {}
}

pub fn Rows.lane_count(self) -> Size { @groups * lanes_per_group }

pub fn Rows.use_lanes(edit self, count: Size) {
  require count <= max_lanes
  claim count <= @lane_count() < count + lanes_per_group
  claim every row in 0..row_count {
    every lane in 0..max_lanes { @cell(row, lane) == (old self).cell(row, lane) }
  }

  @groups = GroupCount(count.ceil_div(lanes_per_group))
}

pub inline fn Rows.get(self, source: Source, lane: Size) -> u32 {
  proved require lane < max_lanes
  claim result == @value(source, lane)

  @all[source.row][lane / lanes_per_group][lane % lanes_per_group] +% source.offset
}

pub inline fn Rows.set(edit self, row: RowIndex, lane: Size, value: u32) {
  proved require lane < max_lanes
  claim @keeps_all_but(row, old self)
  claim every one in 0..max_lanes {
    @cell(row, one) == if one == lane { value } else { (old self).cell(row, one) }
  }

  @all[row][lane / lanes_per_group][lane % lanes_per_group] = value
}

pub fn Rows.copy_lane(edit self, from: Size, to: Size) {
  require from < max_lanes, to < max_lanes
  claim @lane_count() == (old self).lane_count()
  claim every row in 0..row_count {
    every lane in 0..max_lanes {
      @cell(row, lane) == (old self).cell(row, if lane == to { from } else { lane })
    }
  }

  for row in 0..row_count {
    invariant every one in 0..row_count {
      every lane in 0..max_lanes {
        @cell(one, lane) == (old self).cell(one, if lane == to and one < row { from } else { lane })
      }
    }

    @set(RowIndex(row), to, @get(Source { row: RowIndex(row) }, from))
  }
}

inline fn Rows.group(self, source: Source, index: Size) -> Group {
  claim every k in 0..lanes_per_group { result[k] == @all[source.row][index][k] +% source.offset }

  var values = @all[source.row][index]
  for k in 0..lanes_per_group { values[k] = values[k] +% source.offset }
  values
}

pub inline fn Rows.combine(edit self, to: RowIndex, a: Source, b: Source, f: fn(u32, u32) -> u32) {
  claim @keeps_all_but(to, old self)
  claim every lane in 0..@lane_count() {
    @cell(to, lane) == f((old self).value(a, lane), (old self).value(b, lane))
  }

  for index in 0..@groups {
    invariant @is_done_up_to(to, index, old self)
    invariant every done in 0..index {
      every k in 0..lanes_per_group {
        @all[to][done][k]
          == f((old @all)[a.row][done][k] +% a.offset, (old @all)[b.row][done][k] +% b.offset)
      }
    }

    var values = @group(a, index)
    others = @group(b, index)
    for k in 0..lanes_per_group { values[k] = f(values[k], others[k]) }
    @all[to][index] = values
  }
}

spec fn Rows.is_done_up_to(self, to: Int, index: Int, before: Rows) -> Bool {
  @groups == before.groups and every row in 0..row_count {
    every one in 0..max_groups {
      if row != to or one >= index { @all[row][one] == before.all[row][one] }
    }
  }
}

// Like `combine`, but a lane that's waiting for a later address than this keeps its value in
// `kept`. `f` also gets that value.
inline fn Rows.combine_at(
  edit self,
  address: u32,
  to: RowIndex,
  kept: Source,
  a: Source,
  b: Source,
  f: fn(u32, u32, u32) -> u32,
) {
  spec before = old self
  claim @keeps_all_but(to, before)
  claim every lane in 0..@lane_count() {
    @cell(to, lane)
      == if before.is_running(lane, address) {
        f(before.value(a, lane), before.value(b, lane), before.value(kept, lane))
      } else {
        before.value(kept, lane)
      }
  }

  for index in 0..@groups {
    invariant @is_done_up_to(to, index, before)
    invariant every done in 0..index {
      every k in 0..lanes_per_group {
        old_value = before.all[kept.row][done][k] +% kept.offset
        @all[to][done][k]
          == if before.all[resume_row][done][k] <= address {
            f(
              before.all[a.row][done][k] +% a.offset,
              before.all[b.row][done][k] +% b.offset,
              old_value,
            )
          } else {
            old_value
          }
      }
    }

    var values = @group(kept, index)
    (firsts, seconds, resumes) = (@group(a, index), @group(b, index), @all[resume_row][index])
    for k in 0..lanes_per_group {
      result = f(firsts[k], seconds[k], values[k])
      values[k] = if resumes[k] <= address { result } else { values[k] }
    }

    @all[to][index] = values
  }
}

pub simd fn Rows.is_same_in_all(self, source: Source) -> Bool {
  claim if result {
    every lane in 0..@lane_count() { @cell(source.row, lane) == @cell(source.row, 0) }
  }

  first = @all[source.row][0][0]
  var differences = [u32(0); lanes_per_group]
  for index in 0..@groups {
    invariant every k in 0..lanes_per_group {
      if differences[k] == 0 {
        every done in 0..index { @all[source.row][done][k] == first }
      }
    }

    for k in 0..lanes_per_group { differences[k] |= @all[source.row][index][k] ^ first }
  }

  differences == [0; lanes_per_group]
}

// The next four have a case for each op, so that each gets a vector loop of its own.
pub simd fn Rows.compute(edit self, op: Op, to: RowIndex, a: Source, b: Source) {
  require op.is_arithmetic()
  proved require if op is :divide | :remainder {
    every lane in 0..@lane_count() { @value(b, lane) > 0 }
  }

  claim @keeps_all_but(to, old self)
  claim every lane in 0..@lane_count() {
    @cell(to, lane) == model.computed(op, (old self).value(a, lane), (old self).value(b, lane))
  }

  match op {
    :move => @combine(to, a, b, (x, y) => Op.move.result(x, y))
    :add => @combine(to, a, b, (x, y) => Op.add.result(x, y))
    :subtract => @combine(to, a, b, (x, y) => Op.subtract.result(x, y))
    :multiply => @combine(to, a, b, (x, y) => Op.multiply.result(x, y))
    :bit_and => @combine(to, a, b, (x, y) => Op.bit_and.result(x, y))
    :bit_or => @combine(to, a, b, (x, y) => Op.bit_or.result(x, y))
    :bit_xor => @combine(to, a, b, (x, y) => Op.bit_xor.result(x, y))
    :shift_left => @combine(to, a, b, (x, y) => Op.shift_left.result(x, y))
    :shift_right => @combine(to, a, b, (x, y) => Op.shift_right.result(x, y))
    else => for lane in 0..@lane_count() {
      invariant @keeps_all_but(to, old self)
      invariant every one in 0..max_lanes {
        @cell(to, one)
          == if one < lane {
            model.computed(op, (old self).value(a, one), (old self).value(b, one))
          } else {
            (old self).cell(to, one)
          }
      }

      @set(to, lane, op.result(@get(a, lane), @get(b, lane)))
    }
  }
}

// This can't divide, as a lane that's waiting may have a 0.
pub simd fn Rows.compute_at(
  edit self,
  address: u32,
  op: Op,
  to: RowIndex,
  kept: Source,
  a: Source,
  b: Source,
) {
  proved require op.is_arithmetic() and op is not :divide | :remainder
  claim @keeps_all_but(to, old self)
  claim every lane in 0..@lane_count() {
    @cell(to, lane)
      == if (old self).is_running(lane, address) {
        model.computed(op, (old self).value(a, lane), (old self).value(b, lane))
      } else {
        (old self).value(kept, lane)
      }
  }

  match op {
    :move => @compute_one_at(address, :move, to, kept, a, b)
    :add => @compute_one_at(address, :add, to, kept, a, b)
    :subtract => @compute_one_at(address, :subtract, to, kept, a, b)
    :multiply => @compute_one_at(address, :multiply, to, kept, a, b)
    :bit_and => @compute_one_at(address, :bit_and, to, kept, a, b)
    :bit_or => @compute_one_at(address, :bit_or, to, kept, a, b)
    :bit_xor => @compute_one_at(address, :bit_xor, to, kept, a, b)
    :shift_left => @compute_one_at(address, :shift_left, to, kept, a, b)
    :shift_right => @compute_one_at(address, :shift_right, to, kept, a, b)
    else => panic("only arithmetic that can't fault is done for some lanes alone")
  }
}

// Sets a row to `yes` where a comparison holds, and elsewhere to 0.
pub simd fn Rows.compare(edit self, op: Op, to: RowIndex, a: Source, b: Source, yes: u32) {
  proved require op.is_comparison()
  claim @keeps_all_but(to, old self)
  claim every lane in 0..@lane_count() {
    @cell(to, lane)
      == if model.jumps(op, (old self).value(a, lane), (old self).value(b, lane)) { yes } else { 0 }
  }

  match op {
    :if_equal => @compare_one(:if_equal, to, a, b, yes)
    :if_unequal => @compare_one(:if_unequal, to, a, b, yes)
    :if_below => @compare_one(:if_below, to, a, b, yes)
    :if_at_most => @compare_one(:if_at_most, to, a, b, yes)
    :if_above => @compare_one(:if_above, to, a, b, yes)
    :if_at_least => @compare_one(:if_at_least, to, a, b, yes)
    else => panic("it isn't a comparison")
  }
}

// Has the lanes that take the jump at this address wait for its target.
pub simd fn Rows.jump_at(edit self, address: u32, op: Op, a: Source, b: Source, target: u32) {
  proved require op is :jump or op.is_comparison()
  claim @keeps_all_but(resume_row, old self)
  claim every lane in 0..@lane_count() {
    is_taken = (old self).is_running(lane, address)
      and model.jumps(op, (old self).value(a, lane), (old self).value(b, lane))
    @cell(resume_row, lane) == if is_taken { target } else { (old self).cell(resume_row, lane) }
  }

  match op {
    :jump => @jump_one_at(address, :jump, a, b, target)
    :if_equal => @jump_one_at(address, :if_equal, a, b, target)
    :if_unequal => @jump_one_at(address, :if_unequal, a, b, target)
    :if_below => @jump_one_at(address, :if_below, a, b, target)
    :if_at_most => @jump_one_at(address, :if_at_most, a, b, target)
    :if_above => @jump_one_at(address, :if_above, a, b, target)
    :if_at_least => @jump_one_at(address, :if_at_least, a, b, target)
    else => panic("it isn't a jump")
  }
}

inline fn Rows.compute_one_at(
  edit self,
  address: u32,
  op: Op,
  to: RowIndex,
  kept: Source,
  a: Source,
  b: Source,
) {
  @combine_at(address, to, kept, a, b, (x, y, _) => op.result(x, y))
}

inline fn Rows.compare_one(edit self, op: Op, to: RowIndex, a: Source, b: Source, yes: u32) {
  @combine(to, a, b, (x, y) => if op.holds(x, y) { yes } else { 0 })
}

inline fn Rows.jump_one_at(edit self, address: u32, op: Op, a: Source, b: Source, target: u32) {
  @combine_at(address, resume_row, Source { row: resume_row }, a, b, (x, y, resume) => {
    if op.holds(x, y) { target } else { resume }
  })
}
