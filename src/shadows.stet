// Keeps a tag for each value in registers and memory, which says where the value came from.
//
// A reader may pack several values into one word, or split one into bytes. So each byte of memory
// knows which byte of which value it is. So do a register's, for as long as it's only moved, masked
// or shifted by whole bytes, or filled in where it has zeros.
import ./program { Op, Operand, Register, Registers, Slot }

pub trait Tag: Plain + Equal {
  // Whether the value owes nothing to the input.
  is_nothing(self) -> Bool
  is_field(self) -> Bool
  width(self) -> Size

  // The tag of `count` of the value's bytes, once they've been shifted down by `first` bytes.
  of_bytes(self, first: Lane, count: Count) -> Self

  // The tag of this value with another above it, if they're then one field, and in any case.
  joined_below(self, high: Self, lane: Lane) -> Self?
  mixed_below(self, high: Self, lane: Lane) -> Self
}

// Lanes are the bytes of a word, from the lowest.
pub type Lane = u8 where it < 4
pub type Count = Int where 1 <= it <= 4

data Cell<T> { whole: T, lane: Lane = 0 }

const slot_count = program.register_count + 1

pub type Shadow<T: Tag> {
  vacant: Cell<T>,
  tags: [T; slot_count],

  // A register that has no word of its own is simply the four bytes of its tag's value.
  has_word: [Bool; slot_count] = [false; slot_count],
  words: [[Cell<T>; 4]; slot_count],
  memory: List<Cell<T>>,

  // A byte for each cell of memory. Storing a whole word of one value stamps it with `whole_word`,
  // so that it can be loaded without comparing its cells. Any other write leaves zeros.
  stamps: List<u8>,
}
  claim @stamps.size == @memory.size

// The bytes 1, 2, 3 and 4. None is 0 and they all differ, so a load only finds this if it lines up
// with one store, of which nothing has been overwritten.
const whole_word = 0x0403_0201

// With no memory, loads and stores are ignored.
pub fn of<T: Tag>(nothing: T, memory_size: program.MemorySize) -> Shadow<T> {
  vacant = Cell { whole: nothing }
  Shadow {
    vacant,
    tags: [nothing; slot_count],
    words: [[vacant; 4]; slot_count],
    memory: List.filled(memory_size, vacant),
    stamps: List.filled(memory_size, u8(0)),
  }
}

pub fn Shadow.cell_count(self) -> Int { @memory.size + 4 * slot_count }

pub inline fn Shadow.tag(self, slot: Slot) -> T { @tags[slot] }

// Whether a register has a field, or may have parts of some.
pub inline fn Shadow.may_have_field(self, slot: Slot) -> Bool {
  @tags[slot].is_field() or @has_word[slot]
}

pub inline fn Shadow.set(edit self, to: Register, tag: T) {
  @tags[to] = tag
  @has_word[to] = false
}

// The result of arithmetic gets this tag, unless its bytes show that it's one field or none.
pub inline fn Shadow.set_result(
  edit self,
  op: Op,
  to: Register,
  a: Operand,
  b: Operand,
  registers: Registers,
  tag: T,
) {
  match op {
    :move if @has_word[a.slot] and a.offset == 0 => @shift(to, a, 0, tag)
    :add | :bit_or if @has_word[a.slot] or @has_word[b.slot] => @merge(to, a, b, registers, tag)
    :bit_and | :multiply | :shift_left | :shift_right => {
      has_moved = @move_bytes(op, to, a, b, registers, tag)
        or (op is :bit_and | :multiply and @move_bytes(op, to, b, a, registers, tag))
      if not has_moved { @set(to, tag) }
    }
    else => @set(to, tag)
  }
}

// Returns false unless the second operand is a constant that masks or shifts whole bytes.
inline fn Shadow.move_bytes(
  edit self,
  op: Op,
  to: Register,
  a: Operand,
  b: Operand,
  registers: Registers,
  tag: T,
) -> Bool {
  if not @may_have_field(a.slot) { return false }
  if @has_word[b.slot] or not @tags[b.slot].is_nothing() { return false }
  number = b.value(registers)
  match op {
    :bit_and if (number & 0x0101_0101) * 255 == number => @mask(to, a, number, tag)
    :multiply if number is 0x100 | 0x1_0000 | 0x100_0000 => {
      @shift(to, a, number.trailing_zeros() / 8, tag)
    }
    :shift_left if number % 8 == 0 => @shift(to, a, number / 8, tag)
    :shift_right if number % 8 == 0 => @shift(to, a, -Int(number / 8), tag)
    else => return false
  }

  true
}

inline fn Shadow.cell(self, operand: Operand, lane: Lane) -> Cell<T> {
  if @has_word[operand.slot] and operand.offset == 0 { return @words[operand.slot][lane] }
  Cell { whole: @tags[operand.slot], lane }
}

// Call this once a register's word is in place. If that's made of just one value, or of two that
// were seen to join, then the tag already says what it is.
inline fn Shadow.finish_word(edit self, to: Register, tag: T, is_tag_enough: Bool) {
  @tags[to] = if is_tag_enough { tag } else { field_in(@words[to]) else tag }
  @has_word[to] = true
}

fn Shadow.mask(edit self, to: Register, operand: Operand, mask: u32, tag: T) {
  for lane, byte in mask.le_bytes() {
    @words[to][lane] = if byte == 0 { @vacant } else { @cell(operand, Lane(lane)) }
  }

  @finish_word(to, tag, is_tag_enough: not @has_word[operand.slot])
}

fn Shadow.shift(edit self, to: Register, operand: Operand, lanes_up: Int, tag: T) {
  require -(1 << 32) < lanes_up < 1 << 32

  // The operand may be the same register, so each byte is read before it's written.
  for index in 0..4 {
    lane = if lanes_up > 0 { 3 - index } else { index }
    @words[to][lane] = if Lane.of(lane - lanes_up) is some(from) {
      @cell(operand, from)
    } else {
      @vacant
    }
  }

  @finish_word(to, tag, is_tag_enough: not @has_word[operand.slot])
}

// The bytes are only followed if one value starts above the other, and each is from just one.
fn Shadow.merge(edit self, to: Register, a: Operand, b: Operand, registers: Registers, tag: T) {
  (a_start, b_start) = (@start_of(a), @start_of(b))
  if a_start == b_start { return @set(to, tag) }
  for index in 0..4 {
    (first, second) = (@cell(a, Lane(index)), @cell(b, Lane(index)))

    // A value's leading zeros give way to the one that starts above it.
    is_second = not second.whole.is_nothing()
      and (first.whole.is_nothing() or (second.lane, a_start) < (first.lane, b_start))
    (kept, lost) = if is_second { (second, a) } else { (first, b) }
    if lost.value(registers).le_bytes()[index] != 0 and not kept.whole.is_nothing() {
      return @set(to, tag)
    }

    @words[to][index] = kept
  }

  is_joined = [tag, @tags[a.slot], @tags[b.slot]].all(one => one.is_field())
    and tag.width() == @tags[a.slot].width() + @tags[b.slot].width()
  @finish_word(to, tag, is_tag_enough: is_joined)
}

inline fn Shadow.start_of(self, operand: Operand) -> Int {
  for lane in 0..4 {
    if not @cell(operand, Lane(lane)).whole.is_nothing() { return lane }
  }

  4
}

// Returns how many cells in a row, from this one, are the bytes of one value in their order.
inline fn run_at<T: Tag>(cells: [Cell<T>], start: Size) -> Count {
  require start < cells.size <= 4
  claim start + result <= cells.size

  first = cells[start]
  var count = 1
  while start + count < cells.size
      and cells[start + count].lane == first.lane + count
      and cells[start + count].whole == first.whole {
    count += 1
  }

  count
}

// Returns the tag of some bytes, and whether all of their pieces fit together.
fn assembled<T: Tag>(cells: [Cell<T>]) -> (T, Bool) {
  require 1 <= cells.size <= 4

  var lane: Int = run_at(cells, 0)
  var tag = cells[0].whole.of_bytes(cells[0].lane, lane), is_joined = true
  while lane < cells.size {
    count = run_at(cells, lane)
    high = cells[lane].whole.of_bytes(cells[lane].lane, count)
    if not high.is_nothing() {
      joined = tag.joined_below(high, Lane(lane))
      if joined is none { is_joined = false }
      tag = joined else tag.mixed_below(high, Lane(lane))
    }

    lane += count
  }

  (tag, is_joined)
}

inline fn field_in<T: Tag>(word: [Cell<T>; 4]) -> T? {
  (tag, is_joined) = assembled(word)
  if is_joined and (not tag.is_nothing() or word.all(cell => cell.whole.is_nothing())) {
    tag
  } else {
    none
  }
}

pub inline fn Shadow.load(edit self, to: Register, address: u32, width: Count) {
  if width == 4 and @stamps.le32(address) == whole_word {
    @set(to, @memory[address].whole)
  } else {
    @load_bytes(to, address, width)
  }
}

inline fn Shadow.load_bytes(edit self, to: Register, address: u32, width: Count) {
  cells = @memory.slice(address, address + width) else return @set(to, @vacant.whole)
  if cells[0].lane == 0 and run_at(cells, 0) == width {
    @set(to, cells[0].whole.of_bytes(0, width))
    return
  }

  for lane in 0..4 { @words[to][lane] = cells.get(lane) else @vacant }
  @finish_word(to, assembled(cells).0, is_tag_enough: true)
}

pub inline fn Shadow.store(edit self, address: u32, width: Count, stored: Operand) {
  if address + width > @memory.size { return }
  for lane in 0..width { @memory[address + lane] = @cell(stored, Lane(lane)) }
  if width == 4 and not @has_word[stored.slot] {
    @stamps.store_le32(address, whole_word)
  } else {
    @stamps[address..address + width].fill(0)
  }
}

// Each byte becomes a value of its own.
pub inline fn Shadow.fill(edit self, address: u32, size: u32, tag_of: fn(u32) -> T) {
  end = Int(address) + size
  if end > @memory.size { return }
  for i, edit cell in @memory[address..end] { cell = Cell { whole: tag_of(u32(i)) } }
  @stamps[address..end].fill(0)
}
