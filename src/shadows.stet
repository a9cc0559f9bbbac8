// Keeps a tag for each value in registers and memory, which says where the value came from.
//
// A reader may pack several values into one word, or split one into bytes. So each byte of memory
// knows which byte of which value it is. So do a register's, for as long as it's only moved, masked
// or shifted by whole bytes, or filled in where it has zeros.
import ./program { Op, Operand, Register, Registers, Slot }

pub trait Tag: Plain + Equal {
  // Whether the value owes nothing to the input.
  is_nothing(self) -> Bool
  is_field(self) -> Bool

  // The tag of `count` of the value's bytes, once they've been shifted down by `first` bytes.
  of_bytes(self, first: Lane, count: Count) -> Self

  // The tag of this value with another above it, if they're then one field, and in any case.
  joined_below(self, high: Self, lane: Lane) -> Self?
  mixed_below(self, high: Self, lane: Lane) -> Self
}

// Lanes are the bytes of a word, from the lowest.
pub type Lane = u8 where it < 4
pub type Count = Int where 1 <= it <= 4

data Cell<T> { whole: T, lane: Lane = 0 }

const slot_count = program.register_count + 1

pub type Shadow<T: Tag> {
  vacant: Cell<T>,
  tags: [T; slot_count],

  // A register that has no word of its own is simply the four bytes of its tag's value.
  has_word: [Bool; slot_count] = [false; slot_count],
  words: [[Cell<T>; 4]; slot_count],
  memory: List<Cell<T>>,
}

// With no memory, loads and stores are ignored.
pub fn of<T: Tag>(nothing: T, memory_size: program.MemorySize) -> Shadow<T> {
  vacant = Cell { whole: nothing }
  Shadow {
    vacant,
    tags: [nothing; slot_count],
    words: [[vacant; 4]; slot_count],
    memory: List.filled(memory_size, vacant),
  }
}

pub fn Shadow.cell_count(self) -> Int { @memory.size + 4 * slot_count }

pub inline fn Shadow.tag(self, slot: Slot) -> T { @tags[slot] }

pub inline fn Shadow.set(edit self, to: Register, tag: T) {
  @tags[to] = tag
  @has_word[to] = false
}

// The result of arithmetic gets this tag, unless its bytes show that it's one field or none.
pub inline fn Shadow.set_result(
  edit self,
  op: Op,
  to: Register,
  a: Operand,
  b: Operand,
  registers: Registers,
  tag: T,
) {
  has_words = @has_word[a.slot] or @has_word[b.slot]
  may_move_bytes = match op {
    :move | :add | :bit_or => has_words
    :shift_left | :shift_right => {
      b.value(registers) % 8 == 0 and (has_words or @tags[a.slot].is_field())
    }
    :bit_and | :multiply => has_words or @tags[a.slot].is_field() or @tags[b.slot].is_field()
    else => false
  }

  if not may_move_bytes or not @move_bytes(op, to, a, b, registers, tag) { @set(to, tag) }
}

// Returns false if the instruction does more than that.
fn Shadow.move_bytes(
  edit self,
  op: Op,
  to: Register,
  a: Operand,
  b: Operand,
  registers: Registers,
  tag: T,
) -> Bool {
  is_swapped = op is :bit_and | :multiply and @is_constant(a)
  (subject, other) = if is_swapped { (b, a) } else { (a, b) }
  number = other.value(registers)
  word = (match op {
    :move if a.offset == 0 => some(@word(a))
    :add | :bit_or => merged(@word(a), a.value(registers), @word(b), number)
    _ if not @is_constant(other) => none
    :bit_and if (number & 0x0101_0101) * 255 == number => @masked(subject, number)
    :multiply if number is 0x100 | 0x1_0000 | 0x100_0000 => {
      @shifted(subject, number.trailing_zeros() / 8)
    }
    :shift_left => @shifted(subject, number / 8)
    :shift_right => @shifted(subject, -Int(number / 8))
    else => none
  }) else return false

  // One value's tag already says what an instruction makes of it.
  has_words = @has_word[a.slot] or @has_word[b.slot]
  @set_word(to, word, if has_words { field_in(word) else tag } else { tag })
  true
}

inline fn Shadow.is_constant(self, operand: Operand) -> Bool {
  @tags[operand.slot].is_nothing() and not @has_word[operand.slot]
}

inline fn Shadow.set_word(edit self, to: Register, word: [Cell<T>; 4], tag: T) {
  @tags[to] = tag
  @has_word[to] = true
  @words[to] = word
}

inline fn Shadow.word(self, operand: Operand) -> [Cell<T>; 4] {
  if @has_word[operand.slot] and operand.offset == 0 { return @words[operand.slot] }
  var word = [@vacant; 4]
  for lane in 0..4 {
    word[lane] = Cell { whole: @tags[operand.slot], lane: Lane(lane) }
  }

  word
}

fn Shadow.masked(self, operand: Operand, mask: u32) -> [Cell<T>; 4] {
  var word = @word(operand)
  for lane, byte in mask.le_bytes() {
    if byte == 0 { word[lane] = @vacant }
  }

  word
}

fn Shadow.shifted(self, operand: Operand, lanes_up: Int) -> [Cell<T>; 4] {
  require -(1 << 32) < lanes_up < 1 << 32

  before = @word(operand)
  var word = [@vacant; 4]
  for lane in 0..4 {
    if before.get(lane - lanes_up) is some(cell) { word[lane] = cell }
  }

  word
}

// Returns none unless one word starts above the other, and each byte comes from just one of them.
fn merged<T: Tag>(a: [Cell<T>; 4], a_number: u32, b: [Cell<T>; 4], b_number: u32) -> [Cell<T>; 4]? {
  (a_start, b_start) = (start_of(a), start_of(b))
  if a_start == b_start { return none }
  var word = a
  for lane in 0..4 {
    // A value's leading zeros give way to the one that starts above it.
    is_from_b = not b[lane].whole.is_nothing()
      and (a[lane].whole.is_nothing() or (b[lane].lane, a_start) < (a[lane].lane, b_start))
    if is_from_b { word[lane] = b[lane] }
    lost = (if is_from_b { a_number } else { b_number }).le_bytes()[lane]
    if lost != 0 and not word[lane].whole.is_nothing() { return none }
  }

  word
}

inline fn start_of<T: Tag>(word: [Cell<T>; 4]) -> Int {
  word.find_where(cell => not cell.whole.is_nothing()) else 4
}

// Returns how many cells in a row, from this one, are the bytes of one value in their order.
inline fn run_at<T: Tag>(cells: [Cell<T>], start: Size) -> Count {
  require start < cells.size <= 4
  claim start + result <= cells.size

  first = cells[start]
  var count = 1
  while start + count < cells.size
      and cells[start + count].lane == first.lane + count
      and cells[start + count].whole == first.whole {
    count += 1
  }

  count
}

// Returns the tag of some bytes, and whether all of their pieces fit together.
fn assembled<T: Tag>(cells: [Cell<T>]) -> (T, Bool) {
  require 1 <= cells.size <= 4

  var lane: Int = run_at(cells, 0)
  var tag = cells[0].whole.of_bytes(cells[0].lane, lane), is_joined = true
  while lane < cells.size {
    count = run_at(cells, lane)
    high = cells[lane].whole.of_bytes(cells[lane].lane, count)
    if not high.is_nothing() {
      joined = tag.joined_below(high, Lane(lane))
      if joined is none { is_joined = false }
      tag = joined else tag.mixed_below(high, Lane(lane))
    }

    lane += count
  }

  (tag, is_joined)
}

inline fn field_in<T: Tag>(word: [Cell<T>; 4]) -> T? {
  (tag, is_joined) = assembled(word)
  if is_joined and (not tag.is_nothing() or start_of(word) == 4) { tag } else { none }
}

pub inline fn Shadow.load(edit self, to: Register, address: u32, width: Count) {
  cells = @memory.slice(address, address + width) else return @set(to, @vacant.whole)
  if cells[0].lane == 0 and run_at(cells, 0) == width {
    @set(to, if width == 4 { cells[0].whole } else { cells[0].whole.of_bytes(0, width) })
    return
  }

  var word = [@vacant; 4]
  word[..width].copy_from(cells)
  @set_word(to, word, assembled(word[..width]).0)
}

pub inline fn Shadow.store(edit self, address: u32, width: Count, stored: Operand) {
  if address + width > @memory.size { return }
  word = @word(stored)
  for lane in 0..width { @memory[address + lane] = word[lane] }
}

// Each byte becomes a value of its own.
pub inline fn Shadow.fill(edit self, address: u32, size: u32, tag_of: fn(u32) -> T) {
  if Int(address) + size > @memory.size { return }
  for i, edit cell in @memory[address..Int(address) + size] {
    cell = Cell { whole: tag_of(u32(i)) }
  }
}
