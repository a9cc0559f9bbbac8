// A leg sums up a part of the reader's run, so that a trial can leap over it.
//
// A snapshot is no use once the reader has seen a changed length, or has passed the cut. Yet the
// run then mostly goes the same way, with a few numbers that are off by the size of the cut. So a
// leg treats each number that it starts with as a variable. It says how far those may be off
// without changing its path, and how that carries over to the numbers that it ends with.
part proofs/leg

import ./input { Input, Span }
import ./machine { Machine, Steps }
import ./model { State }
import ./program { Program, Registers }
import ./runs

pub type Variable = u8

// This one is never off. Then come the registers, the position, the input's size and words of
// memory.
pub const fixed: Variable = 0
pub const position_variable: Variable = program.register_count + 1
pub const size_variable: Variable = program.register_count + 2
pub const first_word_variable = program.register_count + 3

// How far a variable is off.
type Off = Int where -(1 << 56) <= it <= 1 << 56

// How far a value is off: by as much as the variable in the low byte is, less the one in the high
// byte.
pub type Drift = u16

pub inline fn difference(plus: Variable, minus: Variable) -> Drift {
  claim result % 256 == plus and result / 256 == minus

  Drift(plus) | (Drift(minus) << 8)
}

pub inline fn parts(drift: Drift) -> (Variable, Variable) {
  claim result.0 == drift % 256 and result.1 == drift / 256

  (u8.wrap(drift), u8(drift >> 8))
}

pub inline fn negated(drift: Drift) -> Drift {
  claim result % 256 == drift / 256 and result / 256 == drift % 256

  drift.swap_bytes()
}

// Covers all of a leg's comparisons between values with these two drifts.
pub data Condition {
  a: Drift,
  b: Drift,

  // The least and greatest of each side's values. None may be off by so much that it wraps.
  least_a: u32 = u32.max_value(),
  greatest_a: u32 = 0,
  least_b: u32 = u32.max_value(),
  greatest_b: u32 = 0,

  // How far `a - b` may go down or up with every answer staying the same.
  room_below: Int = Int.max_value(),
  room_above: Int = Int.max_value(),
}

// All of a machine's state but its memory.
pub data Outline { address: u32, registers: Registers, calls: List<u32>, position: u32 }
  where calls.size <= machine.max_call_depth

pub data Leg {
  start: Outline,
  end: Outline,
  steps: Int,
  input_size: Size,

  // The file that it was surveyed on.
  base: ProofOnly<List<u8>>,

  // This has every byte that the leg reads, and the position that it starts at.
  span: Span,

  // The address and value of each word of memory that's a variable, and of each other byte that's
  // loaded before it's stored.
  words_loaded: List<(Size, u32)>,
  bytes_loaded: List<(Size, u8)>,

  // Variables that mustn't be off at all, as they're used for more than sums and comparisons.
  pinned: List<Variable>,
  conditions: List<Condition>,

  register_drifts: [Drift; program.register_count + 1],
  stored: List<(Size, List<u8>)>,
  stored_drifts: List<(Size, Drift)>,
} where 0 < steps <= machine.most_steps

// Takes the machine over the leg if it's sure to go that way, and returns whether it did. The input
// has to have the bytes of the leg's span, as far from the machine's position as they were from
// its.
pub fn Leg.leap(self, edit running: Machine, input: Input, step_limit: Steps) -> Bool {
  spec first = (old running).state()
  spec shift = first.position - @start.position

  proved require @is_within(running.memory.size)

  claim never panics
  claim running.memory.size == first.memory.size
  claim if not result { running == old running }
  claim if result {
    running.horizon == whole_file and running.steps > first.steps
  }

  claim every reader: Program {
    if result
        and @is_true_of(reader)
        and has_span(input.contents(), @base, @span.start, @span.end, shift) {
      running.follows(first, reader, input.contents())
    }
  }

  if running.address != @start.address or running.calls != @start.calls { return false }
  if @steps > step_limit - running.steps { return false }
  if @bytes_loaded.any(((address, byte)) => running.memory[address] != byte) { return false }

  offs = @offs_in(running, input.size())
  if @pinned.any(variable => off(variable, offs) != 0) { return false }
  if not @conditions.all(condition => condition.is_met(offs)) { return false }

  var registers = @end.registers
  for slot, drift in @register_drifts {
    invariant every one in 0..=program.zero_slot {
      registers[one]
        == if one < slot {
          shifted(@end.registers[one], @register_drifts[one], offs)
        } else {
          @end.registers[one]
        }
    }

    registers[slot] = drifted(registers[slot], drift, offs)
  }

  position = drifted(@end.position, position_variable, offs)
  running.land(@end.address, registers, @end.calls, position, @steps, (edit memory) => {
    write_pieces(@stored, edit memory)
    drift_words(@stored_drifts, offs, edit memory)
  })

  spec landing = Landing {
    leaper: Leaper { file: input.contents(), first, offs },
    last: running.state(),
  }

  prove every reader: Program {
    if @is_true_of(reader) and has_span(input.contents(), @base, @span.start, @span.end, shift) {
      running.follows(first, reader, input.contents())
    }
  } by {
    prove are_apart(@stored_drifts) by { unfold @is_true_of(reader) }
    leap_leads(self, reader, landing)
  }

  true
}

// Returns how far each variable is off.
inline fn Leg.offs_in(self, running: Machine, input_size: Size) -> List<Off> {
  proved require @is_within(running.memory.size)
  claim result.size == first_word_variable + @words_loaded.size and result[fixed] == 0
  claim every slot in 0..program.register_count {
    result[slot + 1] == running.registers[slot] - @start.registers[slot]
  }

  claim result[position_variable] == running.position - @start.position
  claim result[size_variable] == input_size - @input_size
  claim every index, (address, word) in @words_loaded {
    result[first_word_variable + index] == word_at(running.memory, address) - word
  }

  var offs: List<Off> = [0]
  for slot in 0..program.register_count {
    offs.push(Int(running.registers[slot]) - @start.registers[slot])
  }

  offs.push(Int(running.position) - @start.position)
  offs.push(input_size - @input_size)
  for (address, word) in @words_loaded { offs.push(Int(running.memory.load_le32(address)) - word) }

  offs
}

inline fn write_pieces(pieces: [(Size, List<u8>)], edit memory: [u8]) {
  proved require stores_within(pieces, memory.size)
  claim memory == with_pieces(old memory, pieces)

  for (address, bytes) in pieces { memory[address..address + bytes.size].copy_from(bytes) }
}

inline fn drift_words(words: [(Size, Drift)], offs: [Off], edit memory: [u8]) {
  proved require every (at, _) in words { at + 4 <= memory.size }
  claim if are_apart(words) and offs.first() == 0 { has_drifted(memory, old memory, words, offs) }

  for done, (address, drift) in words {
    invariant if are_apart(words) and offs.first() == 0 {
      has_drifted(memory, old memory, words[..done], offs)
    }

    memory.store_le32(address, drifted(memory.load_le32(address), drift, offs))
  }
}

fn off(variable: Variable, offs: [Off]) -> Off { offs.get(variable) else 0 }

fn amount(drift: Drift, offs: [Off]) -> Int {
  claim -(1 << 57) <= result <= 1 << 57
  claim if offs.first() == 0 { result == drift_in(drift, offs) }

  (plus, minus) = parts(drift)
  off(plus, offs) - off(minus, offs)
}

// This wraps, as the reader's sums did.
fn drifted(value: u32, drift: Drift, offs: [Off]) -> u32 {
  claim if offs.first() == 0 { result == shifted(value, drift, offs) }

  u32.wrap(value + amount(drift, offs))
}

fn Condition.is_met(self, offs: [Off]) -> Bool {
  claim if result and offs.first() == 0 { @holds(offs) }

  (off_a, off_b) = (amount(@a, offs), amount(@b, offs))
  @least_a + off_a >= 0
    and @least_b + off_b >= 0
    and max(@greatest_a + off_a, @greatest_b + off_b) <= u32.max_value()
    and off_b - off_a <= @room_below
    and off_a - off_b <= @room_above
}
