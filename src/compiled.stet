// Prepares a reader for `Machine.run_fast`.
//
// Each address gets an entry, which may stand for several instructions that begin there. So a run
// can pass between the fast machine and the plain one at any address.
import ./forks { Fork }
import ./loops { CountedLoop }
import ./program { Instruction, Op, Operand, Program, Register }

// The most instructions that one entry looks through, to find where a jump really leads.
pub const max_hops = 30

// Tables are large, so a huge reader's later comparisons go without.
const max_choices = 256

const mode_count = 4

pub type Action =
  | move
  | add
  | subtract
  | multiply
  | divide
  | remainder
  | bit_and
  | bit_or
  | bit_xor
  | shift_left
  | shift_right
  | load8
  | load16
  | load32
  | store8
  | store16
  | store32
  | jump
  | if_equal
  | if_unequal
  | if_below
  | if_at_most
  | if_above
  | if_at_least
  | call
  | leave
  | read8
  | read16
  | read32
  | read16_be
  | read32_be
  | read_block
  | skip
  | seek
  | tell
  | input_size
  | if_short
  | choose  // Several comparisons of one register with constants.
  | scan    // Reads a byte and chooses by it, for as long as that leads back here.
  // A comparison that only jumps over adding in a constant, as in a CRC. It takes no branch.
  | maybe
  | repeat  // The jump back in a loop that only counts.
  | stop    // The run ends here, which is left to the plain machine.

// Steps are only counted when the address jumps, since in between they go up along with it. So a
// jump's `cost` is the steps that it takes, less how far forward it goes.
pub data Jump { target: u32, cost: i32 }

pub data Entry {
  action: Action,
  is_watched: Bool = false,
  to: Register = 0,
  a: Operand = Operand {},
  b: Operand = Operand {},

  // For `scan`, this leads to its `read8`.
  jump: Jump = Jump { target: 0, cost: 0 },

  // For `choose` and `scan`, an index in `choices`, and for `repeat`, one in `counted_loops`.
  index: u32 = 0,
}

pub data Choice {
  // Where each value of a byte leads.
  jumps: [Jump; 256],
  passage: Passage?,
}

// Says that all but a few values lead straight back to a scan, at the same cost.
pub data Passage { exits: [u8; max_exits], cost: i32 }

pub const max_exits = 4

pub data Code {
  reader: Program,

  // If the reader has no load, then what it stores makes no difference, and may be left out.
  keeps_memory: Bool,

  // The instructions that the search for lengths has to see, so no entry may pass over them.
  is_watched: List<Bool>,

  // There's one more entry than the reader has instructions.
  entries: List<Entry> = [],
  choices: List<Choice> = [],
  counted_loops: List<CountedLoop> = [],

  // For a crowd, the fork that begins at each address.
  forks: List<Fork?>,
}

pub fn compile(reader: Program, keeps_memory: Bool = false, watched: [Bool] = []) -> Code {
  has_load = reader.code.any(instruction => instruction.op.is_load())
  is_watched = if watched.is_empty() { List.filled(reader.code.size, false) } else { copy watched }
  var code = Code {
    reader,
    keeps_memory: keeps_memory or has_load,
    is_watched,
    forks: List.filled_by(reader.code.size, at => forks.at(reader.code, at)),
  }

  for address in 0..reader.code.size {
    code.entries.push(Entry { ..code.entry_at(address), is_watched: code.is_watched[address] })
  }

  code.entries.push(Entry { action: :stop })
  code
}

fn Code.entry_at(edit self, address: Size) -> Entry {
  code = @reader.code[..]
  Instruction { op, to, a, b, target } = code[address]
  jump = @follow(address, target, 1, [])
  if loops.ending_at(@reader, address, @keeps_memory) is some(counted)
      and not @has_to_see_each_pass(target, address) {
    @counted_loops.push(counted)
    return Entry { action: :repeat, a, b, jump, index: u32(@counted_loops.size - 1) }
  }

  has_room = @choices.size < max_choices
  if has_room
      and byte_read(code, address) is some(at)
      and byte_read(code, address - 1) != at
      and not @is_watched[at]
      and @tested_at(at + 1) is not none {
    return @scan_entry(address, at)
  }

  if target == address + 2
      and @tested_at(address) is not none
      and code.get(address + 1) is some(next)
      and next.op is :add | :bit_or | :bit_xor
      and next.a == Operand { slot: next.to }
      and next.b.slot == program.zero_slot
      and not @is_watched[address + 1] {
    return range_test(:maybe, code[address], jump)
  }

  // Only the first comparison of a chain gets a table.
  if has_room
      and @tested_at(address) is some(subject)
      and @tested_at(address + 1) == subject
      and @tested_at(address - 1) != subject {
    return Entry {
      ..range_test(:choose, code[address], jump),
      index: @add_choice(address, address, subject, none),
    }
  }

  Entry { action: action_for(op), to, a, b, jump }
}

// A reader may keep a mode in a register, such as whether it's in a string, and test that along
// with each byte. Then `b` has that register and `mode_count`, and there's a choice for each of
// those modes, and one more for any other.
fn Code.scan_entry(edit self, address: Size, read_at: Size) -> Entry {
  to = @reader.code[read_at].to
  entry = Entry {
    action: :scan,
    to,
    jump: Jump { target: u32(read_at), cost: 0 },
    index: @add_choice(address, read_at + 1, to, none),
  }

  tested_next = @choices[entry.index].jumps.filter_map(jump => @tested_at(jump.target))
  slot = tested_next.first_where(register => register != to) else return entry
  for mode in 0..mode_count {
    _ = @add_choice(address, read_at + 1, to, Known { slot, value: u32(mode) })
  }

  @choices[entry.index..].rotate_left(1)
  Entry { ..entry, b: Operand { slot, offset: mode_count } }
}

// The entry's comparison holds if `a` is at most `b`. Its register is also in `to`.
fn range_test(action: Action, comparison: Instruction, jump: Jump) -> Entry {
  (offset, span) = try_range(comparison) else panic("it's with a constant")
  slot = comparison.a.slot
  Entry {
    action,
    to: Register(slot),
    a: Operand { slot, offset },
    b: Operand { offset: span },
    jump,
  }
}

// The search for lengths can follow a skipped loop's comparisons, as long as they're of counters
// that keep their origins, but nothing else that may note a length or outlast a pass.
fn Code.has_to_see_each_pass(self, top: Size, end: Size) -> Bool {
  for at in top..end {
    op = @reader.code[at].op
    if @is_watched[at] and (op is :multiply | :shift_left or op.is_store()) { return true }
  }

  false
}

// Finds a `read8` that's here, or just after a test that there's a byte left.
fn byte_read(code: [Instruction], address: Int) -> Size? {
  first = try code.get(address)
  at = if first.op is :if_short and first.a == Operand { offset: 1 } {
    address + 1
  } else {
    address
  }

  if code.get(at)?.op == :read8 { at } else { none }
}

// Returns the register that an instruction compares with a constant that a byte could have.
fn Code.tested_at(self, address: Int) -> Register? {
  instruction = try @reader.code.get(address)
  if @is_watched[address] or instruction.b.offset > 255 or try_range(instruction) is none {
    return none
  }

  Register.of(instruction.a.slot)
}

// Puts a comparison with a constant in the form `register + offset <= span`.
fn try_range(instruction: Instruction) -> (u32, u32)? {
  if instruction.b.slot != program.zero_slot { return none }
  constant = instruction.b.offset
  largest = u32.max_value()
  (first, last): (u32, u32) = match instruction.op {
    :if_equal => (constant, constant)
    :if_unequal => (constant +% 1, constant -% 1)
    :if_below if constant > 0 => (0, constant - 1)
    :if_at_most => (0, constant)
    :if_above if constant < largest => (constant + 1, largest)
    :if_at_least => (constant, largest)
    else => return none
  }

  (instruction.a.offset -% first, last -% first)
}

// The entry at `from` runs straight on to the comparison at `first_test`.
fn Code.add_choice(
  edit self,
  from: Size,
  first_test: Size,
  subject: Register,
  mode: Known?,
) -> u32 {
  var jumps = [Jump { target: 0, cost: 0 }; 256]
  for value in 0..256 {
    byte = Known { slot: subject, value: u32(value) }
    jumps[value] = @follow(from, first_test, first_test - from, [byte, mode else byte])
  }

  @choices.push(Choice { jumps, passage: passage_in(jumps, from) })
  u32(@choices.size - 1)
}

fn passage_in(jumps: [Jump; 256], from: Size) -> Passage? {
  // If there's a passage, then one of these few takes it.
  for usual in jumps[..max_exits + 1] {
    if usual.target != from { continue }
    others = List.filled_by(256, value => u8(value)).filter(value => jumps[value] != usual)
    if 1 <= others.size <= max_exits {
      var exits = [others[0]; max_exits]
      exits[..others.size].copy_from(others)
      return Passage { exits, cost: usual.cost }
    }
  }

  none
}

type Known { slot: program.Slot, value: u32 }

// Goes on from `start` through the jumps whose way is already known.
fn Code.follow(self, from: Size, start: Size, steps_taken: Size, known: [Known]) -> Jump {
  var at = start, steps = steps_taken
  while steps < max_hops {
    instruction = @reader.code.get(at) else break
    if instruction.op is :jump {
      at = instruction.target
    } else if known.first_where(one => one.slot == instruction.a.slot) is some(register)
        and not @is_watched[at]
        and try_range(instruction) is some((offset, span)) {
      at = if register.value +% offset <= span { instruction.target } else { at + 1 }
    } else {
      break
    }

    steps += 1
  }

  Jump { target: u32(at), cost: i32(steps - (at - from)) }
}

fn action_for(op: Op) -> Action {
  if op is :halt | :abort { return :stop }
  Action.from_name(op.name) else panic("{op.name} has no action")
}
