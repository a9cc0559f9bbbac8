// Prepares a reader for `Machine.run_fast`.
//
// Each address gets an entry, which may stand for several instructions that begin there. So a run
// can pass between the fast machine and the plain one at any address.
part proofs/compiled

import ./forks { Fork }
import ./loops { CountedLoop }
import ./model { State }
import ./program { Instruction, Op, Operand, Program, Register, Registers }
import ./runs

// The most instructions that one entry looks through, to find where a jump really leads.
pub const max_hops = 30

// Tables are large, so a huge reader's later comparisons go without.
const max_choices = 256

const mode_count = 4

pub type Action =
  | move
  | add
  | subtract
  | multiply
  | divide
  | remainder
  | bit_and
  | bit_or
  | bit_xor
  | shift_left
  | shift_right
  | load8
  | load16
  | load32
  | store8
  | store16
  | store32
  | jump
  | if_equal
  | if_unequal
  | if_below
  | if_at_most
  | if_above
  | if_at_least
  | call
  | leave
  | read8
  | read16
  | read32
  | read16_be
  | read32_be
  | read_block
  | skip
  | seek
  | tell
  | input_size
  | if_short
  | choose  // Several comparisons of one register with constants.
  | scan    // Reads a byte and chooses by it, for as long as that leads back here.
  // A comparison that only jumps over adding in a constant, as in a CRC. It takes no branch.
  | maybe
  | repeat  // The jump back in a loop that only counts.
  | stop    // The run ends here, which is left to the plain machine.

// Steps are only counted when the address jumps, since in between they go up along with it. So a
// jump's `cost` is the steps that it takes, less how far forward it goes.
pub data Jump { target: u32, cost: i32 }

pub data Entry {
  action: Action,
  is_watched: Bool = false,
  to: Register = 0,
  a: Operand = Operand {},
  b: Operand = Operand {},

  // For `scan`, this leads to its `read8`.
  jump: Jump = Jump { target: 0, cost: 0 },

  // For `choose` and `scan`, an index in `choices`, and for `repeat`, one in `counted_loops`.
  index: u32 = 0,
}

pub data Choice {
  // Where each value of a byte leads.
  jumps: [Jump; 256],
  passage: Passage?,
}

// Says that all but a few values lead straight back to a scan, at the same cost.
pub data Passage { exits: [u8; max_exits], cost: i32 }

pub const max_exits = 4

pub type Code {
  pub readonly reader: Program,

  // If the reader has no load, then what it stores makes no difference, and may be left out.
  pub readonly keeps_memory: Bool,
  pub readonly entries: List<Entry>,
  pub readonly choices: List<Choice>,
  pub readonly counted_loops: List<CountedLoop>,

  // For a crowd, the fork that begins at each address.
  pub readonly forks: List<Fork?>,
}
  claim @keeps_memory or runs.has_no_load(@reader)
  claim @entries.size == @reader.code.size + 1 and @forks.size == @reader.code.size
  claim every address, entry in @entries {
    entry.is_at(@reader, address, @keeps_memory, @choices, @counted_loops)
  }
  claim every address, fork in @forks {
    if fork is some(one) { one.is_at(@reader.code, address) }
  }

type Draft {
  reader: Program,
  keeps_memory: Bool,

  // The instructions that the search for lengths has to see, so no entry may pass over them.
  is_watched: List<Bool>,
  choices: List<Choice> = [],
  counted_loops: List<CountedLoop> = [],
} where is_watched.size == reader.code.size

pub fn compile(reader: Program, keeps_memory: Bool = false, watched: [Bool] = []) -> Code {
  require watched.is_empty() or watched.size == reader.code.size
  claim never panics
  claim terminates
  claim result.reader == reader

  has_load = reader.code.any(instruction => instruction.op.is_load())
  is_watched = if watched.is_empty() { List.filled(reader.code.size, false) } else { copy watched }
  var draft = Draft { reader, keeps_memory: keeps_memory or has_load, is_watched }
  var entries = List<Entry>()
  for address in 0..reader.code.size {
    invariant draft.reader == reader and draft.keeps_memory == (keeps_memory or has_load)
    invariant entries.size == address and every at, entry in entries { draft.is_right(at, entry) }

    spec before = draft
    entry = draft.entry_at(address)
    prove every at, earlier in entries { draft.is_right(at, earlier) } by {
      entry_stays_right(before, draft, at, earlier)
    }

    entries.push(Entry { ..entry, is_watched: draft.is_watched[address] })
    prove draft.is_right(address, entries[address]) by {
      unfold entry.is_at(reader, address, draft.keeps_memory, draft.choices, draft.counted_loops)
      unfold entries[address].is_at(
        reader, address, draft.keeps_memory, draft.choices, draft.counted_loops,
      )
    }
  }

  entries.push(Entry { action: :stop })
  Draft { choices, counted_loops, .. } = take draft
  Code {
    reader,
    keeps_memory: keeps_memory or has_load,
    entries,
    choices,
    counted_loops,
    forks: List.filled_by(reader.code.size, at => forks.at(reader.code, at)),
  }
}

fn Draft.entry_at(edit self, address: Size) -> Entry {
  require address < @reader.code.size
  claim @extends(old self) and @is_right(address, result)

  code = @reader.code[..]
  Instruction { op, to, a, b, target } = code[address]
  jump = @follow(address, target, 1, [])
  proof unfold jump.is_from(@reader, address)
  prove jump.is_from(@reader, address)
  if loops.ending_at(@reader, address, @keeps_memory) is some(counted)
      and not @has_to_see_each_pass(target, address) {
    @counted_loops.push(counted)
    return Entry { action: :repeat, a, b, jump, index: u32(@counted_loops.size - 1) }
  }

  has_room = @choices.size < max_choices
  if has_room
      and byte_read(code, address) is some(at)
      and byte_read(code, address - 1) != at
      and not @is_watched[at]
      and @tested_at(at + 1) is not none {
    return @scan_entry(address, at)
  }

  if target == address + 2
      and @tested_at(address) is not none
      and code.get(address + 1) is some(next)
      and next.op is :add | :bit_or | :bit_xor
      and next.a == Operand { slot: next.to }
      and next.b.slot == program.zero_slot
      and not @is_watched[address + 1] {
    return range_test(:maybe, code[address], jump)
  }

  // Only the first comparison of a chain gets a table.
  if has_room
      and @tested_at(address) is some(subject)
      and @tested_at(address + 1) == subject
      and @tested_at(address - 1) != subject {
    @choices.push(@choice_for(address, address, subject, none))
    return Entry { ..range_test(:choose, code[address], jump), index: u32(@choices.size - 1) }
  }

  Entry { action: action_for(op), to, a, b, jump }
}

// A reader may keep a mode in a register, such as whether it's in a string, and test that along
// with each byte. Then `b` has that register and `mode_count`, and there's a choice for each of
// those modes, and one more for any other.
fn Draft.scan_entry(edit self, address: Size, read_at: Size) -> Entry {
  proved require is_byte_read(@reader.code, address, read_at)
  claim @extends(old self) and @is_right(address, result)

  to = @reader.code[read_at].to
  general = @choice_for(address, read_at + 1, to, none)
  tested_next = general.jumps.filter_map(jump => @tested_at(jump.target))
  modes = match tested_next.first_where(register => register != to) {
    some(slot) => Operand { slot, offset: mode_count }
    none => Operand {}
  }

  entry = Entry {
    action: :scan,
    to,
    b: modes,
    jump: Jump { target: u32(read_at), cost: 0 },
    index: u32(@choices.size),
  }

  for mode in 0..Int(modes.offset) {
    invariant @extends(old self) and @choices.size == entry.index + mode
    invariant every done in 0..mode {
      @choices[entry.index + done].is_for_scan(@reader, address, entry, done)
    }

    @choices.push(@choice_for(address, read_at + 1, to, Known {
      slot: modes.slot,
      value: u32(mode),
    }))
  }

  @choices.push(general)
  proof unfold entry.is_at(@reader, address, @keeps_memory, @choices, @counted_loops)
  entry
}

// The entry's comparison holds if `a` is at most `b`. Its register is also in `to`.
fn range_test(action: Action, comparison: Instruction, jump: Jump) -> Entry {
  claim result.is_test_for(comparison)
  claim result.action == action and result.jump == jump and result.to == comparison.a.slot

  (offset, span) = try_range(comparison) else panic("it's with a constant")
  slot = comparison.a.slot
  Entry {
    action,
    to: Register(slot),
    a: Operand { slot, offset },
    b: Operand { offset: span },
    jump,
  }
}

// The search for lengths can follow a skipped loop's comparisons, as long as they're of counters
// that keep their origins, but nothing else that may note a length or outlast a pass.
fn Draft.has_to_see_each_pass(self, top: Size, end: Size) -> Bool {
  for at in top..end {
    op = @reader.code[at].op
    if @is_watched[at] and (op is :multiply | :shift_left or op.is_store()) { return true }
  }

  false
}

// Finds a `read8` that's here, or just after a test that there's a byte left.
fn byte_read(code: [Instruction], address: Int) -> Size? {
  claim if result is some(at) { is_byte_read(code, address, at) }

  first = try code.get(address)
  at = if first.op is :if_short and first.a == Operand { offset: 1 } {
    address + 1
  } else {
    address
  }

  if code.get(at)?.op == :read8 { at } else { none }
}

// Returns the register that an instruction compares with a constant that a byte could have.
fn Draft.tested_at(self, address: Int) -> Register? {
  instruction = try @reader.code.get(address)
  if @is_watched[address] or instruction.b.offset > 255 or try_range(instruction) is none {
    return none
  }

  Register.of(instruction.a.slot)
}

// Puts a comparison with a constant in the form `register + offset <= span`.
fn try_range(instruction: Instruction) -> (u32, u32)? {
  claim if result is some((offset, span)) {
    is_branch(instruction.op)
      and instruction.b.slot == program.zero_slot
      and every number: u32 { is_range_for(instruction, offset, span, number) }
  }

  if instruction.b.slot != program.zero_slot { return none }
  constant = instruction.b.offset
  largest = u32.max_value()
  (first, last): (u32, u32) = match instruction.op {
    :if_equal => (constant, constant)
    :if_unequal => (constant +% 1, constant -% 1)
    :if_below if constant > 0 => (0, constant - 1)
    :if_at_most => (0, constant)
    :if_above if constant < largest => (constant + 1, largest)
    :if_at_least => (constant, largest)
    else => return none
  }

  (instruction.a.offset -% first, last -% first)
}

// The entry at `from` runs straight on to the comparison at `first_test`.
fn Draft.choice_for(self, from: Size, first_test: Size, subject: Register, mode: Known?) -> Choice {
  require from <= first_test <= min(from + 2, @reader.code.size)
  proved require from < first_test or @tested_at(from) == subject
  claim result.is_for(@reader, from, first_test, subject, mode)
  claim if result.passage is some(passage) { is_passage(passage, result.jumps, from) }

  var jumps = [Jump { target: 0, cost: 0 }; 256]
  for value in 0..256 {
    byte = Known { slot: subject, value: u32(value) }
    jumps[value] = @follow(from, first_test, first_test - from, [byte, mode else byte])
  }

  Choice { jumps, passage: passage_in(jumps, from) }
}

fn passage_in(jumps: [Jump; 256], from: Size) -> Passage? {
  proved require every jump in jumps { 1 <= jump.steps(from) <= max_hops }
  claim if result is some(passage) { is_passage(passage, jumps, from) }

  // If there's a passage, then one of these few takes it.
  for usual in jumps[..max_exits + 1] {
    if usual.target != from { continue }
    others = List.filled_by(256, value => u8(value)).filter(value => jumps[value] != usual)
    if 1 <= others.size <= max_exits {
      var exits = [others[0]; max_exits]
      exits[..others.size].copy_from(others)
      return Passage { exits, cost: usual.cost }
    }
  }

  none
}

pub data Known { slot: program.Slot, value: u32 }

// Goes on from `start` through the jumps whose way is already known.
fn Draft.follow(self, from: Size, start: Size, steps_taken: Size, known: [Known]) -> Jump {
  require start <= @reader.code.size, steps_taken <= max_hops
  claim if steps_taken > 0 or (known.first() is some(one) and @tested_at(start) == one.slot) {
    result.is_short(@reader, from)
  }

  claim every registers: Registers {
    if knows(known, registers) { result.is_way(@reader, from, start, steps_taken, registers) }
  }

  var at = start, steps = steps_taken
  while steps < max_hops {
    invariant at <= @reader.code.size and steps <= max_hops and (steps > steps_taken or at == start)
    invariant steps >= steps_taken and every registers: Registers {
      if knows(known, registers) {
        hopped(@reader.code, start, steps - steps_taken, registers) == at
      }
    }

    instruction = @reader.code.get(at) else break
    if instruction.op is :jump {
      at = instruction.target
    } else if known.first_where(one => one.slot == instruction.a.slot) is some(register)
        and not @is_watched[at]
        and try_range(instruction) is some((offset, span)) {
      prove is_range_for(instruction, offset, span, register.value)
      at = if register.value +% offset <= span { instruction.target } else { at + 1 }
    } else {
      break
    }

    steps += 1
  }

  Jump { target: u32(at), cost: i32(steps - (at - from)) }
}

pub table action_for(op: Op) -> Action {
  :move           => :move
  :add            => :add
  :subtract       => :subtract
  :multiply       => :multiply
  :divide         => :divide
  :remainder      => :remainder
  :bit_and        => :bit_and
  :bit_or         => :bit_or
  :bit_xor        => :bit_xor
  :shift_left     => :shift_left
  :shift_right    => :shift_right
  :load8          => :load8
  :load16         => :load16
  :load32         => :load32
  :store8         => :store8
  :store16        => :store16
  :store32        => :store32
  :jump           => :jump
  :if_equal       => :if_equal
  :if_unequal     => :if_unequal
  :if_below       => :if_below
  :if_at_most     => :if_at_most
  :if_above       => :if_above
  :if_at_least    => :if_at_least
  :call           => :call
  :leave          => :leave
  :read8          => :read8
  :read16         => :read16
  :read32         => :read32
  :read16_be      => :read16_be
  :read32_be      => :read32_be
  :read_block     => :read_block
  :skip           => :skip
  :seek           => :seek
  :tell           => :tell
  :input_size     => :input_size
  :if_short       => :if_short
  :halt or :abort => :stop
}
