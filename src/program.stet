// The invented machine's instruction set. MACHINE.md describes it for those who write readers.
import ./model

pub const register_count = 16
pub const max_memory = 65_536

// Addresses, and the distances between them, have to fit in 32 bits.
pub const max_instructions = 1 << 30

// The slot after the last register is always 0, so that a constant is an offset from it.
pub const zero_slot = register_count

pub type Register = u8 where it < register_count
pub type Slot = u8 where it <= zero_slot
pub type Registers = [u32; register_count + 1]
pub type MemorySize = Int where 0 <= it <= max_memory

pub const zeros: Registers = [0; register_count + 1]

// Stands for a register's value plus a constant, which lets the machine fetch any operand without
// a branch.
pub data Operand { slot: Slot = zero_slot, offset: u32 = 0 }

pub fn Operand.value(self, registers: Registers) -> u32 { registers[@slot] +% @offset }

// `operands` has a letter for each one that's written: r is the register that gets the result, a
// and b are values, and l is a label. `width` is how many bytes a load, a store or a read moves.
pub table Op  | mnemonic: Str | operands: Str | width: u8 {
  move        | "mov"         | "ra"          | 0
  add         | "add"         | "rab"         | 0
  subtract    | "sub"         | "rab"         | 0
  multiply    | "mul"         | "rab"         | 0
  divide      | "div"         | "rab"         | 0
  remainder   | "rem"         | "rab"         | 0
  bit_and     | "and"         | "rab"         | 0
  bit_or      | "or"          | "rab"         | 0
  bit_xor     | "xor"         | "rab"         | 0
  shift_left  | "shl"         | "rab"         | 0
  shift_right | "shr"         | "rab"         | 0
  load8       | "load8"       | "ra"          | 1
  load16      | "load16"      | "ra"          | 2
  load32      | "load32"      | "ra"          | 4
  store8      | "store8"      | "ab"          | 1
  store16     | "store16"     | "ab"          | 2
  store32     | "store32"     | "ab"          | 4
  jump        | "jmp"         | "l"           | 0
  if_equal    | "jeq"         | "abl"         | 0
  if_unequal  | "jne"         | "abl"         | 0
  if_below    | "jlt"         | "abl"         | 0
  if_at_most  | "jle"         | "abl"         | 0
  if_above    | "jgt"         | "abl"         | 0
  if_at_least | "jge"         | "abl"         | 0
  call        | "call"        | "l"           | 0
  leave       | "ret"         | ""            | 0
  halt        | "halt"        | ""            | 0
  abort       | "abort"       | ""            | 0
  read8       | "read8"       | "r"           | 1
  read16      | "read16"      | "r"           | 2
  read32      | "read32"      | "r"           | 4
  read16_be   | "read16be"    | "r"           | 2
  read32_be   | "read32be"    | "r"           | 4
  read_block  | "copy"        | "ab"          | 0
  skip        | "skip"        | "a"           | 0
  seek        | "seek"        | "a"           | 0
  tell        | "tell"        | "r"           | 0
  input_size  | "size"        | "r"           | 0
  if_short    | "jshort"      | "al"          | 0
}

pub fn Op.is_arithmetic(self) -> Bool {
  self is :move | :add | :subtract | :multiply | :divide | :remainder | :bit_and | :bit_or
    | :bit_xor | :shift_left | :shift_right
}

pub fn Op.is_comparison(self) -> Bool { @operands == "abl" }

pub fn Op.sets_register(self) -> Bool { @operands.starts_with("r") }

pub fn Op.is_load(self) -> Bool { self is :load8 | :load16 | :load32 }

pub fn Op.is_store(self) -> Bool { self is :store8 | :store16 | :store32 }

pub fn Op.is_read(self) -> Bool { self is :read8 | :read16 | :read32 | :read16_be | :read32_be }

// The next four say what an op does, for the fast machines. The plain machine and the model each
// have their own account of that, so that no one slip can change them all.
pub inline fn Op.result(self, a: u32, b: u32) -> u32 {
  require @is_arithmetic(), b > 0 or self is not :divide | :remainder
  claim result == model.computed(self, a, b)

  match self {
    :move => a
    :add => a +% b
    :subtract => a -% b
    :multiply => a *% b
    :divide => a / b
    :remainder => a % b
    :bit_and => a & b
    :bit_or => a | b
    :bit_xor => a ^ b
    :shift_left => if b < 32 { a <<% b } else { 0 }
    :shift_right => if b < 32 { a >> b } else { 0 }
    else => panic("it isn't arithmetic")
  }
}

// Returns what a load or a read gets, or none if the bytes end too soon.
pub inline fn Op.number_in(self, bytes: [u8], at: Size) -> u32? {
  match self {
    :load8 | :read8 => u32(try bytes.get(at))
    :load16 | :read16 => u32(try bytes.le16(at))
    :load32 | :read32 => bytes.le32(at)
    :read16_be => u32(try bytes.be16(at))
    :read32_be => bytes.be32(at)
    else => panic("it isn't a load or a read")
  }
}

// Returns false if the memory ends too soon.
pub inline fn Op.store_in(self, edit memory: [u8], at: Size, number: u32) -> Bool {
  match self {
    :store8 if at < memory.size => memory[at] = u8.wrap(number)
    :store16 if at + 2 <= memory.size => memory.store_le16(at, u16.wrap(number))
    :store32 if at + 4 <= memory.size => memory.store_le32(at, number)
    else => return false
  }

  true
}

// Whether a comparison jumps. A plain jump always does.
pub inline fn Op.holds(self, a: u32, b: u32) -> Bool {
  claim result == model.jumps(self, a, b)

  match self {
    :if_equal => a == b
    :if_unequal => a != b
    :if_below => a < b
    :if_at_most => a <= b
    :if_above => a > b
    :if_at_least => a >= b
    else => self is :jump
  }
}

pub data Instruction {
  op: Op,
  to: Register = 0,
  a: Operand = Operand {},
  b: Operand = Operand {},
  target: u32 = 0,
}

// Where an instruction was written, for reports.
pub data SourceLine { number: Int, text: Text }

const max_quoted = 80

// Returns as much of a reader's word or line as a message may quote.
pub fn excerpt(text: Str) -> Text {
  start = text.first_chars(max_quoted)
  if start.size < text.size { "{start}..." } else { start }
}

// An instruction's address is its index in both lists. Going past the last one ends the run.
pub data Program { code: List<Instruction>, source: List<SourceLine>, memory_size: MemorySize }
  where source.size == code.size <= max_instructions
    and code.all(instruction => instruction.target <= code.size)

// Whether there's an instruction at each of these addresses.
pub spec fn Program.has_all(self, addresses: [u32]) -> Bool {
  every address in addresses { address < @code.size }
}
