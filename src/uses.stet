// Gives each byte of a file a key that says how the reader uses it, for groups.stet to sort by. A
// key is a set of instructions, each of which has a bit or two that others share. So a few unlike
// bytes get the same key, which only costs trials.
import ./crash { Setup }
import ./input { Input }
import ./machine { Machine }
import ./program { Instruction, Slot }

// For each byte, the instructions that read it, or load it from memory.
pub fn reads(setup: Setup, bytes: [u8]) -> List<u64> {
  require bytes.size <= input.max_size
  claim result.size == bytes.size

  var tracker = Tracker(setup, bytes), running = Machine(setup.reader)
  _ = running.run_watched(setup.reader, Input.whole(bytes), setup.max_steps, (state, next) => {
    bits = bits_for_read(state)
    if tracker.follow(state, next, bits) { tracker.mark_latest(bits) }
  })

  take tracker.keys
}

// For each byte, those and all that run while it's the latest to have been read or loaded.
pub fn paths(setup: Setup, bytes: [u8]) -> List<u64> {
  require bytes.size <= input.max_size
  claim result.size == bytes.size

  var tracker = Tracker(setup, bytes), running = Machine(setup.reader)
  _ = running.run_watched(setup.reader, Input.whole(bytes), setup.max_steps, (state, next) => {
    bit = bit_for_path(state)
    _ = tracker.follow(state, next, bit)
    tracker.mark_latest(bit)
  })

  take tracker.keys
}

// A path has many instructions, so each gets just one of the 64 bits, and any 64 in a row get
// different ones. The nearest caller moves them along by this much. It's odd, so that no two nearby
// callers move them alike, and is nearly half of 64, so that neighbors move them far apart.
const caller_stride = 29

inline fn bit_for_path(state: Machine) -> u64 {
  u64(1) << ((Int(state.address) + caller_stride * Int(state.calls.last() else 0)) % 64)
}

// A read may be in a helper for a byte, which is called by one for a number, and so on.
const callers_of_read = 3

// A byte has few reads, so each can have two bits, which makes it rarer for two to look alike.
inline fn bits_for_read(state: Machine) -> u64 {
  // The addresses are digits in a base that's prime, and more than most readers have instructions.
  var hash = u64(state.address)
  for caller in state.calls.last_items(callers_of_read) { hash = hash *% 1009 +% caller }

  // This is 2^64 over the golden ratio. It mixes the top bits best, and each six of those pick a
  // bit.
  hash = hash *% 0x9e37_79b9_7f4a_7c15
  (u64(1) << (hash >> (64 - 6))) | (u64(1) << ((hash >> (64 - 12)) % 64))
}

// Follows the file's bytes into registers and memory.
type Tracker {
  keys: List<u64>,

  // The bytes that were last read or loaded, and the register that they went to.
  latest: List<Size> = [],
  latest_slot: Slot? = none,

  // For each byte of memory, the last byte of the file that was put there.
  in_memory: List<u32?>,
}
  claim @keys.size <= input.max_size and every at in @latest { at < @keys.size }
  claim every cell in @in_memory {
    if cell is some(at) { at < @keys.size }
  }

fn Tracker.new(setup: Setup, bytes: [u8]) -> Tracker {
  require bytes.size <= input.max_size

  Tracker {
    keys: List.filled(bytes.size, u64(0)),
    in_memory: List<u32?>.filled(setup.reader.memory_size, none),
  }
}

inline fn Tracker.mark_latest(edit self, bits: u64) {
  for at in @latest { @keys[at] |= bits }
}

// Returns whether the next instruction brings bytes of the file into a register. A block goes
// straight to memory and is never the latest, so its bytes are marked here.
inline fn Tracker.follow(edit self, state: Machine, next: Instruction, bits: u64) -> Bool {
  (op, position, address) = (next.op, Int(state.position), Int(state.value(next.a)))
  if op.is_read() {
    @read(next.to, position, op.width)
    return true
  }

  if op.is_load() { return @load(next.to, address, op.width) }
  if op is :read_block { @read_block(position, address, state.value(next.b), bits) }
  if op.is_store() and next.b.slot == @latest_slot { @store(address, op.width) }
  false
}

inline fn Tracker.read(edit self, to: Slot, position: Size, width: Size) {
  @latest.clear()
  @latest_slot = to
  for at in position..min(position + width, @keys.size) { @latest.push(at) }
}

// Does nothing, and returns false, unless the first byte that's loaded is from the file.
inline fn Tracker.load(edit self, to: Slot, address: Size, width: Size) -> Bool {
  if @in_memory.get(address) is not some(some(_)) { return false }
  @latest.clear()
  @latest_slot = to
  for cell in @in_memory[address..].first_items(width) {
    if cell is some(at) { @latest.push(at) }
  }

  true
}

inline fn Tracker.read_block(edit self, position: Size, address: Size, size: Size, bits: u64) {
  for i in 0..min(size, min(@keys.size - position, @in_memory.size - address)) {
    @in_memory[address + i] = u32(position + i)
    @keys[position + i] |= bits
  }
}

inline fn Tracker.store(edit self, address: Size, width: Size) {
  for i, at in @latest.first_items(width) {
    if edit @in_memory.get(address + i) is some(cell) { cell = u32(at) }
  }
}
