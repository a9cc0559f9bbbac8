// Sorts a file's unblanked bytes into groups that are likely to be blanked together. The bytes that
// a crash needs may be strewn all through a file, but they tend to be alike, as tags or commas are.
import ./crash { Setup }
import ./input { Input }
import ./machine { Machine }
import ./program { Slot }

// The places are in order of their groups. With no `ends`, each is a group of its own.
pub type Groups { pub readonly places: List<u32>, ends: List<u32>? = none }
  claim if @ends is some(ends) { are_rising(ends, @places.size) }

spec fn are_rising(ends: [u32], most: Int) -> Bool {
  every j in 0..ends.size {
    0 < ends[j] <= most and every i in 0..j { ends[i] < ends[j] }
  }
}

pub spec fn are_in(places: [u32], file_size: Int) -> Bool {
  every at in places { at < file_size }
}

pub spec fn Groups.are_singles(self) -> Bool { @ends is none }

pub fn Groups.count(self) -> Size { @ends?.size else @places.size }

fn Groups.start_of(self, group: Int) -> Size {
  require group >= 0

  if group >= @count() { return @places.size }
  if @ends is some(ends) and group > 0 { ends[group - 1] } else { group }
}

// Returns the places of `count` groups, or of as many as there are.
pub fn Groups.places_in(self, first: Size, count: Size) -> [u32] {
  proved require first < @count() and count > 0
  claim result.size > 0 and every at in result { @places.has(at) }
  claim if @are_singles() and count == 1 { result == [@places[first]] }

  @places[@start_of(first)..@start_of(first + count)]
}

pub fn singles(bytes: [u8], blank: u8, is_backward: Bool) -> Groups {
  require bytes.size <= input.max_size
  claim result.are_singles() and are_in(result.places, bytes.size)
  claim every at in 0..bytes.size {
    bytes[at] == blank or any place in result.places { place == at }
  }

  var places = List<u32>()
  for at, byte in bytes {
    if byte != blank { places.push(u32(at)) }
  }

  if is_backward { places.reverse() }
  Groups { places }
}

// A group's bytes all have the same key.
pub fn by_key<K: Ordered + Equal + Plain>(
  bytes: [u8],
  blank: u8,
  is_backward: Bool,
  keys: [K],
) -> Groups {
  require keys.size == bytes.size, bytes.size <= input.max_size
  claim are_in(result.places, bytes.size)

  var keyed = singles(bytes, blank, is_backward: false).places.map(at => (keys[at], at))
  keyed.sort()
  if is_backward { keyed.reverse() }
  var ends = List<u32>()
  for index, (key, _) in keyed {
    if keyed.get(index + 1)?.0 != key { ends.push(u32(index + 1)) }
  }

  Groups { places: keyed.map(((_, at)) => at), ends }
}

// Each group is all but the bytes whose keys are rare, and each leaves out more of those than the
// last. This is for bytes that can only be blanked together, as a sorted table's can. A table
// may end with a mark that's read as an entry, so each group also comes without its last bytes.
pub fn all_but_rare(bytes: [u8], blank: u8, keys: [u64]) -> Groups {
  require keys.size == bytes.size, bytes.size <= input.max_size
  claim are_in(result.places, bytes.size)

  alike = by_key(bytes, blank, is_backward: false, keys)
  var places = List<u32>(), ends = List<u32>(), last_size = 0
  for power in 0..=16 {
    var common = List<u32>()
    for group in 0..alike.count() {
      members = alike.places_in(group, 1)
      if members.size >= 1 << power { common.extend(members) }
    }

    if common.is_empty() or common.size == last_size { continue }
    last_size = common.size
    ordered = common.sorted()
    for mark_size in [0, 1, 2, 4] {
      if mark_size >= ordered.size { break }
      end = u32.of(places.size + ordered.size - mark_size) else break
      places.extend(ordered[..ordered.size - mark_size])
      ends.push(end)
    }
  }

  Groups { places, ends }
}

// What tells bytes apart.
pub type Likeness =
  | reads  // The instructions that read a byte, or load it from a copy, and their nearest callers.
  | paths  // Those that run while it's the latest to have been read or loaded, and their callers.

// Returns each byte's instructions. Each of those has a bit or two, which others share.
pub fn uses_of(setup: Setup, bytes: [u8], likeness: Likeness = :paths) -> List<u64> {
  require bytes.size <= input.max_size
  claim result.size == bytes.size

  var uses = List.filled(bytes.size, u64(0)), latest = List<Size>(), latest_slot: Slot? = none
  var copied_from = List<u32?>.filled(setup.reader.memory_size, none)
  var running = Machine(setup.reader)
  _ = running.run_watched(setup.reader, Input.whole(bytes), setup.max_steps, (state, next) => {
    invariant uses.size == bytes.size and every at in latest { at < bytes.size }
    invariant every cell in copied_from {
      if cell is some(at) { at < bytes.size }
    }

    (op, position, address) = (next.op, Int(state.position), Int(state.value(next.a)))
    bits = likeness.bits_for(state)
    if op.is_read() {
      latest.clear()
      latest_slot = next.to
      for at in position..min(position + op.width, bytes.size) { latest.push(at) }
    } else if op.is_load() and copied_from.get(address) is some(some(_)) {
      latest.clear()
      latest_slot = next.to
      for cell in copied_from[address..].first_items(op.width) {
        if cell is some(at) { latest.push(at) }
      }
    } else {
      if op is :read_block {
        size = min(Int(state.value(next.b)), min(bytes.size - position, copied_from.size - address))
        for i in 0..size {
          copied_from[address + i] = u32(position + i)
          uses[position + i] |= bits
        }
      } else if op.is_store() and next.b.slot == latest_slot {
        for i, at in latest.first_items(op.width) {
          if edit copied_from.get(address + i) is some(cell) { cell = u32(at) }
        }
      }

      if likeness is :reads { return }
    }

    for at in latest { uses[at] |= bits }
  })

  uses
}

inline fn Likeness.bits_for(self, state: Machine) -> u64 {
  if self is :paths {
    return u64(1) << ((Int(state.address) + 29 * Int(state.calls.last() else 0)) % 64)
  }

  var hash = u64(state.address)
  for caller in state.calls.last_items(3) { hash = hash *% 1009 +% caller }
  hash = hash *% 0x9e37_79b9_7f4a_7c15
  (u64(1) << (hash >> 58)) | (u64(1) << ((hash >> 52) % 64))
}
