// Sorts a file's unblanked bytes into groups that are likely to be blanked together. The bytes that
// a crash needs may be strewn all through a file, but they tend to be alike, as tags or commas are.
import ./crash { Setup }
import ./input { Input }
import ./machine { Machine }

// The places are in order of their groups. With no `ends`, each is a group of its own.
pub type Groups { pub readonly places: List<u32>, ends: List<u32>? = none }
  claim if @ends is some(ends) { are_rising(ends, @places.size) }

spec fn are_rising(ends: [u32], most: Int) -> Bool {
  every j in 0..ends.size {
    0 < ends[j] <= most and every i in 0..j { ends[i] < ends[j] }
  }
}

pub spec fn are_in(places: [u32], file_size: Int) -> Bool {
  every at in places { at < file_size }
}

pub spec fn Groups.are_singles(self) -> Bool { @ends is none }

pub fn Groups.count(self) -> Size { @ends?.size else @places.size }

fn Groups.start_of(self, group: Int) -> Size {
  require group >= 0

  if group >= @count() { return @places.size }
  if @ends is some(ends) and group > 0 { ends[group - 1] } else { group }
}

// Returns the places of `count` groups, or of as many as there are.
pub fn Groups.places_in(self, first: Size, count: Size) -> [u32] {
  proved require first < @count() and count > 0
  claim result.size > 0 and every at in result { @places.has(at) }
  claim if @are_singles() and count == 1 { result == [@places[first]] }

  @places[@start_of(first)..@start_of(first + count)]
}

pub fn singles(bytes: [u8], blank: u8, is_backward: Bool) -> Groups {
  require bytes.size <= input.max_size
  claim result.are_singles() and are_in(result.places, bytes.size)
  claim every at in 0..bytes.size {
    bytes[at] == blank or any place in result.places { place == at }
  }

  var places = List<u32>()
  for at, byte in bytes {
    if byte != blank { places.push(u32(at)) }
  }

  if is_backward { places.reverse() }
  Groups { places }
}

// A group's bytes all have the same key.
pub fn by_key<K: Ordered + Equal + Plain>(
  bytes: [u8],
  blank: u8,
  is_backward: Bool,
  keys: [K],
) -> Groups {
  require keys.size == bytes.size, bytes.size <= input.max_size
  claim are_in(result.places, bytes.size)

  var keyed = singles(bytes, blank, is_backward: false).places.map(at => (keys[at], at))
  keyed.sort()
  if is_backward { keyed.reverse() }
  var ends = List<u32>()
  for index, (key, _) in keyed {
    if keyed.get(index + 1)?.0 != key { ends.push(u32(index + 1)) }
  }

  Groups { places: keyed.map(((_, at)) => at), ends }
}

// Returns for each byte the instructions that run while it's the latest to have been read, or to
// have been loaded from a copy. Each has a bit, which depends on its caller, and which others
// share.
pub fn uses_of(setup: Setup, bytes: [u8]) -> List<u64> {
  require bytes.size <= input.max_size
  claim result.size == bytes.size

  var uses = List.filled(bytes.size, u64(0)), latest = List<Size>()
  var copied_from = List<u32?>.filled(setup.reader.memory_size, none)
  var running = Machine(setup.reader)
  _ = running.run_watched(setup.reader, Input.whole(bytes), setup.max_steps, (state, next) => {
    invariant uses.size == bytes.size and every at in latest { at < bytes.size }
    invariant every cell in copied_from {
      if cell is some(at) { at < bytes.size }
    }

    (op, position, address) = (next.op, Int(state.position), Int(state.value(next.a)))
    bit = u64(1) << ((Int(state.address) + 29 * Int(state.calls.last() else 0)) % 64)
    if op.is_read() {
      latest.clear()
      for at in position..min(position + op.width, bytes.size) { latest.push(at) }
    } else if op.is_load() and copied_from.get(address) is some(some(_)) {
      latest.clear()
      for cell in copied_from[address..].first_items(op.width) {
        if cell is some(at) { latest.push(at) }
      }
    } else if op is :read_block {
      size = min(Int(state.value(next.b)), min(bytes.size - position, copied_from.size - address))
      for i in 0..size {
        copied_from[address + i] = u32(position + i)
        uses[position + i] |= bit
      }
    }

    for at in latest { uses[at] |= bit }
  })

  uses
}
