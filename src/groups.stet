// Sorts a file's unblanked bytes into groups that are likely to be blanked together. The bytes that
// a crash needs may be strewn all through a file, but they tend to be alike, as tags or commas are.
import ./input

// One trial blanks no more bytes than this, since each takes a patch.
pub const max_at_once = 1 << at_once_bits
const at_once_bits = 17

// The places are in order of their groups. With no `ends`, each is a group of its own.
pub type Groups { pub readonly places: List<u32>, ends: List<u32>? = none }
  claim if @ends is some(ends) { are_rising(ends, @places.size) }

spec fn are_rising(ends: [u32], most: Int) -> Bool {
  every j in 0..ends.size {
    0 < ends[j] <= most and every i in 0..j { ends[i] < ends[j] }
  }
}

pub spec fn are_in(places: [u32], file_size: Int) -> Bool {
  every at in places { at < file_size }
}

pub spec fn Groups.are_singles(self) -> Bool { @ends is none }

pub fn Groups.count(self) -> Size { @ends?.size else @places.size }

fn Groups.start_of(self, group: Int) -> Size {
  require group >= 0

  if group >= @count() { return @places.size }
  if @ends is some(ends) and group > 0 { ends[group - 1] } else { group }
}

// Returns the places of `count` groups, or of as many as there are.
pub fn Groups.places_in(self, first: Size, count: Size) -> [u32] {
  proved require first < @count() and count > 0
  claim result.size > 0 and every at in result { @places.has(at) }
  claim if @are_singles() and count == 1 { result == [@places[first]] }

  @places[@start_of(first)..@start_of(first + count)]
}

pub fn singles(bytes: [u8], blank: u8, is_backward: Bool) -> Groups {
  require bytes.size <= input.max_size
  claim result.are_singles() and are_in(result.places, bytes.size)
  claim every at in 0..bytes.size {
    bytes[at] == blank or any place in result.places { place == at }
  }

  var places = List<u32>()
  for at, byte in bytes {
    if byte != blank { places.push(u32(at)) }
  }

  if is_backward { places.reverse() }
  Groups { places }
}

// A group's bytes all have the same key.
pub fn by_key<K: Ordered + Equal + Plain>(
  bytes: [u8],
  blank: u8,
  is_backward: Bool,
  keys: [K],
) -> Groups {
  require keys.size == bytes.size, bytes.size <= input.max_size
  claim are_in(result.places, bytes.size)

  var keyed = singles(bytes, blank, is_backward: false).places.map(at => (keys[at], at))
  keyed.sort()
  if is_backward { keyed.reverse() }
  var ends = List<u32>()
  for index, (key, _) in keyed {
    if keyed.get(index + 1)?.0 != key { ends.push(u32(index + 1)) }
  }

  Groups { places: keyed.map(((_, at)) => at), ends }
}

// Each group is all but the bytes whose keys are rare, and each leaves out more of those than the
// last. This is for bytes that can only be blanked together, as a sorted table's can. A table
// may end with a mark that's read as an entry, so each group also comes without its last bytes.
pub fn all_but_rare(bytes: [u8], blank: u8, keys: [u64]) -> Groups {
  require keys.size == bytes.size, bytes.size <= input.max_size
  claim are_in(result.places, bytes.size)

  alike = by_key(bytes, blank, is_backward: false, keys)
  var places = List<u32>(), ends = List<u32>(), last_size = 0

  // A key is rare if fewer than 1, 2, 4 and so on bytes have it. This is only used for files that
  // one trial can blank, so a key that had `max_at_once` bytes would just repeat the first group.
  for power in 0..at_once_bits {
    var common = List<u32>()
    for group in 0..alike.count() {
      members = alike.places_in(group, 1)
      if members.size >= 1 << power { common.extend(members) }
    }

    if common.is_empty() or common.size == last_size { continue }
    last_size = common.size
    ordered = common.sorted()
    for mark_size in [0, 1, 2, 4] {
      if mark_size >= ordered.size { break }
      end = u32.of(places.size + ordered.size - mark_size) else break
      places.extend(ordered[..ordered.size - mark_size])
      ends.push(end)
    }
  }

  Groups { places, ends }
}
