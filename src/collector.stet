// Gathers the lengths that a trace notes, which may be millions, and trims them so that no field
// counts a byte twice, as it would if the reader used it twice. Of two that overlap, the one that
// starts first is kept whole, or if they start together, the one that was noted first.
//
// If there are too many, it keeps the long ones and an even sample of the short ones. Those serve
// the large cuts, after which the file is traced again.
import ./field { Field }
import ./lengths { Length }

// A length that belongs further back than this waits for the next tidying.
const max_moves = 32

const cover_count = 64

// No reader can note this, since a field there would be past the end of any input.
const nothing = Length { field: Field { at: u32.max_value() }, start: 0, end: 1 }

// This holds twice any list's size.
type Count = Int where 0 <= it <= 1 << 57

pub const certain = 1 << 32
pub type Chance = Int where 0 <= it <= certain

pub type Collector {
  // These are in order of rank. Of the first `tidy_count` of them, none covers another.
  ranked: List<Length> = [],
  tidy_count: Size = 0,
  strays: List<Length> = [],

  // Lengths that came out of order since the last tidying. A container's comes for each record.
  covers: [Length; cover_count] = [nothing; cover_count],
  last: Length = nothing,

  // A loop can note the same lengths over and over, which mustn't fill memory. So they're tidied
  // when this count, which includes any that were dropped at once, gets to `tidy_at`.
  noted_count: Count = 0,
  tidy_at: Count,
  min_between_tidies: Size,

  // No more than this many are left after a tidying, and about an eighth more until the next.
  max_count: Size,

  // A length's chance of being kept is this, for each byte that it counts.
  chance_per_byte: Chance = certain,
}

pub fn Collector.new(max_count: Size, min_between_tidies: Size = 4096) -> Collector {
  Collector { tidy_at: min_between_tidies, min_between_tidies, max_count }
}

pub inline fn Collector.add(edit self, length: Length) {
  if length == @last or not is_in_sample(length, @chance_per_byte) { return }
  @last = length
  if @ranked.last() is some(newest) and newest.rank() >= length.rank() {
    if not covers(newest, length) and not covers(@covers[cover_slot(length)], length) {
      @add_out_of_order(length)
    }
  } else {
    @ranked.push(length)
  }

  if @noted_count + 1 < @tidy_at { @noted_count += 1 } else { @tidy() }
}

// Returns the lengths in order of rank, and whether those are all of them.
pub fn Collector.finish(take self) -> (List<Length>, Bool) {
  claim result.0.size <= old @max_count

  @tidy()
  for index in 1..@ranked.size {
    (earlier, later) = (@ranked[index - 1], @ranked[index])
    if earlier.field.place() == later.field.place() and later.start < earlier.end < later.end {
      @ranked[index] = Length { ..later, start: earlier.end }
    }
  }

  is_complete = @chance_per_byte == certain
  if not is_complete { @ranked.shrink_to_fit() }
  (take @ranked, is_complete)
}

inline fn is_in_sample(length: Length, chance_per_byte: Chance) -> Bool {
  is_picked(length.rank(), length.end - length.start, chance_per_byte)
}

// Whether a sample has the thing with this key, which stands for this many bytes.
pub inline fn is_picked(key: u64, size: u32, chance_per_byte: Chance) -> Bool {
  chance_per_byte == certain
    or (key *% 0x9e37_79b9_7f4a_7c15) >> 32 < u64(size) * u64(chance_per_byte)
}

// Whether trimming is sure to leave nothing of the later length.
inline fn covers(earlier: Length, later: Length) -> Bool {
  earlier.field.place() == later.field.place()
    and earlier.start <= later.start
    and later.end <= earlier.end
}

inline fn cover_slot(length: Length) -> Size { (length.field.at *% 0x9e37_79b1) >> 26 }

fn Collector.add_out_of_order(edit self, length: Length) {
  @covers[cover_slot(length)] = length
  var at = @ranked.size
  while at > 0 and @ranked[at - 1].rank() > length.rank() {
    at -= 1
    if @ranked.size - at > max_moves {
      @strays.push(length)
      return
    }
  }

  if at > 0 and covers(@ranked[at - 1], length) { return }
  @ranked.insert(at, length)
  @tidy_count = min(@tidy_count, at)
}

// Drops the lengths that are covered. The rest aren't trimmed yet, as that would change their
// ranks.
fn Collector.tidy(edit self) {
  claim @ranked.size <= @max_count and @max_count == old @max_count

  @merge_strays()
  var kept = @tidy_count
  for index in @tidy_count..@ranked.size {
    length = @ranked[index]
    if kept == 0 or not covers(@ranked[kept - 1], length) {
      @ranked[kept] = length
      kept += 1
    }
  }

  @ranked.truncate(kept)
  while @ranked.size > @max_count {
    decreases (@chance_per_byte, @ranked.size)

    chance = @chance_per_byte / 2
    @ranked.retain(length => is_in_sample(length, chance))
    @chance_per_byte = chance
  }

  @tidy_count = @ranked.size
  @noted_count = @ranked.size
  @tidy_at = @ranked.size + max(min(@ranked.size, @max_count / 8), @min_between_tidies)
  @covers = [nothing; cover_count]
  @last = @ranked.last() else nothing
}

// Merges from the back, so that the lengths before the first stray don't move.
fn Collector.merge_strays(edit self) {
  var strays = @strays.take()
  strays.retain(stray => {
    place = @ranked.partition_point(length => length.rank() <= stray.rank())
    place == 0 or not covers(@ranked[place - 1], stray)
  })

  strays.sort_by(stray => stray.rank())
  var unmoved = @ranked.size
  @ranked.grow_by(strays.size, nothing)
  for index, stray in reverse strays {
    while unmoved > 0 and @ranked[unmoved - 1].rank() > stray.rank() {
      unmoved -= 1
      @ranked[unmoved + index + 1] = @ranked[unmoved]
    }

    @ranked[unmoved + index] = stray
  }

  @tidy_count = min(@tidy_count, unmoved)
}
