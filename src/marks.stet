// Notes which bytes the reader reads, and from where in its code.
import hint
import ./compiled { Entry }
import ./input { Span }
import ./loops { CountedLoop }
import ./program { Op, Registers }
import ./watcher { Place, Watcher }

// A byte's mark says how it was first read. If a read began there, the mark stands for its site:
// the instruction, the depth of calls and the nearest caller. Between two bytes with the same site
// there's usually a whole number of records. Sites are numbered in the order that they're met.
pub type Mark = u16

pub const unread = 0
const no_site = 1
const first_site = 2

// Four marks, to be stored at once.
const no_sites: u32 = no_site * 0x0101_0101

// Stands for any mark that doesn't fit in a byte.
const too_large = 255

const block_size = 4096
const short_scan = 64

// Has a bit for each value of a byte.
type ByteSet = [u64; 4]

pub type Marks {
  small: List<u8>,

  // This is empty until some mark is too large.
  large: List<Mark> = [],

  // For each block of the input, the values in `small` that are sites.
  blocks: List<ByteSet>,
  count: Size = first_site,
}

pub fn Marks.size(self) -> Size { @small.size }

pub fn Marks.at(self, at: Size) -> Mark {
  if @small[at] == too_large { @large[at] } else { @small[at] }
}

// Returns the span from each site's first read in the window to its last, in the sites' order.
// A read at the window's very end counts too.
pub fn Marks.extents(self, window: Span) -> List<Span> {
  end = min(window.end + 1, @size())
  first_block = window.start / block_size
  end_block = end.ceil_div(block_size)
  var spans = List<Span?>.filled(@count, none), met: ByteSet = [0; 4]
  for block in first_block..end_block {
    if has_no_more(@blocks[block], met) { continue }
    for at in max(block * block_size, window.start)..min((block + 1) * block_size, end) {
      if @meets(at, edit met) is some(mark) and spans[mark] is none {
        spans[mark] = Span { start: at, end: at }
      }
    }
  }

  met = [0; 4]
  for block in reverse first_block..end_block {
    if has_no_more(@blocks[block], met) { continue }
    for at in reverse max(block * block_size, window.start)..min((block + 1) * block_size, end) {
      if @meets(at, edit met) is some(mark) and spans[mark] is some(span) and at > span.end {
        spans[mark] = Span { start: span.start, end: at }
      }
    }
  }

  spans[first_site..].filter_map(span => span)
}

// Returns a byte's mark, unless it's known to have been met already.
inline fn Marks.meets(self, at: Size, edit met: ByteSet) -> Mark? {
  small = @small[at]
  if small == too_large { return @large[at] }
  if met[small / 64] & bit_for(small) != 0 { return none }
  met[small / 64] |= bit_for(small)
  small
}

fn bit_for(small: u8) -> u64 { u64(1) << (small % 64) }

fn has_no_more(sites: ByteSet, met: ByteSet) -> Bool {
  (sites[0] & ~met[0]) | (sites[1] & ~met[1]) | (sites[2] & ~met[2]) | (sites[3] & ~met[3]) == 0
}

// Returns the longest stretch of unread bytes that ends in the window, if it has at least
// `min_size`. It may start before the window. Of two that are as long, it's the later one.
pub fn Marks.longest_unread(self, window: Span, min_size: Size) -> Span? {
  require min_size > 0, window.end <= @size()

  var longest: Span? = none, needed = min_size, latest_end: Int = window.end
  while latest_end > window.start and latest_end >= needed {
    // A stretch that's long enough, and ends in the last `needed` places, has this byte in it.
    probe = latest_end - needed
    if @small[probe] != unread {
      latest_end = probe
      continue
    }

    end = probe + leading_zeros(@small[probe..min(window.end + 1, @size())])
    if end <= window.start { break }
    earliest = if end <= window.end { 0 } else { min(window.start, probe) }
    start = probe - trailing_zeros(@small[earliest..probe])
    if end <= window.end and end - start >= needed {
      longest = Span { start, end }
      needed = end - start + 1
    }

    latest_end = start - 1
  }

  longest
}

// Returns each stretch of bytes that were read.
pub fn Marks.read_spans(self) -> List<Span> {
  var spans = List<Span>(), start = leading_zeros(@small)
  while start < @size() {
    end = start + @small[start..].find_or_end(unread)
    spans.push(Span { start, end })
    start = end + leading_zeros(@small[end..])
  }

  spans
}

fn leading_zeros(bytes: [u8]) -> Size {
  var at = 0
  while at + 32 <= bytes.size and are_32_zeros(bytes, at) { at += 32 }
  while at < bytes.size and bytes[at] == 0 { at += 1 }
  at
}

fn trailing_zeros(bytes: [u8]) -> Size {
  var at = bytes.size
  while at >= 32 and are_32_zeros(bytes, at - 32) { at -= 32 }
  while at > 0 and bytes[at - 1] == 0 { at -= 1 }
  bytes.size - at
}

inline fn are_32_zeros(bytes: [u8], at: Size) -> Bool {
  var bits = u64(0)
  for word in 0..4 { bits |= bytes.load_le64(at + 8 * word) }
  bits == 0
}

data Site { address: u32, caller: u32, depth: u32 }

const cache_size = 1024

// Makes the marks as the reader runs.
pub type Marker {
  marks: Marks,
  memory_size: Size,
  sites: Map<Site, Mark> = Map(),

  // Sites that were looked up lately. No real site is as deep as the one that it starts with.
  cache: List<(Site, Mark)> =
    List.filled(cache_size, (Site { address: 0, caller: 0, depth: u32.max_value() }, Mark(unread))),

  // Nothing from here on has been read.
  frontier: Size = 0,
}

pub fn Marker.new(input_size: Size, memory_size: Size) -> Marker {
  blocks = List<ByteSet>.filled(input_size.ceil_div(block_size), [0; 4])
  Marker { marks: Marks { small: List.filled(input_size, u8(unread)), blocks }, memory_size }
}

pub fn Marker.finish(take self) -> Marks { take @marks }

pub Marker is Watcher {
  inline fn see(edit self, op: Op, entry: Entry, place: Place, registers: Registers) {
    match op {
      :read8 => @mark(place, 1)
      :read16 | :read16_be => @mark(place, 2)
      :read32 | :read32_be => @mark(place, 4)
      :read_block => {
        size = Int(entry.b.value(registers))
        if size > 0 and entry.a.value(registers) + size <= @memory_size { @mark(place, size) }
      }
      else => {}
    }
  }

  inline fn see_choice(edit self, _entry: Entry) {}

  inline fn see_scan(edit self, _entry: Entry, place: Place, count: Size) {
    start = Int(place.position)
    mark = if start >= @frontier { @mark_of(place) } else { too_large }
    if mark >= too_large {
      @mark_each(place, count)
      return
    }

    // Most scans are short, and one that fills too much can be put right with no branch.
    edit small = @marks.small[start..]
    if count <= short_scan and small.size >= 2 * short_scan {
      small[..short_scan].fill(u8(mark))
      small[count..count + short_scan].fill(unread)
    } else {
      small[..count].fill(u8(mark))
    }

    @marks.add_to_blocks(start, start + count - 1, u8(mark))
    @frontier = start + count
  }

  fn see_passes(
    edit self,
    counted: CountedLoop,
    passes: Size,
    place: Place,
    _registers: Registers,
  ) -> Bool {
    hint.no_inline()
    if counted.reads.is_empty() { return true }
    (start, stride) = (Int(place.position), Int(counted.advance))
    is_unread = start >= @frontier
    for pass in 0..passes {
      if pass == 1 and is_unread and @marks.large.is_empty() {
        @repeat_first_pass(counted, start, passes)
        break
      }

      for one in counted.reads {
        position = u32(start + pass * stride + one.advance)
        @mark(Place { address: one.address, position, calls: place.calls }, one.width)
      }
    }

    true
  }
}

fn Marker.mark_each(edit self, place: Place, count: Size) {
  hint.no_inline()
  for i in 0..count {
    @mark(Place { ..place, position: u32(place.position + i) }, 1)
  }
}

fn Marker.repeat_first_pass(edit self, counted: CountedLoop, start: Size, passes: Size) {
  stride = Int(counted.advance)
  edit small = @marks.small[start..start + passes * stride]
  var done = stride
  while done < small.size {
    size = min(done, small.size - done)
    small.copy_items(0, done, size)
    done += size
  }

  for one in counted.reads {
    first = start + one.advance
    @marks.add_to_blocks(first, first + (passes - 1) * stride, @marks.small[first])
  }

  @frontier += (passes - 1) * stride
}

// Does nothing if the read is about to fault.
inline fn Marker.mark(edit self, place: Place, size: Size) {
  at = Int(place.position)
  if at + size > @marks.size() { return }
  if at >= @frontier and size <= 4 and at + 4 <= @marks.size() {
    @marks.small.store_le32(at, no_sites >> (32 - 8 * size))
    @marks.set_site(at, @mark_of(place))
    @frontier = at + size
  } else {
    @mark_with_care(place, size)
  }
}

fn Marker.mark_with_care(edit self, place: Place, size: Size) {
  hint.no_inline()
  at = Int(place.position)
  if at >= @frontier {
    @marks.small[at..at + size].fill(no_site)
    @marks.set_site(at, @mark_of(place))
  } else {
    if @marks.small[at] == unread { @marks.set_site(at, @mark_of(place)) }
    for edit small in @marks.small[at + 1..at + size] { small = max(small, no_site) }
  }

  @frontier = max(@frontier, at + size)
}

// A block may be said to have a site that it doesn't, since that only costs a look at it.
inline fn Marks.add_to_blocks(edit self, first: Size, last: Size, small: u8) {
  for block in first / block_size..=last / block_size {
    @blocks[block][small / 64] |= bit_for(small)
  }
}

inline fn Marks.set_site(edit self, at: Size, mark: Mark) {
  if mark >= too_large { @set_large(at, mark) }
  small = u8(min(mark, too_large))
  @small[at] = small
  @blocks[at / block_size][small / 64] |= bit_for(small)
}

fn Marks.set_large(edit self, at: Size, mark: Mark) {
  hint.no_inline()
  if @large.is_empty() { @large = List.filled(@size(), Mark(unread)) }
  @large[at] = mark
}

inline fn Marker.mark_of(edit self, place: Place) -> Mark {
  site = Site {
    address: u32(place.address),
    caller: place.calls.last() else 0,
    depth: u32(place.calls.size),
  }

  slot = (site.address +% site.caller *% 389 +% site.depth *% 97) % cache_size
  if @cache[slot].0 != site { @cache[slot] = (site, @look_up(site)) }
  @cache[slot].1
}

fn Marker.look_up(edit self, site: Site) -> Mark {
  hint.no_inline()
  if @sites.get(site) is some(known) { return known }
  fresh = Mark.of(@marks.count) else return no_site
  @sites[site] = fresh
  @marks.count += 1
  fresh
}
