// Notes which bytes the reader reads, and from where in its code.
//
// If a read begins at a byte that hasn't been read yet, then it's noted under its site: the
// instruction, the depth of calls and the nearest caller. Between two reads with the same site
// there's usually a whole number of records.
import ./bits { Bits }
import ./compiled { Code, Entry }
import ./input { Span }
import ./loops { CountedLoop }
import ./model { State }
import ./program { Op, Registers, Slot }
import ./watcher { Place, Watcher }

// Reads at any further sites are only noted as reads.
const max_sites = 65_534

// Reads that each begin where the last one ended. These are where the first and the last begin.
data Streak { first: u32, last: u32 }

// Where a site's reads begin.
type Starts {
  // How many bytes each read takes, or 0 if that varies.
  width: u32,
  singles: List<u32> = [],
  streaks: List<Streak> = [],

  // The latest reads, which are in neither list until the streak ends.
  open: Streak,
}

// The sites are in the order that they're met.
pub type Marks { is_read: Bits, sites: List<Starts> } where is_read.size <= input.max_size

pub fn Marks.size(self) -> Size { @is_read.size }

// Returns the span from each site's first read in the window to its last, in the sites' order.
// A read at the window's very end counts too.
pub fn Marks.extents(self, window: Span) -> List<Span> {
  claim every span in result { span.end <= window.end }

  @sites.filter_map(starts => starts.extent(window.start, window.end))
}

// Returns the first and last of the starts from `low` to `high`.
fn Starts.extent(self, low: Size, high: Size) -> Span? {
  claim if result is some(span) { span.end <= high }

  var first = Int.max_value(), last = -1
  up_to_high = @singles[..@singles.partition_point(at => at <= high)]
  singles = up_to_high[up_to_high.partition_point(at => at < low)..]
  if not singles.is_empty() {
    (first, last) = (Int(singles[0]), Int(singles[singles.size - 1]))
  }

  from = @streaks.partition_point(streak => streak.last < low)
  to = @streaks.partition_point(streak => streak.first <= high)
  if from < to {
    (earliest, latest) = (@streaks[from], @streaks[to - 1])
    stride = max(@width, 1)
    start = earliest.first + max(low - earliest.first, 0).round_up(stride)
    end = latest.first + (min(high, latest.last) - latest.first).round_down(stride)
    if start <= end { (first, last) = (min(first, start), max(last, end)) }
  }

  if first <= last { Span { start: first, end: last } } else { none }
}

// Returns the longest stretch of unread bytes that ends in the window, if it has at least
// `min_size`. It may start before the window. Of two that are as long, it's the later one.
pub fn Marks.longest_unread(self, window: Span, min_size: Size) -> Span? {
  require min_size > 0, window.end <= @size()
  claim if result is some(span) { span.end <= window.end }

  var longest: Span? = none, needed = min_size, latest_end: Int = window.end
  while latest_end > window.start and latest_end >= needed {
    decreases latest_end

    // A stretch that's long enough, and ends in the last `needed` places, has this byte in it.
    probe = latest_end - needed
    if @is_read.has(probe) {
      latest_end = probe
      continue
    }

    end = @is_read.next(true, probe, min(window.end + 1, @size()))
    if end <= window.start { break }
    start = @is_read.gap_start(if end <= window.end { 0 } else { min(window.start, probe) }, probe)
    if end <= window.end and end - start >= needed {
      longest = Span { start, end }
      needed = end - start + 1
    }

    latest_end = start - 1
  }

  longest
}

// Returns each stretch of bytes that were read.
pub fn Marks.read_spans(self) -> List<Span> {
  var spans = List<Span>(), start = @is_read.next(true, 0, @size())
  while start < @size() {
    decreases @size() - start

    end = @is_read.next(false, start, @size())
    spans.push(Span { start, end })
    start = @is_read.next(true, end, @size())
  }

  spans
}

pub data Site { address: u32, caller: u32, depth: u32 }

pub inline fn Site.of(place: Place) -> Site {
  Site {
    address: u32(place.address),
    caller: place.calls.last() else 0,
    depth: u32(place.calls.size),
  }
}

// No real site is this deep.
const no_site = Site { address: 0, caller: 0, depth: u32.max_value() }

const cache_size = 1024

// Makes the marks as the reader runs.
pub type Marker {
  marks: Marks,
  memory_size: Size,
  indexes: Map<Site, u32> = Map(),
  cache: [(Site, u32); cache_size] = [(no_site, 0); cache_size],

  // Nothing from the frontier on has been read. The bytes from `pending` up to there all have, but
  // their bits aren't set yet.
  pending: Size = 0,
  frontier: Size = 0,
}
  claim @pending <= @frontier <= @marks.size()
  claim every _, index in @indexes { index < @marks.sites.size }
  claim every (site, index) in @cache { site == no_site or index < @marks.sites.size }

pub fn Marker.new(input_size: Size, memory_size: Size) -> Marker {
  require input_size <= input.max_size

  Marker { marks: Marks { is_read: Bits(input_size), sites: [] }, memory_size }
}

pub fn Marker.finish(take self) -> Marks {
  claim result.size() == old @marks.size()

  @marks.is_read.add(@pending, @frontier)
  for edit starts in @marks.sites {
    starts.close()
    if not starts.singles.is_sorted() { starts.singles.sort_by_int(at => at) }
    if not starts.streaks.is_sorted_by(streak => streak.first) {
      starts.streaks.sort_by_int(streak => streak.first)
    }
  }

  take @marks
}

pub Marker is Watcher {
  spec fn has_followed(self, _code: Code, file: [u8], _state: State) -> Bool {
    @marks.size() == file.size
  }

  spec fn has_room_for(self, end: Int) -> Bool { end <= @marks.size() }

  inline fn see(edit self, op: Op, entry: Entry, place: Place, registers: Registers) {
    match op {
      :read8 => @mark(place, 1, 1)
      :read16 | :read16_be => @mark(place, 2, 2)
      :read32 | :read32_be => @mark(place, 4, 4)
      :read_block => {
        size = Int(entry.b.value(registers))
        if size > 0 and entry.a.value(registers) + size <= @memory_size { @mark(place, size, 0) }
      }
      else => {}
    }
  }

  inline fn see_scan(edit self, _entry: Entry, place: Place, _mode_slot: Slot, count: Size) {
    @mark_streak(place, count, 1)
  }

  fn see_passes(
    edit self,
    counted: CountedLoop,
    passes: Size,
    place: Place,
    _registers: Registers,
  ) -> Bool {
    claim @marks.size() == old @marks.size()

    if counted.reads.is_empty() { return true }
    if counted.reads is [only] and only.width == counted.advance {
      @mark_streak(Place { ..place, address: only.address }, passes, only.width)
      return true
    }

    for pass in 0..passes {
      for one in counted.reads {
        position = u32(place.position + pass * counted.advance + one.advance)
        @mark(Place { address: one.address, position, calls: place.calls }, one.width, one.width)
      }
    }

    true
  }
}

// Does nothing if the read is about to fault.
inline fn Marker.mark(edit self, place: Place, size: Size, width: u32) {
  proved require size > 0

  at = place.position
  if at + size > @marks.size() { return }
  if at >= @frontier { @advance(at, at + size) } else if not @look_back(at, at + size) { return }

  @add_starts(place, Streak { first: at, last: at }, width)
}

inline fn Marker.mark_streak(edit self, place: Place, count: Size, width: u32) {
  proved require place.is_possible() and count > 0 and width > 0
  proved require place.position + count * width <= min(@marks.size(), input.max_size)

  at = place.position
  if at >= @frontier {
    @advance(at, at + count * width)
    @add_starts(place, Streak { first: at, last: u32(at + (count - 1) * width) }, width)
  } else {
    @mark_each(place, count, width)
  }
}

fn Marker.mark_each(edit self, place: Place, count: Size, width: u32) {
  proved require place.is_possible() and width > 0
  proved require place.position + count * width <= min(@marks.size(), input.max_size)
  claim @marks.size() == old @marks.size()

  end = place.position + count * width
  if end <= @pending and @marks.is_read.next(false, place.position, end) == end { return }
  for at in place.position..end by width {
    @mark(Place { ..place, position: u32(at) }, width, width)
  }
}

inline fn Marker.advance(edit self, start: Size, end: Size) {
  proved require @frontier <= start <= end <= @marks.size()

  if start > @frontier {
    @marks.is_read.add(@pending, @frontier)
    @pending = start
  }

  @frontier = end
}

// Marks a read that begins before the frontier, and returns whether its first byte is new.
fn Marker.look_back(edit self, start: Size, end: Size) -> Bool {
  proved require start < end <= @marks.size()
  claim @marks.size() == old @marks.size()

  @marks.is_read.add(@pending, @frontier)
  is_new = not @marks.is_read.has(start)
  @marks.is_read.add(start, end)
  @frontier = max(@frontier, end)
  @pending = @frontier
  is_new
}

inline fn Marker.add_starts(edit self, place: Place, streak: Streak, width: u32) {
  site = Site.of(place)
  slot = (site.address +% site.caller *% 389 +% site.depth *% 97) % cache_size
  if @cache[slot].0 == site {
    @marks.sites[@cache[slot].1].add(streak, width)
  } else {
    @add_to_uncached(site, slot, streak, width)
  }
}

fn Marker.add_to_uncached(edit self, site: Site, slot: Size, streak: Streak, width: u32) {
  proved require slot < cache_size
  claim @marks.size() == old @marks.size()

  if @indexes.get(site) is some(index) {
    @marks.sites[index].add(streak, width)
    @cache[slot] = (site, index)
  } else if @marks.sites.size < max_sites {
    @indexes[site] = u32(@marks.sites.size)
    @marks.sites.push(Starts { width, open: streak })
  }
}

inline fn Starts.add(edit self, streak: Streak, width: u32) {
  if Int(@open.last) + width != streak.first {
    @close()
    @open.first = streak.first
  }

  @open.last = streak.last
}

inline fn Starts.close(edit self) {
  if @open.first == @open.last { @singles.push(@open.first) } else { @streaks.push(@open) }
}
