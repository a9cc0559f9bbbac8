// Finds where records begin in a file that has checksums. The marks only note each byte's first
// read, which may be that of a loop that adds up the whole file. This notes the later reads too.
import ./compiled { Entry }
import ./crash { Setup }
import ./input { Input, Span }
import ./loops { CountedLoop }
import ./machine { Machine }
import ./marks { Site }
import ./program { Op, Registers, Slot }
import ./watcher { Place, Watcher }

// About this many are kept for a site, spread over the file. That's enough for the large cuts,
// after which the file is traced again.
const max_per_site = 1 << 14

// Past these, no more are noted, so that they take about 25 MB at most.
const max_borders = 1 << 21
const max_sites = 1 << 16

// A site that has a border in every so many bytes is more likely part of a sum than of a header.
const dense_spacing = 8

// For each site, likeliest first, where its reads begin. A number that's read just after the site's
// last is left out.
pub type Borders { sites: List<List<u32>> = [] }

pub fn Borders.new() -> Borders { Borders {} }

// Returns the span from each site's first border in the window to its last.
pub fn Borders.extents(self, window: Span) -> List<Span> {
  claim every span in result { span.end <= window.end }

  @sites.filter_map(starts => {
    first = try starts.get(starts.partition_point(at => at < window.start))
    last = try starts.get(starts.partition_point(at => at <= window.end) - 1)
    if first < last <= window.end { Span { start: first, end: last } } else { none }
  })
}

pub fn find(setup: Setup, bytes: [u8]) -> Borders {
  require bytes.size <= input.max_size

  var running = Machine(setup.reader)
  var walker = Walker {
    min_gap: bytes.size / max_per_site,
    last_reads: List.filled(setup.reader.code.size, LastRead {}),
  }

  code = compiled.compile(setup.reader)
  _ = running.run_fast_watched(
    code,
    Input.whole(bytes),
    setup.max_steps,
    machine.no_pause,
    edit walker,
  )
  var found = walker.sites.map((_, starts) => starts)
  found.sort_by(starts => starts.count > bytes.size / dense_spacing)
  Borders { sites: found.map(starts => starts.kept.sorted()) }
}

data LastRead { site: Site? = none, end: Int = 0 }

type Starts { kept: List<u32> = [], count: Int = 0 }

type Walker {
  min_gap: Size,

  // This has an item for each instruction.
  last_reads: List<LastRead>,
  sites: Map<Site, Starts> = Map(),
  kept_count: Int = 0,
}

Walker is Watcher {
  inline fn see(edit self, op: Op, _entry: Entry, place: Place, _registers: Registers) {
    if op.is_read() { @read(place, op.width) }
    if op is :read_block { @note(Site.of(place), place.position) }
  }

  inline fn see_scan(edit self, _entry: Entry, place: Place, _mode_slot: Slot, count: Size) {
    @read(place, count)
  }

  fn see_passes(
    edit self,
    counted: CountedLoop,
    passes: Size,
    place: Place,
    _registers: Registers,
  ) -> Bool {
    if counted.reads is [only] and only.width == counted.advance {
      @read(Place { ..place, address: only.address }, passes * counted.advance)
      return true
    }

    counted.reads.is_empty()
  }
}

inline fn Walker.read(edit self, place: Place, size: Size) {
  site = Site.of(place)
  edit last = @last_reads.get(place.address) else return
  is_border = last != LastRead { site, end: place.position }
  last = LastRead { site, end: place.position + size }
  if is_border { @note(site, place.position) }
}

fn Walker.note(edit self, site: Site, at: u32) {
  if @kept_count >= max_borders or (@sites.size >= max_sites and not @sites.has(site)) { return }
  edit starts = @sites.get_or_insert(site, Starts {})
  starts.count = starts.count.saturating_add(1)
  if starts.kept.last() is some(last) and (Int(at) - last).abs() <= @min_gap { return }
  starts.kept.push(at)
  @kept_count += 1
}
