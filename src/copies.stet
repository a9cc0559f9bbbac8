// Finds the fields that only repeat a length or a checksum, and keeps them in step with it.
import ./checksums { Checksums }
import ./comparisons { Comparison, Probe, Seeker, Sites }
import ./crash { Setup }
import ./field { Field }
import ./input { Change, Input, Patch, Span }
import ./lengths { Lengths }
import ./sources { Value }

// The first that the reader compares are kept. They take 20 bytes each, and more while they're
// being found.
const max_copies = 200_000

// The most that one change writes.
const max_written = 1 << 14

// A copy of a copy may take another run to find, if the reader compares it first.
const max_runs = 4

// The original overlaps a length or a checksum, even if the field was compared with another copy.
// The address is that of the comparison.
pub data Duplicate { field: Field, original: Field, address: u32 }

pub type Copies {
  // These are in order of their originals.
  pub readonly all: List<Duplicate> = [],
  pub readonly is_complete: Bool = true,

  // The addresses of the comparisons that have found a copy.
  sites: Sites<u32> = Sites(),
}

// With these as the earlier ones, none are looked for.
pub fn Copies.new() -> Copies { Copies {} }

pub spec fn Copies.has_byte(self, at: Int) -> Bool {
  any one in @all { one.field.at <= at < one.field.at + one.field.width }
}

pub spec fn are_in(found: [Duplicate], line_count: Int) -> Bool {
  every one in found { one.address < line_count }
}

fn Copies.first_near(self, at: Size) -> Size {
  claim result <= @all.size

  @all.partition_point(one => Int(one.original.at) + field.max_width <= at)
}

// Whether a field has a copy, and if an address is given, one that's compared there.
pub fn Copies.has_one_of(self, stored: Field, address: u32? = none) -> Bool {
  for one in @all[@first_near(stored.at)..] {
    if one.original.at >= stored.span().end { break }
    if one.original.span().overlaps(stored.span()) and (address else one.address) == one.address {
      return true
    }
  }

  false
}

// The copies that any one change writes have no more bytes than this.
pub fn Copies.max_patches(self) -> u32 {
  claim result <= max_written * field.max_width

  u32(min(@all.size, max_written) * (@all.max_by(one => one.field.width)?.field.width else 0))
}

// Returns the patches that change each copy by as much as these change its original. It leaves out
// those for which either field `is_left`, and those that can't hold their new value.
pub fn Copies.patches_for(
  self,
  patches: [Patch],
  bytes: [u8],
  is_left: fn(Span) -> Bool,
) -> List<Patch> {
  require bytes.size <= input.max_size
  claim every patch in result { patch.at < bytes.size and @has_byte(patch.at) }

  if @all.is_empty() { return [] }
  change = Change(input.no_cut(bytes.size), patches)
  changed = Input.changed(bytes, change)
  var more = List<Patch>(), next: Size = 0, written = 0
  for patch in change.patches {
    for one in @all[max(next, @first_near(patch.at))..] {
      if one.original.at > patch.at or written >= max_written { break }
      if is_left(one.field.span()) or is_left(one.original.span()) { continue }
      more.append(one.patches_for(changed, bytes) else continue)
      written += 1
    }

    next = @all.partition_point(one => one.original.at <= patch.at)
  }

  more
}

fn Duplicate.patches_for(self, changed: Input, bytes: [u8]) -> List<Patch>? {
  claim if result is some(patches) {
    every patch in patches {
      patch.at < bytes.size and @field.at <= patch.at < @field.span().end
    }
  }

  if max(@field.span().end, @original.span().end) > min(bytes.size, changed.size()) { return none }
  var digits = [u8(0); field.max_width]
  changed.copy_to(@original.at, edit digits[..@original.width])
  rise = Field { ..@original, at: 0 }.value_in(digits) - @original.value_in(bytes)
  value = try u32.of(@field.value_in(bytes) + rise)
  if rise != 0 and @field.can_hold(value) { @field.change_to(value, bytes) } else { none }
}

// Call this when a cut is made.
pub fn Copies.follow(edit self, cut: Span) {
  @all.retain(one => not cut.overlaps(one.field.span()) and not cut.overlaps(one.original.span()))
  for edit one in @all {
    one.field.at = u32(cut.moved(one.field.at))
    one.original.at = u32(cut.moved(one.original.at))
  }

  @sites.follow(cut)
}

// If the bytes have been cut, `earlier` has what was known before. Then only its sites count, since
// cuts may make any two fields equal.
pub fn find(
  setup: Setup,
  bytes: [u8],
  views: [Lengths],
  sums: Checksums,
  earlier: read Copies? = none,
  max_count: Size = max_copies,
) -> Copies {
  require bytes.size <= input.max_size
  claim result.all.size <= max_count and are_in(result.all, setup.reader.code.size)

  reader = setup.reader
  known = Copies { sites: earlier?.sites else Sites() }
  is_wanted = List.filled_by(reader.code.size, at => {
    if earlier is none { sums.has_found_equal.get(at) == true } else { known.sites.trusts(u32(at)) }
  })

  has_originals = not sums.all.is_empty() or views.any(view => view.count() > 0)
  if not is_wanted.has(true) or not has_originals { return known }
  probe = Probe(reader, is_wanted)
  var seeker = CopySeeker { bytes, views, sums, earlier, is_wanted, max_count, found: known }
  if earlier is some(before) {
    seeker.were_copies = Set.of(before.all.map(one => one.field.at))
  }

  for _ in 0..max_runs {
    count_before = seeker.found.all.size
    seeker.has_loose_pair = false
    seeker = probe.run(bytes, setup.max_steps, seeker)
    has_grown = seeker.found.all.size > count_before
    if not (has_grown and seeker.has_loose_pair and seeker.found.is_complete) { break }
  }

  var found = take seeker.found
  found.all.sort_by_int(one => one.original.at)
  found.sites.forget_untrusted()
  found
}

type CopySeeker {
  bytes: [u8],
  views: [Lengths],
  sums: read Checksums,
  earlier: read Copies?,
  were_copies: Set<u32> = Set(),

  // This has an item for each instruction.
  is_wanted: List<Bool>,
  max_count: Size,
  found: Copies,

  // The original of the copy that begins at each position.
  originals: Map<Size, Field> = Map(),

  // Whether this run has found two fields equal, of which neither was known to be anything.
  has_loose_pair: Bool = false,
}
  claim @found.all.size <= @max_count and are_in(@found.all, @is_wanted.size)

CopySeeker is Seeker {
  inline fn compare(edit self, seen: Comparison) {
    Comparison { address, a, b, .. } = seen
    if @is_wanted.get(address) == true and a.source.is_field() and b.source.is_field() {
      @compare_fields(address, a, b)
    }
  }
}

fn CopySeeker.compare_fields(edit self, address: u32, a: Value, b: Value) {
  proved require address < @is_wanted.size

  if a.number != b.number {
    @found.sites.add_doubt(address, sources.worked_from(a.source, b.source).span())
    return
  }

  if not @found.is_complete and @found.sites.trusts(address) { return }
  is_first_known = @is_known(a.source.span())
  if is_first_known == @is_known(b.source.span()) {
    if not is_first_known { @has_loose_pair = true }
    return
  }

  (first, second) = sources.equal_fields(a, b, @bytes) else return
  (known, other) = if is_first_known { (first, second) } else { (second, first) }
  @add(Duplicate { field: other, original: @originals.get(known.at) else known, address })
}

inline fn CopySeeker.is_known(self, span: Span) -> Bool {
  @views.any(view => not view.of_field_in(span).is_empty())
    or @sums.has_field_in(span)
    or @originals.has(span.start)
}

fn CopySeeker.add(edit self, one: Duplicate) {
  proved require one.address < @is_wanted.size

  is_doubted = @earlier?.sites.has_doubt(one.address, one.field.span()) == true
  if is_doubted and not @were_copies.has(one.field.at) { return }
  @found.sites.trust(one.address)
  if @found.all.size < @max_count {
    @found.all.push(one)
    @originals[one.field.at] = one.original
  } else {
    @found.is_complete = false
  }
}
