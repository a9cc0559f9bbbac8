// Finds the fields that the reader checks against a number that it has worked out from other bytes.
import ./collector { Chance }
import ./comparisons { Comparison, Probe, Seeker, Sites }
import ./crash { Setup }
import ./field { Field }
import ./input { Span }
import ./program { Program, Slot }
import ./sources { Source, Value }

// At 16 bytes each, these fit in the 500 MB beside the most that lengths take. Past this, a trace
// keeps those that guard the most, and an even sample of the rest.
const max_checksums = 2_000_000

// The address is that of the first comparison that found the field right. The bytes that it was
// then checked against lay within a span of `reach`.
pub data Checksum { field: Field, address: u32, reach: u32 }

// The order that checksums are kept in. No two have the same rank.
pub fn rank(stored: Field) -> Int { Int(stored.at) * 16 + stored.width }

// A comparison that has found a checksum right, and the register that the field was in.
data Site { address: u32, slot: Slot }

pub type Checksums {
  pub readonly all: List<Checksum> = [],
  pub readonly is_complete: Bool = true,
  sites: Sites<Site> = Sites(),

  // Whether each instruction has found two fields equal, which is where any copies are.
  pub readonly has_found_equal: List<Bool> = [],
}

// With these as the earlier ones, none are looked for.
pub fn Checksums.new() -> Checksums { Checksums {} }

pub spec fn Checksums.has(self, stored: Field) -> Bool {
  any one in @all { one.field == stored }
}

pub spec fn Checksums.has_byte(self, at: Int) -> Bool {
  any one in @all { one.field.at <= at < one.field.at + one.field.width }
}

pub spec fn are_in(found: [Checksum], line_count: Int) -> Bool {
  every one in found { one.address < line_count }
}

// Returns the registers in which each instruction has found a checksum right.
pub fn Checksums.registers_of_fields(self, reader: Program) -> List<List<Slot>> {
  claim result.size == reader.code.size
    and every slots in result { not slots.has(program.zero_slot) }

  List.filled_by(reader.code.size, at => {
    comparisons.registers_of(reader.code[at])
      .filter(slot => @sites.trusts(Site { address: u32(at), slot }))
  })
}

// Returns the index of the checksum that has just these bytes, once a cut has been made.
pub fn Checksums.find_after(self, cut: Span, source: Source) -> Size? {
  claim if result is some(index) { index < @all.size }

  width = try field.Width.of(source.size())
  at = try u32.of(source.start + if source.start < cut.start { 0 } else { cut.size() })
  wanted = Field { at, width }
  if cut.overlaps(wanted.span()) { none } else { @index_of(wanted) }
}

fn Checksums.index_of(self, wanted: Field) -> Size? {
  claim if result is some(index) { index < @all.size }

  index = @all.partition_point(one => rank(one.field) < rank(wanted))
  if rank((try @all.get(index)).field) == rank(wanted) { index } else { none }
}

pub fn Checksums.has_field_in(self, span: Span) -> Bool { @count_outside(span) < @all.size }

pub fn Checksums.count_outside(self, cut: Span) -> Size {
  near = @all[@first_near(cut)..]
  @all.size - near[..near.partition_point(one => one.field.at < cut.end)].count(
    one => cut.overlaps(one.field.span())
  )
}

// A cut neither takes nor moves any checksum before this one.
fn Checksums.first_near(self, cut: Span) -> Size {
  claim result <= @all.size

  @all.partition_point(one => Int(one.field.at) + field.max_width <= cut.start)
}

// Call this when a cut is made.
pub fn Checksums.follow(edit self, cut: Span) {
  claim @all.size <= old @all.size

  var kept = @first_near(cut)
  for index in kept..@all.size {
    one = copy @all[index]
    if cut.overlaps(one.field.span()) { continue }
    @all[kept] = Checksum { ..one, field: Field { ..one.field, at: u32(cut.moved(one.field.at)) } }
    kept += 1
  }

  @all.truncate(kept)
  @sites.follow(cut)
}

// If the bytes have been cut, `earlier` has what was known before. Then only its sites count. Its
// checksums stay checksums while they're right, however few bytes they have left to guard.
pub fn find(
  setup: Setup,
  bytes: [u8],
  earlier: read Checksums? = none,
  max_count: Size = max_checksums,
) -> Checksums {
  require bytes.size <= input.max_size
  claim result.all.size <= max_count and are_in(result.all, setup.reader.code.size)

  reader = setup.reader
  wanted = earlier?.registers_of_fields(reader) else reader.code.map(comparisons.registers_of)
  if wanted.all(slots => slots.is_empty()) { return Checksums {} }
  probe = Probe(reader, wanted.map(slots => not slots.is_empty()))
  var seeker = probe.run(bytes, setup.max_steps, ChecksumSeeker {
    bytes,
    earlier,
    wanted,
    max_count,
    sites: earlier?.sites else Sites(),
    has_found_equal: List.filled(reader.code.size, false),
  })

  seeker.tidy()
  seeker.sites.forget_untrusted()
  is_complete = seeker.chance_per_byte == collector.certain
  if not is_complete { seeker.found.shrink_to_fit() }
  Checksums {
    all: take seeker.found,
    is_complete,
    sites: take seeker.sites,
    has_found_equal: take seeker.has_found_equal,
  }
}

const min_between_tidies = 4096

type ChecksumSeeker {
  bytes: [u8],
  earlier: read Checksums?,

  // For each instruction, the registers that may have a checksum.
  wanted: List<List<Slot>>,

  // A loop can check the same fields over and over, so these are tidied when there are `tidy_at`.
  found: List<Checksum> = [],
  tidy_at: Int = min_between_tidies,

  // No more than this many are left after a tidying, and about an eighth more until the next.
  max_count: Size,
  chance_per_byte: Chance = collector.certain,
  sites: Sites<Site>,
  has_found_equal: List<Bool>,
}
  claim are_in(@found, @wanted.size)

ChecksumSeeker is Seeker {
  inline fn compare(edit self, seen: Comparison) {
    Comparison { address, a, b, a_slot, b_slot } = seen
    if a.number == b.number and a.source.is_field() and b.source.is_field() and @earlier is none {
      @note_equality(address, a, b)
    }

    if @earlier is not none or b.source.may_be_worked_out() {
      @check(Site { address, slot: a_slot }, a, b)
    }

    if @earlier is not none or a.source.may_be_worked_out() {
      @check(Site { address, slot: b_slot }, b, a)
    }
  }
}

fn ChecksumSeeker.note_equality(edit self, address: u32, a: Value, b: Value) {
  edit has_found = @has_found_equal.get(address) else return
  has_found = has_found or sources.equal_fields(a, b, @bytes) is not none
}

fn ChecksumSeeker.check(edit self, site: Site, stored: Value, worked: Value) {
  if @wanted.get(site.address)?.has(site.slot) != true { return }
  checked = stored.field_in(@bytes) else return
  is_known = @earlier?.index_of(checked) is not none
  if not is_known and not worked.source.is_worked_out(checked.span(), @bytes) { return }
  if stored.number != worked.number {
    @sites.add_doubt(site, checked.span())
    return
  }

  if not is_known and @earlier?.sites.has_doubt(site, checked.span()) == true { return }
  @sites.trust(site)
  found = Checksum { field: checked, address: site.address, reach: u32(worked.source.size()) }
  if is_in_sample(found, @chance_per_byte) { @found.push(found) }
  if @found.size >= @tidy_at { @tidy() }
}

// Puts the checksums in order, and keeps the first that was found of each.
fn ChecksumSeeker.tidy(edit self) {
  claim @found.size <= @max_count and @max_count == old @max_count

  if not @found.is_sorted_by(one => rank(one.field)) { @found.sort_by_int(one => rank(one.field)) }
  @found.dedup_by(one => rank(one.field))
  while @found.size > @max_count {
    decreases (@chance_per_byte, @found.size)

    chance = @chance_per_byte / 2
    @found.retain(one => is_in_sample(one, chance))
    @chance_per_byte = chance
  }

  @tidy_at = @found.size + max(min(@found.size, @max_count / 8), min_between_tidies)
}

fn is_in_sample(one: Checksum, chance_per_byte: Chance) -> Bool {
  collector.is_picked(u64(one.field.at), max(one.reach, 1), chance_per_byte)
}
