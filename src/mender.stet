// Puts right the checksums that a change spoils, by asking the reader what they should be, and
// keeps copies in step.
//
// A pass runs the reader on the changed file. Where that finds one of the known checksums wrong,
// the pass notes the number that it wanted, and goes on as if the field had been right. One
// checksum may guard another, so passes are made until they find nothing more to write.
import ./bits { Bits }
import ./compiled { Code }
import ./derived { Derived }
import ./field { Field }
import ./follower { Follower }
import ./input { Change, Input, Patch, Span }
import ./machine { Machine, Steps }
import ./program { Instruction, Operand, Program, Slot }
import ./runs

// How deep checksums may be nested. Each level takes a pass, and one more finds them settled.
const max_depth = 8

// The most checksums that are put right for one cut.
const max_mended = 1 << 14

// No more moments than this are kept, and no more than fit in this many bytes.
const max_moments = 512
const moment_bytes = 8 << 20

// A comparison that has found a checksum right, and the registers that those were in.
data Check { comparison: Instruction, slots: List<Slot> } where not slots.has(program.zero_slot)

pub type Mender {
  derived: Derived,

  // This is the reader with a `halt` in place of each check, which a pass makes for itself.
  code: Code,
  checks: List<Check?>,
  start: Pass,

  // Snapshots of a pass over the unchanged bytes, in order.
  moments: List<Pass> = [],
  step_limit: Steps,

  // The checksums and copies that are put right for any one cut have no more bytes than this.
  pub readonly max_patches: u32,
}
  claim @checks.size == @code.reader.code.size and @start.may_begin(@code.reader, @derived)
  claim every moment in @moments { moment.may_begin(@code.reader, @derived) }

type Pass {
  running: Machine,
  values: Follower,

  // The checksums that have come to their own comparison, by index.
  is_checked: Bits,
  checked_count: Int = 0,

  // What the reader wanted in those that were wrong.
  wanted: Map<Field, u32> = Map(),
}

spec fn Pass.suits(self, reader: Program, known: Derived) -> Bool {
  runs.fits(reader, @running.state())
    and known.sums.all.size <= @is_checked.size
    and every spoiled, _ in @wanted { known.sums.has(spoiled) }
}

spec fn Pass.may_begin(self, reader: Program, known: Derived) -> Bool {
  @suits(reader, known) and @wanted.is_empty()
}

pub fn of(reader: Program, bytes: [u8], take known: Derived, step_limit: Steps) -> Mender {
  require bytes.size <= input.max_size

  var halting = copy reader.code, checks = List<Check?>.filled(reader.code.size, none)
  compared = known.sums.registers_of_fields(reader)
  for address, slots in compared {
    if slots.is_empty() { continue }
    checks[address] = Check { comparison: reader.code[address], slots }
    halting[address] = Instruction { op: :halt }
  }

  (values, is_watched) = follower.of(reader, compared)
  code = compiled.compile(Program { ..reader, code: halting }, watched: is_watched)
  start = Pass { running: Machine(reader), values, is_checked: Bits(known.sums.all.size) }
  widest = known.sums.all.max_by(one => one.field.width)?.field.width else 0
  max_patches = u32(min(known.sums.all.size, max_mended) * widest) + known.copies.max_patches()
  var mender = Mender { derived: known, code, checks, start, step_limit, max_patches }
  mender.moments = mender.moments_of(bytes)
  mender
}

fn Mender.moments_of(self, bytes: [u8]) -> List<Pass> {
  require bytes.size <= input.max_size
  claim every moment in result { moment.may_begin(@code.reader, @derived) }

  pass_size =
    512 + @start.running.memory.size + @start.values.byte_size() + @derived.sums.all.size / 8
  count = min(moment_bytes / pass_size, max_moments)

  // A stretch that's shorter than this is quicker to run again than to save.
  spacing = max(@step_limit / (count + 1), pass_size / 16)
  no_cut = input.no_cut(bytes.size)
  var moments = List<Pass>(), pass = copy @start
  for steps in spacing..@step_limit by spacing {
    if not @advance(edit pass, Input.whole(bytes), no_cut, [], steps) { break }
    if not pass.wanted.is_empty() { break }
    moments.push(pass)
    if pass.checked_count == @derived.sums.all.size { break }
  }

  moments
}

pub fn Mender.into_derived(take self) -> Derived { take @derived }

// Call this when a change is made to the bytes.
pub fn Mender.follow(edit self, change: Change, step_limit: Steps) {
  @derived.follow(change.cut)
  @moments.retain(moment => moment.running.horizon <= change.unchanged())
  @step_limit = step_limit
}

// Returns the patches for the copies of the lengths that a cut lowers.
pub fn Mender.copies_of(self, cut: Span, lowered: [Patch], bytes: [u8]) -> List<Patch> {
  require bytes.size <= input.max_size
  claim every patch in result { patch.at < bytes.size and @has_byte(patch.at) }

  @derived.copies.patches_for(lowered, bytes, span => cut.overlaps(span))
}

// Returns a change with these patches, and more to put right the checksums that it spoils. Returns
// none if it spoils none, or too many, or if they don't settle.
pub fn Mender.mended(self, cut: Span, patches: [Patch], bytes: [u8]) -> Change? {
  require bytes.size <= input.max_size
  claim if result is some(change) {
    change.cut == cut and @writes_only(change, patches, bytes.size)
  }

  if cut.end > bytes.size or @derived.sums.all.is_empty() { return none }
  @settled(cut, patches, bytes, spared: [], @step_limit)
}

// The same for a blanking, which leaves wrong any checksum that it writes to itself. It may have
// slowed the reader down, so it has its own limit on steps.
pub fn Mender.mended_blanking(self, blanking: Change, bytes: [u8], step_limit: Steps) -> Change? {
  require blanking.cut == input.no_cut(bytes.size), bytes.size <= input.max_size
  claim if result is some(change) {
    change.cut == blanking.cut and @writes_only(change, blanking.patches, bytes.size)
  }

  @settled(blanking.cut, blanking.patches, bytes, spared: blanking.patches, step_limit)
}

// No checksum is put right if it has one of the spared patches, which are in order.
fn Mender.settled(
  self,
  cut: Span,
  patches: [Patch],
  bytes: [u8],
  spared: [Patch],
  step_limit: Steps,
) -> Change? {
  require cut.end <= bytes.size <= input.max_size
  claim if result is some(change) {
    change.cut == cut and @writes_only(change, patches, bytes.size)
  }

  var change = Change(cut, patches), written = Map<Field, u32>()
  for _ in 0..=max_depth {
    invariant @are_known(written, bytes.size)

    var wanted = try @wanted_by(change, bytes, spared, step_limit)
    wanted.retain((spoiled, value) => spoiled.can_hold(value) and spoiled.span().end <= bytes.size)
    if wanted.is_empty() {
      return if written.is_empty() { none } else { change }
    }

    for spoiled, value in wanted { written[spoiled] = value }

    if written.size > max_mended { return none }
    change = @change_with(cut, patches, written, bytes, spared)
  }

  none
}

fn has_patch(span: Span, patches: [Patch]) -> Bool {
  patches.get(patches.partition_point(patch => patch.at < span.start)) is some(next)
    and next.at < span.end
}

// Whether each byte that a change writes is one of these patches, or is in a checksum or a copy.
pub spec fn Mender.writes_only(self, change: Change, patches: [Patch], file_size: Int) -> Bool {
  every placed in change.patches {
    at = if placed.at < change.cut.start { placed.at } else { placed.at + change.cut.size() }
    @may_write(at, placed.byte, patches, file_size)
  }
}

pub spec fn Mender.has_byte(self, at: Int) -> Bool { @derived.has_byte(at) }

spec fn Mender.may_write(self, at: Int, byte: u8, patches: [Patch], file_size: Int) -> Bool {
  (any patch in patches { patch.at == at and patch.byte == byte })
    or (at < file_size and @has_byte(at))
}

spec fn Mender.are_known(self, written: Map<Field, u32>, file_size: Int) -> Bool {
  every spoiled, _ in written {
    @derived.sums.has(spoiled) and spoiled.at + spoiled.width <= file_size
  }
}

fn Mender.change_with(
  self,
  cut: Span,
  patches: [Patch],
  written: Map<Field, u32>,
  bytes: [u8],
  spared: [Patch],
) -> Change {
  require bytes.size <= input.max_size
  proved require @are_known(written, bytes.size)
  claim result.cut == cut and @writes_only(result, patches, bytes.size)

  var all = copy patches
  for spoiled, value in written {
    invariant every one in all { @may_write(one.at, one.byte, patches, bytes.size) }

    all.append(spoiled.set_to(value, bytes))
  }

  all.append(
    @derived.copies.patches_for(all, bytes, span => cut.overlaps(span) or has_patch(span, spared))
  )
  Change(cut, all)
}

// Returns none if too many are wrong.
fn Mender.wanted_by(
  self,
  change: Change,
  bytes: [u8],
  spared: [Patch],
  step_limit: Steps,
) -> Map<Field, u32>? {
  require change.cut.end <= bytes.size <= input.max_size
  claim if result is some(wanted) {
    every spoiled, _ in wanted { @derived.sums.has(spoiled) }
  }

  usable = @moments.partition_point(moment => moment.running.horizon <= change.unchanged())
  var pass = copy (@moments.get(usable - 1) else @start)
  _ = @advance(edit pass, Input.changed(bytes, change), change.cut, spared, step_limit)
  if pass.wanted.size <= max_mended { take pass.wanted } else { none }
}

// Runs a pass as far as the last checksum that outlives the cut. Returns false if the reader ends
// before then.
fn Mender.advance(
  self,
  edit pass: Pass,
  changed: Input,
  cut: Span,
  spared: [Patch],
  step_limit: Steps,
) -> Bool {
  proved require pass.suits(@code.reader, @derived)
  claim pass.suits(@code.reader, @derived)

  count = @derived.sums.count_outside(cut)
  while pass.checked_count < count and pass.wanted.size <= max_mended {
    decreases machine.most_steps - pass.running.steps

    ending =
      pass.running.run_fast_watched(@code, changed, step_limit, machine.no_pause, edit pass.values)
    if ending != :halted { return ending == :out_of_steps }
    some(some(check)) = @checks.get(pass.running.address) else return false
    pass.make(check, @derived, cut, spared)
  }

  true
}

// Does what the comparison would, once any spoiled checksum in its registers has been put right.
// One that has a copy keeps its value in the register, so that the two still agree.
fn Pass.make(edit self, check: Check, known: Derived, cut: Span, spared: [Patch]) {
  proved require known.sums.all.size <= @is_checked.size

  Instruction { op, a, b, target, .. } = check.comparison
  var compared = copy @running.registers, registers = copy @running.registers
  for (stored, worked) in [(a, b), (b, a)] {
    if not check.slots.has(stored.slot) { continue }
    spoiled = @should_be(stored, worked.value(compared), known, cut, spared) else continue
    compared[stored.slot] = worked.value(compared) -% stored.offset
    if not known.copies.has_one_of(spoiled) { registers[stored.slot] = compared[stored.slot] }
  }

  is_taken = op.holds(a.value(compared), b.value(compared))
  @running.divert(if is_taken { target } else { @running.address +% 1 }, registers)
}

// Returns the operand's field, if it's a spoiled checksum that should be this number. That's
// decided the first time that it comes to its own comparison, since any other may have found it
// wrong all along. But if that line also compares it with a copy, then only a difference decides
// it.
fn Pass.should_be(
  edit self,
  stored: Operand,
  number: u32,
  known: Derived,
  cut: Span,
  spared: [Patch],
) -> Field? {
  proved require known.sums.all.size <= @is_checked.size

  value = @values.value(stored, @running.registers)
  index = try known.sums.find_after(cut, value.source)
  checksum = known.sums.all[index]
  if checksum.address == @running.address
      and not @is_checked.has(index)
      and (value.number != number
        or not known.copies.has_one_of(checksum.field, checksum.address)) {
    @is_checked.add(index, index + 1)
    @checked_count = @checked_count.saturating_add(1)
    if value.number != number and not has_patch(checksum.field.span(), spared) {
      @wanted[checksum.field] = number
    }
  }

  if @wanted.get(checksum.field) == number { checksum.field } else { none }
}
