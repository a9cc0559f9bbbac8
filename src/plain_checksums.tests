// Finds checksums and copies, and puts them right with no thought for speed: on the plain machine,
// from the reader's first instruction to its last, following every value. It shares the real
// follower, which has tests of its own.
import ./checksums { Checksum }
import ./compiled { Entry }
import ./copies { Duplicate }
import ./crash { Setup }
import ./field { Field }
import ./follower { Follower }
import ./input { Input, Span }
import ./machine { Machine }
import ./program { Instruction, Operand, Slot }
import ./sources
import ./watcher { Place }

pub data Sums {
  all: List<Checksum> = [],
  sites: Set<(u32, Slot)> = Set(),
  doubts: Map<(u32, Slot), Span> = Map(),
  copied: List<Duplicate> = [],
  copy_sites: Set<u32> = Set(),
  copy_doubts: Map<u32, Span> = Map(),
}

// Calls `compare` for each side of a `jeq` or a `jne` of two registers, before it's made. That may
// make it instead.
fn run(setup: Setup, bytes: [u8], compare: fn(edit Machine, Follower, Operand, Operand)) {
  reader = setup.reader
  var values = follower.of(reader, reader.code.map(one => [one.a.slot, one.b.slot])).0
  var running = Machine(reader)
  while running.steps < setup.max_steps {
    Instruction { op, to, a, b, .. } = reader.code.get(running.address) else return
    place = Place { address: running.address, position: running.position, calls: [] }
    values.see(op, Entry { action: :stop, is_watched: true, to, a, b }, place, running.registers)
    if op is :if_equal | :if_unequal and max(a.slot, b.slot) < program.register_count {
      compare(edit running, values, a, b)
      if running.address == place.address { compare(edit running, values, b, a) }
      if running.address != place.address { continue }
    }

    if running.run(reader, Input.whole(bytes), running.steps + 1) != :out_of_steps { return }
  }
}

pub fn find(setup: Setup, bytes: [u8], earlier: Sums? = none) -> Sums {
  var found = Sums { ..(earlier else Sums {}), all: [] }
  run(setup, bytes, (edit running, values, a, b) => {
    (stored, worked) = (values.value(a, running.registers), values.value(b, running.registers))
    checked = stored.field_in(bytes) else return
    site = (running.address, a.slot)
    span = checked.span()
    var is_candidate = worked.source.is_worked_out(span, bytes), is_doubted = false
    if earlier is some(known) {
      is_known = known.all.any(one => one.field.span() == span)
      is_candidate = known.sites.has(site) and (is_known or is_candidate)
      is_doubted = not is_known and known.doubts.get(site) is some(doubt) and doubt.overlaps(span)
    }

    if is_candidate and stored.number != worked.number {
      found.doubts[site] = span.joined_with(found.doubts.get(site) else span)
    }

    if not is_candidate or is_doubted or stored.number != worked.number { return }
    found.sites.add(site)
    if not found.all.any(one => one.field.span() == span) {
      found.all.push(Checksum {
        field: checked,
        address: running.address,
        reach: u32(worked.source.size()),
      })
    }
  })

  found.all.sort_by(one => (one.field.at, one.field.width))
  found
}

pub fn Sums.find_copies(edit self, setup: Setup, bytes: [u8], lengths: [Field], is_first: Bool) {
  var pairs = List<(u32, Field, Field)>(), doubts = copy @copy_doubts
  run(setup, bytes, (edit running, values, a, b) => {
    (one, other) = (values.value(a, running.registers), values.value(b, running.registers))
    if not is_first and not @copy_sites.has(running.address) { return }
    if not one.source.is_field() or not other.source.is_field() { return }
    if one.number != other.number {
      span = Span { start: one.source.start, end: one.source.end }
      doubts[running.address] = span.joined_with(doubts.get(running.address) else span)
    } else if sources.equal_fields(one, other, bytes) is some((first, second)) {
      pairs.push((running.address, first, second))
    }
  })

  originals = Set.of(lengths + @all.map(one => one.field))
  var found = List<Duplicate>()
  for (address, first, second) in List.filled(4, pairs).join([]) {
    is_doubted = @copy_doubts.get(address)?.overlaps(second.span()) == true
      and not @copied.any(one => one.field.at == second.at)
    if is_doubted
        or originals.any(one => one.has_bits_in(second.span()))
        or found.any(one => one.field.at == second.at) {
      continue
    }

    original = if originals.any(one => one.has_bits_in(first.span())) {
      first
    } else {
      found.first_where(one => one.field.at == first.at)?.original else continue
    }

    found.push(Duplicate { field: second, original, address })
    @copy_sites.add(address)
  }

  (@copied, @copy_doubts) = (found, doubts)
}

// Changes each copy by as much as its original differs from what it was.
pub fn Sums.write_copies(self, before: [u8], edit bytes: [u8]) {
  for one in @copied {
    rise = one.original.value_in(bytes) - one.original.value_in(before)
    value = u32.of(one.field.value_in(before) + rise) else continue
    if not one.field.can_hold(value) or value == one.field.value_in(bytes) { continue }
    for patch in one.field.change_to(value, bytes) { bytes[patch.at] = patch.byte }
  }
}

pub fn Sums.after(self, cut: Span) -> Sums {
  all = @all.filter(one => not cut.overlaps(one.field.span())).map(one => {
    at = u32(kept_before(one.field.at, cut))
    Checksum { ..one, field: Field { ..one.field, at } }
  })

  doubts = @doubts.map((site, span) => {
    (site, Span { start: kept_before(span.start, cut), end: kept_before(span.end, cut) })
  })

  var kept = Sums { ..self, all, doubts: Map.of_pairs(doubts) }
  kept.leave_copies_in(cut)
  for edit one in kept.copied {
    one.field.at = u32(kept_before(one.field.at, cut))
    one.original.at = u32(kept_before(one.original.at, cut))
  }

  for _, edit span in kept.copy_doubts {
    span = Span { start: kept_before(span.start, cut), end: kept_before(span.end, cut) }
  }

  kept
}

pub fn Sums.leave_copies_in(edit self, span: Span) {
  @copied.retain(
    one => not span.overlaps(one.field.span()) and not span.overlaps(one.original.span())
  )
}

fn kept_before(at: Size, cut: Span) -> Size { min(at, cut.start) + max(at - cut.end, 0) }

// Returns the bytes with each spoiled checksum put right, if there are any, and they settle.
pub fn Sums.mended(self, setup: Setup, spoiled: [u8]) -> List<u8>? {
  var bytes = copy spoiled
  for pass in 0..=8 {
    wanted = @wanted_in(setup, bytes).filter((stored, value) => stored.can_hold(value))
    if wanted.is_empty() {
      return if pass == 0 { none } else { bytes }
    }

    for stored, value in wanted {
      for patch in stored.set_to(value, bytes) { bytes[patch.at] = patch.byte }
    }

    @write_copies(spoiled, edit bytes)
  }

  none
}

fn Sums.wanted_in(self, setup: Setup, bytes: [u8]) -> Map<Field, u32> {
  var checked = Set<Field>(), wanted = Map<Field, u32>()
  run(setup, bytes, (edit running, values, a, b) => {
    if not @sites.has((running.address, a.slot)) { return }
    (stored, number) = (values.value(a, running.registers), running.value(b))
    one = @all.first_where(one => {
      one.field.at == stored.source.start and one.field.width == stored.source.size()
    }) else return

    own_copies = @copied.filter(other => other.original.span().overlaps(one.field.span()))
    may_be_copy = stored.number == number and own_copies.any(other => other.address == one.address)
    if one.address == running.address and not checked.has(one.field) and not may_be_copy {
      checked.add(one.field)
      if stored.number != number { wanted[one.field] = number }
    }

    if wanted.get(one.field) != number { return }
    if own_copies.size > 0 {
      Instruction { op, target, .. } = setup.reader.code[running.address]
      running.divert(if op is :if_equal { target } else { running.address + 1 }, running.registers)
    } else {
      var registers = copy running.registers
      registers[a.slot] = number -% a.offset
      running.divert(running.address, registers)
    }
  })

  wanted
}

// This leaves out the limits on how many are kept in all.
pub fn borders(setup: Setup, bytes: [u8]) -> List<List<u32>> {
  var starts = Map<(u32, u32, Size), List<u32>>(), last_reads = Map<u32, (u32, Size, Int)>()
  var running = Machine(setup.reader)
  _ = running.run_watched(setup.reader, Input.whole(bytes), setup.max_steps, (state, next) => {
    if not next.op.is_read() and next.op is not :read_block { return }
    (caller, depth, at) = (state.calls.last() else 0, state.calls.size, state.position)
    if next.op is :read_block or last_reads.get(state.address) != (caller, depth, Int(at)) {
      starts.get_or_insert((state.address, caller, depth), []).push(at)
    }

    last_reads[state.address] = (caller, depth, Int(at) + next.op.width)
  })

  starts.values().sorted_by(all => all.size * 8 > bytes.size).map(all => {
    var kept = all[..1].map(at => at)
    for at in all {
      if (Int(at) - kept[kept.size - 1]).abs() > bytes.size / 16_384 { kept.push(at) }
    }

    kept.sorted()
  })
}
