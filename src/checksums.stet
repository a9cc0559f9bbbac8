// Finds the fields that the reader checks against a number that it has worked out from other bytes.
import ./compiled { Entry }
import ./crash { Setup }
import ./field { Field }
import ./follower { Follower }
import ./input { Input }
import ./loops { CountedLoop }
import ./machine { Machine }
import ./program { Instruction, Op, Register, Registers, Slot }
import ./sources { Value }
import ./watcher { Place, Watcher }

// The address is that of the first comparison that found the field right.
pub data Checksum { field: Field, address: u32 }

// The order that checksums are kept in. No two have the same rank.
fn rank(stored: Field) -> Int { Int(stored.at) * 16 + stored.width }

pub type Checksums { pub readonly all: List<Checksum> = [] }

pub fn find(setup: Setup, bytes: [u8]) -> Checksums {
  require bytes.size <= input.max_size

  compared = setup.reader.code.map(registers_compared)
  if compared.all(slots => slots.is_empty()) { return Checksums {} }
  (values, is_watched) = follower.of(setup.reader, compared)
  code = compiled.compile(setup.reader, watched: is_watched)
  var seeker = Seeker { bytes, values }
  var running = Machine(setup.reader)
  _ = running.run_fast_watched(
    code,
    Input.whole(bytes),
    setup.max_steps,
    machine.no_pause,
    edit seeker,
  )
  seeker.tidy()
  Checksums { all: take seeker.found }
}

// Returns the two registers of an instruction that could check a checksum, or else none.
fn registers_compared(instruction: Instruction) -> List<Slot> {
  Instruction { op, a, b, .. } = instruction
  if may_check(op, a.slot, b.slot) { [a.slot, b.slot] } else { [] }
}

inline fn may_check(op: Op, a: Slot, b: Slot) -> Bool {
  op is :if_equal | :if_unequal and a != program.zero_slot and b != program.zero_slot
}

const min_between_tidies = 4096

type Seeker {
  bytes: [u8],
  values: Follower,

  // A loop can check the same fields over and over, so these are tidied when there are `tidy_at`.
  found: List<Checksum> = [],
  tidy_at: Int = min_between_tidies,
}

Seeker is Watcher {
  inline fn see(edit self, op: Op, entry: Entry, place: Place, registers: Registers) {
    @values.see(op, entry, place, registers)
    if not may_check(op, entry.a.slot, entry.b.slot) { return }
    (a, b) = (@values.value(entry.a, registers), @values.value(entry.b, registers))
    if b.source.may_be_worked_out() { @compare(place.address, a, b) }
    if a.source.may_be_worked_out() { @compare(place.address, b, a) }
  }

  inline fn see_choice(edit self, _tested: Register, _changed: Register) {}

  inline fn see_scan(edit self, _entry: Entry, _place: Place, _mode_slot: Slot, _count: Size) {}

  inline fn see_passes(
    edit self,
    counted: CountedLoop,
    passes: Size,
    place: Place,
    registers: Registers,
  ) -> Bool {
    @values.see_passes(counted, passes, place, registers)
  }
}

fn Seeker.compare(edit self, address: Size, stored: Value, worked: Value) {
  if stored.number != worked.number { return }
  checked = stored.field_in(@bytes) else return
  if not worked.source.is_worked_out(checked.span(), @bytes) { return }
  @found.push(Checksum { field: checked, address: u32(address) })
  if @found.size >= @tidy_at { @tidy() }
}

// Puts the checksums in order, and keeps the first that was found of each.
fn Seeker.tidy(edit self) {
  if not @found.is_sorted_by(one => rank(one.field)) { @found.sort_by_int(one => rank(one.field)) }
  @found.dedup_by(one => rank(one.field))
  @tidy_at = @found.size + max(@found.size, min_between_tidies)
}
