// What the fast machine tells a tracer as it runs.
import ./compiled { Entry }
import ./loops { CountedLoop }
import ./program { Op, Registers }

// Where a run has got to.
pub data Place { address: Size, position: u32, calls: [u32] }

pub trait Watcher {
  // An instruction is running, and may be about to fault. Its operands are still in the registers.
  // The machine passes `op` as a constant, so an inline method costs only what that case does.
  see(edit self, op: Op, entry: Entry, place: Place, registers: Registers)

  // This register is being compared or combined with constants, by a shortcut.
  see_choice(edit self, slot: program.Slot)

  // The `read8` at this place has read `count` bytes in a row, into the entry's register.
  see_scan(edit self, entry: Entry, place: Place, count: Size)

  // The machine would like to skip passes of a loop. Returns false to see each instruction instead.
  see_passes(
    edit self,
    counted: CountedLoop,
    passes: Size,
    place: Place,
    registers: Registers,
  ) -> Bool
}

pub data Nobody {}

pub Nobody is Watcher {
  inline fn see(edit self, _op: Op, _entry: Entry, _place: Place, _registers: Registers) {}

  inline fn see_choice(edit self, _slot: program.Slot) {}

  inline fn see_scan(edit self, _entry: Entry, _place: Place, _count: Size) {}

  inline fn see_passes(
    edit self,
    _counted: CountedLoop,
    _passes: Size,
    _place: Place,
    _registers: Registers,
  ) -> Bool {
    true
  }
}
