// What the fast machine tells a tracer as it runs.
import ./compiled { Code, Entry }
import ./input
import ./loops { CountedLoop }
import ./machine
import ./model { State }
import ./program { Op, Register, Registers, Slot }

// Where a run has got to.
pub data Place { address: Size, position: u32, calls: [u32] }

pub spec fn Place.is_possible(self) -> Bool {
  @address < 1 << 32 and @calls.size <= machine.max_call_depth
}

pub trait Watcher {
  // A watcher's own account of the run so far, if it has one to prove. The machine is proved to
  // keep this true, given that each method below does for the moves in moves.stet.
  spec has_followed(self, _code: Code, _file: [u8], _state: State) -> Bool { true }

  // Whether the watcher is ready to hear of reads up to this position.
  spec has_room_for(self, _end: Int) -> Bool { true }

  // An instruction is running, and may be about to fault. Its operands are still in the registers.
  // The machine passes `op` as a constant, so an inline method costs only what that case does.
  see(edit self, op: Op, entry: Entry, place: Place, registers: Registers)

  // A shortcut is comparing one register with constants, and may combine another with a constant.
  // Most watchers needn't hear of that.
  inline see_choice(edit self, _tested: Register, _changed: Register) {}

  // The `read8` at this place has read `count` bytes in a row, into the entry's register. How far
  // it went also depended on what's in the mode's slot.
  inline see_scan(edit self, _entry: Entry, place: Place, _mode_slot: Slot, count: Size) {
    proved require place.is_possible() and count > 0 and place.position + count <= input.max_size
    proved require @has_room_for(place.position + count)
  }

  // The machine would like to skip passes of a loop. Returns false to see each instruction instead.
  see_passes(
    edit self,
    counted: CountedLoop,
    passes: Size,
    place: Place,
    registers: Registers,
  ) -> Bool
    proved require place.is_possible() and counted.is_well_formed() and 0 < passes < 1 << 30
    proved require place.position + passes * counted.advance <= input.max_size
    proved require @has_room_for(place.position + passes * counted.advance)
}

pub data Nobody {}

pub Nobody is Watcher {
  inline fn see(edit self, _op: Op, _entry: Entry, _place: Place, _registers: Registers) {}

  inline fn see_passes(
    edit self,
    _counted: CountedLoop,
    _passes: Size,
    _place: Place,
    _registers: Registers,
  ) -> Bool {
    true
  }
}
