// Follows the source of each value through registers and memory, as the reader runs.
import ./compiled { Entry }
import ./loops { CountedLoop }
import ./program { Op, Operand, Program, Register, Registers, Slot }
import ./relevance
import ./shadows { Count, Shadow }
import ./sources { Source, Value }
import ./steering
import ./watcher { Place, Watcher }

pub type Follower {
  // Only the sources that a watched instruction will use are kept up to date.
  shadow: Shadow<Source>,

  // The source of the latest comparison's operands, for the instructions that it steers.
  condition: Source = sources.nothing,
  is_steered: List<Bool>,
}

// Returns a follower that knows the sources of these registers at each comparison, and which
// instructions it has to watch for that.
pub fn of(reader: Program, compared: [List<Slot>]) -> (Follower, List<Bool>) {
  require compared.size == reader.code.size
  claim result.1.size == reader.code.size

  is_steered = steering.find(reader.code)
  relevant = relevance.of_sources(reader, compared, is_steered)
  shadow = shadows.of(sources.nothing, if relevant.needs_memory { reader.memory_size } else { 0 })
  (Follower { shadow, is_steered }, relevant.is_watched)
}

// A cell is a source of 16 bytes and a lane that's padded to 4, and has a stamp of 1 beside it.
const bytes_per_cell = 16 + 4 + 1

// About how much memory a copy of this takes.
pub fn Follower.byte_size(self) -> Size { bytes_per_cell * @shadow.cell_count() + @is_steered.size }

pub inline fn Follower.value(self, operand: Operand, registers: Registers) -> Value {
  Value { number: operand.value(registers), source: @shadow.tag(operand.slot) }
}

pub Follower is Watcher {
  inline fn see(edit self, op: Op, entry: Entry, place: Place, registers: Registers) {
    if not entry.is_watched { return }
    (a, b, to) = (@value(entry.a, registers), @value(entry.b, registers), entry.to)
    match op {
      // This is a way to clear a register.
      :subtract | :bit_xor if entry.a.slot == entry.b.slot and a.number == b.number => {
        @shadow.set(to, sources.nothing)
      }
      :move | :add | :subtract | :multiply | :divide | :remainder | :bit_and | :bit_or | :bit_xor
          | :shift_left | :shift_right => {
        if @shadow.may_have_field(entry.a.slot) or @shadow.may_have_field(entry.b.slot) {
          @shadow.set_result(op, to, entry.a, entry.b, registers, sources.of_result(op, a, b))
        } else {
          @shadow.set(to, sources.worked_from(a.source, b.source))
        }
      }
      :load8 => @load(to, a, 1)
      :load16 => @load(to, a, 2)
      :load32 => @load(to, a, 4)
      :store8 | :store16 | :store32 => @shadow.store(a.number, op.width, entry.b)
      :read8 | :read16 | :read32 => {
        @shadow.set(to, sources.of_read(place.position, op.width, :little_endian))
      }
      :read16_be | :read32_be => {
        @shadow.set(to, sources.of_read(place.position, op.width, :big_endian))
      }
      :read_block => @shadow.fill(a.number, b.number, i => {
        sources.of_read(place.position.saturating_add(i), 1, :little_endian)
      })
      :tell | :input_size => @shadow.set(to, sources.nothing)
      else => if op.is_comparison() { @condition = sources.worked_from(a.source, b.source) }
    }

    if op is :move | :bit_or | :bit_xor
        and not @condition.is_nothing()
        and (a.source.is_nothing() or b.source.is_nothing())
        and @is_steered.get(place.address) == true {
      @shadow.set(to, sources.worked_from(@shadow.tag(to), @condition))
    }
  }

  // A counter keeps its source, and the last pass, which isn't skipped, sets the other registers. A
  // loop that has a watched store isn't skipped at all.
  inline fn see_passes(
    edit self,
    _counted: CountedLoop,
    _passes: Size,
    _place: Place,
    _registers: Registers,
  ) -> Bool {
    true
  }
}

// Memory that owes nothing to the input is a table, and what counts is what picked the address.
inline fn Follower.load(edit self, to: Register, address: Value, width: Count) {
  @shadow.load(to, address.number, width)
  if @shadow.tag(to).is_nothing() { @shadow.set(to, sources.of_lookup(address.source)) }
}
