// Follows the source of each value through registers and memory, as the reader runs.
import ./compiled { Entry }
import ./loops { CountedLoop }
import ./program { Op, Operand, Program, Register, Registers, Slot }
import ./relevance
import ./sources { Source, Value }
import ./steering
import ./watcher { Place, Watcher }

pub type Follower {
  // Only the sources that a watched instruction will use are kept up to date.
  registers: [Source; program.register_count + 1] = [sources.nothing; program.register_count + 1],

  // This is empty if no watched instruction loads.
  memory: List<Source>,

  // The source of the latest comparison's operands, for the instructions that it steers.
  condition: Source = sources.nothing,
  is_steered: List<Bool>,
}

// Returns a follower that knows the sources of these registers at each comparison, and which
// instructions it has to watch for that.
pub fn of(reader: Program, compared: [List<Slot>]) -> (Follower, List<Bool>) {
  require compared.size == reader.code.size
  claim result.1.size == reader.code.size

  is_steered = steering.find(reader.code)
  relevant = relevance.of_sources(reader, compared, is_steered)
  memory = List.filled(if relevant.needs_memory { reader.memory_size } else { 0 }, sources.nothing)
  (Follower { memory, is_steered }, relevant.is_watched)
}

pub fn Follower.byte_size(self) -> Size { 16 * @memory.size + @is_steered.size }

pub inline fn Follower.value(self, operand: Operand, registers: Registers) -> Value {
  Value { number: operand.value(registers), source: @registers[operand.slot] }
}

pub Follower is Watcher {
  inline fn see(edit self, op: Op, entry: Entry, place: Place, registers: Registers) {
    if not entry.is_watched { return }
    (a, b, to) = (@value(entry.a, registers), @value(entry.b, registers), entry.to)
    match op {
      // This is a way to clear a register.
      :subtract | :bit_xor if entry.a.slot == entry.b.slot and a.number == b.number => {
        @registers[to] = sources.nothing
      }
      :move | :add | :subtract | :multiply | :divide | :remainder | :bit_and | :bit_or | :bit_xor
        | :shift_left | :shift_right => @registers[to] = sources.of_result(op, a, b)
      :load8 => @load(to, a, 1)
      :load16 => @load(to, a, 2)
      :load32 => @load(to, a, 4)
      :store8 | :store16 | :store32 => if Int(a.number) + op.width <= @memory.size {
        @memory[a.number..Int(a.number) + op.width].fill(b.source)
      }
      :read8 | :read16 | :read32 => {
        @registers[to] = sources.of_read(place.position, op.width, :little_endian)
      }
      :read16_be | :read32_be => {
        @registers[to] = sources.of_read(place.position, op.width, :big_endian)
      }
      :read_block => @read_block(place.position, a.number, b.number)
      :tell | :input_size => @registers[to] = sources.nothing
      else => if op.is_comparison() { @condition = sources.worked_from(a.source, b.source) }
    }

    if op is :move | :bit_or | :bit_xor
        and not @condition.is_nothing()
        and (a.source.is_nothing() or b.source.is_nothing())
        and @is_steered.get(place.address) == true {
      @registers[to] = sources.worked_from(@registers[to], @condition)
    }
  }

  inline fn see_choice(edit self, _tested: Register, _changed: Register) {}

  inline fn see_scan(edit self, _entry: Entry, _place: Place, _mode_slot: Slot, _count: Size) {}

  // A counter keeps its source, and the last pass, which isn't skipped, sets the other registers. A
  // loop that has a watched store isn't skipped at all.
  inline fn see_passes(
    edit self,
    _counted: CountedLoop,
    _passes: Size,
    _place: Place,
    _registers: Registers,
  ) -> Bool {
    true
  }
}

inline fn Follower.load(edit self, to: Register, address: Value, width: Size) {
  require 1 <= width <= 4

  cells = @memory.slice(address.number, address.number + width) else return
  @registers[to] = sources.of_load(cells, address.source)
}

fn Follower.read_block(edit self, position: u32, address: u32, size: u32) {
  if Int(address) + size > @memory.size { return }
  for i, edit cell in @memory[address..Int(address) + size] {
    cell = sources.of_read(position.saturating_add(u32(i)), 1, :little_endian)
  }
}
