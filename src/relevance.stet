// Works out, from a reader's code alone, which instructions can have a bearing on its lengths, or
// on its checksums. The tracer only has to follow values through those, and for a reader of text
// there may be none.
import ./program { Instruction, Program }

pub data Relevance {
  // This has an item for each instruction.
  is_watched: List<Bool>,

  // Whether values have to be followed through memory.
  needs_memory: Bool,
}

// The origin that a register may have at some instruction, if it has one at all.
type Kind =
  | plain
  | position
  | fresh(u32)  // A field that starts just this many bytes before the reader's position.
  | anything

type Kinds = [Kind; program.register_count + 1]

// Has a bit for each register, and one for the operands of the latest comparison.
type RegisterSet = u32

const condition_bit: RegisterSet = 1 << 31

// What an instruction does to the registers that are followed. It's watched if it's wanted for its
// own sake, or if it sets one that a watched instruction uses.
data Flow { is_wanted: Bool, sets: RegisterSet, uses: RegisterSet }

pub fn of(reader: Program) -> Relevance {
  claim never panics
  claim terminates
  claim result.is_watched.size == reader.code.size

  code = reader.code[..]
  graph = successors(code)
  var kinds = find_kinds(code, graph, :plain)
  stores_origins = any_at(code, (at, one) => stores_origin(one, kinds[at]))
  if stores_origins { kinds = find_kinds(code, graph, :anything) }

  flows = List.filled_by(code.size, at => Flow {
    is_wanted: may_note(code[at], kinds[at]),
    sets: register_set_by(code[at]),
    uses: origins_used(code[at]),
  })

  of_flows(code, graph, flows, stores_origins)
}

// Returns what it takes to know the sources of the registers that these comparisons have.
pub fn of_sources(
  reader: Program,
  compared: [List<program.Slot>],
  is_steered: [Bool],
) -> Relevance {
  require compared.size == reader.code.size, is_steered.size == reader.code.size
  claim result.is_watched.size == reader.code.size

  code = reader.code[..]
  flows = List.filled_by(code.size, at => Flow {
    is_wanted: not compared[at].is_empty(),
    sets: if code[at].op.is_comparison() { condition_bit } else { register_set_by(code[at]) },
    uses: sources_used(code[at], compared[at]) | if is_steered[at] { condition_bit } else { 0 },
  })

  of_flows(code, successors(code), flows, may_need_memory: true)
}

fn of_flows(
  code: [Instruction],
  graph: [List<Size>],
  flows: [Flow],
  may_need_memory: Bool,
) -> Relevance {
  proved require is_graph_of(graph, code) and flows.size == code.size
  claim result.is_watched.size == code.size

  is_watched = find_watched(code, graph, flows, needs_memory: false)
  if may_need_memory and any_at(code, (at, one) => is_watched[at] and one.op.is_load()) {
    return Relevance {
      is_watched: find_watched(code, graph, flows, needs_memory: true),
      needs_memory: true,
    }
  }

  Relevance { is_watched, needs_memory: false }
}

inline fn any_at(code: [Instruction], is_wanted: fn(Size, Instruction) -> Bool) -> Bool {
  for at, instruction in code {
    if is_wanted(at, instruction) { return true }
  }

  false
}

// Returns where the run may go from each address. The address after the last is the run's end, and
// the one after that stands between every `ret` and every place that one may lead to.
fn successors(code: [Instruction]) -> List<List<Size>> {
  proved require every instruction in code { instruction.target <= code.size }
  claim is_graph_of(result, code)

  returning = code.size + 1
  var graph = List.filled(code.size + 2, List<Size>())
  for at, Instruction { op, target, .. } in code {
    graph[at] = match op {
      :halt | :abort => []
      :leave => [returning]
      :jump | :call => [target]
      else => if op is :if_short or op.is_comparison() { [at + 1, target] } else { [at + 1] }
    }

    if op is :call { graph[returning].push(at + 1) }
  }

  graph
}

spec fn is_graph_of(graph: [List<Size>], code: [Instruction]) -> Bool {
  graph.size == code.size + 2 and every nexts in graph { are_below(nexts, graph.size) }
}

spec fn are_below(addresses: [Size], end: Int) -> Bool {
  every at in addresses { at < end }
}

// Returns the registers' kinds before each instruction, given the kind that a load has.
fn find_kinds(code: [Instruction], graph: [List<Size>], loaded: Kind) -> List<Kinds> {
  proved require is_graph_of(graph, code)
  claim result.size == graph.size

  var kinds = List<Kinds>.filled(graph.size, [:plain; program.register_count + 1])
  var pending = List.filled_by(graph.size, index => graph.size - 1 - index)
  while pending.pop() is some(at) {
    invariant kinds.size == graph.size and are_below(pending, graph.size)
    decreases kinds.sum(room_in) + pending.size

    spec left = kinds.sum(room_in) + pending.size
    after = if at < code.size { kinds_after(code[at], kinds[at], loaded) } else { kinds[at] }
    for next in graph[at] {
      invariant kinds.size == graph.size and are_below(pending, graph.size)
      invariant kinds.sum(room_in) + pending.size <= left

      joined = widened(kinds[next], after)
      if joined != kinds[next] {
        kinds[next] = joined
        pending.push(next)
      }
    }
  }

  kinds
}

fn widened(kinds: Kinds, others: Kinds) -> Kinds {
  claim result == kinds or room_in(result) < room_in(kinds)

  var all = kinds
  for slot, other in others { all[slot] = either(all[slot], other) }

  all
}

// How many more times these kinds can be widened.
spec fn room_in(kinds: Kinds) -> Int {
  claim result >= 0

  kinds.sum(kind => if kind is :plain { 2 } else if kind is :anything { 0 } else { 1 })
}

fn either(a: Kind, b: Kind) -> Kind {
  if a is :plain { b } else if b is :plain or a == b { a } else { :anything }
}

fn Kind.may_be_field(self) -> Bool { self is :fresh(_) | :anything }

// This has to allow for all that `origin.of_result` and the tracer can give.
fn kinds_after(instruction: Instruction, before: Kinds, loaded: Kind) -> Kinds {
  Instruction { op, to, .. } = instruction
  (a, b) = (before[instruction.a.slot], before[instruction.b.slot])
  var after = before
  for edit kind in after {
    :fresh(distance) = kind else continue
    if op.is_read() { kind = :fresh(distance +% op.width) }
    if op is :read_block | :skip | :seek { kind = :anything }
  }

  if op.sets_register() {
    after[to] = match op {
      :move | :subtract | :divide | :shift_left | :shift_right => a
      :add | :bit_or | :bit_and | :multiply => {
        if a.may_be_field() and b.may_be_field() { :anything } else { either(a, b) }
      }
      :bit_xor | :remainder => :plain
      :tell | :input_size => :position
      else => if op.is_read() { :fresh(op.width) } else { loaded }
    }
  }

  after
}

fn stores_origin(instruction: Instruction, kinds: Kinds) -> Bool {
  instruction.op is :read_block
    or (instruction.op.is_store() and kinds[instruction.b.slot] is not :plain)
}

// Whether the tracer may learn of a length at this instruction.
fn may_note(instruction: Instruction, kinds: Kinds) -> Bool {
  (a, b) = (kinds[instruction.a.slot], kinds[instruction.b.slot])
  match instruction.op {
    :skip | :seek | :if_short => a.may_be_field()
    :read_block => b.may_be_field()

    // A loop's count is tested again further on in the input, which a fresh field can't be.
    else => instruction.op.is_comparison()
      and (a.may_be_field() or b.may_be_field())
      and (a, b) is not (:fresh(_), :plain) | (:plain, :fresh(_))
  }
}

// Works back from the instructions that are wanted, to all that their operands come from.
fn find_watched(
  code: [Instruction],
  graph: [List<Size>],
  flows: [Flow],
  needs_memory: Bool,
) -> List<Bool> {
  proved require is_graph_of(graph, code) and flows.size == code.size
  claim result.size == code.size

  var sources = List.filled(graph.size, List<Size>())
  for at, nexts in graph {
    invariant is_graph_of(sources, code)

    for next in nexts {
      invariant is_graph_of(sources, code)

      sources[next].push(at)
    }
  }

  var is_watched = List.filled(code.size, false), pending = List.filled_by(graph.size, at => at)
  var needed_after = List<RegisterSet>.filled(graph.size, 0)
  while pending.pop() is some(at) {
    invariant is_watched.size == code.size and needed_after.size == graph.size
    invariant are_below(pending, graph.size)
    decreases needed_after.sum(room_for_bits) + pending.size

    spec left = needed_after.sum(room_for_bits) + pending.size
    var needed = needed_after[at]
    if code.get(at) is some(instruction) {
      (op, flow) = (instruction.op, flows[at])
      is_watched[at] = needed & flow.sets != 0
        or flow.is_wanted
        or (needs_memory and (op is :read_block or op.is_store()))
      needed &= ~flow.sets
      if is_watched[at] { needed |= flow.uses }
    }

    for source in sources[at] {
      invariant needed_after.size == graph.size and are_below(pending, graph.size)
      invariant needed_after.sum(room_for_bits) + pending.size <= left

      joined = needed_after[source] | needed
      if joined > needed_after[source] {
        needed_after[source] = joined
        pending.push(source)
      }
    }
  }

  is_watched
}

// This goes down whenever a register is added.
spec fn room_for_bits(set: RegisterSet) -> Int { u32.max_value() - set }

fn bit_for(slot: program.Slot) -> RegisterSet { u32(1) << slot }

fn register_set_by(instruction: Instruction) -> RegisterSet {
  if instruction.op.sets_register() { bit_for(instruction.to) } else { 0 }
}

fn sources_used(instruction: Instruction, compared: [program.Slot]) -> RegisterSet {
  Instruction { op, a, b, .. } = instruction
  if op.is_store() { return bit_for(b.slot) }
  if not (op.is_arithmetic() or op.is_load() or op.is_comparison()) { return 0 }
  if compared is [only] { bit_for(only) } else { bit_for(a.slot) | bit_for(b.slot) }
}

fn origins_used(instruction: Instruction) -> RegisterSet {
  Instruction { op, a, b, .. } = instruction
  if op is :bit_xor | :remainder or op.is_load() { return 0 }
  if op is :read_block or op.is_store() {
    bit_for(b.slot)
  } else {
    bit_for(a.slot) | bit_for(b.slot)
  }
}
