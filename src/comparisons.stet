// Watches a reader compare two registers with `jeq` or `jne`, which is where checksums and copies
// show themselves.
import ./compiled { Code, Entry }
import ./follower { Follower }
import ./input { Input, Span }
import ./loops { CountedLoop }
import ./machine { Machine, Steps }
import ./program { Instruction, Op, Program, Registers, Slot }
import ./sources { Value }
import ./watcher { Place, Watcher }

// The instruction's address, and what it has in each of its two registers.
pub data Comparison { address: u32, a: Value, b: Value, a_slot: Slot, b_slot: Slot }

pub trait Seeker {
  // The values' sources are only right at the comparisons that were wanted.
  compare(edit self, seen: Comparison)
}

// Returns an instruction's two registers if it's such a comparison, or else none.
pub fn registers_of(instruction: Instruction) -> List<Slot> {
  Instruction { op, a, b, .. } = instruction
  if is_comparison(op, a.slot, b.slot) { [a.slot, b.slot] } else { [] }
}

inline fn is_comparison(op: Op, a: Slot, b: Slot) -> Bool {
  op is :if_equal | :if_unequal and a != program.zero_slot and b != program.zero_slot
}

// A reader that's ready to be run, with the values followed that some of its comparisons use.
pub type Probe { code: Code, values: Follower }

pub fn Probe.new(reader: Program, is_wanted: [Bool]) -> Probe {
  require is_wanted.size == reader.code.size

  compared = List.filled_by(reader.code.size, at => {
    if is_wanted[at] { registers_of(reader.code[at]) } else { [] }
  })

  (values, is_watched) = follower.of(reader, compared)
  Probe { code: compiled.compile(reader, watched: is_watched), values }
}

// Shows a seeker each comparison of a run from the first instruction.
pub inline fn Probe.run<S: Seeker>(self, bytes: [u8], max_steps: Steps, take seeker: S) -> S {
  require bytes.size <= input.max_size

  var running = Machine(@code.reader), relay = Relay { values: @values, seeker }
  _ = running.run_fast_watched(@code, Input.whole(bytes), max_steps, machine.no_pause, edit relay)
  take relay.seeker
}

type Relay<S: Seeker> { values: Follower, seeker: S }

Relay<S: Seeker> is Watcher {
  inline fn see(edit self, op: Op, entry: Entry, place: Place, registers: Registers) {
    @values.see(op, entry, place, registers)
    if not is_comparison(op, entry.a.slot, entry.b.slot) { return }
    @seeker.compare(Comparison {
      address: u32(place.address),
      a: @values.value(entry.a, registers),
      b: @values.value(entry.b, registers),
      a_slot: entry.a.slot,
      b_slot: entry.b.slot,
    })
  }

  inline fn see_passes(
    edit self,
    counted: CountedLoop,
    passes: Size,
    place: Place,
    registers: Registers,
  ) -> Bool {
    @values.see_passes(counted, passes, place, registers)
  }
}

// What a seeker remembers of the comparisons from one trace to the next. A reader may compare
// anything with anything once its file has been cut down, so later traces only trust these sites.
pub type Sites<K: Key + Plain> {
  trusted: Set<K> = Set(),

  // A span that has all of the fields that a site has ever found wrong. A cut may make one of those
  // right by chance.
  doubts: Map<K, Span> = Map(),
}

pub fn Sites.new() -> Sites<K> { Sites {} }

pub fn Sites.trusts(self, site: K) -> Bool { @trusted.has(site) }

pub fn Sites.trust(edit self, site: K) { @trusted.add(site) }

pub fn Sites.has_doubt(self, site: K, span: Span) -> Bool {
  @doubts.get(site)?.overlaps(span) == true
}

pub fn Sites.add_doubt(edit self, site: K, span: Span) {
  edit doubt = @doubts.get_or_insert(site, span)
  doubt = doubt.joined_with(span)
}

// Call this when a trace ends, since no later one will ask about the other sites.
pub fn Sites.forget_untrusted(edit self) { @doubts.retain((site, _) => @trusted.has(site)) }

// Call this when a cut is made.
pub fn Sites.follow(edit self, cut: Span) {
  for _, edit span in @doubts {
    span = Span { start: cut.moved(span.start), end: cut.moved(span.end) }
  }
}
