// What it means for a leg to be a true account of a part of a run.
part of leg

// A run that's about to leap, and how far each of the leg's variables is off in it.
pub spec data Leaper { file: [u8], first: State, offs: [Int] }

pub spec fn off_by(variable: Int, offs: [Int]) -> Int {
  if variable == fixed { 0 } else { offs.get(variable) else 0 }
}

pub spec fn drift_in(drift: Drift, offs: [Int]) -> Int {
  off_by(drift % 256, offs) - off_by(drift / 256, offs)
}

pub spec fn shifted(value: u32, drift: Drift, offs: [Int]) -> u32 {
  u32((value + drift_in(drift, offs)).floor_mod(1 << 32))
}

pub spec fn word_at(memory: [u8], at: Int) -> u32 {
  opaque

  model.number(:load32, memory, at)
}

pub spec fn Condition.holds(self, offs: [Int]) -> Bool {
  (off_a, off_b) = (drift_in(@a, offs), drift_in(@b, offs))
  (@a == fixed and @b == fixed)
    or (@least_a + off_a >= 0
      and @least_b + off_b >= 0
      and @greatest_a + off_a < 1 << 32
      and @greatest_b + off_b < 1 << 32
      and -@room_below <= off_a - off_b <= @room_above)
}

// Whether a file has what there is of the base from `start` to `end`, this much further on.
pub spec fn has_span(file: [u8], base: [u8], start: Int, end: Int, shift: Int) -> Bool {
  last = min(end, base.size)
  if 0 <= start <= last {
    0 <= start + shift
      and last + shift <= file.size
      and every at in start..last { file[at + shift] == base[at] }
  }
}

pub spec fn Leaper.has_loads(self, words: [(Size, u32)], bytes: [(Size, u8)]) -> Bool {
  (every index, (at, word) in words {
    word_at(@first.memory, at) == word + off_by(first_word_variable + index, @offs)
  }) and every (at, byte) in bytes { @first.memory.get(at) == byte }
}

pub spec fn Outline.state(self) -> State {
  State {
    address: @address,
    registers: @registers,
    memory: [],
    calls: @calls,
    position: @position,
    steps: 0,
  }
}

// Whether the leaper is where the leg starts, and `offs` is true of its registers and its input.
pub spec fn Leaper.is_at(self, start: State, input_size: Int) -> Bool {
  @first.address == start.address
    and @first.calls == start.calls
    and (every slot in 0..program.register_count {
      @first.registers[slot] == start.registers[slot] + off_by(slot + 1, @offs)
    })
    and @first.position == start.position + off_by(position_variable, @offs)
    and @file.size == input_size + off_by(size_variable, @offs)
    and @file.size <= input.max_size
}

pub spec fn Leg.allows(self, leaper: Leaper) -> Bool {
  leaper.is_at(@start.state(), @input_size)
    and leaper.has_loads(@words_loaded, @bytes_loaded)
    and (every variable in @pinned { off_by(variable, leaper.offs) == 0 })
    and (every condition in @conditions { condition.holds(leaper.offs) })
    and has_span(leaper.file, @base, @span.start, @span.end, off_by(position_variable, leaper.offs))
}

// The byte that these pieces put at an address, if any.
pub spec fn written(pieces: [(Size, List<u8>)], at: Int) -> u8? {
  (start, bytes) = try pieces.last()
  bytes.get(at - start) else written(pieces[..pieces.size - 1], at)
}

pub spec fn with_pieces(memory: [u8], pieces: [(Size, List<u8>)]) -> [u8] {
  opaque

  claim result.size == memory.size
  claim every at in 0..memory.size { result[at] == (written(pieces, at) else memory[at]) }

  range_list(0, memory.size).map(at => written(pieces, at) else memory[at])
}

// Whether these words of memory have drifted, and nothing else has changed.
pub spec fn has_drifted(after: [u8], before: [u8], words: [(Size, Drift)], offs: [Int]) -> Bool {
  after.size == before.size
    and (every (at, drift) in words {
      word_at(after, at) == shifted(word_at(before, at), drift, offs)
    })
    and every at in 0..after.size {
      after[at] == before[at] or any (start, _) in words { start <= at < start + 4 }
    }
}

pub spec fn are_apart(words: [(Size, Drift)]) -> Bool {
  every j in 0..words.size {
    every i in 0..j { words[i].0 + 4 <= words[j].0 }
  }
}

pub spec data Landing { leaper: Leaper, last: State }

pub spec fn Leg.lands_at(self, landing: Landing) -> Bool {
  Landing { leaper, last } = landing
  last.address == @end.address
    and last.calls == @end.calls
    and (every slot in 0..=program.zero_slot {
      last.registers[slot] == shifted(@end.registers[slot], @register_drifts[slot], leaper.offs)
    })
    and last.position == shifted(@end.position, position_variable, leaper.offs)
    and last.steps == leaper.first.steps + @steps
    and has_drifted(
      last.memory,
      with_pieces(leaper.first.memory, @stored),
      @stored_drifts,
      leaper.offs,
    )
}

pub spec fn Leg.is_within(self, memory_size: Int) -> Bool {
  loads_within(@words_loaded, @bytes_loaded, memory_size)
    and stores_within(@stored, memory_size)
    and every (at, _) in @stored_drifts { at + 4 <= memory_size }
}

pub spec fn loads_within(words: [(Size, u32)], bytes: [(Size, u8)], memory_size: Int) -> Bool {
  (every (at, _) in words { at + 4 <= memory_size }) and every (at, _) in bytes { at < memory_size }
}

pub spec fn stores_within(pieces: [(Size, List<u8>)], memory_size: Int) -> Bool {
  every (at, bytes) in pieces { at + bytes.size <= memory_size }
}

// A leap says nothing of what has been looked at, so it only holds for the one file.
pub const whole_file = Int.max_value()

// Whether any run that the leg allows may go on from where it lands.
pub spec fn Leg.is_true_of(self, reader: Program) -> Bool {
  opaque

  are_apart(@stored_drifts) and every landing: Landing {
    Landing { leaper, last } = landing
    if @allows(leaper) and @lands_at(landing) {
      runs.leads(reader, leaper.file, leaper.first, last, whole_file)
    }
  }
}

proof fn leap_leads(part: Leg, reader: Program, landing: Landing) {
  require part.is_true_of(reader), part.allows(landing.leaper), part.lands_at(landing)
  claim runs.leads(reader, landing.leaper.file, landing.leaper.first, landing.last, whole_file)
}

pub proof fn same_bytes_make_same_word(one: [u8], at: Int, other: [u8], other_at: Int) {
  require 0 <= at, at + 4 <= one.size, 0 <= other_at, other_at + 4 <= other.size
  claim (word_at(one, at) == word_at(other, other_at))
    == (one[at] == other[other_at]
      and one[at + 1] == other[other_at + 1]
      and one[at + 2] == other[other_at + 2]
      and one[at + 3] == other[other_at + 3])
}
