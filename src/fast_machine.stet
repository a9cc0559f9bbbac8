// Runs a reader several times as fast as `Machine.run` does, and leaves the same state, apart from
// memory that the reader has no way to load.
//
// It only handles what goes well. Faults, the last few steps before the limit, and reads that meet
// a cut or a patch are all passed to the plain machine, one instruction at a time.
part of machine

// A budget that outlasts any step limit.
pub const no_pause: Steps = 1 << 62

// A position that no run gets to.
pub const no_fence: Size = 1 << 32

// Like `run`, but pauses and returns none once it has done the work of roughly `budget` steps, or
// before it reads at or beyond `fence`.
pub fn Machine.run_fast(
  edit self,
  code: Code,
  input: Input,
  step_limit: Steps,
  budget: Steps,
  fence: Size = no_fence,
) -> Outcome? {
  require @position < fence
  proved require runs.fits(code.reader, @state())
  claim never panics
  claim terminates
  claim @has_run((old self).state(), code.reader, input.contents(), step_limit, result)
  claim @horizon >= old @horizon and @steps >= old @steps
  claim if result is none { @steps > old @steps }
  claim if result == :out_of_steps { @steps >= step_limit }

  var nobody = Nobody {}
  @run_fast_watched(code, input, step_limit, budget, edit nobody, fence)
}

// The same, but tells a watcher what happens.
pub fn Machine.run_fast_watched<W: Watcher>(
  edit self,
  code: Code,
  input: Input,
  step_limit: Steps,
  budget: Steps,
  edit onlooker: W,
  fence: Size = no_fence,
) -> Outcome? {
  require @position < fence
  proved require runs.fits(code.reader, @state())
  proved require onlooker.has_followed(code, input.contents(), @state())
  claim @has_run((old self).state(), code.reader, input.contents(), step_limit, result)
  claim @horizon >= old @horizon and @steps >= old @steps
  claim runs.fits(code.reader, @state())
  claim if result is none or (result == :halted and @address < code.reader.code.size) {
    @steps > old @steps
  }

  claim if result == :out_of_steps { @steps >= step_limit }
  claim if budget == no_pause and fence == no_fence { result is not none }
  claim if result is none | some(:out_of_steps) {
    onlooker.has_followed(code, input.contents(), @state())
  }

  spec start = @state()
  spec file = input.contents()
  proof runs.leads_to_itself(code.reader, file, start, @horizon)

  // A sprint only looks at its steps when it jumps, so it may go this far past its stop.
  overrun = code.entries.size + 2 * compiled.max_hops
  var pause_at = @steps + min(budget, step_limit - @steps)
  loop {
    invariant @follows(start, code.reader, file) and @horizon >= old @horizon
    invariant runs.fits(code.reader, @state()) and @steps >= old @steps
    invariant 0 <= pause_at <= @steps + budget and (@steps > old @steps or @position < fence)
    invariant budget < no_pause or pause_at >= step_limit
    decreases step_limit - @steps

    spec (before, horizon) = (@state(), @horizon)
    @sprint(code, input, edit pause_at, step_limit - overrun, fence, edit onlooker)
    proof runs.leads_on(code.reader, file, start, before, @state(), horizon, @horizon)
    if @position >= fence { return none }
    spec (sprinted, sprint_horizon) = (@state(), @horizon)
    proof {
      runs.ends_alike(code.reader, file, start, sprinted, @horizon, file, step_limit)
    }

    if @steps >= step_limit {
      return Outcome.at_limit(code.reader, @address, @steps, step_limit)
    }

    next = code.reader.code.get(@address) else return :halted
    entry = Entry { ..code.entries[@address], to: next.to, a: next.a, b: next.b }
    onlooker.see(
      next.op,
      entry,
      Place { address: @address, position: @position, calls: @calls },
      @registers,
    )
    if @execute(next, input) is some(outcome) { return outcome }
    proof {
      move = Move { code, file, before: sprinted, after: @state() }
      prove move.is_seen_as(next.op, entry, sprinted.position, sprinted.registers)
      moves.single_step_leads(move, @horizon)
      runs.leads_on(code.reader, file, start, sprinted, @state(), sprint_horizon, @horizon)
      runs.ends_alike(code.reader, file, start, @state(), @horizon, file, step_limit)
    }

    if @steps >= step_limit {
      return Outcome.at_limit(code.reader, @address, @steps, step_limit)
    }

    if @steps >= pause_at { return none }
  }
}

// Puts the machine where it's known to be after some more steps. What it has looked at on the way
// isn't known, so it's then no use as a snapshot.
pub inline fn Machine.land(
  edit self,
  address: u32,
  registers: Registers,
  calls: [u32],
  position: u32,
  steps: Int,
  change_memory: fn(edit [u8]),
) {
  @address = address
  @registers = registers
  @calls = calls
  @position = position
  @steps += steps
  @horizon = Int.max_value()
  change_memory(edit @memory)
}

// Runs until its steps reach about `pause_at` or `last_step`, or it comes to something that it
// can't handle. Passes of a loop that are skipped take no work, so they put off the pause.
fn Machine.sprint<W: Watcher>(
  edit self,
  code: Code,
  input: Input,
  edit pause_at: Int,
  last_step: Int,
  fence: Size,
  edit onlooker: W,
) {
  proved require runs.fits(code.reader, @state())
  proved require onlooker.has_followed(code, input.contents(), @state())
  proved require 0 <= pause_at <= @steps + no_pause
  proved require -(1 << 32) <= last_step <= no_pause - code.entries.size - 2 * compiled.max_hops
  claim @follows((old self).state(), code.reader, input.contents()) and @horizon >= old @horizon
  claim runs.fits(code.reader, @state())
  claim 0 <= pause_at - old pause_at <= @steps - old @steps
  claim @steps > old @steps or @position == old @position
  claim onlooker.has_followed(code, input.contents(), @state())

  spec start = @state()
  spec file = input.contents()
  proof runs.leads_to_itself(code.reader, file, start, @horizon)
  var stop = min(pause_at, last_step)
  if @steps >= stop { return }
  entries = code.entries[..]
  choices = code.choices[..]
  edit memory = @memory[..]
  stretch = input.stretch_at(@position)
  bytes = stretch.bytes.first_items(fence)
  var registers = @registers, address: Size = @address, position = @position, horizon = @horizon

  // The steps so far are `stop - fuel + address`.
  var fuel = stop - @steps + address
  prove is_part_of(bytes, file, stretch.start)
  loop {
    spec before = sprint_state(address, registers, memory, @calls, position, stop - fuel)

    invariant runs.leads(code.reader, file, start, before, horizon)
    invariant position >= stretch.start and horizon >= old @horizon and address < 1 << 32
    invariant runs.fits(code.reader, before) and stop == min(pause_at, last_step) and fuel > 0
    invariant 0 <= pause_at - old pause_at <= before.steps - old @steps
    invariant before.steps > old @steps or position == old @position
    invariant address < entries.size or fuel > address
    invariant onlooker.has_followed(code, file, before)
    decreases last_step + entries.size - before.steps

    // Each case fetches just the operands that it has, and passes its op on as a constant.
    entry = entries.get(address) else break
    spec (entered, old_horizon) = (before, horizon)
    proof entry_is_known(code, address)
    place = Place { address, position, calls: @calls }
    var jump: Jump? = none
    match entry.action {
      :move => compute(:move, entry, place, edit registers, edit onlooker)
      :add => compute(:add, entry, place, edit registers, edit onlooker)
      :subtract => compute(:subtract, entry, place, edit registers, edit onlooker)
      :multiply => compute(:multiply, entry, place, edit registers, edit onlooker)
      :bit_and => compute(:bit_and, entry, place, edit registers, edit onlooker)
      :bit_or => compute(:bit_or, entry, place, edit registers, edit onlooker)
      :bit_xor => compute(:bit_xor, entry, place, edit registers, edit onlooker)
      :shift_left => compute(:shift_left, entry, place, edit registers, edit onlooker)
      :shift_right => compute(:shift_right, entry, place, edit registers, edit onlooker)
      :divide => {
        if entry.b.value(registers) == 0 { break }
        compute(:divide, entry, place, edit registers, edit onlooker)
      }
      :remainder => {
        if entry.b.value(registers) == 0 { break }
        compute(:remainder, entry, place, edit registers, edit onlooker)
      }

      :load8 => if not load(:load8, entry, place, memory, edit registers, edit onlooker) { break }
      :load16 => if not load(:load16, entry, place, memory, edit registers, edit onlooker) { break }
      :load32 => if not load(:load32, entry, place, memory, edit registers, edit onlooker) { break }
      :store8 => if not store(:store8, entry, place, edit memory, registers, edit onlooker) {
        break
      }
      :store16 => if not store(:store16, entry, place, edit memory, registers, edit onlooker) {
        break
      }
      :store32 => if not store(:store32, entry, place, edit memory, registers, edit onlooker) {
        break
      }

      :jump => jump = compare(:jump, entry, place, registers, edit onlooker)
      :if_equal => jump = compare(:if_equal, entry, place, registers, edit onlooker)
      :if_unequal => jump = compare(:if_unequal, entry, place, registers, edit onlooker)
      :if_below => jump = compare(:if_below, entry, place, registers, edit onlooker)
      :if_at_most => jump = compare(:if_at_most, entry, place, registers, edit onlooker)
      :if_above => jump = compare(:if_above, entry, place, registers, edit onlooker)
      :if_at_least => jump = compare(:if_at_least, entry, place, registers, edit onlooker)
      :choose => {
        onlooker.see_choice(entry.to, entry.to)
        if registers[entry.to] < 256 {
          jump = choices[entry.index].jumps[registers[entry.to]]
        } else if entry.a.value(registers) <= entry.b.offset {
          jump = entry.jump
        }

        proof {
          move = Move { code, file, before: entered, after: moved_on(entered, jump) }
          choice_is_shortcut(move, jump)
          shortcut_is_taken(move, entry.to, entry.to, entry.to, 0, horizon)
        }
      }
      :maybe => {
        is_jumped = u32(entry.a.value(registers) <= entry.b.offset)
        address += 1
        sum = entries[address]
        (a, b) = (registers[sum.to], sum.b.offset & (is_jumped -% 1))
        onlooker.see_choice(entry.to, sum.to)
        registers[sum.to] = if sum.action is :bit_xor {
          a ^ b
        } else if sum.action is :add {
          a +% b
        } else {
          a | b
        }

        fuel += is_jumped
        proof {
          move = Move { code, file, before: entered, after: after_maybe(entry, sum, entered) }
          maybe_is_shortcut(move)
          shortcut_is_taken(move, entry.to, sum.to, sum.to, 0, horizon)
          prove move.after == moved_on(
            sprint_state(address, registers, memory, @calls, position, stop - fuel),
            none,
          )
        }
      }
      :repeat => {
        counted = code.counted_loops[entry.index]
        steps = stop - fuel + address
        passes = counted.sure_passes(registers, bytes.size - position, last_step - steps) - 1

        // The state is only whole again after the last pass, so a pause mustn't cut that short.
        if passes > 0
            and steps + counted.steps < stop
            and onlooker.see_passes(counted, passes, place, registers) {
          proof loops.skip_leads(
            counted,
            code.reader,
            code.keeps_memory,
            file,
            entered,
            passes,
            Int.max_value(),
          )
          skip_passes(counted, passes, bytes[position..], edit registers, edit memory)
          position += u32(passes * counted.advance)

          // The skip is only right if the last pass is made too, so what that looks at counts now.
          if counted.looks_ahead { horizon = max(horizon, Int(position) + counted.reach) }

          pause_at += passes * counted.steps
          stop = min(pause_at, last_step)
          fuel = stop - (steps + passes * counted.steps) + address
          spec skipped = sprint_state(address, registers, memory, @calls, position, stop - fuel)
          prove skipped == counted.skipped(file, entered, passes)
          prove Move { code, file, before: entered, after: skipped }.is_skip(
            counted, passes, entered.position, entered.registers,
          )
          proof loops.skip_leads(
            counted, code.reader, code.keeps_memory, file, entered, passes, horizon,
          )
        } else {
          proof runs.leads_to_itself(code.reader, file, entered, horizon)
        }

        jump = compare(counted.back, entry, Place { ..place, position }, registers, edit onlooker)
        proof {
          skipped = sprint_state(address, registers, memory, @calls, position, stop - fuel)
          move = Move { code, file, before: skipped, after: moved_on(skipped, jump) }
          prove move.is_single_step() and move.is_seen_as(counted.back, entry, position, registers)
          moves.single_step_leads(move, horizon)
          runs.leads_on(code.reader, file, entered, skipped, move.after, horizon, horizon)
        }
      }
      :call => {
        if @calls.size >= max_call_depth { break }
        onlooker.see(:call, entry, place, registers)
        @calls.push(u32(address))
        jump = entry.jump
      }
      :leave => {
        caller = @calls.last() else break
        cost = i32.of(address - caller) else break
        onlooker.see(:leave, entry, place, registers)
        @calls.truncate(@calls.size - 1)
        jump = Jump { target: caller + 1, cost }
      }
      :stop => break

      :read8 => {
        position =
          read_number(:read8, entry, place, bytes, edit registers, edit onlooker) else break
        horizon = max(horizon, position)
      }
      :read16 => {
        position =
          read_number(:read16, entry, place, bytes, edit registers, edit onlooker) else break
        horizon = max(horizon, position)
      }
      :read32 => {
        position =
          read_number(:read32, entry, place, bytes, edit registers, edit onlooker) else break
        horizon = max(horizon, position)
      }
      :read16_be => {
        position =
          read_number(:read16_be, entry, place, bytes, edit registers, edit onlooker) else break
        horizon = max(horizon, position)
      }
      :read32_be => {
        position =
          read_number(:read32_be, entry, place, bytes, edit registers, edit onlooker) else break
        horizon = max(horizon, position)
      }
      :read_block => {
        (a, b) = (entry.a.value(registers), entry.b.value(registers))
        steps = Int(b / copied_per_step)
        block = bytes.slice(position, Int(position) + b) else break
        if Int(a) + b > memory.size or fuel - steps <= address { break }
        onlooker.see(:read_block, entry, place, registers)
        memory[a..Int(a) + b].copy_from(block)
        position += b
        horizon = max(horizon, position)
        fuel -= steps
      }
      :scan => {
        mode = min(registers[entry.b.slot], entry.b.offset)
        mode_slot = if mode < entry.b.offset { entry.b.slot } else { program.zero_slot }
        choice = choices[Int(entry.index) + mode]
        end = min(bytes.size, Int(position) + 1 + max(fuel - address, 0) / (compiled.max_hops + 2))
        var at = Int(position)
        if at >= end { break }
        spec fuel_before = fuel
        proof scan_is_known(code, entered, mode)
        if choice.passage is some(passage) {
          at = pass_over(bytes[..end], at, passage.exits)
          fuel -= (at - position) * passage.cost
          proof passage_is_passed(choice, passage, address, file[position..at])
        }

        while at + 1 < end and choice.jumps[bytes[at]].target == address {
          invariant position <= at < end
            and passing_cost(choice, address, file[position..at]) == fuel_before - fuel
          invariant 0 <= fuel_before - fuel <= (at - position) * compiled.max_hops

          prove file[position..at + 1][..at - position] == file[position..at]
          fuel -= choice.jumps[bytes[at]].cost
          at += 1
        }

        count = at + 1 - position
        onlooker.see_scan(entry, Place { ..place, address: entry.jump.target }, mode_slot, count)
        registers[entry.to] = bytes[at]
        jump = choice.jumps[bytes[at]]
        position = u32(at + 1)
        horizon = max(horizon, position)
        proof {
          read = sprint_state(address, registers, memory, @calls, position, stop - fuel)
          move = Move { code, file, before: entered, after: moved_on(read, jump) }
          scan_is_shortcut(move, mode, mode_slot, at, fuel_before - fuel)
          shortcut_is_taken(move, mode_slot, mode_slot, entry.to, count, horizon)
        }
      }
      :skip => {
        a = entry.a.value(registers)
        if position +% a < stretch.start { break }
        onlooker.see(:skip, entry, place, registers)
        position = position +% a

        // The processor's own guesses lag behind a reader that skips from record to record.
        for line in 0..4 { bytes.prefetch(Int(position) + 1024 + 64 * line) }
      }
      :seek => {
        a = entry.a.value(registers)
        if a < stretch.start { break }
        onlooker.see(:seek, entry, place, registers)
        position = a
      }
      :tell => {
        onlooker.see(:tell, entry, place, registers)
        registers[entry.to] = position
      }
      :input_size => {
        onlooker.see(:input_size, entry, place, registers)
        horizon = max(horizon, input.size() + 1)
        registers[entry.to] = u32(input.size())
      }
      :if_short => {
        a = entry.a.value(registers)
        onlooker.see(:if_short, entry, place, registers)
        horizon = max(horizon, Int(position) + a)
        if Int(position) + a > input.size() { jump = entry.jump }
      }
    }

    spec after =
      moved_on(sprint_state(address, registers, memory, @calls, position, stop - fuel), jump)
    proof if entry.action is not :choose | :maybe | :repeat | :scan {
      move = Move { code, file, before: entered, after }
      instruction = code.reader.code[entered.address]
      prove move.is_single_step() and runs.stays_within(instruction, file, entered, horizon) by {
        cases entry.action
      }

      prove move.is_seen_as(instruction.op, entry, entered.position, entered.registers)
      moves.single_step_leads(move, horizon)
    }

    prove onlooker.has_followed(code, file, after) by { cases entry.action }
    proof runs.leads_on(code.reader, file, start, entered, after, old_horizon, horizon)
    if jump is some(taken) {
      address = taken.target
      fuel -= taken.cost
      if fuel <= address { break }
    } else {
      address += 1
    }
  }

  @registers = registers
  @address = u32(address)
  @position = position
  @horizon = horizon
  @steps = stop - fuel + address
}

inline fn compute<W: Watcher>(
  op: Op,
  entry: Entry,
  place: Place,
  edit registers: Registers,
  edit onlooker: W,
) {
  onlooker.see(op, entry, place, registers)
  registers[entry.to] = op.result(entry.a.value(registers), entry.b.value(registers))
}

inline fn compare<W: Watcher>(
  op: Op,
  entry: Entry,
  place: Place,
  registers: Registers,
  edit onlooker: W,
) -> Jump? {
  onlooker.see(op, entry, place, registers)
  if op.holds(entry.a.value(registers), entry.b.value(registers)) { entry.jump } else { none }
}

// Returns false, and does nothing, if the load would fault. So does `store`.
inline fn load<W: Watcher>(
  op: Op,
  entry: Entry,
  place: Place,
  memory: [u8],
  edit registers: Registers,
  edit onlooker: W,
) -> Bool {
  number = op.number_in(memory, entry.a.value(registers)) else return false
  onlooker.see(op, entry, place, registers)
  registers[entry.to] = number
  true
}

inline fn store<W: Watcher>(
  op: Op,
  entry: Entry,
  place: Place,
  edit memory: [u8],
  registers: Registers,
  edit onlooker: W,
) -> Bool {
  (at, number) = (Int(entry.a.value(registers)), entry.b.value(registers))
  if not op.store_in(edit memory, at, number) { return false }
  onlooker.see(op, entry, place, registers)
  true
}

// Returns the new position, or none if the number isn't all in these bytes.
inline fn read_number<W: Watcher>(
  op: Op,
  entry: Entry,
  place: Place,
  bytes: [u8],
  edit registers: Registers,
  edit onlooker: W,
) -> u32? {
  number = try op.number_in(bytes, place.position)
  onlooker.see(op, entry, place, registers)
  registers[entry.to] = number
  place.position + op.width
}

// Returns where the first exit is, or a place before that if it's near the end.
inline fn pass_over(bytes: [u8], from: Size, exits: [u8; compiled.max_exits]) -> Size {
  require from < bytes.size
  claim from <= result < bytes.size
  claim every at in from..result { not compiled.is_exit(bytes[at], exits) }

  var at = from
  while at + 32 < bytes.size {
    var found = u32(0)
    for k in 0..32 {
      byte = bytes[at + k]
      is_exit = (byte == exits[0]) | (byte == exits[1]) | (byte == exits[2]) | (byte == exits[3])
      found |= if is_exit { u32(1) << k } else { 0 }
    }

    if found != 0 { return at + found.trailing_zeros() }
    at += 32
  }

  at
}

// Does what these passes of a loop would to its counters and to memory.
fn skip_passes(
  counted: CountedLoop,
  passes: Int,
  ahead: [u8],
  edit registers: Registers,
  edit memory: [u8],
) {
  require 0 <= passes < 1 << 30
  proved require counted.is_well_formed() and passes * counted.advance <= ahead.size
  proved require if counted.transfer is some(to) {
    loops.value_of(to, registers) + passes * counted.advance <= memory.size
  }

  claim registers == counted.advanced(old registers, passes)
  claim memory
    == if counted.transfer is some(to) {
      model.overwritten(
        old memory,
        loops.value_of(to, old registers),
        ahead[..passes * counted.advance],
      )
    } else {
      old memory
    }

  if counted.transfer is some(place) {
    to = Int(place.value(registers))
    size = passes * counted.advance
    memory[to..to + size].copy_from(ahead[..size])
  }

  for done, slot in counted.counters {
    invariant every one in 0..=program.zero_slot {
      registers[one]
        == if counted.counters[..done].has(program.Slot(one)) {
          counted.advanced(old registers, passes)[one]
        } else {
          (old registers)[one]
        }
    }

    registers[slot] = registers[slot] +% counted.strides[slot] *% u32(passes)
  }
}
