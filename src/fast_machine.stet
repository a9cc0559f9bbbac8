// Runs a reader several times as fast as `Machine.run` does, and leaves the same state, apart from
// memory that the reader has no way to load.
//
// It only handles what goes well. Faults, the last few steps before the limit, and reads that meet
// a cut or a patch are all passed to the plain machine, one instruction at a time.
part of machine

import hint

// A budget that outlasts any step limit.
pub const no_pause: Steps = 1 << 62

// Like `run`, but pauses once it has done the work of roughly `budget` steps, and returns none.
pub fn Machine.run_fast(
  edit self,
  code: Code,
  input: Input,
  step_limit: Steps,
  budget: Steps,
) -> Outcome? {
  var nobody = Nobody {}
  @run_fast_watched(code, input, step_limit, budget, edit nobody)
}

// Like `run`, but tells a watcher what happens.
pub fn Machine.run_to_end<W: Watcher>(
  edit self,
  code: Code,
  input: Input,
  step_limit: Steps,
  edit onlooker: W,
) -> Outcome {
  @run_fast_watched(code, input, step_limit, no_pause, edit onlooker) else panic("it never pauses")
}

fn Machine.run_fast_watched<W: Watcher>(
  edit self,
  code: Code,
  input: Input,
  step_limit: Steps,
  budget: Steps,
  edit onlooker: W,
) -> Outcome? {
  // A sprint only looks at its steps when it jumps, so it may go this far past its stop.
  overrun = code.entries.size + 2 * compiled.max_hops
  var pause_at = @steps + min(budget, step_limit - @steps)
  loop {
    @sprint(code, input, edit pause_at, step_limit - overrun, edit onlooker)
    outcome = @run_watched(code.reader, input, min(@steps + 1, step_limit), (state, next) => {
      entry = Entry { ..code.entries[state.address], to: next.to, a: next.a, b: next.b }
      place = Place { address: state.address, position: state.position, calls: state.calls }
      onlooker.see(next.op, entry, place, state.value(next.a), state.value(next.b))
    })

    if outcome is not :out_of_steps or @steps >= step_limit { return outcome }
    if @steps >= pause_at { return none }
  }
}

// Runs until its steps reach about `pause_at` or `last_step`, or it comes to something that it
// can't handle. Passes of a loop that are skipped take no work, so they put off the pause.
fn Machine.sprint<W: Watcher>(
  edit self,
  code: Code,
  input: Input,
  edit pause_at: Int,
  last_step: Int,
  edit onlooker: W,
) {
  hint.no_inline()
  var stop = min(pause_at, last_step)
  if @steps >= stop { return }
  entries = code.entries[..]
  choices = code.choices[..]
  edit memory = @memory[..]
  stretch = input.stretch_at(@position)
  bytes = stretch.bytes
  var registers = @registers, address: Size = @address, position = @position, horizon = @horizon

  // The steps so far are `stop - fuel + address`.
  var fuel = stop - @steps + address
  loop {
    entry = entries[address]
    a = entry.a.value(registers)
    b = entry.b.value(registers)
    to = entry.to
    place = Place { address: u32(address), position, calls: @calls }
    var jump: Jump? = none
    match entry.action {
      :move => {
        onlooker.see(:move, entry, place, a, b)
        registers[to] = a
      }
      :add => {
        onlooker.see(:add, entry, place, a, b)
        registers[to] = a +% b
      }
      :subtract => {
        onlooker.see(:subtract, entry, place, a, b)
        registers[to] = a -% b
      }
      :multiply => {
        onlooker.see(:multiply, entry, place, a, b)
        registers[to] = a *% b
      }
      :bit_and => {
        onlooker.see(:bit_and, entry, place, a, b)
        registers[to] = a & b
      }
      :bit_or => {
        onlooker.see(:bit_or, entry, place, a, b)
        registers[to] = a | b
      }
      :bit_xor => {
        onlooker.see(:bit_xor, entry, place, a, b)
        registers[to] = a ^ b
      }
      :shift_left => {
        onlooker.see(:shift_left, entry, place, a, b)
        registers[to] = if b < 32 { a <<% b } else { 0 }
      }
      :shift_right => {
        onlooker.see(:shift_right, entry, place, a, b)
        registers[to] = if b < 32 { a >> b } else { 0 }
      }
      :divide => {
        if b == 0 { break }
        onlooker.see(:divide, entry, place, a, b)
        registers[to] = a / b
      }
      :remainder => {
        if b == 0 { break }
        onlooker.see(:remainder, entry, place, a, b)
        registers[to] = a % b
      }

      :load8 => {
        registers[to] = memory.get(a) else break
        onlooker.see(:load8, entry, place, a, b)
      }
      :load16 => {
        registers[to] = memory.le16(a) else break
        onlooker.see(:load16, entry, place, a, b)
      }
      :load32 => {
        registers[to] = memory.le32(a) else break
        onlooker.see(:load32, entry, place, a, b)
      }
      :store8 => {
        if a >= memory.size { break }
        onlooker.see(:store8, entry, place, a, b)
        memory[a] = u8.wrap(b)
      }
      :store16 => {
        if Int(a) + 2 > memory.size { break }
        onlooker.see(:store16, entry, place, a, b)
        memory.store_le16(a, u16.wrap(b))
      }
      :store32 => {
        if Int(a) + 4 > memory.size { break }
        onlooker.see(:store32, entry, place, a, b)
        memory.store_le32(a, b)
      }

      :jump => jump = entry.jump
      :if_equal => {
        onlooker.see(:if_equal, entry, place, a, b)
        if a == b { jump = entry.jump }
      }
      :if_unequal => {
        onlooker.see(:if_unequal, entry, place, a, b)
        if a != b { jump = entry.jump }
      }
      :if_below => {
        onlooker.see(:if_below, entry, place, a, b)
        if a < b { jump = entry.jump }
      }
      :if_at_most => {
        onlooker.see(:if_at_most, entry, place, a, b)
        if a <= b { jump = entry.jump }
      }
      :if_above => {
        onlooker.see(:if_above, entry, place, a, b)
        if a > b { jump = entry.jump }
      }
      :if_at_least => {
        onlooker.see(:if_at_least, entry, place, a, b)
        if a >= b { jump = entry.jump }
      }
      :choose => if registers[to] < 256 {
        jump = choices[entry.index][registers[to]]
      } else if a <= b {
        jump = entry.jump
      }
      :repeat => {
        counted = code.counted_loops[entry.index]
        steps = stop - fuel + address
        passes = counted.sure_passes(registers, bytes.size - position, last_step - steps) - 1

        // The state is only whole again after the last pass, so a pause mustn't cut that short.
        if passes > 0
            and steps + counted.steps < stop
            and onlooker.see_passes(counted, passes, place, registers) {
          skip_passes(counted, passes, bytes[position..], edit registers, edit memory)
          position += u32(passes * counted.advance)
          if counted.reach > 0 {
            horizon = max(horizon, Int(position) - counted.advance + counted.reach)
          }

          pause_at += passes * counted.steps
          stop = min(pause_at, last_step)
          fuel = stop - (steps + passes * counted.steps) + address
        }

        (left, right) = (entry.a.value(registers), entry.b.value(registers))
        onlooker.see(counted.back, entry, Place { ..place, position }, left, right)
        if counted.back.holds(left, right) { jump = entry.jump }
      }
      :call => {
        if @calls.size >= max_call_depth { break }
        @calls.push(u32(address))
        jump = entry.jump
      }
      :leave => {
        caller = @calls.pop() else break
        jump = Jump { target: caller + 1, cost: i32(address - caller) }
      }
      :stop => break

      :read8 => {
        registers[to] = bytes.get(position) else break
        onlooker.see(:read8, entry, place, a, b)
        position += 1
        horizon = max(horizon, position)
      }
      :read16 => {
        registers[to] = bytes.le16(position) else break
        onlooker.see(:read16, entry, place, a, b)
        position += 2
        horizon = max(horizon, position)
      }
      :read32 => {
        registers[to] = bytes.le32(position) else break
        onlooker.see(:read32, entry, place, a, b)
        position += 4
        horizon = max(horizon, position)
      }
      :read16_be => {
        registers[to] = bytes.be16(position) else break
        onlooker.see(:read16_be, entry, place, a, b)
        position += 2
        horizon = max(horizon, position)
      }
      :read32_be => {
        registers[to] = bytes.be32(position) else break
        onlooker.see(:read32_be, entry, place, a, b)
        position += 4
        horizon = max(horizon, position)
      }
      :read_block => {
        steps = Int(b / copied_per_step)
        block = bytes.slice(position, Int(position) + b) else break
        if Int(a) + b > memory.size or fuel - steps <= address { break }
        onlooker.see(:read_block, entry, place, a, b)
        memory[a..Int(a) + b].copy_from(block)
        position += b
        horizon = max(horizon, position)
        fuel -= steps
      }
      :scan => {
        choice = choices[entry.index]
        end = min(bytes.size, Int(position) + 1 + max(fuel - address, 0) / (compiled.max_hops + 2))
        var at = Int(position)
        if at >= end { break }
        while at + 1 < end and choice[bytes[at]].target == address {
          fuel -= choice[bytes[at]].cost
          at += 1
        }

        onlooker.see_scan(Place { ..place, address: entry.jump.target }, at + 1 - position)
        registers[to] = bytes[at]
        jump = choice[bytes[at]]
        position = u32(at + 1)
        horizon = max(horizon, position)
      }
      :skip => {
        if position +% a < stretch.start { break }
        onlooker.see(:skip, entry, place, a, b)
        position = position +% a

        // The processor's own guesses lag behind a reader that skips from record to record.
        for line in 0..4 { bytes.prefetch(Int(position) + 1024 + 64 * line) }
      }
      :seek => {
        if a < stretch.start { break }
        onlooker.see(:seek, entry, place, a, b)
        position = a
      }
      :tell => {
        onlooker.see(:tell, entry, place, a, b)
        registers[to] = position
      }
      :input_size => {
        onlooker.see(:input_size, entry, place, a, b)
        horizon = max(horizon, input.size() + 1)
        registers[to] = u32(input.size())
      }
      :if_short => {
        onlooker.see(:if_short, entry, place, a, b)
        horizon = max(horizon, Int(position) + a)
        if Int(position) + a > input.size() { jump = entry.jump }
      }
    }

    if jump is some(taken) {
      address = taken.target
      fuel -= taken.cost
      if fuel <= address { break }
    } else {
      address += 1
    }
  }

  @registers = registers
  @address = u32(address)
  @position = position
  @horizon = horizon
  @steps = stop - fuel + address
}

// Does what these passes of a loop would to its counters and to memory.
fn skip_passes(
  counted: CountedLoop,
  passes: Int,
  ahead: [u8],
  edit registers: Registers,
  edit memory: [u8],
) {
  if counted.transfer is some(place) {
    to = Int(place.value(registers))
    size = passes * counted.advance
    memory[to..to + size].copy_from(ahead[..size])
  }

  for slot in counted.counters {
    registers[slot] = registers[slot] +% counted.strides[slot] *% u32(passes)
  }
}
