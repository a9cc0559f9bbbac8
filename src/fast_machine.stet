// Runs a reader several times as fast as `Machine.run` does, and leaves the same state, apart from
// memory that the reader has no way to load.
//
// It only handles what goes well. Faults, the last few steps before the limit, and reads that meet
// a cut or a patch are all passed to the plain machine, one instruction at a time.
part of machine

// A budget that outlasts any step limit.
pub const no_pause: Steps = 1 << 62

// Like `run`, but pauses once it has done the work of roughly `budget` steps, and returns none.
pub fn Machine.run_fast(
  edit self,
  code: Code,
  input: Input,
  step_limit: Steps,
  budget: Steps,
) -> Outcome? {
  // A sprint only looks at its steps when it jumps, so it may go this far past its stop.
  overrun = code.entries.size + 2 * compiled.max_hops
  var pause_at = @steps + min(budget, step_limit - @steps)
  loop {
    @sprint(code, input, edit pause_at, step_limit - overrun)
    outcome = @run(code.reader, input, min(@steps + 1, step_limit))
    if outcome is not :out_of_steps or @steps >= step_limit { return outcome }
    if @steps >= pause_at { return none }
  }
}

// Runs until its steps reach about `pause_at` or `last_step`, or it comes to something that it
// can't handle. Passes of a loop that are skipped take no work, so they put off the pause.
fn Machine.sprint(edit self, code: Code, input: Input, edit pause_at: Int, last_step: Int) {
  var stop = min(pause_at, last_step)
  if @steps >= stop { return }
  entries = code.entries[..]
  choices = code.choices[..]
  edit memory = @memory[..]
  stretch = input.stretch_at(@position)
  bytes = stretch.bytes
  var registers = @registers, address: Size = @address, position = @position, horizon = @horizon

  // The steps so far are `stop - fuel + address`.
  var fuel = stop - @steps + address
  loop {
    entry = entries[address]
    a = registers[entry.a.slot] +% entry.a.offset
    b = registers[entry.b.slot] +% entry.b.offset
    to = entry.to
    var jump: Jump? = none
    match entry.action {
      :move => registers[to] = a
      :add => registers[to] = a +% b
      :subtract => registers[to] = a -% b
      :multiply => registers[to] = a *% b
      :divide => registers[to] = if b == 0 { break } else { a / b }
      :remainder => registers[to] = if b == 0 { break } else { a % b }
      :bit_and => registers[to] = a & b
      :bit_or => registers[to] = a | b
      :bit_xor => registers[to] = a ^ b
      :shift_left => registers[to] = if b < 32 { a <<% b } else { 0 }
      :shift_right => registers[to] = if b < 32 { a >> b } else { 0 }

      :load8 => registers[to] = memory.get(a) else break
      :load16 => registers[to] = memory.le16(a) else break
      :load32 => registers[to] = memory.le32(a) else break
      :store8 => if a < memory.size { memory[a] = u8.wrap(b) } else { break }
      :store16 => if Int(a) + 2 <= memory.size { memory.store_le16(a, u16.wrap(b)) } else { break }
      :store32 => if Int(a) + 4 <= memory.size { memory.store_le32(a, b) } else { break }

      :jump => jump = entry.jump
      :if_equal => if a == b { jump = entry.jump }
      :if_unequal => if a != b { jump = entry.jump }
      :if_below => if a < b { jump = entry.jump }
      :if_at_most => if a <= b { jump = entry.jump }
      :if_above => if a > b { jump = entry.jump }
      :if_at_least => if a >= b { jump = entry.jump }
      :choose => if registers[to] < 256 {
        jump = choices[entry.index][registers[to]]
      } else if a <= b {
        jump = entry.jump
      }
      :repeat => {
        counted = code.counted_loops[entry.index]
        steps = stop - fuel + address
        passes = counted.sure_passes(registers, bytes.size - position, last_step - steps) - 1

        // The state is only whole again after the last pass, so that mustn't be cut short by a
        // pause.
        if passes > 0 and steps + counted.steps < stop {
          skip_passes(counted, passes, bytes[position..], edit registers, edit memory)
          position += u32(passes * counted.advance)
          if counted.reach > 0 {
            horizon = max(horizon, Int(position) - counted.advance + counted.reach)
          }

          pause_at += passes * counted.steps
          stop = min(pause_at, last_step)
          fuel = stop - (steps + passes * counted.steps) + address
        }

        back = counted.back
        if back.op.holds(back.a.value(registers), back.b.value(registers)) { jump = entry.jump }
      }
      :call => {
        if @calls.size >= max_call_depth { break }
        @calls.push(u32(address))
        jump = entry.jump
      }
      :leave => {
        caller = @calls.pop() else break
        jump = Jump { target: caller + 1, cost: i32(address - caller) }
      }
      :stop => break

      :read8 => {
        registers[to] = bytes.get(position) else break
        position += 1
        horizon = max(horizon, position)
      }
      :read16 => {
        registers[to] = bytes.le16(position) else break
        position += 2
        horizon = max(horizon, position)
      }
      :read32 => {
        registers[to] = bytes.le32(position) else break
        position += 4
        horizon = max(horizon, position)
      }
      :read16_be => {
        registers[to] = bytes.be16(position) else break
        position += 2
        horizon = max(horizon, position)
      }
      :read32_be => {
        registers[to] = bytes.be32(position) else break
        position += 4
        horizon = max(horizon, position)
      }
      :read_block => {
        steps = Int(b / copied_per_step)
        block = bytes.slice(position, Int(position) + b) else break
        if Int(a) + b > memory.size or fuel - steps <= address { break }
        memory[a..Int(a) + b].copy_from(block)
        position += b
        horizon = max(horizon, position)
        fuel -= steps
      }
      :scan => {
        choice = choices[entry.index]
        end = min(bytes.size, Int(position) + 1 + max(fuel - address, 0) / (compiled.max_hops + 2))
        var at = Int(position)
        if at >= end { break }
        while at + 1 < end and choice[bytes[at]].target == address {
          fuel -= choice[bytes[at]].cost
          at += 1
        }

        registers[to] = bytes[at]
        jump = choice[bytes[at]]
        position = u32(at + 1)
        horizon = max(horizon, position)
      }
      :skip => {
        if position +% a < stretch.start { break }
        position = position +% a
        for line in 0..4 { bytes.prefetch(Int(position) + 1024 + 64 * line) }
      }
      :seek => position = if a < stretch.start { break } else { a }
      :tell => registers[to] = position
      :input_size => {
        horizon = max(horizon, input.size() + 1)
        registers[to] = u32(input.size())
      }
      :if_short => {
        horizon = max(horizon, Int(position) + a)
        if Int(position) + a > input.size() { jump = entry.jump }
      }
    }

    if jump is some(taken) {
      address = taken.target
      fuel -= taken.cost
      if fuel <= address { break }
    } else {
      address += 1
    }
  }

  @registers = registers
  @address = u32(address)
  @position = position
  @horizon = horizon
  @steps = stop - fuel + address
}

// Does what these passes of a loop would to its counters and to memory.
fn skip_passes(
  counted: CountedLoop,
  passes: Int,
  ahead: [u8],
  edit registers: Registers,
  edit memory: [u8],
) {
  if counted.transfer is some(place) {
    to = Int(place.value(registers))
    size = passes * counted.advance
    memory[to..to + size].copy_from(ahead[..size])
  }

  for slot in counted.counters {
    registers[slot] = registers[slot] +% counted.strides[slot] *% u32(passes)
  }
}
