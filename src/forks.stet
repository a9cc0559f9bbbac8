// Finds the short stretches of arithmetic in which runs may go different ways, and then all meet
// again.
import ./compiled
import ./program { Instruction }

const max_size = 16

// The instructions from a comparison up to `end`. Every way through them leads to `exit`.
pub data Fork { end: u32, exit: u32 }

pub spec fn Fork.is_at(self, code: [Instruction], start: Int) -> Bool {
  0 <= start < @end <= code.size
    and (code[@end - 1].op is :jump or @exit == @end)
    and every address in start..Int(@end) {
      Instruction { op, target, .. } = code[address]
      if compiled.is_branch(op) {
        address < target < @end or target == @exit
      } else {
        is_safe_arithmetic(op)
      }
    }
}

spec fn is_safe_arithmetic(op: program.Op) -> Bool {
  op is :move | :add | :subtract | :multiply | :bit_and | :bit_or | :bit_xor | :shift_left
    | :shift_right
}

pub fn at(code: [Instruction], start: Size) -> Fork? {
  claim if result is some(fork) { fork.is_at(code, start) }

  if not code[start].op.is_comparison() { return none }
  for end in start + 1..=min(start + max_size, code.size) {
    invariant every address in start..end - 1 {
      compiled.is_branch(code[address].op) or is_safe_arithmetic(code[address].op)
    }

    op = code[end - 1].op
    if not (is_jump(code[end - 1]) or (op.is_arithmetic() and op is not :divide | :remainder)) {
      return none
    }

    var exits = List<u32>()
    if op is not :jump { exits.push(u32(end)) }
    for address in start..end {
      invariant op is :jump or exits.has(u32(end))
      invariant every done in start..address {
        if compiled.is_branch(code[done].op) {
          done < code[done].target < end or exits.has(code[done].target)
        }
      }

      target = code[address].target
      if is_jump(code[address]) and not (address < target < end) { exits.push_unique(target) }
    }

    if exits is [exit] { return Fork { end: u32(end), exit } }
  }

  none
}

fn is_jump(instruction: Instruction) -> Bool {
  claim result == compiled.is_branch(instruction.op)

  instruction.op is :jump or instruction.op.is_comparison()
}
