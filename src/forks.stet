// Finds the short stretches of arithmetic in which runs may go different ways, and then all meet
// again.
import ./program { Instruction }

const max_size = 16

// The instructions from a comparison up to `end`. Every way through them leads to `exit`.
pub data Fork { end: u32, exit: u32 }

pub fn at(code: [Instruction], start: Size) -> Fork? {
  if not code[start].op.is_comparison() { return none }
  for end in start + 1..=min(start + max_size, code.size) {
    op = code[end - 1].op
    if not (is_jump(code[end - 1]) or (op.is_arithmetic() and op is not :divide | :remainder)) {
      return none
    }

    var exits = List<u32>()
    if op is not :jump { exits.push(u32(end)) }
    for address in start..end {
      target = code[address].target
      if is_jump(code[address]) and not (address < target < end) { exits.push_unique(target) }
    }

    if exits is [exit] { return Fork { end: u32(end), exit } }
  }

  none
}

fn is_jump(instruction: Instruction) -> Bool {
  instruction.op is :jump or instruction.op.is_comparison()
}
