// Finds where a reader works bytes into a number by branching on them. A CRC may test each bit, and
// then `xor` a constant in or not, so that no byte is ever an operand of its sum.
import ./program { Instruction }

// How many instructions are followed on each way out of a comparison.
const max_path = 12

// Returns whether each instruction is steered: a comparison just before it has decided whether it
// runs, and it sets or flips bits, or picks a value for an `xor`. Counting isn't steered.
pub fn find(code: [Instruction]) -> List<Bool> {
  claim result.size == code.size

  var is_steered = List.filled(code.size, false)
  for at, comparison in code {
    if not comparison.op.is_comparison() { continue }
    (onward, taken) = (path_from(code, at + 1), path_from(code, comparison.target))
    shared = onward.filter(address => taken.has(address))
    if shared.is_empty() and not end_alike(code, onward, taken) { continue }
    for address in onward + taken {
      if not shared.has(address) and is_mixing(code, address, shared) { is_steered[address] = true }
    }
  }

  is_steered
}

// Two ways may meet with no instruction in common, if each has its own `ret` or its own jump back.
fn end_alike(code: [Instruction], first: [Size], second: [Size]) -> Bool {
  first.last() is some(a) and second.last() is some(b) and code[a] == code[b]
}

fn is_mixing(code: [Instruction], address: Size, afterwards: [Size]) -> Bool {
  Instruction { op, to, .. } = code[address]
  op is :bit_xor | :bit_or or (op is :move and afterwards.any(later => is_xor_of(code[later], to)))
}

fn is_xor_of(instruction: Instruction, register: program.Register) -> Bool {
  instruction.op is :bit_xor and (instruction.a.slot == register or instruction.b.slot == register)
}

// Returns the addresses that a run goes through, as far as one that does more than compute or jump.
fn path_from(code: [Instruction], start: Size) -> List<Size> {
  claim every address in result { address < code.size }

  var path = List<Size>(), at = start
  for _ in 0..max_path {
    Instruction { op, target, .. } = code.get(at) else break
    path.push(at)
    if not (op.is_arithmetic() or op.is_load() or op.is_store() or op is :jump) { break }
    at = if op is :jump { target } else { at + 1 }
  }

  path
}
