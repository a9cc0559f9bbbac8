fn problem_in(text: Str) -> Text {
  _ = assemble(text) catch e { return "{e.line_number}: {e.problem}" }
  "none"
}

fn operand(text: Str) -> Operand { assemble("skip {text}").code[0].a }

test "labels, comments and operands" {
  reader = assemble("; a reader\nmemory 0x10\ntop: add r1, r2, 7 ; why\n\n\tjeq r1, 0, end\nend:")
  expect reader.memory_size == 16
  expect reader.code == [
    Instruction { op: :add, to: 1, a: Operand { slot: 2 }, b: Operand { offset: 7 } },
    Instruction { op: :if_equal, a: Operand { slot: 1 }, target: 2 },
  ]
  expect reader.source[0] == SourceLine { number: 3, text: "add r1, r2, 7" }
}

test "each way to write a value" {
  expect operand("4294967295") == Operand { offset: 0xffff_ffff }
  expect operand("-2") == Operand { offset: 0xffff_fffe }
  expect operand("r15 + 0x10") == Operand { slot: 15, offset: 16 }
  expect operand("r3-'0'") == Operand { slot: 3, offset: 0xffff_ffd0 }
  for character in ";,:' -r".bytes {
    expect operand("'{Char(character)}' ; it's a character") == Operand { offset: character }
  }
}

test "a mistake is reported with its line" {
  expect problem_in("halt\nfly r1") == "2: there's no instruction called fly"
  expect problem_in("add r1, r2") == "1: add takes 3 operands"
  expect problem_in("tell r1,") == "1: tell takes 1 operand"
  expect problem_in("tell r16") == "1: expected a register from r0 to r15, but got \"r16\""
  expect problem_in("skip 4294967296")
    == "1: expected a register or a 32-bit number, but got \"4294967296\""
  expect problem_in("jmp away") == "1: there's no label called \"away\""
  expect problem_in("a:\na:") == "2: a is defined twice"
  expect problem_in("memory 65537") == "1: memory takes a size from 0 to 65536"
  expect problem_in("memory 1\nmemory 1") == "2: memory is given twice"
}

test "a reader with too many instructions is refused" {
  expect assemble("memory 1\nhalt\nhalt\nend:", max_instructions: 2).code.size == 2
  expect assemble("halt\nhalt\n\nhalt", max_instructions: 2) fails Mistake { line_number: 4, .. }
}

test "damaged text is assembled or refused" (position: u8, removed: Bool, inserted: Text) {
  text = "memory 8\ntop: load8 r1, r2+0x4 ; why\njeq r1, ',', top"
  at = Int(position) % text.size
  _ = problem_in("{text[..at]}{inserted}{text[at + Int(removed)..]}")
}
