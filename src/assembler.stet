// Turns a reader's text into a Program.
import ./program { Instruction, MemorySize, Op, Operand, Program, Register, SourceLine, excerpt }

pub data Mistake { line_number: Int, problem: Text }

// A line with its comment and label taken off.
type Statement { source: SourceLine, word: Text, arguments: List<Text> }

pub fn assemble(text: Str, max_instructions: Size = program.max_instructions) -> Program {
  require max_instructions <= program.max_instructions
  claim never panics
  claim terminates

  var labels = Map<Text, u32>(), statements = List<Statement>()
  var memory_size: MemorySize? = none
  for index, line in text.lines() {
    invariant statements.size <= max_instructions and are_within(labels, statements.size)

    line_number = index + 1
    (label, body) = split_label(without_comment(line))
    if label is some(name) {
      if labels.has(name) {
        fail Mistake { line_number, problem: "{excerpt(name)} is defined twice" }
      }

      labels[name] = u32(statements.size)
    }

    if body.is_empty() { continue }
    statement = split_statement(SourceLine { number: line_number, text: body })
    if statement.word != "memory" {
      if statements.size >= max_instructions { fail statement.mistake("the reader is too long") }
      statements.push(statement)
    } else if memory_size is none {
      memory_size = parse_memory_size(statement)
    } else {
      fail statement.mistake("memory is given twice")
    }
  }

  Program {
    code: statements.map(statement => parse_instruction(statement, labels)),
    source: statements.map(statement => statement.source),
    memory_size: memory_size else 0,
  }
}

spec fn are_within(labels: Map<Text, u32>, size: Int) -> Bool {
  every _, address in labels { address <= size }
}

fn Statement.mistake(self, problem: Str) -> Mistake {
  Mistake { line_number: @source.number, problem }
}

// Finds a separator, passing over character constants such as ';' and ','.
fn find_separator(text: Str, separator: u8) -> Size? {
  claim if result is some(at) { at < text.size }

  var at = 0
  while at < text.size {
    if text[at] == separator { return at }
    at += if text[at] == '\'' and text.get(at + 2) == '\'' { 3 } else { 1 }
  }

  none
}

fn without_comment(line: Str) -> Str { line[..find_separator(line, ';') else line.size].trim() }

fn split_label(line: Str) -> (Str?, Str) {
  if line.cut(':') is (name, some(rest)) and is_name(name) { return (name, rest.trim()) }
  (none, line)
}

fn is_name(text: Str) -> Bool {
  text.size > 0 and text.bytes.all(byte => byte.is_letter() or byte.is_digit() or byte == '_')
}

const blank = ascii_set(" \t")

fn split_statement(take source: SourceLine) -> Statement {
  word_end = source.text.find_in(blank) else source.text.size
  var rest = source.text[word_end..], arguments = List<Text>()
  while find_separator(rest, ',') is some(comma) {
    arguments.push(rest[..comma].trim())
    rest = rest[comma + 1..]
  }

  if word_end < source.text.size { arguments.push(rest.trim()) }
  Statement { word: source.text[..word_end], arguments, source }
}

fn parse_memory_size(statement: Statement) -> MemorySize {
  if statement.arguments is [text]
      and parse_number(text) is some(size)
      and size <= program.max_memory {
    return size
  }

  fail statement.mistake("memory takes a size from 0 to {program.max_memory}")
}

fn parse_instruction(statement: Statement, labels: Map<Text, u32>) -> Instruction {
  claim if succeeds { result.target == 0 or labels.values().has(result.target) }

  op = Op.all.first_where(each_op => each_op.mnemonic == statement.word)
    else fail statement.mistake("there's no instruction called {excerpt(statement.word)}")
  if statement.arguments.size != op.operands.size {
    fail statement.mistake(
      "{op.mnemonic} takes {op.operands.size.with_noun("operand", "operands")}"
    )
  }

  var instruction = Instruction { op }
  for index, text in statement.arguments {
    quoted = "\"{excerpt(text)}\""
    match op.operands[index] {
      'r' => instruction.to = parse_register(text)
        else fail statement.mistake("expected a register from r0 to r15, but got {quoted}")
      'l' => instruction.target =
        labels.get(text) else fail statement.mistake("there's no label called {quoted}")
      else => {
        operand = parse_operand(text)
          else fail statement.mistake("expected a register or a 32-bit number, but got {quoted}")
        if op.operands[index] == 'a' { instruction.a = operand } else { instruction.b = operand }
      }
    }
  }

  instruction
}

fn parse_register(text: Str) -> Register? {
  digits = try text.strip_prefix("r")
  Register.of(try digits.parse_digits(10))
}

const signs = ascii_set("+-")

// Reads a constant, a register, or both, as in "r2+4".
fn parse_operand(text: Str) -> Operand? {
  if not text.starts_with("r") { return Operand { offset: try parse_signed(text) } }
  sign_at = text.find_in(signs) else return Operand { slot: try parse_register(text) }
  Operand {
    slot: try parse_register(text[..sign_at].trim()),
    offset: try parse_signed(text[sign_at..]),
  }
}

// A negative number wraps, as the machine's own arithmetic does.
fn parse_signed(text: Str) -> u32? {
  if text.strip_prefix("-") is some(digits) { return u32(0) -% (try parse_number(digits.trim())) }
  parse_number(text.trim_prefix("+").trim())
}

fn parse_number(text: Str) -> u32? {
  if text.bytes is ['\'', character, '\''] { return character }
  if text.strip_prefix("0x") is some(digits) { return u32.of(try digits.parse_digits(16)) }
  u32.of(try text.parse_digits(10))
}
