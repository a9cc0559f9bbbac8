// Makes up readers and inputs, to compare the fast code with the plain code on. The readers are
// rich in the shapes that the fast code treats specially, and in near misses of those.
import random { Rng }
import ./crash { Setup }
import ./helpers { pick, reader_of }

type Writer { rng: Rng, text: Text = "", label_count: Int = 0 }

pub fn random_setup(seed: u32, max_steps: Size) -> Setup {
  Setup { reader: reader_of(random_reader(seed)), caller_count: 3, max_steps }
}

pub fn random_reader(seed: u32) -> Text {
  var writer = Writer { rng: random.new(seed) }
  writer.line("memory {writer.one_of("8 64 300")} | top:")
  for _ in 0..=writer.rng.below(5) { writer.part() }
  writer.line(writer.one_of("abort;abort;jmp top;jne r1, 2, top | abort", ';'))
  writer.line("helper:")
  for _ in 0..writer.rng.below(3) { writer.part() }
  writer.line("ret | out: {writer.one_of("abort halt")}")
  writer.text
}

// Readers take these bytes as lengths and addresses, so most are small.
pub fn random_bytes(seed: u32, max_size: Size) -> List<u8> {
  var rng = random.new(Int(seed) + 1)
  spread = 2 + rng.below(12)
  List.filled_by(rng.below(max_size + 1), _ => {
    u8(
      if rng.below(3) == 0 {
        0
      } else if rng.below(12) == 0 {
        rng.below(256)
      } else {
        rng.below(spread)
      }
    )
  })
}

fn Writer.line(edit self, text: Str) { @text.add("{text} | ") }

fn Writer.one_of(edit self, words: Str, separator: Ascii = ' ') -> Text {
  pick(edit @rng, words.split(separator).list())
}

fn Writer.label(edit self) -> Text {
  @label_count += 1
  "l{@label_count}"
}

fn Writer.register(edit self) -> Text { @one_of("r1 r1 r2 r2 r3 r4") }

fn Writer.constant(edit self) -> Text { @one_of("0 1 1 2 3 4 4 7 8 33 256 -1 -2 0x80000000") }

fn Writer.value(edit self) -> Text {
  if @rng.below(2) == 0 { @constant() } else { @register() + @one_of(";;;+1;+4;-1", ';') }
}

fn Writer.jump(edit self) -> Text { @one_of("jeq jeq jne jlt jle jgt jge") }

fn Writer.read(edit self) -> Text { @one_of("read8 read8 read8 read16 read32 read16be read32be") }

fn Writer.arithmetic(edit self) {
  op = @one_of("add add sub sub mul and or xor shl shr")
  @line("{op} {@register()}, {@value()}, {@value()}")
}

fn Writer.instruction(edit self) {
  match @rng.below(16) {
    0..=3 => @line("{@read()} {@register()}")
    4 => @line("{@one_of("mov load8 load16 load32")} {@register()}, {@value()}")
    5 => @line("{@one_of("store8 store16 store32 copy")} {@value()}, {@value()}")
    6 => @line("{@one_of("skip skip seek")} {@value()}")
    7 => @line("{@one_of("tell tell size")} {@register()}")
    8 => @line("{@one_of("div rem")} {@register()}, {@value()}, {@value()}")
    9 => @line("jshort {@value()}, out")
    10 => @line("{@jump()} {@value()}, {@value()}, {@one_of("out out top")}")
    else => @arithmetic()
  }
}

fn Writer.part(edit self) {
  match @rng.below(12) {
    0 | 1 => @counted_loop()
    2 => @scanning_loop()
    3 => @choice()
    4 => @checksum()
    5 => @container()
    6 => @line("call {@one_of("helper helper top")}")
    7 => @line("read8 r2 | {@one_of("skip r2;copy 1, r2;seek r2;mul r3, r2, 2 | skip r3", ';')}")
    else => @instruction()
  }
}

fn Writer.counted_loop(edit self) {
  (top, end) = (@label(), @label())
  @line(@one_of("read8 r5;read8 r5 | mul r5, r5, 3;read16be r5;mov r5, 20;size r5", ';'))
  @line("mov r6, {@one_of("0 0 0 1 -9")} | {top}:")
  style = @rng.below(4)
  if style == 0 { @line("jeq r5, 0, {end}") }
  if style == 1 { @line("{@jump()} r6, r5, {end}") }
  for _ in 0..=@rng.below(2) {
    match @rng.below(8) {
      0 => @line("read32 r2 | shl r3, r6, 2 | store32 r3, r2")
      1 => @line("{@read()} r2 | {@one_of("store8 store16 store32")} r6+1, r2")
      2 => @line("jshort {@constant()}, {end} | {@read()} r2")
      3 => @line("{@read()} r2 | div r2, r2, {@one_of("r1 r6-9 3")}")
      4 => @line("{@one_of("load8 load32")} r2, r6 | skip {@constant()}")
      5 => @line("{@read()} r2")
      else => @instruction()
    }
  }

  stride = @one_of("1 1 1 2 4")
  @line(match style {
    0 => "sub r5, r5, {stride} | add r6, r6, {@one_of("1 2 4")} | jmp {top}"
    1 => "add r6, r6, {stride} | jmp {top}"
    2 => "mov r6, r6+{stride} | {@one_of("jlt jle jne")} r6, r5, {top}"
    else => "sub r5, r5, {stride} | add r6, 1, r6 | {@one_of("jgt jne jge")} r5, r6, {top}"
  })

  @line("{end}:")
}

fn Writer.scanning_loop(edit self) {
  (top, end) = (@label(), @label())
  @line("{top}: {@one_of(";jshort 1, out;jshort 2, out", ';')} | read8 r1")
  for _ in 0..@rng.below(3) {
    @line("{@jump()} {@one_of("r1 r1 r2")}, {@constant()}, {@one_of("{top} {end} {end}")}")
  }

  @line("{@one_of("jmp;jne r1, 1,;jlt r1-1, 5,", ';')} {top} | {end}:")
}

fn Writer.choice(edit self) {
  (first, second, end) = (@label(), @label(), @label())
  subject = @register()
  for _ in 0..2 + @rng.below(3) {
    @line("{@jump()} {subject}, {@constant()}, {@one_of("{first} {second} {end} out")}")
  }

  @line("jmp {end} | {first}:")
  @instruction()
  @line("{second}:")
  @instruction()
  @line("{end}:")
}

fn Writer.checksum(edit self) {
  (top, even, next, end) = (@label(), @label(), @label(), @label())
  @line("{@one_of("read8 r5;size r5 | sub r5, r5, 2", ';')} | {top}: jeq r5, 0, {end} | read8 r2")
  @line("xor r3, r3, r2 | and r4, r3, 1 | {@jump()} r4, 0, {even}")
  if @rng.below(2) == 0 {
    @arithmetic()
  } else {
    @line("{@one_of("add or xor")} r3, r3, {@value()}")
  }

  @line("{@one_of(";jmp {next}", ';')} | {even}:")
  @arithmetic()
  @line("{next}: sub r5, r5, 1 | jmp {top} | {end}: and r3, r3, 7 | jeq r3, {@constant()}, out")
}

fn Writer.container(edit self) {
  (top, end) = (@label(), @label())
  @line("read8 r7 | mul r7, r7, {@one_of("1 1 4")} | tell r8 | add r7, r7, r8 | store32 4, r7")
  @line("{top}: load32 r7, 4 | tell r8 | jge r8, r7, {end} | read8 r1")
  @part()
  @line("jmp {top} | {end}:")
}
