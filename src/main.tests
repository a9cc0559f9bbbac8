// These tests run the real main on a simulated machine.
import file_details
import server/scenarios {
  CommandResult, check_all_or_nothing, main_host, read_file, read_file_bytes, run_command,
  write_file,
}
import ./helpers { drawing, drawing_reader, group, path, record }

// ---- Readers and files ----

fn crashing_drawing() -> List<u8> {
  drawing([record("C", "hello"), record("S", [0]), group([path(2)]), record("T", "bye")])
}

const division_report = """
  fault: division by zero
    at line 69: div r6, r6, r14
    from line 55: call path
    from line 45: call records
    from line 19: call records

  """

// It calls itself for each "(", and aborts at any other byte.
const nest_reader = "open: read8 r1 | jne r1, '(', bad | call open | bad: abort"

const title_reader = "memory 16 | next: jshort 2, no | read8 r1 | read8 r2 | jshort r2, no"
  + " | jeq r1, 'T', title | jne r1, 'C', no | skip r2 | jmp next | title: copy 0, r2 | jmp next"
  + " | no: halt"

const crc_reader =
  "memory 1040 | entry: mov r6, r1 | mov r8, 8 | bit: and r9, r6, 1 | shr r6, r6, 1"
    + " | jeq r9, 0, even | xor r6, r6, 0xedb88320 | even: sub r8, r8, 1 | jne r8, 0, bit"
    + " | shl r9, r1, 2 | store32 r9, r6 | add r1, r1, 1 | jlt r1, 256, entry | jshort 1, no"
    + " | read8 r2 | jshort r2+4, no | mov r5, r2 | mov r6, -1 | byte: jeq r5, 0, end | read8 r7"
    + " | xor r7, r7, r6 | and r7, r7, 255 | shl r7, r7, 2 | load32 r7, r7 | shr r6, r6, 8"
    + " | xor r6, r6, r7 | sub r5, r5, 1 | jmp byte | end: xor r6, r6, -1 | read32be r3"
    + " | jne r6, r3, no | seek 1 | copy 1024, r2 | no: halt"

// A container with a sum, whose chunks each have a hash. It aborts if a hash is wrong.
const box_reader = "jshort 5, no | read8 r1 | jne r1, 'B', no | read16 r2 | read16 r3 | size r5"
  + " | jne r2+5, r5, no | sum: jeq r2, 0, summed | read8 r1 | add r4, r4, r1 | sub r2, r2, 1"
  + " | jmp sum | summed: jne r3, r4, no | seek 5 | chunk: jshort 3, no | read8 r2"
  + " | jshort r2+2, no | mov r6, r2 | mov r7, 1 | byte: jeq r2, 0, end | read8 r1"
  + " | mul r6, r6, 31 | add r6, r6, r1 | and r6, r6, 0xffff | jne r1, '!', on | mov r7, 0"
  + " | on: sub r2, r2, 1 | jmp byte | end: read16be r3 | jeq r6, r3, good | abort"
  + " | good: div r8, 100, r7 | jmp chunk | no: halt"

// The third chunk's hash is wrong.
fn damaged_box() -> List<u8> {
  concat([
    "Br",
    [0, 4],
    "-",
    [20],
    "nipphohaicmnwttzgjfcT",
    [13, 30],
    "nxoxolwpmnjlbftdfejbjprwcqfiov58(rzaimabjodbitozpxomkbbrwaeiivghmyhqblyfj",
    [34],
    "G",
    [12],
    "gziexqiolloe.",
    [16],
  ])
}

// The shortcuts each end one of these in their own way. The last is slow, but isn't a hang.
const ways_to_spin: List<Text> = [
  "jmp spin",
  "add r7, r7, 1 | jmp spin",
  "add r7, r7, 1 | xor r8, r8, r7 | jmp spin",
  "add r7, r7, 1 | xor r8, r8, r7 | jlt r7, 9000, spin",
]

const then_bang = "jshort 1, no | read8 r3 | jne r3, '!', no | abort | no: halt"

// Adds the next r2 bytes to r6.
const add_text =
  "mov r5, r2 | byte: jeq r5, 0, end | read8 r7 | add r6, r6, r7 | sub r5, r5, 1 | jmp byte"

const overdue = "invoice 10299, overdue since spring, do not share"

// ---- Helpers ----

fn with_tool<E>(scene: fn() fails E) {
  scenarios.run(main, autostart: false, files: [("wrong.asm", "halt\nfly\n")], () => {
    write_file("d.asm", drawing_reader())
    write_file("bad", crashing_drawing())
    write_file("good", drawing([]))
    scene()
  })
}

fn refusal(exit_code: u8, message: Str) -> CommandResult {
  CommandResult { exit_code, stderr: "crashcut: {message}\n" }
}

fn write_reader(name: Str, lines: Str) { write_file(name, lines.replace(" | ", "\n")) }

// Reduces a file, and checks the fault that's printed, and that `run` gives it too.
fn small_file(reader: Str, sent: [u8], fault: Str, options: Str = "") -> List<u8> {
  write_reader("reader.asm", reader)
  write_file("sent", sent)
  result = run_command("reduce reader.asm sent --out small{options}")
  expect result.exit_code == 0 and result.stdout == "fault: {fault}\n"
  expect run_command("run reader.asm small") == CommandResult { stdout: result.stdout }
  small = read_file_bytes("small") else panic("it wasn't saved")
  expect result.stderr.contains("to {small.size.with_commas()},")
  small
}

// Also checks the line that follows the summary.
fn blanked_file(reader: Str, sent: [u8], fault: Str, options: Str, counts: Str) -> List<u8> {
  small = small_file(reader, sent, fault, " {options}")
  printed = run_command("reduce reader.asm sent --out small {options}").stderr
  [summary, last] = printed.lines() else panic("there aren't two lines: {printed}")
  expect summary.starts_with("reduced ") and last == "unblanked bytes: {counts}"
  small
}

// Returns all that `trace` prints for a file that crashes the reader.
fn traced(reader: Str, sent: [u8]) -> Text {
  write_reader("reader.asm", reader)
  write_file("sent", sent)
  result = run_command("trace reader.asm sent")
  expect result.exit_code == 0 and result.stderr == ""
  result.stdout
}

// Returns the lengths and checksums of the file that `small_file` was last given.
fn fields_traced() -> List<Text> {
  printed = run_command("trace reader.asm sent").stdout
  printed.lines()
    .filter(line => line.starts_with("length") or line.starts_with("checksum"))
    .map(line => "{line}")
}

// Makes a name of each kind that --out might be given.
fn make_places() {
  for name in ["earlier", "folder/earlier", "locked/earlier"] {
    write_file(name, "an earlier result")
  }

  file_details.chmod("locked", 0o555)
  file_details.make_symlink("folder", "to_folder")
  file_details.make_symlink("missing/small", "to_missing")
  file_details.make_symlink("new", "to_new")
}

// Lists every name, with a file's contents.
fn whole_disk() -> List<(Text, List<u8>?)> {
  all = io.walk(".", _ => true)
  all.map(
    entry => (entry.name, if entry.stat.kind is :file { read_file_bytes(entry.name) } else { none })
  )
}

// ---- The three commands, and their options ----

test "run says how the reader ends" with scenarios {
  with_tool(() => {
    expect run_command("run d.asm bad") == CommandResult { stdout: division_report }
    expect run_command("run d.asm bad --callers 0").stdout
      == "fault: division by zero\n  at line 69: div r6, r6, r14\n"
    expect run_command("run d.asm good")
      == CommandResult { exit_code: 1, stdout: "no crash: the reader stopped after 18 steps\n" }
    expect run_command("run d.asm bad --max-steps 1") == CommandResult {
      exit_code: 1,
      stdout: "no crash: the reader was still running after 1 step (see --max-steps)\n",
    }
  })
}

test "trace lists what's read, and the lengths" with scenarios {
  notes = """
    read 0-12
    read 18-39
    length 4-7 (little-endian) counts 8-51
    length 9-12 (little-endian) counts 13-17
    length 25-28 (little-endian) counts 29-43
    length 30-33 (little-endian) counts 34-43
    length 34-35 (little-endian) counts 36-43 in units of 4

    """
  with_tool(() => {
    expect run_command("trace d.asm bad") == CommandResult { stdout: notes + division_report }
  })
}

test "reduce writes the small file, and prints its fault" with scenarios {
  with_tool(() => {
    write_file("x.asm", "top: read8 r1\njne r1, 'x', top\nabort")
    write_file("text", "a text")
    result = run_command("reduce x.asm text -o small")
    expect result.exit_code == 0 and result.stdout == "fault: abort\n  at line 3: abort\n"
    expect result.stderr.starts_with("reduced 6 bytes to 1, after trying ")
    expect read_file("small") == "x" and read_file("text") == "a text"
    expect run_command("run x.asm small").stdout == result.stdout
  })
}

test "only as many callers have to stay as --callers says" with scenarios {
  with_tool(() => {
    write_reader("nest.asm", nest_reader)
    write_file("deep", "((((((((!")
    result = run_command("reduce nest.asm deep --out small --callers 1")
    expect result.stdout == "fault: abort\n  at line 4: abort\n  from line 3: call open\n"
    expect result.exit_code == 0 and result.stderr.contains("to 2,") and read_file("small") == "(!"
  })
}

test "reduce writes nothing if there's no crash" with scenarios {
  with_tool(() => {
    expect run_command("reduce d.asm good -o small") == run_command("run d.asm good")
    expect read_file("small") is none
  })
}

test "a run that uses up --max-steps can't be reduced" with scenarios {
  with_tool(() => {
    write_reader("nest.asm", nest_reader)
    write_file("deep", "((((((((!")
    expect run_command("reduce nest.asm deep --out small --max-steps 5") == CommandResult {
      exit_code: 1,
      stdout: "no crash: the reader was still running after 5 steps (see --max-steps)\n",
    }
  })
}

test "files and options that can't be used" with scenarios {
  with_tool(() => {
    expect run_command("run x bad") == refusal(2, "\"x\": no such file or folder")
    expect run_command("run d.asm x") == refusal(2, "\"x\": no such file or folder")
    expect run_command("run wrong.asm bad")
      == refusal(2, "line 2 of the reader: there's no instruction called fly")
    expect run_command("run d.asm bad --callers -1").exit_code == 2
  })
}

test "a blank that isn't a byte's value is refused before the reader runs" with scenarios {
  with_tool(() => {
    blank = each("256", "-1", "x", "1.5", "4294967296", "")
    result = run_command("reduce d.asm {each("bad", "good")} -o small --blank={blank}")
    expect result.exit_code == 2 and result.stdout == "" and result.stderr.contains("--blank")
    expect read_file_bytes("small") is none
  })
}

test "a text that's given as the reader isn't printed back whole" with scenarios {
  with_tool(() => {
    write_file("sent", "{"x".repeat(200)}\n")
    expect run_command("run sent d.asm")
      == refusal(2, "line 1 of the reader: there's no instruction called {"x".repeat(80)}...")
  })
}

// Each reader has a mistake or a fault at a word, which stands in for the @.
test "whatever is said about a reader quotes 80 characters of it at most" with scenarios {
  with_tool(() => {
    for (reader, before_word, letter) in [
      ("@", "", "é"),
      ("tell @", "", "€"),
      ("skip @", "", "x"),
      ("jmp @", "", "x"),
      ("@:\n@:", "", "x"),
      ("skip 1\nload8 r1, @", "load8 r1, ", "0"),
      ("call @\n@: abort", "call ", "x"),
    ] {
      room = 80 - before_word.size
      for count in [room, room + 1, 5000] {
        write_file("long.asm", reader.replace("@", letter.repeat(count)))
        CommandResult { stdout, stderr, .. } = run_command("run long.asm good")
        (_, some(rest)) = (stdout + stderr).cut_text(before_word + letter.repeat(room))
          else panic("the word isn't quoted")
        expect rest.starts_with("...") == (count > room) and not rest.starts_with(letter)
        expect rest.size < 30
      }
    }
  })
}

// ---- Saving the small file ----

test "reduce won't overwrite its sources, and says if it can't save" with scenarios {
  with_tool(() => {
    expect run_command("reduce d.asm bad --out bad") == refusal(2, "the output would overwrite bad")
    expect run_command("reduce d.asm bad -o ./bad") == refusal(2, "the output would overwrite bad")
    expect run_command("reduce d.asm bad -o d.asm")
      == refusal(2, "the output would overwrite d.asm")
    expect read_file_bytes("bad") == crashing_drawing() and read_file("d.asm") == drawing_reader()
    write_file("small", "an earlier result")
    main_host().edit_disk(disk => { disk.free_bytes = 10 })
    expect run_command("reduce d.asm bad -o small") == refusal(3, "\"small\": the disk is full")
    expect read_file("small") == "an earlier result"
  })
}

test "an --out in a missing folder is refused before the reader runs" with scenarios {
  with_tool(() => {
    expect run_command("reduce d.asm {each("bad", "good")} -o missing/small")
      == refusal(2, "\"missing/small\": no such file or folder")
  })
}

test "an --out that can't be saved is refused, and named, and nothing changes" with scenarios {
  with_tool(() => {
    make_places()
    before = whole_disk()
    for out in [
      ".", "folder", "folder/", "to_folder", "missing/", "missing/small", "to_missing",
      "earlier/small", "locked/small", "locked/earlier",
    ] {
      for sent in ["bad", "good"] {
        result = run_command("reduce d.asm {sent} -o {out}")
        expect result.exit_code == 2 and result.stdout == "" and result.stderr.contains(out)
        expect whole_disk() == before
      }
    }
  })
}

test "any other --out is left as it was, until a reduction finishes" with scenarios {
  with_tool(() => {
    make_places()
    before = whole_disk()
    out = each("small", "earlier", "folder/small", "to_folder/earlier", "to_new")
    for (sources, exit_code) in [("d.asm good", 1), ("wrong.asm bad", 2), ("d.asm missing", 2)] {
      expect run_command("reduce {sources} -o {out}").exit_code == exit_code
      expect whole_disk() == before
    }

    expect run_command("reduce d.asm bad -o {out}").exit_code == 0
    expect run_command("run d.asm {out}").stdout == division_report
  })
}

test "whatever fails, the output is the old file or the whole new one" with scenarios {
  with_tool(() => {
    write_file("three.asm", "jshort 3, end\nabort\nend:")
    write_file("small", "an earlier result")
    check_all_or_nothing("reduce three.asm good -o small")
  })
}

// ---- The warning of a hang ----

test "reduce says so if deleting a byte makes the reader spin" with scenarios {
  set_time_limit(120s)
  with_tool(() => {
    write_reader(
      "fields.asm",
      "field: mov r1, 0 | jshort 1, eof | read8 r1 | eof: add r2, r2, 1 | jne r1, ',', field"
        + " | add r4, r4, 1 | jlt r4, 100, field | abort",
    )
    write_file("row", "ab,".repeat(129))
    result = run_command("reduce fields.asm row --out small --max-steps 1000000")
    expect result.exit_code == 0 and result.stdout == "fault: abort\n  at line 8: abort\n"
    expect result.stderr.lines()[0]
      == "crashcut: the reader seems to hang when a byte is deleted. The best file so far takes 701"
        + " steps (the original 1,701), so try a lower --max-steps."
    expect result.stderr.lines().size == 2 and read_file("small") == ",".repeat(100)
  })
}

// No byte can go. The reader spins if the x is deleted, or a byte before it.
test "there's one warning if any deletion uses up the steps, however it's tried" with scenarios {
  set_time_limit(120s)
  with_tool(() => {
    way = each(0..ways_to_spin.size)
    (before, after) = each((0, 2), (0, 70), (50, 20))
    size = before + 1 + after
    write_reader(
      "spin.asm",
      "size r1 | top: read8 r2 | xor r3, r3, r2 | jshort 1, end | jmp top"
        + " | end: jeq r1, {size}, bad | jne r1, {size - 1}, no | seek {before} | read8 r2"
        + " | jeq r2, 'x', no | spin: {ways_to_spin[way]} | no: halt | bad: abort",
    )
    write_file("sent", "{"-".repeat(before)}x{"-".repeat(after)}")
    max_steps = each(400, 100_000)
    result = run_command("reduce spin.asm sent -o small --max-steps {max_steps}")
    expect result.stderr.count("seems to hang") == Int(way < 3 or max_steps == 400)
    expect result.exit_code == 0 and read_file("small") == read_file("sent")
  })
}

// The reader wants three bytes. With two, it spins if they're both x, or if it's told always to.
test "there's one warning if a deletion hangs, before blanking or after it" with scenarios {
  with_tool(() => {
    always_spins = each(0, 1)
    write_reader(
      "spin.asm",
      "jshort 2, no | jshort 3, two | abort | two: read16 r1 | spin: jeq r1, 0x7878, spin"
        + " | jeq 1, {always_spins}, spin | no:",
    )
    write_file("sent", "abc")
    command = "reduce spin.asm sent -o small --max-steps 1000"
    expect run_command(command).stderr.count("seems to hang") == always_spins
    result = run_command("{command} --blank 120")
    expect result.stderr.count("seems to hang") == 1 and result.stderr.lines().size == 3
    expect result.exit_code == 0 and read_file("small") == "xxx"
  })
}

// ---- Lengths ----

test "a length in digits is traced and lowered" with scenarios {
  with_tool(() => {
    write_reader(
      "digits.asm",
      "digit: jshort 1, no | read8 r1 | jeq r1, ':', body | sub r1, r1, '0' | jgt r1, 9, no"
        + " | mul r2, r2, 10 | add r2, r2, r1 | jmp digit | body: skip r2 | jshort 1, no"
        + " | read8 r1 | jne r1, '!', no | abort | no: halt",
    )
    write_file("message", "1200:{"x".repeat(1200)}!")
    fault = "fault: abort\n  at line 13: abort\n"
    result = run_command("reduce digits.asm message --out small")
    expect result.exit_code == 0 and result.stdout == fault and result.stderr.contains("to 2,")
    expect run_command("trace digits.asm message") == CommandResult {
      stdout: "read 0-4\nread 1205\nlength 0-3 (decimal) counts 5-1204\n{fault}",
    }

    write_file("message", "3:xxx!")
    expect run_command("trace digits.asm message").stdout
      == "read 0-1\nread 5\nlength 0 (decimal) counts 2-4\n{fault}"
  })
}

test "a length in a word's high bits is lowered" with scenarios {
  reader = "jshort 4, no | read32 r1 | and r2, r1, 255 | jne r2, 4, no | shr r1, r1, 8 | skip r1"
    + " | {then_bang}"
  sent = concat([[4, 44, 1, 0], "a".repeat(300), "!"])
  with_tool(() => {
    expect small_file(reader, sent, "abort\n  at line 10: abort") == [4, 0, 0, 0, '!']
    expect fields_traced() == ["length 0-3 (little-endian) counts 4-303"]
  })
}

test "a varint with its high digits first is traced" with scenarios {
  reader = "read8 r2 | more: read8 r3 | and r4, r3, 127 | shl r1, r1, 7 | or r1, r1, r4"
    + " | jge r3, 128, more | skip r1 | abort"
  with_tool(() => {
    expect traced(reader, concat([[0xc2, 0x81, 2], "a".repeat(130)]))
      == "read 0-2\nlength 1-2 (big-endian varint) counts 3-132\nfault: abort\n  at line 8: abort\n"
  })
}

test "a varint with its high digits first is lowered" with scenarios {
  reader = "memory 200 | jshort 1, no | read8 r3 | jne r3, 0xc2, no | more: jshort 1, no | read8 r3"
    + " | and r4, r3, 127 | shl r1, r1, 7 | or r1, r1, r4 | jge r3, 128, more | jshort r1, no"
    + " | copy 0, r1 | no: halt"
  sent = concat([[0xc2, 0x83, 16], "a".repeat(400)])
  with_tool(() => {
    expect small_file(reader, sent, "store outside memory\n  at line 12: copy 0, r1")
      == concat([[0xc2, 0x81, 73], "a".repeat(201)])
    expect fields_traced() == ["length 1-2 (big-endian varint) counts 3-402"]
  })
}

test "a count that's multiplied by a later field is lowered" with scenarios {
  with_tool(() => {
    write_reader(
      "table.asm",
      "jshort 2, no | read8 r2 | read8 r3 | jne r3, 8, no | mul r4, r2, r3 | skip r4"
        + " | jshort 1, no | read8 r1 | jne r1, '!', no | abort | no: halt",
    )
    write_file("table", concat([[100, 8], "abcdefgh".repeat(100), "!"]))
    fault = "fault: abort\n  at line 10: abort\n"
    result = run_command("reduce table.asm table --out small")
    expect result.exit_code == 0 and result.stdout == fault and result.stderr.contains("to 3,")
    expect run_command("trace table.asm table").stdout
      == "read 0-1\nread 802\nlength 0 counts 2-801 in units of 8\n"
        + "length 1 counts 2-801 in units of 100\n{fault}"
  })
}

test "two lengths that are added are both lowered" with scenarios {
  reader = "jshort 8, no | read32 r1 | read32 r2 | add r1, r1, r2 | skip r1 | {then_bang}"
  sent = concat([u32(100).le_bytes(), u32(300).le_bytes(), "a".repeat(400), "!"])
  with_tool(() => {
    expect small_file(reader, sent, "abort\n  at line 9: abort") == concat([[0; 8], "!"])
    expect fields_traced()
      == ["length 0-3 (little-endian) counts 8-407", "length 4-7 (little-endian) counts 8-407"]
  })
}

test "a start and an end are lowered together" with scenarios {
  reader = "memory 16 | jshort 8, no | read32 r1 | read32 r2 | jlt r1, 8, no | jlt r2, r1, no"
    + " | sub r3, r2, r1 | seek r1 | jshort r3, no | copy 0, r3 | no: halt"
  sent = concat([u32(308).le_bytes(), u32(368).le_bytes(), "a".repeat(360)])
  with_tool(() => {
    expect small_file(reader, sent, "store outside memory\n  at line 10: copy 0, r3")
      == concat([u32(8).le_bytes(), u32(25).le_bytes(), "a".repeat(17)])
    expect fields_traced()
      == ["length 0-3 (little-endian) counts 0-307", "length 4-7 (little-endian) counts 0-367"]
  })
}

test "a size and a count that are only checked against each other are lengths" with scenarios {
  reader = "read8 r1 | read16 r2 | mul r2, r2, 4 | jne r2+2, r1, no | abort | no: halt"
  with_tool(() => {
    expect traced(reader, concat([[14, 3, 0], "aaaabbbbcccc"]))
      == "read 0-2\nlength 0 counts 1-14\nlength 1-2 (little-endian) counts 3-14 in units of 4\n"
        + "fault: abort\n  at line 5: abort\n"
  })
}

test "a threshold is no length, and isn't rewritten" with scenarios {
  reader = "jshort 1, no | read8 r1 | next: jshort 1, no | read8 r2 | jeq r2, 127, bad"
    + " | jle r2, r1, next | add r9, r9, 1 | jmp next | bad: abort | no: halt"
  fault = "abort\n  at line 9: abort"
  with_tool(() => {
    sent: List<u8> = [100, 10, 11, 12, 13, 14, 127]
    expect small_file(reader, sent, fault) is [first, 127] and sent.has(first)
    expect run_command("trace reader.asm sent").stdout == "read 0-6\nfault: {fault}\n"
  })
}

// ---- Checksums ----

test "trace lists the checksums that are right, after the lengths" with scenarios {
  notes = """
    read 0-118
    length 1-2 (little-endian) counts 5-118
    length 5 counts 6-27
    length 28 counts 29-60
    length 61 counts 62-103
    checksum 3-4 (little-endian) checked at line 13
    checksum 26-27 (big-endian) checked at line 30
    checksum 59-60 (big-endian) checked at line 30
    fault: abort
      at line 31: abort

    """
  with_tool(() => {
    write_reader("box.asm", box_reader)
    write_file("damaged", damaged_box())
    expect run_command("trace box.asm damaged") == CommandResult { stdout: notes }
  })
}

test "a sum is recomputed, unless checksums are to be left" with scenarios {
  reader = "jshort 4, no | read16 r2 | read16 r3 | jshort r2, no | byte: jeq r2, 0, end | read8 r1"
    + " | add r4, r4, r1 | jne r1, '!', on | mov r5, 1 | on: sub r2, r2, 1 | jmp byte"
    + " | end: jne r4, r3, no | jeq r5, 0, no | abort | no: halt"
  sent = concat([
    "x",
    [0, 29],
    "3dwtgmlqucavltalsfyxaaoyjfkaflmggflhavoqezwdissykvrhpwwnpagukeosrjlnun",
    "k!mabszpkenzuowgnyplhoyauvxtvnolbwofnmjioqplafepwuu",
  ])
  fault = "abort\n  at line 14: abort"
  with_tool(() => {
    expect small_file(reader, sent, fault) == [1, 0, '!', 0, '!']
    expect small_file(reader, sent, fault, " --leave-checksums") == sent
  })
}

test "a sum in digits is recomputed" with scenarios {
  reader = "digit: jshort 1, no | read8 r1 | add r4, r4, r1 | jeq r1, ':', body | sub r1, r1, '0'"
    + " | jgt r1, 9, no | mul r2, r2, 10 | add r2, r2, r1 | jmp digit | body: jshort r2, no"
    + " | byte: jeq r2, 0, end | read8 r1 | add r4, r4, r1 | jne r1, '!', on | mov r6, 1"
    + " | on: sub r2, r2, 1 | jmp byte | end: jshort 3, no | mov r5, 3 | check: read8 r1"
    + " | sub r1, r1, '0' | jgt r1, 9, no | mul r3, r3, 10 | add r3, r3, r1 | sub r5, r5, 1"
    + " | jne r5, 0, check | and r4, r4, 255 | jne r4, r3, no | jeq r6, 0, no | abort | no: halt"
  sent = concat([
    "120:drjyhulekqrjfeprxmiuqsbvkrbaabcwobzlrrjvzkjkvncardtpfbrezniuqrulbe",
    "zqad!cgryomxdxqgteplcyfjqhchjuoxdvzzhctlqczkzahmjfzoyn183",
  ])
  with_tool(() => {
    expect small_file(reader, sent, "abort\n  at line 30: abort") == "1:!140".bytes
  })
}

test "a CRC that's worked out with a table is recomputed" with scenarios {
  sent = concat([
    "xpghdthrrorrcunvcbqhzhliofyhxzivxazjiueazaqokvvaqwkdoajmfpvmoeamgqclnu",
    "bxexvxycjpirwfiwicthpbovljunmervaiqdwdgldxnkptoqrlh",
    [30],
    "q5",
    [127],
  ])
  with_tool(() => {
    expect small_file(crc_reader, sent, "store outside memory\n  at line 33: copy 1024, r2").size
      == 22
  })
}

test "a sum that's stored in one word with the length is recomputed" with scenarios {
  reader = "memory 32 | jshort 4, no | read32 r1 | store32 0, r1 | load16 r2, 0 | load16 r3, 2"
    + " | jshort r2, no | tell r12 | {add_text} | end: jne r6, r3, no | seek r12 | copy 16, r2"
    + " | no: halt"
  fault = "store outside memory\n  at line 17: copy 16, r2"
  with_tool(() => {
    expect blanked_file(reader, concat([[49, 0, 0, 17], overdue]), fault, "--blank 120", "4 of 21")
      == concat([[17, 0, 0xf8, 7], "x".repeat(17)])
  })
}

test "a chunk's hash is recomputed, and so is the sum around it" with scenarios {
  sent = concat([
    "Bs",
    [0],
    "y.",
    [20],
    "wqgfndxsvjydsgadftjm!E",
    [30],
    "nnfjwzubxlvedxhbnzvkzuvqkxmyoxJ<)hylmaacqrylsibksuyvo!onmrowlmvrnoupgipblx",
    [14],
    "q",
    [12],
    "tthaipuwfcdz`!",
  ])
  with_tool(() => {
    expect small_file(box_reader, sent, "division by zero\n  at line 32: div r8, 100, r7")
      == ['B', 4, 0, 98, 0, 1, '!', 0, 64]
  })
}

test "a hash that's wrong stays wrong, while the sum around it is recomputed" with scenarios {
  with_tool(() => {
    expect small_file(box_reader, damaged_box(), "abort\n  at line 31: abort").size == 8
  })
}

// ---- Copies ----

test "a length that's stored twice is lowered in both places" with scenarios {
  reader = "memory 16 | jshort 4, no | read32 r2 | jshort r2+8, no | mov r5, r2"
    + " | byte: jeq r5, 0, end | read8 r7 | mul r6, r6, 31 | add r6, r6, r7 | sub r5, r5, 1"
    + " | jmp byte | end: read32 r3 | jne r3, r6, no | read32 r3 | jne r3, r2, no | seek 4"
    + " | copy 0, r2 | no: halt"
  text = "invoice 1029, overdue since spring, do not share".repeat(each(1, 10))
  var hash = u32(0)
  for byte in text.bytes { hash = hash *% 31 +% byte }
  (size, end) = (u32(text.size).le_bytes(), text.size + 11)
  sent = concat([size, text, hash.le_bytes(), size])
  with_tool(() => {
    expect small_file(reader, sent, "store outside memory\n  at line 17: copy 0, r2").size == 29
    expect fields_traced() == [
      "length 0-3 (little-endian) counts 4-{end}",
      "length {end - 3}-{end} (little-endian) counts 4-{end}",
      "checksum {end - 7}-{end - 4} (little-endian) checked at line 13",
    ]
  })
}

test "a sum that's stored twice is recomputed in both places" with scenarios {
  reader = "memory 16 | jshort 3, no | read8 r2 | read16 r3 | jshort r2+2, no | {add_text}"
    + " | end: jne r6, r3, no | read16 r4 | jne r4, r3, no | seek 3 | copy 0, r2 | no: halt"
  (sent, fault) =
    (concat([[49, 0, 17], overdue, [0, 17]]), "store outside memory\n  at line 16: copy 0, r2")
  with_tool(() => {
    expect blanked_file(reader, sent, fault, "--blank 120", "5 of 22")
      == concat([[17, 0xf8, 7], "x".repeat(17), [0xf8, 7]])
    expect fields_traced() == [
      "length 0 counts 3-53",
      "checksum 1-2 (little-endian) checked at line 12",
      "checksum 52-53 (little-endian) checked at line 14",
    ]
  })
}

test "a copy of a copy is listed, and lowered even if checksums are to be left" with scenarios {
  reader = "read8 r1 | read16be r2 | jne r1, r2, no | read8 r3 | jeq r1, r3, no | skip r1"
    + " | read8 r4 | jne r4, r2, no | abort | no: halt"
  fault = "abort\n  at line 9: abort"
  with_tool(() => {
    expect traced(reader, concat([[3, 0, 3, 4], "abc", [3]]))
      == "read 0-3\nread 7\nlength 0 counts 4-6\nlength 1-2 (big-endian) counts 4-6\n"
        + "length 7 counts 4-6\nfault: {fault}\n"
    sent = concat([[100, 0, 100, '~'], "a".repeat(100), [100]])
    expect small_file(reader, sent, fault, " --leave-checksums") == [0, 0, 0, '~', 0]
  })
}

// ---- Blanking ----

test "an overflowed name is blanked, if that's asked for" with scenarios {
  sent = concat([
    "C\u{13}draft, do not share",
    "T(salaries and bonuses for the coming year",
    "C\u{c}second draft",
  ])
  fault = "store outside memory\n  at line 10: copy 0, r2"
  with_tool(() => {
    expect blanked_file(title_reader, sent, fault, "--blank 120", "2 of 19")
      == concat([['T', 17], "x".repeat(17)])
    expect small_file(title_reader, sent, fault) == concat([['T', 17], "salaries and bonu"])
    expect run_command("reduce reader.asm sent -o small").stderr.lines().size == 1
  })
}

test "blanking one byte lets another be blanked" with scenarios {
  reader = "jshort 4, no | read8 r1 | read8 r2 | read8 r3 | read8 r4 | jne r4, '!', no"
    + " | jlt r1, r3, no | jlt r3, r2, no | abort | no: halt"
  with_tool(() => {
    expect blanked_file(
      reader,
      "c1b!and the rest",
      "abort\n  at line 9: abort",
      "--blank 0",
      "1 of 4",
    ) == [0, 0, 0, '!']
  })
}

test "a blanking that makes the reader hang is refused" with scenarios {
  reader = "jshort 2, no | read8 r1 | read8 r3 | more: add r2, r2, r1 | jlt r2, 1000, more"
    + " | abort | no: halt"
  options = "--blank 0 --max-steps 100000"
  with_tool(() => {
    expect blanked_file(reader, "AB", "abort\n  at line 6: abort", options, "1 of 2") == ['A', 0]
  })
}

test "a name under a CRC is blanked, unless checksums are to be left" with scenarios {
  sent = "$account 1003, overdrawn since spring!q}\u{17}"
  fault = "store outside memory\n  at line 33: copy 1024, r2"
  with_tool(() => {
    expect blanked_file(crc_reader, sent, fault, "--blank 120", "5 of 22")
      == concat([[17], "x".repeat(17), [28, 216, 35, 10]])
    expect blanked_file(crc_reader, sent, fault, "--blank 120 --leave-checksums", "41 of 41")
      == sent.bytes
  })
}

test "the summary and the count are of the file that's left after blanking" with scenarios {
  reader = "read8 r1 | xor r1, r1, 'x' | jshort r1, no | abort | no:"
  with_tool(() => {
    expect blanked_file(reader, "zab", "abort\n  at line 4: abort", "--blank 120", "0 of 1")
      == ['x']
  })
}

test "the counts of bytes have commas" with scenarios {
  reader = "jshort 1002, no | top: read8 r1 | jne r1, '-', no | add r2, r2, 1 | jlt r2, 1000, top"
    + " | abort | no:"
  sent = "-".repeat(1002)
  with_tool(() => {
    _ = blanked_file(reader, sent, "abort\n  at line 6: abort", "--blank 255", "1,000 of 1,002")
  })
}
