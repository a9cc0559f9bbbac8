import ./helpers { setup_of }

// Each letter calls a function from its own place, and that reads on. Any other byte aborts.
const nested = "f: read8 r1 | jeq r1, 'a', a | jeq r1, 'b', b | abort | a: call f | b: call f"

fn ending(bytes: [u8], caller_count: Size) -> Ending {
  Setup { ..setup_of(nested), caller_count }.run(bytes).ending
}

test "a crash is its kind, its instruction and its nearest callers" {
  expect ending("aab!", 2) == :crashed(Crash { kind: :abort, address: 3, callers: [4, 5] })
  expect ending("aab!", 2) == ending("bbab!", 2) and ending("aab!", 3) != ending("bbab!", 3)
  expect ending("aab!", 2) != ending("b!", 2) and ending("aab!", 2) != ending("aab", 2)
  expect ending("aab!", 0) == ending("!", 0)
}

test "a reader that goes past its last line with its last step has stopped" {
  expect Setup { ..setup_of("mov r1, 1"), max_steps: 1 }.run("")
    == Run { ending: :halted, steps: 1 }
}

test "stopping and hanging aren't crashes" {
  expect setup_of("halt").run("") == Run { ending: :halted, steps: 1 }
  expect setup_of("top: jmp top").run("").ending == :out_of_steps
}
