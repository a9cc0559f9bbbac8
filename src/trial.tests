import ./helpers { reader_of }

fn run_watching_for_loops(text: Str) -> (Outcome, Int) {
  reader = reader_of(text)
  var trial = Trial(Machine(reader))
  outcome = trial.finish(compiled.compile(reader), Input.whole("-".repeat(20_000)), 1_000_000)
  (outcome, trial.machine.steps)
}

test "a reader that's going round in circles is given up on early" {
  (outcome, steps) = run_watching_for_loops("top: read8 r1 | skip -1 | jmp top")
  expect outcome == :out_of_steps and steps < 50_000
  expect run_watching_for_loops("top: add r1, r1, 1 | jmp top") == (:out_of_steps, 1_000_000)
}

// Each loop's length divides a stretch, so only one part of the state differs between looks.
test "progress in any part of the state isn't taken for a circle" {
  pause = "mov r1, 0 | ".repeat(1023)
  for text in [
    "top: add r1, r1, 1 | jlt r1, 20000, top | abort",
    "top: read8 r1 | jmp top",
    "memory 4 | top: load32 r1, 0 | store32 0, r1+1 | div r1, 0, r1-20000 | jmp top",
    "top: {pause} call top",
    "{pause.repeat(13)} abort",
  ] {
    expect run_watching_for_loops(text).0 is :faulted(_)
  }
}
