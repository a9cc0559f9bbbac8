// These tests run the real main on a simulated machine.
import server/scenarios { CommandResult, run_command }

fn with_tool(scene: fn()) {
  scenarios.run(main, autostart: false, files: [("wrong.asm", "halt\nfly\n")], scene)
}

fn refusal(exit_code: u8, message: Str) -> CommandResult {
  CommandResult { exit_code, stderr: "crashcut: {message}\n" }
}

test "a reader that can't be used" with scenarios {
  with_tool(() => {
    expect run_command("x") == refusal(2, "\"x\": no such file or folder")
    expect run_command("wrong.asm")
      == refusal(2, "line 2 of the reader: there's no instruction called fly")
  })
}
