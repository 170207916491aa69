// These tests run the real main on a simulated machine.
import server/scenarios { CommandResult, run_command }

const scale = "tempo: 1000\nC4! D4 E4 F4 | G4 F4 E4:3/2 r:0.5  # up and down\n"

fn with_tool(scene: fn()) {
  scenarios.run(main, autostart: false, files: [("tune", scale)], scene)
}

fn refusal(exit_code: u8, message: Str) -> CommandResult {
  CommandResult { exit_code, stderr: "round: {message}\n" }
}

test "the tune comes from a file or from standard input" with scenarios {
  with_tool(() => {
    expect run_command("tune") == CommandResult { stdout: "8 notes\n" }
    expect run_command("-", input: scale) == run_command("tune")
  })
}

test "a tune that can't be read is refused" with scenarios {
  with_tool(() => {
    expect run_command("missing") == refusal(2, `"missing": no such file or folder`)
    expect run_command("-", input: "") == refusal(1, "the tune has no notes to sing")
    expect run_command("-", input: "C4\nH4")
      == refusal(1, "line 2, at H4: expected a note such as C4, F#4 or Bb3, or r for a rest")
  })
}
