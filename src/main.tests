// Helpers that run the real main on a simulated machine, and tests of how it reads a tune and its
// options. The command's other tests are in report.tests, phrases.tests and saving/.
import server/scenarios { CommandResult, read_file_bytes, run_command, write_file }

const reports = embed "../test/reports/"
pub const frere_jacques: [u8] = embed "../tunes/frere-jacques-phrases.txt"
pub const scale = "tempo: 1000\nC4! D4 E4 F4 | G4 F4 E4:3/2 r:0.5  # up and down\n"
pub const two_bars = "C4 D4 E4 F4 | G4 A4 G4:2 |\n"

// The machine begins with `scale` in a file named tune.
pub fn with_tool(scene: fn()) {
  scenarios.run(main, autostart: false, files: [("tune", scale)], scene)
}

// A run that succeeds, and prints just what's in test/reports/NAME.txt.
pub fn whole_report(name: Str) -> CommandResult {
  (_, bytes) = reports.first_where(((file, _)) => file == "{name}.txt") else panic("no {name}.txt")
  CommandResult { stdout: bytes.utf8_lossy() }
}

pub fn refusal(exit_code: u8, message: Str) -> CommandResult {
  CommandResult { exit_code, stderr: "round: {message}\n" }
}

test "the tune comes from a file or from standard input" with scenarios {
  with_tool(() => {
    expect run_command("tune").stdout
      .starts_with("The tune has 7 notes and lasts 8 beats, 4 to a bar.\n")
    expect run_command("-", input: scale) == run_command("tune")
  })
}

test "a tune that can't be read is refused" with scenarios {
  with_tool(() => {
    expect run_command("missing") == refusal(2, `"missing": no such file or folder`)
    expect run_command("-", input: "") == refusal(1, "the tune has no notes to sing")
    expect run_command("-", input: "C4\nH4")
      == refusal(1, "line 2, at H4: expected a note such as C4, F#4 or Bb3, or r for a rest")
  })
}

test "a sharp before its letter is refused, and nothing is saved" with scenarios {
  with_tool(() => {
    advice = "write a sharp after its letter, as in F#4, or put a space after # to begin a comment"
    expect run_command("- -g 2", input: "D4 E4 G4 A4 | #F4 G4 A4 D4 |\nD4 A4 D4:2 |\n")
      == refusal(1, "line 1, at #F4: {advice}")
    write_file("tune.txt", "D4 E4 G4 A4 |\nD4 A4 D4:2 |#c5:2! D5:2 |\n")
    expect run_command("tune.txt -g 2") == refusal(1, "line 2, at #c5:2!: {advice}")
    expect read_file_bytes("round.wav") is none
  })
}

test "a dotted note is refused, and nothing is saved" with scenarios {
  with_tool(() => {
    expect run_command("- -g 2", input: "beats: 3\nC4:2. | E4 F4 G4 | G4 F4 E4 |\n")
      == refusal(1, "line 2, at C4:2.: write a dotted note's whole length, as in :3 or :1.5")
    expect read_file_bytes("round.wav") is none
  })
}

test "a tune that stops partway through a bar gets a warning" with scenarios {
  with_tool(() => {
    expect run_command("-", input: "G3 | C4:4 | E4:2").stdout
      .contains("1 beat short of a whole bar")
  })
}

test "the warning about a short last bar asks whether the tune is too long" with scenarios {
  with_tool(() => {
    expect run_command(
      "- -g 2",
      input: "#first verse\nC4 D4 E4 F4 | # F4 was once #F4\nG4 A4 G4 |\n",
    ) == whole_report("short_last_bar")
  })
}

test "a long last bar is refused if a bar line closes it, or else queried" with scenarios {
  with_tool(() => {
    text = "tempo: 1000\nC4 D4 E4 F4 | G4 A4 G4 F4 E4"
    expect run_command("-", input: "{text} |")
      == refusal(1, "line 2, at |: the last bar has too many beats")
    expect run_command("-", input: text).stdout.contains("Or is the tune 1 beat too long?\n")
  })
}

test "a long last bar that meets the pickup needs no tie" with scenarios {
  with_tool(() => {
    expect run_command("- -g 3", input: "C4 | D4 E4 F4 G4 A4 B4 C5 |\n")
      == whole_report("bar_line_left_out")
  })
}

test "the groups have to fit in the tune" with scenarios {
  with_tool(() => {
    expect run_command("tune -g 8").exit_code == 0
    expect run_command("tune -g 9")
      == refusal(1, "a tune of 8 beats is over before group 9 comes in")
    expect run_command("tune -s 3").stdout.contains("Using 3 beats, as you asked.")
    too_wide =
      refusal(1, "a tune of 8 beats is over before group 3 comes in, unless --spacing is at most 3")
    expect run_command("tune -s 4") == too_wide
    expect run_command("- -g 3 -s 4", input: two_bars) == too_wide
    expect run_command("tune -g 1").exit_code == 2
    expect run_command("tune -s 0").exit_code == 2
  })
}

test "a tune that's too long to save is refused before it's ranked" with scenarios {
  with_tool(() => {
    expect run_command("-", input: "C4:1000 D4:1000 ".repeat(1000))
      == refusal(1, "the round is too long for a WAV, which holds about 6.7 hours")
  })
}
