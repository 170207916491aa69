// What the command does with --out.
import server/scenarios {
  CommandResult, check_all_or_nothing, read_file, read_file_bytes, run_command, write_file,
}
import sim
import ../main { refusal, scale, two_bars, with_tool }
import ./occupants { Occupant, run_harmlessly }

fn may_be_a_tune() -> CommandResult {
  refusal(2, "--out isn't a WAV and may be a tune, so choose another")
}

// What's saved

test "the sound is of the repaired tune" with scenarios {
  with_tool(() => {
    _ = run_command("- -g 2 -s 3", input: "tempo: 1000\nC4:2 E4! E4:2 F4")
    _ = run_command("- -g 2 -s 3 -c 0 -o mended.wav", input: "tempo: 1000\nC4:2 E4! E4:2 E4")
    _ = run_command("- -g 2 -s 3 -c 0 -o written.wav", input: "tempo: 1000\nC4:2 E4! E4:2 F4")
    expect read_file_bytes("round.wav") is some(sound)
      and read_file_bytes("mended.wav") == sound
      and read_file_bytes("written.wav") is some(written)
      and written != sound
  })
}

// A name that's taken

test "the tune is never overwritten" with scenarios {
  with_tool(() => {
    expect run_harmlessly("tune -o {each("tune", "./tune")}")
      == refusal(2, "the sound would overwrite the tune, so choose another --out")
  })
}

test "a piped tune is never overwritten, even if it was edited on the way" with scenarios {
  with_tool(() => {
    expect run_harmlessly("- -o tune", input: each(scale, "C4 E4 G4 E4")) == may_be_a_tune()
  })
}

test "the sound replaces a WAV or an empty file, and nothing else" with scenarios {
  with_tool(() => {
    (name, arguments, input) = each(
      ("round.wav", "tune", scale),
      ("round.wav", "-", scale),
      ("other", "-o other tune", ""),
      ("other.txt", "- -g 2 -o other.txt", two_bars),
    )
    occupant = each(Occupant.all)
    write_file(name, occupant.contents)
    if occupant.may_sound_replace {
      expect run_command(arguments, input: input).exit_code == 0
      expect read_file(name) != occupant.contents
    } else {
      expect run_harmlessly(arguments, input: input) == may_be_a_tune()
    }
  })
}

// A tune that arrives during the run

test "a tune that arrives while the sound is being mixed is refused" with scenarios {
  with_tool(() => {
    // By its eighth file operation, the run has written only part of this sound.
    (result, _) = sim.pause_at_file_operation(
      8,
      1m,
      () => run_command("- -g 2 -o x", input: "C4:4 E4:4"),
      _ => write_file("x", scale),
    )

    expect result == may_be_a_tune()
    expect read_file("x") == scale
  })
}

// What became of a tune that was put at --out during a run.
type Fate = refused | lost | came_after_the_wav

// Returns none if the run ended before that file operation.
fn fate_of_tune(operation: Int, before: Text?) -> Fate? {
  scenarios.remove_file("x")
  if before is some(contents) { write_file("x", contents) }
  (result, was_saved) = sim.pause_at_file_operation(
    operation,
    1m,
    () => run_command("- -g 2 -o x", input: "tempo: 300\nC4:2 E4:2"),
    _ => {
      has_changed = read_file_bytes("x") != before.map(contents => copy contents.bytes)
      write_file("x", scale)
      has_changed
    },
  )

  if try was_saved { return :came_after_the_wav }
  if read_file("x") != scale { return :lost }
  expect result == may_be_a_tune()
  :refused
}

test "whenever a tune arrives at --out, it's safe but for the last instant" with scenarios {
  with_tool(() => {
    before = each<Text?>(none, "", "RIFFsizeWAVE and the rest")
    var fates = List<Fate>()
    while fate_of_tune(fates.size + 1, before) is some(fate) { fates.push(fate) }

    // README.md's instant is two operations: a sync with nothing left to write, and the rename.
    saved_at = fates.find(:came_after_the_wav) else panic("the WAV never appeared")
    expect fates[..saved_at - 2].all(fate => fate is :refused)
  })
}

// Failures

test "a sound that can't be saved is reported" with scenarios {
  with_tool(() => {
    expect run_command("tune -o nowhere/a.wav")
      == refusal(3, `"nowhere/a.wav": no such file or folder`)
  })
}

test "a crash never leaves half a WAV" with scenarios {
  with_tool(() => check_all_or_nothing("- -g 2", input: "tempo: 1000\nC4 E4:1/8"))
}
