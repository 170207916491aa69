// What the command does with --save-tune.
import file_details
import server/scenarios {
  CommandResult, check_all_or_nothing, check_concurrent, read_file, read_file_bytes, run_command,
  write_file,
}
import ../main { frere_jacques, refusal, scale, two_bars, whole_report, with_tool }
import ../notation
import ../repairs
import ../samples { Mark, Sample }
import ../spacings
import ./occupants { Occupant, all_files, run_harmlessly, triad }

fn name_taken() -> CommandResult {
  refusal(2, "--save-tune needs a new name, since it never replaces anything")
}

// What's saved

test "the changed tune is saved with its phrases, and needs no more changes" with scenarios {
  with_tool(() => {
    write_file("frere.txt", frere_jacques)
    expect run_command("frere.txt -g 3 -t better.txt") == whole_report("frere_jacques_saved")

    better = """
      beats: 4
      tempo: 120
      [jacques C4 D4 E4 C4] | =jacques | [dormez E4 D4 G4:2] | =dormez |
      [matines G4:1/2 A4:1/2 G4:1/2 G4:1/2 E4 C4] | =matines | [ding C4 G3 C4:2] | =ding |
      """
    expect read_file("better.txt") == "{better}\n"

    expect run_command("better.txt -g 3 -s 8 --save-tune final.txt")
      == whole_report("frere_jacques_mended")
    expect read_file("final.txt") == "{better}\n"
  })
}

test "I can take one change at a time, and go on from the saved tune" with scenarios {
  with_tool(() => {
    text = "# Evening song\nbeats: 3\nG3! | [call C4:1.5 D4:0.5 E4!] | F4 E4 D4 | =call | # home\nD4 B3 r | C4:2\n"
    expect run_command("- -g 2 -s 3 -c 1 --save-tune one.txt", input: text)
      == whole_report("evening_song_one")
    expect read_file("one.txt")
      == "beats: 3\ntempo: 100\nG3! | [call C4:3/2 D4:1/2 E4!] | F4 E4 D4 | =call | C4 B3 r |\nC4:2\n"

    expect run_command("one.txt -g 2 -s 3 -c 1 -o two.wav -t two.txt")
      == whole_report("evening_song_two")
    expect read_file("two.txt")
      == "beats: 3\ntempo: 100\nG3! | [call C4:3/2 D4:1/2 E4!] | F4 E4 D4 | =call | C4 G3 r |\nC4:2\n"
  })
}

test "with no changes, the tune is saved as written, in the printed form" with scenarios {
  with_tool(() => {
    write_file("songs/plain.txt", "C4 D4 E4 F4 G4 A4 G4:2\n")
    expect run_command("songs/plain.txt -g 2 -s 1 -c 0 -t songs/copy.txt")
      == whole_report("saved_as_written")
    expect read_file("songs/copy.txt") == "beats: 4\ntempo: 100\nC4 D4 E4 F4 | G4 A4 G4:2 |\n"
  })
}

test "the tune is saved whatever the reason that nothing was changed" with scenarios {
  with_tool(() => {
    notes = each("C4 E4", "C4! D4!", "C4 D4")
    expect run_command("- -g 2 -t new.txt", input: "{notes} # mine").stdout
      .ends_with("right.\nSaved new.txt: the tune, with no changes.\n")
    expect read_file("new.txt") == "beats: 4\ntempo: 100\n{notes}\n"
  })
}

test "the saved tune's file is named as I gave it" with scenarios {
  with_tool(() => {
    name = each("./new.txt", "././new.txt", "my frère.txt")
    expect run_command("tune -c 0 -t '{name}'").stdout
      .ends_with("\nSaved {name}: the tune, with no changes.\n")
  })
}

test "the WAV sings the saved tune, and saving it only adds a line" (
  sample: Sample,
  marks: [Mark; 6],
) with scenarios {
  with_tool(() => {
    marked = sample.marked(marks) else return
    text = "tempo: 1000\n{marked.text}"
    best = spacings.ranked(marked.tune(), sample.groups).first() else return
    without = run_command("- -g {sample.groups}", input: text).stdout
    sound = read_file_bytes("round.wav") else panic("no WAV")
    write_file("round.wav", "")

    count = ["no changes", "1 change", "2 changes", "3 changes"][
      repairs.suggest(marked.tune(), best.round, 3).made.size
    ]
    expect run_command("- -g {sample.groups} -t saved", input: text)
      == CommandResult { stdout: "{without}Saved saved: the tune, with {count}.\n" }
    expect read_file_bytes("round.wav") == sound

    saved = read_file("saved") else panic("no tune")
    if count == "no changes" {
      expect notation.parse(saved) == notation.parse(text)
    } else {
      expect without.contains("\nThe tune with those changes:\n{saved}\n")
    }

    _ = run_command("saved -g {sample.groups} -s {best.round.spacing} -c 0 -o again.wav")
    expect read_file_bytes("again.wav") == sound
  })
}

// A name that's taken

test "a file takes its name, unless it holds exactly the text to be saved" with scenarios {
  with_tool(() => {
    (name, arguments, input) = each(
      ("old", "-", triad),
      ("other", "tune", scale),
      ("other", "-", scale),
      ("me.wav", "- -g 2", two_bars),
      ("empty.txt", "- -g 2", two_bars),
    )
    occupant = each(Occupant.all)
    write_file(name, occupant.contents)
    if input == triad and occupant is :the_triad {
      expect run_command("{arguments} -t {name}", input: input).exit_code == 0
      expect read_file(name) == triad
    } else {
      expect run_harmlessly("{arguments} -t {name}", input: input) == name_taken()
    }
  })
}

test "a file that holds the tune already is reported as saved" with scenarios {
  with_tool(() => {
    text = "beats: 4\ntempo: 100\n{two_bars}"
    write_file("again.txt", text)
    expect run_command("- -g 2 -t again.txt", input: two_bars) == whole_report("saved_already")
    expect read_file("again.txt") == text
  })
}

test "whatever a file holds, --save-tune leaves it alone" (contents: List<u8>, is_wav: Bool)
    with scenarios {
  with_tool(() => {
    write_file("old", concat([if is_wav { "RIFFsizeWAVE" } else { "" }, contents]))
    expect run_harmlessly("- -t old", input: triad) == name_taken()
  })
}

test "saving the tune never overwrites mine, or one that was saved before" with scenarios {
  with_tool(() => {
    expect run_command("- -t earlier", input: "tempo: 1000\nC4 E4 G4").exit_code == 0
    arguments = "{each("tune", "-")} -t {each("tune", "./tune", "earlier")}"
    expect run_harmlessly(arguments, input: scale) == name_taken()
  })
}

test "of two runs that save different tunes under one name, neither loses the other's"
    with scenarios {
  with_tool(() => {
    if each(false, true) { write_file("new.txt", "") }
    check_concurrent(
      "- -g 2 -o /dev/null -t new.txt",
      "- -g 2 -o /dev/null -t new.txt",
      first_input: "tempo: 1000\nC4 E4:1/8",
      second_input: "tempo: 1000\nC4 G4:1/8",
    )
  })
}

// The tune and the WAV together

test "the tune and the sound can't share a file" with scenarios {
  with_tool(() => {
    if each(false, true) {
      _ = run_command("- -o both", input: triad)
      _ = run_command("-", input: triad)
    }

    shared_file = refusal(2, "the tune would overwrite the sound, so --save-tune needs a new name")
    expect run_harmlessly("tune {each("-t round.wav", "-t ./round.wav", "-t both -o ./both")}")
      == shared_file
    expect run_harmlessly("- -g 2 -t ./round.wav", input: two_bars) == shared_file
  })
}

test "after a refused --save-tune, the WAV still sings the tune that was saved" with scenarios {
  with_tool(() => {
    text = frere_jacques.utf8_lossy().replace("tempo: 120", "tempo: 1000")
    expect run_command("- -c 1 -t better.txt", input: text).exit_code == 0
    expect run_harmlessly("- -c 2 -t better.txt", input: text) == name_taken()
  })
}

test "a refused --save-tune makes no WAV" with scenarios {
  with_tool(() => {
    write_file("better.txt", Occupant.one_bar.contents)
    expect run_harmlessly("- -g 2 -o unsaved.wav -t better.txt", input: two_bars) == name_taken()
    expect run_command("unsaved.wav -g 2") == refusal(2, `"unsaved.wav": no such file or folder`)
  })
}

type Entry = nothing | file | link_to_other | broken_link

fn occupy_each_way(name: Literal, other: Literal) {
  match each(Entry.all) {
    :nothing => {}
    :file => write_file(name, each(Occupant.empty_file, :old_wav, :the_scale, :the_triad).contents)
    :link_to_other => make_link(name, other)
    :broken_link => make_link(name, "gone")
  }
}

fn make_link(name: Literal, target: Literal) {
  scenarios.main_host().run_function(() => file_details.make_symlink("{target}", "{name}"))
}

test "whatever has the two names, a run that exits with 2 changes no file" with scenarios {
  with_tool(() => {
    occupy_each_way("sound", "text")
    occupy_each_way("text", "sound")
    before = all_files()
    result = run_command("- -o sound -t text", input: triad)
    if result.exit_code == 0 {
      expect read_file("text") == triad
    } else {
      expect result.exit_code == 2 and all_files() == before
    }
  })
}

// Failures

test "a bad tune or a wrong option saves neither file" with scenarios {
  with_tool(() => {
    expect run_command("- -g 2 -t new.txt", input: "C4 D4 H4 F4\n")
      == refusal(1, "line 1, at H4: expected a note such as C4, F#4 or Bb3, or r for a rest")
    expect run_command("tune -g 9 -t new.txt").exit_code == 1
    expect run_command("tune {each("-t -", "-t ''", "-t", "-t new.txt -g 1")}").exit_code == 2
    expect run_command("new.txt -g 2") == refusal(2, `"new.txt": no such file or folder`)
    expect read_file_bytes("round.wav") is none
  })
}

test "there's no report if either file can't be saved" with scenarios {
  with_tool(() => {
    text = "C4 D4 E4 F4 G4 A4 G4:2\n"
    expect run_command("- -g 2 -t nowhere/new.txt", input: text)
      == refusal(3, `"nowhere/new.txt": no such file or folder`)
    expect run_command("- -g 2 -t new.txt -o nowhere/a.wav", input: text)
      == refusal(3, `"nowhere/a.wav": no such file or folder`)
  })
}

test "a crash never leaves half a tune, and the command can be run again" with scenarios {
  with_tool(() => {
    // The two files are saved one after the other, so this starts with the WAV already there.
    text = "tempo: 1000\nC4 E4:1/8"
    _ = run_command("- -g 2", input: text)
    if each(false, true) { write_file("new.txt", "beats: 4\n{text}\n") }
    check_all_or_nothing("- -g 2 -t new.txt", input: text)
  })
}
