// These tests run the real main on a simulated machine.
import file_details
import server/scenarios {
  CommandResult, check_all_or_nothing, check_concurrent, read_file, read_file_bytes, run_command,
  write_file,
}
import sim
import ./samples { Mark, Sample }

const reports = embed "../test/reports/"
const frere_jacques: [u8] = embed "../tunes/frere-jacques-phrases.txt"
const scale = "tempo: 1000\nC4! D4 E4 F4 | G4 F4 E4:3/2 r:0.5  # up and down\n"

fn with_tool(scene: fn()) {
  scenarios.run(main, autostart: false, files: [("tune", scale)], scene)
}

// A run that succeeds, and prints just what's in test/reports/NAME.txt.
fn whole_report(name: Str) -> CommandResult {
  (_, bytes) = reports.first_where(((file, _)) => file == "{name}.txt") else panic("no {name}.txt")
  CommandResult { stdout: bytes.utf8_lossy() }
}

fn refusal(exit_code: u8, message: Str) -> CommandResult {
  CommandResult { exit_code, stderr: "round: {message}\n" }
}

test "the tune comes from a file or from standard input" with scenarios {
  with_tool(() => {
    expect run_command("tune").stdout
      .starts_with("The tune has 7 notes and lasts 8 beats, 4 to a bar.\n")
    expect run_command("-", input: scale) == run_command("tune")
  })
}

test "a tune that can't be read is refused" with scenarios {
  with_tool(() => {
    expect run_command("missing") == refusal(2, `"missing": no such file or folder`)
    expect run_command("-", input: "") == refusal(1, "the tune has no notes to sing")
    expect run_command("-", input: "C4\nH4")
      == refusal(1, "line 2, at H4: expected a note such as C4, F#4 or Bb3, or r for a rest")
  })
}

test "the groups have to fit in the tune" with scenarios {
  with_tool(() => {
    expect run_command("tune -g 8").exit_code == 0
    expect run_command("tune -g 9")
      == refusal(1, "a tune of 8 beats is over before group 9 comes in")
    expect run_command("tune -s 3").stdout.contains("Using 3 beats, as you asked.")
    expect run_command("tune -s 4") == refusal(
      1,
      "a tune of 8 beats is over before group 3 comes in, unless --spacing is at most 3",
    )
    expect run_command("tune -g 1").exit_code == 2
    expect run_command("tune -s 0").exit_code == 2
  })
}

test "a tune that stops partway through a bar gets a warning" with scenarios {
  with_tool(() => {
    expect run_command("-", input: "G3 | C4:4 | E4:2").stdout
      .contains("1 beat short of a whole bar")
  })
}

test "a long last bar is refused if a bar line closes it, or else queried" with scenarios {
  with_tool(() => {
    text = "tempo: 1000\nC4 D4 E4 F4 | G4 A4 G4 F4 E4"
    expect run_command("-", input: "{text} |")
      == refusal(1, "line 2, at |: the last bar has too many beats")
    expect run_command("-", input: text).stdout.contains("Or is the tune 1 beat too long?\n")
  })
}

test "the whole report" with scenarios {
  with_tool(() => {
    result = run_command("- -g 2 -s 4 -c 1", input: "tempo: 1000\nC4:2! F4:2! | G4:4! | B4:2 E4:2")
    expect result == whole_report("every_section")
  })
}

test "the report says why nothing was changed" with scenarios {
  with_tool(() => {
    expect run_command("- -g 2", input: "C4 E4 G4 E4").stdout.contains(
      "No changes are needed.\n\nNo clashes remain.\n\nIt makes a round, with no clashes at all!\n"
    )
    expect run_command("- -g 2 -c 0", input: "C4 D4").stdout.contains("No changes were tried.")
    expect run_command("- -g 2", input: "C4! D4!").stdout.contains("No small change")
    expect run_command("- -g 2", input: "C4 D4").stdout.contains("The only small changes that help")
  })
}

test "the sound is of the repaired tune" with scenarios {
  with_tool(() => {
    _ = run_command("- -g 2 -s 3", input: "tempo: 1000\nC4:2 E4! E4:2 F4")
    _ = run_command("- -g 2 -s 3 -c 0 -o mended.wav", input: "tempo: 1000\nC4:2 E4! E4:2 E4")
    _ = run_command("- -g 2 -s 3 -c 0 -o written.wav", input: "tempo: 1000\nC4:2 E4! E4:2 F4")
    expect read_file_bytes("round.wav") is some(sound)
      and read_file_bytes("mended.wav") == sound
      and read_file_bytes("written.wav") is some(written)
      and written != sound
  })
}

test "the tune is never overwritten" with scenarios {
  with_tool(() => {
    expect run_command("tune -o {each("tune", "./tune")}")
      == refusal(2, "the sound would overwrite the tune, so choose another --out")
    expect read_file("tune") == scale
  })
}

test "a piped tune is never overwritten, even if it was edited on the way" with scenarios {
  with_tool(() => {
    expect run_command("- -o tune", input: each(scale, "C4 E4 G4 E4"))
      == refusal(2, "--out isn't a WAV and may be a tune, so choose another")
    expect read_file("tune") == scale
  })
}

test "the sound replaces a WAV or an empty file, and nothing else" with scenarios {
  with_tool(() => {
    (contents, is_replaced) = each(
      ("", true),
      ("RIFFsizeWAVE and the rest", true),
      ("C4 E4", false),
      ("RIFFsizeAVI and the rest", false),
      ("# A big WAVE\nC4 E4", false),
    )
    write_file("round.wav", contents)
    expect run_command(each("tune", "-"), input: scale).exit_code == if is_replaced { 0 } else { 2 }
    expect (read_file("round.wav") == contents) == not is_replaced
  })
}

test "another tune is never overwritten" with scenarios {
  with_tool(() => {
    write_file("other", "C4 E4 G4 E4")
    expect run_command("-o other tune")
      == refusal(2, "--out isn't a WAV and may be a tune, so choose another")
    expect read_file("other") == "C4 E4 G4 E4"
  })
}

test "a tune that arrives while the sound is being mixed is refused" with scenarios {
  with_tool(() => {
    // By its eighth file operation, the run has written only part of this sound.
    (result, _) = sim.pause_at_file_operation(
      8,
      1m,
      () => run_command("- -g 2 -o x", input: "C4:4 E4:4"),
      _ => write_file("x", scale),
    )

    expect result == refusal(2, "--out isn't a WAV and may be a tune, so choose another")
    expect read_file("x") == scale
  })
}

// What became of a tune that was put at --out during a run.
type Fate = refused | lost | came_after_the_wav

// Returns none if the run ended before that file operation.
fn fate_of_tune(operation: Int, before: Text?) -> Fate? {
  scenarios.remove_file("x")
  if before is some(contents) { write_file("x", contents) }
  (result, was_saved) = sim.pause_at_file_operation(
    operation,
    1m,
    () => run_command("- -g 2 -o x", input: "tempo: 300\nC4:2 E4:2"),
    _ => {
      has_changed = read_file_bytes("x") != before.map(contents => copy contents.bytes)
      write_file("x", scale)
      has_changed
    },
  )

  if try was_saved { return :came_after_the_wav }
  if read_file("x") != scale { return :lost }
  expect result == refusal(2, "--out isn't a WAV and may be a tune, so choose another")
  :refused
}

test "whenever a tune arrives at --out, it's safe but for the last instant" with scenarios {
  with_tool(() => {
    before = each<Text?>(none, "", "RIFFsizeWAVE and the rest")
    var fates = List<Fate>()
    while fate_of_tune(fates.size + 1, before) is some(fate) { fates.push(fate) }

    // README.md's instant is two operations: a sync with nothing left to write, and the rename.
    saved_at = fates.find(:came_after_the_wav) else panic("the WAV never appeared")
    expect fates[..saved_at - 2].all(fate => fate is :refused)
  })
}

test "a sound that can't be saved is reported" with scenarios {
  with_tool(() => {
    expect run_command("tune -o nowhere/a.wav")
      == refusal(3, `"nowhere/a.wav": no such file or folder`)
  })
}

test "a crash never leaves half a WAV" with scenarios {
  with_tool(() => check_all_or_nothing("- -g 2", input: "tempo: 1000\nC4 E4:1/8"))
}

test "a tune that's still in unison after its repairs isn't called a round" with scenarios {
  with_tool(() => {
    printed = run_command("- -g 2 -s 4", input: "D4 C4 G4 C4 | D4 D4 C4 C4").stdout
    expect printed.contains("No clashes remain.\n\n")
    expect printed.contains("\nWith the changes, it's hardly a round")
  })
}

test "a round that's only just rough isn't said to clash 15% of the time" with scenarios {
  with_tool(() => {
    // Two of its 13 beats clash, which is 15.4%.
    text = "tempo: 1000\nG4 G4 C4 E4 F4 G4 D4 F4 D4 C4 E4 C4 C4"
    expect run_command("- -g 2 -c 0", input: text).stdout
      .contains("It makes a rough round: two groups clash just over 15% of the time.\n")
  })
}

test "a tune that's too long to save is refused before it's ranked" with scenarios {
  with_tool(() => {
    expect run_command("-", input: "C4:1000 D4:1000 ".repeat(1000))
      == refusal(1, "the round is too long for a WAV, which holds about 6.7 hours")
  })
}

test "a tune is left alone if the only changes that help lead to unison" with scenarios {
  with_tool(() => {
    expect run_command("- -g 2", input: "G4 E4 G4 C4 | D4 C4 F4 E4 |\n")
      == whole_report("only_unison_helps")
  })
}

test "a rough round gets a verdict as written, and another with the changes" with scenarios {
  with_tool(() => {
    expect run_command("- -g 3", input: "C4 F4 E4 F4 | F4 G4 F4 G4 |\n")
      == whole_report("rough_both_ways")
  })
}

test "a repair keeps the harmony, and both verdicts say so" with scenarios {
  with_tool(() => {
    expect run_command("- -g 2", input: "C4 F4 G4 D4 C4 G4 D4 C4\n")
      == whole_report("repair_keeps_harmony")
  })
}

test "both verdicts are at the spacing that was asked for" with scenarios {
  with_tool(() => {
    expect run_command("- -g 2 -s 4", input: "D4 C4 G4 C4 | D4 D4 C4 C4 |\n")
      == whole_report("verdicts_at_asked_spacing")
  })
}

// The lines of a report's last paragraph, apart from the one about the WAV.
fn verdicts_of(arguments: Str, text: Str) -> List<Text> {
  printed = run_command(arguments, input: text).stdout
  ending = printed.split_text("\n\n").last() else panic("no report")
  ending.lines().filter(line => not line.starts_with("Saved ")).map(line => "{line}")
}

test "each verdict is the one that its tune gets with --changes 0" (sample: Sample) with scenarios {
  with_tool(() => {
    text = "tempo: 1000\n{sample.text()}"
    ratings = spacings.ranked(sample.tune(), sample.groups)
    best = ratings.first() else return
    is_chosen = sample.spacing <= ratings.size
    round = if is_chosen { sample.round() } else { best.round }
    arguments = "- -g {round.groups}{if is_chosen { " -s {round.spacing}" } else { "" }}"

    [mine] = verdicts_of("{arguments} -c 0", text) else panic("not one verdict")
    last = repairs.suggest(notation.parse(text), round, 3).made.last() else {
      expect verdicts_of(arguments, text) == [mine]
      return
    }

    [theirs] = verdicts_of("- -g {round.groups} -s {round.spacing} -c 0", notation.write(last.tune))
      else panic("not one verdict")
    expect verdicts_of(arguments, text)
      == ["As written, i{mine[1..]}", "With the changes, i{theirs[1..]}"]
  })
}

test "a sharp before its letter is refused, and nothing is saved" with scenarios {
  with_tool(() => {
    advice = "write a sharp after its letter, as in F#4, or put a space after # to begin a comment"
    expect run_command("- -g 2", input: "D4 E4 G4 A4 | #F4 G4 A4 D4 |\nD4 A4 D4:2 |\n")
      == refusal(1, "line 1, at #F4: {advice}")
    write_file("tune.txt", "D4 E4 G4 A4 |\nD4 A4 D4:2 |#c5:2! D5:2 |\n")
    expect run_command("tune.txt -g 2") == refusal(1, "line 2, at #c5:2!: {advice}")
    expect read_file_bytes("round.wav") is none
  })
}

test "a dotted note is refused, and nothing is saved" with scenarios {
  with_tool(() => {
    expect run_command("- -g 2", input: "beats: 3\nC4:2. | E4 F4 G4 | G4 F4 E4 |\n")
      == refusal(1, "line 2, at C4:2.: write a dotted note's whole length, as in :3 or :1.5")
    expect read_file_bytes("round.wav") is none
  })
}

test "the warning about a short last bar asks whether the tune is too long" with scenarios {
  with_tool(() => {
    expect run_command(
      "- -g 2",
      input: "#first verse\nC4 D4 E4 F4 | # F4 was once #F4\nG4 A4 G4 |\n",
    ) == whole_report("short_last_bar")
  })
}

test "a mistake in a phrase is refused, and nothing is saved" with scenarios {
  with_tool(() => {
    expect run_command("- -g 2", input: "[up C4 D4 E4 F4] | =up | [G4 A4 G4:2] |\n") == refusal(
      1,
      "line 1, at [G4: a phrase's name is letters from A to Z, other than just r or R, as in [verse or =verse",
    )
    expect run_command(
      "- -g 2",
      input: "[up C4 D4 E4 F4] | =up |\n[falling G4 F4 E4 D4 |\nC4:4 |\n",
    )
      == refusal(
        1,
        "line 2, at [falling: this phrase is never closed, so put ] after its last note",
      )
    expect run_command("- -g 2", input: "[rising C4 D4] [whole E4 F4 | =rising E4 F4] | C4:4 |\n")
      == refusal(
        1,
        "line 1, at =rising: a phrase can't hold another phrase or a copy, so close it with ] first",
      )
    expect read_file_bytes("round.wav") is none
  })
}

test "Frère Jacques keeps its phrases alike" with scenarios {
  with_tool(() => {
    // These are its notes alone, on two lines.
    [.., first, second, third, fourth] = frere_jacques.utf8_lossy().lines() else panic("too short")
    text = "{first} {second}\n{third} {fourth}\n"
    expect run_command("- -g 3", input: text) == whole_report("frere_jacques")
  })
}

test "a change in three copies counts as one" with scenarios {
  with_tool(() => {
    text = "[A A4 F4! A4 G4] | =A | E4 C4 C4 E4 | =A |\n"
    expect run_command("- -g 2 -c 1", input: text) == whole_report("three_copies")
  })
}

test "nothing helps if only one copy's change would" with scenarios {
  with_tool(() => {
    text = "[A F4 A4 E4 A4] | E4 D4 F4 E4 | =A |\n"
    expect run_command("- -g 2", input: text) == whole_report("one_copy_would_help")
  })
}

test "a change is skipped if it makes unison with every copy changed" with scenarios {
  with_tool(() => {
    text = "[A E4 E4 E4 D4] | A4 D4 F4 A4 | =A |\n"
    expect run_command("- -g 2", input: text) == whole_report("copies_make_unison")
  })
}

test "a phrase may span bars, lines and a comment, and its copy may begin mid-bar" with scenarios {
  with_tool(() => {
    text =
      "beats: 3\nG4 | [turn C5 B4 # it goes on\nA4 | G4]=turn F4 |\nE4 D4 C4 | D4 E4 F4 | G4:2\n"
    expect run_command("- -g 3", input: text) == whole_report("phrase_across_bars")
  })
}

test "with --changes 0, phrases make no difference" (sample: Sample, marks: [Mark; 6])
    with scenarios {
  with_tool(() => {
    marked = sample.marked(marks) else return
    arguments = "- -g {sample.groups} -c 0"
    in_full = run_command(arguments, input: "tempo: 1000\n{marked.full.text()}")
    sound = read_file_bytes("round.wav")
    write_file("round.wav", "")
    expect run_command(arguments, input: "tempo: 1000\n{marked.text}") == in_full
    expect read_file_bytes("round.wav") == (sound else [])
  })
}

test "the changed tune is saved with its phrases, and needs no more changes" with scenarios {
  with_tool(() => {
    write_file("frere.txt", frere_jacques)
    expect run_command("frere.txt -g 3 -t better.txt") == whole_report("frere_jacques_saved")

    better = """
      beats: 4
      tempo: 120
      [jacques C4 D4 E4 C4] | =jacques | [dormez E4 D4 G4:2] | =dormez |
      [matines G4:1/2 A4:1/2 G4:1/2 G4:1/2 E4 C4] | =matines | [ding C4 G3 C4:2] | =ding |
      """
    expect read_file("better.txt") == "{better}\n"

    expect run_command("better.txt -g 3 -s 8 --save-tune final.txt")
      == whole_report("frere_jacques_mended")
    expect read_file("final.txt") == "{better}\n"
  })
}

test "I can take one change at a time, and go on from the saved tune" with scenarios {
  with_tool(() => {
    text = "# Evening song\nbeats: 3\nG3! | [call C4:1.5 D4:0.5 E4!] | F4 E4 D4 | =call | # home\nD4 B3 r | C4:2\n"
    expect run_command("- -g 2 -s 3 -c 1 --save-tune one.txt", input: text)
      == whole_report("evening_song_one")
    expect read_file("one.txt")
      == "beats: 3\ntempo: 100\nG3! | [call C4:3/2 D4:1/2 E4!] | F4 E4 D4 | =call | C4 B3 r |\nC4:2\n"

    expect run_command("one.txt -g 2 -s 3 -c 1 -o two.wav -t two.txt")
      == whole_report("evening_song_two")
    expect read_file("two.txt")
      == "beats: 3\ntempo: 100\nG3! | [call C4:3/2 D4:1/2 E4!] | F4 E4 D4 | =call | C4 G3 r |\nC4:2\n"
  })
}

test "with no changes, the tune is saved as written, in the printed form" with scenarios {
  with_tool(() => {
    write_file("songs/plain.txt", "C4 D4 E4 F4 G4 A4 G4:2\n")
    expect run_command("songs/plain.txt -g 2 -s 1 -c 0 -t songs/copy.txt")
      == whole_report("saved_as_written")
    expect read_file("songs/copy.txt") == "beats: 4\ntempo: 100\nC4 D4 E4 F4 | G4 A4 G4:2 |\n"
  })
}

test "the tune is saved whatever the reason that nothing was changed" with scenarios {
  with_tool(() => {
    notes = each("C4 E4", "C4! D4!", "C4 D4")
    expect run_command("- -g 2 -t new.txt", input: "{notes} # mine").stdout
      .ends_with("right.\nSaved new.txt: the tune, with no changes.\n")
    expect read_file("new.txt") == "beats: 4\ntempo: 100\n{notes}\n"
  })
}

test "the saved tune's file is named as I gave it" with scenarios {
  with_tool(() => {
    name = each("./new.txt", "././new.txt", "my frère.txt")
    expect run_command("tune -c 0 -t '{name}'").stdout
      .ends_with("\nSaved {name}: the tune, with no changes.\n")
  })
}

test "a bad tune or a wrong option saves neither file" with scenarios {
  with_tool(() => {
    expect run_command("- -g 2 -t new.txt", input: "C4 D4 H4 F4\n")
      == refusal(1, "line 1, at H4: expected a note such as C4, F#4 or Bb3, or r for a rest")
    expect run_command("tune -g 9 -t new.txt").exit_code == 1
    expect run_command("tune {each("-t -", "-t ''", "-t", "-t new.txt -g 1")}").exit_code == 2
    expect run_command("new.txt -g 2") == refusal(2, `"new.txt": no such file or folder`)
    expect read_file_bytes("round.wav") is none
  })
}

test "there's no report if either file can't be saved" with scenarios {
  with_tool(() => {
    text = "C4 D4 E4 F4 G4 A4 G4:2\n"
    expect run_command("- -g 2 -t nowhere/new.txt", input: text)
      == refusal(3, `"nowhere/new.txt": no such file or folder`)
    expect run_command("- -g 2 -t new.txt -o nowhere/a.wav", input: text)
      == refusal(3, `"nowhere/a.wav": no such file or folder`)
  })
}

test "saving the tune never overwrites mine, another, or one that was saved before" with scenarios {
  with_tool(() => {
    write_file("other", "C4 H4 # not finished")
    expect run_command("- -t earlier", input: "tempo: 1000\nC4 E4 G4").exit_code == 0
    name = each("tune", "./tune", "other", "earlier")
    contents = read_file(name) else panic("no {name}")
    expect run_command("{each("tune", "-")} -t {name}", input: scale) == name_taken()
    expect read_file(name) == contents
  })
}

test "the WAV sings the saved tune, and saving it only adds a line" (
  sample: Sample,
  marks: [Mark; 6],
) with scenarios {
  with_tool(() => {
    marked = sample.marked(marks) else return
    text = "tempo: 1000\n{marked.text}"
    best = spacings.ranked(marked.tune(), sample.groups).first() else return
    without = run_command("- -g {sample.groups}", input: text).stdout
    sound = read_file_bytes("round.wav") else panic("no WAV")
    write_file("round.wav", "")

    count = ["no changes", "1 change", "2 changes", "3 changes"][
      repairs.suggest(marked.tune(), best.round, 3).made.size
    ]
    expect run_command("- -g {sample.groups} -t saved", input: text)
      == CommandResult { stdout: "{without}Saved saved: the tune, with {count}.\n" }
    expect read_file_bytes("round.wav") == sound

    saved = read_file("saved") else panic("no tune")
    if count == "no changes" {
      expect notation.parse(saved) == notation.parse(text)
    } else {
      expect without.contains("\nThe tune with those changes:\n{saved}\n")
    }

    _ = run_command("saved -g {sample.groups} -s {best.round.spacing} -c 0 -o again.wav")
    expect read_file_bytes("again.wav") == sound
  })
}

const triad = "beats: 4\ntempo: 1000\nC4 E4 G4\n"

test "a file counts as the saved tune only if it holds exactly that text" with scenarios {
  with_tool(() => {
    (contents, is_saved) = each(
      ("", false),
      ("RIFFsizeWAVE and the rest", false),
      ("beats: 4\ntempo: 1000\nC4 E4 G4\n", true),
      ("beats: 4\ntempo: 1000\nC4 E4 A4\n", false),
      ("beats: 4\ntempo: 1000\nC4 E4 G4\n# mine", false),
      ("RIFFsizeAVI and the rest", false),
    )
    write_file("old", contents)
    expect run_command("- -t old", input: triad).exit_code == if is_saved { 0 } else { 2 }
    expect read_file("old") == contents
  })
}

fn name_taken() -> CommandResult {
  refusal(2, "--save-tune needs a new name, since it never replaces anything")
}

test "the saved tune doesn't replace my recording, or an empty file" with scenarios {
  with_tool(() => {
    (name, contents) = each(("me.wav", "RIFF0000WAVEfmt my own recording"), ("empty.txt", ""))
    write_file(name, contents)
    expect run_command("- -g 2 -t {name}", input: "C4 D4 E4 F4 | G4 A4 G4:2 |\n") == name_taken()
    expect read_file(name) == contents
  })
}

test "whatever a file holds, --save-tune leaves it alone" (contents: List<u8>, is_wav: Bool)
    with scenarios {
  with_tool(() => {
    held = concat([if is_wav { "RIFFsizeWAVE" } else { "" }, contents])
    write_file("old", held)
    expect run_command("- -t old", input: triad) == name_taken()
    expect read_file_bytes("old") == held
  })
}

test "after a refused --save-tune, the WAV still sings the tune that was saved" with scenarios {
  with_tool(() => {
    text = frere_jacques.utf8_lossy().replace("tempo: 120", "tempo: 1000")
    expect run_command("- -c 1 -t better.txt", input: text).exit_code == 0
    sound = read_file_bytes("round.wav")
    expect run_command("- -c 2 -t better.txt", input: text) == name_taken()
    expect read_file_bytes("round.wav") == sound
  })
}

test "a refused --save-tune makes no WAV" with scenarios {
  with_tool(() => {
    write_file("better.txt", "E4 D4 C4:2 |\n")
    text = "C4 D4 E4 F4 | G4 A4 G4:2 |\n"
    expect run_command("- -g 2 -o unsaved.wav -t better.txt", input: text) == name_taken()
    expect run_command("unsaved.wav -g 2") == refusal(2, `"unsaved.wav": no such file or folder`)
  })
}

type Occupant =
  | nothing
  | empty_file
  | recording
  | other_tune
  | same_tune
  | link_to_other
  | broken_link

fn occupy(name: Literal, other: Literal, occupant: Occupant) {
  match occupant {
    :nothing => {}
    :empty_file => write_file(name, "")
    :recording => write_file(name, "RIFFsizeWAVE and the rest")
    :other_tune => write_file(name, scale)
    :same_tune => write_file(name, triad)
    :link_to_other => make_link(name, other)
    :broken_link => make_link(name, "gone")
  }
}

fn make_link(name: Literal, target: Literal) {
  scenarios.main_host().run_function(() => file_details.make_symlink("{target}", "{name}"))
}

fn all_files() -> Map<Text, List<u8>> { scenarios.main_host().edit_disk(disk => copy disk.files) }

test "whatever has the two names, a run that exits with 2 changes no file" with scenarios {
  with_tool(() => {
    occupy("sound", "text", each(Occupant.all))
    occupy("text", "sound", each(Occupant.all))
    before = all_files()
    result = run_command("- -o sound -t text", input: triad)
    if result.exit_code == 0 {
      expect read_file("text") == triad
    } else {
      expect result.exit_code == 2 and all_files() == before
    }
  })
}

test "the tune and the sound can't share a file" with scenarios {
  with_tool(() => {
    if each(false, true) {
      _ = run_command("- -o both", input: triad)
      _ = run_command("-", input: triad)
    }

    before = (read_file_bytes("round.wav"), read_file_bytes("both"))
    expect run_command("tune {each("-t round.wav", "-t ./round.wav", "-t both -o ./both")}")
      == refusal(2, "the tune would overwrite the sound, so --save-tune needs a new name")
    expect (read_file_bytes("round.wav"), read_file_bytes("both")) == before
  })
}

test "of two runs that save different tunes under one name, neither loses the other's"
    with scenarios {
  with_tool(() => {
    if each(false, true) { write_file("new.txt", "") }
    check_concurrent(
      "- -g 2 -o /dev/null -t new.txt",
      "- -g 2 -o /dev/null -t new.txt",
      first_input: "tempo: 1000\nC4 E4:1/8",
      second_input: "tempo: 1000\nC4 G4:1/8",
    )
  })
}

test "a crash never leaves half a tune, and the command can be run again" with scenarios {
  with_tool(() => {
    // The two files are saved one after the other, so this starts with the WAV already there.
    text = "tempo: 1000\nC4 E4:1/8"
    _ = run_command("- -g 2", input: text)
    if each(false, true) { write_file("new.txt", "beats: 4\n{text}\n") }
    check_all_or_nothing("- -g 2 -t new.txt", input: text)
  })
}

test "the best four-part round has four parts, though the tune has two verses" with scenarios {
  with_tool(() => {
    text = """
      beats: 2
      tempo: 96
      [verse C4 C4 | C4:2/3 D4:1/3 E4 | E4:2/3 D4:1/3 E4:2/3 F4:1/3 | G4:2 |
      C5:1/3 C5:1/3 C5:1/3 G4:1/3 G4:1/3 G4:1/3 | E4:1/3 E4:1/3 E4:1/3 C4:1/3 C4:1/3 C4:1/3 |
      G4:2/3 F4:1/3 E4:2/3 D4:1/3 | C4:2] |
      =verse |
      """
    write_file("row.txt", "{text}\n")
    expect run_command("row.txt -g 4 -c 0") == whole_report("two_verses")
  })
}

test "it's hardly a round if two groups differ only in their octaves" with scenarios {
  with_tool(() => {
    expect run_command("- -g 3 -s 2", input: "C4:2.0 E4:.5 G4:1/2 r | C5 C5 E4:1/2 G3:1/2 r |\n")
      == whole_report("octaves_apart")
  })
}

test "a change is skipped if it would leave two groups always in unison" with scenarios {
  with_tool(() => {
    expect run_command("- -g 3", input: "D4 G4 G4 C4 | D4 F4 G4 C4 |\n")
      == whole_report("change_leaves_two_in_unison")
  })
}
