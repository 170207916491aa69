// These tests run the real main on a simulated machine.
import file_details
import server/scenarios {
  CommandResult, check_all_or_nothing, check_concurrent, read_file, read_file_bytes, run_command,
  write_file,
}
import sim
import ./samples { Mark, Sample }

const whole_report: [u8] = embed "../test/whole_report.txt"
const frere_jacques: [u8] = embed "../tunes/frere-jacques-phrases.txt"
const scale = "tempo: 1000\nC4! D4 E4 F4 | G4 F4 E4:3/2 r:0.5  # up and down\n"

fn with_tool(scene: fn()) {
  scenarios.run(main, autostart: false, files: [("tune", scale)], scene)
}

fn refusal(exit_code: u8, message: Str) -> CommandResult {
  CommandResult { exit_code, stderr: "round: {message}\n" }
}

test "the tune comes from a file or from standard input" with scenarios {
  with_tool(() => {
    expect run_command("tune").stdout
      .starts_with("The tune has 7 notes and lasts 8 beats, 4 to a bar.\n")
    expect run_command("-", input: scale) == run_command("tune")
  })
}

test "a tune that can't be read is refused" with scenarios {
  with_tool(() => {
    expect run_command("missing") == refusal(2, `"missing": no such file or folder`)
    expect run_command("-", input: "") == refusal(1, "the tune has no notes to sing")
    expect run_command("-", input: "C4\nH4")
      == refusal(1, "line 2, at H4: expected a note such as C4, F#4 or Bb3, or r for a rest")
  })
}

test "the groups have to fit in the tune" with scenarios {
  with_tool(() => {
    expect run_command("tune -g 8").exit_code == 0
    expect run_command("tune -g 9")
      == refusal(1, "a tune of 8 beats is over before group 9 comes in")
    expect run_command("tune -s 3").stdout.contains("Using 3 beats, as you asked.")
    expect run_command("tune -s 4") == refusal(
      1,
      "a tune of 8 beats is over before group 3 comes in, unless --spacing is at most 3",
    )
    expect run_command("tune -g 1").exit_code == 2
    expect run_command("tune -s 0").exit_code == 2
  })
}

test "a tune that stops partway through a bar gets a warning" with scenarios {
  with_tool(() => {
    expect run_command("-", input: "G3 | C4:4 | E4:2").stdout
      .contains("1 beat short of a whole bar")
  })
}

test "a long last bar is refused if a bar line closes it, or else queried" with scenarios {
  with_tool(() => {
    text = "tempo: 1000\nC4 D4 E4 F4 | G4 A4 G4 F4 E4"
    expect run_command("-", input: "{text} |")
      == refusal(1, "line 2, at |: the last bar has too many beats")
    expect run_command("-", input: text).stdout.contains("Or is the tune 1 beat too long?\n")
  })
}

test "the whole report" with scenarios {
  with_tool(() => {
    result = run_command("- -g 2 -s 4 -c 1", input: "tempo: 1000\nC4:2! F4:2! | G4:4! | B4:2 E4:2")
    expect result == CommandResult { stdout: whole_report.utf8_lossy() }
  })
}

test "the report says why nothing was changed" with scenarios {
  with_tool(() => {
    expect run_command("- -g 2", input: "C4 E4 G4 E4").stdout.contains(
      "No changes are needed.\n\nNo clashes remain.\n\nIt makes a round, with no clashes at all!\n"
    )
    expect run_command("- -g 2 -c 0", input: "C4 D4").stdout.contains("No changes were tried.")
    expect run_command("- -g 2", input: "C4! D4!").stdout.contains("No small change")
    expect run_command("- -g 2", input: "C4 D4").stdout.contains("The only small changes that help")
  })
}

test "the sound is of the repaired tune" with scenarios {
  with_tool(() => {
    _ = run_command("- -g 2 -s 3", input: "tempo: 1000\nC4:2 E4! E4:2 F4")
    _ = run_command("- -g 2 -s 3 -c 0 -o mended.wav", input: "tempo: 1000\nC4:2 E4! E4:2 E4")
    _ = run_command("- -g 2 -s 3 -c 0 -o written.wav", input: "tempo: 1000\nC4:2 E4! E4:2 F4")
    expect read_file_bytes("round.wav") is some(sound)
      and read_file_bytes("mended.wav") == sound
      and read_file_bytes("written.wav") is some(written)
      and written != sound
  })
}

test "the tune is never overwritten" with scenarios {
  with_tool(() => {
    expect run_command("tune -o {each("tune", "./tune")}")
      == refusal(2, "the sound would overwrite the tune, so choose another --out")
    expect read_file("tune") == scale
  })
}

test "a piped tune is never overwritten, even if it was edited on the way" with scenarios {
  with_tool(() => {
    expect run_command("- -o tune", input: each(scale, "C4 E4 G4 E4"))
      == refusal(2, "--out isn't a WAV and may be a tune, so choose another")
    expect read_file("tune") == scale
  })
}

test "the sound replaces a WAV or an empty file, and nothing else" with scenarios {
  with_tool(() => {
    (contents, is_replaced) = each(
      ("", true),
      ("RIFFsizeWAVE and the rest", true),
      ("C4 E4", false),
      ("RIFFsizeAVI and the rest", false),
      ("# A big WAVE\nC4 E4", false),
    )
    write_file("round.wav", contents)
    expect run_command(each("tune", "-"), input: scale).exit_code == if is_replaced { 0 } else { 2 }
    expect (read_file("round.wav") == contents) == not is_replaced
  })
}

test "another tune is never overwritten" with scenarios {
  with_tool(() => {
    write_file("other", "C4 E4 G4 E4")
    expect run_command("-o other tune")
      == refusal(2, "--out isn't a WAV and may be a tune, so choose another")
    expect read_file("other") == "C4 E4 G4 E4"
  })
}

test "a tune that arrives while the sound is being mixed is refused" with scenarios {
  with_tool(() => {
    // By its eighth file operation, the run has written only part of this sound.
    (result, _) = sim.pause_at_file_operation(
      8,
      1m,
      () => run_command("- -g 2 -o x", input: "C4:4 E4:4"),
      _ => write_file("x", scale),
    )

    expect result == refusal(2, "--out isn't a WAV and may be a tune, so choose another")
    expect read_file("x") == scale
  })
}

// What became of a tune that was put at --out during a run.
type Fate = refused | lost | came_after_the_wav

// Returns none if the run ended before that file operation.
fn fate_of_tune(operation: Int, before: Text?) -> Fate? {
  scenarios.remove_file("x")
  if before is some(contents) { write_file("x", contents) }
  (result, was_saved) = sim.pause_at_file_operation(
    operation,
    1m,
    () => run_command("- -g 2 -o x", input: "tempo: 300\nC4:2 E4:2"),
    _ => {
      has_changed = read_file_bytes("x") != before.map(contents => copy contents.bytes)
      write_file("x", scale)
      has_changed
    },
  )

  if try was_saved { return :came_after_the_wav }
  if read_file("x") != scale { return :lost }
  expect result == refusal(2, "--out isn't a WAV and may be a tune, so choose another")
  :refused
}

test "whenever a tune arrives at --out, it's safe but for the last instant" with scenarios {
  with_tool(() => {
    before = each<Text?>(none, "", "RIFFsizeWAVE and the rest")
    var fates = List<Fate>()
    while fate_of_tune(fates.size + 1, before) is some(fate) { fates.push(fate) }

    // README.md's instant is two operations: a sync with nothing left to write, and the rename.
    saved_at = fates.find(:came_after_the_wav) else panic("the WAV never appeared")
    expect fates[..saved_at - 2].all(fate => fate is :refused)
  })
}

test "a sound that can't be saved is reported" with scenarios {
  with_tool(() => {
    expect run_command("tune -o nowhere/a.wav")
      == refusal(3, `"nowhere/a.wav": no such file or folder`)
  })
}

test "a crash never leaves half a WAV" with scenarios {
  with_tool(() => check_all_or_nothing("- -g 2", input: "tempo: 1000\nC4 E4:1/8"))
}

test "a tune that's still in unison after its repairs isn't called a round" with scenarios {
  with_tool(() => {
    printed = run_command("- -g 2 -s 4", input: "D4 C4 G4 C4 | D4 D4 C4 C4").stdout
    expect printed.contains("No clashes remain.\n\n")
    expect printed.contains("\nWith the changes, it's hardly a round")
  })
}

test "a round that's only just rough isn't said to clash 15% of the time" with scenarios {
  with_tool(() => {
    // Two of its 13 beats clash, which is 15.4%.
    text = "tempo: 1000\nG4 G4 C4 E4 F4 G4 D4 F4 D4 C4 E4 C4 C4"
    expect run_command("- -g 2 -c 0", input: text).stdout
      .contains("It makes a rough round: two groups clash just over 15% of the time.\n")
  })
}

test "a tune that's too long to save is refused before it's ranked" with scenarios {
  with_tool(() => {
    expect run_command("-", input: "C4:1000 D4:1000 ".repeat(1000))
      == refusal(1, "the round is too long for a WAV, which holds about 6.7 hours")
  })
}

test "a tune is left alone if the only changes that help lead to unison" with scenarios {
  with_tool(() => {
    expected = """
      The tune has 8 notes and lasts 8 beats, 4 to a bar.

      Entry spacings for 2 groups, best first:
        Spacing          Clash score  Clashing  Unison
        2 beats                  120       12%     37%
        6 beats                  120       12%     37%
        4 beats (1 bar)          192       25%      0%
        1 beat                   384       37%      0%
        3 beats                  384       37%      0%
        5 beats                  384       37%      0%
        7 beats                  384       37%      0%

      Best: a new group every 2 beats.
      Whole bars are easier to cue, and the best of those is 4 beats (1 bar).

      The only small changes that help would leave the groups mostly in unison.

      1 clash remains, for a score of 120:
        Score  Groups  Group ahead       Group behind      Clash
          120  1+2     G4, bar 1 beat 1  F4, bar 2 beat 3  major second for 1 beat  (wrap)
      (wrap): the group ahead has started the tune again.

      It makes a round: two groups clash 12% of the time, which passes by easily.
      Saved round.wav: 11 seconds, with group 1 on the left and group 2 on the right.
      """
    expect run_command("- -g 2", input: "G4 E4 G4 C4 | D4 C4 F4 E4 |\n")
      == CommandResult { stdout: "{expected}\n" }
  })
}

test "a rough round gets a verdict as written, and another with the changes" with scenarios {
  with_tool(() => {
    expected = """
      The tune has 8 notes and lasts 8 beats, 4 to a bar.

      Entry spacings for 3 groups, best first:
        Spacing  Clash score  Clashing  Unison
        3 beats          564       20%     37%
        2 beats         1224       50%     25%
        1 beat          1524       54%     20%

      Best: a new group every 3 beats.

      Suggested changes, for every group to sing:
        Where         Change    Clash score
        bar 1 beat 3  E4 to C4  564 to 384

      The tune with those changes:
      beats: 4
      tempo: 100
      C4 F4 C4 F4 | F4 G4 F4 G4 |

      3 clashes remain, for a score of 384:
        Score  Groups   Group ahead       Group behind      Clash
          240  1+2 2+3  G4, bar 2 beat 4  F4, bar 2 beat 1  major second for 1 beat
           72  1+3      F4, bar 1 beat 4  G4, bar 2 beat 2  major second for 1 beat  (wrap)
           72  1+3      G4, bar 2 beat 4  F4, bar 1 beat 2  major second for 1 beat
      (wrap): the group ahead has started the tune again.

      As written, it makes a rough round: two groups clash 20% of the time.
      With the changes, it makes a rough round: two groups clash 16% of the time.
      Saved round.wav: 14 seconds, with group 1 on the left and group 3 on the right.
      """
    expect run_command("- -g 3", input: "C4 F4 E4 F4 | F4 G4 F4 G4 |\n")
      == CommandResult { stdout: "{expected}\n" }
  })
}

test "a repair keeps the harmony, and both verdicts say so" with scenarios {
  with_tool(() => {
    expected = """
      The tune has 8 notes and lasts 8 beats, 4 to a bar.

      Entry spacings for 2 groups, best first:
        Spacing          Clash score  Clashing  Unison
        3 beats                  120       12%     37%
        5 beats                  120       12%     37%
        2 beats                  240       25%      0%
        6 beats                  240       25%      0%
        4 beats (1 bar)          288       50%     25%
        1 beat                   312       37%     12%
        7 beats                  312       37%     12%

      Best: a new group every 3 beats.
      Whole bars are easier to cue, and the best of those is 4 beats (1 bar).

      Suggested changes, for every group to sing:
        Where         Change    Clash score
        bar 1 beat 4  D4 to F4  120 to 0

      The tune with those changes:
      beats: 4
      tempo: 100
      C4 F4 G4 F4 | C4 G4 D4 C4 |

      No clashes remain.

      As written, it makes a round: two groups clash 12% of the time, which passes by easily.
      With the changes, it makes a round, with no clashes at all!
      Saved round.wav: 12 seconds, with group 1 on the left and group 2 on the right.
      """
    expect run_command("- -g 2", input: "C4 F4 G4 D4 C4 G4 D4 C4\n")
      == CommandResult { stdout: "{expected}\n" }
  })
}

test "both verdicts are at the spacing that was asked for" with scenarios {
  with_tool(() => {
    expected = """
      The tune has 8 notes and lasts 8 beats, 4 to a bar.

      Entry spacings for 2 groups, best first:
        Spacing          Clash score  Clashing  Unison
        3 beats                  360       37%     37%
        5 beats                  360       37%     37%
        2 beats                  384       50%     25%
        6 beats                  384       50%     25%
        1 beat                   456       50%     25%
        7 beats                  456       50%     25%
        4 beats (1 bar)          144       25%     50%  mostly unison

      Best: a new group every 3 beats.
      Using 4 beats (1 bar), as you asked.

      Suggested changes, for every group to sing:
        Where         Change    Clash score
        bar 1 beat 2  C4 to D4  144 to 0

      The tune with those changes:
      beats: 4
      tempo: 100
      D4 D4 G4 C4 | D4 D4 C4 C4 |

      No clashes remain.

      As written, it's hardly a round: the groups are mostly in unison.
      With the changes, it's hardly a round: the groups are mostly in unison.
      Saved round.wav: 13 seconds, with group 1 on the left and group 2 on the right.
      """
    expect run_command("- -g 2 -s 4", input: "D4 C4 G4 C4 | D4 D4 C4 C4 |\n")
      == CommandResult { stdout: "{expected}\n" }
  })
}

// The lines of a report's last paragraph, apart from the one about the WAV.
fn verdicts_of(arguments: Str, text: Str) -> List<Text> {
  printed = run_command(arguments, input: text).stdout
  ending = printed.split_text("\n\n").last() else panic("no report")
  ending.lines().filter(line => not line.starts_with("Saved ")).map(line => "{line}")
}

test "each verdict is the one that its tune gets with --changes 0" (sample: Sample) with scenarios {
  with_tool(() => {
    text = "tempo: 1000\n{sample.text()}"
    ratings = spacings.ranked(sample.tune(), sample.groups)
    best = ratings.first() else return
    is_chosen = sample.spacing <= ratings.size
    round = if is_chosen { sample.round() } else { best.round }
    arguments = "- -g {round.groups}{if is_chosen { " -s {round.spacing}" } else { "" }}"

    [mine] = verdicts_of("{arguments} -c 0", text) else panic("not one verdict")
    last = repairs.suggest(notation.parse(text), round, 3).made.last() else {
      expect verdicts_of(arguments, text) == [mine]
      return
    }

    [theirs] = verdicts_of("- -g {round.groups} -s {round.spacing} -c 0", notation.write(last.tune))
      else panic("not one verdict")
    expect verdicts_of(arguments, text)
      == ["As written, i{mine[1..]}", "With the changes, i{theirs[1..]}"]
  })
}

test "a sharp before its letter is refused, and nothing is saved" with scenarios {
  with_tool(() => {
    advice = "write a sharp after its letter, as in F#4, or put a space after # to begin a comment"
    expect run_command("- -g 2", input: "D4 E4 G4 A4 | #F4 G4 A4 D4 |\nD4 A4 D4:2 |\n")
      == refusal(1, "line 1, at #F4: {advice}")
    write_file("tune.txt", "D4 E4 G4 A4 |\nD4 A4 D4:2 |#c5:2! D5:2 |\n")
    expect run_command("tune.txt -g 2") == refusal(1, "line 2, at #c5:2!: {advice}")
    expect read_file_bytes("round.wav") is none
  })
}

test "a dotted note is refused, and nothing is saved" with scenarios {
  with_tool(() => {
    expect run_command("- -g 2", input: "beats: 3\nC4:2. | E4 F4 G4 | G4 F4 E4 |\n")
      == refusal(1, "line 2, at C4:2.: write a dotted note's whole length, as in :3 or :1.5")
    expect read_file_bytes("round.wav") is none
  })
}

test "the warning about a short last bar asks whether the tune is too long" with scenarios {
  with_tool(() => {
    expected = """
      The tune has 7 notes and lasts 7 beats, 4 to a bar.
      It starts again 1 beat short of a whole bar. Is a rest missing at the end? Or is the tune 3 beats too long?

      Entry spacings for 2 groups, best first:
        Spacing          Clash score  Clashing  Unison
        2 beats                    0        0%     14%
        5 beats                    0        0%     14%
        4 beats (1 bar)           96       14%      0%
        3 beats                   96       14%      0%
        1 beat                   696       85%      0%
        6 beats                  696       85%      0%

      Best: a new group every 2 beats.
      Whole bars are easier to cue, and the best of those is 4 beats (1 bar).

      No changes are needed.

      No clashes remain.

      It makes a round, with no clashes at all!
      Saved round.wav: 10 seconds, with group 1 on the left and group 2 on the right.
      """
    expect run_command(
      "- -g 2",
      input: "#first verse\nC4 D4 E4 F4 | # F4 was once #F4\nG4 A4 G4 |\n",
    ) == CommandResult { stdout: "{expected}\n" }
  })
}

test "a mistake in a phrase is refused, and nothing is saved" with scenarios {
  with_tool(() => {
    expect run_command("- -g 2", input: "[up C4 D4 E4 F4] | =up | [G4 A4 G4:2] |\n") == refusal(
      1,
      "line 1, at [G4: a phrase's name is letters from A to Z, other than just r or R, as in [verse or =verse",
    )
    expect run_command(
      "- -g 2",
      input: "[up C4 D4 E4 F4] | =up |\n[falling G4 F4 E4 D4 |\nC4:4 |\n",
    )
      == refusal(
        1,
        "line 2, at [falling: this phrase is never closed, so put ] after its last note",
      )
    expect run_command("- -g 2", input: "[rising C4 D4] [whole E4 F4 | =rising E4 F4] | C4:4 |\n")
      == refusal(
        1,
        "line 1, at =rising: a phrase can't hold another phrase or a copy, so close it with ] first",
      )
    expect read_file_bytes("round.wav") is none
  })
}

test "Frère Jacques keeps its phrases alike" with scenarios {
  with_tool(() => {
    text = "[jacques C4 D4 E4 C4] | =jacques | [dormez E4 F4 G4:2] | =dormez |\n[matines G4:1/2 A4:1/2 G4:1/2 F4:1/2 E4 C4] | =matines | [ding C4 G3 C4:2] | =ding |\n"
    expected = """
      The tune has 32 notes and lasts 32 beats, 4 to a bar.

      Entry spacings for 3 groups, best first:
        Spacing            Clash score  Clashing  Unison
        8 beats (2 bars)           384        8%     25%
        12 beats (3 bars)          384        8%     25%
        14 beats                   492        7%     29%
        10 beats                   516        9%     20%
        6 beats                    900       15%     25%
        15 beats                  1080       14%     14%
        2 beats                   1164       17%     33%
        13 beats                  1296       15%     17%
        11 beats                  1416       14%     15%
        9 beats                   1560       16%     17%
        5 beats                   1992       20%     25%
        7 beats                   2136       19%     16%
        3 beats                   2400       23%     25%
        1 beat                    2712       28%     26%
        4 beats (1 bar)            240        4%     50%  mostly unison

      Best: a new group every 8 beats (2 bars).

      Suggested changes, for every group to sing:
        Where             Change    Clash score
        bar 3 beat 2      F4 to D4  384 to 48    also bar 4 beat 2
        bar 5 beat 2 1/2  F4 to G4  48 to 0      also bar 6 beat 2 1/2

      The tune with those changes:
      beats: 4
      tempo: 100
      [jacques C4 D4 E4 C4] | =jacques | [dormez E4 D4 G4:2] | =dormez |
      [matines G4:1/2 A4:1/2 G4:1/2 G4:1/2 E4 C4] | =matines | [ding C4 G3 C4:2] | =ding |

      No clashes remain.

      As written, it makes a round: two groups clash 8% of the time, which passes by easily.
      With the changes, it makes a round, with no clashes at all!
      Saved round.wav: 49 seconds, with group 1 on the left and group 3 on the right.
      """
    expect run_command("- -g 3", input: text) == CommandResult { stdout: "{expected}\n" }
  })
}

test "a change in three copies counts as one" with scenarios {
  with_tool(() => {
    text = "[A A4 F4! A4 G4] | =A | E4 C4 C4 E4 | =A |\n"
    expected = """
      The tune has 16 notes and lasts 16 beats, 4 to a bar.

      Entry spacings for 2 groups, best first:
        Spacing            Clash score  Clashing  Unison
        2 beats                    468       37%     31%
        14 beats                   468       37%     31%
        6 beats                    504       37%     25%
        10 beats                   504       37%     25%
        1 beat                     528       31%      6%
        15 beats                   528       31%      6%
        5 beats                    612       31%      0%
        7 beats                    612       31%      0%
        9 beats                    612       31%      0%
        11 beats                   612       31%      0%
        3 beats                    732       37%      6%
        13 beats                   732       37%      6%
        4 beats (1 bar)              0        0%     50%  mostly unison
        8 beats (2 bars)             0        0%     50%  mostly unison
        12 beats (3 bars)            0        0%     50%  mostly unison

      Best: a new group every 2 beats.

      Suggested changes, for every group to sing:
        Where         Change    Clash score
        bar 1 beat 4  G4 to A4  468 to 108   also bar 2 beat 4, bar 4 beat 4
      More may help: raise --changes to see.

      The tune with those changes:
      beats: 4
      tempo: 100
      [A A4 F4! A4 A4] | =A | E4 C4 C4 E4 | =A |

      1 clash remains, for a score of 108:
        Score  Groups  Group ahead       Group behind      Clash
          108  1+2     F4, bar 4 beat 2  E4, bar 3 beat 4  minor second for 1 beat

      As written, it makes a rough round: two groups clash 37% of the time.
      With the changes, it makes a round: two groups clash 6% of the time, which passes by easily.
      Saved round.wav: 21 seconds, with group 1 on the left and group 2 on the right.
      """
    expect run_command("- -g 2 -c 1", input: text) == CommandResult { stdout: "{expected}\n" }
  })
}

test "nothing helps if only one copy's change would" with scenarios {
  with_tool(() => {
    text = "[A F4 A4 E4 A4] | E4 D4 F4 E4 | =A |\n"
    expected = """
      The tune has 12 notes and lasts 12 beats, 4 to a bar.

      Entry spacings for 2 groups, best first:
        Spacing           Clash score  Clashing  Unison
        3 beats                    96        8%     16%
        9 beats                    96        8%     16%
        5 beats                   276       16%      8%
        7 beats                   276       16%      8%
        1 beat                    444       25%      0%
        11 beats                  444       25%      0%
        4 beats (1 bar)           648       33%     33%
        8 beats (2 bars)          648       33%     33%
        2 beats                   792       41%     41%
        10 beats                  792       41%     41%
        6 beats                   360       16%     50%  mostly unison

      Best: a new group every 3 beats.
      Whole bars are easier to cue, and the best of those is 4 beats (1 bar).

      No small change to an unlocked note helps.

      1 clash remains, for a score of 96:
        Score  Groups  Group ahead       Group behind      Clash
           96  1+2     D4, bar 2 beat 2  E4, bar 1 beat 3  major second for 1 beat

      It makes a round: two groups clash 8% of the time, which passes by easily.
      Saved round.wav: 17 seconds, with group 1 on the left and group 2 on the right.
      """
    expect run_command("- -g 2", input: text) == CommandResult { stdout: "{expected}\n" }
  })
}

test "a change is skipped if it makes unison with every copy changed" with scenarios {
  with_tool(() => {
    text = "[A E4 E4 E4 D4] | A4 D4 F4 A4 | =A |\n"
    expected = """
      The tune has 12 notes and lasts 12 beats, 4 to a bar.

      Entry spacings for 2 groups, best first:
        Spacing           Clash score  Clashing  Unison
        1 beat                    312       25%     33%
        11 beats                  312       25%     33%
        2 beats                   396       33%     33%
        10 beats                  396       33%     33%
        4 beats (1 bar)           432       33%     33%
        8 beats (2 bars)          432       33%     33%
        6 beats                   504       33%     33%
        5 beats                   576       41%     16%
        7 beats                   576       41%     16%
        3 beats                   696       50%     25%
        9 beats                   696       50%     25%

      Best: a new group every 1 beat.
      Whole bars are easier to cue, and the best of those is 4 beats (1 bar).

      The only small changes that help would leave the groups mostly in unison.

      3 clashes remain, for a score of 312:
        Score  Groups  Group ahead       Group behind      Clash
          120  1+2     E4, bar 1 beat 1  D4, bar 3 beat 4  major second for 1 beat  (wrap)
           96  1+2     D4, bar 1 beat 4  E4, bar 1 beat 3  major second for 1 beat
           96  1+2     D4, bar 3 beat 4  E4, bar 3 beat 3  major second for 1 beat
      (wrap): the group ahead has started the tune again.

      It makes a rough round: two groups clash 25% of the time.
      Saved round.wav: 16 seconds, with group 1 on the left and group 2 on the right.
      """
    expect run_command("- -g 2", input: text) == CommandResult { stdout: "{expected}\n" }
  })
}

test "a phrase may span bars, lines and a comment, and its copy may begin mid-bar" with scenarios {
  with_tool(() => {
    text =
      "beats: 3\nG4 | [turn C5 B4 # it goes on\nA4 | G4]=turn F4 |\nE4 D4 C4 | D4 E4 F4 | G4:2\n"
    expected = """
      The tune has 17 notes and lasts 18 beats, 3 to a bar, with a pickup of 1 beat.

      Entry spacings for 3 groups, best first:
        Spacing           Clash score  Clashing  Unison
        2 beats                   216        5%     18%
        4 beats                   564       12%     25%
        6 beats (2 bars)          612       16%     11%
        8 beats                   912       20%     11%
        7 beats                  1080       20%     18%
        3 beats (1 bar)          1620       35%      3%
        5 beats                  2364       38%      7%
        1 beat                   3336       53%     11%

      Best: a new group every 2 beats.
      Whole bars are easier to cue, and the best of those is 6 beats (2 bars).

      Suggested changes, for every group to sing:
        Where         Change    Clash score
        bar 5 beat 3  F4 to G4  216 to 72
        bar 1 beat 3  A4 to C5  72 to 60     also bar 3 beat 1

      The tune with those changes:
      beats: 3
      tempo: 100
      G4 | [turn C5 B4 C5 | G4] =turn F4 | E4 D4 C4 | D4 E4 G4 |
      G4:2

      1 clash remains, for a score of 60:
        Score  Groups  Group ahead       Group behind      Clash
           60  1+3     D4, bar 4 beat 2  C5, bar 3 beat 1  minor seventh for 1 beat

      As written, it makes a round: two groups clash 5% of the time, which passes by easily.
      With the changes, it makes a round: two groups clash 1% of the time, which passes by easily.
      Saved round.wav: 25 seconds, with group 1 on the left and group 3 on the right.
      """
    expect run_command("- -g 3", input: text) == CommandResult { stdout: "{expected}\n" }
  })
}

test "with --changes 0, phrases make no difference" (sample: Sample, marks: [Mark; 6])
    with scenarios {
  with_tool(() => {
    marked = sample.marked(marks) else return
    arguments = "- -g {sample.groups} -c 0"
    in_full = run_command(arguments, input: "tempo: 1000\n{marked.full.text()}")
    sound = read_file_bytes("round.wav")
    write_file("round.wav", "")
    expect run_command(arguments, input: "tempo: 1000\n{marked.text}") == in_full
    expect read_file_bytes("round.wav") == (sound else [])
  })
}

test "the changed tune is saved with its phrases, and needs no more changes" with scenarios {
  with_tool(() => {
    text = """
      # Frère Jacques (traditional), with each phrase marked so that its repeat stays the same
      beats: 4
      tempo: 120

      [jacques C4 D4 E4 C4] | =jacques |
      [dormez E4 F4 G4:2] | =dormez |
      [matines G4:1/2 A4:1/2 G4:1/2 F4:1/2 E4 C4] | =matines |
      [ding C4 G3 C4:2] | =ding |
      """
    write_file("frere.txt", "{text}\n")
    first = """
      The tune has 32 notes and lasts 32 beats, 4 to a bar.

      Entry spacings for 3 groups, best first:
        Spacing            Clash score  Clashing  Unison
        8 beats (2 bars)           384        8%     25%
        12 beats (3 bars)          384        8%     25%
        14 beats                   492        7%     29%
        10 beats                   516        9%     20%
        6 beats                    900       15%     25%
        15 beats                  1080       14%     14%
        2 beats                   1164       17%     33%
        13 beats                  1296       15%     17%
        11 beats                  1416       14%     15%
        9 beats                   1560       16%     17%
        5 beats                   1992       20%     25%
        7 beats                   2136       19%     16%
        3 beats                   2400       23%     25%
        1 beat                    2712       28%     26%
        4 beats (1 bar)            240        4%     50%  mostly unison

      Best: a new group every 8 beats (2 bars).

      Suggested changes, for every group to sing:
        Where             Change    Clash score
        bar 3 beat 2      F4 to D4  384 to 48    also bar 4 beat 2
        bar 5 beat 2 1/2  F4 to G4  48 to 0      also bar 6 beat 2 1/2

      The tune with those changes:
      beats: 4
      tempo: 120
      [jacques C4 D4 E4 C4] | =jacques | [dormez E4 D4 G4:2] | =dormez |
      [matines G4:1/2 A4:1/2 G4:1/2 G4:1/2 E4 C4] | =matines | [ding C4 G3 C4:2] | =ding |

      No clashes remain.

      As written, it makes a round: two groups clash 8% of the time, which passes by easily.
      With the changes, it makes a round, with no clashes at all!
      Saved round.wav: 41 seconds, with group 1 on the left and group 3 on the right.
      Saved better.txt: the tune, with 2 changes.
      """
    expect run_command("frere.txt -g 3 -t better.txt") == CommandResult { stdout: "{first}\n" }

    better = """
      beats: 4
      tempo: 120
      [jacques C4 D4 E4 C4] | =jacques | [dormez E4 D4 G4:2] | =dormez |
      [matines G4:1/2 A4:1/2 G4:1/2 G4:1/2 E4 C4] | =matines | [ding C4 G3 C4:2] | =ding |
      """
    expect read_file("better.txt") == "{better}\n"

    second = """
      The tune has 32 notes and lasts 32 beats, 4 to a bar.

      Entry spacings for 3 groups, best first:
        Spacing            Clash score  Clashing  Unison
        8 beats (2 bars)             0        0%     29%
        12 beats (3 bars)            0        0%     29%
        2 beats                    768       11%     35%
        10 beats                   912       13%     22%
        6 beats                    960       14%     28%
        14 beats                  1008       14%     30%
        15 beats                  1632       18%     15%
        11 beats                  1704       19%     17%
        7 beats                   1752       19%     18%
        13 beats                  1824       20%     18%
        3 beats                   1824       20%     27%
        1 beat                    1872       21%     26%
        9 beats                   1992       22%     17%
        5 beats                   1992       23%     25%
        4 beats (1 bar)              0        0%     54%  mostly unison

      Best: a new group every 8 beats (2 bars).

      No changes are needed.

      No clashes remain.

      It makes a round, with no clashes at all!
      Saved round.wav: 41 seconds, with group 1 on the left and group 3 on the right.
      Saved final.txt: the tune, with no changes.
      """
    expect run_command("better.txt -g 3 -s 8 --save-tune final.txt")
      == CommandResult { stdout: "{second}\n" }
    expect read_file("final.txt") == "{better}\n"
  })
}

test "I can take one change at a time, and go on from the saved tune" with scenarios {
  with_tool(() => {
    text = "# Evening song\nbeats: 3\nG3! | [call C4:1.5 D4:0.5 E4!] | F4 E4 D4 | =call | # home\nD4 B3 r | C4:2\n"
    first = """
      The tune has 13 notes and lasts 15 beats, 3 to a bar, with a pickup of 1 beat.

      Entry spacings for 2 groups, best first:
        Spacing            Clash score  Clashing  Unison
        6 beats (2 bars)           216       15%     34%
        9 beats (3 bars)           216       15%     34%
        2 beats                    324       15%     23%
        13 beats                   324       15%     23%
        4 beats                    432       30%     23%
        11 beats                   432       30%     23%
        7 beats                    576       42%     15%
        8 beats                    576       42%     15%
        3 beats (1 bar)            636       53%     11%
        12 beats (4 bars)          636       53%     11%
        5 beats                    672       42%      7%
        10 beats                   672       42%      7%
        1 beat                     768       53%     15%
        14 beats                   768       53%     15%

      Best: a new group every 6 beats (2 bars).
      Using 3 beats (1 bar), as you asked.

      Suggested changes, for every group to sing:
        Where         Change    Clash score
        bar 4 beat 1  D4 to C4  636 to 396
      More may help: raise --changes to see.

      The tune with those changes:
      beats: 3
      tempo: 100
      G3! | [call C4:3/2 D4:1/2 E4!] | F4 E4 D4 | =call | C4 B3 r |
      C4:2

      7 clashes remain, for a score of 396:
        Score  Groups  Group ahead           Group behind          Clash
          108  1+2     C4, bar 5 beat 2      B3, bar 4 beat 2      minor second for 1 beat
           72  1+2     D4, bar 2 beat 3      E4, bar 1 beat 3      major second for 1 beat
           72  1+2     E4, bar 3 beat 3      D4, bar 2 beat 3      major second for 1 beat
           72  1+2     B3, bar 4 beat 2      C4, bar 3 beat 2      minor second for 1/2 beat
           24  1+2     D4, bar 1 beat 2 1/2  C4, bar 5 beat 2 1/2  major second for 1/2 beat  (wrap)
           24  1+2     E4, bar 2 beat 2 1/2  D4, bar 1 beat 2 1/2  major second for 1/2 beat
           24  1+2     D4, bar 3 beat 2 1/2  E4, bar 2 beat 2 1/2  major second for 1/2 beat
      (wrap): the group ahead has started the tune again.

      As written, it makes a rough round: two groups clash 53% of the time.
      With the changes, it makes a rough round: two groups clash 38% of the time.
      Saved round.wav: 20 seconds, with group 1 on the left and group 2 on the right.
      Saved one.txt: the tune, with 1 change.
      """
    expect run_command("- -g 2 -s 3 -c 1 --save-tune one.txt", input: text)
      == CommandResult { stdout: "{first}\n" }
    expect read_file("one.txt")
      == "beats: 3\ntempo: 100\nG3! | [call C4:3/2 D4:1/2 E4!] | F4 E4 D4 | =call | C4 B3 r |\nC4:2\n"

    second = """
      The tune has 13 notes and lasts 15 beats, 3 to a bar, with a pickup of 1 beat.

      Entry spacings for 2 groups, best first:
        Spacing            Clash score  Clashing  Unison
        6 beats (2 bars)            96        7%     42%
        9 beats (3 bars)            96        7%     42%
        2 beats                    252       15%     23%
        13 beats                   252       15%     23%
        7 beats                    384       34%     15%
        8 beats                    384       34%     15%
        3 beats (1 bar)            396       38%     26%
        12 beats (4 bars)          396       38%     26%
        4 beats                    432       30%     23%
        11 beats                   432       30%     23%
        5 beats                    552       34%      7%
        10 beats                   552       34%      7%
        1 beat                     828       53%     15%
        14 beats                   828       53%     15%

      Best: a new group every 6 beats (2 bars).
      Using 3 beats (1 bar), as you asked.

      Suggested changes, for every group to sing:
        Where         Change    Clash score
        bar 4 beat 2  B3 to G3  396 to 216
      More may help: raise --changes to see.

      The tune with those changes:
      beats: 3
      tempo: 100
      G3! | [call C4:3/2 D4:1/2 E4!] | F4 E4 D4 | =call | C4 G3 r |
      C4:2

      5 clashes remain, for a score of 216:
        Score  Groups  Group ahead           Group behind          Clash
           72  1+2     D4, bar 2 beat 3      E4, bar 1 beat 3      major second for 1 beat
           72  1+2     E4, bar 3 beat 3      D4, bar 2 beat 3      major second for 1 beat
           24  1+2     D4, bar 1 beat 2 1/2  C4, bar 5 beat 2 1/2  major second for 1/2 beat  (wrap)
           24  1+2     E4, bar 2 beat 2 1/2  D4, bar 1 beat 2 1/2  major second for 1/2 beat
           24  1+2     D4, bar 3 beat 2 1/2  E4, bar 2 beat 2 1/2  major second for 1/2 beat
      (wrap): the group ahead has started the tune again.

      As written, it makes a rough round: two groups clash 38% of the time.
      With the changes, it makes a rough round: two groups clash 26% of the time.
      Saved two.wav: 20 seconds, with group 1 on the left and group 2 on the right.
      Saved two.txt: the tune, with 1 change.
      """
    expect run_command("one.txt -g 2 -s 3 -c 1 -o two.wav -t two.txt")
      == CommandResult { stdout: "{second}\n" }
    expect read_file("two.txt")
      == "beats: 3\ntempo: 100\nG3! | [call C4:3/2 D4:1/2 E4!] | F4 E4 D4 | =call | C4 G3 r |\nC4:2\n"
  })
}

test "with no changes, the tune is saved as written, in the printed form" with scenarios {
  with_tool(() => {
    write_file("songs/plain.txt", "C4 D4 E4 F4 G4 A4 G4:2\n")
    expected = """
      The tune has 7 notes and lasts 8 beats, 4 to a bar.

      Entry spacings for 2 groups, best first:
        Spacing          Clash score  Clashing  Unison
        2 beats                   72       12%     12%
        6 beats                   72       12%     12%
        3 beats                   96       12%     12%
        5 beats                   96       12%     12%
        4 beats (1 bar)          144       25%      0%
        1 beat                   696       75%     12%
        7 beats                  696       75%     12%

      Best: a new group every 2 beats.
      Whole bars are easier to cue, and the best of those is 4 beats (1 bar).
      Using 1 beat, as you asked.

      No changes were tried.

      6 clashes remain, for a score of 696:
        Score  Groups  Group ahead       Group behind      Clash
          144  1+2     F4, bar 1 beat 4  E4, bar 1 beat 3  minor second for 1 beat
          120  1+2     D4, bar 1 beat 2  C4, bar 1 beat 1  major second for 1 beat
          120  1+2     G4, bar 2 beat 1  F4, bar 1 beat 4  major second for 1 beat
          120  1+2     A4, bar 2 beat 2  G4, bar 2 beat 1  major second for 1 beat
           96  1+2     E4, bar 1 beat 3  D4, bar 1 beat 2  major second for 1 beat
           96  1+2     G4, bar 2 beat 3  A4, bar 2 beat 2  major second for 1 beat

      It makes a rough round: two groups clash 75% of the time.
      Saved round.wav: 11 seconds, with group 1 on the left and group 2 on the right.
      Saved songs/copy.txt: the tune, with no changes.
      """
    expect run_command("songs/plain.txt -g 2 -s 1 -c 0 -t songs/copy.txt")
      == CommandResult { stdout: "{expected}\n" }
    expect read_file("songs/copy.txt") == "beats: 4\ntempo: 100\nC4 D4 E4 F4 | G4 A4 G4:2 |\n"
  })
}

test "the tune is saved whatever the reason that nothing was changed" with scenarios {
  with_tool(() => {
    notes = each("C4 E4", "C4! D4!", "C4 D4")
    expect run_command("- -g 2 -t new.txt", input: "{notes} # mine").stdout
      .ends_with("right.\nSaved new.txt: the tune, with no changes.\n")
    expect read_file("new.txt") == "beats: 4\ntempo: 100\n{notes}\n"
  })
}

test "the saved tune's file is named as I gave it" with scenarios {
  with_tool(() => {
    name = each("./new.txt", "././new.txt", "my frère.txt")
    expect run_command("tune -c 0 -t '{name}'").stdout
      .ends_with("\nSaved {name}: the tune, with no changes.\n")
  })
}

test "a bad tune or a wrong option saves neither file" with scenarios {
  with_tool(() => {
    expect run_command("- -g 2 -t new.txt", input: "C4 D4 H4 F4\n")
      == refusal(1, "line 1, at H4: expected a note such as C4, F#4 or Bb3, or r for a rest")
    expect run_command("tune -g 9 -t new.txt").exit_code == 1
    expect run_command("tune {each("-t -", "-t ''", "-t", "-t new.txt -g 1")}").exit_code == 2
    expect run_command("new.txt -g 2") == refusal(2, `"new.txt": no such file or folder`)
    expect read_file_bytes("round.wav") is none
  })
}

test "there's no report if either file can't be saved" with scenarios {
  with_tool(() => {
    text = "C4 D4 E4 F4 G4 A4 G4:2\n"
    expect run_command("- -g 2 -t nowhere/new.txt", input: text)
      == refusal(3, `"nowhere/new.txt": no such file or folder`)
    expect run_command("- -g 2 -t new.txt -o nowhere/a.wav", input: text)
      == refusal(3, `"nowhere/a.wav": no such file or folder`)
  })
}

test "saving the tune never overwrites mine, another, or one that was saved before" with scenarios {
  with_tool(() => {
    write_file("other", "C4 H4 # not finished")
    expect run_command("- -t earlier", input: "tempo: 1000\nC4 E4 G4").exit_code == 0
    name = each("tune", "./tune", "other", "earlier")
    contents = read_file(name) else panic("no {name}")
    expect run_command("{each("tune", "-")} -t {name}", input: scale) == name_taken()
    expect read_file(name) == contents
  })
}

test "the WAV sings the saved tune, and saving it only adds a line" (
  sample: Sample,
  marks: [Mark; 6],
) with scenarios {
  with_tool(() => {
    marked = sample.marked(marks) else return
    text = "tempo: 1000\n{marked.text}"
    best = spacings.ranked(marked.tune(), sample.groups).first() else return
    without = run_command("- -g {sample.groups}", input: text).stdout
    sound = read_file_bytes("round.wav") else panic("no WAV")
    write_file("round.wav", "")

    count = ["no changes", "1 change", "2 changes", "3 changes"][
      repairs.suggest(marked.tune(), best.round, 3).made.size
    ]
    expect run_command("- -g {sample.groups} -t saved", input: text)
      == CommandResult { stdout: "{without}Saved saved: the tune, with {count}.\n" }
    expect read_file_bytes("round.wav") == sound

    saved = read_file("saved") else panic("no tune")
    if count == "no changes" {
      expect notation.parse(saved) == notation.parse(text)
    } else {
      expect without.contains("\nThe tune with those changes:\n{saved}\n")
    }

    _ = run_command("saved -g {sample.groups} -s {best.round.spacing} -c 0 -o again.wav")
    expect read_file_bytes("again.wav") == sound
  })
}

const triad = "beats: 4\ntempo: 1000\nC4 E4 G4\n"

test "a file counts as the saved tune only if it holds exactly that text" with scenarios {
  with_tool(() => {
    (contents, is_saved) = each(
      ("", false),
      ("RIFFsizeWAVE and the rest", false),
      ("beats: 4\ntempo: 1000\nC4 E4 G4\n", true),
      ("beats: 4\ntempo: 1000\nC4 E4 A4\n", false),
      ("beats: 4\ntempo: 1000\nC4 E4 G4\n# mine", false),
      ("RIFFsizeAVI and the rest", false),
    )
    write_file("old", contents)
    expect run_command("- -t old", input: triad).exit_code == if is_saved { 0 } else { 2 }
    expect read_file("old") == contents
  })
}

fn name_taken() -> CommandResult {
  refusal(2, "--save-tune needs a new name, since it never replaces anything")
}

test "the saved tune doesn't replace my recording, or an empty file" with scenarios {
  with_tool(() => {
    (name, contents) = each(("me.wav", "RIFF0000WAVEfmt my own recording"), ("empty.txt", ""))
    write_file(name, contents)
    expect run_command("- -g 2 -t {name}", input: "C4 D4 E4 F4 | G4 A4 G4:2 |\n") == name_taken()
    expect read_file(name) == contents
  })
}

test "whatever a file holds, --save-tune leaves it alone" (contents: List<u8>, is_wav: Bool)
    with scenarios {
  with_tool(() => {
    held = concat([if is_wav { "RIFFsizeWAVE" } else { "" }, contents])
    write_file("old", held)
    expect run_command("- -t old", input: triad) == name_taken()
    expect read_file_bytes("old") == held
  })
}

test "after a refused --save-tune, the WAV still sings the tune that was saved" with scenarios {
  with_tool(() => {
    text = frere_jacques.utf8_lossy().replace("tempo: 120", "tempo: 1000")
    expect run_command("- -c 1 -t better.txt", input: text).exit_code == 0
    sound = read_file_bytes("round.wav")
    expect run_command("- -c 2 -t better.txt", input: text) == name_taken()
    expect read_file_bytes("round.wav") == sound
  })
}

test "a refused --save-tune makes no WAV" with scenarios {
  with_tool(() => {
    write_file("better.txt", "E4 D4 C4:2 |\n")
    text = "C4 D4 E4 F4 | G4 A4 G4:2 |\n"
    expect run_command("- -g 2 -o unsaved.wav -t better.txt", input: text) == name_taken()
    expect run_command("unsaved.wav -g 2") == refusal(2, `"unsaved.wav": no such file or folder`)
  })
}

type Occupant =
  | nothing
  | empty_file
  | recording
  | other_tune
  | same_tune
  | link_to_other
  | broken_link

fn occupy(name: Literal, other: Literal, occupant: Occupant) {
  match occupant {
    :nothing => {}
    :empty_file => write_file(name, "")
    :recording => write_file(name, "RIFFsizeWAVE and the rest")
    :other_tune => write_file(name, scale)
    :same_tune => write_file(name, triad)
    :link_to_other => make_link(name, other)
    :broken_link => make_link(name, "gone")
  }
}

fn make_link(name: Literal, target: Literal) {
  scenarios.main_host().run_function(() => file_details.make_symlink("{target}", "{name}"))
}

fn all_files() -> Map<Text, List<u8>> { scenarios.main_host().edit_disk(disk => copy disk.files) }

test "whatever has the two names, a run that exits with 2 changes no file" with scenarios {
  with_tool(() => {
    occupy("sound", "text", each(Occupant.all))
    occupy("text", "sound", each(Occupant.all))
    before = all_files()
    result = run_command("- -o sound -t text", input: triad)
    if result.exit_code == 0 {
      expect read_file("text") == triad
    } else {
      expect result.exit_code == 2 and all_files() == before
    }
  })
}

test "the tune and the sound can't share a file" with scenarios {
  with_tool(() => {
    if each(false, true) {
      _ = run_command("- -o both", input: triad)
      _ = run_command("-", input: triad)
    }

    before = (read_file_bytes("round.wav"), read_file_bytes("both"))
    expect run_command("tune {each("-t round.wav", "-t ./round.wav", "-t both -o ./both")}")
      == refusal(2, "the tune would overwrite the sound, so --save-tune needs a new name")
    expect (read_file_bytes("round.wav"), read_file_bytes("both")) == before
  })
}

test "of two runs that save different tunes under one name, neither loses the other's"
    with scenarios {
  with_tool(() => {
    if each(false, true) { write_file("new.txt", "") }
    check_concurrent(
      "- -g 2 -o /dev/null -t new.txt",
      "- -g 2 -o /dev/null -t new.txt",
      first_input: "tempo: 1000\nC4 E4:1/8",
      second_input: "tempo: 1000\nC4 G4:1/8",
    )
  })
}

test "a crash never leaves half a tune, and the command can be run again" with scenarios {
  with_tool(() => {
    // The two files are saved one after the other, so this starts with the WAV already there.
    text = "tempo: 1000\nC4 E4:1/8"
    _ = run_command("- -g 2", input: text)
    if each(false, true) { write_file("new.txt", "beats: 4\n{text}\n") }
    check_all_or_nothing("- -g 2 -t new.txt", input: text)
  })
}

test "the best four-part round has four parts, though the tune has two verses" with scenarios {
  with_tool(() => {
    text = """
      beats: 2
      tempo: 96
      [verse C4 C4 | C4:2/3 D4:1/3 E4 | E4:2/3 D4:1/3 E4:2/3 F4:1/3 | G4:2 |
      C5:1/3 C5:1/3 C5:1/3 G4:1/3 G4:1/3 G4:1/3 | E4:1/3 E4:1/3 E4:1/3 C4:1/3 C4:1/3 C4:1/3 |
      G4:2/3 F4:1/3 E4:2/3 D4:1/3 | C4:2] |
      =verse |
      """
    write_file("row.txt", "{text}\n")
    expected = """
      The tune has 54 notes and lasts 32 beats, 2 to a bar.

      Entry spacings for 4 groups, best first:
        Spacing            Clash score  Clashing  Unison
        4 beats (2 bars)           704        8%     13%
        5 beats                    832        9%     24%
        3 beats                    880        9%     33%
        7 beats                    912        8%     28%
        9 beats                    912        8%     28%
        6 beats (3 bars)           944       10%     22%
        10 beats (5 bars)          944       10%     22%
        1 beat                    1088       11%     34%
        2 beats (1 bar)           1104       11%     22%
        8 beats (4 bars)           256        2%     47%  two groups always in unison

      Best: a new group every 4 beats (2 bars).

      No changes were tried.

      24 clashes remain, for a score of 704:
        Score  Groups       Group ahead            Group behind           Clash
           48  1+2 2+3 3+4  C4, bar 1 beat 2 2/3   D4, bar 15 beat 2 2/3  major second for 1/3 beat   (wrap)
           48  1+2 2+3 3+4  D4, bar 2 beat 1 2/3   C4, bar 16 beat 1 2/3  major second for 1/3 beat   (wrap)
           48  1+2 2+3 3+4  D4, bar 3 beat 1 2/3   C4, bar 1 beat 1 2/3   major second for 1/3 beat
           48  1+2 2+3 3+4  G4, bar 5 beat 2 2/3   F4, bar 3 beat 2 2/3   major second for 1/3 beat
           48  1+2 2+3 3+4  C4, bar 9 beat 2 2/3   D4, bar 7 beat 2 2/3   major second for 1/3 beat
           48  1+2 2+3 3+4  D4, bar 10 beat 1 2/3  C4, bar 8 beat 1 2/3   major second for 1/3 beat
           48  1+2 2+3 3+4  D4, bar 11 beat 1 2/3  C4, bar 9 beat 1 2/3   major second for 1/3 beat
           48  1+2 2+3 3+4  G4, bar 13 beat 2 2/3  F4, bar 11 beat 2 2/3  major second for 1/3 beat
           32  1+3 2+4      D4, bar 2 beat 1 2/3   E4, bar 14 beat 1 2/3  major second for 1/3 beat   (wrap)
           32  1+3 2+4      E4, bar 6 beat 1 2/3   D4, bar 2 beat 1 2/3   major second for 1/3 beat
           32  1+3 2+4      D4, bar 10 beat 1 2/3  E4, bar 6 beat 1 2/3   major second for 1/3 beat
           32  1+3 2+4      E4, bar 14 beat 1 2/3  D4, bar 10 beat 1 2/3  major second for 1/3 beat
           24  1+2 2+3 3+4  C5, bar 5 beat 1 2/3   D4, bar 3 beat 1 2/3   minor seventh for 1/3 beat
           24  1+2 2+3 3+4  C5, bar 13 beat 1 2/3  D4, bar 11 beat 1 2/3  minor seventh for 1/3 beat
           16  1+4          C4, bar 1 beat 1 2/3   D4, bar 11 beat 1 2/3  major second for 1/3 beat   (wrap)
           16  1+4          F4, bar 3 beat 2 2/3   G4, bar 13 beat 2 2/3  major second for 1/3 beat   (wrap)
           16  1+4          D4, bar 7 beat 2 2/3   C4, bar 1 beat 2 2/3   major second for 1/3 beat
           16  1+4          C4, bar 8 beat 1 2/3   D4, bar 2 beat 1 2/3   major second for 1/3 beat
           16  1+4          C4, bar 9 beat 1 2/3   D4, bar 3 beat 1 2/3   major second for 1/3 beat
           16  1+4          F4, bar 11 beat 2 2/3  G4, bar 5 beat 2 2/3   major second for 1/3 beat
           16  1+4          D4, bar 15 beat 2 2/3  C4, bar 9 beat 2 2/3   major second for 1/3 beat
           16  1+4          C4, bar 16 beat 1 2/3  D4, bar 10 beat 1 2/3  major second for 1/3 beat
            8  1+4          D4, bar 3 beat 1 2/3   C5, bar 13 beat 1 2/3  minor seventh for 1/3 beat  (wrap)
            8  1+4          D4, bar 11 beat 1 2/3  C5, bar 5 beat 1 2/3   minor seventh for 1/3 beat
      (wrap): the group ahead has started the tune again.

      It makes a round: two groups clash 8% of the time, which passes by easily.
      Saved round.wav: 48 seconds, with group 1 on the left and group 4 on the right.
      """
    expect run_command("row.txt -g 4 -c 0") == CommandResult { stdout: "{expected}\n" }
  })
}

test "it's hardly a round if two groups differ only in their octaves" with scenarios {
  with_tool(() => {
    expected = """
      The tune has 7 notes and lasts 8 beats, 4 to a bar.

      Entry spacings for 3 groups, best first:
        Spacing  Clash score  Clashing  Unison
        1 beat             0        0%     33%
        3 beats            0        0%     33%
        2 beats            0        0%     42%  two groups always in unison

      Best: a new group every 1 beat.
      Using 2 beats, as you asked.

      No changes are needed.

      No clashes remain.

      It's hardly a round: two groups are always in unison.
      Saved round.wav: 13 seconds, with group 1 on the left and group 3 on the right.
      """
    expect run_command("- -g 3 -s 2", input: "C4:2.0 E4:.5 G4:1/2 r | C5 C5 E4:1/2 G3:1/2 r |\n")
      == CommandResult { stdout: "{expected}\n" }
  })
}

test "a change is skipped if it would leave two groups always in unison" with scenarios {
  with_tool(() => {
    expected = """
      The tune has 8 notes and lasts 8 beats, 4 to a bar.

      Entry spacings for 3 groups, best first:
        Spacing  Clash score  Clashing  Unison
        2 beats          144        8%     25%
        1 beat           672       25%      8%
        3 beats          672       25%      8%

      Best: a new group every 2 beats.

      The only small changes that help would leave the groups mostly in unison.

      2 clashes remain, for a score of 144:
        Score  Groups  Group ahead       Group behind      Clash
           72  1+3     G4, bar 1 beat 2  F4, bar 2 beat 2  major second for 1 beat  (wrap)
           72  1+3     F4, bar 2 beat 2  G4, bar 1 beat 2  major second for 1 beat
      (wrap): the group ahead has started the tune again.

      It makes a round: two groups clash 8% of the time, which passes by easily.
      Saved round.wav: 13 seconds, with group 1 on the left and group 3 on the right.
      """
    expect run_command("- -g 3", input: "D4 G4 G4 C4 | D4 F4 G4 C4 |\n")
      == CommandResult { stdout: "{expected}\n" }
  })
}
