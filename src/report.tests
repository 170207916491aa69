// What the command prints about spacings, changes and verdicts.
import server/scenarios { run_command, write_file }
import ./main { whole_report, with_tool }
import ./samples { Sample }

test "the whole report" with scenarios {
  with_tool(() => {
    result = run_command("- -g 2 -s 4 -c 1", input: "tempo: 1000\nC4:2! F4:2! | G4:4! | B4:2 E4:2")
    expect result == whole_report("every_section")
  })
}

test "the whole report for five groups, with a pickup" with scenarios {
  with_tool(() => {
    expect run_command(
      "- --groups 5 --changes 1",
      input: "beats: 6\ntempo: 180\nA3 | D4:2 F#4 A4:2 Bb4! | A4:3 F#4:2\n",
    ) == whole_report("five_groups")
  })
}

// Spacings

test "the best four-part round has four parts, though the tune has two verses" with scenarios {
  with_tool(() => {
    text = """
      beats: 2
      tempo: 96
      [verse C4 C4 | C4:2/3 D4:1/3 E4 | E4:2/3 D4:1/3 E4:2/3 F4:1/3 | G4:2 |
      C5:1/3 C5:1/3 C5:1/3 G4:1/3 G4:1/3 G4:1/3 | E4:1/3 E4:1/3 E4:1/3 C4:1/3 C4:1/3 C4:1/3 |
      G4:2/3 F4:1/3 E4:2/3 D4:1/3 | C4:2] |
      =verse |
      """
    write_file("row.txt", "{text}\n")
    expect run_command("row.txt -g 4 -c 0") == whole_report("two_verses")
  })
}

// Changes

test "the report says why nothing was changed" with scenarios {
  with_tool(() => {
    expect run_command("- -g 2", input: "C4 E4 G4 E4").stdout.contains(
      "No changes are needed.\n\nNo clashes remain.\n\nIt makes a round, with no clashes at all!\n"
    )
    expect run_command("- -g 2 -c 0", input: "C4 D4").stdout.contains("No changes were tried.")
    expect run_command("- -g 2", input: "C4! D4!").stdout.contains("No small change")
    expect run_command("- -g 2", input: "C4 D4").stdout.contains("The only small changes that help")
  })
}

test "a tune is left alone if the only changes that help lead to unison" with scenarios {
  with_tool(() => {
    expect run_command("- -g 2", input: "G4 E4 G4 C4 | D4 C4 F4 E4 |\n")
      == whole_report("only_unison_helps")
  })
}

test "a change is skipped if it would leave two groups always in unison" with scenarios {
  with_tool(() => {
    expect run_command("- -g 3", input: "D4 G4 G4 C4 | D4 F4 G4 C4 |\n")
      == whole_report("change_leaves_two_in_unison")
  })
}

test "a repair keeps the harmony, and both verdicts say so" with scenarios {
  with_tool(() => {
    expect run_command("- -g 2", input: "C4 F4 G4 D4 C4 G4 D4 C4\n")
      == whole_report("repair_keeps_harmony")
  })
}

// Verdicts

test "a rough round gets a verdict as written, and another with the changes" with scenarios {
  with_tool(() => {
    expect run_command("- -g 3", input: "C4 F4 E4 F4 | F4 G4 F4 G4 |\n")
      == whole_report("rough_both_ways")
  })
}

test "both verdicts are at the spacing that was asked for" with scenarios {
  with_tool(() => {
    expect run_command("- -g 2 -s 4", input: "D4 C4 G4 C4 | D4 D4 C4 C4 |\n")
      == whole_report("verdicts_at_asked_spacing")
  })
}

test "a round that's only just rough isn't said to clash 15% of the time" with scenarios {
  with_tool(() => {
    // Two of its 13 beats clash, which is 15.4%.
    text = "tempo: 1000\nG4 G4 C4 E4 F4 G4 D4 F4 D4 C4 E4 C4 C4"
    expect run_command("- -g 2 -c 0", input: text).stdout
      .contains("It makes a rough round: two groups clash just over 15% of the time.\n")
  })
}

test "the shortest clash is listed, and counts toward the verdict" with scenarios {
  with_tool(() => {
    expect run_command(
      "- -g 2 -c 0",
      input: "G4 G4 C4 E4 | F4 G4 D4 F4 | D4 C4 E4 C4 | C4:23/24 D4:1/24\n",
    ) == whole_report("just_over_the_limit")
  })
}

test "a tune that's still in unison after its repairs isn't called a round" with scenarios {
  with_tool(() => {
    printed = run_command("- -g 2 -s 4", input: "D4 C4 G4 C4 | D4 D4 C4 C4").stdout
    expect printed.contains("No clashes remain.\n\n")
    expect printed.contains("\nWith the changes, it's hardly a round")
  })
}

test "it isn't a round if the groups never sing together" with scenarios {
  with_tool(() => {
    expect run_command("- -g 2 -s 4", input: "C4 E4 r:2 | r:4 |\n")
      == whole_report("never_together")
  })
}

test "it's hardly a round if two groups differ only in their octaves" with scenarios {
  with_tool(() => {
    expect run_command("- -g 3 -s 2", input: "C4:2.0 E4:.5 G4:1/2 r | C5 C5 E4:1/2 G3:1/2 r |\n")
      == whole_report("octaves_apart")
  })
}

// The lines of a report's last paragraph, apart from the one about the WAV.
fn verdicts_of(arguments: Str, text: Str) -> List<Text> {
  printed = run_command(arguments, input: text).stdout
  ending = printed.split_text("\n\n").last() else panic("no report")
  ending.lines().filter(line => not line.starts_with("Saved ")).map(line => "{line}")
}

test "each verdict is the one that its tune gets with --changes 0" (sample: Sample) with scenarios {
  with_tool(() => {
    text = "tempo: 1000\n{sample.text()}"
    ratings = spacings.ranked(sample.tune(), sample.groups)
    best = ratings.first() else return
    is_chosen = sample.spacing <= ratings.size
    round = if is_chosen { sample.round() } else { best.round }
    arguments = "- -g {round.groups}{if is_chosen { " -s {round.spacing}" } else { "" }}"

    [mine] = verdicts_of("{arguments} -c 0", text) else panic("not one verdict")
    last = repairs.suggest(notation.parse(text), round, 3).made.last() else {
      expect verdicts_of(arguments, text) == [mine]
      return
    }

    [theirs] = verdicts_of("- -g {round.groups} -s {round.spacing} -c 0", notation.write(last.tune))
      else panic("not one verdict")
    expect verdicts_of(arguments, text)
      == ["As written, i{mine[1..]}", "With the changes, i{theirs[1..]}"]
  })
}
