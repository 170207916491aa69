// What the command makes of a tune with repeated phrases.
import server/scenarios { read_file_bytes, run_command, write_file }
import ./main { frere_jacques, refusal, whole_report, with_tool }
import ./samples { Mark, Sample }

test "a mistake in a phrase is refused, and nothing is saved" with scenarios {
  with_tool(() => {
    expect run_command("- -g 2", input: "[up C4 D4 E4 F4] | =up | [G4 A4 G4:2] |\n") == refusal(
      1,
      "line 1, at [G4: a phrase's name is letters from A to Z, other than just r or R, as in [verse or =verse",
    )
    expect run_command(
      "- -g 2",
      input: "[up C4 D4 E4 F4] | =up |\n[falling G4 F4 E4 D4 |\nC4:4 |\n",
    )
      == refusal(
        1,
        "line 2, at [falling: this phrase is never closed, so put ] after its last note",
      )
    expect run_command("- -g 2", input: "[rising C4 D4] [whole E4 F4 | =rising E4 F4] | C4:4 |\n")
      == refusal(
        1,
        "line 1, at =rising: a phrase can't hold another phrase or a copy, so close it with ] first",
      )
    expect read_file_bytes("round.wav") is none
  })
}

test "a phrase may span bars, lines and a comment, and its copy may begin mid-bar" with scenarios {
  with_tool(() => {
    text =
      "beats: 3\nG4 | [turn C5 B4 # it goes on\nA4 | G4]=turn F4 |\nE4 D4 C4 | D4 E4 F4 | G4:2\n"
    expect run_command("- -g 3", input: text) == whole_report("phrase_across_bars")
  })
}

test "with --changes 0, phrases make no difference" (sample: Sample, marks: [Mark; 6])
    with scenarios {
  with_tool(() => {
    marked = sample.marked(marks) else return
    arguments = "- -g {sample.groups} -c 0"
    in_full = run_command(arguments, input: "tempo: 1000\n{marked.full.text()}")
    sound = read_file_bytes("round.wav")
    write_file("round.wav", "")
    expect run_command(arguments, input: "tempo: 1000\n{marked.text}") == in_full
    expect read_file_bytes("round.wav") == (sound else [])
  })
}

test "Frère Jacques keeps its phrases alike" with scenarios {
  with_tool(() => {
    // These are its notes alone, on two lines.
    [.., first, second, third, fourth] = frere_jacques.utf8_lossy().lines() else panic("too short")
    text = "{first} {second}\n{third} {fourth}\n"
    expect run_command("- -g 3", input: text) == whole_report("frere_jacques")
  })
}

test "a change in three copies counts as one" with scenarios {
  with_tool(() => {
    text = "[A A4 F4! A4 G4] | =A | E4 C4 C4 E4 | =A |\n"
    expect run_command("- -g 2 -c 1", input: text) == whole_report("three_copies")
  })
}

test "nothing helps if only one copy's change would" with scenarios {
  with_tool(() => {
    text = "[A F4 A4 E4 A4] | E4 D4 F4 E4 | =A |\n"
    expect run_command("- -g 2", input: text) == whole_report("one_copy_would_help")
  })
}

test "a change is skipped if it makes unison with every copy changed" with scenarios {
  with_tool(() => {
    text = "[A E4 E4 E4 D4] | A4 D4 F4 A4 | =A |\n"
    expect run_command("- -g 2", input: text) == whole_report("copies_make_unison")
  })
}
