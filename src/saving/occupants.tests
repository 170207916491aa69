// What may already be at the name that --out or --save-tune gives. The tests of each try them all.
import server/scenarios { CommandResult, run_command }
import ../main { scale }

// This is in the form that --save-tune writes, and no change is suggested for it.
pub const triad = "beats: 4\ntempo: 1000\nC4 E4 G4\n"

pub table Occupant | contents: Str                      | may_sound_replace: Bool {
  empty_file       | ""                                 | true
  old_wav          | "RIFFsizeWAVE and the rest"        | true
  my_recording     | "RIFF0000WAVEfmt my own recording" | true
  video            | "RIFFsizeAVI and the rest"         | false
  tune_saying_wave | "# A big WAVE\nC4 E4"              | false
  tiny_tune        | "C4 E4"                            | false
  short_tune       | "C4 E4 G4 E4"                      | false
  one_bar          | "E4 D4 C4:2 |\n"                   | false
  unfinished_tune  | "C4 H4 # not finished"             | false
  the_scale        | scale                              | false
  the_triad        | triad                              | false
  changed_triad    | triad.replace("G4", "A4")          | false
  commented_triad  | "{triad}# mine"                    | false
}

pub fn all_files() -> Map<Text, List<u8>> {
  scenarios.main_host().edit_disk(disk => copy disk.files)
}

// Runs the command, and expects that it makes, changes and removes no file.
pub fn run_harmlessly(arguments: Str, input: Str = "") -> CommandResult {
  before = all_files()
  result = run_command(arguments, input: input)
  expect all_files() == before
  result
}
