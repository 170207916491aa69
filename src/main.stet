// The command: it reads the arguments and the tune, saves its files and prints the report.
import cli
import file_changes
import io
import system
import ./clashes
import ./notation
import ./recording { Recording }
import ./repairs { Suggestions }
import ./report
import ./saving/names
import ./saving/sound_file
import ./saving/tune_file
import ./score { Groups, Round, Spacing }
import ./spacings { Blend, Rating }
import ./tune { Tune }

// Nothing is ever written over a tune, even one that wasn't read. `save_new` replaces no file.
claim never uses files except [
  files.read,
  io.save,
  io.save_new,
  io.save_with,
  file_changes.save_by_writer,
  file_changes.Writer.add,
  file_changes.Writer.sync,
]

claim before io.save_with(out, _, _) { last sound_file.holds_no_tune(out) returned true }

claim before file_changes.save_by_writer(out, _, _) {
  last sound_file.holds_no_tune(out) returned true
}

// Only the sound replaces a file. The tune's text goes to a new name, or else to a stream.
claim before io.save(path, _, _) { last names.is_stream_or_folder(path) returned true }

// Tests whether a tune works as a round.
data Options {
  tune: cli.FileOrDash,  // the tune's notes, or - for standard input
  groups: Groups = 3,    // how many groups sing
  spacing: Spacing?,     // use this many beats between entries, in place of the best spacing
  changes: Size = 3,     // change at most this many notes, each with all its copies
  out: cli.File?,        // where to save the sound (round.wav by default)
  save_tune: cli.File?,  // also save the tune, with any changes, under a new name
}

Options is cli.Cli {
  tune as "TUNE",
  groups as "-g --groups N",
  spacing as "-s --spacing BEATS",
  changes as "-c --changes N",
  out as "-o --out WAV",
  save_tune as "-t --save-tune FILE"
}

// Each holds the message for the user. Other modules have their own failures, which `main` lists.
type Failure = too_short(Text) | read_failed(Text) | report_lost(Text)

// Fails if `out` is the file that the tune comes from.
fn read_input(path: Path?, out: Path) -> List<u8> {
  if path is some(named) {
    sound_file.check_not_named(out, named)
    return io.reader(named).read_all()
  }

  file = io.open_stdin() else return io.read_stdin()
  sound_file.check_not_opened(out, file)
  file.read_all()
}

fn read_tune(path: Path?, out: Path) -> Tune {
  bytes = read_input(path, out) catch io.Error(e) { fail Failure.read_failed("{e}") }
  notation.parse(bytes.utf8_lossy())
}

fn choose_round(song: Tune, ratings: [Rating], options: Options) -> Round {
  claim fails == ((options.spacing else 1) > ratings.size)
  claim if succeeds {
    match options.spacing {
      some(spacing) => result == Round { groups: options.groups, spacing }
      none => result == ratings[0].round
    }
  }

  too_short =
    "a tune of {report.duration(song.ticks())} is over before group {options.groups} comes in"
  best = ratings.first() else fail Failure.too_short(too_short)
  spacing = options.spacing else return best.round
  if spacing > ratings.size {
    fail Failure.too_short("{too_short}, unless --spacing is at most {ratings.size}")
  }

  Round { groups: options.groups, spacing }
}

// `song` is the tune as it was read, and `repaired` has all the suggested changes.
type Findings {
  song: Tune,
  ratings: List<Rating>,
  round: Round,
  suggested: Suggestions,
  repaired: Tune,
}

// Ranks the spacings, and repairs the one in use.
fn study(take song: Tune, options: Options) -> Findings {
  // Ranking a huge tune is slow, so don't start if even the shortest round couldn't be saved.
  _ = recording.length(song, Round { groups: 2, spacing: 1 })

  ratings = spacings.ranked(song, options.groups)
  round = choose_round(song, ratings, options)
  suggested = repairs.suggest(song, round, options.changes)
  repaired = repairs.applied(song, suggested.made)
  Findings { song, ratings, round, suggested, repaired }
}

// Returns the report's lines on what was saved.
fn save_files(findings: Findings, out: Path, options: Options) -> Text {
  sound = Recording(findings.repaired, findings.round)
  sound_line = report.saved_sound(out, sound.seconds(), findings.round)
  file = options.save_tune else {
    sound_file.save(sound, out)
    return sound_line
  }

  text = notation.write(findings.repaired)
  tune_file.check_before_sound(text, file.path())
  sound_file.save(sound, out)
  tune_file.save(text, file.path())

  // The name is given as it was typed. A Path would print without any /./
  sound_line + report.saved_tune(file.text(), findings.suggested.made.size)
}

fn print_report(findings: Findings, saved: Str) {
  Findings { song, ratings, round, suggested, repaired } = findings
  as_written = spacings.blend(score.timeline(song), round)
  with_changes: Blend? = if suggested.made.is_empty() {
    none
  } else {
    spacings.blend(score.timeline(repaired), round)
  }

  sections = [
    report.summary(song),
    report.ranking(song, ratings, round),
    report.changes(song, round, suggested),
    report.clash_list(repaired, round, clashes.find(repaired, round)),
    report.verdicts(as_written, with_changes) + saved,
  ]
  io.with_stdout(add => add(sections.join("\n"))) catch e {
    fail Failure.report_lost("the report is incomplete: {e}")
  }
}

// Whether this is the round that was chosen, and the tune that was read with all its repairs made.
spec fn is_outcome(options: Options, song: Tune, repaired: Tune, round: Round) -> Bool {
  choose_round(song, spacings.ranked(song, options.groups), options) returns chosen
    and round == chosen
    and repaired == repairs.applied(song, repairs.suggest(song, round, options.changes).made)
}

spec fn writes_what_was_sung(text: [u8]) -> Bool {
  Recording.new called
    and every Recording.new(sung, _) returned _ { text == notation.write(sung).bytes }
}

fn run(options: Options) {
  // The WAV and the list of clashes are both of that tune and that round.
  claim before Recording.new(sung, round) {
    any read_tune(_, _) returned song { is_outcome(options, song, sung, round) }
  }

  claim before report.clash_list(listed, round, found) {
    found == clashes.find(listed, round)
      and any read_tune(_, _) returned song { is_outcome(options, song, listed, round) }
  }

  // The text that's saved is written from the tune that was recorded, after the WAV.
  claim before io.save_new(_, text, _) { sound_file.save returned _ and writes_what_was_sung(text) }
  claim before io.save(_, text, _) { sound_file.save returned _ and writes_what_was_sung(text) }
  claim if options.save_tune is none { io.save_new never called and io.save never called }
  claim if succeeds and options.save_tune is not none {
    io.save_new returned _ or io.save returned _ or tune_file.already_holds returned true
  }

  // The WAV isn't touched until the name at --save-tune has been found fit for that text.
  claim before sound_file.save(_, _) {
    if options.save_tune is some(file) {
      any tune_file.check_before_sound(text, path) returned _ {
        path == file.path() and writes_what_was_sung(text)
      }
    }
  }

  // The ranking and the changes begin from the tune as it was read.
  claim before report.ranking(rated, ratings, round) {
    ratings == spacings.ranked(rated, options.groups)
      and choose_round(rated, ratings, options) returns chosen
      and round == chosen
      and any read_tune(_, _) returned song { rated == song }
  }

  claim before report.changes(written, round, suggested) {
    suggested == repairs.suggest(written, round, options.changes)
      and is_outcome(options, written, repairs.applied(written, suggested.made), round)
      and any read_tune(_, _) returned song { written == song }
  }

  // The first verdict is on the tune as it was read, whatever is suggested. There's a second just
  // when something is, and it's on the repaired tune. Both are on the round that was chosen.
  claim before report.verdicts(as_written, with_changes) {
    any report.changes(written, round, suggested) returned _ {
      spacings.is_blend_of(score.timeline(written), round, as_written)
        and (with_changes is none) == suggested.made.is_empty()
        and if with_changes is some(blend) {
          spacings.is_blend_of(
            score.timeline(repairs.applied(written, suggested.made)),
            round,
            blend,
          )
        }
    }
  }

  out: Path = if options.out is some(file) { file.path() } else { "round.wav" }
  song = read_tune(options.tune.path(), out)
  if options.save_tune is some(file) { tune_file.check_before_ranking(file.path(), out) }
  findings = study(song, options)
  saved = save_files(findings, out, options)
  print_report(findings, saved)
}

fn report_error(exit_code: u8, message: Str) -> u8 {
  io.report(exit_code, "round: {system.unquoted_line(message)}")
}

fn main() -> u8 {
  options = cli.read<Options>("round") catch e { return cli.report(e) }
  run(options) catch failure {
    return match failure {
      notation.Mistake(at) => report_error(1, "line {at.line}, at {at.word}: {at.problem.advice}")
      notation.NoNotes(_) => report_error(1, "the tune has no notes to sing")
      recording.TooLong(_) =>
        report_error(1, "the round is too long for a WAV, which holds about 6.7 hours")
      Failure(:too_short(message)) => report_error(1, message)
      Failure(:read_failed(message)) => report_error(2, message)
      sound_file.Refusal(refusal) => report_error(2, refusal.message)
      tune_file.Refusal(refusal) => report_error(2, refusal.message)
      io.Error(not_saved) => report_error(3, "{not_saved}")
      Failure(:report_lost(message)) => report_error(3, message)
    }
  }

  0
}
