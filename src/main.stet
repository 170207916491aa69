// The command: it reads the arguments and the tune, and prints the report.
import cli
import io
import system
import ./clashes
import ./notation
import ./repairs
import ./report
import ./score { Groups, Round, Spacing }
import ./spacings { Rating }
import ./tune { Tune }

// Tests whether a tune works as a round.
data Options {
  tune: cli.FileOrDash,  // the tune's notes, or - for standard input
  groups: Groups = 3,    // how many groups sing
  spacing: Spacing?,     // use this many beats between entries, in place of the best spacing
  changes: Size = 3,     // change at most this many notes
}

Options is cli.Cli {
  tune as "TUNE",
  groups as "-g --groups N",
  spacing as "-s --spacing BEATS",
  changes as "-c --changes N"
}

// The ways that a run can fail. Each one holds the message for the user.
type Failure = bad_tune(Text) | read_failed(Text) | write_failed(Text)

fn read_tune(path: Path?) -> Tune {
  bytes = io.reader_or_stdin(path).read_all() catch e { fail Failure.read_failed("{e}") }
  notation.parse(bytes.utf8_lossy()) catch e {
    fail Failure.bad_tune(match e {
      notation.Mistake(at) => "line {at.line}, at {at.word}: {at.problem.advice}"
      notation.NoNotes(_) => "the tune has no notes to sing"
    })
  }
}

fn choose_round(song: Tune, ratings: [Rating], options: Options) -> Round {
  too_short =
    "a tune of {report.duration(song.ticks())} is over before group {options.groups} comes in"
  best = ratings.first() else fail Failure.bad_tune(too_short)
  spacing = options.spacing else return best.round
  if spacing > ratings.size {
    fail Failure.bad_tune("{too_short}, unless --spacing is at most {ratings.size}")
  }

  Round { groups: options.groups, spacing }
}

fn run(options: Options) {
  song = read_tune(options.tune.path())
  ratings = spacings.ranked(song, options.groups)
  round = choose_round(song, ratings, options)
  made = repairs.suggest(song, round, options.changes)
  repaired = repairs.applied(song, made)

  sections = [
    report.summary(song),
    report.ranking(song, ratings, round),
    report.changes(song, round, made, options.changes),
    report.clash_list(repaired, round, clashes.find(repaired, round)),
  ]
  io.with_stdout(add => add(sections.join("\n"))) catch e {
    fail Failure.write_failed("the report is incomplete: {e}")
  }
}

fn report_error(exit_code: u8, message: Str) -> u8 {
  io.report(exit_code, "round: {system.unquoted_line(message)}")
}

fn main() -> u8 {
  options = cli.read<Options>("round") catch e { return cli.report(e) }
  run(options) catch failure {
    return match failure {
      :bad_tune(message) => report_error(1, message)
      :read_failed(message) => report_error(2, message)
      :write_failed(message) => report_error(3, message)
    }
  }

  0
}
