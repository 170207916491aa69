// The command: it reads the arguments and the tune, saves its files and prints the report.
import cli
import file_changes
import file_details
import io
import system
import ./clashes
import ./notation
import ./recording { Recording }
import ./repairs
import ./report
import ./score { Groups, Round, Spacing }
import ./spacings { Rating }
import ./tune { Tune }

// Nothing is ever written over a tune, even one that wasn't read. `save_new` replaces no file.
claim never uses files except [
  files.read,
  io.save,
  io.save_new,
  io.save_with,
  file_changes.save_by_writer,
  file_changes.Writer.add,
  file_changes.Writer.sync,
]

claim before io.save_with(out, _, _) { last holds_no_tune(out) returned true }
claim before file_changes.save_by_writer(out, _, _) { last holds_no_tune(out) returned true }

// Only the sound replaces a file. The tune's text goes to a new name, or else to a device.
claim before io.save(path, _, _) { last is_special(path) returned true }

// Tests whether a tune works as a round.
data Options {
  tune: cli.FileOrDash,  // the tune's notes, or - for standard input
  groups: Groups = 3,    // how many groups sing
  spacing: Spacing?,     // use this many beats between entries, in place of the best spacing
  changes: Size = 3,     // change at most this many notes, each with all its copies
  out: cli.File?,        // where to save the sound (round.wav by default)
  save_tune: cli.File?,  // also save the tune, with any changes, under a new name
}

Options is cli.Cli {
  tune as "TUNE",
  groups as "-g --groups N",
  spacing as "-s --spacing BEATS",
  changes as "-c --changes N",
  out as "-o --out WAV",
  save_tune as "-t --save-tune FILE"
}

// The ways that a run can fail. A Text is the message for the user.
type Failure =
  | bad_tune(Text)
  | too_long
  | out_is_tune
  | out_may_be_tune
  | name_taken
  | one_file_for_both
  | read_failed(Text)
  | write_failed(Text)

// Fails if `out` is the file that the tune comes from, by any name, or through `< file`.
fn read_input(path: Path?, out: Path) -> List<u8> {
  if path is some(named) {
    if io.is_same_file(named, out) { fail Failure.out_is_tune }
    return io.reader(named).read_all()
  }

  file = io.open_stdin() else return io.read_stdin()
  if io.stat(out) is some(target) and target.is_same_file(file.stat()) { fail Failure.out_is_tune }
  file.read_all()
}

fn read_tune(path: Path?, out: Path) -> Tune {
  bytes = read_input(path, out) catch io.Error(e) { fail Failure.read_failed("{e}") }
  notation.parse(bytes.utf8_lossy()) catch e {
    fail match e {
      notation.Mistake(at) => Failure.bad_tune("line {at.line}, at {at.word}: {at.problem.advice}")
      notation.NoNotes(_) => Failure.bad_tune("the tune has no notes to sing")
      recording.TooLong(_) => Failure.too_long
    }
  }
}

fn choose_round(song: Tune, ratings: [Rating], options: Options) -> Round {
  claim fails == ((options.spacing else 1) > ratings.size)
  claim if succeeds {
    match options.spacing {
      some(spacing) => result == Round { groups: options.groups, spacing }
      none => result == ratings[0].round
    }
  }

  too_short =
    "a tune of {report.duration(song.ticks())} is over before group {options.groups} comes in"
  best = ratings.first() else fail Failure.bad_tune(too_short)
  spacing = options.spacing else return best.round
  if spacing > ratings.size {
    fail Failure.bad_tune("{too_short}, unless --spacing is at most {ratings.size}")
  }

  Round { groups: options.groups, spacing }
}

spec fn had_nothing_to_lose(path: Path) -> Bool {
  any io.stat(asked) returned stat {
    asked == path and if stat is some(found) { found.kind is not :file or found.size == 0 }
  }
}

spec fn began_as_wav(path: Path) -> Bool {
  any io.File.read_exact(file, at, _) returned got {
    file.name == path.display()
      and at == 0
      and got is some(start)
      and start.size == 12
      and start.starts_with("RIFF")
      and start.ends_with("WAVE")
  }
}

// Whether the file is missing, empty, a WAV, or a device such as /dev/null.
fn holds_no_tune(path: Path) -> Bool {
  claim if succeeds and result { had_nothing_to_lose(path) or began_as_wav(path) }

  found = io.stat(path) else return true
  if found.kind is not :file or found.size == 0 { return true }
  start = io.open(path).read_exact(0, 12) else return false
  start.starts_with("RIFF") and start.ends_with("WAVE")
}

// A shell's `> file` makes such a name lead to an empty file, but it's still only a stream.
fn is_stream_name(name: Str) -> Bool {
  name is "/dev/stdout" | "/dev/stderr" or name.strip_prefix("/dev/fd/")?.to_u64() is not none
}

// Whether the name leads to a folder, a pipe or a device.
fn is_special(path: Path) -> Bool {
  claim if succeeds and result {
    any io.stat(asked) returned some(found) {
      asked == path
        and (found.kind is not :file or (found.size == 0 and is_stream_name(path.display())))
    }
  }

  found = io.stat(path) else return false
  found.kind is not :file or (found.size == 0 and is_stream_name(path.display()))
}

fn check_no_tune(out: Path) {
  if not holds_no_tune(out) { fail Failure.out_may_be_tune }
}

fn write_sound(sound: Recording, out: Path) {
  claim if succeeds {
    io.save_with returned _ or file_changes.save_by_writer returned _
  }

  // However long the mixing and the disk take, the file is looked at once they're done.
  claim if succeeds {
    Recording.write_wav returned _
      and after Recording.write_wav returned _ { last holds_no_tune(out) returned true }
      and after file_changes.Writer.sync returned _ { last holds_no_tune(out) returned true }
  }

  check_no_tune(out)

  // A Writer can't be /dev/null.
  if is_special(out) {
    return io.save_with(out, add => {
      sound.write_wav(add)
      check_no_tune(out)
    })
  }

  file_changes.save_by_writer(out, writer => {
    sound.write_wav(bytes => writer.add(bytes))
    writer.sync()  // Otherwise the save would do this after the check, and it can take seconds.
    check_no_tune(out)
  })
}

// Returns the line that tells the user what was saved.
fn save_sound(sound: Recording, round: Round, out: Path) -> Text {
  write_sound(sound, out) catch io.Error(e) { fail Failure.write_failed("{e}") }
  "Saved {out}: {sound.seconds().with_noun("second", "seconds")}, with group 1 on the left and group {round.groups} on the right.\n"
}

fn already_holds(path: Path, text: Str) -> Bool {
  found = io.stat(path) else return false
  if found.kind is not :file or found.size != text.size { return false }
  held = io.read(path) catch io.Error { reason: :denied, .. } { return false }
  held == text.bytes
}

// Fails where `save_text` would refuse the name, but changes nothing.
fn check_not_taken(text: Str, path: Path) {
  claim if succeeds {
    io.exists(path) returned false
      or already_holds(path, text) returned true
      or is_special(path) returned true
  }

  if io.exists(path) and not already_holds(path, text) and not is_special(path) {
    fail Failure.name_taken
  }
}

fn save_text(text: Str, path: Path) {
  // Trying this first means that two runs can't both find the name free.
  io.save_new(path, text) catch io.Error { reason: :exists, .. } {
    if already_holds(path, text) { return }
    if not is_special(path) { fail Failure.name_taken }
    io.save(path, text)
  }
}

// Unlike `io.is_same_file`, this also works on files that don't exist yet.
fn is_one_file(first: Path, second: Path) -> Bool {
  io.is_same_file(first, second) or (io.is_within(first, second) and io.is_within(second, first))
}

// Whether this is a link to something that's missing, or is in a circle of links.
fn leads_nowhere(path: Path) -> Bool {
  if io.stat_no_follow(path)?.kind != :link { return false }
  target = io.stat(path) catch io.Error { reason: :invalid, .. } { return true }
  target is none
}

// Fails if this name won't do for any tune.
fn check_name(path: Path, out: Path) {
  if leads_nowhere(path) { fail Failure.name_taken }

  // The sound is saved through a link, even to a file that isn't there yet.
  sound_file = if leads_nowhere(out) { file_details.resolve_link(out) } else { out }
  if is_one_file(path, sound_file) { fail Failure.one_file_for_both }
}

// Whether this is the round that was chosen, and the tune that was read with all its repairs made.
spec fn is_outcome(options: Options, song: Tune, repaired: Tune, round: Round) -> Bool {
  choose_round(song, spacings.ranked(song, options.groups), options) returns chosen
    and round == chosen
    and repaired == repairs.applied(song, repairs.suggest(song, round, options.changes).made)
}

spec fn writes_what_was_sung(text: [u8]) -> Bool {
  Recording.new called
    and every Recording.new(sung, _) returned _ { text == notation.write(sung).bytes }
}

fn run(options: Options) {
  // The WAV and the list of clashes are both of that tune and that round.
  claim before Recording.new(sung, round) {
    any read_tune(_, _) returned song { is_outcome(options, song, sung, round) }
  }

  claim before report.clash_list(listed, round, found) {
    found == clashes.find(listed, round)
      and any read_tune(_, _) returned song { is_outcome(options, song, listed, round) }
  }

  // The text that's saved is written from the tune that was recorded, after the WAV.
  claim before io.save_new(_, text, _) { write_sound returned _ and writes_what_was_sung(text) }
  claim before io.save(_, text, _) { write_sound returned _ and writes_what_was_sung(text) }
  claim if options.save_tune is none { io.save_new never called and io.save never called }
  claim if succeeds and options.save_tune is not none {
    io.save_new returned _ or io.save returned _ or already_holds returned true
  }

  // The WAV isn't touched until the name at --save-tune has been found fit for that text.
  claim before write_sound(_, _) {
    if options.save_tune is some(file) {
      any check_not_taken(text, path) returned _ {
        path == file.path() and writes_what_was_sung(text)
      }
    }
  }

  // The ranking and the changes begin from the tune as it was read.
  claim before report.ranking(rated, ratings, round) {
    ratings == spacings.ranked(rated, options.groups)
      and choose_round(rated, ratings, options) returns chosen
      and round == chosen
      and any read_tune(_, _) returned song { rated == song }
  }

  claim before report.changes(written, round, suggested) {
    suggested == repairs.suggest(written, round, options.changes)
      and is_outcome(options, written, repairs.applied(written, suggested.made), round)
      and any read_tune(_, _) returned song { written == song }
  }

  // The first verdict is on the tune as it was read, whatever is suggested. There's a second just
  // when something is, and it's on the repaired tune. Both are on the round that was chosen.
  claim before report.verdicts(as_written, with_changes) {
    any report.changes(written, round, suggested) returned _ {
      spacings.is_blend_of(score.timeline(written), round, as_written)
        and (with_changes is none) == suggested.made.is_empty()
        and if with_changes is some(blend) {
          spacings.is_blend_of(
            score.timeline(repairs.applied(written, suggested.made)),
            round,
            blend,
          )
        }
    }
  }

  out: Path = if options.out is some(file) { file.path() } else { "round.wav" }
  song = read_tune(options.tune.path(), out)
  if options.save_tune is some(file) {
    check_name(file.path(), out) catch io.Error(e) { fail Failure.write_failed("{e}") }
  }

  // Ranking a huge tune is slow, so don't start if even the shortest round couldn't be saved.
  _ = recording.length(song, Round { groups: 2, spacing: 1 }) catch _ { fail Failure.too_long }

  ratings = spacings.ranked(song, options.groups)
  round = choose_round(song, ratings, options)
  suggested = repairs.suggest(song, round, options.changes)
  repaired = repairs.applied(song, suggested.made)
  sound = Recording(repaired, round) catch _ { fail Failure.too_long }
  if options.save_tune is some(file) {
    check_not_taken(notation.write(repaired), file.path()) catch io.Error(e) {
      fail Failure.write_failed("{e}")
    }
  }

  var saved = save_sound(sound, round, out)
  if options.save_tune is some(file) {
    save_text(notation.write(repaired), file.path()) catch io.Error(e) {
      fail Failure.write_failed("{e}")
    }

    saved += report.saved_tune(file.text(), suggested.made.size)  // A Path prints without any /./
  }

  as_written = spacings.blend(score.timeline(song), round)
  with_changes = suggested.made.last().map(last => spacings.blend(score.timeline(last.tune), round))
  sections = [
    report.summary(song),
    report.ranking(song, ratings, round),
    report.changes(song, round, suggested),
    report.clash_list(repaired, round, clashes.find(repaired, round)),
    report.verdicts(as_written, with_changes) + saved,
  ]
  io.with_stdout(add => add(sections.join("\n"))) catch e {
    fail Failure.write_failed("the report is incomplete: {e}")
  }
}

fn report_error(exit_code: u8, message: Str) -> u8 {
  io.report(exit_code, "round: {system.unquoted_line(message)}")
}

fn main() -> u8 {
  options = cli.read<Options>("round") catch e { return cli.report(e) }
  run(options) catch failure {
    return match failure {
      :bad_tune(message) => report_error(1, message)
      :too_long => report_error(1, "the round is too long for a WAV, which holds about 6.7 hours")
      :out_is_tune => report_error(2, "the sound would overwrite the tune, so choose another --out")
      :out_may_be_tune => report_error(2, "--out isn't a WAV and may be a tune, so choose another")
      :name_taken =>
        report_error(2, "--save-tune needs a new name, since it never replaces anything")
      :one_file_for_both =>
        report_error(2, "the tune would overwrite the sound, so --save-tune needs a new name")
      :read_failed(message) => report_error(2, message)
      :write_failed(message) => report_error(3, message)
    }
  }

  0
}
