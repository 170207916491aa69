// The WAV at --out. It may replace an old WAV or an empty file, but nothing that could be a tune.
//
// As the tune is read, `check_not_named` or `check_not_opened` refuses the tune's own file. Then
// `save` looks at what the file holds, both before the mixing and after it.
import file_changes
import io
import ./names
import ../recording { Recording }

pub table Refusal | message: Str {
  is_the_tune     | "the sound would overwrite the tune, so choose another --out"
  may_be_a_tune   | "--out isn't a WAV and may be a tune, so choose another"
}

// For a tune that's read by name, which may be another name for the same file.
pub fn check_not_named(out: Path, tune: Path) {
  if io.is_same_file(tune, out) { fail Refusal.is_the_tune }
}

// For a tune that comes through `< file`.
pub fn check_not_opened(out: Path, tune: io.File) {
  if io.stat(out) is some(target) and target.is_same_file(tune.stat()) { fail Refusal.is_the_tune }
}

pub fn save(sound: Recording, out: Path) {
  claim if succeeds {
    io.save_with returned _ or file_changes.save_by_writer returned _
  }

  // However long the mixing and the disk take, the file is looked at once they're done.
  claim if succeeds {
    Recording.write_wav returned _
      and after Recording.write_wav returned _ { last holds_no_tune(out) returned true }
      and after file_changes.Writer.sync returned _ { last holds_no_tune(out) returned true }
  }

  check_no_tune(out)

  // A Writer can't be /dev/null.
  if names.is_stream_or_folder(out) {
    return io.save_with(out, add => {
      sound.write_wav(add)
      check_no_tune(out)
    })
  }

  file_changes.save_by_writer(out, writer => {
    sound.write_wav(bytes => writer.add(bytes))
    writer.sync()  // Otherwise the save would do this after the check, and it can take seconds.
    check_no_tune(out)
  })
}

fn check_no_tune(out: Path) {
  if not holds_no_tune(out) { fail Refusal.may_be_a_tune }
}

// Whether the file is missing, empty, a WAV, or a device such as /dev/null.
fn holds_no_tune(path: Path) -> Bool {
  claim if succeeds and result { had_nothing_to_lose(path) or began_as_wav(path) }

  found = io.stat(path) else return true
  if found.kind is not :file or found.size == 0 { return true }
  start = io.open(path).read_exact(0, 12) else return false
  start.starts_with("RIFF") and start.ends_with("WAVE")
}

spec fn had_nothing_to_lose(path: Path) -> Bool {
  any io.stat(asked) returned stat {
    asked == path and if stat is some(found) { found.kind is not :file or found.size == 0 }
  }
}

spec fn began_as_wav(path: Path) -> Bool {
  any io.File.read_exact(file, at, _) returned got {
    file.name == path.display()
      and at == 0
      and got is some(start)
      and start.size == 12
      and start.starts_with("RIFF")
      and start.ends_with("WAVE")
  }
}
