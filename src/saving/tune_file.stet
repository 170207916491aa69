// The tune's text at --save-tune. It replaces nothing, and can't share the WAV's file.
//
// A run calls the three public functions in order. The two checks change nothing, and refuse a name
// as early as they can. Only `save` can tell for sure, since another run may take the name.
import io
import ./names

pub table Refusal | message: Str {
  name_taken      | "--save-tune needs a new name, since it never replaces anything"
  is_the_sound    | "the tune would overwrite the sound, so --save-tune needs a new name"
}

// Refuses a name that won't do for any tune, so that nobody waits for the ranking in vain.
pub fn check_before_ranking(path: Path, out: Path) {
  if names.leads_nowhere(path) { fail Refusal.name_taken }
  if names.would_save_to(out, path) { fail Refusal.is_the_sound }
}

// Refuses a name that won't do for this text, while the old WAV is still there.
pub fn check_before_sound(text: Str, path: Path) {
  claim if succeeds {
    io.exists(path) returned false
      or already_holds(path, text) returned true
      or names.is_stream_or_folder(path) returned true
  }

  if io.exists(path) { _ = allowed_occupant(text, path) }
}

pub fn save(text: Str, path: Path) {
  // Trying this first means that two runs can't both find the name free.
  io.save_new(path, text) catch io.Error { reason: :exists, .. } {
    match allowed_occupant(text, path) {
      :same_text => {}
      :stream_or_folder => io.save(path, text)  // This fails for a folder or a named pipe.
    }
  }
}

type AllowedOccupant = same_text | stream_or_folder

// Says what's at a name that isn't free, or fails if that makes the name taken.
fn allowed_occupant(text: Str, path: Path) -> AllowedOccupant {
  if already_holds(path, text) { return :same_text }
  if names.is_stream_or_folder(path) { return :stream_or_folder }
  fail Refusal.name_taken
}

fn already_holds(path: Path, text: Str) -> Bool {
  found = io.stat(path) else return false
  if found.kind is not :file or found.size != text.size { return false }
  held = io.read(path) catch io.Error { reason: :denied, .. } { return false }
  held == text.bytes
}
