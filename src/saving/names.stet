// Finds out what a file's name leads to. Nothing here changes a file.
import file_details
import io

// A pipe or a device is a stream. So is a name such as /dev/stdout that leads to an empty file,
// since that's what a shell's `> file` makes of it.
internal fn is_stream_or_folder(path: Path) -> Bool {
  claim if succeeds and result {
    any io.stat(asked) returned some(found) {
      asked == path
        and (found.kind is not :file or (found.size == 0 and is_stream_name(path.display())))
    }
  }

  found = io.stat(path) else return false
  found.kind is not :file or (found.size == 0 and is_stream_name(path.display()))
}

fn is_stream_name(name: Str) -> Bool {
  name is "/dev/stdout" | "/dev/stderr" or name.strip_prefix("/dev/fd/")?.to_u64() is not none
}

// Whether this is a link to something that's missing, or is in a circle of links.
internal fn leads_nowhere(path: Path) -> Bool {
  if io.stat_no_follow(path)?.kind != :link { return false }
  target = io.stat(path) catch io.Error { reason: :invalid, .. } { return true }
  target is none
}

// Whether a save at `out` would go to the file at `path`, even if that doesn't exist yet.
internal fn would_save_to(out: Path, path: Path) -> Bool {
  // A save goes through a link, even to a file that isn't there.
  target = if leads_nowhere(out) { file_details.resolve_link(out) } else { out }
  io.is_same_file(path, target) or (io.is_within(path, target) and io.is_within(target, path))
}
