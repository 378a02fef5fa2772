// Remembers the files that were seen being written under their final names, since a listing can't
// tell them from those that were renamed into place.
//
// Each has a mark that holds its change time. A rename sets that time, and so spoils the mark.
import io
import system
import ./spool { Spool }

pub fn mark(folder: Spool, name: Str, changed: system.FileTime) {
  io.save("{folder.unrenamed()}/{name}", "{changed}", durable: false)
}

// Returns the files that have no valid mark, and removes the marks that no longer apply.
pub fn leave_out(
  folder: Spool,
  take files: Map<Text, system.FileTime>,
) -> Map<Text, system.FileTime> {
  for name in io.list_names(folder.unrenamed()) {
    path: Path = "{folder.unrenamed()}/{name}"
    if files.get(name) is some(changed) and io.read(path) == "{changed}".bytes {
      files.swap_remove(name)
    } else {
      io.remove(path, durable: false)
    }
  }

  files
}
