// Remembers the files that were seen being written under their final names, since a listing can't
// tell them from those that were renamed into place.
//
// Each has a mark under its name, which holds the file's identity. It doesn't say how the file
// looked, since a chmod can leave the same trace as a rename away and back.
import io
import json
import ./identity { Identity }
import ./spool { Spool }

// The mark is synced, since a power cut is just what leaves such a file half written.
pub fn mark(folder: Spool, name: Str) {
  now = identity.look_at(folder, name) else return
  log_ignored(name)
  io.save(folder.mark_file(name), json.encode(now))
}

// Fills in what the mark lacks, and returns false if its file no longer has the name. By the time
// that a change is read, another file may have been renamed there, and that mustn't get the mark.
pub fn renew(folder: Spool, name: Str) -> ignorable Bool {
  claim if succeeds and not result {
    last identity.look_at(_, name) returned found
      and (found is none
        or (found is some(file) and last io.read returned held and not still_holds(held, file)))
  }

  now = identity.look_at(folder, name) else return false
  path = folder.mark_file(name)
  saved = io.read(path) catch io.Error { reason: :missing, .. } { [] }
  if not still_holds(saved, now) { return false }
  if saved.is_empty() { log_ignored(name) }

  // The time of creation can't always be read, so one that's known is kept.
  text = json.encode(now)
  if decode(saved)?.created is none and saved != text.bytes { io.save(path, text) }
  true
}

// This is synced too, or a power cut could make the file wait for another rename. Most names have
// no mark, and don't wait for the disk.
pub fn unmark(folder: Spool, name: Str) {
  // No power cut can bring the file back without its mark.
  claim before io.remove(_, _) {
    last io.sync(synced) returned _ and synced.display() == folder.incoming().display()
  }

  if not io.exists(folder.mark_file(name)) { return }
  io.sync(folder.incoming())
  io.remove(folder.mark_file(name))
}

// Brings the marks up to date after a time in which changes weren't seen, and returns the names
// that are still marked.
pub fn review(folder: Spool) -> Set<Text> {
  // No mark is relied on until it's on the disk.
  claim before renew(_, _) {
    any io.sync(synced) returned _ { synced.display() == folder.unrenamed().display() }
  }

  claim before unmark(_, name) { last renew(_, name) returned false }

  io.sync(folder.unrenamed())  // A run that was killed may not have synced its last change.
  var marked = Set<Text>()
  for name in io.list_names(folder.unrenamed()) {
    if renew(folder, name) {
      log_ignored(name)
      marked.add(name)
    } else {
      unmark(folder, name)
    }
  }

  marked
}

fn decode(saved: [u8]) -> Identity? {
  json.decode_saved<Identity>(saved) catch _ { none }
}

fn still_holds(saved: [u8], now: Identity) -> Bool {
  claim if decode(saved) is some(held) { result == not held.is_outdated_by(now) }

  earlier = decode(saved) else {
    // An early version's mark is just the change time, which only rules out a file made since.
    return not (saved.to_int() is some(changed) and now.created is some(made) and made > changed)
  }

  not earlier.is_outdated_by(now)
}

fn log_ignored(name: Str) {
  Log.line("ignoring {name} until it's renamed, since it was written under its final name")
}
