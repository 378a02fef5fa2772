// Remembers the files that were seen being written under their final names, since a listing can't
// tell them from those that were renamed into place.
//
// Each has a mark under its name, which says which file it is. It doesn't say how the file looked,
// since a chmod can leave the same trace as a rename away and back.
import file_details
import io
import json { Json }
import ./leases
import ./spool { Spool }

pub data Mark {
  inode: Int,
  created: Int?,  // Inode numbers are reused at once. Not every disk gives a time of creation.
}

pub Mark is Json {
  is_saved = true
  removed = ["details", "changed"]
}

// Whether `now` is known to be another file.
pub fn Mark.is_outdated_by(self, now: Mark) -> Bool {
  // Whatever has been done to it, a file stays marked if it could be the same one.
  claim if now.inode == @inode
      and (now.created == @created or now.created is none or @created is none) {
    not result
  }

  // One that the disk tells apart isn't held up.
  claim if now.inode != @inode { result }
  claim if @created is some(first) and now.created is some(second) and first != second { result }

  if now.inode != @inode { return true }
  @created is some(first) and now.created is some(second) and first != second
}

// Returns none for a file that's gone, or a folder.
pub fn look_at(folder: Spool, name: Str) -> Mark? {
  found = try file_details.metadata(folder.incoming_file(name), follow: false)
  if found.kind is :folder { return none }
  Mark { inode: found.inode, created: creation_time(folder, name) }
}

// Without this time, a new file may be taken for the marked one. That only leaves it waiting, so
// any failure is passed over.
fn creation_time(folder: Spool, name: Str) -> Int? {
  incoming = io.Folder.open_to_read(folder.incoming()) catch _ { return none }
  file = leases.open_within(leases.short_limit, () => incoming.open(name)) catch _ { return none }
  :ok(identity) = FileInfo.id_of(file.handle) else return none
  identity.created
}

// The mark is synced, since a power cut is just what leaves such a file half written.
pub fn mark(folder: Spool, name: Str) {
  now = look_at(folder, name) else return
  log_ignored(name)
  io.save(folder.mark_file(name), json.encode(now))
}

// Fills in what the mark lacks, and returns false if its file no longer has the name. By the time
// that a change is read, another file may have been renamed there, and that mustn't get the mark.
pub fn renew(folder: Spool, name: Str) -> ignorable Bool {
  claim if succeeds and not result {
    last look_at(_, name) returned found
      and (found is none
        or (found is some(file) and last io.read returned held and not still_holds(held, file)))
  }

  now = look_at(folder, name) else return false
  path = folder.mark_file(name)
  saved = io.read(path) catch io.Error { reason: :missing, .. } { [] }
  if not still_holds(saved, now) { return false }
  if saved.is_empty() { log_ignored(name) }

  // The time of creation can't always be read, so one that's known is kept.
  text = json.encode(now)
  if decode(saved)?.created is none and saved != text.bytes { io.save(path, text) }
  true
}

// This is synced too, or a power cut could make the file wait for another rename. Most names have
// no mark, and don't wait for the disk.
pub fn unmark(folder: Spool, name: Str) {
  // No power cut can bring the file back without its mark.
  claim before io.remove(_, _) {
    last io.sync(synced) returned _ and synced.display() == folder.incoming().display()
  }

  if not io.exists(folder.mark_file(name)) { return }
  io.sync(folder.incoming())
  io.remove(folder.mark_file(name))
}

// Brings the marks up to date after a time in which changes weren't seen, and returns the names
// that are still marked.
pub fn review(folder: Spool) -> Set<Text> {
  // No mark is relied on until it's on the disk.
  claim before renew(_, _) {
    any io.sync(synced) returned _ { synced.display() == folder.unrenamed().display() }
  }

  claim before unmark(_, name) { last renew(_, name) returned false }

  io.sync(folder.unrenamed())  // A run that was killed may not have synced its last change.
  var marked = Set<Text>()
  for name in io.list_names(folder.unrenamed()) {
    if renew(folder, name) {
      log_ignored(name)
      marked.add(name)
    } else {
      unmark(folder, name)
    }
  }

  marked
}

fn decode(saved: [u8]) -> Mark? {
  json.decode_saved<Mark>(saved) catch _ { none }
}

fn still_holds(saved: [u8], now: Mark) -> Bool {
  claim if decode(saved) is some(held) { result == not held.is_outdated_by(now) }

  earlier = decode(saved) else {
    // An early version's mark is just the change time, which only rules out a file made since.
    return not (saved.to_int() is some(changed) and now.created is some(made) and made > changed)
  }

  not earlier.is_outdated_by(now)
}

fn log_ignored(name: Str) {
  Log.line("ignoring {name} until it's renamed, since it was written under its final name")
}
