// Tells one file in incoming/ from another that has had the same name.
import file_details
import io
import json { Json }
import ./leases
import ./spool { Spool }

pub data Identity {
  inode: Int,
  created: Int?,  // Inode numbers are reused at once. Not every disk gives a time of creation.
}

// This is how a mark is saved.
pub Identity is Json {
  is_saved = true
  removed = ["details", "changed"]
}

// Whether `now` is known to be another file.
pub fn Identity.is_outdated_by(self, now: Identity) -> Bool {
  // Whatever has been done to it, a file counts as the same one if it could be.
  claim if now.inode == @inode
      and (now.created == @created or now.created is none or @created is none) {
    not result
  }

  // One that the disk tells apart isn't held up.
  claim if now.inode != @inode { result }
  claim if @created is some(first) and now.created is some(second) and first != second { result }

  if now.inode != @inode { return true }
  @created is some(first) and now.created is some(second) and first != second
}

// Returns none for a file that's gone, or a folder.
pub fn look_at(folder: Spool, name: Str) -> Identity? {
  found = try file_details.metadata(folder.incoming_file(name), follow: false)
  if found.kind is :folder { return none }
  Identity { inode: found.inode, created: creation_time(folder, name) }
}

// Without this time, a new file may be taken for the old one. That only leaves it waiting, so
// any failure is passed over.
fn creation_time(folder: Spool, name: Str) -> Int? {
  incoming = io.Folder.open_to_read(folder.incoming()) catch _ { return none }
  file = leases.open_within(leases.short_limit, () => incoming.open(name)) catch _ { return none }
  :ok(id) = FileInfo.id_of(file.handle) else return none
  id.created
}
