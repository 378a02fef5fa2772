import system { FakeDisk }

with Fs, Disk, FileInfo, FileControl = FakeDisk.new()

fn essay() -> Identity { Identity { inode: 1, created: 10 } }

fn holds_for(now: Identity) -> Bool { still_holds(json.encode(essay()), now) }

test "a new file with the same inode number is told apart if the disk says when it was created" {
  expect holds_for(essay())
  expect holds_for(Identity { inode: 1, created: none })
  expect not holds_for(Identity { inode: 1, created: 29 })
  expect not holds_for(Identity { inode: 2, created: none })
}

test "a mark that also says how the file looked still holds for just that file" {
  details = `{"size":5,"modified":"20","mode":420,"user":7,"group":7,"links":1}`
  saved = `{"inode":1,"created":10,"details":` + details + `,"changed":"20"}`
  expect still_holds(saved, essay())
  expect not still_holds(saved, Identity { inode: 1, created: 29 })
  expect not still_holds(saved, Identity { inode: 2, created: 10 })
}

test "a mark that's just a change time holds unless the file was created later" {
  expect still_holds(each("10", "20"), essay())
  expect still_holds("9", Identity { inode: 1, created: none })
  expect not still_holds("9", essay())
}

test "a mark that can't be read holds" { expect still_holds(each("", `{"inode":`), essay()) }

test "a mark keeps its time of creation when that can't be read" {
  folder = Spool.at("spool")
  Fs.files["spool/incoming/essay"] = []
  now = identity.look_at(folder, "essay") else panic("it's gone")
  saved = json.encode(Identity { ..now, created: 10 })
  Fs.files["spool/state/unrenamed/essay"] = copy saved.bytes
  expect now.created is none and renew(folder, "essay")
  expect io.read_text(folder.mark_file("essay")) == saved
}
