import system { FakeDisk }

fn disk_with_accounts() -> FakeDisk {
  var disk = FakeDisk.new()
  disk.files["/etc/passwd"] = "root:x:0:0\nlp:x:7:7\nwww:x:33:33\n\nann:x:1000:7:Ann\n".bytes
  disk
}

with Fs, Disk, FileInfo, FileControl = disk_with_accounts()

fn user_and_name(owner_id: Int, file_name: Str) -> (Text, Text) {
  FrontEnds { names: ["www"], spooler_id: 7 }.user_and_name(owner_id, file_name)
}

fn user_for(owner_id: Int, file_name: Str) -> Text { user_and_name(owner_id, file_name).0 }

test "a job belongs to its file's owner, by name or else by number" {
  expect user_for(1000, "essay") == "ann" and user_for(1001, "essay") == "1001"
}

test "only a front end can name another user" {
  expect user_for(each(0, 7, 33), "bo@essay@2") == "bo"
  expect user_for(1000, "bo@essay") == "ann"
}

test "a front end that names nobody has the job itself" {
  expect user_for(33, each("essay", "@essay")) == "www"
}

test "only the user that a front end names is cut from a file's name" {
  expect user_and_name(33, "bo@essay@2").1 == "essay@2"
  expect user_and_name(33, "@essay").1 == "@essay"
  expect user_and_name(1000, "bo@essay").1 == "bo@essay"
}
