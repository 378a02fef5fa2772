fn after(changes: [(unix.ChangeKind, Str, Int)]) -> Drafts {
  var drafts = Drafts.new()
  for (change, name, move_id) in changes { drafts.note(change, name, move_id) }
  drafts
}

fn with_open_file() -> Drafts { after([(:created, "a", 0), (:written, "a", 0)]) }

test "a link, or a closed file that's given a modification time, isn't open" {
  expect not after([(:created, "a", 0)]).is_open("a")
  expect not after([(:created, "a", 0), (:closed_after_write, "a", 0), (:written, "a", 0)])
    .is_open("a")
}

test "a file no longer counts as open once it's closed or gone" {
  var drafts = with_open_file()
  expect drafts.is_open("a")
  if each(false, true) { drafts.note(:events_lost, "", 0) }
  drafts.note(each(unix.ChangeKind.closed_after_write, :removed, :moved_away, :moved_here), "a", 1)
  expect not drafts.is_open("a")
}

test "after lost changes, a rename ends the wait unless the file has been written to since" {
  var drafts = with_open_file()
  drafts.note(:events_lost, "", 0)
  expect drafts.is_open("a")
  is_written = each(false, true)
  if is_written { drafts.note(:written, "a", 0) }
  drafts.note(:moved_away, "a", 1)
  drafts.note(:moved_here, "b", 1)
  expect drafts.is_open("b") == is_written
}

test "a file under a temporary name no longer counts as open once changes were lost" {
  drafts = after([(:created, "a.tmp", 0), (:written, "a.tmp", 0), (:events_lost, "", 0)])
  expect not drafts.is_open("a.tmp")
}

test "a file that's moved in isn't mistaken for an open one that was moved out" {
  var drafts = with_open_file()
  drafts.note(:moved_away, "a", 1)
  move_id = each(1, 2)
  drafts.note(:moved_here, "b", move_id)
  expect drafts.is_open("b") == (move_id == 1)
}
