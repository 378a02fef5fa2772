fn after(changes: [(unix.ChangeKind, Str, Int)]) -> Drafts {
  var drafts = Drafts.new()
  for (change, name, move_id) in changes { drafts.note(change, name, move_id) }
  drafts
}

fn with_open_file() -> Drafts { after([(:created, "a", 0), (:written, "a", 0)]) }

test "a link, or a closed file that's given a modification time, isn't open" {
  expect not after([(:created, "a", 0)]).is_open("a")
  expect not after([(:created, "a", 0), (:closed_after_write, "a", 0), (:written, "a", 0)])
    .is_open("a")
}

test "a file no longer counts as open once it's closed or gone, or changes were lost" {
  var drafts = with_open_file()
  expect drafts.is_open("a")
  change =
    each(unix.ChangeKind.closed_after_write, :removed, :moved_away, :moved_here, :events_lost)
  drafts.note(change, "a", 1)
  expect not drafts.is_open("a")
}

test "a file that's moved in isn't mistaken for an open one that was moved out" {
  var drafts = with_open_file()
  drafts.note(:moved_away, "a", 1)
  move_id = each(1, 2)
  drafts.note(:moved_here, "b", move_id)
  expect drafts.is_open("b") == (move_id == 1)
}
