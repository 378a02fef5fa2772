fn after(changes: [(unix.ChangeKind, Str)]) -> KnownFiles {
  var known = KnownFiles.new()
  for (change, name) in changes { known.note(change, name, 0) }
  known
}

fn with_open_file() -> KnownFiles { after([(:created, "a"), (:written, "a")]) }

test "files are listed in the order that they were renamed" {
  known = after([(:moved_here, "c"), (:moved_here, "b"), (:moved_here, "a"), (:removed, "c")])
  expect known.oldest_first() == ["b", "a"]
}

test "a temporary name never arrives" {
  expect after([(:moved_here, each("a.tmp", ".tmp", ".a.Xy12"))]).arrivals.is_empty()
  expect after([(:moved_here, "a.tmp.txt")]).arrivals.has("a.tmp.txt")
}

test "a file that's written in place doesn't arrive, even over one that had" {
  known = after([(:moved_here, "a"), (:created, "a"), (:written, "a"), (:closed_after_write, "a")])
  expect known.arrivals.is_empty()
}

test "a file that's written after its rename is incomplete until it's closed" {
  var known = after([(:moved_here, "a"), (:written, "a")])
  expect not known.may_take("a", none)
  known.note(:closed_after_write, "a", 0)
  expect known.may_take("a", none)
}

test "a listing replaces the arrivals, but doesn't forget that one is being written" {
  var known = after([(:moved_here, "gone"), (:moved_here, "open"), (:written, "open")])
  known.start_over(["new", "draft.tmp", "open"])
  expect known.oldest_first() == ["new", "open"]
  expect not known.may_take("open", none) and known.may_take("new", none)
}

test "a write alone only counts for the arrival that it came after" {
  var known = after([(:moved_here, "a"), (:written, "a")])
  known.start_over([])
  known.start_over(["a"])
  expect known.may_take("a", none)
}

test "a link, or a closed file that's given a modification time, isn't open" {
  expect not after([(:created, "a")]).seems_open("a")
  expect not after([(:created, "a"), (:closed_after_write, "a"), (:written, "a")]).seems_open("a")
}

test "a file no longer counts as open once it's closed or gone" {
  var known = with_open_file()
  expect known.seems_open("a")
  if each(false, true) { known.note(:events_lost, "", 0) }
  known.note(each(unix.ChangeKind.closed_after_write, :removed, :moved_away, :moved_here), "a", 1)
  expect not known.seems_open("a")
}

test "after lost changes, a rename ends the wait unless the file has been written to since" {
  var known = with_open_file()
  known.note(:events_lost, "", 0)
  expect known.seems_open("a")
  is_written = each(false, true)
  if is_written { known.note(:written, "a", 0) }
  known.note(:moved_away, "a", 1)
  known.note(:moved_here, "b", 1)
  expect known.seems_open("b") == is_written
}

test "a file under a temporary name no longer counts as open once changes were lost" {
  known = after([(:created, "a.tmp"), (:written, "a.tmp"), (:events_lost, "")])
  expect not known.seems_open("a.tmp")
}

test "a file that's moved in isn't mistaken for an open one that was moved out" {
  var known = with_open_file()
  known.note(:moved_away, "a", 1)
  move_id = each(1, 2)
  known.note(:moved_here, "b", move_id)
  expect known.seems_open("b") == (move_id == 1)
}
