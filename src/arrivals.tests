fn after(changes: [(unix.ChangeKind, Str)]) -> Arrivals {
  var arrivals = Arrivals.new()
  for (change, name) in changes { arrivals.note(change, name) }
  arrivals
}

test "files are listed in the order that they were renamed" {
  arrivals = after([(:moved_here, "c"), (:moved_here, "b"), (:moved_here, "a"), (:removed, "c")])
  expect arrivals.oldest_first() == ["b", "a"]
}

test "a temporary name never arrives" {
  expect after([(:moved_here, each("a.tmp", ".tmp", ".a.Xy12"))]).by_name.is_empty()
  expect after([(:moved_here, "a.tmp.txt")]).by_name.has("a.tmp.txt")
}

test "a file that's written in place doesn't arrive, even over one that had" {
  arrivals =
    after([(:moved_here, "a"), (:created, "a"), (:written, "a"), (:closed_after_write, "a")])
  expect arrivals.by_name.is_empty()
}

test "a file that's written after its rename is incomplete until it's closed" {
  var arrivals = after([(:moved_here, "a"), (:written, "a")])
  expect arrivals.by_name["a"].is_being_written
  arrivals.note(:closed_after_write, "a")
  expect not arrivals.by_name["a"].is_being_written
}

test "a listing replaces the arrivals, but doesn't forget that one is being written" {
  var arrivals = after([(:moved_here, "gone"), (:moved_here, "open"), (:written, "open")])
  arrivals.start_over(["new", "draft.tmp", "open"])
  expect arrivals.oldest_first() == ["new", "open"]
  expect arrivals.by_name["open"].is_being_written and not arrivals.by_name["new"].is_being_written
}
