fn at(seconds: Int) -> FileTime { FileTime.from_seconds(seconds) }

fn essay() -> Mark {
  details = Details { size: 5, modified: at(20), mode: 0o644, user: 7, group: 7, links: 1 }
  Mark { inode: 1, created: 10, details, changed: at(20) }
}

fn holds_for(now: Mark) -> Bool { still_holds(json.encode(essay()), now) }

test "only a later change time, with nothing else changed, is a rename" {
  expect holds_for(essay())
  expect not holds_for(Mark { ..essay(), changed: at(21) })

  // A power cut can undo a change.
  expect holds_for(Mark { ..essay(), changed: at(19) })
}

test "a new file with the same inode number is told apart if the disk says when it was created" {
  rewritten = Mark { ..essay(), details: Details { ..essay().details, size: 9 }, changed: at(30) }
  expect holds_for(rewritten)
  expect holds_for(Mark { ..rewritten, created: none })
  expect not holds_for(Mark { ..rewritten, created: 29 })
  expect not holds_for(Mark { ..rewritten, inode: 2, created: none })
}

test "an earlier version's mark holds until the change time is set" {
  expect still_holds("20000000000", essay())
  expect not still_holds("19000000000", essay())
}
