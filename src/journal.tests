import clock { FakeRandom }
import system { FakeDisk }
import tasks
import ./fair_share { Copies }
import ./jobs { Job }

fn disk_with_journal() -> FakeDisk {
  var disk = FakeDisk.new()
  disk.files["journal"] = []
  disk
}

with Fs, Disk, FileInfo, FileControl = disk_with_journal(), Random = FakeRandom.new()

fn Journal.submit(edit self, name: Str = "doc", copies: Copies = 1) {
  _ = @record(queues => :queued(Job { id: queues.next_id, user: "ann", name, pages: 1, copies }))
}

fn journal_of(count: Int) -> Journal {
  var journal = Journal.open("journal")
  for _ in 0..count { journal.submit() }
  journal
}

fn saved_ids() -> List<Int> { Journal.open("journal").queues.waiting.keys() }

test "a job reads back after a power cut, whatever its name and copies" (
  name: Text,
  copies: Copies,
) {
  var journal = journal_of(0)
  journal.submit(name, copies)
  Disk.restart(0)
  saved = Journal.open("journal").queues
  expect saved.waiting[1].name == name and saved.waiting[1].copies == copies
}

test "writers see each other's events, even when they write at once" {
  simulate(only: [], () => { _ = tasks.map_index(3, _ => journal_of(2).end) })
  expect saved_ids() == [1, 2, 3, 4, 5, 6]
}

test "a record that a crash cut short is dropped, and then written over" {
  first_end = journal_of(1).end
  second_end = journal_of(1).end
  size = each(first_end..second_end)
  Fs.files["journal"].truncate(size)
  expect saved_ids() == [1]
  _ = journal_of(2)
  expect saved_ids() == [1, 2, 3]
}

test "a record that a killed writer didn't sync is synced before anything is decided" {
  var journal = journal_of(1)
  line = encode(Record { time: Clock.now(), event: :cancelled(1) })
  io.open_to_write("journal").add(line)
  _ = journal.record(_ => none)
  Disk.restart(each(0..10))
  expect saved_ids() == []
}

test "damage before the last line is refused" {
  first_end = journal_of(1).end
  _ = journal_of(2)
  offset = each(0..first_end)
  Fs.files["journal"][offset] ^= 1
  expect saved_ids() fails Damaged { offset: 0, .. }
}

test "a record that contradicts the earlier ones is refused" {
  line = encode(Record { time: Clock.now(), event: :started(1) })
  Fs.files["journal"].extend(line)
  expect saved_ids() fails Damaged { .. }
}

test "a whole record that can't be understood is refused, and not cut off" {
  body = `{"time":"2027-03-01T09:00:00Z","event":"from_a_later_version"}`
  Fs.files["journal"].extend("{checksum(body)} {body}\n")
  expect saved_ids() fails Damaged { offset: 0, .. }
}

test "a journal that's emptied while it's in use is refused" {
  var journal = journal_of(2)
  Fs.files["journal"] = []
  expect journal.submit() fails Damaged { .. }
}

test "an event that can't be saved doesn't happen" {
  var journal = journal_of(1)
  Fs.failing_syncs = 1
  expect journal.submit() fails io.Error { .. }
  expect journal.queues.next_id == 2 and saved_ids() == [1]
}
