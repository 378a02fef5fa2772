import clock { FakeRandom }
import exec { FakeExec, FakeStreams, Script, Scripts }
import net
import system { Disks, FakeDisk, FakeLog }
import ./startup

fn printers() -> FakeExec {
  var fake = FakeExec.new()
  fake.register("lp", Script { steps: [:sleep(10s)] })
  fake.register("jammed", Script { code: 3 })
  fake
}

with Fs, Disk, Disks, FileInfo, FileControl = FakeDisk.new(),
  Exec, Scripts = printers(),
  Net = FakeStreams.new(),
  Random = FakeRandom.new(),
  Log = FakeLog.new()

fn print_three_jobs(program: Setting) {
  folder = Spool.at("spool")
  _locks = startup.set_up(folder)
  var journal = Journal.open(folder.journal())
  for id in 1..=3 {
    Fs.files["spool/state/jobs/{id}/doc"] = "hello".bytes
    _ = journal.record(_ => :queued(Job { id, user: "ann", name: "doc", pages: 1 }))
  }

  tasks.limit_waits(
    1h,
    () => run(folder, journal, Printer.find(program, []), none, tasks.Notify.new()),
  )
}

// Counts the records of a kind that have been written, and then synced.
fn count_on_disk(kind: Str) -> Int {
  last_sync = Disk.sync_yielding.calls.last_where(call => call.result is some(:done)) else return 0
  FileControl.append.calls.count(
    call => call.start_index < last_sync.start_index and call.args.data.contains("\"{kind}\"")
  )
}

test "before a job is sent, its start and every earlier job's outcome are on the disk" {
  print_three_jobs(each("lp", "jammed"))
  expect Exec.spawn.calls.size == 3 and count_on_disk("finished") == 3
  expect before Exec.spawn(_, _) { count_on_disk("finished") == Exec.spawn.calls.size }
  expect before Exec.spawn(_, _) { count_on_disk("started") == Exec.spawn.calls.size + 1 }
}

test "a job whose command is lost track of isn't called printed, and keeps its file" {
  Exec.wait.answer_next(:closed)
  print_three_jobs("lp")
  expect count_on_disk("unknown") == 1 and count_on_disk("printed") == 2
  expect Fs.files.has("spool/state/jobs/1/doc") and not Fs.files.has("spool/state/jobs/2/doc")
}
