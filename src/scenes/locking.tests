// Only one spooler can use a folder.
import io
import tasks
import server/scenarios { wait }
import ../main {
  admin, as_user, check_every_job_is_accounted_for, print_time, sent, start_spooler, stop, submit,
  with_machine,
}

with scenarios

test "a second spooler refuses to start" {
  with_machine(() => {
    _ = start_spooler()
    second = start_spooler()
    expect second.exit_code() == 1
    expect second.stderr() == "spooler: another spooler is using this folder\n"
  })
}

test "a second spooler is refused though the lock was removed, and the first carries on" {
  with_machine(() => {
    first = start_spooler()
    for name in ["ann@a", "ann@b"] { submit(name) }
    as_user(() => io.remove("spool/state/lock"))
    second = start_spooler()
    expect second.exit_code() == 1 and sent() == "ann@a"
    expect second.stderr() == "spooler: another spooler is using this folder\n"
    wait(print_time * 2)
    stop(first)
    expect first.stderr() == "job 1 of ann: printed\njob 2 of ann: printed\n"
  })
}

type Phase = idle | printing | stopping
type LockMishap = removed | moved | replaced

test "whatever is done to the lock and whenever, one spooler prints the jobs one at a time" {
  with_machine(() => {
    first = start_spooler()
    phase = each(Phase.all)
    if phase is not :idle { submit("ann@a") }
    if phase is :stopping { first.signal(:term) }
    mishap = each(LockMishap.all)
    as_user(() => match mishap {
      :removed => io.remove("spool/state/lock")
      :moved => io.rename("spool/state/lock", "spool/lock.old")
      :replaced => io.save("spool/state/lock", "")
    })

    others = tasks.map_index(2, _ => start_spooler())
    expect others.all(other => other.exit_code() == 1)
    if phase is :idle { submit("ann@a") }
    submit("ann@b")
    expect sent() == "ann@a"

    stop(first)
    check_every_job_is_accounted_for(["ann@a", "ann@b"])
    expect admin("history").stdout.count("  printed\n") == 2
  })
}
