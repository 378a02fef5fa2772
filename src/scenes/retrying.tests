// A job that failed or was interrupted can be queued again once, with its whole document.
import exec { Script }
import io
import tasks
import server/scenarios {
  CommandResult, HostProcess, check_concurrent, power_loss, read_file, remove_file, set_disk_fault,
  start_command, wait, write_file,
}
import ../main {
  admin, as_user, is_paused_after, jammed, kept_folders, pause_line, pause_on_dead_printer,
  print_time, queued_again, recover_and_die, sent, sent_ids, start_spooler, stop, submit, succeed,
  waiting_ids, with_machine,
}

with scenarios

test "a dead printer's jobs are retried, and take their turns with the rest once it's mended" {
  with_machine(() => {
    pause_on_dead_printer()
    stdout = queued_again(1, 7) + queued_again(5, 8) + queued_again(2, 9)
    expect admin("retry 1 5 2") == CommandResult { stdout }
    wait(print_time)
    expect sent_ids() == "1 5 2" and kept_folders() == "3 4 6 7 8 9"
    expect read_file("spool/state/jobs/8/bob@5") == "from bob@5"

    Exec.register("lp", Script {})
    succeed("resume")
    wait(2s)
    expect sent_ids() == "1 5 2 6 3 8 4 7 9" and kept_folders() == ""
    expect admin("history").stdout == """
      JOB  USER  PAGES  ENDED                 NAME   OUTCOME
        1  ann       1  2027-03-01T09:00:07Z  ann@1  failed: exit code 1 (retried as job 7)
        5  bob       1  2027-03-01T09:00:07Z  bob@5  failed: exit code 1 (retried as job 8)
        2  ann       1  2027-03-01T09:00:07Z  ann@2  failed: exit code 1 (retried as job 9)
        6  bob       1  2027-03-01T09:02:10Z  bob@6  printed
        3  ann       1  2027-03-01T09:02:10Z  ann@3  printed
        8  bob       1  2027-03-01T09:02:10Z  bob@5  printed
        4  ann       1  2027-03-01T09:02:10Z  ann@4  printed
        7  ann       1  2027-03-01T09:02:10Z  ann@1  printed
        9  ann       1  2027-03-01T09:02:10Z  ann@2  printed

      """
  })
}

fn refused(id: Int, reason: Str) -> Text { "spooler: can't retry job {id}: {reason}\n" }

test "retry gives the first reason that applies, and goes on with the other jobs" {
  with_machine(() => {
    first = start_spooler()
    for name in ["printed", "cancelled"] { submit(name) }
    submit("empty", "")
    succeed("cancel 2")
    Exec.register_once("lp", jammed)
    for name in ["failed", "interrupted"] { submit(name) }
    wait(print_time)
    first.signal(:kill)
    _ = start_spooler()
    remove_file("spool/state/jobs/4/failed")

    stderr = [1, 2, 3].map(id => refused(id, "it hasn't failed or been interrupted")).join("")
      + refused(4, "its file is gone")
      + refused(5, "it has already been retried as job 6")
      + refused(99, "there's no such job")
    expect admin("retry 1 2 3 4 5 5 99")
      == CommandResult { exit_code: 1, stdout: queued_again(5, 6), stderr }
    wait(2s)
    expect sent_ids() == "1 4 5 6"
    expect admin("retry 6 0 7").stderr
      == refused(6, "it hasn't failed or been interrupted")
        + refused(0, "there's no such job")
        + refused(7, "there's no such job")
  })
}

test "a failed job's file that's submitted afresh is a new job, and not a retry" {
  with_machine(() => {
    Exec.register_once("lp", jammed)
    _ = start_spooler()
    submit("bad")
    as_user(() => io.rename("spool/state/jobs/1/bad", "spool/incoming/again"))
    wait(print_time * 2)
    expect sent() == "bad again" and sent_ids() == "1 2"
    expect admin("retry 1")
      == CommandResult { exit_code: 1, stderr: refused(1, "its file is gone") }
    history = admin("history").stdout
    expect history.contains("bad    failed: exit code 1\n")
      and history.ends_with("again  printed\n")
  })
}

test "failures count without a limit, and a retry that fails can be retried" {
  with_machine(() => {
    Exec.register("lp", jammed)
    first = start_spooler()
    for number in 1..=5 { submit("ann@{number}") }
    expect sent_ids() == "1 2 3 4 5" and pause_line() is none
    stop(first)
    expect admin("retry 3") == CommandResult { stdout: queued_again(3, 6) }
    _ = start_spooler("--pause-after 2")
    expect sent_ids() == "1 2 3 4 5 6" and is_paused_after("1 2 3 4 5 6")
    expect admin("retry 6") == CommandResult { stdout: queued_again(6, 7) }
    expect read_file("spool/state/jobs/7/ann@3") == "hello\n"
  })
}

// Returns the spooler, with job 1 failed and the printer mended.
fn start_with_failed_job() -> HostProcess {
  Exec.register_once("lp", jammed)
  spooler = start_spooler()
  submit("ann@1", "the whole document")
  spooler
}

test "of ten retries at once, one succeeds, and its job can be cancelled" {
  with_machine(() => {
    _ = start_with_failed_job()
    succeed("pause")
    results = simulate(only: [], () => tasks.map_index(10, _ => admin("retry 1")))
    too_late = refused(1, "it has already been retried as job 2")
    expect results.count(reply => reply == CommandResult { stdout: queued_again(1, 2) }) == 1
    expect results.count(reply => reply == CommandResult { exit_code: 1, stderr: too_late }) == 9
    expect waiting_ids() == "2"

    succeed("cancel 2")
    succeed("resume")
    wait(2s)
    expect sent_ids() == "1" and kept_folders() == ""
    stderr = too_late + refused(2, "it hasn't failed or been interrupted")
    expect admin("retry 1 2") == CommandResult { exit_code: 1, stderr }
  })
}

test "a retry and another command at once act as if one came after the other" {
  set_time_limit(120s)
  with_machine(() => {
    Exec.register_once("lp", jammed)
    spooler = start_with_failed_job()
    submit("bo@2")
    stop(spooler)
    other = each("retry 1", "retry 2", "cancel 3")
    check_concurrent("-s spool retry 1", "-s spool {other}", reads: ["-s spool queues"])
  })
}

test "a retry and a file that's being taken each get a number and a folder of their own" {
  with_machine(() => {
    _ = start_with_failed_job()
    succeed("pause")
    delay = each(0..40) * 1ms
    (_, reply) = tasks.all(
      () => submit("bo@new", "another"),
      () => {
        wait(delay)
        admin("retry 1")
      },
    )

    (retried, new) = if reply.stdout == queued_again(1, 2) { (2, 3) } else { (3, 2) }
    expect reply == CommandResult { stdout: queued_again(1, retried) }
    expect waiting_ids() == "2 3" and kept_folders() == "2 3"
    expect read_file("spool/state/jobs/{retried}/ann@1") == "the whole document"
    expect read_file("spool/state/jobs/{new}/bo@new") == "another"
  })
}

test "a retry isn't held up by a long batch of new files" {
  with_machine(() => {
    stop(start_with_failed_job())
    succeed("pause")
    for number in 1..=20 { write_file("spool/incoming/bo@{number}", "hello") }
    set_disk_fault(:slow(100ms))
    _ = start_spooler()
    wait(2s)
    expect admin("retry 1").exit_code == 0 and waiting_ids().words().count() < 10
  })
}

// Retries job 1 if that can still be done, and checks that its document is then sent just once
// more.
fn check_retried_once(was_promised: Bool) {
  spooler = start_spooler()
  again = admin("retry 1")
  if was_promised or again.exit_code != 0 {
    expect again.stderr == refused(1, "it has already been retried as job 2")
  }

  expect waiting_ids() == "2" and kept_folders() == "2"
  expect read_file("spool/state/jobs/2/ann@1") == "the whole document"
  succeed("resume")
  wait(print_time * 2)
  stop(spooler)
  expect sent_ids() == "1 2" and kept_folders() == ""
  expect admin("history").stdout.contains("(retried as job 2)")
}

test "whatever fails, a job can still be retried, or its one new job has the whole document" {
  set_time_limit(300s)
  with_machine(() => {
    stop(start_with_failed_job())
    succeed("pause")
    was_promised = simulate(() => admin("retry 1").exit_code == 0)

    if each(false, true) { recover_and_die() }
    power_loss()
    check_retried_once(was_promised)
  })
}

test "a running spooler finds the file of a retry that was killed" {
  with_machine(() => {
    _ = start_with_failed_job()
    set_disk_fault(:slow(100ms))
    retry = start_command("-s spool retry 1")
    wait(25ms + each(0..16) * 50ms)
    retry.signal(:kill)
    set_disk_fault(:ok)
    wait(print_time * 2)
    if sent_ids() == "1" {
      expect read_file("spool/state/jobs/1/ann@1") == "the whole document"
    } else {
      expect sent_ids() == "1 2" and kept_folders() == ""
      expect admin("history").stdout.ends_with("ann@1  printed\n")
    }
  })
}

test "a start follows a file through several retries whose moves were undone" {
  with_machine(() => {
    Exec.register_once("lp", jammed)
    first = start_with_failed_job()
    expect admin("retry 1").exit_code == 0
    wait(2s)
    stop(first)
    expect admin("retry 2") == CommandResult { stdout: queued_again(2, 3) }
    as_user(() => io.rename("spool/state/jobs/3", "spool/state/jobs/1"))
    _ = start_spooler()
    expect kept_folders() == "3" and read_file("spool/state/jobs/3/ann@1") == "the whole document"
  })
}

test "a file that's put back under a retried job's number doesn't disturb the new job" {
  with_machine(() => {
    stop(start_with_failed_job())
    expect admin("retry 1").exit_code == 0
    write_file("spool/state/jobs/1/ann@1", "from a backup")
    _ = start_spooler()
    expect sent_ids() == "1 2" and read_file("spool/state/jobs/2/ann@1") == "the whole document"
  })
}

fn check_both_are_printed() {
  succeed("resume")
  wait(print_time * 3)
  expect sent() == "ann@1 ann@1 bo@new" and kept_folders() == ""
}

// Retries job 1 if that's still to do. It and bo's new file may be numbered in either order.
fn check_retry_and_new_file_are_printed() {
  _ = start_spooler()
  _ = admin("retry 1")
  retried = if admin("history").stdout.contains("(retried as job 2)") { 2 } else { 3 }
  expect waiting_ids() == "2 3" and kept_folders() == "2 3"
  expect read_file("spool/state/jobs/{retried}/ann@1") == "the whole document"
  expect read_file("spool/state/jobs/{5 - retried}/bo@new") == "another"
  check_both_are_printed()
}

test "whatever fails, a retry doesn't lose a file that a spooler took and died before recording" {
  set_time_limit(300s)
  with_machine(() => {
    stop(start_with_failed_job())
    succeed("pause")
    as_user(() => {
      io.make_folders("spool/state/jobs/2")
      io.save("spool/state/jobs/2/bo@new", "another")
    })

    expect admin("retry 99").exit_code == 1 and kept_folders() == "1 2"
    simulate(() => { _ = admin("retry 1") })
    has_record = read_file("spool/state/journal")?.contains("retry_of") == true
    has_cut_failed = has_record and Disk.truncate_and_reopen.calls.size > 0
    if each(false, true) { _ = admin("retry 1") }
    power_loss()

    // If a failed sync can't be cut off either, later syncs claim to save a record that's lost. No
    // program can tell. The old job's file may then be queued as a new one, but is still printed.
    if has_cut_failed {
      _ = admin("retry 1")
      _ = start_spooler()
      return check_both_are_printed()
    }

    check_retry_and_new_file_are_printed()
  })
}

// A record can be lost like this if its sync fails, and then so does cutting it off.
test "if the disk loses a retry's record, its file and the one set aside are both still printed" {
  with_machine(() => {
    stop(start_with_failed_job())
    write_file("spool/state/jobs/2/bo@new", "another")
    before = read_file("spool/state/journal") else panic("it has job 1")
    expect admin("retry 1").exit_code == 0
    write_file("spool/state/journal", before)
    _ = start_spooler()
    check_both_are_printed()
  })
}

test "whatever fails, a spooler that's taking a file and a retry lose neither document" {
  set_time_limit(300s)
  with_machine(() => {
    stop(start_with_failed_job())
    succeed("pause")
    submit("bo@new", "another")
    simulate(() => {
      spooler = start_spooler()
      _ = admin("retry 1")
      spooler.signal(:term)
      _ = spooler.wait_for_exit(1h)
    })

    check_retry_and_new_file_are_printed()
  })
}
