// Each job is sent at most once, and gets an outcome whatever fails.
import exec { Script }
import file_details
import io
import server/scenarios { power_loss, read_file, remove_file, wait, write_file }
import ../main {
  admin, as_user, check_every_job_is_accounted_for, incoming, is_accepted, leave_jobs_waiting,
  print_time, sent, start_spooler, stop, submit, with_machine,
}

with scenarios

test "the history has each job's outcome, and only a printed job's file is removed" {
  with_machine(() => {
    spooler = start_spooler()
    submit("ann@good")
    submit("ann@jams")
    submit("ann@lost")
    submit("bo@empty", "")
    submit("bo@a.pdf", "%PDF")
    Exec.register("lp", Script { code: 3 })
    remove_file("spool/state/jobs/3/ann@lost")
    wait(print_time)
    stop(spooler)
    expect admin("history").stdout == """
      JOB  USER  PAGES  ENDED                 NAME      OUTCOME
        4  bo        -  2027-03-01T09:00:04Z  bo@empty  rejected: it's empty
        5  bo        -  2027-03-01T09:00:05Z  bo@a.pdf  rejected: it isn't plain text, so its name needs a page count, as in thesis.12p.pdf
        1  ann       1  2027-03-01T09:01:01Z  ann@good  printed
        2  ann       1  2027-03-01T09:01:01Z  ann@jams  failed: exit code 3
        3  ann       1  2027-03-01T09:01:01Z  ann@lost  failed: can't read its file: no such file or folder

      """
    expect read_file("spool/state/jobs/1/ann@good") is none
    expect read_file("spool/state/jobs/2/ann@jams") is not none
  })
}

test "a start removes what's left of printed jobs, and keeps the files of the others" {
  with_machine(() => {
    first = start_spooler()
    for name in ["printed", "jammed"] { submit(name) }
    Exec.register("lp", Script { code: 3 })
    wait(print_time)
    stop(first)
    write_file("spool/state/jobs/1/printed", "left by a crash")
    _ = start_spooler()
    expect read_file("spool/state/jobs/1/printed") is none
    expect read_file("spool/state/jobs/2/jammed") == "hello\n"
  })
}

test "a job's file that has become a link isn't followed" {
  with_machine(() => {
    leave_jobs_waiting()
    write_file("spool/state/jobs/2/secret", "secret")
    as_user(() => {
      io.remove("spool/state/jobs/2/ann@2")
      file_details.make_symlink("secret", "spool/state/jobs/2/ann@2")
    })

    _ = start_spooler()
    wait(print_time * 3)
    expect sent() == "ann@1 bo@3"
  })
}

test "a printer command that hangs is stopped, and the next job goes ahead" {
  with_machine(() => {
    Exec.register_once("lp", Script { steps: [:sleep(24h)], ignores_signals: true })
    spooler = start_spooler()
    for name in ["ann@1", "ann@2"] { submit(name) }
    wait(12m)
    expect spooler.stderr() == "job 1 of ann: failed: it took too long\njob 2 of ann: printed\n"
    expect Exec.signals.first() == :term
  })
}

test "a printer command that's missing is refused before any job is taken" {
  with_machine(() => {
    stop(start_spooler())
    submit("ann@1")
    Exec.only_scripts = true
    expect start_spooler(printer: "typo").exit_code() == 1
    expect read_file("spool/incoming/ann@1") is not none
  })
}

test "a printer command that stops being runnable fails one job, and leaves the rest queued" {
  with_machine(() => {
    spooler = start_spooler()
    for name in ["ann@1", "ann@2", "ann@3"] { submit(name) }
    Exec.register("lp", Script { runnable: false })
    expect spooler.wait_for_exit(print_time) == 1
    expect admin("queues").stdout.ends_with("NAME\n  3  ann       1  waiting  ann@3\n")
  })
}

test "a job that was printing when the spooler was killed isn't sent again" {
  with_machine(() => {
    first = start_spooler()
    for name in ["ann@1", "ann@2"] { submit(name) }
    first.signal(:kill)
    second = start_spooler()
    expect sent() == "ann@1 ann@2"
    expect second.stderr() == "job 1 of ann: interrupted: it may have printed\n"
  })
}

test "a job that's queued outlasts a power cut, though its user didn't sync it" {
  with_machine(() => {
    _ = start_spooler()
    submit("first")
    as_user(() => {
      io.save(incoming("draft.tmp"), "hello", durable: false)
      io.rename(incoming("draft.tmp"), incoming("essay"), durable: false)
    })

    expect is_accepted("essay")
    power_loss()
    expect read_file("spool/state/jobs/2/essay") == "hello"
    expect read_file("spool/incoming/essay") is none
  })
}

test "whatever fails, no job is lost, sent twice or sent after it was cancelled" {
  set_time_limit(300s)
  with_machine(() => {
    leave_jobs_waiting()
    submit("bo@44")
    is_cancelled = simulate(() => {
      spooler = start_spooler()
      cancel = admin("cancel 2")
      wait(print_time)
      spooler.signal(:term)
      _ = spooler.wait_for_exit(1h)
      cancel.exit_code == 0
    })

    check_every_job_is_accounted_for(["ann@1", "ann@2", "bo@3", "bo@44"])
    if is_cancelled { expect not sent().contains("ann@2") }
  })
}
