// No job starts during a pause, whether an administrator or a run of failures began it.
import exec { Script }
import server/scenarios {
  CommandResult, check_all_or_nothing, power_loss, start_command, wait, write_file,
}
import ../main {
  Ending, admin, check_every_job_is_accounted_for, end, is_accepted, is_paused_after, jammed,
  leave_jobs_waiting, pause_line, pause_on_dead_printer, print_time, queued_again, sent, sent_ids,
  start_spooler, stop, submit, succeed, waiting_ids, with_machine,
}

with scenarios

test "a pause lets the job that's printing end, and holds the rest across restarts" {
  with_machine(() => {
    first = start_spooler()
    for name in ["ann@1", "ann@2", "ann@3"] { submit(name) }
    line = "paused since 2027-03-01T09:00:04Z by an administrator"
    for _ in 0..2 {
      succeed("pause")
      wait(print_time)
      expect pause_line() == line
    }

    expect sent() == "ann@1" and admin("history").stdout.contains("ann@1  printed")
    succeed("cancel 2")
    first.signal(:term)
    expect first.wait_for_exit(100ms) == 0

    second = start_spooler()
    wait(print_time)
    stop(second)
    expect sent() == "ann@1" and second.stderr() == "{line}\n"

    for _ in 0..2 { succeed("resume") }
    third = start_spooler()
    wait(print_time * 2)
    expect sent() == "ann@1 ann@3" and pause_line() is none
    expect third.stderr() == "job 3 of ann: printed\n"
  })
}

test "files are taken during a pause, and the first is sent within two seconds of its end" {
  with_machine(() => {
    spooler = start_spooler()
    succeed("pause")
    submit("ann@1")
    expect is_accepted("ann@1")
    end(spooler, each(Ending.all))
    _ = start_spooler()
    submit("ann@2")
    expect is_accepted("ann@2")
    wait(each(0..4) * 300ms)
    expect sent() == ""
    succeed("resume")
    wait(2s)
    expect sent() == "ann@1"
  })
}

test "when a pause races with a job's start, the job is either printing already or held" {
  with_machine(() => {
    leave_jobs_waiting()
    _ = start_command("-s spool run --printer lp")
    wait(each(0..40) * 1ms)
    succeed("pause")
    was_printing = admin("queues").stdout.contains("printing")
    wait(print_time * 3)
    expect sent() == if was_printing { "ann@1 bo@3" } else { "ann@1" }
  })
}

test "whatever fails, a pause that has succeeded holds every job until it's ended" {
  set_time_limit(300s)
  with_machine(() => {
    leave_jobs_waiting()
    is_paused = simulate(() => {
      if admin("pause").exit_code != 0 { return false }
      spooler = start_spooler()
      spooler.signal(:term)
      _ = spooler.wait_for_exit(1h)
      true
    })

    power_loss()
    stop(start_spooler())
    if is_paused { expect sent() == "ann@1" }
    succeed("resume")
    check_every_job_is_accounted_for(["ann@1", "ann@2", "bo@3"])
    expect sent() == "ann@1 bo@3 ann@2"
  })
}

test "whatever fails, a resume is made in full or not at all" {
  with_machine(() => {
    leave_jobs_waiting()
    succeed("pause")
    check_all_or_nothing("-s spool resume", reads: ["-s spool queues"])
  })
}

test "a dead printer is paused at the third failure, and a pause on top of that changes nothing" {
  with_machine(() => {
    pause_on_dead_printer()
    before = admin("queues")
    succeed("pause")
    expect admin("queues") == before
  })
}

test "a printed job or a resume clears the count, and an interruption or a restart doesn't" {
  with_machine(() => {
    hangs = Script { steps: [:sleep(1h)] }
    for script in [jammed, Script {}, jammed, hangs, hangs] { Exec.register_once("lp", script) }
    Exec.register("lp", jammed)
    first = start_spooler("--pause-after 2 --timeout 2s")
    succeed("pause")
    for number in 1..=7 { submit("ann@{number}") }
    succeed("resume")
    wait(1s)
    expect sent_ids() == "1 2 3 4"

    first.signal(:kill)
    _ = start_spooler("--pause-after 2 --timeout 2s")
    wait(10s)
    expect sent_ids() == "1 2 3 4 5" and is_paused_after("3 5")
    succeed("resume")
    wait(2s)
    expect sent_ids() == "1 2 3 4 5 6 7" and is_paused_after("6 7")
  })
}

test "a resume that ends no pause doesn't clear the count" {
  with_machine(() => {
    Exec.register("lp", jammed)
    _ = start_spooler("--pause-after 2")
    submit("ann@1")
    succeed("resume")
    submit("ann@2")
    expect is_paused_after("1 2")
  })
}

test "a failure during a pause leaves it its time and reason" {
  with_machine(() => {
    Exec.register("lp", Script { code: 1, steps: [:sleep(print_time)] })
    spooler = start_spooler("--pause-after 1")
    submit("ann@1")
    succeed("pause")
    wait(print_time)
    expect spooler.stderr() == "job 1 of ann: failed: exit code 1\n"
    expect pause_line() == "paused since 2027-03-01T09:00:02Z by an administrator"
  })
}

test "whatever fails, no job starts after the failure that pauses the printer" {
  set_time_limit(300s)
  with_machine(() => {
    leave_jobs_waiting()
    Exec.register("lp", jammed)
    simulate(() => {
      spooler = start_spooler("--pause-after 1 --timeout 10m")
      spooler.signal(:term)
      _ = spooler.wait_for_exit(1h)
    })

    // A failure that never reached the disk is an interruption, and doesn't count.
    power_loss()
    history = admin("history").stdout
    has_failed =
      ["exit code", "killed", "it took"].any(how => history.contains("bo@3   failed: {how}"))

    // This run has no limit, so it can't make up for a pause that was lost.
    stop(start_spooler())
    if has_failed {
      expect sent_ids() == "1 3" and is_paused_after("3") and waiting_ids() == "2"
    }
  })
}

// Written by the last version that had no pauses or retries.
const earlier_journal = [
  `a24acf13 {"time":"2027-01-07T14:53:07.280376Z","event":{"queued":{"id":1,"user":"ann","name":"ann@1","pages":1}}}`,
  `154ecfb4 {"time":"2027-01-07T14:53:07.281377Z","event":{"started":1}}`,
  `3bf072ec {"time":"2027-01-07T14:53:07.285511Z","event":{"finished":[1,{"exited":1}]}}`,
  `c2e12236 {"time":"2027-01-07T14:53:07.586536Z","event":{"queued":{"id":2,"user":"ann","name":"ann@2","pages":1}}}`,
  `a57dfbfe {"time":"2027-01-07T14:53:07.587200Z","event":{"started":2}}`,
  `68ad8a97 {"time":"2027-01-07T14:53:07.591846Z","event":{"finished":[2,{"exited":1}]}}`,
]

test "jobs that failed under an earlier version count toward a pause, and can be retried" {
  with_machine(() => {
    stop(start_spooler())
    write_file("spool/state/journal", earlier_journal.join("\n") + "\n")
    write_file("spool/state/jobs/2/ann@2", "hello")
    expect admin("retry 2") == CommandResult { stdout: queued_again(2, 3) }
    Exec.register("lp", jammed)
    _ = start_spooler("--pause-after 3")
    expect sent() == "ann@2" and is_paused_after("1 2 3")
  })
}
