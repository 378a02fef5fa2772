// A job that's cancelled is never sent.
import server/scenarios { CommandResult, power_loss, read_file, start_command, wait }
import ../main {
  admin, leave_jobs_waiting, print_time, recover_and_die, sent, start_spooler, stop, submit,
  waiting_ids, with_machine,
}

with scenarios

test "only a job that's waiting can be cancelled, and then it's never sent" {
  with_machine(() => {
    _ = start_spooler()
    for name in ["ann@1", "ann@2", "ann@3"] { submit(name) }
    refusals = """
      spooler: can't cancel job 1: it has already been sent to the printer
      spooler: can't cancel job 2: it's already over, and the history says how it ended
      spooler: can't cancel job 4: there's no such job

      """
    expect admin("cancel 1 2 2 4") == CommandResult { exit_code: 1, stderr: refusals }
    wait(print_time * 3)
    expect sent() == "ann@1 ann@3" and admin("history").stdout.contains("ann@2  cancelled")
    expect read_file("spool/state/jobs/2/ann@2") is none
  })
}

test "when a cancel races with the job's start, exactly one of them wins" {
  with_machine(() => {
    leave_jobs_waiting()
    delay = each(0..40) * 1ms
    spooler = start_command("-s spool run --printer lp")
    wait(delay)
    is_cancelled = admin("cancel 3").exit_code == 0
    wait(print_time * 3)
    stop(spooler)
    expect sent().contains("bo@3") != is_cancelled
  })
}

test "whatever fails, a job whose cancel doesn't last keeps its file" {
  set_time_limit(300s)
  with_machine(() => {
    leave_jobs_waiting()
    simulate(() => { _ = admin("cancel 2") })
    recover_and_die()
    power_loss()
    expect waiting_ids() == "3" or read_file("spool/state/jobs/2/ann@2") == "hello\n"
  })
}
