// What the commands have in common: their exit codes, and that each change is made as a whole.
import server/scenarios { CommandResult, check_all_or_nothing, check_concurrent }
import ../main { admin, leave_jobs_waiting, start_spooler, with_machine }

with scenarios

test "a new folder's listings have just their headings" {
  with_machine(() => {
    _ = start_spooler()
    tables = "USER  WEIGHT  JOBS  PAGES\n\nJOB  USER  PAGES  STATE  NAME\n"
    expect admin("queues") == CommandResult { stdout: tables }
    expect admin("history") == CommandResult { stdout: "JOB  USER  PAGES  ENDED  NAME  OUTCOME\n" }
  })
}

test "a wrong command line exits with 2, and a wrong folder with 1" {
  with_machine(() => {
    for command in ["weight bo 0", "weight bo 1000000001", "cancel", "cancel one", "run"] {
      expect admin(command).exit_code == 2
    }

    for command in ["pause 3", "resume 3", "retry", "retry one"] {
      expect admin(command).exit_code == 2
    }

    for limit in ["0", "-1", "x", "1.5"] {
      expect admin("run --printer lp --pause-after {limit}").exit_code == 2
    }

    for command in ["queues", "history", "cancel 1", "weight bo 2", "pause", "resume", "retry 1"] {
      expect admin(command).exit_code == 1
    }
  })
}

test "two administrators at once act as if one came after the other" {
  with_machine(() => {
    leave_jobs_waiting()
    first = each("cancel 2", "weight bo 5", "queues")
    second = each("cancel 2", "weight bo 7")
    check_concurrent("-s spool {first}", "-s spool {second}", reads: ["-s spool queues"])
  })
}

test "whatever fails, an administrator's change is made in full or not at all" {
  with_machine(() => {
    leave_jobs_waiting()
    command = each("cancel 2", "weight bo 5")
    check_all_or_nothing("-s spool {command}", reads: ["-s spool queues"])
  })
}
