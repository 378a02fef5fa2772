// A signal lets the job that's printing end, and the spooler notes every change before it exits.
import io
import tasks
import server/scenarios { set_disk_fault, wait }
import ../main {
  as_user, check_every_job_is_accounted_for, incoming, keep_spooler_marking, print_time, sent,
  start_spooler, stop, submit, with_machine, write_in_place,
}

with scenarios

test "SIGTERM lets the job that's printing finish, and the next run does the rest" {
  with_machine(() => {
    spooler = start_spooler()
    for name in ["ann@1", "ann@2"] { submit(name) }
    stop(spooler)
    expect sent() == "ann@1" and spooler.stderr() == "job 1 of ann: printed\n"
    _ = start_spooler()
    expect sent() == "ann@1 ann@2"
  })
}

test "Ctrl-C and a hangup also let the job that's printing finish" {
  with_machine(() => {
    spooler = start_spooler()
    submit("ann@1")
    spooler.signal(each(:int, :hup))
    expect spooler.wait_for_exit(1h) == 0 and spooler.stderr() == "job 1 of ann: printed\n"
  })
}

test "SIGTERM while a file is being taken is a clean stop, and doesn't lose it" {
  with_machine(() => {
    spooler = start_spooler()
    delay = each(0..30) * 1ms
    as_user(() => {
      io.save(incoming("draft.tmp"), "hello")
      io.rename(incoming("draft.tmp"), incoming("ann@1"), durable: false)
    })

    wait(delay)
    stop(spooler)
    check_every_job_is_accounted_for(["ann@1"])
    expect sent() == "ann@1"
  })
}

test "a file that's written in place just before SIGTERM is still ignored after a restart" {
  with_machine(() => {
    spooler = start_spooler()
    as_user(() => {
      io.save(incoming("draft.tmp"), "hello")
      io.rename(incoming("draft.tmp"), incoming("letter"), durable: false)
    })

    wait(each(0..10) * 1ms)
    as_user(() => io.open_to_write(incoming("essay"), durable: false).add("the first half"))
    stop(spooler)
    _ = start_spooler()
    wait(print_time * 3)
    expect sent() == "letter"
  })
}

test "a file that's written in place while SIGTERM waits for a job is ignored after a restart" {
  with_machine(() => {
    spooler = start_spooler()
    submit("letter")
    spooler.signal(:term)
    wait(10s)
    write_in_place("essay")
    expect spooler.wait_for_exit(1h) == 0
    _ = start_spooler()
    expect sent() == "letter"
  })
}

// Leaves a slow spooler with some seconds of marking to do, and most of the changes unread.
fn copy_in_batch() {
  set_disk_fault(:slow(100ms))
  as_user(() => {
    for number in 0..60 {
      io.open_to_write(incoming("copy{number}"), durable: false).add("hello")
      _ = tasks.sleep(2ms)
    }
  })
}

test "more signals don't cut short the marking of a batch that was written in place" {
  with_machine(() => {
    spooler = start_spooler()
    copy_in_batch()
    for _ in 0..20 {
      spooler.signal(:term)
      wait(1s)
    }

    expect spooler.wait_for_exit(1h) == 0
    set_disk_fault(:ok)
    _ = start_spooler()
    expect sent() == ""
  })
}

test "a spooler that exits for want of its journal first marks what was written in place" {
  with_machine(() => {
    spooler = start_spooler()
    wait(each(0..5) * 100ms)  // Either of its tasks may be the first to miss the journal.
    as_user(() => {
      io.save(incoming("draft.tmp"), "hello")
      set_disk_fault(:slow(100ms))
      io.rename("spool/state/journal", "spool/journal.old", durable: false)
      keep_spooler_marking(1)
      io.rename(incoming("draft.tmp"), incoming("letter"), durable: false)
      io.open_to_write(incoming("essay"), durable: false).add("hello")
      _ = tasks.sleep(100ms)
    })

    copy_in_batch()
    expect spooler.wait_for_exit(1h) == 1
    set_disk_fault(:ok)
    as_user(() => io.rename("spool/journal.old", "spool/state/journal"))
    _ = start_spooler()
    wait(print_time * 2)
    expect sent() == "letter"
  })
}

type Signal = term | hup | kill | nothing
type Seconds = Int where 0 <= it <= 70

// A signal, a pause that may outlast the job that's printing, perhaps a restart, and then a file.
data Step { signal: Signal, pause: Seconds, restarts: Bool, is_renamed: Bool }

test "of the files that come while a spooler is alive, it prints just the renamed" (
  steps: [Step; 6],
) {
  set_time_limit(120s)
  with_machine(() => {
    var spooler = start_spooler(), renamed = List<Text>(), in_place = List<Text>()
    submit("first")
    for number, step in steps {
      match step.signal {
        :term => spooler.signal(:term)
        :hup => spooler.signal(:hup)
        :kill => spooler.signal(:kill)
        :nothing => {}
      }

      wait(step.pause * 1s)
      if step.restarts and spooler.exit_code() is not none { spooler = start_spooler() }

      name = "file{number}"
      if step.is_renamed {
        submit(name)
        renamed.push(name)
      } else {
        write_in_place(name)
        wait(1s)
        if spooler.exit_code() is none { in_place.push(name) }
      }
    }

    spooler.signal(:term)
    expect spooler.wait_for_exit(1h) is not none
    _ = start_spooler()
    wait(print_time * (steps.size + 1))
    for name in renamed { expect sent().count(name) == 1 }
    for name in in_place { expect not sent().contains(name) }
  })
}
