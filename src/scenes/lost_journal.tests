// Which folders may start: the journal has to be there, with the record of each job that's kept.
import exec { Script }
import io
import server/scenarios { HostProcess, power_loss, read_file, remove_file, wait, write_file }
import ../main {
  admin, as_user, check_every_job_is_accounted_for, check_only_job_is, jammed, kept_folders,
  pause_line, print_time, sent, sent_ids, start_spooler, stop, submit, succeed, waiting_ids,
  with_machine,
}

with scenarios

// Returns the spooler, which is paused, with job 1 printed, 2 failed and 3 waiting.
fn start_with_three_jobs() -> HostProcess {
  for script in [Script {}, jammed] { Exec.register_once("lp", script) }
  spooler = start_spooler()
  for name in ["ok", "bad"] { submit(name) }
  succeed("pause")
  submit("held")
  expect sent_ids() == "1 2" and waiting_ids() == "3"
  spooler
}

fn check_start_is_refused() {
  spooler = start_spooler()
  expect spooler.exit_code() == 1 and spooler.stderr().contains("spool/state/journal")
}

test "if the journal is moved while it runs, it won't start until the journal is back" {
  with_machine(() => {
    spooler = start_with_three_jobs()
    as_user(() => io.rename("spool/state/journal", "spool/journal.old"))
    expect spooler.wait_for_exit(2s) == 1
    for _ in 0..2 { check_start_is_refused() }
    expect sent_ids() == "1 2"

    as_user(() => io.rename("spool/journal.old", "spool/state/journal"))
    _ = start_spooler()
    expect pause_line() is not none and waiting_ids() == "3"
    submit("new")
    succeed("resume")
    wait(print_time * 3)
    expect sent_ids() == "1 2 3 4" and sent() == "ok bad held new"
  })
}

test "it won't start with an emptied journal while it has jobs' files" {
  with_machine(() => {
    stop(start_with_three_jobs())
    write_file("spool/state/journal", "")
    check_start_is_refused()
    expect sent_ids() == "1 2" and kept_folders() == "2 3"
    expect read_file("spool/state/jobs/2/bad") == "hello\n"
    expect read_file("spool/state/jobs/3/held") == "hello\n"
  })
}

test "it won't start with an older journal that lacks the record of a kept job" {
  with_machine(() => {
    spooler = start_spooler()
    submit("ok")
    wait(print_time)
    older = read_file("spool/state/journal") else panic("it has job 1")
    succeed("pause")
    for name in ["b", "c"] { submit(name) }
    stop(spooler)
    write_file("spool/state/journal", older)

    second = start_spooler()
    expect second.exit_code() == 1 and second.stderr().contains("has lost the record of job 3")
    expect sent() == "ok"
    expect read_file("spool/state/jobs/2/b") == "hello\n"
    expect read_file("spool/state/jobs/3/c") == "hello\n"
  })
}

test "it starts afresh with an emptied journal once the jobs' files are moved out" {
  with_machine(() => {
    spooler = start_with_three_jobs()
    succeed("weight ann 3")
    stop(spooler)
    as_user(() => {
      for id in io.list_names("spool/state/jobs") {
        io.rename("spool/state/jobs/{id}", "spool/old{id}")
      }
    })

    write_file("spool/state/journal", "")
    _ = start_spooler()
    expect admin("queues").stdout == "USER  WEIGHT  JOBS  PAGES\n\nJOB  USER  PAGES  STATE  NAME\n"
    expect admin("history").stdout.lines().size == 1
    submit("new")
    wait(print_time)
    expect sent() == "ok bad new" and sent_ids() == "1 2 1"
    expect admin("history").stdout.ends_with("new   printed\n")
  })
}

test "a folder that never had a job starts with an emptied journal" {
  with_machine(() => {
    stop(start_spooler())
    write_file("spool/state/journal", "")
    _ = start_spooler()
    submit("first")
    check_only_job_is("first", "hello\n")
  })
}

type Fate = printed | failed | rejected | waiting
type Mishap = moved | emptied
type Attempt = start | pause | weight | retry

// Whatever is tried without the journal, nothing is sent, and all is as it was once that's back.
fn check_outlasts(fates: [Fate], mishap: Mishap, is_running: Bool, attempts: [Attempt]) {
  with_machine(() => {
    spooler = start_spooler()
    for number, fate in fates {
      Exec.register("lp", if fate is :failed { jammed } else { Script {} })
      if fate is :waiting { succeed("pause") }
      submit("job{number}", if fate is :rejected { "" } else { "hello\n" })
    }

    succeed("pause")
    before = (sent_ids(), kept_folders(), admin("queues"), admin("history"))
    saved = read_file("spool/state/journal") else panic("it has been set up")
    if not is_running { stop(spooler) }
    match mishap {
      :moved => as_user(() => io.rename("spool/state/journal", "spool/journal.old"))
      :emptied => as_user(() => io.open_to_write("spool/state/journal").resize(0))
    }

    // With no jobs it hasn't read the pause yet, so the journal is just as it last saw it.
    if is_running and mishap is :emptied and fates.is_empty() { return stop(spooler) }
    if is_running { expect spooler.wait_for_exit(2s) == 1 }
    if mishap is :emptied and kept_folders() == "" { return stop(start_spooler()) }
    for attempt in attempts {
      match attempt {
        :start => check_start_is_refused()
        :pause => { _ = admin("pause") }
        :weight => { _ = admin("weight ann 2") }
        :retry => expect admin("retry 1").exit_code == 1
      }
    }

    check_start_is_refused()
    write_file("spool/state/journal", saved)
    stop(start_spooler())
    expect (sent_ids(), kept_folders(), admin("queues"), admin("history")) == before
  })
}

test "no job is sent again or forgotten because the journal was moved or emptied" (
  fates: [Fate; 3],
  count: u8,
  mishap: Mishap,
  is_running: Bool,
  attempts: [Attempt; 2],
) {
  set_time_limit(120s)
  check_outlasts(fates[..Int(count % 4)], mishap, is_running, attempts)
}

test "a lone first job isn't mistaken for a file that a crash left unrecorded" {
  check_outlasts([each(Fate.all)], each(Mishap.all), each(false, true), [:pause])
}

test "a folder with just a pause needs its journal too, though that may be empty" {
  check_outlasts([], each(Mishap.all), each(false, true), [:pause])
}

test "a first file that a spooler took and died before recording is printed, whatever its version" {
  with_machine(() => {
    stop(start_spooler())
    is_earlier_version = each(false, true)
    if is_earlier_version { remove_file("spool/state/no-jobs-yet") }
    as_user(() => {
      io.make_folders("spool/state/jobs/1")
      io.save("spool/state/jobs/1/first", "hello")
    })

    if not is_earlier_version { succeed("weight ann 2") }
    _ = start_spooler()
    check_only_job_is("first", "hello")
  })
}

test "a folder that never had a job opens, however much of it an earlier version had set up" {
  with_machine(() => {
    steps = each(1..=4)
    as_user(() => {
      io.make_folders("spool/state/jobs")
      if steps > 1 { io.make_folders("spool/state/unrenamed") }
      if steps > 2 { io.save("spool/state/journal", "") }
      if steps > 3 { io.make_folders("spool/incoming") }
    })

    _ = start_spooler()
    submit("first")
    check_only_job_is("first", "hello\n")
  })
}

test "whatever fails in a first run, the folder opens and its first job is sent at most once" {
  set_time_limit(300s)
  with_machine(() => {
    as_user(() => io.make_folders("spool/incoming"))
    submit("ann@1")
    simulate(() => {
      spooler = start_spooler()
      spooler.signal(:term)
      _ = spooler.wait_for_exit(1h)
    })

    power_loss()
    check_every_job_is_accounted_for(["ann@1"])
  })
}
