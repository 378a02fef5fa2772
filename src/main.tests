// Runs the real main on a simulated machine. These are the helpers that the tests in scenes/ share,
// and each file there has the tests of one subject.
import exec { Script }
import file_details
import io
import system { FileTime }
import server/scenarios {
  CommandResult, HostProcess, main_host, power_loss, read_file, run_command, start_command, wait,
}

with scenarios

// The machine.

const accounts = "root:x:0:0\nwww:x:33:33\nann:x:1000:100\nbo:x:1001:100\nnobody:x:65534:65534\n"
pub const ann = 1000
pub const print_time = 1m
pub const jammed = Script { code: 1 }

pub fn with_machine(scene: fn()) {
  scenarios.run(main, autostart: false, files: [("/etc/passwd", accounts)], () => {
    Exec.register("lp", Script { steps: [:sleep(print_time)] })
    scene()
  })
}

// The spooler and the administrator.

pub fn start_spooler(
  options: Str = "--front-end www --timeout 10m",
  printer: Str = "lp",
) -> HostProcess {
  spooler = start_command("-s spool run --printer {printer} {options}")
  wait(1s)
  spooler
}

pub fn stop(spooler: HostProcess) {
  spooler.signal(:term)
  expect spooler.wait_for_exit(1h) == 0
}

pub type Ending = term | kill | power_cut

pub fn end(spooler: HostProcess, ending: Ending) {
  match ending {
    :term => stop(spooler)
    :kill => spooler.signal(:kill)
    :power_cut => power_loss()
  }
}

pub fn admin(command: Str) -> CommandResult { run_command("-s spool {command}") }

pub fn succeed(command: Str) { expect admin(command) == CommandResult {} }

pub fn queued_again(old_id: Int, new_id: Int) -> Text {
  "job {old_id} is queued again as job {new_id}\n"
}

// What users do.

// Does something as another program on the machine would.
pub fn as_user(act: fn() fails io.Error) {
  main_host().run_function(() => act() catch e { panic("{e}") })
}

pub fn incoming(name: Str) -> Path { "spool/incoming/{name}" }

pub fn submit(name: Str, contents: Str = "hello\n", owner: Int = 0) {
  as_user(() => {
    draft = incoming("draft.tmp")
    io.save(draft, contents)
    file_details.chown(draft, owner, none)
    io.rename(draft, incoming(name))
  })

  wait(1s)
}

pub fn write_in_place(name: Str, open_for: Duration = 0s) {
  as_user(() => {
    file = io.open_to_write(incoming(name))
    file.add("the first half")
    if open_for > 0s {
      _ = tasks.sleep(open_for)
      file.add(" and the second")
    }

    file.close()
  })
}

pub fn rename_away_and_back(name: Str) {
  as_user(() => {
    io.rename(incoming(name), incoming("draft.tmp"))
    io.rename(incoming("draft.tmp"), incoming(name))
  })
}

// What can be done to a file without renaming it. Many of these leave it looking as it did.
pub type Touch =
  | nothing
  | append
  | overwrite
  | rewrite  // with the bytes that it has
  | make_private
  | make_public
  | give_to_ann
  | give_to_root
  | set_old_times
  | set_same_times
  | link
  | unlink

pub fn touch(name: Str, how: Touch) {
  as_user(() => {
    path = incoming(name)
    details = file_details.metadata(path, follow: false) else panic("it's gone")
    long_ago = FileTime.from_seconds(1)
    match how {
      :nothing => {}
      :append => io.open_to_write(path).add(" and the second")
      :overwrite => io.open_to_write(path).write_at(0, "THE")
      :rewrite => io.open_to_write(path).write_at(0, io.read(path))
      :make_private => file_details.chmod(path, 0o600)
      :make_public => file_details.chmod(path, 0o644)
      :give_to_ann => file_details.chown(path, ann, none)
      :give_to_root => file_details.chown(path, 0, none)
      :set_old_times => file_details.set_times(path, long_ago, long_ago)
      :set_same_times => file_details.set_times(path, details.modified, details.accessed)
      :link => if details.links == 1 { file_details.make_hard_link(path, incoming("link.tmp")) }
      :unlink => io.remove(incoming("link.tmp"))
    }
  })
}

// On a disk whose syncs take 100 ms, each of these comes while the one before is being marked.
pub fn keep_spooler_marking(count: Int) {
  for number in 0..count {
    io.open_to_write(incoming("mistake{number}"), durable: false).add("hello")
    _ = tasks.sleep(150ms)
  }
}

// What came of it.

// The variable's value at each start of the printer command, in order.
pub fn sent_values(variable: Str) -> Text {
  entries = Exec.start_settings.flat_map(start => start.env.filter(entry => entry.name == variable))
  entries.map(entry => copy entry.value).join(" ")
}

// The names of the jobs that the printer command has been started for, in order.
pub fn sent() -> Text { sent_values("SPOOL_NAME") }

// The numbers of the jobs that the printer command has been started for, in order.
pub fn sent_ids() -> Text { sent_values("SPOOL_JOB") }

pub fn waiting_ids() -> Text {
  rows =
    admin("queues").stdout.lines().filter(row => row.contains(" waiting ")).map(row => copy row)
  rows.filter_map(row => row.words().first()?.to_int()).sorted().map(id => "{id}").join(" ")
}

pub fn is_accepted(name: Str) -> Bool {
  wait(2s)
  admin("queues").stdout.contains(name)
}

// The line that `queues` begins with while the printer is paused.
pub fn pause_line() -> Text? {
  (first, some(rest)) = admin("queues").stdout.cut('\n') else panic("it has several lines")
  if first.starts_with("USER") { return none }
  expect first.starts_with("paused since ") and rest.starts_with("\nUSER")
  first
}

pub fn is_paused_after(ids: Str) -> Bool {
  pause_line() is some(line) and line.ends_with("Z after these jobs failed: {ids}")
}

pub fn kept_folders() -> Text {
  var names = ""
  as_user(() => { names = io.list_names("spool/state/jobs").join(" ") })
  names
}

// The job has to be printing already.
pub fn check_only_job_is(name: Str, contents: Str) {
  expect read_file("spool/state/jobs/1/{name}") == contents
  wait(print_time * 2)
  expect sent() == name and admin("history").stdout.contains("{name}  printed")
}

// Runs a spooler with no faults until it has dealt with everything, and checks the rules that have
// to hold whatever came before.
pub fn check_every_job_is_accounted_for(names: [Str]) {
  spooler = start_spooler()
  wait(print_time * (names.size + 1))
  stop(spooler)

  history = admin("history").stdout
  expect history.lines().size == names.size + 1
  for name in names {
    times_sent = sent().count(name)
    expect history.count(name) == 1 and times_sent <= 1
    if history.contains("{name}  printed") { expect times_sent == 1 }
    expect not history.contains("{name}  rejected")
    if history.contains("{name}  cancelled") { expect times_sent == 0 }
  }
}

// Where scenes begin.

// Returns the spooler, which is ignoring "half" in incoming/report.
pub fn start_with_half_report() -> HostProcess {
  spooler = start_spooler()
  as_user(() => {
    file = io.open_to_write(incoming("report"))
    file.add("half")
    file.sync()
  })

  wait(1s)
  expect spooler.stderr().contains("ignoring report until it's renamed")
  spooler
}

// Leaves the spooler stopped, with jobs 2 and 3 waiting.
pub fn leave_jobs_waiting() {
  spooler = start_spooler()
  for name in ["ann@1", "ann@2", "bo@3"] { submit(name) }
  stop(spooler)
}

// Leaves the spooler running and paused, with jobs 1, 5 and 2 failed, and 3, 4 and 6 waiting.
pub fn pause_on_dead_printer() {
  Exec.register("lp", jammed)
  first = start_spooler("--pause-after 3")
  succeed("pause")
  for name in ["ann@1", "ann@2", "ann@3", "ann@4", "bob@5", "bob@6"] { submit(name, "from {name}") }
  expect sent() == "" and pause_line() == "paused since 2027-03-01T09:00:01Z by an administrator"

  succeed("resume")
  wait(2s)
  expect sent_ids() == "1 5 2" and is_paused_after("1 5 2") and waiting_ids() == "3 4 6"
  line = pause_line() else panic("it's paused")
  expect first.stderr().ends_with("job 2 of ann: failed: exit code 1\n{line}\n")

  first.signal(:kill)
  second = start_spooler("--pause-after 3")
  wait(print_time)
  expect second.stderr() == "{line}\n" and sent_ids() == "1 5 2"
}

// Does just what each command begins with, which may build on what a killed one left unsynced.
pub fn recover_and_die() {
  as_user(() => {
    _ = Spool.at("spool").recover() catch e { panic("{e}") }
  })
}
