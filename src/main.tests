// These tests run the real main on a simulated machine.
import exec { Script }
import file_details
import io
import server/scenarios {
  CommandResult, HostProcess, check_all_or_nothing, check_concurrent, main_host, power_loss,
  read_file, remove_file, run_command, set_disk_fault, start_command, wait, write_file,
}
import sim
import system { FileTime }

with scenarios

const accounts = "root:x:0:0\nwww:x:33:33\nann:x:1000:100\nbo:x:1001:100\n"
const ann = 1000
const print_time = 1m

fn with_machine(scene: fn()) {
  scenarios.run(main, autostart: false, files: [("/etc/passwd", accounts)], () => {
    Exec.register("lp", Script { steps: [:sleep(print_time)] })
    scene()
  })
}

fn start_spooler(
  options: Str = "--front-end www --timeout 10m",
  printer: Str = "lp",
) -> HostProcess {
  spooler = start_command("-s spool run --printer {printer} {options}")
  wait(1s)
  spooler
}

fn stop(spooler: HostProcess) {
  spooler.signal(:term)
  expect spooler.wait_for_exit(1h) == 0
}

fn admin(command: Str) -> CommandResult { run_command("-s spool {command}") }

// Does something as another program on the machine would.
fn as_user(act: fn() fails io.Error) {
  main_host().run_function(() => act() catch e { panic("{e}") })
}

fn incoming(name: Str) -> Path { "spool/incoming/{name}" }

fn submit(name: Str, contents: Str = "hello\n", owner: Int = 0) {
  as_user(() => {
    draft = incoming("draft.tmp")
    io.save(draft, contents)
    file_details.chown(draft, owner, none)
    io.rename(draft, incoming(name))
  })

  wait(1s)
}

fn write_in_place(name: Str, open_for: Duration = 0s) {
  as_user(() => {
    file = io.open_to_write(incoming(name))
    file.add("the first half")
    if open_for > 0s {
      _ = tasks.sleep(open_for)
      file.add(" and the second")
    }

    file.close()
  })
}

fn rename_away_and_back(name: Str) {
  as_user(() => {
    io.rename(incoming(name), incoming("draft.tmp"))
    io.rename(incoming("draft.tmp"), incoming(name))
  })
}

fn is_accepted(name: Str) -> Bool {
  wait(2s)
  admin("queues").stdout.contains(name)
}

test "a file that's renamed into place is queued for its user" {
  with_machine(() => {
    _ = start_spooler()
    submit("essay", "one\u{c}two", owner: ann)
    submit("bo@thesis.120p.pdf", "%PDF", owner: 33)
    submit("bo@forged", owner: ann)
    expect admin("queues").stdout == """
      USER  WEIGHT  JOBS  PAGES
      ann        1     1      1
      bo         1     1    120

      JOB  USER  PAGES  STATE     NAME
        1  ann       2  printing  essay
        3  ann       1  waiting   bo@forged
        2  bo      120  waiting   bo@thesis.120p.pdf

      """
    expect read_file("spool/incoming/essay") is none
  })
}

test "a temporary name is never accepted, even after a restart" {
  with_machine(() => {
    spooler = start_spooler()
    submit("essay.tmp")
    expect not is_accepted("essay")
    stop(spooler)
    _ = start_spooler()
    expect not is_accepted("essay")
  })
}

test "a file that's written under its final name waits to be renamed" {
  with_machine(() => {
    _ = start_spooler()
    write_in_place("essay")
    expect not is_accepted("essay")
    as_user(() => io.rename(incoming("essay"), incoming("essay2")))
    expect is_accepted("essay2")
  })
}

test "a file that was written in place is still ignored after a restart, until it's renamed" {
  with_machine(() => {
    spooler = start_spooler()
    write_in_place("essay")
    wait(1s)
    expect spooler.stderr().contains("ignoring essay until it's renamed")
    as_user(() => file_details.chmod(incoming("essay"), 0o644))
    wait(1s)
    stop(spooler)
    second = start_spooler()
    expect not is_accepted("essay")
    stop(second)
    _ = start_spooler()
    rename_away_and_back("essay")
    expect is_accepted("essay")
  })
}

type Ending = term | kill | power_cut

fn end(spooler: HostProcess, ending: Ending) {
  match ending {
    :term => stop(spooler)
    :kill => spooler.signal(:kill)
    :power_cut => power_loss()
  }
}

test "a file that's being written in place is still ignored if it's closed after a restart" {
  with_machine(() => {
    first = start_spooler()
    ending = each(Ending.term, :kill)
    _ = tasks.all(
      () => write_in_place("essay", open_for: 20s),
      () => {
        wait(5s)
        end(first, ending)
        _ = start_spooler()
      },
    )

    expect not is_accepted("essay")
  })
}

// What can be done to a file without renaming it. Many of these leave it looking as it did.
type Touch =
  | nothing
  | append
  | overwrite
  | rewrite  // with the bytes that it has
  | make_private
  | make_public
  | give_to_ann
  | give_to_root
  | set_old_times
  | set_same_times
  | link
  | unlink

fn touch(name: Str, how: Touch) {
  as_user(() => {
    path = incoming(name)
    details = file_details.metadata(path, follow: false) else panic("it's gone")
    long_ago = FileTime.from_seconds(1)
    match how {
      :nothing => {}
      :append => io.open_to_write(path).add(" and the second")
      :overwrite => io.open_to_write(path).write_at(0, "THE")
      :rewrite => io.open_to_write(path).write_at(0, io.read(path))
      :make_private => file_details.chmod(path, 0o600)
      :make_public => file_details.chmod(path, 0o644)
      :give_to_ann => file_details.chown(path, ann, none)
      :give_to_root => file_details.chown(path, 0, none)
      :set_old_times => file_details.set_times(path, long_ago, long_ago)
      :set_same_times => file_details.set_times(path, details.modified, details.accessed)
      :link => if details.links == 1 { file_details.make_hard_link(path, incoming("link.tmp")) }
      :unlink => io.remove(incoming("link.tmp"))
    }
  })
}

test "a change to a file that was written in place isn't mistaken for a rename after a restart" {
  with_machine(() => {
    spooler = start_spooler()
    write_in_place("essay")
    as_user(() => io.sync(incoming("essay")))
    wait(1s)
    end(spooler, each(Ending.all))
    touch("essay", each(Touch.all))
    for _ in 0..2 {
      later = start_spooler()
      expect not is_accepted("essay") and later.stderr().contains("ignoring essay")
      stop(later)
    }

    _ = start_spooler()
    touch("essay", :unlink)
    rename_away_and_back("essay")
    wait(1s)
    expect sent() == "essay"
  })
}

// Returns the spooler, which is ignoring "half" in incoming/report.
fn start_with_half_report() -> HostProcess {
  spooler = start_spooler()
  as_user(() => {
    file = io.open_to_write(incoming("report"))
    file.add("half")
    file.sync()
  })

  wait(1s)
  expect spooler.stderr().contains("ignoring report until it's renamed")
  spooler
}

fn start_and_check_report_is_ignored(contents: Str = "half") -> HostProcess {
  spooler = start_spooler()
  expect sent() == "" and admin("history").stdout.lines().size <= 1
  expect read_file("spool/incoming/report") == contents
  expect spooler.stderr().contains("ignoring report until it's renamed")
  spooler
}

// The job has to be printing already.
fn check_only_job_is(name: Str, contents: Str) {
  expect read_file("spool/state/jobs/1/{name}") == contents
  wait(print_time * 2)
  expect sent() == name and admin("history").stdout.contains("{name}  printed")
}

test "a chmod that changes nothing doesn't get a half-written file printed" {
  with_machine(() => {
    stop(start_with_half_report())
    as_user(() => {
      details = file_details.metadata(incoming("report"), follow: false) else panic("it's gone")
      file_details.chmod(incoming("report"), details.mode)
    })

    _ = start_and_check_report_is_ignored()
    as_user(() => io.rename(incoming("report"), incoming("report2")))
    wait(1s)
    check_only_job_is("report2", "half")
  })
}

test "changes that are undone after a kill don't get a half-written file printed" {
  with_machine(() => {
    start_with_half_report().signal(:kill)
    as_user(() => {
      report = incoming("report")
      details = file_details.metadata(report, follow: false) else panic("it's gone")
      file_details.chmod(report, 0o600)
      file_details.chmod(report, details.mode)
      file_details.chown(report, details.user, none)
      file_details.make_hard_link(report, incoming("report.tmp"))
      io.remove(incoming("report.tmp"))
    })

    for _ in 0..2 { stop(start_and_check_report_is_ignored()) }
  })
}

test "a rename away and back only counts if the spooler sees it" {
  with_machine(() => {
    stop(start_with_half_report())
    rename_away_and_back("report")
    _ = start_and_check_report_is_ignored()
    rename_away_and_back("report")
    wait(1s)
    check_only_job_is("report", "half")
  })
}

test "a file that was written in place is accepted under another name, even if that's unseen" {
  with_machine(() => {
    stop(start_with_half_report())
    as_user(() => io.rename(incoming("report"), incoming("report2")))
    _ = start_spooler()
    check_only_job_is("report2", "half")
  })
}

test "an earlier version's mark outlasts a chmod, and doesn't hold up a later file" {
  with_machine(() => {
    stop(start_with_half_report())
    as_user(() => {
      found = file_details.metadata(incoming("report"), follow: false) else panic("it's gone")
      details = """
        \{"size":4,"modified":"{found.modified}","mode":{found.mode},"user":0,"group":0,"links":1}
        """
      described = """
        \{"inode":{found.inode},"created":null,"details":{details},"changed":"{found.changed}"}
        """
      io.save("spool/state/unrenamed/report", each(described, "{found.changed}"))
      file_details.chmod(incoming("report"), found.mode)
    })

    stop(start_and_check_report_is_ignored())
    submit("report", "whole")
    _ = start_spooler()
    check_only_job_is("report", "whole")
  })
}

test "a rename that the spooler has seen still counts after a power cut" {
  with_machine(() => {
    _ = start_with_half_report()
    as_user(() => {
      file = io.open_to_write(incoming("report"))
      io.rename(incoming("report"), incoming("report.tmp"))
      io.rename(incoming("report.tmp"), incoming("report"))
      _ = tasks.sleep(2s)
      expect file.size() == 4 and sent() == ""
      power_loss()
    })

    _ = start_spooler()
    check_only_job_is("report", "half")
  })
}

test "a half-written file isn't printed if a power cut undoes its removal" {
  with_machine(() => {
    spooler = start_with_half_report()
    is_seen = each(true, false)
    if not is_seen { stop(spooler) }
    as_user(() => io.remove(incoming("report"), durable: false))
    if not is_seen { _ = start_spooler() }
    wait(1s)
    power_loss()
    _ = start_spooler()
    expect sent() == ""
  })
}

test "a file that's ignored after a kill is still ignored after a power cut" {
  with_machine(() => {
    first = start_spooler()
    write_in_place("report.tmp")
    as_user(() => io.sync(incoming("report.tmp")))
    set_disk_fault(:slow(100ms))
    as_user(() => file_details.make_hard_link(incoming("report.tmp"), incoming("report")))
    wait(25ms + each(0..8) * 50ms)
    first.signal(:kill)
    set_disk_fault(:ok)
    as_user(() => io.remove(incoming("report.tmp")))

    // If the kill came before the mark, the file has arrived unseen.
    is_ignored = start_spooler().stderr().contains("ignoring report")
    power_loss()
    _ = start_spooler()
    expect sent() == if is_ignored { "" } else { "report" }
  })
}

// Returns what the report then holds. That's on the disk, so a power cut can't change it.
fn touch_report(how: Touch) -> Text {
  touch("report", how)
  if how is :append | :overwrite | :rewrite { as_user(() => io.sync(incoming("report"))) }
  read_file("spool/incoming/report") else panic("it's gone")
}

data Outage { earlier: Touch, ending: Ending, meanwhile: [Touch; 2] }
type Remedy = away_and_back | new_name | new_file

test "a file that was written in place waits for a rename, whatever else is done to it" (
  outages: [Outage; 3],
  remedy: Remedy,
) {
  set_time_limit(120s)
  with_machine(() => {
    var spooler = start_with_half_report(), contents = "half"

    // Stet won't let the test write to a linked or foreign file in a folder that's open to all.
    as_user(() => {
      file_details.chmod("spool/incoming", 0o755)
      io.sync("spool/incoming")
    })

    for outage in outages {
      contents = touch_report(outage.earlier)
      end(spooler, outage.ending)
      for how in outage.meanwhile { contents = touch_report(how) }
      spooler = start_and_check_report_is_ignored(contents)
    }

    touch("report", :unlink)
    match remedy {
      :away_and_back => rename_away_and_back("report")
      :new_name => as_user(() => io.rename(incoming("report"), incoming("report2")))
      :new_file => submit("report", "whole")
    }

    wait(1s)
    name = if remedy is :new_name { "report2" } else { "report" }
    check_only_job_is(name, if remedy is :new_file { "whole" } else { contents })
  })
}

test "a file that's written in place just before SIGTERM is still ignored after a restart" {
  with_machine(() => {
    spooler = start_spooler()
    as_user(() => {
      io.save(incoming("draft.tmp"), "hello")
      io.rename(incoming("draft.tmp"), incoming("letter"), durable: false)
    })

    wait(each(0..10) * 1ms)
    as_user(() => io.open_to_write(incoming("essay"), durable: false).add("the first half"))
    stop(spooler)
    _ = start_spooler()
    wait(print_time * 3)
    expect sent() == "letter"
  })
}

// Leaves a slow spooler with some seconds of marking to do, and most of the changes unread.
fn copy_in_batch() {
  set_disk_fault(:slow(100ms))
  as_user(() => {
    for number in 0..60 {
      io.open_to_write(incoming("copy{number}"), durable: false).add("hello")
      _ = tasks.sleep(2ms)
    }
  })
}

test "more signals don't cut short the marking of a batch that was written in place" {
  with_machine(() => {
    spooler = start_spooler()
    copy_in_batch()
    for _ in 0..20 {
      spooler.signal(:term)
      wait(1s)
    }

    expect spooler.wait_for_exit(1h) == 0
    set_disk_fault(:ok)
    _ = start_spooler()
    expect sent() == ""
  })
}

test "a spooler that exits for want of its journal first marks what was written in place" {
  with_machine(() => {
    spooler = start_spooler()
    wait(each(0..5) * 100ms)  // Either of its tasks may be the first to miss the journal.
    as_user(() => {
      io.save(incoming("draft.tmp"), "hello")
      set_disk_fault(:slow(100ms))
      io.rename("spool/state/journal", "spool/journal.old", durable: false)
      keep_spooler_marking(1)
      io.rename(incoming("draft.tmp"), incoming("letter"), durable: false)
      io.open_to_write(incoming("essay"), durable: false).add("hello")
      _ = tasks.sleep(100ms)
    })

    copy_in_batch()
    expect spooler.wait_for_exit(1h) == 1
    set_disk_fault(:ok)
    as_user(() => io.rename("spool/journal.old", "spool/state/journal"))
    _ = start_spooler()
    wait(print_time * 2)
    expect sent() == "letter"
  })
}

test "a file that's written in place while SIGTERM waits for a job is ignored after a restart" {
  with_machine(() => {
    spooler = start_spooler()
    submit("letter")
    spooler.signal(:term)
    wait(10s)
    write_in_place("essay")
    expect spooler.wait_for_exit(1h) == 0
    _ = start_spooler()
    expect sent() == "letter"
  })
}

test "a file that was linked into place is still ignored after a restart" {
  with_machine(() => {
    spooler = start_spooler()
    write_file("spool/original", "hello")
    as_user(() => file_details.make_hard_link("spool/original", incoming("essay")))
    wait(1s)
    stop(spooler)
    as_user(() => io.remove("spool/original"))
    _ = start_spooler()
    expect read_file("spool/incoming/essay") == "hello"
  })
}

test "a file that's renamed over one that was written in place is accepted after a restart" {
  with_machine(() => {
    stop(start_with_half_report())
    submit("report", "whole")
    _ = start_spooler()
    check_only_job_is("report", "whole")
  })
}

test "a file that's swapped with one that was written in place is taken" {
  with_machine(() => {
    _ = start_with_half_report()
    as_user(() => {
      io.save(incoming("report.tmp"), "whole")
      expect io.swap(incoming("report.tmp"), incoming("report"))
    })

    wait(1s)
    check_only_job_is("report", "whole")
  })
}

// Unlike `io.swap`, this allows a file that's open for writing.
fn swap_names(from: Str, to: Str) {
  folder = io.Folder.open_to_edit("spool/incoming")
  expect FileControl.swap_in(folder.handle, from, folder.handle, to) is :done
}

type Occupant = written_in_place | open_in_place | renamed_too_early | link
type Placing = rename | remove_and_rename | swap_in | swap_out

test "a whole file that's renamed into place is taken, whatever had its name" {
  with_machine(() => {
    _ = start_spooler()
    occupant = each(Occupant.all)
    placing = each(Placing.all)
    is_spooler_busy = each(false, true)
    as_user(() => {
      report = incoming("report")
      draft = incoming("report.tmp")
      is_in_place = occupant is :written_in_place | :open_in_place
      var old_file: io.File? =
        io.open_to_write(incoming(if is_in_place { "report" } else { "old.tmp" }))
      match occupant {
        :written_in_place => old_file = none
        :open_in_place => {}
        :renamed_too_early => io.rename(incoming("old.tmp"), report)
        :link => file_details.make_symlink("old.tmp", report)
      }

      io.save(draft, "whole")
      _ = tasks.sleep(1s)
      if is_spooler_busy {
        set_disk_fault(:slow(100ms))
        keep_spooler_marking(1)
      }

      if placing is :remove_and_rename { io.remove(report, durable: false) }
      match placing {
        :rename | :remove_and_rename => io.rename(draft, report, durable: false)
        :swap_in => swap_names("report.tmp", "report")
        :swap_out => swap_names("report", "report.tmp")
      }

      if is_spooler_busy { file_details.chmod(report, 0o644) }
      _ = tasks.sleep(10s)
      expect (old_file is none) == (occupant is :written_in_place)
    })

    check_only_job_is("report", "whole")
  })
}

test "a file that was written in place and then renamed while open is accepted after a restart" {
  with_machine(() => {
    first = start_spooler()
    _ = tasks.all(
      () => write_in_place("essay", open_for: 20s),
      () => {
        wait(5s)
        rename_away_and_back("essay")
        wait(1s)
        stop(first)
      },
    )

    _ = start_spooler()
    expect sent() == "essay"
  })
}

test "a file that's renamed too early waits to be closed" {
  with_machine(() => {
    _ = start_spooler()
    as_user(() => {
      file = io.open_to_write(incoming("essay.tmp"))
      file.add("the first half")
      io.rename(incoming("essay.tmp"), incoming("essay"))
      _ = tasks.sleep(1m)
      expect io.exists(incoming("essay"))
      file.add(" and the second")
    })

    expect is_accepted("essay")
  })
}

const spooler_account = 7

// Linux won't tell such a spooler whether a file of another account's is open.
fn start_unprivileged_spooler() -> HostProcess {
  main_host().edit_disk(disk => { disk.user = spooler_account })
  start_spooler()
}

// All programs on the simulated machine share an account, so root has to give the file away.
fn create_for_ann(name: Str) -> io.File {
  file = io.open_to_write(incoming(name))
  main_host().edit_disk(disk => { disk.user = 0 })
  file_details.chown(incoming(name), ann, none)
  main_host().edit_disk(disk => { disk.user = spooler_account })
  expect io.is_open_for_writing(incoming(name)) is none
  file
}

test "a file that's renamed too early waits to be closed, even if Linux won't say that it's open" {
  with_machine(() => {
    _ = start_unprivileged_spooler()
    as_user(() => {
      file = create_for_ann("essay.tmp")
      file.add("the first half")
      io.rename(incoming("essay.tmp"), incoming("essay"))
      _ = tasks.sleep(1m)
      expect sent() == ""
      file.add(" and the second")
    })

    expect is_accepted("essay")
  })
}

type DraftName = u8 where it < 4

// Half of these names are final.
fn draft_name(number: DraftName) -> Text {
  "essay{number}" + if number < 2 { ".tmp" } else { "" }
}

type Handling = write | rename(DraftName) | another_job | pause

fn check_waits_for_close(is_root: Bool, first_name: DraftName, steps: [Handling]) {
  with_machine(() => {
    _ = start_unprivileged_spooler()
    as_user(() => {
      var name = draft_name(first_name)
      file = create_for_ann(name)
      if is_root {
        main_host().edit_disk(disk => { disk.user = 0 })
      }

      file.add("the first half")
      for step in steps {
        match step {
          :write => file.add(" and more")
          :rename(number) => {
            io.rename(incoming(name), incoming(draft_name(number)))
            name = draft_name(number)
          }
          :another_job => {
            io.save(incoming("other.tmp"), "hello")
            io.rename(incoming("other.tmp"), incoming("other"))
          }
          :pause => { _ = tasks.sleep(2s) }
        }
      }

      expect io.exists(incoming(name))
      io.rename(incoming(name), incoming("thesis"))
      _ = tasks.sleep(1m)
      expect io.exists(incoming("thesis"))
    })

    wait(print_time * (steps.size + 1))
    expect sent().count("thesis") == 1 and not sent().contains("essay")
  })
}

test "a new file is taken once it's renamed and closed, whatever comes between" (
  is_root: Bool,
  first_name: DraftName,
  steps: [Handling; 5],
) {
  set_time_limit(120s)
  check_waits_for_close(is_root, first_name, steps)
}

test "an open file isn't taken for closed because its name was missing for a moment" {
  check_waits_for_close(false, 3, [:rename(3), :rename(2), :rename(0), :rename(2), :write])
}

test "a file that's renamed too early is still accepted if it's closed after a restart" {
  with_machine(() => {
    first = start_spooler()
    _ = tasks.all(
      () => write_in_place("essay.tmp", open_for: 20s),
      () => {
        wait(5s)
        as_user(() => io.rename(incoming("essay.tmp"), incoming("essay")))
        touch("essay", :make_private)
        wait(1s)
        stop(first)
        _ = start_spooler()
        expect not is_accepted("essay")
      },
    )

    expect is_accepted("essay")
  })
}

test "a file that's removed just as it's being taken doesn't stop the spooler" {
  with_machine(() => {
    _ = start_spooler()
    delay = each(0..20) * 1ms
    as_user(() => {
      io.save(incoming("draft.tmp"), "hello")
      io.rename(incoming("draft.tmp"), incoming("regretted"), durable: false)
      _ = tasks.sleep(delay)
      io.remove(incoming("regretted"), durable: false)
    })

    submit("essay")
    expect is_accepted("essay")
  })
}

// On a disk whose syncs take 100 ms, each of these comes while the one before is being marked.
fn keep_spooler_marking(count: Int) {
  for number in 0..count {
    io.open_to_write(incoming("mistake{number}"), durable: false).add("hello")
    _ = tasks.sleep(150ms)
  }
}

test "a file that's replaced by one written in place isn't taken, even if the disk is slow" {
  // Linux hands over the queued changes at once. A late reply would miss the spooler's 1 ms poll.
  sim.set_max_delay(0ms)
  with_machine(() => {
    _ = start_spooler()
    set_disk_fault(:slow(100ms))
    delay = 25ms + each(0..10) * 50ms
    mistakes = each(0, 2)
    as_user(() => {
      io.save(incoming("draft.tmp"), "hello", durable: false)
      io.rename(incoming("draft.tmp"), incoming("essay"), durable: false)
      keep_spooler_marking(mistakes)
      _ = tasks.sleep(delay)
      io.remove(incoming("essay"), durable: false)
      io.open_to_write(incoming("essay"), durable: false).add("the first half")
    })

    wait(print_time * 2)
    expect read_file("spool/incoming/essay") == "the first half"
  })
}

test "a file that's open isn't taken if it's renamed away and back just as it's looked at" {
  with_machine(() => {
    _ = start_unprivileged_spooler()
    set_disk_fault(:slow(100ms))
    delay = 25ms + each(0..10) * 50ms
    as_user(() => {
      file = create_for_ann("draft.tmp")
      file.add("the first half")
      io.rename(incoming("draft.tmp"), incoming("essay"), durable: false)
      keep_spooler_marking(2)
      io.rename(incoming("essay"), incoming("draft.tmp"), durable: false)
      _ = tasks.sleep(delay)
      io.rename(incoming("draft.tmp"), incoming("essay"), durable: false)
      _ = tasks.sleep(10s)
      expect io.exists(incoming("essay"))
    })

    expect is_accepted("essay")
  })
}

// The spooler only reads of what `act` does once it has all been done.
fn while_busy(act: fn() fails io.Error) {
  as_user(() => {
    set_disk_fault(:slow(100ms))
    keep_spooler_marking(1)
    set_disk_fault(:ok)
    act()
  })

  wait(2s)
}

// None of these wait for the disk.
fn write_over(name: Str, contents: Str) -> io.File {
  file = io.open_to_write(incoming(name), durable: false)
  file.resize(0)
  file.add(contents)
  file
}

fn move(from: Str, to: Str) { io.rename(incoming(from), incoming(to), durable: false) }

fn submit_at_once(name: Str, contents: Str) {
  write_over("draft.tmp", contents).close()
  move("draft.tmp", name)
}

test "a file that's overwritten before it's taken is ignored until it's submitted again" {
  with_machine(() => {
    first = start_spooler()
    while_busy(() => {
      submit_at_once("ann@letter", "whole")
      write_over("ann@letter", "half").close()
    })

    expect sent() == "" and first.stderr().contains("ignoring \"ann@letter\" until it's renamed")
    end(first, each(Ending.all))
    _ = start_spooler()
    expect sent() == ""
    submit("ann@letter", "mended")
    check_only_job_is("ann@letter", "mended")
  })
}

test "a chmod or a touch before a file is taken doesn't count as writing it" {
  with_machine(() => {
    _ = start_spooler()
    while_busy(() => {
      submit_at_once("memo", "whole")
      file_details.chmod(incoming("memo"), 0o644)
      file = io.open_to_write(incoming("memo"), durable: false)
      file_details.set_times(incoming("memo"), FileTime.from_seconds(1), FileTime.from_seconds(1))
      file.close()
    })

    check_only_job_is("memo", "whole")
  })
}

test "a file that's renamed while open and then finished isn't taken for overwritten" {
  with_machine(() => {
    _ = start_spooler()
    while_busy(() => {
      file = write_over("note.tmp", "half ")
      move("note.tmp", "note")
      file.add("whole")
      file.close()
    })

    check_only_job_is("note", "half whole")
  })
}

type Edit = write | close | rename | rename_to_draft

test "a file is printed just if it has been renamed since it was last written in place" {
  set_time_limit(120s)
  with_machine(() => {
    spooler = start_spooler()
    var name = each("essay.tmp", "essay"), contents = "x", is_in_place = true
    while_busy(() => {
      var file: io.File? = write_over(name, contents), was_closed_first = false
      for number in 0..4 {
        step = each(Edit.all)
        match step {
          :write => {
            if file is none { file = io.open_to_write(incoming(name), durable: false) }
            if file is some(opened) { opened.add("x") }
            contents.add("x")
            if was_closed_first { is_in_place = true }
          }
          :close => file = none
          :rename | :rename_to_draft => {
            new_name = "essay{number}" + if step is :rename { "" } else { ".tmp" }
            move(name, new_name)
            (name, is_in_place, was_closed_first) = (new_name, false, file is none)
          }
        }
      }
    })

    is_final = not name.ends_with(".tmp")
    if is_final and not is_in_place { return check_only_job_is(name, contents) }
    if is_final {
      expect spooler.stderr().contains("ignoring {name} until it's renamed")
    }

    stop(spooler)
    _ = start_spooler()
    expect sent() == ""
    as_user(() => move(name, "thesis"))
    wait(1s)
    check_only_job_is("thesis", contents)
  })
}

test "a file that the spooler may not move is left, and doesn't stop it" {
  with_machine(() => {
    stop(start_spooler())
    submit("stuck")
    as_user(() => file_details.chmod("spool/incoming", 0o555))
    spooler = start_spooler()
    expect spooler.stderr().starts_with("couldn't take stuck")
    as_user(() => file_details.chmod("spool/incoming", 0o1733))
    submit("essay")
    expect sent() == "essay" and read_file("spool/incoming/stuck") == "hello\n"
  })
}

test "the spooler exits with 1 if incoming/ is moved, since it would never see another job" {
  with_machine(() => {
    spooler = start_spooler()
    as_user(() => io.rename("spool/incoming", "spool/elsewhere"))
    expect spooler.wait_for_exit(1m) == 1
  })
}

test "a job of any size starts at once on an idle printer" {
  with_machine(() => {
    _ = start_spooler()
    name = each("a.1p.pdf", "a.1000000000p.pdf")
    submit(name)
    expect sent() == name
  })
}

test "a file that's opened for writing just as it's being taken isn't printed" {
  with_machine(() => {
    spooler = start_spooler()
    delay = each(0..30) * 1ms
    var is_reopened = false
    as_user(() => {
      io.save(incoming("draft.tmp"), "the first half")
      io.rename(incoming("draft.tmp"), incoming("essay"), durable: false)
      _ = tasks.sleep(delay)
      file = io.open_to_write(incoming("essay"), durable: false)
      is_reopened = file.size() > 0
      _ = tasks.sleep(10s)
      expect sent() == if is_reopened { "" } else { "essay" }
      file.add(" and the second")
    })

    // It was written in place, and the log or the history says why it wasn't printed.
    wait(2s)
    expect sent() == if is_reopened { "" } else { "essay" }
    if is_reopened {
      expect spooler.stderr().contains("ignoring essay until it's renamed")
        != admin("history").stdout.contains("it was still open for writing")
    }
  })
}

test "files that came while it was stopped are queued in the order that they came" {
  with_machine(() => {
    stop(start_spooler())
    for name in ["zebra", "apple"] { submit(name) }
    _ = start_spooler()
    expect read_file("spool/state/jobs/1/zebra") == "hello\n"
    expect read_file("spool/state/jobs/2/apple") == "hello\n"
  })
}

test "a second spooler refuses to start" {
  with_machine(() => {
    _ = start_spooler()
    second = start_spooler()
    expect second.exit_code() == 1
    expect second.stderr() == "spooler: another spooler is using this folder\n"
  })
}

test "a second spooler is refused though the lock was removed, and the first carries on" {
  with_machine(() => {
    first = start_spooler()
    for name in ["ann@a", "ann@b"] { submit(name) }
    as_user(() => io.remove("spool/state/lock"))
    second = start_spooler()
    expect second.exit_code() == 1 and sent() == "ann@a"
    expect second.stderr() == "spooler: another spooler is using this folder\n"
    wait(print_time * 2)
    stop(first)
    expect first.stderr() == "job 1 of ann: printed\njob 2 of ann: printed\n"
  })
}

type LockMishap = removed | moved | replaced
type Phase = idle | printing | stopping

test "whatever is done to the lock and whenever, one spooler prints the jobs one at a time" {
  with_machine(() => {
    first = start_spooler()
    phase = each(Phase.all)
    if phase is not :idle { submit("ann@a") }
    if phase is :stopping { first.signal(:term) }
    mishap = each(LockMishap.all)
    as_user(() => match mishap {
      :removed => io.remove("spool/state/lock")
      :moved => io.rename("spool/state/lock", "spool/lock.old")
      :replaced => io.save("spool/state/lock", "")
    })

    others = tasks.map_index(2, _ => start_spooler())
    expect others.all(other => other.exit_code() == 1)
    if phase is :idle { submit("ann@a") }
    submit("ann@b")
    expect sent() == "ann@a"

    stop(first)
    check_every_job_is_accounted_for(["ann@a", "ann@b"])
    expect admin("history").stdout.count("  printed\n") == 2
  })
}

// The variable's value at each start of the printer command, in order.
fn sent_values(variable: Str) -> Text {
  entries = Exec.start_settings.flat_map(start => start.env.filter(entry => entry.name == variable))
  entries.map(entry => copy entry.value).join(" ")
}

// The names of the jobs that the printer command has been started for, in order.
fn sent() -> Text { sent_values("SPOOL_NAME") }

test "a batch doesn't hold up someone who comes later" {
  with_machine(() => {
    _ = start_spooler()
    for name in ["ann@1", "ann@2", "ann@3", "ann@4", "bo@1", "bo@2"] { submit(name) }
    wait(print_time * 7)
    expect sent() == "ann@1 bo@1 ann@2 bo@2 ann@3 ann@4"
  })
}

test "SIGTERM lets the job that's printing finish, and the next run does the rest" {
  with_machine(() => {
    spooler = start_spooler()
    for name in ["ann@1", "ann@2"] { submit(name) }
    stop(spooler)
    expect sent() == "ann@1" and spooler.stderr() == "job 1 of ann: printed\n"
    _ = start_spooler()
    expect sent() == "ann@1 ann@2"
  })
}

test "Ctrl-C and a hangup also let the job that's printing finish" {
  with_machine(() => {
    spooler = start_spooler()
    submit("ann@1")
    spooler.signal(each(:int, :hup))
    expect spooler.wait_for_exit(1h) == 0 and spooler.stderr() == "job 1 of ann: printed\n"
  })
}

test "a job that was printing when the spooler was killed isn't sent again" {
  with_machine(() => {
    first = start_spooler()
    for name in ["ann@1", "ann@2"] { submit(name) }
    first.signal(:kill)
    second = start_spooler()
    expect sent() == "ann@1 ann@2"
    expect second.stderr() == "job 1 of ann: interrupted: it may have printed\n"
  })
}

test "a job that's queued outlasts a power cut, though its user didn't sync it" {
  with_machine(() => {
    _ = start_spooler()
    submit("first")
    as_user(() => {
      io.save(incoming("draft.tmp"), "hello", durable: false)
      io.rename(incoming("draft.tmp"), incoming("essay"), durable: false)
    })

    expect is_accepted("essay")
    power_loss()
    expect read_file("spool/state/jobs/2/essay") == "hello"
    expect read_file("spool/incoming/essay") is none
  })
}

test "a printer command that hangs is stopped, and the next job goes ahead" {
  with_machine(() => {
    Exec.register_once("lp", Script { steps: [:sleep(24h)], ignores_signals: true })
    spooler = start_spooler()
    for name in ["ann@1", "ann@2"] { submit(name) }
    wait(12m)
    expect spooler.stderr() == "job 1 of ann: failed: it took too long\njob 2 of ann: printed\n"
    expect Exec.signals.first() == :term
  })
}

test "a printer command that's missing is refused before any job is taken" {
  with_machine(() => {
    stop(start_spooler())
    submit("ann@1")
    Exec.only_scripts = true
    expect start_spooler(printer: "typo").exit_code() == 1
    expect read_file("spool/incoming/ann@1") is not none
  })
}

test "a printer command that stops being runnable fails one job, and leaves the rest queued" {
  with_machine(() => {
    spooler = start_spooler()
    for name in ["ann@1", "ann@2", "ann@3"] { submit(name) }
    Exec.register("lp", Script { runnable: false })
    expect spooler.wait_for_exit(print_time) == 1
    expect admin("queues").stdout.ends_with("NAME\n  3  ann       1  waiting  ann@3\n")
  })
}

test "the history has each job's outcome, and only a printed job's file is removed" {
  with_machine(() => {
    spooler = start_spooler()
    submit("ann@good")
    submit("ann@jams")
    submit("ann@lost")
    submit("bo@empty", "")
    submit("bo@a.pdf", "%PDF")
    Exec.register("lp", Script { code: 3 })
    remove_file("spool/state/jobs/3/ann@lost")
    wait(print_time)
    stop(spooler)
    expect admin("history").stdout == """
      JOB  USER  PAGES  ENDED                 NAME      OUTCOME
        4  bo        -  2027-03-01T09:00:04Z  bo@empty  rejected: it's empty
        5  bo        -  2027-03-01T09:00:05Z  bo@a.pdf  rejected: it isn't plain text, so its name needs a page count, as in thesis.12p.pdf
        1  ann       1  2027-03-01T09:01:01Z  ann@good  printed
        2  ann       1  2027-03-01T09:01:01Z  ann@jams  failed: exit code 3
        3  ann       1  2027-03-01T09:01:01Z  ann@lost  failed: can't read its file: no such file or folder

      """
    expect read_file("spool/state/jobs/1/ann@good") is none
    expect read_file("spool/state/jobs/2/ann@jams") is not none
  })
}

test "a start removes what's left of printed jobs, and keeps the files of the others" {
  with_machine(() => {
    first = start_spooler()
    for name in ["printed", "jammed"] { submit(name) }
    Exec.register("lp", Script { code: 3 })
    wait(print_time)
    stop(first)
    write_file("spool/state/jobs/1/printed", "left by a crash")
    _ = start_spooler()
    expect read_file("spool/state/jobs/1/printed") is none
    expect read_file("spool/state/jobs/2/jammed") == "hello\n"
  })
}

test "a job's file that has become a link isn't followed" {
  with_machine(() => {
    leave_jobs_waiting()
    write_file("spool/state/jobs/2/secret", "secret")
    as_user(() => {
      io.remove("spool/state/jobs/2/ann@2")
      file_details.make_symlink("secret", "spool/state/jobs/2/ann@2")
    })

    _ = start_spooler()
    wait(print_time * 3)
    expect sent() == "ann@1 bo@3"
  })
}

test "a link is rejected, and a folder is left alone" {
  with_machine(() => {
    stop(start_spooler())
    write_file("spool/secret", "secret")
    write_file("spool/incoming/album/photo", "photo")
    as_user(() => {
      file_details.make_symlink("../secret", incoming("soft"))
      file_details.make_hard_link("spool/secret", incoming("hard"))
    })

    _ = start_spooler()
    history = admin("history").stdout
    expect history.contains("soft  rejected: it isn't a regular file")
    expect history.contains("hard  rejected: it has another hard link")
    expect sent() == "" and read_file("spool/incoming/album/photo") == "photo"
  })
}

test "a file that the spooler can't read is rejected, and can be submitted again" {
  with_machine(() => {
    stop(start_spooler())
    submit("private")
    as_user(() => file_details.chmod(incoming("private"), 0))
    _ = start_spooler()
    expect admin("history").stdout.contains("private  rejected: the spooler may not read it")
    as_user(() => {
      file_details.chmod("spool/state/jobs/1/private", 0o644)
      io.rename("spool/state/jobs/1/private", incoming("private"))
    })

    wait(1s)
    expect sent() == "private"
  })
}

// Returns the spooler, which is paused, with job 1 printed, 2 failed and 3 waiting.
fn start_with_three_jobs() -> HostProcess {
  for script in [Script {}, jammed] { Exec.register_once("lp", script) }
  spooler = start_spooler()
  for name in ["ok", "bad"] { submit(name) }
  succeed("pause")
  submit("held")
  expect sent_ids() == "1 2" and waiting_ids() == "3"
  spooler
}

fn check_start_is_refused() {
  spooler = start_spooler()
  expect spooler.exit_code() == 1 and spooler.stderr().contains("spool/state/journal")
}

test "if the journal is moved while it runs, it won't start until the journal is back" {
  with_machine(() => {
    spooler = start_with_three_jobs()
    as_user(() => io.rename("spool/state/journal", "spool/journal.old"))
    expect spooler.wait_for_exit(2s) == 1
    for _ in 0..2 { check_start_is_refused() }
    expect sent_ids() == "1 2"

    as_user(() => io.rename("spool/journal.old", "spool/state/journal"))
    _ = start_spooler()
    expect pause_line() is not none and waiting_ids() == "3"
    submit("new")
    succeed("resume")
    wait(print_time * 3)
    expect sent_ids() == "1 2 3 4" and sent() == "ok bad held new"
  })
}

test "it won't start with an emptied journal while it has jobs' files" {
  with_machine(() => {
    stop(start_with_three_jobs())
    write_file("spool/state/journal", "")
    check_start_is_refused()
    expect sent_ids() == "1 2" and kept_folders() == "2 3"
    expect read_file("spool/state/jobs/2/bad") == "hello\n"
    expect read_file("spool/state/jobs/3/held") == "hello\n"
  })
}

test "a folder that never had a job starts with an emptied journal" {
  with_machine(() => {
    stop(start_spooler())
    write_file("spool/state/journal", "")
    _ = start_spooler()
    submit("first")
    check_only_job_is("first", "hello\n")
  })
}

type Fate = printed | failed | rejected | waiting
type Mishap = moved | emptied
type Attempt = start | pause | weight | retry

// Whatever is tried without the journal, nothing is sent, and all is as it was once that's back.
fn check_outlasts(fates: [Fate], mishap: Mishap, is_running: Bool, attempts: [Attempt]) {
  with_machine(() => {
    spooler = start_spooler()
    for number, fate in fates {
      Exec.register("lp", if fate is :failed { jammed } else { Script {} })
      if fate is :waiting { succeed("pause") }
      submit("job{number}", if fate is :rejected { "" } else { "hello\n" })
    }

    succeed("pause")
    before = (sent_ids(), kept_folders(), admin("queues"), admin("history"))
    saved = read_file("spool/state/journal") else panic("it has been set up")
    if not is_running { stop(spooler) }
    match mishap {
      :moved => as_user(() => io.rename("spool/state/journal", "spool/journal.old"))
      :emptied => as_user(() => io.open_to_write("spool/state/journal").resize(0))
    }

    // With no jobs it hasn't read the pause yet, so the journal is just as it last saw it.
    if is_running and mishap is :emptied and fates.is_empty() { return stop(spooler) }
    if is_running { expect spooler.wait_for_exit(2s) == 1 }
    if mishap is :emptied and kept_folders() == "" { return stop(start_spooler()) }
    for attempt in attempts {
      match attempt {
        :start => check_start_is_refused()
        :pause => { _ = admin("pause") }
        :weight => { _ = admin("weight ann 2") }
        :retry => expect admin("retry 1").exit_code == 1
      }
    }

    check_start_is_refused()
    write_file("spool/state/journal", saved)
    stop(start_spooler())
    expect (sent_ids(), kept_folders(), admin("queues"), admin("history")) == before
  })
}

test "no job is sent again or forgotten because the journal was moved or emptied" (
  fates: [Fate; 3],
  count: u8,
  mishap: Mishap,
  is_running: Bool,
  attempts: [Attempt; 2],
) {
  set_time_limit(120s)
  check_outlasts(fates[..Int(count % 4)], mishap, is_running, attempts)
}

test "a lone first job isn't mistaken for a file that a crash left unrecorded" {
  check_outlasts([each(Fate.all)], each(Mishap.all), each(false, true), [:pause])
}

test "a folder with just a pause needs its journal too, though that may be empty" {
  check_outlasts([], each(Mishap.all), each(false, true), [:pause])
}

test "a first file that a spooler took and died before recording is printed, whatever its version" {
  with_machine(() => {
    stop(start_spooler())
    is_earlier_version = each(false, true)
    if is_earlier_version { remove_file("spool/state/no-jobs-yet") }
    as_user(() => {
      io.make_folders("spool/state/jobs/1")
      io.save("spool/state/jobs/1/first", "hello")
    })

    if not is_earlier_version { succeed("weight ann 2") }
    _ = start_spooler()
    check_only_job_is("first", "hello")
  })
}

test "a folder that never had a job opens, however much of it an earlier version had set up" {
  with_machine(() => {
    steps = each(1..=4)
    as_user(() => {
      io.make_folders("spool/state/jobs")
      if steps > 1 { io.make_folders("spool/state/unrenamed") }
      if steps > 2 { io.save("spool/state/journal", "") }
      if steps > 3 { io.make_folders("spool/incoming") }
    })

    _ = start_spooler()
    submit("first")
    check_only_job_is("first", "hello\n")
  })
}

test "whatever fails in a first run, the folder opens and its first job is sent at most once" {
  set_time_limit(300s)
  with_machine(() => {
    as_user(() => io.make_folders("spool/incoming"))
    submit("ann@1")
    simulate(() => {
      spooler = start_spooler()
      spooler.signal(:term)
      _ = spooler.wait_for_exit(1h)
    })

    power_loss()
    check_every_job_is_accounted_for(["ann@1"])
  })
}

test "a new weight counts from the next turn, and outlasts a restart" {
  with_machine(() => {
    spooler = start_spooler()
    for user in ["ann", "bo"] {
      for number in 1..=5 { submit("{user}@{number}") }
    }

    expect admin("weight bo 2") == CommandResult {}
    wait(print_time * 3)
    stop(spooler)
    _ = start_spooler()
    wait(print_time * 6)
    expect sent() == "ann@1 bo@1 bo@2 ann@2 bo@3 bo@4 ann@3 bo@5 ann@4 ann@5"
  })
}

test "only a job that's waiting can be cancelled, and then it's never sent" {
  with_machine(() => {
    _ = start_spooler()
    for name in ["ann@1", "ann@2", "ann@3"] { submit(name) }
    refusals = """
      spooler: can't cancel job 1: it has already been sent to the printer
      spooler: can't cancel job 2: it's already over, and the history says how it ended
      spooler: can't cancel job 4: there's no such job

      """
    expect admin("cancel 1 2 2 4") == CommandResult { exit_code: 1, stderr: refusals }
    wait(print_time * 3)
    expect sent() == "ann@1 ann@3" and admin("history").stdout.contains("ann@2  cancelled")
    expect read_file("spool/state/jobs/2/ann@2") is none
  })
}

test "a wrong command line exits with 2, and a wrong folder with 1" {
  with_machine(() => {
    for command in ["weight bo 0", "weight bo 1000000001", "cancel", "cancel one", "run"] {
      expect admin(command).exit_code == 2
    }

    for command in ["pause 3", "resume 3", "retry", "retry one"] {
      expect admin(command).exit_code == 2
    }

    for limit in ["0", "-1", "x", "1.5"] {
      expect admin("run --printer lp --pause-after {limit}").exit_code == 2
    }

    for command in ["queues", "history", "cancel 1", "weight bo 2", "pause", "resume", "retry 1"] {
      expect admin(command).exit_code == 1
    }
  })
}

// Leaves the spooler stopped, with jobs 2 and 3 waiting.
fn leave_jobs_waiting() {
  spooler = start_spooler()
  for name in ["ann@1", "ann@2", "bo@3"] { submit(name) }
  stop(spooler)
}

test "two administrators at once act as if one came after the other" {
  with_machine(() => {
    leave_jobs_waiting()
    first = each("cancel 2", "weight bo 5", "queues")
    second = each("cancel 2", "weight bo 7")
    check_concurrent("-s spool {first}", "-s spool {second}", reads: ["-s spool queues"])
  })
}

test "whatever fails, an administrator's change is made in full or not at all" {
  with_machine(() => {
    leave_jobs_waiting()
    command = each("cancel 2", "weight bo 5")
    check_all_or_nothing("-s spool {command}", reads: ["-s spool queues"])
  })
}

// Runs a spooler with no faults until it has dealt with everything, and checks the rules that have
// to hold whatever came before.
fn check_every_job_is_accounted_for(names: [Str]) {
  spooler = start_spooler()
  wait(print_time * (names.size + 1))
  stop(spooler)

  history = admin("history").stdout
  expect history.lines().size == names.size + 1
  for name in names {
    times_sent = sent().count(name)
    expect history.count(name) == 1 and times_sent <= 1
    if history.contains("{name}  printed") { expect times_sent == 1 }
    expect not history.contains("{name}  rejected")
    if history.contains("{name}  cancelled") { expect times_sent == 0 }
  }
}

test "whatever fails, no job is lost, sent twice or sent after it was cancelled" {
  set_time_limit(300s)
  with_machine(() => {
    leave_jobs_waiting()
    submit("bo@44")
    is_cancelled = simulate(() => {
      spooler = start_spooler()
      cancel = admin("cancel 2")
      wait(print_time)
      spooler.signal(:term)
      _ = spooler.wait_for_exit(1h)
      cancel.exit_code == 0
    })

    check_every_job_is_accounted_for(["ann@1", "ann@2", "bo@3", "bo@44"])
    if is_cancelled { expect not sent().contains("ann@2") }
  })
}

test "whatever fails, a file that was seen being written in place is never taken" {
  set_time_limit(300s)
  with_machine(() => {
    first = start_spooler()
    write_in_place("essay")
    wait(1s)
    stop(first)
    touch("essay", :append)
    simulate(() => {
      spooler = start_spooler()
      spooler.signal(:term)
      _ = spooler.wait_for_exit(1h)
    })

    _ = start_spooler()
    expect sent() == "" and read_file("spool/incoming/essay") is not none
  })
}

// A signal, a pause that may outlast the job that's printing, perhaps a restart, and then a file.
data Step { signal: Signal, pause: Seconds, restarts: Bool, is_renamed: Bool }
type Signal = term | hup | kill | nothing
type Seconds = Int where 0 <= it <= 70

test "of the files that come while a spooler is alive, it prints just the renamed" (
  steps: [Step; 6],
) {
  set_time_limit(120s)
  with_machine(() => {
    var spooler = start_spooler(), renamed = List<Text>(), in_place = List<Text>()
    submit("first")
    for number, step in steps {
      match step.signal {
        :term => spooler.signal(:term)
        :hup => spooler.signal(:hup)
        :kill => spooler.signal(:kill)
        :nothing => {}
      }

      wait(step.pause * 1s)
      if step.restarts and spooler.exit_code() is not none { spooler = start_spooler() }

      name = "file{number}"
      if step.is_renamed {
        submit(name)
        renamed.push(name)
      } else {
        write_in_place(name)
        wait(1s)
        if spooler.exit_code() is none { in_place.push(name) }
      }
    }

    spooler.signal(:term)
    expect spooler.wait_for_exit(1h) is not none
    _ = start_spooler()
    wait(print_time * (steps.size + 1))
    for name in renamed { expect sent().count(name) == 1 }
    for name in in_place { expect not sent().contains(name) }
  })
}

test "when a cancel races with the job's start, exactly one of them wins" {
  with_machine(() => {
    leave_jobs_waiting()
    delay = each(0..40) * 1ms
    spooler = start_command("-s spool run --printer lp")
    wait(delay)
    is_cancelled = admin("cancel 3").exit_code == 0
    wait(print_time * 3)
    stop(spooler)
    expect sent().contains("bo@3") != is_cancelled
  })
}

test "SIGTERM while a file is being taken is a clean stop, and doesn't lose it" {
  with_machine(() => {
    spooler = start_spooler()
    delay = each(0..30) * 1ms
    as_user(() => {
      io.save(incoming("draft.tmp"), "hello")
      io.rename(incoming("draft.tmp"), incoming("ann@1"), durable: false)
    })

    wait(delay)
    stop(spooler)
    check_every_job_is_accounted_for(["ann@1"])
    expect sent() == "ann@1"
  })
}

fn succeed(command: Str) { expect admin(command) == CommandResult {} }

// The line that `queues` begins with while the printer is paused.
fn pause_line() -> Text? {
  (first, some(rest)) = admin("queues").stdout.cut('\n') else panic("it has several lines")
  if first.starts_with("USER") { return none }
  expect first.starts_with("paused since ") and rest.starts_with("\nUSER")
  first
}

test "a pause lets the job that's printing end, and holds the rest across restarts" {
  with_machine(() => {
    first = start_spooler()
    for name in ["ann@1", "ann@2", "ann@3"] { submit(name) }
    line = "paused since 2027-03-01T09:00:04Z by an administrator"
    for _ in 0..2 {
      succeed("pause")
      wait(print_time)
      expect pause_line() == line
    }

    expect sent() == "ann@1" and admin("history").stdout.contains("ann@1  printed")
    succeed("cancel 2")
    first.signal(:term)
    expect first.wait_for_exit(100ms) == 0

    second = start_spooler()
    wait(print_time)
    stop(second)
    expect sent() == "ann@1" and second.stderr() == "{line}\n"

    for _ in 0..2 { succeed("resume") }
    third = start_spooler()
    wait(print_time * 2)
    expect sent() == "ann@1 ann@3" and pause_line() is none
    expect third.stderr() == "job 3 of ann: printed\n"
  })
}

test "files are taken during a pause, and the first is sent within two seconds of its end" {
  with_machine(() => {
    spooler = start_spooler()
    succeed("pause")
    submit("ann@1")
    expect is_accepted("ann@1")
    end(spooler, each(Ending.all))
    _ = start_spooler()
    submit("ann@2")
    expect is_accepted("ann@2")
    wait(each(0..4) * 300ms)
    expect sent() == ""
    succeed("resume")
    wait(2s)
    expect sent() == "ann@1"
  })
}

test "when a pause races with a job's start, the job is either printing already or held" {
  with_machine(() => {
    leave_jobs_waiting()
    _ = start_command("-s spool run --printer lp")
    wait(each(0..40) * 1ms)
    succeed("pause")
    was_printing = admin("queues").stdout.contains("printing")
    wait(print_time * 3)
    expect sent() == if was_printing { "ann@1 bo@3" } else { "ann@1" }
  })
}

test "whatever fails, a pause that has succeeded holds every job until it's ended" {
  set_time_limit(300s)
  with_machine(() => {
    leave_jobs_waiting()
    is_paused = simulate(() => {
      if admin("pause").exit_code != 0 { return false }
      spooler = start_spooler()
      spooler.signal(:term)
      _ = spooler.wait_for_exit(1h)
      true
    })

    power_loss()
    stop(start_spooler())
    if is_paused { expect sent() == "ann@1" }
    succeed("resume")
    check_every_job_is_accounted_for(["ann@1", "ann@2", "bo@3"])
    expect sent() == "ann@1 bo@3 ann@2"
  })
}

test "whatever fails, a resume is made in full or not at all" {
  with_machine(() => {
    leave_jobs_waiting()
    succeed("pause")
    check_all_or_nothing("-s spool resume", reads: ["-s spool queues"])
  })
}

const jammed = Script { code: 1 }

fn is_paused_after(ids: Str) -> Bool {
  pause_line() is some(line) and line.ends_with("Z after these jobs failed: {ids}")
}

// The numbers of the jobs that the printer command has been started for, in order.
fn sent_ids() -> Text { sent_values("SPOOL_JOB") }

fn waiting_ids() -> Text {
  rows =
    admin("queues").stdout.lines().filter(row => row.contains(" waiting ")).map(row => copy row)
  rows.filter_map(row => row.words().first()?.to_int()).sorted().map(id => "{id}").join(" ")
}

// Leaves the spooler running and paused, with jobs 1, 5 and 2 failed, and 3, 4 and 6 waiting.
fn pause_on_dead_printer() {
  Exec.register("lp", jammed)
  first = start_spooler("--pause-after 3")
  succeed("pause")
  for name in ["ann@1", "ann@2", "ann@3", "ann@4", "bob@5", "bob@6"] { submit(name, "from {name}") }
  expect sent() == "" and pause_line() == "paused since 2027-03-01T09:00:01Z by an administrator"

  succeed("resume")
  wait(2s)
  expect sent_ids() == "1 5 2" and is_paused_after("1 5 2") and waiting_ids() == "3 4 6"
  line = pause_line() else panic("it's paused")
  expect first.stderr().ends_with("job 2 of ann: failed: exit code 1\n{line}\n")

  first.signal(:kill)
  second = start_spooler("--pause-after 3")
  wait(print_time)
  expect second.stderr() == "{line}\n" and sent_ids() == "1 5 2"
}

test "a dead printer is paused at the third failure, and a pause on top of that changes nothing" {
  with_machine(() => {
    pause_on_dead_printer()
    before = admin("queues")
    succeed("pause")
    expect admin("queues") == before
  })
}

test "a printed job or a resume clears the count, and an interruption or a restart doesn't" {
  with_machine(() => {
    hangs = Script { steps: [:sleep(1h)] }
    for script in [jammed, Script {}, jammed, hangs, hangs] { Exec.register_once("lp", script) }
    Exec.register("lp", jammed)
    first = start_spooler("--pause-after 2 --timeout 2s")
    succeed("pause")
    for number in 1..=7 { submit("ann@{number}") }
    succeed("resume")
    wait(1s)
    expect sent_ids() == "1 2 3 4"

    first.signal(:kill)
    _ = start_spooler("--pause-after 2 --timeout 2s")
    wait(10s)
    expect sent_ids() == "1 2 3 4 5" and is_paused_after("3 5")
    succeed("resume")
    wait(2s)
    expect sent_ids() == "1 2 3 4 5 6 7" and is_paused_after("6 7")
  })
}

test "a resume that ends no pause doesn't clear the count" {
  with_machine(() => {
    Exec.register("lp", jammed)
    _ = start_spooler("--pause-after 2")
    submit("ann@1")
    succeed("resume")
    submit("ann@2")
    expect is_paused_after("1 2")
  })
}

test "a failure during a pause leaves it its time and reason" {
  with_machine(() => {
    Exec.register("lp", Script { code: 1, steps: [:sleep(print_time)] })
    spooler = start_spooler("--pause-after 1")
    submit("ann@1")
    succeed("pause")
    wait(print_time)
    expect spooler.stderr() == "job 1 of ann: failed: exit code 1\n"
    expect pause_line() == "paused since 2027-03-01T09:00:02Z by an administrator"
  })
}

test "whatever fails, no job starts after the failure that pauses the printer" {
  set_time_limit(300s)
  with_machine(() => {
    leave_jobs_waiting()
    Exec.register("lp", jammed)
    simulate(() => {
      spooler = start_spooler("--pause-after 1 --timeout 10m")
      spooler.signal(:term)
      _ = spooler.wait_for_exit(1h)
    })

    // A failure that never reached the disk is an interruption, and doesn't count.
    power_loss()
    history = admin("history").stdout
    has_failed =
      ["exit code", "killed", "it took"].any(how => history.contains("bo@3   failed: {how}"))

    // This run has no limit, so it can't make up for a pause that was lost.
    stop(start_spooler())
    if has_failed {
      expect sent_ids() == "1 3" and is_paused_after("3") and waiting_ids() == "2"
    }
  })
}

fn queued_again(old_id: Int, new_id: Int) -> Text {
  "job {old_id} is queued again as job {new_id}\n"
}

fn refused(id: Int, reason: Str) -> Text { "spooler: can't retry job {id}: {reason}\n" }

fn kept_folders() -> Text {
  var names = ""
  as_user(() => { names = io.list_names("spool/state/jobs").join(" ") })
  names
}

test "a dead printer's jobs are retried, and take their turns with the rest once it's mended" {
  with_machine(() => {
    pause_on_dead_printer()
    stdout = queued_again(1, 7) + queued_again(5, 8) + queued_again(2, 9)
    expect admin("retry 1 5 2") == CommandResult { stdout }
    wait(print_time)
    expect sent_ids() == "1 5 2" and kept_folders() == "3 4 6 7 8 9"
    expect read_file("spool/state/jobs/8/bob@5") == "from bob@5"

    Exec.register("lp", Script {})
    succeed("resume")
    wait(2s)
    expect sent_ids() == "1 5 2 6 3 8 4 7 9" and kept_folders() == ""
    expect admin("history").stdout == """
      JOB  USER  PAGES  ENDED                 NAME   OUTCOME
        1  ann       1  2027-03-01T09:00:07Z  ann@1  failed: exit code 1 (retried as job 7)
        5  bob       1  2027-03-01T09:00:07Z  bob@5  failed: exit code 1 (retried as job 8)
        2  ann       1  2027-03-01T09:00:07Z  ann@2  failed: exit code 1 (retried as job 9)
        6  bob       1  2027-03-01T09:02:10Z  bob@6  printed
        3  ann       1  2027-03-01T09:02:10Z  ann@3  printed
        8  bob       1  2027-03-01T09:02:10Z  bob@5  printed
        4  ann       1  2027-03-01T09:02:10Z  ann@4  printed
        7  ann       1  2027-03-01T09:02:10Z  ann@1  printed
        9  ann       1  2027-03-01T09:02:10Z  ann@2  printed

      """
  })
}

test "retry gives the first reason that applies, and goes on with the other jobs" {
  with_machine(() => {
    first = start_spooler()
    for name in ["printed", "cancelled"] { submit(name) }
    submit("empty", "")
    succeed("cancel 2")
    Exec.register_once("lp", jammed)
    for name in ["failed", "interrupted"] { submit(name) }
    wait(print_time)
    first.signal(:kill)
    _ = start_spooler()
    remove_file("spool/state/jobs/4/failed")

    stderr = [1, 2, 3].map(id => refused(id, "it hasn't failed or been interrupted")).join("")
      + refused(4, "its file is gone")
      + refused(5, "it has already been retried as job 6")
      + refused(99, "there's no such job")
    expect admin("retry 1 2 3 4 5 5 99")
      == CommandResult { exit_code: 1, stdout: queued_again(5, 6), stderr }
    wait(2s)
    expect sent_ids() == "1 4 5 6"
    expect admin("retry 6 0 7").stderr
      == refused(6, "it hasn't failed or been interrupted")
        + refused(0, "there's no such job")
        + refused(7, "there's no such job")
  })
}

// Returns the spooler, with job 1 failed and the printer mended.
fn start_with_failed_job() -> HostProcess {
  Exec.register_once("lp", jammed)
  spooler = start_spooler()
  submit("ann@1", "the whole document")
  spooler
}

test "of ten retries at once, one succeeds, and its job can be cancelled" {
  with_machine(() => {
    _ = start_with_failed_job()
    succeed("pause")
    results = simulate(only: [], () => tasks.map_index(10, _ => admin("retry 1")))
    too_late = refused(1, "it has already been retried as job 2")
    expect results.count(reply => reply == CommandResult { stdout: queued_again(1, 2) }) == 1
    expect results.count(reply => reply == CommandResult { exit_code: 1, stderr: too_late }) == 9
    expect waiting_ids() == "2"

    succeed("cancel 2")
    succeed("resume")
    wait(2s)
    expect sent_ids() == "1" and kept_folders() == ""
    stderr = too_late + refused(2, "it hasn't failed or been interrupted")
    expect admin("retry 1 2") == CommandResult { exit_code: 1, stderr }
  })
}

test "failures count without a limit, and a retry that fails can be retried" {
  with_machine(() => {
    Exec.register("lp", jammed)
    first = start_spooler()
    for number in 1..=5 { submit("ann@{number}") }
    expect sent_ids() == "1 2 3 4 5" and pause_line() is none
    stop(first)
    expect admin("retry 3") == CommandResult { stdout: queued_again(3, 6) }
    _ = start_spooler("--pause-after 2")
    expect sent_ids() == "1 2 3 4 5 6" and is_paused_after("1 2 3 4 5 6")
    expect admin("retry 6") == CommandResult { stdout: queued_again(6, 7) }
    expect read_file("spool/state/jobs/7/ann@3") == "hello\n"
  })
}

test "a retry and a file that's being taken each get a number and a folder of their own" {
  with_machine(() => {
    _ = start_with_failed_job()
    succeed("pause")
    delay = each(0..40) * 1ms
    (_, reply) = tasks.all(
      () => submit("bo@new", "another"),
      () => {
        wait(delay)
        admin("retry 1")
      },
    )

    (retried, new) = if reply.stdout == queued_again(1, 2) { (2, 3) } else { (3, 2) }
    expect reply == CommandResult { stdout: queued_again(1, retried) }
    expect waiting_ids() == "2 3" and kept_folders() == "2 3"
    expect read_file("spool/state/jobs/{retried}/ann@1") == "the whole document"
    expect read_file("spool/state/jobs/{new}/bo@new") == "another"
  })
}

test "a retry isn't held up by a long batch of new files" {
  with_machine(() => {
    stop(start_with_failed_job())
    succeed("pause")
    for number in 1..=20 { write_file("spool/incoming/bo@{number}", "hello") }
    set_disk_fault(:slow(100ms))
    _ = start_spooler()
    wait(2s)
    expect admin("retry 1").exit_code == 0 and waiting_ids().words().count() < 10
  })
}

// Retries job 1 if that can still be done, and checks that its document is then sent just once
// more.
fn check_retried_once(was_promised: Bool) {
  spooler = start_spooler()
  again = admin("retry 1")
  if was_promised or again.exit_code != 0 {
    expect again.stderr == refused(1, "it has already been retried as job 2")
  }

  expect waiting_ids() == "2" and kept_folders() == "2"
  expect read_file("spool/state/jobs/2/ann@1") == "the whole document"
  succeed("resume")
  wait(print_time * 2)
  stop(spooler)
  expect sent_ids() == "1 2" and kept_folders() == ""
  expect admin("history").stdout.contains("(retried as job 2)")
}

// Does just what each command begins with, which may build on what a killed one left unsynced.
fn recover_and_die() {
  as_user(() => {
    _ = Spool.at("spool").recover() catch e { panic("{e}") }
  })
}

test "whatever fails, a job whose cancel doesn't last keeps its file" {
  set_time_limit(300s)
  with_machine(() => {
    leave_jobs_waiting()
    simulate(() => { _ = admin("cancel 2") })
    recover_and_die()
    power_loss()
    expect waiting_ids() == "3" or read_file("spool/state/jobs/2/ann@2") == "hello\n"
  })
}

test "whatever fails, a job can still be retried, or its one new job has the whole document" {
  set_time_limit(300s)
  with_machine(() => {
    stop(start_with_failed_job())
    succeed("pause")
    was_promised = simulate(() => admin("retry 1").exit_code == 0)

    if each(false, true) { recover_and_die() }
    power_loss()
    check_retried_once(was_promised)
  })
}

test "a running spooler finds the file of a retry that was killed" {
  with_machine(() => {
    _ = start_with_failed_job()
    set_disk_fault(:slow(100ms))
    retry = start_command("-s spool retry 1")
    wait(25ms + each(0..16) * 50ms)
    retry.signal(:kill)
    set_disk_fault(:ok)
    wait(print_time * 2)
    if sent_ids() == "1" {
      expect read_file("spool/state/jobs/1/ann@1") == "the whole document"
    } else {
      expect sent_ids() == "1 2" and kept_folders() == ""
      expect admin("history").stdout.ends_with("ann@1  printed\n")
    }
  })
}

test "a start follows a file through several retries whose moves were undone" {
  with_machine(() => {
    Exec.register_once("lp", jammed)
    first = start_with_failed_job()
    expect admin("retry 1").exit_code == 0
    wait(2s)
    stop(first)
    expect admin("retry 2") == CommandResult { stdout: queued_again(2, 3) }
    as_user(() => io.rename("spool/state/jobs/3", "spool/state/jobs/1"))
    _ = start_spooler()
    expect kept_folders() == "3" and read_file("spool/state/jobs/3/ann@1") == "the whole document"
  })
}

test "a file that's put back under a retried job's number doesn't disturb the new job" {
  with_machine(() => {
    stop(start_with_failed_job())
    expect admin("retry 1").exit_code == 0
    write_file("spool/state/jobs/1/ann@1", "from a backup")
    _ = start_spooler()
    expect sent_ids() == "1 2" and read_file("spool/state/jobs/2/ann@1") == "the whole document"
  })
}

// Retries job 1 if that's still to do. It and bo's new file may be numbered in either order.
fn check_retry_and_new_file_are_printed() {
  _ = start_spooler()
  _ = admin("retry 1")
  retried = if admin("history").stdout.contains("(retried as job 2)") { 2 } else { 3 }
  expect waiting_ids() == "2 3" and kept_folders() == "2 3"
  expect read_file("spool/state/jobs/{retried}/ann@1") == "the whole document"
  expect read_file("spool/state/jobs/{5 - retried}/bo@new") == "another"
  check_both_are_printed()
}

fn check_both_are_printed() {
  succeed("resume")
  wait(print_time * 3)
  expect sent() == "ann@1 ann@1 bo@new" and kept_folders() == ""
}

test "whatever fails, a retry doesn't lose a file that a spooler took and died before recording" {
  set_time_limit(300s)
  with_machine(() => {
    stop(start_with_failed_job())
    succeed("pause")
    as_user(() => {
      io.make_folders("spool/state/jobs/2")
      io.save("spool/state/jobs/2/bo@new", "another")
    })

    expect admin("retry 99").exit_code == 1 and kept_folders() == "1 2"
    simulate(() => { _ = admin("retry 1") })
    has_record = read_file("spool/state/journal")?.contains("retry_of") == true
    has_cut_failed = has_record and Disk.truncate_and_reopen.calls.size > 0
    if each(false, true) { _ = admin("retry 1") }
    power_loss()

    // If a failed sync can't be cut off either, later syncs claim to save a record that's lost. No
    // program can tell. The old job's file may then be queued as a new one, but is still printed.
    if has_cut_failed {
      _ = admin("retry 1")
      _ = start_spooler()
      return check_both_are_printed()
    }

    check_retry_and_new_file_are_printed()
  })
}

// A record can be lost like this if its sync fails, and then so does cutting it off.
test "if the disk loses a retry's record, its file and the one set aside are both still printed" {
  with_machine(() => {
    stop(start_with_failed_job())
    write_file("spool/state/jobs/2/bo@new", "another")
    before = read_file("spool/state/journal") else panic("it has job 1")
    expect admin("retry 1").exit_code == 0
    write_file("spool/state/journal", before)
    _ = start_spooler()
    check_both_are_printed()
  })
}

test "whatever fails, a spooler that's taking a file and a retry lose neither document" {
  set_time_limit(300s)
  with_machine(() => {
    stop(start_with_failed_job())
    succeed("pause")
    submit("bo@new", "another")
    simulate(() => {
      spooler = start_spooler()
      _ = admin("retry 1")
      spooler.signal(:term)
      _ = spooler.wait_for_exit(1h)
    })

    check_retry_and_new_file_are_printed()
  })
}

test "a retry and another command at once act as if one came after the other" {
  set_time_limit(120s)
  with_machine(() => {
    Exec.register_once("lp", jammed)
    spooler = start_with_failed_job()
    submit("bo@2")
    stop(spooler)
    other = each("retry 1", "retry 2", "cancel 3")
    check_concurrent("-s spool retry 1", "-s spool {other}", reads: ["-s spool queues"])
  })
}

// Written by the last version that had no pauses or retries.
const earlier_journal = [
  `a24acf13 {"time":"2027-01-07T14:53:07.280376Z","event":{"queued":{"id":1,"user":"ann","name":"ann@1","pages":1}}}`,
  `154ecfb4 {"time":"2027-01-07T14:53:07.281377Z","event":{"started":1}}`,
  `3bf072ec {"time":"2027-01-07T14:53:07.285511Z","event":{"finished":[1,{"exited":1}]}}`,
  `c2e12236 {"time":"2027-01-07T14:53:07.586536Z","event":{"queued":{"id":2,"user":"ann","name":"ann@2","pages":1}}}`,
  `a57dfbfe {"time":"2027-01-07T14:53:07.587200Z","event":{"started":2}}`,
  `68ad8a97 {"time":"2027-01-07T14:53:07.591846Z","event":{"finished":[2,{"exited":1}]}}`,
]

test "jobs that failed under an earlier version count toward a pause, and can be retried" {
  with_machine(() => {
    stop(start_spooler())
    write_file("spool/state/journal", earlier_journal.join("\n") + "\n")
    write_file("spool/state/jobs/2/ann@2", "hello")
    expect admin("retry 2") == CommandResult { stdout: queued_again(2, 3) }
    Exec.register("lp", jammed)
    _ = start_spooler("--pause-after 3")
    expect sent() == "ann@2" and is_paused_after("1 2 3")
  })
}

fn sent_copies() -> Text { sent_values("SPOOL_COPIES") }

test "a job of several copies is sent once, and is listed with the pages of one" {
  with_machine(() => {
    _ = start_spooler()
    submit("handout.30c.txt", "line\n".repeat(67), owner: ann)
    wait(print_time * 2)
    expect sent() == "handout.30c.txt" and sent_copies() == "30"
    expect sent_values("SPOOL_PAGES") == "2"
    expect admin("history").stdout == """
      JOB  USER  PAGES  ENDED                 NAME             OUTCOME
        1  ann       2  2027-03-01T09:01:01Z  handout.30c.txt  printed

      """
  })
}

// Submits each as ann, and waits for all of them to be printed.
fn print_files(names: [Str], contents: Str = "hello\n") {
  for name in names { submit(name, contents, owner: ann) }
  wait(print_time * names.size)
}

test "a name can give its pages and its copies in either order" {
  with_machine(() => {
    _ = start_spooler()
    print_files(["slides.12p.3c.pdf", "notes.3c.12p.pdf"], "%PDF")
    expect sent_copies() == "3 3" and sent_values("SPOOL_PAGES") == "12 12"
  })
}

test "a name without a number of copies asks for one" {
  with_machine(() => {
    _ = start_spooler()
    print_files(["a.txt", "30c.txt", "a.30C.txt", "main.c", "a.+3c.txt", "a.1c.txt"])
    expect sent_copies() == "1 1 1 1 1 1"
  })
}

test "the first number of copies is sent, without leading zeros" {
  with_machine(() => {
    _ = start_spooler()
    print_files(["a.007c.txt", "a.2c.5c.txt", "a.999c"])
    expect sent_copies() == "7 2 999"
  })
}

test "the user that a front end names isn't taken for a number of copies" {
  with_machine(() => {
    Exec.register("lp", Script {})
    _ = start_spooler()
    for name in ["j.5c@letter", "j.5c.x@letter", "j.0c.x@letter.2c", "bo@30c.txt"] {
      submit(name, owner: 33)
    }

    submit("j.5c.x@letter", owner: ann)
    expect sent_values("SPOOL_USER") == "j.5c j.5c.x j.0c.x bo ann"
    expect sent_copies() == "1 1 2 1 5"
  })
}

test "the user that a front end names isn't taken for a page count" {
  with_machine(() => {
    Exec.register("lp", Script {})
    _ = start_spooler()
    for name in ["j.5p.x@letter", "j.0p.x@note"] { submit(name) }
    for name in ["j.1p.x@thesis.120p.pdf", "j.5p.x@a.pdf"] { submit(name, "%PDF") }
    submit("j.5p.x@letter", owner: ann)
    expect sent_ids() == "1 2 3 5" and sent_values("SPOOL_PAGES") == "1 1 120 5"
    expect admin("history").stdout.contains("rejected: it isn't plain text, so its name needs")
  })
}

test "a wrong number of copies is rejected, unless there's another reason" {
  with_machine(() => {
    _ = start_spooler()
    print_files(["a.0c.txt", "a.1000c.txt", "a.99999999999999999999c.txt"])
    print_files(["b.0c.txt"], "")
    print_files(["c.3c.pdf", "c.0c.pdf", "d.0c.0p.pdf"], "%PDF")
    history = admin("history").stdout
    reasons = history.lines().filter_map(row => copy row.cut_text("rejected: ").1)
    bad_copies = "its number of copies isn't from 1 to 999"
    not_text = "it isn't plain text, so its name needs a page count, as in thesis.12p.pdf"
    bad_pages = "its page count isn't from 1 to 1,000,000,000"
    expect reasons
      == [bad_copies, bad_copies, bad_copies, "it's empty", not_text, not_text, bad_pages]
    expect sent() == ""
  })
}

test "a job keeps its copies across a restart, and so does its retry" {
  with_machine(() => {
    Exec.register_once("lp", jammed)
    first = start_spooler()
    succeed("pause")
    submit("a.4c.txt", owner: ann)
    expect admin("queues").stdout.ends_with("""
      USER  WEIGHT  JOBS  PAGES
      ann        1     1      1

      JOB  USER  PAGES  STATE    NAME
        1  ann       1  waiting  a.4c.txt

      """)

    end(first, each(Ending.all))
    _ = start_spooler()
    succeed("resume")
    wait(2s)
    expect admin("retry 1") == CommandResult { stdout: queued_again(1, 2) }
    wait(2s)
    expect sent_ids() == "1 2" and sent_copies() == "4 4"
  })
}

test "whatever fails, a job and its retry are only sent with the copies that were asked for" {
  set_time_limit(300s)
  with_machine(() => {
    stop(start_spooler())
    Exec.register("lp", jammed)
    submit("a.4c.txt", owner: ann)
    simulate(() => {
      spooler = start_spooler()
      _ = admin("retry 1")
      spooler.signal(:term)
      _ = spooler.wait_for_exit(1h)
    })

    power_loss()
    _ = start_spooler()
    for id in [1, 2] {
      _ = admin("retry {id}")
      wait(2s)
    }

    expect sent_ids().ends_with("3")
    expect sent_copies() == sent_ids().words().map(_ => "4").join(" ")
  })
}

test "a job keeps its copies if the next run has other front ends" {
  with_machine(() => {
    first = start_spooler()
    succeed("pause")
    submit("j.5c.x@letter.2c", owner: 33)
    stop(first)
    succeed("resume")
    _ = start_spooler("")
    expect sent_copies() == "2"
  })
}

test "copies don't get anyone more than their share" {
  with_machine(() => {
    _ = start_spooler()
    for name in ["ann@1.3c", "ann@2.3c", "bo@1", "bo@2", "bo@3", "bo@4"] { submit(name) }
    wait(print_time * 6)
    expect sent() == "ann@1.3c bo@1 bo@2 bo@3 ann@2.3c bo@4"
  })
}

// Written by the last version that had no copies.
const journal_without_copies = [
  `96bdec82 {"time":"2027-01-07T16:01:21.604468Z","event":{"queued":{"id":1,"user":"ann","name":"ann@a.30c.txt","pages":1}}}`,
  `765cdfd5 {"time":"2027-01-07T16:01:21.604754Z","event":{"started":1}}`,
  `8dc53f35 {"time":"2027-01-07T16:01:21.606752Z","event":{"failed_and_paused":[1,{"exited":1},"2027-01-07T16:01:21.606751Z"]}}`,
  `e74a7e31 {"time":"2027-01-07T16:01:22.607350Z","event":{"queued":{"id":2,"user":"ann","name":"ann@b.0c.txt","pages":1}}}`,
  `0f15874d {"time":"2027-01-07T16:01:23.636320Z","event":"resumed"}`,
]

test "a job that an earlier version took has one copy whatever its name, and so has its retry" {
  with_machine(() => {
    stop(start_spooler())
    write_file("spool/state/journal", journal_without_copies.join("\n") + "\n")
    write_file("spool/state/jobs/1/ann@a.30c.txt", "hello\n")
    write_file("spool/state/jobs/2/ann@b.0c.txt", "hello\n")
    _ = start_spooler()
    expect admin("retry 1") == CommandResult { stdout: queued_again(1, 3) }
    wait(print_time)
    expect sent_ids() == "2 3" and sent_copies() == "1 1"
  })
}

// As the last version that looked for a page count before the @ recorded them.
const journal_with_users_pages = [
  `ad07bb4f {"time":"2027-01-07T18:00:00Z","event":{"queued":{"id":1,"user":"j.5p.x","name":"j.5p.x@letter","pages":5,"copies":1}}}`,
  `5d040c07 {"time":"2027-01-07T18:00:00Z","event":{"started":1}}`,
  `7889fc18 {"time":"2027-01-07T18:00:00Z","event":{"finished":[1,{"exited":1}]}}`,
  `e729cbb1 {"time":"2027-01-07T18:00:00Z","event":{"queued":{"id":2,"user":"j.5p.x","name":"j.5p.x@letter","pages":5,"copies":1}}}`,
]

test "a job that got its pages from its user's name keeps them, and so does its retry" {
  with_machine(() => {
    stop(start_spooler())
    write_file("spool/state/journal", journal_with_users_pages.join("\n") + "\n")
    for id in [1, 2] { write_file("spool/state/jobs/{id}/j.5p.x@letter", "hello\n") }
    _ = start_spooler()
    expect admin("retry 1") == CommandResult { stdout: queued_again(1, 3) }
    wait(print_time)
    expect sent_ids() == "2 3" and sent_values("SPOOL_PAGES") == "5 5"
  })
}
