// What the spooler has seen of a file that was written in place outlasts a restart.
import file_details
import io
import tasks
import server/scenarios { HostProcess, power_loss, read_file, set_disk_fault, wait, write_file }
import ../main {
  Ending, Touch, admin, as_user, check_only_job_is, end, incoming, is_accepted,
  rename_away_and_back, sent, start_spooler, start_with_half_report, stop, submit, touch,
  with_machine, write_in_place,
}

with scenarios

test "a file that was written in place is still ignored after a restart, until it's renamed" {
  with_machine(() => {
    spooler = start_spooler()
    write_in_place("essay")
    wait(1s)
    expect spooler.stderr().contains("ignoring essay until it's renamed")
    as_user(() => file_details.chmod(incoming("essay"), 0o644))
    wait(1s)
    stop(spooler)
    second = start_spooler()
    expect not is_accepted("essay")
    stop(second)
    _ = start_spooler()
    rename_away_and_back("essay")
    expect is_accepted("essay")
  })
}

test "a file that's being written in place is still ignored if it's closed after a restart" {
  with_machine(() => {
    first = start_spooler()
    ending = each(Ending.term, :kill)
    _ = tasks.all(
      () => write_in_place("essay", open_for: 20s),
      () => {
        wait(5s)
        end(first, ending)
        _ = start_spooler()
      },
    )

    expect not is_accepted("essay")
  })
}

test "a file that was linked into place is still ignored after a restart" {
  with_machine(() => {
    spooler = start_spooler()
    write_file("spool/original", "hello")
    as_user(() => file_details.make_hard_link("spool/original", incoming("essay")))
    wait(1s)
    stop(spooler)
    as_user(() => io.remove("spool/original"))
    _ = start_spooler()
    expect read_file("spool/incoming/essay") == "hello"
  })
}

test "a change to a file that was written in place isn't mistaken for a rename after a restart" {
  with_machine(() => {
    spooler = start_spooler()
    write_in_place("essay")
    as_user(() => io.sync(incoming("essay")))
    wait(1s)
    end(spooler, each(Ending.all))
    touch("essay", each(Touch.all))
    for _ in 0..2 {
      later = start_spooler()
      expect not is_accepted("essay") and later.stderr().contains("ignoring essay")
      stop(later)
    }

    _ = start_spooler()
    touch("essay", :unlink)
    rename_away_and_back("essay")
    wait(1s)
    expect sent() == "essay"
  })
}

fn start_and_check_report_is_ignored(contents: Str = "half") -> HostProcess {
  spooler = start_spooler()
  expect sent() == "" and admin("history").stdout.lines().size <= 1
  expect read_file("spool/incoming/report") == contents
  expect spooler.stderr().contains("ignoring report until it's renamed")
  spooler
}

test "a chmod that changes nothing doesn't get a half-written file printed" {
  with_machine(() => {
    stop(start_with_half_report())
    as_user(() => {
      details = file_details.metadata(incoming("report"), follow: false) else panic("it's gone")
      file_details.chmod(incoming("report"), details.mode)
    })

    _ = start_and_check_report_is_ignored()
    as_user(() => io.rename(incoming("report"), incoming("report2")))
    wait(1s)
    check_only_job_is("report2", "half")
  })
}

test "changes that are undone after a kill don't get a half-written file printed" {
  with_machine(() => {
    start_with_half_report().signal(:kill)
    as_user(() => {
      report = incoming("report")
      details = file_details.metadata(report, follow: false) else panic("it's gone")
      file_details.chmod(report, 0o600)
      file_details.chmod(report, details.mode)
      file_details.chown(report, details.user, none)
      file_details.make_hard_link(report, incoming("report.tmp"))
      io.remove(incoming("report.tmp"))
    })

    for _ in 0..2 { stop(start_and_check_report_is_ignored()) }
  })
}

data Outage { earlier: Touch, ending: Ending, meanwhile: [Touch; 2] }
type Remedy = away_and_back | new_name | new_file

// Returns what the report then holds. That's on the disk, so a power cut can't change it.
fn touch_report(how: Touch) -> Text {
  touch("report", how)
  if how is :append | :overwrite | :rewrite { as_user(() => io.sync(incoming("report"))) }
  read_file("spool/incoming/report") else panic("it's gone")
}

test "a file that was written in place waits for a rename, whatever else is done to it" (
  outages: [Outage; 3],
  remedy: Remedy,
) {
  set_time_limit(120s)
  with_machine(() => {
    var spooler = start_with_half_report(), contents = "half"

    // Stet won't let the test write to a linked or foreign file in a folder that's open to all.
    as_user(() => {
      file_details.chmod("spool/incoming", 0o755)
      io.sync("spool/incoming")
    })

    for outage in outages {
      contents = touch_report(outage.earlier)
      end(spooler, outage.ending)
      for how in outage.meanwhile { contents = touch_report(how) }
      spooler = start_and_check_report_is_ignored(contents)
    }

    touch("report", :unlink)
    match remedy {
      :away_and_back => rename_away_and_back("report")
      :new_name => as_user(() => io.rename(incoming("report"), incoming("report2")))
      :new_file => submit("report", "whole")
    }

    wait(1s)
    name = if remedy is :new_name { "report2" } else { "report" }
    check_only_job_is(name, if remedy is :new_file { "whole" } else { contents })
  })
}

test "a rename away and back only counts if the spooler sees it" {
  with_machine(() => {
    stop(start_with_half_report())
    rename_away_and_back("report")
    _ = start_and_check_report_is_ignored()
    rename_away_and_back("report")
    wait(1s)
    check_only_job_is("report", "half")
  })
}

test "a file that was written in place is accepted under another name, even if that's unseen" {
  with_machine(() => {
    stop(start_with_half_report())
    as_user(() => io.rename(incoming("report"), incoming("report2")))
    _ = start_spooler()
    check_only_job_is("report2", "half")
  })
}

test "a file that's renamed over one that was written in place is accepted after a restart" {
  with_machine(() => {
    stop(start_with_half_report())
    submit("report", "whole")
    _ = start_spooler()
    check_only_job_is("report", "whole")
  })
}

test "a rename that the spooler has seen still counts after a power cut" {
  with_machine(() => {
    _ = start_with_half_report()
    as_user(() => {
      file = io.open_to_write(incoming("report"))
      io.rename(incoming("report"), incoming("report.tmp"))
      io.rename(incoming("report.tmp"), incoming("report"))
      _ = tasks.sleep(2s)
      expect file.size() == 4 and sent() == ""
      power_loss()
    })

    _ = start_spooler()
    check_only_job_is("report", "half")
  })
}

test "a half-written file isn't printed if a power cut undoes its removal" {
  with_machine(() => {
    spooler = start_with_half_report()
    is_seen = each(true, false)
    if not is_seen { stop(spooler) }
    as_user(() => io.remove(incoming("report"), durable: false))
    if not is_seen { _ = start_spooler() }
    wait(1s)
    power_loss()
    _ = start_spooler()
    expect sent() == ""
  })
}

test "a file that's ignored after a kill is still ignored after a power cut" {
  with_machine(() => {
    first = start_spooler()
    write_in_place("report.tmp")
    as_user(() => io.sync(incoming("report.tmp")))
    set_disk_fault(:slow(100ms))
    as_user(() => file_details.make_hard_link(incoming("report.tmp"), incoming("report")))
    wait(25ms + each(0..8) * 50ms)
    first.signal(:kill)
    set_disk_fault(:ok)
    as_user(() => io.remove(incoming("report.tmp")))

    // If the kill came before the mark, the file has arrived unseen.
    is_ignored = start_spooler().stderr().contains("ignoring report")
    power_loss()
    _ = start_spooler()
    expect sent() == if is_ignored { "" } else { "report" }
  })
}

test "whatever fails, a file that was seen being written in place is never taken" {
  set_time_limit(300s)
  with_machine(() => {
    first = start_spooler()
    write_in_place("essay")
    wait(1s)
    stop(first)
    touch("essay", :append)
    simulate(() => {
      spooler = start_spooler()
      spooler.signal(:term)
      _ = spooler.wait_for_exit(1h)
    })

    _ = start_spooler()
    expect sent() == "" and read_file("spool/incoming/essay") is not none
  })
}

test "an earlier version's mark outlasts a chmod, and doesn't hold up a later file" {
  with_machine(() => {
    stop(start_with_half_report())
    as_user(() => {
      found = file_details.metadata(incoming("report"), follow: false) else panic("it's gone")
      details = """
        \{"size":4,"modified":"{found.modified}","mode":{found.mode},"user":0,"group":0,"links":1}
        """
      described = """
        \{"inode":{found.inode},"created":null,"details":{details},"changed":"{found.changed}"}
        """
      io.save("spool/state/unrenamed/report", each(described, "{found.changed}"))
      file_details.chmod(incoming("report"), found.mode)
    })

    stop(start_and_check_report_is_ignored())
    submit("report", "whole")
    _ = start_spooler()
    check_only_job_is("report", "whole")
  })
}
