// A file that's written under its final name is ignored until it's renamed.
import file_details
import io
import sim
import system { FileTime }
import tasks
import server/scenarios { read_file, set_disk_fault, wait }
import ../main {
  Ending, as_user, check_only_job_is, end, incoming, is_accepted, keep_spooler_marking, print_time,
  sent, start_spooler, start_with_half_report, stop, submit, with_machine, write_in_place,
}

with scenarios

test "a file that's written under its final name waits to be renamed" {
  with_machine(() => {
    _ = start_spooler()
    write_in_place("essay")
    expect not is_accepted("essay")
    as_user(() => io.rename(incoming("essay"), incoming("essay2")))
    expect is_accepted("essay2")
  })
}

// The spooler only reads of what `act` does once it has all been done.
fn while_busy(act: fn() fails io.Error) {
  as_user(() => {
    set_disk_fault(:slow(100ms))
    keep_spooler_marking(1)
    set_disk_fault(:ok)
    act()
  })

  wait(2s)
}

// None of these wait for the disk.
fn write_over(name: Str, contents: Str) -> io.File {
  file = io.open_to_write(incoming(name), durable: false)
  file.resize(0)
  file.add(contents)
  file
}

fn move(from: Str, to: Str) { io.rename(incoming(from), incoming(to), durable: false) }

fn submit_at_once(name: Str, contents: Str) {
  write_over("draft.tmp", contents).close()
  move("draft.tmp", name)
}

test "a file that's overwritten before it's taken is ignored until it's submitted again" {
  with_machine(() => {
    first = start_spooler()
    while_busy(() => {
      submit_at_once("ann@letter", "whole")
      write_over("ann@letter", "half").close()
    })

    expect sent() == "" and first.stderr().contains("ignoring \"ann@letter\" until it's renamed")
    end(first, each(Ending.all))
    _ = start_spooler()
    expect sent() == ""
    submit("ann@letter", "mended")
    check_only_job_is("ann@letter", "mended")
  })
}

test "a chmod or a touch before a file is taken doesn't count as writing it" {
  with_machine(() => {
    _ = start_spooler()
    while_busy(() => {
      submit_at_once("memo", "whole")
      file_details.chmod(incoming("memo"), 0o644)
      file = io.open_to_write(incoming("memo"), durable: false)
      file_details.set_times(incoming("memo"), FileTime.from_seconds(1), FileTime.from_seconds(1))
      file.close()
    })

    check_only_job_is("memo", "whole")
  })
}

test "a file that's renamed while open and then finished isn't taken for overwritten" {
  with_machine(() => {
    _ = start_spooler()
    while_busy(() => {
      file = write_over("note.tmp", "half ")
      move("note.tmp", "note")
      file.add("whole")
      file.close()
    })

    check_only_job_is("note", "half whole")
  })
}

type Edit = write | close | rename | rename_to_draft

test "a file is printed just if it has been renamed since it was last written in place" {
  set_time_limit(120s)
  with_machine(() => {
    spooler = start_spooler()
    var name = each("essay.tmp", "essay"), contents = "x", is_in_place = true
    while_busy(() => {
      var file: io.File? = write_over(name, contents), was_closed_first = false
      for number in 0..4 {
        step = each(Edit.all)
        match step {
          :write => {
            if file is none { file = io.open_to_write(incoming(name), durable: false) }
            if file is some(opened) { opened.add("x") }
            contents.add("x")
            if was_closed_first { is_in_place = true }
          }
          :close => file = none
          :rename | :rename_to_draft => {
            new_name = "essay{number}" + if step is :rename { "" } else { ".tmp" }
            move(name, new_name)
            (name, is_in_place, was_closed_first) = (new_name, false, file is none)
          }
        }
      }
    })

    is_final = not name.ends_with(".tmp")
    if is_final and not is_in_place { return check_only_job_is(name, contents) }
    if is_final {
      expect spooler.stderr().contains("ignoring {name} until it's renamed")
    }

    stop(spooler)
    _ = start_spooler()
    expect sent() == ""
    as_user(() => move(name, "thesis"))
    wait(1s)
    check_only_job_is("thesis", contents)
  })
}

test "a file that's replaced by one written in place isn't taken, even if the disk is slow" {
  // Linux hands over the queued changes at once. A late reply would miss the spooler's 1 ms poll.
  sim.set_max_delay(0ms)
  with_machine(() => {
    _ = start_spooler()
    set_disk_fault(:slow(100ms))
    delay = 25ms + each(0..10) * 50ms
    mistakes = each(0, 2)
    as_user(() => {
      io.save(incoming("draft.tmp"), "hello", durable: false)
      io.rename(incoming("draft.tmp"), incoming("essay"), durable: false)
      keep_spooler_marking(mistakes)
      _ = tasks.sleep(delay)
      io.remove(incoming("essay"), durable: false)
      io.open_to_write(incoming("essay"), durable: false).add("the first half")
    })

    wait(print_time * 2)
    expect read_file("spool/incoming/essay") == "the first half"
  })
}

test "a file that's swapped with one that was written in place is taken" {
  with_machine(() => {
    _ = start_with_half_report()
    as_user(() => {
      io.save(incoming("report.tmp"), "whole")
      expect io.swap(incoming("report.tmp"), incoming("report"))
    })

    wait(1s)
    check_only_job_is("report", "whole")
  })
}
